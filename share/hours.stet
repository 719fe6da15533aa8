// How long a side expects a page to take.
pub type Hours = Decimal(2)

pub type Estimate = Hours where 0.00 <= it <= 99.00, "Enter from 0 to 99 hours."

// To the nearest minute.
pub fn minutes_in(estimate: Estimate) -> Int { (estimate.units * 60 + 50) / 100 }

expect minutes_in(1.25) == 75 and minutes_in(0.33) == 20 and minutes_in(99.00) == 5_940
