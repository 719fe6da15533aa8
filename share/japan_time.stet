// Every time in the app is Japan's, whose clocks never change.
import time

const ahead_of_utc = 9h

pub table Weekday | label: Str {
  monday          | "Mon"
  tuesday         | "Tue"
  wednesday       | "Wed"
  thursday        | "Thu"
  friday          | "Fri"
  saturday        | "Sat"
  sunday          | "Sun"
}

// What a calendar and a clock in Japan show.
pub data JapanTime { date: time.Date, time: time.TimeOfDay }

pub fn JapanTime.new(at: Moment) -> JapanTime {
  JapanTime { date: time.date(at + ahead_of_utc), time: time.time_of_day(at + ahead_of_utc) }
}

pub fn JapanTime.moment(self) -> Moment { @date.at(@time) - ahead_of_utc }

pub fn year_of(at: Moment) -> Int { JapanTime(at).date.year }

// The date's number, in days from the start of 1970.
pub fn day_of(at: Moment) -> Int { (at + ahead_of_utc).ms().floor_div(86_400_000) }

// As in "Mon 1 Mar", or "Fri 23 Nov 2029" if that isn't this year.
pub fn date_text(date: time.Date, this_year: Int) -> Text {
  month = time.month_names[date.month - 1].first_bytes(3)
  year = if date.year == this_year { "" } else { " {date.year}" }
  "{Weekday.all[date.weekday() - 1].label} {date.day} {month}{year}"
}

pub fn day_text(at: Moment, this_year: Int) -> Text { date_text(JapanTime(at).date, this_year) }

// As in "18:05".
pub fn clock_text(at: Moment) -> Text {
  clock = JapanTime(at).time
  "{clock.hour.zero_pad(2)}:{clock.minute.zero_pad(2)}"
}

pub fn moment_text(at: Moment, this_year: Int) -> Text {
  "{day_text(at, this_year)}, {clock_text(at)}"
}

expect moment_text(time.parse("2027-02-28T15:05:00Z") else never, 2027) == "Mon 1 Mar, 00:05"
expect day_text(time.parse("2027-12-31T15:00:00Z") else never, 2027) == "Sat 1 Jan 2028"

test "a date's number is the calendar's" (minute: u32) {
  at = Moment.from_ms(Int(minute) / 2 * 60_000)
  expect day_of(at) == JapanTime(at).date.day_number()
}
