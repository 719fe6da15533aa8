// A side's weekly timetable, and the first of the four clocks. Each clock counts one side's
// minutes, and what it shows is called a reading.
//
// 1. The timetable's clock, on `WorkingHours` below, runs in the side's weekly hours.
// 2. A `WorkClock`, in working_time.stet, is the timetable's clock less the side's days off. Its
//    readings jump if the hours or the days off change, so they can't be compared across a change.
// 3. A `PunchClock`, in src/studio.stet, is a work clock plus a saved offset that takes up each
//    jump. Check-ins save its reading, which gives the time that's been worked on a page.
// 4. A `Stopwatch`, in src/stopwatch.stet, is a work clock that's set to zero now. A plan lays out
//    the work that's left in its minutes.
import time
import ./japan_time { Weekday }
import ./open_minutes { days_before, is_whole_minute, minute_of, timetable_reading }

pub type WorkingDays = List<Weekday>
  where not it.is_empty() and it.size <= 7, "Choose at least one day."

// A day that closes no later than it opens runs past midnight, and belongs to the day it opened on.
pub data WorkingHours {
  opens: time.Hour = 10,
  closes: time.Hour = 22,
  days: WorkingDays = [:monday, :tuesday, :wednesday, :thursday, :friday, :saturday, :sunday],
}

const minutes_a_day = 24 * 60

// The timetable's clock starts on Monday, 5 January 1970. This is that day's midnight in Japan, in
// minutes.
const first_monday = 4 * minutes_a_day - 9 * 60

// How many minutes a working day has.
pub fn WorkingHours.day_length(self) -> Int {
  claim 60 <= result <= minutes_a_day

  60 * (if @opens < @closes { @closes - @opens } else { @closes + 24 - @opens })
}

// The working days, counting from 0 for Monday.
fn WorkingHours.day_numbers(self) -> List<Int> {
  claim 1 <= result.size <= 7 and result.size == days_before(self, 7)
  claim every weekday in 0..7 { result.has(weekday) == open_minutes.works_on(self, weekday) }
  claim every weekday in 0..7 {
    result.count(it => it < weekday) == days_before(self, weekday)
  }

  claim every i, weekday in result { 0 <= weekday < 7 and days_before(self, weekday) == i }

  var numbers = List<Int>()
  for number in 0..7 {
    invariant numbers.size == days_before(self, number)
    invariant every i, weekday in numbers {
      0 <= weekday < number and days_before(self, weekday) == i
    }

    invariant every weekday in 0..number {
      numbers.has(weekday) == open_minutes.works_on(self, weekday)
    }

    invariant every weekday in 0..=7 {
      numbers.count(it => it < weekday) == days_before(self, min(weekday, number))
    }

    if @days.has(Weekday.all[number]) { numbers.push(number) }
  }

  numbers
}

fn WorkingHours.first_opening(self) -> Int { first_monday + @opens * 60 }

// The opening hour on a date in Japan, given by its number, whether or not that's a working day.
pub fn WorkingHours.opening_on(self, day: Int) -> Moment {
  claim minute_of(result) == (day * 24 - 9 + @opens) * 60

  Moment.from_ms((day * 24 - 9 + @opens) * 3_600_000)
}

// What the timetable's clock shows at this moment. It stands still from closing until opening.
pub fn WorkingHours.reading_at(self, at: Moment) -> Int {
  claim result == timetable_reading(self, minute_of(at))

  elapsed = at.ms().floor_div(60_000) - @first_opening()
  (day, into_day) = (elapsed.floor_div(minutes_a_day), elapsed.floor_mod(minutes_a_day))
  (working, weekday) = (@day_numbers(), day.floor_mod(7))
  earlier_days = day.floor_div(7) * working.size + working.count(it => it < weekday)
  today = if working.has(weekday) { min(into_day, @day_length()) } else { 0 }
  earlier_days * @day_length() + today
}

// When work that begins at this reading begins. Between days, that's at the opening.
pub fn WorkingHours.start_at(self, reading: Int) -> Moment {
  claim is_whole_minute(result)
  claim timetable_reading(self, minute_of(result)) == reading
    and open_minutes.is_open(self, minute_of(result))

  (working, nth_day) = (@day_numbers(), reading.floor_div(@day_length()))
  day = nth_day.floor_div(working.size) * 7 + working[nth_day.floor_mod(working.size)]
  minute = @first_opening() + day * minutes_a_day + reading.floor_mod(@day_length())
  prove day.floor_mod(7) == working[nth_day.floor_mod(working.size)]
  prove open_minutes.days_worked(self, day) == nth_day
  proof open_minutes.is_open_by_day(self, day, reading.floor_mod(@day_length()))
  Moment.from_ms(minute * 60_000)
}
