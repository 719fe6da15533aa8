// Which minutes a timetable is open in, and a proof that its clock counts just those. Minutes are
// numbered from the start of 1970 in UTC. None of this is compiled.
import ./working_hours { WorkingHours }

pub spec fn minute_of(at: Moment) -> Int { at.micros().floor_div(60_000_000) }

pub spec fn is_whole_minute(at: Moment) -> Bool { at.micros() == minute_of(at) * 60_000_000 }

// This reads a clock and a calendar in Japan. The first day of 1970 was a Thursday.
pub spec fn is_open(hours: WorkingHours, minute: Int) -> Bool {
  in_japan = minute + 9 * 60
  (day, hour) = (in_japan.floor_div(24 * 60), in_japan.floor_mod(24 * 60) / 60)
  (weekday, yesterday) = ((day + 3).floor_mod(7), (day + 2).floor_mod(7))
  if hours.opens < hours.closes {
    return works_on(hours, weekday) and hours.opens <= hour < hours.closes
  }

  (works_on(hours, weekday) and hour >= hours.opens)
    or (works_on(hours, yesterday) and hour < hours.closes)
}

// Monday is 0.
pub spec fn works_on(hours: WorkingHours, weekday: Int) -> Bool {
  any day in hours.days { Int(day) == weekday }
}

// The opening hour on day 0, which is Monday 5 January 1970.
spec fn first_opening(hours: WorkingHours) -> Int { (4 * 24 - 9 + hours.opens) * 60 }

// What the timetable's clock shows at the start of this minute.
pub spec fn timetable_reading(hours: WorkingHours, minute: Int) -> Int {
  opaque
  elapsed = minute - first_opening(hours)
  (day, into_day) = (elapsed.floor_div(24 * 60), elapsed.floor_mod(24 * 60))
  today = if works_on(hours, day.floor_mod(7)) { min(into_day, hours.day_length()) } else { 0 }
  days_worked(hours, day) * hours.day_length() + today
}

// How many working days come before this one, if day 0 is a Monday.
pub spec fn days_worked(hours: WorkingHours, day: Int) -> Int {
  day.floor_div(7) * days_before(hours, 7) + days_before(hours, day.floor_mod(7))
}

pub spec fn days_before(hours: WorkingHours, weekday: Int) -> Int {
  if weekday <= 0 { return 0 }
  days_before(hours, weekday - 1) + Int(works_on(hours, weekday - 1))
}

// The same as `is_open`, for a minute that's given by its day and the time since that day opened.
pub proof fn is_open_by_day(hours: WorkingHours, day: Int, into_day: Int) {
  require 0 <= into_day < 24 * 60
  claim is_open(hours, first_opening(hours) + day * 24 * 60 + into_day)
    == (works_on(hours, day.floor_mod(7)) and into_day < hours.day_length())
}

pub proof fn ticks_while_open(hours: WorkingHours, minute: Int) {
  about is_open(hours, minute)
  claim timetable_reading(hours, minute + 1)
    == timetable_reading(hours, minute) + Int(is_open(hours, minute))

  elapsed = minute - first_opening(hours)
  (day, into_day) = (elapsed.floor_div(24 * 60), elapsed.floor_mod(24 * 60))
  is_open_by_day(hours, day, into_day)
  prove days_worked(hours, day + 1)
    == days_worked(hours, day) + Int(works_on(hours, day.floor_mod(7)))
}

pub proof fn never_runs_back(hours: WorkingHours, earlier: Int, later: Int) {
  about timetable_reading(hours, earlier), timetable_reading(hours, later)

  require earlier <= later

  claim timetable_reading(hours, earlier) <= timetable_reading(hours, later)

  decreases later - earlier

  if earlier == later { return }
  ticks_while_open(hours, earlier)
  never_runs_back(hours, earlier + 1, later)
}
