// Which minutes a side works in, once its days off are taken out, and a proof that its work clock
// counts just those. None of this is compiled.
import time { DayNumber }
import ./open_minutes { is_open, timetable_reading }
import ./working_hours { WorkingHours }
import ./working_time { is_ascending, WorkingTime }

// The date in Japan on which this minute's working day opened, in days from the start of 1970.
pub spec fn opening_date(hours: WorkingHours, minute: Int) -> Int {
  in_japan = minute + 9 * 60
  (day, hour) = (in_japan.floor_div(24 * 60), in_japan.floor_mod(24 * 60) / 60)
  if hour >= hours.opens { day } else { day - 1 }
}

pub spec fn is_working(working: WorkingTime, minute: Int) -> Bool {
  is_open(working.hours, minute)
    and not is_off(working.days_off, opening_date(working.hours, minute))
}

spec fn is_off(days_off: [DayNumber], date: Int) -> Bool {
  any day in days_off { day == date }
}

// What the timetable's clock shows at this date's opening hour.
pub spec fn opening_reading(hours: WorkingHours, day: Int) -> Int {
  timetable_reading(hours, (day * 24 - 9 + hours.opens) * 60)
}

// How many minutes these days off have taken out by the time that the timetable's clock shows this.
pub spec fn lost(hours: WorkingHours, days_off: [DayNumber], reading: Int) -> Int {
  day = days_off.last() else return 0
  lost(hours, days_off[..days_off.size - 1], reading)
    + max(0, min(reading, opening_reading(hours, day + 1)) - opening_reading(hours, day))
}

// What the side's work clock shows at the start of this minute.
pub spec fn worked(working: WorkingTime, minute: Int) -> Int {
  opaque
  reading = timetable_reading(working.hours, minute)
  reading - lost(working.hours, working.days_off, reading)
}

proof fn loses_days_off(hours: WorkingHours, days_off: [DayNumber], minute: Int) {
  require is_ascending(days_off)
  claim lost(hours, days_off, timetable_reading(hours, minute + 1))
    == lost(hours, days_off, timetable_reading(hours, minute))
      + Int(is_open(hours, minute) and is_off(days_off, opening_date(hours, minute)))
  decreases days_off.size

  if days_off.is_empty() { return }
  loses_days_off(hours, days_off[..days_off.size - 1], minute)
}

pub proof fn ticks_while_working(working: WorkingTime, minute: Int) {
  about is_working(working, minute)
  claim worked(working, minute + 1) == worked(working, minute) + Int(is_working(working, minute))

  loses_days_off(working.hours, working.days_off, minute)
}

pub proof fn counts_working_minutes(working: WorkingTime, from: Int, to: Int) {
  require from <= to
  claim worked(working, to) - worked(working, from)
    == range_list(from, to).count(minute => is_working(working, minute))
  decreases to - from

  if from == to { return }
  ticks_while_working(working, to - 1)
  counts_working_minutes(working, from, to - 1)
}

pub proof fn never_runs_back(working: WorkingTime, earlier: Int, later: Int) {
  about worked(working, earlier), worked(working, later)

  require earlier <= later

  claim worked(working, earlier) <= worked(working, later)

  decreases later - earlier

  if earlier == later { return }
  ticks_while_working(working, earlier)
  never_runs_back(working, earlier + 1, later)
}
