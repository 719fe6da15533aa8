import ./japan_time { JapanTime }

// This reads the wall clock, and shares no arithmetic with the timetable's clock.
fn is_open(hours: WorkingHours, at: Moment) -> Bool {
  hour = JapanTime(at).time.hour
  if hours.opens < hours.closes {
    return works_on(hours, at) and hours.opens <= hour < hours.closes
  }

  (works_on(hours, at) and hour >= hours.opens)
    or (works_on(hours, at - 24h) and hour < hours.closes)
}

fn works_on(hours: WorkingHours, at: Moment) -> Bool {
  hours.days.has(Weekday.all[JapanTime(at).date.weekday() - 1])
}

test "a timetable's clock runs just in its hours" (hours: WorkingHours, minute: u32) {
  for step in 0..7 * 24 {
    at = Moment.from_ms((Int(minute) / 8 + step * 61) * 60_000)
    reading = hours.reading_at(at)
    if is_open(hours, at) {
      expect hours.reading_at(at + 1m) == reading + 1
      expect hours.start_at(reading) == at
    } else {
      expect hours.reading_at(at + 1m) == reading
      expect hours.start_at(reading - 1) + 1m <= at < hours.start_at(reading)
    }
  }
}
