import ./japan_time { in_japan, JapanTime, moment_text }

test "work that doesn't fit in Friday goes on after the weekend" {
  hours = WorkingHours { days: [:friday, :monday] }
  clock = hours.clock_at(in_japan("2027-03-05T20:30"))
  expect moment_text(hours.end_at(clock + 90), 2027) == "Fri 5 Mar, 22:00"
  expect moment_text(hours.start_at(clock + 90), 2027) == "Mon 8 Mar, 10:00"
  expect moment_text(hours.end_at(clock + 120), 2027) == "Mon 8 Mar, 10:30"
}

test "a night's work belongs to the day that it began on" {
  hours = WorkingHours { opens: 13, closes: 3, days: [:saturday] }
  clock = hours.clock_at(in_japan("2027-03-07T01:00"))
  expect moment_text(hours.end_at(clock + 120), 2027) == "Sun 7 Mar, 03:00"
  expect moment_text(hours.end_at(clock + 121), 2027) == "Sat 13 Mar, 13:01"
}

// This reads the wall clock, and shares no arithmetic with the work clock.
fn is_open(hours: WorkingHours, at: Moment) -> Bool {
  hour = JapanTime(at).time.hour
  if hours.opens < hours.closes {
    return works_on(hours, at) and hours.opens <= hour < hours.closes
  }

  (works_on(hours, at) and hour >= hours.opens)
    or (works_on(hours, at - 24h) and hour < hours.closes)
}

fn works_on(hours: WorkingHours, at: Moment) -> Bool {
  hours.days.has(Weekday.all[JapanTime(at).date.weekday() - 1])
}

test "the clock runs just while the studio is open" (hours: WorkingHours, minute: u32) {
  for step in 0..7 * 24 {
    at = Moment.from_ms((Int(minute) / 8 + step * 61) * 60_000)
    clock = hours.clock_at(at)
    if is_open(hours, at) {
      expect hours.clock_at(at + 1m) == clock + 1
      expect hours.start_at(clock) == at and hours.end_at(clock + 1) == at + 1m
    } else {
      expect hours.clock_at(at + 1m) == clock
      expect hours.end_at(clock) <= at < hours.start_at(clock)
    }
  }
}
