import ./japan_time { in_japan, JapanTime, moment_text, Weekday }

fn date_of(at: Moment) -> DayNumber { JapanTime(at).date.day_number() }

test "work that doesn't fit in Friday goes on after the weekend" {
  clock = WorkClock(WorkingTime { hours: WorkingHours { days: [:friday, :monday] } })
  reading = clock.reading_at(in_japan("2027-03-05T20:30"))
  expect moment_text(clock.end_at(reading + 90), 2027) == "Fri 5 Mar, 22:00"
  expect moment_text(clock.start_at(reading + 90), 2027) == "Mon 8 Mar, 10:00"
  expect moment_text(clock.end_at(reading + 120), 2027) == "Mon 8 Mar, 10:30"
}

test "a night's work belongs to the day that it began on" {
  clock = WorkClock(WorkingTime { hours: WorkingHours { opens: 13, closes: 3, days: [:saturday] } })
  reading = clock.reading_at(in_japan("2027-03-07T01:00"))
  expect moment_text(clock.end_at(reading + 120), 2027) == "Sun 7 Mar, 03:00"
  expect moment_text(clock.end_at(reading + 121), 2027) == "Sat 13 Mar, 13:01"
}

test "a day off takes its hours after midnight, and leaves those of the night before" {
  tuesday = date_of(in_japan("2027-03-02T12:00"))
  nights =
    WorkClock(WorkingTime { hours: WorkingHours { opens: 14, closes: 2 }, days_off: [tuesday] })
  reading = nights.reading_at(in_japan("2027-03-01T18:00"))
  expect moment_text(nights.end_at(reading + 8 * 60), 2027) == "Tue 2 Mar, 02:00"
  expect moment_text(nights.start_at(reading + 8 * 60), 2027) == "Wed 3 Mar, 14:00"
  expect nights.reading_at(in_japan("2027-03-03T01:00")) == reading + 8 * 60
}

test "a hundred days off put a side that works one day a week off for a hundred weeks" {
  monday = date_of(in_japan("2027-03-01T12:00"))
  days_off = DaysOff.of(List.filled_by(100, week => DayNumber(monday + 7 * week))) else never
  weekly = WorkClock(WorkingTime { hours: WorkingHours { days: [:monday] }, days_off })
  reading = weekly.reading_at(in_japan("2027-03-01T18:00"))
  expect moment_text(weekly.start_at(reading), 2027) == "Mon 29 Jan 2029, 10:00"
}

// This reads the wall clock, and shares no arithmetic with the work clock.
fn is_at_work(working: WorkingTime, at: Moment) -> Bool {
  (hours, hour) = (copy working.hours, JapanTime(at).time.hour)
  if hours.opens < hours.closes {
    return works_on(working, at) and hours.opens <= hour < hours.closes
  }

  (works_on(working, at) and hour >= hours.opens)
    or (works_on(working, at - 24h) and hour < hours.closes)
}

fn works_on(working: WorkingTime, at: Moment) -> Bool {
  working.hours.days.has(Weekday.all[JapanTime(at).date.weekday() - 1])
    and not working.days_off.has(date_of(at))
}

// Each bit of `pattern` says whether a day is off, from four days before the first minute.
test "a work clock runs just while its side works" (
  hours: WorkingHours,
  minute: u32,
  pattern: u16,
) {
  first = Moment.from_ms(Int(minute) / 8 * 60_000)
  days = List.filled_by(16, i => i).filter(i => ((pattern >> i) & 1) == 1)
  days_off = DaysOff.of(days.map(i => DayNumber(date_of(first) + i - 4))) else never
  clock = WorkClock(WorkingTime { hours, days_off })
  for step in 0..10 * 24 {
    at = first + 61m * step
    reading = clock.reading_at(at)
    if is_at_work(clock.time, at) {
      expect clock.reading_at(at + 1m) == reading + 1
      expect clock.start_at(reading) == at and clock.end_at(reading + 1) == at + 1m
    } else {
      expect clock.reading_at(at + 1m) == reading
      expect clock.end_at(reading) <= at < clock.start_at(reading)
    }
  }
}
