// A studio as it's saved, with a punch clock for each side. That carries on from the same reading
// when the side's hours or days off change, so no list of earlier hours is needed.
// share/working_hours.stet says how the clocks fit together.
import server/store
import ../share/open_minutes { minute_of }
import ../share/roles { Side }
import ../share/working_hours { WorkingHours }
import ../share/working_minutes { is_working }
import ../share/working_time { WorkClock, WorkingTime }
import ./desk { CheckIn, ClockMinutes }

pub type StudioName = Text
  where not it.is_blank() and it.char_count() <= 60, "Enter a name of up to 60 characters."

// It's `offset` minutes ahead of the work clock for `time`.
pub data PunchClock { time: WorkingTime = WorkingTime {}, offset: ClockMinutes = 0 }

fn PunchClock.reading_at(self, at: Moment) -> Int { WorkClock(@time).reading_at(at) + @offset }

pub data Studio {
  name: StudioName,
  inking: PunchClock = PunchClock {},
  backgrounds: PunchClock = PunchClock {},

  // A check-in that was saved with no reading is taken to have been made under these.
  first_hours: WorkingHours = WorkingHours {},
}

fn Studio.punch_clock(self, side: Side) -> PunchClock {
  match side {
    :inking => @inking
    :backgrounds => @backgrounds
  }
}

pub fn Studio.time(self, side: Side) -> WorkingTime { @punch_clock(side).time }

pub fn Studio.punch_reading(self, side: Side, at: Moment) -> Int {
  @punch_clock(side).reading_at(at)
}

pub fn Studio.check_in(self, side: Side, by: Str, at: Moment) -> CheckIn {
  claim @punched_at(result) == @punch_reading(side, at) and @minutes_worked(side, result, at) == 0

  CheckIn { by, at, punched: @punch_reading(side, at) }
}

fn Studio.punched_at(self, made: CheckIn) -> Int {
  made.punched else @first_hours.reading_at(made.at)
}

// The side's working minutes since `start`. That's never negative, even if the server's clock is
// set back.
pub fn Studio.minutes_worked(self, side: Side, start: CheckIn, now: Moment) -> Size {
  claim never panics

  max(0, @punch_reading(side, now) - @punched_at(start))
}

// The side's new working time applies from the minute that `now` is in.
pub fn Studio.with_time(self, side: Side, working: WorkingTime, now: Moment) -> Studio {
  claim result.name == @name and result.time(side) == working
  claim every other: Side {
    other == side or result.punch_clock(other) == @punch_clock(other)
  }

  claim every any_side: Side {
    every start: CheckIn {
      result.minutes_worked(any_side, start, now) == @minutes_worked(any_side, start, now)
    }
  }

  offset = @punch_reading(side, now) - WorkClock(working).reading_at(now)
  match side {
    :inking => Studio { ..self, inking: PunchClock { time: working, offset } }
    :backgrounds => Studio { ..self, backgrounds: PunchClock { time: working, offset } }
  }
}

pub fn Studio.with_hours(self, side: Side, hours: WorkingHours, now: Moment) -> Studio {
  @with_time(side, WorkingTime { ..@time(side), hours }, now)
}

// With the claims on `check_in` and `with_time`, this says that a minute counts just if its side
// was working, by the hours and days off in force at that minute.
pub proof fn adds_working_minutes(
  studio: Studio,
  side: Side,
  start: CheckIn,
  from: Moment,
  to: Moment,
) {
  require from <= to and studio.punched_at(start) <= studio.punch_reading(side, from)
  claim studio.minutes_worked(side, start, to)
    == studio.minutes_worked(side, start, from) + range_list(minute_of(from), minute_of(to))
      .count(minute => is_working(studio.time(side), minute))

  working_minutes.counts_working_minutes(studio.time(side), minute_of(from), minute_of(to))
}

// ## Studios that were saved with one timetable

pub Studio is store.Row {
  version = 2

  fn upgrade(take old: StudioV1) -> Studio { with_two_clocks(old) }
}

data StudioV1 {
  name: StudioName,
  hours: WorkingHours = WorkingHours {},
  clock_offset: ClockMinutes = 0,
  first_hours: WorkingHours? = none,  // This was none until the settings were first saved.
}

pub StudioV1 is store.Row

fn with_two_clocks(was: StudioV1) -> Studio {
  claim every side: Side { result.time(side) == WorkingTime { hours: was.hours } }
  claim every side: Side {
    every start: CheckIn {
      every now: Moment {
        result.minutes_worked(side, start, now) == was.minutes_worked(start, now)
      }
    }
  }

  both = PunchClock { time: WorkingTime { hours: was.hours }, offset: was.clock_offset }
  Studio {
    name: was.name,
    inking: both,
    backgrounds: both,
    first_hours: was.first_hours else was.hours,
  }
}

// As the earlier release worked it out.
spec fn StudioV1.minutes_worked(self, start: CheckIn, now: Moment) -> Int {
  punched = start.punched else (@first_hours else @hours).reading_at(start.at)
  max(0, @hours.reading_at(now) + @clock_offset - punched)
}
