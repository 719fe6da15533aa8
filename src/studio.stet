// A studio as it's saved, with the clock that measures how long a page has been worked on.
//
// Like a punch clock, it's read at each check-in. It runs while the studio is open, and carries on
// from the same reading when the hours change. So no list of earlier hours is needed.
import ../share/open_minutes { is_open, minute_of }
import ../share/working_hours { WorkingHours }
import ./desk { CheckIn, ClockMinutes }

pub type StudioName = Text
  where not it.is_blank() and it.char_count() <= 60, "Enter a name of up to 60 characters."

pub data Studio {
  name: StudioName,
  hours: WorkingHours = WorkingHours {},
  clock_offset: ClockMinutes = 0,     // The punch clock is this far ahead of `hours.clock_at`.
  first_hours: WorkingHours? = none,  // This is none until the settings are first saved.
}

pub fn Studio.punch_clock(self, at: Moment) -> Int { @hours.clock_at(at) + @clock_offset }

pub fn Studio.check_in(self, by: Str, at: Moment) -> CheckIn {
  claim @punched_at(result) == @punch_clock(at) and @minutes_worked(result, at) == 0

  CheckIn { by, at, punched: @punch_clock(at) }
}

// A check-in that was saved with no reading is taken to have been made under these.
pub fn Studio.original_hours(self) -> WorkingHours { @first_hours else @hours }

fn Studio.punched_at(self, made: CheckIn) -> Int {
  made.punched else @original_hours().clock_at(made.at)
}

// The working minutes since `start`. That's never negative, even if the server's clock is set back.
pub fn Studio.minutes_worked(self, start: CheckIn, now: Moment) -> Size {
  max(0, @punch_clock(now) - @punched_at(start))
}

// The new hours apply from the minute that `now` is in.
pub fn Studio.with_hours(self, hours: WorkingHours, now: Moment) -> Studio {
  claim result.hours == hours and result.name == @name
  claim every start: CheckIn {
    result.minutes_worked(start, now) == @minutes_worked(start, now)
  }

  Studio {
    ..self,
    hours,
    clock_offset: @punch_clock(now) - hours.clock_at(now),
    first_hours: @original_hours(),
  }
}

// With the claims on `check_in` and `with_hours`, this says that a minute counts just if the hours
// in force at that minute were open.
pub proof fn adds_open_minutes(studio: Studio, start: CheckIn, from: Moment, to: Moment) {
  require from <= to and studio.punched_at(start) <= studio.punch_clock(from)
  claim studio.minutes_worked(start, to)
    == studio.minutes_worked(start, from)
      + range_list(minute_of(from), minute_of(to)).count(minute => is_open(studio.hours, minute))

  open_minutes.counts_open_minutes(studio.hours, minute_of(from), minute_of(to))
}
