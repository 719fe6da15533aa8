// One side's working minutes from now, which its part of a plan is laid out in.
// share/working_hours.stet says how the clocks fit together.
import ../share/open_minutes { is_whole_minute, minute_of }
import ../share/working_minutes { is_working, worked }
import ../share/working_time { WorkClock, WorkingTime }

pub type Stopwatch { pub readonly now: Moment, work_clock: WorkClock, zero: Int }
  claim is_whole_minute(@now) and @zero == worked(@work_clock.time, minute_of(@now))

pub fn Stopwatch.new(take working: WorkingTime, now: Moment) -> Stopwatch {
  proved require is_whole_minute(now)
  claim result.time() == working and result.now == now

  work_clock = WorkClock(working)
  Stopwatch { now, zero: work_clock.reading_at(now), work_clock }
}

// This is negative for a moment before the side last worked.
pub fn Stopwatch.minutes_to(self, at: Moment) -> Int {
  claim result == @worked_by(minute_of(at))

  @work_clock.reading_at(at) - @zero
}

// The next minute that's worked after so many have been.
pub fn Stopwatch.start_after(self, minutes: Int) -> Moment {
  claim is_whole_minute(result)
  claim @worked_by(minute_of(result)) == minutes and is_working(@time(), minute_of(result))

  @work_clock.start_at(@zero + minutes)
}

// Work that takes no time ends when it's `ready`, and doesn't move to the side's next opening.
pub fn Stopwatch.end_after(self, minutes: Int, ready: Moment) -> Moment {
  proved require is_whole_minute(ready) and @worked_by(minute_of(ready)) <= minutes
  claim @is_first_with(result, minutes, ready)

  max(ready, @work_clock.end_at(@zero + minutes))
}

pub data Stopwatches { artist: Stopwatch, assistants: Stopwatch } where artist.now == assistants.now

// ## What the claims mean by a time

pub spec fn Stopwatch.time(self) -> WorkingTime { @work_clock.time }

// How many working minutes there are from now until this one.
pub spec fn Stopwatch.worked_by(self, minute: Int) -> Int {
  worked(@time(), minute) - worked(@time(), minute_of(@now))
}

// Whether this is the first moment, from `ready` on, by which so many minutes have been worked.
pub spec fn Stopwatch.is_first_with(self, at: Moment, minutes: Int, ready: Moment) -> Bool {
  is_whole_minute(at)
    and ready <= at
    and @worked_by(minute_of(at)) == minutes
    and every minute: Int {
      if minute_of(ready) <= minute < minute_of(at) { @worked_by(minute) < minutes }
    }
}

// From now on, both sides work in just the same minutes.
pub spec fn Stopwatches.are_alike(self) -> Bool {
  every minute: Int {
    if minute >= minute_of(@artist.now) {
      is_working(@artist.time(), minute) == is_working(@assistants.time(), minute)
    }
  }
}

pub proof fn Stopwatches.keep_in_step(self, minute: Int) {
  require @are_alike() and minute >= minute_of(@artist.now)
  claim @artist.worked_by(minute) == @assistants.worked_by(minute)
  decreases minute - minute_of(@artist.now)

  if minute == minute_of(@artist.now) { return }
  @keep_in_step(minute - 1)
  working_minutes.ticks_while_working(@artist.time(), minute - 1)
  working_minutes.ticks_while_working(@assistants.time(), minute - 1)
}
