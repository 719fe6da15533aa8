// When one side works, which is its timetable less its days off, and the work clock that counts
// those minutes. working_hours.stet says how the clocks fit together.
import time { DayNumber }
import ./open_minutes { is_whole_minute, minute_of }
import ./working_hours { WorkingHours }
import ./working_minutes { is_working, opening_reading, worked }

// Dates in Japan, oldest first. Each takes out the working day that opens on it.
pub type DaysOff = List<DayNumber> where is_ascending(it)

pub fn is_ascending(days: [DayNumber]) -> Bool {
  claim result == every j in 0..days.size {
    every i in 0..j { days[i] < days[j] }
  }

  for at in 1..days.size {
    invariant every j in 0..min(at, days.size) {
      every i in 0..j { days[i] < days[j] }
    }

    if days[at - 1] >= days[at] { return false }
  }

  true
}

pub data WorkingTime { hours: WorkingHours = WorkingHours {}, days_off: DaysOff = [] }

// This spans every date. It lets a proof know that a sum of gaps can't overflow.
type Reading = Int where -(1 << 38) <= it <= 1 << 38

// The readings of the timetable's clock that a day off takes out. There are none if the timetable
// has no work on that day.
data Gap { from: Reading, to: Reading }

// A clock that runs only in one side's working time. It's the timetable's clock, less the gaps.
pub type WorkClock { pub readonly time: WorkingTime, gaps: List<Gap> }
  claim @gaps.size == @time.days_off.size
  claim every i, day in @time.days_off {
    @gaps[i].from == opening_reading(@time.hours, day)
      and @gaps[i].to == opening_reading(@time.hours, day + 1)
  }

pub fn WorkClock.new(take working: WorkingTime) -> WorkClock {
  claim result.time == working
  claim never panics

  gaps = working.days_off.map(day => Gap {
    from: working.hours.reading_at(working.hours.opening_on(day)),
    to: working.hours.reading_at(working.hours.opening_on(day + 1)),
  })

  WorkClock { time: working, gaps }
}

// What the work clock shows at this moment.
pub fn WorkClock.reading_at(self, at: Moment) -> Int {
  claim result == worked(@time, minute_of(at)) and result.abs() <= 1 << 40
  claim never panics

  on_timetable = @time.hours.reading_at(at)
  var lost = 0
  for done, gap in @gaps {
    invariant lost == working_minutes.lost(@time.hours, @time.days_off[..done], on_timetable)
    invariant 0 <= lost <= (if done == 0 { 0 } else { @gaps[done - 1].to + (1 << 38) })

    lost += max(0, min(on_timetable, gap.to) - gap.from)
  }

  on_timetable - lost
}

// When work that begins at this reading begins. Across time off, that's at the next opening.
pub fn WorkClock.start_at(self, reading: Int) -> Moment {
  claim is_whole_minute(result)
  claim worked(@time, minute_of(result)) == reading and is_working(@time, minute_of(result))

  var on_timetable = reading
  for done, gap in @gaps {
    invariant on_timetable
      == reading + working_minutes.lost(@time.hours, @time.days_off[..done], on_timetable)
    invariant every i in 0..done { not (@gaps[i].from <= on_timetable < @gaps[i].to) }

    if gap.from <= on_timetable { on_timetable += gap.to - gap.from }
  }

  @time.hours.start_at(on_timetable)
}

// When work that ends at this reading ends. Across time off, that's at the closing before it.
pub fn WorkClock.end_at(self, reading: Int) -> Moment {
  claim is_whole_minute(result)
  claim worked(@time, minute_of(result)) == reading and is_working(@time, minute_of(result) - 1)

  Moment.from_ms(@start_at(reading - 1).ms() + 60_000)
}
