import time { DayNumber }
import ../../share/japan_time { day_of }
import ../../share/working_time { DaysOff, WorkingTime }
import ../../src/board { Page, Work }
import ../../src/forecast { Outlook }

// Each bit of `pattern` says whether a day is off, from two days ago.
fn with_days_off(hours: WorkingHours, pattern: u16, now: Moment) -> WorkingTime {
  offsets = List.filled_by(16, i => i).filter(i => ((pattern >> i) & 1) == 1)
  days_off = DaysOff.of(offsets.map(i => DayNumber(day_of(now) + i - 2))) else never
  WorkingTime { hours, days_off }
}

// Both sides work on one page for the next two weeks. The rest of the board makes no difference.
test "whatever their hours, each side's work fills its lane, apart from its time off" (
  rest: Board,
  artist: (WorkingHours, u16),
  assistants: (WorkingHours, u16),
  minute: u16,
) {
  now = Moment.from_ms(1_800_000_000_000) + 1m * Int(minute)
  finish = now + 24h * 14
  busy = Work {
    progress: :waiting,
    period: Period { from: now, to: finish },
    estimate: none,
    minutes: 0,
  }

  shown = Board {
    ..rest,
    now,
    inking_time: with_days_off(artist.0, artist.1, now),
    backgrounds_time: with_days_off(assistants.0, assistants.1, now),
    outlook: Outlook { ..rest.outlook, finish, deadline: finish },
    pages: [Page { number: 1, note: "", is_marked: false, inking: busy, backgrounds: busy }],
    idle: [],
  }

  (rows, length) = (of(shown), hours_drawn(shown).day_length())
  for side in Side.all {
    clock = WorkClock(time_of(shown, side))
    var drawn = 0
    for row in rows {
      off = row.time_off.filter(it => it.side == side)
      expect off.sum(it => it.to - it.from) == length - minutes_in(clock, row, 0, 24 * 60)
      expect off.all(it => minutes_in(clock, row, it.from, it.to) == 0)
      for bar in row.bars.filter(it => it.side == side) {
        expect 0 <= bar.from < bar.to <= length
        expect minutes_in(clock, row, bar.from, bar.to) == bar.to - bar.from
        drawn += bar.to - bar.from
      }
    }

    expect drawn == clock.reading_at(finish) - clock.reading_at(now)
  }
}

// The side's working minutes between two positions in a row.
fn minutes_in(clock: WorkClock, row: Day, from: Int, to: Int) -> Int {
  clock.reading_at(row.opens + 1m * to) - clock.reading_at(row.opens + 1m * from)
}
