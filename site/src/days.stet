// Cuts a plan into working days, for the timeline to draw. Positions are minutes since the day
// opened.
import ../../share/japan_time { moment_text }
import ../../share/roles { Side }
import ../../src/board { Board }
import ../../src/forecast { Period }
import ./wording { duration }
import ./work { work_of }

const max_days = 21

pub type BarKind = planned | under_way | done | idle

pub data Bar { side: Side, kind: BarKind, label: Text, tip: Text, from: Int, to: Int }

// `late_from` is where the deadline is, or 0 on each day after it.
pub data Day { opens: Moment, bars: List<Bar>, now: Int?, late_from: Int?, has_deadline: Bool }

// The days from today to the finish, and on to the deadline if that's close behind.
pub fn of(board: Board) -> List<Day> {
  length = board.hours.day_length()
  first = board.hours.clock_at(board.now).floor_div(length)
  (finish, deadline) =
    (day_ending(board, board.outlook.finish), day_ending(board, board.outlook.deadline))
  last = if finish < deadline <= finish + 2 { deadline } else { finish }
  bars = all_bars(board)
  var days = List<Day>()
  for number in first..=last.clamp(first, first + max_days - 1) {
    days.push(one_day(board, bars, number))
  }

  days
}

// Whether the plan goes on past the last day that's drawn.
pub fn is_cut_short(board: Board) -> Bool {
  first = board.hours.clock_at(board.now).floor_div(board.hours.day_length())
  day_ending(board, board.outlook.finish) >= first + max_days
}

// A moment at which the studio is closed counts as the end of the day before.
fn day_ending(board: Board, at: Moment) -> Int {
  (board.hours.clock_at(at) - 1).floor_div(board.hours.day_length())
}

fn one_day(board: Board, bars: [Bar], number: Int) -> Day {
  length = board.hours.day_length()
  start = number * length
  opens = board.hours.start_at(start)
  deadline = board.hours.clock_at(board.outlook.deadline) - start
  own_bars = bars
    .map(bar => Bar { ..bar, from: max(bar.from - start, 0), to: min(bar.to - start, length) })
    .filter(bar => bar.from < bar.to)
  Day {
    opens,
    bars: without_covered_labels(own_bars),
    now: if opens <= board.now { board.hours.clock_at(board.now) - start } else { none },
    late_from: if deadline <= length { max(deadline, 0) } else { none },
    has_deadline: 0 < deadline <= length,
  }
}

// If the server's clock was set back, a bar can begin on top of an earlier one, and hide part of
// its page's number.
fn without_covered_labels(bars: [Bar]) -> List<Bar> {
  List.filled_by(bars.size, i => {
    bar = bars[i]
    is_covered = bars[i + 1..].any(later => later.side == bar.side and later.from < bar.to)
    Bar { ..bar, label: if is_covered { "" } else { bar.label } }
  })
}

// These bars are still on the work clock, and may span several days.
fn all_bars(board: Board) -> List<Bar> {
  var bars = List<Bar>()
  for page in board.pages {
    for side in Side.all {
      own = work_of(page, side)
      kind: BarKind = match own.progress {
        :waiting => :planned
        :under_way => :under_way
        :done => :done
      }

      bars.push(
        bar_for(board, own.period, side, kind, "{page.number}", "{side.label}, page {page.number}")
      )
    }
  }

  for idle in board.idle {
    bars.push(
      bar_for(board, idle.period, :backgrounds, :idle, "", "Idle for {duration(idle.minutes)}")
    )
  }

  bars.sorted_by(bar => bar.from)
}

fn bar_for(board: Board, period: Period, side: Side, kind: BarKind, label: Str, what: Str) -> Bar {
  tip = "{what}: {moment_text(period.from, board.this_year)} to {moment_text(period.to, board.this_year)}"
  Bar {
    side,
    kind,
    label,
    tip,
    from: board.hours.clock_at(period.from),
    to: board.hours.clock_at(period.to),
  }
}
