// Cuts a plan into days, for the timeline to draw. Positions are minutes since the day opened.
import ../../share/japan_time { moment_text }
import ../../share/roles { Side }
import ../../share/working_hours { WorkingHours }
import ../../share/working_time { WorkClock }
import ../../src/board { Board }
import ../../src/forecast { Period }
import ./wording { duration }
import ./work { has_work, time_of, work_of }

const max_days = 21

// The deadline is drawn if it's no more than this many days after the finish.
const days_to_deadline = 2

pub type BarKind = planned | under_way | done | idle

pub data Bar { side: Side, kind: BarKind, label: Text, tip: Text, from: Int, to: Int }

// A part of a day in which one side doesn't work.
pub data TimeOff { side: Side, tip: Text, from: Int, to: Int }

// `late_from` is where the deadline is, or 0 on each day after it.
pub data Day {
  opens: Moment,
  bars: List<Bar>,
  time_off: List<TimeOff>,
  now: Int?,
  late_from: Int?,
  has_deadline: Bool,
}

// The hours that every row covers, from the earlier side's opening to the later side's closing. If
// that's over 24 hours, the end of a side's day is on the next row.
pub fn hours_drawn(board: Board) -> WorkingHours {
  (artist, assistants) = (board.inking_time.hours, board.backgrounds_time.hours)
  opens = min(artist.opens, assistants.opens)
  closes =
    max(artist.opens + artist.day_length() / 60, assistants.opens + assistants.day_length() / 60)
  WorkingHours { opens, closes: min(closes, opens + 24) % 24 }
}

// The days from today to the finish, and on to the deadline if that's close behind.
pub fn of(board: Board) -> List<Day> {
  (openings, clocks, bars) = (next_openings(board), work_clocks_of(board), all_bars(board))
  (finish, deadline) =
    (day_ending(openings, board.outlook.finish), day_ending(openings, board.outlook.deadline))
  last = if finish < deadline <= finish + days_to_deadline { deadline } else { finish }
  List.filled_by(last.clamp(0, max_days - 1) + 1, number => {
    one_day(board, clocks, bars, openings[number], number == deadline)
  })
}

// Whether the plan goes on past the last day that's drawn.
pub fn is_cut_short(board: Board) -> Bool {
  day_ending(next_openings(board), board.outlook.finish) >= max_days
}

// By side.
fn work_clocks_of(board: Board) -> List<WorkClock> {
  Side.all.map(side => WorkClock(time_of(board, side)))
}

// When the rows open in which either side works, from the first that hasn't closed. There are
// enough to tell a deadline that's just past the last row from one that's far past it.
fn next_openings(board: Board) -> List<Moment> {
  (drawn, clocks) = (hours_drawn(board), work_clocks_of(board))
  var openings = List<Moment>(), from = row_opening(drawn, board.now)
  for _ in 0..=max_days + days_to_deadline {
    next_work = clocks.map(clock => clock.start_at(clock.reading_at(from))).min() else never
    opens = row_opening(drawn, next_work)
    openings.push(opens)
    from = opens + 24h
  }

  openings
}

// A moment between two rows belongs to the later one.
fn row_opening(drawn: WorkingHours, at: Moment) -> Moment {
  drawn.start_at(drawn.reading_at(at).floor_div(drawn.day_length()) * drawn.day_length())
}

// A moment between two rows counts as the end of the earlier one. Before the first, this is -1.
fn day_ending(openings: [Moment], at: Moment) -> Int {
  openings.count(opens => minutes_from(opens, at) > 0) - 1
}

fn minutes_from(opens: Moment, at: Moment) -> Int { (at - opens).ms().floor_div(60_000) }

fn one_day(
  board: Board,
  clocks: [WorkClock],
  bars: [WholeBar],
  opens: Moment,
  has_deadline: Bool,
) -> Day {
  length = hours_drawn(board).day_length()
  var pieces = List<Bar>(), time_off = List<TimeOff>()
  for side in Side.all {
    for Stretch { from, to, is_working } in stretches(clocks[Int(side)], opens, length) {
      if is_working {
        pieces.append(
          bars.filter(bar => bar.side == side).filter_map(bar => bar.piece(opens, from, to))
        )
      } else {
        period = Period { from: opens + 1m * from, to: opens + 1m * to }
        time_off.push(TimeOff { side, tip: tip_for(board, "{side.worker} off", period), from, to })
      }
    }
  }

  deadline = minutes_from(opens, board.outlook.deadline)
  Day {
    opens,
    bars: without_covered_labels(pieces),
    time_off,
    now: if opens <= board.now { minutes_from(opens, board.now) } else { none },
    late_from: if has_deadline or deadline <= 0 { deadline.clamp(0, length) } else { none },
    has_deadline,
  }
}

data Stretch { from: Int, to: Int, is_working: Bool }

// Divides a row into a side's working time and its time off, which only change on the hour.
fn stretches(clock: WorkClock, opens: Moment, length: Int) -> List<Stretch> {
  var found = List<Stretch>()
  for from in 0..length by 60 {
    is_working = clock.reading_at(opens + 1m * from) < clock.reading_at(opens + 1m * (from + 60))
    if found.last()?.is_working == is_working {
      found[found.size - 1].to += 60
    } else {
      found.push(Stretch { from, to: from + 60, is_working })
    }
  }

  found
}

// If the server's clock was set back, a bar can begin on top of an earlier one, and hide part of
// its page's number.
fn without_covered_labels(bars: [Bar]) -> List<Bar> {
  List.filled_by(bars.size, i => {
    bar = bars[i]
    is_covered = bars[i + 1..].any(later => later.side == bar.side and later.from < bar.to)
    Bar { ..bar, label: if is_covered { "" } else { bar.label } }
  })
}

// A bar before it's cut up. It may span several days, and its side's time off.
data WholeBar { side: Side, kind: BarKind, label: Text, tip: Text, period: Period }

// The part of it between two positions in a row, if there is one.
fn WholeBar.piece(self, opens: Moment, from: Int, to: Int) -> Bar? {
  (left, right) =
    (max(minutes_from(opens, @period.from), from), min(minutes_from(opens, @period.to), to))
  if left >= right { return none }
  Bar { side: @side, kind: @kind, label: @label, tip: @tip, from: left, to: right }
}

fn all_bars(board: Board) -> List<WholeBar> {
  var bars = List<WholeBar>()
  for page in board.pages {
    for side in Side.all {
      if not has_work(page, side) { continue }
      own = work_of(page, side)
      kind: BarKind = match own.progress {
        :waiting => :planned
        :under_way => :under_way
        :done => :done
      }

      bars.push(
        bar_for(board, own.period, side, kind, "{page.number}", "{side.label}, page {page.number}")
      )
    }
  }

  for idle in board.idle {
    bars.push(
      bar_for(board, idle.period, :backgrounds, :idle, "", "Idle for {duration(idle.minutes)}")
    )
  }

  bars.sorted_by(bar => bar.period.from.ms())
}

fn bar_for(
  board: Board,
  period: Period,
  side: Side,
  kind: BarKind,
  label: Str,
  what: Str,
) -> WholeBar {
  WholeBar { side, kind, label, tip: tip_for(board, what, period), period }
}

fn tip_for(board: Board, what: Str, period: Period) -> Text {
  "{what}: {moment_text(period.from, board.this_year)} to {moment_text(period.to, board.this_year)}"
}
