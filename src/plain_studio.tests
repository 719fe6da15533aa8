// A plain model of one chapter, written from NOTES.md and README.md, for the generated histories in
// forecast.tests. Keep it apart from the code that it checks.
import ../share/hours { Estimate }
import ../share/japan_time { Weekday }
import ../share/roles { Side }
import ../share/working_hours { WorkingHours }

// The log has each check-in's page and time. Starts and finishes take turns in it.
pub data PlainDesk { estimates: Map<Int, Estimate> = Map(), log: List<(Int, Moment)> = [] }

pub fn PlainDesk.check_ins(self, page: Int) -> Int { @log.count(entry => entry.0 == page) }

pub fn PlainDesk.in_hand(self) -> Int? {
  if @log.size % 2 == 1 { @log.last()?.0 } else { none }
}

pub data PlainStudio {
  page_count: Int,
  hours: List<WorkingHours>,           // by side
  days_off: Set<(Side, Int)> = Set(),  // by side and date
  now: Moment,
  desks: List<PlainDesk> = [PlainDesk {}, PlainDesk {}],  // by side
  worked: Map<(Side, Int), Int> = Map(),  // the minutes since each start, by side and page
  marked: List<Int> = [],  // as having no backgrounds
}

pub fn PlainStudio.desk(self, side: Side) -> PlainDesk { @desks[Int(side)] }

pub fn PlainStudio.pages(self) -> List<Int> { List.filled_by(@page_count, i => i + 1) }

pub fn PlainStudio.skips(self, side: Side, page: Int) -> Bool {
  side is :backgrounds and @marked.has(page)
}

// Each finished page and when it was finished, from the side that had it last.
pub fn PlainStudio.finishes(self, side: Side) -> List<(Int, Moment)> {
  finishes = @desk(side).log.chunks(2).filter_map(pair => pair.get(1))
  finishes.filter(entry => @marked.has(entry.0) == (side is :inking))
}

pub fn PlainStudio.can_start(self, side: Side, page: Int) -> Bool {
  @pages().has(page)
    and not @skips(side, page)
    and @desk(side).in_hand() is none
    and @desk(side).check_ins(page) == 0
    and (side is :inking or @desk(:inking).check_ins(page) == 2)
}

// Minutes are counted as they pass, by the side's hours and days off in force. That goes on after a
// page is finished, since an undo may put it back in hand.
pub fn PlainStudio.move_clock(edit self, by: Duration) {
  passed = Side.all.map(side => @minutes_between(side, @now, @now + by))
  for key in @worked.keys() { @worked.get_or_insert(key, 0) += passed[Int(key.0)] }
  @now += by
}

// ## Changes, each of which returns whether it's accepted

pub fn PlainStudio.start(edit self, side: Side, page: Int) -> Bool {
  if not @can_start(side, page) { return false }
  @worked[(side, page)] = 0
  @desks[Int(side)].log.push((page, @now))
  true
}

pub fn PlainStudio.finish(edit self, side: Side, page: Int) -> Bool {
  if @desk(side).in_hand() != page { return false }
  @desks[Int(side)].log.push((page, @now))
  true
}

pub fn PlainStudio.undo(edit self, side: Side) -> Bool {
  (page, at) = @desk(side).log.last() else return false
  if @now - at > 15m { return false }
  if side is :inking and @desk(:backgrounds).check_ins(page) > 0 { return false }
  _ = @desks[Int(side)].log.pop()
  true
}

pub fn PlainStudio.estimate(edit self, side: Side, page: Int, estimate: Estimate?) -> Bool {
  if not @pages().has(page) or @desk(side).check_ins(page) == 2 { return false }
  if @skips(side, page) { return false }
  @desks[Int(side)].estimates.retain((other, _) => other != page)
  if estimate is some(given) { @desks[Int(side)].estimates[page] = given }
  true
}

pub fn PlainStudio.fill_blanks(edit self, side: Side, estimate: Estimate) -> Bool {
  for page in @pages() {
    if not @desk(side).estimates.has(page) { _ = @estimate(side, page, estimate) }
  }

  true
}

pub fn PlainStudio.mark(edit self, by: Side, page: Int, is_marked: Bool) -> Bool {
  if by is :backgrounds or not @pages().has(page) { return false }
  if is_marked and @desk(:backgrounds).check_ins(page) > 0 { return false }
  @marked.retain(other => other != page)
  if is_marked { @marked.push(page) }
  true
}

pub fn PlainStudio.resize(edit self, page_count: Int) -> Bool {
  if @desk(:inking).log.any(entry => entry.0 > page_count) { return false }
  @page_count = page_count
  true
}

pub fn PlainStudio.set_day_off(edit self, by: Side, side: Side, date: Int, is_off: Bool) -> Bool {
  today = date_of(@now)
  if (by is :backgrounds and side is :inking) or date < today or date > today + 731 { return false }
  var changed = copy @days_off
  if is_off { changed.add((side, date)) } else { _ = changed.swap_remove((side, date)) }
  ahead = changed.count(it => it.0 == side and it.1 >= today)
  if changed.size > @days_off.size and ahead > 100 { return false }
  @days_off = changed
  true
}

// ## Working time, a day at a time

// In days from the start of 1970, in Japan.
pub fn date_of(at: Moment) -> Int { (at + 9h).ms() / 86_400_000 }

// The side's working day that opens on this date, if it has one. 1970 began on a Thursday.
fn PlainStudio.shift(self, side: Side, date: Int) -> (Moment, Moment)? {
  hours = @hours[Int(side)]
  if not hours.days.has(Weekday.all[(date + 3) % 7]) or @days_off.has((side, date)) { return none }
  midnight = Moment.from_ms(date * 86_400_000) - 9h
  next_day = if hours.closes <= hours.opens { 24h } else { 0h }
  (midnight + 1h * hours.opens, midnight + next_day + 1h * hours.closes)
}

// This is negative if `to` comes first.
pub fn PlainStudio.minutes_between(self, side: Side, from: Moment, to: Moment) -> Int {
  if to < from { return -@minutes_between(side, to, from) }
  var total = 0
  for date in date_of(from) - 1..=date_of(to) {
    (opens, closes) = @shift(side, date) else continue
    total += max(
      0,
      (min(closes, to.round_down(1m)) - max(opens, from.round_down(1m))).ms() / 60_000,
    )
  }

  total
}

// When work that's ready at this moment begins and ends.
fn PlainStudio.fit(self, side: Side, ready: Moment, minutes: Int) -> (Moment, Moment) {
  var date = date_of(ready) - 2, left = 1m * minutes, begins: Moment? = none, ends = ready
  while left > 0s {
    date += 1
    (opens, closes) = @shift(side, date) else continue
    from = max(opens, ready)
    if from >= closes { continue }
    if begins is none { begins = from }
    ends = min(closes, from + left)
    left -= ends - from
  }

  (begins else ready, ends)
}

// ## The plan

fn nearest_minutes(estimate: Estimate) -> Int { (estimate.units * 36 + 30) / 60 }

pub fn PlainStudio.expected(self, side: Side, page: Int) -> Int {
  if @skips(side, page) { return 0 }
  estimates = @desk(side).estimates
  if estimates.get(page) is some(given) { return nearest_minutes(given) }
  others = @pages().filter_map(other => estimates.get(other).map(nearest_minutes))
  if others.is_empty() { 3 * 60 } else { others.sum() / others.size }
}

fn PlainStudio.spent(self, side: Side, page: Int) -> Int {
  max(0, @worked.get((side, page)) else never)
}

pub fn PlainStudio.is_overdue(self, side: Side, page: Int) -> Bool {
  @desk(side).in_hand() == page and @spent(side, page) > @expected(side, page)
}

fn PlainStudio.left(self, side: Side, page: Int) -> Int {
  match @desk(side).check_ins(page) {
    0 => @expected(side, page)
    1 => if @is_overdue(side, page) { 15 } else { @expected(side, page) - @spent(side, page) }
    else => 0
  }
}

fn PlainStudio.started(self) -> List<Int> { @desk(:inking).log.chunks(2).map(pair => pair[0].0) }

fn PlainStudio.unstarted(self) -> List<Int> { @pages().filter(page => not @started().has(page)) }

pub fn PlainStudio.order(self) -> List<Int> {
  quick = @unstarted().filter(page => @left(:inking, page) <= @left(:backgrounds, page))
  slow = @unstarted().filter(page => not quick.has(page))
  @started()
    + quick.sorted_by(page => (@left(:inking, page), page))
    + slow.sorted_by(page => (-@left(:backgrounds, page), page))
}

pub fn PlainStudio.by_numbers(self) -> List<Int> { @started() + @unstarted() }

pub data PlainPlan {
  periods: Map<(Side, Int), (Moment, Moment)> = Map(),  // by side and page
  // from, to, minutes, and the page that's waited for
  waits: List<(Moment, Moment, Int, Int?)> = [],
  end: Moment,
}

pub fn PlainStudio.plan(self, order: [Int]) -> PlainPlan {
  now = @now.round_down(1m)
  var plan = PlainPlan { end: now }, artist = now
  for page in order {
    plan.periods[(:inking, page)] = @fit(:inking, artist, @left(:inking, page))
    artist = plan.period(:inking, page).1
  }

  var busy_until = now
  for page in order.sorted_by(page => @desk(:backgrounds).in_hand() != page) {
    inked = if @desk(:inking).check_ins(page) == 2 { now } else { plan.period(:inking, page).1 }
    if @marked.has(page) {
      plan.periods[(:backgrounds, page)] = (inked, inked)
      continue
    }

    (from, to) = @fit(:backgrounds, max(inked, plan.end), @left(:backgrounds, page))
    plan.periods[(:backgrounds, page)] = (from, to)
    plan.end = to
    if from == to { continue }
    if @wait(busy_until, from, page) is some(wait) { plan.waits.push(wait) }
    busy_until = to
  }

  plan.end = max(plan.end, artist)
  if @wait(busy_until, plan.end, none) is some(wait) { plan.waits.push(wait) }
  plan
}

// The assistants wait only while they're in.
fn PlainStudio.wait(self, from: Moment, to: Moment, page: Int?) -> (Moment, Moment, Int, Int?)? {
  minutes = @minutes_between(:backgrounds, from, to)
  if minutes == 0 { return none }
  (begins, ends) = @fit(:backgrounds, from, minutes)
  (begins, ends, minutes, page)
}

pub fn PlainPlan.period(self, side: Side, page: Int) -> (Moment, Moment) {
  @periods.get((side, page)) else never
}
