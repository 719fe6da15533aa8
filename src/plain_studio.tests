// A plain model of one chapter, written from NOTES.md, for the generated histories in
// forecast.tests. Keep it apart from the code that it checks.
import ../share/hours { Estimate }
import ../share/roles { Side }
import ../share/working_hours { WorkingHours }

// The log has each check-in's page and time. Starts and finishes take turns in it.
pub data PlainDesk { estimates: Map<Int, Estimate> = Map(), log: List<(Int, Moment)> = [] }

pub fn PlainDesk.check_ins(self, page: Int) -> Int { @log.count(entry => entry.0 == page) }

pub fn PlainDesk.in_hand(self) -> Int? {
  if @log.size % 2 == 1 { @log.last()?.0 } else { none }
}

pub data PlainStudio {
  page_count: Int,
  hours: WorkingHours,
  now: Moment,
  desks: List<PlainDesk> = [PlainDesk {}, PlainDesk {}],  // by side
  worked: Map<(Side, Int), Int> = Map(),  // the minutes since each start, by side and page
}

pub fn PlainStudio.desk(self, side: Side) -> PlainDesk { @desks[Int(side)] }

pub fn PlainStudio.pages(self) -> List<Int> { List.filled_by(@page_count, i => i + 1) }

pub fn PlainStudio.can_start(self, side: Side, page: Int) -> Bool {
  @pages().has(page)
    and @desk(side).in_hand() is none
    and @desk(side).check_ins(page) == 0
    and (side is :inking or @desk(:inking).check_ins(page) == 2)
}

// Minutes are counted as they pass, by the hours in force. That goes on after a page is finished,
// since an undo may put it back in hand.
pub fn PlainStudio.move_clock(edit self, by: Duration) {
  open_minutes = @minutes_to(@now + by)
  for key in @worked.keys() { @worked.get_or_insert(key, 0) += open_minutes }
  @now += by
}

// ## Changes, each of which returns whether it's accepted

pub fn PlainStudio.start(edit self, side: Side, page: Int) -> Bool {
  if not @can_start(side, page) { return false }
  @worked[(side, page)] = 0
  @desks[Int(side)].log.push((page, @now))
  true
}

pub fn PlainStudio.finish(edit self, side: Side, page: Int) -> Bool {
  if @desk(side).in_hand() != page { return false }
  @desks[Int(side)].log.push((page, @now))
  true
}

pub fn PlainStudio.undo(edit self, side: Side) -> Bool {
  (page, at) = @desk(side).log.last() else return false
  if @now - at > 15m { return false }
  if side is :inking and @desk(:backgrounds).check_ins(page) > 0 { return false }
  _ = @desks[Int(side)].log.pop()
  true
}

pub fn PlainStudio.estimate(edit self, side: Side, page: Int, estimate: Estimate?) -> Bool {
  if not @pages().has(page) or @desk(side).check_ins(page) == 2 { return false }
  @desks[Int(side)].estimates.retain((other, _) => other != page)
  if estimate is some(given) { @desks[Int(side)].estimates[page] = given }
  true
}

pub fn PlainStudio.fill_blanks(edit self, side: Side, estimate: Estimate) -> Bool {
  for page in @pages() {
    if not @desk(side).estimates.has(page) { _ = @estimate(side, page, estimate) }
  }

  true
}

pub fn PlainStudio.resize(edit self, page_count: Int) -> Bool {
  if @desk(:inking).log.any(entry => entry.0 > page_count) { return false }
  @page_count = page_count
  true
}

// ## The plan, in working minutes from now

// This is all that the model borrows. The work clock has its own proof and tests.
pub fn PlainStudio.minutes_to(self, at: Moment) -> Int {
  @hours.clock_at(at) - @hours.clock_at(@now)
}

fn nearest_minutes(estimate: Estimate) -> Int { (estimate.units * 36 + 30) / 60 }

pub fn PlainStudio.expected(self, side: Side, page: Int) -> Int {
  estimates = @desk(side).estimates
  if estimates.get(page) is some(given) { return nearest_minutes(given) }
  others = @pages().filter_map(other => estimates.get(other).map(nearest_minutes))
  if others.is_empty() { 3 * 60 } else { others.sum() / others.size }
}

fn PlainStudio.spent(self, side: Side, page: Int) -> Int {
  max(0, @worked.get((side, page)) else never)
}

pub fn PlainStudio.is_overdue(self, side: Side, page: Int) -> Bool {
  @desk(side).in_hand() == page and @spent(side, page) > @expected(side, page)
}

fn PlainStudio.left(self, side: Side, page: Int) -> Int {
  match @desk(side).check_ins(page) {
    0 => @expected(side, page)
    1 => if @is_overdue(side, page) { 15 } else { @expected(side, page) - @spent(side, page) }
    else => 0
  }
}

fn PlainStudio.started(self) -> List<Int> { @desk(:inking).log.chunks(2).map(pair => pair[0].0) }

fn PlainStudio.unstarted(self) -> List<Int> { @pages().filter(page => not @started().has(page)) }

pub fn PlainStudio.order(self) -> List<Int> {
  quick = @unstarted().filter(page => @left(:inking, page) <= @left(:backgrounds, page))
  slow = @unstarted().filter(page => not quick.has(page))
  @started()
    + quick.sorted_by(page => (@left(:inking, page), page))
    + slow.sorted_by(page => (-@left(:backgrounds, page), page))
}

pub fn PlainStudio.by_numbers(self) -> List<Int> { @started() + @unstarted() }

pub data PlainPlan {
  spans: Map<(Side, Int), (Int, Int)> = Map(),  // by side and page
  waits: List<(Int, Int, Int?)> = [],           // from, to, and the page that's waited for
  end: Int = 0,
}

pub fn PlainStudio.plan(self, order: [Int]) -> PlainPlan {
  var plan = PlainPlan {}, artist = 0
  for page in order {
    plan.spans[(:inking, page)] = (artist, artist + @left(:inking, page))
    artist += @left(:inking, page)
  }

  var busy_until = 0
  for page in order.sorted_by(page => @desk(:backgrounds).in_hand() != page) {
    inked = if @desk(:inking).check_ins(page) == 2 { 0 } else { plan.span(:inking, page).1 }
    from = max(inked, plan.end)
    plan.end = from + @left(:backgrounds, page)
    plan.spans[(:backgrounds, page)] = (from, plan.end)
    if from == plan.end { continue }
    if busy_until < inked { plan.waits.push((busy_until, inked, page)) }
    busy_until = plan.end
  }

  if busy_until < plan.end { plan.waits.push((busy_until, plan.end, none)) }
  plan
}

pub fn PlainPlan.span(self, side: Side, page: Int) -> (Int, Int) {
  @spans.get((side, page)) else never
}
