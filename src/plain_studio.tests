// A plain model of one chapter, written from NOTES.md, for the generated histories in
// forecast.tests. Keep it apart from the code that it checks.
import ../share/hours { Estimate }
import ../share/roles { Side }
import ../share/working_hours { WorkingHours }

// The log has each check-in's page and time. Starts and finishes take turns in it.
pub data PlainDesk { estimates: Map<Int, Estimate> = Map(), log: List<(Int, Moment)> = [] }

pub fn PlainDesk.check_ins(self, page: Int) -> Int { @log.count(entry => entry.0 == page) }

pub fn PlainDesk.in_hand(self) -> Int? { if @log.size % 2 == 1 { @log.last()?.0 } else { none } }

pub data PlainStudio {
  page_count: Int,
  hours: WorkingHours,
  now: Moment,
  desks: List<PlainDesk> = [PlainDesk {}, PlainDesk {}],  // by side
}

pub fn PlainStudio.desk(self, side: Side) -> PlainDesk { @desks[Int(side)] }

pub fn PlainStudio.pages(self) -> List<Int> { List.filled_by(@page_count, i => i + 1) }

pub fn PlainStudio.can_start(self, side: Side, page: Int) -> Bool {
  @pages().has(page)
    and @desk(side).in_hand() is none
    and @desk(side).check_ins(page) == 0
    and (side is :inking or @desk(:inking).check_ins(page) == 2)
}

// ## Changes, each of which returns whether it's accepted

pub fn PlainStudio.start(edit self, side: Side, page: Int) -> Bool {
  if not @can_start(side, page) { return false }
  @desks[Int(side)].log.push((page, @now))
  true
}

pub fn PlainStudio.finish(edit self, side: Side, page: Int) -> Bool {
  if @desk(side).in_hand() != page { return false }
  @desks[Int(side)].log.push((page, @now))
  true
}

pub fn PlainStudio.undo(edit self, side: Side) -> Bool {
  (page, at) = @desk(side).log.last() else return false
  if @now - at > 15m { return false }
  if side is :inking and @desk(:backgrounds).check_ins(page) > 0 { return false }
  _ = @desks[Int(side)].log.pop()
  true
}

pub fn PlainStudio.estimate(edit self, side: Side, page: Int, estimate: Estimate?) -> Bool {
  if not @pages().has(page) or @desk(side).check_ins(page) == 2 { return false }
  @desks[Int(side)].estimates.retain((other, _) => other != page)
  if estimate is some(given) { @desks[Int(side)].estimates[page] = given }
  true
}

pub fn PlainStudio.fill_blanks(edit self, side: Side, estimate: Estimate) -> Bool {
  for page in @pages() {
    if not @desk(side).estimates.has(page) { _ = @estimate(side, page, estimate) }
  }

  true
}

pub fn PlainStudio.resize(edit self, page_count: Int) -> Bool {
  if @desk(:inking).log.any(entry => entry.0 > page_count) { return false }
  @page_count = page_count
  true
}
