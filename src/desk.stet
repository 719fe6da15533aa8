// One side's work on a chapter: the artist's, or the assistants'.
import ../share/hours { Estimate }

pub const undo_window = 15m

// This spans far more than a Moment can. It lets a proof know that a sum of these can't overflow.
pub type ClockMinutes = Int where -(1 << 40) <= it <= 1 << 40

// `by` is an account's id. `punched` is what its side's punch clock showed, and is none in a
// check-in that was saved before there was one.
pub data CheckIn { by: Text, at: Moment, punched: ClockMinutes? = none }

pub data Started { page: Int, start: CheckIn }
pub data Finished { page: Int, start: CheckIn, finish: CheckIn }

// A side has one page in hand at a time. `done` is in the order that its pages were started.
pub data Desk {
  estimates: Map<Int, Estimate> = Map(),  // by page
  done: List<Finished> = [],
  current: Started? = none,
}

// The rules call this and `started_pages` just as the mutations do, so only their claims would
// notice a slip in them.
pub fn Desk.has_finished(self, page: Int) -> Bool {
  claim result == (any finished in @done { finished.page == page })

  @done.any(it => it.page == page)
}

pub fn Desk.has_started(self, page: Int) -> Bool {
  claim result == @started_pages().has(page)

  @has_finished(page) or @current?.page == page
}

pub fn Desk.lacks_estimate(self, page: Int) -> Bool {
  not @estimates.has(page) and not @has_finished(page)
}

// In the order that they were started.
pub fn Desk.started_pages(self) -> List<Int> {
  claim every i in 0..@done.size { result.get(i) == @done[i].page }
  claim result.get(@done.size) == @current?.page and result.size <= @done.size + 1

  var pages = @done.map(it => it.page)
  if @current is some(started) { pages.push(started.page) }
  pages
}

pub type Step = start | finish

// A check-in, with what it said.
pub data Entry { page: Int, step: Step, check_in: CheckIn }

// Oldest first.
pub fn Desk.entries(self) -> List<Entry> {
  var entries = List<Entry>()
  for Finished { page, start, finish } in @done {
    entries.push(Entry { page, step: :start, check_in: start })
    entries.push(Entry { page, step: :finish, check_in: finish })
  }

  if @current is some(Started { page, start }) {
    entries.push(Entry { page, step: :start, check_in: start })
  }

  entries
}

pub fn Desk.latest_entry(self) -> Entry? {
  if @current is some(Started { page, start }) {
    return Entry { page, step: :start, check_in: start }
  }

  last = try @done.last()
  Entry { page: last.page, step: :finish, check_in: last.finish }
}

// Takes back the latest check-in.
pub fn Desk.undo(edit self) {
  if @current is not none {
    @current = none
  } else if @done.pop() is some(last) {
    @current = Started { page: last.page, start: last.start }
  }
}
