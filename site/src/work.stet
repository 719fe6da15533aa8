// Questions about a board that several views ask.
import ../../share/roles { Side }
import ../../share/working_time { WorkingTime }
import ../../src/board { Board, Page, Work }

pub fn work_of(page: Page, side: Side) -> Work {
  match side {
    :inking => page.inking
    :backgrounds => page.backgrounds
  }
}

pub fn time_of(board: Board, side: Side) -> WorkingTime {
  match side {
    :inking => board.inking_time
    :backgrounds => board.backgrounds_time
  }
}

// A marked page has none for the assistants, and its `backgrounds` are only a stand-in.
pub fn has_work(page: Page, side: Side) -> Bool { side is :inking or not page.is_marked }

fn last_work(page: Page) -> Work {
  if has_work(page, :backgrounds) { page.backgrounds } else { page.inking }
}

pub fn is_finished(page: Page) -> Bool { last_work(page).progress is :done }

// When the page was finished, or is planned to be.
pub fn finish_of(page: Page) -> Moment { last_work(page).period.to }

pub fn can_estimate(page: Page, side: Side) -> Bool {
  has_work(page, side) and work_of(page, side).progress is not :done
}

// Whether this work is still to do, and has only a guess for its length.
fn lacks_estimate(page: Page, side: Side) -> Bool {
  can_estimate(page, side) and work_of(page, side).estimate is none
}

fn is_to_start(page: Page, side: Side) -> Bool {
  has_work(page, side) and work_of(page, side).progress is :waiting
}

// The page that a side has in hand, or else the one that it should take next.
pub fn next_page(board: Board, side: Side) -> Page? {
  if board.pages.first_where(page => work_of(page, side).progress is :under_way) is some(page) {
    return page
  }

  board.pages.first_where(page => is_to_start(page, side))
}

// The numbers of the pages that a side has still to start, apart from `next`.
pub fn pages_after(board: Board, side: Side, next: Page) -> List<Int> {
  board.pages
    .filter(page => page.number != next.number and is_to_start(page, side))
    .map(page => page.number)
}

pub fn can_start(board: Board, side: Side, page: Page) -> Bool {
  is_to_start(page, side)
    and (side is :inking or page.inking.progress is :done)
    and not board.pages.any(other => work_of(other, side).progress is :under_way)
}

pub fn blank_count(board: Board, side: Side) -> Int {
  board.pages.count(page => lacks_estimate(page, side))
}
