// How much work a chapter has left, from its estimates and check-ins.
import ../share/hours { minutes_in }
import ../share/roles { Side }
import ./chapter { Chapter }
import ./chapter_rules { is_sound }
import ./desk { Desk }
import ./johnson { Job, Minutes }
import ./studio { Studio }

const first_guess = 180

// Work that's past its estimate isn't over until someone says so.
const overrun_allowance = 15

// What one side expects of a page.
pub fn expected_minutes(own: Desk, page_count: Int, page: Int) -> Minutes {
  // An estimate is in hundredths of an hour, and is planned to the nearest minute.
  claim if own.estimates.get(page) is some(given) { (result * 100 - given.units * 60).abs() <= 50 }

  if own.estimates.get(page) is some(estimate) {
    minutes_in(estimate)
  } else {
    guess(own, page_count)
  }
}

// What a page with no estimate is planned at. A chapter that was shortened may still have
// estimates for pages past its end. A marked page's still counts, so that a mark changes no guess.
pub fn guess(own: Desk, page_count: Int) -> Minutes {
  var total = 0, count = 0
  for page, estimate in own.estimates {
    if page > page_count { continue }
    total += minutes_in(estimate)
    count += 1
  }

  if count == 0 { first_guess } else { total / count }
}

fn minutes_left(chapter: Chapter, side: Side, page: Int, studio: Studio, now: Moment) -> Minutes {
  own = chapter.desk(side)
  if own.has_finished(page) or not chapter.has_work(side, page) { return 0 }
  expected = expected_minutes(own, chapter.page_count, page)
  started = own.current else return expected
  if started.page != page { return expected }
  spent = studio.minutes_worked(side, started.start, now)
  if spent <= expected { expected - spent } else { overrun_allowance }
}

// `started` is in the order that the assistants will finish those pages, and `waiting` in the
// order of their numbers.
pub data Workload { started: List<Job>, waiting: List<Job> }

pub fn of(chapter: Chapter, studio: Studio, now: Moment) -> Workload {
  // Only the pages that the artist hasn't started are put in a new order, and none is left out.
  claim every page: Int {
    (any job in result.waiting { job.page == page })
      == (1 <= page <= chapter.page_count and not chapter.inking.has_started(page))
  }

  claim every job in result.started + result.waiting {
    job == job_for(chapter, job.page, studio, now)
  }

  claim johnson.is_by_number(result.waiting)
  claim is_queue_of(chapter, result.started.map(job => job.page))
  claim if is_sound(chapter) {
    has_each_unfinished_page_once(chapter, (result.started + result.waiting).map(job => job.page))
  }

  Workload {
    started: started_pages(chapter).map(page => job_for(chapter, page, studio, now)),
    waiting: waiting_pages(chapter).map(page => job_for(chapter, page, studio, now)),
  }
}

// The assistants' page in hand comes first. Then come those that the artist has started and the
// assistants haven't, in the order that the artist started them. A marked page leaves once it's
// inked.
pub spec fn is_queue_of(chapter: Chapter, pages: [Int]) -> Bool {
  queued = chapter.inking.started_pages().filter(page => {
    not chapter.backgrounds.has_started(page)
      and not (chapter.no_backgrounds.has(page) and chapter.inking.has_finished(page))
  })

  match chapter.backgrounds.current {
    some(in_hand) => pages == [in_hand.page] + queued
    none => pages == queued
  }
}

pub spec fn has_each_unfinished_page_once(chapter: Chapter, pages: [Int]) -> Bool {
  pages.all_distinct(page => page) and every page: Int {
    pages.has(page) == (1 <= page <= chapter.page_count and not chapter.has_finished(page))
  }
}

pub fn job_for(chapter: Chapter, page: Int, studio: Studio, now: Moment) -> Job {
  claim result.page == page
  claim is_work_left(result.inking, chapter, chapter.inking, page)
  claim if chapter.no_backgrounds.has(page) {
    result.backgrounds == 0
  } else {
    is_work_left(result.backgrounds, chapter, chapter.backgrounds, page)
  }

  Job {
    page,
    inking: minutes_left(chapter, :inking, page, studio, now),
    backgrounds: minutes_left(chapter, :backgrounds, page, studio, now),
  }
}

// Finished work takes no more time, and work that isn't started takes all that's expected of it.
spec fn is_work_left(left: Minutes, chapter: Chapter, own: Desk, page: Int) -> Bool {
  if own.has_finished(page) { return left == 0 }
  own.has_started(page) or left == expected_minutes(own, chapter.page_count, page)
}

// The assistants finish the page that they have, and take the others as the artist started them.
fn started_pages(chapter: Chapter) -> List<Int> {
  claim is_queue_of(chapter, result)
  claim if is_sound(chapter) { result.all_distinct(page => page) }
  claim if is_sound(chapter) {
    every page: Int {
      result.has(page) == (chapter.inking.has_started(page) and not chapter.has_finished(page))
    }
  }

  var pages = chapter.inking.started_pages().filter(page => {
    not chapter.backgrounds.has_started(page)
      and not (chapter.no_backgrounds.has(page) and chapter.inking.has_finished(page))
  })

  if chapter.backgrounds.current is some(started) { pages.insert(0, started.page) }
  pages
}

fn waiting_pages(chapter: Chapter) -> List<Int> {
  claim every page: Int {
    result.has(page) == (1 <= page <= chapter.page_count and not chapter.inking.has_started(page))
  }

  claim every j in 0..result.size {
    every i in 0..j { result[i] < result[j] }
  }

  var pages = List<Int>()
  for page in 1..=chapter.page_count {
    invariant every j in 0..pages.size {
      pages[j] < page and every i in 0..j { pages[i] < pages[j] }
    }

    invariant every other: Int {
      pages.has(other) == (1 <= other < page and not chapter.inking.has_started(other))
    }

    if not chapter.inking.has_started(page) { pages.push(page) }
  }

  pages
}
