// A chapter as it's saved.
import calls
import ../share/roles { Side }
import ./chapter_rules { is_sound }
import ./desk { Desk, Finished }

pub type Title = Text
  where not it.is_blank() and it.char_count() <= 80, "Enter a title of up to 80 characters."

pub type PageCount = Int where 1 <= it <= 120, "A chapter has from 1 to 120 pages."

pub type Note = Text where it.char_count() <= 120, "Keep a note to 120 characters."

pub data Chapter {
  title: Title,
  page_count: PageCount,  // Pages are numbered from 1.
  first_deadline: Moment,
  deadline: Moment,
  notes: Map<Int, Note> = Map(),  // by page
  inking: Desk = Desk {},
  backgrounds: Desk = Desk {},

  // The pages that the artist has marked as having none. Like the notes and the estimates, a mark
  // stays when its page is dropped.
  no_backgrounds: Set<Int> = Set(),
}

// This borrows the desk, so asking for it once for each page copies nothing.
pub fn Chapter.desk(self, side: Side) -> read Desk {
  match side {
    :inking => @inking
    :backgrounds => @backgrounds
  }
}

pub fn Chapter.with_desk(self, side: Side, take changed: Desk) -> Chapter {
  match side {
    :inking => Chapter { ..self, inking: changed }
    :backgrounds => Chapter { ..self, backgrounds: changed }
  }
}

pub fn Chapter.check_has_page(self, page: Int) {
  if not (1 <= page <= @page_count) { fail calls.invalid("This chapter has no page {page}.") }
}

pub fn Chapter.has_work(self, side: Side, page: Int) -> Bool {
  side is :inking or not @no_backgrounds.has(page)
}

pub fn Chapter.check_has_work(self, side: Side, page: Int) {
  @check_has_page(page)
  if not @has_work(side, page) {
    fail calls.invalid("The artist has marked page {page} as having no backgrounds.")
  }
}

// Whether this work is still to do, and has only a guess for its length.
pub fn Chapter.lacks_estimate(self, side: Side, page: Int) -> Bool {
  @has_work(side, page) and @desk(side).lacks_estimate(page)
}

// The plan's claims mean this by a finished page.
pub fn Chapter.has_finished(self, page: Int) -> Bool {
  claim if result and is_sound(self) { @inking.has_finished(page) }

  if @no_backgrounds.has(page) {
    @inking.has_finished(page)
  } else {
    @backgrounds.has_finished(page)
  }
}

pub fn Chapter.finished_count(self) -> Int {
  claim if is_sound(self) {
    (result >= @page_count) == every page in 1..=@page_count { @has_finished(page) }
  }

  proof if is_sound(self) { each_page_finishes_once(self) }
  @backgrounds.done.size + @inking.done.count(it => @no_backgrounds.has(it.page))
}

// A chapter that isn't finished is called open.
pub fn Chapter.is_finished(self) -> Bool {
  claim if is_sound(self) {
    result == every page in 1..=@page_count { @has_finished(page) }
  }

  @finished_count() >= @page_count
}

// When the latest page was finished, if any has been. Each side's check-ins are taken in the order
// that they were made, in case the server's clock was set back.
pub fn Chapter.last_finish(self) -> Moment? {
  claim if result is some(at) {
    any done in @page_finishes() { done.finish.at == at }
  } else {
    @page_finishes().is_empty()
  }

  claim if is_in_time_order(@inking) and is_in_time_order(@backgrounds) {
    every done in @page_finishes() { result is some(at) and done.finish.at <= at }
  }

  drawn = @backgrounds.done.last()?.finish.at
  inked = @inking.done.last_where(it => @no_backgrounds.has(it.page))?.finish.at else return drawn
  max(inked, drawn else inked)
}

// The work that finished each page.
spec fn Chapter.page_finishes(self) -> [Finished] {
  @backgrounds.done + @inking.done.filter(it => @no_backgrounds.has(it.page))
}

spec fn is_in_time_order(own: Desk) -> Bool {
  every j in 0..own.done.size {
    every i in 0..j { own.done[i].finish.at <= own.done[j].finish.at }
  }
}

proof fn each_page_finishes_once(chapter: Chapter) {
  require is_sound(chapter)
  claim (chapter.page_finishes().size >= chapter.page_count)
    == every page in 1..=chapter.page_count { chapter.has_finished(page) }

  finishes = chapter.page_finishes()
  prove chapter.inking.done.all_distinct(it => it.page)
  prove chapter.backgrounds.done.all_distinct(it => it.page)
  prove every done in chapter.backgrounds.done { not chapter.no_backgrounds.has(done.page) }
  prove finishes.all_distinct(it => it.page)
  prove every page: Int {
    chapter.has_finished(page) == finishes.map(it => it.page).has(page)
  }

  pigeonhole_in_range(finishes, it => it.page, 1, chapter.page_count + 1)
  if every page in 1..=chapter.page_count { chapter.has_finished(page) } {
    pigeonhole(range_list(1, chapter.page_count + 1), page => page, finishes.map(it => it.page))
  }
}
