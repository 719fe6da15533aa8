// What people enter about each page: the two sides' estimates, and the artist's note and mark.
import calls { Edit }
import server/backend { User }
import ../share/hours { Estimate }
import ../share/roles { Side }
import ./access
import ./chapter { Chapter }
import ./desk { Desk }
import ./state { State }

// `was` is what the person saw. None is a blank.
pub data EstimateChange { page: Int, was: Estimate?, now: Estimate? }

// Saves all of the changes, or none.
export mutation estimate(
  user: User,
  edit db: State,
  id: Text,
  side: Side,
  changes: List<EstimateChange>,
) {
  (viewer, saved) = access.chapter(db, user, id)
  viewer.permit(side.action)
  var own = copy saved.desk(side)
  for EstimateChange { page, was, now } in changes {
    invariant keeps_finished_work(saved.desk(side), own)
    invariant keeps_marked_pages(saved, side, own)

    saved.check_has_work(side, page)
    if own.estimates.get(page) != was { fail changed_elsewhere("estimate", page) }
    set_estimate(edit own, page, now)
  }

  viewer.save(edit db, id, saved.with_desk(side, own))
}

pub data PageEstimate { hours: Estimate? }

// The same for one page, from a form.
export mutation revise(
  user: User,
  edit db: State,
  id: Text,
  side: Side,
  page: Int,
  edited: Edit<PageEstimate>,
) -> PageEstimate {
  (viewer, saved) = access.chapter(db, user, id)
  viewer.permit(side.action)
  saved.check_has_work(side, page)
  var own = copy saved.desk(side)
  revised = edited.over(PageEstimate { hours: own.estimates.get(page) })
  set_estimate(edit own, page, revised.hours)
  viewer.save(edit db, id, saved.with_desk(side, own))
  revised
}

fn set_estimate(edit own: Desk, page: Int, hours: Estimate?) {
  if own.has_finished(page) {
    fail calls.invalid("Page {page} is finished, so its estimate stays as it was.")
  }

  if hours is some(given) {
    own.estimates[page] = given
  } else {
    _ = own.estimates.swap_remove(page)
  }
}

// Gives the same estimate to each page that still needs this side's work, and has none.
export mutation fill_blanks(user: User, edit db: State, id: Text, side: Side, hours: Estimate) {
  (viewer, saved) = access.chapter(db, user, id)
  viewer.permit(side.action)
  var own = copy saved.desk(side)
  for page in 1..=saved.page_count {
    invariant keeps_finished_work(saved.desk(side), own)
    invariant keeps_marked_pages(saved, side, own)

    if saved.lacks_estimate(side, page) { own.estimates[page] = hours }
  }

  viewer.save(edit db, id, saved.with_desk(side, own))
}

spec fn keeps_finished_work(was: Desk, now: Desk) -> Bool {
  every finished in was.done {
    now.estimates.get(finished.page) == was.estimates.get(finished.page)
  }
}

spec fn keeps_marked_pages(saved: Chapter, side: Side, own: Desk) -> Bool {
  side is :inking or every page in saved.no_backgrounds {
    own.estimates.get(page) == saved.backgrounds.estimates.get(page)
  }
}

pub type Note = chapter.Note

pub data NoteChange { page: Int, was: Note, now: Note }

export mutation describe(user: User, edit db: State, id: Text, changes: List<NoteChange>) {
  (viewer, saved) = access.chapter(db, user, id)
  viewer.permit(:edit_chapter)
  var notes = copy saved.notes
  for NoteChange { page, was, now } in changes {
    saved.check_has_page(page)
    if (notes.get(page) else "") != was { fail changed_elsewhere("note", page) }
    notes[page] = now
  }

  viewer.save(edit db, id, Chapter { ..saved, notes })
}

// Puts the "No backgrounds" mark on, or takes it off. Doing either twice changes nothing.
export mutation mark(user: User, edit db: State, id: Text, page: Int, is_marked: Bool) {
  (viewer, saved) = access.chapter(db, user, id)
  viewer.permit(:mark_page)
  viewer.save(edit db, id, with_mark(saved, page, is_marked))
}

fn with_mark(saved: Chapter, page: Int, is_marked: Bool) -> Chapter {
  claim succeeds
    == (1 <= page <= saved.page_count and not (is_marked and saved.backgrounds.has_started(page)))
  claim if succeeds {
    identical(result, Chapter { ..saved, no_backgrounds: result.no_backgrounds })
      and every other: Int {
        result.no_backgrounds.has(other)
          == (if other == page { is_marked } else { saved.no_backgrounds.has(other) })
      }
  }

  saved.check_has_page(page)
  if is_marked and saved.backgrounds.has_started(page) {
    fail calls.invalid("The assistants have already started on page {page}'s backgrounds.")
  }

  var marked = copy saved.no_backgrounds
  if is_marked { marked.add(page) } else { marked.swap_remove(page) }
  Chapter { ..saved, no_backgrounds: marked }
}

fn changed_elsewhere(what: Str, page: Int) -> calls.CallError {
  calls.invalid("The {what} for page {page} was changed meanwhile, so yours wasn't saved.")
}
