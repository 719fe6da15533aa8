// What people enter about each page: the two sides' estimates, and the artist's note.
import calls
import server/backend { User }
import ../share/hours { Estimate }
import ../share/roles { Side }
import ./access
import ./chapter { Chapter }
import ./state { State }

// `was` is what the person saw. None is a blank.
pub data EstimateChange { page: Int, was: Estimate?, now: Estimate? }

// Saves all of the changes, or none.
export mutation estimate(
  user: User,
  edit db: State,
  id: Text,
  side: Side,
  changes: List<EstimateChange>,
) {
  (viewer, saved) = access.chapter(db, user, id)
  viewer.permit(side.action)
  var own = saved.desk(side)
  for EstimateChange { page, was, now } in changes {
    saved.check_has_page(page)
    if own.has_finished(page) {
      fail calls.invalid("Page {page} is finished, so its estimate stays as it was.")
    }

    if own.estimates.get(page) != was { fail changed_elsewhere("estimate", page) }
    if now is some(hours) {
      own.estimates[page] = hours
    } else {
      _ = own.estimates.swap_remove(page)
    }
  }

  viewer.save(edit db, id, saved.with_desk(side, own))
}

// Gives the same estimate to each unfinished page that has none.
export mutation fill_blanks(user: User, edit db: State, id: Text, side: Side, hours: Estimate) {
  (viewer, saved) = access.chapter(db, user, id)
  viewer.permit(side.action)
  var own = saved.desk(side)
  for page in 1..=saved.page_count {
    if not own.estimates.has(page) and not own.has_finished(page) { own.estimates[page] = hours }
  }

  viewer.save(edit db, id, saved.with_desk(side, own))
}

pub type Note = chapter.Note

pub data NoteChange { page: Int, was: Note, now: Note }

export mutation describe(user: User, edit db: State, id: Text, changes: List<NoteChange>) {
  (viewer, saved) = access.chapter(db, user, id)
  viewer.permit(:edit_chapter)
  var notes = copy saved.notes
  for NoteChange { page, was, now } in changes {
    saved.check_has_page(page)
    if (notes.get(page) else "") != was { fail changed_elsewhere("note", page) }
    notes[page] = now
  }

  viewer.save(edit db, id, Chapter { ..saved, notes })
}

fn changed_elsewhere(what: Str, page: Int) -> calls.CallError {
  calls.invalid("The {what} for page {page} was changed meanwhile, so yours wasn't saved.")
}
