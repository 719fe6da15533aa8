// Checking in at the start and the finish of a page. Each call names its page, so a screen that's
// out of date can't act on another.
import calls { Seen }
import server/backend { Tx, User }
import ../share/roles { Side }
import ./access
import ./chapter { Chapter }
import ./desk { Entry, Finished, Started, Step, undo_window }
import ./state { State }

export mutation start(user: User, edit db: State, edit tx: Tx, id: Text, side: Side, page: Int) {
  (viewer, saved) = access.chapter(db, user, id)
  viewer.permit(side.action)
  check_can_start(saved, side, page)
  var own = copy saved.desk(side)
  own.current = Started { page, start: viewer.studio(db).check_in(side, user.id, tx.now) }
  viewer.save(edit db, id, saved.with_desk(side, own))
}

fn check_can_start(chapter: Chapter, side: Side, page: Int) {
  // The rules would all hold if every start were refused, so this says exactly when one is
  // accepted.
  claim succeeds
    == (1 <= page <= chapter.page_count
      and chapter.desk(side).current is none
      and not chapter.desk(side).has_finished(page)
      and (side is :inking
        or (chapter.inking.has_finished(page) and not chapter.no_backgrounds.has(page))))

  chapter.check_has_work(side, page)
  own = chapter.desk(side)
  if own.has_started(page) { fail calls.invalid("Page {page} has already been started.") }
  if own.current is some(started) {
    fail calls.invalid("Page {started.page} is still under way. Finish it first.")
  }

  if side is :backgrounds and not chapter.inking.has_finished(page) {
    fail calls.invalid("Page {page} isn't inked yet, so its backgrounds have to wait.")
  }
}

export mutation finish(user: User, edit db: State, edit tx: Tx, id: Text, side: Side, page: Int) {
  (viewer, saved) = access.chapter(db, user, id)
  viewer.permit(side.action)
  var own = copy saved.desk(side)
  if own.has_finished(page) { fail calls.invalid("Page {page} has already been finished.") }
  not_started = calls.invalid("Page {page} isn't under way. Start it first.")
  started = own.current.take() else fail not_started
  if started.page != page { fail not_started }
  own.done.push(Finished {
    page,
    start: started.start,
    finish: viewer.studio(db).check_in(side, user.id, tx.now),
  })

  viewer.save(edit db, id, saved.with_desk(side, own))
}

// A side's latest check-in, as its Undo button names it.
pub data Undoable { page: Int, step: Step, at: Moment }

pub fn Undoable.new(entry: Entry) -> Undoable {
  Undoable { page: entry.page, step: entry.step, at: entry.check_in.at }
}

// Returns why a side's latest check-in can't be taken back, or none if it can.
pub fn undo_refusal(chapter: Chapter, side: Side, latest: Entry, now: Moment) -> Str? {
  if now > latest.check_in.at + undo_window {
    return "A check-in can only be undone for 15 minutes."
  }

  if side is :inking and chapter.backgrounds.has_started(latest.page) {
    return "The assistants have already started on that page."
  }

  none
}

export mutation undo(
  user: User,
  edit db: State,
  edit tx: Tx,
  id: Text,
  side: Side,
  seen: Seen<Undoable>,
) {
  (viewer, saved) = access.chapter(db, user, id)
  viewer.permit(side.action)
  var own = copy saved.desk(side)
  latest = own.latest_entry() else fail calls.invalid("That check-in has already been undone.")
  seen.check_unchanged(Undoable(latest), "That's no longer the latest check-in.")
  if undo_refusal(saved, side, latest, tx.now) is some(reason) { fail calls.invalid(reason) }
  own.undo()
  viewer.save(edit db, id, saved.with_desk(side, own))
}
