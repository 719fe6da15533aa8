// How each side's estimates and check-ins in a saved chapter may change. Like the other rules,
// these don't use the table of roles.
import server/saved_state { Tx }
import ../share/roles { Role, Side }
import ./chapter { Chapter }
import ./chapter_rules { every_edit, every_edit_by }
import ./desk { CheckIn, Desk, Entry }
import ./state { opened, State }
import ./studio { Studio }

pub fn enforce(before: State, after: State, edit tx: Tx) {
  own_sides = tx.keeps_rule(
    "each side changes only its own estimates and check-ins",
    every_edit_by(before, after, tx.user_id, each_side_keeps_its_own),
  )
  proved require own_sides

  places = tx.keeps_rule(
    "a page that's started keeps its place",
    every_edit(before, after, (was, now) => started_pages_stay(was, now, tx.now)),
  )
  proved require places

  standing = tx.keeps_rule(
    "a check-in stands, unless it's undone in time",
    every_desk(before, after, (was, now) => check_ins_stand(was, now, tx.now)),
  )
  proved require standing

  signed = tx.keeps_rule(
    "a check-in has its real author and time",
    check_ins_are_signed(before, after, tx),
  )
  proved require signed

  settled = tx.keeps_rule(
    "finished work keeps its estimate",
    every_desk(before, after, finished_estimates_stay),
  )
  proved require settled
}

// Tests both sides' work on each chapter that was edited.
fn every_desk(before: State, after: State, rule: fn(Desk, Desk) -> Bool) -> Bool {
  every_edit(before, after, (was, now) => {
    rule(was.inking, now.inking) and rule(was.backgrounds, now.backgrounds)
  })
}

fn each_side_keeps_its_own(role: Role?, was: Chapter, now: Chapter) -> Bool {
  (role == :artist or now.inking == was.inking)
    and (role == :assistant or now.backgrounds == was.backgrounds)
}

fn started_pages_stay(was: Chapter, now: Chapter, at: Moment) -> Bool {
  keeps_places(was.inking, now.inking, at)
    and keeps_places(was.backgrounds, now.backgrounds, at)
    and was.inking.started_pages().all(page => page > was.page_count or page <= now.page_count)
}

// New pages only go after the started ones. The one way out is to undo a start straight away.
fn keeps_places(was: Desk, now: Desk, at: Moment) -> Bool {
  is_undone = was.current is some(started)
    and at <= started.start.at + 15m
    and now.current is none
    and now.done == was.done
  is_undone or now.started_pages().starts_with(was.started_pages())
}

// Every check-in stays just as it was made, apart from a latest one that's undone in time.
fn check_ins_stand(was: Desk, now: Desk, at: Moment) -> Bool {
  (earlier, later) = (log_of(was), log_of(now))
  is_undone = earlier.last() is some(latest)
    and at <= latest.check_in.at + 15m
    and later == earlier[..earlier.size - 1]
  is_undone or later.starts_with(earlier)
}

fn check_ins_are_signed(before: State, after: State, tx: Tx) -> Bool {
  after.chapters.all_changes(before.chapters, (_, old_row, new_row) => {
    (some(was), some(now)) = (old_row, new_row) else return true
    own_studio = after.studios.get(was.owner).map(row => opened(row))
    is_signed(own_studio, :inking, opened(was).inking, opened(now).inking, tx)
      and is_signed(own_studio, :backgrounds, opened(was).backgrounds, opened(now).backgrounds, tx)
  })
}

// Each of the side's new check-ins has the caller, the time, and that side's punch clock's reading.
fn is_signed(own_studio: Studio?, side: Side, was: Desk, now: Desk, tx: Tx) -> Bool {
  punched = own_studio.map(it => it.punch_reading(side, tx.now))
  new_check_ins_are(CheckIn { by: tx.user_id, at: tx.now, punched }, was, now)
}

// Nobody checks in under another's name, or for another time.
fn new_check_ins_are(made: CheckIn, was: Desk, now: Desk) -> Bool {
  later = log_of(now)
  later[min(log_of(was).size, later.size)..].all(entry => entry.check_in == made)
}

fn finished_estimates_stay(was: Desk, now: Desk) -> Bool {
  was.done.all(finished => now.estimates.get(finished.page) == was.estimates.get(finished.page))
}

// The side's check-ins, oldest first. This is kept apart from `Desk.entries`, which the board uses.
fn log_of(own: Desk) -> List<Entry> {
  claim result.size == 2 * own.done.size + Int(own.current is not none)

  var log = own.done.flat_map(it => [
    Entry { page: it.page, step: :start, check_in: it.start },
    Entry { page: it.page, step: :finish, check_in: it.finish },
  ])

  if own.current is some(it) {
    log.push(Entry { page: it.page, step: :start, check_in: it.start })
  }

  log
}
