// How a saved chapter may change. `State.rules` holds every mutation to these. They don't use the
// table of roles, so that a slip in it can't be in both.
import ../share/roles { Role }
import ./chapter { Chapter }
import ./desk { CheckIn, Desk, Entry }

// Whoever opens a chapter can't bring in what isn't theirs to write: either side's work, the
// artist's notes or marks, or a deadline that has already been moved.
pub fn may_open(role: Role?, added: Chapter) -> Bool {
  (role == :artist
      or (role == :editor and added.notes.is_empty() and added.no_backgrounds.is_empty()))
    and added.inking == Desk {}
    and added.backgrounds == Desk {}
    and added.deadline == added.first_deadline
}

// Tests a deadline that's set at this moment. Two years have at most 731 days.
pub fn is_fair_deadline(deadline: Moment, at: Moment) -> Bool { at < deadline <= at + 24h * 731 }

pub fn only_editor_moves_deadline(role: Role?, was: Chapter, now: Chapter) -> Bool {
  now.first_deadline == was.first_deadline and (role == :editor or now.deadline == was.deadline)
}

pub fn only_artist_edits(role: Role?, was: Chapter, now: Chapter) -> Bool {
  role == :artist
    or (now.title == was.title and now.page_count == was.page_count and now.notes == was.notes)
}

pub fn only_artist_marks(role: Role?, was: Chapter, now: Chapter) -> Bool {
  role == :artist or now.no_backgrounds == was.no_backgrounds
}

pub fn each_side_keeps_its_own(role: Role?, was: Chapter, now: Chapter) -> Bool {
  (role == :artist or now.inking == was.inking)
    and (role == :assistant or now.backgrounds == was.backgrounds)
}

pub fn backgrounds_follow_inking(chapter: Chapter) -> Bool {
  chapter.backgrounds.started_pages().all(page => chapter.inking.has_finished(page))
}

pub fn marked_pages_skip_backgrounds(chapter: Chapter) -> Bool {
  chapter.backgrounds.started_pages().all(page => not chapter.no_backgrounds.has(page))
}

// What the assistants had estimated is still there when the mark comes off.
pub fn marked_estimates_stay(was: Chapter, now: Chapter) -> Bool {
  was.no_backgrounds.all(
    page => now.backgrounds.estimates.get(page) == was.backgrounds.estimates.get(page)
  )
}

// The artist starts only pages that the chapter has, and neither side starts one twice.
pub fn pages_start_once(chapter: Chapter) -> Bool {
  chapter.inking.started_pages().all(page => 1 <= page <= chapter.page_count)
    and has_no_repeats(chapter.inking.started_pages())
    and has_no_repeats(chapter.backgrounds.started_pages())
}

fn has_no_repeats(pages: [Int]) -> Bool {
  claim result == pages.all_distinct(page => page)

  for i, page in pages {
    invariant pages[..i].all_distinct(it => it)

    if pages[..i].has(page) { return false }
  }

  true
}

// `State.invariants` keeps this true of every saved chapter, and the plan's claims rest on it.
pub spec fn is_sound(chapter: Chapter) -> Bool {
  pages_start_once(chapter)
    and backgrounds_follow_inking(chapter)
    and marked_pages_skip_backgrounds(chapter)
}

pub fn started_pages_stay(was: Chapter, now: Chapter, at: Moment) -> Bool {
  keeps_places(was.inking, now.inking, at)
    and keeps_places(was.backgrounds, now.backgrounds, at)
    and was.inking.started_pages().all(page => page > was.page_count or page <= now.page_count)
}

// New pages only go after the started ones. The one way out is to undo a start straight away.
fn keeps_places(was: Desk, now: Desk, at: Moment) -> Bool {
  is_undone = was.current is some(started)
    and at <= started.start.at + 15m
    and now.current is none
    and now.done == was.done
  is_undone or now.started_pages().starts_with(was.started_pages())
}

// ## One side's work

// Every check-in stays just as it was made, apart from a latest one that's undone in time.
pub fn check_ins_stand(was: Desk, now: Desk, at: Moment) -> Bool {
  (earlier, later) = (log_of(was), log_of(now))
  is_undone = earlier.last() is some(latest)
    and at <= latest.check_in.at + 15m
    and later == earlier[..earlier.size - 1]
  is_undone or later.starts_with(earlier)
}

// Nobody checks in under another's name, or for another time.
pub fn new_check_ins_are(made: CheckIn, was: Desk, now: Desk) -> Bool {
  later = log_of(now)
  later[min(log_of(was).size, later.size)..].all(entry => entry.check_in == made)
}

pub fn finished_estimates_stay(was: Desk, now: Desk) -> Bool {
  was.done.all(finished => now.estimates.get(finished.page) == was.estimates.get(finished.page))
}

// The side's check-ins, oldest first. This is kept apart from `Desk.entries`, which the board uses.
fn log_of(own: Desk) -> List<Entry> {
  claim result.size == 2 * own.done.size + Int(own.current is not none)

  var log = own.done.flat_map(it => [
    Entry { page: it.page, step: :start, check_in: it.start },
    Entry { page: it.page, step: :finish, check_in: it.finish },
  ])

  if own.current is some(it) {
    log.push(Entry { page: it.page, step: :start, check_in: it.start })
  }

  log
}
