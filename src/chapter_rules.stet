// How a saved chapter may change, apart from the two sides' work, which is in work_rules.stet.
// These don't use the table of roles, so that a slip in it can't be in both.
import server/saved_state { Tx }
import ../share/roles { Role }
import ./chapter { Chapter }
import ./desk { Desk }
import ./state { opened, State }

pub fn enforce(before: State, after: State, edit tx: Tx) {
  lifetimes = tx.keeps_rule(
    "a chapter is opened by its artist or editor, and deleted by its artist",
    lifetimes_are_fair(before, after, tx.user_id),
  )
  proved require lifetimes

  insiders = tx.keeps_rule(
    "nobody outside its studio changes a chapter",
    every_edit_by(before, after, tx.user_id, only_insiders_edit),
  )
  proved require insiders

  deadlines = tx.keeps_rule(
    "only an editor moves a deadline",
    every_edit_by(before, after, tx.user_id, only_editor_moves_deadline),
  )
  proved require deadlines

  new_deadlines = tx.keeps_rule(
    "a new deadline is in the next two years",
    new_deadlines_are_fair(before, after, tx.now),
  )
  proved require new_deadlines

  details = tx.keeps_rule(
    "only the artist changes a chapter's details",
    every_edit_by(before, after, tx.user_id, only_artist_edits),
  )
  proved require details

  marks = tx.keeps_rule(
    "only the artist marks a page, or takes its mark off",
    every_edit_by(before, after, tx.user_id, only_artist_marks),
  )
  proved require marks

  set_aside = tx.keeps_rule(
    "a marked page's backgrounds aren't estimated",
    every_edit(before, after, marked_estimates_stay),
  )
  proved require set_aside
}

// Tests each chapter that was edited, whoever edited it.
pub fn every_edit(before: State, after: State, rule: fn(Chapter, Chapter) -> Bool) -> Bool {
  after.chapters.all_changes(before.chapters, (_, old_row, new_row) => {
    (some(was), some(now)) = (old_row, new_row) else return true
    rule(opened(was), opened(now))
  })
}

// The same, given the role that `user_id` has in the chapter's studio.
pub fn every_edit_by(
  before: State,
  after: State,
  user_id: Str,
  rule: fn(Role?, Chapter, Chapter) -> Bool,
) -> Bool {
  after.chapters.all_changes(before.chapters, (_, old_row, new_row) => {
    (some(was), some(now)) = (old_row, new_row) else return true
    rule(before.role_of(was.owner, user_id), opened(was), opened(now))
  })
}

// Between its opening and its deletion, a chapter stays in its studio.
fn lifetimes_are_fair(before: State, after: State, user_id: Str) -> Bool {
  after.chapters.all_changes(before.chapters, (_, was, now) => match (was, now) {
    (none, some(added)) => may_open(before.role_of(added.owner, user_id), opened(added))
    (some(removed), none) => before.role_of(removed.owner, user_id) == :artist
    else => was?.owner == now?.owner
  })
}

// Whoever opens a chapter can't bring in what isn't theirs to write: either side's work, the
// artist's notes or marks, or a deadline that has already been moved.
fn may_open(role: Role?, added: Chapter) -> Bool {
  (role == :artist
      or (role == :editor and added.notes.is_empty() and added.no_backgrounds.is_empty()))
    and added.inking == Desk {}
    and added.backgrounds == Desk {}
    and added.deadline == added.first_deadline
}

// The other rules go field by field, and this one covers a field that's added later too.
fn only_insiders_edit(role: Role?, _was: Chapter, _now: Chapter) -> Bool { role is not none }

fn only_editor_moves_deadline(role: Role?, was: Chapter, now: Chapter) -> Bool {
  now.first_deadline == was.first_deadline and (role == :editor or now.deadline == was.deadline)
}

// Two years have at most 731 days.
fn new_deadlines_are_fair(before: State, after: State, at: Moment) -> Bool {
  after.chapters.all_new_values(
    before.chapters,
    row => opened(row).deadline,
    deadline => at < deadline <= at + 24h * 731,
  )
}

fn only_artist_edits(role: Role?, was: Chapter, now: Chapter) -> Bool {
  role == :artist
    or (now.title == was.title and now.page_count == was.page_count and now.notes == was.notes)
}

fn only_artist_marks(role: Role?, was: Chapter, now: Chapter) -> Bool {
  role == :artist or now.no_backgrounds == was.no_backgrounds
}

// What the assistants had estimated is still there when the mark comes off.
fn marked_estimates_stay(was: Chapter, now: Chapter) -> Bool {
  was.no_backgrounds.all(
    page => now.backgrounds.estimates.get(page) == was.backgrounds.estimates.get(page)
  )
}

// ## What `State.invariants` keeps true of every saved chapter

pub fn backgrounds_follow_inking(chapter: Chapter) -> Bool {
  chapter.backgrounds.started_pages().all(page => chapter.inking.has_finished(page))
}

// The artist starts only pages that the chapter has, and neither side starts one twice.
pub fn pages_start_once(chapter: Chapter) -> Bool {
  chapter.inking.started_pages().all(page => 1 <= page <= chapter.page_count)
    and has_no_repeats(chapter.inking.started_pages())
    and has_no_repeats(chapter.backgrounds.started_pages())
}

fn has_no_repeats(pages: [Int]) -> Bool {
  claim result == pages.all_distinct(page => page)

  for i, page in pages {
    invariant pages[..i].all_distinct(it => it)

    if pages[..i].has(page) { return false }
  }

  true
}

pub fn marked_pages_skip_backgrounds(chapter: Chapter) -> Bool {
  chapter.backgrounds.started_pages().all(page => not chapter.no_backgrounds.has(page))
}

// The plan's claims rest on this.
pub spec fn is_sound(chapter: Chapter) -> Bool {
  pages_start_once(chapter)
    and backgrounds_follow_inking(chapter)
    and marked_pages_skip_backgrounds(chapter)
}
