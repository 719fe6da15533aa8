// How a saved chapter may change. `State.rules` holds every mutation to these. They don't use the
// table of roles or the mutations' helpers, so that a slip in those can't be in both.
import ../share/roles { Role }
import ./chapter { Chapter }

pub fn may_open(role: Role?, _chapter: Chapter) -> Bool { role == :artist or role == :editor }

pub fn only_editor_moves_deadline(role: Role?, was: Chapter, now: Chapter) -> Bool {
  now.first_deadline == was.first_deadline and (role == :editor or now.deadline == was.deadline)
}

pub fn only_artist_edits(role: Role?, was: Chapter, now: Chapter) -> Bool {
  role == :artist or (now.title == was.title and now.page_count == was.page_count)
}
