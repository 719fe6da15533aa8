// How much may be saved, as `State.rules` asks. These don't use the mutations' constants, so that a
// slip in one can't be in both.
import ./state { State }

pub fn studios_are_within_limit(before: State, after: State) -> Bool {
  after.team.all_changes(before.team, (key, _, role) => {
    role != :artist or after.team.count_by(it => it.artist, key.1) <= 10
  })
}

pub fn chapters_are_within_limit(before: State, after: State) -> Bool {
  after.chapters.all_new_values(
    before.chapters,
    row => row.owner,
    studio_id => after.chapters.count_by(it => it.studio, studio_id) <= 250,
  )
}

pub fn invitations_are_within_limit(before: State, after: State) -> Bool {
  after.invitations.all_changes(before.invitations, (key, _, role) => {
    role is none or after.team.count_under(key.0) + after.invitations.count_under(key.0) <= 30
  })
}
