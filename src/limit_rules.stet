// How much may be saved. Anyone can join, so each table that an account can add rows to needs a
// limit here. These don't use the mutations' constants, so that a slip in one can't be in both.
import server/saved_state { Tx }
import ./state { State }

pub fn enforce(before: State, after: State, edit tx: Tx) {
  few_studios =
    tx.keeps_rule("an artist has at most 10 studios", has_room_for_studios(before, after))
  proved require few_studios

  few_chapters =
    tx.keeps_rule("a studio has at most 250 chapters", has_room_for_chapters(before, after))
  proved require few_chapters

  few_people =
    tx.keeps_rule("invitations stop at a team of 30", has_room_for_invitations(before, after))
  proved require few_people
}

fn has_room_for_studios(before: State, after: State) -> Bool {
  after.team.all_changes(before.team, (key, _, role) => {
    role != :artist or after.team.count_by(it => it.artist, key.1) <= 10
  })
}

fn has_room_for_chapters(before: State, after: State) -> Bool {
  after.chapters.all_new_values(
    before.chapters,
    row => row.owner,
    studio_id => after.chapters.count_by(it => it.studio, studio_id) <= 250,
  )
}

fn has_room_for_invitations(before: State, after: State) -> Bool {
  after.invitations.all_changes(before.invitations, (key, _, role) => {
    role is none or after.team.count_under(key.0) + after.invitations.count_under(key.0) <= 30
  })
}
