// How a studio's team and its invitations may change.
import server/saved_state { Tx }
import ../share/roles { Role }
import ./state { State }

pub fn enforce(before: State, after: State, edit tx: Tx) {
  invited = tx.keeps_rule(
    "people join only as they're invited, and keep that role",
    joins_only_as_invited(before, after, tx.user_id),
  )
  proved require invited

  removals = tx.keeps_rule(
    "only the artist removes others, and the artist stays",
    removals_are_fair(before, after, tx.user_id),
  )
  proved require removals

  invitations =
    tx.keeps_rule("only the artist invites people", only_artist_invites(before, after, tx.user_id))
  proved require invitations
}

fn joins_only_as_invited(before: State, after: State, user_id: Str) -> Bool {
  after.team.all_changes(before.team, (key, old_role, new_role) => {
    role = new_role else return true
    key.1 == user_id and old_role is none and may_join(before, key.0, user_id, role)
  })
}

fn may_join(db: State, studio_id: Str, person_id: Str, role: Role) -> Bool {
  if role is :artist { return not db.studios.has(studio_id) }
  db.invitations.get((studio_id, db.email_of(person_id))) is some(offered) and offered == role
}

// Anyone else may leave, but the artist only goes with the studio.
fn removals_are_fair(before: State, after: State, user_id: Str) -> Bool {
  after.team.all_changes(before.team, (key, old_role, new_role) => {
    may_remove = key.1 == user_id or before.role_of(key.0, user_id) == :artist
    new_role is not none or (may_remove and (old_role != :artist or not after.studios.has(key.0)))
  })
}

// Someone who is invited removes their own invitation by answering it.
fn only_artist_invites(before: State, after: State, user_id: Str) -> Bool {
  after.invitations.all_changes(before.invitations, (key, _, role) => {
    is_answered = role is none and key.1 == before.email_of(user_id)
    is_answered or before.role_of(key.0, user_id) == :artist
  })
}
