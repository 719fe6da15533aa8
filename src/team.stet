// Who works in a studio, and how they come and go.
import calls { Seen }
import email { Email }
import server/backend { User }
import ../share/roles { Role }
import ./access
import ./account
import ./state { InvitedRole, State }

const max_team_size = 30

pub data Teammate { key id: Text, name: Text, role: Role, is_me: Bool, may_remove: Bool }
pub data Invitee { key email: Text, role: Role }

// `invitees` is empty for all but the artist.
pub data Team { members: List<Teammate>, invitees: List<Invitee> }

export query list(user: User, db: State, studio_id: Text) -> Team {
  claim if succeeds and db.role_of(studio_id, user.id) != :artist { result.invitees.is_empty() }

  viewer = access.viewer(db, user, studio_id)
  members = viewer.teammates(db).map(((id, role)) => Teammate {
    id,
    name: account.name_of(db, id),
    role,
    is_me: id == viewer.id,
    may_remove: viewer.removal_refusal(id, role) is none,
  })

  Team {
    members: members.sorted_by(member => Int(member.role)),
    invitees: viewer.invitees(db).map(((address, role)) => Invitee { email: address, role }),
  }
}

// The answer is the same whether or not the address has an account.
export mutation invite(
  user: User,
  edit db: State,
  studio_id: Text,
  address: Email,
  role: InvitedRole,
) {
  viewer = access.viewer(db, user, studio_id)
  viewer.permit(:run_studio)
  lowered: Text = "{address}"  // An Email is ASCII, and in lower case.
  if viewer.teammates(db).any(((id, _)) => db.email_of(id) == lowered) {
    fail calls.invalid("They're already on the team.", field: "address")
  }

  db.invitations.put((studio_id, lowered), role)
  if db.team.count_under(studio_id) + db.invitations.count_under(studio_id) > max_team_size {
    fail calls.invalid("A team can have {max_team_size} people, counting those who are invited.")
  }
}

export mutation withdraw(user: User, edit db: State, studio_id: Text, address: Text) {
  access.viewer(db, user, studio_id).permit(:run_studio)
  if not db.invitations.has((studio_id, address)) {
    fail calls.not_found("That invitation has already been answered or withdrawn.")
  }

  db.invitations.remove((studio_id, address))
}

// Removing yourself is leaving. The estimates and check-ins that someone made stay.
export mutation remove(user: User, edit db: State, studio_id: Text, person_id: Text) {
  viewer = access.viewer(db, user, studio_id)
  role = db.role_of(studio_id, person_id) else fail calls.not_found("They've already left.")
  if viewer.removal_refusal(person_id, role) is some(reason) { fail calls.forbidden(reason) }
  db.team.remove((studio_id, person_id))
}

// ## The invited person's side

pub data Invitation { key studio_id: Text, studio: Text, artist: Text, role: Role }

fn invitation_to(db: State, user: User, studio_id: Str) -> Invitation {
  (role, studio) = access.invitation(db, user, studio_id)
  Invitation { studio_id, studio, artist: account.name_of(db, db.artist_of(studio_id)), role }
}

export query my_invitations(user: User, db: State) -> List<Invitation> {
  access.inviting_studio_ids(db, user).map(id => invitation_to(db, user, id))
}

export mutation accept(user: User, edit db: State, seen: Seen<Invitation>) {
  studio_id = seen.value.studio_id
  invitation = invitation_to(db, user, studio_id)
  seen.check_unchanged(invitation)
  if db.team.has((studio_id, user.id)) { fail calls.invalid("You're already on that team.") }
  db.team.insert((studio_id, user.id), invitation.role)
  db.invitations.remove((studio_id, db.email_of(user.id)))
}

export mutation decline(user: User, edit db: State, studio_id: Text) {
  _ = access.invitation(db, user, studio_id)
  db.invitations.remove((studio_id, db.email_of(user.id)))
}
