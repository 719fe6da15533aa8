// Who may see and do what. Queries and mutations get their rows from here, and don't test the user
// themselves.
import calls
import server/backend { User }
import server/private_rows { Private, Reader }
import ../share/roles { Action, Role }
import ./chapter { Chapter }
import ./state { InvitedRole, State }
import ./studio { Studio }

// Someone on a studio's team. Only `viewer` makes one, so no export can skip that check.
pub check Viewer {
  reader: Reader,
  pub readonly studio_id: Text,
  pub readonly id: Text,
  pub readonly role: Role,
}

const no_studio = "There's no such studio, or you aren't on its team."

pub fn viewer(db: State, user: User, studio_id: Str) -> Viewer {
  claim succeeds == (db.role_of(studio_id, user.id) is not none)
  claim if succeeds {
    result.reader.owner == studio_id and db.role_of(studio_id, user.id) == result.role
  }

  role = db.role_of(studio_id, user.id) else fail calls.not_found(no_studio)
  Viewer { reader: private_rows.read_as(studio_id), studio_id, id: user.id, role }
}

// The ids of the studios that the user works in, oldest first.
pub fn own_studio_ids(db: State, user: User) -> List<Text> {
  db.team.all_with_key(it => it.person, user.id).keys().map(key => key.0)
}

pub fn Viewer.studio(self, db: State) -> Studio {
  stored = db.studios.get(@studio_id) else fail calls.not_found(no_studio)
  stored.read(@reader) else fail calls.not_found(no_studio)
}

pub fn Viewer.permit(self, action: Action) {
  if not @role.may(action) { fail calls.forbidden(refusal(action)) }
}

table refusal(action: Action) -> Str {
  :ink                 => "Only the artist can estimate the inking or check in on it."
  :draw_backgrounds    => "Only the assistants can estimate the backgrounds or check in on them."
  :move_deadline       => "Only an editor can move the deadline."
  :open_chapter        => "Only the artist or an editor can open a chapter."
  :edit_chapter        => "Only the artist can change or delete a chapter."
  :mark_page           => "Only the artist can say whether a page has backgrounds."
  :run_studio          => "Only the artist can change the studio or its team."
  :mark_artist_off     => "Only the artist can change the artist's days off."
  :mark_assistants_off => "Only the artist or an assistant can change the assistants' days off."
}

// ## Chapters

// Everyone on the team sees all of a chapter. A stranger can't tell that it exists.
pub fn chapter(db: State, user: User, id: Str) -> (Viewer, Chapter) {
  missing = calls.not_found("That chapter has been deleted, or you aren't on its team.")
  stored = db.chapters.get(id) else fail missing
  if db.role_of(stored.owner, user.id) is none { fail missing }
  found_by = viewer(db, user, stored.owner)
  saved: Chapter = stored.read(found_by.reader) else never
  (found_by, saved)
}

// The studio's chapters and their ids, oldest first.
pub fn Viewer.chapters(self, db: State) -> List<(Text, Chapter)> {
  db.chapters.all_with_key(it => it.studio, @studio_id).map(row => {
    stored = row.value()
    saved: Chapter = stored.read(@reader) else panic("the index goes by the owner")
    (row.key(), saved)
  })
}

pub fn Viewer.save(self, edit db: State, id: Str, take changed: Chapter) {
  db.chapters.put(id, Private(@studio_id, changed))
}

// ## The team

// Each one's id and role.
pub fn Viewer.teammates(self, db: State) -> List<(Text, Role)> {
  db.team.all().under(@studio_id).map(row => (row.key().1, row.value()))
}

// Each one's address and role. Only the artist, who typed them, sees any.
pub fn Viewer.invitees(self, db: State) -> List<(Text, InvitedRole)> {
  if not @role.may(:run_studio) { return [] }
  db.invitations.all().under(@studio_id).map(row => (row.key().1, row.value()))
}

// Returns why the viewer may not take this person off the team, or none if they may.
pub fn Viewer.removal_refusal(self, person_id: Str, role: Role) -> Str? {
  if role is :artist { return "The artist can't leave their own studio." }
  if person_id == @id or @role.may(:run_studio) { none } else { refusal(:run_studio) }
}

pub fn inviting_studio_ids(db: State, user: User) -> List<Text> {
  db.invitations.all_with_key(it => it.email, db.email_of(user.id)).keys().map(key => key.0)
}

// Returns the role that the user has been offered, and the studio's name.
pub fn invitation(db: State, user: User, studio_id: Str) -> (InvitedRole, Text) {
  claim if succeeds {
    db.invitations.row((studio_id, db.email_of(user.id))) == result.0
  }

  gone = calls.not_found("That invitation has been withdrawn, or was already answered.")
  role = db.invitations.get((studio_id, db.email_of(user.id))) else fail gone
  stored = db.studios.get(studio_id) else fail gone
  (role, stored.read(private_rows.read_as(studio_id))?.name else fail gone)
}
