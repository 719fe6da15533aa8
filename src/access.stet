// Who may see and do what. Queries and mutations get their rows from here, and don't test the user
// themselves.
import calls
import server/backend { User }
import server/private_rows { Reader }
import ../share/roles { Role }
import ./state { State, Studio }

// Someone on a studio's team. Only `viewer` makes one, so no export can skip that check.
pub check Viewer {
  reader: Reader,
  pub readonly studio_id: Text,
  pub readonly id: Text,
  pub readonly role: Role,
}

const no_studio = "There's no such studio, or you aren't on its team."

pub fn viewer(db: State, user: User, studio_id: Str) -> Viewer {
  claim succeeds == (db.role_of(studio_id, user.id) is not none)
  claim if succeeds {
    result.reader.owner == studio_id and db.role_of(studio_id, user.id) == result.role
  }

  role = db.role_of(studio_id, user.id) else fail calls.not_found(no_studio)
  Viewer { reader: private_rows.read_as(studio_id), studio_id, id: user.id, role }
}

// The ids of the studios that the user works in, oldest first.
pub fn own_studio_ids(db: State, user: User) -> List<Text> {
  db.team.all_with_key(it => it.person, user.id).keys().map(key => key.0)
}

pub fn Viewer.studio(self, db: State) -> Studio {
  stored = db.studios.get(@studio_id) else fail calls.not_found(no_studio)
  stored.read(@reader) else fail calls.not_found(no_studio)
}
