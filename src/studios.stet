// The studios that someone works in.
import server/backend { Tx, User }
import server/private_rows { Private }
import ../share/roles { Role }
import ./access
import ./state { State, Studio, StudioName }

pub data ListedStudio { key id: Text, name: Text, my_role: Role }

export query mine(user: User, db: State) -> List<ListedStudio> {
  access.own_studio_ids(db, user).map(id => {
    viewer = access.viewer(db, user, id)
    ListedStudio { id, name: viewer.studio(db).name, my_role: viewer.role }
  })
}

// Whoever starts a studio is its artist. Returns its id.
export mutation start(user: User, edit db: State, edit tx: Tx, name: StudioName) -> Text {
  id = tx.new_id()
  db.studios.insert(id, Private(id, Studio { name }))
  db.team.insert((id, user.id), :artist)
  id
}
