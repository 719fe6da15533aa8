// What the server saves, and the rules that every change has to follow.
import server/members
import server/private_rows { Private }
import server/saved_state
import server/store
import ../share/roles { Role }

// A form shows the message that follows each `where`.
pub type UserName = Text
  where not it.is_blank() and it.char_count() <= 60, "Enter a name of up to 60 characters."

pub type StudioName = Text
  where not it.is_blank() and it.char_count() <= 60, "Enter a name of up to 60 characters."

// `email` is in lower case, and its owner has confirmed it.
pub data Person { name: UserName, email: Text }

pub data Studio { name: StudioName }

pub data TeamIndexes { person: store.Index<Text> }

pub TeamIndexes is store.Indexes<(Text, Text), Role> {
  fn add_keys(edit self, key: (Text, Text), _role: Role) { @person.add(key.1) }
}

// The owner of a Private row is its studio.
pub type State {
  pub people: store.Table<Text, Person> = store.Table(),            // by account id
  pub studios: store.Table<Text, Private<Studio>> = store.Table(),  // by id

  // By studio and person.
  pub team: store.Table<(Text, Text), Role, store.InMemory, TeamIndexes> = store.Table(),
}

pub State is store.Tables

pub fn State.role_of(self, studio_id: Str, person_id: Str) -> Role? {
  claim result == @team.row((studio_id, person_id))

  @team.get((studio_id, person_id))
}

pub const database = saved_state.Database<State>.new()

// Users sign in with an email address that they've shown is theirs. Their session is in a cookie.
pub const store_options: saved_state.Options = saved_state.Options {
  members: members.Options { token_transport: :cookie, names: :confirmed_emails },
}

pub State is saved_state.Stored {
  keeps_members = true
  keeps_jobs = true

  // This runs after every change, and if a rule is broken, nothing is saved.
  fn rules(before: State, after: State, edit tx: saved_state.Tx) {
    State { people, studios, team } = after

    only_self = people.all_changes(before.people, (id, _, _) => id == tx.user_id)
    tx.guard_rule("nobody changes someone else's name or address", only_self)

    only_artist = studios.all_changes(before.studios, (id, _, _) => {
      after.role_of(id, tx.user_id) == :artist
    })

    tx.guard_rule("only its artist changes a studio", only_artist)

    only_founders = team.all_changes(before.team, (key, _, role) => {
      key.1 == tx.user_id and role == :artist and not before.studios.has(key.0)
    })

    tx.guard_rule("only whoever starts a studio is its artist", only_founders)
  }
}
