// What the server saves, and the rules that every change has to follow.
import server/members
import server/private_rows { Private }
import server/saved_state
import server/store
import ../share/roles { Role }
import ./account_rules
import ./chapter { Chapter }
import ./chapter_rules
import ./limit_rules
import ./studio { Studio }
import ./studio_rules
import ./team_rules
import ./work_rules

// A form shows the message that follows each `where`.
pub type UserName = Text
  where not it.is_blank() and it.char_count() <= 60, "Enter a name of up to 60 characters."

// `email` is the address that its owner confirmed, with its ASCII letters in lower case.
pub data Person { name: UserName, email: Text }

pub data TeamIndexes { person: store.Index<Text>, artist: store.Index<Text> }

pub TeamIndexes is store.Indexes<(Text, Text), Role> {
  fn add_keys(edit self, key: (Text, Text), role: Role) {
    @person.add(key.1)
    if role is :artist { @artist.add(key.1) }
  }
}

pub type InvitedRole = Role where it is not :artist, "A studio has only one artist."

pub data InvitationIndexes { email: store.Index<Text> }

pub InvitationIndexes is store.Indexes<(Text, Text), InvitedRole> {
  fn add_keys(edit self, key: (Text, Text), _role: InvitedRole) { @email.add(key.1) }
}

pub data ChapterIndexes { studio: store.Index<Text> }

pub ChapterIndexes is store.Indexes<Text, Private<Chapter>> {
  fn add_keys(edit self, _id: Text, chapter: Private<Chapter>) { @studio.add(chapter.owner) }
}

// The owner of a Private row is its studio.
pub type State {
  pub people: store.Table<Text, Person> = store.Table(),            // by account id
  pub studios: store.Table<Text, Private<Studio>> = store.Table(),  // by id

  // By studio and person.
  pub team: store.Table<(Text, Text), Role, store.InMemory, TeamIndexes> = store.Table(),

  // By studio and email address, in lower case.
  pub invitations: store.Table<(Text, Text), InvitedRole, store.InMemory, InvitationIndexes> =
    store.Table(),

  // By id.
  pub chapters: store.Table<Text, Private<Chapter>, store.InMemory, ChapterIndexes> = store.Table(),
}

pub State is store.Tables

pub fn State.role_of(self, studio_id: Str, person_id: Str) -> Role? {
  claim result == @team.row((studio_id, person_id))

  @team.get((studio_id, person_id))
}

pub fn State.artist_of(self, studio_id: Str) -> Text {
  keys = @team.all().under(studio_id).keys()
  keys.first_where(key => @team.get(key) == :artist)?.1 else panic("the artist never leaves")
}

pub fn State.email_of(self, person_id: Str) -> Text {
  claim result == (@people.row(person_id)?.email else "")

  @people.get(person_id)?.email else ""
}

pub const database = saved_state.Database<State>.new()

// Users sign in with an email address that they've shown is theirs. Their session is in a cookie.
pub const store_options: saved_state.Options = saved_state.Options {
  members: members.Options { token_transport: :cookie, names: :confirmed_emails },
}

pub State is saved_state.Stored {
  keeps_members = true
  keeps_jobs = true

  // This runs after every change, and if a rule is broken, nothing is saved.
  fn rules(before: State, after: State, edit tx: saved_state.Tx) {
    // A new table won't compile until it's listed here, and it then needs rules of its own.
    State { people: _, studios: _, team: _, invitations: _, chapters: _ } = after

    account_rules.enforce(before, after, edit tx)
    studio_rules.enforce(before, after, edit tx)
    team_rules.enforce(before, after, edit tx)
    chapter_rules.enforce(before, after, edit tx)
    work_rules.enforce(before, after, edit tx)

    // Anyone can join, so each table that an account can add rows to needs a limit here. These
    // stay in this function, which needs a `proved require` of its own to have those in the calls
    // above proved for each mutation (stet doc SPEC.18.2).
    few_studios = tx.keeps_rule(
      "an artist has at most 10 studios",
      limit_rules.studios_are_within_limit(before, after),
    )
    proved require few_studios

    few_chapters = tx.keeps_rule(
      "a studio has at most 250 chapters",
      limit_rules.chapters_are_within_limit(before, after),
    )
    proved require few_chapters

    few_people = tx.keeps_rule(
      "invitations stop at a team of 30",
      limit_rules.invitations_are_within_limit(before, after),
    )
    proved require few_people
  }

  // These run after every change too, and on all the saved rows when a new build first starts.
  fn invariants(before: State, after: State, edit checks: saved_state.Checks) {
    inked_first = stays_true(before, after, chapter_rules.backgrounds_follow_inking)
    kept_inked_first =
      checks.keeps_rule("backgrounds start only once the page is inked", inked_first)
    proved require kept_inked_first

    once = stays_true(before, after, chapter_rules.pages_start_once)
    kept_once = checks.keeps_rule("only a chapter's own pages are started, once each", once)
    proved require kept_once

    skipped = stays_true(before, after, chapter_rules.marked_pages_skip_backgrounds)
    kept_skipped = checks.keeps_rule("no marked page has its backgrounds started", skipped)
    proved require kept_skipped
  }
}

// A new chapter has to have this property, and no edit may take it away. So every chapter has it.
fn stays_true(before: State, after: State, property: fn(Chapter) -> Bool) -> Bool {
  after.chapters.all_changes(before.chapters, (_, old_row, new_row) => {
    now = new_row else return true
    property(opened(now)) or (old_row is some(was) and not property(opened(was)))
  })
}

// A claim in main.stet keeps this for the rules.
pub fn opened<T: Copy>(stored: Private<T>) -> T {
  stored.read(private_rows.read_as(stored.owner)) else never
}
