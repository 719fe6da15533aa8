// What the server saves, and the rules that every change has to follow.
import server/members
import server/private_rows { Private }
import server/saved_state
import server/store
import ../share/roles { Role, Side }
import ./account_rules
import ./chapter { Chapter }
import ./chapter_rules
import ./desk { CheckIn, Desk }
import ./limit_rules
import ./studio { Studio }
import ./studio_rules
import ./team_rules

// A form shows the message that follows each `where`.
pub type UserName = Text
  where not it.is_blank() and it.char_count() <= 60, "Enter a name of up to 60 characters."

// `email` is the address that its owner confirmed, with its ASCII letters in lower case.
pub data Person { name: UserName, email: Text }

pub data TeamIndexes { person: store.Index<Text>, artist: store.Index<Text> }

pub TeamIndexes is store.Indexes<(Text, Text), Role> {
  fn add_keys(edit self, key: (Text, Text), role: Role) {
    @person.add(key.1)
    if role is :artist { @artist.add(key.1) }
  }
}

pub type InvitedRole = Role where it is not :artist, "A studio has only one artist."

pub data InvitationIndexes { email: store.Index<Text> }

pub InvitationIndexes is store.Indexes<(Text, Text), InvitedRole> {
  fn add_keys(edit self, key: (Text, Text), _role: InvitedRole) { @email.add(key.1) }
}

pub data ChapterIndexes { studio: store.Index<Text> }

pub ChapterIndexes is store.Indexes<Text, Private<Chapter>> {
  fn add_keys(edit self, _id: Text, chapter: Private<Chapter>) { @studio.add(chapter.owner) }
}

// The owner of a Private row is its studio.
pub type State {
  pub people: store.Table<Text, Person> = store.Table(),            // by account id
  pub studios: store.Table<Text, Private<Studio>> = store.Table(),  // by id

  // By studio and person.
  pub team: store.Table<(Text, Text), Role, store.InMemory, TeamIndexes> = store.Table(),

  // By studio and email address, in lower case.
  pub invitations: store.Table<(Text, Text), InvitedRole, store.InMemory, InvitationIndexes> =
    store.Table(),

  // By id.
  pub chapters: store.Table<Text, Private<Chapter>, store.InMemory, ChapterIndexes> = store.Table(),
}

pub State is store.Tables

pub fn State.role_of(self, studio_id: Str, person_id: Str) -> Role? {
  claim result == @team.row((studio_id, person_id))

  @team.get((studio_id, person_id))
}

pub fn State.artist_of(self, studio_id: Str) -> Text {
  keys = @team.all().under(studio_id).keys()
  keys.first_where(key => @team.get(key) == :artist)?.1 else panic("the artist never leaves")
}

pub fn State.email_of(self, person_id: Str) -> Text {
  claim result == (@people.row(person_id)?.email else "")

  @people.get(person_id)?.email else ""
}

pub const database = saved_state.Database<State>.new()

// Users sign in with an email address that they've shown is theirs. Their session is in a cookie.
pub const store_options: saved_state.Options = saved_state.Options {
  members: members.Options { token_transport: :cookie, names: :confirmed_emails },
}

pub State is saved_state.Stored {
  keeps_members = true
  keeps_jobs = true

  // This runs after every change, and if a rule is broken, nothing is saved.
  fn rules(before: State, after: State, edit tx: saved_state.Tx) {
    State { people: _, studios, team, invitations, chapters } = after

    account_rules.enforce(before, after, edit tx)
    studio_rules.enforce(before, after, edit tx)
    team_rules.enforce(before, after, edit tx)
    fair_lifetimes = chapters.all_changes(before.chapters, (_, was, now) => match (was, now) {
      (none, some(added)) =>
        chapter_rules.may_open(before.role_of(added.owner, tx.user_id), opened(added))
      (some(removed), none) => before.role_of(removed.owner, tx.user_id) == :artist
      else => was?.owner == now?.owner
    })

    kept_fair_lifetimes = tx.keeps_rule(
      "a chapter is opened by its artist or editor, and deleted by its artist",
      fair_lifetimes,
    )
    proved require kept_fair_lifetimes

    // The rules below go field by field, and this one covers a field that's added later too.
    insiders = every_edit(before, after, tx.user_id, (role, _, _) => role is not none)
    kept_insiders = tx.keeps_rule("nobody outside its studio changes a chapter", insiders)
    proved require kept_insiders

    deadlines = every_edit(before, after, tx.user_id, chapter_rules.only_editor_moves_deadline)
    kept_deadlines = tx.keeps_rule("only an editor moves a deadline", deadlines)
    proved require kept_deadlines

    new_deadlines = chapters.all_new_values(
      before.chapters,
      row => opened(row).deadline,
      deadline => chapter_rules.is_fair_deadline(deadline, tx.now),
    )

    kept_new_deadlines = tx.keeps_rule("a new deadline is in the next two years", new_deadlines)
    proved require kept_new_deadlines

    details = every_edit(before, after, tx.user_id, chapter_rules.only_artist_edits)
    kept_details = tx.keeps_rule("only the artist changes a chapter's details", details)
    proved require kept_details

    marks = every_edit(before, after, tx.user_id, chapter_rules.only_artist_marks)
    kept_marks = tx.keeps_rule("only the artist marks a page, or takes its mark off", marks)
    proved require kept_marks

    set_aside = every_edit(before, after, tx.user_id, (_, was, now) => {
      chapter_rules.marked_estimates_stay(was, now)
    })

    kept_set_aside = tx.keeps_rule("a marked page's backgrounds aren't estimated", set_aside)
    proved require kept_set_aside

    own_sides = every_edit(before, after, tx.user_id, chapter_rules.each_side_keeps_its_own)
    kept_own_sides =
      tx.keeps_rule("each side changes only its own estimates and check-ins", own_sides)
    proved require kept_own_sides

    places = every_edit(before, after, tx.user_id, (_, was, now) => {
      chapter_rules.started_pages_stay(was, now, tx.now)
    })

    kept_places = tx.keeps_rule("a page that's started keeps its place", places)
    proved require kept_places

    standing =
      every_desk(before, after, (was, now) => { chapter_rules.check_ins_stand(was, now, tx.now) })

    kept_standing = tx.keeps_rule("a check-in stands, unless it's undone in time", standing)
    proved require kept_standing

    signed = chapters.all_changes(before.chapters, (_, old_row, new_row) => {
      (some(was), some(now)) = (old_row, new_row) else return true
      own_studio = studios.get(was.owner).map(row => opened(row))
      is_signed(own_studio, :inking, opened(was).inking, opened(now).inking, tx)
        and is_signed(
          own_studio,
          :backgrounds,
          opened(was).backgrounds,
          opened(now).backgrounds,
          tx,
        )
    })

    kept_signed = tx.keeps_rule("a check-in has its real author and time", signed)
    proved require kept_signed

    settled = every_desk(before, after, chapter_rules.finished_estimates_stay)
    kept_settled = tx.keeps_rule("finished work keeps its estimate", settled)
    proved require kept_settled

    limit_rules.enforce(before, after, edit tx)
  }

  // These run after every change too, and on all the saved rows when a new build first starts.
  fn invariants(before: State, after: State, edit checks: saved_state.Checks) {
    inked_first = stays_true(before, after, chapter_rules.backgrounds_follow_inking)
    kept_inked_first =
      checks.keeps_rule("backgrounds start only once the page is inked", inked_first)
    proved require kept_inked_first

    once = stays_true(before, after, chapter_rules.pages_start_once)
    kept_once = checks.keeps_rule("only a chapter's own pages are started, once each", once)
    proved require kept_once

    skipped = stays_true(before, after, chapter_rules.marked_pages_skip_backgrounds)
    kept_skipped = checks.keeps_rule("no marked page has its backgrounds started", skipped)
    proved require kept_skipped
  }
}

// Each of the side's new check-ins has the caller, the time, and that side's punch clock's reading.
fn is_signed(own_studio: Studio?, side: Side, was: Desk, now: Desk, tx: saved_state.Tx) -> Bool {
  punched = own_studio.map(it => it.punch_reading(side, tx.now))
  chapter_rules.new_check_ins_are(CheckIn { by: tx.user_id, at: tx.now, punched }, was, now)
}

// Tests each chapter that was edited, given the role that `user_id` has in its studio.
fn every_edit(
  before: State,
  after: State,
  user_id: Str,
  rule: fn(Role?, Chapter, Chapter) -> Bool,
) -> Bool {
  after.chapters.all_changes(before.chapters, (_, old_row, new_row) => {
    (some(was), some(now)) = (old_row, new_row) else return true
    rule(before.role_of(was.owner, user_id), opened(was), opened(now))
  })
}

// Tests both sides' work on each chapter that was edited, whoever edited it.
fn every_desk(before: State, after: State, rule: fn(Desk, Desk) -> Bool) -> Bool {
  every_edit(before, after, "", (_, was, now) => {
    rule(was.inking, now.inking) and rule(was.backgrounds, now.backgrounds)
  })
}

// A new chapter has to have this property, and no edit may take it away. So every chapter has it.
fn stays_true(before: State, after: State, property: fn(Chapter) -> Bool) -> Bool {
  after.chapters.all_changes(before.chapters, (_, old_row, new_row) => {
    now = new_row else return true
    property(opened(now)) or (old_row is some(was) and not property(opened(was)))
  })
}

// A claim in main.stet keeps this for the rules.
pub fn opened<T: Copy>(stored: Private<T>) -> T {
  stored.read(private_rows.read_as(stored.owner)) else never
}
