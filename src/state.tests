// These tests break each rule in `State.rules` on purpose. The mutations never do, so nothing else
// would notice if a rule were weakened or removed.
import time
import ../share/roles { Side }
import ../share/working_hours { WorkingHours }
import ../share/working_time { DaysOff, WorkingTime }
import ./desk { CheckIn, Desk, Finished, Started }
import ./studio { PunchClock, StudioName }

// Aoi is the artist of studio "s", where Ken assists and Emi edits. Mal is invited to edit too.
fn sample_state() -> State {
  var sample = State {}
  for id in ["aoi", "ken", "emi", "mal"] { sample.people.insert(id, person(id)) }
  sample.studios.insert("s", studio_row("s", "Harbor Lights"))
  sample.team.insert(("s", "aoi"), :artist)
  sample.team.insert(("s", "ken"), :assistant)
  sample.team.insert(("s", "emi"), :editor)
  sample.invitations.insert(("s", "mal@example.com"), :editor)
  sample.chapters.insert("c", Private("s", sample_chapter()))
  sample
}

// Pages 3 and 1 are inked, and page 4 is being inked. The assistants are on page 3.
fn sample_chapter() -> Chapter {
  inking = Desk { done: [finished(3), finished(1)], current: started(4) }
  Chapter { ..blank_chapter(), inking, backgrounds: Desk { current: started(3) } }
}

const long_ago = CheckIn { by: "someone", at: Moment.epoch() }

fn started(page: Int) -> Started { Started { page, start: long_ago } }
fn finished(page: Int) -> Finished { Finished { page, start: long_ago, finish: long_ago } }

fn blank_chapter() -> Chapter {
  due = Moment.epoch() + 100h
  Chapter { title: "One", page_count: 4, first_deadline: due, deadline: due }
}

fn person(id: Str) -> Person { Person { name: "Someone", email: "{id}@example.com" } }

fn studio_row(id: Str, name: StudioName) -> Private<Studio> { Private(id, Studio { name }) }

fn is_allowed(user_id: Str, later: Duration = 0s, make_edit: fn(edit State)) -> Bool {
  is_allowed_from(sample_state(), user_id, later, make_edit)
}

fn is_allowed_from(
  before: State,
  user_id: Str,
  later: Duration,
  make_edit: fn(edit State),
) -> Bool {
  var after = copy before, tx = saved_state.fake_tx(user_id, Moment.epoch() + later)
  make_edit(edit after)
  saved_state.run_rules(before, after, edit tx)
  tx.broken_rule is none
}

test "nobody changes someone else's name or address" {
  expect is_allowed("new", db => db.people.put("new", person("new")))
  expect not is_allowed("aoi", db => db.people.put("ken", person("mal")))
  expect not is_allowed("aoi", db => db.people.put("ken", Person {
    ..person("ken"),
    name: "Kenji",
  }))
}

test "nobody takes the address that an invitation is for" {
  expect is_allowed("ken", db => db.people.put("ken", Person { ..person("ken"), name: "Kenji" }))
  expect not is_allowed("ken", db => db.people.put("ken", person("mal")))
}

test "a new account has the address that it confirmed" {
  (address, is_fair) = each(("Kris", true), ("mal", false), ("\u{212a}ris", false))
  var signing_up = saved_state.fake_tx("", Moment.epoch())
  id = members.add_account(
    edit signing_up,
    "{address}@example.com",
    members.no_password(),
    database,
  ).id

  var after = sample_state(), tx = saved_state.fake_tx(id, Moment.epoch())
  tx.members = signing_up.members
  after.people.insert(id, person("kris"))
  saved_state.run_rules(sample_state(), after, edit tx)
  expect (tx.broken_rule is none) == is_fair
}

test "only its artist changes a studio" {
  expect is_allowed("aoi", db => db.studios.put("s", studio_row("s", "Renamed")))
  expect not is_allowed(
    each("ken", "emi", "mal"),
    db => db.studios.put("s", studio_row("s", "Mine")),
  )
  expect not is_allowed(each("ken", "emi", "mal"), db => db.studios.remove("s"))
}

// It's day 0 in Japan until 15 hours have passed.
fn with_days_off(studio: Studio, side: Side, days: [Int], later: Duration = 0s) -> Studio {
  days_off = DaysOff.of(days.map(day => time.DayNumber(day))) else panic("they're out of order")
  studio.with_time(side, WorkingTime { ..studio.time(side), days_off }, Moment.epoch() + later)
}

fn may_replace(user_id: Str, was: Studio, now: Studio, later: Duration = 0s) -> Bool {
  var before = sample_state()
  before.studios.put("s", Private("s", was))
  is_allowed_from(before, user_id, later, db => db.studios.put("s", Private("s", copy now)))
}

test "an assistant changes the assistants' days off, and nothing else in a studio" {
  (usual, id) = (Studio { name: "Harbor Lights" }, each("aoi", "ken", "emi", "mal"))
  resting = with_days_off(usual, :backgrounds, [0, 5], 3h)
  expect may_replace(id, usual, resting, 3h) == (id == "aoi" or id == "ken")
  expect may_replace(id, resting, with_days_off(resting, :backgrounds, [], 5h), 5h)
    == (id == "aoi" or id == "ken")
  for other in [
    with_days_off(resting, :inking, [5], 3h),
    resting.with_hours(:inking, WorkingHours { opens: 9 }, Moment.epoch() + 3h),
    resting.with_hours(:backgrounds, WorkingHours { opens: 9 }, Moment.epoch() + 3h),
    Studio { ..resting, name: "Mine" },
  ] {
    expect may_replace(id, usual, other, 3h) == (id == "aoi")
  }
}

test "a day off changes only from today to 731 days ahead" {
  (usual, side) = (Studio { name: "Harbor Lights" }, each(Side.inking, :backgrounds))
  (later, today) = each((15h - 1ms, 0), (15h, 1))
  (ahead, is_fair) = each((-1, false), (0, true), (731, true), (732, false))
  marked = with_days_off(usual, side, [today + ahead], later)
  expect may_replace("aoi", usual, marked, later) == is_fair
  expect may_replace("aoi", marked, with_days_off(marked, side, [], later), later) == is_fair
  expect is_allowed("mal", later, db => {
    db.studios.put("t", Private("t", copy marked))
    db.team.put(("t", "mal"), :artist)
  }) == is_fair
}

test "a side has at most 100 days off from today on" {
  side = each(Side.inking, :backgrounds)
  past = with_days_off(Studio { name: "Harbor Lights" }, side, [-1])
  count = each(100, 101, 102)
  full = with_days_off(past, side, List.filled_by(count + 1, i => i - 1))
  expect may_replace("aoi", past, full) == (count == 100)

  // Setting the server's clock back can leave it with more, and it can still clear them.
  expect may_replace("aoi", full, with_days_off(full, side, List.filled_by(count, i => i - 1)))
}

fn may_save(later: Duration, changed: Studio) -> Bool {
  is_allowed("aoi", later, db => db.studios.put("s", Private("s", copy changed)))
}

test "new hours don't change the time already worked" {
  usual = Studio { name: "Harbor Lights" }
  round_the_clock = WorkingHours { opens: 0, closes: 0 }
  changed = usual.with_hours(each(Side.inking, :backgrounds), round_the_clock, Moment.epoch() + 20h)
  expect may_save(20h, changed)
  var reset = copy changed
  (reset.inking.offset, reset.backgrounds.offset) = (0, 0)
  expect not may_save(20h, reset)
  expect not may_save(20h, Studio { ..changed, first_hours: round_the_clock })

  // That would have the new hours apply from a minute ago.
  expect not may_save(20h + 1m, changed)
}

test "taking today off doesn't change the time already worked" {
  resting =
    with_days_off(Studio { name: "Harbor Lights" }, each(Side.inking, :backgrounds), [0], 3h)
  expect may_save(3h, resting) and not may_save(3h + 1m, resting)
}

test "a studio is deleted only by its artist, once it has no chapters" {
  var emptied = sample_state()
  emptied.chapters.remove("c")
  id = each("aoi", "ken", "emi", "mal")
  expect is_allowed_from(emptied, id, 0s, db => delete_studio(edit db)) == (id == "aoi")
  expect not is_allowed("aoi", db => delete_studio(edit db))
}

fn delete_studio(edit db: State) {
  db.studios.remove("s")
  for id in ["aoi", "ken", "emi"] { db.team.remove(("s", id)) }
  db.invitations.remove(("s", "mal@example.com"))
}

test "a deleted studio leaves no team or invitations" {
  var emptied = sample_state()
  emptied.chapters.remove("c")
  expect not is_allowed_from(emptied, "aoi", 0s, db => {
    delete_studio(edit db)
    if each(true, false) {
      db.team.put(("s", "ken"), :assistant)
    } else {
      db.invitations.put(("s", "mal@example.com"), :editor)
    }
  })
}

test "only whoever starts a studio is its artist" {
  expect is_allowed("mal", db => {
    db.studios.put("t", studio_row("t", "Mine"))
    db.team.put(("t", "mal"), :artist)
  })

  expect not is_allowed("mal", db => db.studios.put("t", studio_row("t", "Nobody's")))
  id = each("emi", "mal")
  expect not is_allowed(id, db => db.team.put(("s", id), :artist))
}

test "people join only as they're invited, and keep that role" {
  expect is_allowed("mal", db => db.team.put(("s", "mal"), :editor))
  expect not is_allowed("mal", db => db.team.put(("s", "mal"), :assistant))
  expect not is_allowed("aoi", db => db.team.put(("s", "mal"), :editor))
  expect not is_allowed("new", db => db.team.put(("s", "new"), :editor))
  expect not is_allowed(each("emi", "aoi"), db => db.team.put(("s", "emi"), :assistant))
}

test "only the artist removes others, and the artist stays" {
  expect is_allowed(each("aoi", "ken"), db => db.team.remove(("s", "ken")))
  expect not is_allowed(each("emi", "mal"), db => db.team.remove(("s", "ken")))
  expect not is_allowed(each("aoi", "emi"), db => db.team.remove(("s", "aoi")))
}

test "only the artist invites people" {
  key = ("s", "mal@example.com")
  expect is_allowed("aoi", db => db.invitations.put(key, :assistant))
  expect not is_allowed(each("ken", "emi", "mal"), db => db.invitations.put(key, :assistant))
  expect is_allowed(each("aoi", "mal"), db => db.invitations.remove(key))
  expect not is_allowed("emi", db => db.invitations.remove(key))
}

fn may_edit(user_id: Str, later: Duration = 0s, make_edit: fn(edit Chapter)) -> Bool {
  var edited = sample_chapter()
  make_edit(edit edited)
  is_allowed(user_id, later, db => db.chapters.put("c", Private("s", copy edited)))
}

test "a chapter is opened by its artist or editor, and deleted by its artist" {
  added = Private("s", blank_chapter())
  expect is_allowed(each("aoi", "emi"), db => db.chapters.put("d", copy added))
  expect not is_allowed(each("ken", "mal"), db => db.chapters.put("d", copy added))
  expect not is_allowed("emi", db => db.chapters.put("d", Private("s", sample_chapter())))
  expect is_allowed("aoi", db => db.chapters.remove("c"))
  expect not is_allowed(each("ken", "emi", "mal"), db => db.chapters.remove("c"))
  expect not is_allowed("aoi", db => db.chapters.put("c", Private("t", sample_chapter())))
}

fn may_add(user_id: Str, make_edit: fn(edit Chapter)) -> Bool {
  var added = blank_chapter()
  make_edit(edit added)
  is_allowed(user_id, db => db.chapters.put("d", Private("s", copy added)))
}

test "a new chapter has nothing in it that's someone else's to write" {
  id = each("aoi", "emi")
  expect may_add(id, it => it.notes[1] = "Rain") == (id == "aoi")
  expect may_add(id, it => it.no_backgrounds = Set.of([1])) == (id == "aoi")
  expect not may_add(id, it => it.deadline += 1h)
  expect not may_add(id, it => it.backgrounds.estimates[1] = 1.00)
  expect not may_add("emi", it => it.inking.estimates[1] = 1.00)
}

test "a new deadline is in the next two years" {
  (ahead, is_fair) = each((0s, false), (1ms, true), (17_544h, true), (17_544h + 1ms, false))
  due = Moment.epoch() + ahead
  expect may_edit("emi", it => it.deadline = due) == is_fair
  expect may_add("aoi", it => (it.first_deadline, it.deadline) = (due, due)) == is_fair

  // Work goes on after the deadline has passed.
  expect may_edit("aoi", 200h, it => it.notes[1] = "Rain")
}

// Every field that a chapter has today breaks a later rule too, so this asks which rule refused.
test "nobody outside its studio changes a chapter" {
  var after = sample_state(), tx = saved_state.fake_tx("mal", Moment.epoch())
  after.chapters.put("c", Private("s", Chapter { ..sample_chapter(), title: "Two" }))
  saved_state.run_rules(sample_state(), after, edit tx)
  expect tx.broken_rule is some(broken) and "{broken}".contains("nobody outside its studio")
}

test "only an editor moves a deadline" {
  expect may_edit("emi", it => it.deadline += 1h)
  expect not may_edit(each("aoi", "ken", "mal"), it => it.deadline += 1h)
  expect not may_edit("emi", it => it.first_deadline += 1h)
}

test "only the artist changes a chapter's details" {
  expect may_edit("aoi", it => (it.title, it.page_count) = ("Two", 5))
  other = each("ken", "emi", "mal")
  expect not may_edit(other, it => it.title = "Two")
  expect not may_edit(other, it => it.page_count = 5)
  expect not may_edit(other, it => it.notes[1] = "Rain")
}

fn may_edit_marked(user_id: Str, page: Int, make_edit: fn(edit Chapter)) -> Bool {
  var edited = Chapter { ..sample_chapter(), no_backgrounds: Set.of([page]) }
  var before = sample_state()
  before.chapters.put("c", Private("s", copy edited))
  make_edit(edit edited)
  is_allowed_from(before, user_id, 0s, db => db.chapters.put("c", Private("s", copy edited)))
}

test "only the artist marks a page, or takes its mark off" {
  id = each("aoi", "ken", "emi", "mal")
  expect may_edit(id, it => it.no_backgrounds = Set.of([1])) == (id == "aoi")
  expect may_edit_marked(id, 1, it => it.no_backgrounds.clear()) == (id == "aoi")
}

test "a marked page's backgrounds aren't estimated" {
  page = each(1, 2)
  expect may_edit_marked("ken", page, it => it.backgrounds.estimates[1] = 1.00) == (page == 2)
}

test "no marked page has its backgrounds started" {
  page = each(1, 2, 3)
  expect may_edit("aoi", it => it.no_backgrounds = Set.of([page])) == (page != 3)
  if page != 3 {
    expect may_edit_marked("ken", page, it => move_on(edit it, 1, made_by("ken"))) == (page == 2)
  }
}

// The sample's two punch clocks agree.
fn made_by(user_id: Str, later: Duration = 0s) -> CheckIn {
  Studio { name: "Harbor Lights" }.check_in(:inking, user_id, Moment.epoch() + later)
}

fn finish_current(edit own: Desk, finish: CheckIn) {
  Started { page, start } = own.current.take() else never
  own.done.push(Finished { page, start, finish })
}

// The assistants finish their page and start this one.
fn move_on(edit chapter: Chapter, page: Int, start: CheckIn) {
  finish_current(edit chapter.backgrounds, made_by("ken"))
  chapter.backgrounds.current = Started { page, start }
}

test "each side changes only its own check-ins, and an editor has none" {
  id = each("aoi", "ken", "emi", "mal")
  expect may_edit(id, it => finish_current(edit it.inking, made_by(id))) == (id == "aoi")
  expect may_edit(id, it => finish_current(edit it.backgrounds, made_by(id))) == (id == "ken")
}

test "backgrounds start only once the page is inked" {
  page = each(1, 2, 4)
  expect may_edit("ken", it => move_on(edit it, page, made_by("ken"))) == (page == 1)
}

test "only a chapter's own pages are started, once each" {
  page = each(0..6)
  is_accepted = may_edit("aoi", it => {
    finish_current(edit it.inking, made_by("aoi"))
    it.inking.current = Started { page, start: made_by("aoi") }
  })

  expect is_accepted == (page == 2)
  expect not may_edit("ken", it => move_on(edit it, 3, made_by("ken")))
}

test "a page that's started keeps its place" {
  expect not may_edit("aoi", it => it.inking.done.reverse())
  expect not may_edit("aoi", it => it.inking.current = started(2))
  expect not may_edit("aoi", it => it.page_count = 3)
  expect may_edit("aoi", 15m, it => it.inking.current = none)
  expect not may_edit("aoi", 15m + 1ms, it => it.inking.current = none)
  expect not may_edit("ken", 16m, it => it.backgrounds.current = none)
}

test "each side changes only its own estimates, and an editor has none" {
  id = each("aoi", "ken", "emi", "mal")
  expect may_edit(id, it => it.inking.estimates[2] = 1.00) == (id == "aoi")
  expect may_edit(id, it => it.backgrounds.estimates[2] = 1.00) == (id == "ken")
}

test "a finish can be taken back for 15 minutes, however long ago the page was started" {
  var done = sample_chapter(), before = sample_state()
  finish_current(edit done.inking, made_by("aoi", 3h))
  finish_current(edit done.backgrounds, made_by("ken", 3h))
  before.chapters.put("c", Private("s", copy done))

  (id, side) = each(("aoi", Side.inking), ("ken", Side.backgrounds))
  undone = Private("s", done.with_desk(side, sample_chapter().desk(side)))
  expect is_allowed_from(before, id, 3h + 15m, db => db.chapters.put("c", copy undone))
  expect not is_allowed_from(before, id, 3h + 15m + 1ms, db => db.chapters.put("c", copy undone))
}

test "a check-in's time and author are never rewritten" {
  forged = each(made_by("aoi"), made_by("someone", 1m))
  expect not may_edit("aoi", it => it.inking.done[0].start = forged)
  expect not may_edit("aoi", it => it.inking.done[1].finish = forged)
  expect not may_edit("aoi", it => it.inking.current = Started { page: 4, start: forged })
  expect not may_edit("ken", it => it.backgrounds.current = Started { page: 3, start: forged })

  // Nor does finishing a page give a chance to change its start.
  expect not may_edit("aoi", it => {
    it.inking.current = Started { page: 4, start: forged }
    finish_current(edit it.inking, made_by("aoi"))
  })
}

test "a check-in has its real author and time" {
  expect may_edit("aoi", 1h, it => finish_current(edit it.inking, made_by("aoi", 1h)))
  forged = each(made_by("emi", 1h), made_by("aoi", 59m), made_by("aoi", 61m))
  expect not may_edit("aoi", 1h, it => finish_current(edit it.inking, forged))
  expect not may_edit("ken", it => move_on(edit it, 1, each(made_by("emi"), made_by("ken", 1m))))
}

test "a check-in has the punch clock's real reading" {
  real = made_by("aoi", 3h)
  forged = CheckIn { ..real, punched: each(none, real.punched.map(it => it - 1)) }
  expect may_edit("aoi", 3h, it => finish_current(edit it.inking, real))
  expect not may_edit("aoi", 3h, it => finish_current(edit it.inking, forged))
  rewritten = Started { page: 4, start: CheckIn { ..long_ago, punched: 0 } }
  expect not may_edit("aoi", it => it.inking.current = rewritten)
}

test "a check-in has its own side's reading, and not the other's" {
  apart = Studio { name: "Harbor Lights", backgrounds: PunchClock { offset: 7 } }
  var before = sample_state(), edited = sample_chapter()
  before.studios.put("s", Private("s", apart))
  (id, side) = each(("aoi", Side.inking), ("ken", Side.backgrounds))
  read_from = each(Side.inking, :backgrounds)
  var own = copy edited.desk(side)
  finish_current(edit own, apart.check_in(read_from, id, Moment.epoch()))
  changed = Private("s", edited.with_desk(side, own))
  expect is_allowed_from(before, id, 0s, db => db.chapters.put("c", copy changed))
    == (read_from == side)
}

test "finished work keeps its estimate" {
  var estimated = sample_chapter(), before = sample_state()
  finish_current(edit estimated.backgrounds, made_by("ken"))
  (id, side) = each(("aoi", Side.inking), ("ken", Side.backgrounds))
  var own = copy estimated.desk(side)
  page = each(3, 4)
  own.estimates[page] = 1.00
  before.chapters.put("c", Private("s", estimated.with_desk(side, copy own)))

  if each(true, false) { own.estimates[page] = 2.00 } else { own.estimates.clear() }
  changed = Private("s", estimated.with_desk(side, own))
  expect is_allowed_from(before, id, 0s, db => db.chapters.put("c", copy changed)) == (page == 4)
  expect may_edit("aoi", it => it.inking.estimates[page] = 1.00) == (page == 4)
}

test "an artist has at most 10 studios" {
  count = each(10, 11)
  is_accepted = is_allowed(
    "ken",
    db => for n in 0..count {
      db.studios.put("t{n}", studio_row("t{n}", "Mine"))
      db.team.put(("t{n}", "ken"), :artist)
    },
  )

  expect is_accepted == (count == 10)
}

test "a studio has at most 250 chapters" {
  var full = sample_state()
  count = each(249, 250, 300)
  for n in 1..count { full.chapters.put("c{n}", Private("s", blank_chapter())) }
  added = Private("s", blank_chapter())
  expect is_allowed_from(full, "aoi", 0s, db => db.chapters.put("d", copy added)) == (count == 249)

  // A studio that was over the limit before there was one can still edit and delete.
  retitled = Private("s", Chapter { ..sample_chapter(), title: "Two" })
  expect is_allowed_from(full, "aoi", 0s, db => db.chapters.put("c", copy retitled))
  expect is_allowed_from(full, "aoi", 0s, db => db.chapters.remove("c"))
}

test "invitations stop at a team of 30" {
  count = each(30, 31)
  is_accepted = is_allowed(
    "aoi",
    db => for n in 4..count { db.invitations.put(("s", "p{n}@example.com"), :editor) },
  )

  expect is_accepted == (count == 30)
}
