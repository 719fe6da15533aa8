// These tests break each rule in `State.rules` on purpose. The mutations never do, so nothing else
// would notice if a rule were weakened or removed.

// Aoi is the artist of studio "s", where Ken assists and Emi edits. Mal is invited to edit too.
fn sample_state() -> State {
  var sample = State {}
  for id in ["aoi", "ken", "emi", "mal"] { sample.people.insert(id, person(id)) }
  sample.studios.insert("s", studio("s", "Harbor Lights"))
  sample.team.insert(("s", "aoi"), :artist)
  sample.team.insert(("s", "ken"), :assistant)
  sample.team.insert(("s", "emi"), :editor)
  sample.invitations.insert(("s", "mal@example.com"), :editor)
  sample.chapters.insert("c", Private("s", sample_chapter()))
  sample
}

fn sample_chapter() -> Chapter {
  due = Moment.epoch() + 100h
  Chapter { title: "One", page_count: 4, first_deadline: due, deadline: due }
}

fn person(id: Str) -> Person { Person { name: "Someone", email: "{id}@example.com" } }

fn studio(id: Str, name: StudioName) -> Private<Studio> { Private(id, Studio { name }) }

fn is_allowed(user_id: Str, make_edit: fn(edit State)) -> Bool {
  before = sample_state()
  var after = copy before, tx = saved_state.fake_tx(user_id, Moment.epoch())
  make_edit(edit after)
  saved_state.run_rules(before, after, edit tx)
  tx.broken_rule is none
}

test "nobody changes someone else's name or address" {
  expect is_allowed("new", db => db.people.put("new", person("new")))
  expect not is_allowed("aoi", db => db.people.put("ken", person("mal")))
}

test "only its artist changes a studio" {
  expect is_allowed("aoi", db => db.studios.put("s", studio("s", "Renamed")))
  expect not is_allowed(each("ken", "emi", "mal"), db => db.studios.put("s", studio("s", "Mine")))
}

test "only whoever starts a studio is its artist" {
  expect is_allowed("mal", db => {
    db.studios.put("t", studio("t", "Mine"))
    db.team.put(("t", "mal"), :artist)
  })

  id = each("emi", "mal")
  expect not is_allowed(id, db => db.team.put(("s", id), :artist))
}

test "people join only as they're invited, and keep that role" {
  expect is_allowed("mal", db => db.team.put(("s", "mal"), :editor))
  expect not is_allowed("mal", db => db.team.put(("s", "mal"), :assistant))
  expect not is_allowed("aoi", db => db.team.put(("s", "mal"), :editor))
  expect not is_allowed("new", db => db.team.put(("s", "new"), :editor))
  expect not is_allowed(each("emi", "aoi"), db => db.team.put(("s", "emi"), :assistant))
}

test "only the artist removes others, and the artist stays" {
  expect is_allowed(each("aoi", "ken"), db => db.team.remove(("s", "ken")))
  expect not is_allowed(each("emi", "mal"), db => db.team.remove(("s", "ken")))
  expect not is_allowed(each("aoi", "emi"), db => db.team.remove(("s", "aoi")))
}

test "only the artist invites people" {
  key = ("s", "mal@example.com")
  expect is_allowed("aoi", db => db.invitations.put(key, :assistant))
  expect not is_allowed(each("ken", "emi", "mal"), db => db.invitations.put(key, :assistant))
  expect is_allowed(each("aoi", "mal"), db => db.invitations.remove(key))
  expect not is_allowed("emi", db => db.invitations.remove(key))
}

fn may_edit(user_id: Str, make_edit: fn(edit Chapter)) -> Bool {
  var edited = sample_chapter()
  make_edit(edit edited)
  is_allowed(user_id, db => db.chapters.put("c", Private("s", copy edited)))
}

test "a chapter is opened by its artist or editor, and deleted by its artist" {
  added = Private("s", sample_chapter())
  expect is_allowed(each("aoi", "emi"), db => db.chapters.put("d", copy added))
  expect not is_allowed(each("ken", "mal"), db => db.chapters.put("d", copy added))
  expect is_allowed("aoi", db => db.chapters.remove("c"))
  expect not is_allowed(each("ken", "emi", "mal"), db => db.chapters.remove("c"))
  expect not is_allowed("aoi", db => db.chapters.put("c", Private("t", sample_chapter())))
}

test "only an editor moves a deadline" {
  expect may_edit("emi", it => it.deadline += 1h)
  expect not may_edit(each("aoi", "ken", "mal"), it => it.deadline += 1h)
  expect not may_edit("emi", it => it.first_deadline += 1h)
}

test "only the artist changes a chapter's details" {
  expect may_edit("aoi", it => (it.title, it.page_count) = ("Two", 5))
  other = each("ken", "emi", "mal")
  expect not may_edit(other, it => it.title = "Two")
  expect not may_edit(other, it => it.page_count = 5)
}
