// Generated histories of one chapter. Each step goes through the real mutations and the saved
// rules, and through the plain model too.
import calls { Edit, Seen }
import time
import server/backend { Now, Tx, User }
import server/private_rows { Private }
import server/saved_state
import ../share/hours { Estimate }
import ../share/working_hours { WorkingHours }
import ../share/working_time { WorkingTime }
import ./access
import ./board { Board, Progress, Work }
import ./chapter { PageCount }
import ./chapters { Details }
import ./check_ins { Undoable }
import ./days_off
import ./pages { EstimateChange }
import ./plain_studio { PlainPlan, PlainStudio }
import ./state { State }
import ./studio { PunchClock }
import ./studios { Settings }

type Pick = Int where 0 <= it <= 6
type Length = Int where 1 <= it <= 7

// With so few estimates, pages often tie or need no work.
table Usual | hours: Estimate {
  nothing   | 0.00
  brief     | 0.25
  hour      | 1.00
  long      | 4.00
}

// Someone from the side `by` marks or clears a date. A pick of 0 is yesterday, and 1 is today.
data DayOff { by: Side, side: Side, pick: Pick, is_off: Bool }

// What may happen in a studio. In `check_in`, a pick chooses among the pages that can be started,
// in `mark` among the chapter's, and elsewhere among them all, even past the chapter's end.
type Event =
  | estimate(Side, Pick, Estimate)
  | estimate_both(Pick, Usual, Usual)
  | clear_estimate(Side, Pick)
  | fill_blanks(Side, Usual)
  | mark(Pick)
  | set_mark(Side, Pick, Bool)
  | check_in(Side, Pick)
  | hand_over(Pick)
  | start(Side, Pick)
  | finish(Side, Pick)
  | undo(Side)
  | resize(Length)
  | change_hours(Timetables)
  | day_off(DayOff)
  | pass(u8)
  | pass_minutes(Length)
  | set_clock_back(Length)

type History { db: State, model: PlainStudio }

const deadline = Moment.from_ms(1_800_200_000_000)

// The assistants have the artist's hours, unless they have their own.
data Timetables { artist: WorkingHours, assistants: WorkingHours? = none }

fn Timetables.by_side(self) -> List<WorkingHours> { [copy @artist, @assistants else @artist] }

fn History.new(page_count: PageCount, timetables: Timetables) -> History {
  var db = State {}
  hours = timetables.by_side()
  db.studios.insert("s", Private("s", Studio {
    name: "Harbor Lights",
    inking: PunchClock { time: WorkingTime { hours: hours[0] } },
    backgrounds: PunchClock { time: WorkingTime { hours: hours[1] } },
    first_hours: hours[0],
  }))

  db.team.insert(("s", worker(:inking)), :artist)
  db.team.insert(("s", worker(:backgrounds)), :assistant)
  opened = Chapter { title: "One", page_count, first_deadline: deadline, deadline }
  db.chapters.insert("c", Private("s", opened))
  History { db, model: PlainStudio { page_count, hours, now: Moment.from_ms(1_800_000_000_000) } }
}

fn worker(side: Side) -> Text {
  if side is :inking { "aoi" } else { "ken" }
}

fn History.chapter(self) -> Chapter { access.chapter(@db, backend.fake_user("aoi"), "c").1 }

fn History.studio(self) -> Studio {
  access.viewer(@db, backend.fake_user("aoi"), "s").studio(@db)
}

// Runs a mutation as the store would, and returns whether it was saved.
fn History.saves<E>(edit self, side: Side, call: fn(User, edit State, edit Tx) fails E) -> Bool {
  var after = copy @db, tx = saved_state.fake_tx(worker(side), @model.now)
  call(backend.fake_user(worker(side)), edit after, edit tx) catch _ { return false }
  saved_state.run_rules(@db, after, edit tx)
  expect tx.broken_rule is none
  @db = after
  true
}

fn History.estimate(edit self, side: Side, page: Int, now: Estimate?) {
  change = EstimateChange { page, was: @model.desk(side).estimates.get(page), now }
  is_saved = @saves(side, (user, db, _) => pages.estimate(user, edit db, "c", side, [change]))
  expect is_saved == @model.estimate(side, page, now)
}

fn History.mark(edit self, by: Side, page: Int, is_marked: Bool) {
  is_saved = @saves(by, (user, db, _) => pages.mark(user, edit db, "c", page, is_marked))
  expect is_saved == @model.mark(by, page, is_marked)
}

fn History.start(edit self, side: Side, page: Int) {
  is_saved =
    @saves(side, (user, db, tx) => check_ins.start(user, edit db, edit tx, "c", side, page))
  expect is_saved == @model.start(side, page)
}

fn History.finish(edit self, side: Side, page: Int) {
  is_saved =
    @saves(side, (user, db, tx) => check_ins.finish(user, edit db, edit tx, "c", side, page))
  expect is_saved == @model.finish(side, page)
}

fn History.check_in(edit self, side: Side, pick: Int) {
  ready = @model.pages().filter(page => @model.can_start(side, page))
  if @model.desk(side).in_hand() is some(page) {
    @finish(side, page)
  } else if not ready.is_empty() {
    @start(side, ready[pick % ready.size])
  }
}

fn History.undo(edit self, side: Side) {
  latest = @chapter().desk(side).latest_entry().map(entry => Undoable(entry))
  seen = Seen.of(latest else Undoable { page: 1, step: :start, at: @model.now })
  is_saved = @saves(side, (user, db, tx) => check_ins.undo(user, edit db, edit tx, "c", side, seen))
  expect is_saved == @model.undo(side)
}

fn History.resize(edit self, page_count: Length) {
  was = Details(@chapter())
  edited = Edit.of(was, Details { ..was, page_count })
  is_saved = @saves(:inking, (user, db, _) => { _ = chapters.change(user, edit db, "c", edited) })
  expect is_saved == @model.resize(page_count)
}

fn settings_with(hours: [WorkingHours]) -> Settings {
  Settings { name: "Harbor Lights", inking_hours: hours[0], backgrounds_hours: hours[1] }
}

fn History.change_hours(edit self, timetables: Timetables) {
  hours = timetables.by_side()
  edited = Edit.of(settings_with(@model.hours), settings_with(hours))
  is_saved =
    @saves(:inking, (user, db, tx) => { _ = studios.change(user, edit db, edit tx, "s", edited) })
  expect is_saved
  @model.hours = hours
}

fn History.set_day_off(edit self, change: DayOff) {
  DayOff { by, side, pick, is_off } = change
  day = plain_studio.date_of(@model.now) + pick - 1
  date = time.Date.from_day_number(time.DayNumber(day))
  is_saved = @saves(by, (user, db, tx) => if is_off {
    days_off.mark(user, edit db, edit tx, "s", side, date)
  } else {
    days_off.clear(user, edit db, edit tx, "s", side, date)
  })

  expect is_saved == @model.set_day_off(by, side, day, is_off)
}

fn History.add(edit self, event: Event) {
  match event {
    :estimate(side, pick, estimate) => @estimate(side, pick + 1, estimate)
    :estimate_both(pick, inking, backgrounds) => {
      @estimate(:inking, pick + 1, inking.hours)
      @estimate(:backgrounds, pick + 1, backgrounds.hours)
    }
    :clear_estimate(side, pick) => @estimate(side, pick + 1, none)
    :fill_blanks(side, usual) => {
      is_saved =
        @saves(side, (user, db, _) => pages.fill_blanks(user, edit db, "c", side, usual.hours))
      expect is_saved == @model.fill_blanks(side, usual.hours)
    }
    :mark(pick) => @mark(:inking, pick % @model.page_count + 1, true)
    :set_mark(by, pick, is_marked) => @mark(by, pick + 1, is_marked)
    :check_in(side, pick) => @check_in(side, pick)

    // Several check-ins at once, so that a history often gets to the chapter's end.
    :hand_over(pick) => for side in [Side.inking, :inking, :backgrounds] { @check_in(side, pick) }
    :start(side, pick) => @start(side, pick + 1)
    :finish(side, pick) => @finish(side, pick + 1)
    :undo(side) => @undo(side)
    :resize(page_count) => @resize(page_count)
    :change_hours(hours) => @change_hours(hours)
    :day_off(change) => @set_day_off(change)
    :pass(steps) => @model.move_clock(421s * Int(steps))
    :pass_minutes(steps) => @model.move_clock(5m * steps)
    :set_clock_back(steps) => @model.move_clock(-421s * steps)
  }
}

// The harms that a plan must never do, whatever the model says.
fn expect_sound(forecast: Forecast) {
  (chapter, outlook) = (copy forecast.chapter, forecast.outlook())
  page_count = chapter.page_count
  expect forecast.order().sorted() == List.filled_by(page_count, i => i + 1)
  expect forecast.order().starts_with(chapter.inking.started_pages())
  expect outlook.is_finished == forecast.order().all(page => chapter.has_finished(page))
  expect outlook.is_finished == (outlook.finished_count == page_count)
  expect outlook.finished_count <= outlook.inked_count
  if forecast.studio.time(:inking) == forecast.studio.time(:backgrounds) {
    expect forecast.minutes_saved() >= 0
  }

  for page in 1..=page_count {
    if chapter.has_finished(page) { continue }
    backgrounds = forecast.period(:backgrounds, page)
    expect forecast.now <= backgrounds.from <= backgrounds.to <= outlook.finish
    expect forecast.period(:inking, page).to <= backgrounds.from
    if backgrounds.from == backgrounds.to { continue }
    expect forecast.idle()
      .all(it => it.period.to <= backgrounds.from or backgrounds.to <= it.period.from)
  }
}

test "whatever happens, each page is planned once, and inked before its backgrounds" (
  page_count: Length,
  hours: Timetables,
  events: List<Event>,
) {
  var history = History(page_count, hours)
  for event in events {
    history.add(event)
    expect_sound(Forecast(history.chapter(), history.studio(), history.model.now))
  }
}

fn History.board(self, side: Side) -> Board {
  board.show(backend.fake_user(worker(side)), @db, Now.of(@model.now) else never, "c")
}

fn History.expect_work(self, shown: Work, plan: PlainPlan, side: Side, page: Int) {
  times = @model.desk(side).log.filter(entry => entry.0 == page).map(entry => entry.1)
  expect shown.progress == [Progress.waiting, :under_way, :done][times.size]
  expect shown.estimate == @model.desk(side).estimates.get(page)
  expect shown.minutes == @model.expected(side, page)
  expect shown.is_overdue == @model.is_overdue(side, page)

  // A check-in takes the place of the planned time, and is drawn no later than what followed it.
  log = Side.all[Int(side)..].flat_map(each_side => @model.desk(each_side).log)
  onward = log.filter(entry => entry.0 == page).map(entry => entry.1) + [@model.now.round_down(1m)]
  (from, to) = plan.period(side, page)
  for i, (at, planned) in [(shown.period.from, from), (shown.period.to, to)] {
    expect some(at) == if i < times.size { onward[i..].min() } else { some(planned) }
  }
}

fn expect_no_backgrounds(page: board.Page) {
  Work { progress, period, estimate, minutes, .. } = page.backgrounds
  expect progress == if page.inking.progress is :done { Progress.done } else { :waiting }
  expect period.from == page.inking.period.to and period.to == page.inking.period.to
  expect estimate == 0.00 and minutes == 0
}

fn History.expect_outlook(self, outlook: Outlook, plan: PlainPlan) {
  model = copy @model
  counts = [model.desk(:inking).log.size / 2, Side.all.sum(side => model.finishes(side).size)]
  expect [outlook.inked_count, outlook.finished_count] == counts
  expect outlook.page_count == model.page_count
  expect outlook.is_finished == (counts[1] == model.page_count)
  if outlook.is_finished {
    expect outlook.finish == Side.all.filter_map(side => model.finishes(side).last()?.1).max()
  } else {
    expect outlook.finish == plan.end
  }

  expect outlook.spare_minutes == model.minutes_between(:backgrounds, outlook.finish, deadline)
  expect outlook.has_guesses == Side.all.any(side => model.pages().any(page => {
    not model.skips(side, page)
      and model.desk(side).check_ins(page) < 2
      and not model.desk(side).estimates.has(page)
  }))
}

fn History.expect_board(self) {
  (shown, model) = (@board(:inking), copy @model)
  expect shown.pages.map(page => page.number) == model.order()
  plan = model.plan(model.order())
  for page in shown.pages {
    @expect_work(page.inking, plan, :inking, page.number)
    expect page.is_marked == model.marked.has(page.number)
    if page.is_marked {
      expect_no_backgrounds(page)
    } else {
      @expect_work(page.backgrounds, plan, :backgrounds, page.number)
    }
  }

  waits = shown.idle.map(it => (it.period.from, it.period.to, it.minutes, it.waiting_for))
  expect waits == plan.waits
  expect shown.minutes_saved
    == model.minutes_between(:backgrounds, plan.end, model.plan(model.by_numbers()).end)
  @expect_outlook(shown.outlook, plan)
  for side in Side.all {
    var trial = copy model
    expect (@board(side).undoable is not none) == trial.undo(side)
  }
}

test "whatever happens, the board shows the plain model's order, times and waits" (
  page_count: Length,
  hours: Timetables,
  events: List<Event>,
) {
  set_time_limit(2m)
  var history = History(page_count, hours)
  for event in events {
    history.add(event)
    history.expect_board()
  }
}

// Random events seldom finish a chapter, so this one is worked through to its end.
test "with any pages marked, a chapter follows the model to its end, and as the marks come off" (
  page_count: Length,
  hours: Timetables,
  marked: List<Pick>,
  steps: List<(Pick, Event)>,
) {
  set_time_limit(2m)
  var history = History(page_count, hours)
  for pick in marked { history.mark(:inking, pick + 1, true) }
  for (pick, event) in steps {
    history.add(:hand_over(pick))
    history.add(event)
    history.expect_board()
  }

  for step in 0..28 {
    history.check_in(Side.all[step / 14], 0)
    history.model.move_clock(7m)
  }

  expect history.board(:inking).outlook.is_finished
  for page in history.model.pages() {
    history.expect_board()
    history.mark(:inking, page, false)
  }

  history.expect_board()
}

// The assistants have page 1 in hand and the artist page 2, and each should take 30 hours.
fn History.with_pages_in_hand(hours: Timetables) -> History {
  var history = History(3, hours)
  history.estimate(:inking, 2, 30.00)
  history.estimate(:backgrounds, 1, 30.00)
  for side in [Side.inking, :inking, :inking, :backgrounds] { history.check_in(side, 0) }
  history
}

// Check-ins that were saved before the punch clock have no reading.
fn History.drop_readings(edit self) {
  var saved = @chapter()
  for side in Side.all {
    var own = copy saved.desk(side)
    for edit done in own.done { (done.start.punched, done.finish.punched) = (none, none) }
    if edit own.current is some(started) { started.start.punched = none }
    saved = saved.with_desk(side, own)
  }

  @db.chapters.put("c", Private("s", saved))
}

// Each page in hand, as whether it's overdue and its side's working minutes until its end. This is
// read from the board, and not from the model's count of the time worked.
fn History.work_in_hand(self) -> List<(Bool, Int)> {
  shown = @board(:inking)
  shown.pages
    .flat_map(page => [(Side.inking, copy page.inking), (Side.backgrounds, copy page.backgrounds)])
    .filter(((_, work)) => work.progress is :under_way)
    .map(
      ((side, work)) => (work.is_overdue, @model.minutes_between(side, shown.now, work.period.to))
    )
}

test "new hours never change how long a page has been worked on, whatever else happens" (
  first_hours: Timetables,
  is_old_data: Bool,
  steps: List<(u8, Timetables, Event)>,
) {
  set_time_limit(2m)

  // The releases without a punch clock had one timetable.
  var history = History.with_pages_in_hand(
    if is_old_data { Timetables { artist: first_hours.artist } } else { first_hours }
  )

  if is_old_data { history.drop_readings() }
  for (waited, hours, event) in steps {
    history.add(:pass(waited))
    history.add(event)
    before = history.work_in_hand()
    history.change_hours(hours)
    expect history.work_in_hand() == before
    history.expect_board()
  }
}

test "days off never change how long a page has been worked on, whatever else happens" (
  hours: Timetables,
  steps: List<(u8, DayOff, Event)>,
) {
  set_time_limit(2m)
  var history = History.with_pages_in_hand(hours)
  for (waited, change, event) in steps {
    history.add(:pass(waited))
    history.add(event)

    // Today is the date that's most likely to go wrong.
    for each_change in [change, DayOff { ..change, pick: 1 }] {
      before = history.work_in_hand()
      history.set_day_off(each_change)
      expect history.work_in_hand() == before
      history.expect_board()
    }
  }
}

test "a thousand changes of hours save no more than one does" {
  usual = Timetables { artist: WorkingHours {} }
  var history = History.with_pages_in_hand(usual)
  history.change_hours(usual)
  (studio, chapter) = (history.studio(), history.chapter())
  for step in 0..1_000 {
    history.add(:pass_minutes(1))
    history.change_hours(Timetables {
      artist: WorkingHours { opens: step % 24, closes: step * 7 % 24 },
      assistants: WorkingHours { opens: step * 5 % 24, closes: step % 23 },
    })
  }

  history.change_hours(usual)
  history.expect_board()
  var last = history.studio()
  (last.inking.offset, last.backgrounds.offset) = (0, 0)
  expect last == studio and history.chapter() == chapter
}

test "the longest chapter follows the model from its first check-in to its last" {
  var history = History(120, Timetables {
    artist: WorkingHours { opens: 13, closes: 3, days: [:tuesday, :sunday] },
    assistants: each(none, some(WorkingHours { opens: 9, closes: 17, days: [:monday, :tuesday] })),
  })

  for page in 1..=120 {
    history.estimate(:inking, page, Usual.all[page % 4].hours)
    history.estimate(:backgrounds, page, Usual.all[page / 4 % 4].hours)
  }

  // The assistants keep half the artist's pace, so that a long queue builds up.
  for step in 1..=480 {
    history.check_in(:inking, step * 7)
    if step % 2 == 0 { history.check_in(:backgrounds, step) }
    history.model.move_clock(37m)
    if step % 90 == 0 {
      history.set_day_off(DayOff {
        by: :inking,
        side: Side.all[step / 90 % 2],
        pick: 3,
        is_off: true,
      })
    }

    if step % 53 == 0 { history.expect_board() }
  }

  history.expect_board()
  expect history.board(:inking).outlook.is_finished
}
