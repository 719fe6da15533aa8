// All that a chapter's screens show.
import server/backend { Now, User }
import ../share/hours { Estimate }
import ../share/japan_time { year_of }
import ../share/roles { Role, Side }
import ../share/working_time { WorkingTime }
import ./access
import ./account
import ./chapter { Chapter, Note }
import ./chapter_rules { is_sound }
import ./chapters { Details }
import ./check_ins { Undoable }
import ./desk { Step }
import ./forecast { Forecast, Idle, Outlook, Period }
import ./state { State }
import ./workload

pub type Progress = waiting | under_way | done

// One side's work on one page. Its period has the real times where they're known, and otherwise
// the planned ones.
pub data Work {
  progress: Progress,
  period: Period,
  estimate: Estimate?,
  minutes: Int,  // The estimate, or the guess that stands in for it.
  is_overdue: Bool = false,
  started_by: Text? = none,
}

// If the artist has marked it as having no backgrounds, `backgrounds` is a stand-in of 0 hours that
// ends with its inking. So the page asks site/src/work.stet what's blank or finished, and when.
pub data Page { key number: Int, note: Note, is_marked: Bool, inking: Work, backgrounds: Work }

pub data Activity { who: Text, side: Side, step: Step, page: Int, at: Moment }

pub data Board {
  studio_id: Text,
  studio: Text,
  inking_time: WorkingTime,
  backgrounds_time: WorkingTime,
  my_role: Role,
  now: Moment,
  this_year: Int,  // in Japan
  details: Details,
  first_deadline: Moment,
  outlook: Outlook,
  pages: List<Page>,  // in the order of inking
  idle: List<Idle>,
  minutes_saved: Int,
  activity: List<Activity>,  // newest first
  undoable: Undoable?,       // by this user
  other_open_chapters: Int,
}

const activity_shown = 6

export query show(user: User, db: State, now: Now, id: Text) -> Board {
  claim if succeeds {
    every page in result.pages { is_inked_first(page) }
  }

  claim if succeeds and is_sound(access.chapter(db, user, id).1) {
    every page in result.pages { runs_in_order(page) }
  }

  claim if succeeds {
    every page in result.pages { ends_with_inking_if_marked(page) }
  }

  claim if succeeds and is_sound(access.chapter(db, user, id).1) {
    result.outlook.is_finished == every page in result.pages { page.backgrounds.progress is :done }
  }

  claim if succeeds {
    (viewer, saved) = access.chapter(db, user, id)
    planned = Forecast(saved, viewer.studio(db), now)
    result.pages.map(page => page.number) == planned.order()
      and (every page in result.pages { follows_plan(page, planned) })
      and result.idle == planned.idle()
      and result.outlook == planned.outlook()
  }

  (viewer, chapter) = access.chapter(db, user, id)
  studio = viewer.studio(db)
  forecast = Forecast(chapter, studio, now)
  Board {
    studio_id: viewer.studio_id,
    studio: studio.name,
    inking_time: studio.time(:inking),
    backgrounds_time: studio.time(:backgrounds),
    my_role: viewer.role,
    now: forecast.now,
    this_year: year_of(now),
    details: Details(chapter),
    first_deadline: chapter.first_deadline,
    outlook: forecast.outlook(),
    pages: shown_pages(db, forecast),
    idle: forecast.idle(),
    minutes_saved: forecast.minutes_saved(),
    activity: latest_activity(db, chapter),
    undoable: undoable(chapter, viewer.role, now),
    other_open_chapters: viewer.chapters(db)
      .count(((other_id, other)) => { other_id != id and not other.is_finished() }),
  }
}

// Backgrounds that are still to start aren't shown before the inking's real or planned end.
spec fn is_inked_first(page: Page) -> Bool {
  if page.backgrounds.progress is :waiting { page.inking.period.to <= page.backgrounds.period.from }
}

// This is about work in any state, whether its times are real or planned.
spec fn runs_in_order(page: Page) -> Bool {
  (inking, backgrounds) = (page.inking.period, page.backgrounds.period)
  inking.from <= inking.to <= backgrounds.from <= backgrounds.to
}

// A marked page is finished just when it's inked, and gives the assistants nothing to do.
spec fn ends_with_inking_if_marked(page: Page) -> Bool {
  (inking, backgrounds) = (page.inking, page.backgrounds)
  if page.is_marked {
    (backgrounds.progress is :done) == (inking.progress is :done)
      and backgrounds.progress is not :under_way
      and backgrounds.period == Period { from: inking.period.to, to: inking.period.to }
      and backgrounds.minutes == 0
      and backgrounds.estimate is not none
  }
}

// It's shown as marked, and as finished, just if it is.
spec fn follows_plan(page: Page, planned: Forecast) -> Bool {
  page.is_marked == planned.chapter.no_backgrounds.has(page.number)
    and (page.backgrounds.progress is :done) == planned.chapter.has_finished(page.number)
    and is_as_planned(page.inking, planned, :inking, page.number)
    and (page.is_marked or is_as_planned(page.backgrounds, planned, :backgrounds, page.number))
}

// Work is shown as waiting just until it's started, and until then has the plan's times.
spec fn is_as_planned(work: Work, planned: Forecast, side: Side, page: Int) -> Bool {
  is_started = planned.chapter.desk(side).has_started(page)
  (work.progress is :waiting) == (not is_started)
    and (is_started or planned.is_planned(side, page, work.period))
}

fn shown_pages(db: State, forecast: Forecast) -> List<Page> {
  claim result.map(page => page.number) == forecast.order()
  claim every page in result {
    is_inked_first(page) and follows_plan(page, forecast) and ends_with_inking_if_marked(page)
  }

  claim if is_sound(forecast.chapter) {
    every page in result { runs_in_order(page) }
  }

  claim if is_sound(forecast.chapter) {
    (every page in result { page.backgrounds.progress is :done })
      == every number in 1..=forecast.chapter.page_count { forecast.chapter.has_finished(number) }
  }

  order = forecast.order()
  pages = order.map(number => shown_page(db, forecast, number))
  prove every i, number in order {
    (pages[i].backgrounds.progress is :done) == forecast.chapter.has_finished(number)
  }

  pages
}

fn shown_page(db: State, forecast: Forecast, number: Int) -> Page {
  claim result.number == number and is_inked_first(result) and follows_plan(result, forecast)
  claim ends_with_inking_if_marked(result)
  claim if is_sound(forecast.chapter) { runs_in_order(result) }

  note = forecast.chapter.notes.get(number) else ""
  if forecast.chapter.no_backgrounds.has(number) {
    inking = shown_work(db, forecast, :inking, number, forecast.now)
    return Page { number, note, is_marked: true, inking, backgrounds: stand_in_backgrounds(inking) }
  }

  backgrounds = shown_work(db, forecast, :backgrounds, number, forecast.now)
  inking = shown_work(db, forecast, :inking, number, min(backgrounds.period.from, forecast.now))
  Page { number, note, is_marked: false, inking, backgrounds }
}

// What's sent in place of a marked page's backgrounds. They don't wait for the assistants' queue,
// and their 0 hours hide any estimate that's saved for when the mark comes off.
fn stand_in_backgrounds(inking: Work) -> Work {
  Work {
    progress: if inking.progress is :done { :done } else { :waiting },
    period: Period { from: inking.period.to, to: inking.period.to },
    estimate: 0.00,
    minutes: 0,
  }
}

// A check-in is never drawn later than the page's next one, or than `forecast.now`, where the plan
// begins. It can have a later time, since that one is rounded down, and the server's clock may have
// been set back. `latest` is that limit for this side's last check-in.
fn shown_work(db: State, forecast: Forecast, side: Side, page: Int, latest: Moment) -> Work {
  own = forecast.chapter.desk(side)
  estimate = own.estimates.get(page)
  minutes = workload.expected_minutes(own, forecast.chapter.page_count, page)
  if own.done.first_where(it => it.page == page) is some(done) {
    to = min(done.finish.at, latest)
    period = Period { from: min(done.start.at, to), to }
    return Work { progress: :done, period, estimate, minutes }
  }

  planned = forecast.period(side, page)
  if own.current is some(started) and started.page == page {
    return Work {
      progress: :under_way,
      period: Period { from: min(started.start.at, latest), to: planned.to },
      estimate,
      minutes,
      is_overdue: forecast.studio.minutes_worked(side, started.start, forecast.now) > minutes,
      started_by: account.name_of(db, started.start.by),
    }
  }

  Work { progress: :waiting, period: planned, estimate, minutes }
}

fn latest_activity(db: State, chapter: Chapter) -> List<Activity> {
  var activity = List<Activity>()
  for side in Side.all {
    for entry in chapter.desk(side).entries() {
      who = account.name_of(db, entry.check_in.by)
      activity.push(Activity {
        who,
        side,
        step: entry.step,
        page: entry.page,
        at: entry.check_in.at,
      })
    }
  }

  activity.sort_by(it => it.at.ms())
  activity.reverse()
  activity.truncate(activity_shown)
  activity
}

fn undoable(chapter: Chapter, role: Role, now: Moment) -> Undoable? {
  side = try role.side()
  latest = try chapter.desk(side).latest_entry()
  if check_ins.undo_refusal(chapter, side, latest, now) is none { Undoable(latest) } else { none }
}
