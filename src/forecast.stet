// A chapter's plan, in real dates and times.
import ../share/open_minutes { is_open, is_whole_minute, minute_of, reading }
import ../share/roles { Side }
import ./chapter { Chapter }
import ./chapter_rules { is_sound }
import ./johnson
import ./schedule { Slot, Span }
import ./studio { Studio }
import ./workload { Workload }

pub data Period { from: Moment, to: Moment }

// A stretch in which the assistants have nothing to do. It ends when the page `waiting_for` is
// inked, which is none if no page that's left needs backgrounds.
pub data Idle { period: Period, minutes: Int, waiting_for: Int? }

// How a chapter stands against its deadline.
pub data Outlook {
  deadline: Moment,
  finish: Moment,  // This is projected until the chapter is finished.
  is_finished: Bool,
  has_guesses: Bool,   // Some work that's left has no estimate.
  spare_minutes: Int,  // These are working minutes, and negative if it's late.
  page_count: Int,
  inked_count: Int,
  finished_count: Int,
}

pub type Forecast {
  pub readonly chapter: Chapter,
  pub readonly studio: Studio,
  pub readonly now: Moment,
  left: Workload,
  slots: List<Slot>,
}
  claim is_whole_minute(@now)
  claim @left == workload.of(@chapter, @studio, @now)
  claim every job in @left.waiting { job == workload.job_for(@chapter, job.page, @studio, @now) }
  claim johnson.is_by_number(@left.waiting)
  claim every page: Int {
    (any job in @left.waiting { job.page == page })
      == (1 <= page <= @chapter.page_count and not @chapter.inking.has_started(page))
  }
  claim @slots == schedule.plan(@left.started, @left.waiting)
  claim schedule.is_one_at_a_time(@slots) and schedule.runs_forward(@slots)
  claim schedule.has_no_needless_wait(@slots)
  claim every slot in @slots {
    0 <= slot.inking.from <= slot.inking.to <= slot.backgrounds.from
  }
  claim workload.is_queue_of(@chapter, pages_of(@slots[..@left.started.size]))
  claim if is_sound(@chapter) {
    workload.has_each_unfinished_page_once(@chapter, pages_of(@slots))
  }

spec fn pages_of(slots: [Slot]) -> [Int] { slots.map(slot => slot.page) }

pub fn Forecast.new(chapter: Chapter, studio: Studio, exact_now: Moment) -> Forecast {
  claim result.chapter == chapter and result.studio == studio
  claim minute_of(result.now) == minute_of(exact_now)

  // In whole minutes, so that an open screen is only sent a new plan once a minute.
  now = Moment.from_ms(exact_now.ms().floor_div(60_000) * 60_000)
  left = workload.of(chapter, studio, now)
  Forecast { chapter, studio, now, slots: schedule.plan(left.started, left.waiting), left }
}

// Every page: those that the artist has started, and then the rest as they should be inked.
pub fn Forecast.order(self) -> List<Int> {
  spec started = @chapter.inking.started_pages()
  claim result.starts_with(started)
  claim every j in started.size..result.size {
    every i in started.size..j { johnson.comes_before(@job(result[i]), @job(result[j])) }
  }

  claim if is_sound(@chapter) {
    result.all_distinct(page => page)
      and every page: Int { result.has(page) == (1 <= page <= @chapter.page_count) }
  }

  spec ordered = johnson.order(@left.waiting)
  prove every job in ordered { @left.waiting.has(job) }
  prove every job in ordered { job == @job(job.page) }
  prove every i in 0..ordered.size { @slots[@left.started.size + i].page == ordered[i].page }
  prove @slots[@left.started.size..].map(slot => slot.page) == ordered.map(job => job.page)
  @chapter.inking.started_pages() + @slots[@left.started.size..].map(slot => slot.page)
}

spec fn Forecast.job(self, page: Int) -> johnson.Job {
  workload.job_for(@chapter, page, @studio, @now)
}

// When what's left of this work is planned. The page mustn't be finished.
pub fn Forecast.period(self, side: Side, page: Int) -> Period {
  claim @now <= result.from <= result.to
  claim @is_planned(side, page, result)

  slot = @slots.first_where(it => it.page == page) else panic("every unfinished page has a slot")
  @period_of(if side is :inking { slot.inking } else { slot.backgrounds })
}

// Work that takes no time stays at the end of its day, and doesn't move to the next morning.
fn Forecast.period_of(self, span: Span) -> Period {
  proved require 0 <= span.from <= span.to
  claim @is_time_of(result, span)

  to = @end_after(span.to)
  Period {
    from: min(
      to,
      @studio.inking.time.hours.start_at(@studio.inking.time.hours.clock_at(@now) + span.from),
    ),
    to,
  }
}

fn Forecast.end_after(self, minutes: Int) -> Moment {
  proved require minutes >= 0
  claim @is_first_with(result, minutes)

  max(@now, @studio.inking.time.hours.end_at(@studio.inking.time.hours.clock_at(@now) + minutes))
}

pub fn Forecast.idle(self) -> List<Idle> {
  // A working minute is in a stretch just if it's before the end, and has no backgrounds planned.
  claim every minute: Int {
    if is_open(@studio.inking.time.hours, minute) {
      (any idle in result { covers(idle.period, minute) })
        == (0 <= @worked_by(minute) < schedule.end_of(@slots)
          and not schedule.is_busy(@slots, @worked_by(minute)))
    }
  }

  claim every idle in result {
    idle.minutes == @worked_by(minute_of(idle.period.to)) - @worked_by(minute_of(idle.period.from))
  }

  schedule.idle_stretches(@slots).map(span => Idle {
    period: @period_of(span),
    minutes: span.length(),
    waiting_for: @slots.first_where(
      it => it.backgrounds.from == span.to and it.backgrounds.length() > 0
    )?.page,
  })
}

// How much later it would finish if the waiting pages were inked by their numbers.
pub fn Forecast.minutes_saved(self) -> Int {
  schedule.end_of(schedule.lay_out(@left.started + @left.waiting)) - schedule.end_of(@slots)
}

pub fn Forecast.outlook(self) -> Outlook {
  claim if not result.is_finished { @is_first_with(result.finish, schedule.end_of(@slots)) }
  claim if is_sound(@chapter) {
    result.is_finished
      == every page in 1..=@chapter.page_count { @chapter.backgrounds.has_finished(page) }
  }

  claim result.deadline == @chapter.deadline
  claim result.spare_minutes
    == @worked_by(minute_of(result.deadline)) - @worked_by(minute_of(result.finish))

  Chapter { deadline, page_count, inking, backgrounds, .. } = @chapter
  finished_at = if @slots.is_empty() { backgrounds.done.last()?.finish.at } else { none }
  finish = finished_at else @end_after(schedule.end_of(@slots))
  Outlook {
    deadline,
    finish,
    is_finished: finished_at is not none,
    has_guesses: @slots.any(
      slot => inking.lacks_estimate(slot.page) or backgrounds.lacks_estimate(slot.page)
    ),
    spare_minutes: @studio.inking.time.hours.clock_at(deadline)
      - @studio.inking.time.hours.clock_at(finish),
    page_count,
    inked_count: inking.done.size,
    finished_count: backgrounds.done.size,
  }
}

// ## What the claims mean by a time

spec fn covers(period: Period, minute: Int) -> Bool {
  minute_of(period.from) <= minute < minute_of(period.to)
}

// How many working minutes there are from now until this one.
spec fn Forecast.worked_by(self, minute: Int) -> Int {
  reading(@studio.inking.time.hours, minute) - reading(@studio.inking.time.hours, minute_of(@now))
}

// Whether this is the first moment by which so many minutes have been worked.
spec fn Forecast.is_first_with(self, at: Moment, minutes: Int) -> Bool {
  is_whole_minute(at)
    and @now <= at
    and @worked_by(minute_of(at)) == minutes
    and every minute: Int {
      if minute_of(@now) <= minute < minute_of(at) { @worked_by(minute) < minutes }
    }
}

spec fn Forecast.is_time_of(self, period: Period, span: Span) -> Bool {
  is_whole_minute(period.from)
    and @now <= period.from <= period.to
    and @worked_by(minute_of(period.from)) == span.from
    and @is_first_with(period.to, span.to)
    and every minute: Int {
      if is_open(@studio.inking.time.hours, minute) {
        covers(period, minute) == (span.from <= @worked_by(minute) < span.to)
      }
    }
}

pub spec fn Forecast.is_planned(self, side: Side, page: Int, period: Period) -> Bool {
  slot = @slots.first_where(it => it.page == page) else return false
  @is_time_of(period, if side is :inking { slot.inking } else { slot.backgrounds })
}
