// A chapter's plan, in real dates and times.
import ../share/open_minutes { is_whole_minute, minute_of }
import ../share/roles { Side }
import ../share/working_minutes { is_working }
import ../share/working_time { WorkingTime }
import ./chapter { Chapter }
import ./chapter_rules { is_sound }
import ./johnson
import ./schedule { Slot, Span }
import ./stopwatch { Stopwatch, Stopwatches }
import ./studio { Studio }
import ./workload { Workload }

pub data Period { from: Moment, to: Moment }

// A stretch in which the assistants have nothing to do. It ends when the page `waiting_for` is
// inked, which is none if no page that's left needs backgrounds.
pub data Idle { period: Period, minutes: Int, waiting_for: Int? }

// How a chapter stands against its deadline.
pub data Outlook {
  deadline: Moment,
  finish: Moment,  // This is projected until the chapter is finished.
  is_finished: Bool,
  has_guesses: Bool,   // Some work that's left has no estimate.
  spare_minutes: Int,  // These are the assistants' working minutes, and negative if it's late.
  page_count: Int,
  inked_count: Int,
  finished_count: Int,
}

pub type Forecast {
  pub readonly chapter: Chapter,
  pub readonly studio: Studio,
  pub readonly now: Moment,
  watches: Stopwatches,
  left: Workload,
  slots: List<Slot>,
}
  claim is_whole_minute(@now) and @watches.artist.now == @now
  claim @watches.artist.time() == @studio.time(:inking)
  claim @watches.assistants.time() == @studio.time(:backgrounds)
  claim @left == workload.of(@chapter, @studio, @now)
  claim every job in @left.waiting { job == workload.job_for(@chapter, job.page, @studio, @now) }
  claim johnson.is_by_number(@left.waiting)
  claim every page: Int {
    (any job in @left.waiting { job.page == page })
      == (1 <= page <= @chapter.page_count and not @chapter.inking.has_started(page))
  }
  claim @slots == schedule.plan(@left.started, @left.waiting, @watches)
  claim schedule.has_time_for_all(@slots, @left.started, @left.waiting)
  claim if @watches.are_alike() { schedule.is_soonest(@slots, @left.started, @left.waiting) }
  claim schedule.is_one_at_a_time(@slots) and schedule.runs_forward(@slots)
  claim schedule.has_no_needless_wait(@slots, @watches)
  claim every slot in @slots {
    0 <= slot.inking.from <= slot.inking.to and schedule.is_inked_first(slot, @watches)
  }
  claim workload.is_queue_of(@chapter, pages_of(@slots[..@left.started.size]))
  claim if is_sound(@chapter) {
    workload.has_each_unfinished_page_once(@chapter, pages_of(@slots))
  }

spec fn pages_of(slots: [Slot]) -> [Int] { slots.map(slot => slot.page) }

pub fn Forecast.new(chapter: Chapter, studio: Studio, exact_now: Moment) -> Forecast {
  claim identical(result.chapter, chapter) and result.studio == studio
  claim minute_of(result.now) == minute_of(exact_now)

  // In whole minutes, so that an open screen is only sent a new plan once a minute.
  now = Moment.from_ms(exact_now.ms().floor_div(60_000) * 60_000)
  left = workload.of(chapter, studio, now)
  watches = Stopwatches {
    artist: Stopwatch(studio.time(:inking), now),
    assistants: Stopwatch(studio.time(:backgrounds), now),
  }

  slots = schedule.plan(left.started, left.waiting, watches)
  Forecast { chapter, studio, now, watches, left, slots }
}

// Every page: those that the artist has started, and then the rest as they should be inked.
pub fn Forecast.order(self) -> List<Int> {
  spec started = @chapter.inking.started_pages()
  claim result.starts_with(started)
  claim every j in started.size..result.size {
    every i in started.size..j { johnson.comes_before(@job(result[i]), @job(result[j])) }
  }

  claim if is_sound(@chapter) {
    result.all_distinct(page => page)
      and every page: Int { result.has(page) == (1 <= page <= @chapter.page_count) }
  }

  spec ordered = johnson.order(@left.waiting)
  prove every job in ordered { @left.waiting.has(job) }
  prove every job in ordered { job == @job(job.page) }
  prove every i in 0..ordered.size { @slots[@left.started.size + i].page == ordered[i].page }
  prove @slots[@left.started.size..].map(slot => slot.page) == ordered.map(job => job.page)
  @chapter.inking.started_pages() + @slots[@left.started.size..].map(slot => slot.page)
}

spec fn Forecast.job(self, page: Int) -> johnson.Job {
  workload.job_for(@chapter, page, @studio, @now)
}

// When what's left of this work is planned. The page mustn't be finished.
pub fn Forecast.period(self, side: Side, page: Int) -> Period {
  claim @now <= result.from <= result.to
  claim @is_planned(side, page, result) and has_working_ends(result, @studio.time(side))

  slot = @slots.first_where(it => it.page == page) else panic("every unfinished page has a slot")
  match side {
    :inking => period_of(slot.inking, @watches.artist, @now)
    :backgrounds => period_of(slot.backgrounds, @watches.assistants, slot.inked)
  }
}

fn period_of(span: Span, watch: Stopwatch, ready: Moment) -> Period {
  proved require is_whole_minute(ready)
    and watch.worked_by(minute_of(ready)) <= span.from <= span.to
  claim is_time_of(result, span, watch, ready)

  to = watch.end_after(span.to, ready)
  Period { from: min(to, watch.start_after(span.from)), to }
}

pub fn Forecast.idle(self) -> List<Idle> {
  spec assistants = @watches.assistants

  // A minute that the assistants work is in a stretch just if it's before the end, and has no
  // backgrounds planned.
  claim every minute: Int {
    if is_working(@studio.time(:backgrounds), minute) {
      (any idle in result { covers(idle.period, minute) })
        == (0 <= assistants.worked_by(minute) < schedule.end_of(@slots)
          and not schedule.is_busy(@slots, assistants.worked_by(minute)))
    }
  }

  // No minute that they're off is counted.
  claim every idle in result { has_working_ends(idle.period, @studio.time(:backgrounds)) }
  claim every idle in result {
    idle.minutes
      == assistants.worked_by(minute_of(idle.period.to))
        - assistants.worked_by(minute_of(idle.period.from))
  }

  schedule.idle_stretches(@slots).map(span => Idle {
    period: period_of(span, @watches.assistants, @now),
    minutes: span.length(),
    waiting_for: @slots.first_where(
      it => it.backgrounds.from == span.to and it.backgrounds.length() > 0
    )?.page,
  })
}

// How much later it would finish if the waiting pages were inked by their numbers, in the
// assistants' working minutes. That can be negative, if the two sides work at different times.
pub fn Forecast.minutes_saved(self) -> Int {
  by_numbers = schedule.lay_out(@left.started + @left.waiting, @watches)
  schedule.end_of(by_numbers) - schedule.end_of(@slots)
}

// When the last inking is planned to end. The chapter ends then, if it leaves no backgrounds.
fn Forecast.all_inked(self) -> Moment {
  claim every slot in @slots { slot.inked <= result }
  claim result == @now or any slot in @slots { slot.inked == result }

  @slots.last()?.inked else @now
}

pub fn Forecast.outlook(self) -> Outlook {
  claim if not result.is_finished {
    @watches.assistants.is_first_with(result.finish, schedule.end_of(@slots), @all_inked())
  }

  claim if is_sound(@chapter) {
    result.is_finished == every page in 1..=@chapter.page_count { @chapter.has_finished(page) }
  }

  claim if result.is_finished { result.finish == @chapter.last_finish() }
  claim result.deadline == @chapter.deadline
  claim result.spare_minutes
    == @watches.assistants.worked_by(minute_of(result.deadline))
      - @watches.assistants.worked_by(minute_of(result.finish))

  Chapter { deadline, page_count, inking, .. } = @chapter
  finished_at = if @chapter.is_finished() { @chapter.last_finish() } else { none }
  finish = finished_at else @watches.assistants.end_after(schedule.end_of(@slots), @all_inked())
  Outlook {
    deadline,
    finish,
    is_finished: finished_at is not none,
    has_guesses: @slots.any(slot => Side.all.any(side => @chapter.lacks_estimate(side, slot.page))),
    spare_minutes: @watches.assistants.minutes_to(deadline)
      - @watches.assistants.minutes_to(finish),
    page_count,
    inked_count: inking.done.size,
    finished_count: @chapter.finished_count(),
  }
}

// ## What the claims mean by a time

spec fn covers(period: Period, minute: Int) -> Bool {
  minute_of(period.from) <= minute < minute_of(period.to)
}

// It may run across time off, but unless it's empty, it neither begins nor ends there.
spec fn has_working_ends(period: Period, working: WorkingTime) -> Bool {
  if period.from < period.to {
    is_working(working, minute_of(period.from)) and is_working(working, minute_of(period.to) - 1)
  }
}

// The period has just the span's working minutes, and doesn't begin before it's `ready`.
spec fn is_time_of(period: Period, span: Span, watch: Stopwatch, ready: Moment) -> Bool {
  is_whole_minute(period.from)
    and ready <= period.from <= period.to
    and watch.worked_by(minute_of(period.from)) == span.from
    and watch.is_first_with(period.to, span.to, ready)
    and has_working_ends(period, watch.time())
    and every minute: Int {
      if is_working(watch.time(), minute) {
        covers(period, minute) == (span.from <= watch.worked_by(minute) < span.to)
      }
    }
}

pub spec fn Forecast.is_planned(self, side: Side, page: Int, period: Period) -> Bool {
  slot = @slots.first_where(it => it.page == page) else return false
  match side {
    :inking => is_time_of(period, slot.inking, @watches.artist, @now)
    :backgrounds => is_time_of(period, slot.backgrounds, @watches.assistants, slot.inked)
  }
}
