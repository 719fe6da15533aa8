import ../share/working_hours { WorkingHours }
import ../share/working_time { WorkingTime }
import ./johnson { Minutes }
import ./stopwatch { Stopwatch }

type Short = Int where 0 <= it <= 5

fn jobs_of(minutes: [(Minutes, Minutes)]) -> List<Job> {
  var jobs = List<Job>()
  for i, (inking, backgrounds) in minutes { jobs.push(Job { page: i + 1, inking, backgrounds }) }
  jobs
}

// It's 09:00 in Japan, and the artist works from 10:00 to 22:00.
fn with_assistants_on(hours: WorkingHours) -> Stopwatches {
  Stopwatches {
    artist: Stopwatch(WorkingTime {}, Moment.epoch()),
    assistants: Stopwatch(WorkingTime { hours }, Moment.epoch()),
  }
}

fn alike() -> Stopwatches { with_assistants_on(WorkingHours {}) }

fn ends(spans: [Span]) -> List<(Int, Int)> { spans.map(span => (span.from, span.to)) }

test "backgrounds wait for the page's inking, and for the page before" {
  slots = lay_out(jobs_of([(1, 6), (3, 2), (9, 4)]), alike())
  expect ends(slots.map(slot => slot.inking)) == [(0, 1), (1, 4), (4, 13)]
  expect ends(slots.map(slot => slot.backgrounds)) == [(1, 7), (7, 9), (13, 17)]
  expect ends(idle_stretches(slots)) == [(0, 1), (9, 13)]
  expect end_of(slots) == 17
}

test "the assistants count the wait for a page in their own minutes" {
  slots = lay_out(jobs_of([(60, 30), (120, 30)]), with_assistants_on(WorkingHours { opens: 12 }))
  expect slots.map(slot => slot.inked - Moment.epoch()) == [2h, 4h]
  expect ends(slots.map(slot => slot.backgrounds)) == [(0, 30), (60, 90)]
}

test "with no pages there's no waiting" {
  expect end_of(lay_out([], alike())) == 0 and idle_stretches([]).is_empty()
}

test "the idle stretches are just the minutes without backgrounds" (minutes: List<(Short, Short)>) {
  slots = lay_out(jobs_of(minutes.map(((a, b)) => (Minutes(a), Minutes(b)))), alike())
  stretches = idle_stretches(slots)
  for minute in -1..=end_of(slots) {
    has_work = slots.any(slot => slot.backgrounds.from <= minute < slot.backgrounds.to)
    is_idle = 0 <= minute < end_of(slots) and not has_work
    expect stretches.count(it => it.from <= minute < it.to) == (if is_idle { 1 } else { 0 })
  }

  // One wait is never reported as two.
  expect stretches.all(it => it.from < it.to and not stretches.any(next => next.from == it.to))
}

test "a started page keeps its place, though the rule would put it last" {
  jobs = jobs_of([(9, 1), (5, 2), (1, 6)])
  expect plan(jobs[..1], jobs[1..], alike()).map(slot => slot.page) == [1, 3, 2]
}
