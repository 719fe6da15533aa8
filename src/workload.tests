import ../share/japan_time { in_japan }
import ./desk { CheckIn, Finished, Started }

const harbor_lights = Studio { name: "Harbor Lights" }

fn on_monday(clock: Str) -> Moment { in_japan("2027-03-01T{clock}") }

fn check_in(clock: Str) -> CheckIn { CheckIn { by: "someone", at: on_monday(clock) } }

fn finished(page: Int) -> Finished {
  Finished { page, start: check_in("10:00"), finish: check_in("11:00") }
}

fn chapter_of(page_count: chapter.PageCount, inking: Desk, backgrounds: Desk) -> Chapter {
  due = on_monday("23:00")
  Chapter { title: "One", page_count, first_deadline: due, deadline: due, inking, backgrounds }
}

fn plain(jobs: [Job]) -> List<(Int, Int, Int)> {
  jobs.map(job => (job.page, Int(job.inking), Int(job.backgrounds)))
}

test "a blank is planned at its side's average, or at three hours" {
  var inking = Desk {}
  inking.estimates[1] = 1.00
  inking.estimates[3] = 2.00
  inking.estimates[4] = 50.00
  left = of(chapter_of(3, inking, Desk {}), harbor_lights, on_monday("12:00"))
  expect plain(left.waiting) == [(1, 60, 180), (2, 90, 180), (3, 120, 180)]
}

test "the assistants' own page comes first, and then the rest as they were started" {
  inking = Desk {
    done: [5, 4, 1, 6].map(finished),
    current: Started { page: 2, start: check_in("11:30") },
  }

  backgrounds = Desk { done: [finished(5)], current: Started { page: 6, start: check_in("11:00") } }
  left = of(chapter_of(6, inking, backgrounds), harbor_lights, on_monday("12:00"))
  expect plain(left.started) == [(6, 0, 120), (4, 0, 180), (1, 0, 180), (2, 150, 180)]
  expect plain(left.waiting) == [(3, 180, 180)]
}

test "a page under way counts down in working hours, and never to less than nothing" {
  chapter = chapter_of(1, Desk { current: Started { page: 1, start: check_in("21:00") } }, Desk {})
  left = [-2h, 0s, 1h, 12h, 14h, 15h, 15h + 1m, 900h].map(later => {
    Int(of(chapter, harbor_lights, on_monday("21:00") + later).started[0].inking)
  })

  expect left == [180, 180, 120, 120, 60, 0, 15, 15]
}
