import ../share/hours { Estimate }
import ./desk { CheckIn, Desk, Finished, Started }

type Pick = Int where 0 <= it <= 6

// What may happen in a studio. A pick chooses among the pages that it could happen to.
type Event = estimate(Side, Pick, Estimate) | check_in(Side, Pick) | pass(u8)

const page_count = 7

fn after_check_in(chapter: Chapter, side: Side, pick: Int, at: Moment) -> Chapter {
  var own = chapter.desk(side)
  check_in = CheckIn { by: "someone", at }
  if own.current.take() is some(Started { page, start }) {
    own.done.push(Finished { page, start, finish: check_in })
  } else {
    ready = [1, 2, 3, 4, 5, 6, 7].filter(page => {
      not own.has_started(page) and (side is :inking or chapter.inking.has_finished(page))
    })

    if not ready.is_empty() {
      own.current = Started { page: ready[pick % ready.size], start: check_in }
    }
  }

  chapter.with_desk(side, own)
}

// The schedule's claims are in working minutes. This checks them as people see them, in real time.
fn expect_sound(forecast: Forecast) {
  (chapter, outlook) = (copy forecast.chapter, forecast.outlook())
  expect forecast.order().sorted() == [1, 2, 3, 4, 5, 6, 7]
  expect forecast.order().starts_with(chapter.inking.started_pages())
  expect outlook.is_finished == (chapter.backgrounds.done.size == page_count)
  expect forecast.minutes_saved() >= 0
  for page in 1..=page_count {
    if chapter.backgrounds.has_finished(page) { continue }
    backgrounds = forecast.period(:backgrounds, page)
    expect forecast.now <= backgrounds.from <= backgrounds.to <= outlook.finish
    expect forecast.period(:inking, page).to <= backgrounds.from
    if backgrounds.from == backgrounds.to { continue }
    expect forecast.idle()
      .all(it => it.period.to <= backgrounds.from or backgrounds.to <= it.period.from)
  }
}

test "whatever happens, each page is planned once, and inked before its backgrounds" (
  hours: WorkingHours,
  events: List<Event>,
) {
  var now = Moment.from_ms(1_800_000_000_000)
  var chapter = Chapter { title: "One", page_count, first_deadline: now, deadline: now }
  for event in events {
    match event {
      :estimate(side, pick, estimate) => {
        var own = chapter.desk(side)
        own.estimates[pick + 1] = estimate
        chapter = chapter.with_desk(side, own)
      }
      :check_in(side, pick) => chapter = after_check_in(chapter, side, pick, now)
      :pass(steps) => now += 421s * Int(steps)
    }

    expect_sound(Forecast(chapter, hours, now))
  }
}
