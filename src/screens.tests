// Tests that go through every screen. Those of dates are in dates.tests.
import test_tabs { css }
import server/scenarios
import ./chapter { Title }
import ./helpers/chapter_work { estimated_chapter, textbook_chapter, work_on }
import ./helpers/crew { new_crew }
import ./main { play }
import ./pages { NoteChange }

with scenarios

test "every screen fits a phone, even with long names" with test_tabs {
  play(() => {
    crew = new_crew()
    id = estimated_chapter(
      crew,
      [(12.25, 10.75), (1.00, 6.00)],
      Title.of("W".repeat(80)) else never,
    )
    crew.artist.send(Server.pages.describe(id, [
      NoteChange { page: 2, was: "", now: "W".repeat(120) },
    ]))
    tab = crew.artist.open_tab("/")
    tab.resize(360, 740)
    for path in ["/", "/studios/{crew.studio}", "/chapters/{id}", "/chapters/{id}?tab=estimates"] {
      tab.visit(path)
      expect not tab.overflows_horizontally(css("html"))
    }
  })
}

test "pressing things at random breaks no screen" with test_tabs {
  set_time_limit(2m)
  play(() => {
    crew = new_crew()
    id = textbook_chapter(crew)
    work_on(crew.artist, id, :inking, 2)
    person = [crew.artist, crew.assistant, crew.editor][each(0..3)]
    person.open_tab("/chapters/{id}").run_random_steps(60)
  })
}
