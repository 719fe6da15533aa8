// Plans that were worked by hand, for an artist and assistants who keep different hours. A scene
// begins on Monday 1 March at 18:00, and its chapter is due on Thursday at 18:00.
import test_tabs { BrowserTab, css }
import server/scenarios
import ../share/working_hours { WorkingHours }
import ./helpers/board_screen { expect_finish }
import ./helpers/chapter_work { board_of, estimated_chapter, estimating, textbook_chapter }
import ./helpers/crew { new_crew }
import ./helpers/timetables { daytime, nights, set_timetables, tuesday_to_saturday }
import ./main { play }

with scenarios

// Reads a page's dialog.
fn expect_planned(tab: BrowserTab, page: Int, inking: Str, backgrounds: Str) {
  tab.click("Page {page}")
  expect tab.has_text(css("dialog"), "Planned for {inking}")
  expect tab.has_text(css("dialog"), "Planned for {backgrounds}")
  tab.click("Close")
}

test "assistants who come in on Tuesday aren't waiting on Monday" with test_tabs {
  play(() => {
    crew = new_crew()
    set_timetables(crew, WorkingHours {}, tuesday_to_saturday)
    tab = expect_finish(crew, textbook_chapter(crew), "Fri 5 Mar, 13:00", "Late by 3h of work")
    expect tab.texts(css("#idle dd")) == ["None"]
    expect tab.texts(css("#saving strong")) == ["1h sooner"]
    expect_planned(tab, 2, "Mon 1 Mar, 18:00 to 19:00", "Tue 2 Mar, 10:00 to 16:00")
  })
}

test "a page that's inked at night waits for the morning, unless it has no backgrounds"
    with test_tabs {
  play(() => {
    crew = new_crew()
    set_timetables(crew, nights, daytime)
    id = estimated_chapter(crew, [(7.00, 2.00)])
    tab = expect_finish(crew, id, "Tue 2 Mar, 12:00", "22h of work to spare")
    expect tab.texts(css("#idle dd")) == ["None"]
    expect_planned(tab, 1, "Mon 1 Mar, 18:00 to Tue 2 Mar, 01:00", "Tue 2 Mar, 10:00 to 12:00")

    crew.assistant.send(estimating(id, :backgrounds, 1, 2.00, 0.00))
    _ = expect_finish(crew, id, "Tue 2 Mar, 01:00", "24h of work to spare")
  })
}

test "the board doesn't call its order sooner when the page numbers would be" with test_tabs {
  play(() => {
    crew = new_crew()
    set_timetables(crew, WorkingHours {}, daytime)
    id = estimated_chapter(crew, [(5.00, 4.00), (9.00, 5.00)])
    shown = board_of(crew, id)
    expect shown.pages.map(page => page.number) == [2, 1] and shown.minutes_saved == -60
    tab = expect_finish(crew, id, "Wed 3 Mar, 16:00", "10h of work to spare")
    expect tab.texts(css("#saving")) == ["Quick inking goes first, and quick backgrounds last."]
  })
}
