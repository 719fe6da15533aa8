// Plans that were worked by hand, for an artist and assistants who keep different hours. A scene
// begins on Monday 1 March at 18:00, and its chapter is due on Thursday at 18:00.
import test_tabs { BrowserTab, css }
import server/scenarios
import ../share/working_hours { WorkingHours }
import ./helpers/board_screen { bars, expect_finish, shading }
import ./helpers/chapter_work { board_of, estimated_chapter, estimating, textbook_chapter }
import ./helpers/crew { new_crew }
import ./helpers/timetables { daytime, nights, set_timetables, tuesday_to_saturday }
import ./main { play }

with scenarios

// Reads a page's dialog.
fn expect_planned(tab: BrowserTab, page: Int, inking: Str, backgrounds: Str) {
  tab.click("Page {page}")
  expect tab.has_text(css("dialog"), "Planned for {inking}")
  expect tab.has_text(css("dialog"), "Planned for {backgrounds}")
  tab.click("Close")
}

test "assistants who come in on Tuesday aren't waiting on Monday" with test_tabs {
  play(() => {
    crew = new_crew()
    set_timetables(crew, WorkingHours {}, tuesday_to_saturday)
    tab = expect_finish(crew, textbook_chapter(crew), "Fri 5 Mar, 13:00", "Late by 3h of work")
    expect tab.texts(css("#idle dd")) == ["None"]
    expect tab.texts(css("#saving strong")) == ["1h sooner"]
    expect_planned(tab, 2, "Mon 1 Mar, 18:00 to 19:00", "Tue 2 Mar, 10:00 to 16:00")
  })
}

test "a page that's inked at night waits for the morning, unless it has no backgrounds"
    with test_tabs {
  play(() => {
    crew = new_crew()
    set_timetables(crew, nights, daytime)
    id = estimated_chapter(crew, [(7.00, 2.00)])
    tab = expect_finish(crew, id, "Tue 2 Mar, 12:00", "22h of work to spare")
    expect tab.texts(css("#idle dd")) == ["None"]
    expect_planned(tab, 1, "Mon 1 Mar, 18:00 to Tue 2 Mar, 01:00", "Tue 2 Mar, 10:00 to 12:00")

    crew.assistant.send(estimating(id, :backgrounds, 1, 2.00, 0.00))
    _ = expect_finish(crew, id, "Tue 2 Mar, 01:00", "24h of work to spare")
  })
}

test "the board doesn't call its order sooner when the page numbers would be" with test_tabs {
  play(() => {
    crew = new_crew()
    set_timetables(crew, WorkingHours {}, daytime)
    id = estimated_chapter(crew, [(5.00, 4.00), (9.00, 5.00)])
    shown = board_of(crew, id)
    expect shown.pages.map(page => page.number) == [2, 1] and shown.minutes_saved == -60
    tab = expect_finish(crew, id, "Wed 3 Mar, 16:00", "10h of work to spare")
    expect tab.texts(css("#saving")) == ["Quick inking goes first, and quick backgrounds last."]
  })
}

// ## The timeline

test "the timeline has a day on which only the artist works" with test_tabs {
  play(() => {
    crew = new_crew()
    set_timetables(crew, WorkingHours {}, tuesday_to_saturday)
    tab = crew.editor.open_tab("/chapters/{textbook_chapter(crew)}")
    expect tab.texts(css(".date"))
      == ["Mon 1 Mar", "Tue 2 Mar", "Wed 3 Mar", "Thu 4 Mar", "Fri 5 Mar"]
    expect bars(tab, 1, :inking) == ["2 66.66% 8.33%", "4 75% 25%"]
    expect bars(tab, 1, :backgrounds).is_empty() and shading(tab, 1, :backgrounds) == ["0% 100%"]
    expect bars(tab, 2, :backgrounds) == ["2 0% 50%", "4 50% 16.66%"]
    expect shading(tab, 2, :backgrounds) == ["66.66% 33.33%"]
    expect tab.count(css(".lane-inking .time-off")) == 0 and tab.count(css(".lane .kind-idle")) == 0
    expect tab.attribute(css(".day:nth-child(2) .time-off"), "aria-label")
      == "Assistants off: Mon 1 Mar, 10:00 to Mon 1 Mar, 22:00"
    expect tab.texts(css(".legend li:has(.time-off)"))
      == ["Off: outside that side's hours, or a day off"]
    expect tab.texts(css("#timetables dd")) == [
      "10:00 to 22:00 Japan time, every day",
      "10:00 to 18:00 Japan time, Tue, Wed, Thu, Fri, Sat",
    ]
  })
}

test "the timeline runs from the assistants' morning to the artist's night" with test_tabs {
  play(() => {
    crew = new_crew()
    set_timetables(crew, nights, daytime)
    tab = crew.editor.open_tab("/chapters/{estimated_chapter(crew, [(7.00, 2.00)])}")
    expect tab.texts(css(".ruler span")) == ["10:00", "13:00", "16:00", "19:00", "22:00", "01:00"]
    expect bars(tab, 1, :inking) == ["1 50% 43.75%"] and shading(tab, 1, :inking) == ["0% 25%"]
    expect bars(tab, 2, :backgrounds) == ["1 0% 12.5%"]
    expect shading(tab, 2, :backgrounds) == ["50% 50%"]
    expect tab.attribute(css(".day:nth-child(2) .now"), "style")?.contains("50%") == true
    expect tab.attribute(css(".day:nth-child(5) .deadline"), "style")?.contains("50%") == true
  })
}

test "if the two days span over 24 hours, the artist's ends on the next row" with test_tabs {
  play(() => {
    crew = new_crew()
    set_timetables(
      crew,
      WorkingHours { opens: 22, closes: 13, days: [:monday, :tuesday] },
      WorkingHours { ..daytime, days: [:friday] },
    )

    tab = crew.editor.open_tab("/chapters/{estimated_chapter(crew, [(30.00, 3.00)])}")
    expect tab.texts(css(".date")) == ["Mon 1 Mar", "Tue 2 Mar", "Wed 3 Mar", "Fri 5 Mar"]
    expect bars(tab, 2, :inking) == ["1 0% 12.5%", "1 50% 50%"]
    expect shading(tab, 2, :inking) == ["12.5% 37.5%"]
    expect bars(tab, 3, :inking) == ["1 0% 12.5%"] and bars(tab, 4, :backgrounds) == ["1 0% 12.5%"]
  })
}

test "the timeline fits a phone, however long its rows are" with test_tabs {
  set_time_limit(2m)
  play(() => {
    crew = new_crew()
    tab = crew.editor.open_tab("/chapters/{textbook_chapter(crew)}")
    tab.resize(320, 740)
    for length in 1..=24 {
      set_timetables(
        crew,
        WorkingHours { opens: 10, closes: (10 + length) % 24 },
        WorkingHours { ..tuesday_to_saturday, closes: 11 },
      )

      tab.reload()
      expect not tab.overflows_horizontally(css("html, .timeline, .legend, #timetables dd"))
    }
  })
}
