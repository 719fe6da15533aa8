// The board's timeline. A scene's chapter is due on Thursday 4 March at 18:00.
import calls { Edit }
import test_tabs { BoundingBox, BrowserTab, css }
import server/scenarios { move_clock, wait }
import ../share/hours { Estimate, Hours }
import ../share/japan_time { moment_text }
import ../share/working_hours { WorkingHours }
import ./chapters
import ./helpers/board_screen { bars, expect_finish, shading }
import ./helpers/calendar { in_march, march, wait_until }
import ./helpers/chapter_work { estimated_chapter, textbook_chapter, work_on }
import ./helpers/crew { new_crew }
import ./helpers/timetables {
  daytime, marking_day_off, nights, round_the_clock, set_hours, set_timetables, tuesday_to_saturday,
  usual_hours,
}
import ./main { play }

with scenarios

test "the timeline and the list of waits match the plan that was worked by hand" with test_tabs {
  play(() => {
    crew = new_crew()
    tab = crew.editor.open_tab("/chapters/{textbook_chapter(crew)}")
    expect tab.texts(css(".date")) == ["Mon 1 Mar", "Tue 2 Mar", "Wed 3 Mar", "Thu 4 Mar"]
    expect tab.texts(css(".ruler span")) == ["10:00", "12:00", "14:00", "16:00", "18:00", "20:00"]
    expect bars(tab, 1, :inking) == ["2 66.66% 8.33%", "4 75% 25%"]
    expect bars(tab, 1, :backgrounds) == ["idle 66.66% 8.33%", "2 75% 25%"]
    expect bars(tab, 2, :inking) == ["3 0% 75%", "5 75% 25%"]
    expect bars(tab, 2, :backgrounds) == ["2 0% 25%", "4 25% 66.66%", "3 91.66% 8.33%"]
    expect bars(tab, 3, :backgrounds)
      == ["3 0% 50%", "idle 50% 8.33%", "5 58.33% 33.33%", "idle 91.66% 8.33%"]
    expect bars(tab, 4, :inking).is_empty() and bars(tab, 4, :backgrounds) == ["1 0% 16.66%"]
    expect tab.attribute(css(".day:nth-child(2) .now"), "style")?.contains("66.66%") == true
    expect tab.attribute(css(".day:nth-child(5) .deadline"), "style")?.contains("66.66%") == true
    expect tab.count(css(".now")) == 1 and tab.count(css(".late")) == 1

    expect tab.texts(css("#waits div span"))
      == ["Mon 1 Mar, 18:00 to 19:00", "Wed 3 Mar, 16:00 to 17:00", "Wed 3 Mar, 21:00 to 22:00"]
    expect tab.texts(css("#waits small")) == [2, 5, 1].map(page => "Until page {page} is inked")
    expect tab.texts(css("#waits .badge")) == ["1h", "1h", "1h"]
  })
}

test "at night the timeline begins with the next working day, and skips days off" with test_tabs {
  play(() => {
    crew = new_crew()
    id = textbook_chapter(crew)
    set_hours(crew, WorkingHours { days: [:monday, :wednesday, :friday] })
    wait(5h)
    tab = crew.editor.open_tab("/chapters/{id}")
    expect tab.texts(css(".date")) == ["Wed 3 Mar", "Fri 5 Mar", "Mon 8 Mar"]
    expect tab.texts(css("#finish dd")) == ["Mon 8 Mar, 16:00", "Late by 18h of work"]
    expect tab.count(css(".now")) == 0 and tab.count(css(".late")) == 3
    expect tab.attribute(css(".day:nth-child(2) .deadline"), "style")?.contains("100%") == true

    // That row is Wednesday's, and the deadline is on a day off.
    expect tab.texts(css(".deadline")) == ["Deadline Thu 4 Mar, 18:00"]
  })
}

test "whatever the hours, the timeline's deadline reads as the real date and time" with test_tabs {
  play(() => {
    crew = new_crew()
    id = textbook_chapter(crew)
    hours = each(
      WorkingHours {},
      WorkingHours { opens: 13, closes: 3 },
      WorkingHours { opens: 0, closes: 0 },
      WorkingHours { days: [:monday, :tuesday, :friday] },
    )

    set_hours(crew, hours)
    tab = crew.editor.open_tab("/chapters/{id}")
    var due = in_march(4, 18)
    for (day, hour) in [(2, 15), (2, 23), (3, 0), (3, 2), (3, 9), (3, 10), (4, 9), (4, 22)] {
      moved = Edit.of(due, in_march(day, hour))
      due = crew.editor.send(Server.chapters.move_deadline(id, moved))
      tab.reload()

      // A time by itself is read with the date of its row.
      label = tab.texts(css(".deadline"))[0].replace("Deadline ", "")
      row = tab.texts(css(".day:has(.deadline) .date"))[0]
      reading = if label.has(',') { label } else { "{row}, {label}" }
      expect reading == moment_text(due.moment(), 2027)
    }
  })
}

// ## Two timetables, and days off

test "the timeline has a day on which only the artist works" with test_tabs {
  play(() => {
    crew = new_crew()
    set_timetables(crew, WorkingHours {}, tuesday_to_saturday)
    tab = crew.editor.open_tab("/chapters/{textbook_chapter(crew)}")
    expect tab.texts(css(".date"))
      == ["Mon 1 Mar", "Tue 2 Mar", "Wed 3 Mar", "Thu 4 Mar", "Fri 5 Mar"]
    expect bars(tab, 1, :inking) == ["2 66.66% 8.33%", "4 75% 25%"]
    expect bars(tab, 1, :backgrounds).is_empty() and shading(tab, 1, :backgrounds) == ["0% 100%"]
    expect bars(tab, 2, :backgrounds) == ["2 0% 50%", "4 50% 16.66%"]
    expect shading(tab, 2, :backgrounds) == ["66.66% 33.33%"]
    expect tab.count(css(".lane-inking .time-off")) == 0 and tab.count(css(".lane .kind-idle")) == 0
    expect tab.attribute(css(".day:nth-child(2) .time-off"), "aria-label")
      == "Assistants off: Mon 1 Mar, 10:00 to Mon 1 Mar, 22:00"
    expect tab.texts(css(".legend li:has(.time-off)"))
      == ["Off: outside that side's hours, or a day off"]
    expect tab.texts(css("#timetables dd")) == [
      "10:00 to 22:00 Japan time, every day",
      "10:00 to 18:00 Japan time, Tue, Wed, Thu, Fri, Sat",
    ]
  })
}

test "the timeline runs from the assistants' morning to the artist's night" with test_tabs {
  play(() => {
    crew = new_crew()
    set_timetables(crew, nights, daytime)
    tab = crew.editor.open_tab("/chapters/{estimated_chapter(crew, [(7.00, 2.00)])}")
    expect tab.texts(css(".ruler span")) == ["10:00", "13:00", "16:00", "19:00", "22:00", "01:00"]
    expect bars(tab, 1, :inking) == ["1 50% 43.75%"] and shading(tab, 1, :inking) == ["0% 25%"]
    expect bars(tab, 2, :backgrounds) == ["1 0% 12.5%"]
    expect shading(tab, 2, :backgrounds) == ["50% 50%"]
    expect tab.attribute(css(".day:nth-child(2) .now"), "style")?.contains("50%") == true
    expect tab.attribute(css(".day:nth-child(5) .deadline"), "style")?.contains("50%") == true
  })
}

test "if the two days span over 24 hours, the artist's ends on the next row" with test_tabs {
  play(() => {
    crew = new_crew()
    set_timetables(
      crew,
      WorkingHours { opens: 22, closes: 13, days: [:monday, :tuesday] },
      WorkingHours { ..daytime, days: [:friday] },
    )

    tab = crew.editor.open_tab("/chapters/{estimated_chapter(crew, [(30.00, 3.00)])}")
    expect tab.texts(css(".date")) == ["Mon 1 Mar", "Tue 2 Mar", "Wed 3 Mar", "Fri 5 Mar"]
    expect bars(tab, 2, :inking) == ["1 0% 12.5%", "1 50% 50%"]
    expect shading(tab, 2, :inking) == ["12.5% 37.5%"]
    expect bars(tab, 3, :inking) == ["1 0% 12.5%"] and bars(tab, 4, :backgrounds) == ["1 0% 12.5%"]
  })
}

test "the timeline lists the days off up to the finish, and skips one that both take"
    with test_tabs {
  play(() => {
    crew = new_crew()
    id = textbook_chapter(crew)
    for day in [7, 1, 3, 6] { crew.artist.send(marking_day_off(crew, :inking, march(day))) }
    crew.assistant.send(marking_day_off(crew, :backgrounds, march(3)))
    wait_until("2027-03-02T10:00")
    tab = expect_finish(crew, id, "Fri 5 Mar, 16:00", "Late by 10h of work")
    usual = "10:00 to 22:00 Japan time, every day"
    expect tab.texts(css(".date")) == ["Tue 2 Mar", "Thu 4 Mar", "Fri 5 Mar"]
    expect tab.texts(css("#timetables dd"))
      == [usual, "Days off: Wed 3 Mar", usual, "Days off: Wed 3 Mar"]

    crew.assistant.send(marking_day_off(crew, :backgrounds, march(2)))
    tab.reload()
    expect tab.texts(css("#finish dd"))[0] == "Sat 6 Mar, 13:00"
    expect tab.texts(css("#timetables dd"))
      == [usual, "Days off: Wed 3 Mar, Sat 6 Mar", usual, "Days off: Tue 2 Mar, Wed 3 Mar"]
  })
}

// ## Widths and labels, which need a real layout and so run in Chromium

test "the timeline fits a phone, however long its rows are" with test_tabs {
  set_time_limit(2m)
  play(() => {
    crew = new_crew()
    tab = crew.editor.open_tab("/chapters/{textbook_chapter(crew)}")
    tab.resize(320, 740)
    for length in 1..=24 {
      set_timetables(
        crew,
        WorkingHours { opens: 10, closes: (10 + length) % 24 },
        WorkingHours { ..tuesday_to_saturday, closes: 11 },
      )

      tab.reload()
      expect not tab.overflows_horizontally(css("html, .timeline, .legend, #timetables dd"))
    }
  })
}

test "ten minutes on page 18 don't read as page 1" with test_tabs {
  play(() => {
    crew = new_crew()
    var hours = List.filled(19, (Estimate(3.00), Estimate(3.00)))
    hours[17].0 = 0.17
    tab = crew.editor.open_tab("/chapters/{estimated_chapter(crew, hours)}")

    // In a shorter window, hovering would scroll to the bar, and a scroll hides the tooltip.
    tab.resize(each(1280, 360), 3_000)
    lane = ".day:nth-child(2) .lane-inking"
    first = css("{lane} .bar:nth-child(1)")
    expect not tab.overflows_horizontally(first)
    expect tab.texts(css("{lane} .bar"))[..2] == ["", "1"]
    tab.hover(first)
    expect test_tabs.becomes_true(
      2s,
      () => tab.count(test_tabs.role(:tooltip), showing: "Inking, page 18:") == 1,
    )
  })
}

// No label is cut off by its own bar or covered by another. Returns each label and its bar's width.
fn whole_labels(tab: BrowserTab) -> List<(Text, F64)> {
  work = css(".bar:not(.kind-idle)")
  expect not tab.overflows_horizontally(work)
  (labels, boxes) = (tab.texts(work), tab.bounding_boxes(work))
  expect labels.size == boxes.size
  for i, box in boxes {
    // A later bar is painted over an earlier one. Neighbors may share their borders.
    inside = BoundingBox { ..box, x: box.x + 1.0, width: box.width - 2.0 }
    expect labels[i].is_empty() or not boxes[i + 1..].any(later => later.overlaps(inside))
  }

  List.filled_by(labels.size, i => (copy labels[i], boxes[i].width))
}

test "a bar of any width shows all of its page's number, or none if there's no room"
    with test_tabs {
  set_time_limit(2m)
  play(() => {
    crew = new_crew()
    set_hours(crew, each(usual_hours, round_the_clock))

    // Pages with one, two and three digits each get lengths from a minute to over an hour.
    hours = List.filled_by(
      120,
      i => (Estimate(Hours.units(2 + i * 17 % 130)), Estimate(Hours.units(2 + i * 29 % 130))),
    )

    tab = crew.editor.open_tab("/chapters/{estimated_chapter(crew, hours)}")
    for width in [320, 360, 390, 600, 768, 960, 1280] {
      tab.resize(width, 800)

      // Three digits need less room than this.
      expect whole_labels(tab).all(((label, room)) => room < 30.0 or not label.is_empty())
    }
  })
}

test "no bar covers part of another's number after the clock is set back" with test_tabs {
  play(() => {
    crew = new_crew()
    id = estimated_chapter(crew, List.filled(19, (Estimate(3.00), Estimate(3.00))))
    work_on(crew.artist, id, :inking, 18, 1h)
    move_clock(-30m)
    work_on(crew.artist, id, :inking, 2, 1h)
    expect whole_labels(crew.editor.open_tab("/chapters/{id}")).any(((label, _)) => label == "2")
  })
}
