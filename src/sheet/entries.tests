// What the Estimates sheet shows, and what becomes of an entry in it.
import calls { Edit }
import random
import test_server { NetworkMode }
import test_tabs { css }
import server/scenarios { TestClient, wait }
import ../chapters
import ../helpers/calendar { in_march }
import ../helpers/chapter_work {
  estimated_chapter, estimating, marking_page, open_chapter, textbook_chapter, work_on,
}
import ../helpers/crew { new_crew }
import ../helpers/sheet { cell, Column, column, enter }
import ../main { play }
import ../pages

with scenarios

test "the plan is a guess until both sides have estimated" with test_tabs {
  play(() => {
    crew = new_crew()
    path = "/chapters/{open_chapter(crew, 3)}?tab=estimates"
    aoi = crew.artist.open_tab(path)
    expect aoi.has_text(css(".alert"), "for the inking of 3 pages or the backgrounds of 3 pages.")
    enter(aoi, 3, :inking, "1.5")
    enter(aoi, 3, :note, "Harbor at dawn")
    expect column(aoi, :inking) == ["1h 30m?", "1h 30m?", "1.5"]
    aoi.type("Hours for each blank page", "4")
    aoi.click("Fill 2 blanks")
    expect column(aoi, :inking) == ["4", "4", "1.5"]

    ken = crew.assistant.open_tab(path)
    expect ken.has_text(css(".alert"), "There's no estimate yet for the backgrounds of 3 pages.")
    for row, hours in ["1", "2", "6"] { enter(ken, row + 1, :backgrounds, hours) }
    expect ken.count(css(".alert")) == 0
    expect column(ken, :note) == ["", "", "Harbor at dawn"]
      and column(ken, :order) == ["3", "2", "1"]
    expect column(ken, :finish) == ["Tue 2 Mar, 16:30", "Tue 2 Mar, 15:30", "Tue 2 Mar, 13:30"]
  })
}

test "the sheet marks the pages that will miss the deadline" with test_tabs {
  play(() => {
    crew = new_crew()
    id = textbook_chapter(crew)
    earlier = Edit.of(in_march(4, 18), in_march(3, 16))
    _ = crew.editor.send(Server.chapters.move_deadline(id, earlier))
    tab = crew.editor.open_tab("/chapters/{id}?tab=estimates")
    expect column(tab, :finish)[2] == "Wed 3 Mar, 16:00"
    expect tab.texts(css("tbody .danger")) == ["Thu 4 Mar, 12:00", "Wed 3 Mar, 21:00"]
  })
}

test "the sheet lets each person into only their own cells" with test_tabs {
  play(() => {
    crew = new_crew()
    id = textbook_chapter(crew)
    work_on(crew.artist, id, :inking, 1)
    own_cells: List<(TestClient, List<(Int, Column)>)> = [
      (copy crew.artist, [(1, :note), (2, :inking), (2, :note)]),
      (copy crew.assistant, [(1, :backgrounds), (2, :backgrounds)]),
      (copy crew.editor, []),
    ]

    for (person, expected) in own_cells {
      tab = person.open_tab("/chapters/{id}?tab=estimates")
      for row in 1..=2 {
        for which in [Column.inking, :backgrounds, :note] {
          tab.double_click(css(cell(row, which)))
          expect (tab.count(css("tbody input")) == 1) == expected.has((row, which))
          tab.press("escape")
        }
      }
    }
  })
}

test "a slip that's corrected before it has been saved doesn't stay" with test_tabs {
  play(() => {
    crew = new_crew()
    tab = crew.assistant.open_tab("/chapters/{textbook_chapter(crew)}?tab=estimates")
    tab.set_network(:late_request(3s))

    // The cell had 2 to begin with.
    corrected = each("4", "2")
    enter(tab, 1, :backgrounds, "40")
    enter(tab, 1, :backgrounds, corrected)
    wait(10s)
    expect column(tab, :backgrounds)[0] == corrected
  })
}

test "on any line, the sheet shows each entry at once, and saves each cell's last" with test_tabs {
  set_time_limit(3m)
  play(() => {
    crew = new_crew()
    id = estimated_chapter(crew, [(1.00, 1.00), (1.00, 1.00)])
    tab = crew.artist.open_tab("/chapters/{id}?tab=estimates")
    seed = each(0..4)
    var rng = random.new(seed), hours: List<Text> = ["1", "1"], notes: List<Text> = ["", ""]
    for step in 0..12 {
      if step % 4 == 0 { tab.set_network(slow_lines[seed], optional: true) }

      (row, pick) = (rng.below(2), rng.below(3))
      if rng.below(2) == 0 {
        hours[row] = ["1", "2.5", "40"][pick]
        enter(tab, row + 1, :inking, hours[row])
      } else {
        notes[row] = ["", "Rain", "Fog"][pick]
        enter(tab, row + 1, :note, notes[row])
      }

      expect column(tab, :inking) == hours and column(tab, :note) == notes
      wait(1s * rng.below(2))
    }

    wait(30s)
    expect not tab.has_text(css("body"), "wasn't saved")
    tab.reload()
    expect column(tab, :inking) == hours and column(tab, :note) == notes
  })
}

const slow_lines: List<NetworkMode> = [
  :late_request(3s),
  :late_reply(3s),
  :lost_request(1),
  :lost_reply(1),
]

test "a refused estimate gives way to the saved one, and its pasted note is kept" with test_tabs {
  play(() => {
    crew = new_crew()
    id = textbook_chapter(crew)
    tab = crew.artist.open_tab("/chapters/{id}?tab=estimates")
    tab.set_network(:late_request(3s))
    tab.click(css(cell(1, :inking)))
    tab.paste(css("[role=grid]"), "1\t\tRain")
    crew.artist.send(estimating(id, :inking, 1, 5.00, 7.00))
    wait(10s)
    expect tab.is_visible("The estimate for page 1 was changed meanwhile, so yours wasn't saved.")
    expect column(tab, :inking)[0] == "7" and column(tab, :note)[0] == "Rain"
  })
}

test "a column that's pasted over a marked page is saved for the others" with test_tabs {
  play(() => {
    crew = new_crew()
    id = open_chapter(crew, 3)
    crew.artist.send(marking_page(id, 2))
    tab = crew.assistant.open_tab("/chapters/{id}?tab=estimates")
    tab.click(css(cell(1, :backgrounds)))
    tab.paste(css("[role=grid]"), "4\n5\n6")
    wait(3s)
    tab.reload()
    expect column(tab, :backgrounds) == ["4", "No backgrounds", "6"]
  })
}

test "a paste with one bad estimate changes nothing" with test_tabs {
  play(() => {
    crew = new_crew()
    tab = crew.assistant.open_tab("/chapters/{textbook_chapter(crew)}?tab=estimates")
    tab.click(css(cell(1, :backgrounds)))
    tab.paste(css("[role=grid]"), "4\n100\n6")
    expect tab.has_text(css("main"), "Nothing was changed")
    expect tab.has_text(css("main"), "Enter from 0 to 99 hours.")
    wait(3s)
    tab.reload()
    expect column(tab, :backgrounds) == ["2", "6", "7", "8", "4"]
  })
}
