import random
import test_server { NetworkMode }
import test_tabs { css }
import server/scenarios { wait }
import ./chapters
import ./check_ins
import ./helpers/calendar { in_march }
import ./helpers/chapter_work {
  estimated_chapter, estimating, open_chapter, textbook_chapter, work_on,
}
import ./helpers/crew { hired, new_crew, refusal }
import ./helpers/sheet { cell, Column, column, enter }
import ./main { play }

with scenarios

test "each side changes only its own estimates, and the editor none" {
  play(() => {
    crew = new_crew()
    id = open_chapter(crew, 2)
    for (side, owner, other) in [
      (Side.inking, copy crew.artist, copy crew.assistant),
      (Side.backgrounds, copy crew.assistant, copy crew.artist),
    ] {
      for call in [estimating(id, side, 1, none, 2.50), Server.pages.fill_blanks(id, side, 4.00)] {
        expect crew.editor.send(call) fails e and e.kind is :forbidden
        expect other.send(call) fails e and e.kind is :forbidden
        owner.send(call)
      }

      // Filling the blanks has left page 1 alone.
      expect refusal(owner, estimating(id, side, 1, 2.50, none)) == ""
      expect refusal(owner, estimating(id, side, 2, 4.00, 1.00)) == ""
    }
  })
}

test "one assistant's estimate doesn't overwrite another's unseen" {
  play(() => {
    crew = new_crew()
    (id, yui) = (open_chapter(crew, 2), hired(crew.artist, crew.studio, "yui", :assistant))
    yui.send(estimating(id, :backgrounds, 2, none, 6.00))
    both = Server.pages.estimate(id, :backgrounds, [
      EstimateChange { page: 1, was: none, now: 1.00 },
      EstimateChange { page: 2, was: none, now: 1.00 },
    ])

    expect refusal(crew.assistant, both)
      == "The estimate for page 2 was changed meanwhile, so yours wasn't saved."
    expect refusal(yui, estimating(id, :backgrounds, 1, none, 3.00)) == ""
  })
}

test "an estimate can change until its work is finished" {
  play(() => {
    crew = new_crew()
    (id, aoi) = (open_chapter(crew, 2), copy crew.artist)
    work_on(aoi, id, :inking, 1)
    aoi.send(Server.check_ins.start(id, :inking, 2))
    expect [1, 2, 3].map(page => refusal(aoi, estimating(id, :inking, page, none, 1.00)))
      == ["Page 1 is finished, so its estimate stays as it was.", "", "This chapter has no page 3."]
    expect refusal(crew.assistant, estimating(id, :backgrounds, 1, none, 1.00)) == ""
  })
}

test "only the artist writes a page's note" {
  play(() => {
    crew = new_crew()
    noting =
      Server.pages.describe(open_chapter(crew, 2), [NoteChange { page: 1, was: "", now: "Rain" }])
    expect crew.editor.send(noting) fails e and e.kind is :forbidden
    expect crew.assistant.send(noting) fails e and e.kind is :forbidden
    expect refusal(crew.artist, noting) == ""
    expect refusal(crew.artist, noting).contains("changed meanwhile")
  })
}

// ## Through the page

test "the plan is a guess until both sides have estimated" with test_tabs {
  play(() => {
    crew = new_crew()
    path = "/chapters/{open_chapter(crew, 3)}?tab=estimates"
    aoi = crew.artist.open_tab(path)
    expect aoi.has_text(css(".alert"), "for the inking of 3 pages or the backgrounds of 3 pages.")
    enter(aoi, 3, :inking, "1.5")
    enter(aoi, 3, :note, "Harbor at dawn")
    expect column(aoi, :inking) == ["1h 30m?", "1h 30m?", "1.5"]
    aoi.type("Hours for each blank page", "4")
    aoi.click("Fill 2 blanks")
    expect column(aoi, :inking) == ["4", "4", "1.5"]

    ken = crew.assistant.open_tab(path)
    expect ken.has_text(css(".alert"), "There's no estimate yet for the backgrounds of 3 pages.")
    for row, hours in ["1", "2", "6"] { enter(ken, row + 1, :backgrounds, hours) }
    expect ken.count(css(".alert")) == 0
    expect column(ken, :note) == ["", "", "Harbor at dawn"]
      and column(ken, :order) == ["3", "2", "1"]
    expect column(ken, :finish) == ["Tue 2 Mar, 16:30", "Tue 2 Mar, 15:30", "Tue 2 Mar, 13:30"]
  })
}

test "a slip that's corrected before it has been saved doesn't stay" with test_tabs {
  play(() => {
    crew = new_crew()
    tab = crew.assistant.open_tab("/chapters/{textbook_chapter(crew)}?tab=estimates")
    tab.set_network(:late_request(3s))

    // The cell had 2 to begin with.
    corrected = each("4", "2")
    enter(tab, 1, :backgrounds, "40")
    enter(tab, 1, :backgrounds, corrected)
    wait(10s)
    expect column(tab, :backgrounds)[0] == corrected
  })
}

test "on any line, the sheet shows each entry at once, and saves each cell's last" with test_tabs {
  set_time_limit(3m)
  play(() => {
    crew = new_crew()
    id = estimated_chapter(crew, [(1.00, 1.00), (1.00, 1.00)])
    tab = crew.artist.open_tab("/chapters/{id}?tab=estimates")
    seed = each(0..4)
    var rng = random.new(seed), hours: List<Text> = ["1", "1"], notes: List<Text> = ["", ""]
    for step in 0..12 {
      if step % 4 == 0 { tab.set_network(slow_lines[seed], optional: true) }

      (row, pick) = (rng.below(2), rng.below(3))
      if rng.below(2) == 0 {
        hours[row] = ["1", "2.5", "40"][pick]
        enter(tab, row + 1, :inking, hours[row])
      } else {
        notes[row] = ["", "Rain", "Fog"][pick]
        enter(tab, row + 1, :note, notes[row])
      }

      expect column(tab, :inking) == hours and column(tab, :note) == notes
      wait(1s * rng.below(2))
    }

    wait(30s)
    expect not tab.has_text(css("body"), "wasn't saved")
    tab.reload()
    expect column(tab, :inking) == hours and column(tab, :note) == notes
  })
}

const slow_lines: List<NetworkMode> = [
  :late_request(3s),
  :late_reply(3s),
  :lost_request(1),
  :lost_reply(1),
]

test "a refused estimate gives way to the saved one, and its pasted note is kept" with test_tabs {
  play(() => {
    crew = new_crew()
    id = textbook_chapter(crew)
    tab = crew.artist.open_tab("/chapters/{id}?tab=estimates")
    tab.set_network(:late_request(3s))
    tab.click(css(cell(1, :inking)))
    tab.paste(css("[role=grid]"), "1\t\tRain")
    crew.artist.send(estimating(id, :inking, 1, 5.00, 7.00))
    wait(10s)
    expect tab.is_visible("The estimate for page 1 was changed meanwhile, so yours wasn't saved.")
    expect column(tab, :inking)[0] == "7" and column(tab, :note)[0] == "Rain"
  })
}

test "the sheet lets each person into only their own cells" with test_tabs {
  play(() => {
    crew = new_crew()
    id = textbook_chapter(crew)
    work_on(crew.artist, id, :inking, 1)
    own_cells: List<(scenarios.TestClient, List<(Int, Column)>)> = [
      (copy crew.artist, [(1, :note), (2, :inking), (2, :note)]),
      (copy crew.assistant, [(1, :backgrounds), (2, :backgrounds)]),
      (copy crew.editor, []),
    ]

    for (person, expected) in own_cells {
      tab = person.open_tab("/chapters/{id}?tab=estimates")
      for row in 1..=2 {
        for which in [Column.inking, :backgrounds, :note] {
          tab.double_click(css(cell(row, which)))
          expect (tab.count(css("tbody input")) == 1) == expected.has((row, which))
          tab.press("escape")
        }
      }
    }
  })
}

test "a board warns that the studio has another chapter open" with test_tabs {
  play(() => {
    crew = new_crew()
    (id, extra) = (textbook_chapter(crew), open_chapter(crew, 1))
    tab = crew.editor.open_tab("/chapters/{id}")
    expect tab.texts(css(".alert"))
      == ["This plan leaves no time for the studio's 1 other open chapter."]
    work_on(crew.artist, extra, :inking, 1)
    work_on(crew.assistant, extra, :backgrounds, 1)
    tab.reload()
    expect tab.count(css(".alert")) == 0
  })
}

test "an assistant is asked before overwriting what another saved meanwhile" with test_tabs {
  play(() => {
    crew = new_crew()
    id = textbook_chapter(crew)
    revising = Server.pages.revise(
      id,
      :backgrounds,
      3,
      Edit.of(PageEstimate { hours: 7.00 }, PageEstimate { hours: 9.00 }),
    )
    expect crew.editor.send(revising) fails e and e.kind is :forbidden
    expect crew.artist.send(revising) fails e and e.kind is :forbidden

    yui = hired(crew.artist, crew.studio, "Yui", :assistant).open_tab("/chapters/{id}")
    yui.click("Page 3")
    yui.type("Your estimate, in hours", "5")
    _ = crew.assistant.send(revising)
    yui.click("Save")
    expect yui.has_text(css("dialog"), "while you were editing")
    expect yui.texts(css("dialog li > span")) == ["9h", "9h"]
    yui.click("Keep mine")
    yui.click("Save")
    expect yui.texts(css("dialog li > span")) == ["9h", "5h"]
  })
}

test "the sheet marks the pages that will miss the deadline" with test_tabs {
  play(() => {
    crew = new_crew()
    id = textbook_chapter(crew)
    earlier = Edit.of(in_march(4, 18), in_march(3, 16))
    _ = crew.editor.send(Server.chapters.move_deadline(id, earlier))
    tab = crew.editor.open_tab("/chapters/{id}?tab=estimates")
    expect column(tab, :finish)[2] == "Wed 3 Mar, 16:00"
    expect tab.texts(css("tbody .danger")) == ["Thu 4 Mar, 12:00", "Wed 3 Mar, 21:00"]
  })
}
