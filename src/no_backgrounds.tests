// Pages that the artist has marked as having no backgrounds. A scene begins on Monday 1 March at
// 18:00, and its chapter is due on Thursday at 18:00.
import calls { Edit }
import tasks
import test_tabs { BrowserTab, css }
import server/scenarios { kill, wait }
import ./chapters { Details }
import ./check_ins
import ./helpers/accounts { joined }
import ./helpers/board_screen { expect_finish, headlines, still_to_ink }
import ./helpers/chapter_work {
  board_of, estimated_chapter, estimating, marking_page, open_chapter, textbook_chapter,
  unmarking_page, work_on,
}
import ./helpers/crew { Crew, new_crew, refusal }
import ./helpers/sheet { cell, column }
import ./helpers/timetables { daytime, nights, set_timetables, usual_hours }
import ./main { play }
import ./pages { PageEstimate }

with scenarios

const page_one_is_marked = "The artist has marked page 1 as having no backgrounds."
const page_one_is_started = "The assistants have already started on page 1's backgrounds."

test "only the artist marks a page, and nobody estimates or starts its backgrounds" {
  play(() => {
    crew = new_crew()
    (id, mal) = (open_chapter(crew, 3), joined("mal"))
    crew.artist.send(marking_page(id, 1))
    work_on(crew.artist, id, :inking, 1)
    before = board_of(crew, id)
    for call in [marking_page(id, 2), unmarking_page(id, 1)] {
      expect crew.assistant.send(call) fails e and e.kind is :forbidden
      expect crew.editor.send(call) fails e and e.kind is :forbidden
      expect mal.send(call) fails e and e.kind is :not_found
    }

    for page in [0, 4] {
      expect refusal(crew.artist, marking_page(id, page)) == "This chapter has no page {page}."
    }

    for call in [
      estimating(id, :backgrounds, 1, none, 2.00),
      estimating(id, :backgrounds, 1, 0.00, none),
      Server.check_ins.start(id, :backgrounds, 1),
    ] {
      expect refusal(crew.assistant, call) == page_one_is_marked
    }

    revised = Edit.of(PageEstimate { hours: 0.00 }, PageEstimate { hours: 2.00 })
    expect crew.assistant.send(Server.pages.revise(id, :backgrounds, 1, revised)) fails e
      and e.message == page_one_is_marked
    expect board_of(crew, id) == before
  })
}

test "a page whose backgrounds are in hand or finished can't be marked" {
  play(() => {
    crew = new_crew()
    id = open_chapter(crew, 1)
    work_on(crew.artist, id, :inking, 1)
    for check_in in [
      Server.check_ins.start(id, :backgrounds, 1),
      Server.check_ins.finish(id, :backgrounds, 1),
    ] {
      crew.assistant.send(check_in)
      expect refusal(crew.artist, marking_page(id, 1)) == page_one_is_started
      expect refusal(crew.artist, unmarking_page(id, 1)) == ""
    }
  })
}

test "if the artist marks a page just as the assistants start it, only one succeeds" {
  play(() => {
    crew = new_crew()
    id = estimated_chapter(crew, [(1.00, 1.00)])
    work_on(crew.artist, id, :inking, 1)
    racers = [
      (copy crew.artist, marking_page(id, 1)),
      (copy crew.assistant, Server.check_ins.start(id, :backgrounds, 1)),
    ]

    simulate(only: [], () => {
      refusals = tasks.map_index(2, i => refusal(racers[i].0, racers[i].1))
      expect refusals == ["", page_one_is_marked] or refusals == [page_one_is_started, ""]
    })
  })
}

// ## Through the page

const mark_box = "dialog input[type=checkbox]"

// Ticks or clears the box in a page's dialog.
fn press_mark(tab: BrowserTab, page: Int) {
  tab.click("Page {page}")
  tab.click(css(mark_box))
  tab.click("Close")
  wait(3s)
}

// Worked by hand, in working hours from Monday at 18:00:
//
//     page          2      4      5       1       3
//     inking       0-1    1-4    4-14   14-19   19-28
//     backgrounds  1-7    7-15  15-19   19-21
test "a marked page goes last, isn't a guess, and isn't on the assistants' card" with test_tabs {
  play(() => {
    crew = new_crew()
    id = textbook_chapter(crew)
    crew.assistant.send(estimating(id, :backgrounds, 3, 7.00, none))
    (aoi, ken) = (crew.artist.open_tab("/chapters/{id}"), crew.assistant.open_tab("/chapters/{id}"))
    expect still_to_ink(ken) == ["2", "4", "3", "5", "1"]
    expect ken.texts(css("#finish dd"))[0] == "Thu 4 Mar, 12:00"
    expect ken.has_text(css(".alert"), "partly a guess")

    press_mark(aoi, 3)
    expect still_to_ink(ken) == ["2", "4", "5", "1", "3"] and ken.count(css(".alert")) == 0
    expect headlines(ken)[1] == "Waiting for page 2"
    expect ken.texts(css(".coming-up")) == ["Then 4, 5, 1, 3", "Then 4, 5, 1"]
    expect ken.texts(css("#waits div span"))
      == ["Mon 1 Mar, 18:00 to 19:00", "Wed 3 Mar, 15:00 to 22:00"]
    emi = expect_finish(crew, id, "Wed 3 Mar, 22:00", "8h of work to spare")
    emi.visit("/")
    expect emi.texts(css(".finish-label")) == ["Projected finish"]
  })
}

// Page 2 is marked, and is the last to be finished, at 21:30 on Monday. Returns the chapter's id.
fn finished_by_the_artist(crew: Crew) -> Text {
  id = estimated_chapter(crew, [(1.00, 2.00), (2.00, 0.00)])
  crew.assistant.send(estimating(id, :backgrounds, 2, 0.00, none))
  crew.artist.send(marking_page(id, 2))
  work_on(crew.artist, id, :inking, 1, 1h)
  crew.artist.send(Server.check_ins.start(id, :inking, 2))
  work_on(crew.assistant, id, :backgrounds, 1, 2h)
  wait(30m)
  crew.artist.send(Server.check_ins.finish(id, :inking, 2))
  id
}

test "a chapter is finished when its last page is inked, and stays so" with test_tabs {
  play(() => {
    crew = new_crew()
    (id, other) = (finished_by_the_artist(crew), open_chapter(crew, 1, "Next"))
    if each(false, true) {
      wait(24h * 3 + 15h)
      kill()
      scenarios.start([])
    }

    tab = crew.editor.open_tab("/")
    tab.click("1 finished chapter")
    expect tab.texts(css("details :is(.page-pips + small, .finish-label, .finish-label ~ *)"))
      == ["2 of 2 finished, 2 inked", "Finished", "Mon 1 Mar, 21:30", "32h 30m of work to spare"]
    tab.visit("/chapters/{id}")
    expect tab.texts(css("#finish > *"))
      == ["Finished", "Mon 1 Mar, 21:30", "32h 30m of work to spare"]
    expect tab.texts(css("#progress dd")) == ["2 of 2", "2 inked"]
    expect tab.texts(css("#started-pages small")) == ["Finished", "Finished", "No backgrounds"]
    expect headlines(tab) == ["Every page is inked", "Every page is finished"]
    expect tab.texts(css("#activity span"))[..2]
      == ["Aoi finished inking page 2", "Ken finished page 1's backgrounds"]
    expect board_of(crew, other).other_open_chapters == 0
  })
}

test "undoing a marked page's finish reopens it, and keeps its mark" with test_tabs {
  play(() => {
    crew = new_crew()
    id = finished_by_the_artist(crew)
    wait(10m)
    tab = crew.artist.open_tab("/chapters/{id}")
    tab.click("Undo finish of page 2")
    expect tab.texts(css("#progress dd"))[0] == "1 of 2"
    expect headlines(tab) == ["Inking page 2", "No backgrounds left to draw"]
    expect tab.texts(css("#started-pages small")) == ["Finished", "Inking", "No backgrounds"]
    expect tab.texts(css("#finish > *"))[..2] == ["Projected finish", "Mon 1 Mar, 21:55"]
  })
}

test "a page that's marked days later was finished when it was inked" with test_tabs {
  play(() => {
    crew = new_crew()
    id = estimated_chapter(crew, [(2.00, 0.00)])
    work_on(crew.artist, id, :inking, 1, 2h)
    wait(24h * 3 + 16h)
    tab = crew.artist.open_tab("/chapters/{id}")
    late: List<Text> = ["Projected finish", "Fri 5 Mar, 12:00", "Late by 6h of work"]
    expect tab.texts(css("#finish > *")) == late
    press_mark(tab, 1)
    expect tab.texts(css("#finish > *")) == ["Finished", "Mon 1 Mar, 20:00", "34h of work to spare"]
    expect tab.texts(css("#activity span"))
      == ["Aoi finished inking page 1", "Aoi started inking page 1"]
    press_mark(tab, 1)
    expect tab.texts(css("#finish > *")) == late
  })
}

test "with its mark taken off, an inked page goes to the assistants" with test_tabs {
  play(() => {
    crew = new_crew()
    id = estimated_chapter(crew, [(1.00, 0.00), (1.00, 4.00), (1.00, 2.00)])
    crew.assistant.send(estimating(id, :backgrounds, 1, 0.00, none))
    crew.artist.send(marking_page(id, 1))
    for page in [1, 2] { work_on(crew.artist, id, :inking, page, 1h) }
    tab = crew.assistant.open_tab("/chapters/{id}")
    expect tab.texts(css("#progress dd"))[0] == "1 of 3"
      and headlines(tab)[1] == "Ready now: page 2"
    expect tab.texts(css("#finish dd"))[0] == "Tue 2 Mar, 14:00"

    crew.artist.send(unmarking_page(id, 1))
    wait(3s)
    expect tab.texts(css("#progress dd"))[0] == "0 of 3"
      and headlines(tab)[1] == "Ready now: page 1"
    expect tab.texts(css("#finish dd"))[0] == "Tue 2 Mar, 17:00"
    tab.click("Page 1")
    expect tab.texts(css("dialog li > span")) == ["1h", "3h, a guess"]
  })
}

test "filling the blanks passes over a marked page, which keeps its mark while it's dropped"
    with test_tabs {
  play(() => {
    crew = new_crew()
    id = open_chapter(crew, 3, "One")
    crew.artist.send(marking_page(id, 3))
    tab = crew.assistant.open_tab("/chapters/{id}?tab=estimates")
    tab.type("Hours for each blank page", "2")
    tab.click("Fill 2 blanks")
    (long, short) =
      (Details { title: "One", page_count: 3 }, Details { title: "One", page_count: 2 })
    for edited in [Edit.of(long, short), Edit.of(short, long)] {
      _ = crew.artist.send(Server.chapters.change(id, edited))
    }

    tab.reload()
    expect column(tab, :backgrounds) == ["2", "2", "No backgrounds"]
    crew.artist.send(unmarking_page(id, 3))
    wait(3s)
    expect column(tab, :backgrounds) == ["2", "2", "2h?"]
  })
}

test "a mark sets an estimate aside, changes no guess, and counts once" with test_tabs {
  play(() => {
    crew = new_crew()
    id = estimated_chapter(crew, [(1.00, 8.00), (1.00, 2.00), (1.00, 0.00)])
    crew.assistant.send(estimating(id, :backgrounds, 3, 0.00, none))
    tab = crew.assistant.open_tab("/chapters/{id}?tab=estimates")
    for (call, shown) in [(marking_page(id, 1), "No backgrounds"), (unmarking_page(id, 1), "8")] {
      for _ in 0..2 {
        crew.artist.send(call)
        tab.reload()
        expect column(tab, :backgrounds) == [shown, "2", "5h?"]
      }
    }
  })
}

test "every member sees the mark, and only the artist has its box" with test_tabs {
  play(() => {
    crew = new_crew()
    id = open_chapter(crew, 2)
    crew.artist.send(marking_page(id, 1))
    (person, is_artist) =
      each((copy crew.artist, true), (copy crew.assistant, false), (copy crew.editor, false))
    tab = person.open_tab("/chapters/{id}")
    expect tab.texts(css("#waiting-pages small")) == ["3h?", "3h?", "3h?", "No backgrounds"]
    tab.click("Page 1")
    expect tab.texts(css("dialog li > span")) == ["3h, a guess", "No backgrounds"]
    expect tab.count(css(mark_box)) == Int(is_artist)
    expect tab.is_visible("Your estimate, in hours") == is_artist
    tab.visit("/chapters/{id}?tab=estimates")
    expect column(tab, :backgrounds) == ["No backgrounds", "3h?"]
    tab.double_click(css(cell(1, :backgrounds)))
    expect tab.count(css("tbody input")) == 0
  })
}

test "a marked page doesn't wait for the assistants' queue or their morning" with test_tabs {
  play(() => {
    crew = new_crew()
    set_timetables(crew, nights, daytime)
    id = estimated_chapter(crew, [(1.00, 6.00), (2.00, 3.00)])
    crew.artist.send(marking_page(id, 2))
    work_on(crew.artist, id, :inking, 1, 1h)
    tab = crew.artist.open_tab("/chapters/{id}")
    expect tab.is_visible("It takes 2h to ink, and has no backgrounds.")
    tab.visit("/chapters/{id}?tab=estimates")
    expect column(tab, :finish) == ["Tue 2 Mar, 16:00", "Mon 1 Mar, 21:00"]
    work_on(crew.artist, id, :inking, 2, 90m)
    tab.reload()
    expect column(tab, :status) == ["Inked", "Finished"]
    expect column(tab, :finish) == ["Tue 2 Mar, 16:00", "Mon 1 Mar, 20:30"]
  })
}

test "a marked page can end after the deadline with none of the assistants' time to count"
    with test_tabs {
  play(() => {
    crew = new_crew()
    set_timetables(crew, usual_hours, daytime)
    id = estimated_chapter(crew, [(37.00, 1.00)])
    crew.artist.send(marking_page(id, 1))
    tab = expect_finish(crew, id, "Thu 4 Mar, 19:00", "After the deadline")
    expect tab.texts(css("#waits :is(span, small)"))
      == ["Tue 2 Mar, 10:00 to Thu 4 Mar, 18:00", "No page that's left needs backgrounds", "24h"]
  })
}

test "another chapter is open until its marked page is inked, and again with the mark off"
    with test_tabs {
  play(() => {
    crew = new_crew()
    (id, other) = (textbook_chapter(crew), open_chapter(crew, 1, "Extra"))
    crew.artist.send(marking_page(other, 1))
    tab = crew.editor.open_tab("/chapters/{id}")
    warning = "This plan leaves no time for the studio's 1 other open chapter."
    expect tab.texts(css(".alert")) == [warning]
    work_on(crew.artist, other, :inking, 1)
    wait(3s)
    expect tab.count(css(".alert")) == 0
    crew.artist.send(unmarking_page(other, 1))
    wait(3s)
    expect tab.texts(css(".alert")) == [warning]
  })
}

test "on any line, the box shows each press at once, and the last is saved" with test_tabs {
  play(() => {
    crew = new_crew()
    id = open_chapter(crew, 1)
    tab = crew.artist.open_tab("/chapters/{id}")
    tab.click("Page 1")
    tab.set_network(each(:late_request(3s), :late_reply(3s), :lost_request(1), :lost_reply(1)))
    for is_marked in [true, false, true] {
      tab.click(css(mark_box))
      expect tab.is_checked(css(mark_box)) == is_marked
    }

    wait(45s)
    expect tab.is_checked(css(mark_box)) and board_of(crew, id).pages[0].is_marked
  })
}

test "a mark that comes after the assistants' start goes back, with the reason" with test_tabs {
  play(() => {
    crew = new_crew()
    id = open_chapter(crew, 1)
    work_on(crew.artist, id, :inking, 1)
    tab = crew.artist.open_tab("/chapters/{id}")
    tab.click("Page 1")
    tab.set_network(:late_request(2s))
    tab.click(css(mark_box))
    crew.assistant.send(Server.check_ins.start(id, :backgrounds, 1))
    wait(8s)
    expect tab.is_visible(page_one_is_started)
    expect not tab.is_checked(css(mark_box)) and tab.is_disabled(css(mark_box))
  })
}
