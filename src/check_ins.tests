import calls
import tasks
import test_tabs { css }
import server/scenarios { kill, wait }
import ./board
import ./chapters { Details }
import ./helpers/accounts { joined }
import ./helpers/board_screen { headlines, still_to_ink }
import ./helpers/chapter_work {
  board_of, estimated_chapter, open_chapter, order_of, textbook_chapter, undoing, work_on,
}
import ./helpers/crew { hired, new_crew, refusal }
import ./main { play }

with scenarios

test "only the side whose work it is checks in, and never the editor" {
  play(() => {
    crew = new_crew()
    (id, mal) = (open_chapter(crew, 2), joined("mal"))
    for (side, worker, other) in [
      (Side.inking, copy crew.artist, copy crew.assistant),
      (Side.backgrounds, copy crew.assistant, copy crew.artist),
    ] {
      for call in [Server.check_ins.start(id, side, 1), Server.check_ins.finish(id, side, 1)] {
        expect crew.editor.send(call) fails e and e.kind is :forbidden
        expect other.send(call) fails e and e.kind is :forbidden
        expect mal.send(call) fails e and e.kind is :not_found
        worker.send(call)
      }
    }
  })
}

test "backgrounds wait until the page's inking has ended" {
  play(() => {
    crew = new_crew()
    id = open_chapter(crew, 2)
    starting = Server.check_ins.start(id, :backgrounds, 2)
    too_soon = "Page 2 isn't inked yet, so its backgrounds have to wait."
    work_on(crew.artist, id, :inking, 1)
    expect refusal(crew.assistant, starting) == too_soon
    crew.artist.send(Server.check_ins.start(id, :inking, 2))
    expect refusal(crew.assistant, starting) == too_soon
    crew.artist.send(Server.check_ins.finish(id, :inking, 2))
    expect refusal(crew.assistant, starting) == ""
  })
}

test "a check-in that makes no sense is explained" {
  play(() => {
    crew = new_crew()
    (id, aoi) = (open_chapter(crew, 3), copy crew.artist)
    work_on(aoi, id, :inking, 1)
    aoi.send(Server.check_ins.start(id, :inking, 3))
    expect [0, 1, 2, 3, 4].map(page => refusal(aoi, Server.check_ins.start(id, :inking, page))) == [
      "This chapter has no page 0.",
      "Page 1 has already been started.",
      "Page 3 is still under way. Finish it first.",
      "Page 3 has already been started.",
      "This chapter has no page 4.",
    ]

    expect [1, 2].map(page => refusal(aoi, Server.check_ins.finish(id, :inking, page)))
      == ["Page 1 has already been finished.", "Page 2 isn't under way. Start it first."]

    details = Details { title: "The Night Ferry", page_count: 3 }
    shorter = calls.Edit.of(details, Details { ..details, page_count: 2 })
    expect aoi.send(Server.chapters.change(id, shorter)) fails e
      and e.message == "Page 3 has been started, so it has to stay."
  })
}

test "of three assistants who each start a page at once, one does" {
  play(() => {
    crew = new_crew()
    id = open_chapter(crew, 3)
    for page in 1..=3 { work_on(crew.artist, id, :inking, page) }
    assistants =
      ["yui", "rin", "sho"].map(name => hired(crew.artist, crew.studio, name, :assistant))

    simulate(only: [], () => {
      refusals = tasks.map_index(
        3,
        i => refusal(assistants[i], Server.check_ins.start(id, :backgrounds, i + 1)),
      )
      expect refusals.count(it => it == "") == 1
      expect refusals.count(it => it.contains("is still under way")) == 2
    })
  })
}

test "a check-in is saved once, even if the server crashes or its disk fails" {
  play(() => {
    crew = new_crew()
    id = open_chapter(crew, 2)
    same_call = crew.artist.with_header("idempotency-key", "first-start")
    _ = simulate(() => same_call.post_call(Server.check_ins.start(id, :inking, 2)))
    same_call.send(Server.check_ins.start(id, :inking, 2))
    kill()
    scenarios.start([])
    expect refusal(crew.artist, Server.check_ins.finish(id, :inking, 2)) == ""
  })
}

// ## Undoing

test "a check-in can be undone for 15 minutes, by its own side, once" {
  play(() => {
    crew = new_crew()
    (id, aoi) = (textbook_chapter(crew), copy crew.artist)
    work_on(aoi, id, :inking, 5)
    undo_finish = undoing(crew, id)
    expect crew.editor.send(undo_finish) fails e and e.kind is :forbidden
    expect crew.assistant.send(undo_finish) fails e and e.kind is :forbidden
    aoi.send(undo_finish)
    expect refusal(aoi, undo_finish) == "That's no longer the latest check-in."
    expect board_of(crew, id).pages[0].inking.progress is :under_way
    aoi.send(undoing(crew, id))
    expect order_of(crew, id) == [2, 4, 3, 5, 1]

    aoi.send(Server.check_ins.start(id, :inking, 3))
    too_late = undoing(crew, id)
    wait(15m + 1s)
    expect refusal(aoi, too_late) == "A check-in can only be undone for 15 minutes."
    expect aoi.send(Server.board.show(id)).undoable is none
  })
}

test "if the artist undoes a finish just as the assistants start that page, only one succeeds" {
  play(() => {
    crew = new_crew()
    id = estimated_chapter(crew, [(1.00, 1.00)])
    work_on(crew.artist, id, :inking, 1)
    racers = [
      (copy crew.artist, undoing(crew, id)),
      (copy crew.assistant, Server.check_ins.start(id, :backgrounds, 1)),
    ]

    simulate(only: [], () => {
      refusals = tasks.map_index(2, i => refusal(racers[i].0, racers[i].1))
      expect refusals == ["", "Page 1 isn't inked yet, so its backgrounds have to wait."]
        or refusals == ["The assistants have already started on that page.", ""]
    })
  })
}

// ## Through the page

test "a page passes from the artist to the assistants, while the editor watches" with test_tabs {
  play(() => {
    crew = new_crew()
    path = "/chapters/{textbook_chapter(crew)}"
    (aoi, ken, emi) =
      (crew.artist.open_tab(path), crew.assistant.open_tab(path), crew.editor.open_tab(path))
    expect headlines(emi) == ["Ink next: page 2", "Waiting for page 2"]
    expect still_to_ink(emi) == ["2", "4", "3", "5", "1"]
    expect emi.texts(css("#waiting-pages .hours"))
      == ["1h", "6h", "3h", "8h", "9h", "7h", "10h", "4h", "5h", "2h"]
    expect emi.texts(css("#saving strong")) == ["4h sooner"]
    expect aoi.has_text(css("#desk-inking"), "1h of inking gives the assistants 6h of work")
    expect ken.is_visible("Its inking should end Mon 1 Mar, 19:00.")
    expect ken.texts(css(".desk button")) == ["Change estimate"]

    aoi.click("Start page 2")
    wait(30m)
    expect aoi.is_visible("Aoi started Mon 1 Mar, 18:00. It should be done Mon 1 Mar, 19:00.")
    aoi.click("Finish page 2")
    wait(3s)
    expect headlines(ken) == ["Ink next: page 4", "Ready now: page 2"]
    ken.click("Start page 2")
    wait(3s)
    expect headlines(emi) == ["Ink next: page 4", "Drawing page 2"]
    expect emi.texts(css(".coming-up")) == ["Then 3, 5, 1", "Then 4, 3, 5, 1"]
    expect emi.texts(css("#started-pages small")) == ["Backgrounds"]
    expect emi.texts(css("#finish dd")) == ["Thu 4 Mar, 11:30", "6h 30m of work to spare"]
    expect emi.texts(css("#progress dd")) == ["0 of 5", "1 inked"]
    expect emi.count(css(".desk button")) == 0 and not aoi.is_visible("Undo finish of page 2")
  })
}

test "the artist starts a page out of turn, and takes it back" with test_tabs {
  play(() => {
    crew = new_crew()
    tab = crew.artist.open_tab("/chapters/{textbook_chapter(crew)}")
    tab.click("Page 1")
    expect tab.texts(css("dialog li small"))
      == ["Planned for Wed 3 Mar, 17:00 to 22:00", "Planned for Thu 4 Mar, 10:00 to 12:00"]

    tab.click("Start page 1")
    tab.click("Close")
    expect headlines(tab)[0] == "Inking page 1" and still_to_ink(tab) == ["2", "4", "3", "5"]
    expect tab.texts(css("#finish dd")) == ["Thu 4 Mar, 14:00", "4h of work to spare"]
    tab.click("Undo start of page 1")
    expect still_to_ink(tab) == ["2", "4", "3", "5", "1"]
  })
}

test "work that runs over is flagged until it has a new estimate" with test_tabs {
  play(() => {
    crew = new_crew()
    id = estimated_chapter(crew, [(1.00, 1.00)])
    crew.artist.send(Server.check_ins.start(id, :inking, 1))
    wait(90m)
    tab = crew.artist.open_tab("/chapters/{id}")
    expect tab.has_text(css("#desk-inking"), "It has run past the 1h planned")
    expect tab.texts(css("#finish dd"))[0] == "Mon 1 Mar, 20:45"
    tab.click("Change estimate")
    tab.type("Your estimate, in hours", "100")
    tab.click("Save")
    expect tab.is_visible("Enter from 0 to 99 hours.")
    tab.type("Your estimate, in hours", "2.5")
    tab.click("Save")
    tab.click("Close")
    expect tab.has_text(css("#desk-inking"), "It should be done Mon 1 Mar, 20:30.")
  })
}

test "the slower of two assistants is told that the page is already finished" with test_tabs {
  play(() => {
    crew = new_crew()
    id = estimated_chapter(crew, [(1.00, 1.00)])
    work_on(crew.artist, id, :inking, 1)
    crew.assistant.send(Server.check_ins.start(id, :backgrounds, 1))
    yui = hired(crew.artist, crew.studio, "Yui", :assistant).open_tab("/chapters/{id}")
    yui.set_network(:late_request(2s))
    yui.click("Finish page 1")
    crew.assistant.send(Server.check_ins.finish(id, :backgrounds, 1))
    wait(10s)
    expect yui.is_visible("Page 1 has already been finished.")
    expect headlines(yui) == ["Every page is inked", "Every page is finished"]
    expect yui.texts(css("#finish > *")) == ["Finished", "Mon 1 Mar, 18:00", "36h of work to spare"]
  })
}

test "a check-in whose request or reply is lost is made once" with test_tabs {
  play(() => {
    crew = new_crew()
    tab = crew.artist.open_tab("/chapters/{textbook_chapter(crew)}")
    tab.set_network(each(:lost_request(1), :lost_reply(1), :repeat(5s)))
    tab.click("Start page 2")
    wait(45s)
    expect headlines(tab)[0] == "Inking page 2" and not tab.has_text(css("body"), "already")
  })
}

test "a double click on Start doesn't finish the page too" with test_tabs {
  play(() => {
    crew = new_crew()
    tab = crew.artist.open_tab("/chapters/{textbook_chapter(crew)}")
    tab.double_click("Start page 2")
    wait(3s)
    expect headlines(tab)[0] == "Inking page 2"
  })
}

test "the drawings and the buttons follow each page's progress" with test_tabs {
  play(() => {
    crew = new_crew()
    id = textbook_chapter(crew)
    for page in [2, 4, 3] { work_on(crew.artist, id, :inking, page) }
    work_on(crew.assistant, id, :backgrounds, 2)
    crew.assistant.send(Server.check_ins.start(id, :backgrounds, 4))
    tab = crew.assistant.open_tab("/chapters/{id}")
    expect tab.texts(css(".page-tiles .inking-done text")) == ["2", "4", "3"]
    expect tab.texts(css(".page-tiles .backgrounds-under_way text")) == ["4"]
    expect tab.texts(css(".page-tiles .backgrounds-done text")) == ["2"]
    expect tab.texts(css("#started-pages small")) == ["Finished", "Backgrounds", "Inked"]
    expect tab.is_visible(
      "It takes 10h to ink, and no page still to ink has longer backgrounds than its 4h."
    )

    // Page 3 is inked, but the assistants already have a page.
    tab.click("Page 3")
    expect tab.texts(css("dialog footer button")) == ["Close"]
    crew.assistant.send(Server.check_ins.finish(id, :backgrounds, 4))
    wait(3s)
    expect tab.texts(css("dialog footer button")) == ["Close", "Start page 3"]
  })
}
