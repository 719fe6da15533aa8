// The plan that a board shows. Its timeline is tested in timeline.tests.
import test_tabs { css }
import server/scenarios { kill, move_clock, start, wait }
import ../share/japan_time { moment_text }
import ./helpers/board_screen { headlines }
import ./helpers/chapter_work {
  board_of, estimated_chapter, estimating, open_chapter, order_of, textbook_chapter, work_on,
}
import ./helpers/crew { new_crew }
import ./helpers/sheet { column }
import ./main { play }

with scenarios

fn waits(board: Board) -> List<(Text, Int, Int?)> {
  board.idle.map(it => (moment_text(it.period.from, 2027), it.minutes, it.waiting_for))
}

test "the plan is the one that was worked by hand" {
  play(() => {
    crew = new_crew()
    board = board_of(crew, textbook_chapter(crew))
    expect board.pages.map(page => page.number) == [2, 4, 3, 5, 1]
    expect moment_text(board.outlook.finish, 2027) == "Thu 4 Mar, 12:00"
    expect board.outlook.spare_minutes == 6 * 60 and board.minutes_saved == 4 * 60
    expect waits(board) == [
      ("Mon 1 Mar, 18:00", 60, some(2)),
      ("Wed 3 Mar, 16:00", 60, some(5)),
      ("Wed 3 Mar, 21:00", 60, some(1)),
    ]
  })
}

test "a started page keeps its place through new estimates and a restart" {
  play(() => {
    crew = new_crew()
    id = textbook_chapter(crew)
    crew.artist.send(Server.check_ins.start(id, :inking, 1))
    expect order_of(crew, id) == [1, 2, 4, 3, 5]
    crew.artist.send(estimating(id, :inking, 5, 10.00, 0.50))
    crew.assistant.send(estimating(id, :backgrounds, 1, 2.00, 0.00))
    kill()
    start([])
    expect order_of(crew, id) == [1, 5, 2, 4, 3]
  })
}

test "pages that need no backgrounds leave the assistants idle to the end" {
  play(() => {
    crew = new_crew()
    board = board_of(crew, estimated_chapter(crew, [(1.00, 0.00), (0.00, 1.00), (3.00, 0.00)]))
    expect waits(board) == [("Mon 1 Mar, 19:00", 180, none)]
    expect moment_text(board.outlook.finish, 2027) == "Mon 1 Mar, 22:00"
    expect board.pages.all(page => page.backgrounds.period.to <= board.outlook.finish)
  })
}

test "backgrounds aren't planned before the inking's end, even if the server's clock is set back" {
  play(() => {
    crew = new_crew()
    id = estimated_chapter(crew, [(1.00, 1.00), (0.00, 1.00)])
    work_on(crew.artist, id, :inking, 1, 30m + 20s)
    crew.artist.send(Server.check_ins.start(id, :inking, 2))
    move_clock(each(0s, -10m))
    for page in board_of(crew, id).pages {
      expect page.inking.period.from <= page.inking.period.to <= page.backgrounds.period.from
    }
  })
}

test "finished work is shown in its real order, even if the clock was set back during it" {
  play(() => {
    crew = new_crew()
    id = estimated_chapter(crew, [(1.00, 1.00)])
    set_back_at = each(1..4)
    for i, (worker, side) in [
      (copy crew.artist, Side.inking),
      (copy crew.assistant, Side.backgrounds),
    ] {
      if set_back_at == 2 * i { move_clock(-20m) }
      worker.send(Server.check_ins.start(id, side, 1))
      wait(5m)
      if set_back_at == 2 * i + 1 { move_clock(-20m) }
      worker.send(Server.check_ins.finish(id, side, 1))
    }

    wait(1h)
    Page { inking, backgrounds, .. } = board_of(crew, id).pages[0]
    expect inking.period.to <= backgrounds.period.from
    expect [inking.period, backgrounds.period].all(it => it.from <= it.to)
  })
}

// ## Through the page

test "the latest check-ins come first" with test_tabs {
  play(() => {
    crew = new_crew()
    id = textbook_chapter(crew)
    work_on(crew.artist, id, :inking, 2, 10m)
    work_on(crew.assistant, id, :backgrounds, 2, 10m)
    work_on(crew.artist, id, :inking, 4, 10m)
    crew.assistant.send(Server.check_ins.start(id, :backgrounds, 4))
    tab = crew.editor.open_tab("/chapters/{id}")
    expect tab.texts(css("#activity span")) == [
      "Ken started page 4's backgrounds",
      "Aoi finished inking page 4",
      "Aoi started inking page 4",
      "Ken finished page 2's backgrounds",
      "Ken started page 2's backgrounds",
      "Aoi finished inking page 2",
    ]

    expect tab.texts(css("#activity small"))[0] == "Mon 1 Mar, 18:30"

    // Today's finished work stays on the timeline, faded.
    expect tab.texts(css(".lane-inking .kind-done")) == ["2", "4"]
    expect tab.texts(css(".lane-backgrounds .kind-done")) == ["2"]
  })
}

test "work that's finished with no estimate isn't a blank" with test_tabs {
  play(() => {
    crew = new_crew()
    id = open_chapter(crew, 7)
    work_on(crew.artist, id, :inking, 1)
    tab = crew.artist.open_tab("/chapters/{id}")
    expect tab.has_text(css(".alert"), "for the inking of 6 pages or the backgrounds of 7 pages.")
    expect headlines(tab) == ["Ink next: page 2", "Ready now: page 1"]
    expect tab.texts(css(".coming-up")) == ["Then 3, 4, 5, 6, 7", "Then 2, 3, 4, 5, 6…"]
    tab.visit("/chapters/{id}?tab=estimates")
    expect column(tab, :inking) == ["None", "3h?", "3h?", "3h?", "3h?", "3h?", "3h?"]
  })
}

test "a board warns that the studio has another chapter open" with test_tabs {
  play(() => {
    crew = new_crew()
    (id, extra) = (textbook_chapter(crew), open_chapter(crew, 1))
    tab = crew.editor.open_tab("/chapters/{id}")
    expect tab.texts(css(".alert"))
      == ["This plan leaves no time for the studio's 1 other open chapter."]
    work_on(crew.artist, extra, :inking, 1)
    work_on(crew.assistant, extra, :backgrounds, 1)
    tab.reload()
    expect tab.count(css(".alert")) == 0
  })
}

test "the longest chapter still has a plan" with test_tabs {
  play(() => {
    crew = new_crew()
    tab = crew.editor.open_tab(
      "/chapters/{estimated_chapter(crew, List.filled(120, (Estimate(99.00), Estimate(99.00))))}"
    )
    expect tab.texts(css("#finish dd"))[1] == "Late by {121 * 99 - 36}h of work"
    expect tab.is_visible("Only the next 21 working days are drawn.")
  })
}
