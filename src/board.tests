import calls
import json
import tasks
import test_tabs { css }
import server/scenarios { anonymous, kill, move_clock, start, wait }
import server/two_worlds
import ../share/japan_time { moment_text }
import ../share/working_hours { WorkingHours }
import ./helpers/accounts { joined }
import ./helpers/board_screen { bars }
import ./helpers/calendar { in_march }
import ./helpers/chapter_work {
  board_of, estimated_chapter, estimating, open_chapter, order_of, textbook_chapter, undoing,
  work_on,
}
import ./helpers/crew { address_of, id_of, new_crew, refusal }
import ./helpers/timetables { set_hours }
import ./main { play }
import ./pages
import ./studios
import ./team

with scenarios

fn waits(board: Board) -> List<(Text, Int, Int?)> {
  board.idle.map(it => (moment_text(it.period.from, 2027), it.minutes, it.waiting_for))
}

test "the plan is the one that was worked by hand" {
  play(() => {
    crew = new_crew()
    board = board_of(crew, textbook_chapter(crew))
    expect board.pages.map(page => page.number) == [2, 4, 3, 5, 1]
    expect moment_text(board.outlook.finish, 2027) == "Thu 4 Mar, 12:00"
    expect board.outlook.spare_minutes == 6 * 60 and board.minutes_saved == 4 * 60
    expect waits(board) == [
      ("Mon 1 Mar, 18:00", 60, some(2)),
      ("Wed 3 Mar, 16:00", 60, some(5)),
      ("Wed 3 Mar, 21:00", 60, some(1)),
    ]
  })
}

test "a started page keeps its place through new estimates and a restart" {
  play(() => {
    crew = new_crew()
    id = textbook_chapter(crew)
    crew.artist.send(Server.check_ins.start(id, :inking, 1))
    expect order_of(crew, id) == [1, 2, 4, 3, 5]
    crew.artist.send(estimating(id, :inking, 5, 10.00, 0.50))
    crew.assistant.send(estimating(id, :backgrounds, 1, 2.00, 0.00))
    kill()
    start([])
    expect order_of(crew, id) == [1, 5, 2, 4, 3]
  })
}

test "pages that need no backgrounds leave the assistants idle to the end" {
  play(() => {
    crew = new_crew()
    board = board_of(crew, estimated_chapter(crew, [(1.00, 0.00), (0.00, 1.00), (3.00, 0.00)]))
    expect waits(board) == [("Mon 1 Mar, 19:00", 180, none)]
    expect moment_text(board.outlook.finish, 2027) == "Mon 1 Mar, 22:00"
    expect board.pages.all(page => page.backgrounds.period.to <= board.outlook.finish)
  })
}

test "backgrounds aren't planned before the inking's end, even if the server's clock is set back" {
  play(() => {
    crew = new_crew()
    id = estimated_chapter(crew, [(1.00, 1.00), (0.00, 1.00)])
    work_on(crew.artist, id, :inking, 1, 30m + 20s)
    crew.artist.send(Server.check_ins.start(id, :inking, 2))
    move_clock(each(0s, -10m))
    for page in board_of(crew, id).pages {
      expect page.inking.period.from <= page.inking.period.to <= page.backgrounds.period.from
    }
  })
}

test "finished work is shown in its real order, even if the clock was set back during it" {
  play(() => {
    crew = new_crew()
    id = estimated_chapter(crew, [(1.00, 1.00)])
    set_back_at = each(1..4)
    for i, (worker, side) in [
      (copy crew.artist, Side.inking),
      (copy crew.assistant, Side.backgrounds),
    ] {
      if set_back_at == 2 * i { move_clock(-20m) }
      worker.send(Server.check_ins.start(id, side, 1))
      wait(5m)
      if set_back_at == 2 * i + 1 { move_clock(-20m) }
      worker.send(Server.check_ins.finish(id, side, 1))
    }

    wait(1h)
    Page { inking, backgrounds, .. } = board_of(crew, id).pages[0]
    expect inking.period.to <= backgrounds.period.from
    expect [inking.period, backgrounds.period].all(it => it.from <= it.to)
  })
}

test "a check-in can be undone for 15 minutes, by its own side, once" {
  play(() => {
    crew = new_crew()
    (id, aoi) = (textbook_chapter(crew), copy crew.artist)
    work_on(aoi, id, :inking, 5)
    undo_finish = undoing(crew, id)
    expect crew.editor.send(undo_finish) fails e and e.kind is :forbidden
    expect crew.assistant.send(undo_finish) fails e and e.kind is :forbidden
    aoi.send(undo_finish)
    expect refusal(aoi, undo_finish) == "That's no longer the latest check-in."
    expect board_of(crew, id).pages[0].inking.progress is :under_way
    aoi.send(undoing(crew, id))
    expect order_of(crew, id) == [2, 4, 3, 5, 1]

    aoi.send(Server.check_ins.start(id, :inking, 3))
    too_late = undoing(crew, id)
    wait(15m + 1s)
    expect refusal(aoi, too_late) == "A check-in can only be undone for 15 minutes."
    expect aoi.send(Server.board.show(id)).undoable is none
  })
}

test "if the artist undoes a finish just as the assistants start that page, only one succeeds" {
  play(() => {
    crew = new_crew()
    id = estimated_chapter(crew, [(1.00, 1.00)])
    work_on(crew.artist, id, :inking, 1)
    racers = [
      (copy crew.artist, undoing(crew, id)),
      (copy crew.assistant, Server.check_ins.start(id, :backgrounds, 1)),
    ]

    simulate(only: [], () => {
      refusals = tasks.map_index(2, i => refusal(racers[i].0, racers[i].1))
      expect refusals == ["", "Page 1 isn't inked yet, so its backgrounds have to wait."]
        or refusals == ["The assistants have already started on that page.", ""]
    })
  })
}

test "nobody outside the studio can tell what's in a chapter, even with an invitation" {
  set_time_limit(5m)
  two_worlds.run(
    play,
    worlds => {
      crew = new_crew()
      id = open_chapter(crew, 2)
      crew.artist.send(Server.team.invite(crew.studio, address_of("yui"), :assistant))
      spoiler = pages.NoteChange { page: 1, was: "", now: "The captain dies" }
      _ = worlds.secretly(
        owner: crew.artist,
        outsiders: [joined("mal"), joined("yui"), anonymous()],
        () => {
          work_on(crew.artist, id, :inking, 1)
          crew.artist.post_call(Server.pages.describe(id, [spoiler]))
        },
      )
    },
    except: ["POST /_calls/team/accept"],
  )
}

// These two have a home screen and a board of their own, which are made from the same table.
test "a rival artist and someone who has left can't tell that a chapter exists" {
  set_time_limit(5m)
  two_worlds.run(play, worlds => {
    crew = new_crew()
    crew.artist.send(Server.team.remove(crew.studio, id_of(crew.assistant, crew.studio)))
    rival = joined("mal")
    details = Details { title: "One", page_count: 1 }
    for outsider in [copy rival, copy crew.assistant] {
      own_studio = outsider.send(Server.studios.start("Elsewhere"))
      _ = outsider.send(Server.chapters.open(own_studio, details, in_march(4, 18)))
    }

    opening = Server.chapters.open(crew.studio, details, in_march(9, 12))
    outsiders = [rival, copy crew.assistant]
    opened = worlds.secretly(owner: crew.artist, outsiders, () => crew.artist.post_call(opening))

    // The test can't make up these calls by itself.
    id = json.decode<Text>(opened.body)
    moved = calls.Edit.of(in_march(9, 12), in_march(10, 12))
    for outsider in outsiders {
      _ = outsider.post_call(Server.pages.describe(id, [
        pages.NoteChange { page: 1, was: "", now: "Rain" },
      ]))
      _ = outsider.post_call(Server.chapters.move_deadline(id, moved))
      _ = outsider.post_call(Server.studios.delete(crew.studio))
    }
  })
}

// ## Through the page

test "the timeline and the list of waits match the plan that was worked by hand" with test_tabs {
  play(() => {
    crew = new_crew()
    tab = crew.editor.open_tab("/chapters/{textbook_chapter(crew)}")
    expect tab.texts(css(".date")) == ["Mon 1 Mar", "Tue 2 Mar", "Wed 3 Mar", "Thu 4 Mar"]
    expect tab.texts(css(".ruler span")) == ["10:00", "12:00", "14:00", "16:00", "18:00", "20:00"]
    expect bars(tab, 1, :inking) == ["2 66.66% 8.33%", "4 75% 25%"]
    expect bars(tab, 1, :backgrounds) == ["idle 66.66% 8.33%", "2 75% 25%"]
    expect bars(tab, 2, :inking) == ["3 0% 75%", "5 75% 25%"]
    expect bars(tab, 2, :backgrounds) == ["2 0% 25%", "4 25% 66.66%", "3 91.66% 8.33%"]
    expect bars(tab, 3, :backgrounds)
      == ["3 0% 50%", "idle 50% 8.33%", "5 58.33% 33.33%", "idle 91.66% 8.33%"]
    expect bars(tab, 4, :inking).is_empty() and bars(tab, 4, :backgrounds) == ["1 0% 16.66%"]
    expect tab.attribute(css(".day:nth-child(2) .now"), "style")?.contains("66.66%") == true
    expect tab.attribute(css(".day:nth-child(5) .deadline"), "style")?.contains("66.66%") == true
    expect tab.count(css(".now")) == 1 and tab.count(css(".late")) == 1

    expect tab.texts(css("#waits div span"))
      == ["Mon 1 Mar, 18:00 to 19:00", "Wed 3 Mar, 16:00 to 17:00", "Wed 3 Mar, 21:00 to 22:00"]
    expect tab.texts(css("#waits small")) == [2, 5, 1].map(page => "Until page {page} is inked")
    expect tab.texts(css("#waits .badge")) == ["1h", "1h", "1h"]
  })
}

test "at night the timeline begins with the next working day, and skips days off" with test_tabs {
  play(() => {
    crew = new_crew()
    id = textbook_chapter(crew)
    set_hours(crew, WorkingHours { days: [:monday, :wednesday, :friday] })
    wait(5h)
    tab = crew.editor.open_tab("/chapters/{id}")
    expect tab.texts(css(".date")) == ["Wed 3 Mar", "Fri 5 Mar", "Mon 8 Mar"]
    expect tab.texts(css("#finish dd")) == ["Mon 8 Mar, 16:00", "Late by 18h of work"]
    expect tab.count(css(".now")) == 0 and tab.count(css(".late")) == 3
    expect tab.attribute(css(".day:nth-child(2) .deadline"), "style")?.contains("100%") == true

    // That row is Wednesday's, and the deadline is on a day off.
    expect tab.texts(css(".deadline")) == ["Deadline Thu 4 Mar, 18:00"]
  })
}

test "whatever the hours, the timeline's deadline reads as the real date and time" with test_tabs {
  play(() => {
    crew = new_crew()
    id = textbook_chapter(crew)
    hours = each(
      WorkingHours {},
      WorkingHours { opens: 13, closes: 3 },
      WorkingHours { opens: 0, closes: 0 },
      WorkingHours { days: [:monday, :tuesday, :friday] },
    )

    set_hours(crew, hours)
    tab = crew.editor.open_tab("/chapters/{id}")
    var due = in_march(4, 18)
    for (day, hour) in [(2, 15), (2, 23), (3, 0), (3, 2), (3, 9), (3, 10), (4, 9), (4, 22)] {
      moved = calls.Edit.of(due, in_march(day, hour))
      due = crew.editor.send(Server.chapters.move_deadline(id, moved))
      tab.reload()

      // A time by itself is read with the date of its row.
      label = tab.texts(css(".deadline"))[0].replace("Deadline ", "")
      row = tab.texts(css(".day:has(.deadline) .date"))[0]
      reading = if label.has(',') { label } else { "{row}, {label}" }
      expect reading == moment_text(due.moment(), 2027)
    }
  })
}

test "the latest check-ins come first" with test_tabs {
  play(() => {
    crew = new_crew()
    id = textbook_chapter(crew)
    work_on(crew.artist, id, :inking, 2, 10m)
    work_on(crew.assistant, id, :backgrounds, 2, 10m)
    work_on(crew.artist, id, :inking, 4, 10m)
    crew.assistant.send(Server.check_ins.start(id, :backgrounds, 4))
    tab = crew.editor.open_tab("/chapters/{id}")
    expect tab.texts(css("#activity span")) == [
      "Ken started page 4's backgrounds",
      "Aoi finished inking page 4",
      "Aoi started inking page 4",
      "Ken finished page 2's backgrounds",
      "Ken started page 2's backgrounds",
      "Aoi finished inking page 2",
    ]

    expect tab.texts(css("#activity small"))[0] == "Mon 1 Mar, 18:30"

    // Today's finished work stays on the timeline, faded.
    expect tab.texts(css(".lane-inking .kind-done")) == ["2", "4"]
    expect tab.texts(css(".lane-backgrounds .kind-done")) == ["2"]
  })
}

test "the longest chapter still has a plan" with test_tabs {
  play(() => {
    crew = new_crew()
    tab = crew.editor.open_tab(
      "/chapters/{estimated_chapter(crew, List.filled(120, (Estimate(99.00), Estimate(99.00))))}"
    )
    expect tab.texts(css("#finish dd"))[1] == "Late by {121 * 99 - 36}h of work"
    expect tab.is_visible("Only the next 21 working days are drawn.")
  })
}

test "every screen fits a phone, even with long names" with test_tabs {
  play(() => {
    crew = new_crew()
    id = estimated_chapter(
      crew,
      [(12.25, 10.75), (1.00, 6.00)],
      chapter.Title.of("W".repeat(80)) else never,
    )
    crew.artist.send(Server.pages.describe(id, [
      pages.NoteChange { page: 2, was: "", now: "W".repeat(120) },
    ]))
    tab = crew.artist.open_tab("/")
    tab.resize(360, 740)
    for path in ["/", "/studios/{crew.studio}", "/chapters/{id}", "/chapters/{id}?tab=estimates"] {
      tab.visit(path)
      expect not tab.overflows_horizontally(css("html"))
    }
  })
}

test "pressing things at random breaks no screen" with test_tabs {
  set_time_limit(2m)
  play(() => {
    crew = new_crew()
    id = textbook_chapter(crew)
    work_on(crew.artist, id, :inking, 2)
    person = [crew.artist, crew.assistant, crew.editor][each(0..3)]
    person.open_tab("/chapters/{id}").run_random_steps(60)
  })
}
