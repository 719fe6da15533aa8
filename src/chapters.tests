import test_tabs { css }
import time
import server/scenarios { wait }
import ./helpers/accounts { joined }
import ./helpers/calendar { in_march }
import ./helpers/chapter_work { open_chapter, textbook_chapter, work_on }
import ./helpers/crew { Crew, new_crew }
import ./main { play }
import ./studios

with scenarios

test "the artist or an editor opens a chapter, with a deadline that's still ahead" {
  play(() => {
    Crew { studio, artist, assistant, editor } = new_crew()
    details = Details { title: "One", page_count: 19 }
    opening = Server.chapters.open(studio, details, in_march(1, 19))
    _ = editor.send(opening)
    expect assistant.send(opening) fails e and e.kind is :forbidden
    expect joined("mal").send(opening) fails e and e.kind is :not_found
    wait(1h)
    expect artist.send(opening) fails e and e.message == "That time has already passed in Japan."
    mistyped = JapanTime { ..in_march(4, 18), date: time.Date.of(2072, 3, 4) else never }
    expect artist.send(Server.chapters.open(studio, details, mistyped)) fails e
      and e.message.contains("two years")
  })
}

// That's nearly five years of a weekly series.
test "a studio keeps 250 chapters, and deleting one makes room" {
  play(() => {
    crew = new_crew()
    ids = List.filled_by(250, _ => open_chapter(crew, 19, "One"))
    details = Details { title: "One", page_count: 19 }
    opening = Server.chapters.open(crew.studio, details, in_march(4, 18))
    for opener in [copy crew.artist, copy crew.editor] {
      expect opener.send(opening) fails e and e.message.contains("250 chapters")
    }

    // The work goes on, and so does the artist's other series.
    work_on(crew.artist, ids[249], :inking, 1)
    other_studio = crew.artist.send(Server.studios.start("Next"))
    _ = crew.artist.send(Server.chapters.open(other_studio, details, in_march(4, 18)))

    crew.artist.send(Server.chapters.delete(ids[0], Seen.of(details)))
    _ = crew.editor.send(opening)
    expect crew.assistant.send(Server.studios.mine())[0].chapters.size == 250
  })
}

test "only an editor moves the deadline, and not over another's move or into the past" {
  play(() => {
    crew = new_crew()
    id = open_chapter(crew, 3)
    move = Server.chapters.move_deadline(id, Edit.of(in_march(4, 18), in_march(5, 12)))
    for other in [copy crew.artist, copy crew.assistant] {
      expect other.send(move) fails e and e.message == "Only an editor can move the deadline."
    }

    _ = crew.editor.send(move)
    stale = Server.chapters.move_deadline(id, Edit.of(in_march(4, 18), in_march(9, 12)))
    expect crew.editor.send(stale) fails e and e.code == "changed_elsewhere"
    past = Server.chapters.move_deadline(id, Edit.of(in_march(5, 12), in_march(1, 17)))
    expect crew.editor.send(past) fails e and e.message.contains("already passed")
  })
}

test "only the artist changes or deletes a chapter" {
  play(() => {
    crew = new_crew()
    id = open_chapter(crew, 3, "One")
    (first, second) =
      (Details { title: "One", page_count: 3 }, Details { title: "Two", page_count: 5 })
    for other in [copy crew.editor, copy crew.assistant] {
      expect other.send(Server.chapters.change(id, Edit.of(first, second))) fails e
        and e.kind is :forbidden
      expect other.send(Server.chapters.delete(id, Seen.of(first))) fails e and e.kind is :forbidden
    }

    _ = crew.artist.send(Server.chapters.change(id, Edit.of(first, second)))
    expect crew.artist.send(Server.chapters.delete(id, Seen.of(first))) fails e
      and e.code == "changed_elsewhere"
    crew.artist.send(Server.chapters.delete(id, Seen.of(second)))
    expect crew.artist.send(Server.chapters.delete(id, Seen.of(second))) fails e
      and e.kind is :not_found
  })
}

// ## Through the page

test "the artist opens a chapter, lengthens it and deletes it" with test_tabs {
  play(() => {
    tab = new_crew().artist.open_tab("/")
    tab.click("New chapter of Harbor Lights")
    tab.type("Title", "Low Tide")
    tab.type("Pages", "3")
    tab.type("Deadline", "2027-02-27")
    tab.click("Open chapter")
    expect tab.is_visible("That time has already passed in Japan.")
    tab.type("Deadline", "2027-03-02")
    tab.click("Open chapter")

    // Three pages at three hours a side take twelve, which is just what's left.
    expect tab.texts(css("#finish dd")) == ["Tue 2 Mar, 18:00", "Just in time"]
    expect not tab.is_visible("Move deadline")
    tab.click("Edit chapter")
    tab.type("Pages", "4")
    tab.click("Save")
    expect tab.texts(css("#finish dd")) == ["Tue 2 Mar, 21:00", "Late by 3h of work"]

    tab.click("Edit chapter")
    tab.click("Delete chapter")
    tab.click("Delete it")
    expect tab.is_visible("No chapter is under way. Open one to plan its pages.")
  })
}

test "the editor sees the projected finish, and everyone sees the deadline move" with test_tabs {
  play(() => {
    crew = new_crew()
    path = "/chapters/{textbook_chapter(crew)}"
    (editor, artist) = (crew.editor.open_tab(path), crew.artist.open_tab(path))
    expect editor.texts(css("#finish dd")) == ["Thu 4 Mar, 12:00", "6h of work to spare"]
    expect editor.texts(css("#idle dd")) == ["3h", "In 3 stretches"]
    expect not editor.is_visible("Edit chapter")
    editor.click("Move deadline")
    editor.type("Date", "2027-03-03")
    editor.type("Time in Japan", "20:30")
    editor.click("Move it")
    wait(3s)
    expect artist.texts(css("#deadline dd")) == ["Wed 3 Mar, 20:30", "Moved from Thu 4 Mar, 18:00"]
    expect artist.texts(css("#finish dd")) == ["Thu 4 Mar, 12:00", "Late by 3h 30m of work"]
  })
}

test "a chapter that nobody touches slips past its deadline" with test_tabs {
  play(() => {
    crew = new_crew()
    id = textbook_chapter(crew)
    wait(73h)
    tab = crew.editor.open_tab("/chapters/{id}")
    expect tab.texts(css("#deadline dd")) == ["Thu 4 Mar, 18:00", "This has passed"]
    expect tab.texts(css("#finish dd")) == ["Sun 7 Mar, 13:00", "Late by 31h of work"]
  })
}

test "the home screen lists open chapters by deadline, and folds the finished away" with test_tabs {
  play(() => {
    crew = new_crew()
    (ferry, extra) = (textbook_chapter(crew), open_chapter(crew, 1, "Extra"))
    _ = crew.editor.send(
      Server.chapters.open(crew.studio, Details { title: "Rush", page_count: 2 }, in_march(2, 12))
    )
    work_on(crew.artist, ferry, :inking, 2)
    work_on(crew.artist, extra, :inking, 1)
    work_on(crew.assistant, extra, :backgrounds, 1)

    tab = crew.assistant.open_tab("/")
    expect not tab.is_visible("New chapter of Harbor Lights")
    tab.click("1 finished chapter")
    expect tab.texts(css(".chapter-card h3")) == ["Rush", "The Night Ferry", "Extra"]
    expect tab.texts(css(".page-pips + small"))
      == ["0 of 2 finished, 0 inked", "0 of 5 finished, 1 inked", "1 of 1 finished, 1 inked"]
    expect tab.texts(css(".chapter-card .verdict"))
      == ["Late by 3h of work", "7h of work to spare", "36h of work to spare"]
    expect tab.texts(css(".finish-label"))
      == ["Projected finish, partly a guess", "Projected finish", "Finished"]
    expect tab.is_visible("Each of these is planned as if it had the studio to itself.")
    expect (tab.count(css("i.inked")), tab.count(css("i.finished"))) == (2, 1)
  })
}
