import time
import server/scenarios { wait }
import ./account { joined }
import ./main { play }
import ./team { Crew, new_crew }

with scenarios

// A scene starts just after 18:00 on Monday 1 March 2027, in Japan.
pub fn in_march(day: Int, hour: Int) -> JapanTime {
  JapanTime {
    date: time.Date.of(2027, 3, day) else never,
    time: time.TimeOfDay.of(hour, 0, 0) else never,
  }
}

// Returns the id of a chapter that's due on Thursday at 18:00.
pub fn open_chapter(crew: Crew, page_count: PageCount, title: Title = "The Night Ferry") -> Text {
  crew.artist.send(
    Server.chapters.open(crew.studio, Details { title, page_count }, in_march(4, 18))
  )
}

test "the artist or an editor opens a chapter, with a deadline that's still ahead" {
  play(() => {
    Crew { studio, artist, assistant, editor } = new_crew()
    details = Details { title: "One", page_count: 19 }
    opening = Server.chapters.open(studio, details, in_march(1, 19))
    _ = editor.send(opening)
    expect assistant.send(opening) fails e and e.kind is :forbidden
    expect joined("mal").send(opening) fails e and e.kind is :not_found
    wait(1h)
    expect artist.send(opening) fails e and e.message == "That time has already passed in Japan."
    mistyped = JapanTime { ..in_march(4, 18), date: time.Date.of(2072, 3, 4) else never }
    expect artist.send(Server.chapters.open(studio, details, mistyped)) fails e
      and e.message.contains("two years")
  })
}

test "only an editor moves the deadline, and not over another's move or into the past" {
  play(() => {
    crew = new_crew()
    id = open_chapter(crew, 3)
    move = Server.chapters.move_deadline(id, Edit.of(in_march(4, 18), in_march(5, 12)))
    for other in [copy crew.artist, copy crew.assistant] {
      expect other.send(move) fails e and e.message == "Only an editor can move the deadline."
    }

    _ = crew.editor.send(move)
    stale = Server.chapters.move_deadline(id, Edit.of(in_march(4, 18), in_march(9, 12)))
    expect crew.editor.send(stale) fails e and e.code == "changed_elsewhere"
    past = Server.chapters.move_deadline(id, Edit.of(in_march(5, 12), in_march(1, 17)))
    expect crew.editor.send(past) fails e and e.message.contains("already passed")
  })
}

test "only the artist changes or deletes a chapter" {
  play(() => {
    crew = new_crew()
    id = open_chapter(crew, 3, "One")
    (first, second) =
      (Details { title: "One", page_count: 3 }, Details { title: "Two", page_count: 5 })
    for other in [copy crew.editor, copy crew.assistant] {
      expect other.send(Server.chapters.change(id, Edit.of(first, second))) fails e
        and e.kind is :forbidden
      expect other.send(Server.chapters.delete(id, Seen.of(first))) fails e and e.kind is :forbidden
    }

    _ = crew.artist.send(Server.chapters.change(id, Edit.of(first, second)))
    expect crew.artist.send(Server.chapters.delete(id, Seen.of(first))) fails e
      and e.code == "changed_elsewhere"
    crew.artist.send(Server.chapters.delete(id, Seen.of(second)))
    expect crew.artist.send(Server.chapters.delete(id, Seen.of(second))) fails e
      and e.kind is :not_found
  })
}
