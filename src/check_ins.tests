import calls { ExportCall }
import tasks
import server/scenarios { TestClient, kill }
import ./account { joined }
import ./chapters { Details, open_chapter }
import ./main { play }
import ./team { hired, new_crew }

with scenarios

// Returns what they're told, or "" if the call works.
pub fn refusal(person: TestClient, call: ExportCall<()>) -> Text {
  person.send(call) catch e { return e.message }
  ""
}

pub fn work_on(person: TestClient, id: Str, side: Side, page: Int, length: Duration = 0s) {
  person.send(Server.check_ins.start(id, side, page))
  scenarios.wait(length)
  person.send(Server.check_ins.finish(id, side, page))
}

test "only the side whose work it is checks in, and never the editor" {
  play(() => {
    crew = new_crew()
    (id, mal) = (open_chapter(crew, 2), joined("mal"))
    for (side, worker, other) in [
      (Side.inking, copy crew.artist, copy crew.assistant),
      (Side.backgrounds, copy crew.assistant, copy crew.artist),
    ] {
      for call in [Server.check_ins.start(id, side, 1), Server.check_ins.finish(id, side, 1)] {
        expect crew.editor.send(call) fails e and e.kind is :forbidden
        expect other.send(call) fails e and e.kind is :forbidden
        expect mal.send(call) fails e and e.kind is :not_found
        worker.send(call)
      }
    }
  })
}

test "backgrounds wait until the page's inking has ended" {
  play(() => {
    crew = new_crew()
    id = open_chapter(crew, 2)
    starting = Server.check_ins.start(id, :backgrounds, 2)
    too_soon = "Page 2 isn't inked yet, so its backgrounds have to wait."
    work_on(crew.artist, id, :inking, 1)
    expect refusal(crew.assistant, starting) == too_soon
    crew.artist.send(Server.check_ins.start(id, :inking, 2))
    expect refusal(crew.assistant, starting) == too_soon
    crew.artist.send(Server.check_ins.finish(id, :inking, 2))
    expect refusal(crew.assistant, starting) == ""
  })
}

test "a check-in that makes no sense is explained" {
  play(() => {
    crew = new_crew()
    (id, aoi) = (open_chapter(crew, 3), copy crew.artist)
    work_on(aoi, id, :inking, 1)
    aoi.send(Server.check_ins.start(id, :inking, 3))
    expect [0, 1, 2, 3, 4].map(page => refusal(aoi, Server.check_ins.start(id, :inking, page))) == [
      "This chapter has no page 0.",
      "Page 1 has already been started.",
      "Page 3 is still under way. Finish it first.",
      "Page 3 has already been started.",
      "This chapter has no page 4.",
    ]

    expect [1, 2].map(page => refusal(aoi, Server.check_ins.finish(id, :inking, page)))
      == ["Page 1 has already been finished.", "Page 2 isn't under way. Start it first."]

    details = Details { title: "The Night Ferry", page_count: 3 }
    shorter = calls.Edit.of(details, Details { ..details, page_count: 2 })
    expect aoi.send(Server.chapters.change(id, shorter)) fails e
      and e.message == "Page 3 has been started, so it has to stay."
  })
}

test "of three assistants who each start a page at once, one does" {
  play(() => {
    simulate(only: [], () => {
      crew = new_crew()
      id = open_chapter(crew, 3)
      for page in 1..=3 { work_on(crew.artist, id, :inking, page) }
      assistants =
        ["yui", "rin", "sho"].map(name => hired(crew.artist, crew.studio, name, :assistant))
      refusals = tasks.map_index(
        3,
        i => refusal(assistants[i], Server.check_ins.start(id, :backgrounds, i + 1)),
      )
      expect refusals.count(it => it == "") == 1
      expect refusals.count(it => it.contains("is still under way")) == 2
    })
  })
}

test "a check-in is saved once, even if the server crashes or its disk fails" {
  play(() => {
    crew = new_crew()
    id = open_chapter(crew, 2)
    same_call = crew.artist.with_header("idempotency-key", "first-start")
    _ = simulate(() => same_call.post_call(Server.check_ins.start(id, :inking, 2)))
    same_call.send(Server.check_ins.start(id, :inking, 2))
    kill()
    scenarios.start([])
    expect refusal(crew.artist, Server.check_ins.finish(id, :inking, 2)) == ""
  })
}
