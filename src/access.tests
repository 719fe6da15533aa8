import calls
import server/access_test { Customer }
import server/request_search
import server/scenarios
import ./chapter { Title }
import ./chapters
import ./days_off
import ./helpers/accounts { joined }
import ./helpers/calendar { in_march, march }
import ./helpers/chapter_work { estimating, marking_page, open_chapter, undoing, work_on }
import ./helpers/crew { address_of, Crew, hired, id_of }
import ./main { play }
import ./pages { NoteChange, PageEstimate }
import ./studios
import ./team

// This finds each export by itself, and fails if one studio's people can see or change another's.
test "each route keeps studios apart" with scenarios {
  set_time_limit(5m)
  access_test.run(play, set_up_studio, [
    :shared("/_calls/account/join"),
    :shared("/_calls/reset/*"),
  ])
}

// This sends generated requests, and fails if one breaks a rule or panics in place of being
// refused.
test "no request breaks a rule" with scenarios {
  set_time_limit(5m)
  request_search.run(play, request_search.Seed(each(1, 2, 3)), set_up_studio)
}

// This is called for each of two studios, on one server.
fn set_up_studio(name: Str) -> Customer {
  (artist, signed_out) = (joined(name), joined("old-{name}"))
  expect signed_out.post("/_calls/sign_out", "").status() == 204
  studio = artist.send(Server.studios.start("Studio {name}"))
  leaver = hired(artist, studio, "left-{name}", :assistant)
  assistant = hired(artist, studio, "assistant-{name}", :assistant)
  editor = hired(artist, studio, "editor-{name}", :editor)
  artist.send(Server.days_off.mark(studio, :inking, march(9)))
  assistant.send(Server.days_off.mark(studio, :backgrounds, march(9)))
  assistant.send(Server.days_off.clear(studio, :backgrounds, march(9)))
  set_up_chapter(name, Crew {
    studio,
    artist: copy artist,
    assistant: copy assistant,
    editor: copy editor,
  })

  // The assistant has a studio too, so that the artist has an invitation to answer.
  side_project = assistant.send(Server.studios.start("Side project {name}"))
  assistant.send(Server.team.invite(side_project, address_of(name), :editor))
  Customer {
    people: [copy artist, assistant, editor, copy leaver],
    refused: [(signed_out, "/_calls/account/my_name")],
    leavers: [(copy leaver, artist.new_call(Server.team.remove(studio, id_of(leaver, studio))))],
  }
}

// Uses each route that the test couldn't find a working request for by itself.
fn set_up_chapter(name: Str, crew: Crew) {
  id = open_chapter(crew, 3, Title.of("Chapter {name}") else never)
  _ = crew.editor.send(
    Server.chapters.move_deadline(id, calls.Edit.of(in_march(4, 18), in_march(21, 18)))
  )
  crew.artist.send(Server.pages.describe(id, [NoteChange { page: 1, was: "", now: "Note {name}" }]))
  crew.artist.send(estimating(id, :inking, 3, none, 1.00))
  crew.artist.send(estimating(id, :inking, 3, 1.00, 2.00))
  crew.assistant.send(estimating(id, :backgrounds, 3, none, 1.00))
  revised = calls.Edit.of(PageEstimate { hours: 1.00 }, PageEstimate { hours: 2.00 })
  _ = crew.assistant.send(Server.pages.revise(id, :backgrounds, 3, revised))
  crew.artist.send(marking_page(id, 2))
  work_on(crew.artist, id, :inking, 1)
  work_on(crew.assistant, id, :backgrounds, 1)
  work_on(crew.artist, id, :inking, 2)
  crew.artist.send(undoing(crew, id))
}
