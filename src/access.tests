import server/access_test { Customer }
import server/scenarios
import ./account { joined }
import ./chapters { Details, in_march }
import ./check_ins
import ./main { play }
import ./studios
import ./team { address_of, hired, id_of }

// This finds each export by itself, and fails if one studio's people can see or change another's.
test "each route keeps studios apart" with scenarios {
  set_time_limit(5m)
  access_test.run(play, set_up_studio, [
    :shared("/_calls/account/join"),
    :shared("/_calls/reset/*"),
  ])
}

// This is called for each of two studios, on one server.
fn set_up_studio(name: Str) -> Customer {
  (artist, signed_out) = (joined(name), joined("old-{name}"))
  expect signed_out.post("/_calls/sign_out", "").status() == 204
  studio = artist.send(Server.studios.start("Studio {name}"))
  assistant = hired(artist, studio, "assistant-{name}", :assistant)
  editor = hired(artist, studio, "editor-{name}", :editor)
  leaver = hired(artist, studio, "left-{name}", :assistant)
  details = Details { title: "Chapter {name}", page_count: 3 }
  chapter = artist.send(Server.chapters.open(studio, details, in_march(20, 18)))
  _ = editor.send(
    Server.chapters.move_deadline(chapter, calls.Edit.of(in_march(20, 18), in_march(21, 18)))
  )
  artist.send(Server.check_ins.start(chapter, :inking, 1))
  artist.send(Server.check_ins.finish(chapter, :inking, 1))
  assistant.send(Server.check_ins.start(chapter, :backgrounds, 1))
  invitee = joined("invited-{name}")
  artist.send(Server.team.invite(studio, address_of("invited-{name}"), :editor))
  Customer {
    people: [copy artist, assistant, editor, invitee],
    refused: [(signed_out, "/_calls/account/my_name")],
    leavers: [(copy leaver, artist.new_call(Server.team.remove(studio, id_of(leaver, studio))))],
  }
}
