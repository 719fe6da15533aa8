// Each scene is played with and without a secret, and the outsiders mustn't be able to tell.
import calls { Edit }
import json
import server/scenarios { anonymous }
import server/two_worlds
import ./chapters { Details }
import ./helpers/accounts { joined }
import ./helpers/calendar { in_march }
import ./helpers/chapter_work { open_chapter, work_on }
import ./helpers/crew { address_of, Crew, id_of, new_crew }
import ./main { play }
import ./pages { NoteChange }

with scenarios

test "nobody outside the studio can tell what's in a chapter, even with an invitation" {
  set_time_limit(5m)
  two_worlds.run(
    play,
    worlds => {
      crew = new_crew()
      id = open_chapter(crew, 2)
      crew.artist.send(Server.team.invite(crew.studio, address_of("yui"), :assistant))
      spoiler = NoteChange { page: 1, was: "", now: "The captain dies" }
      _ = worlds.secretly(
        owner: crew.artist,
        outsiders: [joined("mal"), joined("yui"), anonymous()],
        () => {
          work_on(crew.artist, id, :inking, 1)
          crew.artist.post_call(Server.pages.describe(id, [spoiler]))
        },
      )
    },
    except: ["POST /_calls/team/accept"],
  )
}

// These two have a home screen and a board of their own, which are made from the same table.
test "a rival artist and someone who has left can't tell that a chapter exists" {
  set_time_limit(5m)
  two_worlds.run(play, worlds => {
    crew = new_crew()
    crew.artist.send(Server.team.remove(crew.studio, id_of(crew.assistant, crew.studio)))
    rival = joined("mal")
    details = Details { title: "One", page_count: 1 }
    for outsider in [copy rival, copy crew.assistant] {
      own_studio = outsider.send(Server.studios.start("Elsewhere"))
      _ = outsider.send(Server.chapters.open(own_studio, details, in_march(4, 18)))
    }

    opening = Server.chapters.open(crew.studio, details, in_march(9, 12))
    outsiders = [rival, copy crew.assistant]
    opened = worlds.secretly(owner: crew.artist, outsiders, () => crew.artist.post_call(opening))

    // The test can't make up these calls by itself.
    id = json.decode<Text>(opened.body)
    moved = Edit.of(in_march(9, 12), in_march(10, 12))
    for outsider in outsiders {
      _ = outsider.post_call(Server.pages.describe(id, [
        NoteChange { page: 1, was: "", now: "Rain" },
      ]))
      _ = outsider.post_call(Server.chapters.move_deadline(id, moved))
      _ = outsider.post_call(Server.studios.delete(crew.studio))
    }
  })
}

test "only the artist can tell which addresses are invited" {
  set_time_limit(5m)
  two_worlds.run(play, worlds => {
    Crew { studio, artist, assistant, editor } = new_crew()
    _ = worlds.secretly_either(
      owner: artist,
      outsiders: [assistant, editor, anonymous()],
      () => artist.post_call(Server.team.invite(studio, address_of("yui"), :editor)),
      () => artist.post_call(Server.team.invite(studio, address_of("rin"), :editor)),
    )
  })
}
