// Pages that the artist has marked as having no backgrounds. A scene begins on Monday 1 March at
// 18:00, and its chapter is due on Thursday at 18:00.
import calls { Edit, ExportCall }
import tasks
import server/scenarios
import ./account { joined }
import ./board { estimated_chapter }
import ./chapters { open_chapter }
import ./check_ins { refusal, work_on }
import ./main { play }
import ./pages { estimating, PageEstimate }
import ./team { new_crew }

with scenarios

fn marking(id: Str, page: Int) -> ExportCall<()> { Server.pages.mark(id, page, true) }
fn unmarking(id: Str, page: Int) -> ExportCall<()> { Server.pages.mark(id, page, false) }

const page_one_is_marked = "The artist has marked page 1 as having no backgrounds."
const page_one_is_started = "The assistants have already started on page 1's backgrounds."

test "only the artist marks a page, and nobody estimates or starts its backgrounds" {
  play(() => {
    crew = new_crew()
    (id, mal) = (open_chapter(crew, 3), joined("mal"))
    crew.artist.send(marking(id, 1))
    work_on(crew.artist, id, :inking, 1)
    before = crew.editor.send(Server.board.show(id))
    for call in [marking(id, 2), unmarking(id, 1)] {
      expect crew.assistant.send(call) fails e and e.kind is :forbidden
      expect crew.editor.send(call) fails e and e.kind is :forbidden
      expect mal.send(call) fails e and e.kind is :not_found
    }

    for page in [0, 4] {
      expect refusal(crew.artist, marking(id, page)) == "This chapter has no page {page}."
    }

    for call in [
      estimating(id, :backgrounds, 1, none, 2.00),
      estimating(id, :backgrounds, 1, 0.00, none),
      Server.check_ins.start(id, :backgrounds, 1),
    ] {
      expect refusal(crew.assistant, call) == page_one_is_marked
    }

    revised = Edit.of(PageEstimate { hours: 0.00 }, PageEstimate { hours: 2.00 })
    expect crew.assistant.send(Server.pages.revise(id, :backgrounds, 1, revised)) fails e
      and e.message == page_one_is_marked
    expect crew.editor.send(Server.board.show(id)) == before
  })
}

test "a page whose backgrounds are in hand or finished can't be marked" {
  play(() => {
    crew = new_crew()
    id = open_chapter(crew, 1)
    work_on(crew.artist, id, :inking, 1)
    for check_in in [
      Server.check_ins.start(id, :backgrounds, 1),
      Server.check_ins.finish(id, :backgrounds, 1),
    ] {
      crew.assistant.send(check_in)
      expect refusal(crew.artist, marking(id, 1)) == page_one_is_started
      expect refusal(crew.artist, unmarking(id, 1)) == ""
    }
  })
}

test "if the artist marks a page just as the assistants start it, only one succeeds" {
  play(() => {
    crew = new_crew()
    id = estimated_chapter(crew, [(1.00, 1.00)])
    work_on(crew.artist, id, :inking, 1)
    racers = [
      (copy crew.artist, marking(id, 1)),
      (copy crew.assistant, Server.check_ins.start(id, :backgrounds, 1)),
    ]

    simulate(only: [], () => {
      refusals = tasks.map_index(2, i => refusal(racers[i].0, racers[i].1))
      expect refusals == ["", page_one_is_marked] or refusals == [page_one_is_started, ""]
    })
  })
}
