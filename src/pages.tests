import calls { ExportCall }
import server/scenarios
import ./chapters { open_chapter }
import ./check_ins { refusal, work_on }
import ./main { play }
import ./team { hired, new_crew }

with scenarios

pub fn estimating(
  id: Str,
  side: Side,
  page: Int,
  was: Estimate?,
  now: Estimate?,
) -> ExportCall<()> {
  Server.pages.estimate(id, side, [EstimateChange { page, was, now }])
}

test "each side changes only its own estimates, and the editor none" {
  play(() => {
    crew = new_crew()
    id = open_chapter(crew, 2)
    for (side, owner, other) in [
      (Side.inking, copy crew.artist, copy crew.assistant),
      (Side.backgrounds, copy crew.assistant, copy crew.artist),
    ] {
      for call in [estimating(id, side, 1, none, 2.50), Server.pages.fill_blanks(id, side, 4.00)] {
        expect crew.editor.send(call) fails e and e.kind is :forbidden
        expect other.send(call) fails e and e.kind is :forbidden
        owner.send(call)
      }

      // Filling the blanks has left page 1 alone.
      expect refusal(owner, estimating(id, side, 1, 2.50, none)) == ""
      expect refusal(owner, estimating(id, side, 2, 4.00, 1.00)) == ""
    }
  })
}

test "one assistant's estimate doesn't overwrite another's unseen" {
  play(() => {
    crew = new_crew()
    (id, yui) = (open_chapter(crew, 2), hired(crew.artist, crew.studio, "yui", :assistant))
    yui.send(estimating(id, :backgrounds, 2, none, 6.00))
    both = Server.pages.estimate(id, :backgrounds, [
      EstimateChange { page: 1, was: none, now: 1.00 },
      EstimateChange { page: 2, was: none, now: 1.00 },
    ])

    expect refusal(crew.assistant, both)
      == "The estimate for page 2 was changed meanwhile, so yours wasn't saved."
    expect refusal(yui, estimating(id, :backgrounds, 1, none, 3.00)) == ""
  })
}

test "an estimate can change until its work is finished" {
  play(() => {
    crew = new_crew()
    (id, aoi) = (open_chapter(crew, 2), copy crew.artist)
    work_on(aoi, id, :inking, 1)
    aoi.send(Server.check_ins.start(id, :inking, 2))
    expect [1, 2, 3].map(page => refusal(aoi, estimating(id, :inking, page, none, 1.00)))
      == ["Page 1 is finished, so its estimate stays as it was.", "", "This chapter has no page 3."]
    expect refusal(crew.assistant, estimating(id, :backgrounds, 1, none, 1.00)) == ""
  })
}

test "only the artist writes a page's note" {
  play(() => {
    crew = new_crew()
    noting =
      Server.pages.describe(open_chapter(crew, 2), [NoteChange { page: 1, was: "", now: "Rain" }])
    expect crew.editor.send(noting) fails e and e.kind is :forbidden
    expect crew.assistant.send(noting) fails e and e.kind is :forbidden
    expect refusal(crew.artist, noting) == ""
    expect refusal(crew.artist, noting).contains("changed meanwhile")
  })
}
