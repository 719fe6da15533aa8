// Saving estimates and notes. The sheet has its tests in sheet/, and the mark in
// no_backgrounds.tests.
import test_tabs { css }
import server/scenarios
import ./check_ins
import ./helpers/chapter_work { estimating, open_chapter, textbook_chapter, work_on }
import ./helpers/crew { hired, new_crew, refusal }
import ./main { play }

with scenarios

test "each side changes only its own estimates, and the editor none" {
  play(() => {
    crew = new_crew()
    id = open_chapter(crew, 2)
    for (side, owner, other) in [
      (Side.inking, copy crew.artist, copy crew.assistant),
      (Side.backgrounds, copy crew.assistant, copy crew.artist),
    ] {
      for call in [estimating(id, side, 1, none, 2.50), Server.pages.fill_blanks(id, side, 4.00)] {
        expect crew.editor.send(call) fails e and e.kind is :forbidden
        expect other.send(call) fails e and e.kind is :forbidden
        owner.send(call)
      }

      // Filling the blanks has left page 1 alone.
      expect refusal(owner, estimating(id, side, 1, 2.50, none)) == ""
      expect refusal(owner, estimating(id, side, 2, 4.00, 1.00)) == ""
    }
  })
}

test "one assistant's estimate doesn't overwrite another's unseen" {
  play(() => {
    crew = new_crew()
    (id, yui) = (open_chapter(crew, 2), hired(crew.artist, crew.studio, "yui", :assistant))
    yui.send(estimating(id, :backgrounds, 2, none, 6.00))
    both = Server.pages.estimate(id, :backgrounds, [
      EstimateChange { page: 1, was: none, now: 1.00 },
      EstimateChange { page: 2, was: none, now: 1.00 },
    ])

    expect refusal(crew.assistant, both)
      == "The estimate for page 2 was changed meanwhile, so yours wasn't saved."
    expect refusal(yui, estimating(id, :backgrounds, 1, none, 3.00)) == ""
  })
}

test "an estimate can change until its work is finished" {
  play(() => {
    crew = new_crew()
    (id, aoi) = (open_chapter(crew, 2), copy crew.artist)
    work_on(aoi, id, :inking, 1)
    aoi.send(Server.check_ins.start(id, :inking, 2))
    expect [1, 2, 3].map(page => refusal(aoi, estimating(id, :inking, page, none, 1.00)))
      == ["Page 1 is finished, so its estimate stays as it was.", "", "This chapter has no page 3."]
    expect refusal(crew.assistant, estimating(id, :backgrounds, 1, none, 1.00)) == ""
  })
}

test "only the artist writes a page's note" {
  play(() => {
    crew = new_crew()
    noting =
      Server.pages.describe(open_chapter(crew, 2), [NoteChange { page: 1, was: "", now: "Rain" }])
    expect crew.editor.send(noting) fails e and e.kind is :forbidden
    expect crew.assistant.send(noting) fails e and e.kind is :forbidden
    expect refusal(crew.artist, noting) == ""
    expect refusal(crew.artist, noting).contains("changed meanwhile")
  })
}

// ## Through the page

test "an assistant is asked before overwriting what another saved meanwhile" with test_tabs {
  play(() => {
    crew = new_crew()
    id = textbook_chapter(crew)
    revising = Server.pages.revise(
      id,
      :backgrounds,
      3,
      Edit.of(PageEstimate { hours: 7.00 }, PageEstimate { hours: 9.00 }),
    )
    expect crew.editor.send(revising) fails e and e.kind is :forbidden
    expect crew.artist.send(revising) fails e and e.kind is :forbidden

    yui = hired(crew.artist, crew.studio, "Yui", :assistant).open_tab("/chapters/{id}")
    yui.click("Page 3")
    yui.type("Your estimate, in hours", "5")
    _ = crew.assistant.send(revising)
    yui.click("Save")
    expect yui.has_text(css("dialog"), "while you were editing")
    expect yui.texts(css("dialog li > span")) == ["9h", "9h"]
    yui.click("Keep mine")
    yui.click("Save")
    expect yui.texts(css("dialog li > span")) == ["9h", "5h"]
  })
}
