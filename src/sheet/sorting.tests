// The order of the Estimates sheet's rows.
import calls { Edit }
import random
import test_tabs { BrowserTab, css }
import server/scenarios { wait }
import ../../share/hours { Estimate, Hours }
import ../chapters { Details }
import ../helpers/chapter_work {
  board_of, estimated_chapter, estimating, marking_page, textbook_chapter, work_on,
}
import ../helpers/crew { Crew, new_crew }
import ../helpers/sheet {
  cell, Column, column, laptop, open_sheet, row_order, saved_hours, sort_by,
}
import ../main { play }
import ../pages { NoteChange }

with scenarios

fn type_down(tab: BrowserTab, digits: Str) {
  for digit in digits.words() {
    for key in [digit, "enter"] { tab.press(key) }
    wait(2s)
  }
}

test "clicks on a heading sort up, then down, and then by page again" with test_tabs {
  play(() => {
    crew = new_crew()
    tab = open_sheet(crew.editor, textbook_chapter(crew), laptop)
    for expected in ["2 4 3 5 1", "1 5 3 4 2", "1 2 3 4 5"] {
      sort_by(tab, :finish)
      expect row_order(tab) == expected
    }
  })
}

// The order of inking is 3, 2, 1, 4. Page 4 is marked, so it counts as 0 hours of backgrounds.
test "each column sorts by its own values, with blanks last and ties in the order of inking"
    with test_tabs {
  play(() => {
    crew = new_crew()
    id = estimated_chapter(crew, [(2.00, 10.00), (1.00, 5.00), (2.00, 9.00), (10.00, 7.00)])
    crew.artist.send(Server.pages.describe(id, [
      NoteChange { page: 1, was: "", now: "Panel 10" },
      NoteChange { page: 3, was: "", now: "panel 2" },
      NoteChange { page: 4, was: "", now: "Fog" },
    ]))

    crew.artist.send(marking_page(id, 4))
    work_on(crew.artist, id, :inking, 3)
    tab = open_sheet(crew.editor, id, laptop)
    for (which, up, down) in [
      (Column.inking, "2 3 1 4", "4 3 1 2"),
      (Column.backgrounds, "4 2 3 1", "1 3 2 4"),
      (Column.note, "4 3 1 2", "1 3 4 2"),
      (Column.order, "3 2 1 4", "4 1 2 3"),
      (Column.status, "3 2 1 4", "2 1 4 3"),
      (Column.finish, "3 4 2 1", "1 2 4 3"),
      (Column.page, "1 2 3 4", "4 3 2 1"),
    ] {
      for expected in [up, down] {
        sort_by(tab, which)
        expect row_order(tab) == expected
      }
    }
  })
}

test "typing down a sheet that's sorted by Order reaches each page once" with test_tabs {
  play(() => {
    crew = new_crew()
    id = textbook_chapter(crew)
    tab = open_sheet(crew.assistant, id, laptop)
    sort_by(tab, :order)
    tab.click(css(cell(1, :backgrounds)))
    type_down(tab, "1 2 3 4 5")
    expect saved_hours(crew, id, :backgrounds) == "5 1 3 2 4"
    expect row_order(tab) == "2 4 3 5 1" and column(tab, :order) == ["1", "5", "4", "3", "2"]
    sort_by(tab, :order)
    expect row_order(tab) == "2 1 5 3 4"
    sort_by(tab, :order)
    expect row_order(tab) == "4 3 5 1 2"
  })
}

test "typing down the column that sorts the sheet reaches each page once" with test_tabs {
  play(() => {
    crew = new_crew()
    id = textbook_chapter(crew)
    tab = open_sheet(crew.artist, id, laptop)
    sort_by(tab, :inking)
    expect row_order(tab) == "2 4 1 3 5"
    tab.click(css(cell(1, :inking)))
    type_down(tab, "9 8")
    if each(false, true) {
      crew.assistant.send(estimating(id, :backgrounds, 4, 8.00, 1.00))
    }

    type_down(tab, "7 6 4")
    expect saved_hours(crew, id, :inking) == "7 9 6 8 4"
  })
}

// The artist changes a page's inking hours, its note and its status.
fn meddle(crew: Crew, id: Str, edit rng: random.Rng) {
  waiting = board_of(crew, id).pages.filter(it => it.inking.progress is :waiting)
  page = rng.choice(waiting) else panic("every page is inked")
  hours = Estimate(Hours.units(100 * rng.between(1, 9)))
  crew.artist.send(estimating(id, :inking, page.number, page.inking.estimate, hours))
  note = NoteChange { page: page.number, was: page.note, now: ["Fog", "Rain", "Sun"][rng.below(3)] }
  crew.artist.send(Server.pages.describe(id, [note]))
  if rng.below(2) == 0 { work_on(crew.artist, id, :inking, page.number) }
}

fn lines(tab: BrowserTab) -> List<Text> { tab.texts(css("tbody tr[aria-rowindex]")) }

test "however it's sorted, no entry moves a row, until its heading is clicked" with test_tabs {
  set_time_limit(3m)
  play(() => {
    crew = new_crew()
    id = textbook_chapter(crew)
    seed = each(0..2 * Column.all.size)
    var rng = random.new(seed)
    (heading, clicks) = (Column.all[seed / 2], 1 + seed % 2)
    tab = open_sheet(crew.assistant, id, laptop)
    for _ in 0..clicks { sort_by(tab, heading) }
    seen = column(tab, :page)
    tab.click(css(cell(1, :backgrounds)))
    var typed = List.filled(5, Text(""))
    for page in seen {
      meddle(crew, id, edit rng)
      hours = "{rng.between(1, 9)}"
      typed[(page.to_int() else panic("a row has no number")) - 1] = hours
      type_down(tab, hours)
      expect column(tab, :page) == seen
    }

    expect saved_hours(crew, id, :backgrounds) == typed.join(" ")

    // It has the same figures as a sheet that's just been opened and sorted in the same way.
    fresh = open_sheet(crew.editor, id, laptop)
    for _ in 0..clicks { sort_by(fresh, heading) }
    expect lines(tab).sorted() == lines(fresh).sorted()
    if lines(tab) != lines(fresh) { sort_by(tab, heading) }
    expect lines(tab) == lines(fresh)
  })
}

test "pages that are added go below a sorted sheet's rows" with test_tabs {
  play(() => {
    crew = new_crew()
    id = textbook_chapter(crew)
    tab = open_sheet(crew.assistant, id, laptop)
    sort_by(tab, :order)
    var details = board_of(crew, id).details
    for (page_count, expected) in [(7, "2 4 3 5 1 6 7"), (3, "2 3 1")] {
      resized = Edit.of(details, Details { ..details, page_count })
      details = crew.artist.send(Server.chapters.change(id, resized))
      wait(2s)
      expect row_order(tab) == expected
    }
  })
}

test "a heading that's clicked with Shift settles ties, and blanks go last" with test_tabs {
  play(() => {
    crew = new_crew()
    id = estimated_chapter(crew, [(2.00, 10.00), (1.00, 5.00), (2.00, 9.00), (1.00, 4.00)])
    crew.assistant.send(estimating(id, :backgrounds, 4, 4.00, none))
    tab = open_sheet(crew.editor, id, laptop)
    sort_by(tab, :inking)
    tab.key_down("shift")
    sort_by(tab, :backgrounds)
    tab.key_up("shift")
    expect row_order(tab) == "2 4 3 1"
    for expected in ["2 3 1 4", "1 3 2 4", "1 2 3 4"] {
      sort_by(tab, :backgrounds)
      expect row_order(tab) == expected
    }
  })
}
