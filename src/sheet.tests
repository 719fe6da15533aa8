// Which cells a person chooses on the Estimates sheet. These need a real layout, so they run in
// Chromium.
import test_tabs { BrowserTab, css }
import server/scenarios { TestClient, wait }
import ../share/hours { Estimate }
import ../share/roles { Side }
import ./board { estimated_chapter }
import ./main { play }
import ./pages { cell }
import ./team { Crew, new_crew }

with scenarios

const inking_column = 2
const backgrounds_column = 3

fn open_sheet(person: TestClient, id: Str, size: (Int, Int)) -> BrowserTab {
  tab = person.open_tab("/")
  tab.resize(size.0, size.1)
  tab.visit("/chapters/{id}?tab=estimates")
  tab
}

// A side's hours as the server has them, by page number. A blank is "-".
fn saved(crew: Crew, id: Str, side: Side) -> Text {
  wait(1s)
  pages = crew.editor.send(Server.board.show(id)).pages.sorted_by(page => page.number)
  estimates =
    pages.map(it => if side is :inking { it.inking.estimate } else { it.backgrounds.estimate })
  estimates.map(it => it.map(hours => "{hours.units / 100}") else "-").join(" ")
}

// A place in the window. A person's hand stays there if the page moves, where a step that names a
// cell would follow it.
data Spot { x: F64, y: F64 }

fn middle_of(tab: BrowserTab, row: Int, column: Int) -> Spot {
  box = tab.bounding_box(css(cell(row, column)))
  Spot { x: box.x + box.width / 2.0, y: box.y + box.height / 2.0 }
}

fn point_at(tab: BrowserTab, spot: Spot) {
  body = tab.bounding_box(css("body"))
  tab.point_at(css("body"), spot.x - body.x, spot.y - body.y)
}

fn tap_at(tab: BrowserTab, spot: Spot) {
  body = tab.bounding_box(css("body"))
  tab.finger_down(css("body"), spot.x - body.x, spot.y - body.y)
  tab.finger_up()
}

fn replace_text(tab: BrowserTab, text: Str) {
  tab.type(css("tbody input"), text)
  tab.press("enter")
}

fn nineteen_pages(crew: Crew) -> Text {
  estimated_chapter(crew, List.filled(19, (Estimate(2.00), Estimate(3.00))))
}

test "a first double click or double tap edits the page that's under it" with test_tabs {
  set_time_limit(2m)
  play(() => {
    crew = new_crew()
    id = nineteen_pages(crew)
    (size, is_artist) = (each((1366, 768), (1920, 1080), (390, 800)), each(false, true))
    tab = open_sheet(if is_artist { crew.artist } else { crew.assistant }, id, size)
    own = if is_artist { inking_column } else { backgrounds_column }
    if size.0 == 390 {
      spot = middle_of(tab, 1, own)
      for _ in 0..2 { tap_at(tab, spot) }
    } else {
      tab.double_click(css(cell(1, own)))
    }

    replace_text(tab, "7")
    expect saved(crew, id, :inking) == (if is_artist { "7" } else { "2" }) + " 2".repeat(18)
    expect saved(crew, id, :backgrounds) == (if is_artist { "3" } else { "7" }) + " 3".repeat(18)
  })
}

test "a first click chooses one cell to clear or paste over" with test_tabs {
  play(() => {
    crew = new_crew()
    id = nineteen_pages(crew)
    tab = open_sheet(crew.assistant, id, (1366, 768))
    point_at(tab, middle_of(tab, 1, backgrounds_column))
    tab.pointer_down()
    wait(100ms)
    tab.pointer_up()
    entry = each("-", "7")
    if entry == "-" { tab.press("delete") } else { tab.paste(css("[role=grid]"), entry) }
    expect saved(crew, id, :backgrounds) == entry + " 3".repeat(18)
  })
}

test "a first drag chooses just the cells that it covers" with test_tabs {
  play(() => {
    crew = new_crew()
    id = nineteen_pages(crew)
    tab = open_sheet(crew.assistant, id, (1366, 768))
    (from, to) = (middle_of(tab, 1, backgrounds_column), middle_of(tab, 3, backgrounds_column))
    point_at(tab, from)
    tab.pointer_down()
    point_at(tab, to)
    tab.pointer_up()
    tab.press("delete")
    expect saved(crew, id, :backgrounds) == "- - -" + " 3".repeat(16)
  })
}
