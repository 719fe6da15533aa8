// Which cells a person chooses on the Estimates sheet. These need a real layout, so they run in
// Chromium.
import calls { Edit, Seen }
import random
import test_tabs { BoundingBox, BrowserTab, css }
import server/scenarios { wait }
import ../../share/hours { Estimate }
import ../../share/roles { Side }
import ../chapter { Title }
import ../chapters { Details }
import ../helpers/chapter_work { board_of, estimated_chapter, estimating, open_chapter }
import ../helpers/crew { Crew, new_crew }
import ../helpers/sheet { cell, Column, column, finish_entry, laptop, open_sheet, saved_hours }
import ../main { play }
import ../studios

with scenarios

// A place in the window. A person's hand stays there if the page moves, where a step that names a
// cell would follow it.
data Spot { x: F64, y: F64 }

fn middle_of(tab: BrowserTab, row: Int, which: Column) -> Spot {
  box = tab.bounding_box(css(cell(row, which)))
  Spot { x: box.x + box.width / 2.0, y: box.y + box.height / 2.0 }
}

fn point_at(tab: BrowserTab, spot: Spot) {
  body = tab.bounding_box(css("body"))
  tab.point_at(css("body"), spot.x - body.x, spot.y - body.y)
}

fn click_at(tab: BrowserTab, spot: Spot) {
  point_at(tab, spot)
  tab.pointer_down()
  wait(100ms)
  tab.pointer_up()
}

fn touch_at(tab: BrowserTab, spot: Spot) {
  body = tab.bounding_box(css("body"))
  tab.finger_down(css("body"), spot.x - body.x, spot.y - body.y)
}

fn tap_at(tab: BrowserTab, spot: Spot) {
  touch_at(tab, spot)
  tab.finger_up()
}

fn nineteen_pages(crew: Crew) -> Text {
  estimated_chapter(crew, List.filled(19, (Estimate(2.00), Estimate(3.00))))
}

test "a first double click or double tap edits the page that's under it" with test_tabs {
  set_time_limit(2m)
  play(() => {
    crew = new_crew()
    id = nineteen_pages(crew)
    (size, is_artist) = (each((1366, 768), (1920, 1080), (390, 800)), each(false, true))
    tab = open_sheet(if is_artist { crew.artist } else { crew.assistant }, id, size)
    own: Column = if is_artist { :inking } else { :backgrounds }
    if size.0 == 390 {
      spot = middle_of(tab, 1, own)
      for _ in 0..2 { tap_at(tab, spot) }

      // A test's taps don't make the dblclick that a phone's do.
      tab.press("enter")
    } else {
      tab.double_click(css(cell(1, own)))
    }

    finish_entry(tab, "7")
    expect saved_hours(crew, id, :inking) == (if is_artist { "7" } else { "2" }) + " 2".repeat(18)
    expect saved_hours(crew, id, :backgrounds)
      == (if is_artist { "3" } else { "7" }) + " 3".repeat(18)
  })
}

test "a first click chooses one cell to clear or paste over" with test_tabs {
  play(() => {
    crew = new_crew()
    id = nineteen_pages(crew)
    tab = open_sheet(crew.assistant, id, laptop)
    click_at(tab, middle_of(tab, 1, :backgrounds))
    entry = each("-", "7")
    if entry == "-" { tab.press("delete") } else { tab.paste(css("[role=grid]"), entry) }
    expect saved_hours(crew, id, :backgrounds) == entry + " 3".repeat(18)
  })
}

test "a first drag chooses just the cells that it covers" with test_tabs {
  play(() => {
    crew = new_crew()
    id = nineteen_pages(crew)
    tab = open_sheet(crew.assistant, id, laptop)
    (from, to) = (middle_of(tab, 1, :backgrounds), middle_of(tab, 3, :backgrounds))
    point_at(tab, from)
    tab.pointer_down()
    point_at(tab, to)
    tab.pointer_up()
    tab.press("delete")
    expect saved_hours(crew, id, :backgrounds) == "- - -" + " 3".repeat(16)
  })
}

// The warning of a guess, and the form that fills the blanks, come and go above the sheet.
test "a click that saves the last blank, or the first, chooses the cell that's under it"
    with test_tabs {
  play(() => {
    crew = new_crew()
    id = estimated_chapter(crew, List.filled(5, (Estimate(1.00), Estimate(1.00))))
    has_blank = each(true, false)
    if has_blank {
      crew.assistant.send(estimating(id, :backgrounds, 5, 1.00, none))
    }

    tab = open_sheet(crew.assistant, id, (1920, 1080))
    if has_blank {
      tab.click(css(cell(5, :backgrounds)))
      tab.press("7")
    } else {
      tab.double_click(css(cell(1, :backgrounds)))
      tab.type(css("tbody input"), "")
    }

    click_at(tab, middle_of(tab, if has_blank { 1 } else { 5 }, :backgrounds))
    for key in ["9", "enter"] { tab.press(key) }
    expect saved_hours(crew, id, :backgrounds) == if has_blank { "9 1 1 1 7" } else { "- 1 1 1 9" }
    expect tab.count(css(".alert"), showing: "partly a guess") == Int(not has_blank)
  })
}

// ## Any press, anywhere

type Gesture = click | unsteady_click | double_click | slow_double_click | tap | double_tap

fn make(tab: BrowserTab, gesture: Gesture, spot: Spot) {
  match gesture {
    :click => click_at(tab, spot)
    :unsteady_click => {
      point_at(tab, spot)
      tab.pointer_down()
      wait(100ms)
      point_at(tab, Spot { x: spot.x + 1.0, y: spot.y + 1.0 })
      tab.pointer_up()
    }
    :double_click => {
      point_at(tab, spot)
      tab.double_click(css("body"))
    }
    :slow_double_click => for _ in 0..2 { click_at(tab, spot) }
    :tap => tap_at(tab, spot)
    :double_tap => for _ in 0..2 { tap_at(tab, spot) }
  }
}

// Each cell that can be pressed, with the part of it that shows. The window's bar, the headings
// and the page numbers stay in front of the cells.
fn cells_in_view(tab: BrowserTab, height: Int) -> List<(Text, BoundingBox)> {
  (bar, sheet) = (tab.bounding_box(css(".shell > header")), tab.bounding_box(css(".estimates")))
  corner = tab.bounding_box(css("thead th:first-child"))
  (left, right) = (corner.x + corner.width, sheet.x + sheet.width)
  top = max(bar.y + bar.height, corner.y + corner.height)
  bottom = min(F64(height), sheet.y + sheet.height)
  pages = column(tab, :page).filter_map(text => text.to_int())
  var found = List<(Text, BoundingBox)>()
  for i, box in tab.bounding_boxes(css("tbody tr[aria-rowindex] > *")) {
    (x, y) = (max(box.x, left), max(box.y, top))
    (wide, tall) = (min(box.x + box.width, right) - x, min(box.y + box.height, bottom) - y)
    if wide >= 8.0 and tall >= 8.0 {
      target = cell(pages[i / Column.all.size], Column.all[i % Column.all.size])
      found.push((target, BoundingBox { x, y, width: wide, height: tall }))
    }
  }

  found
}

// A spot near a corner of a cell, which is most often in the first or the last row that shows.
fn any_spot(tab: BrowserTab, edit rng: random.Rng, height: Int) -> (Text, Spot) {
  cells = cells_in_view(tab, height)
  near_end = rng.below(min(cells.size, 6))
  index = [near_end, rng.below(cells.size), cells.size - 1 - near_end][rng.below(3)]
  (target, box) = cells[index]
  x = box.x + [3.0, box.width - 4.0][rng.below(2)]
  y = box.y + [3.0, box.height - 4.0][rng.below(2)]
  (target, Spot { x, y })
}

fn expect_only_chosen(tab: BrowserTab, target: Str) {
  expect tab.count(css("tbody [aria-selected=true]")) == 1
  expect tab.attribute(css(target), "aria-selected") == "true"
  expect tab.count(css("tbody input")) == tab.count(css("{target} input"))
}

const windows: List<(Int, Int)> = [(1366, 768), (1920, 1080), (768, 600), (390, 800)]

test "however the sheet is scrolled, any press chooses just the cell that's under it"
    with test_tabs {
  set_time_limit(3m)
  play(() => {
    crew = new_crew()
    seed = each(0..windows.size)
    (size, page_count) = (windows[seed], [19, 40][seed % 2])
    id = estimated_chapter(crew, List.filled(page_count, (Estimate(2.00), Estimate(3.00))))
    tab = open_sheet(crew.artist, id, size)
    var rng = random.new(seed)
    for step in 0..18 {
      // The sheet may have the focus, or be editing a cell, or neither.
      match rng.below(3) {
        0 => tab.focus("All chapters")
        1 => if tab.is_focused(css("[role=grid]")) { tab.press("enter") }
        else => {}
      }

      tab.scroll_by(css(".shell > header"), 0.0, F64(rng.between(-400, 300)))
      (across, down) = (F64(rng.between(-90, 110)), F64(rng.between(-90, 110)))
      tab.scroll_by(css(any_spot(tab, edit rng, size.1).0), across, down)
      (target, spot) = any_spot(tab, edit rng, size.1)
      make(tab, Gesture.all[step % Gesture.all.size], spot)
      expect_only_chosen(tab, target)

      // A finger that lands only to scroll chooses nothing.
      touch_at(tab, any_spot(tab, edit rng, size.1).1)
      tab.cancel_touch()
      expect_only_chosen(tab, target)
      wait(1s)
    }
  })
}

// Each of these adds lines above the sheet, and takes them away when it's made again.
type Upheaval = blank_inking | blank_backgrounds | long_title | other_chapter

fn toggle(crew: Crew, id: Str, upheaval: Upheaval) {
  board = board_of(crew, id)
  first = board.pages.first_where(page => page.number == 1) else panic("there's no page 1")
  match upheaval {
    :blank_inking | :blank_backgrounds => {
      (person, side, was) = if upheaval is :blank_inking {
        (copy crew.artist, Side.inking, first.inking.estimate)
      } else {
        (copy crew.assistant, Side.backgrounds, first.backgrounds.estimate)
      }

      person.send(estimating(id, side, 1, was, if was is none { 99.00 } else { none }))
    }
    :long_title => {
      title: Title = if board.details.title.size > 20 { "One" } else { "Wow ".repeat(19) + "Wow" }
      renamed = Edit.of(board.details, Details { ..board.details, title })
      _ = crew.artist.send(Server.chapters.change(id, renamed))
    }
    :other_chapter => if board.other_open_chapters == 0 {
      _ = open_chapter(crew, 1, "Extra")
    } else {
      for listed in crew.artist.send(Server.studios.mine())[0].chapters {
        if listed.id == id { continue }
        seen = Seen.of(Details { title: "Extra", page_count: 1 })
        crew.artist.send(Server.chapters.delete(listed.id, seen))
      }
    }
  }

  wait(2s)
}

test "whatever comes or goes above the sheet during a press, it chooses the cell that it began on"
    with test_tabs {
  set_time_limit(3m)
  play(() => {
    crew = new_crew()
    seed = each(0..windows.size)
    (size, page_count) = (windows[seed], [19, 5][seed % 2])
    id = estimated_chapter(crew, List.filled(page_count, (Estimate(2.00), Estimate(3.00))))
    var rng = random.new(seed)
    for upheaval in rng.sample(Upheaval.all, 2) { toggle(crew, id, upheaval) }
    tab = open_sheet(crew.assistant, id, size)
    for step in 0..12 {
      // The window is at its top, at its bottom, or as the last press left it.
      tab.scroll_by(css(".shell > header"), 0.0, [-2_000.0, 2_000.0, 0.0][rng.below(3)])
      if cells_in_view(tab, size.1).is_empty() { tab.scroll_by(css(".shell > header"), 0.0, 300.0) }
      (target, spot) = any_spot(tab, edit rng, size.1)
      upheaval = Upheaval.all[step % Upheaval.all.size]
      match rng.below(3) {
        0 => {
          point_at(tab, spot)
          tab.pointer_down()
          toggle(crew, id, upheaval)
          point_at(tab, Spot { x: spot.x + 1.0, y: spot.y + 1.0 })
          tab.pointer_up()
        }
        1 => {
          touch_at(tab, spot)
          toggle(crew, id, upheaval)
          tab.finger_up()
        }
        else => {
          click_at(tab, spot)
          toggle(crew, id, upheaval)
          click_at(tab, spot)
        }
      }

      expect_only_chosen(tab, target)
    }
  })
}

test "typing down a long sheet scrolls it only to keep the cursor in view" with test_tabs {
  play(() => {
    crew = new_crew()
    tab = open_sheet(crew.assistant, nineteen_pages(crew), (1366, 768))
    first_row = middle_of(tab, 1, :backgrounds)
    click_at(tab, first_row)
    for row in 2..=12 {
      for key in ["4", "enter"] { tab.press(key) }
      box = tab.bounding_box(css(cell(row, :backgrounds)))
      expect box.y + box.height <= 769.0
      expect box.y + box.height >= 767.0 or middle_of(tab, 1, :backgrounds) == first_row
    }
  })
}
