// What's copied from the Estimates sheet.
import test_tabs { css }
import extra/data_table/clipboard_text
import server/scenarios { wait }
import ../helpers/calendar { tab_in, wait_until }
import ../helpers/chapter_work { estimating, new_year_chapter, textbook_chapter }
import ../helpers/crew { new_crew }
import ../helpers/sheet { cell, Column, column, copy_cells, laptop, open_sheet, row_order, sort_by }
import ../main { play }
import ../pages { NoteChange }

with scenarios

test "a copied time reads as the sheet shows it, and its column sorts by time" with test_tabs {
  play(() => {
    crew = new_crew()
    path = "/chapters/{textbook_chapter(crew)}?tab=estimates"
    tab = tab_in(each("America/Los_Angeles", "UTC", "Asia/Tokyo"), crew.editor, path)
    tab.click(css(cell(2, :finish)))
    expect copy_cells(tab) == "Tue 2 Mar, 13:00"
    tab.press("shift+home")
    expect copy_cells(tab) == "2\t1.00\t6.00\t\t1\tTo ink\tTue 2 Mar, 13:00"
    sort_by(tab, :finish)
    expect column(tab, :page) == ["2", "4", "3", "5", "1"]
  })
}

test "in any time zone, every copied time reads as it's shown, and no note as a formula"
    with test_tabs {
  set_time_limit(2m)
  play(() => {
    wait_until("2027-12-29T18:00")
    crew = new_crew()
    id = new_year_chapter(crew)

    // A spreadsheet would run this note, unless the copy has a ' before each formula.
    note = each("Rain", "=1,=2")
    crew.artist.send(Server.pages.describe(id, [NoteChange { page: 2, was: "", now: note }]))

    // It's 2028 in Japan, and not yet in Los Angeles or Kathmandu.
    wait_until("2028-01-01T00:00")
    var seen = Set<Text>()
    for zone in ["Asia/Tokyo", "America/Los_Angeles", "Asia/Kathmandu"] {
      tab = tab_in(zone, crew.artist, "/chapters/{id}?tab=estimates")
      seen.add(tab.screen())
      tab.click(css(cell(1, :page)))
      tab.press("ctrl+a")
      copied = copy_cells(tab)
      rows = clipboard_text.read(copied)
      expect rows.map(row => row[Int(Column.finish)]) == column(tab, :finish)
      expect rows[1][Int(Column.note)] == note
      expect copied.contains("\"'=1,'=2\"") == (note != "Rain")
    }

    expect seen.size == 1
  })
}

test "a sorted sheet is copied as it's seen, after someone else's entry" with test_tabs {
  play(() => {
    crew = new_crew()
    id = textbook_chapter(crew)
    tab = open_sheet(crew.editor, id, laptop)
    sort_by(tab, :order)
    crew.assistant.send(estimating(id, :backgrounds, 2, 6.00, 0.50))
    wait(2s)
    expect row_order(tab) == "2 4 3 5 1"
    tab.click(css(cell(1, :order)))
    for key in ["shift+end", "shift+down"] { tab.press(key) }
    expect copy_cells(tab) == "5\tTo ink\tThu 4 Mar, 11:30\n1\tTo ink\tTue 2 Mar, 17:00"
  })
}
