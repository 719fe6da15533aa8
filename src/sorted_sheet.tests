// The order of the Estimates sheet's rows.
import test_tabs { BrowserTab, css }
import server/scenarios { wait }
import ./board { textbook_chapter }
import ./main { play }
import ./pages { cell, column, estimating }
import ./sheet { backgrounds_column, inking_column, open_sheet, saved }
import ./team { new_crew }

with scenarios

const laptop = (1366, 768)

fn sort_by(tab: BrowserTab, heading: Str) { tab.click(css("thead button", text: heading)) }

fn rows(tab: BrowserTab) -> Text { column(tab, 1).join(" ") }

fn type_down(tab: BrowserTab, digits: Str) {
  for digit in digits.words() {
    for key in [digit, "enter"] { tab.press(key) }
    wait(2s)
  }
}

test "typing down a sheet that's sorted by Order reaches each page once" with test_tabs {
  play(() => {
    crew = new_crew()
    id = textbook_chapter(crew)
    tab = open_sheet(crew.assistant, id, laptop)
    sort_by(tab, "Order")
    tab.click(css(cell(1, backgrounds_column)))
    type_down(tab, "1 2 3 4 5")
    expect saved(crew, id, :backgrounds) == "5 1 3 2 4"
    expect rows(tab) == "2 4 3 5 1" and column(tab, 5) == ["1", "5", "4", "3", "2"]
    sort_by(tab, "Order")
    expect rows(tab) == "2 1 5 3 4"
    sort_by(tab, "Order")
    expect rows(tab) == "4 3 5 1 2"
  })
}

test "typing down the column that sorts the sheet reaches each page once" with test_tabs {
  play(() => {
    crew = new_crew()
    id = textbook_chapter(crew)
    tab = open_sheet(crew.artist, id, laptop)
    sort_by(tab, "Inking (h)")
    expect rows(tab) == "2 4 1 3 5"
    tab.click(css(cell(1, inking_column)))
    type_down(tab, "9 8")
    if each(false, true) {
      crew.assistant.send(estimating(id, :backgrounds, 4, 8.00, 1.00))
    }

    type_down(tab, "7 6 4")
    expect saved(crew, id, :inking) == "7 9 6 8 4"
  })
}
