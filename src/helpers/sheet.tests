// Reading the Estimates sheet, and typing in it.
import test_tabs { BrowserTab, css }
import server/scenarios { TestClient, wait }
import ../../share/roles { Side }
import ./chapter_work { board_of }
import ./crew { Crew }

// From left to right.
pub table Column | heading: Str {
  page           | "Page"
  inking         | "Inking (h)"
  backgrounds    | "Backgrounds (h)"
  note           | "What's on it"
  order          | "Order"
  status         | "Status"
  finish         | "Finished by"
}

pub const laptop = (1366, 768)

pub fn open_sheet(person: TestClient, id: Str, size: (Int, Int)) -> BrowserTab {
  tab = person.open_tab("/")
  tab.resize(size.0, size.1)
  tab.visit("/chapters/{id}?tab=estimates")
  tab
}

// A selector for one cell. The top row is 1.
pub fn cell(row: Int, which: Column) -> Text {
  "tbody tr[aria-rowindex='{row + 1}'] > :nth-child({Int(which) + 1})"
}

pub fn column(tab: BrowserTab, which: Column) -> List<Text> {
  tab.texts(css("tbody tr[aria-rowindex] > :nth-child({Int(which) + 1})"))
}

// The page numbers from top to bottom, as in "2 1 3".
pub fn row_order(tab: BrowserTab) -> Text { column(tab, :page).join(" ") }

pub fn sort_by(tab: BrowserTab, which: Column) {
  tab.click(css("thead button", showing: which.heading))
}

pub fn enter(tab: BrowserTab, row: Int, which: Column, text: Str) {
  tab.double_click(css(cell(row, which)))
  finish_entry(tab, text)
}

// For a cell that's already being edited.
pub fn finish_entry(tab: BrowserTab, text: Str) {
  tab.type(css("tbody input"), text)
  tab.press("enter")
}

pub fn copy_cells(tab: BrowserTab) -> Text {
  tab.press("ctrl+c")
  tab.copied() else panic("nothing was copied")
}

// A side's hours as the server has them, by page number. A blank is "-".
pub fn saved_hours(crew: Crew, id: Str, side: Side) -> Text {
  wait(1s)
  pages = board_of(crew, id).pages.sorted_by(page => page.number)
  estimates =
    pages.map(it => if side is :inking { it.inking.estimate } else { it.backgrounds.estimate })
  estimates.map(it => it.map(hours => "{hours.units / 100}") else "-").join(" ")
}
