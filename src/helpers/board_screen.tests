// Reading a chapter's board as a person sees it.
import test_tabs { BrowserTab, css }
import ../../share/roles { Side }
import ./crew { Crew }

// Reads the finish and the verdict from the home screen and the board, and returns the board.
pub fn expect_finish(crew: Crew, id: Str, finish: Str, verdict: Str) -> BrowserTab {
  tab = crew.editor.open_tab("/")
  expect tab.texts(css(".finish-label + strong")) == [finish]
  expect tab.texts(css(".verdict")) == [verdict]
  tab.visit("/chapters/{id}")
  expect tab.texts(css("#finish dd")) == [finish, verdict]
  tab
}

// Reads the board and the home screen. An overdue page isn't said when it should be done.
pub fn expect_ends(crew: Crew, id: Str, side: Side, page_end: Str, finish: Str) {
  tab = crew.editor.open_tab("/chapters/{id}")
  expect tab.has_text(css("#desk-{side.name}"), "It should be done {page_end}.")
  expect tab.texts(css("#finish dd"))[0] == finish
  tab.visit("/")
  expect tab.texts(css(".finish-label + strong")) == [finish]
  tab.close()  // Otherwise it's redrawn for each minute that the scene waits.
}

// The headings on the artist's card and on the assistants'.
pub fn headlines(tab: BrowserTab) -> List<Text> { tab.texts(css(".desk h2")) }

pub fn still_to_ink(tab: BrowserTab) -> List<Text> { tab.texts(css("#waiting-pages text")) }

// ## One lane of one day on the timeline. The first day is 1.

// Each bar, as its label, left edge and width.
pub fn bars(tab: BrowserTab, day: Int, side: Side) -> List<Text> {
  labels =
    tab.texts(css("{lane(day, side)} .bar")).map(it => if it.is_empty() { "idle" } else { it })
  places = places_of(tab, lane(day, side), ".bar")
  List.filled_by(labels.size, i => "{labels[i]} {places[i]}")
}

// Each shaded part, as its left edge and width.
pub fn shading(tab: BrowserTab, day: Int, side: Side) -> List<Text> {
  places_of(tab, lane(day, side), ".time-off")
}

fn lane(day: Int, side: Side) -> Text { ".day:nth-child({day + 1}) .lane-{side.name}" }

fn places_of(tab: BrowserTab, parent: Str, class: Str) -> List<Text> {
  List.filled_by(tab.count(css("{parent} > {class}")), i => {
    style = tab.attribute(css("{parent} > :nth-child({i + 1} of {class})"), "style") else ""
    style.replace("left: ", "").replace("width: ", "").replace(";", "")
  })
}
