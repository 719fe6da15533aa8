// The labels on the timeline's bars. These tests need a real layout, so they run in Chromium.
import test_tabs { BrowserTab, css }
import server/scenarios
import ../share/hours { Estimate }
import ./board { estimated_chapter }
import ./main { play }
import ./team { new_crew }

with scenarios

test "ten minutes on page 18 don't read as page 1" with test_tabs {
  play(() => {
    crew = new_crew()
    var hours = List.filled(19, (Estimate(3.00), Estimate(3.00)))
    hours[17].0 = 0.17
    tab = crew.editor.open_tab("/chapters/{estimated_chapter(crew, hours)}")
    tab.resize(each(1280, 360), 800)
    lane = ".day:nth-child(2) .lane-inking"
    first = css("{lane} .bar:nth-child(1)")
    expect not tab.overflows_horizontally(first)
    expect tab.texts(css("{lane} .bar"))[..2] == ["", "1"]
    tab.hover(first)
    expect test_tabs.becomes_true(
      2s,
      () => tab.has_text(test_tabs.role(:tooltip), "Inking, page 18:"),
    )
  })
}
