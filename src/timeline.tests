// The labels on the timeline's bars. These tests need a real layout, so they run in Chromium.
import test_tabs { BoundingBox, BrowserTab, css }
import server/scenarios { move_clock }
import ../share/hours { Estimate, Hours }
import ./helpers/chapter_work { estimated_chapter, work_on }
import ./helpers/crew { new_crew }
import ./helpers/timetables { round_the_clock, set_hours, usual_hours }
import ./main { play }

with scenarios

test "ten minutes on page 18 don't read as page 1" with test_tabs {
  play(() => {
    crew = new_crew()
    var hours = List.filled(19, (Estimate(3.00), Estimate(3.00)))
    hours[17].0 = 0.17
    tab = crew.editor.open_tab("/chapters/{estimated_chapter(crew, hours)}")

    // In a shorter window, hovering would scroll to the bar, and a scroll hides the tooltip.
    tab.resize(each(1280, 360), 3_000)
    lane = ".day:nth-child(2) .lane-inking"
    first = css("{lane} .bar:nth-child(1)")
    expect not tab.overflows_horizontally(first)
    expect tab.texts(css("{lane} .bar"))[..2] == ["", "1"]
    tab.hover(first)
    expect test_tabs.becomes_true(
      2s,
      () => tab.count(test_tabs.role(:tooltip), showing: "Inking, page 18:") == 1,
    )
  })
}

// No label is cut off by its own bar or covered by another. Returns each label and its bar's width.
fn whole_labels(tab: BrowserTab) -> List<(Text, F64)> {
  bars = css(".bar:not(.kind-idle)")
  expect not tab.overflows_horizontally(bars)
  (labels, boxes) = (tab.texts(bars), tab.bounding_boxes(bars))
  expect labels.size == boxes.size
  for i, box in boxes {
    // A later bar is painted over an earlier one. Neighbors may share their borders.
    inside = BoundingBox { ..box, x: box.x + 1.0, width: box.width - 2.0 }
    expect labels[i].is_empty() or not boxes[i + 1..].any(later => later.overlaps(inside))
  }

  List.filled_by(labels.size, i => (copy labels[i], boxes[i].width))
}

test "a bar of any width shows all of its page's number, or none if there's no room"
    with test_tabs {
  set_time_limit(2m)
  play(() => {
    crew = new_crew()
    set_hours(crew, each(usual_hours, round_the_clock))

    // Pages with one, two and three digits each get lengths from a minute to over an hour.
    hours = List.filled_by(
      120,
      i => (Estimate(Hours.units(2 + i * 17 % 130)), Estimate(Hours.units(2 + i * 29 % 130))),
    )

    tab = crew.editor.open_tab("/chapters/{estimated_chapter(crew, hours)}")
    for width in [320, 360, 390, 600, 768, 960, 1280] {
      tab.resize(width, 800)

      // Three digits need less room than this.
      expect whole_labels(tab).all(((label, room)) => room < 30.0 or not label.is_empty())
    }
  })
}

test "no bar covers part of another's number after the clock is set back" with test_tabs {
  play(() => {
    crew = new_crew()
    id = estimated_chapter(crew, List.filled(19, (Estimate(3.00), Estimate(3.00))))
    work_on(crew.artist, id, :inking, 18, 1h)
    move_clock(-30m)
    work_on(crew.artist, id, :inking, 2, 1h)
    expect whole_labels(crew.editor.open_tab("/chapters/{id}")).any(((label, _)) => label == "2")
  })
}
