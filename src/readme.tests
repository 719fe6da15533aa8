// The steps of "Your first chapter" in README.md. If one changes, change it there too.
import test_tabs { css, open_tab }
import server/scenarios { wait }
import ../share/japan_time { JapanTime }
import ./helpers/accounts { join_by_form }
import ./helpers/board_screen { headlines, still_to_ink }
import ./helpers/calendar { wait_until }
import ./helpers/sheet { cell, Column }
import ./main { play }

with scenarios

test "the README's first chapter goes as it says, at any hour of any day" with test_tabs {
  set_time_limit(2m)
  play(() => {
    wait_until(each("2027-03-02T03:17", "2027-03-06T13:00", "2027-12-31T21:59"))
    aoi = open_tab("/", browser: "Aoi's")
    join_by_form(aoi, "Aoi")
    aoi.type("Studio or series name", "Harbor Lights")
    aoi.click("Start as its artist")
    aoi.type("Their email", "ken@example.com")
    aoi.click("Invite")

    ken = open_tab("/", browser: "Ken's")
    join_by_form(ken, "Ken")
    ken.click("Join Harbor Lights")

    next_week = JapanTime(Clock.now()).date.plus_days(7) else never
    aoi.click("New chapter")
    aoi.type("Title", "Low Tide")
    aoi.type("Pages", "3")
    aoi.type("Deadline", "{next_week}")
    aoi.click("Open chapter")
    expect aoi.has_text(css(".alert"), "This plan is partly a guess.")

    wait(3s)
    ken.click(css(".chapter-card", showing: "Low Tide"))
    for (tab, which, entries) in [
      (copy aoi, Column.inking, ["5", "3", "1"]),
      (copy ken, Column.backgrounds, ["1", "4", "3"]),
    ] {
      tab.click("Estimates")
      tab.click(css(cell(1, which)))
      for hours in entries {
        for key in [hours, "enter"] { tab.press(key) }
      }

      tab.click("Board")
    }

    wait(3s)
    expect still_to_ink(aoi) == ["3", "2", "1"] and aoi.count(css(".alert")) == 0
    expect aoi.texts(css("#saving strong")) == ["5h sooner"]
    expect aoi.texts(css("#idle dd")) == ["2h", "In 2 stretches"]
    expect headlines(aoi) == ["Ink next: page 3", "Waiting for page 3"]

    aoi.click("Start page 3")
    wait(3s)
    expect headlines(ken)[0] == "Inking page 3"
    expect ken.texts(css("#activity span")) == ["Aoi started inking page 3"]
    aoi.click("Finish page 3")
    wait(3s)
    expect headlines(ken) == ["Ink next: page 2", "Ready now: page 3"]
    expect ken.is_visible("Start page 3")
  })
}
