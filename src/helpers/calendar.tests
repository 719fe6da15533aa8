// Dates and times in Japan. A scene begins just after 18:00 on Monday 1 March 2027.
import test_tabs { BrowserTab }
import time { Date, TimeOfDay }
import server/scenarios { TestClient, wait }
import ../../share/japan_time { in_japan, JapanTime }

// The 32nd is 1 April, and so on.
pub fn march(day: Int) -> Date { Date.of(2027, 3, 1)?.plus_days(day - 1) else never }

pub fn in_march(day: Int, hour: Int) -> JapanTime {
  JapanTime { date: march(day), time: TimeOfDay.of(hour, 0, 0) else never }
}

// Waits until halfway through a minute, which is written as in "2027-03-02T10:30".
pub fn wait_until(minute: Str) { wait(in_japan(minute) + 30s - Clock.now()) }

// Opens a tab in a browser that keeps this time zone.
pub fn tab_in(zone: Str, reader: TestClient, path: Str) -> BrowserTab {
  test_tabs.open_blank_tab(browser: zone).set_time_zone(zone)
  reader.open_tab(path, browser: zone)
}
