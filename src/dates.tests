// How the screens write their dates.
import calls { Edit }
import test_tabs { BrowserTab, css }
import time
import server/scenarios
import ../share/hours { Estimate }
import ../share/japan_time { in_japan, JapanTime }
import ../share/working_hours { WorkingHours }
import ./chapters
import ./check_ins
import ./helpers/calendar { tab_in, wait_until }
import ./helpers/chapter_work { chapter_due, estimated_chapter, new_year_chapter, textbook_chapter }
import ./helpers/crew { new_crew }
import ./helpers/timetables { set_hours }
import ./main { play }

with scenarios

test "a finish in another year has its year, and this year's deadline doesn't" with test_tabs {
  play(() => {
    crew = new_crew()
    id = estimated_chapter(crew, List.filled(120, (Estimate(99.00), Estimate(99.00))))
    tab = crew.editor.open_tab("/chapters/{id}")
    expect tab.texts(css("#finish dd"))[0] == "Fri 23 Nov 2029, 21:00"
    expect tab.texts(css("#deadline dd"))[0] == "Thu 4 Mar, 18:00"
    tab.visit("/")
    expect tab.texts(css(".chapter-card strong")) == ["Thu 4 Mar, 18:00", "Fri 23 Nov 2029, 21:00"]
  })
}

test "the year turns when it does in Japan, even on a screen that's left open" with test_tabs {
  play(() => {
    wait_until("2027-12-31T23:30")
    crew = new_crew()
    id = chapter_due(crew, 1, "2028-01-05T18:00")
    crew.artist.send(Server.check_ins.start(id, :inking, 1))

    // It's still 2027 for both readers, whose browsers are in UTC.
    (board, home) = (crew.editor.open_tab("/chapters/{id}"), crew.assistant.open_tab("/"))
    expect board.texts(css("#activity small")) == ["Fri 31 Dec, 23:30"]
    expect home.texts(css(".chapter-card strong"))[0] == "Wed 5 Jan 2028, 18:00"
    wait_until("2028-01-01T00:30")
    expect board.texts(css("#activity small")) == ["Fri 31 Dec 2027, 23:30"]
    expect board.texts(css("#deadline dd"))[0] == "Wed 5 Jan, 18:00"
    expect home.texts(css(".chapter-card strong"))[0] == "Wed 5 Jan, 18:00"
  })
}

// Goes to each screen that has dates, and to each page's dialog.
fn on_each_screen(tab: BrowserTab, id: Str, look: fn()) {
  for path in ["/", "/chapters/{id}?tab=estimates", "/chapters/{id}"] {
    tab.visit(path)
    look()
  }

  for page in 1..=3 {
    tab.click("Page {page}")
    look()
    tab.click("Close")
  }
}

const weekdays: List<Text> = ["Mon", "Tue", "Wed", "Thu", "Fri", "Sat", "Sun"]

// Finds the dates in a text, and reads each as a person would. One with no year is in this year.
fn dates_in(text: Str, this_year: Int) -> List<time.Date> {
  spaced = text.replace(",", " ").replace("(", " ").replace(")", " ")
  words = spaced.words().list() + ["", ""]
  var dates = List<time.Date>()
  for i in 1..words.size - 2 {
    month = time.month_names.find_where(name => name.first_bytes(3) == words[i + 1]) else continue
    year = words[i + 2].to_int()
    expect year != this_year
    day = words[i].to_int() else panic("a month has no day")
    date = time.Date.of(year else this_year, month + 1, day) else panic("there's no such date")

    // A date has another weekday in the next year, so this notices a year that's wrong or missing.
    // The weekday may be run together with the label before it.
    expect words[i - 1].ends_with(weekdays[date.weekday() - 1])
    dates.push(date)
  }

  dates
}

test "on either side of New Year, every date on every screen reads as the real one" with test_tabs {
  set_time_limit(2m)
  play(() => {
    wait_until("2027-12-29T18:00")
    crew = new_crew()
    id = new_year_chapter(crew)
    (now, this_year) = each(("2027-12-31T23:50", 2027), ("2028-01-01T00:00", 2028))
    wait_until(now)
    tab = crew.artist.open_tab("/")
    var years = Set<Int>()
    on_each_screen(tab, id, () => {
      // The screen's text has the timeline's tooltips in it, as the names of its bars.
      dates = tab.screen().lines().flat_map(line => dates_in(line, this_year))
      expect not dates.is_empty()
      for date in dates { years.add(date.year) }
    })

    expect years == Set.of([2027, 2028])
  })
}

test "dates with a year fit every screen, on a phone too" with test_tabs {
  set_time_limit(2m)
  play(() => {
    wait_until("2027-12-29T18:00")
    crew = new_crew()
    id = new_year_chapter(crew)
    tab = crew.artist.open_tab("/")
    tab.resize(each(320, 1280), 800)
    boxes = css("html, dialog, .stats dd, .chapter-card > div, .date, .list li, .estimates td")
    on_each_screen(tab, id, () => { expect not tab.overflows_horizontally(boxes) })

    // From noon to noon, midnight is in the middle of a row, and has the next day's date.
    set_hours(crew, WorkingHours { opens: 12, closes: 12 })
    var due = JapanTime(in_japan("2028-01-12T23:00"))
    for hour in ["00", "01", "11"] {
      moved = Edit.of(due, JapanTime(in_japan("2028-01-05T{hour}:00")))
      due = crew.editor.send(Server.chapters.move_deadline(id, moved))
      tab.reload()
      expect tab.texts(css(".deadline")) == ["Deadline Wed 5 Jan 2028, {hour}:00"]
      (label, room) = (tab.bounding_box(css(".deadline b")), tab.bounding_box(css(".timeline")))
      expect room.x <= label.x and label.x + label.width <= room.x + room.width
    }
  })
}

test "on a phone, a page's dialog shows when its work ends" with test_tabs {
  play(() => {
    crew = new_crew()
    id = textbook_chapter(crew)
    crew.artist.send(Server.check_ins.start(id, :inking, 2))
    tab = crew.artist.open_tab("/chapters/{id}")
    tab.resize(each(360, 390, 430), 800)
    tab.click("Page 2")
    (lines, boxes) = (css("dialog li small"), css("html, dialog, dialog li, dialog li small"))
    expect tab.texts(lines) == [
      "Started Mon 1 Mar, 18:00, expected by Mon 1 Mar, 19:00",
      "Planned for Mon 1 Mar, 19:00 to Tue 2 Mar, 13:00",
    ]
    expect not tab.overflows_horizontally(boxes)
    wait_until("2027-03-01T19:00")
    tab.click(css("dialog button", showing: "Finish"))
    expect tab.texts(lines)[0] == "Done from Mon 1 Mar, 18:00 to 19:00"
    expect not tab.overflows_horizontally(boxes)
  })
}

test "no time is cut short on any screen, for planned, started or finished work" with test_tabs {
  set_time_limit(2m)
  play(() => {
    wait_until("2027-12-29T18:00")
    crew = new_crew()
    id = new_year_chapter(crew)

    // Either the plan's dates have a year, or the check-ins' do.
    wait_until(each("2027-12-31T23:50", "2028-01-01T00:00"))
    tab = crew.artist.open_tab("/")
    tab.resize(each(360, 430, 960), 800)
    times = css("body :not(:has(*), .sr-only)", showing: ":")
    on_each_screen(tab, id, () => {
      expect tab.count(times) > 0 and not tab.overflows_horizontally(times)
      expect not tab.overflows_horizontally(css("html, dialog"))
    })
  })
}

test "every screen reads the same in any time zone" with test_tabs {
  set_time_limit(2m)
  play(() => {
    wait_until("2027-12-29T18:00")
    crew = new_crew()
    id = new_year_chapter(crew)

    // It's 2028 in Japan, and not yet in Los Angeles or Kathmandu.
    wait_until("2028-01-01T00:00")
    var seen = Set<List<Text>>()
    for zone in ["Asia/Tokyo", "America/Los_Angeles", "Asia/Kathmandu"] {
      tab = tab_in(zone, crew.artist, "/")
      var screens = List<Text>()
      on_each_screen(tab, id, () => screens.push(tab.screen()))
      tab.visit("/studios/{crew.studio}")
      seen.add(screens + [tab.screen()])
    }

    expect seen.size == 1
  })
}
