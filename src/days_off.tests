// A scene begins on Monday 1 March 2027 at 18:00, and its chapter is due on Thursday at 18:00.
import tasks
import test_tabs { BrowserTab, css }
import server/scenarios { kill, start }
import ../share/working_hours { WorkingHours }
import ./check_ins
import ./helpers/accounts { joined }
import ./helpers/board_screen { bars, expect_ends, expect_finish, shading }
import ./helpers/calendar { march, wait_until }
import ./helpers/chapter_work { estimated_chapter, textbook_chapter, work_on }
import ./helpers/crew { Crew, hired, new_crew, refusal }
import ./helpers/timetables { clearing_day_off, daytime, marking_day_off, nights, set_timetables }
import ./main { play }
import ./studios { DayOff }

with scenarios

fn listed(crew: Crew) -> List<DayOff> { crew.editor.send(Server.studios.one(crew.studio)).days_off }

fn mark_by_form(tab: BrowserTab, side: Side, date: Str) {
  tab.type("Date", date)
  tab.type("Who is off", side.worker)
  tab.click("Mark day off")
}

// ## The plan

test "the artist's day off leaves the assistants waiting, until it's cleared" with test_tabs {
  set_time_limit(2m)
  play(() => {
    crew = new_crew()
    id = textbook_chapter(crew)
    settings = crew.artist.open_tab("/studios/{crew.studio}")
    mark_by_form(settings, :inking, "2027-03-02")
    tab = expect_finish(crew, id, "Fri 5 Mar, 12:00", "Late by 6h of work")
    expect tab.texts(css("#idle dd")) == ["15h", "In 4 stretches"]
    expect tab.texts(css("#waits div span")) == [
      "Mon 1 Mar, 18:00 to 19:00",
      "Tue 2 Mar, 21:00 to Wed 3 Mar, 19:00",
      "Thu 4 Mar, 14:00 to 17:00",
      "Thu 4 Mar, 21:00 to 22:00",
    ]

    expect tab.texts(css("#waits .badge")) == ["1h", "10h", "3h", "1h"]
    expect bars(tab, 2, :inking).is_empty() and shading(tab, 2, :inking) == ["0% 100%"]

    settings.click("Clear Tue 2 Mar, Artist")
    cleared = expect_finish(crew, id, "Thu 4 Mar, 12:00", "6h of work to spare")
    expect cleared.texts(css("#idle dd"))[0] == "3h" and cleared.count(css(".lane .time-off")) == 0
  })
}

test "a day off keeps the night before it, and still counts once it has passed" with test_tabs {
  set_time_limit(2m)
  play(() => {
    crew = new_crew()
    set_timetables(crew, nights, daytime)
    id = estimated_chapter(crew, [(10.00, 2.00)])
    crew.artist.send(marking_day_off(crew, :inking, march(2)))
    crew.artist.send(Server.check_ins.start(id, :inking, 1))
    expect_ends(crew, id, :inking, "Wed 3 Mar, 16:00", "Wed 3 Mar, 18:00")
    tab = crew.editor.open_tab("/chapters/{id}")
    expect tab.texts(css("#idle dd")) == ["14h", "In 1 stretch"]
    expect tab.texts(css("#waits div span")) == ["Tue 2 Mar, 10:00 to Wed 3 Mar, 16:00"]

    // Neither bar is drawn across its side's time off.
    expect bars(tab, 2, :inking).is_empty() and bars(tab, 2, :backgrounds) == ["idle 0% 50%"]

    tab.close()
    wait_until("2027-03-03T01:00")
    expect_ends(crew, id, :inking, "Wed 3 Mar, 16:00", "Wed 3 Mar, 18:00")
    expect refusal(crew.artist, clearing_day_off(crew, :inking, march(2)))
      == "That date has already passed in Japan."
    expect listed(crew).is_empty()
  })
}

test "marking and clearing today keep the hours worked, through a restart" with test_tabs {
  play(() => {
    crew = new_crew()
    id = estimated_chapter(crew, [(1.00, 9.00)])
    work_on(crew.artist, id, :inking, 1)
    crew.assistant.send(Server.check_ins.start(id, :backgrounds, 1))
    wait_until("2027-03-02T12:00")
    crew.assistant.send(marking_day_off(crew, :backgrounds, march(2)))
    expect_ends(crew, id, :backgrounds, "Wed 3 Mar, 13:00", "Wed 3 Mar, 13:00")
    kill()
    start([])
    wait_until("2027-03-02T15:00")
    crew.assistant.send(clearing_day_off(crew, :backgrounds, march(2)))
    expect_ends(crew, id, :backgrounds, "Tue 2 Mar, 18:00", "Tue 2 Mar, 18:00")
  })
}

test "a past day off isn't counted in how late a chapter is" with test_tabs {
  play(() => {
    crew = new_crew()
    id = estimated_chapter(crew, [(1.00, 1.00)])
    crew.assistant.send(marking_day_off(crew, :backgrounds, march(5)))
    wait_until("2027-03-06T10:00")
    _ = expect_finish(crew, id, "Sat 6 Mar, 12:00", "Late by 6h of work")
  })
}

test "inking with no time left is planned as done, even on the artist's days off" with test_tabs {
  play(() => {
    crew = new_crew()
    id = estimated_chapter(crew, [(0.00, 20.00), (1.00, 1.00)])
    for day in [1, 2] { crew.artist.send(marking_day_off(crew, :inking, march(day))) }
    tab = expect_finish(crew, id, "Wed 3 Mar, 15:00", "15h of work to spare")
    expect tab.texts(css("#idle dd")) == ["None"]
    tab.close()
    wait_until("2027-03-03T10:00")
    _ = expect_finish(crew, id, "Thu 4 Mar, 19:00", "Late by 1h of work")
  })
}

// ## Who may mark what

test "the artist changes either side's days off, an assistant their own, and an editor none" {
  play(() => {
    crew = new_crew()
    side = each(Side.inking, :backgrounds)
    crew.artist.send(marking_day_off(crew, side, march(2)))
    before = listed(crew)
    for call in [marking_day_off(crew, side, march(3)), clearing_day_off(crew, side, march(2))] {
      expect crew.editor.send(call) fails e and e.kind is :forbidden
      if side is :inking {
        expect crew.assistant.send(call) fails e and e.kind is :forbidden
      }
    }

    expect joined("mal").send(marking_day_off(crew, side, march(3))) fails e
      and e.kind is :not_found
    expect listed(crew) == before
  })
}

test "a date is from today in Japan to 731 days ahead" {
  play(() => {
    crew = new_crew()
    for (date, reason) in [
      ("2027-02-28", "That date has already passed in Japan."),
      ("2029-03-02", "A day off can be at most 731 days ahead."),
      ("0000-01-01", "That date has already passed in Japan."),
      ("9999-12-31", "A day off can be at most 731 days ahead."),
    ] {
      refused = Date.parse(date) else never
      expect refusal(crew.artist, marking_day_off(crew, :inking, refused)) == reason
      expect refusal(crew.artist, clearing_day_off(crew, :inking, refused)) == reason
    }

    expect listed(crew).is_empty()
    for day in [732, 1, 1] { crew.artist.send(marking_day_off(crew, :inking, march(day))) }
    crew.artist.send(clearing_day_off(crew, :inking, march(2)))
    expect listed(crew).map(it => "{it.date}") == ["2027-03-01", "2029-03-01"]
  })
}

const too_many = "A side can have 100 days off from today on. Clear one first."

test "each side has 100 days off from today on, and gets one back as a day passes" {
  play(() => {
    crew = new_crew()
    for day in 1..=100 {
      crew.assistant.send(marking_day_off(crew, :backgrounds, march(day)))
    }

    one_more = marking_day_off(crew, :backgrounds, march(101))
    expect refusal(crew.assistant, one_more) == too_many
      and refusal(crew.artist, one_more) == too_many
    crew.assistant.send(marking_day_off(crew, :backgrounds, march(100)))
    crew.artist.send(marking_day_off(crew, :inking, march(101)))
    expect listed(crew).size == 101
    wait_until("2027-03-02T00:00")
    crew.assistant.send(one_more)
  })
}

test "if two assistants go for the last day off as the hours change, one gets it" {
  play(() => {
    crew = new_crew()
    assistants = [copy crew.assistant, hired(crew.artist, crew.studio, "Yui", :assistant)]
    for day in 1..=99 {
      crew.assistant.send(marking_day_off(crew, :backgrounds, march(day)))
    }

    simulate(only: [], () => {
      refusals = tasks.map_index(3, i => if i == 2 {
        set_timetables(crew, nights, daytime)
        ""
      } else {
        refusal(assistants[i], marking_day_off(crew, :backgrounds, march(100 + i)))
      })

      expect refusals == ["", too_many, ""] or refusals == [too_many, "", ""]
      saved = crew.editor.send(Server.studios.one(crew.studio))
      expect saved.days_off.size == 100 and saved.settings.backgrounds_hours == daytime
      expect saved.days_off[99].date == march(if refusals[0] == "" { 100 } else { 101 })
    })
  })
}

// ## The screen

test "everyone sees the days off in date order, with buttons for their own" with test_tabs {
  play(() => {
    crew = new_crew()
    [aoi, ken, emi] = [crew.artist, crew.assistant, crew.editor].map(person => {
      person.open_tab("/studios/{crew.studio}")
    }) else never

    expect emi.is_visible("No days off are coming up.") and not emi.is_visible("Mark day off")
    expect ken.texts(css("select option")) == ["Assistants"]
    mark_by_form(aoi, :inking, "2028-01-05")
    mark_by_form(ken, :backgrounds, "2027-03-09")
    mark_by_form(aoi, :backgrounds, "2027-03-04")
    expect aoi.value("Who is off") == "backgrounds" and aoi.value("Date") == ""
    mark_by_form(aoi, :inking, "2027-03-09")
    mark_by_form(ken, :backgrounds, "2027-02-28")
    expect ken.has_text(css("main"), "That date has already passed in Japan.")

    for (tab, buttons) in [(aoi, 4), (ken, 2), (emi, 0)] {
      tab.reload()
      expect tab.texts(css("#days-off span"))
        == ["Thu 4 Mar", "Tue 9 Mar", "Tue 9 Mar", "Wed 5 Jan 2028"]
      expect tab.texts(css("#days-off small")) == ["Assistants", "Artist", "Assistants", "Artist"]
      expect tab.count(css("#days-off button")) == buttons
    }

    ken.click("Clear Tue 9 Mar, Assistants")
    expect ken.texts(css("#days-off small")) == ["Assistants", "Artist", "Artist"]
  })
}

test "the most days off fit a phone, and the timeline begins after them" with test_tabs {
  set_time_limit(2m)
  play(() => {
    crew = new_crew()
    mondays = WorkingHours { days: [:monday] }
    set_timetables(crew, mondays, mondays)
    for week in 0..100 {
      for side in Side.all {
        crew.artist.send(marking_day_off(crew, side, march(1 + 7 * week)))
      }
    }

    tab = crew.artist.open_tab("/chapters/{textbook_chapter(crew)}")
    tab.resize(320, 740)
    expect tab.texts(css(".date"))[0] == "Mon 29 Jan 2029"
    expect not tab.overflows_horizontally(css("html, #timetables dd"))
    tab.visit("/studios/{crew.studio}")
    expect tab.count(css("#days-off li")) == 200
    expect not tab.overflows_horizontally(css("html, form, #days-off li"))
  })
}
