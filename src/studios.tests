import tasks
import test_tabs { css, open_tab }
import server/scenarios { anonymous, kill }
import ../share/roles { Side }
import ./chapters { Details }
import ./check_ins
import ./helpers/accounts { join_by_form, joined }
import ./helpers/board_screen { expect_ends }
import ./helpers/calendar { in_march, wait_until }
import ./helpers/chapter_work { estimated_chapter, open_chapter, work_on }
import ./helpers/crew { address_of, Crew, new_crew }
import ./helpers/timetables { round_the_clock, set_hours, usual_hours }
import ./main { play }
import ./team

with scenarios

test "whoever starts a studio is its artist, and nobody else sees it" with test_tabs {
  play(() => {
    tab = open_tab("/")
    join_by_form(tab, "aoi")
    tab.type("Studio or series name", "Harbor Lights")
    tab.click("Start as its artist")
    expect tab.texts(css("h1")) == ["Harbor Lights"] and tab.texts(css(".team small")) == ["Artist"]
    tab.click("New chapter")
    expect tab.is_visible("Open a chapter")
    expect joined("mal").send(Server.studios.mine()).is_empty()
    expect anonymous().send(Server.studios.mine()) fails e and e.kind is :signed_out
  })
}

test "an artist runs ten studios, not counting those where they have another role" {
  play(() => {
    ken = new_crew().assistant
    own = List.filled_by(10, _ => ken.send(Server.studios.start("Side project")))
    starting = Server.studios.start("One more")
    expect ken.send(starting) fails e and e.message.contains("10 studios")

    // He can still take a job elsewhere.
    rin = joined("rin")
    rin.send(Server.team.invite(rin.send(starting), address_of("ken"), :editor))
    ken.send(Server.team.accept(calls.Seen.of(ken.send(Server.team.my_invitations())[0])))

    ken.send(Server.studios.delete(own[0]))
    _ = ken.send(starting)
    expect ken.send(Server.studios.mine()).size == 12
  })
}

test "only the artist changes the working hours, and not from an old screen" {
  play(() => {
    crew = new_crew()
    usual = crew.editor.send(Server.studios.one(crew.studio)).settings
    late = WorkingHours { opens: 13, closes: 3 }
    changed =
      each(Settings { ..usual, inking_hours: late }, Settings { ..usual, backgrounds_hours: late })
    change = Server.studios.change(crew.studio, Edit.of(usual, changed))
    expect crew.editor.send(change) fails e and e.kind is :forbidden
    expect crew.assistant.send(change) fails e and e.kind is :forbidden
    _ = crew.artist.send(change)
    renaming = Edit.of(usual, Settings { ..usual, name: "Harbor" })
    expect crew.artist.send(Server.studios.change(crew.studio, renaming)) fails _
    expect crew.editor.send(Server.studios.one(crew.studio)).settings == changed
  })
}

test "the artist sets night hours for either side, but can't take every day off" with test_tabs {
  play(() => {
    crew = new_crew()
    tab = crew.artist.open_tab("/studios/{crew.studio}")
    usual = "10:00 to 22:00 Japan time, every day"
    expect tab.texts(css("#working-hours dd")) == [usual, usual]
    side = each(Side.inking, :backgrounds)
    for day in ["Mon", "Tue", "Wed", "Thu", "Fri", "Sat", "Sun"] {
      tab.click("{side.worker} on {day}")
    }

    tab.click("Save")
    expect tab.has_text(css("main"), "Choose at least one day.")
    tab.click("{side.worker} on Fri")
    tab.click("{side.worker} on Tue")
    tab.type("{side.worker} from", "13:00")
    tab.type("{side.worker} until", "03:00")
    tab.click("Save")

    editor = crew.editor.open_tab("/studios/{crew.studio}")
    late = "13:00 to 03:00 the next day, Japan time, Tue, Fri"
    expect editor.texts(css("#working-hours dt")) == ["Artist", "Assistants"]
    expect editor.texts(css("#working-hours dd"))
      == if side is :inking { [late, usual] } else { [usual, late] }
    expect not editor.is_visible("Save") and not editor.is_visible("Invite")
  })
}

test "the artist deletes a studio once it has no chapters, and its invitations go" with test_tabs {
  play(() => {
    crew = new_crew()
    (chapter, other_studio) =
      (open_chapter(crew, 1, "One"), crew.artist.send(Server.studios.start("Next")))
    crew.artist.send(Server.team.invite(crew.studio, address_of("yui"), :assistant))
    deleting = Server.studios.delete(crew.studio)
    expect crew.artist.send(deleting) fails e and e.message == "Delete the studio's chapters first."
    crew.artist.send(Server.chapters.delete(chapter, calls.Seen.of(Details {
      title: "One",
      page_count: 1,
    })))

    expect crew.editor.send(deleting) fails e and e.kind is :forbidden

    tab = crew.artist.open_tab("/studios/{crew.studio}")
    tab.click("Delete studio")
    tab.click("Delete it")
    expect tab.address() == "/"
    expect crew.artist.send(Server.studios.mine()).map(it => it.id) == [other_studio]
    expect crew.editor.send(Server.studios.mine()).is_empty()
    expect joined("yui").send(Server.team.my_invitations()).is_empty()
  })
}

// ## New hours, while a page is in hand

// Returns a chapter whose one page the artist starts on Monday at 21:00.
fn started_on_monday(crew: Crew) -> Text {
  id = estimated_chapter(crew, [(9.00, 2.00)])
  wait_until("2027-03-01T21:00")
  crew.artist.send(Server.check_ins.start(id, :inking, 1))
  id
}

test "going round the clock doesn't count last night as worked" with test_tabs {
  play(() => {
    crew = new_crew()
    id = started_on_monday(crew)
    wait_until("2027-03-02T10:00")
    set_hours(crew, round_the_clock)
    expect_ends(crew, id, :inking, "Tue 2 Mar, 18:00", "Tue 2 Mar, 20:00")
  })
}

test "going back to short hours keeps the night's work" with test_tabs {
  play(() => {
    crew = new_crew()
    set_hours(crew, round_the_clock)
    id = started_on_monday(crew)
    wait_until("2027-03-02T05:00")
    set_hours(crew, usual_hours)
    expect_ends(crew, id, :inking, "Tue 2 Mar, 11:00", "Tue 2 Mar, 13:00")
  })
}

test "the hours worked last through two changes and a restart" with test_tabs {
  play(() => {
    crew = new_crew()
    id = started_on_monday(crew)
    wait_until("2027-03-01T23:00")
    set_hours(crew, round_the_clock)
    wait_until("2027-03-02T02:00")
    set_hours(crew, usual_hours)
    kill()
    scenarios.start([])
    wait_until("2027-03-02T12:00")
    expect_ends(crew, id, :inking, "Tue 2 Mar, 15:00", "Tue 2 Mar, 17:00")
  })
}

test "a page that's put back in hand keeps its hours from before a change" with test_tabs {
  play(() => {
    crew = new_crew()
    id = estimated_chapter(crew, [(9.00, 4.00)])
    work_on(crew.artist, id, :inking, 1)
    wait_until("2027-03-01T21:00")
    crew.assistant.send(Server.check_ins.start(id, :backgrounds, 1))
    wait_until("2027-03-02T10:30")
    crew.assistant.send(Server.check_ins.finish(id, :backgrounds, 1))
    wait_until("2027-03-02T10:35")
    set_hours(crew, round_the_clock)
    wait_until("2027-03-02T10:40")
    crew.assistant.open_tab("/chapters/{id}").click("Undo finish of page 1")
    expect_ends(crew, id, :backgrounds, "Tue 2 Mar, 13:00", "Tue 2 Mar, 13:00")
  })
}

test "new hours hold for every chapter, even one that's started just as they're saved" {
  play(() => {
    crew = new_crew()
    second = estimated_chapter(crew, [(0.00, 2.00)])
    work_on(crew.artist, second, :inking, 1)
    _ = started_on_monday(crew)
    wait_until("2027-03-01T23:00")
    simulate(only: [], () => {
      _ = tasks.map_index(2, i => if i == 0 {
        set_hours(crew, round_the_clock)
      } else {
        crew.assistant.send(Server.check_ins.start(second, :backgrounds, 1))
      })

      // The backgrounds have had one of their two hours, and the inking two of its nine.
      wait_until("2027-03-02T00:00")
      listed = crew.editor.send(Server.studios.mine())[0].chapters
      expect listed.map(it => it.outlook.finish)
        == [in_march(2, 1).moment(), in_march(2, 9).moment()]
    })
  })
}
