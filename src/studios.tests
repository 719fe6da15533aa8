import test_tabs { css, open_tab }
import server/scenarios { anonymous }
import ./account { join_by_form, joined }
import ./main { play }
import ./team { new_crew }

with scenarios

test "whoever starts a studio is its artist, and nobody else sees it" with test_tabs {
  play(() => {
    tab = open_tab("/")
    join_by_form(tab, "aoi")
    tab.type("Studio or series name", "Harbor Lights")
    tab.click("Start the studio")
    expect tab.is_visible("Harbor Lights") and tab.texts(css(".badge")) == ["Artist"]
    expect joined("mal").send(Server.studios.mine()).is_empty()
    expect anonymous().send(Server.studios.mine()) fails e and e.kind is :signed_out
  })
}

test "only the artist changes the working hours, and not from an old screen" {
  play(() => {
    crew = new_crew()
    usual = crew.editor.send(Server.studios.one(crew.studio)).settings
    nights = Settings { ..usual, hours: WorkingHours { opens: 13, closes: 3 } }
    change = Server.studios.change(crew.studio, Edit.of(usual, nights))
    expect crew.editor.send(change) fails e and e.kind is :forbidden
    expect crew.assistant.send(change) fails e and e.kind is :forbidden
    _ = crew.artist.send(change)
    renaming = Edit.of(usual, Settings { ..usual, name: "Harbor" })
    expect crew.artist.send(Server.studios.change(crew.studio, renaming)) fails _
    expect crew.editor.send(Server.studios.one(crew.studio)).settings == nights
  })
}
