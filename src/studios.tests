import test_tabs { css, open_tab }
import server/scenarios { anonymous }
import ./account { join_by_form, joined }
import ./main { play }

with scenarios

test "whoever starts a studio is its artist, and nobody else sees it" with test_tabs {
  play(() => {
    tab = open_tab("/")
    join_by_form(tab, "aoi")
    tab.type("Studio or series name", "Harbor Lights")
    tab.click("Start the studio")
    expect tab.is_visible("Harbor Lights") and tab.texts(css(".badge")) == ["Artist"]
    expect joined("mal").send(Server.studios.mine()).is_empty()
    expect anonymous().send(Server.studios.mine()) fails e and e.kind is :signed_out
  })
}
