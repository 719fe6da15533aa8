import test_tabs { css }
import server/scenarios { becomes_true, wait }
import ./helpers/accounts { joined }
import ./helpers/crew { address_of, Crew, id_of, new_crew, refusal }
import ./main { play }
import ./studios

with scenarios

test "an invitation is for one address, however it's capitalized, and works once" {
  play(() => {
    crew = new_crew()
    crew.artist.send(Server.team.invite(crew.studio, address_of("YUI"), :assistant))
    (yui, mal) = (joined("Yui"), joined("mal"))
    [invitation] = yui.send(Server.team.my_invitations()) else panic("she has one")
    expect (invitation.studio, invitation.artist) == ("Harbor Lights", "Aoi")
    expect yui.send(Server.team.list(crew.studio)) fails e and e.kind is :not_found

    accept = Server.team.accept(Seen.of(invitation))
    expect mal.send(accept) fails e and e.kind is :not_found
    yui.send(accept)
    expect yui.send(Server.studios.mine())[0].my_role is :assistant
    crew.artist.send(Server.team.remove(crew.studio, id_of(yui, crew.studio)))
    expect yui.send(accept) fails e and e.kind is :not_found
    expect yui.send(Server.team.list(crew.studio)) fails e and e.kind is :not_found
  })
}

// Each of these is another mailbox, with an account of its own. Unicode's rules for case or for
// width turn it into Kris's. The first has a Kelvin sign.
test "an invitation doesn't reach an address that only looks like the invited one" {
  play(() => {
    crew = new_crew()
    crew.artist.send(Server.team.invite(crew.studio, address_of("kris"), :editor))
    [invitation] = joined("Kris").send(Server.team.my_invitations()) else panic("Kris has one")
    for lookalike in ["\u{212a}ris", "kr\u{130}s", "kr\u{131}s", "kri\u{17f}", "\u{ff4b}ris"] {
      mal = joined(lookalike)
      expect mal.send(Server.team.my_invitations()).is_empty()
      expect mal.send(Server.team.accept(Seen.of(invitation))) fails e and e.kind is :not_found
    }
  })
}

test "an invitation that has been changed or withdrawn can't be accepted from an old screen" {
  play(() => {
    (crew, yui) = (new_crew(), joined("yui"))
    crew.artist.send(Server.team.invite(crew.studio, address_of("yui"), :editor))
    accept = Server.team.accept(Seen.of(yui.send(Server.team.my_invitations())[0]))
    crew.artist.send(Server.team.invite(crew.studio, address_of("yui"), :assistant))
    expect yui.send(accept) fails e and e.code == "changed_elsewhere"
    crew.artist.send(Server.team.withdraw(crew.studio, "yui@example.com"))
    expect yui.send(accept) fails e and e.message.contains("withdrawn")
  })
}

test "only the artist runs the team, and the others can only leave" {
  play(() => {
    Crew { studio, artist, assistant, editor } = new_crew()
    (aoi, ken) = (id_of(artist, studio), id_of(assistant, studio))
    for other in [copy assistant, copy editor] {
      inviting = Server.team.invite(studio, address_of("mal"), :assistant)
      expect other.send(inviting) fails e and e.kind is :forbidden
      expect other.send(Server.team.remove(studio, aoi)) fails e and e.kind is :forbidden
    }

    expect editor.send(Server.team.remove(studio, ken)) fails e and e.kind is :forbidden
    expect artist.send(Server.team.remove(studio, aoi)) fails e and e.kind is :forbidden
    expect artist.send(Server.team.invite(studio, address_of("emi"), :assistant)) fails e
      and e.message == "They're already on the team."
    assistant.send(Server.team.remove(studio, ken))
    expect artist.send(Server.team.list(studio)).members.map(it => it.name) == ["Aoi", "Emi"]
  })
}

test "a team stops at thirty" {
  play(() => {
    crew = new_crew()
    for n in 4..=30 {
      crew.artist.send(Server.team.invite(crew.studio, address_of("p{n}"), :editor))
    }

    expect crew.artist.send(Server.team.invite(crew.studio, address_of("p31"), :editor)) fails e
      and e.message.contains("30 people")
    expect crew.artist.send(Server.team.list(crew.studio)).invitees.size == 27
  })
}

test "one newcomer joins and then leaves, and another declines" with test_tabs {
  play(() => {
    crew = new_crew()
    artist = crew.artist.open_tab("/studios/{crew.studio}")
    for name in ["yui", "rin"] {
      artist.type("Their email", "{name}@example.com")
      artist.click("Invite")
    }

    expect artist.texts(css(".team small"))
      == ["Artist", "Assistant", "Editor", "Assistant, invited", "Assistant, invited"]

    (yui, rin) = (joined("Yui").open_tab("/"), joined("Rin").open_tab("/"))
    expect yui.is_visible("Aoi invites you to Harbor Lights as an assistant.")
    yui.click("Join Harbor Lights")
    rin.click("Decline Harbor Lights")
    expect not rin.has_text(css("main"), "Harbor Lights")
    expect becomes_true(
      2s,
      () => artist.texts(css(".team div span")) == ["Aoi", "Ken", "Yui", "Emi"],
    )

    yui.click("Team and hours of Harbor Lights")
    yui.click("Leave")
    yui.click("Leave the studio")
    expect yui.is_visible("Are you the artist?")
  })
}

test "the artist withdraws an invitation, once" with test_tabs {
  play(() => {
    crew = new_crew()
    tab = crew.artist.open_tab("/studios/{crew.studio}")
    tab.type("Their email", "yui@example.com")
    tab.click("Invite")
    expect tab.texts(css(".team small"))[3] == "Assistant, invited"
    tab.click("Withdraw yui@example.com")
    expect tab.texts(css(".team div span")) == ["Aoi", "Ken", "Emi"]
    expect joined("yui").send(Server.team.my_invitations()).is_empty()
    expect refusal(crew.artist, Server.team.withdraw(crew.studio, "yui@example.com"))
      == "That invitation has already been answered or withdrawn."
  })
}

test "someone who is removed loses the screen that they have open" with test_tabs {
  play(() => {
    crew = new_crew()
    path = "/studios/{crew.studio}"
    (artist, ken) = (crew.artist.open_tab(path), crew.assistant.open_tab(path))
    artist.click("Remove Ken")
    artist.click("Remove them")
    wait(3s)
    expect ken.is_visible("There's no such studio, or you aren't on its team.")
  })
}
