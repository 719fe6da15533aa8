// A studio and its people.
import calls { ExportCall, Seen }
import email { Email }
import server/scenarios { TestClient }
import ../state { InvitedRole }
import ../studios
import ../team
import ./accounts { joined }

// A studio in which Aoi is the artist, Ken assists and Emi edits.
pub type Crew {
  pub studio: Text,
  pub artist: TestClient,
  pub assistant: TestClient,
  pub editor: TestClient,
}

pub fn new_crew() -> Crew {
  artist = joined("Aoi")
  studio = artist.send(Server.studios.start("Harbor Lights"))
  (assistant, editor) =
    (hired(artist, studio, "Ken", :assistant), hired(artist, studio, "Emi", :editor))
  Crew { studio, artist, assistant, editor }
}

pub fn hired(artist: TestClient, studio: Str, name: Str, role: InvitedRole) -> TestClient {
  artist.send(Server.team.invite(studio, address_of(name), role))
  newcomer = joined(name)
  newcomer.send(Server.team.accept(Seen.of(newcomer.send(Server.team.my_invitations())[0])))
  newcomer
}

pub fn address_of(name: Str) -> Email { Email.read("{name}@example.com") else panic("no address") }

pub fn id_of(person: TestClient, studio: Str) -> Text {
  person.send(Server.team.list(studio)).members.first_where(it => it.is_me)?.id else never
}

// Returns what they're told, or "" if the call works.
pub fn refusal(person: TestClient, call: ExportCall<()>) -> Text {
  person.send(call) catch e { return e.message }
  ""
}
