// The first screen, with someone's invitations and each studio that they work in.
import calls
import router
import widgets/dialog
import ../../src/studios
import ../../src/team { Invitation }
import ./layout { Field, Shell }
import ./studio_section { StudioSection }

view HomeScreen() at "/" in Shell {
  live mine = await Server.studios.mine()
  live invitations = await Server.team.my_invitations()
  var is_starting = false

  <title>"Chapters"</title>
  <header>
    <hgroup><h1>"Chapters"</h1><p>"All times are Japan time"</p></hgroup>
    if not @mine.is_empty() {
      <button class="ghost" on.click={@is_starting = true}>"Start a studio"</button>
    }
  </header>
  for invitation in @invitations { <InvitationCard invitation={invitation}/> }
  for studio in @mine { <StudioSection studio={studio}/> }
  if @mine.is_empty() { <FirstVisit/> }
  if @is_starting {
    <dialog.Dialog aria-label="Start a studio" on.close={@is_starting = false}>
      <h2>"Start a studio"</h2>
      <StudioForm>
        <button type="button" on.click={@is_starting = false}>"Cancel"</button>
      </StudioForm>
    </dialog.Dialog>
  }
}

view InvitationCard(invitation: Invitation) {
  live decision = calls.deciding_on(invitation)

  <div class="card row invitation">
    <p>
      "{invitation.artist} invites you to "
      <strong>{invitation.studio}</strong>
      " as an {invitation.role.name}."
    </p>
    <button
      class="ghost end"
      aria-label="Decline {invitation.studio}"
      on.click={await Server.team.decline(invitation.studio_id)}
    >
      "Decline"
    </button>
    <button
      class="primary"
      aria-label="Join {invitation.studio}"
      on.click={await Server.team.accept(@decision.seen)}
    >
      "Join"
    </button>
  </div>
}

view FirstVisit() {
  <div class="columns">
    <section class="stack">
      <h2>"Are you the artist?"</h2>
      <p class="muted">
        "Start a studio, invite your assistants and your editor, and open a chapter."
      </p>
      <StudioForm/>
    </section>
    <section class="stack">
      <h2>"An assistant or an editor?"</h2>
      <p class="muted">
        "Ask the artist to invite the email address that you signed in with. The invitation will appear here."
      </p>
    </section>
  </div>
}

// `children` are its other buttons.
view StudioForm(children: view()) {
  <form
    on.submit={
      id = await Server.studios.start(form)
      router.push("/studios/{id}")
    }
  >
    <Field label="Studio or series name" name="name" required autocomplete="off"/>
    <footer>children() <button class="primary">"Start as its artist"</button></footer>
  </form>
}
