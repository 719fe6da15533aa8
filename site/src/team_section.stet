// Who works in a studio, and the artist's form for inviting more.
import avatar { Avatar }
import router
import widgets/dialog
import ../../src/team { Invitee, Team, Teammate }
import ./layout { Field }

pub view TeamSection(studio_id: Text, team: Team, may_invite: Bool) {
  <section class="stack">
    <h2>"Team"</h2>
    <ul class="list team">
      for member in team.members { <TeammateRow studio_id={studio_id} member={member}/> }
      for invitee in team.invitees { <InviteeRow studio_id={studio_id} invitee={invitee}/> }
    </ul>
    if may_invite { <InviteForm studio_id={studio_id}/> }
  </section>
}

view TeammateRow(studio_id: Text, member: Teammate) {
  fn leave() {
    detail = "You'll need a new invitation to come back."
    if await dialog.confirm(
      "Leave this studio?",
      detail,
      accept: "Leave the studio",
      is_destructive: true,
    ) {
      await Server.team.remove(studio_id, member.id)
      router.push("/")
    }
  }

  fn remove() {
    detail = "They'll lose access at once. Their estimates and check-ins stay."
    if await dialog.confirm(
      "Remove {member.name}?",
      detail,
      accept: "Remove them",
      is_destructive: true,
    ) {
      await Server.team.remove(studio_id, member.id)
    }
  }

  <li>
    <Avatar name={member.name}/>
    <div><span>{member.name}</span><small>{member.role.label}</small></div>
    if member.may_remove and member.is_me {
      <button class="ghost small" on.click={await leave()}>"Leave"</button>
    } else if member.may_remove {
      <button class="ghost small" aria-label="Remove {member.name}" on.click={await remove()}>
        "Remove"
      </button>
    }
  </li>
}

view InviteeRow(studio_id: Text, invitee: Invitee) {
  <li>
    <Avatar name={invitee.email} class="invited"/>
    <div><span>{invitee.email}</span><small>"{invitee.role.label}, invited"</small></div>
    <button
      class="ghost small"
      aria-label="Withdraw {invitee.email}"
      on.click={await Server.team.withdraw(studio_id, invitee.email)}
    >
      "Withdraw"
    </button>
  </li>
}

view InviteForm(studio_id: Text) {
  <form
    class="card"
    on.submit={
      await Server.team.invite(studio_id, form)
      form.reset()
    }
  >
    <div class="field-pair">
      <Field label="Their email" name="address" type="email" required autocomplete="off"/>
      <label>
        "Their role"
        <select name="role" value="assistant">
          <option value="assistant">"Assistant"</option>
          <option value="editor">"Editor"</option>
        </select>
      </label>
    </div>
    <p class="muted">
      "No mail is sent, so pass them this site's address. The invitation is waiting when they sign in with that email."
    </p>
    <footer><button class="primary">"Invite"</button></footer>
  </form>
}
