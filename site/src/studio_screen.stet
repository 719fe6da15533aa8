// A studio's team, and each side's working hours and days off. The artist changes them all, and an
// assistant only the assistants' days off.
import editing { Draft }
import icons { Icon }
import router
import widgets/dialog
import widgets/toasts
import ../../share/japan_time { Weekday }
import ../../share/roles { Side }
import ../../share/working_hours { WorkingHours }
import ../../src/studios { Settings }
import ./chapter_forms { OpenChapterDialog }
import ./days_off_section { DaysOffSection }
import ./layout { Field, Shell }
import ./team_section { TeamSection }
import ./wording
import ../../src/team

view StudioScreen(studio_id: Text) at "/studios/{studio_id}" in Shell {
  live studio = await Server.studios.one(studio_id)
  live team = await Server.team.list(studio_id)
  live may_run = @studio.my_role.may(:run_studio)
  var is_opening = false

  <title>{@studio.settings.name}</title>
  <header>
    <hgroup>
      <a class="back" href="/"><Icon name={icons.arrow_left}/>"All chapters"</a>
      <h1>{@studio.settings.name}</h1>
    </hgroup>
    if @studio.my_role.may(:open_chapter) {
      <button on.click={@is_opening = true}><Icon name={icons.plus}/>"New chapter"</button>
    }
  </header>
  if @is_opening {
    <OpenChapterDialog studio_id={studio_id} on.close={@is_opening = false}/>
  }
  <div class="columns">
    <TeamSection studio_id={studio_id} team={@team} may_invite={@may_run}/>
    <section class="stack">
      <h2>"Working hours"</h2>
      <dl id="working-hours" class="by-side">
        <dt>{Side.inking.worker}</dt>
        <dd>{wording.working_hours(@studio.settings.inking_hours)}</dd>
        <dt>{Side.backgrounds.worker}</dt>
        <dd>{wording.working_hours(@studio.settings.backgrounds_hours)}</dd>
      </dl>
      <p class="muted">
        "Inking is planned in the artist's hours, and backgrounds in the assistants'."
      </p>
      if @may_run {
        <SettingsForm studio_id={studio_id} settings={@studio.settings}/>
      }
    </section>
    <DaysOffSection studio_id={studio_id} studio={@studio}/>
  </div>
}

view SettingsForm(studio_id: Text, settings: Settings) {
  var draft = Draft.of(settings)

  fn delete() {
    detail = "Its team and its invitations go with it. This can't be undone."
    if await dialog.confirm(
      "Delete {settings.name}?",
      detail,
      accept: "Delete it",
      is_destructive: true,
    ) {
      await Server.studios.delete(studio_id)
      router.push("/")
    }
  }

  <form
    class="card"
    edits={edit @draft}
    key={studio_id}
    on.submit={
      await Server.studios.change(studio_id, form)
      toasts.show("Saved. Every plan now uses these hours.", kind: :success)
    }
  >
    <Field label="Studio or series name" value={edit @draft.name} required/>
    <HoursFields side={:inking} hours={edit @draft.inking_hours}/>
    <HoursFields side={:backgrounds} hours={edit @draft.backgrounds_hours}/>
    <footer>
      <button type="button" class="ghost apart" on.click={await delete()}>"Delete studio"</button>
      <button>"Save"</button>
    </footer>
  </form>
}

// Each field's name has its side, since the form has two of them.
view HoursFields(side: Side, edit hours: Draft<WorkingHours>) {
  <fieldset class="side-hours">
    <legend>{side.worker}</legend>
    <div class="field-pair">
      <label>
        "From"
        <select aria-label="{side.worker} from" value={edit @hours.opens}><HourOptions/></select>
      </label>
      <label>
        "Until"
        <select aria-label="{side.worker} until" value={edit @hours.closes}><HourOptions/></select>
      </label>
    </div>
    <fieldset class="weekdays">
      <legend>"Working days"</legend>
      for day in Weekday.all {
        <label>
          <input
            type="checkbox"
            aria-label="{side.worker} on {day.label}"
            value={day.name}
            checked={edit @hours.days}
          />
          {day.label}
        </label>
      }
    </fieldset>
  </fieldset>
}

view HourOptions() {
  for hour in 0..24 { <option value="{hour}">"{hour.zero_pad(2)}:00"</option> }
}
