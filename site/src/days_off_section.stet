// Both sides' days off from today on, and the form for marking another.
import ../../share/japan_time { date_text }
import ../../share/roles { Side }
import ../../src/days_off
import ../../src/studios { OpenedStudio }
import ./layout { Field }

pub view DaysOffSection(studio_id: Text, studio: OpenedStudio) {
  live own_sides = Side.all.filter(side => studio.my_role.may(side.days_off_action))

  <section class="stack">
    <h2>"Days off"</h2>
    <p class="muted">
      "A day off takes out the working day that opens on that date in Japan, even its hours after midnight."
    </p>
    if not @own_sides.is_empty() { <DayOffForm studio_id={studio_id} sides={@own_sides}/> }
    if studio.days_off.is_empty() {
      <p class="empty">"No days off are coming up."</p>
    } else {
      <ul id="days-off" class="list">
        for off in studio.days_off key (off.date.day_number(), off.side) {
          date = date_text(off.date, studio.this_year)
          <li>
            <div><span>{date}</span><small>{off.side.worker}</small></div>
            if @own_sides.has(off.side) {
              <button
                class="ghost small"
                aria-label="Clear {date}, {off.side.worker}"
                on.click={await Server.days_off.clear(studio_id, off.side, off.date)}
              >
                "Clear"
              </button>
            }
          </li>
        }
      </ul>
    }
  </section>
}

view DayOffForm(studio_id: Text, sides: List<Side>) {
  // This stays as it's chosen, since several days are often marked for one side.
  var side = sides[0]

  <form
    class="card"
    on.submit={
      await Server.days_off.mark(studio_id, @side, form)
      form.reset()
    }
  >
    <div class="field-pair">
      <Field label="Date" name="date" type="date" required/>
      <label>
        "Who is off"
        <select value={edit @side}>
          for choice in sides { <option value={choice.name}>{choice.worker}</option> }
        </select>
      </label>
    </div>
    <footer><button>"Mark day off"</button></footer>
  </form>
}
