// The plan as a row for each day that either side works, with the artist's lane above the
// assistants'.
import time
import ../../share/japan_time { date_text, day_of, day_text }
import ../../share/roles { Side }
import ../../share/working_hours { WorkingHours }
import ../../src/board { Board }
import ./days { Day }
import ./wording
import ./work { time_of }

pub view Timeline(board: Board) {
  live shown = days.of(board)
  live drawn = days.hours_drawn(board)

  <section class="stack">
    <header>
      <h2>"Day by day"</h2>
      <ul class="legend">
        <li><i class="bar-inking"></i>"Inking"</li>
        <li><i class="bar-backgrounds"></i>"Backgrounds"</li>
        <li><i class="kind-idle"></i>"Assistants idle"</li>
        <li><i class="time-off"></i>"Off: outside that side's hours, or a day off"</li>
      </ul>
    </header>
    <div class="timeline">
      <Ruler hours={@drawn}/>
      for day in @shown key day.opens.ms() {
        <DayRow
          day={day}
          length={@drawn.day_length()}
          deadline={board.outlook.deadline}
          this_year={board.this_year}
        />
      }
    </div>
    <p class="muted">
      "This counts only each side's "
      <a href="/studios/{board.studio_id}">"hours, less its days off"</a>
      "."
    </p>
    <dl id="timetables" class="by-side muted">
      for side in Side.all {
        <dt>{side.worker}</dt>
        <dd>{wording.working_hours(time_of(board, side).hours)}</dd>
        if days_off_text(board, side) is some(dates) { <dd>"Days off: {dates}"</dd> }
      }
    </dl>
    if days.is_cut_short(board) {
      <p class="muted">"Only the next {@shown.size} working days are drawn."</p>
    }
  </section>
}

// The side's days off from today to the finish, if it has any.
fn days_off_text(board: Board, side: Side) -> Text? {
  (today, finish) = (day_of(board.now), day_of(board.outlook.finish))
  coming = time_of(board, side).days_off.filter(day => today <= day <= finish)
  if coming.is_empty() { return none }
  coming.map(day => date_text(time.Date.from_day_number(day), board.this_year)).join(", ")
}

fn percent(minutes: Int, length: Int) -> F64 { F64(minutes * 10_000 / length) / 100.0 }

view Ruler(hours: WorkingHours) {
  live length = hours.day_length()

  <div class="ruler" aria-hidden="true">
    for hour in 0..@length / 60 if hour % (@length / 60).ceil_div(6) == 0 {
      // A phone has no room for a time in the last seventh of a row.
      <span
        class.wide-only={hour * 60 * 7 > @length * 6}
        style.left="{percent(hour * 60, @length)}%"
      >
        "{((hours.opens + hour) % 24).zero_pad(2)}:00"
      </span>
    }
  </div>
}

view DayRow(day: Day, length: Int, deadline: Moment, this_year: Int) {
  <div class="day">
    <span class="date">{day_text(day.opens, this_year)}</span>
    <div class="lanes" style.background-size="{percent(60, length)}% 100%">
      for side in Side.all {
        <div class="lane lane-{side.name}">
          for i, bar in day.bars.filter(it => it.side == side) key i {
            <span
              class="bar bar-{side.name} kind-{bar.kind.name}"
              style.left="{percent(bar.from, length)}%"
              style.width="{percent(bar.to - bar.from, length)}%"
              role="img"
              aria-label={bar.tip}
              data-tip={bar.tip}
            >
              <span class="digits-{bar.label.size}">{bar.label}</span>
            </span>
          }
          for off in day.time_off.filter(it => it.side == side) key off.from {
            <span
              class="time-off"
              style.left="{percent(off.from, length)}%"
              style.width="{percent(off.to - off.from, length)}%"
              role="img"
              aria-label={off.tip}
              data-tip={off.tip}
            ></span>
          }
        </div>
      }
      if day.late_from is some(late) {
        <div class="late" class.deadline={day.has_deadline} style.left="{percent(late, length)}%">
          if day.has_deadline {
            <b class.flipped={late > length / 2}>
              "Deadline {wording.time_from(day.opens, deadline, this_year)}"
            </b>
          }
        </div>
      }
      if day.now is some(now) {
        <div class="now" style.left="{percent(now, length)}%">
          <b class.flipped={now > length / 2}>"Now"</b>
        </div>
      }
    </div>
  </div>
}
