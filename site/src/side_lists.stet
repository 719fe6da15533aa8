// The lists beside the timeline.
import ../../share/japan_time { moment_text }
import ../../src/board { Activity }
import ../../src/forecast { Idle }
import ./wording { duration }

pub view IdleList(stretches: List<Idle>, this_year: Int) {
  <section class="stack">
    <h2>"When the assistants wait"</h2>
    if stretches.is_empty() {
      <p class="muted">
        "Never. They have work whenever they're in, until the chapter is finished."
      </p>
    } else {
      <ul id="waits" class="list">
        for i, idle in stretches key i {
          <li>
            <div>
              <span>{wording.period(idle.period, this_year)}</span>
              <small>
                if idle.waiting_for is some(page) {
                  "Until page {page} is inked"
                } else {
                  "No page that's left needs backgrounds"
                }
              </small>
            </div>
            <span class="badge warning">{duration(idle.minutes)}</span>
          </li>
        }
      </ul>
    }
  </section>
}

pub view ActivityList(activity: List<Activity>, this_year: Int) {
  <section class="stack">
    <h2>"Latest check-ins"</h2>
    if activity.is_empty() {
      <p class="muted">"Nobody has checked in yet."</p>
    } else {
      <ul id="activity" class="list">
        for i, entry in activity key i {
          <li>
            <div>
              <span>{sentence(entry)}</span><small>{moment_text(entry.at, this_year)}</small>
            </div>
          </li>
        }
      </ul>
    }
  </section>
}

fn sentence(entry: Activity) -> Text {
  verb = if entry.step is :start { "started" } else { "finished" }
  match entry.side {
    :inking => "{entry.who} {verb} inking page {entry.page}"
    :backgrounds => "{entry.who} {verb} page {entry.page}'s backgrounds"
  }
}
