// Marking a date in Japan as a day off for one side, and clearing it again.
import calls
import time { Date, DayNumber }
import server/backend { Tx, User }
import server/private_rows { Private }
import ../share/japan_time { day_of }
import ../share/roles { Side }
import ../share/working_time { DaysOff, WorkingTime }
import ./access
import ./state { State }
import ./studio { Studio }
import ./studio_rules

const max_days_ahead = 731
const max_days_off = 100

// Marking a date that's already marked changes nothing.
export mutation mark(
  user: User,
  edit db: State,
  edit tx: Tx,
  studio_id: Text,
  side: Side,
  date: Date,
) {
  viewer = access.viewer(db, user, studio_id)
  viewer.permit(side.days_off_action)
  marked = with_day_off(viewer.studio(db), side, date.day_number(), tx.now)
  db.studios.put(studio_id, Private(studio_id, marked))
}

fn with_day_off(saved: Studio, side: Side, day: DayNumber, now: Moment) -> Studio {
  claim succeeds
    == (day_of(now) <= day <= day_of(now) + 731
      and (saved.time(side).days_off.has(day)
        or saved.time(side).days_off.count(it => it >= day_of(now)) < 100))
  claim if succeeds { result.time(side).days_off.has(day) }
  claim if succeeds {
    studio_rules.keeps_time_worked(saved, result, now)
      and studio_rules.are_fair_days_off(saved.inking.time, result.inking.time, now)
      and studio_rules.are_fair_days_off(saved.backgrounds.time, result.backgrounds.time, now)
  }

  (working, today) = (saved.time(side), day_of(now))
  check_can_change(day, today)
  if working.days_off.has(day) { return saved }
  if working.days_off.count(it => it >= today) >= max_days_off {
    fail calls.invalid("A side can have {max_days_off} days off from today on. Clear one first.")
  }

  saved.with_time(side, WorkingTime { ..working, days_off: with_day(working.days_off, day) }, now)
}

// Clearing a date that isn't marked changes nothing.
export mutation clear(
  user: User,
  edit db: State,
  edit tx: Tx,
  studio_id: Text,
  side: Side,
  date: Date,
) {
  viewer = access.viewer(db, user, studio_id)
  viewer.permit(side.days_off_action)
  (saved, day) = (viewer.studio(db), date.day_number())
  check_can_change(day, day_of(tx.now))
  working = saved.time(side)
  if not working.days_off.has(day) { return }
  cleared = WorkingTime { ..working, days_off: working.days_off.filter(it => it != day) }
  db.studios.put(studio_id, Private(studio_id, saved.with_time(side, cleared, tx.now)))
}

fn check_can_change(day: Int, today: Int) {
  if day < today { fail calls.invalid("That date has already passed in Japan.") }
  if day > today + max_days_ahead {
    fail calls.invalid("A day off can be at most {max_days_ahead} days ahead.")
  }
}

fn with_day(days_off: DaysOff, day: DayNumber) -> DaysOff {
  proved require not days_off.has(day)
  claim is_permutation(result, days_off + [day])
  claim every other: DayNumber { result.has(other) == (other == day or days_off.has(other)) }

  (days_off + [day]).sorted()
}
