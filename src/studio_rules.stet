// How a saved studio may change. Like the rules for a chapter, these don't use the table of roles,
// or the mutations' limits.
import server/saved_state { Tx }
import ../share/roles { Role }
import ../share/working_time { WorkingTime }
import ./state { opened, State }
import ./studio { Studio }

pub fn enforce(before: State, after: State, edit tx: Tx) {
  permitted = tx.keeps_rule(
    "only its artist changes a studio, apart from the assistants' days off",
    changes_are_permitted(before, after, tx.user_id),
  )
  proved require permitted

  same_work = tx.keeps_rule(
    "new hours or days off don't change the time already worked",
    time_worked_stays(before, after, tx.now),
  )
  proved require same_work

  fair_days_off = tx.keeps_rule(
    "days off change only in the next two years, and stop at 100",
    both_sides_days_off_are_fair(before, after, tx.now),
  )
  proved require fair_days_off

  has_artist = tx.keeps_rule(
    "a new studio has its starter as its artist",
    starter_is_artist(before, after, tx.user_id),
  )
  proved require has_artist

  emptied = tx.keeps_rule(
    "a studio that has chapters isn't deleted",
    deleted_have_no_chapters(before, after),
  )
  proved require emptied

  cleared = tx.keeps_rule(
    "a deleted studio leaves no team or invitations",
    deleted_leave_no_people(before, after),
  )
  proved require cleared
}

fn changes_are_permitted(before: State, after: State, user_id: Str) -> Bool {
  after.studios.all_changes(before.studios, (id, old_row, new_row) => {
    was = old_row else return true
    role = before.role_of(id, user_id)
    now = new_row else return role == :artist
    may_change(role, opened(was), opened(now))
  })
}

// An assistant changes only the assistants' days off. Their punch clock's offset follows from
// those, which `keeps_time_worked` checks.
fn may_change(role: Role?, was: Studio, now: Studio) -> Bool {
  role == :artist
    or (role == :assistant
      and now == Studio { ..was, backgrounds: now.backgrounds }
      and now.backgrounds.time.hours == was.backgrounds.time.hours)
}

fn time_worked_stays(before: State, after: State, at: Moment) -> Bool {
  after.studios.all_changes(before.studios, (_, old_row, new_row) => {
    (some(was), some(now)) = (old_row, new_row) else return true
    keeps_time_worked(opened(was), opened(now), at)
  })
}

// Check-ins are never rewritten, so these are all that the time worked on a page depends on.
pub fn keeps_time_worked(was: Studio, now: Studio, at: Moment) -> Bool {
  now.punch_reading(:inking, at) == was.punch_reading(:inking, at)
    and now.punch_reading(:backgrounds, at) == was.punch_reading(:backgrounds, at)
    and now.first_hours == was.first_hours
}

fn both_sides_days_off_are_fair(before: State, after: State, at: Moment) -> Bool {
  after.studios.all_changes(before.studios, (_, old_row, new_row) => {
    now = opened(new_row else return true)
    was = old_row.map(row => opened(row)) else Studio { name: now.name }
    are_fair_days_off(was.inking.time, now.inking.time, at)
      and are_fair_days_off(was.backgrounds.time, now.backgrounds.time, at)
  })
}

// Only dates from today to 731 days ahead change, and none is added beyond 100 from today on.
pub fn are_fair_days_off(was: WorkingTime, now: WorkingTime, at: Moment) -> Bool {
  today = (at + 9h).ms().floor_div(86_400_000)
  was.days_off.all(day => now.days_off.has(day) or today <= day <= today + 731)
    and now.days_off.all(day => was.days_off.has(day) or today <= day <= today + 731)
    and (now.days_off.all(day => was.days_off.has(day))
      or now.days_off.count(day => day >= today) <= 100)
}

fn starter_is_artist(before: State, after: State, user_id: Str) -> Bool {
  after.studios.all_changes(before.studios, (id, was, _) => {
    was is not none or after.role_of(id, user_id) == :artist
  })
}

fn deleted_have_no_chapters(before: State, after: State) -> Bool {
  after.studios.all_changes(before.studios, (id, _, now) => {
    now is not none or after.chapters.count_by(it => it.studio, id) == 0
  })
}

// The home screen of anyone who was left with a row would be refused from then on.
fn deleted_leave_no_people(before: State, after: State) -> Bool {
  after.studios.all_changes(before.studios, (id, _, now) => {
    now is not none or (after.team.count_under(id) == 0 and after.invitations.count_under(id) == 0)
  })
}
