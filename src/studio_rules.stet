// How a saved studio may change. Like the rules for a chapter, these don't use the table of roles,
// or the mutations' limits.
import ../share/roles { Role }
import ../share/working_time { WorkingTime }
import ./studio { Studio }

// An assistant changes only the assistants' days off. Their punch clock's offset follows from
// those, which `keeps_time_worked` checks.
pub fn may_change(role: Role?, was: Studio, now: Studio) -> Bool {
  role == :artist
    or (role == :assistant
      and now == Studio { ..was, backgrounds: now.backgrounds }
      and now.backgrounds.time.hours == was.backgrounds.time.hours)
}

// Check-ins are never rewritten, so these are all that the time worked on a page depends on.
pub fn keeps_time_worked(was: Studio, now: Studio, at: Moment) -> Bool {
  now.punch_reading(:inking, at) == was.punch_reading(:inking, at)
    and now.punch_reading(:backgrounds, at) == was.punch_reading(:backgrounds, at)
    and now.first_hours == was.first_hours
}

// Only dates from today to 731 days ahead change, and none is added beyond 100 from today on.
pub fn are_fair_days_off(was: WorkingTime, now: WorkingTime, at: Moment) -> Bool {
  today = (at + 9h).ms().floor_div(86_400_000)
  was.days_off.all(day => now.days_off.has(day) or today <= day <= today + 731)
    and now.days_off.all(day => was.days_off.has(day) or today <= day <= today + 731)
    and (now.days_off.all(day => was.days_off.has(day))
      or now.days_off.count(day => day >= today) <= 100)
}
