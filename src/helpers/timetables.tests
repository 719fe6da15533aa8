// Each side's hours and days off.
import calls { Edit, ExportCall }
import time { Date }
import ../../share/roles { Side }
import ../../share/working_hours { WorkingHours }
import ../days_off
import ../studios { Settings }
import ./crew { Crew }

pub const usual_hours = WorkingHours { opens: 10, closes: 22 }
pub const round_the_clock = WorkingHours { opens: 0, closes: 0 }
pub const nights = WorkingHours { opens: 14, closes: 2 }
pub const daytime = WorkingHours { opens: 10, closes: 18 }

pub const tuesday_to_saturday = WorkingHours {
  ..daytime,
  days: [:tuesday, :wednesday, :thursday, :friday, :saturday],
}

pub fn set_timetables(crew: Crew, inking_hours: WorkingHours, backgrounds_hours: WorkingHours) {
  was = crew.artist.send(Server.studios.one(crew.studio)).settings
  edited = Edit.of(was, Settings { ..was, inking_hours, backgrounds_hours })
  _ = crew.artist.send(Server.studios.change(crew.studio, edited))
}

// For both sides.
pub fn set_hours(crew: Crew, hours: WorkingHours) { set_timetables(crew, hours, hours) }

pub fn marking_day_off(crew: Crew, side: Side, date: Date) -> ExportCall<()> {
  Server.days_off.mark(crew.studio, side, date)
}

pub fn clearing_day_off(crew: Crew, side: Side, date: Date) -> ExportCall<()> {
  Server.days_off.clear(crew.studio, side, date)
}
