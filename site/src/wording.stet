// How amounts are put into words.
import ../../share/japan_time { Weekday }
import ../../share/working_hours { WorkingHours }

// As in "10:00 to 22:00 Japan time, every day".
pub fn working_hours(hours: WorkingHours) -> Text {
  days = Weekday.all.filter(day => hours.days.has(day)).map(day => Text(day.label))
  which_days = if days.size == 7 { "every day" } else { days.join(", ") }
  next_day = if hours.closes <= hours.opens { " the next day," } else { "" }
  "{hours.opens.zero_pad(2)}:00 to {hours.closes.zero_pad(2)}:00{next_day} Japan time, {which_days}"
}

// As in "2h 30m". It's never in days, since a working day isn't 24 hours.
pub fn duration(minutes: Int) -> Text {
  match (minutes / 60, minutes % 60) {
    (hours, 0) => "{hours}h"
    (0, rest) => "{rest}m"
    (hours, rest) => "{hours}h {rest}m"
  }
}

expect [0, 45, 60, 1_505].map(duration) == ["0h", "45m", "1h", "25h 5m"]
