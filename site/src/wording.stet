// How amounts and states are put into words.
import ../../share/hours { Estimate }
import ../../share/japan_time { clock_text, JapanTime, moment_text, Weekday }
import ../../share/working_hours { WorkingHours }
import ../../src/board { Page, Work }
import ../../src/forecast { Period }
import ./work { is_finished }

// As in "10:00 to 22:00 Japan time, every day".
pub fn working_hours(open: WorkingHours) -> Text {
  days = Weekday.all.filter(day => open.days.has(day)).map(day => Text(day.label))
  which_days = if days.size == 7 { "every day" } else { days.join(", ") }
  next_day = if open.closes <= open.opens { " the next day," } else { "" }
  "{open.opens.zero_pad(2)}:00 to {open.closes.zero_pad(2)}:00{next_day} Japan time, {which_days}"
}

// As in "2h 30m". It's never in days, since a working day isn't 24 hours.
pub fn duration(minutes: Int) -> Text {
  match (minutes / 60, minutes % 60) {
    (whole, 0) => "{whole}h"
    (0, rest) => "{rest}m"
    (whole, rest) => "{whole}h {rest}m"
  }
}

expect [0, 45, 60, 1_505].map(duration) == ["0h", "45m", "1h", "25h 5m"]

// As in "2.5".
pub fn hours(estimate: Estimate) -> Text {
  (whole, hundredths) = (estimate.units / 100, estimate.units % 100)
  if hundredths == 0 { return "{whole}" }
  if hundredths % 10 == 0 { "{whole}.{hundredths / 10}" } else { "{estimate}" }
}

expect hours(10.00) == "10" and hours(2.50) == "2.5" and hours(0.05) == "0.05"

// A guess has a question mark.
pub fn planned_hours(work: Work) -> Text {
  if work.estimate is none { "{duration(work.minutes)}?" } else { duration(work.minutes) }
}

pub fn status(page: Page) -> Str {
  match page.inking.progress {
    :waiting => "To ink"
    :under_way => "Inking"
    :done if is_finished(page) => "Finished"
    :done if page.backgrounds.progress is :under_way => "Backgrounds"
    :done => "Inked"
  }
}

// The date is left out if it's the same as that of `shown`, which the reader has just seen.
pub fn time_from(shown: Moment, at: Moment, this_year: Int) -> Text {
  if JapanTime(shown).date == JapanTime(at).date {
    clock_text(at)
  } else {
    moment_text(at, this_year)
  }
}

pub fn period(span: Period, this_year: Int) -> Text {
  "{moment_text(span.from, this_year)} to {time_from(span.from, span.to, this_year)}"
}
