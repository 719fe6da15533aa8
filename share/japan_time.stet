// Every time in the app is Japan's, whose clocks never change.
import time

const ahead_of_utc = 9h

pub table Weekday | label: Str {
  monday          | "Mon"
  tuesday         | "Tue"
  wednesday       | "Wed"
  thursday        | "Thu"
  friday          | "Fri"
  saturday        | "Sat"
  sunday          | "Sun"
}

// What a calendar and a clock in Japan show.
pub data JapanTime { date: time.Date, time: time.TimeOfDay }

pub fn JapanTime.new(at: Moment) -> JapanTime {
  JapanTime { date: time.date(at + ahead_of_utc), time: time.time_of_day(at + ahead_of_utc) }
}

pub fn JapanTime.moment(self) -> Moment { @date.at(@time) - ahead_of_utc }

// As in "Mon 1 Mar".
pub fn day_text(at: Moment) -> Text {
  date = JapanTime(at).date
  month = time.month_names[date.month - 1].first_bytes(3)
  "{Weekday.all[date.weekday() - 1].label} {date.day} {month}"
}

// As in "18:05".
pub fn clock_text(at: Moment) -> Text {
  clock = JapanTime(at).time
  "{clock.hour.zero_pad(2)}:{clock.minute.zero_pad(2)}"
}

pub fn moment_text(at: Moment) -> Text { "{day_text(at)}, {clock_text(at)}" }

expect moment_text(time.parse("2027-02-28T15:05:00Z") else never) == "Mon 1 Mar, 00:05"
