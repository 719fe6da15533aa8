// Studios as the release with one timetable saved them. It wrote these bytes itself.
import bytes
import codec
import ../share/japan_time { in_japan, moment_text }
import ./chapter { Chapter }
import ./desk { Started }
import ./forecast { Forecast }

fn read_saved(hex: Str) -> Studio {
  bytes.read_row<Studio>(codec.from_hex(hex) else never) else panic("it can't be read")
}

// Its hours were 10:00 to 22:00, and became round the clock on Monday at 23:00. This comes with a
// check-in from 21:00 that day.
fn saved_on_monday() -> (Studio, CheckIn) {
  saved = read_saved(
    "84cb05df30b9b066f6831b241eaae1c867c0c35bc0387bc04186c0a9fbc0850dc00aeac0f00400004d486172626f72"
      + "204c69676874733ab356e5831b241eaae1c867c0c35bc0387bc04186c0a9fbc0850dc00aeac0f004160a"
  )

  (saved, CheckIn { by: "aoi", at: in_japan("2027-03-01T21:00"), punched: 15_029_940 })
}

test "a saved studio has its present hours on both sides, and keeps the time worked" {
  (saved, start) = saved_on_monday()
  (side, now) = (each(Side.inking, :backgrounds), in_japan("2027-03-02T02:00"))
  expect saved.name == "Harbor Lights"
  expect saved.time(side) == WorkingTime { hours: WorkingHours { opens: 0, closes: 0 } }
  expect saved.minutes_worked(side, start, now) == 4 * 60
  expect saved.minutes_worked(side, CheckIn { ..start, punched: none }, now) == 4 * 60
}

test "after the upgrade, new hours for the assistants leave the artist's page as it was" {
  (saved, start) = saved_on_monday()
  (now, due) = (in_japan("2027-03-02T02:00"), in_japan("2027-03-04T18:00"))
  var inking_one = Chapter { title: "One", page_count: 1, first_deadline: due, deadline: due }
  inking_one.inking.estimates[1] = 9.00
  inking_one.backgrounds.estimates[1] = 2.00
  inking_one.inking.current = Started { page: 1, start }

  (current, finish) =
    each((copy saved, "09:00"), (saved.with_hours(:backgrounds, WorkingHours {}, now), "12:00"))
  planned = Forecast(inking_one, current, now)
  expect moment_text(planned.period(:inking, 1).to, 2027) == "Tue 2 Mar, 07:00"
  expect moment_text(planned.outlook().finish, 2027) == "Tue 2 Mar, {finish}"
}

test "a studio from before the punch clock counts a check-in by its hours at the upgrade" {
  nights = read_saved(
    "84cb05df30b9b066f6831b241eaae1c867c0c35bc0387bc04186c0a9fbc0850dc00aeac0f004030d464e696768747300e0"
  )

  (side, now) = (each(Side.inking, :backgrounds), in_japan("2027-03-02T12:00"))
  start = CheckIn { by: "aoi", at: in_japan("2027-03-01T21:00") }
  expect nights.time(side).hours == WorkingHours { opens: 13, closes: 3 }
  expect nights.minutes_worked(side, start, now) == 6 * 60
  expect nights.with_hours(side, WorkingHours {}, now).minutes_worked(side, start, now) == 6 * 60
}
