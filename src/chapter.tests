// A chapter as the release without marks saved it. It wrote these bytes itself.
import bytes
import codec
import ../share/japan_time { in_japan, moment_text }
import ./forecast { Forecast }
import ./studio { Studio }

// Its one page has 0 hours of backgrounds, and was inked on Monday from 18:00 to 20:00.
const saved_hex = "87aa026c2d894b2c735e9909dd4bdd1e00248e97dd6806434f6e651e00248e97dd680683805fbf62"
  + "82a6620100e0600183805fbf6282a6620118c8e0a103842df4612b7b83ad422d8abf981e004c2feba268061a7856e5"
  + "43616f6983ad422d8abf981e0004083ea168061a0056e543616f690160"

test "a saved chapter has no marks, and its page of 0 hours stays open until it's marked" {
  var saved =
    bytes.read_row<Chapter>(codec.from_hex(saved_hex) else never) else panic("it can't be read")
  (studio, friday) = (Studio { name: "Harbor Lights" }, in_japan("2027-03-05T12:00"))
  expect saved.no_backgrounds.is_empty()
  open = Forecast(saved, studio, friday).outlook()
  expect not open.is_finished and open.spare_minutes == -6 * 60

  saved.no_backgrounds.add(1)
  marked = Forecast(saved, studio, friday).outlook()
  expect marked.is_finished and moment_text(marked.finish, 2027) == "Mon 1 Mar, 20:00"
}
