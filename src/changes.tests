import system { FakeDisk }
import ./samples {
  all_day_salon, ann, cut, cut_in_anns_wait, friday, jo, lee, on_friday, request, saturday,
}
import ./stylist { Entry }
import ./typist { Typist, down, escape, right }

with Fs, Disk, FileInfo, FileControl = FakeDisk.new()

// The cursor is on Bo, whose cut has pushed Ann's rinse to 10:10.
fn on_bos_long_cut() -> Typist {
  var typist = Typist(cut_in_anns_wait(40))
  typist.press(right)
  typist
}

fn Typist.counts(self) -> List<Int> {
  [friday, saturday].map(date => @app.desk.salon.day(date).appointments.size)
}

test "a move to another stylist keeps the start, and frees the rinse" {
  var typist = on_bos_long_cut()
  typist.sees("m", "Jo            has room")
  typist.sees("\r", "Rebooked Bo with Jo, 9:30-10:10. Ann: Rinse at 10:00, not 10:10.")
  expect typist.counts() == [2, 0]
}

test "a move that doesn't fit says why, and changes nothing" {
  var typist = Typist([ann(), request("Bo", cut(), jo, "9:15")])
  before = copy typist.app.desk.salon
  typist.sees("m\r", "Jo's hands are busy at 9:15.")
  expect typist.app.desk.salon == before
}

test "a move says so if nobody else works that day, and Enter does nothing" {
  var salon = all_day_salon([ann(cut(20), "10:00")])
  for id in [jo, lee] {
    salon.set_dates(id, saturday, saturday, Entry { hours: :off }, on_friday("8:00"))
  }

  var typist = Typist.open(salon, on_friday("8:00"))
  typist.sees("]m", "Nobody else works on this day.")
  before = copy typist.screen
  typist.press("\r")
  expect typist.screen == before and typist.is_unchanged(salon)
}

test "nesting offers only the waits" {
  var typist = Typist([ann(), request("Bo", cut(), jo, "12:00")])
  typist.sees(down + "n", "inside Ann's wait")
  expect not typist.screen.contains("free time")
  typist.sees("\r", "Rebooked Bo with Maya, 9:30-10:00.")
  expect typist.counts() == [2, 0]
}

test "rescheduling starts from the booked time, and can change the day" {
  var typist = on_bos_long_cut()
  typist.sees("r", "Bo with Maya, 9:30-10:10.")
  typist.sees("]\r", "Rebooked Bo with Maya, 9:00-9:40.")
  expect typist.counts() == [1, 1]
}

test "a move to another day says which rinse it frees on the day that it leaves" {
  var typist = on_bos_long_cut()
  freed = "9:00-9:40. On Friday 8 January 2027, Ann: Rinse at"
  typist.sees("r]", "Bo with Maya, {freed}")
  typist.sees("\r", "Rebooked Bo with Maya, {freed}")
}

test "a reschedule's list marks the openings that slide a rinse from where it is now" {
  var typist = on_bos_long_cut()
  typist.sees("r", "Jo             9:00 to 12:20  free time  (slides a rinse)")
  typist.sees("", "Maya           9:30           inside Ann's wait     ")
}

test "an appointment that has begun can't move, even if its screen was already open" {
  key = each("m", "n", "r")
  var typist = on_bos_long_cut()
  typist.press(key)
  typist.now = on_friday("9:31")
  typist.sees("\r", "Bo's appointment has already begun.")
  typist.press("]\r" + escape)
  expect typist.counts() == [2, 0]
}

test "canceling asks first" {
  var typist = on_bos_long_cut()
  typist.sees("x", "Cancel Bo's Cut at 9:30?")
  typist.press("n")
  expect typist.counts() == [2, 0]
  typist.sees("xy", "Canceled Bo's appointment. Ann: Rinse at 10:00, not 10:10.")
  expect typist.counts() == [1, 0]
}
