import system { FakeDisk }
import ./samples {
  all_day_salon, ann, cut, friday, hard_to_cover, jo, lee, maya, morning_salon, on, on_friday,
  request, saturday, sunday,
}
import ./typist { Typist, cover_keys, down, escape, hours_keys, next_day }

with Fs, Disk, FileInfo, FileControl = FakeDisk.new()

fn with_cy_to_call() -> Typist {
  var typist = Typist.open(hard_to_cover(), on_friday("8:00"))
  typist.sees(next_day + cover_keys(maya), "1 to call.")
  typist
}

fn Typist.to_call(self) -> List<Text> { @app.desk.salon.to_call.map(call => call.booked.client) }

test "a client stays on To call until they're booked, for the service that they had" {
  var typist = with_cy_to_call()
  typist.sees("s{down}xy", "Removed Restyle.")
  typist.sees(escape + hours_keys(maya, ""), "Maya works the usual hours")
  typist.restart()
  typist.sees("", "1 to call.")
  typist.sees("]" + down, "Ann: Color with Jo")
  typist.sees("l", "Cy: Restyle, Saturday 9 January 2027 at 14:00, with Maya")
  typist.sees("\r", "Openings for Cy: Restyle")
  typist.sees(escape, "Cy: Restyle, Saturday")
  typist.sees("\r{down.repeat(3)}\r", "Booked Cy with Jo, 15:00-16:00.")
  expect not typist.screen.contains("to call")
  typist.restart()
  typist.sees("l\rx", "There's nobody to call.")
}

test "a client whose day has passed can still be booked on another" {
  var typist = with_cy_to_call()
  typist.now = on(sunday, "8:00")
  typist.restart()
  typist.sees("l\r]\r", "Booked Cy with Maya, 9:00-10:00.")
  expect typist.screen.contains("Monday") and typist.to_call().is_empty()
}

test "a client stays on To call if the booking isn't made" {
  var typist = with_cy_to_call()
  typist.press("l\r")
  if each(true, false) { Fs.free_bytes = 0 } else { typist.now = on(sunday, "8:00") }
  typist.sees("\r", "Openings for Cy")
  expect typist.to_call() == ["Cy"]
}

test "To call is in order of the old starts, and dropping a client asks first" {
  var salon =
    morning_salon([request("Bo", cut(), maya, "11:00"), request("Ann", cut(), jo, "10:50")])
  salon.book(saturday, request("Cy", cut(), maya, "9:00"), on_friday("8:00"))
  var typist = Typist.open(salon, on_friday("8:00"))
  typist.press(hours_keys(maya, "off", last: saturday) + "y")
  typist.sees(cover_keys(jo), "3 to call.")
  expect typist.to_call() == ["Ann", "Bo", "Cy"]
  expect typist.app.desk.salon.day(friday).appointments.is_empty()
  typist.sees("l{down}x", "Drop Bo from To call")
  typist.press("\r" + each("n", escape))
  expect typist.to_call() == ["Ann", "Bo", "Cy"]
  typist.sees("xy", "Dropped Bo.")
  typist.restart()
  expect typist.to_call() == ["Ann", "Cy"]
}

// Ann had a cut with Maya tomorrow, but Maya is now off. The cursor is on Ann, in Jo's lane.
fn with_ann_handed_to_jo() -> Typist {
  salon = all_day_salon([ann(cut(20), "10:00")])
  var typist = Typist.open(salon, on_friday("8:00"))
  typist.sees(next_day + cover_keys(maya), "Ann: Cut with Jo")
  typist
}

test "To call names her own stylist, after more cover, another service and a restart" {
  var typist = with_ann_handed_to_jo()
  typist.sees("e{down}\r", "Changed Ann: Restyle with Jo")
  typist.restart()
  typist.sees(next_day + cover_keys(jo), "Ann: Restyle with Lee")
  typist.sees(cover_keys(lee), "1 to call.")
  typist.restart()
  typist.sees("l", "Ann: Restyle, Saturday 9 January 2027 at 10:00, with Maya")
}

test "a stylist to whom she's moved becomes her own" {
  var typist = with_ann_handed_to_jo()
  typist.sees("m\r", "Rebooked Ann with Lee")
  typist.sees(cover_keys(lee), "Ann: Cut with Jo")
  typist.sees(cover_keys(jo) + "l", "Ann: Cut, Saturday 9 January 2027 at 10:00, with Lee")
}

test "so does one with whom she's booked from To call" {
  var typist = with_ann_handed_to_jo()
  typist.sees(cover_keys(jo) + cover_keys(lee), "1 to call.")
  typist.sees("]l\r{down}\r", "Booked Ann with Jo")
  typist.sees(cover_keys(jo), "Ann: Cut with Maya")
  typist.press(cover_keys(maya) + cover_keys(lee))
  typist.sees("l", "Ann: Cut, Sunday 10 January 2027 at 9:00, with Jo")
}

test "so does the one who's covering, if she's rescheduled with them" {
  var typist = with_ann_handed_to_jo()
  typist.sees("r\r", "Rebooked Ann with Jo, 10:00-10:20.")
  typist.sees(cover_keys(jo), "Ann: Cut with Lee")
  typist.sees(cover_keys(lee) + "l", "Ann: Cut, Saturday 9 January 2027 at 10:00, with Jo")
}
