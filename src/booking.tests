import system { FakeDisk }
import ./samples { color, maya, on_friday, request }
import ./storage
import ./typist { Typist, down, escape, left, right }

with Fs, Disk, FileInfo, FileControl = FakeDisk.new()

fn with_ann() -> Typist { Typist([request("Ann", color(), maya, "9:00")]) }

test "a caller's cut is tucked into a wait, and saved" {
  var typist = with_ann()
  typist.sees("bBo\r", "Maya           9:30           inside Ann's wait")
  expect typist.screen.contains("Bo████") and storage.load(".", typist.now) is none
  typist.sees("\r", "Booked Bo with Maya, 9:30-10:00.")
  expect storage.load(".", typist.now) == typist.app.desk.salon
  typist.press(left)
  expect not typist.screen.contains("Booked")
}

test "an offer says which rinse it would slide" {
  var typist = with_ann()
  typist.sees("bBo\r" + down + right, "Bo with Maya, 9:40-10:10. Ann: Rinse at 10:10, not 10:00.")
  typist.sees(escape, "Ann: Color with Maya, 9:00-10:30")
}

test "a caller can choose another day and hour" {
  var typist = with_ann()
  typist.sees("b{down}\r]]\r", "None on this day.")
  typist.sees("[>>>>><\r", "Booked Walk-in with Maya, 10:30-12:00.")
  expect typist.screen.contains("Saturday")
}

test "an opening that passes while it's on the screen isn't booked" {
  var typist = with_ann()
  typist.press("bBo\r")
  typist.now = on_friday("9:31")
  typist.sees("\r", "That time has passed.")
  expect storage.load(".", typist.now) is none
  typist.sees("\r", "Booked Bo with Maya, 9:31-10:01.")
}

test "a booking that can't be saved isn't made" {
  var typist = with_ann()
  Fs.free_bytes = 0
  typist.sees("bBo\r\r", "Not saved")
  expect typist.app.desk.day().appointments.size == 1
}
