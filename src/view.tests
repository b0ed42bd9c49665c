import random
import system { FakeDisk }
import time { Date }
import ./samples { ann, cut, friday, jo, maya, morning_salon, on, request, saturday, thursday }
import ./storage
import ./typist { Typist, clear, down, escape, left, lunch_keys, right, up }

with Fs, Disk, FileInfo, FileControl = FakeDisk.new()

test "whatever is typed as the day goes by, the screen shows the book that's saved" (seed: u64) {
  var keys: List<Text> = [up, down, down, left, right, clear, "\t", "b\r", "b{down}\r", "A\t5\t9"]
  for key in "bmnrexypswchlaut[]\{}<>+-01".chars { keys.push("{key}") }
  keys.append(["e{down}\r", "e{up}\r", "hoff\r", "hoff\ry", lunch_keys("30", "9:30", "11")])
  for _ in 0..6 { keys.append(["\r", escape]) }

  var rng = random.new(seed)
  var typist = Typist([ann(), request("Bo", cut(), jo, "11:00")])
  storage.save(".", typist.app.desk.salon)
  for _ in 0..100 {
    if rng.below(20) == 0 { typist.session.resize((rng.below(100), rng.below(30))) }
    typist.now.minute += rng.below(5)
    typist.press(keys[rng.below(keys.size)])
    expect storage.load(".", typist.now) == typist.app.desk.salon
  }
}

// It's 23:59 on Thursday. Ann was booked that day, and Bo is on Friday.
fn before_midnight() -> Typist {
  var salon = morning_salon([request("Bo", cut(), maya, "9:00")])
  salon.book(thursday, ann(), on(thursday, "8:00"))
  Typist.open(salon, on(thursday, "23:59"))
}

// Moves the clock, with no key pressed.
fn Typist.wait_until(edit self, date: Date, clock: Str) {
  @now = on(date, clock)
  @press("")
}

test "the board turns at midnight, and stays if it's turned back" {
  var typist = before_midnight()
  typist.wait_until(friday, "0:00")
  typist.sees("", "Friday 8 January 2027  today 0:00")
  typist.sees("", "Bo: Cut with Maya")
  typist.sees("p", "sheets/2027-01-08.txt")
  typist.press(escape)
  typist.sees("[", "Thursday 7 January")
  typist.wait_until(friday, "0:01")
  typist.sees("", "Thursday 7 January")
}

test "a board on another day stays there, until that day has been today" {
  var typist = before_midnight()
  typist.press("]]")
  typist.wait_until(friday, "0:00")
  typist.sees("", "Saturday 9 January")
  typist.wait_until(saturday, "18:00")
  typist.wait_until(Date { year: 2027, month: 1, day: 12 }, "8:00")
  typist.sees("", "Tuesday 12 January 2027  today 8:00")
}

test "a clock that's set back turns nothing" {
  var typist = Typist([])
  typist.wait_until(thursday, "8:00")
  typist.sees("", "Friday 8 January")
}

test "a question that's open at midnight still cancels the client that it named" {
  var typist = before_midnight()
  typist.press("x")
  typist.wait_until(friday, "0:01")
  typist.sees("", "Cancel Ann's Color at 9:00?")
  typist.sees("y", "Friday 8 January 2027  today 0:01")
  typist.sees("", "Canceled Ann's appointment.")
  clients = [thursday, friday].map(date => {
    typist.app.desk.salon.day(date).appointments.map(booked => booked.client)
  })

  expect clients == [[], ["Bo"]]
}

test "every other screen stays on its day for as many nights as it's open" {
  var typist = before_midnight()
  typist.press(each("b", "b\r", "m", "x", "p", "c", "w", "s", "h", "l"))
  for date in [friday, saturday] {
    typist.wait_until(date, "0:00")
    typist.sees("", "Thursday 7 January")
  }

  typist.sees(escape, "Saturday 9 January 2027  today 0:00")
}

test "the board doesn't turn if the owner has gone to another day meanwhile" {
  (keys, day) = each(("]]", "Saturday 9"), ("[", "Wednesday 6"), ("][", "Thursday 7"))
  var typist = before_midnight()
  typist.press("b\r")
  typist.wait_until(friday, "0:00")
  typist.sees(keys + escape, "Salon Gap Filler")
  typist.sees("", day)
}
