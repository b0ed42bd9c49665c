import random
import system { FakeDisk }
import ./samples { color, cut, jo, maya, request }
import ./storage
import ./typist { Typist, clear, down, escape, left, right, up }

with Fs, Disk, FileInfo, FileControl = FakeDisk.new()

test "whatever is typed as the day goes by, the screen shows the book that's saved" (seed: u64) {
  var keys: List<Text> = [up, down, down, left, right, clear, "\t", "b\r", "b{down}\r", "A\t5\t9"]
  for key in "bmnrxypswcaut[]\{}<>+-01".chars { keys.push("{key}") }
  for _ in 0..6 { keys.append(["\r", escape]) }

  var rng = random.new(seed)
  var typist = Typist([request("Ann", color(), maya, "9:00"), request("Bo", cut(), jo, "11:00")])
  storage.save(".", typist.app.desk.salon)
  for _ in 0..100 {
    if rng.below(20) == 0 { typist.session.resize((rng.below(100), rng.below(30))) }
    typist.now.minute += rng.below(5)
    typist.press(keys[rng.below(keys.size)])
    expect storage.load(".", typist.now) == typist.app.desk.salon
  }
}
