import system { FakeDisk }
import ./samples { ann }
import ./typist { Typist, clear, down, escape }

with Fs, Disk, FileInfo, FileControl = FakeDisk.new()

test "a service is entered stage by stage, and can then be booked" {
  var typist = Typist([])
  typist.sees("saPerm\rs", "A service needs at least one stage of work.")
  typist.sees("aWind\t40\rwSet\t15\t20\tl\rs", "Each wait needs work")
  typist.sees("aRinse\t10\tB\rs", "Saved Perm.")
  expect typist.app.desk.salon.menu[2].stages
    == [Stage.work("Wind", 40), Stage.wait("Set", 15, 20, :lounge), Stage.work("Rinse", 10, :basin)]
  typist.sees("{escape}bDi{down}{down}\r\r", "Booked Di with Maya, 9:00-10:05.")
}

test "a mistake in a stage is explained" {
  (keys, message) = each(
    ("\t10\t20", "Name can't be blank."),
    ("Set\tten\t20", "Fewest minutes needs a whole number."),
    ("Set\t0\t20", "Fewest minutes has to be from 1 to 1440."),
    ("Set\t10\t1441", "Most minutes has to be from 1 to 1440."),
    ("Set\t10\t9", "Most minutes can't be less than 10."),
    ("Set\t10\t20\tsink", "Place has to be chair, basin or lounge."),
  )
  var typist = Typist([])
  typist.sees("s\rw{keys}\r", message)
}

test "stages can be reordered and removed, and Esc discards a draft" {
  var typist = Typist([])
  typist.press("s\raWash\t5\tb\rus\rx{escape}a{escape}")
  expect typist.app.desk.salon.menu[0].stages.map(stage => stage.name) == ["Wash", "Cut"]
  expect typist.app.screen is :menu(_) and typist.app.desk.salon.menu.size == 2
}

test "changing or removing a service leaves its bookings alone" {
  var typist = Typist([ann()])
  before = typist.app.desk.day()
  typist.sees("s{down}\r\r\t{clear}50\rs", "110 min")
  typist.sees("xy", "Removed Color.")
  typist.sees("xy{escape}b", "There are no services to book.")
  expect typist.app.desk.day() == before
}
