import random
import system { FakeDisk }
import time { Date }
import ./clock { Now, date_text, parse_span, time_text }
import ./model
import ./salon { Salon }
import ./samples {
  ann, at, color, cut_in_anns_wait, friday, jo, lunch_rule, maya, on, on_friday, request, saturday,
  sunday, tangled_salon, with_lunch,
}
import ./stylist { Stylist }
import ./typist { Typist, clear, down, escape, right }

with Fs, Disk, FileInfo, FileControl = FakeDisk.new()

test "a chair or a basin can't go while it's needed" {
  var typist = Typist(cut_in_anns_wait(30))
  typist.sees("c{clear}-1\r", "Chairs can't be -1.")
  typist.sees("{clear}1\r", "Friday 8 January 2027: No chair is free at 9:30.")
  typist.sees("{clear}2\t{clear}0\r", "Friday 8 January 2027: No basin is free at 10:00.")
  typist.now = on_friday("10:10")
  typist.sees("\r", "0 basins")
}

test "a client is reseated when their chair goes, unless they're sitting in it" {
  var typist = Typist(cut_in_anns_wait(30))
  typist.sees("xy", "chair 2")
  typist.now = on_friday("9:31")
  typist.sees("c{clear}1\r", "Somebody is in chair 2 now.")
  typist.now = on_friday("9:30")
  typist.sees("\r", "chair 1")
}

test "callers can still be booked if the clock is set back to before a chair went" {
  var typist = Typist(cut_in_anns_wait(30))
  typist.now = on_friday("10:00")
  typist.sees("c{clear}1\r", "Saved.")
  typist.now = on_friday("9:29")
  typist.sees(right, "The clock went back.")
  typist.sees("bCy\r\r", "Booked Cy with Maya, 10:30-11:00.")
  typist.now = on_friday("10:05")
  typist.sees(right, "today 10:05")
  expect not typist.screen.contains("The clock went back.")
}

test "putting back a chair that went while the clock was ahead lets the book follow the clock" {
  var typist = Typist(cut_in_anns_wait(30))
  typist.now = on(saturday, "8:00")
  typist.sees("c{clear}1\r", "Saved.")
  typist.now = on_friday("8:00")
  typist.sees(right, "The clock went back.")
  typist.sees("c{clear}2\rt", "Friday 8 January 2027  today 8:00")
}

const one_basin = "c\t{clear}1\r"
const early_rinse = "9:00 9:30 10:00 10:10 10:30"
const late_rinse = "9:00 9:30 10:10 10:20 10:40"

// Three chairs and two basins. On each of these days, Ann and Bo both have a rinse at 10:00.
fn two_colors(dates: [Date], mayas_hours: Str = "9-18", jos_hours: Str = "9-18") -> Salon {
  stylists = [("Maya", mayas_hours), ("Jo", jos_hours), ("Lee", "9-18")].map(((name, hours)) => {
    Stylist { name, hours: [parse_span(hours); 7] }
  })

  var salon = Salon(3, 2, stylists, [color()])
  for date in dates {
    salon.book(date, ann(), on_friday("8:00"))
    salon.book(date, request("Bo", color(), jo, "9:00"), on_friday("8:00"))
  }

  salon
}

test "a cut that slides a rinse lists it, and is saved only at y" {
  salon = two_colors([saturday])
  var typist = Typist.open(salon, on_friday("8:00"))
  typist.sees(one_basin, "Going to 3 chairs and 1 basin takes 1 slide.")
  typist.sees("", "Saturday 9 January 2027: Ann's Rinse from 10:00 to 10:10, with Maya")
  typist.sees("\r" + each("n", escape), "2 basins")
  expect typist.is_unchanged(salon)
  typist.sees(one_basin + "y", "1 basin\n")
  expect typist.saved_times(saturday) == [late_rinse, early_rinse]

  // Having the basin back slides nothing.
  typist.sees("c\t{clear}2\r", "Saved.")
  expect typist.saved_times(saturday) == [late_rinse, early_rinse]
}

test "a cut doesn't slide a rinse past the end of a shift" {
  var typist = Typist.open(two_colors([saturday], jos_hours: "9-10:30"), on_friday("8:00"))
  typist.sees(one_basin, "Ann's Rinse from 10:00 to 10:10")
  typist = Typist.open(two_colors([saturday], mayas_hours: "9-10:30"), on_friday("8:00"))
  typist.sees(one_basin, "Bo's Rinse from 10:00 to 10:10")
  typist = Typist.open(two_colors([saturday], "9-10:30", "9-10:30"), on_friday("8:00"))
  typist.sees(one_basin, "Saturday 9 January 2027: No basin is free at 10:00.")
}

test "a day that can't fit is named, and no other day changes" {
  var salon = two_colors([saturday, sunday])
  salon.book(sunday, request("Cy", color(), 2, "9:00"), on_friday("8:00"))
  var typist = Typist.open(salon, on_friday("8:00"))
  typist.sees(one_basin, "Sunday 10 January 2027: No basin is free at 10:00.")
  expect typist.is_unchanged(salon)
}

test "a day that's too tangled to search is named" {
  // Thirteen rinses would have twelve minutes at the one basin.
  salon = tangled_salon(3, 2, saturday, clients: 13)
  var typist = Typist.open(salon, on_friday("8:00"))
  typist.sees(one_basin, "Saturday 9 January 2027: Too many rinses would have")
  expect typist.is_unchanged(salon)
}

test "a cut is refused if both clients reach their basins while it asks" {
  salon = two_colors([friday])
  var typist = Typist.open(salon, on_friday("9:59"))
  typist.sees(one_basin, "takes 1 slide.")
  typist.now = on_friday("10:01")
  typist.sees("y", "Friday 8 January 2027: No basin is free at 10:01.")
  expect typist.is_unchanged(salon)
}

test "y doesn't save other slides than it listed, even if it's pressed twice" {
  var salon = two_colors([])
  salon.book(friday, ann(), on_friday("8:00"))
  salon.book(friday, request("Bo", color(), jo, "9:05"), on_friday("8:00"))
  var typist = Typist.open(salon, on_friday("9:59"))
  typist.sees(one_basin, "Ann's Rinse from 10:00 to 10:15")
  typist.now = on_friday("10:01")
  typist.sees("yy", "Time has passed")
  expect typist.is_unchanged(salon)
  typist.sees("{clear}3\r", "Bo's Rinse from 10:05 to 10:10")
  typist.sees("y", "Saved.")
  expect typist.saved_times(friday) == [early_rinse, "9:05 9:35 10:10 10:20 10:40"]
}

test "a cut that's refused at y goes back to its form, with the numbers that it asked about" {
  var salon = two_colors([])
  salon.book(friday, ann(), on_friday("8:00"))
  salon.book(friday, request("Bo", color(), jo, "9:05"), on_friday("8:00"))
  var typist = Typist.open(salon, on_friday("9:59"))
  typist.sees("c\t{clear}+01\r", "Going to 3 chairs and 1 basin")
  typist.now = on_friday("10:01")
  typist.sees("y", "Time has passed, and it now takes other slides.")
  typist.sees("", "Basins            1 ")
}

test "at y, a day that has ended while it asked keeps its times" {
  var typist = Typist.open(two_colors([friday, saturday]), on_friday("9:59"))
  typist.sees(one_basin, "takes 2 slides.")
  typist.now = on(saturday, "0:01")
  typist.sees("y", "Saturday 9 January 2027  today 0:01")
  expect typist.saved_times(friday) == [early_rinse, early_rinse]
  expect typist.saved_times(saturday) == [late_rinse, early_rinse]
}

test "a long list of slides can be read to its end, in order of time" {
  dates = friday.through(Date { year: 2027, month: 3, day: 8 }).list()
  var typist = Typist.open(two_colors(dates.reversed()), on_friday("8:00"))
  typist.sees(one_basin, "takes 60 slides.")
  for date in dates {
    typist.sees("", "{date_text(date)}: Ann's Rinse from 10:00 to 10:10, with Maya")
    typist.press(down)
  }
}

test "however long it asks, a cut slides only what was on the screen" (seed: u64) {
  var rng = random.new(seed), salon = two_colors([])
  for n in 0..6 {
    start = "9:{rng.below(6).zero_pad(2)}"
    wanted = request("Client {n}", model.random_color(edit rng), rng.below(3), start)
    salon.book(friday, wanted, on_friday("8:00")) catch _ {}
  }

  var typist = Typist.open(salon, Now { date: friday, minute: at("9:00") + rng.below(6) })
  typist.press(one_basin)
  shown = copy typist.screen
  typist.now.minute += rng.below(8)
  typist.press("yy")
  day = typist.app.desk.salon.day(friday)
  for i, was in salon.day(friday).appointments {
    (from, to) = (time_text(was.times[2]), time_text(day.appointments[i].times[2]))
    expect from == to or shown.contains("{was.client}'s Rinse from {from} to {to}")
  }
}

test "a cut that can't be saved isn't made, and can be tried again" {
  salon = two_colors([saturday])
  var typist = Typist.open(salon, on_friday("8:00"))
  room = replace(edit Fs.free_bytes, 0)
  typist.sees(one_basin + "y", "Not saved")
  expect typist.is_unchanged(salon)
  Fs.free_bytes = room
  typist.sees("y", "Saved.")
}

test "a cut in basins lists the lunch that it slides" {
  salon = with_lunch(two_colors([saturday]), maya, lunch_rule(30, "10:30", "11:00"))
  var typist = Typist.open(salon, on_friday("8:00"))
  typist.sees(one_basin, "Saturday 9 January 2027: Maya's Lunch from 10:30 to 10:40")
}
