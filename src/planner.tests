import ./samples {
  ann, at, color, cut, cut_in_anns_wait, day_of, lunch_rule, request, small_floor, times_of,
}

fn seats_of(day: Day) -> List<List<Int>> {
  day.appointments.map(appointment => appointment.seats.filter_map(seat => Int(try seat)))
}

test "a cut inside a wait gets the next chair, and the color client returns to hers" {
  expect seats_of(day_of(cut_in_anns_wait(30))) == [[1, 1, 1, 1], [2]]
  expect seats_of(day_of([request("Bo", cut(), 0, "9:30"), ann()])) == [[1], [2, 2, 1, 2]]
}

test "a later client changes chairs, so that nobody has to get up halfway" {
  floor = small_floor(chairs: 2)
  requests = [
    request("Bo", cut(), 0, "9:00"),
    request("Cy", cut(), 0, "10:00"),
    request("Di", cut(), 1, "10:00"),
  ]
  day = remove(day_of(requests, floor), 1, floor)
  expect seats_of(day) == [[1], [2]]
  expect seats_of(add(day, request("Ed", cut(60), 2, "9:15"), floor)) == [[1], [1], [2]]
}

test "nobody is booked in the past or outside the stylist's hours" {
  expect add(Day(), ann(), small_floor(now: "9:01")) fails NoRoom.in_the_past
  outside = request("Bo", cut(), 0, each("7:59", "12:31"))
  expect add(Day(), outside, small_floor()) fails NoRoom.off_shift
}

test "a rinse isn't pushed if the stylist would have to stay late" {
  day = day_of([ann(color(), "11:30")])
  expect add(day, request("Bo", cut(31), 0, "12:00"), small_floor()) fails NoRoom.crowded(_)
}

test "a cancellation brings a rinse forward" {
  day = remove(day_of(cut_in_anns_wait(45)), 1, small_floor())
  expect day.appointments.map(times_of) == ["9:00 9:30 10:00 10:10 10:30"]
}

test "a chair can't go while the wait in it could still be stretched" {
  day = day_of([request("Bo", cut(), 1, "9:00"), ann()])
  expect refit(day, small_floor(chairs: 1, now: "10:00")) fails NoRoom.seat_in_use(_)
  expect seats_of(refit(day, small_floor(chairs: 1, now: "10:01"))) == [[1], [2, 2, 1, 1]]
}

test "if only one of a rinse and a lunch can come forward, the rinse does" {
  booked = day_of(cut_in_anns_wait(40))
  lunch = Lunch { stylist: 0, rule: lunch_rule(40, "9:30", "11:00"), start: at("9:30") }
  day = remove(add_lunch(booked, lunch, small_floor()), 1, small_floor())
  expect day.appointments.map(times_of) == ["9:00 9:30 10:00 10:10 10:30"]
  expect day.lunches[0].start == at("10:30")
}
