import ./samples { ann, at, color, cut, request, small_floor }

// Ann's color is applied from 9:00, develops from 9:30, and is rinsed from 10:00 to 10:10.
fn shortage(floor: Floor, newcomer: Appointment) -> (Need, Minute)? {
  crowd = try floor.find_crowd([ann(), newcomer], 1)
  (crowd.need, crowd.minute)
}

test "hands are needed for work, but not for waiting" {
  expect shortage(small_floor(), request("Bo", cut(), 0, "9:30")) is none
  expect shortage(small_floor(), request("Bo", cut(), 0, "9:31")) == (:hands, at("10:00"))
}

test "a cut inside a wait needs a second chair" {
  bo = request("Bo", cut(), 0, "9:30")
  expect shortage(small_floor(chairs: 1), bo) == (:seat(:chair), at("9:30"))
}

test "the stylists share the basins" {
  bo = request("Bo", color(), 1, "8:55")
  expect shortage(small_floor(basins: 0), bo) == (:seat(:basin), at("9:55"))
  expect shortage(small_floor(basins: 1), bo) == (:seat(:basin), at("10:00"))
  expect shortage(small_floor(basins: 2), bo) is none
}

test "a shortage in the past doesn't count" {
  bo = request("Bo", color(), 1, "8:55")
  expect shortage(small_floor(now: "10:04"), bo) == (:seat(:basin), at("10:04"))
  expect shortage(small_floor(now: "10:05"), bo) is none
}
