import ./samples { ann, color, cut, cut_in_anns_wait, request, small_floor, times_of }

fn plan_for(requests: [Appointment], floor: Floor = small_floor()) -> List<Appointment> {
  var plan = List<Appointment>()
  for newcomer in requests { plan = make_room(plan + [newcomer], plan.size, floor) }
  plan
}

test "a long cut pushes the rinse, as far as the end of its window" {
  plan = plan_for(cut_in_anns_wait(45))
  expect plan.map(times_of) == ["9:00 9:30 10:15 10:25 10:45", "9:30 10:15"]
  expect plan_for(cut_in_anns_wait(46)) fails NoRoom.crowded(_)
}

test "a rinse isn't pushed if that would make the next client late" {
  next = request("Cy", cut(), 0, "10:34")
  expect plan_for([ann(), next, request("Bo", cut(35), 0, "9:30")]) fails NoRoom.crowded(_)
}

test "a pushed rinse can push another stylist's at the basin" {
  plan = plan_for([ann(), request("Di", color(), 1, "9:10"), request("Bo", cut(35), 0, "9:30")])
  expect times_of(plan[0]) == "9:00 9:30 10:05 10:15 10:35"
  expect times_of(plan[1]) == "9:10 9:40 10:15 10:25 10:45"
}

test "two rinses swap their turns at the basin when nothing else works" {
  di = request("Di", color(), 1, "9:00")
  expect times_of(plan_for([ann(), di])[1]) == "9:00 9:30 10:10 10:20 10:40"

  plan = plan_for([ann(), di, request("Bo", cut(40), 0, "9:30")])
  expect times_of(plan[0]) == "9:00 9:30 10:10 10:20 10:40"
  expect times_of(plan[1]) == "9:00 9:30 10:00 10:10 10:30"
}

test "a rinse goes back once nothing is in its way" {
  var plan = plan_for(cut_in_anns_wait(45))
  plan.truncate(1)
  tighten(edit plan, [0], small_floor())
  expect plan == [ann()]
}

test "a search that's cut short doesn't say that the time is full" {
  requests = cut_in_anns_wait(45)
  expect make_room(requests, 1, small_floor(), max_pushes: 0) fails NoRoom.gave_up
}

test "two rinses take turns when there's one basin fewer, and nobody else moves" {
  requests = [ann(), request("Di", color(), 1, "9:00"), request("Cy", color(), 2, "11:00")]
  plan = squeeze(plan_for(requests, small_floor(basins: 2)), small_floor(basins: 1))
  expect plan.map(times_of)
    == ["9:00 9:30 10:10 10:20 10:40", "9:00 9:30 10:00 10:10 10:30", times_of(requests[2])]
}

test "a rinse comes forward if that frees a chair that's needed" {
  quick_cut = request("Bo", cut(10), 2, "10:00")
  var plan = plan_for([ann(), quick_cut, request("Cy", cut(40), 0, "9:30")])
  plan.truncate(2)
  expect squeeze(plan, small_floor(chairs: 2)) == plan and plan[0] != ann()
  expect squeeze(plan, small_floor(chairs: 1)) == [ann(), quick_cut]
}
