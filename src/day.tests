import ./samples { ann, at, color, cut, lunch_rule, request, service_of }
import ./service { Stage }

fn seated(take appointment: Appointment, chair: Seat, basin: Seat = 1) -> Appointment {
  for i, step in appointment.steps() {
    appointment.set_seat(i, if step.place is :basin { basin } else { chair })
  }

  appointment
}

// Ann's color develops from 9:30, and is rinsed from 10:00 to 10:10.
fn fits_beside_ann(other: Appointment) -> Bool {
  Day.of([seated(ann(), chair: 1), other]) is not none
}

test "a cut fits in a wait, but not a minute sooner or later" {
  expect fits_beside_ann(seated(request("Bo", cut(), 0, "9:30"), chair: 2))
  expect not fits_beside_ann(seated(request("Bo", cut(), 0, each("9:29", "9:31")), chair: 2))
}

test "a client keeps the chair while waiting, and leaves it for the rinse" {
  expect not fits_beside_ann(seated(request("Bo", cut(), 1, "9:30"), chair: 1))
  expect fits_beside_ann(seated(request("Bo", cut(10), 1, "10:00"), chair: 1))
}

test "two rinses at once need two basins" {
  expect not fits_beside_ann(seated(request("Bo", color(), 1, "9:09"), chair: 2, basin: 1))
  expect fits_beside_ann(seated(request("Bo", color(), 1, "9:09"), chair: 2, basin: 2))
}

test "a client needs a seat everywhere but in the lounge" {
  expect Day.of([request("Bo", cut(), 0, "9:00")]) is none

  lunch = request("Lunch", service_of("Lunch", [Stage.work("Eat", 30, :lounge)]), 0, "12:00")
  expect Day.of([lunch]) is not none
  expect Day.of([seated(lunch, chair: 1)]) is none
}

test "a stylist has one lunch, which may lie in a wait but not in work" {
  client = seated(ann(color(), "11:45"), chair: 1)
  lunch = Lunch { stylist: 0, rule: lunch_rule(), start: at("12:15") }
  expect Day.of([client], [lunch, Lunch { ..lunch, stylist: 1, start: at("12:00") }]) is not none
  expect Day.of([client], [Lunch { ..lunch, start: at(each("12:14", "12:16")) }]) is none
  expect Day.of([], [lunch, Lunch { ..lunch, start: at("13:00") }]) is none
}
