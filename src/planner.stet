// The changes that can be made to a day. Each returns a new day, so it can be shown as an offer
// before anybody accepts it.
import ./appointment { Appointment }
import ./day { Day }
import ./floor { Floor, has_seats, within_hours }
import ./seating
import ./timing { NoRoom, keeps_promises }

// Adds an appointment at the time that it asks for. It's the last one in the result.
pub fn add(day: Day, request: Appointment, floor: Floor) -> Day {
  claim if succeeds {
    keeps_promises(day.appointments + [request], result.appointments, floor)
  }

  claim if succeeds {
    request.start() >= floor.now and within_hours(floor, request)
  }

  if request.start() < floor.now { fail NoRoom.in_the_past }
  if not floor.is_on_shift(request) { fail NoRoom.off_shift }
  seated(timing.make_room(day.appointments + [request], floor), floor)
}

// Removes an appointment, and brings forward the rinses that had made way for it.
pub fn remove(day: Day, index: Size, floor: Floor) -> Day {
  require index < day.appointments.size
  claim keeps_promises(day.without(index).appointments, result.appointments, floor)

  var plan = copy day.without(index).appointments
  timing.tighten(edit plan, List.filled_by(plan.size, i => i), floor)
  seated(plan, floor)
}

// Reseats the day for a new number of chairs or basins, and slides rinses if it has to.
pub fn refit(day: Day, floor: Floor) -> Day {
  claim if succeeds { keeps_promises(day.appointments, result.appointments, floor) }
  claim if succeeds {
    every booked in result.appointments { has_seats(floor.chairs, floor.basins, floor.now, booked) }
  }

  reseated = seated(timing.squeeze(day.appointments, floor), floor)
  for booked in reseated.appointments {
    if floor.find_missing_seat(booked) is some(step) { fail NoRoom.seat_in_use(step) }
  }

  reseated
}

fn seated(take plan: List<Appointment>, floor: Floor) -> Day {
  claim keeps_promises(old plan, result.appointments, floor)

  seating.seat_everyone(edit plan, floor)
  Day.of(plan) else panic("a plan that has been timed and seated has no clash")
}
