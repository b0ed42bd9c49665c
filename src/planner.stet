// The changes that can be made to a day. Each returns a new day, so it can be shown as an offer
// before anybody accepts it.
import ./appointment { Appointment }
import ./day { Day }
import ./floor { Floor, has_seats, within_hours }
import ./lunch { Lunch, keeps_lunches }
import ./seating
import ./timing { NoRoom, is_fair, keeps_promises }

// Adds an appointment at the time that it asks for. It's the last one in the result.
pub fn add(day: Day, request: Appointment, floor: Floor) -> Day {
  claim if succeeds {
    keeps_promises(day.appointments + [request], result.appointments, floor)
  }

  claim if succeeds {
    request.start() >= floor.now and within_hours(floor, request)
  }

  claim if succeeds { keeps_lunches(day.lunches, result.lunches, floor.now) }

  if request.start() < floor.now { fail NoRoom.in_the_past }
  fit_in(day, request, floor)
}

// Swaps an appointment for a request with the same past, which is the last one in the result.
// Nobody comes forward until it's in, or they could take the room that it needs back.
pub fn exchange(day: Day, index: Size, request: Appointment, floor: Floor) -> Day {
  require index < day.appointments.size
  claim if succeeds {
    keeps_promises(day.without(index).appointments + [request], result.appointments, floor)
  }

  claim if succeeds { within_hours(floor, request) }
  claim if succeeds { keeps_lunches(day.lunches, result.lunches, floor.now) }

  tightened(fit_in(day.without(index), request, floor), floor)
}

fn fit_in(day: Day, request: Appointment, floor: Floor) -> Day {
  claim if succeeds {
    keeps_promises(day.appointments + [request], result.appointments, floor)
  }

  claim if succeeds { within_hours(floor, request) }
  claim if succeeds { keeps_lunches(day.lunches, result.lunches, floor.now) }

  if not floor.is_on_shift(request) { fail NoRoom.off_shift }
  plan = plan_of(copy day.appointments + [request], day.lunches)
  seated(timing.make_room(plan, day.appointments.size, floor), day.lunches, floor)
}

// Adds a lunch for a stylist who has none. It goes later in its window before anybody else slides.
pub fn add_lunch(day: Day, lunch: Lunch, floor: Floor) -> Day {
  claim if succeeds { keeps_promises(day.appointments, result.appointments, floor) }
  claim if succeeds {
    keeps_lunches(day.lunches + [lunch], result.lunches, floor.now)
  }

  lunches = copy day.lunches + [lunch]
  plan = plan_of(copy day.appointments, lunches)
  seated(timing.make_room(plan, plan.size - 1, floor), lunches, floor)
}

// Removes an appointment, and brings forward the rinses and lunches that had made way for it.
pub fn remove(day: Day, index: Size, floor: Floor) -> Day {
  require index < day.appointments.size
  claim keeps_promises(day.without(index).appointments, result.appointments, floor)
  claim keeps_lunches(day.lunches, result.lunches, floor.now)

  tightened(day.without(index), floor)
}

// Brings forward whatever has nothing in its way, the rinses first.
pub fn tightened(day: Day, floor: Floor) -> Day {
  claim keeps_promises(day.appointments, result.appointments, floor)
  claim keeps_lunches(day.lunches, result.lunches, floor.now)

  var plan = plan_of(copy day.appointments, day.lunches)
  timing.tighten(edit plan, List.filled_by(plan.size, i => i), floor)
  seated(plan, day.lunches, floor)
}

// Reseats the day for a new number of chairs or basins, and slides rinses if it has to.
pub fn refit(day: Day, floor: Floor) -> Day {
  claim if succeeds { keeps_promises(day.appointments, result.appointments, floor) }
  claim if succeeds {
    every booked in result.appointments { has_seats(floor.chairs, floor.basins, floor.now, booked) }
  }

  claim if succeeds { keeps_lunches(day.lunches, result.lunches, floor.now) }

  plan = timing.squeeze(plan_of(day.appointments, day.lunches), floor)
  reseated = seated(plan, day.lunches, floor)
  for booked in reseated.appointments {
    if floor.find_missing_seat(booked) is some(step) { fail NoRoom.seat_in_use(step) }
  }

  reseated
}

spec fn is_plan_of(clients: [Appointment], lunches: [Lunch], plan: [Appointment]) -> Bool {
  plan.size == clients.size + lunches.size
    and (every i, client in clients { identical(plan[i], client) })
    and every i, lunch in lunches { plan[clients.size + i].start() == lunch.start }
}

// What the search times: the clients, and then the lunches.
fn plan_of(take clients: List<Appointment>, lunches: [Lunch]) -> List<Appointment> {
  claim is_plan_of(old clients, lunches, result)

  clients.append(lunches.map(lunch => lunch.as_appointment()))
  clients
}

// Makes a day of a plan that has been timed, and that ends with these lunches.
fn seated(take plan: List<Appointment>, lunches: [Lunch], floor: Floor) -> Day {
  require lunches.size <= plan.size
  spec count = (old plan).size - lunches.size
  claim result.appointments.size == count and result.lunches.size == lunches.size
  claim every i, client in result.appointments { is_fair((old plan)[i], client, floor) }
  claim every i, lunch in result.lunches {
    lunch.stylist == lunches[i].stylist
      and lunch.rule == lunches[i].rule
      and lunch.start == (old plan)[count + i].start()
  }

  stand_ins = plan.split_off(plan.size - lunches.size)
  timed = List.filled_by(lunches.size, i => Lunch { ..lunches[i], start: stand_ins[i].start() })
  seating.seat_everyone(edit plan, floor)
  Day.of(plan, timed) else panic("a plan that has been timed and seated has no clash")
}
