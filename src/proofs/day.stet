// Why there are no more clients in a place than it has seats: each has a different number.
part of day

proof fn one_head_to_a_seat(day: Day, place: Place, count: Size, minute: Int) {
  require place != :lounge
  require every booked in day.appointments { seat_number(place, booked, minute) <= count }
  claim head_count(day, place, minute) <= count

  prove every j, later in day.appointments {
    every i in 0..j { sit_apart(place, day.appointments[i], later, minute) }
  } by {
    seat_numbers_differ(day, place, minute, i, j)
  }

  present = day.appointments.filter(client => is_in(place, client, minute))
  pigeonhole_in_range(present, client => seat_number(place, client, minute), 1, count + 1)
}

proof fn seat_numbers_differ(day: Day, place: Place, minute: Int, i: Size, j: Size) {
  require place != :lounge and i < j < day.appointments.size
  claim sit_apart(place, day.appointments[i], day.appointments[j], minute)

  (a, b) = (day.appointments[i], day.appointments[j])
  if is_in(place, a, minute) and is_in(place, b, minute) {
    nothing_serves_two_at_once(day, seat_at(place, seat_number(place, a, minute)), minute, i, j)
  }
}

spec fn seat_at(place: Place, seat: Seat) -> Server {
  if place is :chair { :chair(seat) } else { :basin(seat) }
}

spec fn sit_apart(place: Place, a: Appointment, b: Appointment, minute: Int) -> Bool {
  not (is_in(place, a, minute) and is_in(place, b, minute))
    or seat_number(place, a, minute) != seat_number(place, b, minute)
}

// It's 0 if the client has no seat there then.
spec fn seat_number(place: Place, client: Appointment, minute: Int) -> Int {
  step = range_list(0, client.step_count()).find_where(i => {
    client.service.stages[i].place == place and client.times[i] <= minute < client.times[i + 1]
  })

  if step is some(i) and client.seats[i] is some(seat) { seat } else { 0 }
}
