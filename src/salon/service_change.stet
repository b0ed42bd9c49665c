// Gives a booked client another service, and fits the rest of her day around it.
part of salon

// The appointment at `index` wasn't over, and now comes last, with the chosen service. The others
// are all still there.
spec fn changes_service(was: Day, changed: Day, index: Size, chosen: Service, now: Minute) -> Bool {
  count = was.appointments.size
  index < count
    and changed.appointments.size == count
    and now < was.appointments[index].end()
    and has_new_service(was.appointments[index], changed.appointments[count - 1], chosen, now)
    and every i, promised in was.appointments {
      i == index
        or keeps_promise(promised, changed.appointments[if i < index { i } else { i - 1 }], now)
    }
}

// The day as it would be if this appointment had another service. It then comes last in the day.
pub fn Salon.offer_service(
  self,
  date: Date,
  index: Size,
  service: Frozen<Service>,
  now: Now,
) -> Day {
  claim if succeeds {
    changes_service(@day(date), result, index, service, now.minute_on(date))
  }

  claim if succeeds { has_lunches(@stylists, date, result) }
  claim if succeeds and can_serve_all(self, now) {
    can_serve_day(floor_of(self, @stylists, date, now), result)
  }

  (day, floor) = (@day(date), @floor(date, now))
  booked = day.appointments[index]
  request = booked.with_service(service, floor.now) catch misfit {
    fail Refused { message: misfit_text(@stylists, misfit, booked) }
  }

  offered = planner.exchange(day, index, request, floor) catch reason {
    fail Refused {
      message: no_room_text(@stylists, reason, day.without(index).appointments + [request]),
    }
  }

  // Her seat can have been given up in the very minute when she was due to leave it.
  if floor.find_missing_seat(offered.appointments[day.appointments.size - 1]) is some(step) {
    fail Refused { message: "{booked.client} can't stay in {step.seat_text()}, which has gone." }
  }

  proof sliding_loses_no_lunch(@stylists, date, day, offered, floor.now)
  prove if can_serve_all(self, now) {
    can_serve_day(floor_of(self, @stylists, date, now), offered)
  } by {
    an_exchange_is_served(floor, day.without(index), request, offered)
  }

  offered
}

pub fn Salon.change_service(
  edit self,
  date: Date,
  index: Size,
  service: Frozen<Service>,
  now: Now,
) {
  claim if fails { identical(self, old self) }
  claim if can_serve_all(old self, now) { can_serve_all(self, now) }

  // She's in the book once, with the new service, and everybody else is as they were told.
  claim if succeeds { keeps_bookings(old self, self, now, (date, index)) }
  claim adds_up(old self, self, none, none)
  claim if succeeds {
    (old @days).get(date) is some(was)
      and @days.get(date) is some(changed)
      and changes_service(was, changed, index, service, now.minute_on(date))
  }

  @days[date] = Frozen.of(@offer_service(date, index, service, now))
}
