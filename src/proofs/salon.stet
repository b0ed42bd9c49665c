// Salon's rules a day at a time, and why its changes keep them.
part of salon

spec fn is_sound(stylists: [Stylist], date: Date, day: Day) -> Bool {
  all_have_known_stylists(day, stylists.size) and has_lunches(stylists, date, day)
}

spec fn has_lunches(stylists: [Stylist], date: Date, day: Day) -> Bool {
  (every lunch in day.lunches { lunch.stylist < stylists.size })
    and every id, stylist in stylists { has_lunch_if_due(stylist, id, date, day) }
}

// Only this stylist has been changed or added, and just now.
spec fn differ_at(id: StylistId, was: [Stylist], changed: [Stylist], now: Now) -> Bool {
  id <= was.size
    and changed.size == max(was.size, id + 1)
    and changed[id].changed_at == now
    and every other, stylist in was { other == id or identical(changed[other], stylist) }
}

spec fn keeps_day(was: Day, changed: Day, now: Minute) -> Bool {
  changed.appointments.size == was.appointments.size and every i, promised in was.appointments {
    keeps_promise(promised, changed.appointments[i], now)
  }
}

proof fn sliding_loses_no_lunch(
  stylists: [Stylist],
  date: Date,
  was: Day,
  changed: Day,
  now: Minute,
) {
  require has_lunches(stylists, date, was) and keeps_lunches(was.lunches, changed.lunches, now)
  claim has_lunches(stylists, date, changed)
}

// These are the salon's days, and perhaps some unbooked ones.
spec fn is_written_out(salon: Salon, days: Days) -> Bool {
  (every date, day in salon.days { days.get(date) is some(same) and identical(same, day) })
    and every date, day in days {
      is_sound(salon.stylists, date, day) and (salon.days.has(date) or day.appointments.size == 0)
    }
}

// All that the book needs to know of one day that has been replanned.
spec fn is_outcome_of(
  salon: Salon,
  date: Date,
  day: Day,
  outcome: Outcome,
  id: StylistId,
  stylists: [Stylist],
  now: Now,
) -> Bool {
  minute = now.minute_on(date)
  id < stylists.size
    and is_sound(stylists, date, outcome.day)
    and changes_only(day, outcome.day, minute, outcome.effects)
    and keeps_visits(day, outcome)
    and (every booked in outcome.to_call {
      booked.stylist == id and booked.own_stylist() < stylists.size
    })
    and (if can_serve_day(floor_of(salon, salon.stylists, date, now), day) {
      can_serve_day(floor_of(salon, stylists, date, now), outcome.day)
    })
    and if strands_nobody(id, floor_of(salon, stylists, date, now), day) {
      keeps_day(day, outcome.day, minute) and outcome.to_call.size == 0
    }
}

// Each day from now on has such an outcome.
spec fn is_replanned(
  salon: Salon,
  days: Days,
  outcomes: Map<Date, Outcome>,
  id: StylistId,
  stylists: [Stylist],
  now: Now,
) -> Bool {
  (every date, _ in days { date < now.date or outcomes.has(date) })
    and every date, outcome in outcomes {
      days.get(date) is some(day) and is_outcome_of(salon, date, day, outcome, id, stylists, now)
    }
}

spec fn is_applied(was: Days, outcomes: Map<Date, Outcome>, changed: Days, date: Date) -> Bool {
  if outcomes.get(date) is some(outcome) {
    changed.get(date) is some(day) and identical(day, Frozen.of(outcome.day))
  } else {
    identical(changed.get(date), was.get(date))
  }
}

spec fn lists_all(listed: [DatedEffect], outcomes: Map<Date, Outcome>) -> Bool {
  every date, outcome in outcomes {
    every effect in outcome.effects { listed.has((date, effect)) }
  }
}

spec fn new_calls(outcomes: Map<Date, Outcome>, date: Date, visit: Appointment) -> Int {
  if outcomes.get(date) is some(outcome) { visit_count(outcome.to_call, visit) } else { 0 }
}

// To call has gained just the outcomes' clients.
spec fn adds_calls(was: [Call], changed: [Call], outcomes: Map<Date, Outcome>) -> Bool {
  (every date: Date, visit: Appointment {
    call_count(changed, date, visit)
      == call_count(was, date, visit) + new_calls(outcomes, date, visit)
  })
    and (every call in changed {
      was.has(call)
        or (outcomes.get(call.date) is some(outcome) and outcome.to_call.has(call.booked))
    })
    and if every _, outcome in outcomes { outcome.to_call.size == 0 } { changed == was }
}

spec fn needs_no_cover(salon: Salon, id: StylistId, stylists: [Stylist], now: Now) -> Bool {
  every date, day in salon.days {
    strands_nobody(id, floor_of(salon, stylists, date, now), day)
  }
}

proof fn order_keeps_calls(all: [Call], a: [Call], b: [Call]) {
  require is_permutation(all, a + b)
  claim every date: Date, visit: Appointment {
    call_count(all, date, visit) == call_count(a, date, visit) + call_count(b, date, visit)
  } by {
    permutation_filter(all, a + b, call => call.date == date and is_same_visit(call.booked, visit))
  }
}

proof fn a_longer_list_will_do(
  date: Date,
  was: Day,
  changed: Day,
  now: Minute,
  effects: [Effect],
  agreed: [DatedEffect],
) {
  require changes_only(was, changed, now, effects)
  require every effect in effects { agreed.has((date, effect)) }
  claim changes_only(was, changed, now, effects_on(date, agreed))

  prove every effect in effects { effects_on(date, agreed).has(effect) }
}

proof fn agreeing_to_more_will_do(
  was: Salon,
  changed: Salon,
  now: Now,
  listed: [DatedEffect],
  agreed: [DatedEffect],
) {
  require does_only(was, changed, now, listed) and every effect in listed { agreed.has(effect) }
  claim every date, day in was.days {
    changes_only(day, changed.days[date], now.minute_on(date), effects_on(date, agreed))
  } by {
    a_longer_list_will_do(
      date,
      day,
      changed.days[date],
      now.minute_on(date),
      effects_on(date, listed),
      agreed,
    )
  }

  claim does_only(was, changed, now, agreed)
}

pub proof fn no_change_needs_no_list(salon: Salon, now: Now, listed: [DatedEffect]) {
  claim does_only(salon, salon, now, listed)
}

proof fn sliding_serves_all(floor: Floor, was: Day, changed: Day) {
  require can_serve_day(floor, was)
    and keeps_promises(was.appointments, changed.appointments, floor)
  claim can_serve_day(floor, changed)
}

spec fn all_have_hours(floor: Floor, day: Day) -> Bool {
  every booked in day.appointments { has_hours(floor, booked) }
}

proof fn new_seats_keep_hours(floor: Floor, chairs: Size, basins: Size, was: Day, changed: Day) {
  require all_have_hours(floor, was)
  require keeps_promises(was.appointments, changed.appointments, Floor { ..floor, chairs, basins })
  claim all_have_hours(floor, changed)
}

proof fn a_booking_is_served(floor: Floor, day: Day, request: Appointment, offered: Day) {
  require can_serve_day(floor, day)
  require within_hours(floor, request) and request.seats.all(seat => seat is none)
  require keeps_promises(day.appointments + [request], offered.appointments, floor)

  claim can_serve_day(floor, offered)

  prove every i, booked in offered.appointments { can_serve(floor, booked) } by {
    cases i < day.appointments.size
  }
}

proof fn an_exchange_is_served(floor: Floor, others: Day, request: Appointment, offered: Day) {
  spec count = others.appointments.size

  require can_serve_day(floor, others) and within_hours(floor, request)
  require keeps_promises(others.appointments + [request], offered.appointments, floor)
  require has_seats(floor.chairs, floor.basins, floor.now, offered.appointments[count])

  claim can_serve_day(floor, offered)
}

proof fn the_past_needs_no_stylist(
  salon: Salon,
  id: StylistId,
  stylists: [Stylist],
  date: Date,
  day: Day,
  now: Now,
) {
  require differ_at(id, salon.stylists, stylists, now) and date < now.date
  require is_sound(salon.stylists, date, day)
  claim is_sound(stylists, date, day)
  claim if can_serve_day(floor_of(salon, salon.stylists, date, now), day) {
    can_serve_day(floor_of(salon, stylists, date, now), day)
  }
}

proof fn outcomes_keep_days_sound(
  was: Salon,
  written: Days,
  outcomes: Map<Date, Outcome>,
  days: Days,
  id: StylistId,
  stylists: [Stylist],
  now: Now,
) {
  require differ_at(id, was.stylists, stylists, now) and is_written_out(was, written)
  require is_replanned(was, written, outcomes, id, stylists, now)
  require every date: Date { is_applied(written, outcomes, days, date) }
  claim every date, day in days {
    is_sound(stylists, date, day)
      and if can_serve_all(was, now) { can_serve_day(floor_of(was, stylists, date, now), day) }
  } by {
    if not outcomes.has(date) { the_past_needs_no_stylist(was, id, stylists, date, day, now) }
  }
}

proof fn outcomes_keep_the_rules(
  was: Salon,
  changed: Salon,
  written: Days,
  outcomes: Map<Date, Outcome>,
  id: StylistId,
  now: Now,
  agreed: [DatedEffect],
) {
  require differ_at(id, was.stylists, changed.stylists, now) and is_written_out(was, written)
  require changed.chairs == was.chairs and changed.basins == was.basins
  require is_replanned(was, written, outcomes, id, changed.stylists, now)
  require lists_all(agreed, outcomes) and adds_calls(was.to_call, changed.to_call, outcomes)
  require every date: Date { is_applied(written, outcomes, changed.days, date) }
  claim keeps_clients(was, changed)
  claim does_only(was, changed, now, agreed) by {
    no_change_needs_no_list(was, now, agreed)
    prove every date, outcome in outcomes {
      changes_only(written[date], outcome.day, now.minute_on(date), effects_on(date, agreed))
    } by {
      a_longer_list_will_do(
        date,
        written[date],
        outcome.day,
        now.minute_on(date),
        outcome.effects,
        agreed,
      )
    }
  }

  claim if needs_no_cover(was, id, changed.stylists, now) {
    keeps_bookings(was, changed, now, none)
      and adds_up(was, changed, none, none)
      and keeps_calls(was, changed, none)
  }
}
