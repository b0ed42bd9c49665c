// What each step of finding cover keeps.
part of replan

spec fn lines_up(cover: Cover, now: Minute) -> Bool {
  cover.as_booked.size == cover.day.appointments.size and every index, was in cover.as_booked {
    is_kept_or_handed_over(was, cover.day.appointments[index], now)
  }
}

spec fn is_progress(was: Cover, changed: Cover, floor: Floor) -> Bool {
  (if lines_up(was, floor.now) { lines_up(changed, floor.now) })
    and (if all_have_known_stylists(was.day, floor.shifts.size) {
      all_have_known_stylists(changed.day, floor.shifts.size)
    })
    and if can_serve_day(floor, was.day) { can_serve_day(floor, changed.day) }
}

proof fn same_visits(a: [Appointment], b: [Appointment], visit: Appointment) {
  require a.size == b.size and every i in 0..a.size { is_same_visit(a[i], b[i]) }
  claim visit_count(a, visit) == visit_count(b, visit)

  if a.size > 0 { same_visits(a[..a.size - 1], b[..b.size - 1], visit) }
}

proof fn order_keeps_visits(a: [Appointment], b: [Appointment], visit: Appointment) {
  require is_permutation(a, b)
  claim visit_count(a, visit) == visit_count(b, visit)

  permutation_filter(a, b, booked => is_same_visit(booked, visit))
}

proof fn sliding_keeps_lunches_right(
  was: [Lunch],
  placed: [Lunch],
  slid: [Lunch],
  stylist: StylistId,
  due: Lunch?,
  now: Minute,
) {
  require keeps_lunches(placed, slid, now)
  require keeps_past_lunches(was, placed, now) and has_right_lunches(was, placed, stylist, due, now)
  claim keeps_past_lunches(was, slid, now) and has_right_lunches(was, slid, stylist, due, now)
}

proof fn everybody_is_accounted_for(day: Day, cover: Cover, now: Minute, listed: [Effect]) {
  require lines_up(cover, now)
  require is_permutation(cover.as_booked + cover.to_call, day.appointments)
  require every booked in cover.to_call {
    booked.start() >= now and listed.has(:call(Displaced.of(booked)))
  }

  require every index, was in cover.as_booked {
    is_listed(was, cover.day.appointments[index], listed)
  }

  require keeps_past_lunches(day.lunches, cover.day.lunches, now)
  require lists_lunch_slides(day, cover.day, listed)
  claim changes_only(day, cover.day, now, listed)
  claim every visit: Appointment {
    visit_count(cover.day.appointments, visit) + visit_count(cover.to_call, visit)
      == visit_count(day.appointments, visit)
  } by {
    same_visits(cover.as_booked, cover.day.appointments, visit)
    order_keeps_visits(cover.as_booked + cover.to_call, day.appointments, visit)
  }

  prove every booked in day.appointments {
    cover.as_booked.has(booked) or cover.to_call.has(booked)
  }
}
