// What a change to one stylist's lunch or hours does to a day.
part proofs/replan

import ./appointment { Appointment, StylistId, is_same_visit, keeps_promise, visit_count }
import ./clock { Minute }
import ./day { Day, all_have_known_stylists }
import ./effect { Displaced, Effect }
import ./floor { Floor, can_serve_day, has_hours, has_seats }
import ./lunch { Lunch, keeps_lunches, keeps_past_lunches }
import ./planner
import ./slide { lunch_slide_of, lunch_slides, slide_of, work_slides }
import ./timing { keeps_promises }

pub data Outcome { day: Day, to_call: List<Appointment>, effects: List<Effect> }

// The new hours leave out an appointment that has begun.
pub data UnderWay { client: Text }

// `floor` has the stylist's new hours, and `due` is their lunch. It fails if that can't fit.
pub fn for_stylist(day: Day, stylist: StylistId, due: Lunch?, floor: Floor) -> Outcome {
  require if due is some(lunch) { lunch.stylist == stylist and lunch.start >= floor.now }
  proved require all_have_known_stylists(day, floor.shifts.size)
  claim if succeeds { changes_only(day, result.day, floor.now, result.effects) }
  claim if succeeds {
    has_right_lunches(day.lunches, result.day.lunches, stylist, due, floor.now)
  }

  claim if succeeds { keeps_visits(day, result) }
  claim if succeeds {
    every booked in result.to_call {
      booked.stylist == stylist and booked.own_stylist() < floor.shifts.size
    }
  }

  claim if succeeds and strands_nobody(stylist, floor, day) {
    keeps_promises(day.appointments, result.day.appointments, floor) and result.to_call.is_empty()
  }

  claim if succeeds { all_have_known_stylists(result.day, floor.shifts.size) }
  claim if succeeds and can_serve_but_for(stylist, floor, day) { can_serve_day(floor, result.day) }

  (rest, stranded) = take_out(day, stylist, floor)
  var cover = Cover { day: rest, as_booked: rest.appointments }
  cover.set_lunch(stylist, due, floor)
  spec fed = cover.day.lunches
  cover.place_all(stranded, floor)

  // This comes last, so that nobody comes forward into room that a handover needs back.
  has_lunch_gone = day.lunches.any(lunch => is_outdated(lunch, stylist, due, floor.now))
  if has_lunch_gone or not stranded.is_empty() { cover.tighten(floor) }

  effects = cover.effects() + lunch_effects(day, cover.day, due)
  proof sliding_keeps_lunches_right(day.lunches, fed, cover.day.lunches, stylist, due, floor.now)
  proof everybody_is_accounted_for(day, cover, floor.now, effects)
  Outcome { day: cover.day, to_call: cover.to_call, effects }
}

// Returns the day without the clients whom the hours leave out, and those, in order of start.
fn take_out(day: Day, stylist: StylistId, floor: Floor) -> (Day, List<Appointment>) {
  claim if succeeds {
    (rest, out) = result
    rest.lunches == day.lunches
      and is_permutation(rest.appointments + out, day.appointments)
      and every booked in out { booked.stylist == stylist and booked.start() >= floor.now }
  }

  claim if succeeds {
    every booked in result.1 { day.appointments.has(booked) }
  }

  claim if succeeds and all_have_known_stylists(day, floor.shifts.size) {
    all_have_known_stylists(result.0, floor.shifts.size)
  }

  claim if succeeds and can_serve_but_for(stylist, floor, day) { can_serve_day(floor, result.0) }
  claim if succeeds and strands_nobody(stylist, floor, day) {
    result.0.appointments == day.appointments and result.1.is_empty()
  }

  stranded = day.appointments.filter(booked => is_stranded(booked, stylist, floor))
  for booked in stranded {
    if booked.start() < floor.now { fail UnderWay { client: booked.client } }
  }

  staying = day.appointments.filter(booked => not is_stranded(booked, stylist, floor))
  remainder = Day.of(staying, day.lunches) else panic("part of a day has no clash")
  (remainder, stranded.sorted_by(booked => booked.start()))
}

fn is_stranded(booked: Appointment, stylist: StylistId, floor: Floor) -> Bool {
  booked.stylist == stylist and booked.end() > floor.now and not floor.is_on_shift(booked)
}

fn is_outdated(lunch: Lunch, stylist: StylistId, due: Lunch?, now: Minute) -> Bool {
  lunch.stylist == stylist and lunch.start >= now and lunch.rule != due?.rule
}

fn lunch_effects(was: Day, changed: Day, due: Lunch?) -> List<Effect> {
  claim lists_lunch_slides(was, changed, result)

  // A new lunch that's as early as it can be is just what was asked for.
  unasked = changed.lunches.filter(lunch => {
    lunch != due or was.lunch_of(lunch.stylist)?.rule == lunch.rule
  })

  lunch_slides(was, unasked).map(slide => Effect.slide(slide))
}

// `as_booked` has the day's appointments in the same order, as they were before the change.
type Cover { day: Day, as_booked: List<Appointment>, to_call: List<Appointment> = [] }

fn Cover.set_lunch(edit self, stylist: StylistId, due: Lunch?, floor: Floor) {
  require if due is some(lunch) { lunch.stylist == stylist and lunch.start >= floor.now }
  claim if succeeds { is_progress(old self, self, floor) }
  claim if succeeds {
    keeps_promises(old @day.appointments, @day.appointments, floor)
  }

  claim if succeeds {
    keeps_past_lunches(old @day.lunches, @day.lunches, floor.now)
  }

  claim if succeeds {
    has_right_lunches(old @day.lunches, @day.lunches, stylist, due, floor.now)
  }

  lunches = @day.lunches.filter(lunch => not is_outdated(lunch, stylist, due, floor.now))
  @day = Day.of(@day.appointments, lunches) else panic("part of a day has no clash")
  if due is some(lunch) and @day.lunch_of(stylist) is none {
    spec placed = @day.lunches + [lunch]
    @day = planner.add_lunch(@day, lunch, floor)
    proof sliding_keeps_lunches_right(
      old @day.lunches,
      placed,
      @day.lunches,
      stylist,
      due,
      floor.now,
    )
  }
}

fn Cover.place_all(edit self, stranded: [Appointment], floor: Floor) {
  proved require every booked in stranded { booked.own_stylist() < floor.shifts.size }
  claim is_progress(old self, self, floor)
  claim keeps_lunches(old @day.lunches, @day.lunches, floor.now)
  claim is_permutation(@as_booked + @to_call, old @as_booked + old @to_call + stranded)
  claim every booked in @to_call { (old @to_call).has(booked) or stranded.has(booked) }
  claim if stranded.is_empty() { identical(self, old self) }

  for i, booked in stranded {
    invariant is_permutation(@as_booked + @to_call, old @as_booked + old @to_call + stranded[..i])

    @place(booked, floor)
  }
}

fn Cover.tighten(edit self, floor: Floor) {
  claim is_progress(old self, self, floor)
  claim keeps_lunches(old @day.lunches, @day.lunches, floor.now)
  claim keeps_promises(old @day.appointments, @day.appointments, floor)

  @day = planner.tightened(@day, floor)
}

// Gives the client to the first other stylist who can fit them at the same start.
fn Cover.place(edit self, booked: Appointment, floor: Floor) {
  proved require booked.own_stylist() < floor.shifts.size
  claim is_progress(old self, self, floor)
  claim keeps_lunches(old @day.lunches, @day.lunches, floor.now)
  claim (@as_booked == old @as_booked + [booked] and @to_call == old @to_call)
    or (@as_booked == old @as_booked and @to_call == old @to_call + [booked])

  for stylist in 0..floor.shifts.size {
    invariant identical(self, old self)

    if stylist == booked.stylist { continue }
    @day = planner.add(@day, booked.handed_to(stylist), floor) catch _ { continue }
    @as_booked.push(booked)
    return
  }

  @to_call.push(booked)
}

// What has been done to the clients.
fn Cover.effects(self) -> List<Effect> {
  require @as_booked.size == @day.appointments.size
  claim every booked in @to_call { result.has(:call(Displaced.of(booked))) }
  claim every index, was in @as_booked { is_listed(was, @day.appointments[index], result) }

  var effects = @to_call.map(booked => Effect.call(Displaced.of(booked)))
  for index, was in @as_booked {
    invariant every i in 0..index {
      to = @day.appointments[i].stylist
      to == @as_booked[i].stylist or effects.has(:handover(Displaced.of(@as_booked[i]), to))
    }

    stylist = @day.appointments[index].stylist
    if stylist != was.stylist { effects.push(:handover(Displaced.of(was), stylist)) }
  }

  effects + work_slides(@as_booked, @day.appointments).map(slide => Effect.slide(slide))
}

// The rest states what `for_stylist` claims.

// Nobody has been taken out, handed over or slid except as listed, and the past is as it was.
pub spec fn changes_only(was: Day, changed: Day, now: Minute, listed: [Effect]) -> Bool {
  (every before in was.appointments {
    (before.start() >= now and listed.has(:call(Displaced.of(before))))
      or any after in changed.appointments {
        is_kept_or_handed_over(before, after, now) and is_listed(before, after, listed)
      }
  })
    and keeps_past_lunches(was.lunches, changed.lunches, now)
    and lists_lunch_slides(was, changed, listed)
}

spec fn lists_lunch_slides(was: Day, changed: Day, listed: [Effect]) -> Bool {
  every after in changed.lunches {
    every before in was.lunches {
      if lunch_slide_of(before, after) is some(slide) { listed.has(:slide(slide)) }
    }
  }
}

spec fn is_listed(was: Appointment, changed: Appointment, listed: [Effect]) -> Bool {
  (changed.stylist == was.stylist or listed.has(:handover(Displaced.of(was), changed.stylist)))
    and every i in 0..was.step_count() {
      if slide_of(was, changed, i) is some(slide) { listed.has(:slide(slide)) }
    }
}

spec fn is_kept_or_handed_over(was: Appointment, changed: Appointment, now: Minute) -> Bool {
  is_same_visit(was, changed)
    and if changed.stylist == was.stylist {
      keeps_promise(was, changed, now)
    } else {
      was.start() >= now
    }
}

// Each client is in the day or to be called, and not both.
pub spec fn keeps_visits(day: Day, outcome: Outcome) -> Bool {
  every visit: Appointment {
    visit_count(outcome.day.appointments, visit) + visit_count(outcome.to_call, visit)
      == visit_count(day.appointments, visit)
  }
}

// It can serve the day, except that this stylist's clients may be outside their hours.
spec fn can_serve_but_for(stylist: StylistId, floor: Floor, day: Day) -> Bool {
  every booked in day.appointments {
    has_seats(floor.chairs, floor.basins, floor.now, booked)
      and (booked.stylist == stylist or has_hours(floor, booked))
  }
}

pub spec fn strands_nobody(stylist: StylistId, floor: Floor, day: Day) -> Bool {
  every booked in day.appointments { booked.stylist != stylist or has_hours(floor, booked) }
}

// The other stylists have the lunches that they had. This one has what's due, unless theirs has
// begun.
pub spec fn has_right_lunches(
  was: [Lunch],
  changed: [Lunch],
  stylist: StylistId,
  due: Lunch?,
  now: Minute,
) -> Bool {
  (every before in was {
    before.stylist == stylist or any after in changed {
      after.stylist == before.stylist
        and after.rule == before.rule
        and (before.start >= now or after.start == before.start)
    }
  })
    and (every after in changed {
      after.stylist == stylist or any before in was { before.stylist == after.stylist }
    })
    and if due is some(wanted) {
      any after in changed {
        after.stylist == stylist and (after.rule == wanted.rule or after.start < now)
      }
    }
}
