// Changes to a stylist's hours and lunch, and what they do to the days in the book.
part of salon

type Days = Map<Date, Frozen<Day>>

// On every day, nobody is taken out, handed over or slid except as listed, and the past is kept.
pub spec fn does_only(was: Salon, changed: Salon, now: Now, listed: [DatedEffect]) -> Bool {
  every date, day in was.days {
    changed.days.get(date) is some(kept)
      and changes_only(day, kept, now.minute_on(date), effects_on(date, listed))
  }
}

spec fn effects_on(date: Date, listed: [DatedEffect]) -> [Effect] {
  listed.filter(dated => dated.0 == date).map(dated => dated.1)
}

// Each client has their day, start, service and own stylist as many times as before, booked or on
// To call.
pub spec fn keeps_clients(was: Salon, changed: Salon) -> Bool {
  every date: Date, visit: Appointment {
    places_held(changed.days, changed.to_call, date, visit)
      == places_held(was.days, was.to_call, date, visit)
  }
}

spec fn places_held(days: Days, to_call: [Call], date: Date, visit: Appointment) -> Int {
  booked = if days.get(date) is some(day) { visit_count(day.appointments, visit) } else { 0 }
  booked + call_count(to_call, date, visit)
}

spec fn call_count(to_call: [Call], date: Date, visit: Appointment) -> Int {
  to_call.count(call => call.date == date and is_same_visit(call.booked, visit))
}

// No day off has ended, and no hours that were entered for a date have changed, except as listed.
spec fn keeps_unusual_dates(was: Stylist, changed: Stylist, listed: [DatedEffect]) -> Bool {
  every date: Date {
    (from, to) = (was.shift_on(date), changed.shift_on(date))
    if from is none or was.entry_on(date).hours is :other(_) {
      to == from or listed.has((date, :hours(NewHours { from, to })))
    }
  }
}

const max_days_at_once = 366

// Sets the name, the weekly hours and the lunch, and keeps the entries for particular dates. The
// next unused id adds a stylist.
pub fn Salon.set_stylist(
  edit self,
  id: StylistId,
  stylist: Stylist,
  now: Now,
  agreed: [DatedEffect] = [],
) {
  require id <= @stylists.size
  claim keeps_bookings(old self, self, now, none) and adds_up(old self, self, none, none)
  claim keeps_calls(old self, self, none)
  claim if succeeds { does_only(old self, self, now, agreed) }
  claim if can_serve_all(old self, now) { can_serve_all(self, now) }
  claim every other, was in old @stylists { other == id or @stylists.get(other) == was }
  spec kept = (old @stylists).get(id)?.dated else stylist.dated
  claim if succeeds {
    @stylists.get(id) == Stylist { ..stylist, dated: kept, changed_at: now }
  }

  claim if fails { identical(self, old self) }

  for other_id, other in @stylists {
    if other_id != id and unicode.name_key(other.name) == unicode.name_key(stylist.name) {
      fail Refused { message: "There's already a stylist called {other.name}." }
    }
  }

  dated = @stylists.get(id)?.dated else stylist.dated
  stylists = @stylists_with(id, Stylist { ..stylist, dated, changed_at: now })
  @check_hours(id, stylists, now)
  (salon, effects) = @restaffed(id, stylists, now)
  check_consent(effects, agreed)
  proof agreeing_to_more_will_do(self, salon, now, effects, agreed)
  self = salon
}

// The salon's stylists, with one of them changed or added.
fn Salon.stylists_with(self, id: StylistId, stylist: Stylist) -> List<Stylist> {
  require id <= @stylists.size
  claim differ_at(id, @stylists, result, stylist.changed_at) and identical(result[id], stylist)

  var stylists = copy @stylists
  if id == stylists.size { stylists.push(stylist) } else { stylists[id] = stylist }
  stylists
}

// Refuses new hours for one of these stylists if an unfinished appointment needs the old ones.
fn Salon.check_hours(self, id: StylistId, stylists: [Stylist], now: Now) {
  require id < stylists.size
  claim if succeeds { needs_no_cover(self, id, stylists, now) }

  for date, day in @days {
    for booked in day.appointments {
      if booked.stylist != id or (date, booked.end()) <= (now.date, now.minute) { continue }
      if stylists[id].shift_on(date) is some(shift) and shift.covers(booked.span()) { continue }
      fail Refused { message: "{booking_text(date, booked)}." }
    }
  }
}

// Gives a stylist this entry on each date from `first` through `last`, and finds cover for the
// clients whom that leaves outside their hours.
pub fn Salon.set_dates(
  edit self,
  id: StylistId,
  first: Date,
  last: Date,
  entry: Entry,
  now: Now,
  agreed: [DatedEffect] = [],
) {
  require id < @stylists.size
  claim if succeeds {
    keeps_clients(old self, self) and does_only(old self, self, now, agreed)
  }

  claim if succeeds and first != last {
    every other, was in old @stylists { keeps_unusual_dates(was, @stylists[other], agreed) }
  }

  claim if can_serve_all(old self, now) { can_serve_all(self, now) }
  claim if fails { identical(self, old self) }

  if first < now.date { fail Refused { message: "{date_text(first)} has passed." } }
  if last < first {
    fail Refused { message: "The last date can't be before {first}." }
  }

  if last.day_number() - first.day_number() >= max_days_at_once {
    fail Refused { message: "That's more than {max_days_at_once} days at once." }
  }

  var changed = Stylist { ..@stylists[id], changed_at: now }
  for date in first.through(last) { changed.dated[date] = entry }
  changed.dated.retain((_, kept) => kept != Entry {})
  new_hours = if first == last { [] } else { unusual_dates_changed(@stylists[id], changed) }
  (salon, effects) = @restaffed(id, @stylists_with(id, changed), now)
  spec replanned = effects
  check_consent(new_hours + effects, agreed)
  proof agreeing_to_more_will_do(self, salon, now, replanned, agreed)
  self = salon
}

// The days off, and the dates with other hours, whose hours have changed.
fn unusual_dates_changed(was: Stylist, changed: Stylist) -> List<DatedEffect> {
  claim if changed.hours == was.hours { keeps_unusual_dates(was, changed, result) }

  var effects = List<DatedEffect>()
  for date in Set.of(was.dated.keys() + changed.dated.keys()) {
    (from, to) = (was.shift_on(date), changed.shift_on(date))
    is_unusual = from is none or was.entry_on(date).hours is not :usual
    if is_unusual and from != to { effects.push((date, :hours(NewHours { from, to }))) }
  }

  effects
}

// Returns the book with these stylists, of whom `id` has changed, and each day from now on
// replanned to suit. The list says what that does to the clients and the lunches.
fn Salon.restaffed(
  self,
  id: StylistId,
  stylists: [Stylist],
  now: Now,
) -> (Salon, List<DatedEffect>) {
  proved require differ_at(id, @stylists, stylists, now)
  claim if succeeds { identical(result.0.stylists, stylists) }
  claim if succeeds { keeps_clients(self, result.0) }
  claim if succeeds { does_only(self, result.0, now, result.1) }
  claim if succeeds and can_serve_all(self, now) { can_serve_all(result.0, now) }
  claim if succeeds and needs_no_cover(self, id, stylists, now) {
    keeps_bookings(self, result.0, now, none)
      and adds_up(self, result.0, none, none)
      and keeps_calls(self, result.0, none)
  }

  var days = @days_with_past_lunches(id, now)
  outcomes = @replan_days(days, id, stylists, now)
  spec written = days
  for date, outcome in outcomes {
    invariant every other: Date {
      if _rest.has(other) {
        identical(days.get(other), written.get(other))
      } else {
        is_applied(written, outcomes, days, other)
      }
    }

    days[date] = Frozen.of(outcome.day)
  }

  proof outcomes_keep_days_sound(self, written, outcomes, days, id, stylists, now)
  salon = Salon { ..self, stylists, days, to_call: with_calls_of(outcomes, @to_call) }
  effects = effects_of(outcomes)
  proof outcomes_keep_the_rules(self, salon, written, outcomes, id, now, effects)
  (salon, effects)
}

fn Salon.replan_days(
  self,
  days: Days,
  id: StylistId,
  stylists: [Stylist],
  now: Now,
) -> Map<Date, Outcome> {
  proved require differ_at(id, @stylists, stylists, now) and is_written_out(self, days)
  claim if succeeds { is_replanned(self, days, result, id, stylists, now) }

  var outcomes = Map<Date, Outcome>()
  dates = days.keys().filter(date => date >= now.date).sorted()
  for i, date in dates {
    // Just the dates so far have an outcome, and each is what the book needs.
    invariant every other: Date { outcomes.has(other) == dates[..i].has(other) }
    invariant every other, outcome in outcomes {
      is_outcome_of(self, other, days[other], outcome, id, stylists, now)
    }

    outcomes[date] = @replan_day(date, days[date], id, stylists, now)
  }

  outcomes
}

fn Salon.replan_day(
  self,
  date: Date,
  day: Day,
  id: StylistId,
  stylists: [Stylist],
  now: Now,
) -> Outcome {
  proved require differ_at(id, @stylists, stylists, now) and is_sound(@stylists, date, day)
  claim if succeeds { is_outcome_of(self, date, day, result, id, stylists, now) }

  stylist = stylists[id]
  floor = Floor { ..@floor(date, now), shifts: stylists.map(each => each.shift_on(date)) }
  replan.for_stylist(day, id, stylist.lunch_on(id, date), floor) catch e {
    problem = match e {
      UnderWay(begun) => "{begun.client}'s appointment is under way."
      NoRoom(:gave_up) =>
        "Too many rinses would have to move to tell whether {stylist.name}'s lunch fits."
      NoRoom(_) => "There's no room for {stylist.name}'s lunch."
    }

    fail Refused { message: "{date_text(date)}: {problem}" }
  }
}

fn effects_of(outcomes: Map<Date, Outcome>) -> List<DatedEffect> {
  claim lists_all(result, outcomes)

  var effects = List<DatedEffect>()
  for date, outcome in outcomes {
    effects.append(outcome.effects.map(effect => (date, effect)))
  }

  effects
}

fn with_calls_of(outcomes: Map<Date, Outcome>, to_call: [Call]) -> List<Call> {
  claim adds_calls(to_call, result, outcomes)

  var added = List<Call>()
  for date, outcome in outcomes {
    invariant every other: Date, visit: Appointment {
      call_count(added, other, visit)
        == if _rest.has(other) { 0 } else { new_calls(outcomes, other, visit) }
    }

    invariant every call in added {
      outcomes.get(call.date) is some(source) and source.to_call.has(call.booked)
    }

    spec before = added
    added.append(calls_on(date, outcome.to_call))

    // Without this step, the proof takes a long search.
    prove every other: Date, visit: Appointment {
      call_count(added, other, visit) - call_count(before, other, visit)
        == if other == date { visit_count(outcome.to_call, visit) } else { 0 }
    }
  }

  if added.is_empty() { return to_call }
  prove outcomes[added[0].date].to_call.size > 0
  spec new = added
  all = (to_call + added).sorted_by(call => (call.date, call.booked.start()))
  proof order_keeps_calls(all, to_call, new)
  all
}

fn calls_on(date: Date, stranded: [Appointment]) -> List<Call> {
  claim every other: Date, visit: Appointment {
    call_count(result, other, visit) == if other == date { visit_count(stranded, visit) } else { 0 }
  }

  stranded.map(booked => Call { date, booked })
}

// An unbooked day's lunches follow from the stylists as they are now. So before one is changed, the
// days on which their lunch has begun have to be written down.
fn Salon.days_with_past_lunches(self, id: StylistId, now: Now) -> Days {
  claim is_written_out(self, result)

  var days = copy @days
  stylist = @stylists.get(id) else return days
  if stylist.lunch is none { return days }
  for date in stylist.changed_at.date.through(now.date) {
    invariant is_written_out(self, days)

    if stylist.lunch_on(id, date) is some(lunch) and lunch.start < now.minute_on(date) {
      days[date] = @day(date)
    }
  }

  days
}
