// Changes to a stylist's hours and lunch, and what they do to the days in the book.
part of salon

pub type DatedEffect = (Date, Effect)

// A change wasn't made, because the owner has yet to agree to these, in order of time.
pub data NeedsConsent { effects: List<DatedEffect> }

const max_days_at_once = 366

// Sets the name, the weekly hours and the lunch, and keeps the entries for particular dates. The
// next unused id adds a stylist.
pub fn Salon.set_stylist(
  edit self,
  id: StylistId,
  stylist: Stylist,
  now: Now,
  agreed: [DatedEffect] = [],
) {
  require id <= @stylists.size
  claim keeps_bookings(old self, self, now, none) and adds_up(old self, self, none, none)
  claim if can_serve_all(old self, now) { can_serve_all(self, now) }
  claim every other, was in old @stylists { other == id or @stylists.get(other) == was }
  spec kept = (old @stylists).get(id)?.dated else stylist.dated
  claim if succeeds {
    @stylists.get(id) == Stylist { ..stylist, dated: kept, changed_at: now }
  }

  claim if fails { identical(self, old self) }

  for other_id, other in @stylists {
    if other_id != id and unicode.name_key(other.name) == unicode.name_key(stylist.name) {
      fail Refused { message: "There's already a stylist called {other.name}." }
    }
  }

  dated = @stylists.get(id)?.dated else stylist.dated
  changed = Stylist { ..stylist, dated, changed_at: now }
  for date, day in @days {
    for booked in day.appointments {
      if booked.stylist != id or (date, booked.end()) <= (now.date, now.minute) { continue }
      if changed.shift_on(date) is some(shift) and shift.covers(booked.span()) { continue }
      fail Refused { message: "{booking_text(date, booked)}." }
    }
  }

  @restaff(id, changed, now, agreed)
}

// Gives a stylist this entry on each date from `first` through `last`, and finds cover for the
// clients whom that leaves outside their hours.
pub fn Salon.set_dates(
  edit self,
  id: StylistId,
  first: Date,
  last: Date,
  entry: Entry,
  now: Now,
  agreed: [DatedEffect] = [],
) {
  require id < @stylists.size
  claim if can_serve_all(old self, now) { can_serve_all(self, now) }
  claim if fails { identical(self, old self) }

  if first < now.date { fail Refused { message: "{date_text(first)} has passed." } }
  if last < first {
    fail Refused { message: "The last date can't be before {first}." }
  }

  if last.day_number() - first.day_number() >= max_days_at_once {
    fail Refused { message: "That's more than {max_days_at_once} days at once." }
  }

  var changed = Stylist { ..@stylists[id], changed_at: now }
  for date in first.through(last) { changed.dated[date] = entry }
  changed.dated.retain((_, kept) => kept != Entry {})
  @restaff(id, changed, now, agreed)
}

// Changes the stylist, and replans each day from now on to suit.
fn Salon.restaff(edit self, id: StylistId, stylist: Stylist, now: Now, agreed: [DatedEffect]) {
  require id <= @stylists.size and stylist.changed_at == now

  var stylists = copy @stylists
  if id == stylists.size { stylists.push(stylist) } else { stylists[id] = stylist }

  written = @days_with_past_lunches(id, now)
  var days = copy written, to_call = copy @to_call
  var effects = List<DatedEffect>(), refusal: (Date, Refused)? = none
  for date, day in written {
    // The days are in no order, and a refusal names the earliest.
    if date < now.date or (refusal is some((earlier, _)) and earlier < date) { continue }
    floor = Floor { ..@floor(date, now), shifts: stylists.map(each => each.shift_on(date)) }
    outcome = replanned(date, day, id, stylist, floor) catch refused {
      refusal = (date, refused)
      continue
    }

    effects.append(outcome.effects.map(effect => (date, effect)))
    to_call.append(outcome.to_call.map(booked => Call { date, booked }))
    days[date] = Frozen.of(outcome.day)
  }

  if refusal is some((_, refused)) { fail refused }
  if not Set.of(agreed).has_all(Set.of(effects)) {
    fail NeedsConsent { effects: effects.sorted_by(((date, effect)) => (date, effect.minute())) }
  }

  to_call.sort_by(call => (call.date, call.booked.start()))
  (@stylists, @days, @to_call) = (stylists, days, to_call)
}

fn replanned(date: Date, day: Day, id: StylistId, stylist: Stylist, floor: Floor) -> Outcome {
  replan.for_stylist(day, id, stylist.lunch_on(id, date), floor) catch e {
    problem = match e {
      UnderWay(begun) => "{begun.client}'s appointment is under way."
      NoRoom(:gave_up) =>
        "Too many rinses would have to move to tell whether {stylist.name}'s lunch fits."
      NoRoom(_) => "There's no room for {stylist.name}'s lunch."
    }

    fail Refused { message: "{date_text(date)}: {problem}" }
  }
}

// An unbooked day's lunches follow from the stylists as they are now. So before one is changed, the
// days on which their lunch has begun have to be written down.
fn Salon.days_with_past_lunches(self, id: StylistId, now: Now) -> Map<Date, Frozen<Day>> {
  var days = copy @days
  stylist = @stylists.get(id) else return days
  if stylist.lunch is none { return days }
  for date in stylist.changed_at.date.through(now.date) {
    if stylist.lunch_on(id, date) is some(lunch) and lunch.start < now.minute_on(date) {
      days[date] = @day(date)
    }
  }

  days
}
