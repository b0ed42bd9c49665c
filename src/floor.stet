// What the salon has to work with on one day, and where that falls short.
import ./appointment { Appointment, Seat, Step }
import ./clock { Minute, Span }
import ./day { Day }
import ./service { Place }

pub data Floor {
  chairs: Size,
  basins: Size,
  // Each stylist's hours, or none on a day off.
  shifts: List<Span?>,
  // All before this minute is history. It's 0 for a day that's still to come.
  now: Minute,
}

// The lounge's seats aren't numbered, so it has no count.
pub fn Floor.seat_count(self, place: Place) -> Size? {
  match place {
    :chair => @chairs
    :basin => @basins
    :lounge => none
  }
}

pub fn Floor.is_on_shift(self, appointment: Appointment) -> Bool {
  claim result == within_hours(self, appointment)

  shift = @shifts[appointment.stylist] else return false
  shift.covers(appointment.span())
}

// Returns a step that isn't over, and whose seat the salon doesn't have.
pub fn Floor.find_missing_seat(self, booked: Appointment) -> Step? {
  claim (result is none) == has_seats(@chairs, @basins, @now, booked)

  for i in 0..booked.step_count() {
    step = booked.step(i)
    count = @seat_count(step.place) else continue
    if step.seat is some(number) and number <= count { continue }
    if not step.is_over(@now) { return step }
  }

  none
}

pub type Need = hands | seat(Place)

// A step, by its position in a list of appointments.
pub data Rival { appointment: Size, step: Size, span: Span }

// Steps that need the same thing in the same minute, and are one too many for it.
pub data Crowd { need: Need, minute: Minute, rivals: List<Rival> }

// Returns a crowd that one appointment is part of, with that appointment as its first rival.
pub fn Floor.find_crowd(self, appointments: [Appointment], index: Size) -> Crowd? {
  subject = appointments[index]
  nearby = steps_near(appointments, index)
  for i in 0..subject.step_count() {
    step = subject.step(i)
    own = Rival { appointment: index, step: i, span: step.span }
    if step.span.end <= @now { continue }

    var for_hands = List<Rival>(), for_seat = List<Rival>()
    for (rival, other) in nearby {
      if not other.span.overlaps(step.span) { continue }
      is_same_stylist = appointments[rival.appointment].stylist == subject.stylist
      if is_same_stylist and not step.is_wait and not other.is_wait { for_hands.push(rival) }
      if other.place == step.place { for_seat.push(rival) }
    }

    if @crowd_among(own, for_hands, :hands, 1) is some(crowd) { return crowd }
    seats = @seat_count(step.place) else continue
    if @crowd_among(own, for_seat, :seat(step.place), seats) is some(crowd) { return crowd }
  }

  none
}

// The steps of the other clients who are in the salon at the same time as this one.
fn steps_near(appointments: [Appointment], index: Size) -> List<(Rival, Step)> {
  visit = appointments[index].span()
  var nearby = List<(Rival, Step)>()
  for position, other in appointments {
    if position == index or not other.span().overlaps(visit) { continue }
    for i in 0..other.step_count() {
      step = other.step(i)
      nearby.push((Rival { appointment: position, step: i, span: step.span }, step))
    }
  }

  nearby
}

fn Floor.crowd_among(self, own: Rival, others: [Rival], need: Need, capacity: Size) -> Crowd? {
  if others.size < capacity { return none }

  // Demand only rises when a step begins, so those are the minutes to look at.
  first = max(own.span.start, @now)
  var minutes: List<Minute> = [first]
  minutes.append(others.map(other => other.span.start).filter(start => start > first).sorted())
  for minute in minutes {
    present = others.filter(other => other.span.has(minute))
    if present.size >= capacity {
      return Crowd { need, minute, rivals: [own] + present[..capacity] }
    }
  }

  none
}

// The rest states what a booking needs of the floor. Every claim about seats or hours uses these.

pub spec fn within_hours(floor: Floor, appointment: Appointment) -> Bool {
  appointment.stylist < floor.shifts.size
    and floor.shifts[appointment.stylist] is some(shift)
    and shift.start <= appointment.start()
    and appointment.end() <= shift.end
}

// An appointment that's over may have been in hours that have since been cut.
pub spec fn has_hours(floor: Floor, booked: Appointment) -> Bool {
  booked.end() <= floor.now or within_hours(floor, booked)
}

pub spec fn seat_exists(chairs: Size, basins: Size, place: Place, seat: Seat?) -> Bool {
  match place {
    :chair => seat is some(number) and number <= chairs
    :basin => seat is some(number) and number <= basins
    :lounge => true
  }
}

// A step that's over may have been in a seat that the salon has since given up.
pub spec fn has_seats(chairs: Size, basins: Size, now: Minute, booked: Appointment) -> Bool {
  every i, stage in booked.service.stages {
    end = booked.times[i + 1]
    is_over = end < now or (end == now and not stage.is_wait)
    is_over or seat_exists(chairs, basins, stage.place, booked.seats[i])
  }
}

pub spec fn can_serve(floor: Floor, booked: Appointment) -> Bool {
  has_seats(floor.chairs, floor.basins, floor.now, booked) and has_hours(floor, booked)
}

pub spec fn can_serve_day(floor: Floor, day: Day) -> Bool {
  every booked in day.appointments { can_serve(floor, booked) }
}
