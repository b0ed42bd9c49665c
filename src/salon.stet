// The salon's whole book: its room, stylists, menu, days and clients to call. It's the one value
// that's saved.
part salon/room, salon/service_change, salon/staffing, proofs/salon

import json { Json }
import time { Date }
import unicode
import ./appointment {
  Appointment, StylistId, has_known_stylists, has_new_service, is_same_visit, keeps_promise,
  visit_count,
}
import ./clock { Minute, Now, date_text }
import ./day { Day, all_have_known_stylists, head_count, seats_are_enough }
import ./effect { DatedEffect, Effect, NewHours, check_consent }
import ./floor { Floor, can_serve, can_serve_day, has_hours, has_seats, within_hours }
import ./lunch { Lunch, keeps_lunches, keeps_past_lunches }
import ./planner
import ./refusal { Refused, booking_text, misfit_text, no_room_text }
import ./replan { Outcome, UnderWay, changes_only, keeps_visits, strands_nobody }
import ./service { Service }
import ./slide { lunch_slide_of, slide_of, slides_between }
import ./stylist { Entry, Stylist }
import ./timing { NoRoom, keeps_promises }

// A client who lost their appointment on this date, and holds no hands or seats.
pub data Call { date: Date, booked: Appointment }

pub type Salon {
  pub readonly chairs: Size,
  pub readonly basins: Size,
  pub readonly stylists: List<Stylist>,
  pub menu: List<Frozen<Service>>,
  // A day that isn't here has no clients, and has each lunch that's due as early as it can be.
  days: Map<Date, Frozen<Day>> = Map(),
  // The earliest comes first.
  pub readonly to_call: List<Call> = [],
}
  claim every call in @to_call { has_known_stylists(call.booked, @stylists.size) }
  claim every _, day in @days {
    every booked in day.appointments { has_known_stylists(booked, @stylists.size) }
  }
  claim every _, day in @days {
    every lunch in day.lunches { lunch.stylist < @stylists.size }
  }
  // allow(slow-guard): a salon has few stylists.
  claim every date, day in @days {
    every id, stylist in @stylists { has_lunch_if_due(stylist, id, date, day) }
  }

pub Salon is Json { is_saved = true }

// A lunch that had begun when the stylist was last changed stands for the one that's due. It's
// known by its window, since it can still slide if the clock is set back.
spec fn has_lunch_if_due(stylist: Stylist, id: StylistId, date: Date, day: Day) -> Bool {
  due = stylist.lunch_on(id, date) else return true
  any lunch in day.lunches {
    lunch.stylist == id
      and (lunch.rule == due.rule
        or lunch.rule.window.earliest < stylist.changed_at.minute_on(date))
  }
}

pub fn Salon.new(
  chairs: Size,
  basins: Size,
  stylists: [Stylist],
  menu: [Frozen<Service>],
) -> Salon {
  claim every now: Now { can_serve_all(result, now) }

  Salon { chairs, basins, stylists, menu }
}

pub fn Salon.day(self, date: Date) -> Frozen<Day> {
  claim if @days.get(date) is some(day) {
    identical(result, day)
  } else {
    result.appointments.size == 0
  }

  claim is_sound(@stylists, date, result)

  @days.get(date) else Frozen.of(unbooked_day(@stylists, date))
}

fn unbooked_day(stylists: [Stylist], date: Date) -> Day {
  claim result.appointments.size == 0 and is_sound(stylists, date, result)

  var lunches = List<Lunch>()
  for id, stylist in stylists {
    invariant every other in 0..id {
      if stylists[other].lunch_on(other, date) is some(due) { lunches.has(due) }
    }

    if stylist.lunch_on(id, date) is some(lunch) { lunches.push(lunch) }
  }

  Day.of([], lunches) else panic("each stylist has one lunch")
}

pub fn Salon.floor(self, date: Date, now: Now) -> Floor {
  Floor {
    chairs: @chairs,
    basins: @basins,
    shifts: @stylists.map(stylist => stylist.shift_on(date)),
    now: now.minute_on(date),
  }
}

// Whatever isn't over yet is in seats that exist, and within its stylist's hours. This can't be a
// claim on Salon, since seats and hours may be cut once their bookings are over.
pub spec fn can_serve_all(salon: Salon, now: Now) -> Bool {
  every date, day in salon.days {
    can_serve_day(floor_of(salon, salon.stylists, date, now), day)
  }
}

// What the salon would have on a date with these stylists. It doesn't call Salon.floor, so that a
// slip there can't change the claims too.
spec fn floor_of(salon: Salon, stylists: [Stylist], date: Date, now: Now) -> Floor {
  shifts = stylists.map(stylist => stylist.shift_on(date))
  Floor { chairs: salon.chairs, basins: salon.basins, shifts, now: now.minute_on(date) }
}

// Each change keeps this rule too, so a book that the program has saved passes its next check.
pub proof fn time_breaks_no_booking(salon: Salon, now: Now, later: Now) {
  require can_serve_all(salon, now) and (now.date, now.minute) <= (later.date, later.minute)
  claim can_serve_all(salon, later)
}

pub proof fn nobody_is_left_standing(salon: Salon, now: Now, date: Date, minute: Int) {
  require can_serve_all(salon, now) and salon.days.has(date) and minute >= now.minute_on(date)
  claim head_count(salon.days[date], :chair, minute) <= salon.chairs
  claim head_count(salon.days[date], :basin, minute) <= salon.basins

  seats_are_enough(salon.days[date], salon.chairs, salon.basins, now.minute_on(date), minute)
}

// Refuses a book whose seats or hours have been edited from under a booking.
pub fn Salon.check(self, now: Now) {
  claim succeeds == can_serve_all(self, now)

  for date, day in @days {
    invariant every other, checked in @days {
      _rest.has(other) or can_serve_day(floor_of(self, @stylists, other, now), checked)
    }

    floor = @floor(date, now)
    for index, booked in day.appointments {
      invariant every i in 0..index { can_serve(floor, day.appointments[i]) }

      if booked.end() <= floor.now { continue }
      if floor.find_missing_seat(booked) is some(step) {
        fail Refused { message: "{booking_text(date, booked)}, but there's no {step.seat_text()}." }
      }

      if not floor.is_on_shift(booked) {
        stylist = @stylists[booked.stylist]
        fail Refused { message: "{booking_text(date, booked)}, outside {stylist.name}'s hours." }
      }
    }
  }
}

// The stylists who work on this day, or who did.
pub fn Salon.lanes(self, date: Date) -> List<StylistId> {
  day = @day(date)
  var lanes = List<StylistId>()
  for id, stylist in @stylists {
    is_booked = day.appointments.any(booked => booked.stylist == id)
    has_lunch = day.lunch_of(id) is not none
    if is_booked or has_lunch or stylist.shift_on(date) is not none { lanes.push(id) }
  }

  lanes
}

// The day as it would be with this appointment, which comes last in it.
fn Salon.offer(self, date: Date, request: Appointment, now: Now) -> Day {
  require request.seats.all(seat => seat is none)
  claim if succeeds { has_lunches(@stylists, date, result) }
  claim if succeeds and can_serve_all(self, now) {
    can_serve_day(floor_of(self, @stylists, date, now), result)
  }

  day = @day(date)
  offered = planner.add(day, request, @floor(date, now)) catch reason {
    fail Refused { message: no_room_text(@stylists, reason, day.appointments + [request]) }
  }

  proof sliding_loses_no_lunch(@stylists, date, day, offered, now.minute_on(date))
  prove if can_serve_all(self, now) {
    can_serve_day(floor_of(self, @stylists, date, now), offered)
  } by {
    a_booking_is_served(@floor(date, now), day, request, offered)
  }

  offered
}

// An appointment's day, and its position in that day.
pub type Slot = (Date, Size)

// Everybody who was in the book, on any day, still has the start, the stylist and the service that
// they were told, and their past is as it was. The one exception is the appointment that's leaving.
pub spec fn keeps_bookings(was: Salon, changed: Salon, now: Now, leaving: Slot?) -> Bool {
  every date, day in was.days {
    gone = if leaving is some((on, index)) and on == date { index } else { day.appointments.size }
    changed.days.get(date) is some(kept) and every i, promised in day.appointments {
      position = if i < gone { i } else { i - 1 }
      i == gone
        or (position < kept.appointments.size
          and keeps_promise(promised, kept.appointments[position], now.minute_on(date)))
    }
  }
}

// Each day has as many appointments as it had, but for the one that leaves and the one that comes.
pub spec fn adds_up(was: Salon, changed: Salon, leaving: Slot?, coming: Date?) -> Bool {
  every date: Date {
    lost = if leaving is some((on, _)) and on == date { 1 } else { 0 }
    gained = if coming == date { 1 } else { 0 }
    booking_count(changed, date) == booking_count(was, date) - lost + gained
  }
}

spec fn booking_count(salon: Salon, date: Date) -> Int {
  if salon.days.get(date) is some(day) { day.appointments.size } else { 0 }
}

// The request is in the book with the start, the stylist and the service that it asked for.
pub spec fn is_booked(salon: Salon, date: Date, request: Appointment) -> Bool {
  salon.days.get(date) is some(day)
    and day.appointments.last() is some(last)
    and keeps_promise(request, last, 0)
}

pub fn Salon.book(edit self, date: Date, request: Appointment, now: Now) {
  require request.stylist < @stylists.size and request.own_stylist() == request.stylist
  require request.seats.all(seat => seat is none)
  claim keeps_bookings(old self, self, now, none)
  claim if can_serve_all(old self, now) { can_serve_all(self, now) }
  claim if succeeds {
    is_booked(self, date, request) and adds_up(old self, self, none, date)
  }

  claim if succeeds { (date, request.start()) >= (now.date, now.minute) }

  @days[date] = Frozen.of(@offer(date, request, now))
}

pub fn Salon.cancel(edit self, date: Date, index: Size, now: Now) {
  claim keeps_bookings(old self, self, now, (date, index))
  claim adds_up(old self, self, (date, index), none)
  claim if can_serve_all(old self, now) { can_serve_all(self, now) }

  day = @day(date)
  rest = planner.remove(day, index, @floor(date, now))
  proof sliding_loses_no_lunch(@stylists, date, day, rest, now.minute_on(date))

  // Without this step, the proof takes a long search.
  prove if can_serve_all(self, now) {
    can_serve_day(floor_of(self, @stylists, date, now), rest)
  } by {
    sliding_serves_all(@floor(date, now), day.without(index), rest)
  }

  @days[date] = Frozen.of(rest)
}

// Returns the book without an appointment that's about to move. To finish the move, book it there.
pub fn Salon.lifted(self, date: Date, index: Size, now: Now) -> Salon {
  claim if succeeds { keeps_bookings(self, result, now, (date, index)) }
  claim if succeeds { adds_up(self, result, (date, index), none) }
  claim if succeeds and can_serve_all(self, now) { can_serve_all(result, now) }

  // It can move exactly until it has begun.
  claim @days.get(date) is some(booked)
    and booked.appointments.get(index) is some(leaving)
    and succeeds == ((date, leaving.start()) >= (now.date, now.minute))

  day = @day(date)
  moving = day.appointments[index]
  if moving.start() < @floor(date, now).now {
    fail Refused { message: "{moving.client}'s appointment has already begun." }
  }

  var rest = copy self
  rest.cancel(date, index, now)
  rest
}

// To call is as it was, but for the client at the position `called`.
pub spec fn keeps_calls(was: Salon, changed: Salon, called: Size?) -> Bool {
  index = called else return changed.to_call == was.to_call
  index < was.to_call.size and changed.to_call == was.to_call.without(index)
}

pub fn Salon.drop_call(edit self, index: Size) {
  require index < @to_call.size
  claim keeps_calls(old self, self, index)

  _ = @to_call.remove(index)
}
