// One day's appointments and lunches. A Day can't hold two that clash, or a client who lacks a
// seat, whatever code proposes them.
part proofs/day

import json { Json }
import ./appointment { Appointment, Seat, StylistId, has_known_stylists }
import ./clock { Minute }
import ./floor { has_seats }
import ./lunch { Lunch }
import ./service { Place }

pub type Day {
  pub readonly appointments: List<Appointment> = [],
  pub readonly lunches: List<Lunch> = [],
}
  claim every booked in @appointments { booked.start_window is none }
  claim every booked in @appointments { booked.is_seated() }
  // allow(slow-guard): a day has few appointments, and most pairs differ at once in their times.
  claim every i, later in @appointments {
    every j in 0..i { not clash(@appointments[j], later) }
  }
  // allow(slow-guard): there are no more lunches than stylists.
  claim every i, later in @lunches {
    every j in 0..i { @lunches[j].stylist != later.stylist }
  }
  // allow(slow-guard): most pairs differ at once in their stylists.
  claim every lunch in @lunches {
    every booked in @appointments { not interrupts(booked, lunch) }
  }

pub Day is Json

pub fn Day.new() -> Day { Day {} }

// Returns none if they break any of a Day's rules.
pub fn Day.of(take appointments: List<Appointment>, take lunches: List<Lunch> = []) -> Day? {
  claim if result is some(day) { day.appointments == old appointments }
  claim if result is some(day) { day.lunches == old lunches }

  for i, later in appointments {
    if not later.is_seated() or later.start_window is not none { return none }
    for j in 0..i {
      if clash(appointments[j], later) { return none }
    }
  }

  for i, lunch in lunches {
    if any j in 0..i { lunches[j].stylist == lunch.stylist } { return none }
    if appointments.any(booked => interrupts(booked, lunch)) { return none }
  }

  Day { appointments, lunches }
}

pub fn Day.without(self, index: Size) -> Day {
  require index < @appointments.size
  claim result.appointments == @appointments[..index] + @appointments[index + 1..]

  var appointments = copy @appointments
  _ = appointments.remove(index)
  Day { ..self, appointments }
}

pub fn Day.lunch_of(self, stylist: StylistId) -> Lunch? {
  @lunches.first_where(lunch => lunch.stylist == stylist)
}

// The positions of one stylist's appointments, in order of time.
pub fn Day.lane(self, stylist: StylistId) -> List<Size> {
  var lane: List<Size> = List.filled_by(@appointments.size, index => index)
  lane.retain(index => @appointments[index].stylist == stylist)
  lane.sorted_by(index => @appointments[index].start())
}

pub spec fn all_have_known_stylists(day: Day, count: Int) -> Bool {
  every booked in day.appointments { has_known_stylists(booked, count) }
}

fn clash(a: Appointment, b: Appointment) -> Bool {
  a.start() < b.end() and b.start() < a.end() and any i in 0..a.step_count() {
    any j in 0..b.step_count() { steps_clash(a, i, b, j) }
  }
}

fn steps_clash(a: Appointment, i: Size, b: Appointment, j: Size) -> Bool {
  (x, y) = (a.step(i), b.step(j))
  share_hands = a.stylist == b.stylist and not x.is_wait and not y.is_wait
  share_seat = x.place != :lounge and x.place == y.place and x.seat == y.seat
  x.span.overlaps(y.span) and (share_hands or share_seat)
}

fn interrupts(booked: Appointment, lunch: Lunch) -> Bool {
  booked.stylist == lunch.stylist and any i in 0..booked.step_count() {
    not booked.step(i).is_wait and booked.step(i).span.overlaps(lunch.span())
  }
}

// The rest states the rule in the owner's terms, without the code's idea of a clash.

pub type Server = stylist(StylistId) | chair(Seat) | basin(Seat)

pub spec fn serves(server: Server, client: Appointment, minute: Int) -> Bool {
  any i, stage in client.service.stages {
    client.times[i] <= minute < client.times[i + 1] and match server {
      :stylist(stylist) => client.stylist == stylist and not stage.is_wait
      :chair(seat) => stage.place == :chair and client.seats[i] == seat
      :basin(seat) => stage.place == :basin and client.seats[i] == seat
    }
  }
}

pub proof fn nothing_serves_two_at_once(day: Day, server: Server, minute: Int, i: Size, j: Size) {
  require i < j < day.appointments.size
  claim not (serves(server, day.appointments[i], minute)
    and serves(server, day.appointments[j], minute))
}

pub proof fn nobody_is_served_at_lunch(day: Day, lunch: Lunch, client: Appointment, minute: Int) {
  require day.lunches.has(lunch) and day.appointments.has(client)
  require lunch.start <= minute < lunch.start + lunch.rule.minutes
  claim not serves(:stylist(lunch.stylist), client, minute)
}

// This counts heads, so it doesn't depend on what the seats' numbers say.
pub spec fn head_count(day: Day, place: Place, minute: Int) -> Int {
  day.appointments.count(client => is_in(place, client, minute))
}

spec fn is_in(place: Place, client: Appointment, minute: Int) -> Bool {
  any i, stage in client.service.stages {
    stage.place == place and client.times[i] <= minute < client.times[i + 1]
  }
}

pub proof fn seats_are_enough(day: Day, chairs: Size, basins: Size, now: Minute, minute: Int) {
  require now <= minute, every booked in day.appointments { has_seats(chairs, basins, now, booked) }
  claim head_count(day, :chair, minute) <= chairs and head_count(day, :basin, minute) <= basins

  one_head_to_a_seat(day, :chair, chairs, minute)
  one_head_to_a_seat(day, :basin, basins, minute)
}
