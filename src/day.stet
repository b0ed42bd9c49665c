// One day's appointments. A Day can't hold two that clash, or one that lacks a seat, whatever code
// proposes them.
part proofs/day

import json { Json }
import ./appointment { Appointment, Seat, StylistId }
import ./clock { Minute }
import ./floor { has_seats }
import ./service { Place }

pub type Day { pub readonly appointments: List<Appointment> = [] }
  claim every booked in @appointments { booked.is_seated() }
  // allow(slow-guard): a day has few appointments, and most pairs differ at once in their times.
  claim every i, later in @appointments {
    every j in 0..i { not clash(@appointments[j], later) }
  }

pub Day is Json

pub fn Day.new() -> Day { Day {} }

// Returns none if any two of the appointments clash, or if one isn't seated.
pub fn Day.of(take appointments: List<Appointment>) -> Day? {
  claim if result is some(day) { day.appointments == old appointments }

  for i, later in appointments {
    if not later.is_seated() { return none }
    for j in 0..i {
      if clash(appointments[j], later) { return none }
    }
  }

  Day { appointments }
}

pub fn Day.without(self, index: Size) -> Day {
  require index < @appointments.size
  claim result.appointments == @appointments[..index] + @appointments[index + 1..]

  var appointments = copy @appointments
  _ = appointments.remove(index)
  Day { appointments }
}

// The positions of one stylist's appointments, in order of time.
pub fn Day.lane(self, stylist: StylistId) -> List<Size> {
  var lane: List<Size> = List.filled_by(@appointments.size, index => index)
  lane.retain(index => @appointments[index].stylist == stylist)
  lane.sorted_by(index => @appointments[index].start())
}

fn clash(a: Appointment, b: Appointment) -> Bool {
  a.start() < b.end() and b.start() < a.end() and any i in 0..a.step_count() {
    any j in 0..b.step_count() { steps_clash(a, i, b, j) }
  }
}

fn steps_clash(a: Appointment, i: Size, b: Appointment, j: Size) -> Bool {
  (x, y) = (a.step(i), b.step(j))
  share_hands = a.stylist == b.stylist and not x.is_wait and not y.is_wait
  share_seat = x.place != :lounge and x.place == y.place and x.seat == y.seat
  x.span.overlaps(y.span) and (share_hands or share_seat)
}

// The rest states the rule in the owner's terms, without the code's idea of a clash.

pub type Server = stylist(StylistId) | chair(Seat) | basin(Seat)

pub spec fn serves(server: Server, client: Appointment, minute: Int) -> Bool {
  any i, stage in client.service.stages {
    client.times[i] <= minute < client.times[i + 1] and match server {
      :stylist(stylist) => client.stylist == stylist and not stage.is_wait
      :chair(seat) => stage.place == :chair and client.seats[i] == seat
      :basin(seat) => stage.place == :basin and client.seats[i] == seat
    }
  }
}

pub proof fn nothing_serves_two_at_once(day: Day, server: Server, minute: Int, i: Size, j: Size) {
  require i < j < day.appointments.size
  claim not (serves(server, day.appointments[i], minute)
    and serves(server, day.appointments[j], minute))
}

// This counts heads, so it doesn't depend on what the seats' numbers say.
pub spec fn head_count(day: Day, place: Place, minute: Int) -> Int {
  day.appointments.count(client => is_in(place, client, minute))
}

spec fn is_in(place: Place, client: Appointment, minute: Int) -> Bool {
  any i, stage in client.service.stages {
    stage.place == place and client.times[i] <= minute < client.times[i + 1]
  }
}

pub proof fn seats_are_enough(day: Day, chairs: Size, basins: Size, now: Minute, minute: Int) {
  require now <= minute, every booked in day.appointments { has_seats(chairs, basins, now, booked) }
  claim head_count(day, :chair, minute) <= chairs and head_count(day, :basin, minute) <= basins

  one_head_to_a_seat(day, :chair, chairs, minute)
  one_head_to_a_seat(day, :basin, basins, minute)
}
