// Services, appointments and a salon that the tests share.
import time { Date }
import ./appointment { Appointment, StylistId }
import ./clock { Minute, Now, Window, parse_span, parse_time, time_text }
import ./day { Day }
import ./effect { NeedsConsent }
import ./floor { Floor }
import ./lunch { LunchRule }
import ./planner
import ./salon { Salon }
import ./service { Length, Service, Stage }
import ./stylist { Stylist }

pub fn at(time: Str) -> Minute { parse_time(time) else panic("that isn't a time") }

pub fn service_of(name: Str, take stages: List<Stage>) -> Frozen<Service> {
  Frozen.of(Service(name, stages) catch _ { panic("that isn't a service") })
}

pub fn cut(minutes: Length = 30) -> Frozen<Service> {
  service_of("Cut", [Stage.work("Cut", minutes)])
}

pub fn color() -> Frozen<Service> {
  service_of("Color", [
    Stage.work("Apply", 30),
    Stage.wait("Develop", 30, 45),
    Stage.work("Rinse", 10, :basin),
    Stage.work("Blow-dry", 20),
  ])
}

pub fn color_and_cut() -> Frozen<Service> {
  var stages = copy color().stages
  stages.insert(3, Stage.work("Cut", 20))
  service_of("Color and cut", stages)
}

pub fn set() -> Frozen<Service> {
  service_of("Set", [
    Stage.work("Rollers", 30),
    Stage.wait("Dry", 30, 45),
    Stage.work("Comb-out", 15),
  ])
}

pub fn roots_and_ends(
  ends: Stage = Stage.work("Ends", 10),
  second_wait: Stage = Stage.wait("Develop", 10, 15),
) -> Frozen<Service> {
  roots = [Stage.work("Roots", 30), Stage.wait("Develop", 30, 45)]
  service_of("Roots and ends", roots + [ends, second_wait] + color().stages[2..])
}

pub fn request(
  client: Str,
  service: Frozen<Service>,
  stylist: StylistId,
  time: Str,
) -> Appointment {
  Appointment(client, service, stylist, at(time)) else panic("that passes midnight")
}

pub fn lunch_rule(
  minutes: Length = 30,
  earliest: Str = "12:00",
  latest: Str = "13:00",
) -> LunchRule {
  LunchRule { minutes, window: Window { earliest: at(earliest), latest: at(latest) } }
}

pub fn times_of(appointment: Appointment) -> Text { appointment.times.map(time_text).join(" ") }

// Three stylists, who work from 8:00 to 13:00.
pub fn small_floor(chairs: Size = 3, basins: Size = 1, now: Str = "0:00") -> Floor {
  Floor { chairs, basins, shifts: List.filled(3, parse_span("8-13")), now: at(now) }
}

pub fn day_of(requests: [Appointment], floor: Floor = small_floor()) -> Day {
  var day = Day()
  for newcomer in requests { day = planner.add(day, newcomer, floor) }
  day
}

pub const thursday = Date { year: 2027, month: 1, day: 7 }
pub const friday = Date { year: 2027, month: 1, day: 8 }
pub const saturday = Date { year: 2027, month: 1, day: 9 }
pub const sunday = Date { year: 2027, month: 1, day: 10 }

pub fn on(date: Date, clock: Str) -> Now { Now { date, minute: at(clock) } }
pub fn on_friday(clock: Str) -> Now { on(friday, clock) }

pub const maya = 0
pub const jo = 1

// Two chairs and a basin, with these appointments on Friday. Only Maya works on Saturday.
pub fn salon_with(requests: [Appointment]) -> Salon {
  shift = parse_span("9-13")
  stylists = [
    Stylist { name: "Maya", hours: [shift, shift, shift, shift, shift, shift, none] },
    Stylist { name: "Jo", hours: [shift, shift, shift, shift, shift, none, none] },
  ]
  var salon = Salon(2, 1, stylists, [cut(), color()])
  for newcomer in requests { salon.book(friday, newcomer, on_friday("8:00")) }
  salon
}

pub const lee = 2

pub fn restyle() -> Frozen<Service> { service_of("Restyle", [Stage.work("Restyle", 60)]) }

// Three chairs, two basins and three stylists who work from 9:00 to 18:00 every day, with these
// appointments on one date.
pub fn full_time_salon(requests: [Appointment] = [], date: Date = saturday) -> Salon {
  stylists = ["Maya", "Jo", "Lee"].map(name => Stylist { name, hours: [parse_span("9-18"); 7] })
  var salon = Salon(3, 2, stylists, [cut(20), restyle(), color()])
  for newcomer in requests { salon.book(date, newcomer, on_friday("8:00")) }
  salon
}

// Agrees to any slides.
pub fn with_lunch(
  take salon: Salon,
  id: StylistId,
  lunch: LunchRule? = lunch_rule(),
  now: Now = on(thursday, "8:00"),
) -> Salon {
  stylist = Stylist { ..salon.stylists[id], lunch }
  salon.set_stylist(id, stylist, now) catch NeedsConsent(needed) {
    salon.set_stylist(id, stylist, now, needed.effects)
  }

  salon
}

pub fn lunches_on(salon: Salon, date: Date) -> Text {
  salon.day(date).lunches.map(lunch => lunch.span().text()).join(" ")
}

// If Maya is off, Jo can take Ann by sliding her rinse, Lee can take Bo, and nobody can take Cy.
pub fn hard_to_cover(date: Date = saturday) -> Salon {
  requests = [
    request("Cy", restyle(), maya, "14:00"),
    request("Bo", cut(20), maya, "9:30"),
    request("Ann", color(), maya, "9:00"),
    request("Flo", cut(20), jo, "9:45"),
    request("Di", restyle(), jo, "14:00"),
    request("Ed", restyle(), lee, "14:00"),
  ]
  full_time_salon(requests, date)
}

// Who each of a date's clients is with, or none for those to call.
pub fn whereabouts(salon: Salon, date: Date) -> List<(Text, Int?)> {
  var found = List<(Text, Int?)>()
  for booked in salon.day(date).appointments { found.push((booked.client, booked.stylist)) }
  for call in salon.to_call {
    if call.date == date { found.push((call.booked.client, none)) }
  }

  found.sorted_by(each => each.0)
}
