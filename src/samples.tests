// Services, appointments and a salon that the tests share.
import time { Date }
import ./appointment { Appointment, StylistId }
import ./clock { Minute, Now, Window, parse_span, parse_time, time_text }
import ./day { Day }
import ./effect { DatedEffect, NeedsConsent }
import ./floor { Floor }
import ./lunch { LunchRule }
import ./planner
import ./refusal { Refused }
import ./salon { Salon }
import ./service { Length, Service, Stage }
import ./stylist { Stylist }

pub fn at(time: Str) -> Minute { parse_time(time) else panic("that isn't a time") }

pub fn service_of(name: Str, take stages: List<Stage>) -> Frozen<Service> {
  Frozen.of(Service(name, stages) catch _ { panic("that isn't a service") })
}

pub fn cut(minutes: Length = 30) -> Frozen<Service> {
  service_of("Cut", [Stage.work("Cut", minutes)])
}

pub fn restyle() -> Frozen<Service> { service_of("Restyle", [Stage.work("Restyle", 60)]) }

pub fn color() -> Frozen<Service> {
  service_of("Color", [
    Stage.work("Apply", 30),
    Stage.wait("Develop", 30, 45),
    Stage.work("Rinse", 10, :basin),
    Stage.work("Blow-dry", 20),
  ])
}

pub fn color_and_cut() -> Frozen<Service> {
  var stages = copy color().stages
  stages.insert(3, Stage.work("Cut", 20))
  service_of("Color and cut", stages)
}

pub fn set() -> Frozen<Service> {
  service_of("Set", [
    Stage.work("Rollers", 30),
    Stage.wait("Dry", 30, 45),
    Stage.work("Comb-out", 15),
  ])
}

pub fn roots_and_ends(
  ends: Stage = Stage.work("Ends", 10),
  second_wait: Stage = Stage.wait("Develop", 10, 15),
) -> Frozen<Service> {
  roots = [Stage.work("Roots", 30), Stage.wait("Develop", 30, 45)]
  service_of("Roots and ends", roots + [ends, second_wait] + color().stages[2..])
}

pub fn request(
  client: Str,
  service: Frozen<Service>,
  stylist: StylistId,
  time: Str,
) -> Appointment {
  Appointment(client, service, stylist, at(time)) else panic("that passes midnight")
}

pub const maya = 0
pub const jo = 1
pub const lee = 2

// Ann is with Maya.
pub fn ann(service: Frozen<Service> = color(), start: Str = "9:00") -> Appointment {
  request("Ann", service, maya, start)
}

// Bo's cut begins with Ann's wait, at 9:30. If it's over 30 minutes, it pushes her rinse.
pub fn cut_in_anns_wait(minutes: Length) -> List<Appointment> {
  [ann(), request("Bo", cut(minutes), maya, "9:30")]
}

pub fn lunch_rule(
  minutes: Length = 30,
  earliest: Str = "12:00",
  latest: Str = "13:00",
) -> LunchRule {
  LunchRule { minutes, window: Window { earliest: at(earliest), latest: at(latest) } }
}

pub fn times_of(appointment: Appointment) -> Text { appointment.times.map(time_text).join(" ") }

// Three stylists, who work from 8:00 to 13:00.
pub fn small_floor(chairs: Size = 3, basins: Size = 1, now: Str = "0:00") -> Floor {
  Floor { chairs, basins, shifts: List.filled(3, parse_span("8-13")), now: at(now) }
}

pub fn day_of(requests: [Appointment], floor: Floor = small_floor()) -> Day {
  var day = Day()
  for newcomer in requests { day = planner.add(day, newcomer, floor) }
  day
}

pub const thursday = Date { year: 2027, month: 1, day: 7 }
pub const friday = Date { year: 2027, month: 1, day: 8 }
pub const saturday = Date { year: 2027, month: 1, day: 9 }
pub const sunday = Date { year: 2027, month: 1, day: 10 }

pub fn january(day: Int) -> Date { friday.with_day(day) }
pub fn on(date: Date, clock: Str) -> Now { Now { date, minute: at(clock) } }
pub fn on_friday(clock: Str) -> Now { on(friday, clock) }

// Two chairs, a basin and two stylists who work from 9:00 to 13:00, with these appointments on
// Friday. Only Maya works on Saturday, and nobody on Sunday.
pub fn morning_salon(requests: [Appointment]) -> Salon {
  shift = parse_span("9-13")
  stylists = [
    Stylist { name: "Maya", hours: [shift, shift, shift, shift, shift, shift, none] },
    Stylist { name: "Jo", hours: [shift, shift, shift, shift, shift, none, none] },
  ]
  var salon = Salon(2, 1, stylists, [cut(), color()])
  for newcomer in requests { salon.book(friday, newcomer, on_friday("8:00")) }
  salon
}

// Three chairs, two basins and three stylists who work from 9:00 to 18:00 every day, with these
// appointments on one date.
pub fn all_day_salon(requests: [Appointment] = [], date: Date = saturday) -> Salon {
  stylists = ["Maya", "Jo", "Lee"].map(name => Stylist { name, hours: [parse_span("9-18"); 7] })
  var salon = Salon(3, 2, stylists, [cut(20), restyle(), color()])
  for newcomer in requests { salon.book(date, newcomer, on_friday("8:00")) }
  salon
}

// Makes a change, agreeing to whatever it lists, and returns that list. Once it has asked, it
// mustn't be refused.
pub fn agree_to(change: fn([DatedEffect]) fails Refused | NeedsConsent) -> List<DatedEffect> {
  change([]) catch NeedsConsent(needed) {
    expect change(needed.effects) succeeds
    return needed.effects
  }

  []
}

// Agrees to any slides.
pub fn with_lunch(
  take salon: Salon,
  id: StylistId,
  lunch: LunchRule? = lunch_rule(),
  now: Now = on(thursday, "8:00"),
) -> Salon {
  stylist = Stylist { ..salon.stylists[id], lunch }
  _ = agree_to(agreed => salon.set_stylist(id, stylist, now, agreed))
  salon
}

pub fn lunches_on(salon: Salon, date: Date) -> Text {
  salon.day(date).lunches.map(lunch => lunch.span().text()).join(" ")
}

// If Maya is off, Jo can take Ann by sliding her rinse, Lee can take Bo, and nobody can take Cy.
pub fn hard_to_cover(date: Date = saturday) -> Salon {
  requests = [
    request("Cy", restyle(), maya, "14:00"),
    request("Bo", cut(20), maya, "9:30"),
    ann(),
    request("Flo", cut(20), jo, "9:45"),
    request("Di", restyle(), jo, "14:00"),
    request("Ed", restyle(), lee, "14:00"),
  ]
  all_day_salon(requests, date)
}

// Thirteen stylists leave at 9:22, and the first `clients` of them have a Tint at 9:00. Those
// one-minute rinses share twelve minutes at each basin, and could take their turns in any order.
pub fn tangled_salon(chairs: Size, basins: Size, date: Date, clients: Size) -> Salon {
  tint = service_of("Tint", [
    Stage.work("Apply", 5, :lounge),
    Stage.wait("Develop", 5, 60, :lounge),
    Stage.work("Rinse", 1, :basin),
  ])

  stylists = List.filled_by(13, id => Stylist { name: "S{id}", hours: [parse_span("9-9:22"); 7] })
  var salon = Salon(chairs, basins, stylists, [tint])
  for id in 0..clients {
    salon.book(date, request("Ann", tint, id, "9:00"), on_friday("8:00"))
  }

  salon
}

// Who each of a date's clients is with, or none for those to call.
pub fn whereabouts(salon: Salon, date: Date) -> List<(Text, Int?)> {
  var found = List<(Text, Int?)>()
  for booked in salon.day(date).appointments { found.push((booked.client, booked.stylist)) }
  for call in salon.to_call {
    if call.date == date { found.push((call.booked.client, none)) }
  }

  found.sorted_by(each => each.0)
}
