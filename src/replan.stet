// What a change to one stylist's lunch or hours does to a day.
import ./appointment { Appointment, StylistId }
import ./clock { Minute }
import ./day { Day }
import ./floor { Floor }
import ./lunch { Lunch }
import ./openings { Slide }
import ./planner

// An appointment that has been taken out of its stylist's day.
pub data Displaced { client: Text, service: Text, stylist: StylistId, start: Minute }

pub fn Displaced.of(booked: Appointment) -> Displaced {
  Displaced {
    client: booked.client,
    service: booked.service.name,
    stylist: booked.stylist,
    start: booked.start(),
  }
}

// Something that the owner has to be shown first.
pub type Effect = slide(Slide) | handover(Displaced, StylistId) | call(Displaced)

pub fn Effect.minute(self) -> Minute {
  match self {
    :slide(slide) => slide.from
    :handover(displaced, _) | :call(displaced) => displaced.start
  }
}

pub data Outcome { day: Day, to_call: List<Appointment>, effects: List<Effect> }

// The new hours leave out an appointment that has begun.
pub data UnderWay { client: Text }

// `floor` has the stylist's new hours, and `due` is their lunch. It fails if that can't fit.
pub fn for_stylist(day: Day, stylist: StylistId, due: Lunch?, floor: Floor) -> Outcome {
  stranded = day.appointments.filter(booked => is_stranded(booked, stylist, floor))
  for booked in stranded {
    if booked.start() < floor.now { fail UnderWay { client: booked.client } }
  }

  staying = day.appointments.filter(booked => not is_stranded(booked, stylist, floor))
  lunches = day.lunches.filter(lunch => {
    lunch.stylist != stylist or lunch.start < floor.now or lunch.rule == due?.rule
  })

  var rest = Day.of(staying, lunches) else panic("part of a day has no clash")
  added = if rest.lunch_of(stylist) is none { due } else { none }
  if added is some(lunch) { rest = planner.add_lunch(rest, lunch, floor) }

  var cover = Cover { day: rest, as_booked: staying }
  for booked in stranded.sorted_by(each => each.start()) { cover.place(booked, floor) }

  // This comes last, so that nobody comes forward into room that a handover needs back.
  if not stranded.is_empty() or lunches.size < day.lunches.size {
    cover.day = planner.tightened(cover.day, floor)
  }

  // A new lunch that's as early as it can be is just what was asked for.
  slides = openings.lunch_slides(day, cover.day.lunches.filter(lunch => lunch != added))
  effects = cover.effects() + slides.map(slide => Effect.slide(slide))
  Outcome { day: cover.day, to_call: cover.to_call, effects }
}

fn is_stranded(booked: Appointment, stylist: StylistId, floor: Floor) -> Bool {
  booked.stylist == stylist and booked.end() > floor.now and not floor.is_on_shift(booked)
}

// `as_booked` has the day's appointments in the same order, as they were before the change.
type Cover { day: Day, as_booked: List<Appointment>, to_call: List<Appointment> = [] }

// Gives the client to the first other stylist who can fit them at the same start.
fn Cover.place(edit self, booked: Appointment, floor: Floor) {
  for stylist in 0..floor.shifts.size {
    if stylist == booked.stylist { continue }
    request = Appointment(booked.client, booked.service, stylist, booked.start())
      else panic("it ended by midnight as it was booked")
    @day = planner.add(@day, request, floor) catch _ { continue }
    @as_booked.push(booked)
    return
  }

  @to_call.push(booked)
}

// What has been done to the clients.
fn Cover.effects(self) -> List<Effect> {
  var effects = @to_call.map(booked => Effect.call(Displaced.of(booked)))
  for index, was in @as_booked {
    stylist = @day.appointments[index].stylist
    if stylist != was.stylist { effects.push(:handover(Displaced.of(was), stylist)) }
  }

  effects + openings.rinse_slides(@as_booked, @day.appointments).map(slide => Effect.slide(slide))
}
