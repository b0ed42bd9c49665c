// One client's appointment: a service, with a time and a seat for each of its stages.
part appointment/service_change, appointment/service_change_rules, proofs/appointment

import json { Json }
import ./clock { Minute, Span, Window, minutes_per_day, time_text }
import ./service { Place, Service, Stage }

// A position in the salon's list of stylists, from which nobody is ever removed.
pub type StylistId = Size

// Chairs are numbered from 1, and so are basins.
pub type Seat = Int where it >= 1

// Stage i lasts from `times[i]` until `times[i + 1]`, so each begins as the one before it ends.
// The service is a copy, which later changes to the menu leave alone.
pub type Appointment {
  pub readonly client: Text,
  pub readonly service: Frozen<Service>,
  pub readonly stylist: StylistId,
  pub readonly times: List<Minute>,
  pub readonly seats: List<Seat?>,
  // A client's start is promised. Only a lunch has this, while it's being timed among the clients.
  pub readonly start_window: Window? = none,
  // Her own stylist, once cover has handed her on. It has book.json's name, since renaming it with
  // `as` would change the errors for a damaged book. All other code asks `own_stylist`.
  booked_with: StylistId? = none,
}
  claim @times.size == @service.stages.size + 1 and @seats.size == @service.stages.size
  // Work gets exactly its time, and the rinse after a wait begins within that wait's window.
  claim every i, stage in @service.stages {
    stage.shortest <= @times[i + 1] - @times[i] <= stage.longest
  }

pub Appointment is Json

// A stage as it's booked.
pub data Step { span: Span, is_wait: Bool, place: Place, seat: Seat? }

// A wait that ends this very minute could still be stretched.
pub fn Step.is_over(self, now: Minute) -> Bool {
  @span.end < now or (@span.end == now and not @is_wait)
}

pub fn Step.seat_text(self) -> Text {
  if @seat is some(number) { "{@place.name} {number}" } else { "{@place.name}" }
}

// Keeps every wait at its shortest, and has no seats yet. It's none if it would pass midnight.
pub fn Appointment.new(
  client: Str,
  service: Frozen<Service>,
  stylist: StylistId,
  start: Minute,
) -> Appointment? {
  claim if result is some(made) { made.start() == start and made.stylist == stylist }

  var times: List<Minute> = [start]
  for i, stage in service.stages { times.push(try Minute.of(times[i] + stage.shortest)) }

  seats: List<Seat?> = List.filled(service.stages.size, none)
  Appointment { client, service, stylist, times, seats }
}

pub fn Appointment.set_start_window(edit self, window: Window) { @start_window = window }

// The stylist with whom the owner last booked her, by any screen. Cover leaves it alone.
pub fn Appointment.own_stylist(self) -> StylistId { @booked_with else @stylist }

// The same visit with a stylist who's covering. Like a new one, it has short waits and no seats.
pub fn Appointment.handed_to(self, stylist: StylistId) -> Appointment {
  claim is_same_visit(self, result) and result.stylist == stylist
  claim every seat in result.seats { seat is none }

  fresh = Appointment(@client, @service, stylist, @start())
    else panic("it ended by midnight as it was booked")
  Appointment { ..fresh, booked_with: @own_stylist() }
}

// It names no stylist beyond the first `count`.
pub spec fn has_known_stylists(booked: Appointment, count: Int) -> Bool {
  booked.stylist < count and booked.own_stylist() < count
}

pub fn Appointment.start(self) -> Minute { @times[0] }
pub fn Appointment.end(self) -> Minute { @times[@times.size - 1] }
pub fn Appointment.span(self) -> Span { Span { start: @start(), end: @end() } }
pub fn Appointment.step_count(self) -> Size { @service.stages.size }
pub fn Appointment.steps(self) -> List<Step> { List.filled_by(@step_count(), i => @step(i)) }

pub fn Appointment.step(self, i: Size) -> Step {
  stage = @service.stages[i]
  span = Span { start: @times[i], end: @times[i + 1] }
  Step { span, is_wait: stage.is_wait, place: stage.place, seat: @seats[i] }
}

// Each stage outside the lounge has a seat, which the client keeps until they change places.
pub fn Appointment.is_seated(self) -> Bool {
  stages = @service.stages
  every i, stage in stages {
    (@seats[i] is none) == (stage.place is :lounge)
      and (i == 0 or stages[i - 1].place != stage.place or @seats[i - 1] == @seats[i])
  }
}

// Says when some work may begin, by the window of the last wait before it. A window that would pass
// midnight is shown up to it.
pub fn Appointment.due_text(self, work: Size) -> Text {
  stages = @service.stages
  wait = stages[..work].find_last_where(stage => stage.is_wait) else panic("it comes after a wait")
  with_no_wait = @times[work] - (@times[wait + 1] - @times[wait])
  earliest = time_text(with_no_wait + stages[wait].shortest)
  latest = time_text(min(with_no_wait + stages[wait].longest, minutes_per_day))
  "{earliest} to {latest}"
}

// The same client has the same service from the same stylist, starting at the same time. Nothing
// before `now` has changed its time or its seat, and nothing has moved to before it. Only a lunch
// may change its start.
pub spec fn keeps_promise(was: Appointment, changed: Appointment, now: Minute) -> Bool {
  changed.client == was.client
    and changed.service == was.service
    and changed.stylist == was.stylist
    and changed.own_stylist() == was.own_stylist()
    and changed.start_window == was.start_window
    and changed.times.size == was.times.size
    and every i, time in was.times {
      is_fixed = time < now or (i == 0 and was.start_window is none)
      if is_fixed { changed.times[i] == time } else { changed.times[i] >= now }
    }
    and changed.seats.size == was.seats.size
    and every i, seat in was.seats { was.times[i] >= now or changed.seats[i] == seat }
}

// The same client is promised the same service at the same time, and has the same stylist as her
// own, whoever is covering.
pub spec fn is_same_visit(a: Appointment, b: Appointment) -> Bool {
  a.client == b.client
    and a.service == b.service
    and a.times[0] == b.times[0]
    and a.own_stylist() == b.own_stylist()
}

pub spec fn visit_count(appointments: [Appointment], visit: Appointment) -> Int {
  appointments.count(booked => is_same_visit(booked, visit))
}

// Makes a step begin at a later time, by stretching the waits before it, the nearest one first.
// It's none if their windows don't allow that.
pub fn Appointment.delayed(self, step: Size, until: Minute, now: Minute) -> Appointment? {
  require step < @step_count() and until > @times[step]
  claim if result is some(delayed) { keeps_promise(self, delayed, now) }
  claim if result is some(delayed) { delayed.times[step] == until and delayed.seats == @seats }

  stages = @service.stages
  var times = copy @times
  times[step] = until
  for i in reverse 0..step {
    invariant times.size == @times.size and times[step] == until
    invariant every k, time in times {
      if i <= k <= step { time >= @times[k] } else { time == @times[k] }
    }

    times[i] = max(times[i], times[i + 1] - stages[i].longest)
  }

  for i in step..stages.size {
    invariant every k, time in times {
      if k <= i { time >= @times[k] } else { time == @times[k] }
    }

    invariant every k in 0..i {
      stages[k].shortest <= times[k + 1] - times[k] <= stages[k].longest
    }

    times[i + 1] = try Minute.of(max(times[i + 1], times[i] + stages[i].shortest))
  }

  if times[0] > (@start_window?.latest else @start()) { return none }
  for i, time in @times {
    if time < now and times[i] != time { return none }
  }

  Appointment { ..self, times }
}

// Shrinks each wait that isn't over yet, or brings a lunch forward, as far as its window and the
// clock allow.
pub fn Appointment.hurried(self, now: Minute) -> Appointment {
  claim keeps_promise(self, result, now) and result.end() <= @end() and result.seats == @seats

  stages = @service.stages
  earliest = @start_window?.earliest else @start()
  var times: List<Minute> = [min(max(earliest, now), @start())]
  for i, stage in stages {
    invariant every k, time in times {
      if @times[k] < now { time == @times[k] } else { now <= time <= @times[k] }
    }

    end = @times[i + 1]
    times.push(if end < now { end } else { max(times[i] + stage.shortest, now) })
  }

  Appointment { ..self, times }
}

pub fn Appointment.set_seat(edit self, step: Size, seat: Seat) {
  require step < @step_count()

  @seats[step] = seat
}
