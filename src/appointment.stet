// One client's appointment: a service, with a time and a seat for each of its stages.
import json { Json }
import ./clock { Minute, Span, Window, minutes_per_day, time_text }
import ./service { Place, Service, Stage }

// A position in the salon's list of stylists, from which nobody is ever removed.
pub type StylistId = Size

// Chairs are numbered from 1, and so are basins.
pub type Seat = Int where it >= 1

// Stage i lasts from `times[i]` until `times[i + 1]`, so each begins as the one before it ends.
// The service is a copy, which later changes to the menu leave alone.
pub type Appointment {
  pub readonly client: Text,
  pub readonly service: Frozen<Service>,
  pub readonly stylist: StylistId,
  pub readonly times: List<Minute>,
  pub readonly seats: List<Seat?>,
  // A client's start is promised. Only a lunch has this, while it's being timed among the clients.
  pub readonly start_window: Window? = none,
  // Once cover has handed her on, the stylist whom she had before that.
  pub readonly booked_with: StylistId? = none,
}
  claim @times.size == @service.stages.size + 1 and @seats.size == @service.stages.size
  // Work gets exactly its time, and the rinse after a wait begins within that wait's window.
  claim every i, stage in @service.stages {
    stage.shortest <= @times[i + 1] - @times[i] <= stage.longest
  }

pub Appointment is Json

// A stage as it's booked.
pub data Step { span: Span, is_wait: Bool, place: Place, seat: Seat? }

// A wait that ends this very minute could still be stretched.
pub fn Step.is_over(self, now: Minute) -> Bool {
  @span.end < now or (@span.end == now and not @is_wait)
}

// Whether a step that has begun could count as this stage, whatever the two are called.
fn Step.can_become(self, stage: Stage, now: Minute) -> Bool {
  has_right_length = if @is_over(now) {
    stage.shortest <= @span.end - @span.start <= stage.longest
  } else {
    now - @span.start <= stage.longest
  }

  stage.is_wait == @is_wait and stage.place == @place and has_right_length
}

pub fn Step.seat_text(self) -> Text {
  if @seat is some(number) { "{@place.name} {number}" } else { "{@place.name}" }
}

// Keeps every wait at its shortest, and has no seats yet. It's none if it would pass midnight.
pub fn Appointment.new(
  client: Str,
  service: Frozen<Service>,
  stylist: StylistId,
  start: Minute,
) -> Appointment? {
  claim if result is some(made) { made.start() == start and made.stylist == stylist }

  var times: List<Minute> = [start]
  for i, stage in service.stages { times.push(try Minute.of(times[i] + stage.shortest)) }

  seats: List<Seat?> = List.filled(service.stages.size, none)
  Appointment { client, service, stylist, times, seats }
}

pub fn Appointment.set_start_window(edit self, window: Window) { @start_window = window }

// The stylist with whom the owner booked her.
pub fn Appointment.own_stylist(self) -> StylistId { @booked_with else @stylist }

// The same visit with a stylist who's covering. Like a new one, it has short waits and no seats.
pub fn Appointment.handed_to(self, stylist: StylistId) -> Appointment {
  claim is_same_visit(self, result) and result.stylist == stylist
  claim every seat in result.seats { seat is none }

  fresh = Appointment(@client, @service, stylist, @start())
    else panic("it ended by midnight as it was booked")
  Appointment { ..fresh, booked_with: @own_stylist() }
}

// It names no stylist beyond the first `count`.
pub spec fn has_known_stylists(booked: Appointment, count: Int) -> Bool {
  booked.stylist < count and booked.own_stylist() < count
}

pub fn Appointment.start(self) -> Minute { @times[0] }
pub fn Appointment.end(self) -> Minute { @times[@times.size - 1] }
pub fn Appointment.span(self) -> Span { Span { start: @start(), end: @end() } }
pub fn Appointment.step_count(self) -> Size { @service.stages.size }
pub fn Appointment.steps(self) -> List<Step> { List.filled_by(@step_count(), i => @step(i)) }

pub fn Appointment.step(self, i: Size) -> Step {
  stage = @service.stages[i]
  span = Span { start: @times[i], end: @times[i + 1] }
  Step { span, is_wait: stage.is_wait, place: stage.place, seat: @seats[i] }
}

// Each stage outside the lounge has a seat, which the client keeps until they change places.
pub fn Appointment.is_seated(self) -> Bool {
  stages = @service.stages
  every i, stage in stages {
    (@seats[i] is none) == (stage.place is :lounge)
      and (i == 0 or stages[i - 1].place != stage.place or @seats[i - 1] == @seats[i])
  }
}

// Says when some work may begin, by the window of the last wait before it. A window that would pass
// midnight is shown up to it.
pub fn Appointment.due_text(self, work: Size) -> Text {
  stages = @service.stages
  wait = stages[..work].find_last_where(stage => stage.is_wait) else panic("it comes after a wait")
  with_no_wait = @times[work] - (@times[wait + 1] - @times[wait])
  earliest = time_text(with_no_wait + stages[wait].shortest)
  latest = time_text(min(with_no_wait + stages[wait].longest, minutes_per_day))
  "{earliest} to {latest}"
}

// The same client has the same service from the same stylist, starting at the same time. Nothing
// before `now` has changed its time or its seat, and nothing has moved to before it. Only a lunch
// may change its start.
pub spec fn keeps_promise(was: Appointment, changed: Appointment, now: Minute) -> Bool {
  changed.client == was.client
    and changed.service == was.service
    and changed.stylist == was.stylist
    and changed.own_stylist() == was.own_stylist()
    and changed.start_window == was.start_window
    and changed.times.size == was.times.size
    and every i, time in was.times {
      is_fixed = time < now or (i == 0 and was.start_window is none)
      if is_fixed { changed.times[i] == time } else { changed.times[i] >= now }
    }
    and changed.seats.size == was.seats.size
    and every i, seat in was.seats { was.times[i] >= now or changed.seats[i] == seat }
}

// The same client is promised the same service at the same time, and has the same stylist as her
// own, whoever is covering.
pub spec fn is_same_visit(a: Appointment, b: Appointment) -> Bool {
  a.client == b.client
    and a.service == b.service
    and a.times[0] == b.times[0]
    and a.own_stylist() == b.own_stylist()
}

pub spec fn visit_count(appointments: [Appointment], visit: Appointment) -> Int {
  appointments.count(booked => is_same_visit(booked, visit))
}

// Makes a step begin at a later time, by stretching the waits before it, the nearest one first.
// It's none if their windows don't allow that.
pub fn Appointment.delayed(self, step: Size, until: Minute, now: Minute) -> Appointment? {
  require step < @step_count() and until > @times[step]
  claim if result is some(delayed) { keeps_promise(self, delayed, now) }
  claim if result is some(delayed) { delayed.times[step] == until and delayed.seats == @seats }

  stages = @service.stages
  var times = copy @times
  times[step] = until
  for i in reverse 0..step {
    invariant times.size == @times.size and times[step] == until
    invariant every k, time in times {
      if i <= k <= step { time >= @times[k] } else { time == @times[k] }
    }

    times[i] = max(times[i], times[i + 1] - stages[i].longest)
  }

  for i in step..stages.size {
    invariant every k, time in times {
      if k <= i { time >= @times[k] } else { time == @times[k] }
    }

    invariant every k in 0..i {
      stages[k].shortest <= times[k + 1] - times[k] <= stages[k].longest
    }

    times[i + 1] = try Minute.of(max(times[i + 1], times[i] + stages[i].shortest))
  }

  if times[0] > (@start_window?.latest else @start()) { return none }
  for i, time in @times {
    if time < now and times[i] != time { return none }
  }

  Appointment { ..self, times }
}

// Shrinks each wait that isn't over yet, or brings a lunch forward, as far as its window and the
// clock allow.
pub fn Appointment.hurried(self, now: Minute) -> Appointment {
  claim keeps_promise(self, result, now) and result.end() <= @end() and result.seats == @seats

  stages = @service.stages
  earliest = @start_window?.earliest else @start()
  var times: List<Minute> = [min(max(earliest, now), @start())]
  for i, stage in stages {
    invariant every k, time in times {
      if @times[k] < now { time == @times[k] } else { now <= time <= @times[k] }
    }

    end = @times[i + 1]
    times.push(if end < now { end } else { max(times[i] + stage.shortest, now) })
  }

  Appointment { ..self, times }
}

pub fn Appointment.set_seat(edit self, step: Size, seat: Seat) {
  require step < @step_count()

  @seats[step] = seat
}

// Why an appointment can't take another service, however empty the day is.
pub type Misfit = is_over | rewrites_past | misses_rinse(rinse: Size) | passes_midnight

// The same visit with another service. What has begun keeps its times and its seats, and the rest
// comes as early as it can. It has no seats yet for after the client next gets up.
pub fn Appointment.with_service(self, chosen: Frozen<Service>, now: Minute) -> Appointment {
  claim if succeeds { now < @end() and has_new_service(self, result, chosen, now) }

  if @end() <= now { fail Misfit.is_over }
  service = @keeping_window(chosen, now)
  if not @can_go_on_as(service, now) { fail Misfit.rewrites_past }
  Appointment { ..self, service, times: @times_as(service, now), seats: @seats_as(service, now) }
}

fn Appointment.can_go_on_as(self, service: Service, now: Minute) -> Bool {
  every i in 0..@step_count() {
    @times[i] >= now or (service.stages.get(i) is some(stage) and @step(i).can_become(stage, now))
  }
}

fn Appointment.times_as(self, service: Service, now: Minute) -> List<Minute> {
  proved require now < @end() and @can_go_on_as(service, now)
  claim if succeeds {
    result.size == service.stages.size + 1 and is_timed(self, service, result, now)
  }

  var times: List<Minute> = [@start()]
  for i, stage in service.stages {
    is_over = i < @step_count() and @step(i).is_over(now)
    end = if is_over { @times[i + 1] } else { max(times[i] + stage.shortest, now) }
    times.push(Minute.of(end) else fail Misfit.passes_midnight)
  }

  times
}

fn Appointment.seats_as(self, service: Service, now: Minute) -> List<Seat?> {
  claim result.size == service.stages.size
  claim every i, seat in result { i >= @step_count() or @times[i] >= now or seat == @seats[i] }

  var seats = List<Seat?>()
  for i, stage in service.stages {
    has_begun = i < @step_count() and @times[i] < now
    stays_seated = i > 0 and service.stages[i - 1].place == stage.place
    seats.push(if has_begun { @seats[i] } else if stays_seated { seats[i - 1] } else { none })
  }

  seats
}

// Color that's already on has to be rinsed within its own window, whatever the service becomes.
fn Appointment.keeping_window(self, chosen: Frozen<Service>, now: Minute) -> Frozen<Service> {
  claim if succeeds { takes_stages(self, result, chosen, now) }
  claim if succeeds { keeps_rinse(self, result, now) }

  (wait, rinse) = @color_on(now) else return chosen
  if @service.washes_at(rinse) and not chosen.washes_at(rinse) { fail Misfit.misses_rinse(rinse) }

  var service = chosen
  for i in wait..rinse {
    invariant service.name == chosen.name and service.stages.size == chosen.stages.size
    invariant i == wait or i <= chosen.stages.size
    invariant every k, stage in service.stages {
      if wait <= k < i {
        takes_stage(self, k, stage, chosen.stages[k], now)
      } else {
        stage == chosen.stages[k]
      }
    }

    narrowed = service.narrowed(i, @service.stages[i]) else fail Misfit.misses_rinse(rinse)
    service = Frozen.of(narrowed)
  }

  service
}

// The first wait that she has reached and whose rinse hasn't begun, and that rinse.
fn Appointment.color_on(self, now: Minute) -> (Size, Size)? {
  claim every i: Size {
    is_held(self, i, now) == (result is some((first, last)) and first <= i < last)
  }

  claim every wait: Size, rinse: Size {
    if awaits_rinse(self, wait, rinse, now) { result is some((_, last)) and last == rinse }
  }

  for wait, stage in @service.stages {
    invariant every i in 0..wait { not is_waiting(self, i, now) }
    invariant every i in 0..wait {
      every rinse: Size { not awaits_rinse(self, i, rinse, now) }
    }

    if not stage.is_wait or now < @times[wait] { continue }
    rinse = @service.rinse_after(wait)
    if now <= @times[rinse] {
      prove awaits_rinse(self, wait, rinse, now)
        or (rinse == wait + 1 and every i: Size { i < wait or not is_basin_work(@service, i) })
      return (wait, rinse)
    }
  }

  none
}

// The same client has the chosen service from the same stylist, starting at the same time.
pub spec fn has_new_service(
  was: Appointment,
  changed: Appointment,
  chosen: Service,
  now: Minute,
) -> Bool {
  changed.client == was.client
    and changed.stylist == was.stylist
    and changed.own_stylist() == was.own_stylist()
    and changed.times[0] == was.times[0]
    and changed.start_window == was.start_window
    and takes_stages(was, changed.service, chosen, now)
    and keeps_rinse(was, changed.service, now)
    and has_same_past(was, changed, now)
}

// It's the chosen service, except that a stage that's held has the lengths that both services
// allow.
spec fn takes_stages(was: Appointment, service: Service, chosen: Service, now: Minute) -> Bool {
  service.name == chosen.name
    and service.stages.size == chosen.stages.size
    and (every i in chosen.stages.size..was.service.stages.size { not is_held(was, i, now) })
    and every i, stage in service.stages { takes_stage(was, i, stage, chosen.stages[i], now) }
}

spec fn takes_stage(was: Appointment, i: Int, stage: Stage, chosen: Stage, now: Minute) -> Bool {
  if not is_held(was, i, now) { return stage == chosen }
  had = was.service.stages[i]
  stage.is_wait == had.is_wait
    and chosen.is_wait == had.is_wait
    and stage.name == chosen.name
    and stage.place == chosen.place
    and stage.shortest == max(chosen.shortest, had.shortest)
    and stage.longest == min(chosen.longest, had.longest)
}

// It's a wait that she's in, or it comes between color that's on and its rinse.
spec fn is_held(booked: Appointment, i: Int, now: Minute) -> Bool {
  is_waiting(booked, i, now)
    or any wait: Size, rinse: Size { awaits_rinse(booked, wait, rinse, now) and wait <= i < rinse }
}

// Color that's on still has its rinse, and no stage until then can be shorter or longer than it
// could before. So however the waits slide later, the rinse stays in its window.
spec fn keeps_rinse(was: Appointment, service: Service, now: Minute) -> Bool {
  every wait: Size, rinse: Size {
    if awaits_rinse(was, wait, rinse, now) {
      is_basin_work(service, rinse) and every i in wait..rinse {
        was.service.stages[i].shortest <= service.stages[i].shortest
          and service.stages[i].longest <= was.service.stages[i].longest
      }
    }
  }
}

// The work before `wait` has ended, and `rinse` is her next work at a basin, which hasn't begun.
spec fn awaits_rinse(booked: Appointment, wait: Size, rinse: Size, now: Minute) -> Bool {
  wait < rinse
    and is_basin_work(booked.service, rinse)
    and booked.service.stages[wait].is_wait
    and (every i in wait..rinse { not is_basin_work(booked.service, i) })
    and booked.times[wait] <= now <= booked.times[rinse]
}

spec fn is_basin_work(service: Service, i: Int) -> Bool {
  service.stages.get(i) is some(stage) and not stage.is_wait and stage.place is :basin
}

spec fn is_waiting(booked: Appointment, i: Int, now: Minute) -> Bool {
  booked.service.stages.get(i) is some(stage)
    and stage.is_wait
    and booked.times[i] <= now <= booked.times[i + 1]
}

spec fn is_done(booked: Appointment, i: Int, now: Minute) -> Bool {
  booked.service.stages.get(i) is some(stage)
    and if stage.is_wait { booked.times[i + 1] < now } else { booked.times[i + 1] <= now }
}

// As far as they go, these times suit the service, and agree with the appointment's past.
spec fn is_timed(was: Appointment, service: Service, times: [Minute], now: Minute) -> Bool {
  0 < times.size <= service.stages.size + 1
    and times[0] == was.times[0]
    and (every i, time in times {
      if was.times.get(i) is some(had) and had < now { time == had } else { time >= now }
    })
    and every i in 0..times.size - 1 {
      service.stages[i].shortest <= times[i + 1] - times[i] <= service.stages[i].longest
        and (not is_done(was, i, now) or times[i + 1] == was.times[i + 1])
    }
}

// Just the same stages have begun or ended, at the same times and in the same seats.
spec fn has_same_past(was: Appointment, changed: Appointment, now: Minute) -> Bool {
  (every i, time in changed.times { time >= now or was.times.get(i) == time })
    and every i, before in was.service.stages {
      was.times[i] >= now
        or (changed.service.stages.get(i) is some(after)
          and after.is_wait == before.is_wait
          and after.place == before.place
          and changed.times[i] == was.times[i]
          and changed.seats[i] == was.seats[i]
          and (not is_done(was, i, now) or changed.times[i + 1] == was.times[i + 1]))
    }
}

// Whatever is chosen, a wait that she's in ends no sooner and no later than it had to.
pub proof fn her_wait_keeps_its_window(
  was: Appointment,
  changed: Appointment,
  chosen: Service,
  now: Minute,
  wait: Size,
) {
  require has_new_service(was, changed, chosen, now) and is_waiting(was, wait, now)

  spec window = was.service.stages[wait]
  claim changed.service.stages.get(wait + 1) is some(next) and not next.is_wait
  claim window.shortest <= changed.times[wait + 1] - was.times[wait] <= window.longest
}

// Whatever is chosen, color that's on comes off at a basin, no sooner and no later than it had to.
pub proof fn color_is_still_rinsed(
  was: Appointment,
  changed: Appointment,
  chosen: Service,
  now: Minute,
  wait: Size,
  rinse: Size,
) {
  require has_new_service(was, changed, chosen, now) and awaits_rinse(was, wait, rinse, now)
  claim is_basin_work(changed.service, rinse)
  claim may_last(was.service.stages[wait..rinse], changed.times[rinse] - was.times[wait])

  lengths_add_up(was.service.stages, changed.times, wait, rinse)
}

spec fn may_last(stages: [Stage], minutes: Int) -> Bool {
  stages.sum(stage => stage.shortest) <= minutes <= stages.sum(stage => stage.longest)
}

proof fn lengths_add_up(stages: [Stage], times: [Minute], first: Size, end: Size) {
  require first <= end <= stages.size and end < times.size
  require every i in first..end {
    stages[i].shortest <= times[i + 1] - times[i] <= stages[i].longest
  }

  claim may_last(stages[first..end], times[end] - times[first])

  if first < end { lengths_add_up(stages, times, first, end - 1) }
}
