// Gives an appointment another service, without looking at the rest of the day.
part of appointment

// Why an appointment can't take another service, however empty the day is.
pub type Misfit =
  | is_over
  | rewrites_past
  // Color is on, and the rinse at this position would be dropped, or leave its window.
  | misses_rinse(rinse: Size)
  // She has no rinse to come, but is in a wait, and the work that ends it would leave its window.
  | misses_window(work: Size)
  | passes_midnight

// The same visit with another service. What has begun keeps its times and its seats, and the rest
// comes as early as it can. It has no seats yet for after the client next gets up.
pub fn Appointment.with_service(self, chosen: Frozen<Service>, now: Minute) -> Appointment {
  claim if succeeds { now < @end() and has_new_service(self, result, chosen, now) }

  if @end() <= now { fail Misfit.is_over }
  service = @adapted(chosen, now)
  if not @can_go_on_as(service, now) { fail Misfit.rewrites_past }
  Appointment { ..self, service, times: @times_as(service, now), seats: @seats_as(service, now) }
}

fn Appointment.can_go_on_as(self, service: Service, now: Minute) -> Bool {
  every i in 0..@step_count() {
    @times[i] >= now or (service.stages.get(i) is some(stage) and @step(i).can_become(stage, now))
  }
}

// Whether a step that has begun could count as this stage, whatever the two are called.
fn Step.can_become(self, stage: Stage, now: Minute) -> Bool {
  has_right_length = if @is_over(now) {
    stage.shortest <= @span.end - @span.start <= stage.longest
  } else {
    now - @span.start <= stage.longest
  }

  stage.is_wait == @is_wait and stage.place == @place and has_right_length
}

fn Appointment.times_as(self, service: Service, now: Minute) -> List<Minute> {
  proved require now < @end() and @can_go_on_as(service, now)
  claim if succeeds {
    result.size == service.stages.size + 1 and is_timed(self, service, result, now)
  }

  var times: List<Minute> = [@start()]
  for i, stage in service.stages {
    is_over = i < @step_count() and @step(i).is_over(now)
    end = if is_over { @times[i + 1] } else { max(times[i] + stage.shortest, now) }
    times.push(Minute.of(end) else fail Misfit.passes_midnight)
  }

  times
}

fn Appointment.seats_as(self, service: Service, now: Minute) -> List<Seat?> {
  claim result.size == service.stages.size
  claim every i, seat in result { i >= @step_count() or @times[i] >= now or seat == @seats[i] }

  var seats = List<Seat?>()
  for i, stage in service.stages {
    has_begun = i < @step_count() and @times[i] < now
    stays_seated = i > 0 and service.stages[i - 1].place == stage.place
    seats.push(if has_begun { @seats[i] } else if stays_seated { seats[i - 1] } else { none })
  }

  seats
}

// The chosen service as she can still have it. Color that's on keeps its rinse, and the stages up
// to that are held to the lengths that both services allow. Otherwise only a wait that she's in is.
fn Appointment.adapted(self, chosen: Frozen<Service>, now: Minute) -> Frozen<Service> {
  claim if succeeds { takes_stages(self, result, chosen, now) }
  claim if succeeds { keeps_rinse(self, result, now) }

  if @color_on(now) is some((wait, rinse)) {
    if not chosen.washes_at(rinse) { fail Misfit.misses_rinse(rinse) }
    return @holding(chosen, wait, rinse) else fail Misfit.misses_rinse(rinse)
  }

  wait = @current_wait(now) else return chosen
  @holding(chosen, wait, wait + 1) else fail Misfit.misses_window(wait + 1)
}

// Narrows the chosen service's stages from `first` up to `end` to the lengths that hers allow too.
fn Appointment.holding(self, chosen: Frozen<Service>, first: Size, end: Size) -> Frozen<Service>? {
  require first < end <= @step_count()
  claim if result is some(service) {
    end <= chosen.stages.size and is_narrowed(@service, service, chosen, first, end)
  }

  var service = chosen
  for i in first..end {
    invariant i == first or i <= chosen.stages.size

    // Just the stages so far have been narrowed.
    invariant is_narrowed(@service, service, chosen, first, i)

    service = Frozen.of(try service.narrowed(i, @service.stages[i]))
  }

  service
}

// The first wait that she has reached and whose rinse is still to come, and that rinse.
fn Appointment.color_on(self, now: Minute) -> (Size, Size)? {
  claim if result is some((wait, rinse)) {
    awaits_rinse(self, wait, rinse, now)
      and every i: Size { is_held(self, i, now) == (wait <= i < rinse) }
  }

  claim every wait: Size, rinse: Size {
    if awaits_rinse(self, wait, rinse, now) { result is some((_, last)) and last == rinse }
  }

  for wait, stage in @service.stages {
    invariant every i in 0..wait {
      every rinse: Size { not awaits_rinse(self, i, rinse, now) }
    }

    if not stage.is_wait or now < @times[wait] { continue }
    if @service.rinse_after(wait) is some(rinse) and now <= @times[rinse] { return (wait, rinse) }
  }

  none
}

// The wait that she's in, which includes one that ends this very minute.
fn Appointment.current_wait(self, now: Minute) -> Size? {
  claim every i: Size { is_waiting(self, i, now) == (result == i) }

  for i, stage in @service.stages {
    if stage.is_wait and @times[i] <= now <= @times[i + 1] { return i }
  }

  none
}
