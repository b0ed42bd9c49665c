// Gives an appointment another service, without looking at the rest of the day.
part of appointment

// Why an appointment can't take another service, however empty the day is.
pub type Misfit = is_over | rewrites_past | misses_rinse(rinse: Size) | passes_midnight

// The same visit with another service. What has begun keeps its times and its seats, and the rest
// comes as early as it can. It has no seats yet for after the client next gets up.
pub fn Appointment.with_service(self, chosen: Frozen<Service>, now: Minute) -> Appointment {
  claim if succeeds { now < @end() and has_new_service(self, result, chosen, now) }

  if @end() <= now { fail Misfit.is_over }
  service = @keeping_window(chosen, now)
  if not @can_go_on_as(service, now) { fail Misfit.rewrites_past }
  Appointment { ..self, service, times: @times_as(service, now), seats: @seats_as(service, now) }
}

fn Appointment.can_go_on_as(self, service: Service, now: Minute) -> Bool {
  every i in 0..@step_count() {
    @times[i] >= now or (service.stages.get(i) is some(stage) and @step(i).can_become(stage, now))
  }
}

fn Appointment.times_as(self, service: Service, now: Minute) -> List<Minute> {
  proved require now < @end() and @can_go_on_as(service, now)
  claim if succeeds {
    result.size == service.stages.size + 1 and is_timed(self, service, result, now)
  }

  var times: List<Minute> = [@start()]
  for i, stage in service.stages {
    is_over = i < @step_count() and @step(i).is_over(now)
    end = if is_over { @times[i + 1] } else { max(times[i] + stage.shortest, now) }
    times.push(Minute.of(end) else fail Misfit.passes_midnight)
  }

  times
}

fn Appointment.seats_as(self, service: Service, now: Minute) -> List<Seat?> {
  claim result.size == service.stages.size
  claim every i, seat in result { i >= @step_count() or @times[i] >= now or seat == @seats[i] }

  var seats = List<Seat?>()
  for i, stage in service.stages {
    has_begun = i < @step_count() and @times[i] < now
    stays_seated = i > 0 and service.stages[i - 1].place == stage.place
    seats.push(if has_begun { @seats[i] } else if stays_seated { seats[i - 1] } else { none })
  }

  seats
}

// Color that's already on has to be rinsed within its own window, whatever the service becomes.
fn Appointment.keeping_window(self, chosen: Frozen<Service>, now: Minute) -> Frozen<Service> {
  claim if succeeds { takes_stages(self, result, chosen, now) }
  claim if succeeds { keeps_rinse(self, result, now) }

  (wait, rinse) = @color_on(now) else return chosen
  if @service.washes_at(rinse) and not chosen.washes_at(rinse) { fail Misfit.misses_rinse(rinse) }

  var service = chosen
  for i in wait..rinse {
    invariant service.name == chosen.name and service.stages.size == chosen.stages.size
    invariant i == wait or i <= chosen.stages.size
    invariant every k, stage in service.stages {
      if wait <= k < i {
        takes_stage(self, k, stage, chosen.stages[k], now)
      } else {
        stage == chosen.stages[k]
      }
    }

    narrowed = service.narrowed(i, @service.stages[i]) else fail Misfit.misses_rinse(rinse)
    service = Frozen.of(narrowed)
  }

  service
}

// The first wait that she has reached and whose rinse hasn't begun, and that rinse.
fn Appointment.color_on(self, now: Minute) -> (Size, Size)? {
  claim every i: Size {
    is_held(self, i, now) == (result is some((first, last)) and first <= i < last)
  }

  claim every wait: Size, rinse: Size {
    if awaits_rinse(self, wait, rinse, now) { result is some((_, last)) and last == rinse }
  }

  for wait, stage in @service.stages {
    invariant every i in 0..wait { not is_waiting(self, i, now) }
    invariant every i in 0..wait {
      every rinse: Size { not awaits_rinse(self, i, rinse, now) }
    }

    if not stage.is_wait or now < @times[wait] { continue }
    rinse = @service.rinse_after(wait)
    if now <= @times[rinse] {
      prove awaits_rinse(self, wait, rinse, now)
        or (rinse == wait + 1 and every i: Size { i < wait or not is_basin_work(@service, i) })
      return (wait, rinse)
    }
  }

  none
}
