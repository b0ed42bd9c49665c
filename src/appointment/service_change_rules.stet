// What a change of service has to keep, stated without the code that makes one.
part of appointment

// The same client has the chosen service from the same stylist, starting at the same time.
pub spec fn has_new_service(
  was: Appointment,
  changed: Appointment,
  chosen: Service,
  now: Minute,
) -> Bool {
  changed.client == was.client
    and changed.stylist == was.stylist
    and changed.own_stylist() == was.own_stylist()
    and changed.times[0] == was.times[0]
    and changed.start_window == was.start_window
    and takes_stages(was, changed.service, chosen, now)
    and keeps_rinse(was, changed.service, now)
    and has_same_past(was, changed, now)
}

// It's the chosen service, except that a stage that's held has the lengths that both services
// allow.
spec fn takes_stages(was: Appointment, service: Service, chosen: Service, now: Minute) -> Bool {
  service.name == chosen.name
    and service.stages.size == chosen.stages.size
    and (every i in chosen.stages.size..was.service.stages.size { not is_held(was, i, now) })
    and every i, stage in service.stages { takes_stage(was, i, stage, chosen.stages[i], now) }
}

spec fn takes_stage(was: Appointment, i: Int, stage: Stage, chosen: Stage, now: Minute) -> Bool {
  if not is_held(was, i, now) { return stage == chosen }
  is_overlap(stage, was.service.stages[i], chosen)
}

// It's the chosen stage, with just the lengths that the one she had allows too.
spec fn is_overlap(stage: Stage, had: Stage, chosen: Stage) -> Bool {
  stage.is_wait == had.is_wait
    and chosen.is_wait == had.is_wait
    and stage.name == chosen.name
    and stage.place == chosen.place
    and stage.shortest == max(chosen.shortest, had.shortest)
    and stage.longest == min(chosen.longest, had.longest)
}

// It's a wait that she's in, or it comes between color that's on and its rinse.
spec fn is_held(booked: Appointment, i: Int, now: Minute) -> Bool {
  is_waiting(booked, i, now)
    or any wait: Size, rinse: Size { awaits_rinse(booked, wait, rinse, now) and wait <= i < rinse }
}

// Color that's on still has its rinse, and no stage until then can be shorter or longer than it
// could before. So however the waits slide later, the rinse stays in its window.
spec fn keeps_rinse(was: Appointment, service: Service, now: Minute) -> Bool {
  every wait: Size, rinse: Size {
    if awaits_rinse(was, wait, rinse, now) {
      is_basin_work(service, rinse) and every i in wait..rinse {
        was.service.stages[i].shortest <= service.stages[i].shortest
          and service.stages[i].longest <= was.service.stages[i].longest
      }
    }
  }
}

// The work before `wait` has ended, and `rinse` is her next work at a basin, which hasn't begun.
spec fn awaits_rinse(booked: Appointment, wait: Size, rinse: Size, now: Minute) -> Bool {
  wait < rinse
    and is_basin_work(booked.service, rinse)
    and booked.service.stages[wait].is_wait
    and (every i in wait..rinse { not is_basin_work(booked.service, i) })
    and booked.times[wait] <= now <= booked.times[rinse]
}

spec fn is_basin_work(service: Service, i: Int) -> Bool {
  service.stages.get(i) is some(stage) and not stage.is_wait and stage.place is :basin
}

spec fn is_waiting(booked: Appointment, i: Int, now: Minute) -> Bool {
  booked.service.stages.get(i) is some(stage)
    and stage.is_wait
    and booked.times[i] <= now <= booked.times[i + 1]
}

spec fn is_done(booked: Appointment, i: Int, now: Minute) -> Bool {
  booked.service.stages.get(i) is some(stage)
    and if stage.is_wait { booked.times[i + 1] < now } else { booked.times[i + 1] <= now }
}

// As far as they go, these times suit the service, and agree with the appointment's past.
spec fn is_timed(was: Appointment, service: Service, times: [Minute], now: Minute) -> Bool {
  0 < times.size <= service.stages.size + 1
    and times[0] == was.times[0]
    and (every i, time in times {
      if was.times.get(i) is some(had) and had < now { time == had } else { time >= now }
    })
    and every i in 0..times.size - 1 {
      service.stages[i].shortest <= times[i + 1] - times[i] <= service.stages[i].longest
        and (not is_done(was, i, now) or times[i + 1] == was.times[i + 1])
    }
}

// Just the same stages have begun or ended, at the same times and in the same seats.
spec fn has_same_past(was: Appointment, changed: Appointment, now: Minute) -> Bool {
  (every i, time in changed.times { time >= now or was.times.get(i) == time })
    and every i, before in was.service.stages {
      was.times[i] >= now
        or (changed.service.stages.get(i) is some(after)
          and after.is_wait == before.is_wait
          and after.place == before.place
          and changed.times[i] == was.times[i]
          and changed.seats[i] == was.seats[i]
          and (not is_done(was, i, now) or changed.times[i + 1] == was.times[i + 1]))
    }
}

// Whatever is chosen, a wait that she's in ends no sooner and no later than it had to.
pub proof fn her_wait_keeps_its_window(
  was: Appointment,
  changed: Appointment,
  chosen: Service,
  now: Minute,
  wait: Size,
) {
  require has_new_service(was, changed, chosen, now) and is_waiting(was, wait, now)

  spec window = was.service.stages[wait]
  claim changed.service.stages.get(wait + 1) is some(next) and not next.is_wait
  claim window.shortest <= changed.times[wait + 1] - was.times[wait] <= window.longest
}

// Whatever is chosen, color that's on comes off at a basin, no sooner and no later than it had to.
pub proof fn color_is_still_rinsed(
  was: Appointment,
  changed: Appointment,
  chosen: Service,
  now: Minute,
  wait: Size,
  rinse: Size,
) {
  require has_new_service(was, changed, chosen, now) and awaits_rinse(was, wait, rinse, now)
  claim is_basin_work(changed.service, rinse)
  claim may_last(was.service.stages[wait..rinse], changed.times[rinse] - was.times[wait])

  lengths_add_up(was.service.stages, changed.times, wait, rinse)
}

spec fn may_last(stages: [Stage], minutes: Int) -> Bool {
  stages.sum(stage => stage.shortest) <= minutes <= stages.sum(stage => stage.longest)
}
