// Compares the planner with a slow model, which tries every length of every wait and every start of
// every lunch, and counts heads minute by minute. The model is written from SPEC.md and NOTES.md,
// and calls nothing of the planner's.
import random
import ./appointment { Appointment }
import ./clock { Span, Window }
import ./day { Day }
import ./floor { Crowd, Floor }
import ./lunch { Lunch, LunchRule }
import ./planner
import ./samples { service_of }
import ./service { Place, Service, Stage }

// Tiny days make for plenty of collisions.
const closing_time = 36

type Visit { stages: List<Stage>, stylist: Int, times: List<Int>, lunch_window: Window? = none }

fn visit_of(appointment: Appointment) -> Visit {
  times = appointment.times.map(time => Int(time))
  Visit { stages: appointment.service.stages, stylist: appointment.stylist, times }
}

fn visit_of_lunch(lunch: Lunch) -> Visit {
  Visit {
    stages: [Stage.work("Lunch", lunch.rule.minutes, :lounge)],
    stylist: lunch.stylist,
    times: [lunch.start, lunch.start + lunch.rule.minutes],
    lunch_window: lunch.rule.window,
  }
}

fn visits_in(day: Day) -> List<Visit> {
  day.lunches.map(visit_of_lunch) + day.appointments.map(visit_of)
}

// It looks at the minutes from `first` on.
fn is_workable(visits: [Visit], floor: Floor, first: Int = 0) -> Bool {
  var heads = Map<(Int, Int), Int>()
  for visit in visits {
    for i, stage in visit.stages {
      for minute in max(visit.times[i], first)..visit.times[i + 1] {
        is_in = floor.shifts[visit.stylist] is some(shift) and shift.start <= minute < shift.end
        if not is_in and visit.lunch_window is none { return false }
        if not stage.is_wait { heads.increment((minute, visit.stylist)) }
        if stage.place is :chair { heads.increment((minute, chairs)) }
        if stage.place is :basin { heads.increment((minute, basins)) }
      }
    }
  }

  heads.all(((_, what), count) => {
    count <= if what == chairs { floor.chairs } else if what == basins { floor.basins } else { 1 }
  })
}

// These are counted beside the stylists, who are numbered from 0.
const chairs = -1
const basins = -2

// Every way to time a visit that keeps its past, and its start unless it's a lunch.
fn timings(visit: Visit, now: Int) -> List<List<Int>> {
  var found: List<List<Int>> = [[visit.times[0]]]
  if visit.lunch_window is some(window) and visit.times[0] >= now {
    for start in max(window.earliest, now)..=window.latest { found.push_unique([start]) }
  }

  for i, stage in visit.stages {
    var longer = List<List<Int>>()
    for times in found {
      for end in times[i] + stage.shortest..=times[i] + stage.longest {
        was = visit.times[i + 1]
        if end == was or (was >= now and end >= now) { longer.push(times + [end]) }
      }
    }

    found = longer
  }

  found
}

// The past doesn't count, since the salon may have had other seats and hours then.
fn can_all_fit(placed: [Visit], rest: [Visit], floor: Floor) -> Bool {
  next = rest.last() else return true
  timings(next, floor.now).any(times => {
    more = placed + [Visit { ..next, times }]
    is_workable(more, floor, floor.now) and can_all_fit(more, rest[..rest.size - 1], floor)
  })
}

// Each stylist and start that can be made to fit, in that order, given who else is booked.
pub fn starts_that_fit(others: Day, service: Service, floor: Floor) -> List<(Int, Int)> {
  var starts = List<(Int, Int)>()
  for stylist in 0..floor.shifts.size {
    for start in floor.now..closing_time {
      // None of it has happened yet, which is all that `timings` asks of the later times.
      times = List.filled(service.stages.size + 1, Int(start))
      newcomer = Visit { stages: service.stages, stylist, times }
      if can_all_fit([], visits_in(others) + [newcomer], floor) { starts.push((stylist, start)) }
    }
  }

  starts
}

// Only starts that fit are offered. One may be left out only if NOTES.md doesn't name its minute,
// and if it's in an unbroken run with one that's offered, less than five minutes away.
pub fn expect_full_offer(offered: [(Int, Int)], fitting: [(Int, Int)], others: Day, floor: Floor) {
  expect offered.sorted() == fitting.filter(start => offered.has(start))
  for (stylist, start) in fitting {
    if offered.has((stylist, start)) { continue }
    comes_free =
      visits_in(others).any(other => { other.stylist == stylist and other.times[1..].has(start) })

    is_first = start == floor.now or start == floor.shifts[stylist]?.start
    expect not (start % 5 == 0 or is_first or comes_free)
    expect any near in start - 4..=start + 4 {
      offered.has((stylist, near))
        and every minute in min(near, start)..max(near, start) { fitting.has((stylist, minute)) }
    }
  }
}

// Who each client is with after a change to one stylist, or none for those to call. It's none if
// the change has to be refused. `floor` has the new hours, and `due` is that stylist's lunch.
pub fn cover(day: Day, stylist: Int, due: LunchRule?, floor: Floor) -> Map<Text, Int?>? {
  lunches = day.lunches.filter(lunch => lunch.stylist != stylist or lunch.start < floor.now)
  var visits = lunches.map(visit_of_lunch), out = List<Appointment>(), placed = Map<Text, Int?>()
  for booked in day.appointments.sorted_by(each => each.start()) {
    is_in = floor.shifts[booked.stylist] is some(shift) and shift.covers(booked.span())
    if is_in or booked.end() <= floor.now {
      visits.push(visit_of(booked))
      placed[booked.client] = booked.stylist
    } else {
      if booked.start() < floor.now { return none }
      out.push(booked)
    }
  }

  has_eaten = lunches.any(lunch => lunch.stylist == stylist)
  if due is some(rule) and not has_eaten and floor.now <= rule.window.latest {
    visits.push(visit_of_lunch(Lunch { stylist, rule, start: rule.window.latest }))
    if not can_all_fit([], visits, floor) { return none }
  }

  for booked in out {
    choices =
      List.filled_by(floor.shifts.size, other => Visit { ..visit_of(booked), stylist: other })
    taken = choices.first_where(visit => {
      visit.stylist != stylist and can_all_fit([], visits + [visit], floor)
    })

    placed[booked.client] = taken?.stylist
    if taken is some(visit) { visits.push(visit) }
  }

  placed
}

// Every timing of another service that keeps the client's start and past, and her color's window.
fn timings_as(booked: Appointment, service: Service, now: Int) -> List<Visit> {
  was = visit_of(booked)
  fresh = Visit {
    ..was,
    stages: service.stages,
    times: List.filled(service.stages.size + 1, was.times[0]),
  }

  timings(fresh, 0).map(times => Visit { ..fresh, times }).filter(visit => {
    now < booked.end()
      and history(visit, now) == history(was, now)
      and keeps_ends(was, visit, now)
      and keeps_rinse(was, visit, now)
  })
}

// Which stage the client was in, and of what kind, in each minute that has gone by.
fn history(visit: Visit, now: Int) -> List<(Int, Bool, Place)> {
  var minutes = List<(Int, Bool, Place)>()
  for i, stage in visit.stages {
    for _ in visit.times[i]..min(visit.times[i + 1], now) {
      minutes.push((i, stage.is_wait, stage.place))
    }
  }

  minutes
}

// Work that's done doesn't go on, and a wait that she's in ends within the window that it had.
fn keeps_ends(was: Visit, visit: Visit, now: Int) -> Bool {
  every i, stage in was.stages {
    if not stage.is_wait {
      was.times[i + 1] > now or visit.times.get(i + 1) == was.times[i + 1]
    } else {
      not (was.times[i] <= now <= was.times[i + 1])
        or (visit.stages.get(i)?.is_wait == true
          and stage.shortest <= visit.times[i + 1] - was.times[i] <= stage.longest)
    }
  }
}

// Color goes on as a wait begins, and stays on until work at a basin does. She still reaches that
// work, by the same kinds of stages, each lasting as long as it might have before.
fn keeps_rinse(was: Visit, visit: Visit, now: Int) -> Bool {
  var colored: Int? = none
  for i, stage in was.stages {
    if stage.is_wait and was.times[i] <= now { colored = colored else i }
    if stage.is_wait or stage.place != :basin { continue }
    first = colored.take() else continue
    if was.times[i] < now { continue }
    rinse = visit.stages.get(i) else return false
    return not rinse.is_wait and rinse.place is :basin and every k in first..i {
      visit.stages[k].is_wait == was.stages[k].is_wait
        and was.stages[k].shortest <= visit.times[k + 1] - visit.times[k] <= was.stages[k].longest
    }
  }

  true
}

// `changed` is the day after a change of service, or none if that was refused.
pub fn expect_service_change(day: Day, index: Size, service: Service, floor: Floor, changed: Day?) {
  (booked, others) = (day.appointments[index], day.without(index))
  allowed = timings_as(booked, service, floor.now)
  fits = allowed.any(visit => {
    is_workable([visit], floor, floor.now) and can_all_fit([visit], visits_in(others), floor)
  })

  expect fits == (changed is not none)
  next = changed else return
  (before, after) = (visits_in(others), visits_in(next))
  expect after.size == before.size + 1 and is_workable(after, floor)
  expect allowed.any(visit => visit.times == after[before.size].times)
  for i, visit in before { expect timings(visit, floor.now).has(after[i].times) }
  expect_sound_seats(others.appointments + [booked], next, floor)

  // No rinse or lunch is left later than it need be.
  for i, visit in after {
    for times in timings(visit, floor.now) {
      if times == visit.times or any k, time in times { time > visit.times[k] } { continue }
      expect not is_workable(after[..i] + after[i + 1..] + [Visit { ..visit, times }], floor)
    }
  }
}

pub fn random_shift(edit rng: random.Rng) -> Span? {
  if rng.below(6) == 0 { return none }
  Span { start: rng.below(4), end: closing_time - rng.below(16) }
}

pub fn random_lunch_rule(edit rng: random.Rng) -> LunchRule {
  earliest = 2 + rng.below(12)
  LunchRule {
    minutes: 1 + rng.below(4),
    window: Window { earliest, latest: earliest + rng.below(5) },
  }
}

// Tries to give one more stylist a lunch, and expects a refusal only if no timing could fit it.
pub fn with_random_lunch(day: Day, floor: Floor, edit rng: random.Rng) -> Day {
  (stylist, rule) = (rng.below(3), random_lunch_rule(edit rng))
  shift = floor.shifts[stylist] else return day
  is_due = shift.start <= rule.window.earliest and rule.window.latest + rule.minutes <= shift.end
  if not is_due or floor.now > rule.window.latest or day.lunch_of(stylist) is not none {
    return day
  }

  lunch = Lunch { stylist, rule, start: max(rule.window.earliest, floor.now) }
  (visits, newcomer) = (visits_in(day), visit_of_lunch(lunch))
  fits = can_all_fit([], visits + [newcomer], floor)
  next = planner.add_lunch(day, lunch, floor) catch refusal {
    expect not fits and refusal is :crowded(_)
    return day
  }

  expect fits and is_workable(visits_in(next), floor)

  // If there's a gap for it, it takes the first, and nobody slides.
  gaps = timings(newcomer, floor.now)
    .filter(times => { is_workable(visits + [Visit { ..newcomer, times }], floor) })

  if gaps.min() is some(times) {
    expect next == Day.of(day.appointments, day.lunches + [Lunch { ..lunch, start: times[0] }])
  }

  next
}

// A day of these has a queue for the basin, in which rinses have to swap their turns.
pub fn random_color(edit rng: random.Rng) -> Frozen<Service> {
  shortest = 3 + rng.below(3)
  service_of("Color", [
    Stage.work("Apply", 1),
    Stage.wait("Develop", shortest, shortest + rng.below(7), :lounge),
    Stage.work("Rinse", 1 + rng.below(3), :basin),
  ])
}

pub fn random_service(edit rng: random.Rng) -> Frozen<Service> {
  var stages = List<Stage>()
  for i in 0..1 + 2 * rng.below(3) {
    (place, minutes) = (Place.all[rng.below(3)], 1 + rng.below(3))
    stages.push(
      if i % 2 == 0 {
        Stage.work("Work", minutes, place)
      } else {
        Stage.wait("Wait", minutes, minutes + rng.below(5), place)
      }
    )
  }

  service_of("Service", stages)
}

// Work may follow work, as a blow-dry follows a rinse.
pub fn random_long_service(edit rng: random.Rng) -> Frozen<Service> {
  var stages = List<Stage>()
  for i in 0..1 + rng.below(4) {
    if i > 0 and rng.below(3) > 0 {
      shortest = 1 + rng.below(3)
      stages.push(Stage.wait("Wait", shortest, shortest + rng.below(5), Place.all[rng.below(3)]))
    }

    stages.push(Stage.work("Work", 1 + rng.below(2), Place.all[rng.below(3)]))
  }

  service_of("Service", stages)
}

// Every seat exists, nobody gets up between two stages in one place, and nobody's past is reseated.
fn expect_sound_seats(before: [Appointment], day: Day, floor: Floor) {
  for index, appointment in day.appointments {
    steps = appointment.steps()
    for i, step in steps {
      if step.place is :lounge { continue }
      count = if step.place is :chair { floor.chairs } else { floor.basins }
      expect step.seat is some(seat) and seat <= count
      if i > 0 and steps[i - 1].place == step.place { expect steps[i - 1].seat == step.seat }
      if step.span.start < floor.now { expect before[index].seats[i] == step.seat }
    }
  }
}

// Books and cancels as the clock runs. Each request starts within `notice` minutes.
fn compare_with_model(seed: u64, notice: u8, next_service: fn(edit random.Rng) -> Frozen<Service>) {
  has_lunches = each(false, true)
  var rng = random.new(seed), day = Day()
  shifts: List<Span?> = List.filled(3, Span { start: 0, end: closing_time })
  var floor = Floor { chairs: 1 + rng.below(3), basins: 1 + rng.below(2), shifts, now: 0 }
  for _ in 0..24 {
    if rng.below(3) == 0 { floor.now += 1 }
    if day.appointments.size == 7 {
      index = rng.below(7)
      before = day.without(index)
      day = planner.remove(day, index, floor)
      expect_sound_seats(before.appointments, day, floor)
    }

    if has_lunches and rng.below(4) == 0 { day = with_random_lunch(day, floor, edit rng) }
    service = next_service(edit rng)
    request = Appointment("Client", service, rng.below(3), floor.now + rng.below(notice))
      else panic("that's long before midnight")
    fits = can_all_fit([], visits_in(day) + [visit_of(request)], floor)
    next = planner.add(day, request, floor) catch refusal {
      expect not fits and refusal is :crowded(_) | :off_shift
      continue
    }

    expect fits and is_workable(visits_in(next), floor)
    expect_sound_seats(day.appointments, next, floor)
    day = next
  }
}

test "a request is refused only if no timing at all could fit it" (seed: u64) {
  compare_with_model(seed, 18, random_service)
}

test "the same holds when everybody wants the basin" (seed: u64) {
  compare_with_model(seed, 8, random_color)
}

test "the same holds when one stage of work leads straight to another" (seed: u64) {
  set_time_limit(120s)
  compare_with_model(seed, 10, random_long_service)
}

// Books a day, lets some of it go by, and then tries every number of chairs and basins.
fn compare_cuts_with_model(
  seed: u64,
  notice: u8,
  next_service: fn(edit random.Rng) -> Frozen<Service>,
) {
  var rng = random.new(seed), day = Day()
  shifts: List<Span?> = List.filled_by(3, _ => Span { start: 0, end: closing_time - rng.below(24) })
  booked_on = Floor { chairs: 2 + rng.below(2), basins: 2 + rng.below(2), shifts, now: 0 }
  for _ in 0..24 {
    request = Appointment("Client", next_service(edit rng), rng.below(3), rng.below(notice))
      else panic("that's long before midnight")
    if day.appointments.size < 6 {
      day = planner.add(day, request, booked_on) catch _ { continue }
    }
  }

  for _ in 0..each(0, 3) { day = with_random_lunch(day, booked_on, edit rng) }
  for now in [0, 1 + rng.below(notice)] {
    for chair_count in 0..=3 {
      for basin_count in 0..=3 {
        compare_cut(day, Floor { chairs: chair_count, basins: basin_count, shifts, now })
      }
    }
  }
}

// As the day is booked, that minute has more clients in that place than there are seats.
fn is_short_of(crowd: Crowd, day: Day, floor: Floor) -> Bool {
  :seat(place) = crowd.need else return false
  steps = day.appointments.flat_map(booked => booked.steps())
  heads = steps.count(step => step.place == place and step.span.has(crowd.minute))
  heads > if place is :chair { floor.chairs } else { floor.basins }
}

// Somebody has sat down in a seat that's going, and needn't get up this minute.
fn is_cut_seat_in_use(day: Day, floor: Floor) -> Bool {
  any booked in day.appointments {
    any i, step in booked.steps() {
      count = if step.place is :chair { floor.chairs } else { floor.basins }
      may_stay = step.is_wait or booked.service.stages.get(i + 1)?.place == step.place
      step.seat is some(seat)
        and seat > count
        and step.span.start < floor.now
        and (floor.now < step.span.end or (floor.now == step.span.end and may_stay))
    }
  }
}

fn compare_cut(day: Day, floor: Floor) {
  visits = visits_in(day)
  (fits, is_in_use) = (can_all_fit([], visits, floor), is_cut_seat_in_use(day, floor))
  refitted = planner.refit(day, floor) catch refusal {
    match refusal {
      :crowded(crowd) => expect not fits and is_short_of(crowd, day, floor)
      else => expect refusal is :seat_in_use(_) and is_in_use
    }

    return
  }

  after = visits_in(refitted)
  expect fits and not is_in_use and is_workable(after, floor, floor.now)
  for i, visit in visits { expect timings(visit, floor.now).has(after[i].times) }
  if is_workable(visits, floor, floor.now) { expect after == visits }
}

test "a cut in seats is refused only if no timing fits, or the seat is in use" (seed: u64) {
  set_time_limit(120s)
  match each(0..3) {
    0 => compare_cuts_with_model(seed, 10, random_service)
    1 => compare_cuts_with_model(seed, 5, random_color)
    else => compare_cuts_with_model(seed, 8, random_long_service)
  }
}
