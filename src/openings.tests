import random
import ./clock { parse_span, time_text }
import ./lunch { Lunch }
import ./model
import ./samples { ann, at, color, cut, day_of, lunch_rule, request, small_floor, times_of }
import ./service { first_menu }

fn one_stylist(chairs: Size = 2, now: Str = "0:00") -> Floor {
  Floor { ..small_floor(chairs, now: now), shifts: [parse_span("8-13"), none] }
}

fn listed(day: Day, service: Frozen<Service>, floor: Floor) -> List<Text> {
  find(day, service, floor).found.map(opening => {
    (first, last) = (opening.starts[0], opening.starts[opening.starts.size - 1])
    fit = match opening.fit {
      :inside(client) => " inside {client}"
      :around(client) => " around {client}"
      :alone => ""
    }

    "{time_text(first)} {time_text(last)}{fit}{if opening.slides_rinse { " slides" } else { "" }}"
  })
}

fn anns_day(start: Str = "9:00") -> Day { day_of([ann(color(), start)]) }

test "the openings inside a wait come first" {
  expect listed(anns_day(), cut(), one_stylist())
    == ["9:30 9:30 inside Ann", "9:35 9:45 inside Ann slides", "8:00 8:30", "10:30 12:30"]
}

test "a wait is no opening if there's no chair to spare" {
  expect listed(anns_day(), cut(), one_stylist(chairs: 1)) == ["8:00 8:30", "10:30 12:30"]
}

test "a wait that begins at an odd minute is still offered" {
  expect listed(anns_day("9:02"), cut(45), one_stylist())[0] == "9:32 9:32 inside Ann slides"
}

test "a color can be wrapped around a cut that's already booked" {
  day = day_of([request("Bo", cut(), 0, "9:30")])
  expect listed(day, color(), one_stylist()) == ["8:45 9:00 around Bo", "8:00 8:00", "10:00 11:30"]
}

test "a start that fits only between the round times is offered" {
  day = day_of([request("Bo", cut(45), 0, "9:32")])
  expect planner.add(day, ann(color(), "9:02"), one_stylist()) succeeds
  expect listed(day, color(), one_stylist()) == ["9:02 9:02 around Bo", "8:00 8:00", "10:17 11:30"]
}

test "today's openings begin at this minute" {
  expect listed(anns_day(), cut(), one_stylist(now: "11:02")) == ["11:02 12:30"]
  expect listed(anns_day(), cut(), one_stylist(now: each("12:31", "24:00"))).is_empty()
}

test "an opening isn't inside the wait of a client whom it lets leave first" {
  // Di is second at the basin, and so stays until 10:40, unless the rinses swap their turns.
  day = day_of([ann(), request("Di", color(), 1, "9:00")])
  expect listed(day, cut(), small_floor()).has("10:30 10:35 slides")
}

test "a large salon can be booked solid without the search giving up" {
  set_time_limit(120s)
  floor = Floor { chairs: 12, basins: 3, shifts: List.filled(8, parse_span("9-18")), now: 0 }
  (seed, lunch_count) = each((1, 0), (2, 0), (3, 8))
  var day = Day(), rng = random.new(seed), menu = first_menu()
  for stylist in 0..lunch_count {
    day = planner.add_lunch(day, Lunch { stylist, rule: lunch_rule(), start: at("12:00") }, floor)
  }

  while not menu.is_empty() {
    choice = rng.below(menu.size)
    offered = find(day, menu[choice], floor)
    expect offered.undecided == 0
    opening = rng.choice(offered.found.first_items(8)) else {
      _ = menu.remove(choice)
      continue
    }

    newcomer = Appointment("Client", menu[choice], opening.stylist, opening.starts[0])
    day = planner.add(day, newcomer else panic("it was offered"), floor)
  }

  expect day.appointments.size > 60
}

// Books each of an opening's starts, and expects the day that it makes to be as the opening says.
fn expect_as_listed(opening: Opening, day: Day, service: Frozen<Service>, floor: Floor) {
  expect opening.starts.is_sorted()
  for start in opening.starts {
    plan = planner.add(day, request("New", service, opening.stylist, time_text(start)), floor)
    count = day.appointments.size
    (others, added) = (plan.appointments[..count], plan.appointments[count])
    expect opening.slides_rinse == (others.map(times_of) != day.appointments.map(times_of))
    expect opening.slides_lunch == any i, was in day.lunches { plan.lunches[i].start != was.start }

    lane = others.filter(other => other.stylist == opening.stylist)
    hosts = lane.filter(other => is_waiting(other, start)).map(other => other.client)
    guests = lane.filter(other => is_waiting(added, other.start())).map(other => other.client)
    expect match opening.fit {
      :inside(client) => hosts.has(client)
      :around(client) => guests.has(client)
      :alone => hosts.is_empty() and guests.is_empty()
    }
  }
}

fn is_waiting(booked: Appointment, minute: Minute) -> Bool {
  booked.steps().any(step => step.is_wait and step.span.has(minute))
}

test "the list has exactly the gaps that the model can fill, and describes them truly" (seed: u64) {
  var rng = random.new(seed), day = Day()
  shifts = List.filled_by(3, _ => model.random_shift(edit rng))
  var floor = Floor { chairs: 1 + rng.below(3), basins: 1 + rng.below(2), shifts, now: 0 }
  has_lunches = each(false, true)
  for turn in 0..7 {
    floor.now += rng.below(3)
    if has_lunches { day = model.with_random_lunch(day, floor, edit rng) }
    service = if rng.below(2) == 0 {
      model.random_color(edit rng)
    } else {
      model.random_service(edit rng)
    }

    offered = find(day, service, floor)
    starts = offered.found.flat_map(opening => {
      opening.starts.map(start => (Int(opening.stylist), Int(start)))
    })

    fitting = model.starts_that_fit(day, service, floor)
    model.expect_full_offer(starts, fitting, day, floor)
    expect offered.undecided == 0
    expect offered.found.map(opening => (opening.fit is :alone, opening.starts[0])).is_sorted()
    for opening in offered.found { expect_as_listed(opening, day, service, floor) }

    // Early starts crowd the day the most.
    chosen = rng.choice(offered.found.first_items(4)) else continue
    start = time_text(chosen.starts[0])
    day = planner.add(day, request("Client {turn}", service, chosen.stylist, start), floor)
  }
}
