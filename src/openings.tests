import random
import ./clock { parse_span, time_text }
import ./samples { at, color, cut, day_of, request, small_floor }
import ./service { first_menu }

fn one_stylist(chairs: Size = 2, now: Str = "0:00") -> Floor {
  Floor { ..small_floor(chairs, now: now), shifts: [parse_span("8-13"), none] }
}

fn listed(day: Day, service: Frozen<Service>, floor: Floor) -> List<Text> {
  find(day, service, floor).found.map(opening => {
    (first, last) = (opening.starts[0], opening.starts[opening.starts.size - 1])
    fit = match opening.fit {
      :inside(client) => " inside {client}"
      :around(client) => " around {client}"
      :alone => ""
    }

    "{time_text(first)} {time_text(last)}{fit}{if opening.slides_others { " slides" } else { "" }}"
  })
}

fn anns_day(start: Str = "9:00") -> Day { day_of([request("Ann", color(), 0, start)]) }

test "the openings inside a wait come first" {
  expect listed(anns_day(), cut(), one_stylist())
    == ["9:30 9:30 inside Ann", "9:35 9:45 inside Ann slides", "8:00 8:30", "10:30 12:30"]
}

test "a wait is no opening if there's no chair to spare" {
  expect listed(anns_day(), cut(), one_stylist(chairs: 1)) == ["8:00 8:30", "10:30 12:30"]
}

test "a wait that begins at an odd minute is still offered" {
  expect listed(anns_day("9:02"), cut(45), one_stylist())[0] == "9:32 9:32 inside Ann slides"
}

test "a color can be wrapped around a cut that's already booked" {
  day = day_of([request("Bo", cut(), 0, "9:30")])
  expect listed(day, color(), one_stylist()) == ["8:45 9:00 around Bo", "8:00 8:00", "10:00 11:30"]
}

test "today's openings begin at this minute" {
  expect listed(anns_day(), cut(), one_stylist(now: "11:02")) == ["11:02 12:30"]
  expect listed(anns_day(), cut(), one_stylist(now: each("12:31", "24:00"))).is_empty()
}

test "a slide names the rinse, and not the steps that follow it" {
  plan = planner.add(anns_day(), request("Bo", cut(), 0, "9:40"), small_floor())
  expect slides(anns_day(), plan)
    == [Slide { client: "Ann", stage: "Rinse", from: at("10:00"), to: at("10:10") }]
}

test "an opening isn't inside the wait of a client whom it lets leave first" {
  // Di is second at the basin, and so stays until 10:40, unless the rinses swap their turns.
  day = day_of([request("Ann", color(), 0, "9:00"), request("Di", color(), 1, "9:00")])
  expect listed(day, cut(), small_floor()).has("10:30 10:35 slides")
}

test "a large salon can be booked solid without the search giving up" {
  set_time_limit(120s)
  floor = Floor { chairs: 12, basins: 3, shifts: List.filled(8, parse_span("9-18")), now: 0 }
  var day = Day(), rng = random.new(each(1, 2)), menu = first_menu()
  while not menu.is_empty() {
    choice = rng.below(menu.size)
    offered = find(day, menu[choice], floor)
    expect offered.undecided == 0
    opening = rng.choice(offered.found.first_items(8)) else {
      _ = menu.remove(choice)
      continue
    }

    newcomer = Appointment("Client", menu[choice], opening.stylist, opening.starts[0])
    day = planner.add(day, newcomer else panic("it was offered"), floor)
  }

  expect day.appointments.size > 60
}
