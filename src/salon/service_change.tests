import random
import ../clock { parse_span, time_text }
import ../model
import ../samples {
  all_day_salon, ann, color, color_and_cut, cut, friday, jo, morning_salon, on_friday, request,
  service_of, times_of, whereabouts,
}
import ../service { Stage }

test "a change of service doesn't cost a client her turn at the basin" {
  var salon = morning_salon([ann(), request("Bo", color(), jo, "9:00")])
  salon.change_service(friday, 0, color_and_cut(), on_friday(each("8:00", "9:40")))
  expect salon.day(friday).appointments.map(times_of)
    == ["9:00 9:30 10:10 10:20 10:40", "9:00 9:30 10:00 10:10 10:30 10:50"]
}

test "a client who stays longer keeps her chair, and the next one takes another" {
  var salon = morning_salon([ann(), request("Bo", cut(), jo, "10:30")])
  expect salon.day(friday).appointments[1].seats == [1]
  salon.change_service(friday, 0, color_and_cut(), on_friday("10:15"))
  expect salon.day(friday).appointments.map(booked => booked.seats) == [[2], [1, 1, 1, 1, 1]]
}

test "a change of service can't keep a client at a basin that has just gone" {
  now = on_friday("10:10")
  var salon = all_day_salon([request("Bo", color(), jo, "9:00"), ann()], friday)
  salon.set_room(3, 1, now)
  toned = service_of("Toned", color().stages[..3] + [Stage.work("Tone", 5, :basin)])
  expect salon.change_service(friday, 1, toned, now) fails Refused {
    message: "Ann can't stay in basin 2, which has gone.",
  }
}

// It often begins as hers does, or it would seldom suit an appointment that's under way.
fn service_like(booked: Appointment, edit rng: random.Rng) -> Frozen<Service> {
  var stages = copy booked.service.stages[..rng.below(booked.step_count() + 1)]
  for edit stage in stages {
    if rng.below(5) > 0 { continue }
    shortest = 1 + rng.below(4)
    stage = Stage {
      ..stage,
      shortest,
      longest: shortest + if stage.is_wait { rng.below(4) } else { 0 },
    }
  }

  service_of(
    "Other",
    stages + model.random_service(edit rng).stages.first_items(if stages.size < 3 { 3 } else { 1 }),
  )
}

fn compare_service_change(edit salon: Salon, now: Now, edit rng: random.Rng) {
  (was, day) = (copy salon, salon.day(friday))
  index = rng.below(day.appointments.size)
  (service, floor) = (service_like(day.appointments[index], edit rng), salon.floor(friday, now))
  salon.change_service(friday, index, service, now) catch _ {
    expect salon == was
    return model.expect_service_change(day, index, service, floor, none)
  }

  model.expect_service_change(day, index, service, floor, salon.day(friday))
  expect whereabouts(salon, friday) == whereabouts(was, friday)
  expect json.decode_saved<Salon>(json.encode(salon)) == salon
}

test "a change of service is refused only if the model can't fit it" (seed: u64) {
  set_time_limit(120s)
  var rng = random.new(seed), now = on_friday("0:00")
  stylists = List.filled_by(2, id => {
    Stylist {
      name: "S{id}",
      hours: [parse_span("0-0:30"); 7],
      lunch: model.random_lunch_rule(edit rng),
    }
  })

  var salon = Salon(1 + rng.below(3), 1 + rng.below(2), stylists, [])
  for turn in 0..60 {
    now.minute += rng.below(3) / 2

    // The model is too slow for a longer day.
    if salon.day(friday).appointments.size == 5 {
      compare_service_change(edit salon, now, edit rng)
      continue
    }

    start = time_text(now.minute + rng.below(14))
    wanted = request("Client {turn}", model.random_service(edit rng), rng.below(2), start)
    salon.book(friday, wanted, now) catch _ {}
  }
}
