import ./clock { parse_span }
import ./samples {
  color, cut, friday, full_time_salon, jo, lunch_rule, lunches_on, maya, on_friday, request,
  salon_with, saturday, sunday, thursday, with_lunch,
}

fn ann() -> Appointment { request("Ann", color(), maya, "9:00") }

fn refusal(salon: Salon, date: Date, newcomer: Appointment, now: Now = on_friday("8:00")) -> Text? {
  _ = salon.offer(date, newcomer, now) catch refused { return refused.message }
  none
}

test "a refusal says what's short" {
  salon = salon_with([ann(), request("Bo", cut(), maya, "9:30")])
  expect refusal(salon, friday, request("Cy", cut(), maya, "9:00"))
    == "Maya's hands are busy at 9:00."
  expect refusal(salon, friday, request("Cy", cut(), jo, "9:15")) == "No chair is free at 9:30."
  expect refusal(salon, saturday, request("Cy", cut(), jo, "9:00")) == "That's outside Jo's hours."
}

test "the clock limits today, but not tomorrow, and closes yesterday" {
  salon = salon_with([])
  expect refusal(salon, friday, ann(), on_friday("9:01")) == "That time has passed."
  expect refusal(salon, saturday, ann(), on_friday("9:01")) is none
  expect refusal(salon, friday, ann(), Now { date: saturday, minute: 0 }) == "That time has passed."
}

test "only those who work that day have a lane" {
  salon = salon_with([])
  expect [friday, saturday, sunday].map(date => salon.lanes(date).size) == [2, 1, 0]
}

test "an appointment can move until it has begun" {
  salon = salon_with([ann()])
  expect salon.lifted(friday, 0, on_friday("9:00")).day(friday).appointments.is_empty()
  expect salon.lifted(friday, 0, on_friday("9:01")) fails Refused { .. }
}

test "a lunch is due only if the hours cover its earliest start and its latest end" {
  (hours, lunch) = each(("12-13:30", "12:00-12:30"), ("12:01-18", ""), ("9-13:29", ""), ("", ""))
  var salon = with_lunch(full_time_salon([request("Bo", cut(), jo, "9:00")]), maya)
  changed = Stylist { ..salon.stylists[maya], hours: [parse_span(hours); 7] }
  salon.set_stylist(maya, changed, on_friday("8:00"))
  expect lunches_on(salon, each(friday, saturday, sunday)) == lunch
}

// Today's lunch is worked out in one way if the day has clients, and in another if it hasn't.
fn booked_or_not() -> Salon {
  full_time_salon([request("Bo", cut(), jo, "9:00")].first_items(each(0, 1)), friday)
}

test "no lunch is added in the past, or once its window has closed" {
  (clock, lunch) = each(("12:20", "12:20-12:50"), ("13:00", "13:00-13:30"), ("13:01", ""))
  salon = with_lunch(booked_or_not(), maya, now: on_friday(clock))
  expect [thursday, friday, saturday].map(date => lunches_on(salon, date))
    == ["", lunch, "12:00-12:30"]
}

test "a lunch that has begun stays, and there's no second one that day" {
  (clock, lunch) =
    each(("12:00", "14:00-14:30"), ("12:01", "12:00-12:30"), ("13:50", "12:00-12:30"))
  usual = with_lunch(booked_or_not(), maya)
  salon = with_lunch(usual, maya, lunch_rule(30, "14:00", "15:00"), on_friday(clock))
  expect [thursday, friday, saturday].map(date => lunches_on(salon, date))
    == ["12:00-12:30", lunch, "14:00-14:30"]
}

test "a stylist who loses their hours and their lunch keeps a lane for the lunches they had" {
  var salon = with_lunch(booked_or_not(), maya)
  salon.set_stylist(maya, Stylist { name: "Maya", hours: [none; 7] }, on_friday("12:10"))
  expect [thursday, friday, saturday].map(date => salon.lanes(date).has(maya))
    == [true, true, false]
  expect lunches_on(salon, friday) == "12:00-12:30" and lunches_on(salon, saturday) == ""
}

test "a lunch that can't fit is refused, naming the earliest such day" {
  var salon = full_time_salon()
  for date in each([sunday, friday, saturday], [friday, saturday, sunday]) {
    salon.book(date, request("Ann", cut(61), maya, "12:00"), on_friday("8:00"))
  }

  expect with_lunch(salon, maya) fails Refused {
    message: "Friday 8 January 2027: There's no room for Maya's lunch.",
  }
}

test "a refusal says when it's a lunch that's in the way" {
  salon = with_lunch(full_time_salon(), maya)
  expect refusal(salon, friday, request("Ann", cut(61), maya, "12:00"))
    == "Maya's lunch is in the way at 12:00."
}
