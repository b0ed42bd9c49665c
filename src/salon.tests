import ./samples {
  color, cut, friday, full_time_salon, jo, maya, on_friday, request, salon_with, saturday, sunday,
  with_lunch,
}

fn ann() -> Appointment { request("Ann", color(), maya, "9:00") }

fn refusal(salon: Salon, date: Date, newcomer: Appointment, now: Now = on_friday("8:00")) -> Text? {
  _ = salon.offer(date, newcomer, now) catch refused { return refused.message }
  none
}

test "a refusal says what's short" {
  salon = salon_with([ann(), request("Bo", cut(), maya, "9:30")])
  expect refusal(salon, friday, request("Cy", cut(), maya, "9:00"))
    == "Maya's hands are busy at 9:00."
  expect refusal(salon, friday, request("Cy", cut(), jo, "9:15")) == "No chair is free at 9:30."
  expect refusal(salon, saturday, request("Cy", cut(), jo, "9:00")) == "That's outside Jo's hours."
}

test "the clock limits today, but not tomorrow, and closes yesterday" {
  salon = salon_with([])
  expect refusal(salon, friday, ann(), on_friday("9:01")) == "That time has passed."
  expect refusal(salon, saturday, ann(), on_friday("9:01")) is none
  expect refusal(salon, friday, ann(), Now { date: saturday, minute: 0 }) == "That time has passed."
}

test "only those who work that day have a lane" {
  salon = salon_with([])
  expect [friday, saturday, sunday].map(date => salon.lanes(date).size) == [2, 1, 0]
}

test "an appointment can move until it has begun" {
  salon = salon_with([ann()])
  expect salon.lifted(friday, 0, on_friday("9:00")).day(friday).appointments.is_empty()
  expect salon.lifted(friday, 0, on_friday("9:01")) fails Refused { .. }
}

test "a refusal says when it's a lunch that's in the way" {
  salon = with_lunch(full_time_salon(), maya)
  expect refusal(salon, friday, request("Ann", cut(61), maya, "12:00"))
    == "Maya's lunch is in the way at 12:00."
}
