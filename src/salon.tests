import ./samples {
  all_day_salon, ann, cut, cut_in_anns_wait, friday, jo, maya, morning_salon, on_friday, request,
  saturday, sunday, with_lunch,
}

fn refusal(salon: Salon, date: Date, newcomer: Appointment, now: Now = on_friday("8:00")) -> Text? {
  _ = salon.offer(date, newcomer, now) catch refused { return refused.message }
  none
}

test "a refusal says what's short" {
  salon = morning_salon(cut_in_anns_wait(30))
  expect refusal(salon, friday, request("Cy", cut(), maya, "9:00"))
    == "Maya's hands are busy at 9:00."
  expect refusal(salon, friday, request("Cy", cut(), jo, "9:15")) == "No chair is free at 9:30."
  expect refusal(salon, saturday, request("Cy", cut(), jo, "9:00")) == "That's outside Jo's hours."
}

test "the clock limits today, but not tomorrow, and closes yesterday" {
  salon = morning_salon([])
  expect refusal(salon, friday, ann(), on_friday("9:01")) == "That time has passed."
  expect refusal(salon, saturday, ann(), on_friday("9:01")) is none
  expect refusal(salon, friday, ann(), Now { date: saturday, minute: 0 }) == "That time has passed."
}

test "only those who work that day have a lane" {
  salon = morning_salon([])
  expect [friday, saturday, sunday].map(date => salon.lanes(date).size) == [2, 1, 0]
}

test "an appointment can move until it has begun" {
  salon = morning_salon([ann()])
  expect salon.lifted(friday, 0, on_friday("9:00")).day(friday).appointments.is_empty()
  expect salon.lifted(friday, 0, on_friday("9:01")) fails Refused { .. }
}

test "a refusal says when it's a lunch that's in the way" {
  salon = with_lunch(all_day_salon(), maya)
  expect refusal(salon, friday, ann(cut(61), "12:00")) == "Maya's lunch is in the way at 12:00."
}
