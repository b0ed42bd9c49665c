import ./samples { ann, at, color, cut, request, service_of, times_of }

const rinse = 2

fn delayed_times(appointment: Appointment, step: Size, until: Str, now: Str = "0:00") -> Text? {
  times_of(try appointment.delayed(step, at(until), at(now)))
}

expect times_of(ann()) == "9:00 9:30 10:00 10:10 10:30"

test "an appointment ends by midnight" {
  expect Appointment("Ann", cut(), 0, at("23:30")) is not none
  expect Appointment("Ann", cut(), 0, at("23:31")) is none
  expect delayed_times(ann(color(), "22:30"), rinse, "23:31") is none
}

test "a rinse can slide to the last minute of its window" {
  expect delayed_times(ann(), rinse, "10:15") == "9:00 9:30 10:15 10:25 10:45"
  expect delayed_times(ann(), rinse, "10:16") is none
}

test "nothing before the first wait can slide" {
  expect delayed_times(ann(), 0, "9:01") is none and delayed_times(ann(), 1, "9:31") is none
}

test "a rinse that has begun stays where it is" {
  expect delayed_times(ann(), rinse, "10:05", now: "10:00") == "9:00 9:30 10:05 10:15 10:35"
  expect delayed_times(ann(), rinse, "10:05", now: "10:01") is none
}

test "an earlier wait takes up what the nearest one can't" {
  (work, wait) = (Stage.work("Work", 10), Stage.wait("Wait", 10, 15))
  bea = request("Bea", service_of("Toner", [work, wait, work, wait, work]), 0, "9:00")
  expect delayed_times(bea, 4, "9:44") == "9:00 9:10 9:20 9:30 9:44 9:54"
  expect delayed_times(bea, 4, "9:48") == "9:00 9:10 9:23 9:33 9:48 9:58"
  expect delayed_times(bea, 4, "9:51") is none
}

test "a rinse is hurried, but not into the past" {
  late = ann().delayed(rinse, at("10:15"), 0) else panic("that's in the window")
  expect late.hurried(0) == ann()
  expect times_of(late.hurried(at("10:07"))) == "9:00 9:30 10:07 10:17 10:37"
  expect late.hurried(at("10:16")) == late
}
