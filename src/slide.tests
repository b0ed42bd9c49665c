import ./planner
import ./samples { ann, at, cut, day_of, request, small_floor }

test "a slide names the rinse, and not the steps that follow it" {
  day = day_of([ann()])
  plan = planner.add(day, request("Bo", cut(), 0, "9:40"), small_floor())
  expect slides_between(day, plan)
    == [Slide { client: "Ann", stylist: 0, stage: "Rinse", from: at("10:00"), to: at("10:10") }]
}
