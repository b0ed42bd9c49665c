import ../samples {
  ann, at, color, color_and_cut, cut, request, restyle, roots_and_ends, service_of, set, times_of,
}
import ../service { Length }

const rinse = 2

test "another service keeps the times of what has begun, and hurries the rest" {
  late = ann().delayed(rinse, at("10:15"), 0) else panic("that's in the window")
  (now, times) = each(
    ("9:00", "10:00 10:10 10:30 10:50"),
    ("10:07", "10:07 10:17 10:37 10:57"),
    ("10:16", "10:15 10:25 10:45 11:05"),
    ("10:44", "10:15 10:25 10:45 11:05"),
  )
  expect times_of(late.with_service(color_and_cut(), at(now))) == "9:00 9:30 {times}"
  expect late.with_service(color_and_cut(), at("10:45")) fails Misfit.is_over
}

test "work that's under way can end sooner or later, but not in the past" {
  bo = request("Bo", cut(20), 0, "10:00")
  expect times_of(bo.with_service(restyle(), at("10:19"))) == "10:00 11:00"
  expect times_of(bo.with_service(cut(10), at("10:10"))) == "10:00 10:10"
  expect bo.with_service(cut(10), at("10:11")) fails Misfit.rewrites_past
}

fn color_but(index: Size, stage: Stage) -> Frozen<Service> {
  var stages = copy color().stages
  stages[index] = stage
  service_of("Color", stages)
}

test "another service can't rewrite a stage that has begun" {
  other = each(
    cut(30),
    color_but(0, Stage.work("Apply", 31)),
    color_but(1, Stage.work("Develop", 30)),
    color_but(1, Stage.wait("Develop", 31, 45)),
    color_but(2, Stage.work("Rinse", 10, :chair)),
  )
  expect ann().with_service(other, at("10:01")) fails Misfit.rewrites_past
  expect ann().with_service(other, at("9:00")) == ann(other)
}

fn developing(shortest: Length, longest: Length) -> Frozen<Service> {
  color_but(1, Stage.wait("Develop", shortest, longest))
}

test "color that's on keeps its rinse, within both windows" {
  now = at(each("9:30", "9:40", "10:00"))
  expect ann().with_service(developing(20, 60), now) == ann()
  expect ann().with_service(developing(40, 60), now).service == developing(40, 45)
  for other in [cut(30), restyle(), developing(10, 29), developing(46, 60)] {
    expect ann().with_service(other, now) fails Misfit.misses_rinse(rinse)
  }
}

test "a rinse is held until it begins, and may have any name or length" {
  other = color_but(rinse, Stage.work("Wash", 15, :basin))
  expect ann().with_service(other, at("9:40")).service == other

  bea = request("Bea", service_of("Toned", color().stages[..3] + color().stages[1..]), 0, "9:00")
  expect bea.with_service(color(), at("10:09")) == request("Bea", color(), 0, "9:00")
  expect bea.with_service(color(), at("10:10")) fails Misfit.misses_rinse(4)
}

test "a wait at a basin isn't a rinse" {
  soak = Stage.wait("Soak", 10, 10, :basin)
  bea = request("Bea", roots_and_ends(second_wait: soak), 0, "9:00")
  soaked = service_of("Soaked", bea.service.stages[..4] + [Stage.work("Blow-dry", 20)])
  expect bea.with_service(soaked, at("9:40")) fails Misfit.misses_rinse(4)
}

test "with no basin to come, only the wait that she's in keeps its window" {
  bea = request("Bea", set(), 0, "9:00")
  expect bea.with_service(developing(40, 60), at("9:40")).service == developing(40, 45)
  expect bea.with_service(restyle(), at("9:40")) fails Misfit.misses_window(2)
}

test "a rinse that follows other work is due by the wait before that" {
  var stages = copy color().stages
  stages.insert(2, Stage.work("Comb", 5))
  bea = request("Bea", service_of("Combed", stages), 0, "9:00")
  expect bea.with_service(color(), at("10:03")) fails Misfit.misses_rinse(3)
  expect bea.due_text(3) == "10:05 to 10:20"
}

test "with another service, a client keeps her seat until she gets up" {
  var bo = request("Bo", cut(), 0, "9:00")
  bo.set_seat(0, 2)
  expect bo.with_service(color(), at("9:01")).seats == [2, 2, none, none]
}

test "another service ends by midnight too" {
  expect request("Bo", cut(), 0, "23:00").with_service(restyle(), 0) succeeds
  expect request("Bo", cut(), 0, "23:01").with_service(restyle(), 0) fails Misfit.passes_midnight
}
