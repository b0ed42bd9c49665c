const apply = Stage.work("Apply", 30)
const develop = Stage.wait("Develop", 30, 45)
const rinse = Stage.work("Rinse", 10, :basin)

expect Service("Color", [apply, develop, rinse]).minutes() == 70
expect Service("Nothing", []) fails Flaw.no_stages

test "a wait needs work on both sides" {
  expect Service("Color", [develop, rinse]) fails Flaw.loose_wait
  expect Service("Color", [apply, develop]) fails Flaw.loose_wait
  expect Service("Color", [apply, develop, develop, rinse]) fails Flaw.loose_wait
}

test "a service can take a whole day, but no more" {
  expect Service("Braids", [Stage.work("Braid", 1430), rinse]).minutes() == 1440
  expect Service("Braids", [Stage.work("Braid", 1431), rinse]) fails Flaw.too_long
}
