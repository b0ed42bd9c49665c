// What the salon offers: services, as stages of work and waiting.
import json { Json }
import ./clock { minutes_per_day }

// Where the client is during a stage. The lounge has room for everybody.
pub type Place = chair | basin | lounge

pub type Length = Int where 1 <= it <= minutes_per_day

// Work takes the stylist's hands for a fixed time. A wait leaves them free, and may last anywhere
// from `shortest` to `longest`, which is the window for the rinse or other work that follows it.
pub data Stage { name: Text, place: Place, is_wait: Bool, shortest: Length, longest: Length }
  where shortest <= longest and (is_wait or shortest == longest)

pub fn Stage.work(name: Str, minutes: Length, place: Place = :chair) -> Stage {
  Stage { name, place, is_wait: false, shortest: minutes, longest: minutes }
}

pub fn Stage.wait(name: Str, shortest: Length, longest: Length, place: Place = :chair) -> Stage {
  require shortest <= longest

  Stage { name, place, is_wait: true, shortest, longest }
}

pub type Service { pub readonly name: Text, pub readonly stages: List<Stage> }
  claim @stages.size > 0
  // Each wait has work on both sides, so its window runs from the color to the rinse.
  claim not @stages[0].is_wait and not @stages[@stages.size - 1].is_wait
  claim every i in 1..@stages.size { not (@stages[i - 1].is_wait and @stages[i].is_wait) }

pub Service is Json

pub table Flaw | message: Str {
  no_stages    | "A service needs at least one stage of work."
  loose_wait   | "Each wait needs work just before it and just after it."
  too_long     | "A service has to fit in one day."
}

pub fn Service.new(name: Str, take stages: List<Stage>) -> Service {
  if stages.is_empty() { fail Flaw.no_stages }
  if stages[0].is_wait or stages[stages.size - 1].is_wait { fail Flaw.loose_wait }
  for i in 1..stages.size {
    if stages[i - 1].is_wait and stages[i].is_wait { fail Flaw.loose_wait }
  }

  if stages.sum(stage => Int(stage.shortest)) > minutes_per_day { fail Flaw.too_long }
  Service { name, stages }
}

// How long the service takes if no wait is stretched.
pub fn Service.minutes(self) -> Int { @stages.sum(stage => Int(stage.shortest)) }

pub fn Service.washes_at(self, index: Size) -> Bool {
  @stages.get(index) is some(stage) and not stage.is_wait and stage.place is :basin
}

// The next work at a basin after a wait, if there is any.
pub fn Service.rinse_after(self, wait: Size) -> Size? {
  for i in wait + 1..@stages.size {
    if @washes_at(i) { return i }
  }

  none
}

// Cuts the lengths of the stage at `index` down to those that `other` allows too. It's none if
// there's no stage of its kind there, or no such length.
pub fn Service.narrowed(self, index: Size, other: Stage) -> Service? {
  stage = try @stages.get(index)
  (shortest, longest) = (max(stage.shortest, other.shortest), min(stage.longest, other.longest))
  if stage.is_wait != other.is_wait or shortest > longest { return none }

  var stages = copy @stages
  stages[index] = Stage { ..stage, shortest, longest }
  Service { ..self, stages }
}

// What a new book offers, for the owner to change.
pub fn first_menu() -> List<Frozen<Service>> {
  (rinse, blow_dry) = (Stage.work("Rinse", 10, :basin), Stage.work("Blow-dry", 20))
  [
    Service("Short cut", [Stage.work("Cut", 20)]),
    Service("Wash and cut", [Stage.work("Wash", 5, :basin), Stage.work("Cut", 35)]),
    Service("Color", [Stage.work("Apply", 30), Stage.wait("Develop", 30, 45), rinse, blow_dry]),
    Service("Highlights", [
      Stage.work("Foils", 60),
      Stage.wait("Lift", 25, 35),
      Stage.work("Rinse and tone", 15, :basin),
      Stage.wait("Toner", 10, 15, :basin),
      Stage.work("Rinse", 5, :basin),
      blow_dry,
    ]),
  ].map(service => Frozen.of(service))
}
