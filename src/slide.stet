// Compares two timings of a day, and lists what has moved.
import ./appointment { Appointment, StylistId }
import ./clock { Minute }
import ./day { Day }
import ./lunch { Lunch }
import ./service { Stage }
import ./stylist { Stylist }

// A rinse, other work after a wait, or a lunch that has moved within its window. A lunch has no
// client.
pub data Slide { client: Text?, stylist: StylistId, stage: Text, from: Minute, to: Minute }

// Whose work or lunch it is.
pub fn Slide.owner(self, stylists: [Stylist]) -> Text { @client else stylists[@stylist].name }

// `after` has the appointments of `before` in the same order, and perhaps another.
pub fn slides_between(before: Day, after: Day) -> List<Slide> {
  work_slides(before.appointments, after.appointments) + lunch_slides(before, after.lunches)
}

pub fn work_slides(before: [Appointment], after: [Appointment]) -> List<Slide> {
  claim every index, was in before {
    every i in 0..was.step_count() {
      if after.get(index) is some(changed) and slide_of(was, changed, i) is some(slide) {
        result.has(slide)
      }
    }
  }

  var found = List<Slide>()
  for index, was in before {
    stages = was.service.stages
    for i in 1..stages.size {
      if not stages[i - 1].is_wait { continue }
      if stage_slide(was, after[index], i, stages[i]) is some(slide) { found.push(slide) }
    }
  }

  found
}

// For a client whose service changes. Work counts as the same if its wait begins when it did.
pub fn own_slides(was: Appointment, changed: Appointment) -> List<Slide> {
  var found = List<Slide>()
  stages = changed.service.stages
  for i in 1..min(stages.size, was.step_count()) {
    is_same_wait = stages[i - 1].is_wait
      and was.service.stages[i - 1].is_wait
      and was.times[i - 1] == changed.times[i - 1]
    if is_same_wait and stage_slide(was, changed, i, stages[i]) is some(slide) { found.push(slide) }
  }

  found
}

// It's none if the stage at position `i` begins when it did.
fn stage_slide(was: Appointment, changed: Appointment, i: Size, stage: Stage) -> Slide? {
  (from, to) = (was.times[i], changed.times[i])
  if from == to { return none }
  Slide { client: was.client, stylist: changed.stylist, stage: stage.name, from, to }
}

// A lunch that the day didn't have before is measured from the start of its window.
pub fn lunch_slides(before: Day, after: [Lunch]) -> List<Slide> {
  claim every changed in after {
    every was in before.lunches {
      if lunch_slide_of(was, changed) is some(slide) { result.has(slide) }
    }
  }

  var found = List<Slide>()
  for lunch in after {
    from = before.lunch_of(lunch.stylist)?.start else lunch.rule.window.earliest
    if from != lunch.start {
      found.push(Slide {
        client: none,
        stylist: lunch.stylist,
        stage: "Lunch",
        from,
        to: lunch.start,
      })
    }
  }

  found
}

// The rest says what counts as a slide, for claims.

pub spec fn slide_of(was: Appointment, changed: Appointment, stage: Size) -> Slide? {
  stages = was.service.stages
  if stage == 0 or stage >= stages.size or stage >= changed.times.size { return none }
  (from, to) = (was.times[stage], changed.times[stage])
  if from == to or not stages[stage - 1].is_wait { return none }
  Slide { client: was.client, stylist: changed.stylist, stage: stages[stage].name, from, to }
}

pub spec fn lunch_slide_of(was: Lunch, changed: Lunch) -> Slide? {
  is_same_lunch = was.stylist == changed.stylist and was.rule == changed.rule
  if not is_same_lunch or was.start == changed.start { return none }
  Slide { client: none, stylist: was.stylist, stage: "Lunch", from: was.start, to: changed.start }
}
