// Makes room for an appointment by sliding rinses within their windows.
//
// The search only ever pushes steps later. To break up a crowd, one of its steps has to begin after
// another has ended, so it tries pushing each one to the earliest such time. That finds an answer
// whenever there's one in which nothing moves earlier. If there isn't, the appointments that were
// to blame go back to their shortest waits, and the search starts again. So it misses nothing, and
// leaves alone the clients who aren't in the way.
import ./appointment { Appointment, Step, keeps_promise }
import ./floor { Crowd, Floor, Rival, within_hours }

// The search can take exponential time, and the screen is frozen while it runs.
pub const usual_max_pushes = 2_000

pub type NoRoom = in_the_past | off_shift | crowded(Crowd) | gave_up | seat_in_use(Step)

// Every client is still there and starts on time, and none has been pushed past the end of a shift.
pub spec fn keeps_promises(was: [Appointment], changed: [Appointment], floor: Floor) -> Bool {
  changed.size == was.size and every i, before in was {
    keeps_promise(before, changed[i], floor.now)
      and (changed[i].end() <= before.end() or within_hours(floor, changed[i]))
  }
}

// Returns the appointments, timed so that the last one, which is new, is in nobody's way.
pub fn make_room(
  appointments: [Appointment],
  floor: Floor,
  max_pushes: Size = usual_max_pushes,
) -> List<Appointment> {
  require appointments.size > 0
  claim if succeeds { keeps_promises(appointments, result, floor) }

  var plan = copy appointments, changed: List<Size> = [appointments.size - 1]
  var pushes_left = max_pushes
  loop {
    invariant keeps_promises(appointments, plan, floor)

    dead_end = untangle(edit plan, edit changed, floor, edit pushes_left) else break
    stretched = dead_end.to_blame.keys().filter(i => plan[i].hurried(floor.now) != plan[i])
    if stretched.is_empty() { fail NoRoom.crowded(dead_end.crowd) }
    for i in stretched {
      invariant keeps_promises(appointments, plan, floor)

      plan[i] = plan[i].hurried(floor.now)
      changed.push_unique(i)
    }
  }

  tighten(edit plan, changed, floor)
  plan
}

// However far they're pushed, the appointments in `to_blame` can't all fit. `crowd` is one reason.
type DeadEnd { crowd: Crowd, to_blame: Set<Size> }

// Pushes steps later until no changed appointment is in a crowd. A dead end changes nothing.
fn untangle(
  edit plan: List<Appointment>,
  edit changed: List<Size>,
  floor: Floor,
  edit pushes_left: Size,
) -> DeadEnd? {
  claim keeps_promises(old plan, plan, floor)

  crowd = try first_crowd(plan, changed, floor)
  var dead_end = DeadEnd { crowd, to_blame: Set.of(crowd.rivals.map(rival => rival.appointment)) }
  for rival in crowd.rivals {
    invariant keeps_promises(old plan, plan, floor)

    index = rival.appointment
    pushed = give_way(plan[index], rival, crowd, floor) else continue
    pushes_left = Size.of(pushes_left - 1) else fail NoRoom.gave_up
    changed_count = changed.size
    before = replace(edit plan[index], pushed)
    changed.push_unique(index)
    deeper = try untangle(edit plan, edit changed, floor, edit pushes_left)
    plan[index] = before
    changed.truncate(changed_count)

    // If this push played no part in the dead end, then no other push here would avoid it.
    if not deeper.to_blame.has(index) { return deeper }
    dead_end.to_blame.add_all(deeper.to_blame)
  }

  dead_end
}

fn first_crowd(plan: [Appointment], changed: [Size], floor: Floor) -> Crowd? {
  for index in changed {
    if floor.find_crowd(plan, index) is some(crowd) { return crowd }
  }

  none
}

// Delays one rival until the first of the others is done.
fn give_way(appointment: Appointment, rival: Rival, crowd: Crowd, floor: Floor) -> Appointment? {
  until = try crowd.rivals.filter(other => other != rival).map(other => other.span.end).min()
  pushed = try appointment.delayed(rival.step, until, floor.now)
  if floor.is_on_shift(pushed) { pushed } else { none }
}

// Shortens these appointments' waits wherever that moves nobody else, so that no color stays on for
// longer than it has to.
pub fn tighten(edit plan: List<Appointment>, indexes: [Size], floor: Floor) {
  claim keeps_promises(old plan, plan, floor)

  var is_improving = true
  while is_improving {
    invariant keeps_promises(old plan, plan, floor)

    is_improving = false
    for index in indexes {
      invariant keeps_promises(old plan, plan, floor)

      if tighten_one(edit plan, index, floor) { is_improving = true }
    }
  }
}

// Returns whether any of the appointment's steps moved earlier.
fn tighten_one(edit plan: List<Appointment>, index: Size, floor: Floor) -> Bool {
  claim keeps_promises(old plan, plan, floor)

  before = copy plan[index]
  plan[index] = before.hurried(floor.now)
  while plan[index].times < before.times {
    invariant keeps_promises(old plan, plan, floor)

    crowd = floor.find_crowd(plan, index) else return true
    plan[index] = give_way(plan[index], crowd.rivals[0], crowd, floor) else break
  }

  plan[index] = before
  false
}
