// Makes room for an appointment, or for the loss of a seat, by sliding rinses within their windows.
// Lunches are among the appointments here, and slide in the same way.
//
// The search only ever pushes steps later. To break up a crowd, one of its steps has to begin after
// another has ended, so it tries pushing each one to the earliest such time. That finds an answer
// whenever there's one in which nothing moves earlier. If there isn't, the appointments that were
// to blame go back to their shortest waits, and the search starts again. So it misses nothing, and
// leaves alone the clients who aren't in the way.
import ./appointment { Appointment, Step, keeps_promise }
import ./clock { Minute }
import ./floor { Crowd, Floor, Rival, seat_exists, within_hours }

// The search can take exponential time, and the screen is frozen while it runs.
pub const usual_max_pushes = 2_000

pub type NoRoom = in_the_past | off_shift | crowded(Crowd) | gave_up | seat_in_use(Step)

// Every client is still there, and has been treated fairly.
pub spec fn keeps_promises(was: [Appointment], changed: [Appointment], floor: Floor) -> Bool {
  changed.size == was.size and every i, before in was { is_fair(before, changed[i], floor) }
}

// The client starts on time, hasn't been pushed past the end of a shift, and hasn't been moved to a
// seat that the salon doesn't have. A lunch is kept in the shift by its window.
pub spec fn is_fair(was: Appointment, changed: Appointment, floor: Floor) -> Bool {
  keeps_promise(was, changed, floor.now)
    and (changed.end() <= was.end() or was.start_window is not none or within_hours(floor, changed))
    and every i, stage in was.service.stages {
      seat = changed.seats[i]
      seat == was.seats[i] or seat_exists(floor.chairs, floor.basins, stage.place, seat)
    }
}

// Returns the appointments, timed so that the one at `newcomer` is in nobody's way.
pub fn make_room(
  appointments: [Appointment],
  newcomer: Size,
  floor: Floor,
  max_pushes: Size = usual_max_pushes,
) -> List<Appointment> {
  require newcomer < appointments.size
  claim if succeeds { keeps_promises(appointments, result, floor) }

  search = Search { changed: [newcomer], pushes_left: max_pushes }
  retime(appointments, floor, search) catch DeadEnd(dead_end) {
    fail NoRoom.crowded(dead_end.crowd)
  }
}

// Returns the appointments, timed for a floor that may have fewer seats than they were booked with.
// If they fit as they stand, nothing moves.
pub fn squeeze(appointments: [Appointment], floor: Floor) -> List<Appointment> {
  claim if succeeds { keeps_promises(appointments, result, floor) }

  var crowded: List<Size> = List.filled_by(appointments.size, index => index)
  crowded.retain(index => floor.find_crowd(appointments, index) is not none)
  search = Search { changed: crowded, pushes_left: usual_max_pushes }
  retime(appointments, floor, search) catch DeadEnd(dead_end) {
    // The dead end's own crowd may be at times that were only tried, so report one that's booked.
    crowds = dead_end.to_blame.keys().filter_map(index => floor.find_crowd(appointments, index))
    fail NoRoom.crowded(crowds.first() else panic("those who can't all fit are in a crowd"))
  }
}

fn retime(appointments: [Appointment], floor: Floor, take search: Search) -> List<Appointment> {
  claim if succeeds { keeps_promises(appointments, result, floor) }

  var plan = copy appointments
  loop {
    invariant keeps_promises(appointments, plan, floor)

    dead_end = search.untangle(edit plan, floor) else break
    stretched = dead_end.to_blame.keys().filter(i => plan[i].hurried(floor.now) != plan[i])
    if stretched.is_empty() { fail dead_end }
    for i in stretched {
      invariant keeps_promises(appointments, plan, floor)

      plan[i] = plan[i].hurried(floor.now)
      search.changed.push_unique(i)
    }
  }

  tighten(edit plan, search.changed, floor)
  plan
}

// However far they're pushed, the appointments in `to_blame` can't all fit. `crowd` is one reason.
type DeadEnd { crowd: Crowd, to_blame: Set<Size> }

// Beginning this step at `minute` led to a dead end, so it would again after any further pushes.
type FailedPush { appointment: Size, step: Size, minute: Minute, to_blame: Set<Size> }

type Search {
  // The appointments that are new, have lost room or have moved. Every crowd includes one of them.
  changed: List<Size>,
  failed: List<FailedPush> = [],
  pushes_left: Size,
}

// Pushes steps later until there's no crowd. A dead end changes nothing.
fn Search.untangle(edit self, edit plan: List<Appointment>, floor: Floor) -> DeadEnd? {
  claim keeps_promises(old plan, plan, floor)

  choice = try @narrowest_choice(plan, floor)
  var dead_end = copy choice.dead_end
  (changed_count, failed_count) = (@changed.size, @failed.size)
  for rival in choice.can_give_way {
    invariant keeps_promises(old plan, plan, floor)

    index = rival.appointment
    pushed = give_way(plan[index], rival, dead_end.crowd, floor) else panic("it could before")
    minute = pushed.times[rival.step]
    @pushes_left = Size.of(@pushes_left - 1) else fail NoRoom.gave_up
    before = replace(edit plan[index], pushed)
    @changed.push_unique(index)
    deeper = try @untangle(edit plan, floor)
    plan[index] = before
    @changed.truncate(changed_count)

    // If this push played no part in the dead end, then no other push here would avoid it.
    if not deeper.to_blame.has(index) {
      dead_end = deeper
      break
    }

    dead_end.to_blame.add_all(deeper.to_blame)
    @failed.push(FailedPush {
      appointment: index,
      step: rival.step,
      minute,
      to_blame: deeper.to_blame,
    })
  }

  @failed.truncate(failed_count)
  dead_end
}

// The ways to break up one crowd, and what it comes to if none of them works.
type Choice { can_give_way: List<Rival>, dead_end: DeadEnd }

// Starting where there are the fewest ways out finds a dead end much sooner.
fn Search.narrowest_choice(self, plan: [Appointment], floor: Floor) -> Choice? {
  crowds = @changed.filter_map(index => floor.find_crowd(plan, index))
  crowds.map(crowd => @choice_in(crowd, plan, floor)).min_by(choice => choice.can_give_way.size)
}

fn Search.choice_in(self, crowd: Crowd, plan: [Appointment], floor: Floor) -> Choice {
  var can_give_way = List<Rival>(), to_blame = Set.of(crowd.rivals.map(rival => rival.appointment))
  for rival in crowd.rivals {
    pushed = give_way(plan[rival.appointment], rival, crowd, floor) else continue
    known = @failed.first_where(push => {
      push.appointment == rival.appointment and pushed.times[push.step] >= push.minute
    })

    if known is some(push) { to_blame.add_all(push.to_blame) } else { can_give_way.push(rival) }
  }

  Choice { can_give_way, dead_end: DeadEnd { crowd, to_blame } }
}

// Delays one rival until the first of the others is done.
fn give_way(appointment: Appointment, rival: Rival, crowd: Crowd, floor: Floor) -> Appointment? {
  until = try crowd.rivals.filter(other => other != rival).map(other => other.span.end).min()
  pushed = try appointment.delayed(rival.step, until, floor.now)
  if floor.is_on_shift(pushed) { pushed } else { none }
}

// Shortens these appointments' waits wherever that moves nobody else, so that no color stays on for
// longer than it has to.
pub fn tighten(edit plan: List<Appointment>, indexes: [Size], floor: Floor) {
  claim keeps_promises(old plan, plan, floor)

  var is_improving = true
  while is_improving {
    invariant keeps_promises(old plan, plan, floor)

    is_improving = false
    for index in indexes {
      invariant keeps_promises(old plan, plan, floor)

      if tighten_one(edit plan, index, floor) { is_improving = true }
    }
  }
}

// Returns whether any of the appointment's steps moved earlier.
fn tighten_one(edit plan: List<Appointment>, index: Size, floor: Floor) -> Bool {
  claim keeps_promises(old plan, plan, floor)

  before = copy plan[index]
  plan[index] = before.hurried(floor.now)
  while plan[index].times < before.times {
    crowd = floor.find_crowd(plan, index) else return true
    plan[index] = give_way(plan[index], crowd.rivals[0], crowd, floor) else break
  }

  plan[index] = before
  false
}
