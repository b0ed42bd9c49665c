// Gives each client a numbered chair or basin.
//
// Clients are seated in the order in which they sit down. In that order any free seat will do, so
// this always works if the timing has left enough seats for every minute.
import ./appointment { Appointment, Seat }
import ./clock { Minute, Span }
import ./floor { Floor, seat_exists }
import ./service { Place }
import ./timing { keeps_promises }

// Steps in a row that are in the same place. The client doesn't get up between them.
type Sitting { appointment: Size, steps: (Size, Size), place: Place, span: Span, seat: Seat? }

// Whoever has a seat keeps it if they can, and always once they've sat down.
pub fn seat_everyone(edit plan: List<Appointment>, floor: Floor) {
  claim keeps_promises(old plan, plan, floor)

  var sittings = sittings_in(plan), taken_until = Map<(Place, Seat), Minute>()
  for position in 0..sittings.size {
    invariant is_reseated(old plan, plan, floor)

    sitting = sittings[position]
    count = floor.seat_count(sitting.place) else continue
    seat = match sitting.seat {
      some(held) if sitting.span.start < floor.now => held
      some(held) if held <= count and is_free(taken_until, sitting, held) => held
      else => choose_seat(sittings, position, count, taken_until)
    }

    sittings[position].seat = seat
    taken_until[(sitting.place, seat)] = sitting.span.end
    if sitting.span.start < floor.now { continue }
    for step in sitting.steps.0..sitting.steps.1 { plan[sitting.appointment].set_seat(step, seat) }
  }
}

// Only the seats of steps that haven't begun have changed, and to ones that exist.
spec fn is_reseated(was: [Appointment], plan: [Appointment], floor: Floor) -> Bool {
  plan.size == was.size and every index, before in was {
    after = plan[index]
    after.client == before.client
      and after.service == before.service
      and after.stylist == before.stylist
      and after.times == before.times
      and every i, stage in before.service.stages {
        after.seats[i] == before.seats[i]
          or (before.times[i] >= floor.now
            and seat_exists(floor.chairs, floor.basins, stage.place, after.seats[i]))
      }
  }
}

spec fn is_part_of(plan: [Appointment], sitting: Sitting) -> Bool {
  plan.get(sitting.appointment) is some(booked)
    and sitting.steps.1 <= booked.service.stages.size
    and every i in sitting.steps.0..sitting.steps.1 {
      booked.service.stages[i].place == sitting.place and booked.times[i] >= sitting.span.start
    }
}

fn sittings_in(plan: [Appointment]) -> List<Sitting> {
  claim every sitting in result { is_part_of(plan, sitting) }

  var sittings = List<Sitting>()
  for index, appointment in plan {
    var first: Size = 0
    for next in 1..=appointment.step_count() {
      invariant first < next

      // The steps since `first` are one sitting, which is why each sitting is part of the plan.
      invariant every i in first..next {
        appointment.service.stages[i].place == appointment.service.stages[first].place
          and appointment.times[i] >= appointment.times[first]
      }

      step = appointment.step(first)
      if next < appointment.step_count() and appointment.step(next).place == step.place { continue }
      span = Span { start: step.span.start, end: appointment.times[next] }
      sittings.push(Sitting {
        appointment: index,
        steps: (first, next),
        place: step.place,
        span,
        seat: step.seat,
      })

      first = next
    }
  }

  sittings.sort_by_int(sitting => sitting.span.start)
  sittings
}

fn is_free(taken_until: Map<(Place, Seat), Minute>, sitting: Sitting, seat: Seat) -> Bool {
  until = taken_until.get((sitting.place, seat)) else return true
  until <= sitting.span.start
}

// Prefers a seat that nobody else is due in, and then the one that this client had before.
fn choose_seat(
  sittings: [Sitting],
  position: Size,
  count: Size,
  taken_until: Map<(Place, Seat), Minute>,
) -> Seat {
  claim result <= count

  sitting = sittings[position]
  alike = sittings.filter(other => other.place == sitting.place)
  wanted = alike.filter(other => other.span.overlaps(sitting.span)).filter_map(other => other.seat)
  own = alike
    .filter(other => other.appointment == sitting.appointment)
    .filter_map(other => other.seat)

  // However many seats there are, one of the first few is wanted by nobody.
  var choices: List<Seat> = own.filter(seat => seat <= count)
  for seat in 1..=min(count, wanted.size + 1) { choices.push(seat) }
  choices.retain(seat => is_free(taken_until, sitting, seat))
  choices.min_by(seat => wanted.has(seat)) else panic("the timing leaves a seat for everybody")
}
