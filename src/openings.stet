// Finds the times that can be offered to a caller.
import ./appointment { Appointment, StylistId }
import ./clock { Minute }
import ./day { Day }
import ./floor { Floor }
import ./planner
import ./service { Service }

const minutes_between_starts = 5

// How an appointment sits among its stylist's others, which are named by their clients.
pub type Fit =
  // It starts during that client's wait.
  | inside(Text)
  // That client starts during its wait.
  | around(Text)
  | alone

// A run of start times with one stylist that all fit in the same way.
pub data Opening { stylist: StylistId, starts: List<Minute>, fit: Fit, slides_others: Bool }
  where starts.size > 0

// `undecided` counts the starts that were left out because the search gave up on them.
pub data Openings { found: List<Opening> = [], undecided: Size = 0 }

// The openings that fill a wait come first, and each group is in order of time.
pub fn find(day: Day, service: Frozen<Service>, floor: Floor) -> Openings {
  var openings = Openings {}
  for stylist in 0..floor.shifts.size { openings.add_lane(day, service, stylist, floor) }
  openings.found.sort_by(opening => (opening.fit is :alone, opening.starts[0]))
  openings
}

fn Openings.add_lane(
  edit self,
  day: Day,
  service: Frozen<Service>,
  stylist: StylistId,
  floor: Floor,
) {
  var run: (Fit, Bool)? = none
  for start in starts_to_try(day, stylist, floor) {
    previous = run.take()
    request = Appointment("", service, stylist, start) else break
    plan = planner.add(day, request, floor) catch refusal {
      if refusal is :gave_up { @undecided += 1 }
      continue
    }

    fit = fit_of(
      plan.appointments[day.appointments.size],
      plan.appointments[..day.appointments.size],
    )
    slides_others = not slides(day, plan).is_empty()
    run = (fit, slides_others)
    if run == previous {
      @found[@found.size - 1].starts.push(start)
    } else {
      @found.push(Opening { stylist, starts: [start], fit, slides_others })
    }
  }
}

// The round times, this very minute for a walk-in, and each minute when the stylist comes free.
fn starts_to_try(day: Day, stylist: StylistId, floor: Floor) -> List<Minute> {
  shift = floor.shifts[stylist] else return []
  lane = day.appointments.filter(appointment => appointment.stylist == stylist)
  step_ends = Set.of(lane.flat_map(appointment => copy appointment.times[1..]))
  first = max(shift.start, floor.now)
  var starts = List<Minute>()
  for minute in first..shift.end {
    if minute == first or minute % minutes_between_starts == 0 or step_ends.has(minute) {
      starts.push(minute)
    }
  }

  starts
}

fn fit_of(newcomer: Appointment, others: [Appointment]) -> Fit {
  neighbor = others
      .filter(other => other.stylist == newcomer.stylist and other.span().overlaps(newcomer.span()))
      .min_by(other => other.start())
    else return :alone
  if neighbor.start() < newcomer.start() {
    :inside(neighbor.client)
  } else {
    :around(neighbor.client)
  }
}

// A rinse, or other work after a wait, that has moved within its window.
pub data Slide { client: Text, stage: Text, from: Minute, to: Minute }

// `after` has the appointments of `before` in the same order, and perhaps another.
pub fn slides(before: Day, after: Day) -> List<Slide> {
  var found = List<Slide>()
  for index, was in before.appointments {
    stages = was.service.stages
    for i in 1..stages.size {
      (from, to) = (was.times[i], after.appointments[index].times[i])
      if stages[i - 1].is_wait and from != to {
        found.push(Slide { client: was.client, stage: stages[i].name, from, to })
      }
    }
  }

  found
}
