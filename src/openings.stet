// Finds the times that can be offered to a caller.
import ./appointment { Appointment, StylistId }
import ./clock { Minute, minutes_per_day }
import ./day { Day }
import ./floor { Floor }
import ./planner
import ./service { Service }
import ./slide { work_slides }

const minutes_between_starts = 5

// How an appointment sits among its stylist's others, which are named by their clients.
pub type Fit =
  // It starts during that client's wait.
  | inside(Text)
  // That client starts during its wait.
  | around(Text)
  | alone

// A run of start times with one stylist that all fit in the same way.
pub data Opening {
  stylist: StylistId,
  starts: List<Minute>,
  fit: Fit,
  // The list calls any work after a wait a rinse.
  slides_rinse: Bool,
  slides_lunch: Bool,
} where starts.size > 0

// `undecided` counts the starts that were left out because the search gave up on them.
pub data Openings { found: List<Opening> = [], undecided: Size = 0 }

// The openings that fill a wait come first, and each group is in order of time. In a move, rinses
// in `day` have already come forward, so slides are measured from the same clients `as_booked`.
pub fn find(day: Day, service: Frozen<Service>, floor: Floor, as_booked: Day? = none) -> Openings {
  var openings = Openings {}
  for stylist in 0..floor.shifts.size {
    openings.add_lane(day, as_booked else day, service, stylist, floor)
  }

  openings.found.sort_by(opening => (opening.fit is :alone, opening.starts[0]))
  openings
}

fn Openings.add_lane(
  edit self,
  day: Day,
  as_booked: Day,
  service: Frozen<Service>,
  stylist: StylistId,
  floor: Floor,
) {
  shift = floor.shifts[stylist] else return
  first = max(shift.start, floor.now)
  var lane = List<Opening>(), run: (Fit, Bool, Bool)? = none
  for start in first..shift.end {
    previous = run.take()
    request = Appointment("", service, stylist, start) else break
    plan = planner.add(day, request, floor) catch refusal {
      if refusal is :gave_up { @undecided += 1 }
      continue
    }

    fit = fit_of(
      plan.appointments[day.appointments.size],
      plan.appointments[..day.appointments.size],
    )
    slides_rinse = not work_slides(as_booked.appointments, plan.appointments).is_empty()
    slides_lunch = plan.lunches != as_booked.lunches
    run = (fit, slides_rinse, slides_lunch)
    if run == previous {
      lane[lane.size - 1].starts.push(start)
    } else {
      lane.push(Opening { stylist, starts: [start], fit, slides_rinse, slides_lunch })
    }
  }

  handy = handy_starts(day, stylist, first)
  for opening in lane { @found.push(opening.thinned(handy)) }
}

// The round times, the first minute that's open, and each minute when the stylist comes free.
fn handy_starts(day: Day, stylist: StylistId, first: Minute) -> Set<Minute> {
  lane = day.appointments.filter(appointment => appointment.stylist == stylist)
  var starts = Set.of(lane.flat_map(appointment => copy appointment.times[1..]))
  starts.add(first)
  if day.lunch_of(stylist) is some(lunch) { starts.add(lunch.span().end) }
  for minute in 0..minutes_per_day by minutes_between_starts { starts.add(minute) }
  starts
}

// Keeps just the handy starts, or the first if the opening is too narrow to have one.
fn Opening.thinned(self, handy: Set<Minute>) -> Opening {
  starts = @starts.filter(start => handy.has(start))
  Opening { ..self, starts: if starts.is_empty() { [@starts[0]] } else { starts } }
}

fn fit_of(newcomer: Appointment, others: [Appointment]) -> Fit {
  neighbor = others
      .filter(other => other.stylist == newcomer.stylist and other.span().overlaps(newcomer.span()))
      .min_by(other => other.start())
    else return :alone
  if neighbor.start() < newcomer.start() {
    :inside(neighbor.client)
  } else {
    :around(neighbor.client)
  }
}
