// Changes to the number of chairs and basins, and what they do to the days in the book.
part of salon

// On every day, each lunch, rinse or other work after a wait has kept its time, or slid as listed.
pub spec fn slides_only(was: Salon, changed: Salon, listed: [DatedEffect]) -> Bool {
  every date, day in was.days {
    changed.days.get(date) is some(kept) and day_slides_only(date, day, kept, listed)
  }
}

spec fn day_slides_only(date: Date, was: Day, changed: Day, listed: [DatedEffect]) -> Bool {
  every index, before in was.appointments {
    changed.appointments.get(index) is some(after) and every i in 0..before.step_count() {
      if slide_of(before, after, i) is some(slide) { listed.has((date, :slide(slide))) }
    }
  }
    and every after in changed.lunches {
      every before in was.lunches {
        if lunch_slide_of(before, after) is some(slide) { listed.has((date, :slide(slide))) }
      }
    }
}

pub fn Salon.set_room(edit self, chairs: Size, basins: Size, now: Now, agreed: [DatedEffect] = []) {
  claim slides_only(old self, self, agreed)
  claim keeps_bookings(old self, self, now, none) and adds_up(old self, self, none, none)
  claim if can_serve_all(old self, now) { can_serve_all(self, now) }
  claim if succeeds { @chairs == chairs and @basins == basins } else { identical(self, old self) }

  var days = copy @days, slides = List<DatedEffect>()
  for date, day in @days {
    invariant if can_serve_all(self, now) {
      every other, planned in days {
        all_have_hours(floor_of(self, @stylists, other, now), planned)
      }
    }

    invariant if can_serve_all(self, now) {
      every other, planned in days {
        _rest.has(other) or every booked in planned.appointments {
          has_seats(chairs, basins, now.minute_on(other), booked)
        }
      }
    }

    invariant every other, planned in days { has_lunches(@stylists, other, planned) }
    invariant every other: Date { days.has(other) == @days.has(other) }
    invariant every other, was in @days {
      days[other].appointments.size == was.appointments.size
        and day_slides_only(other, was, days[other], slides)
    }

    if date < now.date { continue }
    refitted = planner.refit(day, Floor { ..@floor(date, now), chairs, basins }) catch reason {
      problem = no_room_text(@stylists, reason, day.appointments)
      fail Refused { message: "{date_text(date)}: {problem}" }
    }

    proof sliding_loses_no_lunch(@stylists, date, day, refitted, now.minute_on(date))

    // Without this step, the proof takes a long search.
    prove if can_serve_all(self, now) {
      all_have_hours(floor_of(self, @stylists, date, now), refitted)
    } by {
      new_seats_keep_hours(floor_of(self, @stylists, date, now), chairs, basins, day, refitted)
    }

    slides.append(dated_slides(date, day, refitted))
    days[date] = Frozen.of(refitted)
  }

  check_consent(slides, agreed)
  (@chairs, @basins, @days) = (chairs, basins, days)
}

fn dated_slides(date: Date, was: Day, changed: Day) -> List<DatedEffect> {
  require was.appointments.size == changed.appointments.size
  claim day_slides_only(date, was, changed, result)

  slides_between(was, changed).map(slide => (date, Effect.slide(slide)))
}
