// What a change to one stylist's lunch or hours does to a day.
import ./appointment { StylistId }
import ./day { Day }
import ./floor { Floor }
import ./lunch { Lunch }
import ./openings { Slide }
import ./planner

// Something that the owner has to be shown first.
pub type Effect = | slide(Slide)

pub data Outcome { day: Day, effects: List<Effect> }

// `floor` has the stylist's new hours, and `due` is their lunch. It fails if that can't fit.
pub fn for_stylist(day: Day, stylist: StylistId, due: Lunch?, floor: Floor) -> Outcome {
  lunches = day.lunches.filter(lunch => {
    lunch.stylist != stylist or lunch.start < floor.now or lunch.rule == due?.rule
  })

  var changed = Day.of(day.appointments, lunches) else panic("part of a day has no clash")
  added = if changed.lunch_of(stylist) is none { due } else { none }
  if added is some(lunch) { changed = planner.add_lunch(changed, lunch, floor) }
  if lunches.size < day.lunches.size { changed = planner.tightened(changed, floor) }

  // A new lunch that's as early as it can be is just what was asked for.
  slides = openings.rinse_slides(day.appointments, changed.appointments)
    + openings.lunch_slides(day, changed.lunches.filter(lunch => lunch != added))
  Outcome { day: changed, effects: slides.map(slide => Effect.slide(slide)) }
}
