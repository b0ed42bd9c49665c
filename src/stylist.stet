// A stylist, and when they work and have lunch.
import time { Date }
import ./appointment { StylistId }
import ./clock { Now, Span }
import ./lunch { Lunch, LunchRule }

pub data Stylist {
  name: Text,
  // From Monday to Sunday, with none for a day off.
  hours: [Span?; 7],
  lunch: LunchRule? = none,
  // When the book last took a change to this stylist. It makes no lunch due before then.
  changed_at: Now = Now { date: Date { year: 1970, month: 1, day: 1 }, minute: 0 },
}

pub fn Stylist.shift_on(self, date: Date) -> Span? { @hours[date.weekday() - 1] }

// The lunch that's due on this date, as early as it can be.
pub fn Stylist.lunch_on(self, id: StylistId, date: Date) -> Lunch? {
  rule = try @lunch
  shift = try @shift_on(date)
  is_covered =
    shift.start <= rule.window.earliest and rule.window.latest + rule.minutes <= shift.end
  start = max(rule.window.earliest, @changed_at.minute_on(date))
  if is_covered and start <= rule.window.latest { Lunch { stylist: id, rule, start } } else { none }
}
