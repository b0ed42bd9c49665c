// A stylist, and when they work and have lunch.
import time { Date }
import ./appointment { StylistId }
import ./clock { Now, Span }
import ./lunch { Lunch, LunchRule }

pub type Hours = usual | off | other(Span)

pub fn shift_text(shift: Span?) -> Text { shift?.text() else "off" }

// What the owner has entered for one date.
pub data Entry { hours: Hours = :usual, waives_lunch: Bool = false }

pub data Stylist {
  name: Text,
  // From Monday to Sunday, with none for a day off.
  hours: [Span?; 7],
  lunch: LunchRule? = none,
  dated: Map<Date, Entry> = Map(),
  // When the book last took a change to this stylist. It makes no lunch due before then.
  changed_at: Now = Now { date: Date { year: 1970, month: 1, day: 1 }, minute: 0 },
}

pub fn Stylist.entry_on(self, date: Date) -> Entry { @dated.get(date) else Entry {} }

pub fn Stylist.shift_on(self, date: Date) -> Span? {
  match @entry_on(date).hours {
    :usual => @hours[date.weekday() - 1]
    :off => none
    :other(shift) => shift
  }
}

// They have a lunch, but it isn't due in these hours.
pub fn Stylist.misses_lunch_in(self, shift: Span) -> Bool {
  @lunch is some(rule) and not shift.covers(rule.reach())
}

// The lunch that's due on this date, as early as it can be.
pub fn Stylist.lunch_on(self, id: StylistId, date: Date) -> Lunch? {
  rule = try @lunch
  shift = try @shift_on(date)
  if @entry_on(date).waives_lunch or @misses_lunch_in(shift) { return none }
  start = max(rule.window.earliest, @changed_at.minute_on(date))
  if start <= rule.window.latest { Lunch { stylist: id, rule, start } } else { none }
}
