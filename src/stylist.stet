// A stylist, and when they work.
import time { Date }
import ./clock { Span }

// `hours` runs from Monday to Sunday, with none for a day off.
pub data Stylist { name: Text, hours: [Span?; 7] }

pub fn Stylist.shift_on(self, date: Date) -> Span? { @hours[date.weekday() - 1] }
