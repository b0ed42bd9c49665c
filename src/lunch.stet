// A stylist's lunch, which takes their hands but no seat.
import json { Json }
import ./appointment { Appointment, StylistId }
import ./clock { Minute, Span, Window, minutes_per_day }
import ./service { Length, Service, Stage }

pub data LunchRule { minutes: Length, window: Window }
  where window.latest + minutes <= minutes_per_day

// One day's lunch. The rule is a copy, since a lunch that has begun outlasts a change to it.
pub data Lunch { stylist: StylistId, rule: LunchRule, start: Minute } where rule.window.has(start)

pub LunchRule is Json
pub Lunch is Json

// From its earliest start to its latest end. It's due only in hours that cover all of that.
pub fn LunchRule.reach(self) -> Span {
  Span { start: @window.earliest, end: @window.latest + @minutes }
}

pub fn Lunch.span(self) -> Span { Span { start: @start, end: @start + @rule.minutes } }

// The search for a timing sees a lunch as one stage of work in the lounge, whose start may slide.
pub fn Lunch.as_appointment(self) -> Appointment {
  claim result.start() == @start

  service = Service("Lunch", [Stage.work("Lunch", @rule.minutes, :lounge)]) catch _ {
    panic("one stage of work is a service")
  }

  var stand_in =
    Appointment("", Frozen.of(service), @stylist, @start) else panic("a lunch ends by midnight")
  stand_in.set_start_window(@rule.window)
  stand_in
}

// Everybody still has their lunch. None that has begun has moved, and none has moved into the past.
pub spec fn keeps_lunches(was: [Lunch], changed: [Lunch], now: Minute) -> Bool {
  changed.size == was.size and every i, before in was {
    after = changed[i]
    after.stylist == before.stylist
      and after.rule == before.rule
      and if before.start < now { after.start == before.start } else { after.start >= now }
  }
}

// Just the same lunches have begun.
pub spec fn keeps_past_lunches(was: [Lunch], changed: [Lunch], now: Minute) -> Bool {
  (every lunch in was { lunch.start >= now or changed.has(lunch) })
    and every lunch in changed { lunch.start >= now or was.has(lunch) }
}
