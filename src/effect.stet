// What a change of seats, lunch or hours does that the owner has to agree to first.
import time { Date }
import ./appointment { Appointment, StylistId }
import ./clock { Minute, Span }
import ./slide { Slide }

// An appointment that has been taken out of its stylist's day.
pub data Displaced { client: Text, service: Text, stylist: StylistId, start: Minute }

pub fn Displaced.of(booked: Appointment) -> Displaced {
  Displaced {
    client: booked.client,
    service: booked.service.name,
    stylist: booked.stylist,
    start: booked.start(),
  }
}

// A stylist's old and new hours for one date, with none for a day off.
pub data NewHours { from: Span?, to: Span? }

pub type Effect = hours(NewHours) | slide(Slide) | handover(Displaced, StylistId) | call(Displaced)

pub type DatedEffect = (Date, Effect)

// A change wasn't made, because the owner has yet to agree to these, in order of time.
pub data NeedsConsent { effects: List<DatedEffect> }

// Fails with the whole list, unless the owner has agreed to all of it.
pub fn check_consent(effects: [DatedEffect], agreed: [DatedEffect]) {
  claim succeeds == every effect in effects { agreed.has(effect) }

  if Set.of(agreed).has_all(Set.of(effects)) { return }
  fail NeedsConsent { effects: effects.sorted_by(((date, effect)) => (date, effect.order())) }
}

// Its place in a day's list. New hours are the reason for the rest, so they come before any minute.
fn Effect.order(self) -> Int {
  match self {
    :hours(_) => -1
    :slide(slide) => slide.from
    :handover(displaced, _) | :call(displaced) => displaced.start
  }
}
