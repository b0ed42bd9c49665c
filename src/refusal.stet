// Why a change wasn't made, in words for the owner.
import time { Date }
import ./appointment { Appointment, Misfit }
import ./clock { date_text, time_text }
import ./stylist { Stylist }
import ./timing { NoRoom }

pub data Refused { message: Text }

pub fn booking_text(date: Date, booked: Appointment) -> Text {
  "{booked.client} is booked for {booked.span().text()} on {date_text(date)}"
}

// If there's a new appointment, it's the last in `plan`. A crowd's positions after that are
// lunches.
pub fn no_room_text(stylists: [Stylist], reason: NoRoom, plan: [Appointment]) -> Text {
  match reason {
    :in_the_past => "That time has passed."
    :off_shift => "That's outside {stylists[plan[plan.size - 1].stylist].name}'s hours."
    :gave_up => "Too many rinses would have to move to tell whether that fits."
    :seat_in_use(step) => "Somebody is in {step.seat_text()} now."
    :crowded(crowd) => match crowd.need {
      :hands => {
        clients = crowd.rivals.filter(rival => rival.appointment < plan.size)
        busy = stylists[plan[clients[0].appointment].stylist]
        what = if clients.size < crowd.rivals.size {
          "lunch is in the way"
        } else {
          "hands are busy"
        }

        "{busy.name}'s {what} at {time_text(crowd.minute)}."
      }
      :seat(place) => "No {place.name} is free at {time_text(crowd.minute)}."
    }
  }
}

pub fn misfit_text(stylists: [Stylist], misfit: Misfit, booked: Appointment) -> Text {
  match misfit {
    :is_over => "{booked.client}'s appointment is over."
    :rewrites_past => "That would change what has already happened."
    :misses_rinse(work) | :misses_window(work) => {
      "That would miss the {booked.service.stages[work].name}, due {booked.due_text(work)}."
    }
    :passes_midnight => no_room_text(stylists, :off_shift, [booked])
  }
}
