// Shows what an appointment would do to the day, and books it if the owner agrees.
import extra/term_ui as ui
import ./appointment { Appointment, StylistId }
import ./clock { Minute, time_text }
import ./day { Day }
import ./desk { Desk }
import ./lanes { Cursor }
import ./openings
import ./service { Service }
import ./widgets

// Somebody who needs a time.
pub data Caller { client: Text, service: Frozen<Service> }

// The start has to be one at which this service is known to end by midnight.
pub fn Caller.request(self, stylist: StylistId, start: Minute) -> Appointment {
  Appointment(@client, @service, stylist, start) else panic("an offered start fits in the day")
}

// Draws the day as it would be with the request, then the choices, and then a verdict.
pub fn preview(desk: Desk, request: Appointment?, choices: fn()) {
  var day = desk.day(), cursor = desk.cursor, verdict = (Text(), widgets.good)
  if request is some(wanted) {
    {
      plan = desk.salon.offer(desk.date, wanted, desk.now)
      verdict.0 = summary(desk, day, plan)
      (day, cursor) = (Frozen.of(plan), Cursor.on(wanted))
    } catch refused {
      verdict = (refused.message, widgets.bad)
    }
  }

  widgets.chart(desk, day, cursor)
  ui.panel("", height: :fit, padding: (1, 0), choices)
  if desk.notice is :problem(_) { widgets.notice_line(desk) }
  ui.text(" {verdict.0}", style: verdict.1)
}

// Returns whether it was booked. Either way, it leaves a notice.
pub fn accept(edit desk: Desk, request: Appointment) -> Bool {
  var salon = copy desk.salon
  before = salon.day(desk.date)
  salon.book(desk.date, request, desk.now) catch refused {
    desk.notice = :problem(refused.message)
    return false
  }

  message = "Booked {summary(desk, before, salon.day(desk.date))}"
  if not desk.commit(salon, message) { return false }
  desk.cursor = Cursor.on(request)
  true
}

fn summary(desk: Desk, before: Day, plan: Day) -> Text {
  added = plan.appointments[before.appointments.size]
  stylist = desk.salon.stylists[added.stylist]
  "{added.client} with {stylist.name}, {added.span().text()}.{slides_text(before, plan)}"
}

pub fn slides_text(before: Day, after: Day) -> Text {
  openings.slides(before, after)
    .map(slide => {
      " {slide.client}: {slide.stage} at {time_text(slide.to)}, not {time_text(slide.from)}."
    })
    .join("")
}
