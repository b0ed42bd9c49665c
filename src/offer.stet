// Shows what an appointment would do to the day, and books it if the owner agrees.
import extra/term_ui as ui
import extra/tui { Style }
import ./appointment { Appointment, StylistId }
import ./clock { Minute, date_text, time_text }
import ./day { Day }
import ./desk { Desk }
import ./lanes { Cursor }
import ./salon { Salon, Slot, adds_up, can_serve_all, is_booked, keeps_bookings, keeps_calls }
import ./service { Service }
import ./slide { Slide, slides_between }
import ./widgets

// Somebody who needs a time. For a move, `giving_up` has the day and the position of the
// appointment that they keep until they accept another. `called` is their position on To call.
pub data Caller {
  client: Text,
  service: Frozen<Service>,
  giving_up: Slot? = none,
  called: Size? = none,
}

pub fn Caller.of_booked(desk: Desk, index: Size) -> Caller {
  day = desk.day()
  booked = day.appointments[index]
  Caller { client: booked.client, service: booked.service, giving_up: (desk.date, index) }
}

// The book that the caller has to fit into.
pub fn Caller.rest_of_book(self, desk: Desk) -> Salon {
  (date, index) = @giving_up else return desk.salon
  desk.salon.lifted(date, index, desk.now)
}

// The book as it would be if the caller took this time on the open day.
pub fn Caller.booked(self, desk: Desk, request: Appointment) -> Salon {
  claim if succeeds { keeps_bookings(desk.salon, result, desk.now, @giving_up) }
  claim if succeeds and can_serve_all(desk.salon, desk.now) { can_serve_all(result, desk.now) }

  claim if succeeds { keeps_calls(desk.salon, result, @called) }

  // The caller ends up with the new time, and not with both or neither.
  claim if succeeds { is_booked(result, desk.date, request) }
  claim if succeeds { adds_up(desk.salon, result, @giving_up, desk.date) }

  // Neither the new time nor the one that's given up has begun.
  spec now = (desk.now.date, desk.now.minute)
  claim if succeeds { (desk.date, request.start()) >= now }
  claim if succeeds and @giving_up is some((date, index)) {
    (date, desk.salon.day(date).appointments[index].start()) >= now
  }

  var salon = @rest_of_book(desk)

  // allow(slow-guard): it only looks at the few stages of one request.
  salon.book(desk.date, request, desk.now)

  // Without this step, the proof takes a long search.
  prove keeps_bookings(desk.salon, salon, desk.now, @giving_up)
  if @called is some(index) { salon.drop_call(index) }
  salon
}

// Everybody else's appointments on the open day, as they stand.
pub fn Caller.others(self, desk: Desk) -> Frozen<Day> {
  match @giving_up {
    some((date, index)) if date == desk.date => Frozen.of(desk.day().without(index))
    else => desk.day()
  }
}

// The start has to be one at which this service is known to end by midnight.
pub fn Caller.request(self, stylist: StylistId, start: Minute) -> Appointment {
  claim result.client == @client and result.service == @service
  claim result.stylist == stylist and result.own_stylist() == stylist and result.start() == start

  Appointment(@client, @service, stylist, start) else panic("an offered start fits in the day")
}

// Draws the day as it would be with the request, then the choices, and then a verdict.
pub fn preview(desk: Desk, caller: Caller, request: Appointment?, choices: fn()) {
  var day = desk.day(), cursor = desk.cursor, verdict = (Text(), widgets.good)
  if request is some(wanted) {
    {
      salon = caller.booked(desk, wanted)
      (day, cursor) = (salon.day(desk.date), Cursor.on(wanted))
      verdict.0 = summary(desk, caller, salon)
    } catch refused {
      verdict = (refused.message, widgets.bad)
    }
  }

  draw(desk, day, cursor, verdict, choices)
}

pub fn draw(desk: Desk, day: Day, cursor: Cursor, verdict: (Text, Style), choices: fn()) {
  widgets.chart(desk, day, cursor)
  ui.panel("", height: :fit, padding: (1, 0), choices)
  if desk.notice is :problem(message) and message != verdict.0 { widgets.notice_line(desk) }
  widgets.paragraph(verdict.0, verdict.1)
}

// Returns whether it was booked. Either way, it leaves a notice.
pub fn accept(edit desk: Desk, caller: Caller, request: Appointment) -> Bool {
  claim if result { is_booked(desk.salon, desk.date, request) }
  claim if not result { identical(desk.salon, old desk.salon) }

  salon = caller.booked(desk, request) catch refused {
    desk.notice = :problem(refused.message)
    return false
  }

  verb = if caller.giving_up is none { "Booked" } else { "Rebooked" }
  message = "{verb} {summary(desk, caller, salon)}"
  if not desk.commit(salon, message, caller.giving_up, caller.called) { return false }
  desk.cursor = Cursor.on(request)
  true
}

// `changed` is the book with the caller in it.
fn summary(desk: Desk, caller: Caller, changed: Salon) -> Text {
  (before, plan) = (caller.others(desk), changed.day(desk.date))
  added = plan.appointments[before.appointments.size]
  stylist = desk.salon.stylists[added.stylist]
  "{added.client} with {stylist.name}, {added.span().text()}.{slides_text(desk.salon, before, plan)}"
    + slides_left_behind(desk, caller, changed)
}

// A move to another day can bring rinses forward on the day that it leaves.
fn slides_left_behind(desk: Desk, caller: Caller, changed: Salon) -> Text {
  (date, index) = caller.giving_up else return ""
  if date == desk.date { return "" }
  slides = slides_text(changed, desk.salon.day(date).without(index), changed.day(date))
  if slides.is_empty() { "" } else { " On {date_text(date)},{slides}" }
}

pub fn slides_text(salon: Salon, before: Day, after: Day) -> Text {
  slides_between(before, after).map(slide => slide_text(salon, slide)).join("")
}

pub fn slide_text(salon: Salon, slide: Slide) -> Text {
  " {slide.owner(salon.stylists)}: {slide.stage} at {time_text(slide.to)}, not {time_text(slide.from)}."
}
