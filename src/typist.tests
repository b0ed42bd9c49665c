// Types into the screens, with no terminal.
import time { Date }
import extra/term_ui as ui
import ./appointment { Appointment, StylistId }
import ./clock { Now }
import ./desk { Desk }
import ./salon { Salon }
import ./samples { morning_salon, on_friday, times_of }
import ./storage
import ./view { App }

pub const clear = "\x15"
pub const escape = "\x1b"
pub const back_tab = "\x1b[Z"
pub const up = "\x1b[A"
pub const down = "\x1b[B"
pub const right = "\x1b[C"
pub const left = "\x1b[D"
pub const next_day = "]"
pub const next_week = "}"

pub data Typist { app: App, now: Now, session: ui.Session, screen: Text = "" }

// Opens the morning salon at 8:00 on Friday.
pub fn Typist.new(requests: [Appointment]) -> Typist {
  Typist.open(morning_salon(requests), on_friday("8:00"))
}

pub fn Typist.open(salon: Salon, now: Now) -> Typist {
  app = App { desk: Desk(".", salon, now) }
  var typist = Typist { app, now, session: ui.Session.new((80, 24)) }
  typist.press("")
  typist
}

// Starts again from the book that was saved.
pub fn Typist.restart(edit self) {
  self = Typist.open(storage.load(".", @now) else panic("nothing was saved"), @now)
}

// The book is still this one, and nothing has been saved.
pub fn Typist.is_unchanged(self, salon: Salon) -> Bool {
  @app.desk.salon == salon and storage.load(".", @now) is none
}

pub fn Typist.press(edit self, keys: Str) {
  @session.send_keys(keys, uses_alt: false)
  frame =
    @session.render((edit provider) => with ui.View = edit provider { view.show(edit @app, @now) })
  @screen = frame.text()
}

// Types the keys, and expects the screen to show the text.
pub fn Typist.sees(edit self, keys: Str, text: Str) {
  @press(keys)
  expect @screen.contains(text)
}

// Turns the board, a day at a time.
pub fn Typist.turn_to(edit self, date: Date) {
  days = date.day_number() - @app.desk.date.day_number()
  @press(if days < 0 { "[".repeat(-days) } else { next_day.repeat(days) })
}

// Each of the rest gives the keys that fill in a form from the board, and submit it.

// An entry in `h` for one of up to three stylists. A field that isn't given is left alone.
pub fn hours_keys(
  stylist: StylistId,
  hours: Str? = none,
  waiver: Str? = none,
  last: Date? = none,
) -> Text {
  fields = [
    replacing(hours),
    replacing(waiver),
    if last is some(date) { replacing("{date}") } else { "" },
  ]
  "h{up.repeat(2)}{down.repeat(stylist)}{fields.join("\t")}\r"
}

fn replacing(text: Str?) -> Text {
  if text is some(typed) { clear + typed } else { "" }
}

// Puts a stylist off for the open day, and agrees to the cover that's listed.
pub fn cover_keys(stylist: StylistId) -> Text { hours_keys(stylist, "off") + "y" }

pub const every_day = ["Monday", "Tuesday", "Wednesday", "Thursday", "Friday", "Saturday", "Sunday"]

// A stylist's hours on some days of each week, which are blank for days off. It stays in `w`.
pub fn weekly_keys(stylist: StylistId, weekdays: [Str], hours: Str) -> Text {
  fields = every_day.map(weekday => replacing(if weekdays.has(weekday) { hours } else { none }))
  "w{down.repeat(stylist)}\r\t{fields.join("\t")}\r"
}

// The first stylist's lunch. It stays in `w`.
pub fn lunch_keys(minutes: Str, earliest: Str, latest: Str) -> Text {
  "w\r{"\t".repeat(8)}{clear}{minutes}\t{clear}{earliest}\t{clear}{latest}\r"
}

pub fn Typist.saved_times(self, date: Date) -> List<Text> {
  salon = storage.load(".", @now) else panic("nothing was saved")
  salon.day(date).appointments.map(times_of)
}
