// Types into the screens, with no terminal.
import time { Date }
import extra/term_ui as ui
import ./appointment { Appointment }
import ./clock { Now }
import ./desk { Desk }
import ./salon { Salon }
import ./samples { morning_salon, on_friday, times_of }
import ./storage
import ./view { App }

pub const clear = "\x15"
pub const escape = "\x1b"
pub const back_tab = "\x1b[Z"
pub const up = "\x1b[A"
pub const down = "\x1b[B"
pub const right = "\x1b[C"
pub const left = "\x1b[D"

pub data Typist { app: App, now: Now, session: ui.Session, screen: Text = "" }

// Opens the sample salon at 8:00 on Friday.
pub fn Typist.new(requests: [Appointment]) -> Typist {
  Typist.open(morning_salon(requests), on_friday("8:00"))
}

pub fn Typist.open(salon: Salon, now: Now) -> Typist {
  app = App { desk: Desk(".", salon, now) }
  var typist = Typist { app, now, session: ui.Session.new((80, 24)) }
  typist.press("")
  typist
}

// Starts again from the book that was saved.
pub fn Typist.restart(edit self) {
  self = Typist.open(storage.load(".", @now) else panic("nothing was saved"), @now)
}

// The book is still this one, and nothing has been saved.
pub fn Typist.is_unchanged(self, salon: Salon) -> Bool {
  @app.desk.salon == salon and storage.load(".", @now) is none
}

pub fn Typist.press(edit self, keys: Str) {
  @session.send_keys(keys, uses_alt: false)
  frame =
    @session.render((edit provider) => with ui.View = edit provider { view.show(edit @app, @now) })
  @screen = frame.text()
}

// Types the keys, and expects the screen to show the text.
pub fn Typist.sees(edit self, keys: Str, text: Str) {
  @press(keys)
  expect @screen.contains(text)
}

// The keys that change the first stylist's lunch, from the board.
pub fn lunch_keys(minutes: Str, earliest: Str, latest: Str) -> Text {
  "w\r{"\t".repeat(8)}{clear}{minutes}\t{clear}{earliest}\t{clear}{latest}\r"
}

pub fn Typist.saved_times(self, date: Date) -> List<Text> {
  salon = storage.load(".", @now) else panic("nothing was saved")
  salon.day(date).appointments.map(times_of)
}
