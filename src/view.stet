// Shows whichever screen is open.
import extra/term_ui as ui
import ./board
import ./clock { Now }
import ./desk { Desk }

pub data App { desk: Desk }

pub fn show(edit app: App, now: Now) {
  _ = ui.every("clock", 1s)
  app.desk.now = now
  board.show(edit app.desk)
}
