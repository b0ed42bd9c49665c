// Shows whichever screen is open. Each screen's function returns the one to open next, if any.
import extra/term_ui as ui
import ./board
import ./booking { Intake, Listing }
import ./calls { CallList }
import ./changes { Move }
import ./clock { Now }
import ./consent { Proposal }
import ./desk { Desk }
import ./hours { DatedHours }
import ./menu { Draft, Menu }
import ./printing
import ./rechoose { ServiceChoice }
import ./room
import ./rota { Rota }

pub type Screen =
  | board
  | intake(Intake)
  | openings(Listing)
  | move(Move)
  | rechoose(ServiceChoice)
  | cancel(Size)
  | sheets(List<Text>)
  | room(Proposal)
  | rota(Rota)
  | hours(DatedHours)
  | calls(CallList)
  | menu(Menu)
  | draft(Draft)

pub data App { desk: Desk, screen: Screen = :board }

pub fn show(edit app: App, now: Now) {
  // A new Desk could hold any book, which would get around Desk.commit's rules.
  claim never uses Desk.new

  // Only the board and the list of openings turn the day, so a question stays on its own.
  claim old app.screen is :board | :openings(_) or app.desk.date == old app.desk.date

  edit desk = app.desk
  _ = ui.every("clock", 1s)
  desk.set_clock(now)

  // A notice stays until the next key.
  ui.intercept_keys(_ => {
    desk.notice = :quiet
    false
  })

  next = match edit app.screen {
    :board => board.show(edit desk)
    :intake(intake) => {
      board.draw(desk)
      booking.show_intake(edit desk, edit intake)
    }
    :openings(listing) => booking.show_openings(edit desk, edit listing)
    :move(move) => changes.show_move(edit desk, edit move)
    :rechoose(choice) => rechoose.show(edit desk, edit choice)
    :cancel(index) => {
      board.draw(desk)
      changes.show_cancel(edit desk, index)
    }
    :sheets(lines) => printing.show(desk, lines)
    :room(proposal) => room.show(edit desk, edit proposal)
    :rota(stylists) => rota.show(edit desk, edit stylists)
    :hours(dated) => hours.show(edit desk, edit dated)
    :calls(list) => calls.show(edit desk, edit list)
    :menu(services) => menu.show(edit desk, edit services)
    :draft(draft) => menu.show_draft(edit desk, edit draft)
  }

  if next is some(screen) { app.screen = screen }
}
