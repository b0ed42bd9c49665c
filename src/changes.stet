// The screens on which the owner moves an appointment to another stylist, or cancels it.
import extra/term_ui as ui
import ./clock { time_text }
import ./desk { Desk }
import ./offer { Caller }
import ./view { Screen }
import ./widgets

// `index` is the appointment's position in the open day.
pub data Move { index: Size, row: Size = 0 }

// The client keeps their start time, so this only asks who else could take them then.
pub fn show_move(edit desk: Desk, edit move: Move) -> Screen? {
  day = desk.day()
  booked = day.appointments[move.index]
  caller = Caller.of_booked(desk, move.index)
  others = desk.salon.lanes(desk.date).filter(stylist => stylist != booked.stylist)
  requests = others.map(stylist => caller.request(stylist, booked.start()))

  widgets.title_bar(desk, "Who takes {booked.client} at {time_text(booked.start())}?")
  offer.preview(desk, caller, requests.get(move.row), () => {
    if requests.is_empty() { return ui.label("Nobody else works on this day.") }
    move.row = ui.list("stylists", requests.size, move.row, height: :at_most(6), i => {
      ui.row(gap: 2, () => {
        ui.label(desk.salon.stylists[requests[i].stylist].name, width: :fixed(12))
        _ = caller.booked(desk, requests[i]) catch refused { return ui.label(refused.message) }
        ui.label("has room", style: widgets.good)
      })
    })
  })

  widgets.key_line("↑↓ stylist, Enter move, Esc back")

  if ui.is_pressed(:escape) { return :board }
  if requests.get(move.row) is some(request) and ui.is_pressed(:enter) {
    if offer.accept(edit desk, caller, request) { return :board }
  }

  none
}

pub fn show_cancel(edit desk: Desk, index: Size) -> Screen? {
  day = desk.day()
  booked = day.appointments[index]
  question = "Cancel {booked.client}'s {booked.service.name} at {time_text(booked.start())}?"
  if try widgets.confirm(question) {
    var salon = copy desk.salon
    salon.cancel(desk.date, index, desk.now)
    slides = offer.slides_text(salon, day.without(index), salon.day(desk.date))
    _ = desk.commit(salon, "Canceled {booked.client}'s appointment.{slides}", (desk.date, index))
  }

  :board
}
