// The screen that lists the clients who lost their appointments, to rebook or drop them.
import extra/term_ui as ui
import ./booking { list_openings }
import ./clock { date_text, time_text }
import ./desk { Desk }
import ./offer { Caller }
import ./salon { Call, Salon }
import ./view { Screen }
import ./widgets

pub data CallList { row: Size = 0, is_dropping: Bool = false }

pub fn show(edit desk: Desk, edit list: CallList) -> Screen? {
  widgets.title_bar(desk, "To call")
  if desk.salon.to_call.is_empty() { widgets.paragraph("There's nobody to call.") }
  list.row = ui.list("calls", desk.salon.to_call.size, list.row, i => {
    widgets.paragraph(call_text(desk.salon, desk.salon.to_call[i]))
  })

  widgets.notice_line(desk)
  widgets.key_line("↑↓ client, Enter list openings, x drop, Esc back")

  if ui.is_pressed(:escape) { return :board }
  booked = copy (try desk.salon.to_call.get(list.row)).booked
  if ui.is_pressed(:enter) {
    caller = Caller { client: booked.client, service: booked.service, called: list.row }
    return list_openings(edit desk, caller)
  }

  if ui.is_pressed(:char('x')) { list.is_dropping = true }
  if list.is_dropping {
    if try widgets.confirm("Drop {booked.client} from To call, with no appointment?") {
      var salon = copy desk.salon
      salon.drop_call(list.row)
      _ = desk.commit(salon, "Dropped {booked.client}.", called: list.row)
    }

    list.is_dropping = false
  }

  none
}

fn call_text(salon: Salon, call: Call) -> Text {
  booked = call.booked
  when = "{date_text(call.date)} at {time_text(booked.start())}"
  "{booked.client}: {booked.service.name}, {when}, with {salon.stylists[booked.own_stylist()].name}"
}
