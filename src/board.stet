// The main screen: the day's lanes, and the stages of the appointment under the cursor.
import extra/term_ui as ui
import ./booking { Intake, list_openings }
import ./calls { CallList }
import ./changes { Move }
import ./desk { Desk }
import ./hours { DatedHours, entry_text }
import ./lanes { Zoom }
import ./menu { Menu }
import ./offer { Caller }
import ./printing
import ./rechoose
import ./room
import ./rota { Rota }
import ./stylist { Entry }
import ./view { Screen }
import ./widgets { muted }

const zooms: [Zoom; 6] = [1, 2, 3, 5, 10, 15]

pub fn draw(desk: Desk) {
  widgets.title_bar(desk, "Salon Gap Filler")
  if desk.salon.stylists.is_empty() {
    ui.text("\n To begin, press w and add your stylists.", style: widgets.good)
  }

  widgets.chart(desk, desk.day(), desk.cursor)
  ui.label("{lanes.legend} ", style: muted, align: :right)
  news_line(desk)
  details(desk)
  widgets.notice_line(desk)
  widgets.key_line("b book, m move, n nest, r reschedule, e change service, x cancel, l To call")
  widgets.key_line("←↑↓→ select, [] day, \{} week, t today, +- zoom, p print, q quit")
  widgets.key_line("s services, w who works when, h hours by date, c chairs and basins")
}

pub fn show(edit desk: Desk) -> Screen? {
  desk.turn_if_due()
  draw(desk)
  navigation_keys(edit desk)
  if ui.is_pressed(:char('q')) { ui.quit() }
  if ui.is_pressed(:char('p')) { return printing.print_day(edit desk) }
  if ui.is_pressed(:char('l')) { return :calls(CallList {}) }
  if ui.is_pressed(:char('s')) { return :menu(Menu {}) }
  if ui.is_pressed(:char('w')) { return :rota(Rota {}) }
  if ui.is_pressed(:char('c')) { return room.open(desk) }
  if ui.is_pressed(:char('h')) {
    if not desk.salon.stylists.is_empty() { return :hours(DatedHours(desk)) }
    desk.notice = :problem("There are no stylists yet.")
  }

  if ui.is_pressed(:char('b')) {
    if not desk.salon.menu.is_empty() { return :intake(Intake {}) }
    desk.notice = :problem("There are no services to book.")
  }

  index = try desk.selected()
  appointment_keys(edit desk, index)
}

fn appointment_keys(edit desk: Desk, index: Size) -> Screen? {
  caller = Caller.of_booked(desk, index)
  if ui.is_pressed(:char('m')) { return :move(Move { index }) }
  if ui.is_pressed(:char('n')) { return list_openings(edit desk, caller, only_waits: true) }
  if ui.is_pressed(:char('r')) { return list_openings(edit desk, caller, wanted: desk.cursor) }
  if ui.is_pressed(:char('e')) { return rechoose.open(edit desk, index) }
  if ui.is_pressed(:char('x')) { return :cancel(index) }
  none
}

fn navigation_keys(edit desk: Desk) {
  if ui.is_pressed(:up) { desk.step_across(-1) }
  if ui.is_pressed(:down) { desk.step_across(1) }
  if ui.is_pressed(:left) { desk.step_along(is_forward: false) }
  if ui.is_pressed(:right) { desk.step_along(is_forward: true) }
  if ui.is_pressed(:char('+')) {
    desk.zoom = zooms.last_where(zoom => zoom < desk.zoom) else desk.zoom
  }

  if ui.is_pressed(:char('-')) {
    desk.zoom = zooms.first_where(zoom => zoom > desk.zoom) else desk.zoom
  }

  widgets.day_keys(edit desk)
}

// Says how many there are to call, and names whoever's day isn't as usual.
fn news_line(desk: Desk) {
  var news = List<Text>()
  if desk.salon.to_call.size > 0 {
    news.push("{desk.salon.to_call.size.with_commas()} to call.")
  }

  for id, stylist in desk.salon.stylists {
    if stylist.entry_on(desk.date) != Entry {} {
      news.push("{entry_text(desk.salon, id, desk.date)}.")
    }
  }

  if not news.is_empty() { widgets.paragraph(news.join(" "), widgets.notable) }
}

fn details(desk: Desk) {
  day = desk.day()
  booked = day.appointments[desk.selected() else return]
  stylist = desk.salon.stylists[booked.stylist]
  title = "{booked.client}: {booked.service.name} with {stylist.name}, {booked.span().text()}"
  ui.panel(title, height: :at_most(9), padding: (1, 0), () => {
    for i, stage in booked.service.stages {
      step = booked.step(i)
      ui.row(gap: 2, () => {
        ui.label(step.span.text(), align: :right, width: :fixed(11))
        ui.label(stage.name, width: :fixed(18))
        ui.label(step.seat_text(), width: :fixed(9))
        if step.is_wait {
          ui.label("next stage due {booked.due_text(i + 1)}", style: muted, width: :fill)
        }
      })
    }
  })
}
