// Pieces that several screens use.
import extra/term_ui as ui
import extra/tui { Style }
import ./clock { date_text, time_text }
import ./day { Day }
import ./desk { Desk }
import ./lanes { Cursor }
import ./service { Service }

pub const muted = Style { dim: true }
pub const good = Style { color: :green }
pub const notable = Style { color: :yellow }
pub const bad = Style { color: :red, bold: true }

pub fn title_bar(desk: Desk, title: Str) {
  ui.row(gap: 2, padding: (1, 0), style: Style { reverse: true }, () => {
    ui.label(title, style: Style { bold: true }, width: :fill)
    ui.label(date_text(desk.date))
    if desk.date == desk.now.date { ui.label("today {time_text(desk.now.minute)}") }
  })
}

pub fn chart(desk: Desk, day: Day, cursor: Cursor) {
  ui.canvas((edit frame) => {
    lanes.draw(edit frame, desk.salon, desk.date, day, desk.now, cursor, desk.zoom)
  })
}

pub fn service_row(service: Service) {
  ui.row(gap: 1, () => {
    ui.label(service.name, width: :fill)
    ui.label("{service.minutes()} min")
  })
}

pub fn day_keys(edit desk: Desk) {
  if ui.is_pressed(:char('[')) { desk.turn_days(-1) }
  if ui.is_pressed(:char(']')) { desk.turn_days(1) }
  if ui.is_pressed(:char('{')) { desk.turn_days(-7) }
  if ui.is_pressed(:char('}')) { desk.turn_days(7) }
  if ui.is_pressed(:char('t')) { desk.open_day(desk.now.date) }
}

// `keys` is a list such as "Enter book, Esc back", in which each entry's first word is its key.
pub fn key_line(keys: Str) {
  var runs = List<tui.Run>()
  for entry in keys.split_text(", ") {
    (key, action) = entry.cut(' ')
    runs.push(tui.Run { text: " {key}", style: Style { bold: true } })
    runs.push(tui.Run { text: " {action else ""} ", style: muted })
  }

  ui.styled_text(runs)
}

// As in "a, b and c".
pub fn list_text(items: [Text]) -> Text {
  if items.size < 2 { return items.join("") }
  "{items[..items.size - 1].join(", ")} and {items[items.size - 1]}"
}

pub fn paragraph(text: Str, style: Style = Style {}) {
  ui.column(padding: (1, 0), () => ui.text(text, style))
}

pub fn notice_line(desk: Desk) {
  match desk.notice {
    :quiet => ui.label("")
    :done(message) => paragraph(message, good)
    :problem(message) => paragraph(message, bad)
  }
}

// Returns the answer once there is one.
pub fn confirm(question: Str) -> Bool? {
  var answer: Bool? = none
  ui.dialog("confirm", "Are you sure?", gap: 1, () => {
    ui.text(question)
    key_line("y yes, n no")
    if ui.is_pressed(:char('y')) { answer = true }
    if ui.is_pressed(:char('n')) or ui.is_pressed(:escape) { answer = false }
  })

  answer
}
