// The screen for who works when: each stylist's name, weekly hours and lunch.
import extra/term_ui as ui
import ./appointment { StylistId }
import ./clock { Span, Window, minutes_per_day, parse_span, time_text }
import ./consent { Proposal }
import ./desk { Desk }
import ./form { Field, Form }
import ./lunch { LunchRule }
import ./refusal { Refused }
import ./salon { does_only, no_change_needs_no_list }
import ./stylist { Stylist }
import ./view { Screen }
import ./widgets

const weekdays = ["Monday", "Tuesday", "Wednesday", "Thursday", "Friday", "Saturday", "Sunday"]

const usual_shift: Span? = parse_span("9-18")

const newcomer = Stylist {
  name: "",
  hours: [usual_shift, usual_shift, usual_shift, usual_shift, usual_shift, usual_shift, none],
}

// While a new stylist is being entered, `editing` has the next unused id.
pub data Rota { row: Size = 0, editing: (StylistId, Proposal)? = none }

pub fn show(edit desk: Desk, edit rota: Rota) -> Screen? {
  stylists = copy desk.salon.stylists
  if not (rota.editing is some((_, open)) and open.is_asking()) {
    widgets.title_bar(desk, "Who works when")
    rota.row = rota_table(stylists, rota.row)
    if stylists.get(rota.row) is some(stylist) { lunch_line(stylist) }
    widgets.notice_line(desk)
    widgets.key_line("a add a stylist, Enter edit, Esc back")
  }

  if edit rota.editing is some((id, proposal)) {
    if edit_stylist(edit desk, id, edit proposal) { rota.editing = none }
    return none
  }

  if ui.is_pressed(:char('a')) {
    rota.editing = (stylists.size, Proposal { form: stylist_form(newcomer) })
  }

  if stylists.get(rota.row) is some(stylist) and ui.is_pressed(:enter) {
    rota.editing = (rota.row, Proposal { form: stylist_form(stylist) })
  }

  if ui.is_pressed(:escape) { :board } else { none }
}

// Shows a stylist's form, or its question. Returns true once it has been saved or abandoned.
fn edit_stylist(edit desk: Desk, id: StylistId, edit proposal: Proposal) -> Bool {
  claim does_only(old desk.salon, desk.salon, old desk.now, old proposal.listed)

  proof no_change_needs_no_list(desk.salon, desk.now, proposal.listed)
  answer = proposal.show(desk, () => {})
  if answer is not :submitted { return answer is :abandoned }
  stylist = read_stylist(proposal.form.fields) catch refused {
    proposal.refuse(refused.message)
    return false
  }

  var salon = copy desk.salon
  is_made = proposal.attempt("This change for {stylist.name}", agreed => {
    salon.set_stylist(id, stylist, desk.now, agreed)
  })

  is_made and desk.commit(salon, saved_text(stylist))
}

// Names each weekday whose hours leave out the stylist's lunch.
fn saved_text(stylist: Stylist) -> Text {
  var days = List<Text>()
  for i, weekday in weekdays {
    if stylist.hours[i] is some(shift) and stylist.misses_lunch_in(shift) { days.push(weekday) }
  }

  if stylist.lunch is some(rule) and not days.is_empty() {
    reason = "those hours don't cover {rule.reach().text()}"
    return "Saved. {stylist.name} has no lunch on {widgets.list_text(days)}, as {reason}."
  }

  "Saved."
}

fn lunch_line(stylist: Stylist) {
  rule = stylist.lunch else return
  window = "from {time_text(rule.window.earliest)} to {time_text(rule.window.latest)}"
  widgets.paragraph("{stylist.name}'s lunch is {rule.minutes} min, starting {window}.")
}

fn rota_table(stylists: [Stylist], selected: Size) -> Size {
  var columns: List<ui.TableColumn> = [ui.TableColumn { title: "Stylist", width: :at_most(14) }]
  for weekday in weekdays {
    columns.push(ui.TableColumn { title: weekday[..3], width: :fit })
  }

  ui.table_list("stylists", columns, stylists.size, selected, (row, column) => {
    if column == 0 { return ui.label(stylists[row].name) }
    shift = stylists[row].hours[column - 1] else return ui.label("off", style: widgets.muted)

    // On one row, a week of hours such as 10:30-18:30 wouldn't fit in 80 columns.
    ui.column(() => {
      ui.label("{time_text(shift.start)}-")
      ui.label(time_text(shift.end))
    })
  })
}

fn stylist_form(stylist: Stylist) -> Form {
  var fields: List<Field> = [Field { label: "Name", value: stylist.name }]
  for i, weekday in weekdays {
    fields.push(Field {
      label: weekday,
      value: stylist.hours[i]?.text() else "",
      placeholder: "off",
    })
  }

  Form {
    title: "Stylist",
    hint: "Write hours as 9-17:30. Ctrl-U clears them, for a day off. "
      + "For no lunch, clear all three of its fields.",
    fields: fields + lunch_fields(stylist.lunch),
  }
}

fn lunch_fields(lunch: LunchRule?) -> List<Field> {
  (minutes, earliest, latest) = match lunch {
    some(rule) => ("{rule.minutes}", time_text(rule.window.earliest), time_text(rule.window.latest))
    none => (Text(), Text(), Text())
  }

  [
    Field { label: "Lunch minutes", value: minutes, placeholder: "no lunch" },
    Field { label: "Earliest start", value: earliest },
    Field { label: "Latest start", value: latest },
  ]
}

fn read_stylist(fields: [Field]) -> Stylist {
  var stylist = Stylist { name: fields[0].name(), hours: [none; 7] }
  for i, field in fields[1..=weekdays.size] {
    if field.value.is_blank() { continue }
    stylist.hours[i] = parse_span(field.value)
      else fail Refused { message: "{field.label} needs 24-hour times, as in 9-17:30." }
  }

  stylist.lunch = read_lunch(fields[1 + weekdays.size..])
  stylist
}

fn read_lunch(fields: [Field]) -> LunchRule? {
  if fields.all(field => field.value.is_blank()) { return none }
  (minutes, earliest, latest) = (fields[0].length(), fields[1].time(), fields[2].time())
  if latest < earliest {
    fail Refused { message: "Latest start can't be before {time_text(earliest)}." }
  }

  if latest + minutes > minutes_per_day {
    fail Refused { message: "Lunch has to end by midnight." }
  }

  LunchRule { minutes, window: Window { earliest, latest } }
}
