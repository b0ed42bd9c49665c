// The screens for the salon's chairs and basins, and for its stylists and their hours.
import extra/term_ui as ui
import ./appointment { StylistId }
import ./clock { Span, parse_span, time_text }
import ./desk { Desk }
import ./form { Field, Form }
import ./salon { Refused, Salon, Stylist }
import ./view { Screen }
import ./widgets

// Shows a form that changes the book. Returns true once it has been saved or abandoned.
fn is_finished(
  edit desk: Desk,
  edit form: Form,
  change: fn(edit Salon, [Field]) fails Refused,
) -> Bool {
  answer = form.show()
  if answer is not :submitted { return answer is :abandoned }
  var salon = copy desk.salon
  change(edit salon, form.fields) catch refused {
    form.problem = refused.message
    return false
  }

  desk.commit(salon, "Saved.")
}

pub fn room_form(salon: Salon) -> Form {
  Form {
    title: "Chairs and basins",
    hint: "Filling a wait takes a second chair, since the client who is waiting keeps theirs.",
    fields: [
      Field { label: "Chairs", value: "{salon.chairs}" },
      Field { label: "Basins", value: "{salon.basins}" },
    ],
  }
}

pub fn show_room(edit desk: Desk, edit form: Form) -> Screen? {
  now = desk.now
  is_done = is_finished(edit desk, edit form, (edit salon, fields) => {
    salon.set_room(fields[0].count(), fields[1].count(), now)
  })

  if is_done { :board } else { none }
}

const weekdays = ["Monday", "Tuesday", "Wednesday", "Thursday", "Friday", "Saturday", "Sunday"]

const usual_shift: Span? = parse_span("9-18")

const newcomer = Stylist {
  name: "",
  hours: [usual_shift, usual_shift, usual_shift, usual_shift, usual_shift, usual_shift, none],
}

// While a new stylist is being entered, `editing` has the next unused id.
pub data Rota { row: Size = 0, editing: (StylistId, Form)? = none }

pub fn show_rota(edit desk: Desk, edit rota: Rota) -> Screen? {
  stylists = copy desk.salon.stylists
  widgets.title_bar(desk, "Who works when")
  rota.row = rota_table(stylists, rota.row)
  widgets.notice_line(desk)
  widgets.key_line("a add a stylist, Enter edit, Esc back")

  if edit rota.editing is some((id, form)) {
    now = desk.now
    is_done = is_finished(edit desk, edit form, (edit salon, fields) => {
      salon.set_stylist(id, read_stylist(fields), now)
    })

    if is_done { rota.editing = none }
    return none
  }

  if ui.is_pressed(:char('a')) { rota.editing = (stylists.size, stylist_form(newcomer)) }
  if stylists.get(rota.row) is some(stylist) and ui.is_pressed(:enter) {
    rota.editing = (rota.row, stylist_form(stylist))
  }

  if ui.is_pressed(:escape) { :board } else { none }
}

fn rota_table(stylists: [Stylist], selected: Size) -> Size {
  var columns: List<ui.TableColumn> = [ui.TableColumn { title: "Stylist", width: :at_most(14) }]
  for weekday in weekdays {
    columns.push(ui.TableColumn { title: weekday[..3], width: :fit })
  }

  ui.table_list("stylists", columns, stylists.size, selected, (row, column) => {
    if column == 0 { return ui.label(stylists[row].name) }
    shift = stylists[row].hours[column - 1] else return ui.label("off", style: widgets.muted)

    // On one row, a week of hours such as 10:30-18:30 wouldn't fit in 80 columns.
    ui.column(() => {
      ui.label("{time_text(shift.start)}-")
      ui.label(time_text(shift.end))
    })
  })
}

fn stylist_form(stylist: Stylist) -> Form {
  var fields: List<Field> = [Field { label: "Name", value: stylist.name }]
  for i, weekday in weekdays {
    fields.push(Field {
      label: weekday,
      value: stylist.hours[i]?.text() else "",
      placeholder: "off",
    })
  }

  Form {
    title: "Stylist",
    hint: "Write hours as 9-17:30. Ctrl-U clears them, for a day off.",
    fields,
  }
}

fn read_stylist(fields: [Field]) -> Stylist {
  var stylist = Stylist { name: fields[0].name(), hours: [none; 7] }
  for i, field in fields[1..] {
    if field.value.is_blank() { continue }
    stylist.hours[i] = parse_span(field.value)
      else fail Refused { message: "{field.label} needs 24-hour times, as in 9-17:30." }
  }

  stylist
}
