// The screens for the salon's chairs and basins, and for its stylists and their hours.
import extra/term_ui as ui
import ./appointment { StylistId }
import ./clock { Span, date_text, parse_span, time_text }
import ./desk { Desk }
import ./form { Field, Form }
import ./salon { DatedSlide, NeedsSlides, Refused, Salon, slides_only }
import ./stylist { Stylist }
import ./view { Screen }
import ./widgets

pub fn room_form(chairs: Size, basins: Size) -> Form {
  Form {
    title: "Chairs and basins",
    hint: "Filling a wait takes a second chair, since the client who is waiting keeps theirs.",
    fields: [
      Field { label: "Chairs", value: "{chairs}" },
      Field { label: "Basins", value: "{basins}" },
    ],
  }
}

// A cut in seats that's waiting for the owner to agree to its slides.
pub data SeatCut { chairs: Size, basins: Size, slides: List<DatedSlide> }

pub fn show_room(edit desk: Desk, edit form: Form) -> Screen? {
  claim slides_only(old desk.salon, desk.salon, [])

  answer = form.show()
  if answer is :abandoned { return :board }
  if answer is :editing { return none }
  (chairs, basins) = {
    (form.fields[0].count(), form.fields[1].count())
  } catch refused {
    form.problem = refused.message
    return none
  }

  save_room(edit desk, chairs, basins, agreed: []) catch e {
    match e {
      NeedsSlides(needed) => return :seat_cut(SeatCut { chairs, basins, slides: needed.slides })
      Refused(refused) => form.problem = refused.message
    }

    none
  }
}

pub fn show_seat_cut(edit desk: Desk, cut: SeatCut) -> Screen? {
  claim slides_only(old desk.salon, desk.salon, cut.slides)

  room = "{cut.chairs.with_noun("chair", "chairs")} and {cut.basins.with_noun("basin", "basins")}"
  count = cut.slides.size.with_noun("slide", "slides")
  widgets.title_bar(desk, "Chairs and basins")
  widgets.paragraph("Going to {room} takes {count}. Save it?\n")
  ui.scroll_list("slides", cut.slides.size, i => slide_row(desk.salon, cut.slides[i]))
  widgets.notice_line(desk)
  widgets.key_line("↑↓ scroll, y yes, n no")

  if ui.is_pressed(:char('n')) or ui.is_pressed(:escape) { return :board }
  if not ui.is_pressed(:char('y')) { return none }

  // Time may have passed. A new list isn't put up at once, since a second y would accept it unread.
  save_room(edit desk, cut.chairs, cut.basins, agreed: cut.slides) catch e {
    problem = match e {
      NeedsSlides(_) => "Time has passed, and it now takes other slides. Enter lists them."
      Refused(refused) => refused.message
    }

    :room(Form { ..room_form(cut.chairs, cut.basins), problem })
  }
}

fn slide_row(salon: Salon, dated: DatedSlide) {
  (date, slide) = dated
  times = "from {time_text(slide.from)} to {time_text(slide.to)}"
  stylist = if slide.client is none { "" } else { ", with {salon.stylists[slide.stylist].name}" }
  widgets.paragraph("{date_text(date)}: {salon.name_for(slide)}'s {slide.stage} {times}{stylist}")
}

// Returns the board once it has been saved.
fn save_room(edit desk: Desk, chairs: Size, basins: Size, agreed: [DatedSlide]) -> Screen? {
  var salon = copy desk.salon
  salon.set_room(chairs, basins, desk.now, agreed)
  if desk.commit(salon, "Saved.") { :board } else { none }
}

const weekdays = ["Monday", "Tuesday", "Wednesday", "Thursday", "Friday", "Saturday", "Sunday"]

const usual_shift: Span? = parse_span("9-18")

const newcomer = Stylist {
  name: "",
  hours: [usual_shift, usual_shift, usual_shift, usual_shift, usual_shift, usual_shift, none],
}

// While a new stylist is being entered, `editing` has the next unused id.
pub data Rota { row: Size = 0, editing: (StylistId, Form)? = none }

pub fn show_rota(edit desk: Desk, edit rota: Rota) -> Screen? {
  stylists = copy desk.salon.stylists
  widgets.title_bar(desk, "Who works when")
  rota.row = rota_table(stylists, rota.row)
  widgets.notice_line(desk)
  widgets.key_line("a add a stylist, Enter edit, Esc back")

  if edit rota.editing is some((id, form)) {
    if edit_stylist(edit desk, id, edit form) { rota.editing = none }
    return none
  }

  if ui.is_pressed(:char('a')) { rota.editing = (stylists.size, stylist_form(newcomer)) }
  if stylists.get(rota.row) is some(stylist) and ui.is_pressed(:enter) {
    rota.editing = (rota.row, stylist_form(stylist))
  }

  if ui.is_pressed(:escape) { :board } else { none }
}

// Shows a stylist's form. Returns true once it has been saved or abandoned.
fn edit_stylist(edit desk: Desk, id: StylistId, edit form: Form) -> Bool {
  answer = form.show()
  if answer is not :submitted { return answer is :abandoned }
  var salon = copy desk.salon
  salon.set_stylist(id, read_stylist(form.fields), desk.now) catch e {
    Refused(refused) = e else panic("the form can't give anybody a lunch yet")
    form.problem = refused.message
    return false
  }

  desk.commit(salon, "Saved.")
}

fn rota_table(stylists: [Stylist], selected: Size) -> Size {
  var columns: List<ui.TableColumn> = [ui.TableColumn { title: "Stylist", width: :at_most(14) }]
  for weekday in weekdays {
    columns.push(ui.TableColumn { title: weekday[..3], width: :fit })
  }

  ui.table_list("stylists", columns, stylists.size, selected, (row, column) => {
    if column == 0 { return ui.label(stylists[row].name) }
    shift = stylists[row].hours[column - 1] else return ui.label("off", style: widgets.muted)

    // On one row, a week of hours such as 10:30-18:30 wouldn't fit in 80 columns.
    ui.column(() => {
      ui.label("{time_text(shift.start)}-")
      ui.label(time_text(shift.end))
    })
  })
}

fn stylist_form(stylist: Stylist) -> Form {
  var fields: List<Field> = [Field { label: "Name", value: stylist.name }]
  for i, weekday in weekdays {
    fields.push(Field {
      label: weekday,
      value: stylist.hours[i]?.text() else "",
      placeholder: "off",
    })
  }

  Form {
    title: "Stylist",
    hint: "Write hours as 9-17:30. Ctrl-U clears them, for a day off.",
    fields,
  }
}

fn read_stylist(fields: [Field]) -> Stylist {
  var stylist = Stylist { name: fields[0].name(), hours: [none; 7] }
  for i, field in fields[1..] {
    if field.value.is_blank() { continue }
    stylist.hours[i] = parse_span(field.value)
      else fail Refused { message: "{field.label} needs 24-hour times, as in 9-17:30." }
  }

  stylist
}
