// The form that gives a stylist other hours, days off or no lunch on particular dates.
import time { Date }
import extra/term_ui as ui
import ./appointment { StylistId }
import ./board
import ./clock { date_text, parse_span }
import ./consent { Proposal }
import ./desk { Desk }
import ./form { Field, Form }
import ./refusal { Refused }
import ./salon { Salon, does_only, keeps_clients, no_change_needs_no_list }
import ./stylist { Entry, Hours, shift_text }
import ./view { Screen }

pub data DatedHours { stylist: StylistId, proposal: Proposal }

// Starts with the stylist under the cursor.
pub fn DatedHours.new(desk: Desk) -> DatedHours {
  stylist = desk.cursor.stylist
  form = Form {
    title: "Hours from {date_text(desk.date)}",
    hint: "↑↓ choose the stylist. Write hours as 10-14:30, off or usual.",
    fields: entry_fields(desk, stylist) + [Field { label: "Last date", value: "{desk.date}" }],
  }

  DatedHours { stylist, proposal: Proposal { form } }
}

pub fn show(edit desk: Desk, edit hours: DatedHours) -> Screen? {
  claim keeps_clients(old desk.salon, desk.salon)
  claim does_only(old desk.salon, desk.salon, old desk.now, old hours.proposal.listed)

  proof no_change_needs_no_list(desk.salon, desk.now, hours.proposal.listed)
  if not hours.proposal.is_asking() { board.draw(desk) }
  var chosen = hours.stylist
  answer = hours.proposal.show(desk, () => chosen = stylist_list(desk, chosen))
  if chosen != hours.stylist { hours.choose(desk, chosen) }
  match answer {
    :editing => none
    :abandoned => :board
    :submitted => if save(edit desk, hours.stylist, edit hours.proposal) { :board } else { none }
  }
}

fn stylist_list(desk: Desk, selected: StylistId) -> StylistId {
  stylists = desk.salon.stylists
  rows: ui.Length = :fixed(min(stylists.size, 6))
  ui.list("stylists", stylists.size, selected, takes_focus: false, height: rows, i => {
    ui.row(gap: 1, () => {
      ui.label(stylists[i].name, width: :fill)
      ui.label(shift_text(stylists[i].shift_on(desk.date)))
    })
  })
}

// Each field that the owner hasn't edited follows the stylist.
fn DatedHours.choose(edit self, desk: Desk, stylist: StylistId) {
  for i, field in entry_fields(desk, stylist) {
    if not @proposal.form.fields[i].is_edited { @proposal.form.fields[i] = field }
  }

  @stylist = stylist
}

// Returns whether it was saved.
fn save(edit desk: Desk, id: StylistId, edit proposal: Proposal) -> Bool {
  (entry, last) = read_fields(proposal.form.fields) catch refused {
    proposal.refuse(refused.message)
    return false
  }

  var salon = copy desk.salon
  is_made = proposal.attempt("This change for {desk.salon.stylists[id].name}", agreed => {
    salon.set_dates(id, desk.date, last, entry, desk.now, agreed)
  })

  if not is_made { return false }
  message = "Saved. {entry_text(salon, id, last)} {dates_text(desk.date, last)}."
  desk.commit(salon, message, agreed: proposal.listed)
}

// As in "Maya works 9:00-13:15 with no lunch". Other hours don't take away a lunch that has begun.
pub fn entry_text(salon: Salon, id: StylistId, date: Date) -> Text {
  stylist = salon.stylists[id]
  entry = stylist.entry_on(date)
  leaves_out_lunch = entry.hours is :other(shift)
    and stylist.misses_lunch_in(shift)
    and salon.day(date).lunch_of(id) is none
  lunch = if entry.waives_lunch or leaves_out_lunch { " with no lunch" } else { "" }
  match entry.hours {
    :usual => "{stylist.name} works the usual hours{lunch}"
    :off => "{stylist.name} is off"
    :other(shift) => "{stylist.name} works {shift.text()}{lunch}"
  }
}

fn dates_text(first: Date, last: Date) -> Text {
  if first == last { return "on {date_text(first)}" }
  "from {date_text(first)} through {date_text(last)}"
}

// What the stylist has for the open day.
fn entry_fields(desk: Desk, stylist: StylistId) -> List<Field> {
  entry = desk.salon.stylists[stylist].entry_on(desk.date)
  hours: Text = match entry.hours {
    :usual => ""
    :off => "off"
    :other(shift) => shift.text()
  }

  waiver = if entry.waives_lunch { "yes" } else { "" }
  [
    Field { label: "Hours", value: hours, placeholder: "usual" },
    Field { label: "Waive lunch", value: waiver, placeholder: "no" },
  ]
}

fn read_fields(fields: [Field]) -> (Entry, Date) {
  entry = Entry { hours: read_hours(fields[0]), waives_lunch: read_waiver(fields[1]) }
  last = Date.parse(fields[2].value.trim())
    else fail Refused { message: "Last date needs a date, as in 2027-01-31." }
  (entry, last)
}

fn read_hours(field: Field) -> Hours {
  match field.value.trim().lower_ascii() {
    "" | "usual" => :usual
    "off" => :off
    else => {
      problem = "Hours needs off, usual, or a start and a later end, as in 10-14:30."
      :other(parse_span(field.value) else fail Refused { message: problem })
    }
  }
}

fn read_waiver(field: Field) -> Bool {
  match field.value.trim().lower_ascii() {
    "" | "n" | "no" => false
    "y" | "yes" => true
    else => fail Refused { message: "Waive lunch needs yes or no." }
  }
}
