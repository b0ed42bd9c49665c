// A dialog of labeled text fields.
import unicode
import extra/term_ui as ui
import ./clock { Minute, minutes_per_day, parse_time }
import ./refusal { Refused }
import ./service { Length }
import ./widgets

pub data Field { label: Text, value: Text, placeholder: Text = "", is_edited: Bool = false }
pub data Form { title: Text, hint: Text, fields: List<Field>, problem: Text = "" }

pub type Answer = editing | submitted | abandoned

pub fn Form.show(edit self) -> Answer {
  @show_under(() => {})
}

pub fn Form.show_under(edit self, heading: fn()) -> Answer {
  var answer = Answer.editing
  ui.dialog("form", copy @title, width: :fixed(60), gap: 1, () => {
    heading()
    ui.column(() => {
      for edit field in @fields {
        if field.show() { answer = :submitted }
      }
    })

    if @problem.is_empty() {
      ui.text(@hint, style: widgets.muted)
    } else {
      ui.text(@problem, style: widgets.bad)
    }

    widgets.key_line("Tab next field, Enter done, Esc back")
    if ui.is_pressed(:escape) { answer = :abandoned }
  })

  answer
}

// Returns true at Enter.
fn Field.show(edit self) -> Bool {
  var is_entered = false
  before = copy @value
  ui.row(() => {
    ui.label(@label, width: :fixed(18))
    is_entered = ui.text_input(@label, edit @value, placeholder: @placeholder)
  })

  if @value != before { @is_edited = true }
  is_entered
}

pub fn Field.name(self) -> Str {
  name = unicode.trim(@value)
  if name.is_empty() { fail Refused { message: "{@label} can't be blank." } }
  name
}

pub fn Field.count(self) -> Size {
  number = @value.trim().to_int() else fail Refused { message: "{@label} needs a whole number." }
  Size.of(number) else fail Refused { message: "{@label} can't be {number}." }
}

pub fn Field.length(self) -> Length {
  Length.of(@count())
    else fail Refused { message: "{@label} has to be from 1 to {minutes_per_day}." }
}

pub fn Field.time(self) -> Minute {
  parse_time(@value) else fail Refused { message: "{@label} needs a 24-hour time, as in 13:30." }
}
