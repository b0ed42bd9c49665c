// The screens on which the owner enters services, as stages of work and waiting.
import extra/term_ui as ui
import ./desk { Desk }
import ./form { Field, Form }
import ./refusal { Refused }
import ./service { Place, Service, Stage }
import ./view { Screen }
import ./widgets

pub data Menu { row: Size = 0, is_removing: Bool = false }

pub fn show(edit desk: Desk, edit menu: Menu) -> Screen? {
  services = copy desk.salon.menu
  widgets.title_bar(desk, "Services")
  ui.row(() => {
    ui.panel("Menu", width: :fixed(30), () => {
      menu.row = ui.list("menu", services.size, menu.row, i => widgets.service_row(services[i]))
    })

    ui.panel("Stages", width: :fill, () => {
      for stage in (services.get(menu.row) else return).stages { stage_row(stage) }
    })
  })

  widgets.notice_line(desk)
  widgets.key_line("a add a service, Enter edit, x remove, Esc back")

  if ui.is_pressed(:escape) { return :board }
  if ui.is_pressed(:char('a')) {
    var draft = Draft { position: services.size }
    draft.open_form(:name)
    return :draft(draft)
  }

  chosen = try services.get(menu.row)
  if ui.is_pressed(:enter) {
    return :draft(Draft { position: menu.row, name: chosen.name, stages: chosen.stages })
  }

  if ui.is_pressed(:char('x')) { menu.is_removing = true }
  if menu.is_removing {
    if try widgets.confirm("Take {chosen.name} off the menu? Its bookings stay.") {
      var salon = copy desk.salon
      _ = salon.menu.remove(menu.row)
      _ = desk.commit(salon, "Removed {chosen.name}.")
    }

    menu.is_removing = false
  }

  none
}

fn stage_row(stage: Stage) {
  window = if stage.is_wait { "-{stage.longest}" } else { "" }
  ui.row(gap: 2, () => {
    ui.label(if stage.is_wait { "░ wait" } else { "█ work" })
    ui.label(stage.name, width: :fill)
    ui.label("{stage.shortest}{window} min")
    ui.label(stage.place.name, width: :fixed(6))
  })
}

// A service that's being edited, which needn't be sound until it's saved.
pub type Draft {
  // Its place on the menu. For a new service, that's the end.
  position: Size,
  name: Text = "",
  stages: List<Stage> = [],
  row: Size = 0,
  asking: Asking? = none,
}

type Question = name | new_work | new_wait | selected_stage
type Asking { question: Question, form: Form }

fn Draft.open_form(edit self, question: Question) {
  form = match question {
    :name => name_form(@name)
    :new_work => stage_form(none, is_wait: false)
    :new_wait => stage_form(none, is_wait: true)
    :selected_stage => stage_form(@stages[@row], @stages[@row].is_wait)
  }

  @asking = Asking { question, form }
}

pub fn show_draft(edit desk: Desk, edit draft: Draft) -> Screen? {
  widgets.title_bar(desk, "Editing a service")
  ui.panel(copy draft.name, height: :fill, () => {
    draft.row = ui.list("stages", draft.stages.size, draft.row, i => stage_row(draft.stages[i]))
  })

  widgets.notice_line(desk)
  widgets.key_line("a add work, w add wait, Enter edit, u move up, x remove, r rename")
  widgets.key_line("s save, Esc discard")

  back: Screen = :menu(Menu { row: draft.position })
  if draft.asking is not none {
    draft.ask()
    return if draft.asking is none and draft.name.is_empty() { back } else { none }
  }

  draft.editing_keys()
  if ui.is_pressed(:char('s')) and draft.save(edit desk) { return back }
  if ui.is_pressed(:escape) { back } else { none }
}

fn Draft.editing_keys(edit self) {
  if ui.is_pressed(:char('r')) { @open_form(:name) }
  if ui.is_pressed(:char('a')) { @open_form(:new_work) }
  if ui.is_pressed(:char('w')) { @open_form(:new_wait) }
  if @stages.is_empty() { return }

  if ui.is_pressed(:enter) { @open_form(:selected_stage) }
  if ui.is_pressed(:char('x')) { _ = @stages.remove(@row) }
  if @row > 0 and ui.is_pressed(:char('u')) {
    @stages.swap(@row - 1, @row)
    @row -= 1
  }
}

// Shows the open form, and acts on it when it's submitted.
fn Draft.ask(edit self) {
  var asking = @asking.take() else return
  match asking.form.show() {
    :editing => @asking = asking
    :abandoned => {}
    :submitted => @answer(asking.question, asking.form.fields) catch refused {
      asking.form.problem = refused.message
      @asking = asking
    }
  }
}

fn Draft.answer(edit self, question: Question, fields: [Field]) {
  match question {
    :name => @name = fields[0].name()
    :selected_stage => @stages[@row] = read_stage(fields, @stages[@row].is_wait)
    :new_work | :new_wait => {
      stage = read_stage(fields, is_wait: question is :new_wait)
      @row = min(@row + 1, @stages.size)
      @stages.insert(@row, stage)
    }
  }
}

fn Draft.save(self, edit desk: Desk) -> Bool {
  service = Frozen.of(Service(@name, @stages)) catch flaw {
    desk.notice = :problem(flaw.message)
    return false
  }

  var salon = copy desk.salon
  if @position < salon.menu.size {
    salon.menu[@position] = service
  } else {
    salon.menu.push(service)
  }

  desk.commit(salon, "Saved {@name}.")
}

fn name_form(name: Str) -> Form {
  Form {
    title: "Service",
    hint: "What do callers ask for?",
    fields: [Field { label: "Name", value: name }],
  }
}

fn stage_form(stage: Stage?, is_wait: Bool) -> Form {
  (shortest, longest) = match stage {
    some(known) => ("{known.shortest}", "{known.longest}")
    none => (Text(), Text())
  }

  name = Field { label: "Name", value: stage?.name else "" }
  place = Field { label: "Place", value: stage?.place.name else "", placeholder: "chair" }
  places = "The place is chair, basin or lounge, or just its first letter."
  if not is_wait {
    return Form {
      title: "Work",
      hint: places,
      fields: [name, Field { label: "Minutes", value: shortest }, place],
    }
  }

  Form {
    title: "Wait",
    hint: "The next stage begins between the fewest and the most minutes. {places}",
    fields: [
      name,
      Field { label: "Fewest minutes", value: shortest },
      Field { label: "Most minutes", value: longest },
      place,
    ],
  }
}

fn read_stage(fields: [Field], is_wait: Bool) -> Stage {
  (name, shortest) = (fields[0].name(), fields[1].length())
  if not is_wait { return Stage.work(name, shortest, read_place(fields[2])) }
  longest = fields[2].length()
  if longest < shortest {
    fail Refused { message: "Most minutes can't be less than {shortest}." }
  }

  Stage.wait(name, shortest, longest, read_place(fields[3]))
}

// A blank field matches the first place, which is the chair.
fn read_place(field: Field) -> Place {
  typed = field.value.trim().lower_ascii()
  Place.all.first_where(place => place.name.starts_with(typed))
    else fail Refused { message: "Place has to be chair, basin or lounge." }
}
