// The screen on which a booked client is given another service.
import extra/term_ui as ui
import ./clock { time_text }
import ./day { Day }
import ./desk { Desk }
import ./offer
import ./openings
import ./service { Service }
import ./view { Screen }
import ./widgets

// `index` is the appointment's position in the open day, and `row` is a position on the menu.
pub type ServiceChoice { index: Size, row: Size }

// If there's no choice to make, it leaves a notice instead.
pub fn open(edit desk: Desk, index: Size) -> Screen? {
  day = desk.day()
  booked = day.appointments[index]
  if booked.end() <= desk.floor().now {
    desk.notice = :problem(desk.salon.explain_misfit(:is_over, booked))
    return none
  }

  if desk.salon.menu.is_empty() {
    desk.notice = :problem("There are no services to change to.")
    return none
  }

  row = desk.salon.menu.find_where(service => service.name == booked.service.name) else 0
  :rechoose(ServiceChoice { index, row })
}

pub fn show(edit desk: Desk, edit choice: ServiceChoice) -> Screen? {
  (day, menu, index) = (desk.day(), desk.salon.menu, choice.index)
  booked = day.appointments[index]
  widgets.title_bar(desk, "Which service for {booked.client} at {time_text(booked.start())}?")
  preview(desk, index, menu[choice.row], () => {
    choice.row = ui.list("services", menu.size, choice.row, height: :at_most(6), i => {
      service_row(desk, index, menu[i])
    })
  })

  widgets.key_line("↑↓ service, Enter save, Esc back")

  if ui.is_pressed(:escape) { return :board }
  if ui.is_pressed(:enter) and accept(edit desk, index, menu[choice.row]) { return :board }
  none
}

fn preview(desk: Desk, index: Size, service: Frozen<Service>, choices: fn()) {
  plan = desk.salon.offer_service(desk.date, index, service, desk.now) catch refused {
    return offer.draw(desk, desk.day(), desk.cursor, (refused.message, widgets.bad), choices)
  }

  offer.draw(desk, plan, desk.cursor, (summary(desk, index, plan), widgets.good), choices)
}

fn service_row(desk: Desk, index: Size, service: Frozen<Service>) {
  ui.row(gap: 2, () => {
    ui.label(service.name, width: :percent(30))
    plan = desk.salon.offer_service(desk.date, index, service, desk.now) catch refused {
      return ui.text(refused.message, width: :fill)
    }

    changed = plan.appointments[plan.appointments.size - 1]
    ui.label("leaves at {time_text(changed.end())}", style: widgets.good)
  })
}

// Returns whether it was saved. Either way, it leaves a notice.
fn accept(edit desk: Desk, index: Size, service: Frozen<Service>) -> Bool {
  var salon = copy desk.salon
  salon.change_service(desk.date, index, service, desk.now) catch refused {
    desk.notice = :problem(refused.message)
    return false
  }

  desk.commit(salon, "Changed {summary(desk, index, salon.day(desk.date))}", (desk.date, index))
}

// `plan` is the open day once the client has the new service.
fn summary(desk: Desk, index: Size, plan: Day) -> Text {
  (day, changed) = (desk.day(), plan.appointments[plan.appointments.size - 1])
  stylist = desk.salon.stylists[changed.stylist]
  slides = openings.own_slides(day.appointments[index], changed)
    + openings.slides(day.without(index), plan)
  "{changed.client}: {changed.service.name} with {stylist.name}, {changed.span().text()}."
    + slides.map(slide => offer.slide_text(desk.salon, slide)).join("")
}
