// The screen on which a booked client is given another service.
import extra/term_ui as ui
import ./appointment { Appointment }
import ./clock { Minute, time_text }
import ./day { Day }
import ./desk { Desk }
import ./offer
import ./refusal { misfit_text }
import ./salon { Salon }
import ./service { Service }
import ./slide { own_slides, slides_between }
import ./view { Screen }
import ./widgets { bad, good }

pub type ServiceChoice {
  // The appointment's position in the open day.
  index: Size,
  row: Size,
  // One for each service. A busy day's search is too slow to repeat for every key and frame, so
  // they're kept until the clock has left `minute`.
  offers: List<Offer> = [],
  minute: Minute? = none,
}

type Offer = plan(Day) | refused(Text)

fn ServiceChoice.refresh(edit self, desk: Desk) {
  if @minute == desk.floor().now { return }
  @offers = desk.salon.menu.map(service => {
    plan = desk.salon.offer_service(desk.date, @index, service, desk.now) catch refused {
      return Offer.refused(refused.message)
    }

    Offer.plan(plan)
  })

  @minute = desk.floor().now
}

// If there's no choice to make, it leaves a notice instead.
pub fn open(edit desk: Desk, index: Size) -> Screen? {
  day = desk.day()
  booked = day.appointments[index]
  if booked.end() <= desk.floor().now {
    desk.notice = :problem(misfit_text(desk.salon.stylists, :is_over, booked))
    return none
  }

  if desk.salon.menu.is_empty() {
    desk.notice = :problem("There are no services to change to.")
    return none
  }

  row = desk.salon.menu.find_where(service => service.name == booked.service.name) else 0
  :rechoose(ServiceChoice { index, row })
}

pub fn show(edit desk: Desk, edit choice: ServiceChoice) -> Screen? {
  (day, menu, index) = (desk.day(), desk.salon.menu, choice.index)
  booked = day.appointments[index]
  choice.refresh(desk)
  widgets.title_bar(desk, "Which service for {booked.client} at {time_text(booked.start())}?")
  preview(desk, index, choice.offers[choice.row], () => {
    choice.row = ui.list("services", menu.size, choice.row, height: :at_most(6), i => {
      service_row(menu[i], choice.offers[i])
    })
  })

  widgets.key_line("↑↓ service, Enter save, Esc back")

  if ui.is_pressed(:escape) { return :board }
  if ui.is_pressed(:enter) and accept(edit desk, index, menu[choice.row]) { return :board }
  none
}

fn preview(desk: Desk, index: Size, offered: Offer, choices: fn()) {
  match offered {
    :plan(plan) => offer.draw(desk, plan, desk.cursor, (summary(desk, index, plan), good), choices)
    :refused(reason) => offer.draw(desk, desk.day(), desk.cursor, (reason, bad), choices)
  }
}

fn service_row(service: Service, offered: Offer) {
  ui.row(gap: 2, () => {
    ui.label(service.name, width: :percent(30))
    match offered {
      :plan(plan) => ui.label("leaves at {time_text(client_in(plan).end())}", style: good)
      :refused(reason) => ui.text(reason, width: :fill)
    }
  })
}

fn client_in(plan: Day) -> Appointment { plan.appointments[plan.appointments.size - 1] }

// Returns whether it was saved. Either way, it leaves a notice.
fn accept(edit desk: Desk, index: Size, service: Frozen<Service>) -> Bool {
  claim if not result { identical(desk.salon, old desk.salon) }
  claim before Desk.commit { Salon.change_service returned _ }

  var salon = copy desk.salon
  salon.change_service(desk.date, index, service, desk.now) catch refused {
    desk.notice = :problem(refused.message)
    return false
  }

  desk.commit(salon, "Changed {summary(desk, index, salon.day(desk.date))}", (desk.date, index))
}

// `plan` is the open day once the client has the new service.
fn summary(desk: Desk, index: Size, plan: Day) -> Text {
  (day, changed) = (desk.day(), client_in(plan))
  stylist = desk.salon.stylists[changed.stylist]
  slides = own_slides(day.appointments[index], changed) + slides_between(day.without(index), plan)
  "{changed.client}: {changed.service.name} with {stylist.name}, {changed.span().text()}."
    + slides.map(slide => offer.slide_text(desk.salon, slide)).join("")
}
