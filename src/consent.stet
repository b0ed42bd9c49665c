// Lists what a change would do to the bookings, and asks whether to save it.
import time { Date }
import extra/term_ui as ui
import ./clock { date_text, time_text }
import ./desk { Desk }
import ./effect { DatedEffect, Displaced, Effect }
import ./form { Answer, Form }
import ./salon { Salon }
import ./stylist { shift_text }
import ./widgets

// Fills the screen with the question and its list. Returns the answer once there is one.
pub fn ask(desk: Desk, title: Str, question: Str, count: Size, row: fn(Size)) -> Bool? {
  widgets.title_bar(desk, title)
  widgets.paragraph("{question} Save it?\n")
  ui.scroll_list("effects", count, i => row(i))
  widgets.notice_line(desk)
  widgets.key_line("↑↓ scroll, y yes, n no")

  if ui.is_pressed(:char('n')) or ui.is_pressed(:escape) { return false }
  if ui.is_pressed(:char('y')) { true } else { none }
}

pub fn effect_row(salon: Salon, date: Date, effect: Effect) {
  widgets.paragraph("{date_text(date)}: {effect_text(salon, effect)}")
}

fn effect_text(salon: Salon, effect: Effect) -> Text {
  match effect {
    :hours(hours) => "Hours from {shift_text(hours.from)} to {shift_text(hours.to)}"
    :slide(slide) => {
      times = "from {time_text(slide.from)} to {time_text(slide.to)}"
      stylist = if slide.client is none {
        ""
      } else {
        ", with {salon.stylists[slide.stylist].name}"
      }

      "{salon.name_for(slide)}'s {slide.stage} {times}{stylist}"
    }
    :handover(displaced, to) => "{displaced_text(displaced)} goes to {salon.stylists[to].name}"
    :call(displaced) => "{displaced_text(displaced)} goes on To call"
  }
}

fn displaced_text(displaced: Displaced) -> Text {
  "{displaced.client}'s {displaced.service} at {time_text(displaced.start)}"
}

// As in "2 handovers, 1 slide and 1 call".
fn totals_text(listed: [DatedEffect]) -> Text {
  totals = [
    (listed.count(dated => dated.1 is :hours(_)), "change of hours", "changes of hours"),
    (listed.count(dated => dated.1 is :handover(_, _)), "handover", "handovers"),
    (listed.count(dated => dated.1 is :slide(_)), "slide", "slides"),
    (listed.count(dated => dated.1 is :call(_)), "call", "calls"),
  ]
    .filter(total => total.0 > 0)
    .map(((count, one, many)) => count.with_noun(one, many))
  widgets.list_text(totals)
}

// A form for a stylist's lunch or hours. While anything is `listed`, the question takes its place,
// and `name` is the stylist's.
pub data Proposal { form: Form, name: Text = "", listed: List<DatedEffect> = [] }

pub fn Proposal.is_asking(self) -> Bool { not @listed.is_empty() }

// A yes submits the form again, now with what's listed agreed to.
pub fn Proposal.show(edit self, desk: Desk, heading: fn()) -> Answer {
  claim @listed == old @listed

  if not @is_asking() { return @form.show_under(heading) }
  question = "This change for {@name} takes {totals_text(@listed)}."
  answer = ask(desk, @form.title, question, @listed.size, i => {
    effect_row(desk.salon, @listed[i].0, @listed[i].1)
  })

  is_agreed = answer else return :editing
  if is_agreed { :submitted } else { :abandoned }
}

// A new list isn't put up straight after a yes, since a second y would accept it unread.
pub fn Proposal.list(edit self, name: Str, effects: [DatedEffect]) {
  if @is_asking() {
    return @refuse("Time has passed, and it now takes other changes. Enter lists them.")
  }

  (@name, @listed) = (name, effects)
}

pub fn Proposal.refuse(edit self, problem: Str) { (@form.problem, @listed) = (problem, []) }
