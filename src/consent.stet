// Lists what a change would do to the bookings, and asks whether to save it.
import extra/term_ui as ui
import ./clock { date_text, time_text }
import ./desk { Desk }
import ./effect { DatedEffect, Displaced, Effect, NeedsConsent }
import ./form { Answer, Form }
import ./refusal { Refused }
import ./salon { Salon }
import ./stylist { shift_text }
import ./widgets

// A form for a change of seats, lunch or hours. While anything is `listed`, the question takes its
// place.
pub data Proposal {
  form: Form,
  // What the owner is told that it takes, if the list has gone out of date.
  effects_noun: Text = "changes",
  // How the question begins, as in "This change for Maya".
  subject: Text = "",
  listed: List<DatedEffect> = [],
}

pub fn Proposal.is_asking(self) -> Bool { not @listed.is_empty() }

// A yes submits the form again, now with what's listed agreed to.
pub fn Proposal.show(edit self, desk: Desk, heading: fn()) -> Answer {
  claim @listed == old @listed

  if @is_asking() { @ask(desk) } else { @form.show_under(heading) }
}

// Makes the change with what has been agreed to, and returns whether that worked. If it didn't, the
// owner next sees the question, or the form with a problem.
pub fn Proposal.attempt(
  edit self,
  subject: Str,
  change: fn([DatedEffect]) fails Refused | NeedsConsent,
) -> Bool {
  change(@listed) catch e {
    match e {
      NeedsConsent(needed) => @list(subject, needed.effects)
      Refused(refused) => @refuse(refused.message)
    }

    return false
  }

  true
}

pub fn Proposal.refuse(edit self, problem: Str) { (@form.problem, @listed) = (problem, []) }

// A new list isn't put up straight after a yes, since a second y would accept it unread.
fn Proposal.list(edit self, subject: Str, effects: [DatedEffect]) {
  if @is_asking() {
    return @refuse("Time has passed, and it now takes other {@effects_noun}. Enter lists them.")
  }

  (@subject, @listed) = (subject, effects)
}

// Fills the screen with the question and its list.
fn Proposal.ask(self, desk: Desk) -> Answer {
  widgets.title_bar(desk, @form.title)
  widgets.paragraph("{@subject} takes {totals_text(@listed)}. Save it?\n")
  ui.scroll_list("effects", @listed.size, i => {
    (date, effect) = @listed[i]
    widgets.paragraph("{date_text(date)}: {effect_text(desk.salon, effect)}")
  })

  widgets.notice_line(desk)
  widgets.key_line("↑↓ scroll, y yes, n no")

  if ui.is_pressed(:char('n')) or ui.is_pressed(:escape) { return :abandoned }
  if ui.is_pressed(:char('y')) { :submitted } else { :editing }
}

fn effect_text(salon: Salon, effect: Effect) -> Text {
  match effect {
    :hours(hours) => "Hours from {shift_text(hours.from)} to {shift_text(hours.to)}"
    :slide(slide) => {
      times = "from {time_text(slide.from)} to {time_text(slide.to)}"
      stylist = if slide.client is none {
        ""
      } else {
        ", with {salon.stylists[slide.stylist].name}"
      }

      "{slide.owner(salon.stylists)}'s {slide.stage} {times}{stylist}"
    }
    :handover(displaced, to) => "{displaced_text(displaced)} goes to {salon.stylists[to].name}"
    :call(displaced) => "{displaced_text(displaced)} goes on To call"
  }
}

fn displaced_text(displaced: Displaced) -> Text {
  "{displaced.client}'s {displaced.service} at {time_text(displaced.start)}"
}

// As in "2 handovers, 1 slide and 1 call".
fn totals_text(listed: [DatedEffect]) -> Text {
  totals = [
    (listed.count(dated => dated.1 is :hours(_)), "change of hours", "changes of hours"),
    (listed.count(dated => dated.1 is :handover(_, _)), "handover", "handovers"),
    (listed.count(dated => dated.1 is :slide(_)), "slide", "slides"),
    (listed.count(dated => dated.1 is :call(_)), "call", "calls"),
  ]
    .filter(total => total.0 > 0)
    .map(((count, one, many)) => count.with_noun(one, many))
  widgets.list_text(totals)
}
