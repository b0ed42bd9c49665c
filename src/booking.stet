// The screens that take a caller's name and service, and list the openings for them.
import time { Date }
import unicode
import extra/term_ui as ui
import ./appointment { Appointment }
import ./calls { CallList }
import ./clock { time_text }
import ./desk { Desk }
import ./lanes { Cursor }
import ./offer { Caller }
import ./openings { Opening }
import ./view { Screen }
import ./widgets { good, muted }

pub data Intake { client: Text = "", service: Size = 0 }

pub fn show_intake(edit desk: Desk, edit intake: Intake) -> Screen? {
  menu = desk.salon.menu
  var next: Screen? = none
  ui.dialog("intake", "Who's calling, and for what?", gap: 1, () => {
    is_entered = ui.text_input("client", edit intake.client, placeholder: "Type the client's name")
    rows: ui.Length = :fixed(min(menu.size, 10))
    intake.service = ui.list(
      "menu",
      menu.size,
      intake.service,
      takes_focus: false,
      height: rows,
      i => { widgets.service_row(menu[i]) },
    )
    widgets.key_line("↑↓ service, Enter list openings, Esc back")
    if ui.is_pressed(:escape) { next = :board }
    if is_entered {
      name = unicode.trim(intake.client)
      client = if name.is_empty() { "Walk-in" } else { name }
      next = list_openings(edit desk, Caller { client, service: menu[intake.service] })
    }
  })

  next
}

// The list isn't searched again as the clock ticks, since the choice could then change just as
// Enter is pressed. The chosen start is checked whenever it's drawn, and when it's booked.
pub type Listing {
  caller: Caller,
  only_waits: Bool,
  date: Date,
  found: List<Opening>,
  undecided: Size,
  row: Size = 0,
  // A position in the starts of that row's opening.
  start: Size = 0,
}

fn Listing.new(desk: Desk, caller: Caller, only_waits: Bool) -> Listing {
  day = caller.rest_of_book(desk).day(desk.date)
  all = openings.find(day, caller.service, desk.floor(), as_booked: caller.others(desk))
  found = all.found.filter(opening => not (only_waits and opening.fit is :alone))
  Listing { caller, only_waits, date: desk.date, found, undecided: all.undecided }
}

// Lists the open day's openings, starting from the one that's nearest to `wanted`. It goes back to
// the board if the caller has an appointment that can no longer move.
pub fn list_openings(
  edit desk: Desk,
  caller: Caller,
  only_waits: Bool = false,
  wanted: Cursor? = none,
) -> Screen {
  var listing = Listing(desk, caller, only_waits) catch refused {
    desk.notice = :problem(refused.message)
    return :board
  }

  if wanted is some(cursor) { listing.choose_nearest(cursor) }
  :openings(listing)
}

fn Listing.chosen(self) -> Appointment? {
  opening = try @found.get(@row)
  @caller.request(opening.stylist, opening.starts[@start])
}

// Goes to the first start that's at least this many minutes away, or to the end of the opening.
fn Listing.nudge(edit self, minutes: Int) {
  starts = @found.get(@row)?.starts else return
  target = starts[@start] + minutes
  @start = if minutes > 0 {
    starts.find_where(start => start >= target) else (starts.size - 1)
  } else {
    starts.find_last_where(start => start <= target) else 0
  }
}

pub fn show_openings(edit desk: Desk, edit listing: Listing) -> Screen? {
  caller = copy listing.caller
  widgets.title_bar(desk, "Openings for {caller.client}: {caller.service.name}")
  offer.preview(desk, caller, listing.chosen(), () => opening_rows(desk, edit listing))
  widgets.key_line("↑↓ opening, ←→ start, <> hour, [] day, \{} week, Enter book, Esc back")

  if ui.is_pressed(:left) { listing.nudge(-1) }
  if ui.is_pressed(:right) { listing.nudge(1) }
  if ui.is_pressed(:char('<')) { listing.nudge(-60) }
  if ui.is_pressed(:char('>')) { listing.nudge(60) }
  widgets.day_keys(edit desk)
  if listing.date != desk.date { return list_openings(edit desk, caller, listing.only_waits) }
  if ui.is_pressed(:escape) {
    return if caller.called is some(row) { :calls(CallList { row }) } else { :board }
  }

  if listing.chosen() is some(request) and ui.is_pressed(:enter) {
    if offer.accept(edit desk, caller, request) { return :board }
    return list_openings(edit desk, caller, listing.only_waits, Cursor.on(request))
  }

  none
}

fn Listing.choose_nearest(edit self, wanted: Cursor) {
  var best: (Bool, Int)? = none
  for row, opening in @found {
    for position, start in opening.starts {
      distance = (opening.stylist != wanted.stylist, (start - wanted.minute).abs())
      if best is some(nearest) and nearest <= distance { continue }
      (best, @row, @start) = (distance, row, position)
    }
  }
}

fn opening_rows(desk: Desk, edit listing: Listing) {
  if listing.undecided > 0 {
    starts = listing.undecided.with_noun("start", "starts")
    ui.label("Left out, as too tangled to check: {starts}", style: widgets.bad)
  }

  if listing.found.is_empty() {
    verdict = if listing.undecided > 0 { "No other start fits." } else { "None on this day." }
    return ui.label("{verdict} Press ] to try the next day.")
  }

  row = ui.list("openings", listing.found.size, listing.row, height: :at_most(6), i => {
    opening = listing.found[i]
    (first, last) = (opening.starts[0], opening.starts[opening.starts.size - 1])
    range = if first == last { "" } else { " to {time_text(last)}" }
    ui.row(gap: 2, () => {
      ui.label(desk.salon.stylists[opening.stylist].name, width: :fixed(12))
      ui.label("{time_text(first).pad_start(5)}{range}", width: :fixed(14))
      match opening.fit {
        :inside(client) => ui.label("inside {client}'s wait", style: good)
        :around(client) => ui.label("with {client} inside its wait", style: good)
        :alone => ui.label("free time")
      }

      match (opening.slides_rinse, opening.slides_lunch) {
        (true, true) => ui.label("(slides rinse, lunch)", style: muted)
        (true, false) => ui.label("(slides a rinse)", style: muted)
        (false, true) => ui.label("(slides a lunch)", style: muted)
        (false, false) => {}
      }
    })
  })

  if row != listing.row { (listing.row, listing.start) = (row, 0) }
}
