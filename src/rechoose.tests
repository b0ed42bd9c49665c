import system { FakeDisk }
import ./appointment { Appointment }
import ./clock { parse_span }
import ./salon { Salon }
import ./samples {
  all_day_salon, ann, color, color_and_cut, cut, lunch_rule, maya, on, on_friday, request, restyle,
  roots_and_ends, saturday, service_of, set, sunday, times_of, with_lunch,
}
import ./service { Stage }
import ./stylist { Stylist }
import ./typist { Typist, clear, down, escape, right, up }

with Fs, Disk, FileInfo, FileControl = FakeDisk.new()

fn book_of(requests: [Appointment]) -> Salon {
  var salon = all_day_salon(requests)
  trim = service_of("Trim", [Stage.work("Trim", 10)])
  salon.menu = [trim, cut(20), restyle(), color(), color_and_cut()]
  salon
}

// It's Friday, and the cursor is on Saturday's first client.
fn tomorrow_in(salon: Salon) -> Typist {
  var typist = Typist.open(salon, on_friday("8:00"))
  typist.press("]")
  typist
}

// What the list says beside each service.
fn Typist.rows(self) -> List<Text> {
  @screen.lines()
    .filter_map(line => (try line.strip_prefix("│")).trim_suffix("│").words().list().join(" "))
}

test "the list says when she'd leave, Esc changes nothing, and Enter saves" {
  salon = book_of([ann(cut(20), "10:00")])
  var typist = tomorrow_in(salon)
  typist.sees("e", "Ann: Cut with Maya, 10:00-10:20.")
  expect typist.rows() == [
    "Trim leaves at 10:10",
    "Cut leaves at 10:20",
    "Restyle leaves at 11:00",
    "Color leaves at 11:30",
    "Color and cut leaves at 11:50",
  ]
  typist.sees(down, "·Ann█████████·")
  typist.sees(escape, "·Ann█·")
  expect typist.is_unchanged(salon)

  typist.sees("e{down}\r", "Changed Ann: Restyle with Maya, 10:00-11:00.")
  typist.restart()
  typist.sees("]p", "1 appointment, 60 min of work")
  typist.sees("", "10:00-11:00  Ann     Restyle")
}

test "a service that doesn't fit says why, and the list stays open" {
  salon = book_of([ann(cut(20), "10:00"), request("Bo", cut(20), maya, "10:30")])
  var typist = tomorrow_in(salon)
  typist.sees("e{down}\r", "\n Maya's hands are busy at 10:30.")
  expect typist.rows()[2] == "Restyle Maya's hands are busy at 10:30."
    and typist.is_unchanged(salon)

  typist.sees("{down}\r", "Changed Ann: Color with Maya, 10:00-11:30.")
  expect typist.app.desk.day().appointments.map(times_of)
    == ["10:30 10:50", "10:00 10:30 11:00 11:10 11:30"]
}

test "a wait can't take the only chair from the next client" {
  var salon = book_of([ann(cut(20), "10:00"), request("Bo", cut(20), maya, "10:30")])
  salon.set_room(1, 2, on_friday("8:00"))
  var typist = tomorrow_in(salon)
  typist.sees("e{down}{down}\r", "\n No chair is free at 10:30.")
  expect typist.is_unchanged(salon)
}

test "a rinse that comes forward or slides is named before and after Enter" {
  var typist = tomorrow_in(book_of([ann(), request("Bo", cut(20), maya, "9:45")]))
  typist.press(right)
  for (key, verdict) in [
    (up, "Bo: Trim with Maya, 9:45-9:55. Ann: Rinse at 10:00, not 10:05."),
    (down, "Bo: Cut with Maya, 9:45-10:05. Ann: Rinse at 10:05, not 10:00."),
  ] {
    typist.sees("e{key}", verdict)
    typist.sees("\r", "Changed {verdict}")
  }
}

test "her own rinse is named if it moves" {
  quick = service_of("Quick", [color().stages[0], Stage.wait("Develop", 20, 40), color().stages[2]])
  var typist = tomorrow_in(book_of([ann(quick)]))
  verdict = "Ann: Color with Maya, 9:00-10:30. Ann: Rinse at 10:00, not 9:50."
  typist.sees("e{down.repeat(3)}", verdict)
  typist.sees("\r", "Changed {verdict}")
}

test "a lunch slides to let a service in, but only within its window" {
  strict = with_lunch(book_of([ann(cut(20), "11:40")]), maya, lunch_rule(latest: "12:30"))
  var typist = tomorrow_in(strict)
  typist.sees("e{down}\r", "\n Maya's lunch is in the way at 12:00.")
  expect typist.is_unchanged(strict)

  typist = tomorrow_in(with_lunch(strict, maya))
  verdict = "Ann: Restyle with Maya, 11:40-12:40. Maya: Lunch at 12:40, not 12:00."
  typist.sees("e{down}", verdict)
  typist.sees("\r", "Changed {verdict}")
}

test "the new service has to end within the stylist's hours" {
  var typist = tomorrow_in(book_of([ann(cut(20), "17:00")]))
  typist.press("e")
  expect typist.rows()[3] == "Color That's outside Maya's hours."
  typist.sees("{down}\r", "Changed Ann: Restyle with Maya, 17:00-18:00.")
}

test "a service can be changed while it's under way, but not once it's over" {
  var typist = Typist.open(book_of([ann()]), on(saturday, "9:40"))
  typist.press("e")
  expect typist.rows()[2] == "Restyle That would miss the Rinse, due 10:00 to 10:15."
  typist.sees("{down}\r", "10:00-10:10  Rinse")
  typist.sees("", "10:10-10:30  Cut")
  typist.sees("", "10:30-10:50  Blow-dry")

  typist.now = on(saturday, "10:50")
  typist.sees("e", "Ann's appointment is over.")
  expect typist.app.screen is :board
}

// Ann has the first service at 9:00, and the second is the only one on the menu.
fn changing(booked: Frozen<Service>, chosen: Frozen<Service>, clock: Str) -> Typist {
  var salon = all_day_salon([ann(booked)])
  salon.menu = [chosen]
  Typist.open(salon, on(saturday, clock))
}

fn Typist.is_refused(edit self, reason: Str) {
  salon = copy @app.desk.salon
  @press("e\r")
  expect @rows() == ["{salon.menu[0].name} {reason}"] and @is_unchanged(salon)
}

test "color that's on can't become a service that drops or delays its rinse" {
  var typist = changing(color(), each(set(), roots_and_ends()), each("9:30", "9:40", "10:00"))
  typist.is_refused("That would miss the Rinse, due 10:00 to 10:15.")
}

test "a rinse that's several stages away is kept too" {
  chosen = each(
    set(),
    color(),
    roots_and_ends(ends: Stage.work("Ends", 30)),
    roots_and_ends(second_wait: Stage.wait("Develop", 20, 25)),
  )
  var typist = changing(roots_and_ends(), chosen, each("9:40", "10:05", "10:20"))
  typist.is_refused("That would miss the Rinse, due 10:20 to 10:25.")
}

test "with no rinse to come, a refusal names the work that ends her wait" {
  var typist = changing(set(), restyle(), "9:40")
  typist.is_refused("That would miss the Comb-out, due 10:00 to 10:15.")
}

test "she keeps the overlap of each wait before her rinse" {
  chosen = roots_and_ends(second_wait: Stage.wait("Develop", 12, 20))
  var typist = changing(roots_and_ends(), chosen, "9:40")
  typist.sees("e\r", "10:22-10:32  Rinse")
  typist.sees("", "next stage due 10:22 to 10:25")
}

test "work that a new service moves to a basin then counts as her rinse" {
  at_basin = roots_and_ends(ends: Stage.work("Ends", 10, :basin))
  var salon = all_day_salon([ann(roots_and_ends())])
  salon.menu = [at_basin, service_of("Roots", at_basin.stages[..3])]
  var typist = Typist.open(salon, on(saturday, "9:40"))
  typist.sees("e\r", "Changed Ann: Roots and ends with Maya, 9:00-10:50.")
  typist.sees("e{down}\r", "Changed Ann: Roots with Maya, 9:00-10:10.")
}

test "with no color on, she needs no rinse" {
  (booked, chosen, clock, times) = each(
    (color(), set(), "9:29", "9:00 9:30 10:00 10:15"),
    (color(), restyle(), "9:29", "9:00 10:00"),
    (set(), color(), "9:40", "9:00 9:30 10:00 10:10 10:30"),
  )
  var typist = changing(booked, chosen, clock)
  typist.sees("e\r", "Changed Ann: {chosen.name} with Maya")
  expect typist.app.desk.day().appointments.map(times_of) == [times]
}

test "a list that's left open follows the clock" {
  (now, refusal) = each(
    (on(saturday, "10:11"), "That would change what has already happened."),
    (on(saturday, "10:20"), "Ann's appointment is over."),
    (on(sunday, "8:00"), "Ann's appointment is over."),
  )
  salon = book_of([ann(cut(20), "10:00")])
  var typist = tomorrow_in(salon)
  typist.sees("e{up}", "Ann: Trim with Maya, 10:00-10:10.")
  typist.now = now
  typist.sees("\r", "\n {refusal}")
  expect typist.rows()[0] == "Trim {refusal}" and typist.is_unchanged(salon)
}

test "a list that's open at midnight stays with its client" {
  var salon = book_of([])
  salon.set_stylist(
    maya,
    Stylist { name: "Maya", hours: [parse_span("9-24"); 7] },
    on_friday("8:00"),
  )
  salon.book(saturday, ann(cut(20), "23:40"), on_friday("8:00"))
  salon.book(sunday, request("Bo", cut(20), maya, "23:40"), on_friday("8:00"))
  var typist = Typist.open(salon, on(saturday, "23:59"))
  typist.press("e")
  expect typist.rows()[1..3] == ["Cut leaves at 24:00", "Restyle That's outside Maya's hours."]
  typist.now = on(sunday, "0:00")
  typist.sees("\r", "\n Ann's appointment is over.")
  typist.sees(escape, "Sunday 10 January 2027  today 0:00")
  expect typist.is_unchanged(salon)
}

test "she takes a service as it is now, and the list starts at the top if hers has gone" {
  var typist = tomorrow_in(book_of([ann(cut(20), "10:00")]))
  (lengthen_cut, remove_cut) = ("s{down}\r\r\t{clear}30\rs{escape}", "s{down}xy{escape}")
  typist.sees(lengthen_cut, "Ann: Cut with Maya, 10:00-10:20")
  typist.sees("e\r", "Changed Ann: Cut with Maya, 10:00-10:30.")
  typist.sees(remove_cut + "e", "Ann: Trim with Maya, 10:00-10:10.")
}

test "e says so if there are no services" {
  var salon = book_of([ann(cut(20), "10:00")])
  salon.menu = []
  var typist = tomorrow_in(salon)
  typist.sees("e", "There are no services to change to.")
  expect typist.app.screen is :board
}

test "e does nothing if nobody is selected" {
  var typist = tomorrow_in(with_lunch(book_of([]), maya))
  before = copy typist.screen
  typist.press("e")
  expect typist.screen == before
}
