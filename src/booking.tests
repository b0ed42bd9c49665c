import random
import system { FakeDisk }
import ./clock { Now, parse_span }
import ./model
import ./refusal { Refused }
import ./salon { Salon }
import ./samples {
  agree_to, all_day_salon, ann, at, cut, friday, lunch_rule, lunches_on, maya, on_friday, request,
  saturday, tangled_salon, with_lunch,
}
import ./storage
import ./stylist { Stylist }
import ./typist { Typist, down, escape, left, right }

with Fs, Disk, FileInfo, FileControl = FakeDisk.new()

test "a caller's cut is tucked into a wait, and saved" {
  var typist = Typist([ann()])
  typist.sees("bBo\r", "Maya           9:30           inside Ann's wait")
  expect typist.screen.contains("Bo████") and storage.load(".", typist.now) is none
  typist.sees("\r", "Booked Bo with Maya, 9:30-10:00.")
  expect storage.load(".", typist.now) == typist.app.desk.salon
  typist.press(left)
  expect not typist.screen.contains("Booked")
}

test "an offer says which rinse it would slide" {
  var typist = Typist([ann()])
  typist.sees("bBo\r" + down + right, "Bo with Maya, 9:40-10:10. Ann: Rinse at 10:10, not 10:00.")
  typist.sees(escape, "Ann: Color with Maya, 9:00-10:30")
}

test "a caller can choose another day and hour" {
  var typist = Typist([ann()])
  typist.sees("b{down}\r]]\r", "None on this day.")
  typist.sees("[>>>>><\r", "Booked Walk-in with Maya, 10:30-12:00.")
  expect typist.screen.contains("Saturday")
}

test "an opening that passes while it's on the screen isn't booked" {
  var typist = Typist([ann()])
  typist.press("bBo\r")
  typist.now = on_friday("9:31")
  typist.sees("\r", "That time has passed.")
  expect storage.load(".", typist.now) is none
  typist.sees("\r", "Booked Bo with Maya, 9:31-10:01.")
}

test "a booking that can't be saved isn't made" {
  var typist = Typist([ann()])
  Fs.free_bytes = 0
  typist.sees("bBo\r\r", "Not saved")
  expect typist.app.desk.day().appointments.size == 1
}

test "a day that's too tangled to search isn't called full" {
  // Twelve rinses fill the basin until closing time.
  var salon = tangled_salon(0, 1, friday, clients: 12)
  var typist = Typist.open(salon, on_friday("8:00"))
  typist.sees("b\r", "Left out, as too tangled to check: ")
  expect typist.screen.contains("No other start fits.")
  expect not typist.screen.contains("None on this day")
  expect salon.book(friday, request("Bo", salon.menu[0], 12, "9:00"), typist.now) fails Refused {
    message: "Too many rinses would have to move to tell whether that fits.",
  }
}

// The times at which a cut is offered with Maya on the open day.
fn Typist.mayas_starts(self) -> List<Int> {
  found = Listing(@app.desk, Caller { client: "Bo", service: cut(20) }, false).found
  found
    .filter(opening => opening.stylist == maya)
    .flat_map(opening => opening.starts.map(start => Int(start)))
    .sorted()
}

test "lunch slides for a caller, as far as its window goes, and comes forward again" {
  var typist = Typist.open(with_lunch(all_day_salon(), maya), on_friday("8:00"))
  typist.sees("]bAnn{down}\r", "Maya          11:05 to 12:00  free time  (slides a lunch)")
  typist.sees(down.repeat(3) + ">", "Ann with Maya, 12:00-13:00. Maya: Lunch at 13:00, not 12:00.")
  typist.sees("\r", "Booked Ann with Maya, 12:00-13:00. Maya: Lunch at 13:00, not 12:00.")
  expect typist.mayas_starts().filter(start => at("11:40") <= start <= at("13:30"))
    == [at("11:40"), at("13:30")]
  typist.sees("xy", "Canceled Ann's appointment. Maya: Lunch at 12:00, not 13:00.")
  expect lunches_on(typist.app.desk.salon, saturday) == "12:00-12:30"
}

test "an opening that slides both a rinse and a lunch says so" {
  salon = all_day_salon([ann()])
  var typist =
    Typist.open(with_lunch(salon, maya, lunch_rule(30, "10:30", "11:00")), on_friday("8:00"))
  typist.sees("]bBo\r", "Maya           9:45 to 9:55   inside Ann's wait  (slides rinse, lunch)")
  typist.press(down + "\r")
  expect typist.app.desk.notice == :done(
    "Booked Bo with Maya, 9:45-10:05. Ann: Rinse at 10:05, not 10:00. "
      + "Maya: Lunch at 10:35, not 10:30."
  )
}

test "a walk-in can slide a lunch until it has begun" {
  (clock, first) = each(("12:00", "12:00"), ("12:01", "12:30"))
  typist = Typist.open(with_lunch(all_day_salon(), maya), on_friday(clock))
  expect typist.mayas_starts()[0] == at(first)
}

// Lists the caller's openings on the open day, compares them with the model's, and books one.
fn serve(edit desk: Desk, caller: Caller, only_waits: Bool, edit rng: random.Rng) {
  // In a move, stylists come free at new times, since the rinses that had made way come forward.
  rest = caller.rest_of_book(desk).day(desk.date)
  others = rest.appointments
  var expected = List<(Int, Int)>()
  for (stylist, start) in model.starts_that_fit(rest, caller.service, desk.floor()) {
    day = caller.booked(desk, caller.request(stylist, start)).day(desk.date)
    added = day.appointments[others.size]
    is_nested = day.appointments[..others.size].any(other => {
      other.stylist == stylist and other.start() < added.end() and start < other.end()
    })

    if is_nested or not only_waits { expected.push((stylist, start)) }
  }

  found = Listing(desk, caller, only_waits).found
  for opening in found {
    for start in opening.starts {
      salon = caller.booked(desk, caller.request(opening.stylist, start))
      expect opening.slides_rinse == (retimed(desk.salon, salon, desk.date, caller).size > 0)
    }
  }

  starts = found.flat_map(opening => {
    opening.starts.map(start => (Int(opening.stylist), Int(start)))
  })

  model.expect_full_offer(starts, expected, rest, desk.floor())
  (stylist, start) = rng.choice(starts.first_items(6)) else return
  accept_and_check_notice(edit desk, caller, caller.request(stylist, start))
}

// The notice names just the clients and the lunches whose times have changed, whichever day they're
// on.
fn accept_and_check_notice(edit desk: Desk, caller: Caller, wanted: Appointment) {
  was = copy desk.salon
  expect offer.accept(edit desk, caller, wanted)
  :done(notice) = desk.notice else panic("a booking leaves a notice")
  for date in [friday, saturday] {
    clients = was.day(date).appointments.map(booked => booked.client)
    named = clients.filter(client => notice.contains("{client}: "))
    expect named == retimed(was, desk.salon, date, caller)
    for lunch in was.day(date).lunches {
      start = desk.salon.day(date).lunch_of(lunch.stylist)?.start else panic("a lunch is lost")
      slide = "Stylist {lunch.stylist}: Lunch at {time_text(start)}, not {time_text(lunch.start)}."
      expect notice.contains(slide) == (start != lunch.start)
    }
  }
}

// The clients, apart from the caller, who have a stage at a new time. No two share a name.
fn retimed(was: Salon, changed: Salon, date: Date, caller: Caller) -> List<Text> {
  times = Map.of(changed.day(date).appointments, booked => (booked.client, booked.times))
  was.day(date).appointments
    .filter(booked => booked.client != caller.client and times[booked.client] != booked.times)
    .map(booked => booked.client)
}

// Changes the seats or somebody's hours and lunch, unless that's refused.
fn rearrange(edit desk: Desk, edit rng: random.Rng) {
  var salon = copy desk.salon
  if rng.below(2) == 0 {
    (chairs, basins) = (rng.below(4), rng.below(3))
    _ = agree_to(agreed => salon.set_room(chairs, basins, desk.now, agreed)) catch Refused(_) {
      return
    }
  } else {
    id = rng.below(3)
    stylist = random_stylist(id, edit rng)
    _ = agree_to(agreed => salon.set_stylist(id, stylist, desk.now, agreed)) catch Refused(_) {
      return
    }
  }

  expect desk.commit(salon, "Saved.")
}

fn random_stylist(id: Int, edit rng: random.Rng) -> Stylist {
  var stylist = Stylist { name: "Stylist {id}", hours: [none; 7], changed_at: on_friday("0:00") }
  for edit shift in stylist.hours { shift = model.random_shift(edit rng) }
  if rng.below(2) == 0 { stylist.lunch = model.random_lunch_rule(edit rng) }
  stylist
}

// Nests or reschedules one of the open day's appointments, or cancels it if it has begun.
fn change_one(edit desk: Desk, edit rng: random.Rng) {
  day = desk.day()
  if day.appointments.is_empty() { return }
  index = rng.below(day.appointments.size)
  caller = Caller.of_booked(desk, index)
  if day.appointments[index].start() < desk.floor().now {
    var salon = copy desk.salon
    salon.cancel(desk.date, index, desk.now)
    expect desk.commit(salon, "Canceled.", caller.giving_up)
    return
  }

  desk.open_day([friday, saturday][rng.below(2)])
  serve(edit desk, caller, rng.below(2) == 0, edit rng)
}

test "whatever changes, callers are offered just what fits, and the book reopens" (seed: u64) {
  set_time_limit(120s)
  var rng = random.new(seed)
  salon = Salon(3, 2, List.filled_by(3, id => random_stylist(id, edit rng)), [])
  var desk = Desk(".", salon, on_friday("0:00"))
  storage.save(".", salon)
  for turn in 0..30 {
    desk.set_clock(Now { ..desk.now, minute: desk.now.minute + rng.below(2) })
    if turn == 20 { desk.set_clock(Now { date: saturday, minute: 0 }) }
    desk.open_day(if rng.below(4) == 0 { [friday, saturday][rng.below(2)] } else { desk.now.date })
    match rng.below(4) {
      0 => rearrange(edit desk, edit rng)
      // The model is too slow for a longer day.
      1 | 2 if desk.day().appointments.size < 6 => {
        caller = Caller { client: "Client {turn}", service: model.random_service(edit rng) }
        serve(edit desk, caller, false, edit rng)
      }
      else => change_one(edit desk, edit rng)
    }

    expect storage.load(".", desk.now) == desk.salon
  }
}
