import random
import system { FakeDisk }
import ./clock { time_text }
import ./samples { color, cut, maya, on_friday, request }
import ./typist { Typist, clear, down, escape, right }

with Fs, Disk, FileInfo, FileControl = FakeDisk.new()

fn nested() -> Typist {
  Typist([request("Ann", color(), maya, "9:00"), request("Bo", cut(), maya, "9:30")])
}

test "a new stylist gets a lane" {
  var typist = nested()
  typist.sees("wa\r", "Name can't be blank.")
  typist.sees("maya\r", "There's already a stylist called Maya.")
  typist.sees("{clear}Kim\t{clear}9-5\r", "Monday needs 24-hour times")
  typist.sees("{clear}9:30-17\r", "Saved.")
  expect times_under(typist.screen, "Mon").last_items(2) == ["9:30", "17:00"]
  typist.sees(escape, "Kim       ·····")
}

test "a week of long hours is shown in full at 80 columns" {
  christopher = Stylist { name: "Christopher", hours: [parse_span("10:30-18:30"); 7] }
  var typist = Typist.open(Salon(3, 2, [christopher], []), on_friday("8:00"))
  typist.sees("w", "Christopher")
  expect typist.screen.count("10:30") == 7 and typist.screen.count("18:30") == 7
}

// The times that stand under one weekday's heading, from the top down.
fn times_under(screen: Str, weekday: Str) -> List<Text> {
  rows = screen.lines()
  top = rows.find_where(row => row.contains("Stylist")) else panic("the table has headings")
  first = rows[top].find_bytes(weekday) else panic("each weekday has a heading")
  rows[top + 1..].flat_map(row => {
    rest = row.pad_end(first).char_list()[first..].map(char => "{char}").join("")
    rest.cut(' ').0.split('-').filter(time => time.contains(":")).map(time => "{time}")
  })
}

test "whatever the names and the hours, each start and end is under its day" (seed: u64) {
  var rng = random.new(seed), stylists = List<Stylist>()
  for _ in 0..1 + rng.below(8) {
    var stylist = Stylist { name: "N".repeat(1 + rng.below(40)), hours: [none; 7] }
    for edit shift in stylist.hours {
      start = rng.below(24 * 60)
      if rng.below(7) > 0 {
        shift = Span { start, end: start + 1 + rng.below(24 * 60 - start) }
      }
    }

    stylists.push(stylist)
  }

  var typist = Typist.open(Salon(3, 2, stylists, []), on_friday("8:00"))
  typist.session.resize((each(80, 81 + rng.below(80)), 24))
  typist.press("w")
  for day, weekday in weekdays {
    shifts = stylists.filter_map(stylist => stylist.hours[day])
    expect times_under(typist.screen, weekday[..3])
      == shifts.flat_map(shift => [time_text(shift.start), time_text(shift.end)])
  }
}

test "hours can't be taken from under a booking, until it's over" {
  var typist = nested()
  typist.sees("w\r\t\t\t\t\t{clear}\r", "Ann is booked for 9:00-10:30 on Friday 8 January 2027.")
  typist.now = on_friday("10:30")
  typist.sees("\r", "Saved.")
  typist.sees(escape, "Ann: Color with Maya")
}

test "a chair or a basin can't go while it's needed" {
  var typist = nested()
  typist.sees("c{clear}-1\r", "Chairs can't be -1.")
  typist.sees("{clear}1\r", "Friday 8 January 2027: No chair is free at 9:30.")
  typist.sees("{clear}2\t{clear}0\r", "Friday 8 January 2027: No basin is free at 10:00.")
  typist.now = on_friday("10:10")
  typist.sees("\r", "0 basins")
}

test "a client is reseated when their chair goes, unless they're sitting in it" {
  var typist = nested()
  typist.sees("xy", "chair 2")
  typist.now = on_friday("9:31")
  typist.sees("c{clear}1\r", "Somebody is in chair 2 now.")
  typist.now = on_friday("9:30")
  typist.sees("\r", "chair 1")
}

test "callers can still be booked if the clock is set back to before a chair went" {
  var typist = nested()
  typist.now = on_friday("10:00")
  typist.sees("c{clear}1\r", "Saved.")
  typist.now = on_friday("9:29")
  typist.sees(right, "The clock went back.")
  typist.sees("bCy\r\r", "Booked Cy with Maya, 10:30-11:00.")
  typist.now = on_friday("10:05")
  typist.sees(right, "today 10:05")
  expect not typist.screen.contains("The clock went back.")
}
