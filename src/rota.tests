import random
import system { FakeDisk }
import time { Date }
import ./salon { Salon }
import ./samples {
  all_day_salon, ann, color, cut_in_anns_wait, friday, lunches_on, maya, on_friday, restyle,
  saturday, with_lunch,
}
import ./storage
import ./typist { Typist, clear, down, escape, hours_keys, lunch_keys, next_day, weekly_keys }

with Fs, Disk, FileInfo, FileControl = FakeDisk.new()

test "a new stylist gets a lane" {
  var typist = Typist(cut_in_anns_wait(30))
  typist.sees("wa\r", "Name can't be blank.")
  typist.sees("maya\r", "There's already a stylist called Maya.")
  typist.sees("{clear}Kim\t{clear}9-5\r", "Monday needs 24-hour times")
  typist.sees("{clear}9:30-17\r", "Saved.")
  expect times_under(typist.screen, "Mon").last_items(2) == ["9:30", "17:00"]
  typist.sees(escape, "Kim       ·····")
}

test "a week of long hours is shown in full at 80 columns" {
  christopher = Stylist { name: "Christopher", hours: [parse_span("10:30-18:30"); 7] }
  var typist = Typist.open(Salon(3, 2, [christopher], []), on_friday("8:00"))
  typist.sees("w", "Christopher")
  expect typist.screen.count("10:30") == 7 and typist.screen.count("18:30") == 7
}

// The times that stand under one weekday's heading, from the top down.
fn times_under(screen: Str, weekday: Str) -> List<Text> {
  rows = screen.lines()
  top = rows.find_where(row => row.contains("Stylist")) else panic("the table has headings")
  first = rows[top].find_bytes(weekday) else panic("each weekday has a heading")
  rows[top + 1..].flat_map(row => {
    rest = row.pad_end(first).char_list()[first..].map(char => "{char}").join("")
    rest.cut(' ').0.split('-').filter(time => time.contains(":")).map(time => "{time}")
  })
}

test "whatever the names and the hours, each start and end is under its day" (seed: u64) {
  var rng = random.new(seed), stylists = List<Stylist>()
  for _ in 0..1 + rng.below(8) {
    var stylist = Stylist { name: "N".repeat(1 + rng.below(40)), hours: [none; 7] }
    for edit shift in stylist.hours {
      start = rng.below(24 * 60)
      if rng.below(7) > 0 {
        shift = Span { start, end: start + 1 + rng.below(24 * 60 - start) }
      }
    }

    stylists.push(stylist)
  }

  var typist = Typist.open(Salon(3, 2, stylists, []), on_friday("8:00"))
  typist.session.resize((each(80, 81 + rng.below(80)), 24))
  typist.press("w")
  for day, weekday in weekdays {
    shifts = stylists.filter_map(stylist => stylist.hours[day])
    expect times_under(typist.screen, weekday[..3])
      == shifts.flat_map(shift => [time_text(shift.start), time_text(shift.end)])
  }
}

test "hours can't be taken from under a booking, until it's over" {
  var typist = Typist(cut_in_anns_wait(30))
  typist.sees(
    weekly_keys(maya, ["Friday"], ""),
    "Ann is booked for 9:00-10:30 on Friday 8 January 2027.",
  )
  typist.now = on_friday("10:30")
  typist.sees("\r", "Saved.")
  typist.sees(escape, "Ann: Color with Maya")
}

test "a lunch is entered with the stylist, and stays in their form" {
  var typist = Typist.open(all_day_salon(), on_friday("8:00"))
  typist.sees(lunch_keys("30", "12", "13"), "Saved.")
  typist.sees("\r\r", "Maya's lunch is 30 min, starting from 12:00 to 13:00.")
  typist.now = on_friday("12:01")
  typist.sees(escape + lunch_keys("30", "14", "15"), "Saved.")
  expect [friday, saturday].map(date => lunches_on(typist.app.desk.salon, date))
    == ["12:00-12:30", "14:00-14:30"]
  expect storage.load(".", typist.now) == typist.app.desk.salon
}

// The message that starts with "Saved.", however it's wrapped.
fn Typist.saved_message(self) -> Text {
  rest = @screen.cut_text("Saved.").1 else panic("it was saved")
  ("Saved." + rest.cut_text("a add a stylist").0).words().list().join(" ")
}

test "a lunch that's never due is saved, and every day is named in full" {
  stylists =
    List.filled_by(each(3, 20), id => Stylist { name: "S{id}", hours: [parse_span("9-18"); 7] })
  var typist = Typist.open(Salon(3, 2, stylists, []), on_friday("8:00"))
  typist.press(lunch_keys("30", "1", "2"))
  days = "Monday, Tuesday, Wednesday, Thursday, Friday, Saturday and Sunday"
  expect typist.saved_message()
    == "Saved. S0 has no lunch on {days}, as those hours don't cover 1:00-2:30."
}

test "a short day is named as having no lunch, but a day off isn't" {
  var typist = Typist.open(with_lunch(all_day_salon(), maya), on_friday("8:00"))

  // Saturday ends at 13:00, and Sunday is off.
  short_week = "\r{"\t".repeat(6)}{clear}9-13\t{clear}\r"
  typist.press("w{short_week}")
  expect typist.saved_message()
    == "Saved. Maya has no lunch on Saturday, as those hours don't cover 12:00-13:30."
  typist.press("{down}{short_week}")
  expect typist.saved_message() == "Saved."
}

// Each end is within a minute of where the usual lunch needs it, or well clear.
fn hours_near_lunch(edit rng: random.Rng) -> Text {
  (starts, ends) = (["9", "11:59", "12", "12:01"], ["13:29", "13:30", "13:31", "18"])
  "{starts[rng.below(4)]}-{ends[rng.below(4)]}"
}

fn Typist.works_through_lunch(self, date: Date) -> Bool {
  salon = @app.desk.salon
  salon.stylists[maya].lunch is not none
    and salon.lanes(date).has(maya)
    and salon.day(date).lunch_of(maya) is none
}

test "whatever the hours, the owner is told of just the days that lack a lunch" (seed: u64) {
  set_time_limit(120s)
  var rng = random.new(seed), keys = "w\r"
  for _ in weekdays {
    keys.add("\t{clear}{if rng.below(5) > 0 { hours_near_lunch(edit rng) } else { "" }}")
  }

  var typist = Typist.open(all_day_salon(), on_friday("8:00"))
  typist.press(keys + each("\r", "\t30\t12\t13\r"))
  for date in saturday.through(saturday.with_day(15)) {
    is_named = typist.saved_message().contains(weekdays[date.weekday() - 1])
    expect is_named == typist.works_through_lunch(date)
  }

  // Once in the message, and once on the board.
  typist.sees(escape + next_day + hours_keys(maya, hours_near_lunch(edit rng)), "Saved. Maya works")
  expect typist.screen.count("with no lunch")
    == if typist.works_through_lunch(saturday) { 2 } else { 0 }
}

test "a mistake in a lunch is explained" {
  (minutes, earliest, latest, message) = each(
    ("", "12", "13", "Lunch minutes needs a whole number."),
    ("0", "12", "13", "Lunch minutes has to be from 1 to 1440."),
    ("30", "noon", "13", "Earliest start needs a 24-hour time"),
    ("30", "12", "", "Latest start needs a 24-hour time"),
    ("30", "12", "11:59", "Latest start can't be before 12:00."),
    ("30", "12", "23:31", "Lunch has to end by midnight."),
  )
  var typist = Typist([])
  typist.sees(lunch_keys(minutes, earliest, latest), message)
}

test "a lunch that slides a rinse lists it and asks, and so does taking that lunch away" {
  salon = all_day_salon([ann(color(), "11:30")])
  var typist = Typist.open(salon, on_friday("8:00"))
  typist.sees(lunch_keys("50", "12", "12"), "Saturday 9 January 2027: There's no room for Maya's")
  typist.sees(escape + escape + lunch_keys("40", "12", "12"), "for Maya takes 1 slide. Save it?")
  typist.sees("", "Saturday 9 January 2027: Ann's Rinse from 12:30 to 12:40, with Maya")
  typist.sees("\r" + each("n", escape), "Who works when")
  expect typist.is_unchanged(salon)

  typist.sees(escape + lunch_keys("40", "12", "12") + "y", "Saved.")
  expect typist.saved_times(saturday) == ["11:30 12:00 12:40 12:50 13:10"]
  typist.sees(escape + lunch_keys("", "", ""), "Ann's Rinse from 12:40 to 12:30")
  typist.sees("y", "Saved.")
  expect typist.saved_times(saturday) == ["11:30 12:00 12:30 12:40 13:00"]
}

test "a new lunch that can't begin at its earliest is listed" {
  salon = all_day_salon([ann(restyle(), "12:00")])
  var typist = Typist.open(salon, on_friday("8:00"))
  typist.sees(lunch_keys("30", "12", "13"), "9 January 2027: Maya's Lunch from 12:00 to 13:00\n")
}

test "y doesn't save a lunch that has come to need other slides" {
  salon = all_day_salon([ann(color(), "11:30")], friday)
  var typist = Typist.open(salon, on_friday("12:00"))
  typist.sees(lunch_keys("40", "12", "12:05"), "Ann's Rinse from 12:30 to 12:40")
  typist.now = on_friday("12:01")
  typist.sees("yy", "Time has passed")
  expect typist.is_unchanged(salon)
  typist.sees("\r", "Ann's Rinse from 12:30 to 12:41")
}
