import random
import system { FakeDisk }
import ./clock { time_text }
import ./openings
import ./samples {
  all_day_salon, ann, color, cut, cut_in_anns_wait, friday, hard_to_cover, january, jo, lee,
  lunch_rule, lunches_on, maya, on, on_friday, restyle, saturday, sunday, times_of, with_lunch,
}
import ./sheets
import ./storage
import ./typist {
  Typist, back_tab, clear, cover_keys, down, escape, every_day, hours_keys, lunch_keys, next_day,
  up, weekly_keys,
}

with Fs, Disk, FileInfo, FileControl = FakeDisk.new()

// The first and the last start that a caller is offered for a cut.
fn offered(salon: Salon, stylist: StylistId, date: Date) -> Text? {
  starts = openings.find(salon.day(date), cut(20), salon.floor(date, on_friday("8:00"))).found
    .filter(opening => opening.stylist == stylist)
    .flat_map(opening => opening.starts)
  "{time_text(try starts.min())} {time_text(try starts.max())}"
}

test "days off outlast a change of weekly hours, and the latest entry for a date wins" {
  var typist = Typist.open(all_day_salon(), on_friday("8:00"))
  typist.turn_to(january(11))
  typist.sees(
    hours_keys(jo, "off", last: january(17)),
    "Jo is off from Monday 11 January 2027 through Sunday 17",
  )
  typist.sees(weekly_keys(jo, every_day, "10-16"), "Saved.")
  typist.press(escape)
  typist.turn_to(january(13))
  typist.sees("", "Jo is off.")
  typist.sees(hours_keys(jo, "usual"), "Jo works the usual hours on Wednesday 13 January 2027.")
  expect not typist.screen.contains("Jo is off")

  typist.restart()
  for day in 10..=18 {
    starts = offered(typist.app.desk.salon, jo, january(day))
    expect if day is 10 | 13 | 18 { starts == "10:00 15:40" } else { starts is none }
  }
}

test "a stylist without a lane can be given hours for one date" {
  var typist = Typist.open(all_day_salon(), on_friday("8:00"))
  typist.sees(weekly_keys(lee, ["Sunday"], ""), "Saved.")
  typist.press(escape)
  typist.turn_to(sunday)
  typist.sees(hours_keys(lee, "10-14"), "Saved.")
  typist.restart()
  typist.turn_to(sunday)
  typist.sees("", "Lee works 10:00-14:00.")
  salon = typist.app.desk.salon
  expect offered(salon, lee, sunday) == "10:00 13:40" and offered(salon, lee, january(17)) is none
  expect sheets.for_day(salon, sunday)[lee].starts_with("Lee: Sunday 10 January 2027, 10:00-14:00")
}

test "dated hours and bookings outlast a new name for the stylist and the service" {
  salon = all_day_salon([ann(cut(20), "10:00")])
  var typist = Typist.open(salon, on_friday("8:00"))
  typist.sees(next_day + hours_keys(maya, "10-14"), "Saved.")
  (rename_maya, rename_cut) = ("w\r{clear}Mia\r", "s\rr{clear}Trim\rs")
  typist.sees(rename_maya, "Saved.")
  typist.sees(escape + rename_cut, "Saved Trim.")
  typist.sees(escape, "Mia works 10:00-14:00.")
  typist.sees("", "Ann: Cut with Mia, 10:00-10:20")
}

test "dated hours decide whether lunch is due" {
  var typist = Typist.open(with_lunch(all_day_salon(), maya), on_friday("8:00"))
  typist.sees(next_day + hours_keys(maya, "9-13:29"), "Saved.")
  typist.sees(next_day + hours_keys(maya, "9-13:30"), "Saved.")
  typist.restart()
  expect [saturday, sunday].map(date => lunches_on(typist.app.desk.salon, date))
    == ["", "12:00-12:30"]
}

test "the message and the board say when other hours leave out a stylist's lunch" {
  (keys, news, lunches) = each(
    (hours_keys(maya, "12:15-18"), "Maya works 12:15-18:00 with no lunch", ""),
    (hours_keys(maya, "9-13:15"), "Maya works 9:00-13:15 with no lunch", ""),
    (hours_keys(maya, "9-13:15", waiver: "yes"), "Maya works 9:00-13:15 with no lunch", ""),
    (hours_keys(maya, "9-13:30"), "Maya works 9:00-13:30", "12:00-12:30"),
    (hours_keys(jo, "9-13:15"), "Jo works 9:00-13:15", "12:00-12:30"),
  )
  var typist = Typist.open(with_lunch(all_day_salon(), maya), on_friday("8:00"))
  typist.sees(next_day + keys, "\n {news}.\n Saved. {news} on Saturday")
  expect lunches_on(typist.app.desk.salon, saturday) == lunches
}

test "a lunch that has begun isn't said to be left out" {
  var typist = Typist.open(with_lunch(all_day_salon(), maya), on_friday("12:01"))
  typist.sees(
    hours_keys(maya, "9-13:15"),
    "Maya works 9:00-13:15.\n Saved. Maya works 9:00-13:15 on Friday",
  )
  typist.sees(
    hours_keys(maya, last: saturday),
    "Saved. Maya works 9:00-13:15 with no lunch from Friday",
  )
}

test "a lunch that's waived needn't fit, and has to when the waiver goes" {
  salon = all_day_salon([ann(color(), "11:30")])
  var typist = Typist.open(salon, on_friday("8:00"))
  typist.sees(
    next_day + hours_keys(maya, waiver: "yes"),
    "Maya works the usual hours with no lunch.",
  )
  typist.sees(lunch_keys("50", "12", "12"), "Saved.")
  typist.restart()
  saved = copy typist.app.desk.salon
  expect saved.day(saturday).appointments.map(times_of) == ["11:30 12:00 12:30 12:40 13:00"]
  expect [saturday, sunday].map(date => lunches_on(saved, date)) == ["", "12:00-12:50"]
  typist.sees(
    next_day + hours_keys(maya, waiver: "no"),
    "Saturday 9 January 2027: There's no room for Maya's",
  )
}

test "the form starts on the stylist whose lane has the cursor" {
  var typist = Typist.open(all_day_salon(), on_friday("8:00"))
  typist.sees("{down}hoff\r", "Saved. Jo is off")

  // Her lane has gone, so the cursor is in the first.
  typist.sees("hoff\r", "Saved. Maya is off")
  typist.sees("hoff\r", "Saved. Lee is off")
}

test "the form follows the chosen stylist's entry, and keeps what has been typed" {
  var typist = Typist.open(all_day_salon(), on_friday("8:00"))
  typist.press(hours_keys(maya, "10-14", waiver: "y"))
  typist.sees("h{down}\r", "Saved. Jo works the usual hours on")
  typist.sees("h{down}11-15{up}\r", "Saved. Maya works 11:00-15:00 with no lunch on")
}

// What the open form shows in a field, which is its placeholder if it's empty.
fn Typist.field(self, label: Str) -> Text {
  rest = @screen.cut_text("│ {label}  ").1 else panic("the form has that field")
  rest.cut_text("│").0.trim()
}

test "what's typed is kept past a stylist who already has that entry" {
  (entry, message) =
    each(("off", "Lee is off"), ("\tyes", "Lee works the usual hours with no lunch"))
  var typist = Typist.open(all_day_salon(), on_friday("8:00"))
  typist.sees("]h{down}{entry}\r", "Saved. Jo")
  typist.sees("h{entry}{down}{down}\r", "Saved. {message} on")
  expect typist.app.desk.salon.stylists[maya].dated.is_empty()
}

test "with nothing typed, Hours shows each stylist's entry in turn" {
  var typist = Typist.open(all_day_salon(), on_friday("8:00"))
  typist.sees(next_day + hours_keys(jo, "off"), "Saved. Jo")
  for (key, hours) in [("h", "usual"), (down, "off"), (down, "usual")] {
    typist.press(key)
    expect typist.field("Hours") == hours
  }
}

test "whatever the entries and the keys, just the unedited fields follow the stylist" (seed: u64) {
  var rng = random.new(seed), salon = all_day_salon(), entries = List<List<Text>>()
  texts: List<List<Text>> = [["", "off", "10:00-14:00"], ["", "yes"]]
  for id in 0..3 {
    entry = texts.map(choices => choices[rng.below(choices.size)])
    fields = entry.map(value => Field { label: "", value })
    saved = Entry { hours: read_hours(fields[0]), waives_lunch: read_waiver(fields[1]) }
    salon.set_dates(id, friday, friday, saved, on_friday("8:00"))
    entries.push(entry)
  }

  var typist = Typist.open(salon, on_friday("8:00"))
  var chosen = maya, typed: List<Text?> = [none, none]
  typist.press("h{up}{up}")
  for _ in 0..12 {
    match rng.below(4) {
      0 => {
        typist.press(up)
        chosen = max(chosen - 1, maya)
      }
      1 => {
        typist.press(down)
        chosen = min(chosen + 1, lee)
      }
      else => {
        i = rng.below(2)
        text = texts[i][rng.below(texts[i].size)]
        typist.press("{"\t".repeat(i)}{clear}{text}{back_tab.repeat(i)}")

        // Clearing an empty field edits nothing.
        if text != "" or (typed[i] else entries[chosen][i]) != "" { typed[i] = text }
      }
    }

    for i, (label, placeholder) in [("Hours", "usual"), ("Waive lunch", "no")] {
      text = typed[i] else entries[chosen][i]
      expect typist.field(label) == if text == "" { placeholder } else { text }
    }
  }
}

test "a mistake in the hours or the dates is explained" {
  (keys, message) = each(
    ("[" + hours_keys(maya, "off", last: saturday), "Thursday 7 January 2027 has passed."),
    (next_day + hours_keys(maya, "off", last: friday), "The last date can't be before 2027-01-09."),
    (
      hours_keys(maya, "off", last: Date { year: 2028, month: 1, day: 9 }),
      "That's more than 366 days at once.",
    ),
    ("hoff\t\t{clear}2027-02-30\r", "Last date needs a date"),
    (hours_keys(maya, "14-10"), "a start and a later end"),
    (hours_keys(maya, waiver: "maybe"), "Waive lunch needs yes or no."),
  )
  var typist = Typist([])
  typist.sees(keys, message)
  expect storage.load(".", typist.now) is none
}

test "366 days can be set at once" {
  var typist = Typist([])
  typist.sees(hours_keys(maya, "off", last: Date { year: 2028, month: 1, day: 8 }), "Saved.")
  expect typist.app.desk.salon.stylists[maya].dated.size == 366
}

test "a form that's open past midnight doesn't move on to the new day" {
  var typist = Typist([])
  typist.press("hoff")
  typist.now = on(saturday, "0:00")
  typist.sees("\r", "Friday 8 January 2027 has passed.")
}

test "with no stylists, there's no form" {
  var typist = Typist.open(Salon(3, 1, [], []), on_friday("8:00"))
  typist.sees("h", "There are no stylists yet.")
}

// The lines of the question's list, without their dates.
fn Typist.listed(self) -> List<Text> {
  @screen.lines().filter_map(line => "{try line.cut_text("2027: ").1}")
}

fn Typist.lane(self, stylist: StylistId) -> List<Text> {
  day = @app.desk.day()
  day.lane(stylist).map(i => "{day.appointments[i].client} {day.appointments[i].span().text()}")
}

test "a day off lists its handovers, slides and calls, and saves them only at y" {
  var typist = Typist.open(hard_to_cover(), on_friday("8:00"))
  typist.sees(
    next_day + hours_keys(maya, "off"),
    "This change for Maya takes 2 handovers, 1 slide and 1 call. Save it?",
  )
  expect typist.screen.count("Saturday 9 January 2027: ") == 4
  expect typist.listed() == [
    "Ann's Color at 9:00 goes to Jo",
    "Bo's Cut at 9:30 goes to Lee",
    "Ann's Rinse from 10:00 to 10:05, with Jo",
    "Cy's Restyle at 14:00 goes on To call",
  ]

  typist.sees("\r" + each("n", escape), "Salon Gap Filler")
  expect typist.is_unchanged(hard_to_cover())
  typist.sees(cover_keys(maya), "Maya is off.")
  expect typist.lane(jo) == ["Ann 9:00-10:35", "Flo 9:45-10:05", "Di 14:00-15:00"]
  expect typist.lane(lee) == ["Bo 9:30-9:50", "Ed 14:00-15:00"]
  salon = typist.app.desk.salon
  expect not sheets.for_day(salon, saturday).join("").contains("Cy")
  expect offered(salon, maya, saturday) is none and storage.load(".", typist.now) == salon
}

test "an appointment that's under way stops the change, and finished ones stay" {
  var typist = Typist.open(hard_to_cover(friday), on_friday("8:59"))
  typist.sees(hours_keys(maya, "off"), "Save it?")
  typist.now = on_friday("9:01")
  typist.sees("y", "Ann's appointment is under way.")
  expect typist.is_unchanged(hard_to_cover(friday))

  typist.now = on_friday("11:00")
  typist.press("\r")
  expect typist.listed() == ["Cy's Restyle at 14:00 goes on To call"]
  typist.press("y")
  typist.restart()
  typist.sees("", "Maya      Ann")
  expect typist.lane(maya) == ["Ann 9:00-10:30", "Bo 9:30-9:50"]
  sheet = sheets.for_day(typist.app.desk.salon, friday)[maya]
  expect sheet.starts_with("Maya: Friday 8 January 2027\n2 appointments")
}

test "a handover slides the other stylist's lunch, but only within its window" {
  (latest, listed) = each(
    ("13:00", "Ann's Restyle at 12:00 goes to Jo; Jo's Lunch from 12:00 to 13:00"),
    ("12:30", "Ann's Restyle at 12:00 goes to Lee"),
  )
  salon = all_day_salon([ann(restyle(), "12:00")])
  var typist = Typist.open(with_lunch(salon, jo, lunch_rule(latest: latest)), on_friday("8:00"))
  typist.press(next_day + hours_keys(maya, "off"))
  expect typist.listed().join("; ") == listed
}

test "shorter hours take out just those who are outside them, as they're timed" {
  salon = all_day_salon(cut_in_anns_wait(40))
  var typist = Typist.open(salon, on_friday("8:00"))
  typist.press(next_day + hours_keys(maya, "9-10:30"))
  expect typist.listed()
    == ["Ann's Color at 9:00 goes to Jo", "Ann's Rinse from 10:10 to 10:00, with Jo"]
}

test "going back to the usual hours needs cover too, and weekly hours don't touch dated ones" {
  var typist = Typist.open(all_day_salon(), on_friday("8:00"))
  typist.press(next_day + hours_keys(maya, "7-18"))
  typist.sees("bAnn\r\r", "Booked Ann with Maya, 7:00-7:20.")
  typist.sees(weekly_keys(maya, ["Saturday"], ""), "Saved.")
  typist.sees(escape + hours_keys(maya, ""), "Ann's Cut at 7:00 goes on To call")
}

test "y doesn't make a handover that it didn't list, even if it's pressed twice" {
  salon = with_lunch(all_day_salon([ann(cut(), "12:10")], friday), jo)
  var typist = Typist.open(salon, on_friday("12:00"))
  typist.sees(hours_keys(maya, "off"), "goes to Jo")
  typist.now = on_friday("12:01")
  typist.sees("yy", "Time has passed")
  expect typist.is_unchanged(salon)
  typist.sees("{clear}off\r", "goes to Lee")
}

test "a long list can be read to its end, in order of time" {
  var salon = all_day_salon()
  last = Date { year: 2027, month: 3, day: 9 }
  dates = saturday.through(last)
  for date in dates.reversed() { salon.book(date, ann(cut(), "9:00"), on_friday("8:00")) }

  var typist = Typist.open(salon, on_friday("8:00"))
  typist.sees(hours_keys(maya, "off", last: last), "takes 60 handovers.")
  for date in dates {
    typist.sees("", "{date_text(date)}: Ann's Cut at 9:00 goes to Jo")
    typist.press(down)
  }
}

test "cover that can't be saved isn't made, and can be tried again" {
  var typist = Typist.open(hard_to_cover(), on_friday("8:00"))
  room = replace(edit Fs.free_bytes, 0)
  typist.sees(next_day + cover_keys(maya), "Not saved")
  expect typist.is_unchanged(hard_to_cover())
  Fs.free_bytes = room
  typist.sees("y", "Saved.")
}

test "an entry for several dates lists the days off and other hours that it would change" {
  var typist = Typist.open(all_day_salon(), on_friday("8:00"))
  typist.turn_to(january(12))
  typist.press(hours_keys(maya, "off"))
  typist.turn_to(january(13))
  typist.press(hours_keys(maya, "10-14"))
  typist.turn_to(january(11))
  typist.sees("", "Monday 11 January")
  before = copy typist.app.desk.salon
  waiver = hours_keys(maya, waiver: "yes", last: january(15))
  typist.sees(waiver, "This change for Maya takes 2 changes of hours. Save it?")
  typist.sees("", "Tuesday 12 January 2027: Hours from off to 9:00-18:00")
  typist.sees("", "Wednesday 13 January 2027: Hours from 10:00-14:00 to 9:00-18:00")
  expect typist.listed().size == 2

  typist.sees("\r" + each("n", escape), "Salon Gap Filler")
  expect typist.app.desk.salon == before and storage.load(".", typist.now) == before
  typist.sees(waiver + "y", "Saved.")
  typist.restart()
  for day in 11..=15 {
    expect offered(typist.app.desk.salon, maya, january(day)) == "9:00 17:40"
  }
}

test "a weekly day off is listed with the handovers, unless it stays off or is the only date" {
  salon = all_day_salon([ann(cut(20), "9:00")], january(11))
  var typist = Typist.open(salon, on_friday("8:00"))
  typist.sees(weekly_keys(maya, ["Sunday"], ""), "Saved.")
  typist.press(escape + next_day)
  typist.sees(
    hours_keys(maya, "10-16", last: january(12)),
    "takes 1 change of hours and 1 handover.",
  )
  typist.sees("", "Sunday 10 January 2027: Hours from off to 10:00-16:00")
  expect typist.listed() == ["Hours from off to 10:00-16:00", "Ann's Cut at 9:00 goes to Jo"]

  typist.press("n")
  typist.turn_to(sunday)
  typist.sees(hours_keys(maya, "10-16"), "Saved. Maya works 10:00-16:00 on Sunday")
  typist.turn_to(january(18))
  typist.sees(hours_keys(maya, "off", last: january(24)), "Saved. Maya is off from Monday 18")
}
