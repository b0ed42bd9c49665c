import system { FakeDisk }
import ./clock { time_text }
import ./openings
import ./salon { Salon }
import ./samples {
  color, cut, full_time_salon, jo, lee, lunches_on, maya, on, on_friday, request, saturday, sunday,
  times_of, with_lunch,
}
import ./sheets
import ./storage
import ./typist { Typist, clear, down, escape, lunch_keys, up }

with Fs, Disk, FileInfo, FileControl = FakeDisk.new()

fn january(day: Int) -> Date { saturday.with_day(day) }

// The first and the last start that a caller is offered for a cut.
fn offered(salon: Salon, stylist: StylistId, date: Date) -> Text? {
  starts = openings.find(salon.day(date), cut(20), salon.floor(date, on_friday("8:00"))).found
    .filter(opening => opening.stylist == stylist)
    .flat_map(opening => opening.starts)
  "{time_text(try starts.min())} {time_text(try starts.max())}"
}

test "days off outlast a change of weekly hours, and the latest entry for a date wins" {
  var typist = Typist.open(full_time_salon(), on_friday("8:00"))
  typist.sees(
    "]]]h{down}off\t\t{clear}2027-01-17\r",
    "Jo is off from Monday 11 January 2027 through Sunday 17",
  )
  typist.sees("w{down}\r{"\t{clear}10-16".repeat(7)}\r", "Saved.")
  typist.sees("{escape}]]", "Jo is off.")
  typist.sees("h{down}{clear}usual\r", "Jo works the usual hours on Wednesday 13 January 2027.")
  expect not typist.screen.contains("Jo is off")

  typist.restart()
  for day in 10..=18 {
    starts = offered(typist.app.desk.salon, jo, january(day))
    expect if day is 10 | 13 | 18 { starts == "10:00 15:40" } else { starts is none }
  }
}

test "a stylist without a lane can be given hours for one date" {
  var typist = Typist.open(full_time_salon(), on_friday("8:00"))
  typist.sees("w{down}{down}\r{"\t".repeat(7)}{clear}\r", "Saved.")
  typist.sees("{escape}]]h{down}{down}10-14\r", "Saved.")
  typist.restart()
  typist.sees("]]", "Lee works 10:00-14:00.")
  salon = typist.app.desk.salon
  expect offered(salon, lee, sunday) == "10:00 13:40" and offered(salon, lee, january(17)) is none
  expect sheets.for_day(salon, sunday)[lee].starts_with("Lee: Sunday 10 January 2027, 10:00-14:00")
}

test "dated hours decide whether lunch is due" {
  var typist = Typist.open(with_lunch(full_time_salon(), maya), on_friday("8:00"))
  typist.sees("]h9-13:29\r]h9-13:30\r", "Saved.")
  typist.restart()
  expect [saturday, sunday].map(date => lunches_on(typist.app.desk.salon, date))
    == ["", "12:00-12:30"]
}

test "a lunch that's waived needn't fit, and has to when the waiver goes" {
  salon = full_time_salon([request("Ann", color(), maya, "11:30")])
  var typist = Typist.open(salon, on_friday("8:00"))
  typist.sees("]h\tyes\r", "Maya works the usual hours with no lunch.")
  typist.sees(lunch_keys("50", "12", "12"), "Saved.")
  typist.restart()
  saved = copy typist.app.desk.salon
  expect saved.day(saturday).appointments.map(times_of) == ["11:30 12:00 12:30 12:40 13:00"]
  expect [saturday, sunday].map(date => lunches_on(saved, date)) == ["", "12:00-12:50"]
  typist.sees("]h\t{clear}no\r", "Saturday 9 January 2027: There's no room for Maya's")
}

test "the form follows the chosen stylist's entry, and keeps what has been typed" {
  var typist = Typist.open(full_time_salon(), on_friday("8:00"))
  typist.sees("h10-14\ty\rh{down}\r", "Saved. Jo works the usual hours on")
  typist.sees("h{down}11-15{up}\r", "Saved. Maya works 11:00-15:00 with no lunch on")
}

test "a mistake in the hours or the dates is explained" {
  (keys, message) = each(
    ("[hoff\t\t{clear}2027-01-09", "Thursday 7 January 2027 has passed."),
    ("]hoff\t\t{clear}2027-01-08", "The last date can't be before 2027-01-09."),
    ("hoff\t\t{clear}2028-01-09", "That's more than 366 days at once."),
    ("hoff\t\t{clear}2027-02-30", "Last date needs a date"),
    ("h14-10", "a start and a later end"),
    ("h\tmaybe", "Waive lunch needs yes or no."),
  )
  var typist = Typist([])
  typist.sees(keys + "\r", message)
  expect storage.load(".", typist.now) is none
}

test "366 days can be set at once" {
  var typist = Typist([])
  typist.sees("hoff\t\t{clear}2028-01-08\r", "Saved.")
  expect typist.app.desk.salon.stylists[maya].dated.size == 366
}

test "a form that's open past midnight doesn't move on to the new day" {
  var typist = Typist([])
  typist.press("hoff")
  typist.now = on(saturday, "0:00")
  typist.sees("\r", "Friday 8 January 2027 has passed.")
}

test "with no stylists, there's no form" {
  var typist = Typist.open(Salon(3, 1, [], []), on_friday("8:00"))
  typist.sees("h", "There are no stylists yet.")
}
