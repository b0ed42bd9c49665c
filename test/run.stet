// Types into the built program, PROGRAM, on a terminal of its own. It sets up a salon and books a
// busy day, and then checks that a book with five years of such days still works. Another book,
// with five years to come, then loses a basin, gains a lunch, and has a stylist away for a year,
// which is then called off.
import exec
import io
import json
import net
import settings
import tasks
import time { Date }
import extra/tui

// Plays the program's output on `screen`, which is a terminal emulator, until that shows `text`.
fn wait_for(terminal: net.Conn, edit screen: tui.Pane, text: Str) {
  while not screen.frame(0).text().contains(text) {
    output = tasks.limit_waits(10s, () => terminal.next()) catch _ { none }
    _ = screen.push(output else panic("it didn't show {text}, but {screen.frame(0).text()}"))
  }
}

// Opens the book, types each step's keys and waits for its text, and then quits.
fn session(steps: [(Text, Text)]) {
  program = settings.program("PROGRAM") else panic("PROGRAM isn't set")
  options = exec.Start {
    input: :terminal,
    output: :terminal,
    rows: 24,
    columns: 80,
    input_permit: exec.any_input(),
  }

  :started(child) = exec.start("{program} shop", options) else panic("it didn't start")
  terminal = Exec.stream(child, :input) else panic("it has no terminal")
  var screen = tui.Pane.new(80, 24, 0)
  wait_for(terminal, edit screen, "Salon Gap Filler")
  for (keys, text) in steps {
    terminal.add(keys.bytes)
    wait_for(terminal, edit screen, text)
  }

  // Read to the end, since it can't end while the terminal's buffer is full.
  terminal.add("q".bytes)
  while tasks.limit_waits(10s, () => terminal.next()) is not none {}
  if not exec.wait_for_end(child) is :exited(0) { panic("it didn't end cleanly") }
}

// They work on Sundays too, so that this passes on any day.
fn add_stylist(n: Int) -> (Text, Text) { ("waS{n}{"\t".repeat(7)}9-18\r\x1b", "S{n}        ···") }

fn book_a_busy_day() {
  var steps: List<(Text, Text)> = [("c\x159\t\x153\r", "Saved.")]
  for n in 0..6 { steps.push(add_stylist(n)) }
  steps.push(("}bAnn\x1b[B\x1b[B\r\r", "Booked Ann with S0, 9:00-10:30."))
  steps.push(("bBo\r", "inside Ann's wait"))
  steps.push(("\r", "Booked Bo with S0, 9:30-9:50."))
  for n in 0..38 {
    steps.push(("bC{n}{"\x1b[B".repeat(n % 4)}\r\r", "Booked C{n} "))
  }

  session(steps)
}

fn repeat_it_for_five_years(year: time.Year) {
  saved = io.read_text("shop/book.json")
  book = json.parse(saved)
  (first, last) = (Date { year, month: 1, day: 1 }, Date { year: year + 4, month: 12, day: 31 })
  var copies = Text()
  for day in book.at("days").entries() {
    for date in first.through(last) { copies.add("\"{date}\":{day.value.json()},") }
  }

  io.save("shop/book.json", saved.replace(`"days":{`, `"days":{` + copies))
}

// Two rinses are due at once, on every day of five years that are still to come.
fn lose_a_basin() {
  var steps: List<(Text, Text)> = [("c\x154\t\x152\r", "Saved.")]
  for n in 0..2 { steps.push(add_stylist(n)) }
  steps.push(("}bAnn\x1b[B\x1b[B\r\r", "Booked Ann with S0, 9:00-10:30."))
  steps.push(("bBo\x1b[B\x1b[B\r\x1b[B\x1b[B\r", "Booked Bo with S1, 9:00-10:30."))
  session(steps)
  repeat_it_for_five_years(2200)

  // The End key goes to the last slide.
  session([("c\t\x151\r", "takes 1,827 slides."), ("\x1b[F", "31 December 2204"), ("y", "Saved.")])
}

// In the same book, S1's lunch has to wait for Bo on every day. S2 can then take Ann, but not Bo
// too.
fn add_a_lunch_and_lose_a_year() {
  session([
    ("w\x1b[B\r{"\t".repeat(8)}40\t10\t11\r", "takes 1,827 slides."),
    ("y", "Saved."),
    ("\x1b", "Salon Gap Filler"),
    add_stylist(2),
  ])

  // Bring a year of those days near enough to turn to.
  first = days_after(time.date(Clock.now()), 14)
  var saved = io.read_text("shop/book.json")
  for i in 0..360 {
    saved = saved.replace(
      "\"{days_after(Date { year: 2200, month: 1, day: 1 }, i)}\"",
      "\"{days_after(first, i)}\"",
    )
  }

  io.save("shop/book.json", saved)
  time_off = "hoff\t\t\x15{days_after(first, 359)}\r"
  session([
    ("}]]]{time_off}", "takes 360 handovers"),
    ("y", "S0 is off."),
    (time_off, "360 calls."),
    ("y", "360 to call."),
    ("l\x1b[F\r\r", "359 to call."),
    ("h\x1b[A\x1b[A\x15\t\t\x15{days_after(first, 359)}\r", "changes of hours. Save it?"),
    ("y", "Saved. S0 works the usual hours"),
  ])
}

fn days_after(date: Date, count: Int) -> Date { date.plus_days(count) else panic("that's a date") }

fn main() {
  book_a_busy_day()
  repeat_it_for_five_years(2015)
  session([("}bLast\x1b[B\r\r", "Booked Last"), ("e\x1b[A\r", "Changed Last: Short cut")])
  count = io.read_text("shop/book.json").count(`"client"`)
  if count != 40 * 1827 + 1 { panic("the book has {count} appointments") }

  io.remove("shop/book.json")
  lose_a_basin()
  add_a_lunch_and_lose_a_year()
}
