import random
import ./model
import ./samples {
  all_day_salon, ann, cut, friday, maya, morning_salon, on_friday, request, service_of, sunday,
  with_lunch,
}
import ./service { Place, Stage }

test "a sheet follows the stylist's hands, and gives each rinse's window" {
  salon = morning_salon([ann(), request("Bo", cut(), maya, "9:35")])
  [mayas, jos] = for_day(salon, friday) else panic("two stylists work on Friday")
  expect mayas == """
    Maya: Friday 8 January 2027, 9:00-13:00
    2 appointments, 90 min of work

      9:00-9:30  Ann     Color: Apply  chair 1
      9:30-9:35  (free)
     9:35-10:05  Bo      Cut           chair 2
    10:05-10:15  Ann     Rinse         basin 1  due 10:00 to 10:15
    10:15-10:35  Ann     Blow-dry      chair 1
    10:35-13:00  (free)

    """
  expect jos.ends_with("0 appointments, 0 min of work\n\n9:00-13:00  (free)\n")
}

test "lunch is on the sheet, as neither an appointment nor work" {
  expect for_day(with_lunch(all_day_salon(), maya), friday)[0] == """
    Maya: Friday 8 January 2027, 9:00-18:00
    0 appointments, 0 min of work

     9:00-12:00  (free)
    12:00-12:30  Lunch
    12:30-18:00  (free)

    """
}

test "a sheet says where a client goes to wait" {
  (place, ending) = each((Place.chair, "then to chair 1"), (Place.lounge, "then to the lounge"))
  treatment = service_of("Treatment", [
    Stage.work("Wash", 10, :basin),
    Stage.wait("Soak", 20, 30, place),
    Stage.work("Rinse", 10, :basin),
  ])

  sheet = for_day(morning_salon([ann(treatment)]), friday)[0]
  expect sheet.lines().has(" 9:00-9:10  Ann     Treatment: Wash  basin 1  {ending}")
}

test "where a client goes comes after when the work is due" {
  gloss = service_of("Gloss", [
    Stage.work("Apply", 10),
    Stage.wait("Develop", 10, 15),
    Stage.work("Tone", 10),
    Stage.wait("Toner", 5, 10, :basin),
    Stage.work("Rinse", 5, :basin),
  ])

  sheet = for_day(morning_salon([ann(gloss)]), friday)[0]
  expect sheet.contains("chair 1  due 9:20 to 9:25, then to basin 1\n")
}

// Returns the place that a sheet gives for this work, and any that it sends the client to next.
fn read_places(sheet: Str, work: Span) -> (Text, Text?) {
  line = sheet.lines().first_where(line => line.trim().starts_with(work.text()))
    else panic("all work has a line")
  (before, sent_to) = line.cut_text("then to ")
  cells = before.split_text("  ").map(cell => cell.trim()).filter(cell => not cell.is_empty())
  (cells[3], sent_to?.trim_prefix("the "))
}

test "the sheets alone put every client in their own seat, at every stage" (seed: u64) {
  var rng = random.new(seed), salon = morning_salon([])
  salon.set_room(3, 2, on_friday("8:00"))
  for _ in 0..12 {
    start = "9:{rng.below(30).zero_pad(2)}"
    wanted = request("Ann", model.random_long_service(edit rng), rng.below(2), start)
    salon.book(friday, wanted, on_friday("8:00")) catch _ {}
  }

  sheets = for_day(salon, friday)
  for booked in salon.day(friday).appointments {
    steps = booked.steps()
    for i, step in steps {
      if step.is_wait { continue }
      (seat, sent_to) = read_places(sheets[booked.stylist], step.span)
      expect seat == step.seat_text() and sent_to != seat
      match steps.get(i + 1) {
        some(next) if next.is_wait => expect (sent_to else seat) == next.seat_text()
        else => expect sent_to is none
      }
    }
  }
}

expect for_day(morning_salon([]), sunday) == ["Nobody works on Sunday 10 January 2027.\n"]

test "a pasted name can't send codes to the printer" {
  salon = morning_salon([request("A\x1b[2J", cut(), maya, "9:00")])
  expect not for_printer(for_day(salon, friday)).contains("\x1b")
}
