// These tests run the real main on a simulated machine.
import json
import extra/tui
import server/scenarios {
  HostProcess, becomes_true, power_loss, read_file, run_command, start_command, wait, write_file,
}
import ./salon
import ./samples { ann, at, friday, hard_to_cover, jo, maya, morning_salon, saturday, with_lunch }
import ./stylist { Stylist }
import ./typist { escape, cover_keys, down, hours_keys, next_day, next_week, up }

fn screen(app: HostProcess) -> Text {
  var pane = tui.Pane.new(80, 24, 0)
  _ = pane.push(app.terminal_output().bytes)
  pane.frame(0).text()
}

// Types the keys, and returns whether the screen then shows the text.
fn shows(app: HostProcess, keys: Str, text: Str) -> Bool {
  app.type_text(keys)
  becomes_true(2s, () => screen(app).contains(text))
}

fn open_book() -> HostProcess {
  app = start_command("shop", has_terminal: true)
  expect shows(app, "", "Salon Gap Filler")
  app
}

test "q is a success, and Ctrl-C isn't" with scenarios {
  (key, exit_code) = each(("q", 0), ("\x03", 130))
  scenarios.run(main, autostart: false, () => {
    app = open_book()
    app.type_text(key)
    expect app.wait_for_exit(1s) == exit_code
  })
}

test "README's example runs as shown on any day of the week" with scenarios {
  days = each(0..7)
  scenarios.run(main, autostart: false, () => {
    wait(24h * days)
    app = open_book()
    expect shows(app, "waMaya{"\t".repeat(7)}9-18\r{escape}", "Maya      ···")
    expect shows(app, "]bAnn{down}{down}\r\r", "Booked Ann with Maya, 9:00-10:30.")
    expect shows(app, "bBo\r", "inside Ann's wait")
    expect shows(app, "\r", "Booked Bo with Maya, 9:30-9:50.")
    for i, line in [
      "           ▏9:00       ▏10:00      ▏11:00",
      " Maya      Ann███░░░░░░≈≈████············",
      "▸                Bo██",
      " 3 chairs  111111222211  1111",
      " 1 basin               11",
    ] {
      expect screen(app).lines()[i + 1].starts_with(line)
    }

    app.signal(:kill)
  })
}

test "only one copy can have the book open" with scenarios {
  scenarios.run(main, autostart: false, () => {
    first = open_book()
    second = start_command("shop", has_terminal: true)
    expect second.wait_for_exit(1s) == 1 and second.terminal_output().contains("already open")
    first.signal(:kill)
    open_book().signal(:kill)
  })
}

test "a file that isn't a book is left alone" with scenarios {
  scenarios.run(main, autostart: false, () => {
    write_file("shop/book.json", "shopping list")
    result = run_command("shop")
    expect result.exit_code == 1 and result.stderr.contains("can't read the book")
    expect read_file("shop/book.json") == "shopping list"
  })
}

test "a booking whose times don't suit its service is named by its part of the file"
    with scenarios {
  scenarios.run(main, autostart: false, () => {
    write_file("shop/book.json", json.encode(morning_salon([ann()])).replace("[540,", "[541,"))
    expect run_command("shop").stderr
      .contains(`"days.*.appointments[0]": breaks a rule on "service" and "times"`)
  })
}

test "it says so if there's no terminal" with scenarios {
  scenarios.run(main, autostart: false, () => {
    result = run_command("shop")
    expect result.exit_code == 1 and result.stderr.contains("can't use the terminal")
  })
}

test "--date is refused without --print" with scenarios {
  scenarios.run(main, autostart: false, () => {
    result = run_command("shop --date 2027-01-09")
    expect result.exit_code == 2 and result.stdout.is_empty()
    expect result.stderr.contains("--date needs --print")
  })
}

test "a day can be printed while the book is open" with scenarios {
  scenarios.run(main, autostart: false, () => {
    expect run_command("shop --print").stderr == "error: there's no book in that folder\n"
    write_file("shop/book.json", json.encode(morning_salon([ann()])))
    app = open_book()
    printed = run_command("shop --print --date 2027-01-08")
    expect printed.stdout == sheets.for_printer(sheets.for_day(morning_salon([ann()]), friday))

    expect shows(app, "p", "Written to shop/sheets/")
    today = read_clock(Zone.new_utc()).date
    expect read_file("shop/sheets/{today}.txt") == run_command("shop --print").stdout
    app.signal(:kill)
  })
}

test "a book whose chairs were cut by hand is neither opened nor printed" with scenarios {
  scenarios.run(main, autostart: false, () => {
    edited = json.encode(morning_salon([ann()]))
      .replace("2027-01-08", "2030-01-08")
      .replace(`"chairs":2`, `"chairs":0`)
    write_file("shop/book.json", edited)
    for command in ["shop", "shop --print"] {
      result = run_command(command)
      expect result.exit_code == 1 and result.stdout.is_empty()
      expect result.stderr
        == "error: can't use the book: "
          + "Ann is booked for 9:00-10:30 on Tuesday 8 January 2030, but there's no chair 1.\n"
    }

    expect read_file("shop/book.json") == edited
  })
}

test "a book that was cut while the clock was ahead opens again as README says" with scenarios {
  var salon = morning_salon([ann()])
  ahead = Now { date: saturday, minute: 0 }
  salon.set_room(0, 1, ahead)
  salon.set_stylist(maya, Stylist { name: "Maya", hours: [none; 7] }, ahead)
  cut = json.encode(salon).replace("2027-01-08", "2027-03-01")
  with_chairs = cut.replace(`"chairs":0`, `"chairs":2`)
  with_hours = with_chairs.replace(`"hours":[null`, `"hours":[{"start":540,"end":1080}`)
  scenarios.run(main, autostart: false, () => {
    for (book, problem) in [(cut, "there's no chair 1"), (with_chairs, "outside Maya's hours")] {
      write_file("shop/book.json", book)
      expect run_command("shop").stderr.contains(problem)
    }

    write_file("shop/book.json", with_hours)
    app = open_book()
    expect shows(app, "", "Ann: Color with Maya")
    app.signal(:kill)
  })
}

// A test's clock starts just after 9:00 UTC on Monday 1 March 2027.
test "the clock is read in the salon's own time zone" {
  far_west = zone.parse_posix("MART9:30") else panic("that's a time zone")
  expect read_clock(far_west)
    == Now { date: Date { year: 2027, month: 2, day: 28 }, minute: at("23:30") }
}

test "the clock runs on while the book is open" with scenarios {
  scenarios.run(main, autostart: false, () => {
    app = open_book()
    wait(7m)
    expect shows(app, "waMaya\r\x1bbAnn\r\r", "Booked Ann with Maya, 9:07-9:27.")
    app.signal(:kill)
  })
}

test "a book that's left open overnight turns by itself" with scenarios {
  scenarios.run(main, autostart: false, () => {
    wait(14h + 58m)
    app = open_book()
    expect screen(app).contains("Monday 1 March 2027  today 23:58")
    wait(2m + 1s)
    expect screen(app).contains("Tuesday 2 March 2027  today 0:00")
    expect shows(app, "p", "Written to shop/sheets/2027-03-02.txt")
    app.signal(:kill)
  })
}

fn bookings_in_file() -> Int {
  saved = read_file("shop/book.json") else panic("the book is lost")
  _ = json.decode_saved<Salon>(saved)
  saved.count(`"client"`)
}

test "a crash or a bad disk never loses a booking that the screen has confirmed" with scenarios {
  scenarios.run(main, autostart: false, () => {
    setup = open_book()
    expect shows(setup, "waMaya\r\x1b}bAnn\r\r", "Booked Ann")
    setup.signal(:kill)

    var is_confirmed = false
    app = open_book()
    simulate(() => is_confirmed = shows(app, "}bBo\r\r", "Booked Bo"))
    power_loss()
    expect bookings_in_file() == 2 or (bookings_in_file() == 1 and not is_confirmed)
  })
}

// Ann is booked for next Monday.
fn open_book_with_ann() -> HostProcess {
  write_file(
    "shop/book.json",
    json.encode(morning_salon([ann()])).replace("2027-01-08", "2027-03-08"),
  )
  open_book()
}

test "a move that's reported as not saved isn't left in the file" with scenarios {
  scenarios.run(main, autostart: false, () => {
    app = open_book_with_ann()
    before = read_file("shop/book.json")

    // The second sync is the folder's, which comes after the new file has replaced the old.
    faults = "error(Disk.sync_yielding, 2, failed(other)), late_power_loss(after_failed_sync, 1)"
    expect simulate(replay: faults, () => shows(app, "}r]\r", "Not saved"))
    expect read_file("shop/book.json") == before
    app.signal(:kill)
  })
}

test "the screen says so if a failed save can't be taken back" with scenarios {
  scenarios.run(main, autostart: false, () => {
    app = open_book_with_ann()
    faults = [2, 3].map(call => "error(Disk.sync_yielding, {call}, failed(other))").join(", ")
    expect simulate(replay: faults, () => shows(app, "}r]\r", "Not done, but the file may show it"))
    app.signal(:kill)
  })
}

test "whatever the change and the fault, the file agrees with what the screen said" with scenarios {
  set_time_limit(120s)
  (keys, confirmation) = each(
    ("bBo\r\r", "Booked Bo"),
    ("m\r", "Rebooked Ann"),
    ("e{up}\r", "Changed Ann"),
    ("xy", "Canceled Ann"),
    ("c0\r", "Saved."),
    ("waKim\r", "Saved."),
    ("sxy", "Removed Cut"),
    (cover_keys(maya), "Saved."),
  )
  scenarios.run(main, autostart: false, () => {
    app = open_book_with_ann()
    before = read_file("shop/book.json")
    (is_confirmed, is_refused) = simulate(() => {
      (shows(app, next_week + keys, confirmation), screen(app).contains("Not saved"))
    })

    app.signal(:kill)
    if is_confirmed { expect read_file("shop/book.json") != before }
    if is_refused { expect read_file("shop/book.json") == before }
  })
}

// Each client in the file, whether they're booked or on To call.
fn clients_in_file() -> List<Text> {
  saved = read_file("shop/book.json") else panic("the book is lost")
  salon = json.decode_saved<Salon>(saved)
  day = salon.day(Date { year: 2027, month: 3, day: 8 })
  (day.appointments + salon.to_call.map(call => call.booked)).map(booked => booked.client).sorted()
}

test "a crash or a bad disk during cover or a call back loses and doubles nobody" with scenarios {
  set_time_limit(120s)
  scenarios.run(main, autostart: false, () => {
    write_file("shop/book.json", json.encode(hard_to_cover()).replace("2027-01-09", "2027-03-08"))
    app = open_book()
    _ = simulate(
      () => shows(app, next_week + cover_keys(maya), "1 to call.")
        and shows(app, "l\r\r", "Booked Cy")
    )
    power_loss()
    expect clients_in_file() == ["Ann", "Bo", "Cy", "Di", "Ed", "Flo"]
  })
}

test "a crash or a bad disk during a change of service loses and doubles nobody" with scenarios {
  scenarios.run(main, autostart: false, () => {
    app = open_book_with_ann()
    _ = simulate(() => shows(app, next_week + "e{up}\r", "Changed Ann"))
    power_loss()
    expect clients_in_file() == ["Ann"]
  })
}

test "printing follows lunches and dated hours" with scenarios {
  scenarios.run(main, autostart: false, () => {
    write_file("shop/book.json", json.encode(with_lunch(hard_to_cover(), jo)))
    app = open_book()
    keys = next_day + hours_keys(maya, "off") + hours_keys(jo, "9-13:30")
    expect shows(app, keys, "Maya is off. Jo works 9:00-13:30.")
    app.signal(:kill)
    printed = run_command("shop --print --date 2027-03-02").stdout
    expect printed.starts_with("Jo: Tuesday 2 March 2027, 9:00-13:30")
    expect printed.contains("12:00-12:30  Lunch") and not printed.contains("Maya")
  })
}
