import system { FakeDisk }
import ./refusal { Refused }
import ./samples {
  cut_in_anns_wait, lunch_rule, maya, morning_salon, on_friday, saturday, with_lunch,
}

with Fs, Disk, FileInfo, FileControl = FakeDisk.new()

fn busy_salon() -> Salon { morning_salon(cut_in_anns_wait(30)) }

test "a book reads back as it was saved" {
  expect load(".", on_friday("8:00")) is none
  save(".", busy_salon())
  expect load(".", on_friday("8:00")) == busy_salon()
}

test "a book from before there were lunches opens with none" {
  io.save(
    "book.json",
    [
      `{"chairs":3,"basins":1,"stylists":[{"name":"Maya","hours":[null,null,null,null,null,`,
      `{"start":540,"end":1080},null]}],"menu":[],"days":{"2027-01-09":{"appointments":[`,
      `{"client":"Ann","service":{"name":"Cut","stages":[{"name":"Cut","place":"chair",`,
      `"is_wait":false,"shortest":30,"longest":30}]},"stylist":0,"times":[540,570],"seats":[1]}]}}}`,
    ].join(""),
  )

  salon = load(".", on_friday("8:00")) else panic("there's a book")
  expect salon.day(saturday).appointments.size == 1 and salon.day(saturday).lunches.is_empty()
  expect salon.day(saturday).appointments[0].own_stylist() == maya
}

test "a book that has been edited to break a rule isn't loaded" {
  (sound, broken) = each(
    ("[570,600]", "[571,601]"),                          // Bo's cut runs into Ann's rinse.
    (`"seats":[2]`, `"seats":[1]`),                      // Bo is in Ann's chair.
    (`"seats":[2]`, `"seats":[null]`),                   // Bo has no chair.
    (`"seats":[1,1,1,1]`, `"seats":[1,1,null,1]`),       // Ann has no basin.
    (`"seats":[1,1,1,1]`, `"seats":[2,1,1,1]`),          // Ann changes chairs as her wait begins.
    ("[540,570,600,610,630]", "[540,570,616,626,646]"),  // The rinse is a minute too late.
    ("[570,600]", "[]"),
    (`"stylist":0`, `"stylist":2`),
    (`"stylist":0`, `"stylist":0,"booked_with":2`),
    (`"seats":[2]`, `"seats":[2],"start_window":{"earliest":570,"latest":600}`),
  )
  io.save("book.json", json.encode(busy_salon()).replace(sound, broken))
  expect load(".", on_friday("8:00")) fails json.Error { .. }
}

test "a book whose lunch has been edited to break a rule isn't loaded" {
  (sound, broken) = each(
    (`"start":630`, `"start":629`),  // Ann's blow-dry isn't over.
    (`"start":630`, `"start":661`),  // The window has closed.
    (`"rule":{"minutes":30`, `"rule":{"minutes":29`),
    (`"lunches"`, `"ignored"`),
  )
  salon = with_lunch(busy_salon(), maya, lunch_rule(30, "10:00", "11:00"))
  io.save("book.json", json.encode(salon).replace(sound, broken))
  expect load(".", on_friday("8:00")) fails json.Error { .. }
}

test "a booking needs its seats and its stylist's hours, until they've been used" {
  anns = "Ann is booked for 9:00-10:30 on Friday 8 January 2027"
  bos = "Bo is booked for 9:30-10:00 on Friday 8 January 2027"
  (sound, broken, until, message) = each(
    (`"chairs":2`, `"chairs":1`, "10:00", "{bos}, but there's no chair 2."),
    (`"seats":[2]`, `"seats":[3]`, "10:00", "{bos}, but there's no chair 3."),
    (`"basins":1`, `"basins":0`, "10:10", "{anns}, but there's no basin 1."),
    (`"start":540`, `"start":541`, "10:30", "{anns}, outside Maya's hours."),
    (`"end":780`, `"end":629`, "10:30", "{anns}, outside Maya's hours."),
    (`{"start":540,"end":780}`, "null", "10:30", "{anns}, outside Maya's hours."),
  )
  io.save("book.json", json.encode(busy_salon()).replace(sound, broken))

  over = on_friday(until)
  night_before = Now { date: over.date.with_day(7), minute: 1439 }
  for now in [night_before, Now { ..over, minute: over.minute - 1 }] {
    expect load(".", now) fails Refused { message }
  }

  for now in [over, Now { date: over.date.with_day(9), minute: 0 }] {
    expect load(".", now) is not none
  }
}
