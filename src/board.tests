import ./samples {
  all_day_salon, ann, color, cut, friday, jo, maya, on_friday, request, restyle, with_lunch,
}
import ./typist { Typist, down, left, right, up }

fn busy_morning() -> Typist {
  Typist([ann(), request("Bo", cut(40), maya, "9:30"), request("Cy", cut(), jo, "12:00")])
}

test "the selected appointment shows its seats and its rinse's window" {
  var typist = busy_morning()
  typist.sees("", "Ann: Color with Maya, 9:00-10:40")
  typist.sees("", "9:30-10:10  Develop             chair 1    next stage due 10:00 to 10:15")
}

test "the arrows go along a lane and between lanes" {
  var typist = busy_morning()
  typist.sees(right, "Bo: Cut with Maya")
  typist.sees(down + down, "Cy: Cut with Jo")
  typist.sees(up + left + left, "Ann: Color")
}

test "the brackets turn the days" {
  var typist = busy_morning()
  typist.sees("]", "Saturday 9 January 2027")
  typist.sees("]", "Nobody works on this day.")
  typist.sees("\{[", "Saturday 2 January 2027")
  typist.sees("t", "Friday 8 January 2027  today 8:00")
}

// How many columns Maya's only appointment takes.
fn Typist.bar_width(self) -> Size {
  lane = @screen.lines()[2].cut_text("Maya").1 else panic("Maya has the first lane")
  lane.trim().cut_text("·").0.char_count()
}

test "+ and - zoom a step at a time, and stop at each end" {
  salon = all_day_salon([ann(restyle(), "9:00")])
  var typist = Typist.open(salon, on_friday("8:00"))
  typist.press("]")
  expect typist.bar_width() == 12
  for width in [20, 30, 60, 60] {
    typist.press("+")
    expect typist.bar_width() == width
  }

  for width in [30, 20, 12, 6, 4, 4] {
    typist.press("-")
    expect typist.bar_width() == width
  }
}

test "lunch is drawn in the lane, or under the wait that it lies in" {
  salon = all_day_salon([ann(color(), "11:30")], friday)
  typist = Typist.open(with_lunch(with_lunch(salon, maya), jo), on_friday("8:00"))
  expect typist.screen.lines()[2..5] == [
    "▸Maya      ······························Ann███░░░░░░≈≈████·····················",
    "                                               Lunch▒",
    " Jo        ····································Lunch▒···························",
  ]
}

test "lunch can't be moved, nested, rescheduled or canceled" {
  salon = with_lunch(all_day_salon(), maya)
  var typist = Typist.open(salon, on_friday("12:00"))
  typist.sees(each("m", "n", "r", "x"), "Lunch")
  expect typist.app.screen is :board and typist.app.desk.salon == salon
}

test "all the keys show at 80 columns" {
  expect busy_morning().screen.lines().last_items(3).map(line => line.trim()) == [
    "b book  m move  n nest  r reschedule  e change service  x cancel  l To call",
    "←↑↓→ select  [] day  \{} week  t today  +- zoom  p print  q quit",
    "s services  w who works when  h hours by date  c chairs and basins",
  ]
}
