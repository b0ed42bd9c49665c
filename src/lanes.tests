import ./samples { ann, at, cut, friday, jo, maya, morning_salon, on_friday, request }

fn chart(size: (Int, Int), cursor: Cursor, zoom: Zoom = 5) -> List<Text> {
  salon =
    morning_salon([ann(), request("Bo", cut(), maya, "9:30"), request("Cy", cut(), jo, "12:30")])
  var frame = Frame.new(size)
  draw(edit frame, salon, friday, salon.day(friday), on_friday("9:45"), cursor, zoom)
  frame.text().lines().map(line => "{line.trim_end()}")
}

test "a nested cut is drawn under the wait that it fills" {
  expect chart((60, 6), Cursor { stylist: maya, minute: at("9:30") }) == [
    "           ▏9:00    ▼  ▏10:00      ▏11:00      ▏12:00      ▏",
    " Maya      Ann███░░░░░░≈≈████······························",
    "▸                Bo████",
    " Jo        ··········································Cy████",
    " 2 chairs  111111222222  1111                        111111",
    " 1 basin               11",
  ]
}

test "a small screen scrolls to the cursor" {
  lines = chart((25, 4), Cursor { stylist: jo, minute: at("12:30") })
  expect lines[0].starts_with(" ↕ more") and lines[1] == "▸Jo        ········Cy████"
}

test "the chart can be drawn at any size" (columns: u8, rows: u8, cursor: Cursor, zoom: Zoom) {
  expect chart((columns, rows), cursor, zoom).size <= rows
}
