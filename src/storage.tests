import system { FakeDisk }
import ./samples { color, cut, maya, request, salon_with }

with Fs, Disk, FileInfo, FileControl = FakeDisk.new()

fn busy_salon() -> Salon {
  salon_with([request("Ann", color(), maya, "9:00"), request("Bo", cut(), maya, "9:30")])
}

test "a book reads back as it was saved" {
  expect load(".") is none
  save(".", busy_salon())
  expect load(".") == busy_salon()
}

test "a book that has been edited to break a rule isn't loaded" {
  (sound, broken) = each(
    ("[570,600]", "[571,601]"),                          // Bo's cut runs into Ann's rinse.
    (`"seats":[2]`, `"seats":[1]`),                      // Bo is in Ann's chair.
    (`"seats":[2]`, `"seats":[null]`),                   // Bo has no chair.
    (`"seats":[1,1,1,1]`, `"seats":[1,1,null,1]`),       // Ann has no basin.
    (`"seats":[1,1,1,1]`, `"seats":[2,1,1,1]`),          // Ann changes chairs as her wait begins.
    ("[540,570,600,610,630]", "[540,570,616,626,646]"),  // The rinse is a minute too late.
    ("[570,600]", "[]"),
    (`"stylist":0`, `"stylist":2`),
  )
  io.save("book.json", json.encode(busy_salon()).replace(sound, broken))
  expect load(".") fails json.Error { .. }
}
