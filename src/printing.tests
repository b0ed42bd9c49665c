import io
import system { FakeDisk }
import ./samples { all_day_salon, on_friday }
import ./typist { Typist }

with Fs, Disk, FileInfo, FileControl = FakeDisk.new()

test "the sheets are shown even if they can't be written" {
  io.save("sheets", "a plain file")
  var typist = Typist.open(all_day_salon(), on_friday("8:00"))
  typist.sees("p", "Maya: Friday 8 January 2027, 9:00-18:00")
  typist.sees("", "\n Not written:")
}
