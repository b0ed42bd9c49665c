// The files in the salon's folder.
import io
import json
import time { Date }
import ./clock { Now }
import ./salon { Salon, can_serve_all }

fn book_path(folder: Path) -> Path { "{folder}/book.json" }

// Returns none if there's no book yet. One that breaks a rule fails to load.
pub fn load(folder: Path, now: Now) -> Salon? {
  claim if succeeds and result is some(loaded) { can_serve_all(loaded, now) }

  saved = io.read(book_path(folder)) catch io.Error { reason: :missing, .. } { return none }
  salon = json.decode_saved<Salon>(saved)
  salon.check(now)
  salon
}

pub fn save(folder: Path, salon: Salon) {
  claim if succeeds {
    io.save(book_path(folder), json.encode(salon), true) returned _
  }

  io.save(book_path(folder), json.encode(salon))
}

// A save can fail after it has replaced the file, so this says whether the file may hold `salon`.
pub fn may_hold(folder: Path, salon: Salon) -> Bool {
  saved = io.read_text(book_path(folder)) catch e { return e.reason is not :missing }
  saved == json.encode(salon)
}

// Returns where they went.
pub fn save_sheets(folder: Path, date: Date, text: Str) -> Path {
  io.make_folders("{folder}/sheets")
  path: Path = "{folder}/sheets/{date}.txt"
  io.save(path, text)
  path
}
