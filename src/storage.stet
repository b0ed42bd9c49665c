// The files in the salon's folder.
import io
import json
import time { Date }
import ./salon { Salon }

// Returns none if there's no book yet. One that breaks a rule of its types fails to load.
pub fn load(folder: Path) -> Salon? {
  saved = io.read("{folder}/book.json") catch io.Error { reason: :missing, .. } { return none }
  json.decode_saved<Salon>(saved)
}

pub fn save(folder: Path, salon: Salon) { io.save("{folder}/book.json", json.encode(salon)) }

// Returns where they went.
pub fn save_sheets(folder: Path, date: Date, text: Str) -> Path {
  io.make_folders("{folder}/sheets")
  path: Path = "{folder}/sheets/{date}.txt"
  io.save(path, text)
  path
}
