// The files in the salon's folder.
import io
import json
import ./salon { Salon }

// Returns none if there's no book yet. One that breaks a rule of its types fails to load.
pub fn load(folder: Path) -> Salon? {
  saved = io.read("{folder}/book.json") catch io.Error { reason: :missing, .. } { return none }
  json.decode_saved<Salon>(saved)
}

pub fn save(folder: Path, salon: Salon) { io.save("{folder}/book.json", json.encode(salon)) }
