// Keeps the ledger on disk.
import cores
import io
import json
import ./ledger { Ledger }

// The lock keeps a second keeper from issuing bulletins under the same numbers.
pub type Storage { file: Path, lock: io.Lock }

pub fn open(folder: Path) -> Storage {
  io.make_folders(folder)
  Storage { file: "{folder}/ledger.json", lock: io.lock("{folder}/", 0s) }
}

pub fn Storage.load(self) -> Ledger {
  saved = io.read(@file) catch io.Error { reason: :missing, .. } { return Ledger.new() }
  json.decode_saved<Ledger>(saved)
}

pub fn Storage.save(self, book: Ledger) {
  claim if succeeds { io.save returned _ }

  // This lets a stop abandon a save that hangs, at any step but the rename, and try another.
  cores.without_blocking(() => io.save(@file, json.encode(book)))
}
