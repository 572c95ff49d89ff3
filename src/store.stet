// Keeps the queue in a file that several runs can use at once.
import error
import io
import json
import ./depot { Queue }

pub fn load(folder: Path) -> Queue {
  saved = io.read(queue_file(folder)) catch io.Error { reason: :missing, .. } { return Queue.new() }
  decode(folder, saved)
}

// Changes the latest queue while other runs wait. The change is on disk when this returns.
pub fn change<T: Owned, E>(folder: Path, apply: fn(edit Queue) -> T fails E) -> T {
  io.make_folders(folder)
  _lock = io.lock("{folder}/")
  var queue = load(folder)
  outcome = apply(edit queue)
  io.save(queue_file(folder), json.encode(queue))
  outcome
}

fn queue_file(folder: Path) -> Path { "{folder}/queue.json" }

fn decode(folder: Path, saved: [u8]) -> Queue {
  json.decode_saved<Queue>(saved) catch e {
    fail error.other("{queue_file(folder)} is damaged: {e}")
  }
}
