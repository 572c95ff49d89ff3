// Keeps the queue in a file that several runs can use at once.
import error
import io
import json { Json }
import ./depot { Queue }

pub fn load(folder: Path) -> Queue {
  // The queue is all that the file holds. It's new only if there's no file.
  claim io.read.calls.size <= 1
  claim if succeeds {
    (any io.read(file, _) failed problem {
      file == queue_file(folder) and problem.reason is :missing
    })
      or (last io.read(file, _) returned saved
        and file == queue_file(folder)
        and last json.decode_saved<Queue>(source) returned queue
        and source == saved
        and identical(queue, result))
  }

  saved = io.read(queue_file(folder)) catch io.Error { reason: :missing, .. } { return Queue.new() }
  decode(folder, saved)
}

// Changes the latest queue while other runs wait. The change is on disk when this returns.
pub fn change<T: Owned, E>(folder: Path, apply: fn(edit Queue) -> T fails E) -> T {
  claim never uses files except [files.read, io.make_folders, io.lock, save]
  claim before load(from) { from == folder and io.lock returned _ }

  io.make_folders(folder)
  _lock = io.lock("{folder}/")
  var queue = load(folder)
  outcome = apply(edit queue)
  save(folder, queue)
  outcome
}

fn save(folder: Path, queue: Queue) {
  claim before io.save(file, saved, _) { file == queue_file(folder) and json.spells(saved, queue) }

  io.save(queue_file(folder), json.encode(queue))
}

fn queue_file(folder: Path) -> Path { "{folder}/queue.json" }

// Every save writes `entries`, but a Queue reads as empty if that's missing or null.
data Outline is Json { entries: Map<Text, json.RawJson> }

fn decode(folder: Path, saved: [u8]) -> Queue {
  {
    queue = json.decode_saved<Queue>(saved)
    if queue.entries.is_empty() { _ = json.decode<Outline>(saved) }
    queue
  } catch e {
    fail error.other("{queue_file(folder)} is damaged: {e}")
  }
}
