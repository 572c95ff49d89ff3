// The depot's queue: every part that has been scanned, and how far its claim has got.
import json { Json }
import ./parts { Code, Part }

pub type Status = queued

pub data Entry { part: Part, status: Status }

pub type Queue { pub readonly entries: Map<Code, Entry> = Map() }
  // A serial has one entry, and so it has at most one claim.
  claim every serial, entry in @entries { entry.part.serial == serial }

pub Queue is Json { is_saved = true }

pub fn Queue.new() -> Queue { Queue {} }

pub type Problem = already_scanned(Code) | not_scanned(Code)

pub Problem is Shown {
  fn text(self) -> Text {
    match self {
      :already_scanned(serial) => "{serial} has already been scanned"
      :not_scanned(serial) => "{serial} isn't in the queue"
    }
  }
}

pub fn Queue.add(edit self, part: Part) {
  if @entries.has(part.serial) { fail Problem.already_scanned(part.serial) }
  @entries[part.serial] = Entry { part, status: :queued }
}

pub fn Queue.remove(edit self, serial: Code) {
  if not @entries.has(serial) { fail Problem.not_scanned(serial) }
  @entries.retain((other, _) => other != serial)
}
