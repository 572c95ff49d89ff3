// Writes the queue that a test starts from.
import json { Json }
import time { Date }
import server/scenarios { write_file }
import ../parts { Part }
import ../samples { code, date }

// This is the file's first layout. It's kept apart from the program's own types, so that a test can
// save what the program no longer would, such as a padded claim number.
data Queue is Json { entries: Map<Text, Entry> }
pub type Entry { part: Part, status: Status }
type Status = queued | sent(Text) | filed(Filing) | refused(Text, Text)
data Filing { vendor: Text, claim_number: Text, recorded: Date }

Entry is Json

pub fn write_queue(entries: [Entry]) {
  queue = Queue { entries: Map.of(entries, entry => ("{entry.part.serial}", entry)) }
  write_file("data/queue.json", json.encode(queue))
}

// Each of these takes a part as the four words of its scan.
pub fn queued(scan: Str) -> Entry { entry_of(scan, :queued) }

pub fn in_doubt(scan: Str, vendor: Str = "acme") -> Entry { entry_of(scan, :sent(vendor)) }

pub fn refused(scan: Str, reason: Str) -> Entry { entry_of(scan, :refused("acme", reason)) }

pub fn filed(scan: Str, claim_number: Str, recorded: Str, vendor: Str = "acme") -> Entry {
  entry_of(scan, :filed(Filing { vendor, claim_number, recorded: date(recorded) }))
}

fn entry_of(scan: Str, status: Status) -> Entry {
  [serial, part_number, failure_code, purchased] =
    scan.words().list() else panic("a scan has four words")
  part = Part {
    serial: code(serial),
    part_number: code(part_number),
    failure_code: code(failure_code),
    purchased: date(purchased),
  }

  Entry { part, status }
}

// It has two claims with acme, one with bolt that shares a number, and a part in doubt.
pub fn write_sample_queue() {
  write_queue([
    filed("SN-3 HD-4T E7 2026-03-01", "A-2", "2026-06-03"),
    filed("SN-55 MB-X9 E40 2026-03-01", "A-2", "2026-06-01", vendor: "bolt"),
    filed("SN-1 HD-4T E12 2026-01-15", "A-2", "2026-06-03"),
    filed("SN-2 HD-4T E12 2026-02-20", "A-2", "2026-06-03"),
    filed("SN-4 HD-4T E12 2026-03-01", "A-3", "2026-06-03"),
    in_doubt("SN-6 HD-4T E12 2026-03-01"),
  ])
}

// Queues drives that are more urgent the later they're scanned, and returns the most urgent first.
pub fn write_backlog(count: Size) -> List<Text> {
  write_queue(List.filled_by(count, n => {
    queued("SN-{n} HD-4T E12 {time.date(Clock.now() - 24h * (n + 1))}")
  }))

  List.filled_by(count, n => "SN-{n}").reversed()
}
