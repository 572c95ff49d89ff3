// These tests give the filer a portal that keeps its claims in memory.
import clock { FakeClock }
import system { FakeDisk }
import tasks
import ./portal { Trouble }
import ./samples { acme, drive }

shared type FakePortal {
  claims: Map<Text, ClaimNumber> = Map(),
  claim_count: Int = 0,
  answers_to_lose: Int = 0,
  turn_takes: Duration = 0s,
}

const no_answer = Trouble { message: "timed out", is_passing: true }

FakePortal is Portal {
  fn settle(self) -> Portal.settle { :settled }

  fn wait_for_turn(self) -> Portal.wait_for_turn {
    Clock.ms += @turn_takes.ms()
    :ready
  }

  fn search(self, _serials: [Code]) -> Portal.search { :found(@claims) }

  fn list(self, _cursor: Str?) -> Portal.list { panic("the filer doesn't list claims") }

  fn file(edit self, claimed: [Part]) -> Portal.file {
    @claim_count += 1
    for part in claimed {
      expect not @claims.has(part.serial)
      @claims[part.serial] = "RMA-{@claim_count}"
    }

    if @answers_to_lose == 0 { return :filed("RMA-{@claim_count}") }
    @answers_to_lose -= 1
    :perhaps_filed(no_answer)
  }
}

// The date is 2027-03-01.
with Clock = FakeClock.new(), Portal = FakePortal {}
with Fs, Disk, FileInfo, FileControl = FakeDisk.new()

fn scan(scanned: [Part]) {
  store.change("data", (edit queue) => for part in scanned { queue.add(part) })
}

fn file_all() {
  Filer { folder: "data", vendor: acme(), time_zone: Zone.new_utc() }.file_all()
}

fn statuses() -> List<Text> {
  store.load("data").entries.map((_, entry) => match entry.status {
    :queued => "queued"
    :sent(_) => "sent"
    :filed(filing) => filing.claim_number
    :refused(_, reason) => reason
  })
}

test "covered parts are grouped into claims, with the most urgent first" {
  scan([drive("A1"), drive("A2"), drive("A3", "2026-02-28"), drive("A4", "2026-03-01")])
  file_all()
  expect statuses() == ["RMA-1", "RMA-2", "queued", "RMA-1"]

  file_all()
  expect Portal.file.calls.size == 2 and Portal.search.calls.size == 2
}

test "a claim that was filed but not answered is found, and isn't filed again" {
  scan([drive("A1"), drive("A2")])
  Portal.answers_to_lose = 1
  file_all()
  expect statuses() == ["RMA-1", "RMA-1"] and Portal.file.calls.size == 1
}

test "a claim that timed out is refiled only after it has settled and a search has come up empty" {
  scan([drive("A1"), drive("A2")])
  timeouts = each(1..=4)
  for _ in 0..timeouts { Portal.file.answer_next(:perhaps_filed(no_answer)) }
  file_all()

  expect statuses() == ["RMA-1", "RMA-1"] and Portal.file.calls.size == timeouts + 1
  expect before Portal.file(claimed) {
    after Portal.file(_) returned :perhaps_filed(_) {
      any Portal.search(serials) returned :found(claims) {
        claimed.all(part => serials.has(part.serial) and not claims.has(part.serial))
      }
    }
  }

  expect before Portal.search(_) {
    after Portal.file(_) returned :perhaps_filed(_) { Portal.settle returned :settled }
  }
}

test "while searches fail, a claim that's in doubt stays in doubt" {
  scan([drive("A1")])
  Portal.file.answer_next(:perhaps_filed(no_answer))
  Portal.search.answer_next(:found(Map()))
  for _ in 0..4 { Portal.search.answer_next(:trouble(no_answer)) }
  expect file_all() fails Trouble { .. }
  expect statuses() == ["sent"] and Portal.file.calls.size == 1

  file_all()
  expect statuses() == ["RMA-1"]
}

test "a serial that somebody claimed by hand keeps that claim" {
  Portal.claims["A1"] = "BY-HAND"
  scan([drive("A1"), drive("A2")])
  file_all()
  expect statuses() == ["BY-HAND", "RMA-1"]
}

test "a part that the portal refuses doesn't hold up the rest of its claim" {
  scan([drive("A1"), drive("A2")])
  Portal.file.answer_next(:refused(Map.of_pairs([("A1", "seal broken")])))
  file_all()
  expect statuses() == ["seal broken", "RMA-1"]
}

test "lasting trouble ends the work at once, with the parts still queued" {
  scan([drive("A1")])
  Portal.file.answer_next(:not_filed(Trouble { message: "status 403" }))
  expect file_all() fails Trouble { message: "status 403", .. }
  expect statuses() == ["queued"]
}

test "a warranty that ends during the wait for a turn isn't claimed" {
  scan([drive("A1", "2026-03-01"), drive("A2", "2026-03-02")])
  Portal.turn_takes = 24h
  file_all()
  expect statuses() == ["queued", "RMA-1"]
}

test "a claim that's in doubt is still looked for after its warranty ends, but isn't refiled" {
  scan([drive("A1", "2026-03-01"), drive("A2", "2026-03-01")])
  Portal.file.answer_next(:perhaps_filed(Trouble { message: "stop" }))
  expect file_all() fails Trouble { .. }

  Portal.claims["A1"] = "LATE"
  _ = tasks.sleep(24h)
  file_all()
  expect statuses() == ["LATE", "queued"]
}

test "nothing is sent if a wait doesn't run to its end" {
  scan([drive("A1")])
  stop = Trouble { message: "stop" }
  Portal.wait_for_turn.answer_next(each(:trouble(stop), :canceled))
  expect file_all() fails Trouble { .. }
  expect statuses() == ["queued"] and Portal.file never called

  Portal.file.answer_next(each(:perhaps_filed(stop), :malformed))
  expect file_all() fails Trouble { .. }
  Portal.settle.answer_next(each(:trouble(stop), :canceled))
  expect file_all() fails Trouble { .. }
  expect statuses() == ["sent"] and Portal.file.calls.size == 1
}
