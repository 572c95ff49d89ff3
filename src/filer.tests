// These tests give the filer a portal that keeps its claims in memory.
import clock { FakeClock }
import system { FakeDisk }
import tasks
import ./samples { acme, code, date, drive, number_of }

shared type FakePortal {
  claims: Map<Text, ClaimNumber> = Map(),
  claim_count: Int = 0,
  answers_to_lose: Int = 0,
  turn_takes: Duration = 0s,
  faults: Map<Text, Portal.file> = Map(),     // the answer to any claim that has this serial in it
  search_faults: Map<Text, Trouble> = Map(),  // the same for a search, once the serial has a claim
}

const no_answer = Trouble { kind: :unavailable, message: "timed out" }
const status_400 = Trouble { kind: :rejected, message: "status 400" }
const status_500 = Trouble { kind: :failed, message: "status 500" }
const stop = Trouble { kind: :stopped, message: "stop" }

FakePortal is Portal {
  fn settle(self) -> Portal.settle { :settled }

  fn wait_for_gap_and_turn(self) -> Portal.wait_for_gap_and_turn {
    Clock.ms += @turn_takes.ms()
    :ready
  }

  fn search(self, serials: [Code]) -> Portal.search {
    for serial in serials {
      if @claims.has(serial) and @search_faults.get(serial) is some(fault) {
        return :trouble(fault)
      }
    }

    :found(@claims)
  }

  fn list(self, _cursor: Str?) -> Portal.list { :page(portal.Page { listed: [], next: none }) }

  fn status(self, _claim_number: ClaimNumber) -> Portal.status {
    panic("a filer doesn't track claims")
  }

  fn file(edit self, claimed: [Part]) -> Portal.file {
    for part in claimed {
      if @faults.get(part.serial) is some(answer) { return answer }
    }

    @claim_count += 1
    for part in claimed {
      expect not @claims.has(part.serial)
      @claims[part.serial] = number_of("RMA-{@claim_count}")
    }

    if @answers_to_lose == 0 { return :filed(number_of("RMA-{@claim_count}")) }
    @answers_to_lose -= 1
    :perhaps_filed(Trouble { ..no_answer, kind: :failed })
  }
}

// It's 09:00 on 2027-03-01.
with Clock = FakeClock.new(), Portal = FakePortal {}
with Fs, Disk, FileInfo, FileControl = FakeDisk.new()

fn scan(scanned: [Part]) {
  store.change("data", (edit queue) => for part in scanned { queue.add(part) })
}

fn file_all(parts_per_claim: vendors.Count = 2) {
  vendor = Vendor { ..acme(), parts_per_claim }
  Filer { folder: "data", vendor, time_zone: Zone.new_utc() }.file_all()
}

fn statuses() -> List<Text> {
  store.load("data").entries.map((_, entry) => match entry.status {
    :queued => "queued"
    :in_doubt(_) => "in doubt"
    :filed(filing) => filing.claim_number.text()
    :refused(_, reason) => reason
  })
}

test "covered parts are grouped into claims, with the most urgent first" {
  scan([drive("A1"), drive("A2"), drive("A3", "2026-02-28"), drive("A4", "2026-03-01")])
  file_all()
  expect statuses() == ["RMA-1", "RMA-2", "queued", "RMA-1"]

  file_all()
  expect Portal.file.calls.size == 2 and Portal.search.calls.size == 2
}

test "a claim that was filed but not answered is found, and isn't filed again" {
  scan([drive("A1"), drive("A2")])
  Portal.answers_to_lose = 1
  file_all()
  expect statuses() == ["RMA-1", "RMA-1"] and Portal.file.calls.size == 1
}

test "a claim that timed out is refiled only after it has settled and a search has come up empty" {
  scan([drive("A1"), drive("A2")])
  timeouts = each(1..=4)
  for _ in 0..timeouts { Portal.file.answer_next(:perhaps_filed(no_answer)) }
  file_all()

  expect statuses() == ["RMA-1", "RMA-1"] and Portal.file.calls.size == timeouts + 1
  expect before Portal.file(claimed) {
    after Portal.file(_) returned :perhaps_filed(_) {
      any Portal.search(serials) returned :found(claims) {
        claimed.all(part => serials.has(part.serial) and not claims.has(part.serial))
      }
    }
  }

  expect before Portal.search(_) {
    after Portal.file(_) returned :perhaps_filed(_) { Portal.settle returned :settled }
  }
}

test "while searches fail, a claim that's in doubt stays in doubt" {
  scan([drive("A1")])
  Portal.file.answer_next(:perhaps_filed(no_answer))
  Portal.search.answer_next(:found(Map()))
  for _ in 0..4 { Portal.search.answer_next(:trouble(no_answer)) }
  expect file_all() fails Trouble { .. }
  expect statuses() == ["in doubt"] and Portal.file.calls.size == 1

  file_all()
  expect statuses() == ["RMA-1"]
}

test "a serial that somebody claimed by hand keeps that claim" {
  Portal.claims["A1"] = "BY-HAND"
  scan([drive("A1"), drive("A2")])
  file_all()
  expect statuses() == ["BY-HAND", "RMA-1"]
}

test "a part that the portal refuses doesn't hold up the rest of its claim" {
  scan([drive("A1"), drive("A2")])
  Portal.file.answer_next(:refused(Map.of_pairs([("A1", "seal broken")])))
  file_all()
  expect statuses() == ["seal broken", "RMA-1"]
}

test "lasting trouble ends the work at once, with the parts still queued" {
  scan([drive("A1")])
  Portal.file.answer_next(:not_filed(Trouble { kind: :stopped, message: "status 403" }))
  expect file_all() fails Trouble { message: "status 403", .. }
  expect statuses() == ["queued"]
}

test "a warranty that ends during the wait for a turn isn't claimed" {
  scan([drive("A1", "2026-03-01"), drive("A2", "2026-03-02")])
  Portal.turn_takes = 24h
  file_all()
  expect statuses() == ["queued", "RMA-1"]
}

test "a warranty that ends while another run holds the queue isn't claimed" {
  scan([drive("A1", "2026-03-01"), drive("A2", "2026-03-02")])
  _ = tasks.sleep(15h - 2s)
  _ = tasks.all(
    () => file_all(),
    () => {
      _lock = io.lock("data/")
      tasks.sleep(4s)
    },
  )

  expect statuses() == ["queued", "RMA-1"]
}

test "a claim that's in doubt is still looked for after its warranty ends, but isn't refiled" {
  scan([drive("A1", "2026-03-01"), drive("A2", "2026-03-01")])
  Portal.file.answer_next(:perhaps_filed(stop))
  expect file_all() fails Trouble { .. }

  Portal.claims["A1"] = "LATE"
  _ = tasks.sleep(24h)
  file_all()
  expect statuses() == ["LATE", "queued"]
}

test "nothing is sent if a wait doesn't run to its end" {
  scan([drive("A1")])
  Portal.wait_for_gap_and_turn.answer_next(each(:trouble(stop), :canceled))
  expect file_all() fails Trouble { .. }
  expect statuses() == ["queued"] and Portal.file never called

  Portal.file.answer_next(each(:perhaps_filed(stop), :malformed))
  expect file_all() fails Trouble { .. }
  Portal.settle.answer_next(each(:trouble(stop), :canceled))
  expect file_all() fails Trouble { .. }
  expect statuses() == ["in doubt"] and Portal.file.calls.size == 1
}

// ## Parts that a portal fails on

fn numbered_drives(count: Size) -> List<Part> { List.filled_by(count, n => drive(code("A{n}"))) }

fn claimed_serials() -> List<List<Code>> {
  Portal.file.calls.map(call => call.args.parts.map(part => part.serial))
}

test "a claim that fails once keeps its place, and after that it's halved and goes behind" {
  scan(numbered_drives(5))
  failures = each(1, 2)
  for _ in 0..failures { Portal.file.answer_next(:perhaps_filed(status_500)) }
  file_all(parts_per_claim: 4)

  expect claimed_serials().map(serials => serials.join(" "))
    == if failures == 1 {
      ["A0 A1 A2 A3", "A0 A1 A2 A3", "A4"]
    } else {
      ["A0 A1 A2 A3", "A0 A1 A2 A3", "A4", "A0 A1", "A2 A3"]
    }
}

test "one run picks a single bad part out of a large claim, in few requests" {
  scan(numbered_drives(64))
  bad = each(0, 21, 63)
  Portal.faults["A{bad}"] = each(:not_filed(status_400), :perhaps_filed(status_500))
  expect file_all(parts_per_claim: 200) fails Trouble { .. }
  expect Portal.claims.size == 63 and not Portal.claims.has("A{bad}")

  // That's two tries of the whole claim, two at each halving, and five more of the bad part.
  expect Portal.claim_count == 6 and Portal.file.calls.size <= 2 + 2 * 6 + 5
}

test "a run that gives up still looks for its last claim, and tries that search again" {
  scan([drive("A1")])
  for _ in 0..4 { Portal.file.answer_next(:perhaps_filed(status_500)) }
  Portal.answers_to_lose = 1
  for _ in 0..5 { Portal.search.answer_next(:found(Map())) }
  Portal.search.answer_next(:trouble(status_500))
  expect file_all() fails Trouble { .. }
  expect statuses() == ["RMA-1"] and Portal.file.calls.size == 5
}

test "a portal that turns every claim away gets five in a run, however long the queue" {
  scan(numbered_drives(20))
  for n in 0..20 { Portal.faults["A{n}"] = :not_filed(status_400) }
  expect file_all() fails Trouble { message: "status 400", .. }
  expect Portal.file.calls.size == 5
}

type Condition = sound | turned_away | breaks_portal
type Conditions = List<Condition> where it.size <= 8
type ClaimSize = Int where 1 <= it <= 5

test "however many parts the portal fails on, all the others are filed in the end" (
  conditions: Conditions,
  parts_per_claim: ClaimSize,
) {
  scan(numbered_drives(conditions.size))
  for n, condition in conditions {
    match condition {
      :sound => {}
      :turned_away => Portal.faults["A{n}"] = :not_filed(status_400)
      :breaks_portal => Portal.faults["A{n}"] = :perhaps_filed(status_500)
    }
  }

  for _ in conditions {
    file_all(parts_per_claim) catch Trouble(_) {}
  }

  for n, status in statuses() {
    expect if conditions[n] is :sound { status.starts_with("RMA-") } else { status == "queued" }
  }
}

// A part may be in doubt from the start, or once it's filed, with a search that always fails on it.
type Snag = no_snag | breaks_portal | stuck(is_passing: Bool) | gets_stuck
type Snags = List<Snag> where it.size <= 8

test "whichever parts can't be searched for, a run leaves those that break the portal removable" (
  snags: Snags,
  parts_per_claim: ClaimSize,
) {
  drives = numbered_drives(snags.size)
  scan(drives)
  Portal.answers_to_lose = snags.size
  for n, snag in snags {
    serial = drives[n].serial
    match snag {
      :no_snag => {}
      :breaks_portal => Portal.faults[serial] = :perhaps_filed(status_500)
      :gets_stuck => Portal.search_faults[serial] = status_400
      :stuck(is_passing) => {
        store.change("data", (edit queue) => queue.record("acme", serial, :in_doubt("acme")))
        Portal.claims[serial] = "OLD"
        Portal.search_faults[serial] = if is_passing { status_500 } else { status_400 }
      }
    }
  }

  for _ in snags {
    file_all(parts_per_claim) catch Trouble(_) {}
    for n, status in statuses() {
      if snags[n] is :breaks_portal { expect status == "queued" }
    }
  }
}

// ## Outages

// Has a run meet a portal that fails every request, from its first claim on.
fn meet_outage(parts_per_claim: vendors.Count) {
  Portal.search.answer_next(:found(Map()))
  Portal.file.answer_next(:perhaps_filed(status_500))
  for _ in 0..9 { Portal.search.answer_next(:trouble(status_500)) }
  for _ in 0..9 { Portal.list.answer_next(:trouble(status_500)) }
  expect file_all(parts_per_claim) fails Trouble { .. }
}

test "a claim's first timeout costs no check of the portal" {
  scan(numbered_drives(4))
  Portal.answers_to_lose = 2
  file_all()
  expect Portal.list never called
}

test "after an outage, one failure by chance still isn't held against a claim" {
  scan(numbered_drives(5))
  meet_outage(parts_per_claim: 4)
  Portal.file.answer_next(:perhaps_filed(status_500))
  file_all(parts_per_claim: 4)
  expect statuses() == ["RMA-1", "RMA-1", "RMA-1", "RMA-1", "RMA-2"]
}

test "a bad part is picked out after an outage, and stays behind the others through the next" {
  scan(numbered_drives(4))
  Portal.faults["A0"] = :not_filed(status_400)
  meet_outage(parts_per_claim: 4)
  expect file_all(parts_per_claim: 4) fails Trouble { .. }
  expect Portal.claims.keys().sorted() == ["A1", "A2", "A3"]
  expect store.load("data").entries.get("A0")?.latest_failure()?.reason == "status 400"

  meet_outage(parts_per_claim: 4)
  expect store.load("data").entries.get("A0")?.latest_failure()?.reason == "status 500"
  scan([drive("B1", "2026-07-01")])
  expect file_all(parts_per_claim: 4) fails Trouble { .. }
  expect claimed_serials().last_items(2) == [["B1"], ["A0"]]
}

// ## Serials that a portal respells

test "parts that are searched for one by one settle once, and only failures in a row end the run" {
  drives = numbered_drives(12)
  scan(drives)
  store.change(
    "data",
    (edit queue) => for part in drives { queue.record("acme", part.serial, :in_doubt("acme")) },
  )
  for n in 0..6 {
    Portal.search.answer_next(:respelled("ANY"))
    for _ in 0..2 { Portal.search.answer_next(:respelled(number_of("OLD-{n}"))) }
    if n < 5 { Portal.search.answer_next(:trouble(no_answer)) }
  }

  file_all(parts_per_claim: 12)
  expect statuses() == List.filled_by(12, n => "OLD-{n / 2}")
  expect Portal.settle.calls.size == 6 and Portal.file never called
}

// ## Claim dates

test "the claim date is the day on which that claim was sent, or else the filing date" {
  scan([drive("A1")])
  (first_answer, is_claimed_by_then, expected): (Portal.file, Bool, Str) = each(
    (:filed("RMA-1"), true, "2027-03-01"),
    (:perhaps_filed(stop), true, "2027-03-01"),
    (:perhaps_filed(stop), false, "2027-03-03"),
    (:not_filed(stop), true, "2027-03-03"),  // Somebody files it by hand.
    (:not_filed(stop), false, "2027-03-03"),
  )
  Portal.file.answer_next(first_answer)
  file_all() catch Trouble(_) {}

  if is_claimed_by_then { Portal.claims["A1"] = "RMA-1" }
  _ = tasks.sleep(48h)
  file_all()
  expect statuses() == ["RMA-1"]
  expect store.load("data").entries.get("A1")?.claim_date() == date(expected)
}
