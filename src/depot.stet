// The depot's queue: every part that has been scanned, and how far its claim has got.
part depot/batches, depot/failures, depot/problems

import json { Json }
import time { Date }
import ./outcomes { Outcome }
import ./parts { Code, Part }
import ./portal { ClaimNumber }
import ./vendors { Count, Name, Vendor }
import ./warranty { Refusal }

// A warranty's verdict isn't saved, since it changes with the date and with the vendors file.
pub type Status =
  | queued
  | in_doubt(vendor: Name)  // It's in a claim that this vendor's portal may or may not have filed.
  | filed(Filing)
  | refused(vendor: Name, reason: Text)

// Saved queues call a part in doubt "sent", and so do the messages that technicians see.
pub Status is Json { in_doubt as "sent" }

pub data Filing {
  vendor: Name,
  claim_number: ClaimNumber,
  recorded: Date,
  shipment: Shipment? = none,
  closure: Closure? = none,  // The part is open until it has one.
}

pub data Shipment { date: Date, tracking: Code }
pub data Closure { date: Date, outcome: Outcome }

pub data Entry {
  part: Part,
  status: Status,
  setback: Setback? = none,
  outage: FailedRequest? = none,  // its latest failure, if the portal was down then
  sent_on: Date? = none,          // when we sent or phoned in the claim that it's in, or may be in
}

// Returns none unless the part is filed.
pub fn Entry.claim_date(self) -> Date? {
  :filed(filing) = @status else return none
  @sent_on else filing.recorded
}

fn Entry.outcome(self) -> Outcome? {
  :filed(filing) = @status else return none
  filing.closure?.outcome
}

pub type Queue { pub readonly entries: Map<Code, Entry> = Map() }
  // A serial has one entry, and so it has at most one claim.
  claim every serial, entry in @entries { entry.part.serial == serial }
  // A filed part keeps its claim for good, and one that may have been filed can't be forgotten.
  claim every method {
    every serial, entry in old @entries {
      match entry.status {
        :filed(filing) => @entries.get(serial)?.status is some(:filed(now))
          and @entries.get(serial) == Entry { ..entry, status: :filed(now) }
          and now.follows(filing)
        :in_doubt(_) => @entries.has(serial)
        :queued | :refused(_, _) => true
      }
    }
  }
  // A part leaves the queue only if somebody removes it, and what was scanned never changes.
  claim every method except [remove] {
    every serial, entry in old @entries { @entries.get(serial)?.part == entry.part }
  }
  // Only `record` takes a part out of doubt.
  claim every method except [record] {
    every serial, entry in old @entries {
      if entry.status is :in_doubt(_) { @entries.get(serial)?.status == entry.status }
    }
  }
  // A part gets a claim number only from its portal, or by phone.
  claim every method except [record, enter] {
    every serial, entry in @entries {
      if entry.status is :filed(_) { (old @entries).get(serial)?.status is some(:filed(_)) }
    }
  }
  // A part gets an outcome only by hand, or from its portal.
  claim every method except [record, close, record_outcome] {
    every serial, entry in @entries {
      if entry.outcome() is not none { (old @entries).get(serial) == entry }
    }
  }
  // Nothing else happens to a filed part but that it ships or closes.
  claim every method except [ship, close, record_outcome] {
    every serial, entry in old @entries {
      if entry.status is :filed(_) { @entries.get(serial) == entry }
    }
  }

// A part ships only once, and nothing about it changes once it's closed.
spec fn Filing.follows(self, earlier: Filing) -> Bool {
  if earlier.closure is not none { return self == earlier }
  self == Filing { ..earlier, shipment: earlier.shipment else @shipment, closure: @closure }
}

pub Queue is Json { is_saved = true }

pub fn Queue.new() -> Queue { Queue {} }

pub fn Queue.add(edit self, part: Part) {
  // A replacement can't have a later purchase date than any part that it replaced.
  claim succeeds
    == (not (old @entries).has(part.serial) and every _, entry in old @entries {
      if entry.outcome() == :replaced(part.serial) { part.purchased <= entry.part.purchased }
    })

  claim if succeeds { @entries.get(part.serial) == Entry { part, status: :queued } }

  if @entries.has(part.serial) { fail Problem.already_scanned(part.serial) }
  if @inherited_purchase(part.serial) is some(purchased) and part.purchased > purchased {
    fail Problem.replaces_older(part.serial, purchased)
  }

  @entries[part.serial] = Entry { part, status: :queued }
}

// Returns the earliest purchase date of the parts that this serial replaced.
fn Queue.inherited_purchase(self, serial: Code) -> Date? {
  @entries
    .filter_map((_, entry) => {
      if entry.outcome() == :replaced(serial) { entry.part.purchased } else { none }
    })
    .min()
}

// Removes all of these parts, or else none.
pub fn Queue.remove(edit self, serials: [Code]) {
  claim succeeds == every serial in serials {
    (old @entries).get(serial)?.status is some(:queued | :refused(_, _))
  }

  claim every serial, entry in old @entries {
    @entries.get(serial) == if succeeds and serials.has(serial) { none } else { entry }
  }

  for serial in serials {
    entry = @entries.get(serial) else fail Problem.not_scanned(serial)
    if entry.status is :in_doubt(_) | :filed(_) { fail Problem.claimed(serial) }
  }

  unwanted = Set.of(serials)
  @entries.retain((serial, _) => not unwanted.has(serial))
}

// Returns the serials whose claim this vendor's portal hasn't answered.
pub fn Queue.serials_in_doubt(self, vendor: Name) -> List<Code> {
  claim every serial: Code {
    result.has(serial) == (@entries.get(serial)?.status == :in_doubt(vendor))
  }

  @entries.filter_map((serial, entry) => if entry.status == :in_doubt(vendor) {
    serial
  } else {
    none
  })
}

// Puts these serials in doubt, and returns their parts. It leaves out any that has stopped being
// ready since it was chosen, because it was removed or its warranty ended.
pub fn Queue.start_claim(edit self, vendor: Vendor, serials: [Code], today: Date) -> List<Part> {
  claim every part in result {
    serials.has(part.serial) and vendor.warranty.covers(part, today)
  }

  claim every part in result {
    (old @entries).get(part.serial) is some(entry)
      and entry.part == part
      and entry.status is :queued
      and @entries.get(part.serial)
        == Entry { ..entry, status: :in_doubt(vendor.name), sent_on: today }
  }

  claim every part in result { result.count(other => other.serial == part.serial) == 1 }

  claim every serial in serials {
    if (old @entries).get(serial) is some(entry)
        and entry.status is :queued
        and vendor.warranty.covers(entry.part, today) {
      result.has(entry.part)
    }
  }

  var claimed = List<Part>()
  for at, serial in serials {
    invariant every part in claimed {
      (old @entries).get(part.serial) is some(entry)
        and entry.part == part
        and entry.status is :queued
        and @entries.get(part.serial)
          == Entry { ..entry, status: :in_doubt(vendor.name), sent_on: today }
    }

    invariant every other, entry in old @entries {
      @entries.get(other) == entry or claimed.has(entry.part)
    }

    invariant every done in serials[..at] {
      if @entries.get(done) is some(entry) and entry.status is :queued {
        not vendor.warranty.covers(entry.part, today)
      }
    }

    edit entry = @entries.get(serial) else continue
    if entry.status is :queued and vendor.warranty.check(entry.part, today) is :covered(_) {
      entry.status = :in_doubt(vendor.name)
      entry.sent_on = today
      claimed.push(entry.part)
    }
  }

  claimed
}

// Records what this vendor's portal said of a serial. A part that was only queued may have been
// removed since we asked, or scanned again and sent to another vendor, and is then left alone.
pub fn Queue.record(edit self, vendor: Name, serial: Code, status: Status) {
  claim every other: Code {
    other == serial or @entries.get(other) == (old @entries).get(other)
  }

  claim @entries.get(serial) == match (old @entries).get(serial) {
    some(entry) if entry.status is :queued or entry.status == :in_doubt(vendor) => Entry {
      ..entry,
      status,
      sent_on: if status is :filed(_) { entry.sent_on } else { none },
    }
    else => (old @entries).get(serial)
  }

  edit entry = @entries.get(serial) else return
  if not entry.is_unfiled_for(vendor) { return }
  entry.status = status

  // That claim came to nothing, so its day says nothing about one that's found later.
  if status is not :filed(_) { entry.sent_on = none }
}

// Files a part under a number that we were given by phone, and returns its vendor.
pub fn Queue.enter(
  edit self,
  all_vendors: [Vendor],
  serial: Code,
  claim_number: ClaimNumber,
  called_on: Date,
  today: Date,
) -> Name {
  // It takes a part that has no claim and isn't in doubt, and that was covered on that day.
  claim succeeds
    == ((old @entries).get(serial) is some(entry)
      and entry.status is :queued | :refused(_, _)
      and vendors.vendor_of(all_vendors, entry.part) is some(vendor)
      and vendor.warranty.covers(entry.part, called_on))

  // The part is then waiting to ship, with no trace of a refusal or a failure.
  claim if succeeds {
    (old @entries).get(serial) is some(entry)
      and @entries.get(serial) == Entry {
        part: entry.part,
        status: :filed(Filing { vendor: result, claim_number, recorded: today }),
        sent_on: called_on,
      }
  }

  // The vendor that it's filed with covered it on its claim date.
  claim if succeeds {
    @entries.get(serial) is some(entry)
      and entry.status is :filed(filing)
      and entry.claim_date() is some(claim_date)
      and any vendor in all_vendors {
        vendor.name == filing.vendor and vendor.warranty.covers(entry.part, claim_date)
      }
  }

  // No other part changes, and nor does this one if it's turned away.
  claim every other: Code {
    (succeeds and other == serial) or @entries.get(other) == (old @entries).get(other)
  }

  edit entry = @entries.get(serial) else fail Problem.not_scanned(serial)
  match entry.status {
    :queued | :refused(_, _) => {}
    :filed(_) => fail Problem.already_filed(serial)

    // The portal may have filed it, and nobody would search for that claim again.
    :in_doubt(vendor) => fail Problem.in_doubt(serial, vendor)
  }

  part = entry.part
  vendor = vendors.vendor_of(all_vendors, part)
    else fail Problem.not_covered(part, called_on, :unlisted_part)
  if vendor.warranty.check(part, called_on) is :refused(refusal) {
    fail Problem.not_covered(part, called_on, refusal)
  }

  filing = Filing { vendor: vendor.name, claim_number, recorded: today }
  entry = Entry { part, status: :filed(filing), sent_on: called_on }
  filing.vendor
}

// Marks all of this claim's parts that are still to ship, or else none, and returns them.
pub fn Queue.ship(edit self, vendor: Str, claim_number: Str, shipment: Shipment) -> List<Part> {
  // It takes a part to ship, and a date that's before none of their claim dates.
  claim succeeds
    == ((any _, entry in old @entries { entry.awaits_shipping(vendor, claim_number) })
      and every _, entry in old @entries {
        if entry.awaits_shipping(vendor, claim_number) { entry.was_claimed_by(shipment.date) }
      })

  claim every serial, entry in old @entries {
    @entries.get(serial) == match entry.status {
      :filed(filing) if succeeds and entry.awaits_shipping(vendor, claim_number) => Entry {
        ..entry,
        status: :filed(Filing { ..filing, shipment }),
      }
      else => entry
    }
  }

  claim if succeeds {
    every part: Part {
      result.has(part)
        == ((old @entries).get(part.serial) is some(entry)
          and entry.part == part
          and entry.awaits_shipping(vendor, claim_number))
    }
  }

  var shipped = List<Part>()
  for _, entry in @entries {
    invariant every part in shipped {
      @entries.get(part.serial) is some(its_own)
        and its_own.part == part
        and its_own.awaits_shipping(vendor, claim_number)
    }

    if entry.is_to_ship_in(vendor, claim_number) {
      entry.check_claimed_by(shipment.date)
      shipped.push(entry.part)
    }
  }

  if shipped.is_empty() { fail Problem.nothing_to_ship(vendor, claim_number) }
  for _, edit entry in @entries {
    if entry.is_to_ship_in(vendor, claim_number) and edit entry.status is :filed(filing) {
      filing.shipment = shipment
    }
  }

  shipped
}

// Whether the part is in this claim, and has no outcome.
pub spec fn Entry.awaits_outcome(self, vendor: Str, claim_number: ClaimNumber) -> Bool {
  @status is :filed(filing)
    and filing.vendor == vendor
    and filing.claim_number == claim_number
    and filing.closure is none
}

spec fn Entry.awaits_shipping(self, vendor: Str, claim_number: Str) -> Bool {
  @status is :filed(Filing { shipment: none, claim_number: number, .. })
    and @awaits_outcome(vendor, number)
    and number.is_called(claim_number)
}

spec fn Entry.was_claimed_by(self, date: Date) -> Bool {
  @status is :filed(filing) and (@sent_on else filing.recorded) <= date
}

fn Entry.is_to_ship_in(self, vendor: Str, claim_number: Str) -> Bool {
  claim result == @awaits_shipping(vendor, claim_number)

  :filed(filing) = @status else return false
  filing.is_open_with(vendor)
    and filing.shipment is none
    and filing.claim_number.is_called(claim_number)
}

// A filed part is open until it has an outcome.
fn Filing.is_open_with(self, vendor: Str) -> Bool { @vendor == vendor and @closure is none }

// Two portals may use the same number for different claims.
fn Filing.is_open_in(self, vendor: Str, claim_number: ClaimNumber) -> Bool {
  @is_open_with(vendor) and @claim_number == claim_number
}

// Closes a part by hand.
pub fn Queue.close(edit self, serial: Code, closure: Closure) {
  claim succeeds
    == ((old @entries).get(serial) is some(entry)
      and entry.status is :filed(Filing { closure: none, .. })
      and entry.was_claimed_by(closure.date))
  claim every other, entry in old @entries {
    @entries.get(other)
      == if succeeds and other == serial { entry.closed_by(closure) } else { entry }
  }

  edit entry = @entries.get(serial) else fail Problem.not_scanned(serial)
  :filed(filing) = entry.status else fail Problem.not_filed(serial)
  if filing.closure is not none { fail Problem.already_closed(serial) }
  entry.check_claimed_by(closure.date)
  entry.status = :filed(Filing { ..filing, closure })
}

spec fn Entry.closed_by(self, closure: Closure) -> Entry? {
  :filed(filing) = @status else return none
  Entry { ..self, status: :filed(Filing { ..filing, closure }) }
}

// Returns the open parts of each of this vendor's claims that has any.
pub fn Queue.open_claims(self, vendor: Name) -> Map<ClaimNumber, List<Code>> {
  claim every number: ClaimNumber, serial: Code {
    (result.get(number) is some(serials) and serials.has(serial))
      == (@entries.get(serial) is some(entry) and entry.awaits_outcome(vendor, number))
  }

  var claims = Map<ClaimNumber, List<Code>>()
  for serial, entry in @entries {
    invariant every number: ClaimNumber, done: Code {
      (claims.get(number) is some(serials) and serials.has(done))
        == (not _rest.has(done)
          and @entries.get(done) is some(one)
          and one.awaits_outcome(vendor, number))
    }

    if entry.status is :filed(filing) and filing.is_open_with(vendor) {
      claims.get_or_insert(filing.claim_number, []).push(serial)
    }
  }

  claims
}

pub fn Queue.is_open_in(self, vendor: Name, claim_number: ClaimNumber, serial: Code) -> Bool {
  @entries.get(serial)?.status is some(:filed(filing)) and filing.is_open_in(vendor, claim_number)
}

// Records what this vendor's portal said of a part of this claim. Any other part is left alone.
pub fn Queue.record_outcome(
  edit self,
  vendor: Name,
  claim_number: ClaimNumber,
  serial: Code,
  closure: Closure,
) {
  claim every other, entry in old @entries {
    @entries.get(other)
      == if other == serial and entry.awaits_outcome(vendor, claim_number) {
        entry.closed_by(closure)
      } else {
        entry
      }
  }

  edit entry = @entries.get(serial) else return
  if edit entry.status is :filed(filing) and filing.is_open_in(vendor, claim_number) {
    filing.closure = closure
  }
}

fn Entry.check_claimed_by(self, date: Date) {
  if @claim_date() is some(claim_date) and date < claim_date {
    fail Problem.before_claim(@part.serial, claim_date)
  }
}

// Whether the part is queued, or in doubt with this vendor.
fn Entry.is_unfiled_for(self, vendor: Name) -> Bool {
  @status is :queued or @status == :in_doubt(vendor)
}
