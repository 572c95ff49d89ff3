// The depot's queue: every part that has been scanned, and how far its claim has got. This file has
// what's saved, the rules that every change keeps, and adding and removing parts.
part depot/batches, depot/closing, depot/failures, depot/filing, depot/problems, depot/shipping

import json { Json }
import time { Date }
import ./outcomes { Outcome }
import ./parts { Code, Part }
import ./portal { ClaimNumber }
import ./vendors { Count, Name, Vendor }
import ./warranty { Refusal }

// A warranty's verdict isn't saved, since it changes with the date and with the vendors file.
pub type Status =
  | queued
  | in_doubt(vendor: Name)  // It's in a claim that this vendor's portal may or may not have filed.
  | filed(Filing)
  | refused(vendor: Name, reason: Text)

// Saved queues call a part in doubt "sent", and so do the messages that technicians see.
pub Status is Json { in_doubt as "sent" }

pub data Filing {
  vendor: Name,
  claim_number: ClaimNumber,
  recorded: Date,
  shipment: Shipment? = none,
  closure: Closure? = none,  // The part is open until it has one.
}

pub data Shipment { date: Date, tracking: Code }
pub data Closure { date: Date, outcome: Outcome }

pub data Entry {
  part: Part,
  status: Status,
  setback: Setback? = none,
  outage: FailedRequest? = none,  // its latest failure, if the portal was down then
  sent_on: Date? = none,          // when we sent or phoned in the claim that it's in, or may be in
}

// Returns none unless the part is filed.
pub fn Entry.claim_date(self) -> Date? {
  :filed(filing) = @status else return none
  @sent_on else filing.recorded
}

fn Entry.check_claimed_by(self, date: Date) {
  if @claim_date() is some(claim_date) and date < claim_date {
    fail Problem.before_claim(@part.serial, claim_date)
  }
}

spec fn Entry.was_claimed_by(self, date: Date) -> Bool {
  @status is :filed(filing) and (@sent_on else filing.recorded) <= date
}

fn Entry.outcome(self) -> Outcome? {
  :filed(filing) = @status else return none
  filing.closure?.outcome
}

pub type Queue { pub readonly entries: Map<Code, Entry> = Map() }
  // A serial has one entry, and so it has at most one claim.
  claim every serial, entry in @entries { entry.part.serial == serial }
  // A filed part keeps its claim for good, and one that may have been filed can't be forgotten.
  claim every method {
    every serial, entry in old @entries {
      match entry.status {
        :filed(filing) => @entries.get(serial)?.status is some(:filed(now))
          and @entries.get(serial) == Entry { ..entry, status: :filed(now) }
          and now.follows(filing)
        :in_doubt(_) => @entries.has(serial)
        :queued | :refused(_, _) => true
      }
    }
  }
  // A part leaves the queue only if somebody removes it, and what was scanned never changes.
  claim every method except [remove] {
    every serial, entry in old @entries { @entries.get(serial)?.part == entry.part }
  }
  // Only `record` takes a part out of doubt.
  claim every method except [record] {
    every serial, entry in old @entries {
      if entry.status is :in_doubt(_) { @entries.get(serial)?.status == entry.status }
    }
  }
  // A part gets a claim number only from its portal, or by phone.
  claim every method except [record, enter] {
    every serial, entry in @entries {
      if entry.status is :filed(_) { (old @entries).get(serial)?.status is some(:filed(_)) }
    }
  }
  // A part gets an outcome only by hand, or from its portal.
  claim every method except [record, close, record_outcome] {
    every serial, entry in @entries {
      if entry.outcome() is not none { (old @entries).get(serial) == entry }
    }
  }
  // Nothing else happens to a filed part but that it ships or closes.
  claim every method except [ship, close, record_outcome] {
    every serial, entry in old @entries {
      if entry.status is :filed(_) { @entries.get(serial) == entry }
    }
  }

// A part ships only once, and nothing about it changes once it's closed.
spec fn Filing.follows(self, earlier: Filing) -> Bool {
  if earlier.closure is not none { return self == earlier }
  self == Filing { ..earlier, shipment: earlier.shipment else @shipment, closure: @closure }
}

pub Queue is Json { is_saved = true }

pub fn Queue.new() -> Queue { Queue {} }

pub fn Queue.add(edit self, part: Part) {
  // A replacement can't have a later purchase date than any part that it replaced.
  claim succeeds
    == (not (old @entries).has(part.serial) and every _, entry in old @entries {
      if entry.outcome() == :replaced(part.serial) { part.purchased <= entry.part.purchased }
    })

  claim if succeeds { @entries.get(part.serial) == Entry { part, status: :queued } }

  if @entries.has(part.serial) { fail Problem.already_scanned(part.serial) }
  if @inherited_purchase(part.serial) is some(purchased) and part.purchased > purchased {
    fail Problem.replaces_older(part.serial, purchased)
  }

  @entries[part.serial] = Entry { part, status: :queued }
}

// Returns the earliest purchase date of the parts that this serial replaced.
fn Queue.inherited_purchase(self, serial: Code) -> Date? {
  @entries
    .filter_map((_, entry) => {
      if entry.outcome() == :replaced(serial) { entry.part.purchased } else { none }
    })
    .min()
}

// Removes all of these parts, or else none.
pub fn Queue.remove(edit self, serials: [Code]) {
  claim succeeds == every serial in serials {
    (old @entries).get(serial)?.status is some(:queued | :refused(_, _))
  }

  claim every serial, entry in old @entries {
    @entries.get(serial) == if succeeds and serials.has(serial) { none } else { entry }
  }

  for serial in serials {
    entry = @entries.get(serial) else fail Problem.not_scanned(serial)
    if entry.status is :in_doubt(_) | :filed(_) { fail Problem.claimed(serial) }
  }

  unwanted = Set.of(serials)
  @entries.retain((serial, _) => not unwanted.has(serial))
}
