// How a part gets its claim number, from its portal or by phone.
part of depot

// Whether the part is queued, or in doubt with this vendor.
fn Entry.is_unfiled_for(self, vendor: Name) -> Bool {
  @status is :queued or @status == :in_doubt(vendor)
}

// Returns the serials whose claim this vendor's portal hasn't answered.
pub fn Queue.serials_in_doubt(self, vendor: Name) -> List<Code> {
  claim every serial: Code {
    result.has(serial) == (@entries.get(serial)?.status == :in_doubt(vendor))
  }

  @entries.filter_map((serial, entry) => if entry.status == :in_doubt(vendor) {
    serial
  } else {
    none
  })
}

// Puts these serials in doubt, and returns their parts. It leaves out any that has stopped being
// ready since it was chosen, because it was removed or its warranty ended.
pub fn Queue.start_claim(edit self, vendor: Vendor, serials: [Code], today: Date) -> List<Part> {
  claim every part in result {
    serials.has(part.serial) and vendor.warranty.covers(part, today)
  }

  claim every part in result {
    (old @entries).get(part.serial) is some(entry)
      and entry.part == part
      and entry.status is :queued
      and @entries.get(part.serial)
        == Entry { ..entry, status: :in_doubt(vendor.name), sent_on: today }
  }

  claim every part in result { result.count(other => other.serial == part.serial) == 1 }

  claim every serial in serials {
    if (old @entries).get(serial) is some(entry)
        and entry.status is :queued
        and vendor.warranty.covers(entry.part, today) {
      result.has(entry.part)
    }
  }

  var claimed = List<Part>()
  for at, serial in serials {
    invariant every part in claimed {
      (old @entries).get(part.serial) is some(entry)
        and entry.part == part
        and entry.status is :queued
        and @entries.get(part.serial)
          == Entry { ..entry, status: :in_doubt(vendor.name), sent_on: today }
    }

    invariant every other, entry in old @entries {
      @entries.get(other) == entry or claimed.has(entry.part)
    }

    invariant every done in serials[..at] {
      if @entries.get(done) is some(entry) and entry.status is :queued {
        not vendor.warranty.covers(entry.part, today)
      }
    }

    edit entry = @entries.get(serial) else continue
    if entry.status is :queued and vendor.warranty.check(entry.part, today) is :covered(_) {
      entry.status = :in_doubt(vendor.name)
      entry.sent_on = today
      claimed.push(entry.part)
    }
  }

  claimed
}

// Records what this vendor's portal said of a serial. A part that was only queued may have been
// removed since we asked, or scanned again and sent to another vendor, and is then left alone.
pub fn Queue.record(edit self, vendor: Name, serial: Code, status: Status) {
  claim every other: Code {
    other == serial or @entries.get(other) == (old @entries).get(other)
  }

  claim @entries.get(serial) == match (old @entries).get(serial) {
    some(entry) if entry.status is :queued or entry.status == :in_doubt(vendor) => Entry {
      ..entry,
      status,
      sent_on: if status is :filed(_) { entry.sent_on } else { none },
    }
    else => (old @entries).get(serial)
  }

  edit entry = @entries.get(serial) else return
  if not entry.is_unfiled_for(vendor) { return }
  entry.status = status

  // That claim came to nothing, so its day says nothing about one that's found later.
  if status is not :filed(_) { entry.sent_on = none }
}

// Files a part under a number that we were given by phone, and returns its vendor.
pub fn Queue.enter(
  edit self,
  all_vendors: [Vendor],
  serial: Code,
  claim_number: ClaimNumber,
  called_on: Date,
  today: Date,
) -> Name {
  // It takes a part that has no claim and isn't in doubt, and that was covered on that day.
  claim succeeds
    == ((old @entries).get(serial) is some(entry)
      and entry.status is :queued | :refused(_, _)
      and vendors.vendor_of(all_vendors, entry.part) is some(vendor)
      and vendor.warranty.covers(entry.part, called_on))

  // The part is then waiting to ship, with no trace of a refusal or a failure.
  claim if succeeds {
    (old @entries).get(serial) is some(entry)
      and @entries.get(serial) == Entry {
        part: entry.part,
        status: :filed(Filing { vendor: result, claim_number, recorded: today }),
        sent_on: called_on,
      }
  }

  // The vendor that it's filed with covered it on its claim date.
  claim if succeeds {
    @entries.get(serial) is some(entry)
      and entry.status is :filed(filing)
      and entry.claim_date() is some(claim_date)
      and any vendor in all_vendors {
        vendor.name == filing.vendor and vendor.warranty.covers(entry.part, claim_date)
      }
  }

  // No other part changes, and nor does this one if it's turned away.
  claim every other: Code {
    (succeeds and other == serial) or @entries.get(other) == (old @entries).get(other)
  }

  edit entry = @entries.get(serial) else fail Problem.not_scanned(serial)
  match entry.status {
    :queued | :refused(_, _) => {}
    :filed(_) => fail Problem.already_filed(serial)

    // The portal may have filed it, and nobody would search for that claim again.
    :in_doubt(vendor) => fail Problem.in_doubt(serial, vendor)
  }

  part = entry.part
  vendor = vendors.vendor_of(all_vendors, part)
    else fail Problem.not_covered(part, called_on, :unlisted_part)
  if vendor.warranty.check(part, called_on) is :refused(refusal) {
    fail Problem.not_covered(part, called_on, refusal)
  }

  filing = Filing { vendor: vendor.name, claim_number, recorded: today }
  entry = Entry { part, status: :filed(filing), sent_on: called_on }
  filing.vendor
}
