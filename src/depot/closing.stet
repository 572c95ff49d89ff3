// Which filed parts are open, and closing them by hand or by their portal's answer.
part of depot

// A filed part is open until it has an outcome.
fn Filing.is_open_with(self, vendor: Str) -> Bool { @vendor == vendor and @closure is none }

// Two portals may use the same number for different claims.
fn Filing.is_open_in(self, vendor: Str, claim_number: ClaimNumber) -> Bool {
  @is_open_with(vendor) and @claim_number == claim_number
}

pub fn Queue.is_open_in(self, vendor: Name, claim_number: ClaimNumber, serial: Code) -> Bool {
  @entries.get(serial)?.status is some(:filed(filing)) and filing.is_open_in(vendor, claim_number)
}

// Whether the part is in this claim, and has no outcome.
pub spec fn Entry.awaits_outcome(self, vendor: Str, claim_number: ClaimNumber) -> Bool {
  @status is :filed(filing)
    and filing.vendor == vendor
    and filing.claim_number == claim_number
    and filing.closure is none
}

// Returns the open parts of each of this vendor's claims that has any.
pub fn Queue.open_claims(self, vendor: Name) -> Map<ClaimNumber, List<Code>> {
  claim every number: ClaimNumber, serial: Code {
    (result.get(number) is some(serials) and serials.has(serial))
      == (@entries.get(serial) is some(entry) and entry.awaits_outcome(vendor, number))
  }

  var claims = Map<ClaimNumber, List<Code>>()
  for serial, entry in @entries {
    invariant every number: ClaimNumber, done: Code {
      (claims.get(number) is some(serials) and serials.has(done))
        == (not _rest.has(done)
          and @entries.get(done) is some(one)
          and one.awaits_outcome(vendor, number))
    }

    if entry.status is :filed(filing) and filing.is_open_with(vendor) {
      claims.get_or_insert(filing.claim_number, []).push(serial)
    }
  }

  claims
}

// Closes a part by hand.
pub fn Queue.close(edit self, serial: Code, closure: Closure) {
  claim succeeds
    == ((old @entries).get(serial) is some(entry)
      and entry.status is :filed(Filing { closure: none, .. })
      and entry.was_claimed_by(closure.date))
  claim every other, entry in old @entries {
    @entries.get(other)
      == if succeeds and other == serial { entry.closed_by(closure) } else { entry }
  }

  edit entry = @entries.get(serial) else fail Problem.not_scanned(serial)
  :filed(filing) = entry.status else fail Problem.not_filed(serial)
  if filing.closure is not none { fail Problem.already_closed(serial) }
  entry.check_claimed_by(closure.date)
  entry.status = :filed(Filing { ..filing, closure })
}

spec fn Entry.closed_by(self, closure: Closure) -> Entry? {
  :filed(filing) = @status else return none
  Entry { ..self, status: :filed(Filing { ..filing, closure }) }
}

// Records what this vendor's portal said of a part of this claim. Any other part is left alone.
pub fn Queue.record_outcome(
  edit self,
  vendor: Name,
  claim_number: ClaimNumber,
  serial: Code,
  closure: Closure,
) {
  claim every other, entry in old @entries {
    @entries.get(other)
      == if other == serial and entry.awaits_outcome(vendor, claim_number) {
        entry.closed_by(closure)
      } else {
        entry
      }
  }

  edit entry = @entries.get(serial) else return
  if edit entry.status is :filed(filing) and filing.is_open_in(vendor, claim_number) {
    filing.closure = closure
  }
}
