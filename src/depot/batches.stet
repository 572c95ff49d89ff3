// Which parts are searched for and claimed next.
part of depot

// Some parts to search for together, and then to claim. Either all are in doubt, or none is.
pub data Batch { serials: List<Code>, is_in_doubt: Bool }

// Only parts of the same rank share a batch, and the lowest rank goes first.
data Rank { strikes: Int, is_queued: Bool, batch_limit: Count }
Rank is Ordered

// A portal may fail on every request that has one certain part. So parts that keep failing go
// behind the others, in batches half as large each time, until that one is left by itself.
fn Entry.rank(self, vendor: Vendor) -> Rank {
  is_queued = @status is :queued

  // One failure is most likely chance, and isn't held against them.
  if @setback is some(setback) and setback.failures > 1 {
    half = setback.batch_size.ceil_div(2).clamp(1, vendor.parts_per_claim)
    return Rank { strikes: setback.failures - 1, is_queued, batch_limit: half }
  }

  Rank { strikes: 0, is_queued, batch_limit: vendor.parts_per_claim }
}

data Candidate { serial: Code, rank: Rank, days_left: Int }

// Returns this vendor's next batch. Within a rank, the warranties that end soonest go first.
pub fn Queue.next_batch(self, vendor: Vendor, today: Date, set_aside: [Code] = []) -> Batch? {
  // No part that has work to be done is overlooked.
  claim (result is none) == every serial, entry in @entries {
    set_aside.has(serial) or not entry.is_pending(vendor, today)
  }

  claim if result is some(batch) {
    1 <= batch.serials.size <= vendor.parts_per_claim and every serial in batch.serials {
      @entries.get(serial) is some(entry)
        and entry.is_pending(vendor, today)
        and not set_aside.has(serial)
        and batch.is_in_doubt == (entry.status is :in_doubt(_))
    }
  }

  // A part that keeps failing holds up none that has failed less, and its batches keep shrinking.
  claim if result is some(batch) {
    every serial in batch.serials {
      if @entries.get(serial)?.setback is some(setback) and setback.failures > 1 {
        batch.serials.size <= max((setback.batch_size + 1) / 2, 1)
          and every other, entry in @entries {
            if entry.is_pending(vendor, today) and not set_aside.has(other) {
              entry.setback is some(its_own) and its_own.failures >= setback.failures
            }
          }
      }
    }
  }

  chosen = foremost(@candidates(vendor, today, set_aside))
  rank = (try chosen.first()).rank
  Batch { serials: chosen.map(candidate => candidate.serial), is_in_doubt: not rank.is_queued }
}

fn Queue.candidates(self, vendor: Vendor, today: Date, set_aside: [Code]) -> List<Candidate> {
  claim every candidate in result {
    @entries.get(candidate.serial) is some(entry)
      and entry.is_pending(vendor, today)
      and not set_aside.has(candidate.serial)
      and candidate.rank == entry.rank(vendor)
  }

  claim every serial, entry in @entries {
    if entry.is_pending(vendor, today) and not set_aside.has(serial) {
      any candidate in result { candidate.serial == serial }
    }
  }

  var candidates = List<Candidate>()
  for serial, entry in @entries {
    if entry.days_left(vendor, today) is some(days_left) and not set_aside.has(serial) {
      candidates.push(Candidate { serial, rank: entry.rank(vendor), days_left })
    }
  }

  candidates
}

// Returns as many of the lowest rank as fit in a batch.
fn foremost(candidates: [Candidate]) -> List<Candidate> {
  claim result.is_empty() == candidates.is_empty()
  claim every chosen in result {
    candidates.has(chosen)
      and chosen.rank == result[0].rank
      and result.size <= chosen.rank.batch_limit
  }

  claim every chosen in result {
    every other in candidates { chosen.rank.strikes <= other.rank.strikes }
  }

  lowest = candidates.min_by(candidate => candidate.rank) else return []
  var peers = candidates.filter(candidate => candidate.rank == lowest.rank)
  peers.sort_by_int(candidate => candidate.days_left)
  copy peers.first_items(lowest.rank.batch_limit)
}

// Whether a part is waiting to be filed with this vendor, or to be searched for at its portal.
pub spec fn Entry.is_pending(self, vendor: Vendor, today: Date) -> Bool {
  match @status {
    :queued => vendor.warranty.covers(@part, today)
    :in_doubt(name) => name == vendor.name
    :filed(_) | :refused(_, _) => false
  }
}

// Returns none unless there's something to ask of this vendor's portal. A part that's in doubt has
// to be searched for even if its warranty has ended.
fn Entry.days_left(self, vendor: Vendor, today: Date) -> Int? {
  claim (result is not none) == @is_pending(vendor, today)

  if not @is_unfiled_for(vendor.name) { return none }
  match vendor.warranty.check(@part, today) {
    :covered(days_left) => days_left
    :refused(_) => if @status is :queued { none } else { 0 }
  }
}
