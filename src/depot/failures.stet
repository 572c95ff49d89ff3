// What the queue remembers of the requests that failed.
part of depot

pub data FailedRequest {
  reason: Text,
  batch_size: Size,  // how many parts were in it
}

// How many failed requests count against a part, and the latest of them. A portal doesn't say which
// part it failed on, if any. Saved queues have the request's fields beside the count, so the two
// methods below convert to and from a FailedRequest.
pub data Setback { failures: Size, reason: Text, batch_size: Size }

fn Setback.new(failures: Size, take latest: FailedRequest) -> Setback {
  Setback { failures, reason: latest.reason, batch_size: latest.batch_size }
}

fn Setback.latest(self) -> FailedRequest {
  FailedRequest { reason: @reason, batch_size: @batch_size }
}

pub fn Entry.latest_failure(self) -> FailedRequest? { @outage else @setback?.latest() }

fn Entry.failures(self) -> Size { @setback?.failures else 0 }

pub fn Queue.has_any_failed(self, serials: [Code]) -> Bool {
  claim result or every serial in serials {
    @entries.get(serial)?.setback is none and @entries.get(serial)?.outage is none
  }

  serials.any(serial => @entries.get(serial) is some(entry) and entry.latest_failure() is not none)
}

// Records that a request about these serials failed, and counts that against them.
pub fn Queue.record_failure(edit self, vendor: Name, serials: [Code], reason: Str) {
  claim every serial, entry in old @entries { @entries.get(serial)?.status == entry.status }
  claim every serial, entry in old @entries {
    @entries.get(serial) is some(now)
      and if serials.has(serial)
          and (entry.status is :queued or entry.status == :in_doubt(vendor)) {
            now.has_failed_since(entry, reason, serials.size)
          } else {
            now == entry
          }
  }

  for at, serial in serials {
    invariant every other, entry in old @entries {
      @entries.get(other) is some(now)
        and now.status == entry.status
        and if serials[..at].has(other) and entry.is_unfiled_for(vendor) {
          now.has_failed_since(entry, reason, serials.size)
        } else {
          now == entry
        }
    }

    edit entry = @entries.get(serial) else continue
    if entry.is_unfiled_for(vendor) {
      entry.setback =
        Setback.new(entry.failures() + 1, FailedRequest { reason, batch_size: serials.size })
      entry.outage = none
    }
  }
}

spec fn Entry.has_failed_since(self, earlier: Entry, reason: Str, batch_size: Int) -> Bool {
  @setback is some(setback)
    and setback.reason == reason
    and setback.batch_size == batch_size
    and setback.failures > (earlier.setback?.failures else 0)
    and @outage is none
}

// Records that a request about these serials failed while the portal was down.
pub fn Queue.record_outage(edit self, vendor: Name, serials: [Code], reason: Str) {
  // No part's place in the order or size of batch changes.
  claim every serial, entry in old @entries {
    @entries.get(serial) is some(now)
      and now.status == entry.status
      and now.failures() <= entry.failures()
      and every any_vendor: Vendor { now.rank(any_vendor) == entry.rank(any_vendor) }
  }

  // These parts have the reason, and the others are left alone.
  claim every serial, entry in old @entries {
    if serials.has(serial) and (entry.status is :queued or entry.status == :in_doubt(vendor)) {
      @entries.get(serial)?.outage == FailedRequest { reason, batch_size: serials.size }
    } else {
      @entries.get(serial) == entry
    }
  }

  for serial in serials {
    edit entry = @entries.get(serial) else continue
    if entry.is_unfiled_for(vendor) {
      entry.outage = FailedRequest { reason, batch_size: serials.size }

      // A lone failure before this one may have been the start of the outage.
      if entry.failures() == 1 { entry.setback = none }
    }
  }
}
