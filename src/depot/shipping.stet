// Shipping a claim's parts to their vendor.
part of depot

// Marks all of this claim's parts that are still to ship, or else none, and returns them.
pub fn Queue.ship(edit self, vendor: Str, claim_number: Str, shipment: Shipment) -> List<Part> {
  // It takes a part to ship, and a date that's before none of their claim dates.
  claim succeeds
    == ((any _, entry in old @entries { entry.awaits_shipping(vendor, claim_number) })
      and every _, entry in old @entries {
        if entry.awaits_shipping(vendor, claim_number) { entry.was_claimed_by(shipment.date) }
      })

  claim every serial, entry in old @entries {
    @entries.get(serial) == match entry.status {
      :filed(filing) if succeeds and entry.awaits_shipping(vendor, claim_number) => Entry {
        ..entry,
        status: :filed(Filing { ..filing, shipment }),
      }
      else => entry
    }
  }

  claim if succeeds {
    every part: Part {
      result.has(part)
        == ((old @entries).get(part.serial) is some(entry)
          and entry.part == part
          and entry.awaits_shipping(vendor, claim_number))
    }
  }

  var shipped = List<Part>()
  for _, entry in @entries {
    invariant every part in shipped {
      @entries.get(part.serial) is some(its_own)
        and its_own.part == part
        and its_own.awaits_shipping(vendor, claim_number)
    }

    if entry.is_to_ship_in(vendor, claim_number) {
      entry.check_claimed_by(shipment.date)
      shipped.push(entry.part)
    }
  }

  if shipped.is_empty() { fail Problem.nothing_to_ship(vendor, claim_number) }
  for _, edit entry in @entries {
    if entry.is_to_ship_in(vendor, claim_number) and edit entry.status is :filed(filing) {
      filing.shipment = shipment
    }
  }

  shipped
}

spec fn Entry.awaits_shipping(self, vendor: Str, claim_number: Str) -> Bool {
  @status is :filed(Filing { shipment: none, claim_number: number, .. })
    and @awaits_outcome(vendor, number)
    and number.is_called(claim_number)
}

fn Entry.is_to_ship_in(self, vendor: Str, claim_number: Str) -> Bool {
  claim result == @awaits_shipping(vendor, claim_number)

  :filed(filing) = @status else return false
  filing.is_open_with(vendor)
    and filing.shipment is none
    and filing.claim_number.is_called(claim_number)
}
