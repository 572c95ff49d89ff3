// The daily report.
import time { Date }
import ./depot { Entry, FailedRequest, Queue }
import ./layout { section }
import ./parts { Code }
import ./portal { ClaimNumber, Listed }
import ./vendors { Name, Vendor }
import ./warranty

type Group = filed | refused | waiting

// Returns the group that a part is in, and why.
fn standing(entry: Entry, all_vendors: [Vendor], today: Date) -> (Group, Text) {
  claim result.0 == group_of(entry, all_vendors, today)
  claim gives_reason(result.1, entry, all_vendors, today)

  match entry.status {
    :queued => {
      vendor = vendors.vendor_of(all_vendors, entry.part)
        else return (:refused, warranty.Refusal.unlisted_part.text())
      match vendor.warranty.check(entry.part, today) {
        :covered(days) => {
          left = "{days.with_noun("day", "days")} left"
          failure =
            entry.latest_failure() else return (:waiting, "not yet sent to {vendor.name}, {left}")
          (:waiting, "not yet filed with {vendor.name}, {left}; {describe(failure)}")
        }
        :refused(reason) => (:refused, reason.text())
      }
    }
    :in_doubt(name) if all_vendors.any(vendor => vendor.name == name) => {
      failure = entry.latest_failure() else return (:waiting, "sent to {name}, but not confirmed")
      (:waiting, "sent to {name}, but not confirmed; {describe(failure)}")
    }
    :in_doubt(name) => (:waiting, "sent to {name}, which has to be put back in the vendors file")
    :filed(filing) => (:filed, "{filing.vendor} claim {filing.claim_number}, {filing.recorded}")
    :refused(vendor, reason) => (:refused, "{vendor} refused it: {reason}")
  }
}

fn is_refused(entry: Entry, all_vendors: [Vendor], today: Date) -> Bool {
  claim result == (group_of(entry, all_vendors, today) is :refused)

  match entry.status {
    :refused(_, _) => true
    :queued => vendors.vendor_of(all_vendors, entry.part)?.warranty.check(entry.part, today)
      is not some(:covered(_))
    :in_doubt(_) | :filed(_) => false
  }
}

// A part is waiting just if a filer has work to do on it, or it's in doubt.
spec fn group_of(entry: Entry, all_vendors: [Vendor], today: Date) -> Group {
  match entry.status {
    :filed(_) => :filed
    :in_doubt(_) => :waiting
    :refused(_, _) => :refused
    :queued => if vendors.vendor_of(all_vendors, entry.part) is some(vendor)
        and entry.is_pending(vendor, today) {
      :waiting
    } else {
      :refused
    }
  }
}

// Whether the note has the part's claim number, or else the reason that's known for its having
// none.
spec fn gives_reason(note: Str, entry: Entry, all_vendors: [Vendor], today: Date) -> Bool {
  has_setback = match (entry.outage, entry.setback) {
    (some(request), _) => note.ends_with(request.reason)
    (none, some(setback)) => note.ends_with(setback.reason)
    (none, none) => true
  }

  match entry.status {
    :filed(filing) => note.contains(Str(filing.claim_number))
    :refused(_, reason) => note.ends_with(reason)
    :in_doubt(name) => has_setback or not all_vendors.any(vendor => vendor.name == name)
    :queued => match vendors.vendor_of(all_vendors, entry.part)?.warranty.check(entry.part, today) {
      some(:covered(_)) => has_setback
      some(:refused(reason)) => note == reason.text()
      none => note == warranty.Refusal.unlisted_part.text()
    }
  }
}

fn describe(failure: FailedRequest) -> Text {
  others = (failure.batch_size - 1).with_noun("other part", "other parts")
  company = if failure.batch_size == 1 { "by itself" } else { "with {others}" }
  "it was last tried {company}: {failure.reason}"
}

// What one vendor's portal listed. It isn't whole if the portal couldn't be asked for some page.
pub data Listing { vendor: Name, listed: List<Listed>, is_whole: Bool }

pub fn render(
  queue: Queue,
  all_vendors: [Vendor],
  listings: [Listing],
  since: Date,
  today: Date,
) -> Text {
  claim last rows_by_group(listed, _, from, day) returned rows
    and identical(listed, queue)
    and from == since
    and day == today
    and result.contains(next_section("Filed since {since}", rows.filed))
    and result.contains(next_section("Refused", rows.refused))
    and result.contains(next_section("Waiting", rows.waiting))

  claim last disagreements(ours, terms, lists, day) returned rows
    and identical(ours, queue)
    and identical(terms, all_vendors)
    and lists == listings
    and day == today
    and (rows.is_empty() or result.ends_with(next_section("Disagreements", rows)))

  rows = rows_by_group(queue, all_vendors, since, today)
  var text = "RMA report for {today}\n"
  text.add(next_section("Filed since {since}", rows.filed))
  text.add(next_section("Refused", rows.refused))
  text.add(next_section("Waiting", rows.waiting))
  text.add(next_section("Unknown to the depot", unknown_serials(queue, listings)))
  text.add(unchecked_portals(listings))

  disputed = disagreements(queue, all_vendors, listings, today)
  if not disputed.is_empty() { text.add(next_section("Disagreements", disputed)) }
  text
}

fn next_section(title: Str, rows: [List<Text>]) -> Text { "\n{section(title, rows)}" }

fn unchecked_portals(listings: [Listing]) -> Text {
  unchecked = listings.filter(listing => not listing.is_whole)
  unchecked.map(listing => "  ({listing.vendor}'s portal couldn't be checked)\n").join("")
}

data Rows {
  filed: List<List<Text>> = [],
  refused: List<List<Text>> = [],
  waiting: List<List<Text>> = [],
}

fn rows_by_group(queue: Queue, all_vendors: [Vendor], since: Date, today: Date) -> Rows {
  // Every part has a row in its own group, with its reason, unless it was filed before `since`.
  claim every serial, entry in queue.entries {
    not is_shown(entry, since) or any row in result.of(group_of(entry, all_vendors, today)) {
      row.size == 5 and row[0] == serial and gives_reason(row[4], entry, all_vendors, today)
    }
  }

  // There are no other rows.
  claim result.size() == queue.entries.entry_list().count(one => is_shown(one.value, since))

  var rows = Rows {}
  for serial, entry in queue.entries {
    invariant rows.size() + _rest.entry_list().count(other => is_shown(other.value, since))
      == queue.entries.entry_list().count(other => is_shown(other.value, since))

    // A refused part is listed until somebody removes it, so that it can't be overlooked.
    if entry.status is :filed(filing) and filing.recorded < since { continue }

    (group, note) = standing(entry, all_vendors, today)
    part = entry.part
    row: List<Text> = [serial, part.part_number, part.failure_code, "{part.purchased}", note]
    match group {
      :filed => rows.filed.push(row)
      :refused => rows.refused.push(row)
      :waiting => rows.waiting.push(row)
    }
  }

  rows
}

spec fn is_shown(entry: Entry, since: Date) -> Bool {
  if entry.status is :filed(filing) { filing.recorded >= since } else { true }
}

spec fn Rows.size(self) -> Int { @filed.size + @refused.size + @waiting.size }

spec fn Rows.of(self, group: Group) -> [List<Text>] {
  match group {
    :filed => @filed
    :refused => @refused
    :waiting => @waiting
  }
}

// A portal may list text that isn't a serial at all.
fn entry_of(queue: Queue, listed_serial: Str) -> read Entry? {
  queue.entries.get(try Code.of(listed_serial))
}

fn unknown_serials(queue: Queue, listings: [Listing]) -> List<List<Text>> {
  var rows = List<List<Text>>()
  for listing in listings {
    if not listing.is_whole { continue }
    for serial, number in Map.of(listing.listed, one => (one.serial, one.claim_number)) {
      if entry_of(queue, serial) is none { rows.push([serial, "{listing.vendor} claim {number}"]) }
    }
  }

  rows
}

// Two portals may use the same number for different claims.
data ClaimId { vendor: Name, number: ClaimNumber }

spec fn is_listed(listings: [Listing], serial: Str, id: ClaimId) -> Bool {
  any listing in listings {
    listing.vendor == id.vendor and has_claim(listing.listed, serial, id.number)
  }
}

spec fn has_claim(listed: [Listed], serial: Str, number: ClaimNumber) -> Bool {
  any one in listed { one.serial == serial and one.claim_number == number }
}

fn disagreements(
  queue: Queue,
  all_vendors: [Vendor],
  listings: [Listing],
  today: Date,
) -> List<List<Text>> {
  // A serial has a row if it's in two claims.
  claim every serial: Text, id: ClaimId, other: ClaimId {
    if is_listed(listings, serial, id) and is_listed(listings, serial, other) and id != other {
      any row in result { row.first() == serial }
    }
  }

  // So has a refused part that's in one.
  claim every serial: Code, id: ClaimId {
    if queue.entries.get(serial) is some(entry)
        and group_of(entry, all_vendors, today) is :refused
        and is_listed(listings, serial, id) {
      any row in result { row.first() == serial }
    }
  }

  // No filed part that a portal lists under another number is left out.
  claim every serial: Code, id: ClaimId {
    if queue.entries.get(serial)?.status is some(:filed(filing))
        and is_listed(listings, serial, id)
        and id.number != filing.claim_number {
      any row in result { row.first() == serial }
    }
  }

  var rows = List<List<Text>>()
  for serial, ids in claims_by_serial(listings) {
    theirs = ids.map(id => "{id.vendor} claim {id.number}").join(", ")
    entry = entry_of(queue, serial)

    // Only the numbers are compared, since a vendor may have been renamed.
    if entry?.status is some(:filed(ours)) and ids.all(id => id.number != ours.claim_number) {
      rows.push([serial, "{theirs}; we have {ours.vendor} claim {ours.claim_number}"])
    } else if ids.size > 1 or (entry is some(known) and is_refused(known, all_vendors, today)) {
      rows.push([serial, theirs])
    }
  }

  rows.sort()
  rows
}

// Each serial's claims are in the order of the listings.
fn claims_by_serial(listings: [Listing]) -> Map<Text, Set<ClaimId>> {
  claim every serial: Text, id: ClaimId {
    is_listed(listings, serial, id) == (result.get(serial) is some(ids) and ids.has(id))
  }

  var claims = Map<Text, Set<ClaimId>>()
  for at, listing in listings {
    for place, one in listing.listed {
      invariant every serial: Text, id: ClaimId {
        (claims.get(serial) is some(ids) and ids.has(id))
          == (is_listed(listings[..at], serial, id)
            or (listing.vendor == id.vendor
              and has_claim(listing.listed[..place], serial, id.number)))
      }

      _ = claims.get_or_insert(one.serial, Set())
        .add(ClaimId { vendor: listing.vendor, number: one.claim_number })
    }
  }

  claims
}
