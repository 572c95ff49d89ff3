// The daily report.
import time { Date }
import unicode
import ./depot { Entry, Queue, Setback }
import ./parts { Code }
import ./portal { ClaimNumber }
import ./vendors { Name, Vendor }
import ./warranty

type Group = filed | refused | waiting

// Returns the group that a part is in, and why.
fn standing(entry: Entry, all_vendors: [Vendor], today: Date) -> (Group, Text) {
  match entry.status {
    :queued => {
      vendor = vendors.vendor_of(all_vendors, entry.part)
        else return (:refused, warranty.Refusal.unlisted_part.text())
      match vendor.warranty.check(entry.part, today) {
        :covered(days) => {
          left = "{days.with_noun("day", "days")} left"
          setback = entry.setback else return (:waiting, "not yet sent to {vendor.name}, {left}")
          (:waiting, "not yet filed with {vendor.name}, {left}; {describe(setback)}")
        }
        :refused(reason) => (:refused, reason.text())
      }
    }
    :sent(name) if all_vendors.any(vendor => vendor.name == name) => {
      setback = entry.setback else return (:waiting, "sent to {name}, but not confirmed")
      (:waiting, "sent to {name}, but not confirmed; {describe(setback)}")
    }
    :sent(name) => (:waiting, "sent to {name}, which has to be put back in the vendors file")
    :filed(filing) => (:filed, "{filing.vendor} claim {filing.claim_number}, {filing.recorded}")
    :refused(vendor, reason) => (:refused, "{vendor} refused it: {reason}")
  }
}

fn describe(setback: Setback) -> Text {
  others = (setback.batch_size - 1).with_noun("other part", "other parts")
  company = if setback.batch_size == 1 { "by itself" } else { "with {others}" }
  "it was last tried {company}: {setback.reason}"
}

// What one vendor's portal knows about. `claims` is none if the portal couldn't be asked.
pub data Listing { vendor: Name, claims: Map<Text, ClaimNumber>? }

pub fn render(
  queue: Queue,
  all_vendors: [Vendor],
  listings: [Listing],
  since: Date,
  today: Date,
) -> Text {
  var rows = Map<Group, List<List<Text>>>()
  for serial, entry in queue.entries {
    // A refused part is listed until somebody removes it, so that it can't be overlooked.
    if entry.status is :filed(filing) and filing.recorded < since { continue }

    (group, note) = standing(entry, all_vendors, today)
    part = entry.part
    row: List<Text> = [serial, part.part_number, part.failure_code, "{part.purchased}", note]
    rows.get_or_insert(group, []).push(row)
  }

  var text = "RMA report for {today}\n"
  text.add(section("Filed since {since}", rows.get(:filed) else []))
  text.add(section("Refused", rows.get(:refused) else []))
  text.add(section("Waiting", rows.get(:waiting) else []))
  text.add(section("Unknown to the depot", unknown_serials(queue, listings)))
  for listing in listings {
    if listing.claims is none {
      text.add("  ({listing.vendor}'s portal couldn't be checked)\n")
    }
  }

  text
}

fn unknown_serials(queue: Queue, listings: [Listing]) -> List<List<Text>> {
  var rows = List<List<Text>>()
  for listing in listings {
    claims = listing.claims else continue
    for serial, number in claims {
      is_known = Code.of(serial) is some(code) and queue.entries.has(code)
      if not is_known { rows.push([serial, "{listing.vendor} claim {number}"]) }
    }
  }

  rows
}

// A cell may hold a portal's text, which the table makes safe to show.
fn section(title: Str, rows: [List<Text>]) -> Text {
  var text = "\n{title}: {rows.size}\n"
  for line in unicode.format_table(rows, []).lines() { text.add("  {line}\n") }
  text
}
