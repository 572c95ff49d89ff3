// The daily report.
import time { Date }
import unicode
import ./depot { Entry, Queue }
import ./vendors { Vendor }
import ./warranty

table Group | title: Str {
  filed     | "Filed"
  refused   | "Refused"
  waiting   | "Waiting"
}

// Returns the group that a part is in, and why.
fn standing(entry: Entry, all_vendors: [Vendor], today: Date) -> (Group, Text) {
  match entry.status {
    :queued => {
      vendor = vendors.vendor_of(all_vendors, entry.part)
        else return (:refused, warranty.Refusal.unlisted_part.text())
      match vendor.warranty.check(entry.part, today) {
        :covered(left) => {
          (:waiting, "not yet sent to {vendor.name}, {left.with_noun("day", "days")} left")
        }
        :refused(reason) => (:refused, reason.text())
      }
    }
    :sent(vendor) => (:waiting, "sent to {vendor}, but not confirmed")
    :filed(filing) => (:filed, "{filing.vendor} claim {filing.claim_number}, {filing.recorded}")
    :refused(vendor, reason) => (:refused, "{vendor} refused it: {reason}")
  }
}

pub fn render(queue: Queue, all_vendors: [Vendor], today: Date) -> Text {
  var rows = Map<Group, List<List<Text>>>()
  for serial, entry in queue.entries {
    (group, note) = standing(entry, all_vendors, today)
    part = entry.part
    row: List<Text> = [serial, part.part_number, part.failure_code, "{part.purchased}", note]
    rows.get_or_insert(group, []).push(row)
  }

  var text = "RMA report for {today}\n"
  for group in Group.all { text.add(section(group.title, rows.get(group) else [])) }
  text
}

// A cell may hold a portal's text, which the table makes safe to show.
fn section(title: Str, rows: [List<Text>]) -> Text {
  var text = "\n{title}: {rows.size}\n"
  for line in unicode.format_table(rows, []).lines() { text.add("  {line}\n") }
  text
}
