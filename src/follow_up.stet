// What `claims` prints: each open part's deadline, and the parts that have been closed.
import time { Date }
import ./depot { Entry, Filing, Queue }
import ./layout { section }
import ./outcomes { Money }
import ./parts { Code }
import ./vendors { Name, Term, Vendor }

type Stage = to_ship | with_vendor | closed

// One filed part. The date is its deadline, or else the day on which it was closed.
data Row { stage: Stage, date: Date, serial: Code, filing: Filing }

pub fn render(queue: Queue, all_vendors: [Vendor], since: Date, today: Date) -> Text {
  rows = shown_rows(queue, all_vendors, since)
  totals: List<List<Text>> = credit_by_vendor(rows).map((vendor, total) => [vendor, "{total}"])
  sections = [
    section("To ship", table_of(rows, :to_ship, today)),
    section("With the vendor", table_of(rows, :with_vendor, today)),
    section("Closed since {since}", table_of(rows, :closed, today)),
    section("Credit", totals.sorted()),
  ]
  sections.join("\n")
}

fn shown_rows(queue: Queue, all_vendors: [Vendor], since: Date) -> List<Row> {
  // Every filed part has a row, unless it was closed before `since`.
  claim every serial, entry in queue.entries {
    if is_shown(entry, since) {
      any row in result { row.serial == serial and row.describes(entry, all_vendors) }
    }
  }

  // There are no other rows, so no part is in two states.
  claim result.size == queue.entries.entry_list().count(one => is_shown(one.value, since))

  var rows = List<Row>()
  for serial, entry in queue.entries {
    invariant rows.size + _rest.entry_list().count(other => is_shown(other.value, since))
      == queue.entries.entry_list().count(other => is_shown(other.value, since))

    invariant every done, its_own in queue.entries {
      if not _rest.has(done) and is_shown(its_own, since) {
        any row in rows { row.serial == done and row.describes(its_own, all_vendors) }
      }
    }

    :filed(filing) = entry.status else continue
    claim_date = entry.claim_date() else panic("a filed part has a claim date")
    (stage, date) = standing(filing, claim_date, all_vendors)
    row = Row { stage, date, serial, filing }
    prove row.describes(entry, all_vendors)
    if stage is not :closed or date >= since { rows.push(row) }
  }

  rows
}

spec fn is_shown(entry: Entry, since: Date) -> Bool {
  entry.status is :filed(filing) and if filing.closure is some(closure) { closure.date >= since }
}

spec fn Row.describes(self, entry: Entry, all_vendors: [Vendor]) -> Bool {
  vendor = all_vendors.first_where(vendor => vendor.name == @filing.vendor)
  entry.status == :filed(@filing) and match (@filing.closure, @filing.shipment) {
    (some(closure), _) => @stage is :closed and @date == closure.date
    (none, some(shipment)) => @stage is :with_vendor
      and @date.day_number() == shipment.date.day_number() + (vendor?.answer_days else 30)
    (none, none) => @stage is :to_ship
      and @date.day_number()
        == (entry.sent_on else @filing.recorded).day_number() + (vendor?.ship_days else 30)
  }
}

fn standing(filing: Filing, claim_date: Date, all_vendors: [Vendor]) -> (Stage, Date) {
  if filing.closure is some(closure) { return (:closed, closure.date) }
  vendor = all_vendors.first_where(vendor => vendor.name == filing.vendor)
  if filing.shipment is some(shipment) {
    (:with_vendor, last_day(shipment.date, vendor?.answer_days else vendors.default_term))
  } else {
    (:to_ship, last_day(claim_date, vendor?.ship_days else vendors.default_term))
  }
}

fn last_day(start: Date, term: Term) -> Date {
  claim result.day_number() == start.day_number() + term

  start.plus_days(term) else panic("no claim or shipment is dated after the year 9899")
}

fn table_of(rows: [Row], stage: Stage, today: Date) -> List<List<Text>> {
  var cells = List<List<Text>>()
  for row in rows {
    if row.stage != stage { continue }
    cells.push([
      "{row.date}",
      row.filing.vendor,
      row.filing.claim_number.text(),
      row.serial,
      row.note(today),
    ])
  }

  cells.sort()
  cells
}

fn Row.note(self, today: Date) -> Text {
  if @filing.closure is some(closure) { return closure.outcome.text() }
  timing = if today > @date { "late" } else { "due" }
  if @filing.shipment is some(shipment) { "{timing}, tracking {shipment.tracking}" } else { timing }
}

fn credit_by_vendor(rows: [Row]) -> Map<Name, Money> {
  claim every vendor: Name {
    (result.get(vendor) else 0).units == cents_from(vendor, rows)
  }

  var totals = Map<Name, Money>()
  for row in rows {
    if row.filing.closure?.outcome is some(:credited(amount)) {
      totals.get_or_insert(row.filing.vendor, 0) += amount
    }
  }

  totals
}

spec fn cents_from(vendor: Name, rows: [Row]) -> Int {
  rows.sum(row => match row.filing.closure?.outcome {
    some(:credited(amount)) if row.filing.vendor == vendor => amount.units
    else => 0
  })
}
