import ./depot { Closure, Shipment }
import ./outcomes { Credit, Outcome }
import ./samples { acme, code, date, drive, number_of }

// A filed part, and what has become of it. Its days count from 2027-01-01.
data Story { is_at_acme: Bool, claimed: Day, shipped: Gap?, closed: Gap?, credit: Credit? }

type Day = Int where 0 <= it <= 40
type Gap = Int where 0 <= it <= 3
type Stories = List<Story> where it.size <= 15

fn day(n: Int) -> Date { date("2027-01-01").plus_days(n) else panic("that's a date") }

fn queue_of(stories: [Story]) -> Queue {
  var queue = Queue.new()
  for n, story in stories {
    vendor: Name = if story.is_at_acme { "acme" } else { "gone" }
    serial = code("SN-{n}")
    filing = Filing { vendor, claim_number: number_of("RMA-{n}"), recorded: day(story.claimed) }
    queue.add(drive(serial))
    queue.record(vendor, serial, :filed(filing))
    if story.shipped is some(gap) {
      shipment = Shipment { date: day(story.claimed + gap), tracking: "1Z" }
      _ = queue.ship(vendor, "RMA-{n}", shipment)
    }

    if story.closed is some(gap) {
      outcome: Outcome = if story.credit is some(amount) {
        :credited(amount)
      } else {
        :denied("no")
      }

      queue.close(serial, Closure { date: day(story.claimed + gap), outcome })
    }
  }

  queue
}

test "the sections match a plain model, also for a vendor that has left the file" (
  stories: Stories,
  ship_days: Gap,
  answer_days: Day,
  since: Day,
  today: Day,
) {
  var to_ship = List<Text>(), with_vendor = List<Text>(), closed = List<Text>()
  var cents = Map<Text, Int>()
  for n, story in stories {
    vendor = if story.is_at_acme { "acme" } else { "gone" }
    names = "{vendor} RMA-{n} SN-{n}"
    if story.closed is some(gap) {
      if story.claimed + gap < since { continue }
      outcome = if story.credit is some(amount) { "credited {amount}" } else { "denied no" }
      closed.push("{day(story.claimed + gap)} {names} {outcome}")
      if story.credit is some(amount) { cents.get_or_insert(vendor, 0) += amount.units }
    } else if story.shipped is some(gap) {
      last = story.claimed + gap + if story.is_at_acme { answer_days } else { 30 }
      with_vendor.push(
        "{day(last)} {names} {if today <= last { "due" } else { "late" }}, tracking 1Z"
      )
    } else {
      last = story.claimed + if story.is_at_acme { Int(ship_days) } else { 30 }
      to_ship.push("{day(last)} {names} {if today <= last { "due" } else { "late" }}")
    }
  }

  credit = cents.map((vendor, total) => "{vendor} {total / 100}.{(total % 100).zero_pad(2)}")
  expected = ["To ship: {to_ship.size}"]
    + to_ship.sorted()
    + ["", "With the vendor: {with_vendor.size}"]
    + with_vendor.sorted()
    + ["", "Closed since {day(since)}: {closed.size}"]
    + closed.sorted()
    + ["", "Credit: {credit.size}"]
    + credit.sorted()
  all_vendors = [Vendor { ..acme(), ship_days, answer_days }]
  text = render(queue_of(stories), all_vendors, day(since), day(today))
  expect text.lines().map(line => line.words().list().join(" ")) == expected
}

test "the last day is in time" {
  story = Story { is_at_acme: true, claimed: 0, shipped: each(none, 0), closed: none, credit: none }
  (today, timing) = each((30, "due"), (31, "late"))
  text = render(queue_of([story]), [acme()], day(today), day(today))
  expect text.contains("  2027-01-31  acme  RMA-0  SN-0  {timing}")
}

test "a total may be more than any one credit, or nothing" {
  most = Story { is_at_acme: false, claimed: 0, shipped: none, closed: 0, credit: 999_999_999.99 }
  queue = queue_of([most, most, Story { ..most, is_at_acme: true, credit: 0 }])
  expect render(queue, [], day(0), day(0))
    .ends_with("\nCredit: 2\n  acme  0.00\n  gone  1999999999.98\n")
}
