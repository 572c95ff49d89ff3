import ./depot { Filing, Status }
import ./samples { acme, code, date, drive, number_of }

// Each way that a part can stand, and the heading that it belongs under.
table Case    | purchased: Str | heading: Str {
  covered     | "2026-03-01"   | "Waiting"
  held_up     | "2026-03-01"   | "Waiting"
  expired     | "2026-02-28"   | "Refused"
  future      | "2027-03-02"   | "Refused"
  in_doubt    | "2026-02-28"   | "Waiting"
  filed       | "2026-02-28"   | "Filed"
  turned_down | "2026-03-01"   | "Refused"
}

test "every part is listed once, in its own group, whatever the portal wrote" (
  cases: List<Case>,
  reason: Text,
) {
  today = date("2027-03-01")
  var queue = Queue.new()
  for n, case in cases {
    serial = code("SN-{n}")
    queue.add(drive(serial, case.purchased))
    status: Status = match case {
      :covered | :held_up | :expired | :future => :queued
      :in_doubt => :in_doubt("acme")
      :filed =>
        :filed(Filing { vendor: "acme", claim_number: number_of("RMA\n{reason}"), recorded: today })
      :turned_down => :refused("acme", "no\n\n{reason}")
    }

    queue.record("acme", serial, status)
    if case is :held_up { queue.record_failure("acme", [serial], "no\n\n{reason}") }
  }

  text = render(queue, [acme()], [], since: today, today: today)
  for heading in ["Filed", "Refused", "Waiting"] {
    group = text.split_text("\n\n").first_where(group => group.starts_with(heading))
      else panic("the report has each group")
    listed: List<Text> = group.lines()[1..].map(line => line.trim().cut(' ').0)
    var expected = List<Text>()
    for n, case in cases {
      if case.heading == heading { expected.push("SN-{n}") }
    }

    expect listed == expected
  }
}
