// `report`.
import tasks
import server/scenarios {
  Behavior, CommandResult, Peers, read_file, run_command, set_peer_behavior, wait, write_file,
}
import ../main { scan_drives, with_depot }
import ./fake_portals { Claim, FakePortals }
import ./queues { filed, in_doubt, queued, refused, write_queue }

with scenarios, Peers = FakePortals {}

test "each part that can't be filed is reported with its reason" {
  with_depot(() => {
    scan_drives(["A1"])
    _ = run_command("scan A2 HD-4T E12 2026-02-27")
    _ = run_command("scan A3 HD-4T dropped 2026-06-01")
    _ = run_command("scan B1 MB-X9 E40 2025-03-01")
    _ = run_command("scan C1 FAN-80 E07 2027-01-01")
    expected = """
      RMA report for 2027-03-01

      Filed since 2027-03-01: 0

      Refused: 3
        A2  HD-4T   E12      2026-02-27  the warranty ended 2 days ago
        A3  HD-4T   DROPPED  2026-06-01  the warranty excludes this failure code
        C1  FAN-80  E07      2027-01-01  no vendor's warranty lists this part number

      Waiting: 2
        A1  HD-4T  E12  2026-06-01  not yet sent to acme, 92 days left
        B1  MB-X9  E40  2025-03-01  not yet sent to bolt, 0 days left

      Unknown to the depot: 0

      """
    expect run_command("report") == CommandResult { stdout: expected }
  })
}

test "the report lists the serials that only a portal knows, from every page" {
  with_depot(() => {
    scan_drives(["A1"])
    for n in 1..=9 {
      Peers.acme.claims.push(Claim { claim_number: "OLD-{n}", serials: ["a1"] })
    }

    Peers.acme.claims[0].serials.push("X1")
    Peers.acme.claims[8].serials.push("X2")
    Peers.bolt.claims.push(Claim { claim_number: "OLD\u{1b}[2J", serials: ["Y 1"] })
    expected = """
      Unknown to the depot: 3
        X1   acme claim OLD-1
        X2   acme claim OLD-9
        Y 1  bolt claim OLD\u{fffd}[2J

      Disagreements: 1
        A1  {List.filled_by(9, n => "acme claim OLD-{n + 1}").join(", ")}

      """
    run = run_command("report")
    expect run.exit_code == 0 and run.stdout.ends_with(expected)
  })
}

test "a portal that can't be listed is named, and the rest of the report is printed" {
  with_depot(() => {
    scan_drives(["A1"])
    circle = Behavior { body: `{"claims":[],"next":"claim #0"}` }
    set_peer_behavior("acme", each(circle, Behavior { response: :status(500) }))
    run = run_command("report")
    expect run.exit_code == 3 and run.stdout.contains("Waiting: 1")
    expect run.stdout.ends_with("  (acme's portal couldn't be checked)\n")
  })
}

test "a filed part is listed on its day, and a refused one until it's removed" {
  with_depot(() => {
    scan_drives(["A1", "A2"])
    Peers.acme.objection = "A2"
    expect run_command("file").stdout
      == "acme: refused A2: seal broken\nacme: filed A1 in claim ACME-1\n"

    wait(24h)
    next_day = run_command("report").stdout
    expect next_day.contains("Filed since 2027-03-02: 0")
    expect next_day.contains(
      "Refused: 1\n  A2  HD-4T  E12  2026-06-01  acme refused it: seal broken"
    )
    expect run_command("report --since 2027-03-01").stdout
      .contains(": 1\n  A1  HD-4T  E12  2026-06-01  acme claim ACME-1, 2027-03-01\n")

    expect run_command("remove A2").exit_code == 0
    expect run_command("report").stdout.contains("Refused: 0")
  })
}

test "a report that waits past midnight judges warranties by the new day" {
  with_depot(() => {
    _ = run_command("scan A1 HD-4T E12 2026-03-01")
    wait(15h - 4s)
    set_peer_behavior("acme", Behavior { delay: 8s })
    (run, _) = tasks.all(
      () => run_command("report"),
      () => {
        _ = tasks.sleep(6s)
        expect run_command("scan A2 HD-4T E12 2027-03-02").exit_code == 0
      },
    )

    expected = """
      RMA report for 2027-03-02

      Filed since 2027-03-01: 0

      Refused: 1
        A1  HD-4T  E12  2026-03-01  the warranty ended 1 day ago

      Waiting: 1
        A2  HD-4T  E12  2027-03-02  not yet sent to acme, 365 days left

      Unknown to the depot: 0

      """
    expect run == CommandResult { stdout: expected }
  })
}

test "days are counted in the depot's time zone" {
  with_depot(settings: ["TZ=HST10"], () => {
    write_file("vendors.json", "[]")
    expect run_command("report").stdout.starts_with("RMA report for 2027-02-28")
  })
}

// ## Disagreements

test "the report ends with the double claims, and the refused parts that have a claim" {
  with_depot(() => {
    _ = run_command("scan OLD HD-4T E12 2020-01-01")
    Peers.acme.file_by_hand("ACME-1", ["TWICE"])
    Peers.acme.file_by_hand("ACME-2", ["TWICE"])
    Peers.acme.file_by_hand("ACME-3", ["OLD"])
    Peers.acme.file_by_hand("ACME-4", ["OTHER"])
    Peers.bolt.file_by_hand("BOLT-1", ["OTHER"])
    expected = """
      Unknown to the depot: 3
        TWICE  acme claim ACME-2
        OTHER  acme claim ACME-4
        OTHER  bolt claim BOLT-1

      Disagreements: 3
        OLD    acme claim ACME-3
        OTHER  acme claim ACME-4, bolt claim BOLT-1
        TWICE  acme claim ACME-1, acme claim ACME-2

      """
    run = run_command(each("report", "report --since 2030-01-01"))
    expect run.exit_code == 0 and run.stdout.ends_with(expected)
  })
}

test "a part that's entered while its portal has another claim for it stays a disagreement" {
  with_depot(() => {
    write_queue([refused("SN-1 HD-4T E12 2026-06-01", "seal broken")])
    Peers.acme.file_by_hand("H-1", ["SN-1"])
    expect run_command("report").stdout.ends_with("Disagreements: 1\n  SN-1  acme claim H-1\n")

    expect run_command("enter SN-1 P-77").exit_code == 0
    if each(false, true) { expect run_command("close SN-1 denied no").exit_code == 0 }
    run = run_command(each("report", "report --since 2030-01-01"))
    expect run.exit_code == 0
    expect run.stdout.ends_with(
      "Disagreements: 1\n  SN-1  acme claim H-1; we have acme claim P-77\n"
    )
  })
}

// One claim in a portal's list. Numbers may repeat, in one list or in both.
data Listed { number: ListedNumber, serials: FewSerials, is_lower_case: Bool }

type Serial = waiting | turned_down | stranger | in_doubt | filed | expired
type FewSerials = List<Serial> where it.size <= 3
type Listing = List<Listed> where it.size <= 6
type ListedNumber = Int where 0 <= it <= 2

fn Listed.as_claim(self) -> Claim {
  serials: List<Text> = @serials.map(serial => if @is_lower_case {
    " {serial.name}"
  } else {
    serial.name.upper_ascii()
  })

  Claim { claim_number: "RMA-{@number}", serials }
}

test "whatever the portals list, the report has just the disagreements, even if a list breaks off" (
  at_acme: Listing,
  at_bolt: Listing,
  does_acme_break_off: Bool,
  is_vendor_renamed: Bool,
  is_closed: Bool,
) {
  with_depot(() => {
    vendor = if is_vendor_renamed { "apex" } else { "acme" }
    write_queue([
      queued("EXPIRED HD-4T E12 2020-01-01"),
      queued("WAITING HD-4T E12 2026-06-01"),
      refused("TURNED_DOWN HD-4T E12 2026-06-01", "seal broken"),
      in_doubt("IN_DOUBT HD-4T E12 2026-06-01"),
      filed("FILED HD-4T E12 2026-06-01", "RMA-0", "2027-01-01", vendor),
    ])
    if is_closed {
      expect run_command("close FILED denied no --on 2027-01-01").exit_code == 0
    }

    saved = read_file("data/queue.json")

    Peers.acme.claims = at_acme.map(listed => listed.as_claim())
    Peers.bolt.claims = at_bolt.map(listed => listed.as_claim())
    is_cut = does_acme_break_off and at_acme.size > 4
    if is_cut { Peers.acme.list_fails_at = 4 }

    var expected = List<Text>()
    for serial in Serial.all.sorted_by(serial => serial.name) {
      var claims = List<Text>()
      for listed in at_acme.first_items(if is_cut { 4 } else { 6 }) {
        if listed.serials.has(serial) { claims.push_unique("acme claim RMA-{listed.number}") }
      }

      for listed in at_bolt {
        if listed.serials.has(serial) { claims.push_unique("bolt claim RMA-{listed.number}") }
      }

      row = "{serial.name.upper_ascii()} {claims.join(", ")}"
      if serial is :filed and claims.size > 0 and not claims.any(one => one.ends_with(" RMA-0")) {
        expected.push("{row}; we have {vendor} claim RMA-0")
      } else if claims.size >= if serial is :turned_down | :expired { 1 } else { 2 } {
        expected.push(row)
      }
    }

    run = run_command("report")
    expect run.exit_code == if is_cut { 3 } else { 0 }
    expect read_file("data/queue.json") == saved
    ending = run.stdout.cut_text("\n\nDisagreements: ").1 else ""
    lines: List<Text> = ending.lines().map(line => line.words().list().join(" "))
    expect lines == if expected.is_empty() { [] } else { ["{expected.size}"] + expected }
  })
}
