// `enter`.
import tasks
import server/scenarios {
  Behavior, CommandResult, Peers, check_all_or_nothing, check_concurrent, run_command, set_peer,
  set_peer_behavior, write_file,
}
import ../main {
  expect_turned_away, kill_during_claim, scan_drives, set_all_pending, vendors_file, with_depot,
}
import ./fake_portals { FakePortals, Fault }
import ./queues { filed, queued, refused, write_queue, write_sample_queue }

with scenarios, Peers = FakePortals {}

test "parts that are entered have deadlines and a packing list, and no portal is asked" {
  with_depot(() => {
    write_queue([
      queued("SN-1 HD-4T E12 2026-01-15"),
      refused("SN-2 HD-4T NFF 2026-02-20", "no fault found"),
      queued("SN-3 HD-1T E7 2026-03-01"),
      filed("SN-4 HD-4T E12 2026-03-01", "A-3", "2026-06-03"),
    ])
    terms = vendors_file().replace(`"HD-4T": 365`, `"HD-4T": 36500, "HD-1T": 100`)
    write_file("vendors.json", terms.replace(`"name": "acme"`, `"name": "acme", "ship_days": 10`))

    expect run_command("enter sn-1 P-77 --on 2026-06-05")
      == CommandResult { stdout: "entered SN-1: acme claim P-77, 2026-06-05\n" }
    expect run_command("enter SN-2 P-77 --on 2026-06-06")
      == CommandResult { stdout: "entered SN-2: acme claim P-77, 2026-06-06\n" }
    expect_turned_away(
      "enter SN-3 p-80 --on 2026-06-10",
      "SN-3 wasn't covered on 2026-06-10: the warranty had ended 1 day earlier",
    )
    expect run_command("enter SN-3 p-80 --on 2026-06-09")
      == CommandResult { stdout: "entered SN-3: acme claim p-80, 2026-06-09\n" }
    expect_turned_away("enter SN-1 P-99", "SN-1 already has a claim number")
    expect run_command("file") == CommandResult {}

    packing_list = """
      shipped acme claim P-77, tracking 1Z5, 2026-06-08
        SN-1  HD-4T  E12
        SN-2  HD-4T  NFF

      """
    expect run_command("ship acme P-77 1Z5 --on 2026-06-08")
      == CommandResult { stdout: packing_list }

    expected = """
      To ship: 2
        2026-06-13  acme  A-3   SN-4  late
        2026-06-19  acme  p-80  SN-3  late

      With the vendor: 2
        2026-07-08  acme  P-77  SN-1  late, tracking 1Z5
        2026-07-08  acme  P-77  SN-2  late, tracking 1Z5

      Closed since 2026-06-01: 0

      Credit: 0

      """
    expect run_command("claims --since 2026-06-01") == CommandResult { stdout: expected }
    expect Peers.acme.arrivals.is_empty() and Peers.bolt.arrivals.is_empty()
  })
}

test "a part is entered with the vendor that lists it today, and by default for today" {
  with_depot(() => {
    scan_drives(["A1"])
    Peers.acme.objection = "A1"
    expect run_command("file").stdout == "acme: refused A1: seal broken\n"

    write_file("vendors.json", vendors_file().replace("HD-4T", "HD-8T").replace("MB-X9", "HD-4T"))
    expect run_command("enter A1 ' rma/7b '")
      == CommandResult { stdout: "entered A1: bolt claim rma/7b, 2027-03-01\n" }
    expect_turned_away("ship bolt RMA/7B 1Z99", "bolt claim RMA/7B has no parts to ship")
    expect run_command("ship bolt rma/7b 1Z99").exit_code == 0
  })
}

test "a bad entry is turned away" {
  with_depot(() => {
    write_sample_queue()
    scan_drives(["A1"])
    expect run_command("close SN-1 denied no").exit_code == 0
    expect_turned_away("enter SN-9 P-77", "SN-9 isn't in the queue")
    expect_turned_away("enter SN-1 P-77", "SN-1 already has a claim number")
    expect_turned_away("enter SN-4 A-3", "SN-4 already has a claim number")
    expect_turned_away("enter 'A 1' P-77", "a serial must be ASCII, with no spaces")
    for number in ["''", "' '", "'P 77'", "Ä-77", "P\u{1b}77"] {
      expect_turned_away("enter A1 {number}", "a claim number must be ASCII, with no spaces")
    }

    expect_turned_away("enter A1 P-77 --on 2027-03-02", "2027-03-02 is in the future")
    expect_turned_away(
      "enter A1 P-77 --on 2026-05-31",
      "A1 wasn't covered on 2026-05-31: it wasn't bought until 2026-06-01",
    )
    expect run_command("enter A1 P-77 --on {each("2026-06-01", "2027-03-01")}").exit_code == 0
  })
}

test "a part that its warranty doesn't cover can't be entered" {
  with_depot(() => {
    (scanned, why): (Str, Str) = each(
      ("HD-4T E12 2026-02-27", "the warranty had ended 2 days earlier"),
      ("HD-4T DROPPED 2026-06-01", "the warranty excludes this failure code"),
      ("FAN-80 E07 2026-06-01", "no vendor's warranty lists this part number"),
    )
    expect run_command("scan A1 {scanned}").exit_code == 0
    expect_turned_away("enter A1 P-77", "A1 wasn't covered on 2027-03-01: {why}")
  })
}

test "a part in doubt can't be entered, and gets its portal's number" {
  with_depot(() => {
    scan_drives(["A1"])
    kill_during_claim()
    expect_turned_away(
      "enter A1 P-77",
      "A1 was sent to acme and may already have a claim, so run `file` to find out",
    )
    expect run_command("file") == CommandResult { stdout: "acme: found A1 in claim ACME-1\n" }
  })
}

test "an entered part is in today's report, without its old refusal or failure" {
  with_depot(() => {
    scan_drives(["A1"])
    match each("refusal", "failure", "outage", "expiry") {
      "refusal" => Peers.acme.objection = "A1"
      "failure" => Peers.acme.faults.push(Fault { path: "claims", serial: "A1", status: 500 })
      "outage" => set_peer("acme", :status(500))
      else => write_file("vendors.json", vendors_file().replace("365", "30"))
    }

    _ = run_command("file")
    expect run_command("enter A1 P-77 --on 2026-07-01").exit_code == 0
    expect run_command("file") == CommandResult {}

    set_peer("acme", :ok)
    expected = """
      RMA report for 2027-03-01

      Filed since 2027-03-01: 1
        A1  HD-4T  E12  2026-06-01  acme claim P-77, 2027-03-01

      Refused: 0

      Waiting: 0

      Unknown to the depot: 0

      """
    expect run_command("report") == CommandResult { stdout: expected }
  })
}

test "an entered part can share a portal's claim, and ships and closes like its other parts" {
  with_depot(() => {
    write_sample_queue()
    set_all_pending()
    expect run_command("ship acme A-3 1Z00").exit_code == 0
    scan_drives(["A1"])
    expect run_command("enter A1 A-3 --on 2027-02-01").exit_code == 0

    expect_turned_away(
      "remove A1",
      "A1 has been sent to its vendor, so it has to stay in the queue",
    )
    expect_turned_away("close A1 denied no --on 2027-01-31", "A1 wasn't claimed until 2027-02-01")
    expect_turned_away("ship acme A-3 1Z99 --on 2027-01-31", "A1 wasn't claimed until 2027-02-01")
    expect run_command("ship acme A-3 1Z99 --on 2027-02-01").stdout
      == "shipped acme claim A-3, tracking 1Z99, 2027-02-01\n  A1  HD-4T  E12\n"

    Peers.acme.set_status("A-3", ["SN-4,pending,", "A1,credited,84.50"])
    expect run_command("track") == CommandResult { stdout: "closed A1: credited 84.50\n" }
    expect run_command("claims").stdout.ends_with("Credit: 1\n  acme  84.50\n")
  })
}

test "a part that's entered while file searches for it keeps that number, and isn't sent" {
  with_depot(() => {
    scan_drives(["A1", "A2"])
    if each(false, true) { Peers.acme.file_by_hand("OLD-1", ["A1"]) }
    set_peer_behavior("acme", Behavior { path: "/search", delay: 8s })
    (run, _) = tasks.all(
      () => run_command("file"),
      () => {
        _ = tasks.sleep(4s)
        expect run_command("enter A1 P-77").exit_code == 0
      },
    )

    expect run.exit_code == 0
    expect Peers.acme.claims.filter(one => one.claim_number != "OLD-1").map(one => one.serials)
      == [["A2"]]
    expect run_command("claims").stdout.contains("  acme  P-77    A1  due\n")
  })
}

test "a part that's entered and filed at once gets just one claim, whenever it's entered" {
  with_depot(() => {
    scan_drives(["A1"])

    // If the part is entered first, there's nothing to ask the portal.
    set_peer_behavior("acme", Behavior { delay: 2s }, optional: true)
    delay = each(0s, 1s, 2s, 3s, 5s)
    (filing, entering) = simulate(
      only: [],
      () => tasks.all(
        () => run_command("file"),
        () => {
          _ = tasks.sleep(delay)
          run_command("enter A1 P-77")
        },
      ),
    )

    is_entered = entering.exit_code == 0
    expect filing.exit_code == 0 and (is_entered or entering.exit_code == 1)
    expect Peers.acme.serials().is_empty() == is_entered
    expect run_command("claims").stdout
      .contains("  acme  {if is_entered { "P-77" } else { "ACME-1" }}  A1  due\n")
  })
}

test "a part that's entered while somebody else enters, removes or ships gets one number" {
  with_depot(() => {
    write_sample_queue()
    scan_drives(["A1", "A2"])
    other = each("enter A1 P-78", "enter A2 A-3", "remove A1", "ship acme A-3 1Z99")
    check_concurrent("enter A1 A-3", other)
  })
}

test "whatever fails, a part is entered whole or not at all" {
  with_depot(() => {
    scan_drives(["A1"])
    check_all_or_nothing("enter A1 P-77 --on 2027-02-01")
  })
}
