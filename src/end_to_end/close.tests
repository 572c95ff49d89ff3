// `close`.
import server/scenarios { CommandResult, Peers, check_concurrent, run_command }
import ../main { expect_filed, expect_turned_away, scan_drives, with_depot }
import ../outcomes
import ./fake_portals { FakePortals }
import ./queues { write_sample_queue }

with scenarios, Peers = FakePortals {}

test "a part closes once, shipped or not, and then stays filed" {
  with_depot(() => {
    write_sample_queue()
    if each(false, true) { expect run_command("ship acme A-3 1Z99").exit_code == 0 }
    daily_report = run_command("report --since 2026-01-01")
    (typed, printed): (Str, Str) = each(
      ("credited 84.50 --on 2026-06-03", "credited 84.50"),
      ("replaced r-9", "replaced R-9"),
      ("denied 'seal broken'", "denied seal broken"),
      ("dropped 'too\u{1b}[2J small'", "dropped too\u{fffd}[2J small"),
    )
    expect run_command("close sn-4 {typed}") == CommandResult { stdout: "closed SN-4: {printed}\n" }

    expect_turned_away("close SN-4 denied late", "SN-4 has already been closed")
    expect_turned_away("ship acme A-3 1Z00", "acme claim A-3 has no parts to ship")
    expect_turned_away("scan SN-4 HD-4T E12 2026-06-01", "SN-4 has already been scanned")
    expect run_command("remove SN-4").exit_code == 1
    expect run_command("report --since 2026-01-01") == daily_report
    expect run_command("file").stdout == "acme: filed SN-6 in claim ACME-1\n"
  })
}

test "a closed part is left out of its claim's shipment" {
  with_depot(() => {
    write_sample_queue()
    expect run_command("close SN-2 dropped lost").exit_code == 0
    expect run_command("ship acme A-2 1Z99").stdout
      .ends_with("2027-03-01\n  SN-1  HD-4T  E12\n  SN-3  HD-4T  E7\n")
  })
}

test "a bad closing is turned away" {
  with_depot(() => {
    write_sample_queue()
    scan_drives(["A1"])
    expect_turned_away("close SN-9 denied no", "SN-9 isn't in the queue")
    expect_turned_away("close SN-6 denied no", "SN-6 hasn't been filed")
    expect_turned_away("close A1 denied no", "A1 hasn't been filed")
    expect_turned_away("close SN-1 denied no --on 2027-03-02", "2027-03-02 is in the future")
    expect_turned_away(
      "close SN-1 denied no --on 2026-06-02",
      "SN-1 wasn't claimed until 2026-06-03",
    )
    expect_turned_away("close SN-1 pending no", outcomes.Invalid.outcome.message)
    expect_turned_away("close SN-1 credited -84.50", outcomes.Invalid.amount.message)
    expect_turned_away("close SN-1 replaced 'R 9'", outcomes.Invalid.serial.message)
    expect_turned_away("close SN-1 dropped ''", outcomes.Invalid.reason.message)
  })
}

test "a part that's closed while somebody else closes or ships it closes once" {
  with_depot(() => {
    write_sample_queue()
    check_concurrent("close SN-4 credited 1.00", each("close SN-4 denied no", "ship acme A-3 1Z99"))
  })
}

// ## Replacements

test "a replacement carries on the warranty of the earliest part that it replaced" {
  with_depot(() => {
    write_sample_queue()
    expect run_command("close SN-2 replaced r-9").exit_code == 0
    expect_turned_away(
      "scan r-9 HD-4T E12 2026-02-21",
      "R-9 is a replacement, so its warranty runs from 2026-02-20",
    )

    for serial in ["SN-1", "SN-4"] {
      expect run_command("close {serial} replaced R-9").exit_code == 0
    }

    expect_turned_away(
      "scan R-9 MB-X9 E40 {each("2026-01-16", "2026-06-18")}",
      "R-9 is a replacement, so its warranty runs from 2026-01-15",
    )
    expect run_command("scan R-9 HD-4T E12 {each("2026-01-15", "2025-01-01")}").exit_code == 0
  })
}

test "a replacement that has already been scanned is left alone, as is a serial in a reason" {
  with_depot(() => {
    write_sample_queue()
    scan_drives(["R-8"])
    expect run_command("close SN-1 replaced R-8").exit_code == 0
    expect run_command("close SN-2 denied R-9").exit_code == 0
    expect_turned_away("scan R-8 HD-4T E12 2026-06-01", "R-8 has already been scanned")
    scan_drives(["R-9"])
    expect run_command("file").exit_code == 0
    expect_filed(["R-8", "R-9", "SN-6"])
  })
}
