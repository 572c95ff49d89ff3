// `scan` and `remove`.
import server/scenarios {
  CommandResult, Peers, check_all_or_nothing, check_concurrent, run_command,
}
import ../main { refusal, scan_drives, with_depot }
import ./fake_portals { FakePortals }

with scenarios, Peers = FakePortals {}

test "a serial is queued once, however it's spelled" {
  with_depot(() => {
    expect run_command("scan sn-1 hd-4t e12 2026-06-01")
      == CommandResult { stdout: "queued SN-1\n" }
    expect run_command("scan SN-1 MB-X9 E40 2026-07-01") == refusal("SN-1 has already been scanned")
  })
}

test "a bad scan is turned away" {
  with_depot(() => {
    expect run_command("scan Ä1 HD-4T E12 2026-06-01")
      == refusal("a serial must be ASCII, with no spaces")
    expect run_command("scan A1 HD-4T E12 2027-03-02") == refusal("2027-03-02 is in the future")
    expect run_command("scan A1 HD-4T E12 2026-02-30").exit_code == 2
    expect run_command("scan A1 HD-4T E12 2027-03-01").exit_code == 0
  })
}

test "parts are removed all together or not at all, and can then be scanned again" {
  with_depot(() => {
    scan_drives(["A1", "A2"])
    expect run_command("remove A1 A3") == refusal("A3 isn't in the queue")
    expect run_command("remove a1 A2") == CommandResult { stdout: "removed A1\nremoved A2\n" }
    scan_drives(["A1"])
  })
}

test "two technicians can work at once" {
  with_depot(() => {
    scan_drives(["A1"])
    other = each("scan A2 MB-X9 E40 2026-07-01", "scan A3 HD-4T E12 2026-06-01", "remove A1")
    check_concurrent("scan A2 HD-4T E12 2026-06-01", other)
  })
}

test "whatever fails, a scan is saved whole or not at all" {
  with_depot(() => {
    scan_drives(["A1"])
    check_all_or_nothing("scan A2 HD-4T E12 2026-06-01")
  })
}
