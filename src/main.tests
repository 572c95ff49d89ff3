// These tests run the real main on a simulated machine. Each begins on 2027-03-01 at 09:00 UTC.
import server/scenarios {
  CommandResult, check_all_or_nothing, check_concurrent, peer_address, read_file, run_command,
  write_file,
}

with scenarios

fn vendors_file() -> Text {
  """
    [
      \{
        "name": "acme", "portal": "{peer_address("acme")}",
        "requests_per_minute": 3, "parts_per_claim": 2, "settle_seconds": 30,
        "warranty": \{"days": \{"HD-4T": 365}, "excluded_failures": ["DROPPED"]}
      },
      \{
        "name": "bolt", "portal": "{peer_address("bolt")}",
        "requests_per_minute": 3, "parts_per_claim": 2, "settle_seconds": 30,
        "warranty": \{"days": \{"MB-X9": 730}}
      }
    ]
    """
}

fn with_depot(story: fn()) {
  scenarios.run(main, autostart: false, files: [("vendors.json", vendors_file())], story)
}

// Scans drives that are well within their warranty.
fn scan_drives(serials: [Str]) {
  for serial in serials {
    expect run_command("scan {serial} HD-4T E12 2026-06-01").exit_code == 0
  }
}

fn refusal(message: Str) -> CommandResult {
  CommandResult { exit_code: 1, stderr: "rma: {message}\n" }
}

// ## Scanning

test "a serial is queued once, however it's spelled" {
  with_depot(() => {
    expect run_command("scan sn-1 hd-4t e12 2026-06-01")
      == CommandResult { stdout: "queued SN-1\n" }
    expect run_command("scan SN-1 MB-X9 E40 2026-07-01") == refusal("SN-1 has already been scanned")
  })
}

test "a bad scan is turned away" {
  with_depot(() => {
    expect run_command("scan Ä1 HD-4T E12 2026-06-01")
      == refusal("a serial must be ASCII, with no spaces")
    expect run_command("scan A1 HD-4T E12 2027-03-02") == refusal("2027-03-02 is in the future")
    expect run_command("scan A1 HD-4T E12 2026-02-30").exit_code == 2
    expect run_command("scan A1 HD-4T E12 2027-03-01").exit_code == 0
  })
}

test "parts are removed all together or not at all, and can then be scanned again" {
  with_depot(() => {
    scan_drives(["A1", "A2"])
    expect run_command("remove A1 A3") == refusal("A3 isn't in the queue")
    expect run_command("remove a1 A2") == CommandResult { stdout: "removed A1\nremoved A2\n" }
    scan_drives(["A1"])
  })
}

test "a damaged queue is left as it is" {
  with_depot(() => {
    scan_drives(["A1"])
    write_file("data/queue.json", `{"entries":`)
    run = run_command("scan A2 HD-4T E12 2026-06-01")
    expect run.exit_code == 2 and run.stderr.contains("is damaged")
    expect read_file("data/queue.json") == `{"entries":`
  })
}

test "two technicians can work at once" {
  with_depot(() => {
    scan_drives(["A1"])
    other = each("scan A2 MB-X9 E40 2026-07-01", "scan A3 HD-4T E12 2026-06-01", "remove A1")
    check_concurrent("scan A2 HD-4T E12 2026-06-01", other)
  })
}

test "whatever fails, a scan is saved whole or not at all" {
  with_depot(() => {
    scan_drives(["A1"])
    check_all_or_nothing("scan A2 HD-4T E12 2026-06-01")
  })
}

// ## Reporting

test "each part that can't be filed is reported with its reason" {
  with_depot(() => {
    scan_drives(["A1"])
    _ = run_command("scan A2 HD-4T E12 2026-02-27")
    _ = run_command("scan A3 HD-4T dropped 2026-06-01")
    _ = run_command("scan B1 MB-X9 E40 2025-03-01")
    _ = run_command("scan C1 FAN-80 E07 2027-01-01")
    expected = """
      RMA report for 2027-03-01

      Filed: 0

      Refused: 3
        A2  HD-4T   E12      2026-02-27  the warranty ended 2 days ago
        A3  HD-4T   DROPPED  2026-06-01  the warranty excludes this failure code
        C1  FAN-80  E07      2027-01-01  no vendor's warranty lists this part number

      Waiting: 2
        A1  HD-4T  E12  2026-06-01  not yet sent to acme, 92 days left
        B1  MB-X9  E40  2025-03-01  not yet sent to bolt, 0 days left

      """
    expect run_command("report") == CommandResult { stdout: expected }
  })
}

test "days are counted in the depot's time zone" {
  files: [(Str, [u8])] = [("vendors.json", "[]")]
  scenarios.run(main, autostart: false, settings: ["TZ=HST10"], files: files, () => {
    expect run_command("report").stdout.starts_with("RMA report for 2027-02-28")
  })
}

test "a mistake in the vendors file stops the run" {
  with_depot(() => {
    (right, wrong, message): (Text, Text, Text) = each(
      (`"bolt"`, `"acme"`, "two vendors are named acme"),
      (`"bolt"`, `"../bolt"`, "lower-case letters"),
      ("MB-X9", "HD-4T", "two vendors list HD-4T"),
      ("DROPPED", "dropped", "ASCII capitals"),
      (peer_address("bolt"), "{peer_address("acme")}/", "another vendor has the portal of bolt"),
      (peer_address("bolt"), "nowhere", "isn't an HTTP address"),
      (`minute": 3`, `minute": 0`, "requests_per_minute"),
      ("settle_seconds", "setle_seconds", "setle_seconds"),
    )
    write_file("vendors.json", vendors_file().replace(right, wrong))
    run = run_command("report")
    expect run.exit_code == 2 and run.stderr.contains(message)
  })
}
