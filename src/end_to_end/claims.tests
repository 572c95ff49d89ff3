// `claims`.
import server/scenarios { CommandResult, Peers, run_command, wait, write_file }
import ../main { expect_turned_away, kill_during_claim, scan_drives, vendors_file, with_depot }
import ./fake_portals { FakePortals }
import ./queues { write_sample_queue }

with scenarios, Peers = FakePortals {}

test "claims lists the deadlines and the outcomes, and asks no portal" {
  with_depot(() => {
    write_sample_queue()
    terms = `"name": "acme", "ship_days": 10, "answer_days": 36500`
    write_file("vendors.json", vendors_file().replace(`"name": "acme"`, terms))
    expect run_command("ship acme A-2 1z99 --on 2026-06-10").exit_code == 0
    expect run_command("close SN-1 credited 84.50 --on 2026-06-20").exit_code == 0
    expect run_command("close sn-2 replaced r-9 --on 2026-06-18").exit_code == 0
    expect_turned_away("close SN-1 denied 'seal broken'", "SN-1 has already been closed")
    expect_turned_away(
      "scan R-9 HD-4T E12 2026-06-18",
      "R-9 is a replacement, so its warranty runs from 2026-02-20",
    )

    expected = """
      To ship: 2
        2026-06-13  acme  A-3  SN-4   late
        2026-07-01  bolt  A-2  SN-55  late

      With the vendor: 1
        2126-05-17  acme  A-2  SN-3  due, tracking 1Z99

      Closed since 2026-06-18: 2
        2026-06-18  acme  A-2  SN-2  replaced R-9
        2026-06-20  acme  A-2  SN-1  credited 84.50

      Credit: 1
        acme  84.50

      """
    expect run_command("claims --since 2026-06-18") == CommandResult { stdout: expected }
    expect run_command("claims").stdout.ends_with("\nClosed since 2027-03-01: 0\n\nCredit: 0\n")
    expect Peers.acme.arrivals.is_empty() and Peers.bolt.arrivals.is_empty()
  })
}

test "claims prints every section, even with no queue" {
  with_depot(() => {
    expected = "To ship: 0\n\nWith the vendor: 0\n\nClosed since 2027-03-01: 0\n\nCredit: 0\n"
    expect run_command("claims") == CommandResult { stdout: expected }
  })
}

test "a claim that's found days later counts from the day on which it was sent" {
  with_depot(() => {
    scan_drives(["A1"])
    kill_during_claim()
    wait(72h)
    expect run_command("file").stdout == "acme: found A1 in claim ACME-1\n"

    expect run_command("report").stdout.contains("acme claim ACME-1, 2027-03-04\n")
    expect run_command("claims").stdout.contains("  2027-03-31  acme  ACME-1  A1  due\n")
    expect_turned_away("ship acme ACME-1 1Z --on 2027-02-28", "A1 wasn't claimed until 2027-03-01")
    expect run_command("ship acme ACME-1 1Z --on 2027-03-01").exit_code == 0
  })
}
