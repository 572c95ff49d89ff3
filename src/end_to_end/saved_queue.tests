// Queues that earlier versions of the program saved.
import server/scenarios { CommandResult, Peers, read_file, run_command, write_file }
import ../main { expect_turned_away, scan_drives, vendors_file, with_depot }
import ./fake_portals { FakePortals }

with scenarios, Peers = FakePortals {}

// This has a part in each status, in the layout of the first version of the program.
const first_queue: [u8] = embed "first_queue.json"

// This also has a setback, an outage, claim dates and a closing. Only its line ends were added.
const later_queue: [u8] = embed "later_queue.json"

test "a queue that the first version saved still opens" {
  with_depot(() => {
    write_file("data/queue.json", first_queue)
    expected = """
      RMA report for 2027-03-01

      Filed since 2026-06-03: 1
        SN-4  HD-4T  E7  2026-03-01  acme claim A-3, 2026-06-03

      Refused: 1
        SN-2  HD-4T  NFF  2026-06-01  acme refused it: seal broken

      Waiting: 2
        SN-1  HD-4T  E12  2026-06-01  not yet sent to acme, 92 days left
        SN-3  MB-X9  E40  2026-06-01  sent to bolt, but not confirmed

      Unknown to the depot: 0

      """
    expect run_command("report --since 2026-06-03") == CommandResult { stdout: expected }
    expect run_command("claims").stdout.contains("  2026-07-03  acme  A-3  SN-4  late\n")
  })
}

test "a queue that a later version saved is saved again byte for byte" {
  with_depot(() => {
    write_file("data/queue.json", later_queue)
    scan_drives(["A1"])
    expect run_command("remove A1").exit_code == 0
    expect read_file("data/queue.json") == later_queue.utf8_lossy().replace("\n", "")
  })
}

test "the work goes on from a queue that a later version saved" {
  with_depot(() => {
    write_file("data/queue.json", later_queue)
    terms = `"name": "acme", "ship_days": 10, "answer_days": 20`
    write_file("vendors.json", vendors_file().replace(`"name": "acme"`, terms))

    expect_turned_away(
      "remove SN-1 SN-3",
      "SN-3 has been sent to its vendor, so it has to stay in the queue",
    )
    expect run_command("remove sn-2 SN-1")
      == CommandResult { stdout: "removed SN-2\nremoved SN-1\n" }
    expect_turned_away(
      "enter SN-3 P-77",
      "SN-3 was sent to acme and may already have a claim, so run `file` to find out",
    )
    expect_turned_away("ship --on 2026-06-03 -- acme -7 t1", "SN-5 wasn't claimed until 2026-06-04")
    expect run_command("close SN-4 credited 007.05 --on 2026-06-09")
      == CommandResult { stdout: "closed SN-4: credited 7.05\n" }
    expect run_command("ship --on 2026-06-04 -- acme -7 t1") == CommandResult {
      stdout: "shipped acme claim -7, tracking T1, 2026-06-04\n  SN-5  HD-4T  E12\n",
    }

    expected = """
      To ship: 1
        2026-07-01  gone  G-1  SN-6  late

      With the vendor: 1
        2026-06-24  acme  -7  SN-5  late, tracking T1

      Closed since 2026-06-09: 2
        2026-06-09  acme  -7   SN-4  credited 7.05
        2026-06-09  gone  G-1  SN-7  credited 10.00

      Credit: 2
        acme  7.05
        gone  10.00

      """
    expect run_command("claims --since 2026-06-09") == CommandResult { stdout: expected }
  })
}
