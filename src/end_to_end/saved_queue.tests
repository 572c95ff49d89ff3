// Queues that earlier versions of the program saved.
import server/scenarios { CommandResult, Peers, run_command, write_file }
import ../main { with_depot }
import ./fake_portals { FakePortals }

with scenarios, Peers = FakePortals {}

// This has a part in each status, in the layout of the first version of the program.
const first_queue: [u8] = embed "first_queue.json"

test "a queue that the first version saved still opens" {
  with_depot(() => {
    write_file("data/queue.json", first_queue)
    expected = """
      RMA report for 2027-03-01

      Filed since 2026-06-03: 1
        SN-4  HD-4T  E7  2026-03-01  acme claim A-3, 2026-06-03

      Refused: 1
        SN-2  HD-4T  NFF  2026-06-01  acme refused it: seal broken

      Waiting: 2
        SN-1  HD-4T  E12  2026-06-01  not yet sent to acme, 92 days left
        SN-3  MB-X9  E40  2026-06-01  sent to bolt, but not confirmed

      Unknown to the depot: 0

      """
    expect run_command("report --since 2026-06-03") == CommandResult { stdout: expected }
    expect run_command("claims").stdout.contains("  2026-07-03  acme  A-3  SN-4  late\n")
  })
}
