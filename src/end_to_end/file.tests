// `file`.
import tasks
import server/scenarios {
  Behavior, CommandResult, Peers, run_command, set_peer, set_peer_behavior, write_file,
}
import ../main {
  Backlog, ClaimSize, expect_filed, kill_during_claim, refusal, scan_drives, set_limits,
  vendors_file, with_depot,
}
import ./fake_portals { Claim, FakePortals, Fault, Outage }
import ./queues { in_doubt, write_backlog, write_queue }

with scenarios, Peers = FakePortals {}

test "each covered part is filed with its own vendor, and then stays in the queue" {
  with_depot(() => {
    scan_drives(["A1", "A2", "A3"])
    _ = run_command("scan A4 HD-4T E12 2026-02-28")
    _ = run_command("scan B1 MB-X9 E40 2025-03-01")

    run = run_command("file")
    expect run.exit_code == 0 and run.stderr == ""
    expect run.stdout.lines().sorted() == [
      "acme: filed A1 in claim ACME-1",
      "acme: filed A2 in claim ACME-1",
      "acme: filed A3 in claim ACME-2",
      "bolt: filed B1 in claim BOLT-1",
    ]
    expect_filed(["A1", "A2", "A3"])
    expect run_command("file") == CommandResult {}
    expect run_command("remove A1")
      == refusal("A1 has been sent to its vendor, so it has to stay in the queue")
  })
}

test "a portal that's down doesn't hold up the others" {
  with_depot(() => {
    scan_drives(["A1"])
    _ = run_command("scan B1 MB-X9 E40 2026-07-01")
    set_peer("acme", :status(500))
    expect run_command("file") == CommandResult {
      exit_code: 3,
      stdout: "bolt: filed B1 in claim BOLT-1\n",
      stderr: "rma: acme isn't finished: the portal answered with status 500\n",
    }
  })
}

test "whatever fails, each part ends up in one claim" {
  with_depot(() => {
    scan_drives(["A1", "A2", "A3"])
    _ = simulate(() => run_command("file"))
    expect run_command("file").exit_code == 0
    expect_filed(["A1", "A2", "A3"])
  })
}

test "two filers, a report and a scan can work at once against a flaky portal" {
  with_depot(() => {
    scan_drives(["A1", "A2", "A3"])
    set_peer("acme", :flaky(30))
    commands: [Str] = ["file", "file", "report", "scan A4 HD-4T E12 2026-06-01"]
    _ = simulate(only: [], () => tasks.map(commands, command => run_command(command)))

    set_peer("acme", :ok)
    expect run_command("file").exit_code == 0
    expect_filed(["A1", "A2", "A3", "A4"])
  })
}

// ## Parts in doubt

test "a claim whose answer comes too late is found by a search" {
  with_depot(() => {
    scan_drives(["A1"])
    set_peer_behavior("acme", Behavior { path: "/claims", delay: 20s })
    expected = """
      acme: sent A1, but it isn't confirmed: no response in time
      acme: found A1 in claim ACME-1

      """
    expect run_command("file") == CommandResult { stdout: expected }
    set_peer("acme", :ok)
    expect_filed(["A1"])
  })
}

test "after a kill, a part that was sent can't be removed, and the next run finds its claim" {
  with_depot(() => {
    scan_drives(["A1"])
    kill_during_claim()

    expect run_command("remove A1").exit_code == 1
    expect run_command("report").stdout.contains("sent to acme, but not confirmed")
    expect run_command("file") == CommandResult { stdout: "acme: found A1 in claim ACME-1\n" }
  })
}

test "a slow claim that's cut off before its timeout isn't filed again" {
  with_depot(() => {
    scan_drives(["A1"])
    Peers.acme.filing_takes = 39s  // The timeout is 10 seconds, and it settles in 30 more.
    if each(false, true) { kill_during_claim() } else { Peers.acme.claim_status = each(0, 504) }

    expect run_command("file").stdout.ends_with("acme: found A1 in claim ACME-1\n")
    expect_filed(["A1"])
  })
}

test "a serial that the portal spells in its own way isn't claimed again" {
  with_depot(() => {
    scan_drives(["A1", "A-2"])
    Peers.acme.drops_dashes = true
    Peers.acme.claims.push(Claim { claim_number: "ACME-1", serials: ["A1", "A-2"] })

    run = run_command("file")
    expect run.exit_code == 3 and run.stdout == "acme: found A1 in claim ACME-1\n"
    expect Peers.acme.claims.size == 1
    expect run_command("report").stdout
      .contains("by itself: a search found claim ACME-1, but under another serial\n")
  })
}

test "after a kill, a serial that the portal spells in its own way is found by the next run" {
  with_depot(() => {
    scan_drives(["A1", "A-2"])
    Peers.acme.drops_dashes = true
    kill_during_claim()

    expect run_command("file") == CommandResult {
      stdout: "acme: found A1 in claim ACME-1\nacme: found A-2 in claim ACME-1\n",
    }

    expect Peers.acme.claims.size == 1
  })
}

test "a claim that timed out is found by the same run, though the portal respells its serials" {
  with_depot(() => {
    serials: List<Text> = each(["SN-0", "SN-1", "SN-2"], ["SN-0", "SN1", "SN2"])
    set_limits(parts_per_claim: 3)
    scan_drives(serials.map(serial => serial[..]))
    Peers.acme.drops_dashes = true
    set_peer_behavior("acme", Behavior { path: "/claims", delay: 20s })
    expect run_command("file").exit_code == 0

    set_peer("acme", :ok)
    expect_filed(serials)
    expect Peers.acme.claims.size == 1
    expect run_command("report").stdout.contains("\n  SN0  acme claim ACME-1\n")
    expect run_command("file") == CommandResult {}
  })
}

// A part that's in doubt, and which of the portal's claims has it, if any does.
data Doubt { is_respelled: Bool, claim_index: ClaimIndex? }

type ClaimIndex = Int where 0 <= it <= 2
type Doubts = List<Doubt> where it.size <= 12

test "one run settles every doubt at a portal that answers, each by the part's own claim" (
  doubts: Doubts,
  parts_per_claim: ClaimSize,
) {
  with_depot(() => {
    set_limits(parts_per_claim)
    Peers.acme.drops_dashes = true
    Peers.acme.claims = List.filled_by(3, n => Claim { claim_number: "OLD-{n}", serials: [] })
    var serials = List<Text>()
    for n, doubt in doubts {
      serials.push(if doubt.is_respelled { "SN-{n}" } else { "SN{n}" })
      if doubt.claim_index is some(at) { Peers.acme.claims[at].serials.push(serials[n]) }
    }

    write_queue(serials.map(serial => in_doubt("{serial} HD-4T E12 2026-06-01")))
    expect run_command("file").exit_code == 0
    expect_filed(serials.sorted())
  })
}

test "a part that's in doubt isn't sent to another vendor that takes over its part number" {
  with_depot(() => {
    scan_drives(["A1"])
    kill_during_claim()

    write_file("vendors.json", vendors_file().replace(`"acme"`, `"apex"`))
    expect run_command("file") == CommandResult {}
    expect run_command("report").stdout.contains("sent to acme, which has to be put back")
  })
}

// ## Failing parts and outages

test "a claim that's turned away with no reason names its parts, which can be removed" {
  with_depot(() => {
    scan_drives(["A1"])
    set_peer_behavior("acme", Behavior { path: "/claims", response: :status(400) })
    run = run_command("file")
    expect run.exit_code == 3
    expect run.stdout == "acme: couldn't file A1: the portal answered with status 400\n"
    expect run_command("report").stdout.contains(
      "with acme, 92 days left; it was last tried by itself: the portal answered with status 400\n"
    )
    expect run_command("remove A1").exit_code == 0
  })
}

test "the report says why a search failed, unless the portal was only busy" {
  with_depot(() => {
    scan_drives(["A1", "A2", "A3", "A4", "A5", "A6"])
    (status, note): (u16, Str) = each(
      (403, "it was last tried with 1 other part: the portal answered with status 403"),
      (429, "not yet sent to acme, 92 days left"),
    )
    set_peer("acme", :status(status))
    expect run_command("file").exit_code == 3
    set_peer("acme", :ok)
    expect run_command("report").stdout.contains("{note}\n")
  })
}

test "a part that the portal always fails on doesn't hold up the others" {
  with_depot(() => {
    scan_drives(["A1", "A2", "A3", "A4"])
    status: u16 = each(400, 500)
    Peers.acme.faults.push(Fault { path: each("claims", "search"), serial: "A1", status })
    expect run_command("file").exit_code == 3
    expect_filed(["A2", "A3", "A4"])

    scan_drives(["A5"])
    expect run_command("file").exit_code == 3
    expect_filed(["A2", "A3", "A4", "A5"])
    expect run_command("report").stdout
      .contains("; it was last tried by itself: the portal answered with status {status}\n")

    Peers.acme.faults.clear()
    expect run_command("file").exit_code == 0
    expect_filed(["A1", "A2", "A3", "A4", "A5"])
  })
}

test "a part that the portal always fails on can be removed" {
  with_depot(() => {
    scan_drives(["A1", "A2"])
    Peers.acme.faults.push(Fault { path: "claims", serial: "A1", status: each(400, 500) })
    expect run_command("file").exit_code == 3
    expect run_command("remove A1").exit_code == 0
    expect run_command("file") == CommandResult {}
    expect_filed(["A2"])
  })
}

test "a part in doubt that can't be searched for stays in doubt, and doesn't hold up the others" {
  with_depot(() => {
    scan_drives(["A1"])
    kill_during_claim()
    scan_drives(["A2"])
    status: u16 = each(400, 500)
    Peers.acme.faults.push(Fault { path: "search", serial: "A1", status })
    expect run_command("file").stdout == "acme: filed A2 in claim ACME-2\n"
    expect run_command("remove A1").exit_code == 1
    expect run_command("report").stdout.contains(
      "not confirmed; it was last tried by itself: the portal answered with status {status}\n"
    )

    Peers.acme.faults.clear()
    expect run_command("file") == CommandResult { stdout: "acme: found A1 in claim ACME-1\n" }
  })
}

test "a part in doubt that can't be searched for doesn't keep a failing part from being removed" {
  with_depot(() => {
    scan_drives(["A-1"])
    kill_during_claim()
    Peers.acme.faults.push(Fault { path: "search", serial: "A-1", status: 400 })

    scan_drives(["A2"])
    Peers.acme.faults.push(Fault { path: "claims", serial: "A2", status: 500 })
    for _ in 0..each(3, 2, 1) { expect run_command("file").exit_code == 3 }
    expect run_command("remove A2").exit_code == 0
  })
}

test "after an outage, the parts go in full claims, with the most urgent first" {
  with_depot(() => {
    set_limits(parts_per_claim: 20)
    serials = write_backlog(60)
    status = each(500, 401)
    set_peer("acme", :status(status))
    for _ in 0..3 { expect run_command("file").exit_code == 3 }
    expect run_command("report").stdout.contains(": the portal answered with status {status}\n")

    set_peer("acme", :ok)
    expect run_command("file").exit_code == 0
    expect Peers.acme.parcels() == serials.chunks(20).map(chunk => chunk.join(" "))
  })
}

type OutageStart = Int where 0 <= it <= 5

// Two failures, and then an answer, may be a bad part's.
type OutageLength = Int where 3 <= it <= 30

test "whenever an outage starts or ends, the claims are those that would have been made without it" (
  backlog: Backlog,
  parts_per_claim: ClaimSize,
  start: OutageStart,
  length: OutageLength,
) {
  with_depot(() => {
    set_limits(parts_per_claim)
    expected = write_backlog(backlog).chunks(parts_per_claim).map(chunk => chunk.join(" "))
    status = each(500, 401, 0)
    Peers.acme.outage = Outage { start, length, status }
    var runs = 1
    while run_command("file").exit_code != 0 {
      runs += 1
      expect runs <= length + 1
    }

    // A part that's turned away by itself is left for a later run, so others may get ahead of it.
    if status == 401 and parts_per_claim == 1 {
      expect Peers.acme.parcels().sorted() == expected.sorted()
    } else {
      expect Peers.acme.parcels() == expected
    }
  })
}

test "whatever fails while a bad part is being picked out, each other part ends up in one claim" {
  with_depot(() => {
    scan_drives(["A1", "A2"])
    Peers.acme.faults.push(Fault { path: "claims", serial: "A1", status: 500 })
    _ = simulate(() => run_command("file"))
    expect run_command("file").exit_code == 3
    expect run_command("remove A1").exit_code == 0
    expect_filed(["A2"])
  })
}
