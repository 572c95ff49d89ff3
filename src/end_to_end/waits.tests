// The waits that a portal asks for, and the wait for another run.
import tasks
import server/scenarios { CommandResult, Peers, run_command, wait, write_file }
import ../main {
  Backlog, expect_filed, fifty_years_wait, refusal, scan_drives, set_limits, with_depot,
  write_denied_claims, write_pending_claims,
}
import ./fake_portals { Bucket, FakePortals, Fault }
import ./queues { in_doubt, write_backlog, write_queue }

with scenarios, Peers = FakePortals {}

test "a long wait leaves a queued part removable, but not one that's in doubt" {
  with_depot(() => {
    write_file("data/portals/bolt.json", fifty_years_wait)
    expect run_command("scan B1 MB-X9 E40 2026-06-01") == CommandResult { stdout: "queued B1\n" }
    expect run_command("file") is CommandResult { exit_code: 3, stdout: "", stderr }
      and stderr.contains("bolt")
    expect run_command("remove B1") == CommandResult { stdout: "removed B1\n" }
    expect run_command("file") == CommandResult {}

    write_queue([in_doubt("SN-0 MB-X9 E40 2026-06-01", vendor: "bolt")])
    expect run_command("file") is CommandResult { exit_code: 3, stdout: "", stderr }
      and stderr.contains("wait")
    expect run_command("remove SN-0")
      == refusal("SN-0 has been sent to its vendor, so it has to stay in the queue")
  })
}

test "a portal's wait is honored by this run, or if it's long, by later ones" {
  with_depot(() => {
    scan_drives(["A1"])
    Peers.acme.throttle_for = 2m
    expect run_command("file").exit_code == 0

    scan_drives(["A2"])
    Peers.acme.throttle_for = 1h
    for _ in 0..2 {
      run = run_command("file")
      expect run.exit_code == 3 and run.stderr.contains("the portal asked us to wait until")
    }

    wait(58m)
    expect run_command("file").exit_code == 0
    expect_filed(["A1", "A2"])
  })
}

test "a run that waits for another says so once, after ten seconds" {
  with_depot(() => {
    write_pending_claims(4)  // Tracking these takes 61 seconds.
    (start, is_long) = each((1s, true), (50s, true), (53s, false))
    command = each("file", "track", "report")
    (_, run) = tasks.all(
      () => run_command("track"),
      () => {
        _ = tasks.sleep(start)
        run_command(command)
      },
    )

    notice = "rma: waiting for another run to finish with acme\n"
    expect run.exit_code == 0 and run.stderr == if is_long { notice } else { "" }
  })
}

// ## Portals that spread out their limit

test "one run files everything at a portal that takes a request every three seconds" {
  with_depot(() => {
    (burst, claims) = each((1, 1), (5, 8))
    set_limits(parts_per_claim: 1, requests_per_minute: 20)
    Peers.acme.bucket = Bucket { gap: 3s, burst }
    serials = write_backlog(claims)
    expect run_command("file").exit_code == 0
    expect_filed(serials.sorted())
  })
}

// A portal's own pace needn't agree with the limit in the vendors file.
data Pace { gap_tenths: GapTenths, burst: Burst, requests_per_minute: Limit }

type GapTenths = Int where 1 <= it <= 3000  // A run doesn't sit through over five minutes.
type Burst = Int where 1 <= it <= 6
type Limit = Int where 1 <= it <= 100

fn Pace.set(self, parts_per_claim: Int) {
  set_limits(parts_per_claim, @requests_per_minute)
  Peers.acme.bucket = Bucket { gap: 100ms * @gap_tenths, burst: @burst }
}

test "whatever the gap or burst, one run files every part, the most urgent first" (
  pace: Pace,
  backlog: Backlog,
  is_burst_spent: Bool,
) {
  with_depot(() => {
    pace.set(parts_per_claim: 1)
    serials = write_backlog(backlog)
    if is_burst_spent {
      for _ in 0..pace.burst { expect run_command("report").exit_code == 0 }
    }

    expect run_command("file").exit_code == 0
    expect Peers.acme.parcels() == serials
  })
}

test "a gap is learned even if our own limit hides most of it" {
  with_depot(() => {
    Pace { gap_tenths: 629, burst: 3, requests_per_minute: 2 }.set(parts_per_claim: 1)
    scan_drives(["A1"])
    for _ in 0..3 { expect run_command("report").exit_code == 0 }
    expect run_command("file").exit_code == 0
    expect_filed(["A1"])
  })
}

test "whatever the gap or burst, one run picks a bad part out of its claim" (pace: Pace) {
  with_depot(() => {
    pace.set(parts_per_claim: 2)
    scan_drives(["A1", "A2", "A3"])
    Peers.acme.faults.push(Fault { path: each("claims", "search"), serial: "A1", status: 400 })
    expect run_command("file").exit_code == 3
    expect Peers.acme.serials().sorted() == ["A2", "A3"]
  })
}

test "whatever the gap or burst, one run finds the parts in doubt that a portal respells" (
  pace: Pace,
) {
  with_depot(() => {
    pace.set(parts_per_claim: 2)
    write_queue([1, 2].map(n => in_doubt("A-{n} HD-4T E12 2026-06-01")))
    Peers.acme.drops_dashes = true
    Peers.acme.file_by_hand("OLD-1", ["A-1", "A-2"])
    expect run_command("file") == CommandResult {
      stdout: "acme: found A-1 in claim OLD-1\nacme: found A-2 in claim OLD-1\n",
    }
  })
}

test "whatever the gap or burst, track gets past a claim that fails" (pace: Pace) {
  with_depot(() => {
    pace.set(parts_per_claim: 1)
    write_denied_claims(3)
    Peers.acme.faults.push(Fault { path: "status", serial: "OLD-0", status: 404 })
    expect run_command("track") == CommandResult {
      exit_code: 3,
      stdout: "closed SN-1: denied no\nclosed SN-2: denied no\n",
      stderr: "rma: acme: claim OLD-0 was skipped: the portal answered with status 404\n",
    }
  })
}

test "a portal that asks for one wait, or none, is otherwise served at full speed" {
  with_depot(() => {
    set_limits(parts_per_claim: 1, requests_per_minute: 100)
    _ = write_backlog(12)
    (pause, most): (Duration?, Duration) = each((none, 2s), (30s, 33s))
    Peers.acme.throttle_for = pause
    start = Clock.monotonic()
    expect run_command("file").exit_code == 0
    expect Clock.monotonic() - start < most
  })
}
