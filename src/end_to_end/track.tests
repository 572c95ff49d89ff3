// `track`.
import tasks
import server/scenarios {
  Behavior, CommandResult, Peers, read_file, run_command, set_peer_behavior, start_command, wait,
}
import ../main {
  expect_filed, scan_drives, set_all_pending, with_depot, write_denied_claims, write_pending_claims,
}
import ../outcomes
import ./fake_portals { FakePortals, Fault, Outage }
import ./queues { write_sample_queue }

with scenarios, Peers = FakePortals {}

// Runs track once any wait is over, at a portal that will take so many requests.
fn track_with_quota(quota: Size?) -> CommandResult {
  wait(2h)
  Peers.acme.quota = quota
  Peers.acme.asked.clear()
  run_command("track")
}

fn old_claims(numbers: [Int]) -> List<Text> { numbers.map(n => "OLD-{n}") }

test "track closes the parts that have an outcome, shipped or not, and then stops asking" {
  with_depot(() => {
    write_sample_queue()
    set_all_pending()
    expect run_command("ship acme A-2 1Z99").exit_code == 0
    expect run_command("track") == CommandResult {}

    Peers.acme.set_status("A-2", [" sn-1 ,credited,84.50", "SN-2,replaced,r-9", "SN-3,pending,"])
    Peers.acme.set_status("A-3", ["SN-4,denied,seal\nbroken"])
    wait(24h)
    expected = """
      closed SN-1: credited 84.50
      closed SN-2: replaced R-9
      closed SN-4: denied seal\u{fffd}broken

      """
    expect run_command("track") == CommandResult { stdout: expected }
    expect run_command("claims").stdout.contains("  2027-03-02  acme  A-2  SN-1  credited 84.50\n")
    expect run_command("scan R-9 HD-4T E12 2026-06-18").exit_code == 1

    expect run_command("track") == CommandResult {}
    expect Peers.acme.asked == ["A-2", "A-3", "A-2", "A-3", "A-2"]
    expect Peers.bolt.asked == ["A-2", "A-2", "A-2"]
  })
}

test "a part that's missing, listed twice or invalid stays open, and the rest of its claim closes" {
  with_depot(() => {
    write_sample_queue()
    set_all_pending()
    (rows, why): (List<Str>, Str) = each(
      (["SN1,denied,no"], "the portal doesn't list it"),
      (["SN-1,denied,no", "sn-1,denied,no"], "the portal lists it more than once"),
      (["SN-1,pending,", "SN-1,pending,"], "the portal lists it more than once"),
      (["SN-1,dropped,no"], "a portal can't drop a part"),
      (["SN-1,paid,84.50"], outcomes.Invalid.outcome.message),
      (["SN-1,credited,84.5"], outcomes.Invalid.amount.message),
      (["SN-1,replaced,"], outcomes.Invalid.serial.message),
      (["SN-1,denied, "], outcomes.Invalid.reason.message),
    )
    Peers.acme.set_status("A-2", rows + ["SN-2,denied,no", "SN-3,pending,"])
    expect run_command("track") == CommandResult {
      exit_code: 3,
      stdout: "closed SN-2: denied no\n",
      stderr: "rma: acme: SN-1 stays open in claim A-2: {why}\n",
    }

    expect Peers.acme.asked == ["A-2", "A-3"]
    expect run_command("close SN-1 dropped 'no answer'").exit_code == 0
    expect run_command("track") == CommandResult {}
  })
}

test "an answer changes no part but the open ones of its own claim" {
  with_depot(() => {
    write_sample_queue()
    set_all_pending()
    expect run_command("close SN-1 credited 1.00").exit_code == 0
    others: List<Str> = [
      "SN-1,denied,no", "SN-4,denied,no", "SN-55,denied,no", "SN-6,denied,no", "X,?,", "X,?,",
    ]
    Peers.acme.set_status("A-2", others + ["SN-2,pending,", "SN-3,pending,"])
    saved = read_file("data/queue.json")
    expect run_command("track") == CommandResult {}
    expect read_file("data/queue.json") == saved
  })
}

test "a part that's closed by hand while its portal is being asked keeps that outcome" {
  with_depot(() => {
    write_sample_queue()
    set_all_pending()
    Peers.bolt.set_status("A-2", [each("SN-55,denied,no", "SN-55,?,")])
    set_peer_behavior("bolt", Behavior { delay: 8s })
    (run, _) = tasks.all(
      () => run_command("track"),
      () => {
        _ = tasks.sleep(4s)
        expect run_command("close SN-55 credited 1.00").exit_code == 0
      },
    )

    expect run == CommandResult {}
    expect run_command("claims").stdout.ends_with("Credit: 1\n  bolt  1.00\n")
  })
}

test "track honors a wait that another command was asked for, and the other vendors go on" {
  with_depot(() => {
    write_sample_queue()
    Peers.bolt.set_status("A-2", ["SN-55,denied,no"])
    Peers.acme.throttle_for = 1h
    expect run_command("file").exit_code == 3
    expect run_command("track") is CommandResult { exit_code: 3, stdout, stderr }
      and stdout == "closed SN-55: denied no\n"
      and stderr.starts_with("rma: acme isn't finished: the portal asked us to wait")
  })
}

test "however many claims keep failing, they're skipped and the others go on" {
  with_depot(() => {
    write_denied_claims(7)
    (status, tries): (u16, Int) = each((404, 1), (500, 5))
    for n in 0..6 {
      Peers.acme.faults.push(Fault { path: "status", serial: "OLD-{n}", status })
    }

    complaints = List.filled_by(6, n => {
      "rma: acme: claim OLD-{n} was skipped: the portal answered with status {status}\n"
    })

    expect run_command("track") == CommandResult {
      exit_code: 3,
      stdout: "closed SN-6: denied no\n",
      stderr: complaints.join(""),
    }

    expect Peers.acme.arrivals.size == 6 * (tries + 1) + 1
  })
}

test "track leaves a portal that's down or busy after its first claim" {
  with_depot(() => {
    write_denied_claims(3)
    (status, requests) = each((500, 6), (401, 2), (429, 5))
    Peers.acme.outage = Outage { start: 0, length: 99, status }
    expect run_command("track") == CommandResult {
      exit_code: 3,
      stderr: "rma: acme isn't finished: the portal answered with status {status}\n",
    }

    expect Peers.acme.arrivals.size == requests
  })
}

test "track outlasts four failures in a row" {
  with_depot(() => {
    write_denied_claims(2)
    Peers.acme.outage = Outage { start: each(0, 1), length: 4, status: each(500, 429, 0) }
    expect run_command("track")
      == CommandResult { stdout: "closed SN-0: denied no\nclosed SN-1: denied no\n" }
  })
}

test "whatever fails, track closes each part by its portal's answer" {
  with_depot(() => {
    write_denied_claims(2)
    Peers.acme.set_status("OLD-1", ["SN-1,credited,84.50"])
    _ = simulate(() => run_command("track"))
    expect run_command("track").exit_code == 0
    expected = """
      Closed since 2027-03-01: 2
        2027-03-01  acme  OLD-0  SN-0  denied no
        2027-03-01  acme  OLD-1  SN-1  credited 84.50

      Credit: 1
        acme  84.50

      """
    expect run_command("claims").stdout == "To ship: 0\n\nWith the vendor: 0\n\n{expected}"
  })
}

// The fake portal checks that they keep to one limit between them.
test "two trackers, a filer, a report and a closing can work at once, and each part closes once" {
  with_depot(() => {
    write_denied_claims(4)
    scan_drives(["A1"])
    Peers.acme.set_status("ACME-1", ["A1,pending,"])
    commands: [Str] = ["track", "track", "file", "report", "close SN-0 dropped no"]
    runs = simulate(only: [], () => tasks.map(commands, command => run_command(command)))

    expect runs[..4].all(run => run.exit_code == 0)
    closings = runs.flat_map(run => run.stdout.lines().filter(line => line.starts_with("closed ")))
    listed = run_command("claims").stdout
    expect closings.size == 4 and listed.contains("Closed since 2027-03-01: 4\n")
    for line in closings {
      expect listed.contains(line.trim_prefix("closed").replace(":", " "))
    }

    expect_filed(["A1"])
  })
}

// ## Runs that are cut short

test "track takes up where it was cut short, and after a whole round starts from the first claim" {
  with_depot(() => {
    write_pending_claims(15)
    for n in 10..15 { Peers.acme.set_status("OLD-{n}", ["SN-{n},credited,1.00"]) }
    expect track_with_quota(10) is CommandResult { exit_code: 3, stdout: "", .. }

    expect track_with_quota(10).exit_code == 3
    expect Peers.acme.asked == old_claims([10, 11, 12, 13, 14, 0, 1, 2, 3, 4])
    expect run_command("claims").stdout.ends_with("Credit: 1\n  acme  5.00\n")

    expect track_with_quota(10) == CommandResult {}
    expect Peers.acme.asked == old_claims([5, 6, 7, 8, 9, 0, 1, 2, 3, 4])
    expect track_with_quota(10) == CommandResult {}
    expect Peers.acme.asked == old_claims([0, 1, 2, 3, 4, 5, 6, 7, 8, 9])
  })
}

// How a portal answers every request for one claim's status.
type Temper = answers | not_found | breaks | is_busy
type Tempers = List<Temper> where 1 <= it.size <= 4
type Quota = Int where 1 <= it <= 6
type NewClaims = Int where 0 <= it <= 2
type ClaimToClose = Int where 0 <= it <= 2

test "every open claim keeps getting its turn, whichever others fail, close or are added" (
  tempers: Tempers,
  quota: Quota,
  added_per_run: NewClaims,
  closed: ClaimToClose?,
  does_list_fail: Bool,
) {
  with_depot(() => {
    write_pending_claims(tempers.size)
    if does_list_fail { Peers.acme.list_fails_at = 0 }
    for n, temper in tempers {
      status: u16 = match temper {
        :answers => continue
        :not_found => 404
        :breaks => 500
        :is_busy => 429
      }

      Peers.acme.faults.push(Fault { path: "status", serial: "OLD-{n}", status })
    }

    var watched = List.filled_by(tempers.size, n => "OLD-{n}"), count = tempers.size
    for _ in 0..2 {
      // No claim may hold up the others for more than two runs.
      var runs_left = 2 * count + 1
      Peers.acme.heard = Set()
      while not watched.all(number => Peers.acme.heard.has(number)) {
        expect runs_left > 0
        runs_left -= 1
        _ = track_with_quota(quota)

        if closed is some(n) and watched.has("OLD-{n}") {
          expect run_command("close SN-{n} dropped lost").exit_code == 0
          watched.retain(number => number != "OLD-{n}")
        }

        for _ in 0..added_per_run {
          scan_drives(["SN-{count}"])
          expect run_command("enter SN-{count} NEW-{count}").exit_code == 0
          Peers.acme.set_status("NEW-{count}", ["SN-{count},pending,"])
          count += 1
        }
      }
    }
  })
}

test "however track is cut short, the next run begins with the claim that it had reached" {
  with_depot(() => {
    write_pending_claims(5)
    match each("quota", "outage", "kill") {
      "quota" => {
        expect track_with_quota(3).exit_code == 3
        for _ in 0..3 { expect run_command("track").exit_code == 3 }  // The wait isn't over.
      }
      "outage" => {
        Peers.acme.outage = Outage { start: 3, length: 99, status: each(500, 401, 429, 0) }
        expect run_command("track").exit_code == 3
      }
      else => {
        tracking = start_command("track")
        wait(30s)  // It's waiting for its fourth turn.
        tracking.signal(:kill)
      }
    }

    // A run that gets no answer at all doesn't lose the place.
    if each(false, true) { expect track_with_quota(0).exit_code == 3 }

    is_closed = each(false, true)
    if is_closed { expect run_command("close SN-3 dropped lost").exit_code == 0 }
    Peers.acme.outage = none
    expect track_with_quota(none) == CommandResult {}
    expect Peers.acme.asked == old_claims(if is_closed { [4, 0, 1, 2] } else { [3, 4, 0, 1, 2] })
  })
}

test "a claim whose failures use up the quota has had its turn" {
  with_depot(() => {
    write_denied_claims(2)
    (status, quota): (u16, Size) = each((404, 1), (500, 3), (500, 5))
    Peers.acme.faults.push(Fault { path: "status", serial: "OLD-0", status })
    expect track_with_quota(quota) is CommandResult { exit_code: 3, stdout: "", .. }
    expect track_with_quota(quota).stdout == "closed SN-1: denied no\n"
  })
}
