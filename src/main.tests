// These tests run the real main on a simulated machine. Each begins on 2027-03-01 at 09:00 UTC.
import shlex
import server/scenarios {
  Behavior, CommandResult, Peers, check_all_or_nothing, check_concurrent, peer_address, read_file,
  run_command, set_peer, set_peer_behavior, start_command, wait, write_file,
}
import ./end_to_end/fake_portals { FakePortals, Fault, Outage }
import ./end_to_end/queues { filed, queued, refused, write_queue, write_sample_queue }

with scenarios, Peers = FakePortals {}

// ## Running the tool

pub fn vendors_file() -> Text {
  """
    [
      \{
        "name": "acme", "portal": "{peer_address("acme")}",
        "requests_per_minute": 3, "parts_per_claim": 2, "settle_seconds": 30,
        "warranty": \{"days": \{"HD-4T": 365}, "excluded_failures": ["DROPPED"]}
      },
      \{
        "name": "bolt", "portal": "{peer_address("bolt")}",
        "requests_per_minute": 3, "parts_per_claim": 2, "settle_seconds": 30,
        "warranty": \{"days": \{"MB-X9": 730}}
      }
    ]
    """
}

pub fn with_depot(settings: [Str] = [], story: fn()) {
  scenarios.run(
    main,
    autostart: false,
    settings: settings,
    files: [("vendors.json", vendors_file())],
    story,
  )
}

pub fn set_limits(parts_per_claim: Int, requests_per_minute: Int = 3) {
  Peers.acme.requests_per_minute = requests_per_minute
  Peers.bolt.requests_per_minute = requests_per_minute
  terms = vendors_file().replace(`minute": 3`, "minute\": {requests_per_minute}")
  write_file("vendors.json", terms.replace(`claim": 2`, "claim\": {parts_per_claim}"))
}

// ## Setting the scene

// How many parts a generated test queues, and how many fit in a claim.
pub type Backlog = Int where 1 <= it <= 12
pub type ClaimSize = Int where 1 <= it <= 12

// Scans drives that are well within their warranty.
pub fn scan_drives(serials: [Str]) {
  for serial in serials {
    expect run_command("scan {serial} HD-4T E12 2026-06-01").exit_code == 0
  }
}

// Leaves a claim that the portal has filed in doubt.
pub fn kill_during_claim() {
  set_peer_behavior("acme", Behavior { path: "/claims", delay: 8s })
  filing = start_command("file")
  wait(2s)
  filing.signal(:kill)
  set_peer("acme", :ok)
}

// Has the portals answer that each open part of the sample queue is pending.
pub fn set_all_pending() {
  Peers.acme.set_status("A-2", ["SN-1,pending,", "SN-2,pending,", "SN-3,pending,"])
  Peers.acme.set_status("A-3", ["SN-4,pending,"])
  Peers.bolt.set_status("A-2", ["SN-55,pending,"])
}

// Files a drive in each of so many claims, all of which the portal has denied.
pub fn write_denied_claims(count: Size) {
  write_queue(
    List.filled_by(count, n => filed("SN-{n} HD-4T E12 2026-06-01", "OLD-{n}", "2027-01-01"))
  )
  for n in 0..count { Peers.acme.set_status("OLD-{n}", ["SN-{n},denied,no"]) }
}

// Files a drive in each of so many claims, all of which are pending.
pub fn write_pending_claims(count: Size) {
  write_denied_claims(count)
  for n in 0..count { Peers.acme.set_status("OLD-{n}", ["SN-{n},pending,"]) }
}

// What a portal's file in data/portals/ holds once it has asked for a very long wait.
pub const fifty_years_wait =
  `{"as_of":"2026-06-01T00:00:00.000Z","requests":0,"pause":1576800000000,"is_request_open":false}`

// ## Checking what happened

pub fn refusal(message: Str) -> CommandResult {
  CommandResult { exit_code: 1, stderr: "rma: {message}\n" }
}

pub fn expect_turned_away(command: Str, message: Str) {
  saved = read_file("data/queue.json")
  expect run_command(command) == refusal(message)
  expect read_file("data/queue.json") == saved
}

// Checks that just these drives are claimed, and that the queue has the portal's number for each.
pub fn expect_filed(serials: [Text]) {
  expect Peers.acme.serials().sorted() == serials
  lines = run_command("report --since 2020-01-01").stdout.lines()
  for one in Peers.acme.claims {
    for serial in one.serials {
      expect lines.any(line => {
        line.starts_with("  {serial} ") and line.contains("acme claim {one.claim_number},")
      })
    }
  }
}

// ## Tracking

test "track closes the parts that have an outcome, shipped or not, and then stops asking" {
  with_depot(() => {
    write_sample_queue()
    set_all_pending()
    expect run_command("ship acme A-2 1Z99").exit_code == 0
    expect run_command("track") == CommandResult {}

    Peers.acme.set_status("A-2", [" sn-1 ,credited,84.50", "SN-2,replaced,r-9", "SN-3,pending,"])
    Peers.acme.set_status("A-3", ["SN-4,denied,seal\nbroken"])
    wait(24h)
    expected = """
      closed SN-1: credited 84.50
      closed SN-2: replaced R-9
      closed SN-4: denied seal\u{fffd}broken

      """
    expect run_command("track") == CommandResult { stdout: expected }
    expect run_command("claims").stdout.contains("  2027-03-02  acme  A-2  SN-1  credited 84.50\n")
    expect run_command("scan R-9 HD-4T E12 2026-06-18").exit_code == 1

    expect run_command("track") == CommandResult {}
    expect Peers.acme.asked == ["A-2", "A-3", "A-2", "A-3", "A-2"]
    expect Peers.bolt.asked == ["A-2", "A-2", "A-2"]
  })
}

test "a part that's missing, listed twice or invalid stays open, and the rest of its claim closes" {
  with_depot(() => {
    write_sample_queue()
    set_all_pending()
    (rows, why): (List<Str>, Str) = each(
      (["SN1,denied,no"], "the portal doesn't list it"),
      (["SN-1,denied,no", "sn-1,denied,no"], "the portal lists it more than once"),
      (["SN-1,pending,", "SN-1,pending,"], "the portal lists it more than once"),
      (["SN-1,dropped,no"], "a portal can't drop a part"),
      (["SN-1,paid,84.50"], outcomes.Invalid.outcome.message),
      (["SN-1,credited,84.5"], outcomes.Invalid.amount.message),
      (["SN-1,replaced,"], outcomes.Invalid.serial.message),
      (["SN-1,denied, "], outcomes.Invalid.reason.message),
    )
    Peers.acme.set_status("A-2", rows + ["SN-2,denied,no", "SN-3,pending,"])
    expect run_command("track") == CommandResult {
      exit_code: 3,
      stdout: "closed SN-2: denied no\n",
      stderr: "rma: acme: SN-1 stays open in claim A-2: {why}\n",
    }

    expect Peers.acme.asked == ["A-2", "A-3"]
    expect run_command("close SN-1 dropped 'no answer'").exit_code == 0
    expect run_command("track") == CommandResult {}
  })
}

test "an answer changes no part but the open ones of its own claim" {
  with_depot(() => {
    write_sample_queue()
    set_all_pending()
    expect run_command("close SN-1 credited 1.00").exit_code == 0
    others: List<Str> = [
      "SN-1,denied,no", "SN-4,denied,no", "SN-55,denied,no", "SN-6,denied,no", "X,?,", "X,?,",
    ]
    Peers.acme.set_status("A-2", others + ["SN-2,pending,", "SN-3,pending,"])
    saved = read_file("data/queue.json")
    expect run_command("track") == CommandResult {}
    expect read_file("data/queue.json") == saved
  })
}

test "a part that's closed by hand while its portal is being asked keeps that outcome" {
  with_depot(() => {
    write_sample_queue()
    set_all_pending()
    Peers.bolt.set_status("A-2", [each("SN-55,denied,no", "SN-55,?,")])
    set_peer_behavior("bolt", Behavior { delay: 8s })
    (run, _) = tasks.all(
      () => run_command("track"),
      () => {
        _ = tasks.sleep(4s)
        expect run_command("close SN-55 credited 1.00").exit_code == 0
      },
    )

    expect run == CommandResult {}
    expect run_command("claims").stdout.ends_with("Credit: 1\n  bolt  1.00\n")
  })
}

test "track honors a wait that another command was asked for, and the other vendors go on" {
  with_depot(() => {
    write_sample_queue()
    Peers.bolt.set_status("A-2", ["SN-55,denied,no"])
    Peers.acme.throttle_for = 1h
    expect run_command("file").exit_code == 3
    expect run_command("track") is CommandResult { exit_code: 3, stdout, stderr }
      and stdout == "closed SN-55: denied no\n"
      and stderr.starts_with("rma: acme isn't finished: the portal asked us to wait")
  })
}

test "however many claims keep failing, they're skipped and the others go on" {
  with_depot(() => {
    write_denied_claims(7)
    (status, tries): (u16, Int) = each((404, 1), (500, 5))
    for n in 0..6 {
      Peers.acme.faults.push(Fault { path: "status", serial: "OLD-{n}", status })
    }

    complaints = List.filled_by(6, n => {
      "rma: acme: claim OLD-{n} was skipped: the portal answered with status {status}\n"
    })

    expect run_command("track") == CommandResult {
      exit_code: 3,
      stdout: "closed SN-6: denied no\n",
      stderr: complaints.join(""),
    }

    expect Peers.acme.arrivals.size == 6 * (tries + 1) + 1
  })
}

test "track leaves a portal that's down or busy after its first claim" {
  with_depot(() => {
    write_denied_claims(3)
    (status, requests) = each((500, 6), (401, 2), (429, 5))
    Peers.acme.outage = Outage { start: 0, length: 99, status }
    expect run_command("track") == CommandResult {
      exit_code: 3,
      stderr: "rma: acme isn't finished: the portal answered with status {status}\n",
    }

    expect Peers.acme.arrivals.size == requests
  })
}

test "track outlasts four failures in a row" {
  with_depot(() => {
    write_denied_claims(2)
    Peers.acme.outage = Outage { start: each(0, 1), length: 4, status: each(500, 429, 0) }
    expect run_command("track")
      == CommandResult { stdout: "closed SN-0: denied no\nclosed SN-1: denied no\n" }
  })
}

test "whatever fails, track closes each part by its portal's answer" {
  with_depot(() => {
    write_denied_claims(2)
    Peers.acme.set_status("OLD-1", ["SN-1,credited,84.50"])
    _ = simulate(() => run_command("track"))
    expect run_command("track").exit_code == 0
    expected = """
      Closed since 2027-03-01: 2
        2027-03-01  acme  OLD-0  SN-0  denied no
        2027-03-01  acme  OLD-1  SN-1  credited 84.50

      Credit: 1
        acme  84.50

      """
    expect run_command("claims").stdout == "To ship: 0\n\nWith the vendor: 0\n\n{expected}"
  })
}

// The fake portal checks that they keep to one limit between them.
test "two trackers, a filer, a report and a closing can work at once, and each part closes once" {
  with_depot(() => {
    write_denied_claims(4)
    scan_drives(["A1"])
    Peers.acme.set_status("ACME-1", ["A1,pending,"])
    commands: [Str] = ["track", "track", "file", "report", "close SN-0 dropped no"]
    runs = simulate(only: [], () => tasks.map(commands, command => run_command(command)))

    expect runs[..4].all(run => run.exit_code == 0)
    closings = runs.flat_map(run => run.stdout.lines().filter(line => line.starts_with("closed ")))
    listed = run_command("claims").stdout
    expect closings.size == 4 and listed.contains("Closed since 2027-03-01: 4\n")
    for line in closings {
      expect listed.contains(line.trim_prefix("closed").replace(":", " "))
    }

    expect_filed(["A1"])
  })
}

// ## Runs of track that are cut short

// Runs track once any wait is over, at a portal that will take so many requests.
fn track_with_quota(quota: Size?) -> CommandResult {
  wait(2h)
  Peers.acme.quota = quota
  Peers.acme.asked.clear()
  run_command("track")
}

fn old_claims(numbers: [Int]) -> List<Text> { numbers.map(n => "OLD-{n}") }

test "track takes up where it was cut short, and after a whole round starts from the first claim" {
  with_depot(() => {
    write_pending_claims(15)
    for n in 10..15 { Peers.acme.set_status("OLD-{n}", ["SN-{n},credited,1.00"]) }
    expect track_with_quota(10) is CommandResult { exit_code: 3, stdout: "", .. }

    expect track_with_quota(10).exit_code == 3
    expect Peers.acme.asked == old_claims([10, 11, 12, 13, 14, 0, 1, 2, 3, 4])
    expect run_command("claims").stdout.ends_with("Credit: 1\n  acme  5.00\n")

    expect track_with_quota(10) == CommandResult {}
    expect Peers.acme.asked == old_claims([5, 6, 7, 8, 9, 0, 1, 2, 3, 4])
    expect track_with_quota(10) == CommandResult {}
    expect Peers.acme.asked == old_claims([0, 1, 2, 3, 4, 5, 6, 7, 8, 9])
  })
}

// How a portal answers every request for one claim's status.
type Temper = answers | not_found | breaks | is_busy
type Tempers = List<Temper> where 1 <= it.size <= 4
type Quota = Int where 1 <= it <= 6
type NewClaims = Int where 0 <= it <= 2
type ClaimToClose = Int where 0 <= it <= 2

test "every open claim keeps getting its turn, whichever others fail, close or are added" (
  tempers: Tempers,
  quota: Quota,
  added_per_run: NewClaims,
  closed: ClaimToClose?,
  does_list_fail: Bool,
) {
  with_depot(() => {
    write_pending_claims(tempers.size)
    if does_list_fail { Peers.acme.list_fails_at = 0 }
    for n, temper in tempers {
      status: u16 = match temper {
        :answers => continue
        :not_found => 404
        :breaks => 500
        :is_busy => 429
      }

      Peers.acme.faults.push(Fault { path: "status", serial: "OLD-{n}", status })
    }

    var watched = List.filled_by(tempers.size, n => "OLD-{n}"), count = tempers.size
    for _ in 0..2 {
      // No claim may hold up the others for more than two runs.
      var runs_left = 2 * count + 1
      Peers.acme.heard = Set()
      while not watched.all(number => Peers.acme.heard.has(number)) {
        expect runs_left > 0
        runs_left -= 1
        _ = track_with_quota(quota)

        if closed is some(n) and watched.has("OLD-{n}") {
          expect run_command("close SN-{n} dropped lost").exit_code == 0
          watched.retain(number => number != "OLD-{n}")
        }

        for _ in 0..added_per_run {
          scan_drives(["SN-{count}"])
          expect run_command("enter SN-{count} NEW-{count}").exit_code == 0
          Peers.acme.set_status("NEW-{count}", ["SN-{count},pending,"])
          count += 1
        }
      }
    }
  })
}

test "however track is cut short, the next run begins with the claim that it had reached" {
  with_depot(() => {
    write_pending_claims(5)
    match each("quota", "outage", "kill") {
      "quota" => {
        expect track_with_quota(3).exit_code == 3
        for _ in 0..3 { expect run_command("track").exit_code == 3 }  // The wait isn't over.
      }
      "outage" => {
        Peers.acme.outage = Outage { start: 3, length: 99, status: each(500, 401, 429, 0) }
        expect run_command("track").exit_code == 3
      }
      else => {
        tracking = start_command("track")
        wait(30s)  // It's waiting for its fourth turn.
        tracking.signal(:kill)
      }
    }

    // A run that gets no answer at all doesn't lose the place.
    if each(false, true) { expect track_with_quota(0).exit_code == 3 }

    is_closed = each(false, true)
    if is_closed { expect run_command("close SN-3 dropped lost").exit_code == 0 }
    Peers.acme.outage = none
    expect track_with_quota(none) == CommandResult {}
    expect Peers.acme.asked == old_claims(if is_closed { [4, 0, 1, 2] } else { [3, 4, 0, 1, 2] })
  })
}

test "a claim whose failures use up the quota has had its turn" {
  with_depot(() => {
    write_denied_claims(2)
    (status, quota): (u16, Size) = each((404, 1), (500, 3), (500, 5))
    Peers.acme.faults.push(Fault { path: "status", serial: "OLD-0", status })
    expect track_with_quota(quota) is CommandResult { exit_code: 3, stdout: "", .. }
    expect track_with_quota(quota).stdout == "closed SN-1: denied no\n"
  })
}

// ## Entering a claim number

test "parts that are entered have deadlines and a packing list, and no portal is asked" {
  with_depot(() => {
    write_queue([
      queued("SN-1 HD-4T E12 2026-01-15"),
      refused("SN-2 HD-4T NFF 2026-02-20", "no fault found"),
      queued("SN-3 HD-1T E7 2026-03-01"),
      filed("SN-4 HD-4T E12 2026-03-01", "A-3", "2026-06-03"),
    ])
    terms = vendors_file().replace(`"HD-4T": 365`, `"HD-4T": 36500, "HD-1T": 100`)
    write_file("vendors.json", terms.replace(`"name": "acme"`, `"name": "acme", "ship_days": 10`))

    expect run_command("enter sn-1 P-77 --on 2026-06-05")
      == CommandResult { stdout: "entered SN-1: acme claim P-77, 2026-06-05\n" }
    expect run_command("enter SN-2 P-77 --on 2026-06-06")
      == CommandResult { stdout: "entered SN-2: acme claim P-77, 2026-06-06\n" }
    expect_turned_away(
      "enter SN-3 p-80 --on 2026-06-10",
      "SN-3 wasn't covered on 2026-06-10: the warranty had ended 1 day earlier",
    )
    expect run_command("enter SN-3 p-80 --on 2026-06-09")
      == CommandResult { stdout: "entered SN-3: acme claim p-80, 2026-06-09\n" }
    expect_turned_away("enter SN-1 P-99", "SN-1 already has a claim number")
    expect run_command("file") == CommandResult {}

    packing_list = """
      shipped acme claim P-77, tracking 1Z5, 2026-06-08
        SN-1  HD-4T  E12
        SN-2  HD-4T  NFF

      """
    expect run_command("ship acme P-77 1Z5 --on 2026-06-08")
      == CommandResult { stdout: packing_list }

    expected = """
      To ship: 2
        2026-06-13  acme  A-3   SN-4  late
        2026-06-19  acme  p-80  SN-3  late

      With the vendor: 2
        2026-07-08  acme  P-77  SN-1  late, tracking 1Z5
        2026-07-08  acme  P-77  SN-2  late, tracking 1Z5

      Closed since 2026-06-01: 0

      Credit: 0

      """
    expect run_command("claims --since 2026-06-01") == CommandResult { stdout: expected }
    expect Peers.acme.arrivals.is_empty() and Peers.bolt.arrivals.is_empty()
  })
}

test "a part is entered with the vendor that lists it today, and by default for today" {
  with_depot(() => {
    scan_drives(["A1"])
    Peers.acme.objection = "A1"
    expect run_command("file").stdout == "acme: refused A1: seal broken\n"

    write_file("vendors.json", vendors_file().replace("HD-4T", "HD-8T").replace("MB-X9", "HD-4T"))
    expect run_command("enter A1 ' rma/7b '")
      == CommandResult { stdout: "entered A1: bolt claim rma/7b, 2027-03-01\n" }
    expect_turned_away("ship bolt RMA/7B 1Z99", "bolt claim RMA/7B has no parts to ship")
    expect run_command("ship bolt rma/7b 1Z99").exit_code == 0
  })
}

test "a bad entry is turned away" {
  with_depot(() => {
    write_sample_queue()
    scan_drives(["A1"])
    expect run_command("close SN-1 denied no").exit_code == 0
    expect_turned_away("enter SN-9 P-77", "SN-9 isn't in the queue")
    expect_turned_away("enter SN-1 P-77", "SN-1 already has a claim number")
    expect_turned_away("enter SN-4 A-3", "SN-4 already has a claim number")
    expect_turned_away("enter 'A 1' P-77", "a serial must be ASCII, with no spaces")
    for number in ["''", "' '", "'P 77'", "Ä-77", "P\u{1b}77"] {
      expect_turned_away("enter A1 {number}", "a claim number must be ASCII, with no spaces")
    }

    expect_turned_away("enter A1 P-77 --on 2027-03-02", "2027-03-02 is in the future")
    expect_turned_away(
      "enter A1 P-77 --on 2026-05-31",
      "A1 wasn't covered on 2026-05-31: it wasn't bought until 2026-06-01",
    )
    expect run_command("enter A1 P-77 --on {each("2026-06-01", "2027-03-01")}").exit_code == 0
  })
}

test "a part that its warranty doesn't cover can't be entered" {
  with_depot(() => {
    (scanned, why): (Str, Str) = each(
      ("HD-4T E12 2026-02-27", "the warranty had ended 2 days earlier"),
      ("HD-4T DROPPED 2026-06-01", "the warranty excludes this failure code"),
      ("FAN-80 E07 2026-06-01", "no vendor's warranty lists this part number"),
    )
    expect run_command("scan A1 {scanned}").exit_code == 0
    expect_turned_away("enter A1 P-77", "A1 wasn't covered on 2027-03-01: {why}")
  })
}

test "a part in doubt can't be entered, and gets its portal's number" {
  with_depot(() => {
    scan_drives(["A1"])
    kill_during_claim()
    expect_turned_away(
      "enter A1 P-77",
      "A1 was sent to acme and may already have a claim, so run `file` to find out",
    )
    expect run_command("file") == CommandResult { stdout: "acme: found A1 in claim ACME-1\n" }
  })
}

test "an entered part is in today's report, without its old refusal or failure" {
  with_depot(() => {
    scan_drives(["A1"])
    match each("refusal", "failure", "outage", "expiry") {
      "refusal" => Peers.acme.objection = "A1"
      "failure" => Peers.acme.faults.push(Fault { path: "claims", serial: "A1", status: 500 })
      "outage" => set_peer("acme", :status(500))
      else => write_file("vendors.json", vendors_file().replace("365", "30"))
    }

    _ = run_command("file")
    expect run_command("enter A1 P-77 --on 2026-07-01").exit_code == 0
    expect run_command("file") == CommandResult {}

    set_peer("acme", :ok)
    expected = """
      RMA report for 2027-03-01

      Filed since 2027-03-01: 1
        A1  HD-4T  E12  2026-06-01  acme claim P-77, 2027-03-01

      Refused: 0

      Waiting: 0

      Unknown to the depot: 0

      """
    expect run_command("report") == CommandResult { stdout: expected }
  })
}

test "an entered part can share a portal's claim, and ships and closes like its other parts" {
  with_depot(() => {
    write_sample_queue()
    set_all_pending()
    expect run_command("ship acme A-3 1Z00").exit_code == 0
    scan_drives(["A1"])
    expect run_command("enter A1 A-3 --on 2027-02-01").exit_code == 0

    expect_turned_away(
      "remove A1",
      "A1 has been sent to its vendor, so it has to stay in the queue",
    )
    expect_turned_away("close A1 denied no --on 2027-01-31", "A1 wasn't claimed until 2027-02-01")
    expect_turned_away("ship acme A-3 1Z99 --on 2027-01-31", "A1 wasn't claimed until 2027-02-01")
    expect run_command("ship acme A-3 1Z99 --on 2027-02-01").stdout
      == "shipped acme claim A-3, tracking 1Z99, 2027-02-01\n  A1  HD-4T  E12\n"

    Peers.acme.set_status("A-3", ["SN-4,pending,", "A1,credited,84.50"])
    expect run_command("track") == CommandResult { stdout: "closed A1: credited 84.50\n" }
    expect run_command("claims").stdout.ends_with("Credit: 1\n  acme  84.50\n")
  })
}

test "a part that's entered while file searches for it keeps that number, and isn't sent" {
  with_depot(() => {
    scan_drives(["A1", "A2"])
    if each(false, true) { Peers.acme.file_by_hand("OLD-1", ["A1"]) }
    set_peer_behavior("acme", Behavior { path: "/search", delay: 8s })
    (run, _) = tasks.all(
      () => run_command("file"),
      () => {
        _ = tasks.sleep(4s)
        expect run_command("enter A1 P-77").exit_code == 0
      },
    )

    expect run.exit_code == 0
    expect Peers.acme.claims.filter(one => one.claim_number != "OLD-1").map(one => one.serials)
      == [["A2"]]
    expect run_command("claims").stdout.contains("  acme  P-77    A1  due\n")
  })
}

test "a part that's entered and filed at once gets just one claim, whenever it's entered" {
  with_depot(() => {
    scan_drives(["A1"])

    // If the part is entered first, there's nothing to ask the portal.
    set_peer_behavior("acme", Behavior { delay: 2s }, optional: true)
    delay = each(0s, 1s, 2s, 3s, 5s)
    (filing, entering) = simulate(
      only: [],
      () => tasks.all(
        () => run_command("file"),
        () => {
          _ = tasks.sleep(delay)
          run_command("enter A1 P-77")
        },
      ),
    )

    is_entered = entering.exit_code == 0
    expect filing.exit_code == 0 and (is_entered or entering.exit_code == 1)
    expect Peers.acme.serials().is_empty() == is_entered
    expect run_command("claims").stdout
      .contains("  acme  {if is_entered { "P-77" } else { "ACME-1" }}  A1  due\n")
  })
}

test "a part that's entered while somebody else enters, removes or ships gets one number" {
  with_depot(() => {
    write_sample_queue()
    scan_drives(["A1", "A2"])
    other = each("enter A1 P-78", "enter A2 A-3", "remove A1", "ship acme A-3 1Z99")
    check_concurrent("enter A1 A-3", other)
  })
}

test "whatever fails, a part is entered whole or not at all" {
  with_depot(() => {
    scan_drives(["A1"])
    check_all_or_nothing("enter A1 P-77 --on 2027-02-01")
  })
}

// ## Padded claim numbers

test "a claim ships under the number that claims shows, though its portal padded it" {
  with_depot(() => {
    scan_drives(["SN-1"])
    Peers.acme.next_number = each("R-1 ", "R-1\n")
    expect run_command("file").stdout == "acme: filed SN-1 in claim R-1\n"
    scan_drives(["SN-2"])
    expect run_command("enter SN-2 R-1").exit_code == 0
    expect run_command("ship acme R-1 T").stdout
      == "shipped acme claim R-1, tracking T, 2027-03-01\n  SN-1  HD-4T  E12\n  SN-2  HD-4T  E12\n"
  })
}

test "padding doesn't count in a queue that was saved with it, and case does" {
  with_depot(() => {
    write_queue([
      filed("SN-1 HD-4T E12 2026-01-15", "R-1 ", "2026-06-03"),
      filed("SN-2 HD-4T E12 2026-01-15", "R-1\r\n", "2026-06-04"),
      queued("SN-3 HD-4T E12 2026-01-15"),
      filed("SN-4 HD-4T E12 2026-01-15", "\tr-1", "2026-06-06"),
    ])
    terms = `"name": "acme", "ship_days": 10`
    write_file("vendors.json", vendors_file().replace(`"name": "acme"`, terms))
    expect run_command("enter SN-3 R-1 --on 2026-06-05")
      == CommandResult { stdout: "entered SN-3: acme claim R-1, 2026-06-05\n" }

    expected = """
      To ship: 4
        2026-06-13  acme  R-1  SN-1  late
        2026-06-14  acme  R-1  SN-2  late
        2026-06-15  acme  R-1  SN-3  late
        2026-06-16  acme  r-1  SN-4  late

      With the vendor: 0

      Closed since 2026-06-01: 0

      Credit: 0

      """
    expect run_command("claims --since 2026-06-01") == CommandResult { stdout: expected }

    packing_list = """
      shipped acme claim R-1, tracking 1Z5, 2026-06-08
        SN-1  HD-4T  E12
        SN-2  HD-4T  E12
        SN-3  HD-4T  E12

      """
    expect run_command("ship acme R-1 1Z5 --on 2026-06-08")
      == CommandResult { stdout: packing_list }
    expect run_command("ship acme ' r-1 ' 1Z6 --on 2026-06-09") == CommandResult {
      stdout: "shipped acme claim r-1, tracking 1Z6, 2026-06-09\n  SN-4  HD-4T  E12\n",
    }
  })
}

type Blank = space | tab | line_feed | carriage_return
type Blanks = List<Blank> where it.size <= 2
data Padding { left: Blanks, right: Blanks }

fn Padding.around(self, number: Str) -> Text { spell(@left) + number + spell(@right) }

fn spell(blanks: [Blank]) -> Text {
  blanks.map(blank => [" ", "\t", "\n", "\r"][Int(blank)]).join("")
}

test "however a number is padded, and wherever it comes from, it's one claim in every command" (
  saved: Padding,
  answered: Padding,
  found: Padding,
  stray: Padding,
  typed: Padding,
) {
  with_depot(() => {
    write_queue([filed("A1 HD-4T E12 2026-06-01", saved.around("R-1"), "2027-03-01")])
    scan_drives(["A2", "A3"])
    Peers.acme.file_by_hand(found.around("R-1"), ["A1", "A2"])
    Peers.acme.next_number = answered.around("R-1")
    expect run_command("file")
      == CommandResult { stdout: "acme: found A2 in claim R-1\nacme: filed A3 in claim R-1\n" }

    Peers.acme.file_by_hand(stray.around("R-1"), ["A1", "X"])
    daily_report = run_command("report").stdout
    expect daily_report.count("  acme claim R-1, 2027-03-01\n") == 3
    expect daily_report.ends_with("Unknown to the depot: 1\n  X  acme claim R-1\n")

    Peers.acme.set_status("R-1", ["A1,pending,", "A2,pending,", "A3,denied,no"])
    expect run_command("track") == CommandResult { stdout: "closed A3: denied no\n" }
    expect Peers.acme.asked == ["R-1"]

    expect run_command(shlex.join(["ship", "acme", typed.around("R-1"), "T"])).stdout
      == "shipped acme claim R-1, tracking T, 2027-03-01\n  A1  HD-4T  E12\n  A2  HD-4T  E12\n"
  })
}

type Number = Text where not it.is_blank()

test "ship takes any number as claims shows it, with all that it shows under that number" (
  number: Number,
) {
  with_depot(() => {
    bare = number.trim()
    twin: Text = each(number, "{bare}\u{200e}", " \u{200f} {bare}", bare.replace("\u{1b}", "\0"))
    write_queue([
      filed("SN-1 HD-4T E12 2026-06-01", number, "2027-03-01"),
      filed("SN-2 HD-4T E12 2026-06-01", twin, "2027-03-01"),
    ])
    row = run_command("claims").stdout.lines().first_where(line => line.ends_with("SN-1  due"))
      else panic("it's still to ship")
    shown = row.trim_prefix("  2027-03-31  acme").trim_suffix("SN-1  due").trim()
    expect run_command(shlex.join(["ship", "--", "acme", shown, "T"])).stdout
      .ends_with("2027-03-01\n  SN-1  HD-4T  E12\n  SN-2  HD-4T  E12\n")
  })
}
