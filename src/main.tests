// These tests run the real main on a simulated machine. Each begins on 2027-03-01 at 09:00 UTC.
import shlex
import server/scenarios {
  Behavior, CommandResult, Peers, check_all_or_nothing, check_concurrent, peer_address, read_file,
  run_command, set_peer, set_peer_behavior, start_command, wait, write_file,
}
import ./end_to_end/fake_portals { FakePortals, Fault }
import ./end_to_end/queues { filed, queued, refused, write_queue, write_sample_queue }

with scenarios, Peers = FakePortals {}

// ## Running the tool

pub fn vendors_file() -> Text {
  """
    [
      \{
        "name": "acme", "portal": "{peer_address("acme")}",
        "requests_per_minute": 3, "parts_per_claim": 2, "settle_seconds": 30,
        "warranty": \{"days": \{"HD-4T": 365}, "excluded_failures": ["DROPPED"]}
      },
      \{
        "name": "bolt", "portal": "{peer_address("bolt")}",
        "requests_per_minute": 3, "parts_per_claim": 2, "settle_seconds": 30,
        "warranty": \{"days": \{"MB-X9": 730}}
      }
    ]
    """
}

pub fn with_depot(settings: [Str] = [], story: fn()) {
  scenarios.run(
    main,
    autostart: false,
    settings: settings,
    files: [("vendors.json", vendors_file())],
    story,
  )
}

pub fn set_limits(parts_per_claim: Int, requests_per_minute: Int = 3) {
  Peers.acme.requests_per_minute = requests_per_minute
  Peers.bolt.requests_per_minute = requests_per_minute
  terms = vendors_file().replace(`minute": 3`, "minute\": {requests_per_minute}")
  write_file("vendors.json", terms.replace(`claim": 2`, "claim\": {parts_per_claim}"))
}

// ## Setting the scene

// How many parts a generated test queues, and how many fit in a claim.
pub type Backlog = Int where 1 <= it <= 12
pub type ClaimSize = Int where 1 <= it <= 12

// Scans drives that are well within their warranty.
pub fn scan_drives(serials: [Str]) {
  for serial in serials {
    expect run_command("scan {serial} HD-4T E12 2026-06-01").exit_code == 0
  }
}

// Leaves a claim that the portal has filed in doubt.
pub fn kill_during_claim() {
  set_peer_behavior("acme", Behavior { path: "/claims", delay: 8s })
  filing = start_command("file")
  wait(2s)
  filing.signal(:kill)
  set_peer("acme", :ok)
}

// Has the portals answer that each open part of the sample queue is pending.
pub fn set_all_pending() {
  Peers.acme.set_status("A-2", ["SN-1,pending,", "SN-2,pending,", "SN-3,pending,"])
  Peers.acme.set_status("A-3", ["SN-4,pending,"])
  Peers.bolt.set_status("A-2", ["SN-55,pending,"])
}

// Files a drive in each of so many claims, all of which the portal has denied.
pub fn write_denied_claims(count: Size) {
  write_queue(
    List.filled_by(count, n => filed("SN-{n} HD-4T E12 2026-06-01", "OLD-{n}", "2027-01-01"))
  )
  for n in 0..count { Peers.acme.set_status("OLD-{n}", ["SN-{n},denied,no"]) }
}

// Files a drive in each of so many claims, all of which are pending.
pub fn write_pending_claims(count: Size) {
  write_denied_claims(count)
  for n in 0..count { Peers.acme.set_status("OLD-{n}", ["SN-{n},pending,"]) }
}

// What a portal's file in data/portals/ holds once it has asked for a very long wait.
pub const fifty_years_wait =
  `{"as_of":"2026-06-01T00:00:00.000Z","requests":0,"pause":1576800000000,"is_request_open":false}`

// ## Checking what happened

pub fn refusal(message: Str) -> CommandResult {
  CommandResult { exit_code: 1, stderr: "rma: {message}\n" }
}

pub fn expect_turned_away(command: Str, message: Str) {
  saved = read_file("data/queue.json")
  expect run_command(command) == refusal(message)
  expect read_file("data/queue.json") == saved
}

// Checks that just these drives are claimed, and that the queue has the portal's number for each.
pub fn expect_filed(serials: [Text]) {
  expect Peers.acme.serials().sorted() == serials
  lines = run_command("report --since 2020-01-01").stdout.lines()
  for one in Peers.acme.claims {
    for serial in one.serials {
      expect lines.any(line => {
        line.starts_with("  {serial} ") and line.contains("acme claim {one.claim_number},")
      })
    }
  }
}

// ## Entering a claim number

test "parts that are entered have deadlines and a packing list, and no portal is asked" {
  with_depot(() => {
    write_queue([
      queued("SN-1 HD-4T E12 2026-01-15"),
      refused("SN-2 HD-4T NFF 2026-02-20", "no fault found"),
      queued("SN-3 HD-1T E7 2026-03-01"),
      filed("SN-4 HD-4T E12 2026-03-01", "A-3", "2026-06-03"),
    ])
    terms = vendors_file().replace(`"HD-4T": 365`, `"HD-4T": 36500, "HD-1T": 100`)
    write_file("vendors.json", terms.replace(`"name": "acme"`, `"name": "acme", "ship_days": 10`))

    expect run_command("enter sn-1 P-77 --on 2026-06-05")
      == CommandResult { stdout: "entered SN-1: acme claim P-77, 2026-06-05\n" }
    expect run_command("enter SN-2 P-77 --on 2026-06-06")
      == CommandResult { stdout: "entered SN-2: acme claim P-77, 2026-06-06\n" }
    expect_turned_away(
      "enter SN-3 p-80 --on 2026-06-10",
      "SN-3 wasn't covered on 2026-06-10: the warranty had ended 1 day earlier",
    )
    expect run_command("enter SN-3 p-80 --on 2026-06-09")
      == CommandResult { stdout: "entered SN-3: acme claim p-80, 2026-06-09\n" }
    expect_turned_away("enter SN-1 P-99", "SN-1 already has a claim number")
    expect run_command("file") == CommandResult {}

    packing_list = """
      shipped acme claim P-77, tracking 1Z5, 2026-06-08
        SN-1  HD-4T  E12
        SN-2  HD-4T  NFF

      """
    expect run_command("ship acme P-77 1Z5 --on 2026-06-08")
      == CommandResult { stdout: packing_list }

    expected = """
      To ship: 2
        2026-06-13  acme  A-3   SN-4  late
        2026-06-19  acme  p-80  SN-3  late

      With the vendor: 2
        2026-07-08  acme  P-77  SN-1  late, tracking 1Z5
        2026-07-08  acme  P-77  SN-2  late, tracking 1Z5

      Closed since 2026-06-01: 0

      Credit: 0

      """
    expect run_command("claims --since 2026-06-01") == CommandResult { stdout: expected }
    expect Peers.acme.arrivals.is_empty() and Peers.bolt.arrivals.is_empty()
  })
}

test "a part is entered with the vendor that lists it today, and by default for today" {
  with_depot(() => {
    scan_drives(["A1"])
    Peers.acme.objection = "A1"
    expect run_command("file").stdout == "acme: refused A1: seal broken\n"

    write_file("vendors.json", vendors_file().replace("HD-4T", "HD-8T").replace("MB-X9", "HD-4T"))
    expect run_command("enter A1 ' rma/7b '")
      == CommandResult { stdout: "entered A1: bolt claim rma/7b, 2027-03-01\n" }
    expect_turned_away("ship bolt RMA/7B 1Z99", "bolt claim RMA/7B has no parts to ship")
    expect run_command("ship bolt rma/7b 1Z99").exit_code == 0
  })
}

test "a bad entry is turned away" {
  with_depot(() => {
    write_sample_queue()
    scan_drives(["A1"])
    expect run_command("close SN-1 denied no").exit_code == 0
    expect_turned_away("enter SN-9 P-77", "SN-9 isn't in the queue")
    expect_turned_away("enter SN-1 P-77", "SN-1 already has a claim number")
    expect_turned_away("enter SN-4 A-3", "SN-4 already has a claim number")
    expect_turned_away("enter 'A 1' P-77", "a serial must be ASCII, with no spaces")
    for number in ["''", "' '", "'P 77'", "Ä-77", "P\u{1b}77"] {
      expect_turned_away("enter A1 {number}", "a claim number must be ASCII, with no spaces")
    }

    expect_turned_away("enter A1 P-77 --on 2027-03-02", "2027-03-02 is in the future")
    expect_turned_away(
      "enter A1 P-77 --on 2026-05-31",
      "A1 wasn't covered on 2026-05-31: it wasn't bought until 2026-06-01",
    )
    expect run_command("enter A1 P-77 --on {each("2026-06-01", "2027-03-01")}").exit_code == 0
  })
}

test "a part that its warranty doesn't cover can't be entered" {
  with_depot(() => {
    (scanned, why): (Str, Str) = each(
      ("HD-4T E12 2026-02-27", "the warranty had ended 2 days earlier"),
      ("HD-4T DROPPED 2026-06-01", "the warranty excludes this failure code"),
      ("FAN-80 E07 2026-06-01", "no vendor's warranty lists this part number"),
    )
    expect run_command("scan A1 {scanned}").exit_code == 0
    expect_turned_away("enter A1 P-77", "A1 wasn't covered on 2027-03-01: {why}")
  })
}

test "a part in doubt can't be entered, and gets its portal's number" {
  with_depot(() => {
    scan_drives(["A1"])
    kill_during_claim()
    expect_turned_away(
      "enter A1 P-77",
      "A1 was sent to acme and may already have a claim, so run `file` to find out",
    )
    expect run_command("file") == CommandResult { stdout: "acme: found A1 in claim ACME-1\n" }
  })
}

test "an entered part is in today's report, without its old refusal or failure" {
  with_depot(() => {
    scan_drives(["A1"])
    match each("refusal", "failure", "outage", "expiry") {
      "refusal" => Peers.acme.objection = "A1"
      "failure" => Peers.acme.faults.push(Fault { path: "claims", serial: "A1", status: 500 })
      "outage" => set_peer("acme", :status(500))
      else => write_file("vendors.json", vendors_file().replace("365", "30"))
    }

    _ = run_command("file")
    expect run_command("enter A1 P-77 --on 2026-07-01").exit_code == 0
    expect run_command("file") == CommandResult {}

    set_peer("acme", :ok)
    expected = """
      RMA report for 2027-03-01

      Filed since 2027-03-01: 1
        A1  HD-4T  E12  2026-06-01  acme claim P-77, 2027-03-01

      Refused: 0

      Waiting: 0

      Unknown to the depot: 0

      """
    expect run_command("report") == CommandResult { stdout: expected }
  })
}

test "an entered part can share a portal's claim, and ships and closes like its other parts" {
  with_depot(() => {
    write_sample_queue()
    set_all_pending()
    expect run_command("ship acme A-3 1Z00").exit_code == 0
    scan_drives(["A1"])
    expect run_command("enter A1 A-3 --on 2027-02-01").exit_code == 0

    expect_turned_away(
      "remove A1",
      "A1 has been sent to its vendor, so it has to stay in the queue",
    )
    expect_turned_away("close A1 denied no --on 2027-01-31", "A1 wasn't claimed until 2027-02-01")
    expect_turned_away("ship acme A-3 1Z99 --on 2027-01-31", "A1 wasn't claimed until 2027-02-01")
    expect run_command("ship acme A-3 1Z99 --on 2027-02-01").stdout
      == "shipped acme claim A-3, tracking 1Z99, 2027-02-01\n  A1  HD-4T  E12\n"

    Peers.acme.set_status("A-3", ["SN-4,pending,", "A1,credited,84.50"])
    expect run_command("track") == CommandResult { stdout: "closed A1: credited 84.50\n" }
    expect run_command("claims").stdout.ends_with("Credit: 1\n  acme  84.50\n")
  })
}

test "a part that's entered while file searches for it keeps that number, and isn't sent" {
  with_depot(() => {
    scan_drives(["A1", "A2"])
    if each(false, true) { Peers.acme.file_by_hand("OLD-1", ["A1"]) }
    set_peer_behavior("acme", Behavior { path: "/search", delay: 8s })
    (run, _) = tasks.all(
      () => run_command("file"),
      () => {
        _ = tasks.sleep(4s)
        expect run_command("enter A1 P-77").exit_code == 0
      },
    )

    expect run.exit_code == 0
    expect Peers.acme.claims.filter(one => one.claim_number != "OLD-1").map(one => one.serials)
      == [["A2"]]
    expect run_command("claims").stdout.contains("  acme  P-77    A1  due\n")
  })
}

test "a part that's entered and filed at once gets just one claim, whenever it's entered" {
  with_depot(() => {
    scan_drives(["A1"])

    // If the part is entered first, there's nothing to ask the portal.
    set_peer_behavior("acme", Behavior { delay: 2s }, optional: true)
    delay = each(0s, 1s, 2s, 3s, 5s)
    (filing, entering) = simulate(
      only: [],
      () => tasks.all(
        () => run_command("file"),
        () => {
          _ = tasks.sleep(delay)
          run_command("enter A1 P-77")
        },
      ),
    )

    is_entered = entering.exit_code == 0
    expect filing.exit_code == 0 and (is_entered or entering.exit_code == 1)
    expect Peers.acme.serials().is_empty() == is_entered
    expect run_command("claims").stdout
      .contains("  acme  {if is_entered { "P-77" } else { "ACME-1" }}  A1  due\n")
  })
}

test "a part that's entered while somebody else enters, removes or ships gets one number" {
  with_depot(() => {
    write_sample_queue()
    scan_drives(["A1", "A2"])
    other = each("enter A1 P-78", "enter A2 A-3", "remove A1", "ship acme A-3 1Z99")
    check_concurrent("enter A1 A-3", other)
  })
}

test "whatever fails, a part is entered whole or not at all" {
  with_depot(() => {
    scan_drives(["A1"])
    check_all_or_nothing("enter A1 P-77 --on 2027-02-01")
  })
}

// ## Padded claim numbers

test "a claim ships under the number that claims shows, though its portal padded it" {
  with_depot(() => {
    scan_drives(["SN-1"])
    Peers.acme.next_number = each("R-1 ", "R-1\n")
    expect run_command("file").stdout == "acme: filed SN-1 in claim R-1\n"
    scan_drives(["SN-2"])
    expect run_command("enter SN-2 R-1").exit_code == 0
    expect run_command("ship acme R-1 T").stdout
      == "shipped acme claim R-1, tracking T, 2027-03-01\n  SN-1  HD-4T  E12\n  SN-2  HD-4T  E12\n"
  })
}

test "padding doesn't count in a queue that was saved with it, and case does" {
  with_depot(() => {
    write_queue([
      filed("SN-1 HD-4T E12 2026-01-15", "R-1 ", "2026-06-03"),
      filed("SN-2 HD-4T E12 2026-01-15", "R-1\r\n", "2026-06-04"),
      queued("SN-3 HD-4T E12 2026-01-15"),
      filed("SN-4 HD-4T E12 2026-01-15", "\tr-1", "2026-06-06"),
    ])
    terms = `"name": "acme", "ship_days": 10`
    write_file("vendors.json", vendors_file().replace(`"name": "acme"`, terms))
    expect run_command("enter SN-3 R-1 --on 2026-06-05")
      == CommandResult { stdout: "entered SN-3: acme claim R-1, 2026-06-05\n" }

    expected = """
      To ship: 4
        2026-06-13  acme  R-1  SN-1  late
        2026-06-14  acme  R-1  SN-2  late
        2026-06-15  acme  R-1  SN-3  late
        2026-06-16  acme  r-1  SN-4  late

      With the vendor: 0

      Closed since 2026-06-01: 0

      Credit: 0

      """
    expect run_command("claims --since 2026-06-01") == CommandResult { stdout: expected }

    packing_list = """
      shipped acme claim R-1, tracking 1Z5, 2026-06-08
        SN-1  HD-4T  E12
        SN-2  HD-4T  E12
        SN-3  HD-4T  E12

      """
    expect run_command("ship acme R-1 1Z5 --on 2026-06-08")
      == CommandResult { stdout: packing_list }
    expect run_command("ship acme ' r-1 ' 1Z6 --on 2026-06-09") == CommandResult {
      stdout: "shipped acme claim r-1, tracking 1Z6, 2026-06-09\n  SN-4  HD-4T  E12\n",
    }
  })
}

type Blank = space | tab | line_feed | carriage_return
type Blanks = List<Blank> where it.size <= 2
data Padding { left: Blanks, right: Blanks }

fn Padding.around(self, number: Str) -> Text { spell(@left) + number + spell(@right) }

fn spell(blanks: [Blank]) -> Text {
  blanks.map(blank => [" ", "\t", "\n", "\r"][Int(blank)]).join("")
}

test "however a number is padded, and wherever it comes from, it's one claim in every command" (
  saved: Padding,
  answered: Padding,
  found: Padding,
  stray: Padding,
  typed: Padding,
) {
  with_depot(() => {
    write_queue([filed("A1 HD-4T E12 2026-06-01", saved.around("R-1"), "2027-03-01")])
    scan_drives(["A2", "A3"])
    Peers.acme.file_by_hand(found.around("R-1"), ["A1", "A2"])
    Peers.acme.next_number = answered.around("R-1")
    expect run_command("file")
      == CommandResult { stdout: "acme: found A2 in claim R-1\nacme: filed A3 in claim R-1\n" }

    Peers.acme.file_by_hand(stray.around("R-1"), ["A1", "X"])
    daily_report = run_command("report").stdout
    expect daily_report.count("  acme claim R-1, 2027-03-01\n") == 3
    expect daily_report.ends_with("Unknown to the depot: 1\n  X  acme claim R-1\n")

    Peers.acme.set_status("R-1", ["A1,pending,", "A2,pending,", "A3,denied,no"])
    expect run_command("track") == CommandResult { stdout: "closed A3: denied no\n" }
    expect Peers.acme.asked == ["R-1"]

    expect run_command(shlex.join(["ship", "acme", typed.around("R-1"), "T"])).stdout
      == "shipped acme claim R-1, tracking T, 2027-03-01\n  A1  HD-4T  E12\n  A2  HD-4T  E12\n"
  })
}

type Number = Text where not it.is_blank()

test "ship takes any number as claims shows it, with all that it shows under that number" (
  number: Number,
) {
  with_depot(() => {
    bare = number.trim()
    twin: Text = each(number, "{bare}\u{200e}", " \u{200f} {bare}", bare.replace("\u{1b}", "\0"))
    write_queue([
      filed("SN-1 HD-4T E12 2026-06-01", number, "2027-03-01"),
      filed("SN-2 HD-4T E12 2026-06-01", twin, "2027-03-01"),
    ])
    row = run_command("claims").stdout.lines().first_where(line => line.ends_with("SN-1  due"))
      else panic("it's still to ship")
    shown = row.trim_prefix("  2027-03-31  acme").trim_suffix("SN-1  due").trim()
    expect run_command(shlex.join(["ship", "--", "acme", shown, "T"])).stdout
      .ends_with("2027-03-01\n  SN-1  HD-4T  E12\n  SN-2  HD-4T  E12\n")
  })
}
