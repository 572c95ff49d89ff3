// What the tests in end_to_end/ share. They run the real main on a simulated machine, and each
// begins on 2027-03-01 at 09:00 UTC.
import server/scenarios {
  Behavior, CommandResult, Peers, peer_address, read_file, run_command, set_peer, set_peer_behavior,
  start_command, wait, write_file,
}
import ./end_to_end/fake_portals { FakePortals }
import ./end_to_end/queues { filed, write_queue }

with scenarios, Peers = FakePortals {}

// ## Running the tool

pub fn vendors_file() -> Text {
  """
    [
      \{
        "name": "acme", "portal": "{peer_address("acme")}",
        "requests_per_minute": 3, "parts_per_claim": 2, "settle_seconds": 30,
        "warranty": \{"days": \{"HD-4T": 365}, "excluded_failures": ["DROPPED"]}
      },
      \{
        "name": "bolt", "portal": "{peer_address("bolt")}",
        "requests_per_minute": 3, "parts_per_claim": 2, "settle_seconds": 30,
        "warranty": \{"days": \{"MB-X9": 730}}
      }
    ]
    """
}

pub fn with_depot(settings: [Str] = [], story: fn()) {
  scenarios.run(
    main,
    autostart: false,
    settings: settings,
    files: [("vendors.json", vendors_file())],
    story,
  )
}

pub fn set_limits(parts_per_claim: Int, requests_per_minute: Int = 3) {
  Peers.acme.requests_per_minute = requests_per_minute
  Peers.bolt.requests_per_minute = requests_per_minute
  terms = vendors_file().replace(`minute": 3`, "minute\": {requests_per_minute}")
  write_file("vendors.json", terms.replace(`claim": 2`, "claim\": {parts_per_claim}"))
}

// ## Setting the scene

// How many parts a generated test queues, and how many fit in a claim.
pub type Backlog = Int where 1 <= it <= 12
pub type ClaimSize = Int where 1 <= it <= 12

// Scans drives that are well within their warranty.
pub fn scan_drives(serials: [Str]) {
  for serial in serials {
    expect run_command("scan {serial} HD-4T E12 2026-06-01").exit_code == 0
  }
}

// Leaves a claim that the portal has filed in doubt.
pub fn kill_during_claim() {
  set_peer_behavior("acme", Behavior { path: "/claims", delay: 8s })
  filing = start_command("file")
  wait(2s)
  filing.signal(:kill)
  set_peer("acme", :ok)
}

// Has the portals answer that each open part of the sample queue is pending.
pub fn set_all_pending() {
  Peers.acme.set_status("A-2", ["SN-1,pending,", "SN-2,pending,", "SN-3,pending,"])
  Peers.acme.set_status("A-3", ["SN-4,pending,"])
  Peers.bolt.set_status("A-2", ["SN-55,pending,"])
}

// Files a drive in each of so many claims, all of which the portal has denied.
pub fn write_denied_claims(count: Size) {
  write_queue(
    List.filled_by(count, n => filed("SN-{n} HD-4T E12 2026-06-01", "OLD-{n}", "2027-01-01"))
  )
  for n in 0..count { Peers.acme.set_status("OLD-{n}", ["SN-{n},denied,no"]) }
}

// Files a drive in each of so many claims, all of which are pending.
pub fn write_pending_claims(count: Size) {
  write_denied_claims(count)
  for n in 0..count { Peers.acme.set_status("OLD-{n}", ["SN-{n},pending,"]) }
}

// What a portal's file in data/portals/ holds once it has asked for a very long wait.
pub const fifty_years_wait =
  `{"as_of":"2026-06-01T00:00:00.000Z","requests":0,"pause":1576800000000,"is_request_open":false}`

// ## Checking what happened

pub fn refusal(message: Str) -> CommandResult {
  CommandResult { exit_code: 1, stderr: "rma: {message}\n" }
}

pub fn expect_turned_away(command: Str, message: Str) {
  saved = read_file("data/queue.json")
  expect run_command(command) == refusal(message)
  expect read_file("data/queue.json") == saved
}

// Checks that just these drives are claimed, and that the queue has the portal's number for each.
pub fn expect_filed(serials: [Text]) {
  expect Peers.acme.serials().sorted() == serials
  lines = run_command("report --since 2020-01-01").stdout.lines()
  for one in Peers.acme.claims {
    for serial in one.serials {
      expect lines.any(line => {
        line.starts_with("  {serial} ") and line.contains("acme claim {one.claim_number},")
      })
    }
  }
}
