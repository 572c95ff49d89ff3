// Claim numbers with padding, or with characters that can't be shown.
import shlex
import server/scenarios { CommandResult, Peers, run_command, write_file }
import ../main { scan_drives, vendors_file, with_depot }
import ./fake_portals { FakePortals }
import ./queues { filed, queued, write_queue }

with scenarios, Peers = FakePortals {}

test "a claim ships under the number that claims shows, though its portal padded it" {
  with_depot(() => {
    scan_drives(["SN-1"])
    Peers.acme.next_number = each("R-1 ", "R-1\n")
    expect run_command("file").stdout == "acme: filed SN-1 in claim R-1\n"
    scan_drives(["SN-2"])
    expect run_command("enter SN-2 R-1").exit_code == 0
    expect run_command("ship acme R-1 T").stdout
      == "shipped acme claim R-1, tracking T, 2027-03-01\n  SN-1  HD-4T  E12\n  SN-2  HD-4T  E12\n"
  })
}

test "padding doesn't count in a queue that was saved with it, and case does" {
  with_depot(() => {
    write_queue([
      filed("SN-1 HD-4T E12 2026-01-15", "R-1 ", "2026-06-03"),
      filed("SN-2 HD-4T E12 2026-01-15", "R-1\r\n", "2026-06-04"),
      queued("SN-3 HD-4T E12 2026-01-15"),
      filed("SN-4 HD-4T E12 2026-01-15", "\tr-1", "2026-06-06"),
    ])
    terms = `"name": "acme", "ship_days": 10`
    write_file("vendors.json", vendors_file().replace(`"name": "acme"`, terms))
    expect run_command("enter SN-3 R-1 --on 2026-06-05")
      == CommandResult { stdout: "entered SN-3: acme claim R-1, 2026-06-05\n" }

    expected = """
      To ship: 4
        2026-06-13  acme  R-1  SN-1  late
        2026-06-14  acme  R-1  SN-2  late
        2026-06-15  acme  R-1  SN-3  late
        2026-06-16  acme  r-1  SN-4  late

      With the vendor: 0

      Closed since 2026-06-01: 0

      Credit: 0

      """
    expect run_command("claims --since 2026-06-01") == CommandResult { stdout: expected }

    packing_list = """
      shipped acme claim R-1, tracking 1Z5, 2026-06-08
        SN-1  HD-4T  E12
        SN-2  HD-4T  E12
        SN-3  HD-4T  E12

      """
    expect run_command("ship acme R-1 1Z5 --on 2026-06-08")
      == CommandResult { stdout: packing_list }
    expect run_command("ship acme ' r-1 ' 1Z6 --on 2026-06-09") == CommandResult {
      stdout: "shipped acme claim r-1, tracking 1Z6, 2026-06-09\n  SN-4  HD-4T  E12\n",
    }
  })
}

type Blank = space | tab | line_feed | carriage_return
type Blanks = List<Blank> where it.size <= 2
data Padding { left: Blanks, right: Blanks }

fn spell(blanks: [Blank]) -> Text {
  blanks.map(blank => [" ", "\t", "\n", "\r"][Int(blank)]).join("")
}

fn Padding.around(self, number: Str) -> Text { spell(@left) + number + spell(@right) }

test "however a number is padded, and wherever it comes from, it's one claim in every command" (
  saved: Padding,
  answered: Padding,
  found: Padding,
  stray: Padding,
  typed: Padding,
) {
  with_depot(() => {
    write_queue([filed("A1 HD-4T E12 2026-06-01", saved.around("R-1"), "2027-03-01")])
    scan_drives(["A2", "A3"])
    Peers.acme.file_by_hand(found.around("R-1"), ["A1", "A2"])
    Peers.acme.next_number = answered.around("R-1")
    expect run_command("file")
      == CommandResult { stdout: "acme: found A2 in claim R-1\nacme: filed A3 in claim R-1\n" }

    Peers.acme.file_by_hand(stray.around("R-1"), ["A1", "X"])
    daily_report = run_command("report").stdout
    expect daily_report.count("  acme claim R-1, 2027-03-01\n") == 3
    expect daily_report.ends_with("Unknown to the depot: 1\n  X  acme claim R-1\n")

    Peers.acme.set_status("R-1", ["A1,pending,", "A2,pending,", "A3,denied,no"])
    expect run_command("track") == CommandResult { stdout: "closed A3: denied no\n" }
    expect Peers.acme.asked == ["R-1"]

    expect run_command(shlex.join(["ship", "acme", typed.around("R-1"), "T"])).stdout
      == "shipped acme claim R-1, tracking T, 2027-03-01\n  A1  HD-4T  E12\n  A2  HD-4T  E12\n"
  })
}

type Number = Text where not it.is_blank()

test "ship takes any number as claims shows it, with all that it shows under that number" (
  number: Number,
) {
  with_depot(() => {
    bare = number.trim()
    twin: Text = each(number, "{bare}\u{200e}", " \u{200f} {bare}", bare.replace("\u{1b}", "\0"))
    write_queue([
      filed("SN-1 HD-4T E12 2026-06-01", number, "2027-03-01"),
      filed("SN-2 HD-4T E12 2026-06-01", twin, "2027-03-01"),
    ])
    row = run_command("claims").stdout.lines().first_where(line => line.ends_with("SN-1  due"))
      else panic("it's still to ship")
    shown = row.trim_prefix("  2027-03-31  acme").trim_suffix("SN-1  due").trim()
    expect run_command(shlex.join(["ship", "--", "acme", shown, "T"])).stdout
      .ends_with("2027-03-01\n  SN-1  HD-4T  E12\n  SN-2  HD-4T  E12\n")
  })
}
