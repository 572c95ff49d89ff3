// `ship`.
import server/scenarios {
  CommandResult, Peers, check_all_or_nothing, check_concurrent, run_command, write_file,
}
import ../main { expect_turned_away, with_depot }
import ./fake_portals { FakePortals }
import ./queues { write_sample_queue }

with scenarios, Peers = FakePortals {}

test "a claim ships once, with a packing list of just its own parts" {
  with_depot(() => {
    write_sample_queue()
    expected = """
      shipped acme claim A-2, tracking 1Z99, 2026-06-10
        SN-1  HD-4T  E12
        SN-2  HD-4T  E12
        SN-3  HD-4T  E7

      """
    expect run_command("ship acme A-2 1z99 --on 2026-06-10") == CommandResult { stdout: expected }
    expect_turned_away("ship acme A-2 1Z00", "acme claim A-2 has no parts to ship")

    write_file("vendors.json", "[]")
    expect run_command("ship bolt A-2 1Z00").stdout
      == "shipped bolt claim A-2, tracking 1Z00, 2027-03-01\n  SN-55  MB-X9  E40\n"
  })
}

test "a bad shipment is turned away" {
  with_depot(() => {
    write_sample_queue()
    expect_turned_away("ship bolt A-3 1Z99", "bolt claim A-3 has no parts to ship")
    expect_turned_away("ship ACME A-3 1Z99", "ACME claim A-3 has no parts to ship")
    expect_turned_away("ship acme A-3 '1Z 99'", "a tracking number must be ASCII, with no spaces")
    expect_turned_away("ship acme A-3 1Z99 --on 2027-03-02", "2027-03-02 is in the future")
    expect_turned_away("ship acme A-3 1Z99 --on 2026-06-02", "SN-4 wasn't claimed until 2026-06-03")
    expect run_command("ship acme A-3 1Z99 --on {each("2026-06-03", "2027-03-01")}").exit_code == 0
  })
}

test "a part that joins a claim later can't ship before then, and can ship by itself" {
  with_depot(() => {
    write_sample_queue()
    Peers.acme.file_by_hand("A-3", ["SN-4", "SN-6"])
    is_first_shipped = each(false, true)
    if is_first_shipped { expect run_command("ship acme A-3 1Z00").exit_code == 0 }
    expect run_command("file").stdout == "acme: found SN-6 in claim A-3\n"

    expect_turned_away("ship acme A-3 1Z99 --on 2027-02-28", "SN-6 wasn't claimed until 2027-03-01")
    run = run_command("ship acme A-3 1Z99")
    expect run.stdout.contains("SN-6") and run.stdout.contains("SN-4") == not is_first_shipped
  })
}

test "two technicians can't both ship a claim" {
  with_depot(() => {
    write_sample_queue()
    check_concurrent("ship acme A-3 1Z99", "ship acme A-3 1Z00")
  })
}

test "whatever fails, a claim ships whole or not at all" {
  with_depot(() => {
    write_sample_queue()
    check_all_or_nothing("ship acme A-2 1Z99")
  })
}
