// What each command's exit code says of a bad file, or of a portal that it couldn't finish with.
import tasks
import server/scenarios {
  Behavior, CommandResult, Peers, peer_address, read_file, run_command, set_peer, set_peer_behavior,
  write_file,
}
import ../main { fifty_years_wait, scan_drives, set_all_pending, vendors_file, with_depot }
import ./fake_portals { FakePortals }
import ./queues { filed, queued, write_queue, write_sample_queue }

with scenarios, Peers = FakePortals {}

// What a run meets at one vendor.
type Situation = no_parts | working | down | long_wait | damaged_usage

test "the exit code is 3 just if some vendor is unfinished, whichever it is" {
  with_depot(() => {
    var entries = List<queues.Entry>(), unfinished = List<Str>()
    for (name, part_number) in [("acme", "HD-4T"), ("bolt", "MB-X9")] {
      situation = each(Situation.all)
      if situation is :no_parts { continue }

      // The vendor has a part to file, and two claims to track.
      entries.push(queued("{name}-0 {part_number} E40 2026-06-01"))
      for n in 1..=2 {
        entries.push(filed("{name}-{n} {part_number} E40 2026-06-01", "R-{n}", "2027-01-01", name))
        edit fake = if name == "acme" { Peers.acme } else { Peers.bolt }
        fake.set_status("R-{n}", ["{name}-{n},pending,"])
      }

      match situation {
        :no_parts | :working => continue
        :down => set_peer(name, :status(500))
        :long_wait => write_file("data/portals/{name}.json", fifty_years_wait)
        :damaged_usage => write_file("data/portals/{name}.json", "")
      }

      unfinished.push(name)
    }

    if not entries.is_empty() { write_queue(entries) }
    run = run_command(each("file", "report", "track"))
    expect run.exit_code == if unfinished.is_empty() { 0 } else { 3 }
    expect ["acme", "bolt"].all(name => run.stderr.contains("rma: {name}") == unfinished.has(name))
  })
}

test "a mistake in the vendors file stops the run" {
  with_depot(() => {
    (right, wrong, message): (Text, Text, Text) = each(
      (`"bolt"`, `"acme"`, "two vendors are named acme"),
      (`"bolt"`, `"../bolt"`, "lower-case letters"),
      ("MB-X9", "HD-4T", "two vendors list HD-4T"),
      ("DROPPED", "dropped", "ASCII capitals"),
      (peer_address("bolt"), "{peer_address("acme")}/", "another vendor has the portal of bolt"),
      (peer_address("bolt"), "nowhere", "isn't an HTTP address"),
      (`minute": 3`, `minute": 0`, "requests_per_minute"),
      (`"settle_seconds": 30`, `"ship_days": -1`, "ship_days"),
      (`"settle_seconds": 30`, `"answer_days": 36501`, "answer_days"),
      ("settle_seconds", "setle_seconds", "setle_seconds"),
    )
    write_file("vendors.json", vendors_file().replace(right, wrong))
    run = run_command("report")
    expect run.exit_code == 2 and run.stderr.contains(message)
  })
}

test "nothing is filed while two vendors have one portal, however it's spelled" {
  with_depot(() => {
    terms = vendors_file().replace(peer_address("acme"), "http://acme.example")
    write_file("vendors.json", terms.replace(peer_address("bolt"), "https://ACME.example/"))
    expect run_command("file")
      == CommandResult { exit_code: 2, stderr: "rma: another vendor has the portal of bolt\n" }
  })
}

test "every command gives 2 for a damaged queue and leaves it as it is, but takes one with no parts" {
  with_depot(() => {
    scan_drives(["A1"])
    whole = read_file("data/queue.json") else panic("the scan saved it")
    damaged: Text = each(
      "",
      " \n",
      "\0\0",
      "null",
      `{}`,
      `{"entries":null}`,
      `{"entries":`,
      `{"entries":{"SN-1"`,
      whole[..whole.size - 1],
    )
    write_file("data/queue.json", damaged)
    command = each(
      "scan SN-1 HD-4T E12 2026-06-01",
      "remove SN-1",
      "report",
      "file",
      "enter SN-1 P-77",
      "ship acme A-1 1Z99",
      "close SN-1 denied no",
      "track",
      "claims",
    )
    run = run_command(command)
    expect run.exit_code == 2
    expect run.stdout == "" and run.stderr.contains("is damaged")
    expect read_file("data/queue.json") == damaged

    write_file("data/queue.json", `{"entries":{}}`)
    expect run_command("file") == CommandResult {}
  })
}

test "a damaged queue gives 2, whenever it's damaged and whatever happens at the portals" {
  with_depot(() => {
    write_sample_queue()
    set_all_pending()
    is_damaged_at_start = each(true, false)
    match each(Situation.all) {
      :no_parts if is_damaged_at_start => write_file("vendors.json", "[]")
      :no_parts | :working => {}
      :down => set_peer_behavior("acme", Behavior { response: :status(500) }, optional: true)
      :long_wait => write_file("data/portals/acme.json", fifty_years_wait)
      :damaged_usage => write_file("data/portals/acme.json", "")
    }

    // Bolt is still being asked when the damage is done, and its answer changes no part.
    expect run_command("scan B1 MB-X9 E40 2026-07-01").exit_code == 0
    set_peer_behavior("bolt", Behavior { delay: 8s }, optional: true)
    if each(false, true) { Peers.bolt.quota = 0 }

    if is_damaged_at_start { write_file("data/queue.json", "") }
    command = each("file", "track", "report")
    (run, _) = tasks.all(
      () => run_command(command),
      () => {
        _ = tasks.sleep(4s)
        write_file("data/queue.json", "")
      },
    )

    expect run.exit_code == 2 and run.stderr.contains("is damaged")
    expect read_file("data/queue.json") == ""
  })
}
