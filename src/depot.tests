// A technician can change the queue between any two of the filer's steps.
import ./samples { acme, date, drive }

test "a part that's removed after it was chosen isn't claimed, and doesn't come back" {
  today = date("2027-03-01")
  var queue = Queue.new()
  queue.add(drive("A1"))
  queue.add(drive("A2"))
  chosen = queue.next_batch(acme(), today)?.serials else []

  queue.remove(["A1"])
  queue.record("acme", "A1", :queued)
  expect queue.start_claim(acme(), chosen, today) == [drive("A2")]
  expect queue.entries.keys() == ["A2"]
}

test "one vendor's search says nothing about a part that has been sent to another" {
  today = date("2027-03-01")
  var queue = Queue.new()
  queue.add(drive("A1"))
  expect queue.start_claim(Vendor { ..acme(), name: "bolt" }, ["A1"], today).size == 1

  queue.record("acme", "A1", :queued)
  expect queue.start_claim(acme(), ["A1"], today).is_empty()
  expect queue.serials_in_doubt("bolt") == ["A1"] and queue.serials_in_doubt("acme").is_empty()
}
