import clock { FakeClock }
import sim
import system { FakeDisk }
import ./samples { acme }

with Clock = FakeClock.new(), Fs, Disk, FileInfo, FileControl = FakeDisk.new()

fn Pacer.send(edit self, request: fn() -> Aftermath) {
  turn = @begin_request()
  @end_request(turn, request())
}

// Makes a request that takes no time, and returns how many seconds it waited, before and after.
fn seconds_to_send(edit pacer: Pacer, aftermath: Aftermath = Aftermath {}) -> Int {
  start = Clock.monotonic()
  pacer.send(() => aftermath)
  (Clock.monotonic() - start).seconds()
}

fn new_run(limit: vendors.Count = 3) -> Pacer {
  sim.set_max_delay(0ms)  // The disk takes no time, so that the waits are exact.
  Pacer.open("data", acme(limit))
}

// Makes one request in a run of its own.
fn seconds_in_new_run(aftermath: Aftermath = Aftermath {}, limit: vendors.Count = 3) -> Int {
  var pacer = new_run(limit)
  seconds_to_send(edit pacer, aftermath)
}

test "a request waits only when the window is full" {
  var pacer = new_run()
  expect List.filled_by(7, _ => seconds_to_send(edit pacer)) == [0, 0, 0, 61, 0, 0, 61]
}

test "the count carries over from run to run" {
  expect List.filled_by(7, _ => seconds_in_new_run()) == [0, 0, 0, 61, 0, 0, 61]
  _ = tasks.sleep(62s)
  expect List.filled_by(3, _ => seconds_in_new_run()) == [0, 0, 0]
}

test "a limit that's lowered between runs is kept" {
  expect List.filled_by(3, _ => seconds_in_new_run()) == [0, 0, 0]
  expect seconds_in_new_run(limit: 1) == 61
}

test "a long wait is left to a later run, which honors the rest of it" {
  _ = seconds_in_new_run(Aftermath { requested_wait: 1h })
  expect seconds_in_new_run() fails LongWait { .. }
  _ = tasks.sleep(58m)
  expect seconds_in_new_run() == 121
}

test "setting the clock back neither frees the window nor lengthens the wait" {
  _ = seconds_in_new_run(limit: 1)
  Clock.ms -= 86_400_000
  expect seconds_in_new_run(limit: 1) == 61
}

// One request in a generated story. An unanswered one may arrive until it has settled, which is 40
// seconds after it was sent.
data Request {
  idle_tenths: u8,  // of a second, before it
  travel_seconds: Travel,
  is_answered: Bool,
  requested_wait_seconds: u8?,
}

type Travel = Int where 0 <= it <= 39
type Few = Int where 1 <= it <= 4

test "however requests are delayed, the portal sees its limit and its waits kept" (
  limit: Few,
  requests_per_run: Few,
  requests: List<Request>,
) {
  var arrivals = List<MonotonicTime>(), closed_until = Clock.monotonic()
  for run in requests.chunks(requests_per_run) {
    var pacer = new_run(limit)
    for request in run {
      _ = tasks.sleep(100ms * Int(request.idle_tenths))
      pacer.send(() => {
        expect Clock.monotonic() >= closed_until
        arrivals.push(Clock.monotonic() + 1s * request.travel_seconds)
        if request.is_answered { _ = tasks.sleep(1s * request.travel_seconds) }
        requested_wait = request.requested_wait_seconds.map(seconds => 1s * Int(seconds))
        closed_until = Clock.monotonic() + (requested_wait else 0s)
        Aftermath { may_act_later: not request.is_answered, requested_wait }
      })
    }
  }

  for start in arrivals {
    expect arrivals.count(at => start <= at <= start + 60s) <= limit
  }
}
