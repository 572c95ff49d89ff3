// Keeps the requests to one portal within its limit, and honors the waits that it asks for.
//
// The portal counts a request when it arrives, and we don't know when that is. So requests go one
// at a time, and each is counted from the last moment at which it could have arrived. What has been
// counted is saved, so that the next run carries on from there.
import error
import io
import json { Json }
import rate_limit
import tasks
import time
import ./vendors { Vendor }

pub const window = 1m

// Added to each wait, in case the portal's clock is coarser or slower than ours.
const margin = 1s

// A run doesn't sit through a longer wait than this. It leaves the work to a later run.
const patience = 5m

// What one run leaves for the next.
data Usage {
  as_of: Moment = Moment.epoch(),
  requests: Size = 0,             // how many still counted at that time
  pause: time.Milliseconds = 0s,  // what was left of a wait that the portal asked for
  is_request_open: Bool = false,  // one more request may have been on its way
}

Usage is Json { is_saved = true }

pub type Pacer {
  file: Path,
  lock: io.Lock,  // Only one run at a time talks to a portal.
  limit: rate_limit.WindowLimit,
  counted: rate_limit.Window,
  paused_until: MonotonicTime,
  settle_time: Duration,
  // By this time, the portal has done all that it ever will for our requests so far.
  settled_at: MonotonicTime,
}

pub data LongWait { until: Moment }

pub LongWait is Shown {
  fn text(self) -> Text { "the portal asked us to wait until {@until}" }
}

// Waits for any other run to finish with this vendor's portal.
pub fn Pacer.open(folder: Path, vendor: Vendor) -> Pacer {
  io.make_folders("{folder}/portals")
  lock = io.lock("{folder}/portals/{vendor.name}.lock")
  file: Path = "{folder}/portals/{vendor.name}.json"
  usage = load_usage(file)

  now = Clock.monotonic()
  elapsed = max(Clock.now() - usage.as_of, 0s)  // The clock may have been set back.
  settle_time = Duration.from_seconds(vendor.settle_seconds)
  var pacer = Pacer {
    file,
    lock,
    limit: rate_limit.WindowLimit { n: vendor.requests_per_minute, per: window + margin },
    counted: rate_limit.Window.new(),
    paused_until: now + (usage.pause - elapsed),
    settle_time,
    settled_at: now + settle_time,  // This doesn't depend on the date, or on what was saved.
  }

  if usage.is_request_open {
    pacer.settle()
    pacer.count(usage.requests + 1, Clock.monotonic())
  } else {
    pacer.count(usage.requests, now - elapsed)
  }

  pacer
}

// Waits until no request so far, by this run or an earlier one, can still take effect.
pub fn Pacer.settle(self) { sleep_until(@settled_at) }

// Returns once a request may be sent at once. It counts nothing.
pub fn Pacer.wait_for_turn(self) {
  pause = @pause_left()
  if pause > patience + margin { fail LongWait { until: Clock.now() + pause } }
  sleep_until(@paused_until)

  while @counted.remaining(@limit, Clock.monotonic()) == 0 {
    sleep_until(Clock.monotonic() + @counted.time_until_refill(@limit, Clock.monotonic()))
  }
}

// What the end of a request means for the ones after it.
pub data Aftermath {
  may_act_later: Bool = false,  // the portal didn't clearly answer
  requested_wait: Duration? = none,
}

// Makes one request in its turn.
pub fn Pacer.send<T: Owned>(edit self, request: fn() -> (T, Aftermath)) -> T {
  @wait_for_turn()
  @save(is_request_open: true)
  (answer, aftermath) = request()

  @settled_at = Clock.monotonic() + @settle_time
  if aftermath.requested_wait is some(wait) { @paused_until = Clock.monotonic() + wait + margin }
  if aftermath.may_act_later {
    @save(is_request_open: true)
    @settle()
  }

  @count(1, Clock.monotonic())
  @save(is_request_open: false)
  answer
}

fn Pacer.count(edit self, requests: Int, at: MonotonicTime) {
  // An earlier run may have had a higher limit, in which case its requests just fill the window.
  decision = @counted.try_take_many(@limit, at, min(requests, @limit.n)) catch _ {
    panic("the count is within the limit")
  }

  if decision is not :allowed {
    panic("the window is new, or the request waited for its turn")
  }
}

fn Pacer.pause_left(self) -> Duration { max(@paused_until - Clock.monotonic(), 0s) }

fn Pacer.save(self, is_request_open: Bool) {
  requests = @limit.n - @counted.remaining(@limit, Clock.monotonic())
  pause = @pause_left()
  io.save(@file, json.encode(Usage { as_of: Clock.now(), requests, pause, is_request_open }))
}

fn load_usage(file: Path) -> Usage {
  saved = io.read(file) catch io.Error { reason: :missing, .. } { return Usage {} }
  json.decode_saved<Usage>(saved) catch e { fail error.other("{file} is damaged: {e}") }
}

fn sleep_until(time: MonotonicTime) {
  while Clock.monotonic() < time {
    if tasks.sleep(time - Clock.monotonic()) is not :woke { fail error.other("interrupted") }
  }
}
