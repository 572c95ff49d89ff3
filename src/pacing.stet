// Keeps the requests to one portal within its limit, and honors the waits that it asks for.
//
// The portal counts a request when it arrives, and we don't know when that is. So requests go one
// at a time, and each is counted from the last moment at which it could have arrived. What has been
// counted is saved, so that the next run carries on from there.
import error
import io
import json { Json }
import tasks
import time
import ./allowance { Allowance, Span, margin }
import ./vendors { Count, Vendor }

// A run doesn't sit through a longer wait than this. It leaves the work to a later run.
const patience = 5m

// What one run leaves for the next.
data Usage {
  as_of: Moment = Moment.epoch(),
  requests: Size = 0,             // how many still counted at that time
  pause: time.Milliseconds = 0s,  // what was left of a wait that the portal asked for
  is_request_open: Bool = false,  // one more request may have been on its way
}

Usage is Json { is_saved = true }

// `now` and `date` are the same instant, on the two clocks.
fn Usage.of(
  allowance: Allowance,
  now: MonotonicTime,
  date: Moment,
  is_request_open: Bool,
) -> Usage {
  pause = max(allowance.paused_until - now, 0s)
  Usage { as_of: date, requests: allowance.used(now), pause, is_request_open }
}

// A request that was open has to have settled by `now`.
fn Usage.resume(self, limit: Count, now: MonotonicTime, date: Moment) -> Allowance {
  saved_at = now - max(date - @as_of, 0s)  // The clock may have been set back.
  var resumed = if @is_request_open {
    Allowance.new(limit, min(@requests, limit) + 1, now)
  } else {
    Allowance.new(limit, @requests, saved_at)
  }

  resumed.pause_until(saved_at + @pause)
  resumed
}

pub type Pacer {
  file: Path,
  lock: io.Lock,  // Only one run at a time talks to a portal.
  allowance: Allowance,
  settle_time: Duration,
  // By this time, the portal has done all that it ever will for our requests so far.
  settled_at: MonotonicTime,
}

pub data LongWait { until: Moment }

pub LongWait is Shown {
  fn text(self) -> Text { "the portal asked us to wait until {@until}" }
}

// Waits for any other run to finish with this vendor's portal.
pub fn Pacer.open(folder: Path, vendor: Vendor) -> Pacer {
  io.make_folders("{folder}/portals")
  lock = io.lock("{folder}/portals/{vendor.name}.lock")
  file: Path = "{folder}/portals/{vendor.name}.json"
  usage = load_usage(file)

  settle_time = Duration.from_seconds(vendor.settle_seconds)

  // This doesn't depend on the date, or on what was saved.
  settled_at = Clock.monotonic() + settle_time
  if usage.is_request_open { sleep_until(settled_at) }

  date = Clock.now()
  allowance = usage.resume(vendor.requests_per_minute, Clock.monotonic(), date)
  Pacer { file, lock, allowance, settle_time, settled_at }
}

// Waits until no request so far, by this run or an earlier one, can still take effect.
pub fn Pacer.settle(self) { sleep_until(@settled_at) }

// Returns the time once a request may be sent at once. It counts nothing.
pub fn Pacer.wait_for_turn(self) -> MonotonicTime {
  pause = @allowance.paused_until - Clock.monotonic()
  if pause > patience + margin { fail LongWait { until: Clock.now() + pause } }

  loop {
    now = Clock.monotonic()
    if @allowance.is_turn(now) { return now }
    sleep_until(@allowance.next_chance(now))
  }
}

// What the end of a request means for the ones after it.
pub data Aftermath {
  may_act_later: Bool = false,  // the portal didn't clearly answer
  requested_wait: Duration? = none,
}

// Makes one request in its turn.
pub fn Pacer.send<T: Owned>(edit self, request: fn() -> (T, Aftermath)) -> T {
  sent = @wait_for_turn()
  @save(is_request_open: true)
  (answer, aftermath) = request()

  // This comes before anything that can fail, so that the request is never left uncounted.
  now = Clock.monotonic()
  @settled_at = now + @settle_time
  @allowance.count(Span { sent, ended: if aftermath.may_act_later { @settled_at } else { now } })
  if aftermath.requested_wait is some(wait) { @allowance.pause_until(now + wait + margin) }

  if aftermath.may_act_later {
    @save(is_request_open: true)
    @settle()
  }

  @save(is_request_open: false)
  answer
}

fn Pacer.save(self, is_request_open: Bool) {
  usage = Usage.of(@allowance, Clock.monotonic(), Clock.now(), is_request_open)
  io.save(@file, json.encode(usage))
}

fn load_usage(file: Path) -> Usage {
  saved = io.read(file) catch io.Error { reason: :missing, .. } { return Usage {} }
  json.decode_saved<Usage>(saved) catch e { fail error.other("{file} is damaged: {e}") }
}

fn sleep_until(time: MonotonicTime) {
  while Clock.monotonic() < time {
    if tasks.sleep(time - Clock.monotonic()) is not :woke { fail error.other("interrupted") }
  }
}
