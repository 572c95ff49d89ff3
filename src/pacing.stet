// Keeps the requests to one portal within its limit, and honors the waits that it asks for.
//
// The portal counts a request when it arrives, and we don't know when that is. So requests go one
// at a time, and each is counted from the last moment at which it could have arrived. What has been
// counted is saved, so that the next run carries on from there.
import error
import io
import json { Json }
import tasks
import time
import ./allowance { Allowance, Span, margin }
import ./messages
import ./spacing { Spacing }
import ./vendors { Count, Name, Vendor }

// A run doesn't sit through a longer wait than this. It leaves the work to a later run.
pub const patience = 5m

// What one run leaves for the next.
data Usage {
  as_of: Moment = Moment.epoch(),
  requests: Size = 0,             // how many still counted at that time
  pause: time.Milliseconds = 0s,  // what was left of a wait that the portal asked for
  is_request_open: Bool = false,  // one more request may have been on its way
}

Usage is Json { is_saved = true }

// One instant, on both clocks. Only the wall clock's means anything to another run.
pub data Instant { now: MonotonicTime, date: Moment }

fn Usage.of(counted: Allowance, at: Instant, is_request_open: Bool) -> Usage {
  pause = max(counted.paused_until - at.now, 0s)
  Usage { as_of: at.date, requests: counted.used(at.now), pause, is_request_open }
}

// A request that was open has to have settled by this time.
fn Usage.resume(self, limit: Count, at: Instant) -> Allowance {
  // Just what's left of the wait is taken.
  claim max(result.paused_until, at.now) == max(at.now - max(at.date - @as_of, 0s) + @pause, at.now)

  saved_at = at.now - max(at.date - @as_of, 0s)  // The clock may have been set back.
  var resumed = if @is_request_open {
    Allowance.new(limit, min(@requests, limit) + 1, at.now)
  } else {
    Allowance.new(limit, @requests, saved_at)
  }

  resumed.pause_until(saved_at + @pause)
  resumed
}

// A run has all the waits of the one before it, and counts its requests for at least as long.
pub proof fn carries_over(
  earlier: Allowance,
  limit: Count,
  saved: Instant,
  resumed: Instant,
  is_request_open: Bool,
) {
  // The wall clock hasn't been set forward.
  require saved.now <= resumed.now and resumed.date - saved.date <= resumed.now - saved.now
  require is_request_open or earlier.busy_until <= saved.now
  require earlier.busy_until <= resumed.now
  claim if Usage.of(earlier, saved, is_request_open).resume(limit, resumed) returns later {
    max(later.paused_until, resumed.now) >= earlier.paused_until and every now: MonotonicTime {
      if now >= resumed.now {
        open = if is_request_open and now - resumed.now <= 60s { 1 } else { 0 }
        allowance.recent(later.history, now)
          >= min(allowance.recent(earlier.history, now) + open, limit)
      }
    }
  }
}

pub type Pacer {
  file: Path,
  lock: io.Lock,  // Only one run at a time talks to a portal.
  pub readonly allowance: Allowance,
  pub readonly timeout: Duration,
  pub readonly settle_time: Duration,
  // By this time, the portal has done all that it ever will for our requests so far.
  pub readonly settled_at: MonotonicTime,
  spacing: Spacing = Spacing.new(longest_gap: patience),
}
  // No request or wait is forgotten.
  claim every method {
    (old @allowance.history).is_prefix_of(@allowance.history)
      and @allowance.paused_until >= old @allowance.paused_until
      and @allowance.limit == old @allowance.limit
      and @timeout == old @timeout
      and @settle_time == old @settle_time
  }
  // The wait to settle can't be cut short.
  claim every method { @settled_at >= old @settled_at }
  // It starts again only for a request, and then lasts just as long as that one needs.
  claim every method {
    @settled_at == old @settled_at
      or any Allowance.count(_, span) returned _ {
        any Clock.monotonic() returned now {
          @settled_at == max(now, span.sent + @timeout) + @settle_time
        }
      }
  }

pub data LongWait { until: Moment }

pub LongWait is Shown {
  fn text(self) -> Text { "the portal asked us to wait until {@until}" }
}

// Waits for any other run to finish with this vendor's portal.
pub fn Pacer.open(folder: Path, vendor: Vendor) -> Pacer {
  claim if succeeds {
    result.allowance.limit.n == vendor.requests_per_minute
      and result.timeout == Duration.from_seconds(vendor.timeout_seconds)
      and result.settle_time == Duration.from_seconds(vendor.settle_seconds)
  }

  // It starts from what was saved, which it reads only once it has the lock.
  claim before load_usage(_) { io.lock returned _ }
  claim if succeeds {
    last load_usage returned saved
      and last Usage.resume(usage, _, _) returned resumed
      and usage == saved
      and identical(resumed, result.allowance)
  }

  claim if succeeds {
    last load_usage returned usage
      and (not usage.is_request_open or sleep_until(result.settled_at) returned _)
  }

  claim before sleep_until(_) { last load_usage returned usage and usage.is_request_open }
  claim if succeeds {
    every sleep_until(end) returned _ { end == result.settled_at }
  }

  // The run before this one may have sent a request just as it gave up the lock.
  claim if succeeds {
    io.lock returned _ and after io.lock(_, _, _) returned _ {
      any Clock.monotonic() returned now {
        result.settled_at == now + result.timeout + result.settle_time
      }
    }
  }

  io.make_folders("{folder}/portals")
  lock = lock_portal(folder, vendor.name)
  file: Path = "{folder}/portals/{vendor.name}.json"
  usage = load_usage(file)

  timeout = Duration.from_seconds(vendor.timeout_seconds)
  settle_time = Duration.from_seconds(vendor.settle_seconds)

  // This doesn't depend on the date, or on what was saved.
  settled_at = Clock.monotonic() + timeout + settle_time
  if usage.is_request_open { sleep_until(settled_at) }

  resumed =
    usage.resume(vendor.requests_per_minute, Instant { date: Clock.now(), now: Clock.monotonic() })
  Pacer { file, lock, allowance: resumed, timeout, settle_time, settled_at }
}

// Each try has a time limit, since `io.lock` otherwise tells the user to end the other run.
fn lock_portal(folder: Path, vendor: Name) -> io.Lock {
  var has_said_so = false
  loop {
    return io.lock("{folder}/portals/{vendor}.lock", 10s) catch io.Error { reason: :busy, .. } {
      if not has_said_so {
        messages.complain("waiting for another run to finish with {vendor}")
      }

      has_said_so = true
      continue
    }
  }
}

// Waits until no request so far, by this run or an earlier one, can still take effect.
pub fn Pacer.settle(self) {
  claim if succeeds { last Clock.monotonic returned now and now >= @settled_at }
  claim before sleep_until(end) { end == @settled_at }

  sleep_until(@settled_at)
}

// Waits out any gap that the portal has been seen to want after a request, and then for a turn.
pub fn Pacer.wait_for_gap_and_turn(self) {
  sleep_until(@spacing.ready_at())
  _ = @wait_for_turn()
}

// Waits until the limit and the portal's waits allow a request, and returns the time. It leaves no
// gap, and counts nothing.
pub fn Pacer.wait_for_turn(self) -> MonotonicTime {
  pause = @allowance.paused_until - Clock.monotonic()
  if pause > patience + margin { fail LongWait { until: Clock.now() + pause } }

  loop {
    now = Clock.monotonic()
    if @allowance.is_turn(now) { return now }
    sleep_until(@allowance.next_chance(now))
  }
}

// What the end of a request means for the ones after it.
pub data Aftermath {
  may_act_later: Bool = false,  // the portal didn't clearly answer
  requested_wait: Duration? = none,
}

// Waits for a request's turn, and returns the time that `end_request` needs.
pub fn Pacer.begin_request(self) -> MonotonicTime {
  claim if succeeds {
    Clock.monotonic returned result
      and @allowance.is_turn(result)
      and Pacer.save(is_request_open: true) returned _
  }

  // A slow save doesn't come out of the portal's time.
  claim if succeeds {
    after Pacer.save(_, _) returned _ { Clock.monotonic returned result }
  }

  _ = @wait_for_turn()
  @save(is_request_open: true)
  @wait_for_turn()  // It's still our turn, so this just reads the clock.
}

// Counts the request that has just ended, even if it then fails to save the count.
pub fn Pacer.end_request(edit self, turn: MonotonicTime, aftermath: Aftermath) {
  proved require @allowance.is_turn(turn)

  // However soon the request ended, the portal has until its timeout, and then the time to settle.
  // A wait that it asks for is taken in full, and a second more.
  claim @settled_at >= turn + @timeout + @settle_time
  claim any Clock.monotonic() returned now {
    @settled_at == max(old @settled_at, max(now + @settle_time, turn + @timeout + @settle_time))
      and @allowance.history
        == old @allowance.history
          + [Span { sent: turn, ended: if aftermath.may_act_later { @settled_at } else { now } }]
      and @allowance.paused_until == match aftermath.requested_wait {
        some(wait) => max(old @allowance.paused_until, now + wait + 1s)
        none => old @allowance.paused_until
      }
  }

  claim if not aftermath.may_act_later { sleep_until never called }

  claim if succeeds { Pacer.save(is_request_open: false) returned _ }
  claim before Pacer.save(pacer, is_request_open) {
    pacer.allowance.history.size > (old @allowance).history.size
      and (is_request_open or not aftermath.may_act_later or Pacer.settle returned _)
  }

  now = Clock.monotonic()
  @settled_at = max(@settled_at, max(now, turn + @timeout) + @settle_time)
  @allowance.count(Span {
    sent: turn,
    ended: if aftermath.may_act_later { @settled_at } else { now },
  })

  if aftermath.requested_wait is some(wait) { @allowance.pause_until(now + wait + margin) }
  @spacing.note(Span { sent: turn, ended: now }, aftermath.requested_wait)

  if aftermath.may_act_later {
    @save(is_request_open: true)
    @settle()
  }

  @save(is_request_open: false)
}

fn Pacer.save(self, is_request_open: Bool) {
  claim if succeeds {
    last Usage.of(counted, _, is_open) returned usage
      and identical(counted, @allowance)
      and is_open == is_request_open
      and last io.save(file, saved, _) returned _
      and file == @file
      and saved == json.encode(usage)
  }

  usage =
    Usage.of(@allowance, Instant { now: Clock.monotonic(), date: Clock.now() }, is_request_open)
  io.save(@file, json.encode(usage))
}

fn load_usage(file: Path) -> Usage {
  // It's what the file holds. It's new only if there's no file.
  claim if succeeds {
    (any io.read(from, _) failed problem { from == file and problem.reason is :missing })
      or (last io.read(from, _) returned saved
        and from == file
        and last json.decode_saved<Usage>(source) returned result
        and source == saved)
  }

  saved = io.read(file) catch io.Error { reason: :missing, .. } { return Usage {} }
  json.decode_saved<Usage>(saved) catch e { fail error.other("{file} is damaged: {e}") }
}

fn sleep_until(time: MonotonicTime) {
  while Clock.monotonic() < time {
    if tasks.sleep(time - Clock.monotonic()) is not :woke { fail error.other("interrupted") }
  }
}
