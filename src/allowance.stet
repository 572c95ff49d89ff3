// Decides when one portal may get its next request. It reads no clock, and is given the times.
import rate_limit
import ./vendors { Count }

pub const window = 1m

// Added to each wait, in case the portal's clock is coarser or slower than ours.
pub const margin = 1s

// A request reaches the portal at some time from `sent` to `ended`, and we don't know which.
pub data Span { sent: MonotonicTime, ended: MonotonicTime }

pub type Allowance {
  pub readonly limit: rate_limit.WindowLimit,
  counted: rate_limit.Window,
  pub readonly busy_until: MonotonicTime,    // the end of the latest request
  pub readonly paused_until: MonotonicTime,  // the end of the waits that the portal has asked for
  pub readonly history: ProofOnly<List<Span>>,
}
  // No minute can have more requests than the limit, whenever in its span each of them arrives.
  claim every start: MonotonicTime {
    @history.count(span => span.ended >= start and span.sent - start <= 60s) <= @limit.n
  }
  // No request or wait is forgotten.
  claim every method {
    (old @history).is_prefix_of(@history)
      and @paused_until >= old @paused_until
      and @limit == old @limit
  }
  claim every span in @history { span.ended <= @busy_until }
  // The limiter counts at least the requests that ended in the last minute.
  claim @limit.per > 60s and @counted.is_well_formed(@limit)
  claim @counted.last_seen_micros() <= rate_limit.micros_of(@busy_until)
  claim every now: MonotonicTime {
    if now >= @busy_until {
      recent(@history, now) <= @counted.used_at(@limit, rate_limit.micros_of(now))
    }
  }

// How many of these requests may have arrived in the minute up to `now`, or may yet arrive.
pub spec fn recent(history: [Span], now: MonotonicTime) -> Int {
  history.count(span => now - span.ended <= 60s)
}

// Starts with some earlier requests, which had all ended by `ended`. If there were more than the
// limit, which may have been higher then, they just fill the window.
pub fn Allowance.new(per_minute: Count, earlier: Size, ended: MonotonicTime) -> Allowance {
  claim result.limit.n == per_minute and result.busy_until == ended
  claim result.history.size == min(earlier, per_minute)
  claim every now: MonotonicTime {
    recent(result.history, now) == if now - ended <= 60s { min(earlier, per_minute) } else { 0 }
  }

  limit = rate_limit.WindowLimit { n: per_minute, per: window + margin }
  requests = min(earlier, per_minute)
  var counted = rate_limit.Window.new()
  take_from(edit counted, limit, ended, requests)
  Allowance {
    limit,
    counted,
    busy_until: ended,
    paused_until: MonotonicTime.distant_past(),
    history: proof_only(
      range_list(0, requests).map(_ => Span { sent: MonotonicTime.distant_past(), ended })
    ),
  }
}

pub fn Allowance.is_turn(self, now: MonotonicTime) -> Bool {
  claim if result { now >= @paused_until and recent(@history, now) < @limit.n }

  now >= @paused_until and now >= @busy_until and @counted.remaining(@limit, now) > 0
}

// Returns when to ask again, if it isn't our turn now.
pub fn Allowance.next_chance(self, now: MonotonicTime) -> MonotonicTime {
  free_at = max(@paused_until, @busy_until)
  if now < free_at { free_at } else { now + @counted.time_until_refill(@limit, now) }
}

// Counts a request, which has to have been sent in its turn.
pub fn Allowance.count(edit self, span: Span) {
  proved require @is_turn(span.sent)
  claim @history == old @history + [span]

  @busy_until = max(@busy_until, span.ended)
  take_from(edit @counted, @limit, @busy_until, 1)
  @history = proof_only(@history + [span])
}

pub fn Allowance.pause_until(edit self, end: MonotonicTime) {
  claim @paused_until == max(old @paused_until, end) and @history == old @history

  @paused_until = max(@paused_until, end)
}

// Returns how many requests still count.
pub fn Allowance.used(self, now: MonotonicTime) -> Size {
  claim every later: MonotonicTime {
    if later >= now and later >= @busy_until { result >= recent(@history, later) }
  }

  at = max(now, @busy_until)
  proof rate_limit.used_never_grows(
    @counted,
    @limit,
    rate_limit.micros_of(at),
    rate_limit.micros_of(at),
  )
  @limit.n - @counted.remaining(@limit, at)
}

fn take_from(
  edit counted: rate_limit.Window,
  limit: rate_limit.WindowLimit,
  at: MonotonicTime,
  n: Size,
) {
  proved require counted.is_well_formed(limit)
    and counted.last_seen_micros() <= rate_limit.micros_of(at)
  claim counted.is_well_formed(limit) and counted.last_seen_micros() == rate_limit.micros_of(at)
  claim every now: MonotonicTime {
    if now >= at {
      counted.used_at(limit, rate_limit.micros_of(now))
        >= (old counted).used_at(limit, rate_limit.micros_of(now))
          + if now - at < limit.per { n } else { 0 }
    }
  }

  spec before = counted
  decision = counted.try_take_many(limit, at, n) catch _ { panic("the count is within the limit") }
  if decision is not :allowed {
    panic("the window is new, or the request waited for its turn")
  }

  proof rate_limit.take_keeps_well_formed(before, counted, limit, at, n)
  prove every now: MonotonicTime {
    counted.has_counted_take(before, limit, rate_limit.micros_of(at), n, rate_limit.micros_of(now))
  } by {
    rate_limit.take_counts_once(before, counted, limit, at, n, rate_limit.micros_of(now))
  }
}
