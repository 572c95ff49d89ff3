// Learns the gap that a portal wants between two requests. It reads no clock, and is given the
// times.
//
// A portal may spread its limit over the minute, and take only one request after each wait. A claim
// has to follow its search, so it would always be the one that's turned away.
import ./allowance { Span, margin, patience }

const long_ago = MonotonicTime.distant_past()

pub type Spacing {
  reopened: MonotonicTime? = none,  // the end of the latest wait that the portal asked for
  taken: Size = 0,  // how many requests it has taken since
  latest: Span = Span { sent: long_ago, ended: long_ago },  // the last of them
  gap: Duration = 0s,
}

pub fn Spacing.new() -> Spacing { Spacing {} }

// Returns when the portal should be ready for another request.
pub fn Spacing.ready_at(self) -> MonotonicTime { @latest.ended + @gap }

pub fn Spacing.note(edit self, request: Span, requested_wait: Duration?) {
  wait = requested_wait else {
    @taken += 1
    @latest = request

    // The search that follows a claim is sent with no gap, so a portal that takes it needs none.
    if @taken > 2 { @gap = 0s }
    return
  }

  if @reopened is some(reopened) and @taken == 1 {
    // The wait is only the rest of the gap. That began with the request that was taken, or even
    // when the portal reopened, if it lets unused time add up.
    start = if @gap == 0s { @latest.sent } else { reopened }
    @gap = min(request.ended + wait - start, patience) + margin
  }

  @reopened = request.ended + wait
  @taken = 0
}
