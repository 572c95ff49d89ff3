// Learns the gap that a portal wants between two requests. It reads no clock, and is given the
// times.
//
// A portal may spread its limit over the minute, and take only one request after each wait. A claim
// has to follow its search, so it would always be the one that's turned away.
import ./allowance { Span, margin }

const long_ago = MonotonicTime.distant_past()

// A portal that spreads out its limit takes just this many requests between two waits.
const spread_out_streak = 1

// That's a search, its claim and the next search. The last is sent with no gap, so a portal that
// takes them all needs none.
const gapless_streak = 3

pub type Spacing {
  longest_gap: Duration,
  reopened: MonotonicTime? = none,  // the end of the latest wait that the portal asked for
  streak: Size = 0,  // how many requests it has taken since
  latest: Span = Span { sent: long_ago, ended: long_ago },  // the last of them
  gap: Duration = 0s,
}

pub fn Spacing.new(longest_gap: Duration) -> Spacing { Spacing { longest_gap } }

// Returns when the portal should be ready for another request.
pub fn Spacing.ready_at(self) -> MonotonicTime { @latest.ended + @gap }

pub fn Spacing.note(edit self, request: Span, requested_wait: Duration?) {
  match requested_wait {
    none => @note_taken(request)
    some(wait) => @note_wait_until(request.ended + wait)
  }
}

fn Spacing.note_taken(edit self, request: Span) {
  @streak += 1
  @latest = request
  if @streak >= gapless_streak { @gap = 0s }
}

fn Spacing.note_wait_until(edit self, end: MonotonicTime) {
  if @reopened is some(reopened) and @streak == spread_out_streak {
    // The wait is only the rest of the gap. That began with the request that was taken, or even
    // when the portal reopened, if it lets unused time add up.
    start = if @gap == 0s { @latest.sent } else { reopened }
    @gap = min(end - start, @longest_gap) + margin
  }

  @reopened = end
  @streak = 0
}
