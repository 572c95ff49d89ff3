import ./pacing { patience }

// Has the portal take each request, or else ask for so many seconds' wait. Each is sent as soon as
// the gap and the wait allow. Returns the gap after the last.
fn gap_after(answers: [Int?]) -> Duration {
  var spacing = Spacing.new(longest_gap: patience), now = Clock.monotonic()
  for answer in answers {
    now = max(now, spacing.ready_at())
    wait = answer.map(seconds => 1s * seconds)
    spacing.note(Span { sent: now, ended: now }, wait)
    now += wait else 0s
  }

  max(spacing.ready_at() - now, 0s)
}

// There's no gap unless the portal takes just one request between two waits.
expect gap_after([none, 3, none]) == 0s
expect gap_after([3, none, none, 3, none]) == 0s
expect gap_after([3, none, 3, none]) == 4s

// A gap that was too short grows, but not beyond what a run will sit through.
expect gap_after([3, none, 3, none, 2, none]) == 8s
expect gap_after([200, none, 200, none, 200, none]) == 301s

// It lasts until the portal takes three requests in a row.
expect gap_after([3, none, 3, none, none, 3, none]) == 4s
expect gap_after([3, none, 3, none, none, none]) == 0s
