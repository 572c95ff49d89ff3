// Asks one vendor's portal about each claim that has an open part, and records the outcomes.
import zone { Zone }
import ./calendar { today_in }
import ./depot { Closure, Queue }
import ./messages
import ./outcomes { Outcome }
import ./parts { Code }
import ./portal { ClaimNumber, PartStatus, Portal, Trouble, retrying }
import ./rota
import ./store
import ./vendors { Name }

pub data Tracker { folder: Path, vendor: Name, time_zone: Zone }

// Returns false if it had to complain of some claim.
pub fn Tracker.track_all(self) -> Bool {
  // A run only says that it's finished if every claim that had an open part was tracked.
  claim if succeeds and result {
    last depot.Queue.open_claims(_, vendor) returned claims
      and vendor == @vendor
      and every number, serials in claims { Tracker.track_claim(_, number, serials) returned true }
  }

  open = store.load(@folder).open_claims(@vendor)
  turns = rota.load(@folder, @vendor).resume(Set.of(open.keys()))

  // A run that can't send anything yet leaves the rota as it is.
  if not open.is_empty() { portal.wait_for_gap_and_turn() }

  var is_finished = true
  for at, number in turns.claims {
    invariant if is_finished {
      every done in turns.claims[..at] {
        open.get(done) is some(its_own) and Tracker.track_claim(_, done, its_own) returned true
      }
    }

    // This is saved first, in case the run is killed.
    rota.save(@folder, @vendor, turns.cut_short_at(at))
    serials = open.get(number) else panic("the rota has only open claims")
    if not @track_claim(number, serials) { is_finished = false }
  }

  rota.forget(@folder, @vendor)
  is_finished
}

fn Tracker.track_claim(self, number: ClaimNumber, serials: [Code]) -> Bool {
  // A part is closed only as the answer about its own claim says, on the day that's then read.
  claim before depot.Queue.record_outcome(_, vendor, claim_number, serial, closure) {
    vendor == @vendor
      and claim_number == number
      and last Portal.status(asked) returned :parts(answer)
      and asked == number
      and gives(answer, serial, closure.outcome)
      and last today_in(time_zone) returned today
      and identical(time_zone, @time_zone)
      and closure.date == today
  }

  answer = @ask_or_skip(number) else return false

  // Most answers have no news, and then the queue needn't be read or saved.
  news = news_in(answer, serials)
  if news.is_empty() { return true }

  recorded = store.change(@folder, (edit queue) => @record(edit queue, number, news))
  for item in recorded {
    match item.verdict {
      :closed(outcome) => messages.say_closed(item.serial, outcome)
      :unclear(why) => @complain("{item.serial} stays open in claim {number}: {why}")
    }
  }

  recorded.all(item => item.verdict is :closed(_))
}

// Returns none if the claim has to be skipped, and fails if the other claims would do no better.
fn Tracker.ask_or_skip(self, number: ClaimNumber) -> List<PartStatus>? {
  var own_failure: Trouble? = none
  retrying(() => ask(number, edit own_failure)) catch Trouble(trouble) {
    failure = own_failure else fail trouble
    if not has_had_its_turn(trouble) { fail trouble }
    @complain("claim {number} was skipped: {failure}")
    none
  }
}

// `own_failure` keeps the latest trouble that this claim may have caused.
fn ask(number: ClaimNumber, edit own_failure: Trouble?) -> List<PartStatus> {
  portal.status(number) catch Trouble(trouble) {
    if trouble.kind.suspects_parts { own_failure = trouble }
    fail trouble
  }
}

// A failing claim has had its turn if the portal works, or if its tries used up the portal's quota.
// A portal that's busy, out of reach or down would fail the other claims too.
fn has_had_its_turn(last_try: Trouble) -> Bool {
  match last_try.kind {
    :failed | :rejected => portal.check_health() is :working | :out_of_quota
    :long_wait => true
    :told_to_wait | :unavailable | :stopped => false
  }
}

// Whether the answer lists this serial just once, with this outcome, which a portal may give.
spec fn gives(answer: [PartStatus], serial: Code, outcome: Outcome) -> Bool {
  answer.filter(status => status.serial == serial) is [status]
    and status.outcome is some(name)
    and status.detail is some(detail)
    and outcomes.spells(name, detail, outcome)
    and outcome is not :dropped(_)
}

// Leaves out the news of any part that somebody has closed since we asked, and returns the rest.
fn Tracker.record(self, edit queue: Queue, number: ClaimNumber, news: [News]) -> List<News> {
  current = news.filter(item => queue.is_open_in(@vendor, number, item.serial))
  today = today_in(@time_zone)
  for item in current {
    if item.verdict is :closed(outcome) {
      queue.record_outcome(@vendor, number, item.serial, Closure { date: today, outcome })
    }
  }

  current
}

fn Tracker.complain(self, message: Str) { messages.complain("{@vendor}: {message}") }

// What an answer says of one part, unless that's pending.
data News { serial: Code, verdict: Verdict }

type Verdict = closed(Outcome) | unclear(why: Text)

fn news_in(answer: [PartStatus], serials: [Code]) -> List<News> {
  claim every item in result {
    if item.verdict is :closed(outcome) { gives(answer, item.serial, outcome) }
  }

  by_serial = answer.group_by(status => status.serial)
  serials.filter_map(serial => News {
    serial,
    verdict: try verdict_of(by_serial.get(serial) else []),
  })
}

// `listed` is all that an answer has for one serial. Returns none if the part is pending.
fn verdict_of(listed: [PartStatus]) -> Verdict? {
  if listed.is_empty() { return :unclear("the portal doesn't list it") }
  [status] = listed else return :unclear("the portal lists it more than once")
  if status.outcome == "pending" { return none }
  if status.outcome == "dropped" { return :unclear("a portal can't drop a part") }

  (some(name), some(detail)) =
    (status.outcome, status.detail) else return :unclear("its outcome and detail must be text")
  outcome = outcomes.parse(name, detail) catch e { return :unclear("{e}") }
  :closed(outcome)
}
