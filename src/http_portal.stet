// Speaks to a portal by the HTTP API in README.md.
import json { Json }
import time
import web
import ./allowance
import ./pacing { Aftermath, Pacer }
import ./parts { Code, Part }
import ./portal { ClaimNumber, Listed, Page, PartStatus, Portal, Trouble, TroubleKind }
import ./vendors { Vendor }

pub type HttpPortal { api: web.Client, pacer: Pacer }
  claim @api.retry is none
  claim @api.timeout == @pacer.timeout

pub fn HttpPortal.open(folder: Path, vendor: Vendor) -> HttpPortal {
  // The client must never repeat a request by itself, since the pacer wouldn't count that. So it
  // has no `retry`, and no pooled connections, on which it would resend a read that was cut off.
  api = web.Client {
    site: vendor.site(),
    timeout: Duration.from_seconds(vendor.timeout_seconds),
    network: web.Network { reuse: :never },
  }

  HttpPortal { api, pacer: Pacer.open(folder, vendor) }
}

// None of these lists has a default, so that a reply such as {} can't pass for "unclaimed".
data SearchRequest is Json { serials: List<Code> }
data Claim is Json { claim_number: ClaimNumber, serials: List<Text> }
data SearchReply is Json { claims: List<Claim> }
data ListReply is Json { claims: List<Claim>, next: Text? }
data ClaimRequest is Json { parts: List<Part> }
data ClaimReply is Json { claim_number: ClaimNumber }
data Objection is Json { serial: Text, reason: Text }
data RefusalReply is Json { refused: List<Objection> }
data StatusRequest is Json { claim_number: ClaimNumber }
data StatusReply is Json { parts: List<PartReply> }

// These may be any JSON, so that one invalid part doesn't keep the rest of its claim open.
data PartReply is Json { serial: Text, outcome: json.Tree?, detail: json.Tree? }

pub HttpPortal is Portal {
  fn settle(self) -> Portal.settle {
    claim if result is :settled {
      last Clock.monotonic returned now and now >= @pacer.settled_at
    }

    @pacer.settle() catch e { return :trouble(Trouble { kind: :stopped, message: "{e}" }) }
    :settled
  }

  fn wait_for_gap_and_turn(self) -> Portal.wait_for_gap_and_turn {
    claim if result is :ready {
      last Clock.monotonic returned now and @pacer.allowance.is_turn(now)
    }

    @pacer.wait_for_gap_and_turn() catch e {
      return :trouble(Trouble { kind: :stopped, message: "{e}" })
    }

    :ready
  }

  fn search(edit self, serials: [Code]) -> Portal.search {
    // The portal is asked about just these serials.
    claim before HttpPortal.send(_, _, request) {
      request.body is :json(body) and json.spells(body, SearchRequest { serials })
    }

    // What's found is what the body of a successful answer says. None of these serials is reported
    // as unclaimed unless it's missing there, and all of them only if the answer has no claims.
    claim if result is :found(found) {
      last HttpPortal.send returned :response(response)
        and 200 <= response.status <= 299
        and any reply: SearchReply {
          json.means(json.unmarked(response.body), reply)
            and is_index_of(found, reply.claims)
            and (reply.claims.is_empty() or any serial in serials { found.has(serial) })
        }
    }

    claim if result is :respelled(number) {
      last HttpPortal.send returned :response(response)
        and 200 <= response.status <= 299
        and any reply: SearchReply {
          json.means(json.unmarked(response.body), reply)
            and reply.claims.first()?.claim_number == number
            and every serial in serials {
              every one in reply.claims {
                every text in one.serials { not parts.spells(text, serial) }
              }
            }
        }
    }

    body = json.encode(SearchRequest { serials })
    request = web.Request { method: "POST", body: :json(body), effect: :reads }
    reply = read_reply<SearchReply>(@send("/search", request)) catch e { return :trouble(e) }
    found = claims_by_serial(reply.claims)

    // The portal takes this claim for a match, so it may spell a serial in some way of its own.
    if reply.claims.first() is some(stray) and not serials.any(serial => found.has(serial)) {
      return :respelled(stray.claim_number)
    }

    :found(found)
  }

  fn file(edit self, claimed: [Part]) -> Portal.file {
    // The portal is sent these parts, once.
    claim HttpPortal.send.calls.size <= 1
    claim before HttpPortal.send(_, _, request) {
      request.body is :json(body) and json.spells(body, ClaimRequest { parts: claimed })
    }

    claim if result is :filed(number) {
      last HttpPortal.send returned :response(response)
        and 200 <= response.status <= 299
        and json.means(json.unmarked(response.body), ClaimReply { claim_number: number })
    }

    // It's refused just if the answer has objections, and with those as its reasons.
    claim after HttpPortal.send(_, _, _) returned sent {
      any objections(read, asked) returned _ { identical(read, sent) and asked == claimed }
    }

    claim every objections(_, _) returned found { found is none or result is :refused(_) }
    claim if result is :refused(reasons) {
      last HttpPortal.send returned sent
        and last objections(read, asked) returned some(found)
        and identical(read, sent)
        and asked == claimed
        and identical(found, reasons)
    }

    // A claim counts as not filed only if it never left, or if the portal turned it away.
    claim if result is :not_filed(_) | :refused(_) {
      last HttpPortal.send returned sent and is_turned_away(sent)
    }

    body = json.encode(ClaimRequest { parts: claimed })
    request = web.Request { method: "POST", body: :json(body), effect: :once }
    sent = @send("/claims", request) catch e { return :perhaps_filed(e) }
    if objections(sent, claimed) is some(reasons) { return :refused(reasons) }
    reply = read_reply<ClaimReply>(sent) catch e {
      return if did_nothing(sent) { :not_filed(e) } else { :perhaps_filed(e) }
    }

    :filed(reply.claim_number)
  }

  fn list(edit self, cursor: Str?) -> Portal.list {
    // The page has every serial of every claim in the answer.
    claim if result is :page(page) {
      last HttpPortal.send returned :response(response) and any reply: ListReply {
        json.means(json.unmarked(response.body), reply)
          and page.next == reply.next
          and every found in reply.claims {
            every text in found.serials {
              any one in page.listed {
                one.serial == parts.normalize(text) and one.claim_number == found.claim_number
              }
            }
          }
      }
    }

    path: Url = if cursor is some(after) { "/claims?after={after}" } else { "/claims" }
    reply = read_reply<ListReply>(@send(path, web.Request {})) catch e { return :trouble(e) }
    :page(Page { listed: reply.claims.flat_map(found => found.listed()), next: reply.next })
  }

  fn status(edit self, claim_number: ClaimNumber) -> Portal.status {
    claim before HttpPortal.send(_, _, request) {
      request.body is :json(body) and json.spells(body, StatusRequest { claim_number })
    }

    // The parts are those in the body of a successful answer, one for one.
    claim if result is :parts(listed) {
      last HttpPortal.send returned sent
        and last read_reply<StatusReply>(read) returned reply
        and identical(read, sent)
        and listed.size == reply.parts.size
        and every i in 0..listed.size {
          listed[i].serial == parts.normalize(reply.parts[i].serial)
            and listed[i].outcome == reply.parts[i].outcome?.as_text()
            and listed[i].detail == reply.parts[i].detail?.as_text()
        }
    }

    body = json.encode(StatusRequest { claim_number })
    request = web.Request { method: "POST", body: :json(body), effect: :reads }
    reply = read_reply<StatusReply>(@send("/status", request)) catch e { return :trouble(e) }
    :parts(reply.parts.map(part => part.status()))
  }
}

fn PartReply.status(self) -> PartStatus {
  PartStatus {
    serial: parts.normalize(@serial),
    outcome: @outcome?.as_text(),
    detail: @detail?.as_text(),
  }
}

fn Claim.listed(self) -> List<Listed> {
  @serials.map(text => Listed { serial: parts.normalize(text), claim_number: @claim_number })
}

spec fn is_turned_away(sent: web.SendResult) -> Bool {
  match sent {
    :not_sent(_) | :invalid(_) => true
    :response(response) if response.status == 503 => response.header("retry-after") is not none
    else => sent.status() is some(400..=499)
  }
}

fn HttpPortal.send(edit self, path: Url, request: web.Request) -> web.SendResult {
  // It makes one request, once the pacer has given it a turn.
  claim web.Http.send.calls.size <= 1
  claim before web.Client.open(_, _, _, _) { Pacer.begin_request returned _ }

  claim before web.Client.open(_, _, call, _) { call.body == request.body }
  claim if succeeds { last fetch returned sent and identical(result, sent) }

  // The pacer is then told how that request ended.
  claim after fetch(_, _, _, _) returned _ { Pacer.end_request called }
  claim before Pacer.end_request(_, turn, aftermath) {
    last Pacer.begin_request returned turn
      and last fetch returned sent
      and any Clock.now() returned now { follows_from(aftermath, sent, now) }
  }

  turn = @pacer.begin_request() catch e {
    fail Trouble {
      kind: if e is pacing.LongWait(_) { :long_wait } else { :stopped },
      message: "{e}",
    }
  }

  sent = fetch(@api, path, request, @pacer.timeout)
  @pacer.end_request(turn, aftermath_of(sent, Clock.now())) catch e {
    fail Trouble { kind: :stopped, message: "{e}" }
  }

  sent
}

// Like the client's `send`, but an answer whose body breaks off still has its Retry-After.
fn fetch(api: web.Client, path: Url, request: web.Request, timeout: Duration) -> web.SendResult {
  // The result is the client's, or has the status, the headers and the pieces that the client read.
  claim web.Client.open called
  claim every web.Client.open(_, _, _, _) failed sent { identical(result, sent) }
  claim every web.Client.open(_, _, _, _) returned call {
    result is :response(response)
      and response.status == call.response.status
      and response.headers == call.response.headers
  }

  // Its body is those pieces, in order.
  claim if web.Client.open returned _ {
    result is :response(response)
      and response.body == next_piece.calls.flat_map(call => (call.result else none) else [])
  }

  claim never uses web.Call.next except [next_piece]

  lenient = web.Request { ..request, truncate_body: true }
  var call = api.open(path, lenient, time_limit: timeout) catch sent { return sent }

  // This stays `truncated` unless the body is read to its end.
  var response = web.Response { ..call.response, body: [] }
  while (next_piece(edit call) catch _ { return :response(response) }) is some(piece) {
    response.body.extend(piece)
  }

  response.truncated = call.response.truncated
  :response(response)
}

// Returns none at the body's end. A claim can list this function's results, as it can't the pieces
// that the client writes to a buffer.
fn next_piece(edit call: web.Call) -> List<u8>? {
  claim web.Call.next.calls.size == 1
  claim if succeeds { web.Call.next never failed }
  claim every web.Call.next(_, piece, _) returned has_piece {
    succeeds and result == if has_piece { piece } else { none }
  }

  var piece = List<u8>()
  if call.next(edit piece) { piece } else { none }
}

// A request is left to settle just if it wasn't clearly answered. Its wait is the one that the
// answer asks for, and one whose length we don't know lasts a minute.
spec fn follows_from(aftermath: Aftermath, sent: web.SendResult, now: Moment) -> Bool {
  is_done = sent is :response(response) and 200 <= response.status <= 299
  wait = aftermath.requested_wait

  // The client doubts a few of these, such as a proxy's 499.
  is_undone = is_turned_away(sent)
    and (sent.shows_not_done() or sent is :response(busy) and busy.status == 503)
  aftermath.may_act_later == not (is_done or is_undone) and match sent {
    :response(response) => is_wait_of(wait, response, now)
    :lost(:bad_headers) => wait == 60s
    else => if sent.status() is none { wait is none } else { wait == 60s }
  }
}

// The wait honors all that the answer asks for, and is no longer than that takes.
spec fn is_wait_of(wait: Duration?, response: web.Response, now: Moment) -> Bool {
  values = response.headers.all("retry-after")
  if values.is_empty() {
    return if response.status == 429 { wait == 60s } else { wait is none }
  }

  wait is some(length) and honors(length, response, now) and any value in values {
    length == (time.parse_retry_after(value, now, forever) else 60s)
      or (response.header("date") is some(date)
        and time.parse_http(date, now) is some(there)
        and length == (time.parse_retry_after(value, there, forever) else 60s))
  }
}

// A wait until a date has to be over by the portal's clock as well as ours.
spec fn honors(wait: Duration, response: web.Response, now: Moment) -> Bool {
  values = response.headers.all("retry-after")
  every value in values {
    wait >= (time.parse_retry_after(value, now, forever) else 60s)
      and if response.header("date") is some(date) and time.parse_http(date, now) is some(there) {
        wait >= (time.parse_retry_after(value, there, forever) else 60s)
      }
  }
}

fn aftermath_of(sent: web.SendResult, now: Moment) -> Aftermath {
  claim follows_from(result, sent, now)

  :response(response) = sent else {
    // Headers that were lost may have had a wait.
    has_lost_headers = sent is :lost(:bad_headers) or sent.status() is not none
    return Aftermath {
      may_act_later: not did_nothing(sent),
      requested_wait: if has_lost_headers { allowance.window } else { none },
    }
  }

  Aftermath {
    may_act_later: not response.ok() and not did_nothing(sent),
    requested_wait: requested_wait(response, now),
  }
}

// Returns the longest wait that this answer can mean.
fn requested_wait(response: web.Response, now: Moment) -> Duration? {
  claim is_wait_of(result, response, now)

  values = response.headers.all("retry-after")
  if values.is_empty() and response.status == 429 { return allowance.window }

  portal_now = time.parse_http(response.header("date") else "", now) else now
  values.map(value => max(read_wait(value, now), read_wait(value, portal_now))).max()
}

fn read_wait(value: Str, now: Moment) -> Duration {
  time.parse_retry_after(value, now, limit: forever) else allowance.window
}

// The client's own rule also trusts some other server errors, which the portal's API doesn't.
fn did_nothing(sent: web.SendResult) -> Bool {
  if sent is :response(response) and response.status >= 500 { return is_told_to_wait(response) }

  sent.shows_not_done()
}

fn read_reply<T: Json + Owned>(sent: web.SendResult) -> T {
  claim if succeeds {
    sent is :response(response)
      and 200 <= response.status <= 299
      and (json.means(json.unmarked(response.body), result) or not json.is_lossless<T>())
  }

  kind = kind_of_failure(sent)
  :response(response) = sent else fail Trouble { kind, message: sent.describe() }
  if not response.ok() {
    fail Trouble { kind, message: "the portal answered with status {response.status}" }
  }

  if response.truncated {
    fail Trouble { kind, message: "the portal's answer broke off, or is too large" }
  }

  json.decode<T>(response.body) catch e {
    fail Trouble { kind, message: "the portal's answer can't be read: {e}" }
  }
}

fn is_told_to_wait(response: web.Response) -> Bool {
  response.status == 429 or (response.status == 503 and response.header("retry-after") is not none)
}

// Returns the kind of trouble that it is if this result has no reply that we can use.
fn kind_of_failure(sent: web.SendResult) -> TroubleKind {
  match sent {
    :response(response) if is_told_to_wait(response) => :told_to_wait
    :response(response) => match response.status {
      408 => :unavailable
      200..=299 | 500..=599 => :failed
      else => :rejected
    }
    :too_large(408 | 429, _) | :invalid(_) => :stopped
    :too_large(_, _) => :rejected
    :truncated(408 | 429, _) | :canceled(_) => :unavailable
    :truncated(_, _) | :lost(_) | :timed_out => :failed
    :not_sent(why) => if why.is_lasting() { :stopped } else { :unavailable }
  }
}

// Returns none unless this is a refusal of at least one of the claimed parts.
fn objections(sent: web.SendResult, claimed: [Part]) -> Map<Text, Text>? {
  // Each reason is one that the portal gave for that serial.
  claim if result is some(reasons) {
    sent is :response(response) and response.status == 422 and any reply: RefusalReply {
      json.means(json.unmarked(response.body), reply) and every serial: Code {
        if reasons.get(serial) is some(reason) {
          any one in reply.refused { one.reason == reason and parts.spells(one.serial, serial) }
        }
      }
    }
  }

  // No refusal of a claimed part is overlooked.
  claim every reply: RefusalReply {
    if sent is :response(response)
        and response.status == 422
        and is_utf8(json.unmarked(response.body))
        and json.means(json.unmarked(response.body), reply) {
      every one in reply.refused {
        every part in claimed {
          if parts.spells(one.serial, part.serial) {
            result is some(reasons) and reasons.has(part.serial)
          }
        }
      }
    }
  }

  :response(response) = sent else return none
  if response.status != 422 { return none }
  reply = json.decode<RefusalReply>(response.body) catch _ { return none }
  reasons = Map.of(reply.refused, one => (parts.normalize(one.serial), one.reason))
  if claimed.any(part => reasons.has(part.serial)) { reasons } else { none }
}

fn claims_by_serial(claims: [Claim]) -> Map<Text, ClaimNumber> {
  claim is_index_of(result, claims)

  var numbers = Map<Text, ClaimNumber>()
  for at, found in claims {
    invariant has_only(numbers, claims)

    for place, serial in found.serials {
      invariant every done in claims[..at] { has_all(numbers, done.serials) }
      invariant has_all(numbers, found.serials[..place])

      numbers[parts.normalize(serial)] = found.claim_number
    }
  }

  numbers
}

// Whether `numbers` has every serial in these claims, however it's spelled there, and gives each
// serial that it has the number of a claim that it's in.
spec fn is_index_of(numbers: Map<Text, ClaimNumber>, claims: [Claim]) -> Bool {
  has_only(numbers, claims) and every found in claims { has_all(numbers, found.serials) }
}

spec fn has_all(numbers: Map<Text, ClaimNumber>, spellings: [Text]) -> Bool {
  every text in spellings {
    every serial: Code {
      if parts.spells(text, serial) { numbers.has(serial) }
    }
  }
}

spec fn has_only(numbers: Map<Text, ClaimNumber>, claims: [Claim]) -> Bool {
  every serial: Code {
    if numbers.get(serial) is some(number) {
      any found in claims {
        found.claim_number == number and any text in found.serials { parts.spells(text, serial) }
      }
    }
  }
}
