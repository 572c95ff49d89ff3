// The portals of two vendors, acme and bolt, with the API in README.md.
import json { Json }
import server/scenarios { FakeResponse, PeerRequest, Peers }
import ../parts { Part }

// A portal files whatever it's sent, so the rules that protect it are checked at every request.
pub data FakePortal {
  claims: List<Claim> = [],
  arrivals: List<MonotonicTime> = [],
  searched: List<Text> = [],       // the serials of the last request, if that was a search
  throttle_for: Duration? = none,  // the wait to ask for at the next claim
  objection: Text? = none,         // a serial to refuse
  faults: List<Fault> = [],
  outage: Outage? = none,
  drops_dashes: Bool = false,  // from the serials in its answers
  closed_until: MonotonicTime = MonotonicTime.distant_past(),
  filing_takes: Duration = 0s,  // until then, a search misses the claim
  claim_status: Int = 201,      // of a claim that it files. With 0, it hangs up
  filed_at: Map<Text, MonotonicTime> = Map(),
  list_fails_at: Int? = none,  // the position of the first claim on a page that it can't give
  statuses: Map<Text, List<PartStatus>> = Map(),  // by claim number
  asked: List<Text> = [],  // the claims whose status it has given
  heard: Set<Text> = Set(),  // those too whose status it has failed to give, unless it was down
  requests_per_minute: Int = 3,
  bucket: Bucket? = none,
  quota: Size? = none,        // how many more requests it takes before it asks for an hour's wait
  next_number: Text? = none,  // for the next claim that it files
}

// The portal takes a burst of requests at once, and then one for each gap that passes.
pub data Bucket { gap: Duration, burst: Int, full_at: MonotonicTime = MonotonicTime.distant_past() }

// Takes a request, or else returns how long it is until it would.
fn Bucket.wait_at(edit self, now: MonotonicTime) -> Duration? {
  free_at = @full_at - @gap * (@burst - 1)
  if now < free_at { return free_at - now }
  @full_at = max(@full_at, now) + @gap
  none
}

// The portal answers this status to every request for this path that has this serial in it.
pub data Fault { path: Text, serial: Text, status: u16 }

// After some requests, the portal answers this status to so many more, whatever they are.
pub data Outage { start: Size, length: Size, status: Int }

pub data Claim is Json { claim_number: Text, serials: List<Text> }
data Search is Json { serials: List<Text> }
data NewClaim is Json { parts: List<Part> }
data Claims is Json { claims: List<Claim>, next: Text? = none }
data StatusRequest is Json { claim_number: Text }
pub data PartStatus is Json { serial: Text, outcome: Text, detail: Text }
data Statuses is Json { parts: List<PartStatus> }

pub shared type FakePortals {
  pub acme: FakePortal = FakePortal {},
  pub bolt: FakePortal = FakePortal {},
}

pub FakePortals is Peers {
  fn respond(edit self, request: PeerRequest) -> FakeResponse {
    edit fake = if request.peer == "acme" { @acme } else { @bolt }
    fake.respond(request) catch e { panic("the request can't be read: {e}") }
  }
}

fn FakePortal.respond(edit self, request: PeerRequest) -> FakeResponse {
  now = Clock.monotonic()
  @arrivals.push(now)
  expect @arrivals.count(at => now - at <= 1m) <= @requests_per_minute
  expect now >= @closed_until

  searched = replace(edit @searched, [])
  if @quota is some(left) {
    if left == 0 { return @throttle(now, 1h) }
    @quota = left - 1
  }

  if edit @bucket is some(bucket) and bucket.wait_at(now) is some(pause) {
    return @throttle(now, pause)
  }

  if @outage is some(outage) and 0 < @arrivals.size - outage.start <= outage.length {
    return FakeResponse { status: outage.status }
  }

  if request.route == ["POST", "status"] {
    _ = @heard.add(json.decode<StatusRequest>(request.body).claim_number)
  }

  for fault in @faults {
    if request.route == ["POST", fault.path] and request.body.contains("\"{fault.serial}\"") {
      return FakeResponse { status: fault.status }
    }
  }

  match request.route {
    ["POST", "search"] => {
      @searched = json.decode<Search>(request.body).serials
      var found = @claims.filter(one => one.serials.any(serial => @searched.has(serial)))
      found.retain(one => (@filed_at.get(one.claim_number) else now) <= now)
      FakeResponse { body: json.encode(Claims { claims: @respell(found) }) }
    }
    ["POST", "claims"] => {
      serials: List<Text> = json.decode<NewClaim>(request.body).parts.map(part => part.serial)
      expect serials.all(serial => searched.has(serial) and not @serials().has(serial))
      if @throttle_for.take() is some(pause) { return @throttle(now, pause) }

      if @objection is some(serial) and serials.has(serial) {
        body = `{"refused":[{"serial":"SERIAL","reason":"seal broken"}]}`.replace("SERIAL", serial)
        return FakeResponse { status: 422, body }
      }

      claim_number = @next_number.take() else "{request.peer.upper_ascii()}-{@claims.size + 1}"
      filed = Claim { claim_number, serials }
      @claims.push(filed)
      @filed_at[filed.claim_number] = now + @filing_takes
      FakeResponse { status: @claim_status, body: json.encode(filed) }
    }
    ["GET", "claims"] => {
      start = (request.query.get("after") else "claim #0").trim_prefix("claim #").to_int()
        else panic("that's not a cursor")
      if start == @list_fails_at { return FakeResponse { status: 500 } }
      page = @claims[start..].first_items(2)
      next: Text? = if start + 2 < @claims.size { "claim #{start + 2}" } else { none }
      FakeResponse { body: json.encode(Claims { claims: @respell(page), next }) }
    }
    ["POST", "status"] => {
      number = json.decode<StatusRequest>(request.body).claim_number
      @asked.push(number)
      listed = @statuses.get(number) else return FakeResponse { status: 404 }
      FakeResponse { body: json.encode(Statuses { parts: listed }) }
    }
    else => FakeResponse { status: 404 }
  }
}

fn FakePortal.throttle(edit self, now: MonotonicTime, pause: Duration) -> FakeResponse {
  seconds = pause.micros().ceil_div(1_000_000)
  @closed_until = now + 1s * seconds
  FakeResponse { status: 429, headers: [("retry-after", "{seconds}")] }
}

fn FakePortal.respell(self, claims: [Claim]) -> List<Claim> {
  if not @drops_dashes { return copy claims }
  claims.map(one => Claim { ..one, serials: one.serials.map(serial => serial.replace("-", "")) })
}

// ## Setting a portal up, and looking at it

pub fn FakePortal.serials(self) -> List<Text> { @claims.flat_map(one => one.serials) }

pub fn FakePortal.file_by_hand(edit self, claim_number: Text, serials: List<Text>) {
  @claims.push(Claim { claim_number, serials })
}

// Each row is a serial, an outcome and a detail, with commas between them.
pub fn FakePortal.set_status(edit self, number: Text, rows: [Str]) {
  @statuses[number] = rows.map(row => {
    [serial, outcome, detail] = row.split(',').list() else panic("a row has three fields")
    PartStatus { serial, outcome, detail }
  })
}

// Returns each claim's serials, with spaces between them.
pub fn FakePortal.parcels(self) -> List<Text> { @claims.map(one => one.serials.join(" ")) }
