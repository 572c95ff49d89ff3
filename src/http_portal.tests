// These tests script a portal's bytes and timing, on simulated sockets.
import client
import fake_net
import system { FakeDisk }
import test_peers { Step, response_steps, with_peers }
import ./samples { acme, drive }

with fake_net, Http = client.new_pool(), Fs, Disk, FileInfo, FileControl = FakeDisk.new()

data Heard { second: Int, request: Text }

// Runs `story` against a portal that gives these replies in order, and returns what it heard.
fn with_script(replies: [List<Step>], story: concurrent fn(edit HttpPortal)) -> List<Heard> {
  var heard = List<Heard>()
  outcome = with_peers(
    1h,
    [test_peers.Server { port: 80 }],
    [],
    (event, received) => {
      request = test_peers.read_http_message(edit received) else return []
      heard.push(Heard { second: event.at_ms / 1000, request })
      replies.get(heard.size - 1) else panic("the portal got a request too many")
    },
    () => {
      var connection = HttpPortal.open("data", acme()) catch e { panic("{e}") }
      story(edit connection)
    },
  )
  expect outcome.result is not none and outcome.unfinished_steps.is_empty()
  expect heard.size == replies.size
  heard
}

fn reply(status: Int, body: Str) -> List<Step> { response_steps(5, status, body) }

fn asks_to_wait(status: Int, wait: Str) -> List<Step> {
  [test_peers.send(5, "HTTP/1.1 {status} Busy\r\nretry-after: {wait}\r\ncontent-length: 0\r\n\r\n")]
}

const silence: List<Step> = []
const no_claims = `{"claims":[]}`

test "a claim is filed, and then a search finds it" {
  replies = [
    reply(201, `{"claim_number":"RMA-7"}`),
    reply(200, `{"claims":[{"claim_number":"RMA-7","serials":[" a1"]}]}`),
  ]
  heard = with_script(replies, (edit connection) => with Portal = edit connection {
    expect Portal.file([drive("A1")]) == :filed("RMA-7")
    expect Portal.search(["A1", "A2"]) is :found(claims) and claims.keys() == ["A1"]
  })

  expect heard[0].request.starts_with("POST /claims ")
  expect heard[0].request.ends_with(
    `{"parts":[{"serial":"A1","part_number":"HD-4T","failure_code":"E12","purchased":"2026-06-01"}]}`
  )
  expect heard[1].request.starts_with("POST /search ")
  expect heard[1].request.ends_with(`{"serials":["A1","A2"]}`)
}

test "a claim with no clear answer may have been filed, and is left to settle" {
  hang_up: List<Step> = [Step { action: :close }]
  answer = each(
    silence,
    hang_up,
    reply(500, ""),
    reply(503, ""),
    reply(504, ""),
    reply(201, "<html>"),
    reply(201, `{"claim_number":""}`),
  )
  heard = with_script([answer, reply(200, no_claims)], (edit connection) => {
    with Portal = edit connection {
      expect Portal.file([drive("A1")]) is :perhaps_filed(Trouble { kind: :failed, .. })
      expect Portal.settle() == :settled
      expect Portal.search(["A1"]) is :found(_)
    }
  })

  expect heard[1].second == 40  // That's the timeout, and then the time to settle.
}

test "a portal that throttles gets the wait that it asks for, or else a whole window" {
  (answer, next_second) = each(
    (asks_to_wait(429, "90"), 91),
    (asks_to_wait(503, "90"), 91),
    (reply(429, ""), 61),
    (asks_to_wait(429, "soon"), 61),
  )
  heard = with_script([answer, reply(200, no_claims)], (edit connection) => {
    with Portal = edit connection {
      expect Portal.file([drive("A1")]) is :not_filed(Trouble { kind: :told_to_wait, .. })
      expect Portal.search(["A1"]) is :found(_)
    }
  })

  expect heard[1].second == next_second
}

test "a very long wait ends the run's work, whether it's given as seconds or as a date" {
  wait = each("3600", "99999999999999999999", "Fri, 31 Dec 9999 23:59:59 GMT")
  _ = with_script([asks_to_wait(429, wait)], (edit connection) => with Portal = edit connection {
    expect Portal.search(["A1"]) is :trouble(_)
    expect Portal.search(["A1"]) is :trouble(trouble)
      and trouble.kind is :long_wait
      and trouble.message.contains("asked us to wait")
  })

  expect Pacer.open("data", acme()).wait_for_turn() fails pacing.LongWait { .. }
}

test "a refusal counts only if it names one of the parts" {
  refusal = reply(422, `{"refused":[{"serial":"a2","reason":"seal broken"}]}`)
  _ = with_script([refusal, refusal], (edit connection) => with Portal = edit connection {
    expect Portal.file([drive("A1"), drive("A2")]) is :refused(reasons)
      and reasons.get("A2") == "seal broken"
    expect Portal.file([drive("A1")]) is :not_filed(Trouble { kind: :rejected, .. })
  })
}

test "a refusal may begin with a byte-order mark, as any other answer may" {
  refusal = reply(422, "\u{feff}" + `{"refused":[{"serial":"A1","reason":"seal broken"}]}`)
  _ = with_script([refusal], (edit connection) => with Portal = edit connection {
    expect Portal.file([drive("A1")]) is :refused(reasons) and reasons.get("A1") == "seal broken"
  })
}

test "a search that fails never shows a serial as unclaimed" {
  answer = each(
    silence,
    reply(404, no_claims),
    reply(500, no_claims),
    reply(200, "\{}"),
    reply(200, `{"claims":null}`),
    reply(200, `{"claims":[{"claim_number":"RMA-7"}]}`),
  )
  _ = with_script([answer], (edit connection) => with Portal = edit connection {
    expect Portal.search(["A1"]) is :trouble(_)
  })
}

test "a search whose claims have none of our spellings gives the first of them" {
  serials = each("[]", `["A1\u00a0"]`, `["A-001"]`)
  body = `{"claims":[{"claim_number":"RMA-7","serials":?},{"claim_number":"RMA-2","serials":?}]}`
  _ = with_script([reply(200, body.replace("?", serials))], (edit connection) => {
    with Portal = edit connection { expect Portal.search(["A1"]) == :respelled("RMA-7") }
  })
}

test "a search that's cut off isn't sent again behind the pacer's back" {
  head = "HTTP/1.1 200 OK\r\ncontent-length: {no_claims.size}\r\n\r\n"
  stay_connected: List<Step> = [test_peers.send(5, head + no_claims)]
  hang_up: List<Step> = [Step { action: :close }]
  _ = with_script([stay_connected, hang_up], (edit connection) => with Portal = edit connection {
    expect Portal.search(["A1"]) is :found(_)
    expect Portal.search(["A1"]) is :trouble(_)
  })
}

test "a wait is honored even if the answer that asks for it breaks off" {
  (head, next_second) = each(
    ("HTTP/1.1 429 Busy\r\nretry-after: 90\r\ncontent-length: 50\r\n\r\nslow", 91),
    ("HTTP/1.1 503 Busy\r\nretry-after: 90\r\ncontent-length: 50\r\n\r\nslow", 91),
    ("HTTP/1.1 429 Busy\r\ncontent-length: 50\r\n\r\nslow", 61),
    ("HTTP/1.1 429 Busy\r\nretry-af", 61),
    ("HTTP/1.1 201 Created\r\nretry-after: 45\r\ncontent-length: 50\r\n\r\n\{", 46),
  )
  broken: List<Step> = [test_peers.send(5, head), Step { action: :close }]
  heard = with_script([broken, reply(200, no_claims)], (edit connection) => {
    with Portal = edit connection {
      expect Portal.file([drive("A1")]) is :not_filed(_) | :perhaps_filed(_)
      expect Portal.search(["A1"]) is :found(_)
    }
  })

  expect heard[1].second == next_second
}

test "a wait is honored by the portal's clock, in any header, and even if it can't be read" {
  (answer, next_second) = each(
    (asks_to_wait(429, "Sat, 01 Jan 2000 00:01:30 GMT\r\ndate: Sat, 01 Jan 2000 00:00:00 GMT"), 91),
    (asks_to_wait(429, "1\r\nretry-after: 90"), 91),
    (asks_to_wait(503, "soon"), 61),
  )
  heard = with_script([answer, reply(200, no_claims)], (edit connection) => {
    with Portal = edit connection {
      expect Portal.search(["A1"]) is :trouble(_)
      expect Portal.search(["A1"]) is :found(_)
    }
  })

  expect heard[1].second == next_second
}

test "a list whose answer breaks off is followed by a wait too" {
  (head, next_second) = each(
    ("HTTP/1.1 429 Busy\r\nretry-after: 45\r\ncontent-le", 61),
    ("HTTP/1.1 200 OK\r\nretry-after: 90\r\ncontent-length: 50\r\n\r\n\{", 91),
  )
  broken: List<Step> = [test_peers.send(5, head), Step { action: :close }]
  heard = with_script([broken, reply(200, no_claims)], (edit connection) => {
    with Portal = edit connection {
      expect Portal.list(none) is :trouble(_)
      expect Portal.list(none) is :page(_)
    }
  })

  expect heard[1].second == next_second
}

// One Retry-After header in a generated answer.
data Wait { seconds: u8, is_date: Bool }

type Waits = List<Wait> where 1 <= it.size <= 3
type Operation = search | file | list | status

test "whatever the answer, and wherever it breaks off, the portal gets the wait that it sent" (
  operation: Operation,
  waits: Waits,
  portal_lag_seconds: u8,
  bytes_lost: u8,
) {
  status = each(200, 404, 429, 500, 503)
  portal_now = Clock.now() - 1s * Int(portal_lag_seconds)
  var answer = "HTTP/1.1 {status} X\r\ndate: {time.format_http(portal_now)}\r\n"
  for wait in waits {
    end = time.format_http(portal_now + 1s * Int(wait.seconds))
    answer.add("retry-after: {if wait.is_date { end } else { "{wait.seconds}" }}\r\n")
  }

  body = no_claims.pad_end(100)
  answer.add("content-length: {body.size}\r\n\r\n{body}")
  arrived = answer.first_bytes(max(answer.size - bytes_lost, 1))
  steps: List<Step> = [test_peers.send(5, arrived), Step { action: :close }]
  heard = with_script([steps, reply(200, no_claims)], (edit connection) => {
    with Portal = edit connection {
      match operation {
        :search => _ = Portal.search(["A1"])
        :file => _ = Portal.file([drive("A1")])
        :list => _ = Portal.list(none)
        :status => _ = Portal.status("RMA-7")
      }

      expect Portal.search(["A1"]) is :found(_)
    }
  })

  longest = waits.map(wait => Int(wait.seconds)).max() else panic("there's at least one")
  has_headers = bytes_lost <= body.size
  expect heard[1].second >= if has_headers { longest } else { 60 }
}

test "the parts are suspected of any failure, unless the portal was busy or never got them" {
  (answer, kind, is_suspected): (List<Step>, TroubleKind, Bool) = each(
    (reply(400, ""), :rejected, true),
    (reply(500, ""), :failed, true),
    (reply(503, ""), :failed, true),
    (reply(200, "<html>"), :failed, true),
    (silence, :failed, true),
    (reply(408, ""), :unavailable, false),
    (reply(429, ""), :told_to_wait, false),
    (asks_to_wait(503, "5"), :told_to_wait, false),
  )
  _ = with_script([answer], (edit connection) => with Portal = edit connection {
    expect Portal.search(["A1"]) is :trouble(trouble)
      and trouble.kind == kind
      and trouble.kind.suspects_parts == is_suspected
  })

  expect not kind_of_failure(:not_sent(:denied)).suspects_parts
}

test "of the server's errors, only a 503 that asks for a wait shows that nothing was filed" {
  status = each(500..512)
  _ = with_script([asks_to_wait(status, "5")], (edit connection) => with Portal = edit connection {
    answer = Portal.file([drive("A1")])
    expect if status == 503 { answer is :not_filed(_) } else { answer is :perhaps_filed(_) }
  })
}

test "a claim's status has each part that the portal lists, with whatever of it is text" {
  listed: [Str] = [
    `{"serial":" a1","outcome":"credited","detail":"84.50"}`,
    `{"serial":"A1","outcome":"credited","detail":84.50}`,
    `{"serial":"A2","outcome":null}`,
  ]
  answer = reply(200, `{"parts":[?]}`.replace("?", listed.join(",")))
  heard = with_script([answer], (edit connection) => with Portal = edit connection {
    expect Portal.status("rma 7") == :parts([
      PartStatus { serial: "A1", outcome: "credited", detail: "84.50" },
      PartStatus { serial: "A1", outcome: "credited", detail: none },
      PartStatus { serial: "A2", outcome: none, detail: none },
    ])
  })

  expect heard[0].request.starts_with("POST /status ")
  expect heard[0].request.ends_with(`{"claim_number":"rma 7"}`)
}

test "a request for a status that fails says nothing about the parts" {
  denial = `{"parts":[{"serial":"A1","outcome":"denied","detail":"no"}]}`
  answer = each(
    silence,
    reply(404, denial),
    reply(500, denial),
    reply(200, "\{}"),
    reply(200, denial.replace(`"A1"`, "1")),
  )
  _ = with_script([answer], (edit connection) => with Portal = edit connection {
    expect Portal.status("RMA-7") is :trouble(_)
  })
}
