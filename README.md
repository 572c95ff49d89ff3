# rma
A repair depot returns failed drives and boards to their vendors, and `rma` makes the warranty claims
(RMAs) for them. Technicians scan parts into a queue. `rma` checks their warranties, and files claims
through each vendor's portal within its request limit. It searches the portal by serial before every
claim, so that a timeout doesn't get a serial claimed twice. It then follows each claim until the vendor
makes good.

## Try it
Run `stet build`, which writes the program to tmp/main, and then run these lines in the same folder.
They start a simulated portal, which leaves every second claim unanswered, and scan and file some parts.

    python3 demo/portal.py &
    rm -rf tmp/demo    # Start with an empty queue.
    rma() { tmp/main --data tmp/demo --vendors demo/vendors.json "$@"; }
    rma scan SN-1001 HD-4T E12 2026-06-01    # serial, part number, failure code, purchase date
    rma scan SN-1002 HD-4T E12 2026-07-15
    rma scan SN-1003 HD-4T NFF 2026-09-30
    rma scan SN-1004 HD-4T DROPPED 2026-10-12
    rma file
    rma report
    kill $!

After about five seconds, they have printed this, with your own date in place of 2027-01-07.

    queued SN-1001
    queued SN-1002
    queued SN-1003
    queued SN-1004
    acme: sent SN-1001, but it isn't confirmed: no response in time
    acme: sent SN-1002, but it isn't confirmed: no response in time
    acme: found SN-1001 in claim RMA-2
    acme: found SN-1002 in claim RMA-2
    acme: refused SN-1003: no fault found
    RMA report for 2027-01-07

    Filed since 2027-01-07: 2
      SN-1001  HD-4T  E12  2026-06-01  acme claim RMA-2, 2027-01-07
      SN-1002  HD-4T  E12  2026-07-15  acme claim RMA-2, 2027-01-07

    Refused: 2
      SN-1003  HD-4T  NFF      2026-09-30  acme refused it: no fault found
      SN-1004  HD-4T  DROPPED  2026-10-12  the warranty excludes this failure code

    Waiting: 0

    Unknown to the depot: 1
      SN-0042  acme claim RMA-1

The first claim timed out, so its parts were *in doubt*: the portal might or might not have filed them.
`file` then found the claim by a search, and didn't send it again.

## Filing and reporting
`scan` queues a part, and `file` claims every queued part that its warranty covers. The queue is kept in
the folder that `--data` names, which is data/ by default. Any commands may run at once, if they use the
same folder.

`report` lists the parts filed today (or `--since DATE`), all that are refused or waiting, with the
reasons, and the serials that a portal has and the queue doesn't. It ends with any disagreements:
serials that the portals list in two or more claims, refused parts that have a claim, and filed parts
that they list only under other numbers than ours. `remove` takes out parts that were refused or
mistyped, or that a portal keeps failing on, but none that's filed or in doubt.

The exit code is 1 for a scan, removal, entry, shipment or closing that's turned away, which changes
nothing, 2 for a bad option or file, and 3 if the work with some portal couldn't be finished. A damaged
queue gives 2, whatever happened at the portals. Output that can't be written ends a command with 2, 101
or 141. It's always safe to run `file` or `track` again.

## A claim number by phone
`enter SERIAL CLAIM [--on DATE]` records a waiting or refused part as filed under that number, with the
vendor that lists its part number. It asks no portal. The part is in today's report, and from then on
is like any other filed part. **The number can't be changed,** so check it first.

- DATE is the day of the call, by default today, and becomes the claim date. It can't be in the future,
  and the warranty has to cover the part on that day, by today's vendors file.
- CLAIM is ASCII with no spaces, and keeps its case. Several parts may share a number.
- `track` asks the portal about it like any other claim. If the portal doesn't know the number, or
  doesn't list the part under it, `track` exits with 3 until the part is closed by hand.
- A part that's in doubt, which the report shows as sent but not confirmed, is turned away, since its
  portal may have filed it. Run `file` to settle that before you phone.

## Following a claim
A filed part is open until it gets an outcome. It then stays filed, and the outcome can't be changed.

| Command | What it does |
|-|-|
| `ship VENDOR CLAIM TRACKING` | Marks the claim's open, unshipped parts as shipped, and prints a packing list |
| `close SERIAL OUTCOME DETAIL` | Closes an open part, shipped or not, as `credited 84.50`, `replaced SERIAL`, `denied REASON` or `dropped REASON` |
| `track` | Asks the portals about each claim that has an open part, and closes those that have an outcome. It complains and exits with 3 if a part is missing, listed twice or invalid, or if a claim keeps failing |
| `claims` | Lists the parts to ship and those with the vendor, with their deadlines, and then the parts closed today (or `--since DATE`) and their credit. It asks no portal |

`ship` and `close` take `--on DATE`, which can't be in the future or before a part's claim date. That's
the day on which we sent the claim or phoned it in, or the filing date if that's unknown. A replacement
carries on the old part's warranty, so `scan` turns it away if it's given a later purchase date.

If `track` is cut short at a portal, say by an hourly quota, the next run takes up there and goes round.

Spaces, tabs and line ends around a claim number don't count, though its case does. If a portal pads a
number, `track` asks about the bare number, once. For a number that begins with a dash, write `ship --`.

## Vendors
vendors.json, or the file that `--vendors` names, is a list like [the demo's](demo/vendors.json).

| Field | Meaning |
|-|-|
| `name`, `portal` | A short name, and the portal's address |
| `requests_per_minute`, `parts_per_claim` | The portal's limits |
| `timeout_seconds` | How long to wait for an answer. The default is 10 |
| `settle_seconds` | How long after a timeout the portal may still file the claim, or its search still miss it. A claim that's cut off sooner gets the rest of its timeout too. The default is 60. **If this is too short, a serial can be claimed twice** |
| `warranty.days` | The term for each part number, in capitals. A part goes to the vendor that lists it |
| `warranty.excluded_failures` | Failure codes that aren't covered, in capitals. Optional |
| `ship_days`, `answer_days` | How long a part has to ship, from its claim date, and to be answered, from its shipping. Each is from 0 to 36500. The default is 30, also for a vendor that has left the file |

## Take care
These are the known gaps.

**The data folder**
- A scan from the wrong folder, or with a mistyped `--data`, starts a second queue with no warning.
- A data folder serves one account on one machine. Only the account that made a portal's lock file can
  use it, and over NFS or SMB the locks may not hold.
- Setting the clock forward can drop a wait that a portal asked for. So can renaming a vendor, since its
  waits and its count of requests stay with the old name.
- `file` and `track` say nothing of a vendor that has left the vendors file. Its parts in doubt stay
  with it until it's put back, and its open parts stay in `claims` until they're closed by hand.
- If a part in doubt has moved to another vendor, `file` may settle the doubt and exit with 0, and send
  the part only in the next run.

**Claims by phone**
- If you phone in a part that's in doubt, `enter` turns it away, and `file` may then claim it a second
  time. If its portal always fails the search for it, it can never be entered or removed.
- `enter` can't tell if somebody has already claimed the part at the portal, though the next report
  shows it. And until the number is entered, `file` may claim a waiting part again, unless the portal's
  search shows the claim by phone.
- If `file` finds a phoned claim before it's entered, its deadline counts from that day, and is too late.

**Portals**
- A portal is trusted to return no near matches. If a search for one part in doubt returns claims, and
  none has our spelling, the part is recorded for good under the first, which may be another part's.
- `track` matches serials only apart from case and the spaces around them. If a portal spells SN-0 as
  SN0, the report lists that as unknown, and the part counts as missing until it's closed by hand.
- A failure is taken for an outage only if `GET /claims` then fails too. So a portal that gives its list
  but fails everything else has its claims split, as if the parts were bad. And while its list fails, a
  bad part holds up the others, as a claim that `track` can't get does for up to three runs.
- A few bad parts can use up whole runs, and an urgent part goes behind the backlog after two timeouts,
  so a warranty can end meanwhile.
- A refusal whose reason can't be read counts as a failure, and the reason is lost.
- If an answer's headers break off, any longer wait that they asked for is cut to a minute.
- An answer of over 16 MiB always counts as broken. So does an HTTPS answer with no length, if the
  server then hangs up without closing TLS.
- `track` makes a request for each open claim, and `file` and `report` wait for it at that portal. If
  those requests keep failing, that can take hours.

**Lists and follow-up**
- A packing list can't be printed again, even if `ship` couldn't write it.
- A part that's filed after one day's report is in the next only with `--since`. Nor does `claims` show
  a closing that's dated back without it.
- A replacement that was scanned before it was recorded keeps its own purchase date.

## The portal's API
A portal needs no sign-in, and takes these requests.

| Request | Answer |
|-|-|
| `POST /search` `{"serials": […]}` | `{"claims": [{"claim_number", "serials": […]}]}`, with every claim that has one of them, and no other |
| `POST /claims` `{"parts": [{"serial", "part_number", "failure_code", "purchased"}]}` | `{"claim_number"}`, or status 422 and `{"refused": [{"serial", "reason"}]}`, which files nothing |
| `GET /claims`, then `?after=NEXT` | `{"claims": […], "next"}`, with no `next` on the last page |
| `POST /status` `{"claim_number"}` | `{"parts": [{"serial", "outcome", "detail"}]}`, all text. The outcome is `pending`, `credited`, `replaced` or `denied` |

A 4xx, or a 503 with Retry-After, means that nothing was done. Any answer may have a Retry-After. A
portal may spread its limit over the minute. `file` then learns its gap from the first few waits, and
leaves that between each search and its claim.

## What's proved, and what's tested
The numbers are those of the rules in NOTES.md. These are only tested, for all of the rules:
- **The ends of each command:** reading its arguments, working out today's date, and printing. Where a
  row is proved to be made, it's only tested that it's printed.
- **Saving:** that a change to the queue reaches its file, whole, and that runs share the file safely.
- **That anything is filed at all,** since a filer that never sent a request would keep the rules.

The tests use simulated portals with lost answers, late requests, parts that always fail, outages, limits
that are spread out, kills, power cuts, disk faults and several runs at once, and check that each covered
serial ends up in exactly one claim.

**We send no second claim (1, 2, 8).** Proved:
- Every claim that's sent follows a search of its own for its serials, whose answer had no claim in
  it at all, so it doesn't matter how the answer spells them.
- A claim is made only of parts that were queued, each once. They're marked as sent first, which puts
  them in doubt, and a save has succeeded since.
- A part leaves doubt only if its claim never left, if the portal answers that claim with a number, a
  4xx or a 503 with Retry-After, if a search finds it, or if a search finds nothing after the wait to
  settle.
- That wait is set to end exactly `settle_seconds` after the latest of these: a request's end, its
  timeout, and one timeout after this run got the portal to itself.
- Unless it was entered, a part's claim number is one that the portal's answer gave for it. A search
  finds it whatever the serial's case, and whatever spaces are around it. A claim that doesn't have
  the serial counts only if the part is in doubt, was searched for alone, and that claim came first.
- A serial has one entry in the queue. A filed part changes only by shipping or closing. A part that's
  filed or in doubt is never dropped, and any other only by `remove`.
- An answer is taken as the HTTP client read it, with nothing lost or added.

Only tested: that requests go to the right vendor's address, that every doubt gets settled, and that
reading a claim number drops just its padding. It's assumed that the portal acts within
`settle_seconds`, and that its search finds a serial that somebody filed in another spelling.
**Nothing proves that a claim by phone is a part's only one.**

**Warranties (3).** It's proved that every part in a claim that we send is under warranty on a date
that's read after any wait for the portal or the queue. Two saves still come between that and the
request, so a claim could leave just after midnight.

**Entering a part (3, 8, 11).** Proved:
- A number is taken if the part is scanned, has none, isn't in doubt, and was covered on the day of
  the call by the vendor that lists it. Otherwise no part changes.
- The part is then filed with that vendor, under that number, with no refusal or failure left. Its
  claim date is the day of the call, which isn't in the future, and its filing date is today.
- `enter` asks no portal, and saves every other part just as it read it.

**No part goes missing (4).** Proved:
- The queue that's read is what its file holds, and is new only if there's no file. Every save has all
  the parts that were just read, except those that `remove` took out.
- A portal's refusal of a part is noticed if the whole answer is as the API says, in UTF-8, and spells
  the serial as we do, apart from case and spaces around it. The reason that's recorded is one that it
  gave for that serial.
- The report makes a row for every part, except those filed before `--since`, in the right group. The
  row has the claim number, or the portal's or the warranty's reason for a refusal. A warranty's reason
  is true on a date that's read after the queue.
- A waiting part's row has the reason that was recorded for its latest failure, unless its vendor has
  left the vendors file.
- `file` counts a vendor as finished only if the queue had nothing left to send it or ask it.
- A part with two or more failures against it is never chosen ahead of one that has fewer and is still
  to be tried in that run. Its next batch is at most half as large as in the last of them, rounded up.
- A failed request counts against its parts only if the portal gave its list afterwards, if it's a
  claim none of whose parts had failed before, or if it's a search that found another spelling.
  Recording an outage changes no part's place in the order, or its size of batch.

Only tested: which failures are recorded, that claims are full again after an outage, that the other
parts do get filed and the bad one can be removed, the order by warranty, and the unknown serials.

**Double claims are reported (7).** It's proved that no serial or claim is dropped from the pages of a
portal's list that were read, and that a row is made for each serial that the lists have in two claims,
each refused part that they have in one, and each filed part that they have under another number.

Only tested: that every page is read, that each vendor's list gets to the report, which claims a row
names, the order, and that there are no other rows.

**Limits and waits (5, 6).** Proved:
- Every request waits for its turn first, and is counted afterwards.
- In a run, no minute has more requests than the limit, however late each one arrives before it's
  answered or has settled. That a request which had its turn still fits in the limiter's own count
  is checked on every call.
- A run gives no turn until every Retry-After that it has received is over, by both clocks if it's a
  date. It gives none for a minute after one that it can't read, a 429 that has none, or headers that
  broke off. The wait that's set is exactly the longest of those, and one second more.
- The record that a run leaves gives the next one its count and its waits, unless the wall clock is
  set forward. A request is noted there before it's sent.

Only tested: that the record survives being written and read back, with the right times, that runs
take turns, that each portal has just one count, that a run goes on as soon as its waits and any gap are
over, how a gap is learned, and that the HTTP client doesn't resend a request by itself.

**Each part ships and closes once (9, 10, 12).** Proved:
- A closed part never changes, and every save has it just as it was read. A part's shipment is never
  replaced.
- Shipping takes just the claim's open, unshipped parts, and closing by hand just the one open part.
  Neither can be dated in the future. Apart from that, each is refused only if there's no such part, or
  the date is before a claim date, and then no part changes.
- Otherwise a part closes only if its vendor's fresh answer about its own claim lists it exactly once,
  with that outcome, which isn't `dropped`.
- `track` counts a vendor as finished only if it went through each claim that had an open part.
- A part that's marked as sent gets that day as its claim date, and loses it if it's queued again or
  refused.
- Once a replacement is recorded, it can't be scanned with a later purchase date than any part that it
  replaced. One that was scanned earlier isn't checked.
- `claims` makes one row for each filed part, except those closed before `--since`, in its own state
  and with its deadline or closing date. Credits are added up correctly for each vendor.

Only tested: that the credits which are added up are those of the rows shown, how amounts are read,
that `ship` matches a number as `claims` shows it, that a valid answer does close its part, the
complaints, skipping a claim that fails, that every claim gets its turn when runs are cut short, which
date a refused scan names, and `late` and `due`.

**Exit code 3.** It's proved that `file` and `track` give 0 or 3 only if the queue could be read once
they were done with the portals. They then choose 3 exactly when some vendor is unfinished, and `report`
when some list is incomplete. Only vendors in the vendors file count, so parts that are open or in doubt
with one that has left don't cause it. That each result is its own vendor's, which files count as
damaged, and the other exit codes, are only tested.
