# rma
A repair depot returns failed drives and boards to their vendors, and `rma` makes the warranty claims
(RMAs) for them. Technicians scan parts into a queue. `rma` checks their warranties, and files claims
through each vendor's portal within its request limit. It searches the portal by serial before every
claim, so that a timeout doesn't get a serial claimed twice. It then follows each claim until the vendor
makes good.

## Try it
Run `stet build`, which writes the program to tmp/main, and then run these lines in the same folder.
They start a simulated portal, which leaves every second claim unanswered, and scan and file some parts.

    python3 demo/portal.py &
    rm -rf tmp/demo    # Start with an empty queue.
    rma() { tmp/main --data tmp/demo --vendors demo/vendors.json "$@"; }
    rma scan SN-1001 HD-4T E12 2026-06-01    # serial, part number, failure code, purchase date
    rma scan SN-1002 HD-4T E12 2026-07-15
    rma scan SN-1003 HD-4T NFF 2026-09-30
    rma scan SN-1004 HD-4T DROPPED 2026-10-12
    rma file
    rma report
    kill $!

After about five seconds, they have printed this, with your own date in place of 2027-01-07.

    queued SN-1001
    queued SN-1002
    queued SN-1003
    queued SN-1004
    acme: sent SN-1001, but it isn't confirmed: no response in time
    acme: sent SN-1002, but it isn't confirmed: no response in time
    acme: found SN-1001 in claim RMA-2
    acme: found SN-1002 in claim RMA-2
    acme: refused SN-1003: no fault found
    RMA report for 2027-01-07

    Filed since 2027-01-07: 2
      SN-1001  HD-4T  E12  2026-06-01  acme claim RMA-2, 2027-01-07
      SN-1002  HD-4T  E12  2026-07-15  acme claim RMA-2, 2027-01-07

    Refused: 2
      SN-1003  HD-4T  NFF      2026-09-30  acme refused it: no fault found
      SN-1004  HD-4T  DROPPED  2026-10-12  the warranty excludes this failure code

    Waiting: 0

    Unknown to the depot: 1
      SN-0042  acme claim RMA-1

The first claim timed out, so its parts were *in doubt*: the portal might or might not have filed them.
`file` then found the claim by a search, and didn't send it again.

## Filing and reporting
`scan` queues a part, and `file` claims every queued part that its warranty covers. The queue is kept in
the folder that `--data` names, which is data/ by default. Any commands may run at once, if they use the
same folder.

`report` lists the parts filed today (or `--since DATE`), all that are refused or waiting, with the
reasons, and the serials that a portal has and the queue doesn't. It ends with any disagreements:
serials that the portals list in two or more claims, refused parts that have a claim, and filed parts
that they list only under other numbers than ours. `remove` takes out parts that were refused or
mistyped, or that a portal keeps failing on, but none that's filed or in doubt.

The exit code is 1 for a scan, removal, entry, shipment or closing that's turned away, which changes
nothing, 2 for a bad option or file, and 3 if the work with some portal couldn't be finished. A damaged
queue gives 2, whatever happened at the portals. Output that can't be written ends a command with 2, 101
or 141. It's always safe to run `file` or `track` again.

## A claim number by phone
`enter SERIAL CLAIM [--on DATE]` records a waiting or refused part as filed under that number, with the
vendor that lists its part number. It asks no portal. The part is in today's report, and from then on
is like any other filed part. **The number can't be changed,** so check it first.

- DATE is the day of the call, by default today, and becomes the claim date. It can't be in the future,
  and the warranty has to cover the part on that day, by today's vendors file.
- CLAIM is ASCII with no spaces, and keeps its case. Several parts may share a number.
- `track` asks the portal about it like any other claim. If the portal doesn't know the number, or
  doesn't list the part under it, `track` exits with 3 until the part is closed by hand.
- A part that's in doubt, which the report shows as sent but not confirmed, is turned away, since its
  portal may have filed it. Run `file` to settle that before you phone.

## Following a claim
A filed part is open until it gets an outcome. It then stays filed, and the outcome can't be changed.

| Command | What it does |
|-|-|
| `ship VENDOR CLAIM TRACKING` | Marks the claim's open, unshipped parts as shipped, and prints a packing list |
| `close SERIAL OUTCOME DETAIL` | Closes an open part, shipped or not, as `credited 84.50`, `replaced SERIAL`, `denied REASON` or `dropped REASON` |
| `track` | Asks the portals about each claim that has an open part, and closes those that have an outcome. It complains and exits with 3 if a part is missing, listed twice or invalid, or if a claim keeps failing |
| `claims` | Lists the parts to ship and those with the vendor, with their deadlines, and then the parts closed today (or `--since DATE`) and their credit. It asks no portal |

`ship` and `close` take `--on DATE`, which can't be in the future or before a part's claim date. That's
the day on which we sent the claim or phoned it in, or the filing date if that's unknown. A replacement
carries on the old part's warranty, so `scan` turns it away if it's given a later purchase date.

If `track` is cut short at a portal, say by an hourly quota, the next run takes up there and goes round.

Spaces, tabs and line ends around a claim number don't count, though its case does. If a portal pads a
number, `track` asks about the bare number, once. For a number that begins with a dash, write `ship --`.

## Vendors
vendors.json, or the file that `--vendors` names, is a list like [the demo's](demo/vendors.json).

| Field | Meaning |
|-|-|
| `name`, `portal` | A short name, and the portal's address |
| `requests_per_minute`, `parts_per_claim` | The portal's limits |
| `timeout_seconds` | How long to wait for an answer. The default is 10 |
| `settle_seconds` | How long after a timeout the portal may still file the claim, or its search still miss it. A claim that's cut off sooner gets the rest of its timeout too. The default is 60. **If this is too short, a serial can be claimed twice** |
| `warranty.days` | The term for each part number, in capitals. A part goes to the vendor that lists it |
| `warranty.excluded_failures` | Failure codes that aren't covered, in capitals. Optional |
| `ship_days`, `answer_days` | How long a part has to ship, from its claim date, and to be answered, from its shipping. Each is from 0 to 36500. The default is 30, also for a vendor that has left the file |

## Take care
These are the known gaps.

**The data folder and the vendors file**
- A scan from the wrong folder, or with a mistyped `--data`, starts a second queue with no warning.
- A data folder serves one account on one machine. Only the account that made a portal's lock file can
  use it, and over NFS or SMB the locks may not hold.
- Setting the clock forward can drop a wait that a portal asked for. So can renaming a vendor, since its
  waits and its count of requests stay with the old name.
- `file` and `track` say nothing of a vendor that has left the vendors file. Its parts in doubt stay
  with it until it's put back, and its open parts stay in `claims` until they're closed by hand.
- Two host names for one portal get a limit each.
- If a part in doubt has moved to another vendor, `file` may settle the doubt and exit with 0, and send
  the part only in the next run.

**Claims by phone**
- If you phone in a part that's in doubt, `enter` turns it away, and `file` may then claim it a second
  time. If its portal always fails the search for it, it can never be entered or removed.
- `enter` can't tell if somebody has already claimed the part at the portal, though the next report
  shows it. And until the number is entered, `file` may claim a waiting part again, unless the portal's
  search shows the claim by phone.
- If `file` finds a phoned claim before it's entered, its deadline counts from that day, and is too late.

**Portals**
- A claim that somebody else files between our search and our claim is missed.
- A portal is trusted to return no near matches. If a search for one part in doubt returns claims, and
  none has our spelling, the part is recorded for good under the first, which may be another part's.
- `track` matches serials only apart from case and the spaces around them. If a portal spells SN-0 as
  SN0, the report lists that as unknown, and the part counts as missing until it's closed by hand.
- A failure is taken for an outage only if `GET /claims` then fails too. So a portal that gives its list
  but fails everything else has its claims split, as if the parts were bad. And while its list fails, a
  bad part holds up the others, as a claim that `track` can't get does for up to three runs.
- A few bad parts can use up whole runs, and an urgent part goes behind the backlog after two timeouts,
  so a warranty can end meanwhile.
- A refusal whose reason can't be read counts as a failure, and the reason is lost.
- If an answer's headers break off, any longer wait that they asked for is cut to a minute.
- An answer of over 16 MiB always counts as broken. So does an HTTPS answer with no length, if the
  server then hangs up without closing TLS.
- `track` makes a request for each open claim, and `file` and `report` wait for it at that portal. If
  those requests keep failing, that can take hours.

**Lists and follow-up**
- A packing list can't be printed again, even if `ship` couldn't write it.
- A part that's filed after one day's report is in the next only with `--since`. Nor does `claims` show
  a closing that's dated back without it.
- A replacement that was scanned before it was recorded keeps its own purchase date.

## The portal's API
A portal needs no sign-in, and takes these requests.

| Request | Answer |
|-|-|
| `POST /search` `{"serials": […]}` | `{"claims": [{"claim_number", "serials": […]}]}`, with every claim that has one of them, and no other |
| `POST /claims` `{"parts": [{"serial", "part_number", "failure_code", "purchased"}]}` | `{"claim_number"}`, or status 422 and `{"refused": [{"serial", "reason"}]}`, which files nothing |
| `GET /claims`, then `?after=NEXT` | `{"claims": […], "next"}`, with no `next` on the last page |
| `POST /status` `{"claim_number"}` | `{"parts": [{"serial", "outcome", "detail"}]}`, all text. The outcome is `pending`, `credited`, `replaced` or `denied` |

A 4xx, or a 503 with Retry-After, means that nothing was done. Any answer may have a Retry-After. A
portal may spread its limit over the minute. `file` then learns its gap from the first few waits, and
leaves that between each search and its claim.

## What's proved, and what's only tested
These rules are proved for every input.

- **We send no second claim.** Each claim follows a search that found none for its serials, and its parts
  are saved as in doubt before it's sent. They leave doubt only if the claim never left, the portal
  clearly answers it, a search finds it, or a search finds nothing after `settle_seconds`. We trust the
  portal to act within that time, and to find what it has. Nothing proves this of a claim by phone.
- **Only covered parts are claimed.** The date is read just before a claim is sent, so one could still
  leave just after midnight. An entered part was covered on the day of the call.
- **No part goes missing.** Only `remove` takes a part out of the queue, and never one that's filed or in
  doubt. The report makes a row for every part but those filed before `--since`, in the right group.
- **Double claims are reported.** The report makes a row for each disagreement in the pages that were
  read. That every page is read, and reaches the report, is only tested.
- **A run keeps a portal's limit and its waits.** Every request waits for its turn, and no minute has
  more than the limit. That a request also fits the limiter's own count is checked on every call. That
  runs take turns, and that the file passes their counts and waits on, is only tested.
- **A part ships once and closes once.** It closes only by hand, or as its portal's answer about its own
  claim says. `claims` makes one row for each open part, with the right deadline.

The rest is only tested, or proved only in part. In particular, tests alone show that anything gets filed
at all, that every doubt is settled, that bad parts are picked out and that `track` reaches every claim.
They also cover reading the arguments and the date, printing, saving each change whole while other runs
share the queue, and sending each request just once and to the right address. They use simulated portals
with lost answers, outages and spread-out limits, and add kills, power cuts and disk faults.

`stet prove --list-claims` lists all that's proved, and `stet test --scripts` runs the tests. Those that
run whole commands are in src/end_to_end/. NOTES.md has the finer rules.
