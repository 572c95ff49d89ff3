# rma
Queues a repair depot's failed parts, checks their warranties, and files RMA claims with each
vendor's portal under its request limit. It searches the portal by serial before every claim, so a
timeout never leads to a serial being claimed twice.

## Try it
`stet build` writes the program to tmp/main. demo/ has a simulated portal, which leaves every second
claim unanswered.

    cd demo
    python3 portal.py &
    rma() { ../tmp/main --data ../tmp/demo "$@"; }
    rma scan SN-1001 HD-4T E12 2026-06-01    # serial, part number, failure code, purchase date
    rma scan SN-1002 HD-4T E12 2026-07-15
    rma scan SN-1003 HD-4T NFF 2026-09-30    # The portal will refuse this one.
    rma scan SN-1004 MB-X9 E40 2024-01-10    # This one is out of warranty.
    rma file
    rma report
    rma remove SN-1003 SN-1004
    kill $!

`report` lists the parts filed today (or `--since DATE`), all that are refused or waiting, with the
reasons, and the serials that a portal has and the queue doesn't. `remove` takes out parts that were
refused or mistyped. Any commands may run at once, if they use the same `--data` folder.

The exit code is 1 for a scan or removal that's turned away, 2 for a bad option or file, and 3 if the
work with some portal couldn't be finished. It's always safe to run `file` again.

## Vendors
vendors.json, or the file that `--vendors` names, is a list like [the demo's](demo/vendors.json).

| Field | Meaning |
|-|-|
| `name`, `portal` | A short name, and the portal's address |
| `requests_per_minute`, `parts_per_claim` | The portal's limits |
| `timeout_seconds` | How long to wait for an answer. The default is 10 |
| `settle_seconds` | How long after a timeout the portal may still file the claim, or its search still miss it. The default is 60. **If this is too short, a serial can be claimed twice** |
| `warranty.days` | The term for each part number, in capitals. A part goes to the vendor that lists it |
| `warranty.excluded_failures` | Failure codes that aren't covered, in capitals. Optional |

## The portal's API
| Request | Answer |
|-|-|
| `POST /search` `{"serials": […]}` | `{"claims": [{"claim_number", "serials": […]}]}`, with every claim that has one of them, and no other |
| `POST /claims` `{"parts": [{"serial", "part_number", "failure_code", "purchased"}]}` | `{"claim_number"}`, or status 422 and `{"refused": [{"serial", "reason"}]}`, which files nothing |
| `GET /claims`, then `?after=NEXT` | `{"claims": […], "next"}`, with no `next` on the last page |

A 4xx, or a 503 with Retry-After, means that nothing was done. Any answer may have a Retry-After.

## What's proved, and what's tested
Proved:
- Every claim that's sent follows a search of its own, which reported none of its serials as claimed.
- Every part in it is under warranty on the date that was read after waiting for the portal's turn.
- A claim is made only of parts that were queued, each once, and they're marked as sent first.
- A serial has one entry in the queue. No change to the queue alters a filed part or drops one that's
  in doubt, and only `remove` drops any other.

Only tested, against simulated portals with lost answers, late requests, kills, power cuts, disk
faults and several runs at once:
- That the portal ends up with each covered serial in exactly one claim. This also takes waiting for
  a claim to settle, reading the portal's answers and saving the queue, none of which is proved.
- That request limits and waits are kept, also from one run to the next.
- The local date, the grouping into claims, and the report.
