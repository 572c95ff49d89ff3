# Notes

## Open questions
- **Should `file` sit through a portal's gap of over five minutes?** One run was to file everything
  "whatever the gap", but a run leaves any portal that asks for so long a wait. We kept that, since a
  limit per minute can't be spread more thinly than one request a minute. A portal that takes only one
  request every six minutes gets no claim.

## Rules that must always hold
1. No serial is ever part of two claims, at the portal or in the queue.
2. A claim is refiled only after a search shows that its serials are unclaimed.
3. Only parts that are within their warranty term are filed. A part is entered only if its warranty
   covered it on its claim date.
4. No scanned part goes missing: it's filed, or it's reported with the reason why it isn't.
5. A portal never gets more requests than its limit in any window, even from several runs, of any
   commands.
6. When a portal asks us to wait, it gets no request until that time is over.
7. A double claim that the portals list is always in the report, and so is a filed part that they
   list under another number than ours.
8. A part in doubt gets a claim number only from its portal's answer about it.
9. Every filed part is in exactly one state: to ship, with the vendor, or closed.
10. A part closes only once, by hand or by its own portal's answer about its own claim. It then stays
    filed, and its outcome never changes.
11. Entering a part changes no other part.
12. `ship` takes any claim number as `claims` shows it, and leaves none of its open, unshipped parts
    behind.

## Other rules
The owner has decided these:
- The portal's API is the one in README.md, with no sign-in.
- A portal acts on a request within `settle_seconds` of its timeout. Rule 1 depends on that.
- If an answer's headers, or a redirect's body, break off, we wait a minute, and miss any longer wait
  that they had. Headers that stall look like any other timeout, and get only the wait to settle.
- Other people's claims are found by the search, unless one is filed between our search and our
  claim. Their requests aren't counted against the limit. Only the part's own vendor is searched.
- A portal may change a serial's case, or put spaces around it. If a search returns claims that have
  none of the serials that we asked about, we take it that the portal spells one differently. Parts
  in doubt are then searched for one by one, and one whose own search returns such claims is filed
  under the first. A part that isn't in doubt waits with that reason.
- A part that a portal always fails on never counts as refused. It waits with that reason, and `file`
  exits with 3, until it's filed, entered or removed, or its warranty ends.
- An urgent part doesn't keep its place when it fails. After two failures at a working portal, even
  plain timeouts, it goes behind the whole backlog, where its warranty could end.
- The daily report starts at midnight, so a part that's filed after one day's report is in the next
  only with `--since`.
- The report's disagreements are sorted by serial, and their claims follow the vendors file and then
  the portal's list. A claim that's listed twice counts once. They don't depend on `--since`, and
  change neither the queue nor the exit code. With none, the section is left out.
- A filed part, open or closed, is a disagreement if the portals list it only under other numbers than
  ours, and its row then ends with ours. Only the numbers are compared, and not the vendors' names. A
  part that no portal lists gets no row.
- A vendor's name identifies its portal. So two host names for one portal get a limit each.
- The wall clock is trusted between runs. Setting it back lengthens a wait of over five minutes by as
  much, until the vendor's .json file in data/portals/ is deleted. Deleting it is also the only way
  out of a Retry-After of years.
- The purchase date is day 0 of a term, and its last day is covered, so a 365-day term covers days 0
  to 365. The day that counts is the one on which the claim is sent or phoned in, not the scan's.
- A serial names one part in the whole depot, whatever its vendor. So a part that fails again after a
  repair can't be claimed a second time.
- A failed `GET /claims` is taken for an outage. At a portal whose list fails while the rest works, a
  bad part or claim holds up the others until the list works.
- A part has to ship within `ship_days` of its claim date, and be answered within `answer_days` of its
  shipping, by today's vendors file. The start is day 0, and the last day is in time.
- The claim date is the day on which we sent that claim or phoned it in, or the filing date where
  that's unknown.
- A shipment or a closing by hand can't be dated in the future, or before a part's claim date.
- A recorded replacement can't be scanned with a later purchase date than the earliest of the parts
  that it replaced. One that's already in the queue is left alone.
- `track` closes a part only if the answer lists it once, with a valid outcome other than `dropped`.
- After `track` is cut short at a portal, the next run takes up at that claim and goes round. After a
  run that got all the way round, it starts from the claim whose open part was scanned first.
- `track` says nothing of open parts whose vendor has left the vendors file. They stay in `claims`
  until they're closed by hand.
- `enter` files a waiting or refused part with the vendor that lists its part number, if today's
  vendors file covers it on the day of the call. That day can't be in the future. The number keeps its
  case, may be shared with any other parts, and can't be changed. A part in doubt is turned away.
- A queue file that's empty, cut short or has no `entries` is damaged. Every command then exits with 2,
  whatever happened at any portal, and leaves the file as it is.
- A run that has waited ten seconds for another to finish with a portal says so on standard error, once
  for each such portal, and goes on waiting.
- Spaces, tabs and line ends around a claim number don't count, wherever it comes from, even a queue
  that was saved with them. Numbers that differ in case are different claims.

These are the program's own:
- Serials, part numbers and failure codes are ASCII with no spaces, and their case is ignored.
- A second scan of a serial is turned away, and so is a purchase date in the future.
- Dates are in the machine's time zone, or TZ's.
- Warranties are checked afresh at each run, so mending vendors.json frees the parts that it refused.
  A portal's refusal stands until the part is entered, or removed and scanned again. Of several
  reasons for one part, the last is kept.
- A part that's filed, or sent and not yet confirmed, can't be removed.
- The parts whose warranties end soonest are filed first, except for those that keep failing.
- A portal doesn't say which part made a search or a claim fail, so the failure counts against all
  of them, unless the portal was busy, out of reach or down. From their second failure on, they go
  behind the parts that have failed less, in claims half as large each time.
- After such a failure, we ask for the first page of the portal's list, and it's down if that fails
  too. The parts then keep their place and their size of claim, a lone earlier failure is forgotten,
  and the report gives the new reason. Parts that weren't tried get none. That request isn't one of a
  run's five failures, and is sent once more if it's told to wait. It's left out if a claim has no
  clear answer and its parts had never failed.
- Each run tries such parts again. Before it gives up on them, it searches for each claim that it
  has left in doubt, so that they can be removed.
- A queued part that a search finds already claimed is recorded as filed, under that claim's number.
- A part's filing date is the day on which we learned its claim number.
- After a request with no clear answer, or a run that died during one, that portal gets no request
  until `settle_seconds` after the request's timeout, however soon it broke off. After a death, both
  are counted from the start of the next run.
- A 429 with no Retry-After means a wait of one minute. So does a Retry-After that can't be read, and
  an answer whose headers are lost. Of several waits the longest counts, and a wait until a date has
  to be over by the portal's clock as well as ours.
- A claim that's told to wait gets a new search. If the portal takes just one request between two
  waits, it's taken to spread out its limit, and `file` leaves that gap between each search and its
  claim. That lasts until the portal takes three requests in a row, or the run ends.
- A run leaves a portal for a later run after five failures in a row, or five waits in a row, which
  are counted apart. It also does when it can't send to it at all, or when it's asked to wait for
  over five minutes, even as a gap. The other vendors go on. A part that's turned away by itself,
  with an answer that a retry wouldn't change, is left for a later run too.
- Two vendors can't have the same portal. Addresses count as the same if they differ only in http or
  https, the host's case or final dot, a usual port, percent escapes, a final slash or a query.
- One run at a time talks to each portal, so `report` waits for a `file` that's under way. If
  midnight passes meanwhile, it's the new day's report, and still lists the old day's filings.
- If a portal's list fails partway, the pages that were read count for the disagreements, but not for
  the unknown serials. So a filed part's row may end with our number though a later page has it.
- Between runs, counts and waits are kept in data/portals/, under the vendor's name and by the wall
  clock. A crash or a failed save can lose a wait that has just been asked for. Losing a count or a
  wait can't cause a second claim.
- A part that's in doubt stays with the vendor that it was sent to, whatever vendors.json says later.
- The day of sending is unknown for a claim that somebody else filed, or that was sent before we kept
  that day. A part in doubt keeps its day whichever claim it's found in, since we can't tell ours.
- `ship` takes the vendor exactly as `claims` shows it. Numbers that `claims` shows alike, since they
  differ only in characters that it can't show, ship together. If the date is too early for one of the
  parts to ship, none ships. A closing may be dated before the part's shipping.
- Outcomes are in lower case, and an amount has no spaces around it, from a portal too. An amount's
  leading zeros are dropped. A replacement may have any serial, even the old one.
- `track` tries a claim five times, or once if a retry wouldn't change the answer. If the portal was
  busy or out of reach, it's then left for a later run, as in `file`. Otherwise `track` asks for its
  list, and goes on if that works, however many claims it has skipped. A claim that fails, and then
  meets a wait of over five minutes, is skipped too.
- When `track` takes up a round, new claims go behind all the others. A claim that two runs have begun
  with, and got no further, goes to the back. A run that's still waiting for the portal doesn't count.
- An unfinished round is kept in data/tracking/, under the vendor's name. If that's lost or damaged,
  as a power cut can leave it, `track` starts a new round.
- A part whose outcome or detail isn't text is invalid, unless it's `pending`. An answer with a serial
  that isn't text can't be read, and closes nothing.
- A part that's closed by hand while `track` runs keeps that outcome, with no complaint.
- A part that's entered while `file` searches for it keeps the entered number. If that search finds a
  claim for it, `file` still prints that claim's number.
