# Notes

## Rules that must always hold
1. No serial is ever part of two claims, at the portal or in the queue.
2. A claim is refiled only after a search shows that its serials are unclaimed.
3. Only parts that are within their warranty term are filed. A part is entered only if its warranty
   covered it on its claim date.
4. No scanned part goes missing: it's filed, or it's reported with the reason why it isn't.
5. A portal never gets more requests than its limit in any window, even from several runs, of any
   commands.
6. When a portal asks us to wait, it gets no request until that time is over.
7. A double claim that the portals list is always in the report, and so is a filed part that they
   list under another number than ours.
8. A part in doubt gets a claim number only from its portal's answer about it.
9. Every filed part is in exactly one state: to ship, with the vendor, or closed.
10. A part closes only once, by hand or by its own portal's answer about its own claim. It then stays
    filed, and its outcome never changes.
11. Entering a part changes no other part.
12. `ship` takes any claim number as `claims` shows it, and leaves none of its open, unshipped parts
    behind.

## Other rules
SPEC.md and README.md give the rest.

### Parts and dates
- Serials, part numbers and failure codes are ASCII with no spaces, and their case is ignored.
- A serial names one part in the whole depot, so a second scan is turned away, even after a repair. So
  is a purchase date in the future.
- Dates are in the machine's time zone, or TZ's. A warranty or a deadline starts on day 0 and includes
  its last day. It's worked out afresh at each run, from the vendors file.
- A portal's refusal stands until the part is entered, or removed and scanned again. Of several reasons
  for one part, the last is kept.
- A part's filing date is the day on which we learned its claim number. That's its claim date too, if
  somebody else filed it. A part in doubt keeps the vendor that it was sent to, and that day as its
  claim date, whichever claim it's found in.
- A queue file that's empty, cut short or has no `entries` is damaged, and no command writes over it.

### Filing
- The parts whose warranties end soonest are filed first.
- Only a part's own vendor is searched, and a part that's found there is recorded under that claim. If
  it was entered during the search, it keeps the entered number, though `file` prints the other.
- A search whose claims have none of our serials means that the portal spells one differently. Parts in
  doubt are then searched for one by one, and any other part waits with that reason.
- A failed search or claim counts against all of its parts, unless the portal was busy, out of reach or
  down. From their second failure on, they go behind the parts that have failed less, in claims half
  as large each time. They're never refused for it, and each run tries them again.
- A part that's turned away by itself, with an answer that a retry wouldn't change, is left for a later
  run. Before a run gives up on failing parts, it searches for those in doubt, so they can be removed.

### Waits and outages
- One run at a time talks to a portal. Another that has waited ten seconds for it says so once, on
  standard error. Other people's requests aren't counted against the limit.
- Two vendors can't have the same portal. Addresses are the same if they differ only in http or https,
  the host's case or final dot, a usual port, percent escapes, a final slash or a query.
- After a request with no clear answer, a portal gets no other until its timeout and `settle_seconds`
  are over. If the run died, both are counted from the start of the next.
- The longest of an answer's waits counts, by the portal's clock as well as ours. A wait is one minute
  if a 429 gives none, if it can't be read, or if the headers or a redirect's body break off. Headers
  that stall are only a timeout.
- A claim that's told to wait gets a new search. A portal that takes just one request between two waits
  is given that gap, until it takes three in a row or the run ends.
- A run leaves a portal after five failures in a row, five waits in a row, or a wait of over five
  minutes, even as a gap. It also does if it can't send to it at all. The other vendors go on.
- Counts and waits are kept in data/portals/. A crash can lose a wait that has just been asked for, and
  setting the clock back lengthens one of over five minutes. Deleting the vendor's .json file ends it.
- The check for an outage isn't one of the five failures, and is sent once more if it's told to wait.
  It's left out if a claim has no clear answer and its parts had never failed. After an outage, the
  report gives the parts that were tried the new reason, and a lone earlier failure is forgotten.

### The report
- If midnight passes while `report` waits, it's the new day's report, with the old day's filings too.
- Disagreements are sorted by serial, and name each claim once, in the order of the vendors file and
  then the portal's list. They don't depend on `--since`, or change the queue or the exit code. With
  none, the section is left out.
- A filed part, open or closed, is compared with the lists by claim number alone, not by vendor. If none
  of its claims there has our number, its row ends with ours. A part that no portal lists gets no row.
- If a portal's list fails partway, the pages that were read count for the disagreements, but not for
  the unknown serials.

### Shipping, closing and tracking
- `ship` takes the vendor exactly as `claims` shows it, and numbers that it shows alike ship together.
  If the date is too early for one part, none ships. A closing may be dated before the shipping.
- Outcomes are in lower case. An amount has no spaces around it, and its leading zeros are dropped. A
  replacement may have any serial, even the old one, and takes the earliest date of the parts it replaced.
- To `track`, a part is invalid if it's `dropped`, or if it isn't `pending` and its outcome or detail
  isn't text. An answer with a serial that isn't text closes nothing. A part that's closed by hand
  meanwhile keeps that outcome, with no complaint.
- `track` tries a claim five times, or once if a retry wouldn't change the answer. It then skips the
  claim, unless the portal is busy, out of reach or down. It also skips one that fails and then meets a
  wait of over five minutes.
- A round of `track` starts from the claim whose open part was scanned first. An unfinished round is
  kept in data/tracking/, and starts afresh if that's lost or damaged. New claims join it at the back,
  and so does a claim at which two runs have begun and got no further, once the portal was open to them.
