# Notes

## Open questions
- **What is the portal's API?** The spec gives none, so README.md defines one, with no sign-in.
- **How late can a portal act on a request that timed out?** No search can rule out a claim that is
  still on its way. Each vendor has a `settle_seconds`, and rule 1 depends on it being long enough.
- **Is a minute enough for a wait that we couldn't read?** The HTTP client gives us no headers if
  they break off, or if the body of a redirect does. We then wait a minute, and miss any longer wait
  that they had. Headers that stall look like any other timeout, and get only the wait to settle.
  The alternative is a longer wait after every such answer.
- **Does anyone else use the depot's portal accounts?** Their claims are found by the search, unless
  one is filed between our search and our claim. Their requests aren't counted against the limit.
- **How might a portal spell a serial?** We allow for case, and for spaces around it. If a search
  returns a claim in which we can't find any of the serials that we asked about, we take it that the
  portal spells one differently, and the part waits with that reason. So a portal whose search also
  returns near matches would hold up parts that have no claim. If the part was in doubt, it stays so
  for good: it can't be removed, and every `file` exits with 3. The alternatives are to trust a search
  for one serial, or to add a command that confirms a claim by hand.
- **Should a part that a portal always fails on ever count as refused?** We say no, since a bare 400
  or 500 doesn't say that it's the part's fault. It waits with that reason, and `file` exits with 3,
  until it's filed or removed, or its warranty ends.
- **Should an urgent part keep its place when it fails?** We say no. After two failures, even plain
  timeouts, it goes behind the whole backlog, where its warranty could end. The alternative lets a bad
  part delay the others.
- **Should the report show where a portal and the queue disagree?** It lists only the serials that
  the queue lacks, each with one claim for each portal. It doesn't show a serial that others have put
  in two claims, or a claim for a part that we list as refused. Nor does the filer search the other
  vendors' portals before it claims a serial.
- **Should the daily report go back to the last one?** It starts at midnight, so a part that's filed
  after one day's report is in the next only with `--since`.
- **What identifies a portal?** Its counts and waits are kept under the vendor's name, so renaming the
  vendor drops them, and two names for one host get a limit each. Keeping them under the address
  would drop them when that changes instead. An id for each portal in vendors.json would survive both.
- **Can the wall clock be trusted?** Between runs it's all that we have. Setting it forward cuts a
  wait short. Setting it back lengthens one of over five minutes by as much, until the vendor's .json
  file in data/portals/ is deleted. Deleting it is also the only way out of a Retry-After of years.
- **Do several accounts or machines share the data folder?** We suppose not. Only the account that
  made a portal's lock file can use it, and over NFS or SMB the queue's lock may not hold between
  machines. Either would need other locks.
- **Is the last day of a term covered?** We say yes. The purchase date is day 0, so a 365-day term
  covers days 0 to 365. The day that counts is the one on which the claim is sent, not the scan's.
- **Can two vendors use the same serial?** We say no: a serial names one part in the whole depot,
  so a part that fails again after a repair can't be claimed a second time either.

## Rules that must always hold
1. No serial is ever part of two claims, at the portal or in the queue.
2. A claim is refiled only after a search shows that its serials are unclaimed.
3. Only parts that are within their warranty term are filed.
4. No scanned part goes missing: it's filed, or it's reported with the reason why it isn't.
5. A portal never gets more requests than its limit in any window, even from several runs.
6. When a portal asks us to wait, it gets no request until that time is over.

## Other rules
- Serials, part numbers and failure codes are ASCII with no spaces, and their case is ignored.
- A second scan of a serial is turned away, and so is a purchase date in the future.
- Dates are in the machine's time zone, or TZ's.
- Warranties are checked afresh at each run, so mending vendors.json frees the parts that it refused.
  A portal's refusal stands until the part is removed and scanned again. Of several reasons for one
  part, the last is kept.
- A part that's filed, or sent and not yet confirmed, can't be removed.
- The parts whose warranties end soonest are filed first, except for those that keep failing.
- A portal doesn't say which part made a search or a claim fail, so the failure counts against all
  of them, unless the portal was busy or out of reach. From their second failure on, they go behind
  the parts that have failed less, in claims half as large each time.
- Each run tries such parts again. Before it gives up on them, it searches for each claim that it
  has left in doubt, so that they can be removed.
- A queued part that a search finds already claimed is recorded as filed, under that claim's number.
- A part's filing date is the day on which we learned its claim number.
- After a request with no clear answer, or a run that died during one, that portal gets no request
  until `settle_seconds` after the request's timeout, however soon it broke off. After a death, both
  are counted from the start of the next run.
- A 429 with no Retry-After means a wait of one minute. So does a Retry-After that can't be read, and
  an answer whose headers are lost. Of several waits the longest counts, and a wait until a date has
  to be over by the portal's clock as well as ours.
- A run leaves a portal for a later run after five failures in a row, when it can't send to it at
  all, or when it's asked to wait for over five minutes. The other vendors go on. A part that's
  turned away by itself, with an answer that a retry wouldn't change, is left for a later run too.
- Two vendors can't have the same portal. Addresses count as the same if they differ only in http or
  https, the host's case or final dot, a usual port, percent escapes, a final slash or a query.
- One run at a time talks to each portal, so `report` waits for a `file` that's under way. If
  midnight passes meanwhile, it's the new day's report, and still lists the old day's filings.
- Between runs, counts and waits are kept in data/portals/, under the vendor's name and by the wall
  clock. A crash or a failed save can lose a wait that has just been asked for. Losing a count or a
  wait can't cause a second claim.
- A part that's in doubt stays with the vendor that it was sent to, whatever vendors.json says later.
