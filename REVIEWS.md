# Reviews

## 2027-01-07, after `enter` was added
One small bug. Nothing that I tried lost a part, broke a limit, or got a serial claimed twice, outside
the gaps below.

I read the source, and ran the built program against scripted portals on the loopback address:
- **Input:** a warranty's first and last days, midnight during a wait, time zones, odd serials, dates,
  amounts and claim numbers, and mistakes in the vendors file.
- **Portals:** odd and huge Retry-Afters, redirects, late and lost answers, text that isn't UTF-8, odd
  cursors, parts that always fail, and 150 vendors of which 61 hang.
- **At once:** four runs sharing a limit of 5 a minute, and `enter` and `remove` during a search or a
  claim. Six random runs, of about 230 parts each, mixed `scan`, `enter`, `file`, `track`, `report`,
  kills and portal faults. Each part ended up refused, or with one claim.
- **Files and size:** a queue that's cut short or reached through a link, a claim of 50,000 parts, and
  500 parts on top of 200,000 closed ones. There `file` took 0.6 s a claim, on a busy machine.

### Bug: `ship` doesn't take some claim numbers as `claims` shows them
- **Input:** scan A. The portal answers its claim with `{"claim_number": "R-1 "}`, padded with a space.
  `claims` lists A under `R-1`, where the space looks like the column's own. Run `ship acme R-1 T`.
- **Right answer:** A ships. NOTES.md says that `ship` takes the number "exactly as `claims` shows" it.
- **What it did:** it exited with 1, saying `acme claim R-1 has no parts to ship`. Only `'R-1 '` works.
  After `enter B R-1`, `claims` shows both parts under `R-1`, and the same command exits with 0 and
  leaves A off the packing list. And `"R-1\n"` is shown as `R-1�`, which `ship` turns away too.

### For the owner to decide
These follow README.md and NOTES.md, but could hurt a user. I saw each of them. The worst are first.
1. **A part in doubt can't be entered, and the advice can lead to a second claim.** A's claim times
   out, the portal goes down, and we phone. `enter A P-77` is turned away with "run `file` to find
   out". Once the portal is back, `file` finds nothing and claims A as C-1 in the same run, so there's
   no moment at which to enter P-77. Unless the search shows phoned claims, A now has two, and the
   report shows one. The ticket asks for any waiting part, and this is NOTES.md's first open question.
   - If the portal always fails the search for A, it can never be entered or removed.
   - If its vendor has left the vendors file, `file` does nothing about it and exits with 0.
2. **Entering a part hides a claim that the portal already has.** Refused part A is under Disagreements
   with `acme claim H-1`. `enter A P-77` succeeds, and the report then mentions H-1 nowhere. This is
   the second open question.
3. **If `file` finds a phoned claim before it's entered, its deadline is too late.** P-77 was phoned in
   on 2026-12-30, with `ship_days` 10, and `file` finds it on 2027-01-07. `enter … --on 2026-12-30` is
   turned away, as is `ship … --on 2027-01-05`. `claims` gives 2027-01-17, and the vendor's day is
   2027-01-09.
4. **A few bad parts can use up whole runs.** Six claims of five each had one part that the portal
   answers with 400, and ten good parts were behind them. The first two runs of `file` filed nothing,
   and the third filed all 34 good parts. At one run a day, a warranty could end meanwhile.
5. **A mistyped entry is for good.** After `enter A c-1` for `C-1`, A is left off C-1's packing list,
   `track` exits with 3 and misses its credit, and A can't be removed.
6. **A closing that's dated back isn't in any day's plain `claims`.** After `close A credited 9.00 --on`
   yesterday, `claims` has neither A nor its credit without `--since`.
7. **A refusal that can't be read counts as a failure.** If a 422 has a reason that's `null` or in
   Latin-1, the part waits with "status 422", its reason is lost, and `file` exits with 3.

The owner has already decided these, and they behave as described:
- A claim that lands after `settle_seconds` is filed twice. The report shows it.
- A near match gives a part in doubt another part's claim, and `enter` can't put that right.
- After a vendor is renamed, a wait of an hour is dropped, and `track` passes over its open parts.
- Headers that break off turn a wait of an hour into a minute.
- While the portal's list fails, one bad part holds up all the others, in every run.
- An urgent part goes to the back after two timeouts.
- A replacement that was scanned before it was recorded is claimed under its own, later date.
- A part filed after one day's report isn't in the next, and `track` can't close a respelled serial.

## 2027-01-07, a second look at the same code
One bug. Nothing that I tried lost a part from its queue, went over the limit in the vendors file, or
got a serial claimed twice.

I ran the built program where the review above didn't:
- **Portals:** ones that spread their limit over the minute, an hourly quota, HTTPS, addresses with a
  path, answers that are chunked, have no length or never end, and a status request that always fails.
- **Runs:** SIGINT, SIGTERM, SIGHUP and SIGSTOP during a claim, a save that fails in the middle of
  `file`, output that's closed, full or unread, and a part number that moves to another vendor.
- **Files and size:** the wrong folder, another program's queue.json, one with a serial twice, and 40
  vendors on top of 200,000 closed parts. There `file` took 41 s and 2.8 GB for 40 claims.
- **Follow-up:** 6,000 random steps of `scan`, `enter`, `ship`, `close`, `remove` and `track`. Every
  exit code, and `claims` after each tenth step, matched a model written in Python.

### Bug: `file` never files at a portal that spreads its limit over the minute
- **Input:** `requests_per_minute` is 20, and the portal takes 20 a minute, as one every 3 seconds. It
  answers a request that comes sooner with 429 and a true Retry-After. Scan one covered part, and run
  `file`.
- **Right answer:** the part is filed within seconds. The portal works, keeps to README.md's API and
  says when to come back, and a search and a claim 3 seconds apart are within its limit. The spec
  doesn't say how a portal counts its minute, but filing under that limit is the program's job.
- **What it did:** the search succeeded, and the claim followed at once and got a 429. After the wait,
  a new search took the free turn, and the claim got a 429 again. After five rounds it exited with 3.
  Three runs made 15 searches and filed nothing. The report said only "not yet sent to acme, 0 days
  left", so that part's warranty would have run out.
- A portal that allows a burst first (a token bucket) does the same once the burst is spent. With
  bursts of 2 and of 5, a run filed 1 and 2 of its 8 claims, and gave up. Nothing was filed at a portal
  that takes one request every 0.1 s. Setting `requests_per_minute` to 1 gets round it, at two
  minutes a claim. Setting it to 2 didn't.

### For the owner to decide
None of these goes against README.md or NOTES.md, but each could hurt a user. I saw each of them. The
worst are first.
1. **A scan from the wrong folder starts a second queue, with no warning.** From a subfolder, or with
   a mistyped `--data`, `scan` prints `queued B` and exits with 0. The depot's `file` and `report`
   never see B. And `claims` with a mistyped `--data` shows nothing to ship.
2. **`track` may never reach the later claims.** A portal allows ten requests and then asks for an
   hour's wait. Of 15 open claims the first ten are pending, and the last five credited. Three runs,
   each with the wait set back so that it was over, got answers for the same ten and exited with 3. No
   credit was recorded.
3. **A portal whose status request is down can hold up `file` for hours.** With the default times, and
   a list that works, `track` spent 6 minutes on one claim that got 500s, and `file` waited all that
   time. Each open claim costs as much again, so 100 would take ten hours.
4. **A packing list can't be printed again.** If `ship` can't write its output, it exits with 2, but
   the parts have shipped, and a second `ship` is turned away.
5. **`file` can exit with 0 and leave a covered part unsent.** A is in doubt with acme, and its part
   number has moved to bolt. `file` settles the doubt, prints nothing, and doesn't send A to bolt in
   that run, though it's the warranty's last day.
6. **Two kinds of whole answer count as broken, on every try.** One is a page of over 16 MiB (I tried
   280,000 claims), a limit that README.md doesn't give. The other is an HTTPS answer with no length,
   from a server that closes without TLS's goodbye, as Python's does. Nothing can be filed there.
7. **A damaged queue makes `file` and `track` exit with 3,** as an outage does, and not with the 2 of
   a bad file. The tests expect that, but a script that retries on 3 would never raise the alarm.
