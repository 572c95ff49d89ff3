# Notes

## Open questions
- **What is the portal's API?** The spec gives none, so README.md defines one, with no sign-in.
- **How late can a portal act on a request that timed out?** No search can rule out a claim that is
  still on its way. Each vendor has a `settle_seconds`, and rule 1 depends on it being long enough.
- **Is the last day of a term covered?** We say yes. The purchase date is day 0, so a 365-day term
  covers days 0 to 365. The day that counts is the one on which the claim is sent, not the scan's.
- **Can two vendors use the same serial?** We say no: a serial names one part in the whole depot,
  so a part that fails again after a repair can't be claimed a second time either.

## Rules that must always hold
1. No serial is ever part of two claims, at the portal or in the queue.
2. A claim is refiled only after a search shows that its serials are unclaimed.
3. Only parts that are within their warranty term are filed.
4. No scanned part goes missing: it's filed, or it's reported with the reason why it isn't.
5. A portal never gets more requests than its limit in any window, even from several runs.
6. When a portal asks us to wait, it gets no request until that time is over.
