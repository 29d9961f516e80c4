# Reviews

## 2027-01-07, after landowners were given their loads
**No bug was found.**

### For the owner to decide
Each of these follows the rules as they're written, but could hurt someone. The worst is first.

1. **A landowner can usually work out the rest of a mixed load.** Ann has 6 sacks and Bo has 17 in a
   load of 412 pounds of `large` at $3, 251 of `medium` at $2.25 and 139 of `peeler` at $1. Ann is
   shown 107.48, 65.48 and 36.26 pounds. The smallest load whose ticket is in whole pounds and gives
   those figures has 23 sacks, and 412, 251 and 139 pounds. So she learns that the other pond put in
   17 sacks, for 592.78 pounds and $1,433.73. A short script got the whole ticket of 187 in 200 random
   loads like this. Hiding the grades wouldn't stop it: from her report of runs alone, and knowing
   that prices go by quarters, it got the sacks and pounds of 148. Rule 6 allows the "average sack",
   but to the hundredth that gives away what NOTES.md's two open questions mean to keep from her.
2. **A pond stays `worth_running` while exactly half of its catches are unsold.** Four sold runs of 4
   sacks, and then four unsold runs of 1 sack, give `worth_running` every 2 days. At the earlier runs'
   $75 a sack, each of the latest four loses $25.
3. **A landowner can't check rent by the pound against their statement.** At 20 percent and $0.10 a
   pound, with 35 of 140 pounds entered as dead, it shows 140 pounds, revenue 140.00 and rent 38.50.
   That's right, but those figures suggest 42.00, and it doesn't show the 105 pounds that bore rent.
4. **A landowner's grades don't multiply out to their revenue in a mixed load.** With one run the gap
   was 2 cents at most. With 40 of a load's 80 runs, it was $13,003.62 against a `revenue` of 13,003.20.
5. **Revoking the first farmer's token seems to work, and doesn't.** `DELETE /accounts/1/token` gets
   204, and ADMIN_TOKEN still signs in. NOTES.md says so, but the reply doesn't.
6. **Many checks at once to one large landowner are slow.** Of 12 to the landowner of 250 ponds that
   were run daily for two seasons, 2 got 503 after about half a minute, and weren't saved. One alone
   takes 2 seconds.

### What was tried, on the built server
- Every route as a stranger and as each role, a revoked token, and reused idempotency keys.
- Odd names, numbers, dates, nulls, misspelled fields and query strings, and 600 damaged cursors.
- The edges of the 30 days, September 1, February 29, breaking even, 365 days in the water, and a
  lease that ends today or yesterday. README.md's example.
- Over 200 mixed loads, paged through as both landowners and added up against their reports of runs.
  Ties among grades, a share of no pounds, dead sacks, and a sold run or a pond that changes hands.
- About 25,000 random calls from 16 callers to two servers, one of which was killed and restarted
  again and again. No sack was sold twice, no retried check was saved twice, no load was read half
  corrected, and the season's pounds, revenue and rent agreed with the loads and the statements.
- 500 ponds run daily for two seasons, with a load for each run, as landowners of 0 to 250 ponds. A
  load of 1,497 runs at the highest weights and prices. A hand logged a run in under a second with
  1,000 reports of runs open, or 300 statements.
