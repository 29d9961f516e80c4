# Reviews

## 2027-01-07, a second look, where the review below didn't go
**One bug was found.** It takes a very large farm and hundreds of reports at once.

### Bug: open reports of runs can keep a hand from logging a run
- **Input.** 500 ponds, with 5 boats each a day from 2024-09-01 to 2026-08-31, which is the 2,500
  runs a day that NOTES.md says reports serve. Ponds 401 to 500 belong to 50 landowners, two each, and
  are rested in the second season, so they have no runs after 2025-08-31. The runs were put in by
  SQL, day by day, and then analyzed. There are no loads or leases. Each of those landowners sends 20
  `GET /reports/runs` at once. From half a second later, six hands each send a good `POST /runs`, two
  seconds apart. That was one server with the default 16 connections, and Postgres, on four cores.
- **The right answer** is 201 for each hand. Rule 8 says that no number of open reports keeps a hand
  from logging a run. With 500 `GET /reports/season?as_of=2025-08-31` open from the same landowners,
  each hand got 201 in under a tenth of a second.
- **What it did.** In both of two tries, one hand got 503 `it can't be done now` after 30 seconds or
  more, and that run wasn't saved. The others waited from 12 to 42 seconds. With 10 reports for each
  landowner, 1 of 30 runs was refused, and the rest took 8 to 30 seconds. With one each, none was
  refused, and the longest wait was 4 seconds. One such report alone takes about half a second.
- **Nearby.** On a farm of 495,000 runs, 100 reports from 25 landowners of rested ponds held a hand
  for 5 seconds, and 2,000 for 22. The landowner of ponds that were still being run held nobody up
  with 1,000. On the larger farm, 500 plain `GET /runs` held hands for 9 to 17 seconds. No run was
  refused in any of those.

### For the owner to decide
1. **A lease that has ended is taken with the wrong landowner.** East has only been Ann's, and its
   lease for last March is entered with Bo's id. That gets 201, Bo's statement shows East's pounds and
   revenue, and a $68 check to him is accepted. Correcting the lease leaves him at -68.00. NOTES.md
   allows this, since a pond's past landowners aren't kept.
2. **A run just after a lease lapses owes no rent, and nothing flags it.** Ann's lease of East ends on
   March 31, and a run on April 2 sells for $340. Her statement leaves it out, and its rent is 0.
3. **The best interval can be one whose latest three runs lost money.** Every 2 days, three runs
   make $400 each, and the next three lose $80 each. Then three runs 4 days apart make $50 each. The
   pond is `worth_running` every 2 days, since an interval goes by all of the last 30 days.
4. **A large landowner's check can be crowded out by checks to someone else.** With 225 ponds and six
   seasons, one takes 4 seconds alone. While a small landowner was paid every 3 seconds, it got 503
   after 35 to 39 seconds in both of two tries. Logging runs and entering loads didn't hold it up.
5. **A new landowner can work out the last one's terms.** Once East is Bo's, his report of runs shows
   rent of 68.00 on revenue of 340.00, which was Ann's 20 percent. NOTES.md says that he sees it.
6. **A load can't have much over 2,300 runs,** and no page says so. One of 2,500 gets 413.
7. **A lease that shares a day with another gets only "it already exists",** with its 409.

### What was tried, on the built server
- Farms of 40 ponds for ten seasons and 500 for six, timing the lists of runs and loads and the
  reports of runs, ponds, season and rent, as landowners of many, few, rested and no ponds.
- 960 runs, loads and checks from 8 callers, retried with their keys, while database connections were
  cut at random. Each was saved once. Two tries got 500 in place of 503, and I didn't find why. Each
  of 200 statements was either right or refused. `/healthz` says `ok` while the database is away.
- Upgrading from the builds before boats and before leases, with their data, tokens, cursors and
  keys. Both older builds then refuse to start, as README.md says.
- A dump and restore, after which the reports were the same and bad writes were still refused.
- 17 writes by psql that break the database's rules, all refused. A database set to day-first dates
  and Tokyo time. 60 callers who hang up on a report. A key that's sent again after a refusal.

## 2027-01-07, after landowners were given their loads
**No bug was found.**

### For the owner to decide
Each of these follows the rules as they're written, but could hurt someone. The worst is first.

1. **A landowner can usually work out the rest of a mixed load.** Ann has 6 sacks and Bo has 17 in a
   load of 412 pounds of `large` at $3, 251 of `medium` at $2.25 and 139 of `peeler` at $1. Ann is
   shown 107.48, 65.48 and 36.26 pounds. The smallest load whose ticket is in whole pounds and gives
   those figures has 23 sacks, and 412, 251 and 139 pounds. So she learns that the other pond put in
   17 sacks, for 592.78 pounds and $1,433.73. A short script got the whole ticket of 187 in 200 random
   loads like this. Hiding the grades wouldn't stop it: from her report of runs alone, and knowing
   that prices go by quarters, it got the sacks and pounds of 148. Rule 6 allows the "average sack",
   but to the hundredth that gives away what NOTES.md's two open questions mean to keep from her.
2. **A pond stays `worth_running` while exactly half of its catches are unsold.** Four sold runs of 4
   sacks, and then four unsold runs of 1 sack, give `worth_running` every 2 days. At the earlier runs'
   $75 a sack, each of the latest four loses $25.
3. **A landowner can't check rent by the pound against their statement.** At 20 percent and $0.10 a
   pound, with 35 of 140 pounds entered as dead, it shows 140 pounds, revenue 140.00 and rent 38.50.
   That's right, but those figures suggest 42.00, and it doesn't show the 105 pounds that bore rent.
4. **A landowner's grades don't multiply out to their revenue in a mixed load.** With one run the gap
   was 2 cents at most. With 40 of a load's 80 runs, it was $13,003.62 against a `revenue` of 13,003.20.
5. **Revoking the first farmer's token seems to work, and doesn't.** `DELETE /accounts/1/token` gets
   204, and ADMIN_TOKEN still signs in. NOTES.md says so, but the reply doesn't.
6. **Many checks at once to one large landowner are slow.** Of 12 to the landowner of 250 ponds that
   were run daily for two seasons, 2 got 503 after about half a minute, and weren't saved. One alone
   takes 2 seconds.

### What was tried, on the built server
- Every route as a stranger and as each role, a revoked token, and reused idempotency keys.
- Odd names, numbers, dates, nulls, misspelled fields and query strings, and 600 damaged cursors.
- The edges of the 30 days, September 1, February 29, breaking even, 365 days in the water, and a
  lease that ends today or yesterday. README.md's example.
- Over 200 mixed loads, paged through as both landowners and added up against their reports of runs.
  Ties among grades, a share of no pounds, dead sacks, and a sold run or a pond that changes hands.
- About 25,000 random calls from 16 callers to two servers, one of which was killed and restarted
  again and again. No sack was sold twice, no retried check was saved twice, no load was read half
  corrected, and the season's pounds, revenue and rent agreed with the loads and the statements.
- 500 ponds run daily for two seasons, with a load for each run, as landowners of 0 to 250 ponds. A
  load of 1,497 runs at the highest weights and prices. A hand logged a run in under a second with
  1,000 reports of runs open, or 300 statements.
