# Notes

## Open questions
None.

## Rules that must always hold
1. Every pound and every cent of a load goes to one run, once, in proportion to its sacks.
2. No sack is sold twice, and none is sold that wasn't landed.
3. A catch rate is total catch over total traps emptied, and never an average of runs' rates.
4. A margin is what the catch sold for, less all of its bait, fuel, labor and rent.
5. I'm never told to run at an interval that has too few recent runs behind it, or that lost money,
   or whose latest three settled runs lost money together.
6. A landowner sees nothing of anyone else's ponds, and a hand sees no money. The only exceptions
   are that ids count up across the farm, that a landowner's share of a mixed load shows what its
   average sack weighed and fetched, with its grades and their prices and whatever can be worked out
   from those, and that a landowner keeps their own leases, payments and statement after losing a
   pond, with only the runs of their own leases' days.
7. Every run has a price for its bait, its fuel and its labor on its day.
8. No number of open lists, reports or checks keeps a hand from logging a run.
9. I'm never told that a pond is worth running, or given an interval for it, when its latest three
   settled runs lost money together, or when most of its recent runs with a catch are unsettled.
10. Several boats on one day never count as more than one run toward the three that a verdict or an
    interval needs.
11. Every cent of rent that comes out of a run's margin is owed to one landowner, once: the one whose
    lease covers that run.
12. No payment is accepted for more than its landowner is owed at that moment, even when two are
    entered at once.
13. Two leases of one pond never share a day, and a lease whose last day is today or later is with
    the pond's present landowner.
14. Every sale of sacks from a landowner's ponds is in their list of loads, once.
15. The shares that a landowner is shown for a run add up to that run's pounds and revenue in their
    reports, to the cent.
16. No lease is put in the name of anyone but the pond's landowner, unless I say that they're a former
    one.

## Other rules
- A day is a date in Louisiana, from 2000 to 2999. A run, a load or a payment can't be dated in the
  future, but a lease can.
- A season begins on September 1, and is named for the year in which it ends.
- A hand logs gallons, hours and degrees with a run, and the office enters what bait, fuel and labor
  cost from a given day on.
- A run's `boat` is from 1 to 20. It's 1 if it's left out, or if the run was stored without one. A
  pond has one run a day for each boat, and another gets 409. Each is corrected and sold by itself.
- A run is refused until its bait, fuel and labor all have a price on its day, and a price can't be
  removed if that would leave a run without one. Changing a past price changes those runs' costs.
- A bait's name has up to 40 lower-case letters, digits and hyphens.
- A hand can correct or remove only their own runs, and only until some of their sacks are sold.
- A run that's in a load can't be removed until it's taken out of that load.
- A load names each grade and each run once. Each grade's line is rounded to the cent, half up.
- A hundredth of a pound or a cent that's left over goes to the run that lost the most by rounding,
  or else to the one that was logged first.
- Sacks that die or are given away are entered as a load of their own at a price of 0, so that their
  run settles.
- A landowner reads the loads with sacks from a pond that's theirs now, leased or not. Any other gets
  404, like one that doesn't exist. They get 403 for entering, correcting or removing one.
- A landowner sees a load as if it had only their own sacks, and never a mixed load's whole ticket.
  Its `runs` are theirs, and its `pounds` and `revenue` are those runs' shares added up. Other people's
  ponds include the farm's own.
- Those pounds are split among the grades in the ticket's proportions, at the ticket's prices. A
  hundredth that's left over goes to the grade that lost the most by rounding, or else to the first
  of `jumbo`, `large`, `medium`, `peeler` and `field_run`. A grade that comes to no pounds is left out.
  So in a mixed load, the grades' pounds times their prices can differ from `revenue` by rounding.
- Loads are listed by latest day and then latest entered. `pond_id` picks the loads with sacks from
  that pond, and doesn't change their figures. An unknown pond gives an empty list, and to a landowner
  so does anyone else's. One that isn't a whole number of 64 bits gets 400, even if it's empty.
- Revenue counts on the day of the run, and not of the sale. So `as_of` picks runs by their day, and
  shows them with all that has been entered since.
- Days in the water count from the pond's last earlier day with a run that season, by any boat. So
  the runs of its first day have none, and support no interval.
- Totals, rates and groups count each boat's run. For verdicts and intervals, a pond's runs of one
  day are added together and count as one run, which is settled once all of them are.
- A run is recent if it's from the last 30 days. An interval qualifies if it has at least three recent
  settled runs, which covered their costs together, rent included, and so did the latest three of them.
  Breaking even counts, for a verdict too.
- Of those that qualify, the best has the most margin for each trap and day in the water, over all of
  its recent settled runs. Of two that pay the same, the longer is recommended.
- A pond is `too_few_runs` if it has fewer than three recent settled runs, or if more than half of
  its recent runs that landed any sacks are unsettled. Otherwise it's `worth_running` if its latest
  three settled runs covered their costs together, and `not_paying` if they didn't. Only a pond
  that's `worth_running` has a best interval.
- Ponds are listed by verdict, and then by recent margin for each trap.
- Water temperature is optional, from 32 to 110 °F, and is grouped in bands such as 60 to 64.
- February 29 is set against February 28 of the year before.
- A pond has at most one landowner, who gets the same reports as the farmer, money included, for their
  own ponds. A new landowner sees all of the pond's history, including the rent that others were due.
  The old one keeps only what rule 6 says, which shows the pond under its present name.
- A lease covers its first and last days. Its `percent` is from 0 to 100, to two places, and its
  `per_pound` is a price. Both are 0 by default. An unknown pond, an account that isn't a landowner's
  or a last day before the first gets 400. A change to a lease or a pond that breaks rule 13 gets 409.
- Any of a lease's fields can be corrected. Rule 16 is checked when a lease is added, or its pond or
  landowner gets another value. That comes after the checks that give 400, and before the one for
  shared days. `former_landowner` goes by the lease's last day as corrected, and a null gets 400.
- A run goes by the lease that covers its pond on its day, whenever it's sold. With none, its rent is 0.
- A run's rent is `percent` of all its revenue so far, plus `per_pound` for its pounds so far. Each of
  the two is rounded once, to the cent, half up. It can come to more than the run sold for.
- Pounds from a load that fetched nothing bear no rent. That goes by the whole load's revenue, even if
  a run's share of it rounds to nothing. So a grade at $0 bears rent by the pound if the rest of its
  load was paid for.
- Correcting a lease, a run or a load changes past rent at once. It's never refused because rent has
  been paid, so a balance can go below 0, until later rent makes it up.
- A payment is whole cents above 0, to a landowner's account, or it gets 400. It gets 409
  `more_than_owed` if it's above all of that landowner's rent less all their payments, whatever their
  days. So a statement for an earlier day can show a balance below 0.
- Every landowner has a statement, by id. Runs and payments count by their own days, through `as_of`.
  What's brought forward is rent less payments from all earlier seasons. There's a line, by id, for
  each pond with a run under their leases this season, even if its rent is 0.
- Leases are listed by id, and payments by latest day and then latest entered.
- An account's role never changes. Only ADMIN_TOKEN signs in as the first farmer, even if an older
  build gave out a token for that account. It's only ended by changing that setting.
- The farm may have 500 ponds, and a report 10,000 groups. A run may have 100,000 traps and 10,000
  sacks, a quantity may be up to 100,000, and a price up to $1,000.
- The farm won't log thousands of runs a day. Reports serve 2,500 a day, though the limits allow more.
- Every read takes a turn, or gets 503 `busy` after waiting a minute. Each copy of the server works out
  four reports on a season at once, statements included, and at most three for one person. It makes two
  at once, and one for one person, of each of these: lists and reports of runs, lists of unsold runs,
  lists of a landowner's or a pond's loads, and all other reads.
- Each copy of the server takes checks one at a time, in the order that they came. One that has waited
  a minute gets 503 `busy`, and isn't saved. A bad or a repeated check waits too. Removing one doesn't.
- A check goes by the rent as it was when its turn came. A correction that's entered while that's being
  worked out counts as coming after it.
