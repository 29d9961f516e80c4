# Notes

## Open questions
None.

## Rules that must always hold
1. Every pound and every cent of a load goes to one run, once, in proportion to its sacks.
2. No sack is sold twice, and none is sold that wasn't landed.
3. A catch rate is total catch over total traps emptied, and never an average of runs' rates.
4. A margin is what the catch sold for, less all of its bait, fuel, labor and rent.
5. I'm never told that a pond is worth running, or given an interval for it, when its latest three
   settled runs lost money together, or when most of its recent runs with a catch are unsettled. Nor am
   I given an interval that has too few recent runs behind it, or that lost money, in all or on its own
   latest three. Several boats on one day never count as more than one of the three runs that a verdict
   or an interval needs.
6. A landowner sees nothing of anyone else's ponds, and a hand sees no money. The only exceptions
   are that ids count up across the farm, that a landowner's share of a mixed load shows what its
   average sack weighed and fetched, with its grades and their prices and whatever can be worked out
   from those, and that a landowner keeps their own leases, payments and statement after losing a
   pond, with only the runs of their own leases' days.
7. Every run has a price for its bait, its fuel and its labor on its day.
8. No number of open lists, reports or payments keeps a hand from logging a run.
9. Every cent of rent that comes out of a run's margin is owed to one landowner, once: the one whose
   lease covers that run. So two leases of one pond never share a day.
10. No payment is accepted for more than its landowner is owed at that moment, even when two are
    entered at once.
11. No lease is put in the name of anyone but the pond's landowner, unless it has ended and I say that
    they're a former one. A lease whose last day is today or later is always with the present one.
12. Every sale of sacks from a landowner's ponds is in their list of loads, once, and the shares that
    they're shown for a run add up to its pounds and revenue in their reports, to the cent.

## Other rules
These are the ones that SPEC.md and README.md don't give.

### Days, accounts and ponds
- A day is a date in Louisiana, from 2000 to 2999. A run, a load or a payment can't be dated in the
  future, but a lease can.
- A season begins on September 1, and is named for the year in which it ends.
- An account's role never changes. Only ADMIN_TOKEN signs in as the first farmer, even if an older
  build gave out a token for that account.
- A pond has at most one landowner. A new one sees all of its history, including the rent that others
  were due. The old one's statement shows the pond under its present name.
- The farm may have 500 ponds, and a report 10,000 groups. A run may have 100,000 traps and 10,000
  sacks, a quantity may be up to 100,000, and a price up to $1,000.

### Runs and prices
- A boat's second run of a pond on one day gets 409. Each boat's run is corrected and sold by itself.
- A run with a price missing is refused, and so is removing a price that a run needs. Changing a past
  price changes those runs' costs.
- A bait's name has up to 40 lower-case letters, digits and hyphens.
- Water temperature is optional, from 32 to 110 °F, and is grouped in bands such as 60 to 64.
- A hand can correct or remove only their own runs, and only until some of their sacks are sold.
- A run that's in a load can't be removed until it's taken out of that load.

### Loads
- A load names each grade and each run once. Each grade's line is rounded to the cent, half up.
- A hundredth of a pound or a cent that's left over goes to the run that lost the most by rounding,
  or else to the one that was logged first.
- Sacks that die or are given away are entered as a load of their own at a price of 0, so that their
  run settles.
- To a landowner, a load with none of their sacks gets 404, like one that doesn't exist.
- In a landowner's part of a load, a hundredth that's left over goes to the grade that lost the most by
  rounding, or else to the first in README.md's order. A grade that comes to no pounds is left out.
- Loads and payments of one day are listed from the latest entered.
- `pond_id` picks the loads with sacks from that pond, and doesn't change their figures. An unknown pond
  gives an empty list, and to a landowner so does anyone else's. One that isn't a whole number of 64
  bits gets 400. So does an empty one, which other routes ignore.

### Reports
- Revenue counts on the day of the run, and not of the sale. So `as_of` picks runs by their day, and
  shows them with all that has been entered since.
- A run's bait, fuel and labor are each rounded to the cent, half up. A rate has four places.
- Days in the water count from the pond's last earlier day with a run that season, by any boat. So
  the runs of its first day have none, and support no interval.
- February 29 is set against February 28 of the year before.

### Leases, rent and payments
- A lease covers its first and last days. Its `percent` is from 0 to 100, to two places, and its
  `per_pound` is a price. Both are 0 by default. Leases are listed by id.
- A lease gets 400 for an unknown pond, an account that isn't a landowner's, a last day before the first
  or a null `former_landowner`. Whose it is comes next, by its last day as corrected, and shared days
  last. Shared days get 409, and so does a change to a lease or a pond that breaks rule 11.
- Each of rent's two parts is rounded once for each run, to the cent, half up. Rent can come to more than
  the run sold for.
- Whether a load fetched nothing goes by its whole revenue. So a grade at $0, or a share that rounds to
  nothing, bears rent by the pound if the rest of its load was paid for.
- Correcting a lease, a run or a load is never refused because rent has been paid.
- A payment is whole cents above 0, to a landowner's account, or it gets 400. What's owed is all of that
  landowner's rent less all their payments, whatever their days. So a statement for an earlier day can
  show a balance below 0.
- Every landowner has a statement, by id. Runs and payments count by their own days, through `as_of`.
  What's brought forward is rent less payments from all earlier seasons. There's a line, by id, for
  each pond with a run under their leases this season, even if its rent is 0.

### Turns
- Each copy of the server works out four reports on a season at once, statements included, and at most
  three for one person. It makes two at once, and one for one person, of each of these: lists and reports
  of runs, lists of unsold runs, lists of a landowner's or a pond's loads, and all other reads.
- Each copy takes payments one at a time, in the order that they came, and one that gets 503 `busy`
  isn't saved. A bad or a repeated payment waits too. Removing one doesn't.
- A payment goes by the rent as it was when its turn came. A correction that's entered while that's being
  worked out counts as coming after it.
