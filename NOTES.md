# Notes

## Open questions
SPEC.md is a brief, so these were decided without the owner.

- **How many runs are "enough", and how recent?** Three at the same interval, in the last 30 days.
- **What does "best-paying" compare?** Margin for each trap and day in the water. Margin for each
  run would favor long waits, which earn more on a trip but leave room for fewer trips.
- **Is "days in the water" the same as "days since the last run"?** It's taken to be, and not the
  days since the pond was flooded.
- **Where do fuel, labor and water temperature come from?** The hand logs gallons, hours and degrees
  with the run, and the office enters what bait, fuel and labor cost from a given day on.
- **Does fuel count against a pond?** The brief says both "after bait and labor" and "bait, fuel and
  labor". All three count.
- **When does a season begin?** On September 1, when ponds are flooded. It's named for the year in
  which it ends.
- **Can a pond be run twice in a day?** A pond has one run a day, so two boats add theirs together.
- **May a landowner see money?** Yes: the same reports as the farmer, for their own ponds alone.

## Rules that must always hold
1. Every pound and every cent of a load goes to one run, once, in proportion to its sacks.
2. No sack is sold twice, and none is sold that wasn't landed.
3. A catch rate is total catch over total traps emptied, and never an average of runs' rates.
4. A margin is what the catch sold for, less all of its bait, fuel and labor.
5. I'm never told to run at an interval that has too few recent runs behind it, or that lost money.
6. A landowner sees nothing of anyone else's ponds, and a hand sees no money.
