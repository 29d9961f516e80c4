import ./samples

expect band_of(59) == Band { from: 55, to: 59 }
expect band_of(60) == Band { from: 60, to: 64 }

// Adds the runs in two batches, as a report does for two ponds.
fn group(runs: [Outcome], dimensions: [Dimension]) -> List<Group> {
  var groups = Groups(dimensions)
  groups.add(runs[..runs.size / 2])
  groups.add(runs[runs.size / 2..])
  groups.list()
}

type Choice = Int where 0 <= it <= 2
data Drawn { pond: Choice, is_shad: Bool, water_f: Fahrenheit?, days: Choice, margin: i8 }

test "every run is in exactly one group" (drawn: List<Drawn>, dimensions: List<Dimension>) {
  runs = drawn.map(run => Outcome {
    ..samples.run(margin: amounts.Usd(run.margin)),
    pond_id: run.pond,
    bait: if run.is_shad { "shad" } else { "pellets" },
    water_f: run.water_f,
    days_in_water: if run.days == 0 { none } else { run.days },
  })

  found = group(runs, dimensions)
  expect found.sum(each => each.figures.value.totals.runs) == runs.size
  expect found.sum(each => each.figures.value.totals.margin) == runs.sum(run => run.margin)
  expect Set.of(found.map(each => each.label.value)).size == found.size
}

test "too many groups are refused, and not cut short" {
  runs = List.filled_by(10_001, pond_id => Outcome { ..samples.run(), pond_id })
  expect group(runs[1..], [:pond]).size == 10_000
  expect group(runs, [:pond]) fails TooManyGroups {}
}
