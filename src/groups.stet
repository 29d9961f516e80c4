// Runs grouped by pond, bait, water temperature and days in the water, in any combination.
import format
import json { Json }
import ./amounts { Fahrenheit }
import ./figures { Figures, Tally }
import ./outcomes { Outcome }

pub type Dimension = pond | bait | water | days

// Five degrees of water temperature, including both ends.
pub data Band is Json { from: Int, to: Int }

fn band_of(degrees: Fahrenheit) -> Band {
  claim result.from <= degrees <= result.to
  claim result.from % 5 == 0 and result.to == result.from + 4

  from = degrees - degrees % 5
  Band { from, to: from + 4 }
}

// What a group's runs have in common. A field is left out if they weren't grouped by it, and is
// null for the runs where it isn't known.
pub data Label is Json { pond_id: Int?, bait: Text?, water_f: Band??, days_in_water: Int?? }

pub fn label_of(run: Outcome, dimensions: [Dimension]) -> Label {
  // A label has just what was asked for, and all of it is true of the run.
  claim if result.pond_id is some(id) { id == run.pond_id }
  claim if result.bait is some(bait) { bait == run.bait }
  claim if result.days_in_water is some(days) { days == run.days_in_water }
  claim if result.water_f is some(band) { band == run.water_f.map(band_of) }
  claim (result.pond_id is not none) == dimensions.has(:pond)
    and (result.bait is not none) == dimensions.has(:bait)
    and (result.water_f is not none) == dimensions.has(:water)
    and (result.days_in_water is not none) == dimensions.has(:days)

  Label {
    pond_id: if dimensions.has(:pond) { run.pond_id } else { none },
    bait: if dimensions.has(:bait) { run.bait } else { none },
    water_f: if dimensions.has(:water) { some(run.water_f.map(band_of)) } else { none },
    days_in_water: if dimensions.has(:days) { some(run.days_in_water) } else { none },
  }
}

// Keeps a reply to a few megabytes.
const max_groups = 10_000

pub data TooManyGroups {}

pub data Group is Json { label: format.Flat<Label>, figures: format.Flat<Figures> }

spec fn members(runs: [Outcome], label: Label, dimensions: [Dimension]) -> [Outcome] {
  runs.filter(run => label_of(run, dimensions) == label)
}

// Each run is in the one group that has its label, and a group's figures are those of its runs.
pub spec fn are_groups_of(groups: [Group], runs: [Outcome], dimensions: [Dimension]) -> Bool {
  (every run in runs {
    any group in groups { group.label.value == label_of(run, dimensions) }
  })
    and (every i in 0..groups.size {
      every j in 0..i { groups[i].label.value != groups[j].label.value }
    })
    and every group in groups {
      own = members(runs, group.label.value, dimensions)
      not own.is_empty() and figures.are_figures_of(group.figures.value, own)
    }
}

pub type Groups {
  pub readonly dimensions: List<Dimension>,
  pub readonly runs: ProofOnly<List<Outcome>> = proof_only([]),
  tallies: Map<Label, Tally> = Map(),
}
  claim every label: Label {
    has_tallied(@tallies.get(label), members(@runs, label, @dimensions))
  }

spec fn has_tallied(tally: Tally?, runs: [Outcome]) -> Bool {
  if tally is some(found) { found.runs == runs and not runs.is_empty() } else { runs.is_empty() }
}

pub fn Groups.new(dimensions: [Dimension]) -> Groups {
  claim result.dimensions == dimensions and result.runs.is_empty()

  Groups { dimensions }
}

pub fn Groups.add(edit self, runs: [Outcome]) {
  claim @runs == old @runs + runs and @dimensions == old @dimensions
  claim fails == (@tallies.size > 10_000)

  batches = runs.group_by(run => label_of(run, @dimensions))
  for label, batch in batches {
    invariant every other: Label {
      has_tallied(
        @tallies.get(other),
        if _rest.has(other) {
          members(@runs, other, @dimensions)
        } else {
          members(@runs, other, @dimensions) + members(runs, other, @dimensions)
        },
      )
    }

    edit so_far = @tallies.get_or_insert(label, figures.no_runs())
    so_far = so_far.plus(figures.tally(batch))
  }

  @runs = proof_only(@runs + runs)
  if @tallies.size > max_groups { fail TooManyGroups {} }
}

pub fn Groups.list(self) -> List<Group> {
  claim are_groups_of(result, @runs, @dimensions)

  labels = @tallies.keys().sorted_by(label => label.position())
  groups = labels.map(label => Group {
    label: format.Flat(label),
    figures: format.Flat(@tallies[label].figures()),
  })

  prove every run in @runs { @tallies.has(label_of(run, @dimensions)) } by {
    prove members(@runs, label_of(run, @dimensions), @dimensions).has(run)
  }

  prove every run in @runs { labels.has(label_of(run, @dimensions)) }
  prove every i, label in labels { groups[i].label.value == label }
  groups
}

// What isn't known comes first.
fn Label.position(self) -> (Int, Text, Int, Int) {
  degrees = if @water_f is some(some(band)) { band.from } else { 0 }
  days = if @days_in_water is some(some(known)) { known } else { 0 }
  (@pond_id else 0, @bait else "", degrees, days)
}
