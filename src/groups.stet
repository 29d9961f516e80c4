// Runs grouped by pond, bait, water temperature and days in the water, in any combination.
import format
import json { Json }
import ./amounts { Fahrenheit }
import ./figures { Figures, Tally }
import ./outcomes { Outcome }

pub type Dimension = pond | bait | water | days

// Five degrees of water temperature, including both ends.
pub data Band is Json { from: Int, to: Int }

fn band_of(degrees: Fahrenheit) -> Band {
  claim result.from <= degrees <= result.to

  from = degrees - degrees % 5
  Band { from, to: from + 4 }
}

// What a group's runs have in common. A field is left out if they weren't grouped by it, and is
// null for the runs where it isn't known.
pub data Label is Json { pond_id: Int?, bait: Text?, water_f: Band??, days_in_water: Int?? }

fn label_of(run: Outcome, dimensions: [Dimension]) -> Label {
  Label {
    pond_id: if dimensions.has(:pond) { run.pond_id } else { none },
    bait: if dimensions.has(:bait) { run.bait } else { none },
    water_f: if dimensions.has(:water) { some(run.water_f.map(band_of)) } else { none },
    days_in_water: if dimensions.has(:days) { some(run.days_in_water) } else { none },
  }
}

// Keeps a reply to a few megabytes.
const max_groups = 10_000

pub data TooManyGroups {}

pub data Group is Json { label: format.Flat<Label>, figures: format.Flat<Figures> }

pub type Groups { dimensions: List<Dimension>, tallies: Map<Label, Tally> = Map() }

pub fn Groups.new(dimensions: [Dimension]) -> Groups { Groups { dimensions } }

pub fn Groups.add(edit self, runs: [Outcome]) {
  for label, members in runs.group_by(run => label_of(run, @dimensions)) {
    edit so_far = @tallies.get_or_insert(label, figures.no_runs())
    so_far = so_far.plus(figures.tally(members))
  }

  if @tallies.size > max_groups { fail TooManyGroups {} }
}

pub fn Groups.list(self) -> List<Group> {
  @tallies.keys().sorted_by(label => label.position()).map(label => Group {
    label: format.Flat(label),
    figures: format.Flat(@tallies[label].figures()),
  })
}

// What isn't known comes first.
fn Label.position(self) -> (Int, Text, Int, Int) {
  degrees = if @water_f is some(some(band)) { band.from } else { 0 }
  days = if @days_in_water is some(some(known)) { known } else { 0 }
  (@pond_id else 0, @bait else "", degrees, days)
}
