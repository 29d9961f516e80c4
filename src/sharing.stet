// How a load's weight and money are shared among the runs whose sacks went into it.
import json { Json }
import sql { Row }
import ./amounts { Pounds, Quantity, Sacks, UnitPrice, Usd }

pub type Grade = jumbo | large | medium | peeler | field_run
pub Grade is Json
pub Grade is Row

// A line of the buyer's ticket.
pub data Line is Json, Row { grade: Grade, pounds: Weight, price: UnitPrice }
pub type Weight = Quantity where it > 0

// The sacks that one run put into a load.
pub data Part is Json { run_id: Int, sacks: SomeSacks }
pub type SomeSacks = Sacks where it > 0

pub data Share is Json, Row { run_id: Int, sacks: Int, pounds: Pounds, revenue: Usd }

pub fn total_pounds(lines: [Line]) -> Pounds {
  claim result.units == lines.sum(line => line.pounds.units)

  Pounds.units(lines.sum(line => line.pounds.units))
}

// Each line is rounded to the cent, as it is on the ticket.
pub fn total_revenue(lines: [Line]) -> Usd {
  claim result.units == lines.sum(line => amounts.cost_of(line.pounds, line.price).units)

  Usd.units(lines.sum(line => amounts.cost_of(line.pounds, line.price).units))
}

// Whether `share` is less than one unit away from `sacks / all_sacks` of `whole`.
spec fn is_in_proportion(share: Int, whole: Int, sacks: Int, all_sacks: Int) -> Bool {
  -all_sacks < share * all_sacks - whole * sacks < all_sacks
}

// Returns each part's share. A hundredth of a pound or a cent that's left over goes to the part
// that lost the most by rounding, or to the earlier of two that lost the same.
pub fn share_out(pounds: Pounds, revenue: Usd, parts: [Part]) -> List<Share> {
  require not parts.is_empty()

  // Nothing is lost, and nothing is counted twice.
  claim result.sum(share => share.pounds.units) == pounds.units
  claim result.sum(share => share.revenue.units) == revenue.units

  claim result.size == parts.size
  spec all_sacks = parts.sum(part => part.sacks)
  claim every i, part in parts {
    result[i].run_id == part.run_id
      and result[i].sacks == part.sacks
      and is_in_proportion(result[i].pounds.units, pounds.units, part.sacks, all_sacks)
      and is_in_proportion(result[i].revenue.units, revenue.units, part.sacks, all_sacks)
  }

  // Rounding never charges a pond for having been in a load.
  claim if pounds >= 0 and revenue >= 0 {
    every share in result { share.pounds >= 0 and share.revenue >= 0 }
  }

  sacks = parts.map(part => Int(part.sacks))
  weights = pounds.split_by_weights(sacks) else panic("every part has a sack")
  payments = revenue.split_by_weights(sacks) else panic("every part has a sack")
  List.filled_by(parts.size, i => Share {
    run_id: parts[i].run_id,
    sacks: parts[i].sacks,
    pounds: weights[i],
    revenue: payments[i],
  })
}

// Whether `part` has the line's grade and price, and `pounds / whole` of its weight.
spec fn is_part_of(part: Line, line: Line, pounds: Int, whole: Int) -> Bool {
  part.grade == line.grade
    and part.price == line.price
    and is_in_proportion(part.pounds.units, pounds, line.pounds.units, whole)
}

// A ticket's lines, cut down in proportion to come to `pounds`. They only depend on how the load
// graded, and not on how large it was. A grade that comes to nothing is left out.
pub fn cut_down(lines: [Line], pounds: Pounds) -> List<Line> {
  require not lines.is_empty() and 0 <= pounds <= total_pounds(lines)

  // No pound of anyone else's is shown, and none of theirs is missing.
  claim result.sum(line => line.pounds.units) == pounds.units

  // Whoever has all of a load sees its ticket as it was entered.
  claim if pounds == total_pounds(lines) { result == lines }

  spec whole = lines.sum(line => line.pounds.units)
  claim every part in result {
    lines.any(line => is_part_of(part, line, pounds.units, whole))
  }

  weights = lines.map(line => line.pounds.units)
  parts = pounds.split_by_weights(weights) else panic("every line has a weight")
  var kept = List<Line>()
  for at, line in lines {
    if parts[at] > 0 {
      kept.push(Line { ..line, pounds: Weight.units(parts[at].units) })
    }
  }

  kept
}
