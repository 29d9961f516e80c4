// What a run owes under a lease. Margins and landowners' accounts both get it from here.
import sql { Row }
import ./amounts { Percent, Pounds, UnitPrice, Usd }

// These are of all of a run's loads together, so they can be more than a Quantity.
pub type Revenue = Usd where it >= 0
pub type PoundsSold = Pounds where it >= 0

// What a run has sold so far, and its lease's terms. With no lease, both of those are 0.
pub data Basis is Row {
  revenue: Revenue,
  paid_pounds: PoundsSold,  // from the loads that fetched anything
  percent: Percent,
  per_pound: UnitPrice,
}

pub fn Basis.rent(self) -> Usd {
  // The exact amounts are in ten-thousandths and thousandths of a cent.
  of_revenue = (@revenue.units * @percent.units + 5_000) / 10_000
  by_weight = (@paid_pounds.units * @per_pound.units + 500) / 1_000
  Usd.units(of_revenue + by_weight)
}
