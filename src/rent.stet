// What a run owes under a lease. Margins and landowners' accounts both get it from here.
import sql { Row, Sql }
import ./amounts { Percent, Pounds, UnitPrice, Usd }

// These are of all of a run's loads together, so they can be more than a Quantity.
pub type Revenue = Usd where it >= 0
pub type PoundsSold = Pounds where it >= 0

// What a run has sold so far, and its lease's terms. With no lease, both of those are 0.
pub data Basis is Row {
  revenue: Revenue,
  paid_pounds: PoundsSold,  // of the shares that bear rent
  percent: Percent,
  per_pound: UnitPrice,
}

// A run's share of a load bears rent by the pound if that whole load fetched anything, even if the
// share or one of its grades didn't. So dead sacks, which are a load of their own at $0, bear none.
// The share's own revenue is only tested to save looking up its load.
pub const share_bears_rent: Sql = "(share.revenue > 0 or share.load_revenue > 0)"

pub fn Basis.rent(self) -> Usd {
  claim result == @rent_on_revenue() + @rent_on_pounds()

  // A landowner never owes the farm, and is owed nothing with no lease or with nothing fetched.
  claim result >= 0
  claim if @percent == 0 and @per_pound == 0 or @revenue == 0 and @paid_pounds == 0 { result == 0 }

  // Rounding never makes a share of the revenue more than all of it.
  claim if @per_pound == 0 { result <= @revenue }

  @rent_on_revenue() + @rent_on_pounds()
}

fn Basis.rent_on_revenue(self) -> Usd {
  // The exact amount is in ten-thousandths of a cent. Half a cent rounds up.
  claim -5_000 < result.units * 10_000 - @revenue.units * @percent.units <= 5_000

  Usd.units((@revenue.units * @percent.units + 5_000) / 10_000)
}

fn Basis.rent_on_pounds(self) -> Usd {
  // The exact amount is in thousandths of a cent. Half a cent rounds up.
  claim -500 < result.units * 1_000 - @paid_pounds.units * @per_pound.units <= 500

  Usd.units((@paid_pounds.units * @per_pound.units + 500) / 1_000)
}
