// The farm's units. All are exact, and the ranges are far beyond any real boat or truck.

pub type Usd = Decimal(2)
pub type Pounds = Decimal(2)

pub type Boat = Int where 1 <= it <= 20
pub type Traps = Int where 1 <= it <= 100_000
pub type Sacks = Int where 0 <= it <= 10_000
pub type Fahrenheit = Int where 32 <= it <= 110

// Pounds of bait or crawfish, gallons of fuel, or hours of labor.
pub type Quantity = Decimal(2) where 0 <= it <= 100_000

// Dollars for a pound, a gallon or an hour. Fuel is priced in tenths of a cent.
pub type UnitPrice = Decimal(3) where 0 <= it <= 1_000

pub type Percent = Decimal(2) where 0 <= it <= 100

// What a quantity costs, to the nearest cent. Half a cent rounds up.
pub fn cost_of(quantity: Quantity, price: UnitPrice) -> Usd {
  // The exact cost is in thousandths of a cent.
  claim -500 < result.units * 1000 - quantity.units * price.units <= 500

  Usd.units((quantity.units * price.units + 500) / 1000)
}

expect cost_of(120, 0.55) == 66
expect cost_of(2.5, 3.199) == 8
expect cost_of(0.5, 0.01) == 0.01
expect cost_of(0.49, 0.01) == 0
expect cost_of(100_000, 1_000) == 100_000_000
