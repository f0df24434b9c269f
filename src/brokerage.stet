// Works out what the warehouse charges on a purchase, and how much tea that leaves money for.
import ./values { Money, Rate, Usd }

// A rate's units are hundredths of a percent.
const whole = 10_000

pub fn brokerage_on(tea: Money, rate: Rate) -> Money {
  claim result.units == cents_of_brokerage(tea.units, rate)

  tea.mul_div(rate.units, whole, :half_up) else never
}

// The most that can go on the tea of one purchase, if the money has to cover its brokerage too.
pub fn tea_within(money: Money, rate: Rate) -> Money {
  claim cents_with_brokerage(result.units, rate) <= money.units
  claim cents_with_brokerage(result.units + 1, rate) > money.units

  if rate == 0 { return money }

  // The exact cost may be over by anything under half a cent, since that's rounded away.
  most_cost = i128(money.units) * whole + (whole / 2 - 1)
  Usd.units(Int(most_cost / (whole + rate.units)))
}

// The rate's percentage of the tea, to the nearest cent, with half a cent going up.
pub spec fn cents_of_brokerage(tea: Int, rate: Rate) -> Int { (tea * rate.units + 5000) / 10_000 }

// All that a purchase costs.
pub spec fn cents_with_brokerage(tea: Int, rate: Rate) -> Int {
  tea + cents_of_brokerage(tea, rate)
}
