// What goes into an auction: the catalog, and the papers that buyers leave in advance.
import json { Json }
import ./values { Count, Money, Name, Price, Rate }

pub data Lot {
  number: Count,
  garden: Name,
  grade: Name,
  sacks: Count,
  kg_per_sack: Count,
  sacks_per_pallet: Count = 20,
  reserve: Price,
}

// Returns none if a pallet is only partly filled, since such a lot can't be split.
pub fn Lot.whole_pallets(self) -> Count? {
  if @sacks % @sacks_per_pallet == 0 { @sacks / @sacks_per_pallet } else { none }
}

pub data Buyer {
  name: Name,
  spending_limit: Money? = none,  // This covers all of the buyer's instructions together.
  brokerage: Rate? = none,
}

// A buyer who has no rate pays for the tea alone.
pub fn Buyer.rate(self) -> Rate { @brokerage else 0 }

pub type Gardens = List<Name> where it.size > 0, "can't be empty: leave it out for any garden"
pub type LotNumbers = List<Count> where it.size > 0, "can't be empty: leave it out for any lot"

// A sale is refused unless this has at least one of its limits.
pub data GardenLimit {
  garden: Name,
  max_price: Price? = none,
  max_sacks: Count? = none,  // This covers the whole sale, and counts shares of split lots.
}

pub data LotPrice { lot: Count, max_price: Price }

pub data Instruction {
  id: Name,
  buyer: Name,
  grade: Name,
  gardens: Gardens? = none,  // With none, any garden will do.
  lots: LotNumbers? = none,  // With none, any lot will do.
  max_lots: Count? = none,   // A share of a split lot counts as one.
  sacks: Count,
  max_price: Price,
  budget: Money,
  garden_limits: List<GardenLimit> = [],
  lot_prices: List<LotPrice> = [],
  first_choices: List<Count> = [],  // The numbers of the lots that it waits for, in any order.
}

// Whether the lot is tea of the kind that was asked for, whatever its size and price.
pub fn Instruction.asks_for(self, lot: Lot) -> Bool {
  claim result == @describes(lot)

  if @grade != lot.grade { return false }
  if @gardens is some(gardens) and not gardens.has(lot.garden) { return false }
  if @lots is some(numbers) and not numbers.has(lot.number) { return false }
  true
}

// The most that it would pay a kilo for this lot.
pub fn Instruction.price_limit(self, lot: Lot) -> Price {
  claim result == @valuation(lot)

  @lot_prices.first_where(entry => entry.lot == lot.number)?.max_price
    else @garden_limits.first_where(entry => entry.garden == lot.garden)?.max_price
    else @max_price
}

// The ids of instructions whose buyers have agreed to divide lots.
pub type Split = List<Name> where it.size >= 2, "needs at least two instructions"

// A sale as it was written down. Lots are in selling order, and instructions in order of arrival.
pub data Papers {
  lots: List<Lot>,
  buyers: List<Buyer>,
  instructions: List<Instruction>,
  splits: List<Split> = [],
}

pub Papers is Json

// The tea that an instruction is for. The claims use this and the code uses `asks_for`, so that one
// slip can't change both.
pub spec fn Instruction.describes(self, lot: Lot) -> Bool {
  lot.grade == @grade
    and (if @gardens is some(gardens) { gardens.has(lot.garden) })
    and (if @lots is some(numbers) { numbers.has(lot.number) })
}

// An instruction's price limit for a lot. The claims use this, and the code uses `price_limit`.
pub spec fn Instruction.valuation(self, lot: Lot) -> Price {
  if @lot_prices.find_where(entry => entry.lot == lot.number) is some(at) {
    return @lot_prices[at].max_price
  }

  at = @garden_limits.find_where(entry => entry.garden == lot.garden) else return @max_price
  @garden_limits[at].max_price else @max_price
}

pub spec fn Instruction.wanted_gardens(self) -> [Name] {
  if @gardens is some(gardens) { gardens } else { [] }
}

pub spec fn Instruction.limited_gardens(self) -> [Name] {
  @garden_limits.map(entry => entry.garden)
}
