// The most that each buyer's first choices could cost, however many instructions wait for each.
import ./brokerage { cents_with_brokerage }
import ./sale { Lot, Sale }

// Each of these lots counts once and whole, at the buyer's top price for it, with brokerage.
pub spec fn most_cents_for_choices(sale: Sale, buyer: Int, lots: [Lot]) -> Int {
  require 0 <= buyer < sale.buyers.size
  claim result >= 0

  lots.sum(lot => most_cents_for_choice(sale, buyer, lot))
}

pub spec fn most_cents_for_choice(sale: Sale, buyer: Int, lot: Lot) -> Int {
  require 0 <= buyer < sale.buyers.size
  claim result >= 0

  price = top_cents(sale, buyer, lot, sale.instructions.size)
  cents_with_brokerage(lot.sacks * lot.kg_per_sack * price, sale.buyers[buyer].brokerage else 0)
}

// The highest price limit of those among the first `count` instructions that are the buyer's and
// name the lot as a first choice, or 0 if none does.
spec fn top_cents(sale: Sale, buyer: Int, lot: Lot, count: Int) -> Int {
  require 0 <= count <= sale.instructions.size
  claim result >= 0

  if count == 0 { return 0 }
  last = sale.instructions[count - 1]
  is_waiting = sale.buyer_of[count - 1] == buyer and last.first_choices.has(lot.number)
  max(
    top_cents(sale, buyer, lot, count - 1),
    if is_waiting { last.valuation(lot).units } else { 0 },
  )
}
