// The terms in which the claims about a whole sale are written. None of this runs.
part of auction

// What one lot added to an instruction's totals, or to a buyer's.
pub spec fn lots_won(shares: [Share], at: Int) -> Int {
  shares.count(share => share.instruction == at)
}

pub spec fn cents_spent(shares: [Share], at: Int) -> Int {
  shares.sum(share => if share.instruction == at { share.cost.units } else { 0 })
}

pub spec fn cents_billed(sale: Sale, shares: [Share], buyer: Int) -> Int {
  shares.sum(share => if sale.buyer_of.get(share.instruction) == buyer {
    share.cost.units
  } else {
    0
  })
}

spec fn Ledger.is_for(self, sale: Sale) -> Bool {
  @balances.size == sale.instructions.size and @allowances.size == sale.buyers.size
}

// Whether a limit that's optional has gone down by `used`.
spec fn is_reduced(before: Int?, after: Int?, used: Int) -> Bool {
  if before is some(limit) { after is some(left) and left == limit - used } else { after is none }
}

spec fn Ledger.covers(self, sale: Sale, share: Share) -> Bool {
  balance = @balances.get(share.instruction) else return false
  buyer = sale.buyer_of.get(share.instruction) else return false
  allowance = @allowances.get(buyer) else return false
  share.sacks <= balance.sacks
    and share.cost <= balance.budget
    and balance.lots != 0
    and if allowance is some(left) { share.cost <= left }
}

// The rules that can be checked on one lot's result, against the papers alone.
pub spec fn is_as_instructed(sale: Sale, lot: Lot, verdict: Verdict) -> Bool {
  :sold(price, shares) = verdict else return true
  price >= lot.reserve
    and bidding.is_exact_division(lot, shares)
    and bidding.is_shared_as_agreed(sale.splits, shares)
    and every share in shares {
      sale.instructions.get(share.instruction) is some(instruction)
        and instruction.describes(lot)
        and price <= instruction.valuation(lot)
        and share.cost.units == share.sacks * lot.kg_per_sack * price.units
    }
}

// Each balance is what the instruction allowed, less what the verdicts gave it.
spec fn are_left_after(sale: Sale, verdicts: [Verdict], balances: [Balance]) -> Bool {
  balances.size == sale.instructions.size and every at, instruction in sale.instructions {
    sacks = verdicts.sum(each => sacks_won(each.shares(), at))
    cents = verdicts.sum(each => cents_spent(each.shares(), at))
    lots = verdicts.sum(each => lots_won(each.shares(), at))
    balances[at].sacks == instruction.sacks - sacks
      and balances[at].budget.units == instruction.budget.units - cents
      and is_reduced(instruction.max_lots, balances[at].lots, lots)
  }
}

// What an instruction can put toward a lot, going by the papers and the earlier lots' verdicts, and
// not by the ledger.
spec fn bidder_after(sale: Sale, earlier: [Verdict], lot: Lot, at: Int) -> Bidder {
  require 0 <= at < sale.instructions.size

  instruction = sale.instructions[at]
  buyer = sale.buyer_of[at]
  lots = earlier.sum(each => lots_won(each.shares(), at))
  is_bidding = instruction.describes(lot) and if instruction.max_lots is some(most) { lots < most }
  sacks = instruction.sacks - earlier.sum(each => sacks_won(each.shares(), at))
  if not is_bidding or sacks <= 0 { return Bidder.absent(buyer) }

  var cents = instruction.budget.units - earlier.sum(each => cents_spent(each.shares(), at))
  if sale.buyers[buyer].spending_limit is some(limit) {
    cents = min(cents, limit.units - earlier.sum(each => cents_billed(sale, each.shares(), buyer)))
  }

  // The money is never negative in a real sale, since nobody exceeds a limit.
  Bidder { buyer, max_price: instruction.valuation(lot), sacks, money: Usd.units(max(cents, 0)) }
}

spec fn bidders_after(sale: Sale, earlier: [Verdict], lot: Lot) -> [Bidder] {
  range_list(0, sale.instructions.size).map(at => bidder_after(sale, earlier, lot, at))
}

// The verdict is the one that the bids call for, when everyone bids with all that they have left.
spec fn follows_the_bids(sale: Sale, earlier: [Verdict], lot: Lot, verdict: Verdict) -> Bool {
  opaque
  bidders = bidders_after(sale, earlier, lot)
  bidding.is_sold_if_possible(lot, bidders, sale.splits, verdict)
    and bidding.is_won_by_top_bid(lot, bidders, sale.splits, verdict)
    and bidding.is_priced_just_enough(lot, bidders, sale.splits, verdict)
    and bidding.is_no_cheaper_divided(lot, bidders, verdict)
}
