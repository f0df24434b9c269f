// The terms in which the claims about the results are written. None of this runs.
part of results

// The sold and unsold lists have an entry for each verdict and no others, in the catalog's order.
spec fn lists_verdicts(sale: Sale, verdicts: [Verdict], sold: [Sold], unsold: [Unsold]) -> Bool {
  verdicts.size <= sale.lots.size
    and sold.size == count_sold(verdicts)
    and sold.size + unsold.size == verdicts.size
    and every at, verdict in verdicts {
      sold_before = count_sold(verdicts[..at])
      if verdict is :sold(_, _) {
        sold.get(sold_before) is some(entry) and entry.shows(sale, sale.lots[at], verdict)
      } else {
        unsold.get(at - sold_before) is some(entry) and entry.shows(sale.lots[at], verdict)
      }
    }
}

spec fn count_sold(verdicts: [Verdict]) -> Int { verdicts.count(each => each is :sold(_, _)) }

spec fn Sold.shows(self, sale: Sale, lot: Lot, verdict: Verdict) -> Bool {
  :sold(price, shares) = verdict else return false
  @lot == lot and @price == price and are_purchases_of(sale, shares, @purchases)
}

spec fn are_purchases_of(sale: Sale, shares: [Share], purchases: [Purchase]) -> Bool {
  purchases.size == shares.size and every at, share in shares {
    sale.instructions.get(share.instruction) is some(winner)
      and purchases[at].buyer == winner.buyer
      and purchases[at].instruction == winner.id
      and purchases[at].sacks == share.sacks
      and purchases[at].cost == share.cost
      and if sale.buyers[sale.buyer_of[share.instruction]].brokerage is none {
        purchases[at].brokerage is none
      } else {
        purchases[at].brokerage == share.brokerage
      }
  }
}

spec fn Unsold.shows(self, lot: Lot, verdict: Verdict) -> Bool {
  @lot == lot and match verdict {
    :sold(_, _) => false
    :below_reserve(bid) => @best_bid == bid
    :no_bid => @best_bid is none
  }
}

spec fn times_listed(sold: [Sold], unsold: [Unsold], number: Int) -> Int {
  sold.count(each => each.lot.number == number) + unsold.count(each => each.lot.number == number)
}

// What one lot's purchases add to an instruction's totals or a buyer's, going by the names shown.
spec fn sacks_bought(purchases: [Purchase], id: Str) -> Int {
  purchases.sum(each => if each.instruction == id { each.sacks } else { 0 })
}

spec fn lots_bought(purchases: [Purchase], id: Str) -> Int {
  purchases.count(each => each.instruction == id)
}

spec fn cents_paid(purchases: [Purchase], id: Str) -> Int {
  purchases.sum(each => if each.instruction == id { each.cost.units } else { 0 })
}

spec fn cents_owed(purchases: [Purchase], buyer: Str) -> Int {
  purchases.sum(each => if each.buyer == buyer { each.cost.units } else { 0 })
}

spec fn sacks_bought_from(sold: [Sold], id: Str, garden: Str) -> Int {
  sold.sum(each => if each.lot.garden == garden { sacks_bought(each.purchases, id) } else { 0 })
}

spec fn is_within_caps(instruction: Instruction, sold: [Sold]) -> Bool {
  every entry in instruction.garden_limits {
    if entry.max_sacks is some(most) {
      sacks_bought_from(sold, instruction.id, entry.garden) <= most
    }
  }
}

spec fn is_within_limits(instruction: Instruction, sold: [Sold]) -> Bool {
  id = instruction.id
  sold.sum(each => sacks_bought(each.purchases, id)) <= instruction.sacks
    and sold.sum(each => cents_paid(each.purchases, id)) <= instruction.budget.units
    and if instruction.max_lots is some(most) {
      sold.sum(each => lots_bought(each.purchases, id)) <= most
    }
}

spec fn Sold.keeps_to_papers(self, sale: Sale) -> Bool {
  opaque
  @price >= @lot.reserve
    and @purchases.sum(each => each.sacks) == @lot.sacks
    and (@purchases.size == 1 or @is_split_as_agreed(sale))
    and every each in @purchases {
      each.sacks >= 1
        and each.is_billed_as_agreed(sale, each.sacks * @lot.kg_per_sack * @price.units)
        and each.was_asked_for(sale, @lot, @price)
    }
}

// The lot went in whole pallets, to instructions whose ids are all in one of the papers' splits.
spec fn Sold.is_split_as_agreed(self, sale: Sale) -> Bool {
  any ids in sale.written_splits {
    every each in @purchases {
      ids.any(id => id == each.instruction) and each.sacks % @lot.sacks_per_pallet == 0
    }
  }
}

// The purchase costs its tea and its brokerage, which it shows just if the buyer has a rate. That's
// within half a cent of the exact percentage, and is never a full half under. This is said without
// the formula that the other claims use, so that one slip can't change both.
spec fn Purchase.is_billed_as_agreed(self, sale: Sale, tea: Int) -> Bool {
  any buyer in sale.buyers {
    buyer.name == @buyer
      and if buyer.brokerage is some(rate) {
        @brokerage is some(amount)
          and -5000 < amount.units * 10_000 - tea * rate.units <= 5000
          and @cost.units == tea + amount.units
      } else {
        @brokerage is none and @cost.units == tea
      }
  }
}

spec fn Purchase.was_asked_for(self, sale: Sale, lot: Lot, price: Price) -> Bool {
  any instruction in sale.instructions {
    instruction.id == @instruction
      and instruction.buyer == @buyer
      and instruction.describes(lot)
      and price <= instruction.valuation(lot)
  }
}

// The instruction got fewer sacks than it asked for.
spec fn is_short(instruction: Instruction, sold: [Sold]) -> Bool {
  sold.sum(each => sacks_bought(each.purchases, instruction.id)) < instruction.sacks
}

// The unfilled list has an entry for each instruction that's short and no others, in their order.
spec fn lists_unfilled(instructions: [Instruction], sold: [Sold], entries: [Unfilled]) -> Bool {
  short = instructions.filter(instruction => is_short(instruction, sold))
  entries.size == short.size and every at, entry in entries { entry.shows(short[at], sold) }
}

spec fn Unfilled.shows(self, instruction: Instruction, sold: [Sold]) -> Bool {
  spent = sold.sum(each => cents_paid(each.purchases, instruction.id))
  @instruction == instruction.id
    and @buyer == instruction.buyer
    and @sacks_wanted == instruction.sacks
    and @sacks_bought == sold.sum(each => sacks_bought(each.purchases, instruction.id))
    and @budget_left.units == instruction.budget.units - spent
}

// Adding up the results by name gives the same totals as adding up the verdicts by position.
spec fn have_same_totals(sale: Sale, verdicts: [Verdict], sold: [Sold]) -> Bool {
  do_buyers_agree = every at, buyer in sale.buyers {
    sold.sum(each => cents_owed(each.purchases, buyer.name))
      == verdicts.sum(each => cents_billed(sale, each.shares(), at))
  }

  do_buyers_agree and every at, instruction in sale.instructions {
    id = instruction.id
    sold.sum(each => sacks_bought(each.purchases, id))
        == verdicts.sum(each => sacks_won(each.shares(), at))
      and sold.sum(each => lots_bought(each.purchases, id))
        == verdicts.sum(each => lots_won(each.shares(), at))
      and sold.sum(each => cents_paid(each.purchases, id))
        == verdicts.sum(each => cents_spent(each.shares(), at))
      and every entry in instruction.garden_limits {
        sacks_bought_from(sold, id, entry.garden) == sacks_from(sale, verdicts, at, entry.garden)
      }
  }
}

proof fn names_give_same_totals(sale: Sale, shares: [Share], purchases: [Purchase]) {
  require are_purchases_of(sale, shares, purchases)
  claim every at, instruction in sale.instructions {
    sacks_bought(purchases, instruction.id) == sacks_won(shares, at)
      and lots_bought(purchases, instruction.id) == lots_won(shares, at)
      and cents_paid(purchases, instruction.id) == cents_spent(shares, at)
  }

  claim every at, buyer in sale.buyers {
    cents_owed(purchases, buyer.name) == cents_billed(sale, shares, at)
  }
}

proof fn entry_keeps_to_papers(sale: Sale, verdict: Verdict, entry: Sold) {
  require auction.is_as_instructed(sale, entry.lot, verdict)
    and entry.shows(sale, entry.lot, verdict)
  claim entry.keeps_to_papers(sale)
}
