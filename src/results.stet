// An auction's results, in the names that people know: who bought what, and what was left over.
part results_terms

import json { Json }
import ./auction { cents_billed, cents_spent, lots_won, sacks_from }
import ./balances { Balance }
import ./bidding { Share, Verdict, sacks_won }
import ./paperwork { Instruction, Lot }
import ./sale { Sale }
import ./values { Money, Price }

pub data Results { sold: List<Sold>, unsold: List<Unsold>, unfilled: List<Unfilled> }

pub data Sold { lot: Lot, price: Price, purchases: List<Purchase> }

pub data Purchase {
  buyer: Text,
  instruction: Text,
  sacks: Int,
  brokerage: Money? = none,  // This is given if the buyer has a rate, even 0.
  cost: Money,               // The tea and the brokerage together.
}

// The best bid is none if nobody bid for all of the lot.
pub data Unsold { lot: Lot, best_bid: Price? }

// An instruction that got fewer sacks than it asked for, whether or not it reached its `max_lots`.
pub data Unfilled {
  instruction: Text,
  buyer: Text,
  sacks_wanted: Int,
  sacks_bought: Int,
  budget_left: Money,
}

pub Results is Json

// Runs the auction.
pub fn Results.of(sale: Sale) -> Results {
  claim never panics
  claim terminates
  claim lists_verdicts(sale, auction.run(sale).verdicts, result.sold, result.unsold)

  // No lot is left out or listed twice.
  claim every lot in sale.lots { times_listed(result.sold, result.unsold, lot.number) == 1 }

  claim lists_unfilled(sale.instructions, result.sold, result.unfilled)

  // These are what a grower or a buyer could check, with just the papers and the results.
  claim every entry in result.sold { entry.keeps_to_papers(sale) }
  claim every instruction in sale.instructions { is_within_limits(instruction, result.sold) }
  claim every instruction in sale.instructions { is_within_caps(instruction, result.sold) }
  claim every buyer in sale.buyers {
    if buyer.spending_limit is some(limit) {
      result.sold.sum(each => cents_owed(each.purchases, buyer.name)) <= limit.units
    }
  }

  outcome = auction.run(sale)
  var results = Results { sold: [], unsold: [], unfilled: [] }
  for at, lot in sale.lots {
    invariant lists_verdicts(sale, outcome.verdicts[..at], results.sold, results.unsold)
    invariant every other, each in sale.lots {
      times_listed(results.sold, results.unsold, each.number) == if other < at { 1 } else { 0 }
    }

    invariant have_same_totals(sale, outcome.verdicts[..at], results.sold)
    invariant every entry in results.sold { entry.keeps_to_papers(sale) }

    match outcome.verdicts[at] {
      :sold(price, shares) => {
        prove auction.is_as_instructed(sale, lot, outcome.verdicts[at])
        prove every share in shares { share.instruction < sale.instructions.size }
        purchases = shares.map(share => purchase(sale, share))
        proof names_give_same_totals(sale, shares, purchases)
        proof entry_keeps_to_papers(sale, outcome.verdicts[at], Sold { lot, price, purchases })
        results.sold.push(Sold { lot, price, purchases })
      }
      :below_reserve(best_bid) => results.unsold.push(Unsold { lot, best_bid })
      :no_bid => results.unsold.push(Unsold { lot, best_bid: none })
    }
  }

  spec sold = results.sold
  spec unsold = results.unsold
  for at, balance in outcome.balances {
    invariant results.sold == sold and results.unsold == unsold
    invariant lists_unfilled(sale.instructions[..at], sold, results.unfilled)

    prove (balance.sacks > 0) == is_short(sale.instructions[at], sold)
    if balance.sacks > 0 {
      results.unfilled.push(unfilled(sale.instructions[at], balance))
    }
  }

  results
}

fn purchase(sale: Sale, share: Share) -> Purchase {
  proved require share.instruction < sale.instructions.size

  instruction = sale.instructions[share.instruction]
  has_rate = sale.buyers[sale.buyer_of[share.instruction]].brokerage is not none
  Purchase {
    buyer: instruction.buyer,
    instruction: instruction.id,
    sacks: share.sacks,
    brokerage: if has_rate { share.brokerage } else { none },
    cost: share.cost,
  }
}

fn unfilled(instruction: Instruction, balance: Balance) -> Unfilled {
  Unfilled {
    instruction: instruction.id,
    buyer: instruction.buyer,
    sacks_wanted: instruction.sacks,
    sacks_bought: instruction.sacks - balance.sacks,
    budget_left: balance.budget,
  }
}
