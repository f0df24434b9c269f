// Takes the catalog in order, and carries what each buyer has left from one lot to the next.
import ./bidding { Bidder, Share, Verdict }
import ./sale { Amount, Lot, Money, Sale }

// What an instruction hasn't used yet. Lots are only counted if it limits them.
pub data Balance { sacks: Amount, budget: Money, lots: Amount? }

pub fn Balance.is_filled(self) -> Bool { @sacks == 0 or @lots == 0 }

pub data Outcome {
  verdicts: List<Verdict>,  // One for each lot, in the catalog's order.
  balances: List<Balance>,  // One for each instruction.
}

type Ledger {
  balances: List<Balance>,
  allowances: List<Money?>,  // What each buyer may still spend, if they set a limit.
}

fn Ledger.new(sale: Sale) -> Ledger {
  Ledger {
    balances: sale.instructions.map(each => Balance {
      sacks: each.sacks,
      budget: each.budget,
      lots: each.max_lots,
    }),
    allowances: sale.buyers.map(buyer => buyer.spending_limit),
  }
}

fn Ledger.bidder(self, sale: Sale, at: Size, lot: Lot) -> Bidder {
  instruction = sale.instructions[at]
  balance = @balances[at]
  buyer = sale.buyer_of[at]
  Bidder {
    buyer,
    max_price: instruction.max_price,
    sacks: if not balance.is_filled() and instruction.asks_for(lot) { balance.sacks } else { 0 },
    money: if @allowances[buyer] is some(left) {
      min(left, balance.budget)
    } else {
      balance.budget
    },
  }
}

fn Ledger.charge(edit self, sale: Sale, share: Share) {
  edit balance = @balances[share.instruction]
  balance.sacks -= share.sacks
  balance.budget -= share.cost
  if edit balance.lots is some(left) { left -= 1 }
  if edit @allowances[sale.buyer_of[share.instruction]] is some(left) { left -= share.cost }
}

pub fn run(sale: Sale) -> Outcome {
  var ledger = Ledger.new(sale), verdicts = List<Verdict>()
  for lot in sale.lots {
    bidders = List.filled_by(sale.instructions.size, at => ledger.bidder(sale, at, lot))
    verdict = bidding.sell(lot, bidders, sale.splits)
    for share in verdict.shares() { ledger.charge(sale, share) }
    verdicts.push(verdict)
  }

  Outcome { verdicts, balances: ledger.balances }
}
