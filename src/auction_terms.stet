// The terms in which the claims about a whole sale are written. None of this runs.
part of auction

// What one lot added to an instruction's totals, or to a buyer's.
pub spec fn lots_won(shares: [Share], at: Int) -> Int {
  shares.count(share => share.instruction == at)
}

pub spec fn cents_spent(shares: [Share], at: Int) -> Int {
  shares.sum(share => if share.instruction == at { share.cost.units } else { 0 })
}

pub spec fn cents_billed(sale: Sale, shares: [Share], buyer: Int) -> Int {
  shares.sum(share => if sale.buyer_of.get(share.instruction) == buyer {
    share.cost.units
  } else {
    0
  })
}

// The sacks that an instruction got from one garden, given the verdicts on the first of the lots.
pub spec fn sacks_from(sale: Sale, verdicts: [Verdict], at: Int, garden: Str) -> Int {
  claim result >= 0

  last = verdicts.last() else return 0
  earlier = verdicts[..verdicts.size - 1]
  is_from_there = sale.lots.get(earlier.size) is some(lot) and lot.garden == garden
  sacks_from(sale, earlier, at, garden)
    + if is_from_there { sacks_won(last.shares(), at) } else { 0 }
}

spec fn Ledger.is_for(self, sale: Sale) -> Bool {
  @accounts.size == sale.instructions.size
    and @allowances.size == sale.buyers.size
    and @ceilings.by_buyer.size == sale.buyers.size
}

spec fn Ledger.balances(self) -> [Balance] { @accounts.map(account => account.balance) }

// The accounts and the ceilings cover just the first choices from this position on.
spec fn Ledger.awaits(self, sale: Sale, position: Int) -> Bool {
  require 0 <= position <= sale.lots.size

  @is_for(sale)
    and @ceilings.start_at(sale, position)
    and every at, instruction in sale.instructions {
      @accounts[at].choices == choices_among(instruction, sale.rate_for(at), sale.lots[position..])
    }
}

// The money that a buyer has set aside in the first `count` accounts.
spec fn Ledger.cents_set_aside(self, sale: Sale, buyer: Int, count: Int) -> Int {
  require @is_for(sale) and 0 <= count <= @accounts.size
  claim result >= 0

  range_list(0, count).sum(at => if sale.buyer_of[at] == buyer {
    @accounts[at].balance.budget.units - @accounts[at].spare.budget.units
  } else {
    0
  })
}

// The part of that which comes off their spending limit.
spec fn Ledger.cents_held_back(self, sale: Sale, buyer: Int, count: Int) -> Int {
  require @is_for(sale) and 0 <= buyer < sale.buyers.size and 0 <= count <= @accounts.size

  min(@cents_set_aside(sale, buyer, count), @ceilings.by_buyer[buyer].units)
}

// The bidder offers nothing that its instruction doesn't ask for, or that the ledger lacks.
spec fn Ledger.backs(self, sale: Sale, lot: Lot, at: Int, bidder: Bidder) -> Bool {
  if not (@is_for(sale) and 0 <= at < @accounts.size) { return false }
  if bidder.buyer != sale.buyer_of[at] { return false }
  if bidder.sacks == 0 { return true }

  sale.instructions[at].describes(lot)
    and bidder.max_price == sale.instructions[at].valuation(lot)
    and bidder.rate == sale.rate_for(at)
    and @accounts[at].balance.has_room(lot.garden, bidder.sacks)
    and bidder.money <= @accounts[at].balance.budget
    and if @allowances[bidder.buyer] is some(left) { bidder.money <= left }
}

spec fn Ledger.covers(self, sale: Sale, garden: Str, share: Share) -> Bool {
  balance = @accounts.get(share.instruction)?.balance else return false
  buyer = sale.buyer_of.get(share.instruction) else return false
  allowance = @allowances.get(buyer) else return false
  balance.has_room(garden, share.sacks)
    and share.cost <= balance.budget
    and if allowance is some(left) { share.cost <= left }
}

// The rules that can be checked on one lot's result, against the papers alone.
pub spec fn is_as_instructed(sale: Sale, lot: Lot, verdict: Verdict) -> Bool {
  :sold(price, shares) = verdict else return true
  price >= lot.reserve
    and bidding.is_exact_division(lot, shares)
    and bidding.is_shared_as_agreed(sale.splits, shares)
    and every share in shares {
      sale.instructions.get(share.instruction) is some(instruction)
        and instruction.describes(lot)
        and price <= instruction.valuation(lot)
        and share.is_costed(lot, price, sale.rate_for(share.instruction))
    }
}

// Each balance is what the instruction allowed, less what the verdicts gave it.
spec fn are_left_after(sale: Sale, verdicts: [Verdict], balances: [Balance]) -> Bool {
  balances.size == sale.instructions.size and every at, instruction in sale.instructions {
    balance = balances[at]
    sacks = verdicts.sum(each => sacks_won(each.shares(), at))
    cents = verdicts.sum(each => cents_spent(each.shares(), at))
    lots = verdicts.sum(each => lots_won(each.shares(), at))
    balance.sacks == instruction.sacks - sacks
      and balance.budget.units == instruction.budget.units - cents
      and is_reduced(instruction.max_lots, balance.lots, lots)
      and balance.caps.size == instruction.garden_limits.size
      and every place, entry in instruction.garden_limits {
        cap = balance.caps[place]
        cap.garden == entry.garden
          and is_reduced(entry.max_sacks, cap.sacks, sacks_from(sale, verdicts, at, entry.garden))
      }
  }
}

// Each allowance is the buyer's spending limit, less what the verdicts billed them.
spec fn are_allowed_after(sale: Sale, verdicts: [Verdict], allowances: [Money?]) -> Bool {
  allowances.size == sale.buyers.size and every at, buyer in sale.buyers {
    cents = verdicts.sum(each => cents_billed(sale, each.shares(), at))
    is_reduced(buyer.spending_limit?.units, allowances[at]?.units, cents)
  }
}

// What an instruction has left, going by the papers and the earlier lots' verdicts, and not by the
// ledger. No amount is ever negative in a real sale, since nobody exceeds a limit.
spec fn balance_after(sale: Sale, earlier: [Verdict], at: Int) -> Balance {
  require 0 <= at < sale.instructions.size

  instruction = sale.instructions[at]
  cents = earlier.sum(each => cents_spent(each.shares(), at))
  Balance {
    sacks: max(instruction.sacks - earlier.sum(each => sacks_won(each.shares(), at)), 0),
    budget: Usd.units(max(instruction.budget.units - cents, 0)),
    lots: rest_of(instruction.max_lots, earlier.sum(each => lots_won(each.shares(), at))),
    caps: instruction.garden_limits.map(entry => Cap {
      garden: entry.garden,
      sacks: rest_of(entry.max_sacks, sacks_from(sale, earlier, at, entry.garden)),
    }),
  }
}

// The part of that which isn't set aside for first choices that come after the next lot.
spec fn spare_after(sale: Sale, earlier: [Verdict], at: Int) -> Balance {
  require 0 <= at < sale.instructions.size

  not_set_aside(balance_after(sale, earlier, at), choices_after_next(sale, earlier, at))
}

spec fn choices_after_next(sale: Sale, earlier: [Verdict], at: Int) -> [Choice] {
  require 0 <= at < sale.instructions.size

  choices_among(sale.instructions[at], sale.rate_for(at), lots_after_next(sale, earlier))
}

spec fn lots_after_next(sale: Sale, earlier: [Verdict]) -> [Lot] {
  sale.lots[min(earlier.size + 1, sale.lots.size)..]
}

// The money that all of a buyer's instructions have set aside before the next lot.
spec fn cents_set_aside_after(sale: Sale, earlier: [Verdict], buyer: Int) -> Int {
  range_list(0, sale.instructions.size).sum(at => if sale.buyer_of[at] == buyer {
    balance_after(sale, earlier, at).budget.units - spare_after(sale, earlier, at).budget.units
  } else {
    0
  })
}

// The part of that which comes off their spending limit.
spec fn cents_held_back_after(sale: Sale, earlier: [Verdict], buyer: Int) -> Int {
  require 0 <= buyer < sale.buyers.size

  min(
    cents_set_aside_after(sale, earlier, buyer),
    most_cents_for_choices(sale, buyer, lots_after_next(sale, earlier)),
  )
}

// What an instruction can put toward a lot.
spec fn bidder_after(sale: Sale, earlier: [Verdict], lot: Lot, at: Int) -> Bidder {
  require 0 <= at < sale.instructions.size

  instruction = sale.instructions[at]
  buyer = sale.buyer_of[at]
  is_first_choice = instruction.first_choices.has(lot.number)
  balance = if is_first_choice {
    balance_after(sale, earlier, at)
  } else {
    spare_after(sale, earlier, at)
  }

  sacks = balance.room_for(lot.garden)
  if sacks == 0 or not instruction.describes(lot) { return Bidder.absent(buyer) }

  var cents = balance.budget.units
  if sale.buyers[buyer].spending_limit is some(limit) {
    billed = earlier.sum(each => cents_billed(sale, each.shares(), buyer))
    kept = if is_first_choice { 0 } else { cents_held_back_after(sale, earlier, buyer) }
    cents = min(cents, limit.units - billed - kept)
  }

  Bidder {
    buyer,
    max_price: instruction.valuation(lot),
    sacks,
    money: Usd.units(max(cents, 0)),
    rate: sale.rate_for(at),
  }
}

spec fn bidders_after(sale: Sale, earlier: [Verdict], lot: Lot) -> [Bidder] {
  opaque

  claim result.size == sale.instructions.size

  range_list(0, sale.instructions.size).map(at => bidder_after(sale, earlier, lot, at))
}

// The verdict is the one that the bids call for, when everyone bids with all that they may use.
spec fn follows_the_bids(sale: Sale, earlier: [Verdict], lot: Lot, verdict: Verdict) -> Bool {
  opaque
  bidders = bidders_after(sale, earlier, lot)
  bidding.is_sold_if_possible(lot, bidders, sale.splits, verdict)
    and bidding.is_won_by_top_bid(lot, bidders, sale.splits, verdict)
    and bidding.is_priced_just_enough(lot, bidders, sale.splits, verdict)
    and bidding.is_no_cheaper_divided(lot, bidders, verdict)
}

// Unless the lot is its own first choice, a winner uses no sacks, lots or money that are set aside.
spec fn leaves_what_is_set_aside(sale: Sale, earlier: [Verdict], lot: Lot, share: Share) -> Bool {
  opaque
  instruction = sale.instructions.get(share.instruction) else return false
  if instruction.first_choices.has(lot.number) { return true }

  buyer = sale.buyer_of[share.instruction]
  spare = spare_after(sale, earlier, share.instruction)
  billed = earlier.sum(each => cents_billed(sale, each.shares(), buyer))
  spare.has_room(lot.garden, share.sacks)
    and share.cost <= spare.budget
    and if sale.buyers[buyer].spending_limit is some(limit) {
      billed + share.cost.units + cents_held_back_after(sale, earlier, buyer) <= limit.units
    }
}

// The harm that setting aside is meant to stop, said without its rules. If a winner could afford
// all of its next first choice before it won some other lot, it still can.
spec fn keeps_next_choice(sale: Sale, earlier: [Verdict], lot: Lot, share: Share) -> Bool {
  opaque
  instruction = sale.instructions.get(share.instruction) else return false
  if instruction.first_choices.has(lot.number) { return true }

  next = choices_after_next(sale, earlier, share.instruction).first() else return true
  before = balance_after(sale, earlier, share.instruction)
  if next.is_in_reach(before) {
    next.is_in_reach(before.less(lot.garden, share.sacks, share.cost.units))
  }
}

// The harm that setting aside could do. A bidder has all of its instruction's spare budget, unless
// the rest of the buyer's spending limit is spent, or could go on their later first choices.
spec fn holds_back_no_more_than_needed(
  sale: Sale,
  earlier: [Verdict],
  at: Int,
  bidder: Bidder,
) -> Bool {
  opaque
  buyer = sale.buyer_of.get(at) else return false
  if bidder.sacks == 0 or bidder.money >= spare_after(sale, earlier, at).budget { return true }

  limit = sale.buyers[buyer].spending_limit else return false
  billed = earlier.sum(each => cents_billed(sale, each.shares(), buyer))
  limit.units - billed - bidder.money.units
    <= most_cents_for_choices(sale, buyer, lots_after_next(sale, earlier))
}

spec fn honors_first_choices(sale: Sale, earlier: [Verdict], lot: Lot, verdict: Verdict) -> Bool {
  opaque
  every share in verdict.shares() {
    leaves_what_is_set_aside(sale, earlier, lot, share)
      and keeps_next_choice(sale, earlier, lot, share)
  }
}

proof fn bids_honor_first_choices(sale: Sale, earlier: [Verdict], lot: Lot, verdict: Verdict) {
  require every share in verdict.shares() {
    bidders_after(sale, earlier, lot).get(share.instruction) is some(bidder)
      and share.sacks <= bidder.sacks
      and 0 < share.cost <= bidder.money
  }

  claim honors_first_choices(sale, earlier, lot, verdict)

  unfold bidders_after(sale, earlier, lot)
  prove every share in verdict.shares() { keeps_next_choice(sale, earlier, lot, share) } by {
    choices = choices_after_next(sale, earlier, share.instruction)
    before = balance_after(sale, earlier, share.instruction)
    spare_keeps_next_choice(before, choices, lot.garden, share.sacks, share.cost.units)
  }
}
