// Takes the catalog in order, and carries what each buyer has left from one lot to the next.
part auction_terms

import ./accounts { Account, Choice, choices_among, not_set_aside, spare_keeps_next_choice }
import ./balances { Balance, Cap, is_reduced, rest_of }
import ./bidding { Bidder, Share, Verdict, sacks_won }
import ./ceilings { Ceilings, most_cents_for_choices }
import ./paperwork { Instruction, Lot }
import ./sale { Sale }
import ./values { Money, Rate, Usd }

pub data Outcome {
  verdicts: List<Verdict>,  // One for each lot, in the catalog's order.
  balances: List<Balance>,  // One for each instruction.
}

// What everyone has left. An instruction and its buyer each have a limit on money, and a bid has to
// fit both.
// - A balance is the sacks, lots and budget that an instruction hasn't used yet.
// - Its spare is what remains of that once some is set aside for its later first choices.
// - An account holds an instruction's balance, those choices and its spare.
// - An allowance is what a buyer has left of their spending limit.
// - A ceiling is the most that a buyer's later first choices could cost, counting each lot once.
// - A spare allowance is what remains of an allowance once some is held back. That's the money that
//   the buyer's accounts have set aside, or their ceiling if that's less.
//
// An instruction bids with the balance and the allowance on its own first choices, and with the two
// spares on any other lot.
type Ledger {
  accounts: List<Account>,   // One for each instruction.
  allowances: List<Money?>,  // One for each buyer, which is none if they set no limit.
  ceilings: Ceilings,
}

fn Ledger.new(sale: Sale) -> Ledger {
  Ledger {
    accounts: List.filled_by(sale.instructions.size, at => {
      Account.new(sale.instructions[at], sale.buyers[sale.buyer_of[at]].rate(), sale.lots)
    }),
    allowances: sale.buyers.map(buyer => buyer.spending_limit),
    ceilings: Ceilings.new(sale),
  }
}

// Frees what was set aside for the lot at this position, which is the next to be offered.
fn Ledger.release(edit self, sale: Sale, position: Size) {
  proved require position < sale.lots.size and @awaits(sale, position)
  claim @awaits(sale, position + 1)
  claim @balances() == (old self).balances() and @allowances == old @allowances

  @ceilings.release(proof_only(sale), position)
  number = sale.lots[position].number
  for at, instruction in sale.instructions {
    if instruction.first_choices.has(number) { @accounts[at].release_next_choice() }
  }
}

// Adds up the money that each buyer's accounts have set aside, but only as far as their ceiling.
// Several instructions may wait for one lot, but it can only be bought once.
fn Ledger.held_back(self, sale: Sale) -> List<Money> {
  proved require @is_for(sale)
  claim result.size == sale.buyers.size and every buyer, total in result {
    total.units == @cents_held_back(sale, buyer, @accounts.size)
  }

  var totals: List<Money> = List.filled(sale.buyers.size, 0)
  for at, account in @accounts {
    invariant totals.size == sale.buyers.size
      and every buyer, total in totals { total.units == @cents_held_back(sale, buyer, at) }

    if account.choices.is_empty() { continue }
    buyer = sale.buyer_of[at]
    set_aside = account.balance.budget - account.spare.budget
    totals[buyer] += min(set_aside, @ceilings.by_buyer[buyer] - totals[buyer])
  }

  totals
}

fn Ledger.bidders(self, sale: Sale, lot: Lot, earlier: ProofOnly<List<Verdict>>) -> List<Bidder> {
  proved require earlier.size < sale.lots.size and @awaits(sale, earlier.size + 1)
  proved require are_left_after(sale, earlier, @balances())
    and are_allowed_after(sale, earlier, @allowances)
  claim result == bidders_after(sale, earlier, lot)
  claim every at, bidder in result { @backs(sale, lot, at, bidder) }
  claim every at, bidder in result { holds_back_no_more_than_needed(sale, earlier, at, bidder) }

  held_back = @held_back(sale)
  prove every at, account in @accounts {
    account.balance.caps == balance_after(sale, earlier, at).caps
  }

  prove every at, account in @accounts { account.balance == balance_after(sale, earlier, at) }
  prove every at, account in @accounts { account.spare == spare_after(sale, earlier, at) }
  prove every buyer in 0..sale.buyers.size {
    @cents_set_aside(sale, buyer, @accounts.size) == cents_set_aside_after(sale, earlier, buyer)
  }

  prove every at in 0..@accounts.size {
    @bidder(sale, held_back, at, lot) == bidder_after(sale, earlier, lot, at)
  }

  List.filled_by(sale.instructions.size, at => @bidder(sale, held_back, at, lot))
}

fn Ledger.bidder(self, sale: Sale, held_back: [Money], at: Size, lot: Lot) -> Bidder {
  proved require @is_for(sale) and at < sale.instructions.size
  proved require held_back.size == sale.buyers.size

  instruction = sale.instructions[at]
  buyer = sale.buyer_of[at]

  // The quick test comes first, since the others search lists that may be long.
  if @accounts[at].balance.is_used_up() or not instruction.asks_for(lot) {
    return Bidder.absent(buyer)
  }

  rate = sale.buyers[buyer].rate()

  // On its own first choice, an instruction bids as if nobody had set anything aside.
  if instruction.first_choices.has(lot.number) {
    bidder_with(instruction, buyer, rate, lot, @accounts[at].balance, @allowances[buyer])
  } else {
    spare_allowance = @allowances[buyer].map(left => max(left - held_back[buyer], 0))
    bidder_with(instruction, buyer, rate, lot, @accounts[at].spare, spare_allowance)
  }
}

fn bidder_with(
  instruction: Instruction,
  buyer: Size,
  rate: Rate,
  lot: Lot,
  balance: Balance,
  allowance: Money?,
) -> Bidder {
  sacks = balance.room_for(lot.garden)
  if sacks == 0 { return Bidder.absent(buyer) }

  money = if allowance is some(left) { min(left, balance.budget) } else { balance.budget }
  Bidder { buyer, max_price: instruction.price_limit(lot), sacks, money, rate }
}

fn Ledger.charge(edit self, sale: Sale, garden: Str, shares: [Share]) {
  proved require @is_for(sale)
  proved require every share in shares { @covers(sale, garden, share) }
  proved require every j in 0..shares.size {
    every i in 0..j {
      sale.buyer_of[shares[i].instruction] != sale.buyer_of[shares[j].instruction]
    }
  }

  claim never panics
  claim @is_for(sale)
  claim every at, before in old @accounts {
    @accounts[at].choices == before.choices
      and @accounts[at].balance.is_left_of(
        before.balance,
        garden,
        sacks_won(shares, at),
        cents_spent(shares, at),
        lots_won(shares, at),
      )
  }

  claim every buyer, before in old @allowances {
    is_reduced(before?.units, @allowances[buyer]?.units, cents_billed(sale, shares, buyer))
  }

  for done, share in shares {
    invariant @is_for(sale) and every at in done..shares.size { @covers(sale, garden, shares[at]) }

    @accounts[share.instruction].spend(garden, share.sacks, share.cost)
    if edit @allowances[sale.buyer_of[share.instruction]] is some(left) { left -= share.cost }
  }
}

pub fn run(sale: Sale) -> Outcome {
  claim never panics
  claim terminates
  claim are_left_after(sale, result.verdicts, result.balances)
  claim result.verdicts.size == sale.lots.size
  claim every at, verdict in result.verdicts { is_as_instructed(sale, sale.lots[at], verdict) }
  claim every at, verdict in result.verdicts {
    follows_the_bids(sale, result.verdicts[..at], sale.lots[at], verdict)
  }

  claim every at, verdict in result.verdicts {
    honors_first_choices(sale, result.verdicts[..at], sale.lots[at], verdict)
  }

  // Nobody exceeds a limit, going by the results and not by the ledger.
  claim every at, instruction in sale.instructions {
    result.verdicts.sum(each => sacks_won(each.shares(), at)) <= instruction.sacks
      and result.verdicts.sum(each => cents_spent(each.shares(), at)) <= instruction.budget.units
      and if instruction.max_lots is some(most) {
        result.verdicts.sum(each => lots_won(each.shares(), at)) <= most
      }
  }

  claim every at, instruction in sale.instructions {
    every entry in instruction.garden_limits {
      if entry.max_sacks is some(most) {
        sacks_from(sale, result.verdicts, at, entry.garden) <= most
      }
    }
  }

  claim every at, buyer in sale.buyers {
    if buyer.spending_limit is some(limit) {
      result.verdicts.sum(each => cents_billed(sale, each.shares(), at)) <= limit.units
    }
  }

  var ledger = Ledger.new(sale), verdicts = List<Verdict>()
  for done, lot in sale.lots {
    invariant ledger.is_for(sale) and verdicts.size == done
    invariant every at, each in verdicts { is_as_instructed(sale, sale.lots[at], each) }
    invariant every at, each in verdicts {
      follows_the_bids(sale, verdicts[..at], sale.lots[at], each)
    }

    invariant every at, each in verdicts {
      honors_first_choices(sale, verdicts[..at], sale.lots[at], each)
    }

    invariant ledger.awaits(sale, done)
    invariant are_left_after(sale, verdicts, ledger.balances())
    invariant are_allowed_after(sale, verdicts, ledger.allowances)

    ledger.release(sale, done)
    bidders = ledger.bidders(sale, lot, proof_only(verdicts))
    verdict = bidding.sell(lot, bidders, sale.splits)
    prove follows_the_bids(sale, verdicts, lot, verdict)
    proof bids_honor_first_choices(sale, verdicts, lot, verdict)
    ledger.charge(sale, lot.garden, verdict.shares())
    verdicts.push(verdict)
  }

  Outcome { verdicts, balances: ledger.accounts.map(account => account.balance) }
}
