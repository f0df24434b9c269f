// The most that each buyer's first choices could cost, however many instructions wait for each.
import ./accounts { Choice }
import ./brokerage { cents_with_brokerage }
import ./paperwork { Lot }
import ./sale { Sale }
import ./values { Count, Money, Price, Usd }

// A ceiling stops here, since no spending limit is higher.
const most_money: Money = Usd.units(Int.max_value())

pub type Ceilings {
  pub readonly by_buyer: List<Money>,  // These cover the lots that are still to come.

  // For each lot, the buyers who wait for it, and their ceilings for just the later lots.
  later_by_lot: List<Map<Size, Money>>,
}

// A ceiling that has stopped at `most_money` no longer holds its true total, so subtracting each
// lot's cost as it's offered would leave too little. Instead this adds the lots up from the last to
// the first, and keeps the total of the later lots at each step, for `release` to put back.
pub fn Ceilings.new(sale: Sale) -> Ceilings {
  claim result.start_at(sale, 0)

  waiting = waiting_lists(sale)
  var by_buyer: List<Money> = List.filled(sale.buyers.size, 0)
  var later_by_lot = List.filled(sale.lots.size, Map<Size, Money>())
  for position, lot in reverse sale.lots {
    invariant are_ceilings_from(sale, position, by_buyer) and later_by_lot.size == sale.lots.size
    invariant every at in position..sale.lots.size {
      are_later_ceilings(sale, at, later_by_lot[at])
    }

    prove every buyer in 0..sale.buyers.size {
      most_cents_for_choices(sale, buyer, sale.lots[position..])
        == most_cents_for_choice(sale, buyer, lot)
          + most_cents_for_choices(sale, buyer, sale.lots[position + 1..])
    }

    later_by_lot[position] = add_lot(edit by_buyer, sale, lot, waiting.get(lot.number) else [])
  }

  Ceilings { by_buyer, later_by_lot }
}

// Leaves out the lot at this position, which is the next to be offered.
pub fn Ceilings.release(edit self, sale: ProofOnly<Sale>, position: Size) {
  proved require position < sale.lots.size and @start_at(sale, position)
  claim @start_at(sale, position + 1)

  later = @later_by_lot[position]
  for buyer, ceiling in later {
    invariant @by_buyer.size == sale.buyers.size and every each, now in @by_buyer {
      now.units == ceiling_from(sale, if _rest.has(each) { position } else { position + 1 }, each)
    }

    @by_buyer[buyer] = ceiling
  }
}

// The instructions that name each lot number as a first choice.
fn waiting_lists(sale: Sale) -> Map<Int, List<Size>> {
  claim every number: Int { are_waiting_for(sale, number, result.get(number) else []) }

  var waiting = Map<Int, List<Size>>()
  for at, instruction in sale.instructions {
    invariant every number: Int, each: Size {
      (waiting.get(number) else []).has(each) == (each < at and waits_for(sale, each, number))
    }

    for done, chosen in instruction.first_choices {
      invariant every number: Int, each: Size {
        (waiting.get(number) else []).has(each)
          == if each == at {
            instruction.first_choices[..done].any(choice => choice == number)
          } else {
            each < at and waits_for(sale, each, number)
          }
      }

      waiting.get_or_insert(chosen, []).push(at)
    }
  }

  waiting
}

// Adds this lot to ceilings that cover just the later lots, and returns those that it replaces.
fn add_lot(edit by_buyer: List<Money>, sale: Sale, lot: Lot, waiting: [Size]) -> Map<Size, Money> {
  proved require by_buyer.size == sale.buyers.size and are_waiting_for(sale, lot.number, waiting)
  claim by_buyer.size == sale.buyers.size and every buyer, _ in result { buyer < by_buyer.size }
  claim every buyer, before in old by_buyer {
    (result.get(buyer) else by_buyer[buyer]) == before
      and by_buyer[buyer].units
        == min(before.units + most_cents_for_choice(sale, buyer, lot), most_money.units)
  }

  var later = Map<Size, Money>()
  limits = highest_limits(sale, lot, waiting)
  for buyer, max_price in limits {
    invariant by_buyer.size == sale.buyers.size and every each, _ in later { each < by_buyer.size }
    invariant every each, before in old by_buyer {
      if limits.has(each) and not _rest.has(each) {
        later.get(each) == before
          and by_buyer[each].units
            == min(before.units + most_cents_for_choice(sale, each, lot), most_money.units)
      } else {
        not later.has(each) and by_buyer[each] == before
      }
    }

    choice = Choice { lot, max_price, rate: sale.buyers[buyer].rate() }
    later[buyer] = by_buyer[buyer]
    headroom = most_money - by_buyer[buyer]  // Adding any more would overflow.
    by_buyer[buyer] += choice.cost_up_to(lot.sacks, headroom)
  }

  later
}

// Each buyer's highest price limit for the lot, among these instructions.
fn highest_limits(sale: Sale, lot: Lot, instructions: [Size]) -> Map<Size, Price> {
  proved require are_waiting_for(sale, lot.number, instructions)
  claim every buyer, _ in result { buyer < sale.buyers.size }
  claim every buyer in 0..sale.buyers.size {
    (result.get(buyer)?.units else 0)
      == highest_limit_cents(sale, buyer, lot, sale.instructions.size)
  }

  var limits = Map<Size, Price>()
  for done, at in instructions {
    invariant every buyer, highest in limits {
      any seen in instructions[..done] { limit_cents(sale, buyer, lot, seen) == highest.units }
    }

    invariant every seen in instructions[..done] {
      limits.get(sale.buyer_of[seen]) is some(highest)
        and sale.instructions[seen].valuation(lot) <= highest
    }

    limit = sale.instructions[at].price_limit(lot)
    edit highest = limits.get_or_insert(sale.buyer_of[at], limit)
    highest = max(highest, limit)
  }

  limits
}

spec fn waits_for(sale: Sale, at: Int, number: Int) -> Bool {
  sale.instructions.get(at) is some(each) and each.first_choices.any(choice => choice == number)
}

spec fn are_waiting_for(sale: Sale, number: Int, instructions: [Size]) -> Bool {
  every at: Size { instructions.has(at) == waits_for(sale, at, number) }
}

pub spec fn Ceilings.start_at(self, sale: Sale, position: Int) -> Bool {
  are_ceilings_from(sale, position, @by_buyer)
    and @later_by_lot.size == sale.lots.size
    and every at, later in @later_by_lot { are_later_ceilings(sale, at, later) }
}

spec fn are_ceilings_from(sale: Sale, position: Int, by_buyer: [Money]) -> Bool {
  0 <= position <= sale.lots.size
    and by_buyer.size == sale.buyers.size
    and every buyer, ceiling in by_buyer { ceiling.units == ceiling_from(sale, position, buyer) }
}

// These are ceilings for the lots after this position, and that lot adds nothing to anyone else's.
spec fn are_later_ceilings(sale: Sale, position: Int, later: Map<Size, Money>) -> Bool {
  require 0 <= position < sale.lots.size

  (every buyer, _ in later { buyer < sale.buyers.size }) and every buyer in 0..sale.buyers.size {
    (later.get(buyer)?.units else ceiling_from(sale, position, buyer))
      == ceiling_from(sale, position + 1, buyer)
  }
}

spec fn ceiling_from(sale: Sale, position: Int, buyer: Int) -> Int {
  require 0 <= position <= sale.lots.size and 0 <= buyer < sale.buyers.size

  min(most_cents_for_choices(sale, buyer, sale.lots[position..]), most_money.units)
}

// Each of these lots counts once and whole, at the buyer's highest price limit for it, with
// brokerage.
pub spec fn most_cents_for_choices(sale: Sale, buyer: Int, lots: [Lot]) -> Int {
  require 0 <= buyer < sale.buyers.size
  claim result >= 0

  lots.sum(lot => most_cents_for_choice(sale, buyer, lot))
}

pub spec fn most_cents_for_choice(sale: Sale, buyer: Int, lot: Lot) -> Int {
  require 0 <= buyer < sale.buyers.size
  claim result >= 0

  limit = highest_limit_cents(sale, buyer, lot, sale.instructions.size)
  cents_with_brokerage(lot.sacks * lot.kg_per_sack * limit, sale.buyers[buyer].brokerage else 0)
}

// The buyer's highest price limit for the lot, among the first `count` instructions.
spec fn highest_limit_cents(sale: Sale, buyer: Int, lot: Lot, count: Int) -> Int {
  require 0 <= count <= sale.instructions.size
  claim result >= 0
  claim every at in 0..count { limit_cents(sale, buyer, lot, at) <= result }
  claim result == 0 or any at in 0..count { limit_cents(sale, buyer, lot, at) == result }

  if count == 0 { return 0 }
  max(highest_limit_cents(sale, buyer, lot, count - 1), limit_cents(sale, buyer, lot, count - 1))
}

// An instruction's price limit, if it's the buyer's and names the lot as a first choice, or else 0.
spec fn limit_cents(sale: Sale, buyer: Int, lot: Lot, at: Int) -> Int {
  require 0 <= at < sale.instructions.size

  instruction = sale.instructions[at]
  is_waiting = sale.buyer_of[at] == buyer and instruction.first_choices.has(lot.number)
  if is_waiting { instruction.valuation(lot).units } else { 0 }
}

// A ceiling is never too low: it covers any purchase that a first choice's price limit allows.
pub proof fn no_first_choice_costs_more(sale: Sale, at: Int, lot: Lot, sacks: Count, price: Price) {
  require 0 <= at < sale.instructions.size and sale.instructions[at].first_choices.has(lot.number)
  require sacks <= lot.sacks and price <= sale.instructions[at].valuation(lot)
  claim cents_with_brokerage(sacks * lot.kg_per_sack * price.units, sale.rate_for(at))
    <= most_cents_for_choice(sale, sale.buyer_of[at], lot)
}
