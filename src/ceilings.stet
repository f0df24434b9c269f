// The most that each buyer's first choices could cost, however many instructions wait for each.
import ./accounts { Choice }
import ./brokerage { cents_with_brokerage }
import ./paperwork { Lot }
import ./sale { Sale }
import ./values { Count, Money, Price, Usd }

// A ceiling stops here, since no spending limit is higher.
const most_money: Money = Usd.units(Int.max_value())

pub type Ceilings {
  pub readonly by_buyer: List<Money>,  // These cover the lots that are still to come.

  // For each lot, the buyers who wait for it, and what their ceilings are once it's offered.
  lowered: List<Map<Size, Money>>,
}

pub fn Ceilings.new(sale: Sale) -> Ceilings {
  claim result.start_at(sale, 0)

  waiting = waiting_lists(sale)
  var by_buyer: List<Money> = List.filled(sale.buyers.size, 0)
  var lowered = List.filled(sale.lots.size, Map<Size, Money>())
  for position, lot in reverse sale.lots {
    invariant are_ceilings_from(sale, position, by_buyer) and lowered.size == sale.lots.size
    invariant every at in position..sale.lots.size { is_lowered_by(sale, at, lowered[at]) }

    prove every buyer in 0..sale.buyers.size {
      most_cents_for_choices(sale, buyer, sale.lots[position..])
        == most_cents_for_choice(sale, buyer, lot)
          + most_cents_for_choices(sale, buyer, sale.lots[position + 1..])
    }

    lowered[position] = add_lot(edit by_buyer, sale, lot, waiting.get(lot.number) else [])
  }

  Ceilings { by_buyer, lowered }
}

// Leaves out the lot at this position, which is the next to be offered.
pub fn Ceilings.release(edit self, sale: ProofOnly<Sale>, position: Size) {
  proved require position < sale.lots.size and @start_at(sale, position)
  claim @start_at(sale, position + 1)

  changes = @lowered[position]
  for buyer, ceiling in changes {
    invariant @by_buyer.size == sale.buyers.size and every each, now in @by_buyer {
      now.units == ceiling_from(sale, if _rest.has(each) { position } else { position + 1 }, each)
    }

    @by_buyer[buyer] = ceiling
  }
}

// The instructions that name each lot number as a first choice.
fn waiting_lists(sale: Sale) -> Map<Int, List<Size>> {
  claim every number: Int { are_waiting_for(sale, number, result.get(number) else []) }

  var waiting = Map<Int, List<Size>>()
  for at, instruction in sale.instructions {
    invariant every number: Int, each: Size {
      (waiting.get(number) else []).has(each) == (each < at and waits_for(sale, each, number))
    }

    for done, chosen in instruction.first_choices {
      invariant every number: Int, each: Size {
        (waiting.get(number) else []).has(each)
          == if each == at {
            instruction.first_choices[..done].any(choice => choice == number)
          } else {
            each < at and waits_for(sale, each, number)
          }
      }

      waiting.get_or_insert(chosen, []).push(at)
    }
  }

  waiting
}

// Raises the ceilings of those who wait for the lot, and returns what each of them was before.
fn add_lot(edit by_buyer: List<Money>, sale: Sale, lot: Lot, waiting: [Size]) -> Map<Size, Money> {
  proved require by_buyer.size == sale.buyers.size and are_waiting_for(sale, lot.number, waiting)
  claim by_buyer.size == sale.buyers.size and every buyer, _ in result { buyer < by_buyer.size }
  claim every buyer, before in old by_buyer {
    (result.get(buyer) else by_buyer[buyer]) == before
      and by_buyer[buyer].units
        == min(before.units + most_cents_for_choice(sale, buyer, lot), most_money.units)
  }

  var earlier = Map<Size, Money>()
  prices = top_prices(sale, lot, waiting)
  for buyer, max_price in prices {
    invariant by_buyer.size == sale.buyers.size
      and every each, _ in earlier { each < by_buyer.size }
    invariant every each, before in old by_buyer {
      if prices.has(each) and not _rest.has(each) {
        earlier.get(each) == before
          and by_buyer[each].units
            == min(before.units + most_cents_for_choice(sale, each, lot), most_money.units)
      } else {
        not earlier.has(each) and by_buyer[each] == before
      }
    }

    choice = Choice { lot, max_price, rate: sale.buyers[buyer].rate() }
    earlier[buyer] = by_buyer[buyer]
    by_buyer[buyer] += choice.cost_within(lot.sacks, most_money - by_buyer[buyer])
  }

  earlier
}

// Each buyer's highest price limit for the lot, among these instructions.
fn top_prices(sale: Sale, lot: Lot, instructions: [Size]) -> Map<Size, Price> {
  proved require are_waiting_for(sale, lot.number, instructions)
  claim every buyer, _ in result { buyer < sale.buyers.size }
  claim every buyer in 0..sale.buyers.size {
    (result.get(buyer)?.units else 0) == top_cents(sale, buyer, lot, sale.instructions.size)
  }

  var prices = Map<Size, Price>()
  for done, at in instructions {
    invariant every buyer, top in prices {
      any seen in instructions[..done] { cents_offered(sale, buyer, lot, seen) == top.units }
    }

    invariant every seen in instructions[..done] {
      prices.get(sale.buyer_of[seen]) is some(top) and sale.instructions[seen].valuation(lot) <= top
    }

    price = sale.instructions[at].price_limit(lot)
    edit top = prices.get_or_insert(sale.buyer_of[at], price)
    top = max(top, price)
  }

  prices
}

spec fn waits_for(sale: Sale, at: Int, number: Int) -> Bool {
  sale.instructions.get(at) is some(each) and each.first_choices.any(choice => choice == number)
}

spec fn are_waiting_for(sale: Sale, number: Int, instructions: [Size]) -> Bool {
  every at: Size { instructions.has(at) == waits_for(sale, at, number) }
}

pub spec fn Ceilings.start_at(self, sale: Sale, position: Int) -> Bool {
  are_ceilings_from(sale, position, @by_buyer)
    and @lowered.size == sale.lots.size
    and every at, changes in @lowered { is_lowered_by(sale, at, changes) }
}

spec fn are_ceilings_from(sale: Sale, position: Int, by_buyer: [Money]) -> Bool {
  0 <= position <= sale.lots.size
    and by_buyer.size == sale.buyers.size
    and every buyer, ceiling in by_buyer { ceiling.units == ceiling_from(sale, position, buyer) }
}

// These are all the changes that offering the lot at this position makes to the ceilings.
spec fn is_lowered_by(sale: Sale, position: Int, changes: Map<Size, Money>) -> Bool {
  require 0 <= position < sale.lots.size

  (every buyer, _ in changes { buyer < sale.buyers.size }) and every buyer in 0..sale.buyers.size {
    (changes.get(buyer)?.units else ceiling_from(sale, position, buyer))
      == ceiling_from(sale, position + 1, buyer)
  }
}

spec fn ceiling_from(sale: Sale, position: Int, buyer: Int) -> Int {
  require 0 <= position <= sale.lots.size and 0 <= buyer < sale.buyers.size

  min(most_cents_for_choices(sale, buyer, sale.lots[position..]), most_money.units)
}

// Each of these lots counts once and whole, at the buyer's top price for it, with brokerage.
pub spec fn most_cents_for_choices(sale: Sale, buyer: Int, lots: [Lot]) -> Int {
  require 0 <= buyer < sale.buyers.size
  claim result >= 0

  lots.sum(lot => most_cents_for_choice(sale, buyer, lot))
}

pub spec fn most_cents_for_choice(sale: Sale, buyer: Int, lot: Lot) -> Int {
  require 0 <= buyer < sale.buyers.size
  claim result >= 0

  price = top_cents(sale, buyer, lot, sale.instructions.size)
  cents_with_brokerage(lot.sacks * lot.kg_per_sack * price, sale.buyers[buyer].brokerage else 0)
}

// The buyer's top price for the lot, among the first `count` instructions.
spec fn top_cents(sale: Sale, buyer: Int, lot: Lot, count: Int) -> Int {
  require 0 <= count <= sale.instructions.size
  claim result >= 0
  claim every at in 0..count { cents_offered(sale, buyer, lot, at) <= result }
  claim result == 0 or any at in 0..count { cents_offered(sale, buyer, lot, at) == result }

  if count == 0 { return 0 }
  max(top_cents(sale, buyer, lot, count - 1), cents_offered(sale, buyer, lot, count - 1))
}

// An instruction's price limit, if it's the buyer's and names the lot as a first choice, or else 0.
spec fn cents_offered(sale: Sale, buyer: Int, lot: Lot, at: Int) -> Int {
  require 0 <= at < sale.instructions.size

  instruction = sale.instructions[at]
  is_waiting = sale.buyer_of[at] == buyer and instruction.first_choices.has(lot.number)
  if is_waiting { instruction.valuation(lot).units } else { 0 }
}

// A ceiling is never too low: it covers any purchase that a first choice's price limit allows.
pub proof fn no_first_choice_costs_more(sale: Sale, at: Int, lot: Lot, sacks: Count, price: Price) {
  require 0 <= at < sale.instructions.size and sale.instructions[at].first_choices.has(lot.number)
  require sacks <= lot.sacks and price <= sale.instructions[at].valuation(lot)
  claim cents_with_brokerage(sacks * lot.kg_per_sack * price.units, sale.rate_for(at))
    <= most_cents_for_choice(sale, sale.buyer_of[at], lot)
}
