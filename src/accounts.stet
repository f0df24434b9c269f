// Sets aside an instruction's sacks, lots and money for the first choices that are still to come.
import ./balances { Balance }
import ./brokerage { brokerage_on, cents_with_brokerage, tea_within }
import ./paperwork { Instruction, Lot }
import ./values { Count, Money, Price, Rate }

// A first choice, with the instruction's price limit for it and its buyer's rate.
pub data Choice { lot: Lot, max_price: Price, rate: Rate }

pub type Account {
  pub readonly balance: Balance,
  pub readonly choices: List<Choice>,  // Those still to come, in the catalog's order.

  // The part of the balance that isn't set aside. It's kept because every lot asks for it, and few
  // change it.
  pub readonly spare: Balance,
}
  claim @spare == not_set_aside(@balance, @choices)

pub fn Account.new(instruction: Instruction, rate: Rate, catalog: [Lot]) -> Account {
  claim result.balance == Balance.new(instruction)
  claim result.choices == choices_among(instruction, rate, catalog)

  balance = Balance.new(instruction)
  choices = catalog
    .filter(lot => instruction.first_choices.has(lot.number))
    .map(lot => Choice { lot, max_price: instruction.price_limit(lot), rate })
  Account { balance, choices, spare: set_aside(balance, choices) }
}

// Nothing is kept for a first choice from the moment that it's offered.
pub fn Account.release_next_choice(edit self) {
  proved require @choices.size > 0
  claim @balance == old @balance and @choices == (old @choices)[1..]

  _ = @choices.remove(0)
  @spare = set_aside(@balance, @choices)
}

pub fn Account.spend(edit self, garden: Str, sacks: Count, cost: Money) {
  proved require @balance.has_room(garden, sacks) and cost <= @balance.budget
  claim @balance.is_left_of(old @balance, garden, sacks, cost.units, 1) and @choices == old @choices

  @balance.spend(garden, sacks, cost)
  @spare = set_aside(@balance, @choices)
}

// Returns what would be left after buying as much of each choice as it could, in turn.
fn set_aside(balance: Balance, choices: [Choice]) -> Balance {
  claim result == not_set_aside(balance, choices)

  var spare = balance
  for choice in choices {
    sacks = min(choice.lot.sacks, spare.room_for(choice.lot.garden))
    if sacks > 0 {
      spare.spend(choice.lot.garden, sacks, choice.cost_up_to(sacks, spare.budget))
    }
  }

  spare
}

// What these sacks cost at the price limit, with brokerage, or `most` if that's less. It divides
// `most` first, since the whole cost may be too large to hold.
pub fn Choice.cost_up_to(self, sacks: Count, most: Money) -> Money {
  claim result.units == min(@cents_for(sacks), most.units)

  if @max_price.units > tea_within(most, @rate).units / @lot.kg_per_sack / sacks { return most }
  tea = @max_price * @lot.kg_per_sack * sacks
  tea + brokerage_on(tea, @rate)
}

// What it would cost to buy these sacks at the price limit.
spec fn Choice.cents_for(self, sacks: Int) -> Int {
  cents_with_brokerage(sacks * @lot.kg_per_sack * @max_price.units, @rate)
}

// First choices have no rank, so they're in the order of the lots.
pub spec fn choices_among(instruction: Instruction, rate: Rate, lots: [Lot]) -> [Choice] {
  lots
    .filter(lot => instruction.first_choices.has(lot.number))
    .map(lot => Choice { lot, max_price: instruction.valuation(lot), rate })
}

// Each choice sets aside from what the earlier ones left, and takes nothing if it can't have a
// sack.
pub spec fn not_set_aside(balance: Balance, choices: [Choice]) -> Balance {
  claim if balance.is_used_up() { result == balance }
  claim result.budget <= balance.budget
  claim every garden: Text, sacks: Int {
    if sacks >= 1 and result.has_room(garden, sacks) { balance.has_room(garden, sacks) }
  }

  choice = choices.last() else return balance
  left = not_set_aside(balance, choices[..choices.size - 1])
  sacks = min(choice.lot.sacks, left.room_for(choice.lot.garden))
  if sacks == 0 { left } else { left.less(choice.lot.garden, sacks, choice.cents_for(sacks)) }
}

// Whether the balance could buy the whole of this choice, at its price limit and with brokerage.
pub spec fn Choice.is_in_reach(self, balance: Balance) -> Bool {
  balance.has_room(@lot.garden, @lot.sacks) and @cents_for(@lot.sacks) <= balance.budget.units
}

// Whatever is bought with the spare part of a balance, the next choice stays in reach.
pub proof fn spare_keeps_next_choice(
  balance: Balance,
  choices: [Choice],
  garden: Str,
  sacks: Int,
  cents: Int,
) {
  require sacks >= 1 and cents >= 0

  spec spare = not_set_aside(balance, choices)
  claim if choices.size > 0
      and choices[0].is_in_reach(balance)
      and spare.has_room(garden, sacks)
      and cents <= spare.budget.units {
    choices[0].is_in_reach(balance.less(garden, sacks, cents))
  }

  if choices.size > 1 {
    spare_keeps_next_choice(balance, choices[..choices.size - 1], garden, sacks, cents)
  }
}
