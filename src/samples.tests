// Short ways to write papers in tests, and to see what becomes of them.
import ./auction
import ./mistakes { Mistake }
import ./paperwork { Buyer, Instruction, Lot, Papers, Split }
import ./sale { Sale }
import ./values { Count, Money, Name, Price, Rate }

// A sack weighs 50 kg, so 40 sacks at $2.00 cost $4,000.
pub fn lot(number: Count, sacks: Count = 40, reserve: Price = 2.00) -> Lot {
  Lot { number, garden: "Kangaita", grade: "PF1", sacks, kg_per_sack: 50, reserve }
}

pub fn milima(number: Count) -> Lot { Lot { ..lot(number), garden: "Milima" } }

// The buyer is the id's first letter, so A1 and A2 are both from A. The budget covers 120 sacks at
// $3.00, so a test only gives one that limits a bid or shows in its results.
pub fn order(id: Name, max_price: Price, sacks: Count = 40, budget: Money = 20_000) -> Instruction {
  Instruction { id, buyer: id.first_bytes(1), grade: "PF1", sacks, max_price, budget }
}

// An order at up to $3.00 that waits for these lots.
pub fn waiting(
  id: Name,
  first_choices: [Count],
  sacks: Count = 40,
  budget: Money = 20_000,
) -> Instruction {
  Instruction { ..order(id, 3.00, sacks: sacks, budget: budget), first_choices }
}

// The buyers are A to D, and have no spending limits.
pub fn papers(lots: [Lot], instructions: [Instruction], splits: [Split] = []) -> Papers {
  Papers { lots, buyers: ["A", "B", "C", "D"].map(name => Buyer { name }), instructions, splits }
}

// The same papers, but A has a rate.
pub fn with_rate(take written: Papers, rate: Rate) -> Papers {
  written.buyers[0].brokerage = rate
  written
}

// The same papers, but A has a spending limit.
pub fn with_spending_limit(take written: Papers, limit: Money) -> Papers {
  written.buyers[0].spending_limit = limit
  written
}

pub fn refusal(written: Papers) -> Mistake? {
  _ = Sale.new(written) catch mistake { return mistake }
  none
}

// Describes how each lot ended, as in "2.51 A1:40, no bid".
pub fn story(written: Papers) -> Text {
  lines = auction.run(Sale.new(written)).verdicts.map(verdict => match verdict {
    :sold(price, shares) => {
      parts = shares.map(share => "{written.instructions[share.instruction].id}:{share.sacks}")
      "{price} {parts.join(" ")}"
    }
    :below_reserve(bid) => "only {bid}"
    :no_bid => "no bid"
  })

  lines.join(", ")
}
