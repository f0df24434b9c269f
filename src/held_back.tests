// What's held back of a buyer's spending limit for the first choices of all their instructions.
import ./auction
import ./paperwork { Instruction, Lot, LotPrice, Papers }
import ./sale { Sale }
import ./samples { lot, order, papers, story, waiting, with_rate, with_spending_limit }
import ./values { Count, Money, Usd }

// A1 is for lot 1, which is the only BP1. A2 and A3 both wait for each of the other lots.
fn both_waiting(limit: Money, numbers: [Count] = [2], sacks: Count = 40) -> Papers {
  lots = [Lot { ..lot(1), grade: "BP1" }] + numbers.map(number => lot(number))
  orders = [
    Instruction { ..order("A1", 3.00), grade: "BP1" },
    waiting("A2", numbers, sacks: sacks),
    waiting("A3", numbers, sacks: sacks),
  ]
  with_spending_limit(papers(lots, orders), limit)
}

// What's set aside is held back.

test "money that one instruction sets aside comes off the spending limit for the buyer's others" {
  (first_choices, budget, expected): (List<Count>, Money, Str) = each(
    ([], 20_000, "2.51 B:40, 2.00 A2:40"),
    ([], 5000, "2.81 A1:40, 2.00 A2:40"),
    ([1], 20_000, "2.81 A1:40, 2.00 A2:40"),
  )
  orders = [
    Instruction { ..order("A1", 3.00), grade: "BP1", first_choices },
    waiting("A2", [2], budget: budget),
    Instruction { ..order("B", 2.80), grade: "BP1" },
  ]
  written = papers([Lot { ..lot(1), grade: "BP1" }, lot(2)], orders)
  expect story(with_spending_limit(written, 11_000)) == expected
}

test "brokerage that's set aside comes off the spending limit for the buyer's other instructions" {
  (limit, expected): (Money, Str) =
    each((11_000, "2.00 A1:40, 2.00 A2:40"), (10_999.99, "only 1.99, 2.00 A2:40"))
  orders = [Instruction { ..order("A1", 2.00), lots: [1] }, waiting("A2", [2])]
  written = with_rate(papers([lot(1), lot(2)], orders), 10)
  expect story(with_spending_limit(written, limit)) == expected
}

test "one first choice may use the part of a spending limit that's set aside for another" {
  orders = [
    Instruction { ..waiting("A1", [1]), lots: [1] },
    Instruction { ..waiting("A2", [2]), lots: [2] },
  ]
  expect story(with_spending_limit(papers([lot(1), lot(2)], orders), 6000))
    == "2.00 A1:40, only 1.00"
}

test "a buyer may set aside more than their spending limit, however much that adds up to" {
  fortune = Usd.units(Int.max_value())
  orders = ["A1", "A2", "A3"].map(id => Instruction {
    ..waiting(id, [2], budget: fortune),
    max_price: fortune,
  })

  written = papers([lot(1), lot(2)], orders + [order("A4", 3.00)])
  expect story(with_spending_limit(written, 4000)) == "no bid, 2.00 A1:40"
}

test "no more comes off the spending limit than the instructions have set aside" {
  expect story(both_waiting(7000, sacks: 10)) == "2.00 A1:40, no bid"
}

// No more than the buyer's ceiling is held back.

test "a lot that two instructions wait for comes off the spending limit once" {
  expect story(both_waiting(12_000)) == "2.00 A1:40, 2.00 A2:40"
  expect auction.run(Sale.new(both_waiting(12_000))).balances.map(each => each.sacks) == [0, 0, 40]
  expect story(both_waiting(10_000)) == "2.00 A1:40, 2.00 A2:40"
  expect story(both_waiting(9999)) == "only 1.99, 2.00 A2:40"
}

test "it comes off at the highest price limit of those that wait for it, with brokerage" {
  var written = with_rate(both_waiting(12_000), 10)
  written.instructions[2].lot_prices = [LotPrice { lot: 2, max_price: 3.50 }]
  expect story(written) == "only 1.95, 2.00 A3:40"
  expect auction.run(Sale.new(written)).verdicts[1].shares()[0].cost == 4400
}

test "a price limit counts even with nothing left, but only from the buyer's own that wait" {
  (dearer, expected): (Instruction, Str) = each(
    (waiting("A4", [2], budget: 0), "only 1.50, 2.00 A2:40"),
    (order("A4", 3.00, budget: 0), "2.00 A1:40, 2.00 A2:40"),
    (waiting("B", [2], budget: 0), "2.00 A1:40, 2.00 A2:40"),
  )
  var written = both_waiting(10_000)
  written.instructions.push(Instruction { ..dearer, max_price: 3.50 })
  expect story(written) == expected
}

test "each of the lots that are waited for comes off the spending limit" {
  expect story(both_waiting(12_000, [2, 3])) == "no bid, 2.00 A2:40, 2.00 A3:40"
}

test "a lot stops coming off the spending limit once it's offered, however much it could cost" {
  huge = Lot { ..lot(9, Int.max_value()), kg_per_sack: Int.max_value() }
  var written = both_waiting(9999)
  written.lots.insert(0, huge)
  written.instructions[1].first_choices.push(9)
  expect story(written) == "no bid, only 1.99, 2.00 A2:40"
}
