// Whole sales between single instructions. The others are in splits.tests, first_choices.tests and
// held_back.tests.
import ./paperwork { GardenLimit, LotPrice }
import ./samples { lot, milima, order, papers, story, with_rate, with_spending_limit }

// Which lots get a bid.

test "a sale may have no lots or no instructions" {
  expect story(papers([], [order("A1", 3.00)])) == ""
  expect story(papers([lot(1)], [])) == "no bid"
}

test "lots sell in the catalog's order, whatever their numbers" {
  expect story(papers([lot(9), lot(1)], [order("A1", 3.00)])) == "2.00 A1:40, no bid"
}

test "a filled instruction stops bidding" {
  orders = [order("A1", 3.00, sacks: 80), order("B1", 2.50)]
  expect story(papers([lot(1), lot(2), lot(3), lot(4)], orders))
    == "2.51 A1:40, 2.51 A1:40, 2.00 B1:40, no bid"
}

test "a lot that's too large is passed over for a later one that fits" {
  expect story(papers([lot(1), lot(2), lot(3, 20)], [order("A1", 3.00, sacks: 60)]))
    == "2.00 A1:40, no bid, 2.00 A1:20"
}

test "only the gardens that were asked for get a bid" {
  lots = [lot(1), milima(2)]
  choosy = Instruction { ..order("A1", 3.00), gardens: ["Gitugi", "Milima"] }
  expect story(papers(lots, [choosy])) == "no bid, 2.00 A1:40"
}

test "winning one alternative withdraws the bid for the others" {
  either = Instruction { ..order("A1", 3.00, sacks: 80), lots: [2, 3, 4], max_lots: 1 }
  lots = [lot(1), lot(2), lot(3), lot(4)]
  expect story(papers(lots, [either])) == "no bid, 2.00 A1:40, no bid, no bid"
  expect story(papers(lots, [either, order("B1", 3.50, sacks: 80)]))
    == "2.00 B1:40, 3.01 B1:40, 2.00 A1:40, no bid"
}

// Price limits.

test "a lot's price replaces the instruction's, whether it's lower or higher" {
  lot_prices: List<LotPrice> = [
    LotPrice { lot: 2, max_price: 3.40 },
    LotPrice { lot: 1, max_price: 1.80 },
  ]
  orders = [
    Instruction { ..order("A", 3.00, sacks: 120), lot_prices },
    Instruction { ..order("B", 3.20, sacks: 80), lots: [2, 3] },
  ]
  expect story(papers([lot(1), lot(2), lot(3)], orders)) == "only 1.80, 3.21 A:40, 3.01 B:40"
}

test "a lot's price comes before its garden's, and that before the instruction's own" {
  orders = [
    Instruction {
      ..order("A", 3.00, sacks: 120),
      garden_limits: [GardenLimit { garden: "Milima", max_price: 2.40 }],
      lot_prices: [LotPrice { lot: 2, max_price: 3.40 }],
    },
    Instruction { ..order("B", 3.20), lots: [2] },
    order("C", 2.70, sacks: 80),
  ]
  expect story(papers([milima(1), milima(2), lot(3)], orders)) == "2.41 C:40, 3.21 A:40, 2.71 A:40"
}

test "a buyer who ties with themselves wins on the earlier instruction, at the reserve" {
  expect story(papers([lot(1)], [order("A2", 3.00), order("A1", 3.00)])) == "2.00 A2:40"
}

// Budgets, spending limits and brokerage.

test "what's spent on one lot lowers the bid for the next" {
  orders = [order("A1", 3.00, sacks: 80, budget: 9500), order("B1", 2.50)]
  written = papers([lot(1), lot(2)], orders)
  expect story(written) == "2.51 A1:40, 2.25 B1:40"
  expect run(Sale.new(written)).balances[0] is Balance { sacks: 40, budget, .. } and budget == 4480
}

test "a buyer's spending limit covers all of their instructions" {
  written = papers([lot(1), lot(2)], [order("A1", 3.00), order("A2", 3.00)])
  expect story(with_spending_limit(written, 8000)) == "2.00 A1:40, 2.00 A2:40"
  expect story(with_spending_limit(written, 7999.99)) == "2.00 A1:40, only 1.99"
}

test "a budget has to cover the brokerage too" {
  (budget, expected): (Money, Str) = each((4020, "2.00 A:40"), (4019.99, "only 1.99"))
  expect story(with_rate(papers([lot(1)], [order("A", 3.00, budget: budget)]), 0.5)) == expected
}

test "a spending limit has to cover the brokerage on every purchase" {
  (limit, expected): (Money, Str) =
    each((8040, "2.00 A1:40, 2.00 A2:40"), (8039.99, "2.00 A1:40, only 1.99"))
  written = with_rate(papers([lot(1), lot(2)], [order("A1", 3.00), order("A2", 3.00)]), 0.5)
  expect story(with_spending_limit(written, limit)) == expected
}

test "a rival's bid only sets the price as far as they could pay its brokerage" {
  orders = [order("A", 3.00, budget: 5500), order("B", 2.60)]
  expect story(papers([lot(1)], orders)) == "2.61 A:40"
  expect story(with_rate(papers([lot(1)], orders), 10)) == "2.51 B:40"
}
