import ./paperwork { GardenLimit }
import ./samples { lot, milima, order, papers, with_rate, with_spending_limit }
import ./values { Rate }

// Here a buyer has one instruction, and its id is their name.
fn bought(buyer: Str, sacks: Int, cost: Money) -> Purchase {
  Purchase { buyer, instruction: buyer, sacks, cost }
}

fn charged(sacks: Int, brokerage: Money, cost: Money) -> Purchase {
  Purchase { ..bought("A", sacks, cost), brokerage }
}

fn short(buyer: Str, sacks_wanted: Int, got: Int, budget_left: Money) -> Unfilled {
  Unfilled { instruction: buyer, buyer, sacks_wanted, sacks_bought: got, budget_left }
}

test "the results name the buyers, the unsold lots and the unfilled instructions" {
  lots = [lot(11), lot(12, reserve: 2.60), lot(13, sacks: 200), lot(14)]
  orders = [order("C1", 2.50, sacks: 100, budget: 10_000), order("A1", 3.00)]
  results = Results.of(Sale.new(papers(lots, orders)))

  first = Purchase { buyer: "A", instruction: "A1", sacks: 40, cost: 5020 }
  second = Purchase { buyer: "C", instruction: "C1", sacks: 40, cost: 4000 }
  expect results.sold == [
    Sold { lot: lots[0], price: 2.51, purchases: [first] },
    Sold { lot: lots[3], price: 2.00, purchases: [second] },
  ]
  expect results.unsold
    == [Unsold { lot: lots[1], best_bid: 2.50 }, Unsold { lot: lots[2], best_bid: none }]
  expect results.unfilled == [
    Unfilled {
      instruction: "C1",
      buyer: "C",
      sacks_wanted: 100,
      sacks_bought: 40,
      budget_left: 6000,
    },
  ]
}

test "an instruction that got all the lots it allows is unfilled only if it's short of sacks" {
  either = Instruction { ..order("A1", 3.00), lots: [1, 2], max_lots: 1 }
  expect Results.of(Sale.new(papers([lot(1, 40), lot(2, 20)], [either]))).unfilled.is_empty()
  expect Results.of(Sale.new(papers([lot(1, 20), lot(2, 40)], [either]))).unfilled
    is [Unfilled { sacks_wanted: 40, sacks_bought: 20, .. }]
}

test "the budget that's left ignores the spending limit that stopped an instruction" {
  written = papers([lot(1), lot(2)], [order("A", 3.00, sacks: 80, budget: 20_000)])
  expect Results.of(Sale.new(with_spending_limit(written, 4000))) == Results {
    sold: [Sold { lot: lot(1), price: 2.00, purchases: [bought("A", 40, 4000)] }],
    unsold: [Unsold { lot: lot(2), best_bid: none }],
    unfilled: [short("A", 80, 40, budget_left: 16_000)],
  }
}

test "later lots see the money that a divided lot's price leaves" {
  lots = [lot(1), lot(2, 20)]
  orders = [
    order("A", 3.50, budget: 5100),
    order("B", 3.20, sacks: 20),
    Instruction { ..order("C", 3.10, sacks: 20, budget: 20_000), lots: [1] },
  ]
  purchases = [bought("A", 20, 3110), bought("B", 20, 3110)]
  expect Results.of(Sale.new(papers(lots, orders, [["A", "B"], ["A", "C"]]))) == Results {
    sold: [Sold { lot: lots[0], price: 3.11, purchases }],
    unsold: [Unsold { lot: lots[1], best_bid: 1.99 }],
    unfilled: [short("A", 40, 20, budget_left: 1990), short("C", 20, 0, budget_left: 20_000)],
  }
}

test "an instruction whose one lot is a share stops bidding, and is unfilled" {
  lots = [lot(1, 80), lot(2, 20)]
  orders = [
    Instruction { ..order("A", 3.00, sacks: 80, budget: 10_000), max_lots: 1 },
    order("B", 3.00),
  ]
  purchases = [bought("A", 40, 5020), bought("B", 40, 5020)]
  expect Results.of(Sale.new(papers(lots, orders, [["A", "B"]]))) == Results {
    sold: [Sold { lot: lots[0], price: 2.51, purchases }],
    unsold: [Unsold { lot: lots[1], best_bid: none }],
    unfilled: [short("A", 80, 40, budget_left: 4980)],
  }
}

test "a garden's cap covers the whole sale, and may leave room for a share" {
  lots = [lot(1), lot(2), milima(3)]
  garden_limits: List<GardenLimit> = [GardenLimit { garden: "Kangaita", max_sacks: 70 }]
  orders = [
    Instruction { ..order("A", 3.00, sacks: 120, budget: 20_000), garden_limits },
    order("B", 3.00, sacks: 20),
  ]
  first = Sold { lot: lots[0], price: 2.00, purchases: [bought("A", 40, 4000)] }
  third = Sold { ..first, lot: lots[2] }

  alone = Results.of(Sale.new(papers(lots, orders)))
  expect alone.sold == [first, third] and alone.unsold == [Unsold { lot: lots[1], best_bid: none }]

  purchases = [bought("A", 20, 2000), bought("B", 20, 2000)]
  expect Results.of(Sale.new(papers(lots, orders, [["A", "B"]]))) == Results {
    sold: [first, Sold { lot: lots[1], price: 2.00, purchases }, third],
    unsold: [],
    unfilled: [short("A", 120, 100, budget_left: 10_000)],
  }
}

test "money that's set aside lowers the best bid, and waiting may leave an order unfilled" {
  patient = Instruction { ..order("A", 3.00, sacks: 80, budget: 9000), first_choices: [2] }
  expect Results.of(Sale.new(papers([lot(1), lot(2)], [patient]))) == Results {
    sold: [Sold { lot: lot(2), price: 2.00, purchases: [bought("A", 40, 4000)] }],
    unsold: [Unsold { lot: lot(1), best_bid: 1.50 }],
    unfilled: [short("A", 80, 40, budget_left: 5000)],
  }
}

test "a purchase costs its tea and its brokerage, and the price is for the tea alone" {
  (rate, brokerage, cost): (Rate, Money, Money) =
    each((0.5, 20, 4020), (0, 0, 4000), (100, 4000, 8000))
  written = with_rate(papers([lot(1)], [order("A", 3.00)]), rate)
  expect Results.of(Sale.new(written)).sold
    == [Sold { lot: lot(1), price: 2.00, purchases: [charged(40, brokerage, cost)] }]
}

test "brokerage comes off the budget that's left" {
  orders = [
    order("A", 3.00, sacks: 120, budget: 20_000),
    Instruction { ..order("B", 2.50, budget: 20_000), lots: [1] },
  ]
  expect Results.of(Sale.new(with_rate(papers([lot(1), lot(2)], orders), 1.25))) == Results {
    sold: [
      Sold { lot: lot(1), price: 2.51, purchases: [charged(40, 62.75, 5082.75)] },
      Sold { lot: lot(2), price: 2.00, purchases: [charged(40, 50, 4050)] },
    ],
    unsold: [],
    unfilled: [short("A", 120, 80, budget_left: 10_867.25), short("B", 40, 0, budget_left: 20_000)],
  }
}

test "each purchase's brokerage is rounded by itself" {
  (rate, brokerage, cost): (Rate, Money, Money) = each((0.5, 13.07, 2626.07), (0.33, 8.62, 2621.62))
  lots = [1, 2].map(number => Lot { ..lot(number, 20, 2.01), kg_per_sack: 65 })
  written = with_rate(papers(lots, [order("A", 3.00)]), rate)
  expect Results.of(Sale.new(written)).sold
    == lots.map(each => Sold { lot: each, price: 2.01, purchases: [charged(20, brokerage, cost)] })
}

test "each partner pays their own rate on their own share" {
  orders = [order("A", 3.00, sacks: 20), order("B", 3.00, sacks: 20)]
  purchases = [charged(20, 20, 2020), bought("B", 20, 2000)]
  expect Results.of(Sale.new(with_rate(papers([lot(1)], orders, [["A", "B"]]), 1))).sold
    == [Sold { lot: lot(1), price: 2.00, purchases }]
}

test "brokerage doesn't count toward a price limit" {
  orders = [order("A", 3.00), order("B", 2.99)]
  expect Results.of(Sale.new(with_rate(papers([lot(1)], orders), 10))).sold
    == [Sold { lot: lot(1), price: 3.00, purchases: [charged(40, 600, 6600)] }]
}
