import ./paperwork { GardenLimit, LotPrice, Papers }
import ./samples { lot, milima, order, papers, with_rate, with_spending_limit }
import ./values { Count, Name, Price }

// Describes how each lot ended, as in "2.51 A1:40, no bid".
fn story(written: Papers) -> Text {
  lines = run(Sale.new(written)).verdicts.map(verdict => match verdict {
    :sold(price, shares) => {
      parts = shares.map(share => "{written.instructions[share.instruction].id}:{share.sacks}")
      "{price} {parts.join(" ")}"
    }
    :below_reserve(bid) => "only {bid}"
    :no_bid => "no bid"
  })

  lines.join(", ")
}

test "a filled instruction stops bidding" {
  orders = [order("A1", 3.00, sacks: 80), order("B1", 2.50)]
  expect story(papers([lot(1), lot(2), lot(3), lot(4)], orders))
    == "2.51 A1:40, 2.51 A1:40, 2.00 B1:40, no bid"
}

test "a lot that's too large is passed over for a later one that fits" {
  expect story(papers([lot(1), lot(2), lot(3, 20)], [order("A1", 3.00, sacks: 60)]))
    == "2.00 A1:40, no bid, 2.00 A1:20"
}

test "only the gardens that were asked for get a bid" {
  lots = [lot(1), milima(2)]
  choosy = Instruction { ..order("A1", 3.00), gardens: ["Gitugi", "Milima"] }
  expect story(papers(lots, [choosy])) == "no bid, 2.00 A1:40"
}

test "what's spent on one lot lowers the bid for the next" {
  orders = [order("A1", 3.00, sacks: 80, budget: 9500), order("B1", 2.50)]
  written = papers([lot(1), lot(2)], orders)
  expect story(written) == "2.51 A1:40, 2.25 B1:40"
  expect run(Sale.new(written)).balances[0] is Balance { sacks: 40, budget, .. } and budget == 4480
}

test "a buyer's spending limit covers all of their instructions" {
  written = papers([lot(1), lot(2)], [order("A1", 3.00), order("A2", 3.00)])
  expect story(with_spending_limit(written, 8000)) == "2.00 A1:40, 2.00 A2:40"
  expect story(with_spending_limit(written, 7999.99)) == "2.00 A1:40, only 1.99"
}

test "lots sell in the catalog's order, whatever their numbers" {
  expect story(papers([lot(9), lot(1)], [order("A1", 3.00)])) == "2.00 A1:40, no bid"
}

test "a sale may have no lots or no instructions" {
  expect story(papers([], [order("A1", 3.00)])) == ""
  expect story(papers([lot(1)], [])) == "no bid"
}

test "partners divide a lot that neither could take alone" {
  orders = [order("A1", 3.00, sacks: 79), order("B1", 2.80, sacks: 60)]
  expect story(papers([lot(1, 100)], orders)) == "no bid"
  expect story(papers([lot(1, 100)], orders, [["A1", "B1"]])) == "2.00 A1:60 B1:40"
  expect story(papers([lot(1, 100)], orders, [["B1", "A1"]])) == "2.00 B1:60 A1:40"
}

test "a lot is only divided in whole pallets" {
  orders = [order("A1", 3.00, sacks: 30), order("B1", 3.00, sacks: 30)]
  lots = [lot(1, 50), lot(2, 60), Lot { ..lot(3, 60), sacks_per_pallet: 10 }]
  expect story(papers(lots, orders, [["A1", "B1"]])) == "no bid, no bid, 2.00 A1:30 B1:30"
}

test "a split bids as high as the partner it can't do without" {
  (rival, expected): (Price, Str) =
    each((2.79, "2.80 A1:20 B1:20"), (2.80, "2.80 C1:40"), (3.50, "2.81 C1:40"))
  orders = [order("A1", 3.00, sacks: 20), order("B1", 2.80, sacks: 20), order("C1", rival)]
  expect story(papers([lot(1)], orders, [["A1", "B1"]])) == expected
}

test "partners who are short of money outbid a rival together, and beat their own bids alone" {
  orders = [order("A1", 3.00, budget: 5000), order("B1", 3.00, budget: 2900), order("C1", 2.20)]
  expect story(papers([lot(1)], orders, [["A1", "B1"]])) == "2.51 A1:20 B1:20"
}

test "one partner's money never pays for another's pallet" {
  orders = [order("A1", 3.00, sacks: 20), order("B1", 3.00, budget: 1999.99)]
  expect story(papers([lot(1)], orders, [["A1", "B1"]])) == "only 1.99"
}

test "a split carries on without a partner who is filled" {
  orders = [order("A1", 3.00, sacks: 20), order("B1", 3.00, sacks: 60), order("C1", 3.00)]

  // B1 and C1 could have taken the first lot without A1 too, so that's a tie.
  expect story(papers([lot(1, 80), lot(2)], orders, [["A1", "B1", "C1"]]))
    == "3.00 A1:20 B1:40 C1:20, 2.00 B1:20 C1:20"
}

test "a partner who didn't ask for the garden gets none of it" {
  choosy = Instruction { ..order("B1", 3.00, sacks: 20), gardens: ["Milima"] }
  expect story(papers([lot(1)], [order("A1", 3.00, sacks: 20), choosy], [["A1", "B1"]])) == "no bid"
}

test "a split that needs the winner doesn't raise the price" {
  orders = [order("A1", 3.00), order("B1", 2.90, sacks: 20)]
  expect story(papers([lot(1)], orders, [["A1", "B1"]])) == "2.00 A1:40"
}

test "partners who get no pallet are rivals" {
  orders = [
    order("A1", 3.00, sacks: 20),
    order("B1", 3.00, sacks: 20),
    order("C1", 2.60, sacks: 20),
    order("D1", 2.50, sacks: 20),
  ]
  expect story(papers([lot(1)], orders, [["D1", "C1", "B1", "A1"]])) == "2.61 B1:20 A1:20"
}

test "winning one alternative withdraws the bid for the others" {
  either = Instruction { ..order("A1", 3.00, sacks: 80), lots: [2, 3, 4], max_lots: 1 }
  lots = [lot(1), lot(2), lot(3), lot(4)]
  expect story(papers(lots, [either])) == "no bid, 2.00 A1:40, no bid, no bid"
  expect story(papers(lots, [either, order("B1", 3.50, sacks: 80)]))
    == "2.00 B1:40, 3.01 B1:40, 2.00 A1:40, no bid"
}

test "a share of a split lot counts as one of the alternatives" {
  either = Instruction { ..order("A1", 3.00, sacks: 60), max_lots: 1 }
  written = papers([lot(1, 80), lot(2, 20)], [either, order("B1", 3.00)], [["A1", "B1"]])
  expect story(written) == "2.00 A1:40 B1:40, no bid"
}

test "a tie between splits goes to the one that's listed first" {
  orders = ["A1", "B1", "C1", "D1"].map(id => order(id, 3.00, sacks: 20))
  expect story(papers([lot(1)], orders, [["C1", "D1"], ["A1", "B1"]])) == "3.00 C1:20 D1:20"
}

test "a buyer who ties with themselves wins on the earlier instruction, at the reserve" {
  expect story(papers([lot(1)], [order("A2", 3.00), order("A1", 3.00)])) == "2.00 A2:40"
}

test "a winner's split with someone else sets the price" {
  orders = [order("A", 3.50, sacks: 20), order("B", 3.20, sacks: 20), order("C", 3.10, sacks: 20)]
  expect story(papers([lot(1)], orders, [["A", "B"], ["A", "C"]])) == "3.11 A:20 B:20"
  expect story(papers([lot(1)], orders, [["B", "A"], ["A", "C"]])) == "3.11 B:20 A:20"
}

test "rivals can't get a lot at its reserve by filing a split" {
  orders = [order("A", 4.00, budget: 6000), order("B", 4.00, budget: 5900)]
  expect story(papers([lot(1)], orders)) == "2.96 A:40"
  expect story(papers([lot(1)], orders, [["A", "B"]])) == "3.01 A:20 B:20"
}

test "the winning split sets the price if it can do without one of the winners" {
  pair: List<Instruction> = [order("A", 3.00, sacks: 20), order("B", 3.00, sacks: 20)]
  expect story(papers([lot(1)], pair, [["A", "B"]])) == "2.00 A:20 B:20"

  (limit, expected): (Price, Str) = each((3.00, "3.00 A:20 B:20"), (2.50, "2.51 A:20 B:20"))
  orders = pair + [order("C", limit, sacks: 20)]
  expect story(papers([lot(1)], orders, [["A", "B", "C"]])) == expected
}

test "a split that needs another of a lone winner's instructions doesn't raise the price" {
  orders = [order("A1", 3.50), order("A2", 3.40), order("C", 3.10, sacks: 20)]
  expect story(papers([lot(1)], orders, [["A2", "C"]])) == "2.00 A1:40"
}

test "the winners' other instructions only set the price if one buyer can do without the other" {
  (sacks, expected): (Count, Str) = each((20, "2.00 A1:20 B1:20"), (40, "3.21 A1:20 B1:20"))
  orders = [
    order("A1", 3.50, sacks: 20),
    order("B1", 3.50, sacks: 20),
    order("A2", 3.20, sacks: sacks),
    order("B2", 3.20, sacks: 20),
  ]
  expect story(papers([lot(1)], orders, [["A1", "B1"], ["A2", "B2"]])) == expected
}

test "a partner's bid alone is made with what the earlier lots left of their spending limit" {
  orders = [order("A", 4.00, sacks: 60), Instruction { ..order("B", 4.00, sacks: 20), lots: [2] }]
  written = papers([lot(1, 20), lot(2)], orders, [["A", "B"]])
  expect story(with_spending_limit(written, 7000)) == "2.00 A:20, 2.51 A:20 B:20"
}

test "a lot's price replaces the instruction's, whether it's lower or higher" {
  lot_prices: List<LotPrice> = [
    LotPrice { lot: 2, max_price: 3.40 },
    LotPrice { lot: 1, max_price: 1.80 },
  ]
  orders = [
    Instruction { ..order("A", 3.00, sacks: 120), lot_prices },
    Instruction { ..order("B", 3.20, sacks: 80), lots: [2, 3] },
  ]
  expect story(papers([lot(1), lot(2), lot(3)], orders)) == "only 1.80, 3.21 A:40, 3.01 B:40"
}

test "a lot's price comes before its garden's, and that before the instruction's own" {
  orders = [
    Instruction {
      ..order("A", 3.00, sacks: 120),
      garden_limits: [GardenLimit { garden: "Milima", max_price: 2.40 }],
      lot_prices: [LotPrice { lot: 2, max_price: 3.40 }],
    },
    Instruction { ..order("B", 3.20), lots: [2] },
    order("C", 2.70, sacks: 80),
  ]
  expect story(papers([milima(1), milima(2), lot(3)], orders)) == "2.41 C:40, 3.21 A:40, 2.71 A:40"
}

fn waiting(
  id: Name,
  first_choices: [Count],
  sacks: Count = 40,
  budget: Money = 20_000,
) -> Instruction {
  Instruction { ..order(id, 3.00, sacks: sacks, budget: budget), first_choices }
}

test "sacks and lots are kept for a first choice, until it has passed" {
  patient = each(waiting("A", [2]), Instruction { ..waiting("A", [2], sacks: 120), max_lots: 1 })
  early = Instruction { ..order("B", 2.50), lots: [1] }
  rival = Instruction { ..order("C", 3.50), lots: [2] }
  lots = [lot(1), lot(2), lot(3)]
  expect story(papers(lots, [patient, early])) == "2.00 B:40, 2.00 A:40, no bid"
  expect story(papers(lots, [patient, early, rival])) == "2.00 B:40, 3.01 C:40, 2.00 A:40"
}

test "an earlier lot is bought with spare money, or as another first choice" {
  patient = each(
    waiting("A", [2], sacks: 80, budget: 10_000),
    waiting("A", [2, 1], sacks: 80, budget: 9000),
  )
  expect story(papers([lot(1), lot(2)], [patient])) == "2.00 A:40, 2.00 A:40"
}

test "sacks that are set aside count against their garden's cap" {
  garden_limits: List<GardenLimit> = [GardenLimit { garden: "Kangaita", max_sacks: 60 }]
  orders = [
    Instruction { ..waiting("A", [7], sacks: 120), garden_limits },
    order("B", 3.00, sacks: 20),
  ]
  expect story(papers([lot(9), milima(8), lot(7)], orders, [["A", "B"]]))
    == "2.00 A:20 B:20, 2.00 A:40, 2.00 A:40"
}

test "a choice that its garden's cap leaves no sacks for doesn't keep a lot" {
  garden_limits: List<GardenLimit> = [GardenLimit { garden: "Kangaita", max_sacks: 40 }]
  patient = Instruction { ..waiting("A", [2, 3], sacks: 120), garden_limits, max_lots: 2 }
  expect story(papers([milima(1), lot(2), lot(3)], [patient])) == "2.00 A:40, 2.00 A:40, no bid"
}

test "choices set aside in the catalog's order, each at its own price limit" {
  lot_prices: List<LotPrice> = [LotPrice { lot: 3, max_price: 3.50 }]
  var patient = Instruction { ..waiting("A", [2, 3], sacks: 80, budget: 9000), lot_prices }
  lots = [milima(1), lot(3), lot(2)]
  expect story(papers(lots, [patient])) == "no bid, 2.00 A:40, 2.00 A:40"

  // With room for only one of them, it keeps $7,000 for lot 3, and nothing for lot 2.
  patient.garden_limits = [GardenLimit { garden: "Kangaita", max_sacks: 40 }]
  expect story(papers(lots, [patient])) == "only 1.00, 2.00 A:40, no bid"
}

test "a first choice is waited for even if it can't be won" {
  out_of_reach = each(lot(2, sacks: 60), lot(2, reserve: 3.01))
  expect story(papers([lot(1), out_of_reach], [waiting("A", [2])])).starts_with("no bid, ")
}

test "a first choice wins no tie" {
  expect story(papers([lot(1)], [order("B", 3.00), waiting("A", [1])])) == "3.00 B:40"
}

test "a choice whose cost is too large to hold sets aside the whole budget" {
  most = Int.max_value()
  huge = Lot { ..lot(2, most - 40), kg_per_sack: most }
  expect story(papers([lot(1), huge, lot(3)], [waiting("A", [2], most, Usd.units(most))]))
    == "no bid, no bid, 2.00 A:40"
}

test "money that one instruction sets aside comes off the spending limit for the buyer's others" {
  (first_choices, budget, expected): (List<Count>, Money, Str) = each(
    ([], 20_000, "2.51 B:40, 2.00 A2:40"),
    ([], 5000, "2.81 A1:40, 2.00 A2:40"),
    ([1], 20_000, "2.81 A1:40, 2.00 A2:40"),
  )
  orders = [
    Instruction { ..order("A1", 3.00), grade: "BP1", first_choices },
    waiting("A2", [2], budget: budget),
    Instruction { ..order("B", 2.80), grade: "BP1" },
  ]
  written = papers([Lot { ..lot(1), grade: "BP1" }, lot(2)], orders)
  expect story(with_spending_limit(written, 11_000)) == expected
}

test "one first choice may use the part of a spending limit that's set aside for another" {
  orders = [
    Instruction { ..waiting("A1", [1]), lots: [1] },
    Instruction { ..waiting("A2", [2]), lots: [2] },
  ]
  expect story(with_spending_limit(papers([lot(1), lot(2)], orders), 6000))
    == "2.00 A1:40, only 1.00"
}

test "a buyer may set aside more than their spending limit, however much that adds up to" {
  fortune = Usd.units(Int.max_value())
  orders = ["A1", "A2", "A3"].map(id => Instruction {
    ..waiting(id, [2], budget: fortune),
    max_price: fortune,
  })

  written = papers([lot(1), lot(2)], orders + [order("A4", 3.00)])
  expect story(with_spending_limit(written, 4000)) == "no bid, 2.00 A1:40"
}

test "a budget has to cover the brokerage too" {
  (budget, expected): (Money, Str) = each((4020, "2.00 A:40"), (4019.99, "only 1.99"))
  expect story(with_rate(papers([lot(1)], [order("A", 3.00, budget: budget)]), 0.5)) == expected
}

test "a spending limit has to cover the brokerage on every purchase" {
  (limit, expected): (Money, Str) =
    each((8040, "2.00 A1:40, 2.00 A2:40"), (8039.99, "2.00 A1:40, only 1.99"))
  written = with_rate(papers([lot(1), lot(2)], [order("A1", 3.00), order("A2", 3.00)]), 0.5)
  expect story(with_spending_limit(written, limit)) == expected
}

test "a rival's bid only sets the price as far as they could pay its brokerage" {
  orders = [order("A", 3.00, budget: 5500), order("B", 2.60)]
  expect story(papers([lot(1)], orders)) == "2.61 A:40"
  expect story(with_rate(papers([lot(1)], orders), 10)) == "2.51 B:40"
}

test "a partner is only dealt the pallets whose brokerage they can pay" {
  orders = [order("A", 2.00, budget: 4000), order("B", 2.00)]
  written = papers([lot(1, 60)], orders, [["A", "B"]])
  expect story(written) == "2.00 A:40 B:20"
  expect story(with_rate(written, 0.01)) == "2.00 A:20 B:40"
}

test "money is set aside for a first choice's brokerage too" {
  // Lot 2 may cost $6,600, and lot 1 costs $4,400 at its reserve.
  (budget, expected): (Money, Str) =
    each((11_000, "2.00 A:40, 3.00 A:40"), (10_999.99, "only 1.99, 3.00 A:40"))
  orders = [
    waiting("A", [2], sacks: 80, budget: budget),
    Instruction { ..order("B", 2.99), lots: [2] },
  ]
  expect story(with_rate(papers([lot(1), lot(2)], orders), 10)) == expected
}

test "brokerage that's set aside comes off the spending limit for the buyer's other instructions" {
  (limit, expected): (Money, Str) =
    each((11_000, "2.00 A1:40, 2.00 A2:40"), (10_999.99, "only 1.99, 2.00 A2:40"))
  orders = [Instruction { ..order("A1", 2.00), lots: [1] }, waiting("A2", [2])]
  written = with_rate(papers([lot(1), lot(2)], orders), 10)
  expect story(with_spending_limit(written, limit)) == expected
}

test "a choice whose brokerage makes its cost too large to hold sets aside the whole budget" {
  fortune = Usd.units(Int.max_value())
  lots = [lot(1), Lot { ..lot(2, 1), kg_per_sack: 1 }]
  patient = Instruction {
    ..waiting("A", [2], sacks: 41, budget: fortune),
    max_price: fortune - 10_000,
  }

  expect story(papers(lots, [patient])) == "2.00 A:40, 2.00 A:1"
  expect story(with_rate(papers(lots, [patient]), 0.01)) == "no bid, 2.00 A:1"
}

// A1 is for lot 1, which is the only BP1. A2 and A3 both wait for each of the other lots.
fn both_waiting(limit: Money, numbers: [Count] = [2], sacks: Count = 40) -> Papers {
  lots = [Lot { ..lot(1), grade: "BP1" }] + numbers.map(number => lot(number))
  orders = [
    Instruction { ..order("A1", 3.00), grade: "BP1" },
    waiting("A2", numbers, sacks: sacks),
    waiting("A3", numbers, sacks: sacks),
  ]
  with_spending_limit(papers(lots, orders), limit)
}

test "a lot that two instructions wait for comes off the spending limit once" {
  expect story(both_waiting(12_000)) == "2.00 A1:40, 2.00 A2:40"
  expect run(Sale.new(both_waiting(12_000))).balances.map(each => each.sacks) == [0, 0, 40]
  expect story(both_waiting(10_000)) == "2.00 A1:40, 2.00 A2:40"
  expect story(both_waiting(9999)) == "only 1.99, 2.00 A2:40"
}

test "it comes off at the highest price limit of those that wait for it, with brokerage" {
  var written = with_rate(both_waiting(12_000), 10)
  written.instructions[2].lot_prices = [LotPrice { lot: 2, max_price: 3.50 }]
  expect story(written) == "only 1.95, 2.00 A3:40"
  expect run(Sale.new(written)).verdicts[1].shares()[0].cost == 4400
}

test "a price limit counts even with nothing left, but only from the buyer's own that wait" {
  (dearer, expected): (Instruction, Str) = each(
    (waiting("A4", [2], budget: 0), "only 1.50, 2.00 A2:40"),
    (order("A4", 3.00, budget: 0), "2.00 A1:40, 2.00 A2:40"),
    (waiting("B", [2], budget: 0), "2.00 A1:40, 2.00 A2:40"),
  )
  var written = both_waiting(10_000)
  written.instructions.push(Instruction { ..dearer, max_price: 3.50 })
  expect story(written) == expected
}

test "each of the lots that are waited for comes off the spending limit" {
  expect story(both_waiting(12_000, [2, 3])) == "no bid, 2.00 A2:40, 2.00 A3:40"
}

test "no more comes off the spending limit than the instructions have set aside" {
  expect story(both_waiting(7000, sacks: 10)) == "2.00 A1:40, no bid"
}

test "a lot stops coming off the spending limit once it's offered, however much it could cost" {
  huge = Lot { ..lot(9, Int.max_value()), kg_per_sack: Int.max_value() }
  var written = both_waiting(9999)
  written.lots.insert(0, huge)
  written.instructions[1].first_choices.push(9)
  expect story(written) == "no bid, only 1.99, 2.00 A2:40"
}
