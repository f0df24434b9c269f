// What an instruction sets aside of its own sacks, lots and budget for its first choices.
import ./paperwork { GardenLimit, Instruction, Lot, LotPrice }
import ./samples { lot, milima, order, papers, story, waiting, with_rate }
import ./values { Money, Usd }

test "sacks and lots are kept for a first choice, until it has passed" {
  patient = each(waiting("A", [2]), Instruction { ..waiting("A", [2], sacks: 120), max_lots: 1 })
  early = Instruction { ..order("B", 2.50), lots: [1] }
  rival = Instruction { ..order("C", 3.50), lots: [2] }
  lots = [lot(1), lot(2), lot(3)]
  expect story(papers(lots, [patient, early])) == "2.00 B:40, 2.00 A:40, no bid"
  expect story(papers(lots, [patient, early, rival])) == "2.00 B:40, 3.01 C:40, 2.00 A:40"
}

test "a first choice is waited for even if it can't be won" {
  out_of_reach = each(lot(2, sacks: 60), lot(2, reserve: 3.01))
  expect story(papers([lot(1), out_of_reach], [waiting("A", [2])])).starts_with("no bid, ")
}

test "a first choice wins no tie" {
  expect story(papers([lot(1)], [order("B", 3.00), waiting("A", [1])])) == "3.00 B:40"
}

test "sacks that are set aside count against their garden's cap" {
  garden_limits: List<GardenLimit> = [GardenLimit { garden: "Kangaita", max_sacks: 60 }]
  orders = [
    Instruction { ..waiting("A", [7], sacks: 120), garden_limits },
    order("B", 3.00, sacks: 20),
  ]
  expect story(papers([lot(9), milima(8), lot(7)], orders, [["A", "B"]]))
    == "2.00 A:20 B:20, 2.00 A:40, 2.00 A:40"
}

test "a choice that its garden's cap leaves no sacks for doesn't keep a lot" {
  garden_limits: List<GardenLimit> = [GardenLimit { garden: "Kangaita", max_sacks: 40 }]
  patient = Instruction { ..waiting("A", [2, 3], sacks: 120), garden_limits, max_lots: 2 }
  expect story(papers([milima(1), lot(2), lot(3)], [patient])) == "2.00 A:40, 2.00 A:40, no bid"
}

test "an earlier lot is bought with spare money, or as another first choice" {
  patient = each(
    waiting("A", [2], sacks: 80, budget: 10_000),
    waiting("A", [2, 1], sacks: 80, budget: 9000),
  )
  expect story(papers([lot(1), lot(2)], [patient])) == "2.00 A:40, 2.00 A:40"
}

test "choices set aside in the catalog's order, each at its own price limit" {
  lot_prices: List<LotPrice> = [LotPrice { lot: 3, max_price: 3.50 }]
  var patient = Instruction { ..waiting("A", [2, 3], sacks: 80, budget: 9000), lot_prices }
  lots = [milima(1), lot(3), lot(2)]
  expect story(papers(lots, [patient])) == "no bid, 2.00 A:40, 2.00 A:40"

  // With room for only one of them, it keeps $7,000 for lot 3, and nothing for lot 2.
  patient.garden_limits = [GardenLimit { garden: "Kangaita", max_sacks: 40 }]
  expect story(papers(lots, [patient])) == "only 1.00, 2.00 A:40, no bid"
}

test "money is set aside for a first choice's brokerage too" {
  // Lot 2 may cost $6,600, and lot 1 costs $4,400 at its reserve.
  (budget, expected): (Money, Str) =
    each((11_000, "2.00 A:40, 3.00 A:40"), (10_999.99, "only 1.99, 3.00 A:40"))
  orders = [
    waiting("A", [2], sacks: 80, budget: budget),
    Instruction { ..order("B", 2.99), lots: [2] },
  ]
  expect story(with_rate(papers([lot(1), lot(2)], orders), 10)) == expected
}

test "a choice whose cost is too large to hold sets aside the whole budget" {
  most = Int.max_value()
  huge = Lot { ..lot(2, most - 40), kg_per_sack: most }
  expect story(
    papers([lot(1), huge, lot(3)], [waiting("A", [2], sacks: most, budget: Usd.units(most))])
  ) == "no bid, no bid, 2.00 A:40"
}

test "a choice whose brokerage makes its cost too large to hold sets aside the whole budget" {
  fortune = Usd.units(Int.max_value())
  lots = [lot(1), Lot { ..lot(2, 1), kg_per_sack: 1 }]
  patient = Instruction {
    ..waiting("A", [2], sacks: 41, budget: fortune),
    max_price: fortune - 10_000,
  }

  expect story(papers(lots, [patient])) == "2.00 A:40, 2.00 A:1"
  expect story(with_rate(papers(lots, [patient]), 0.01)) == "no bid, 2.00 A:1"
}
