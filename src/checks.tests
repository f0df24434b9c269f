// Which mistake each check names. These tests go through `Sale.new`, which runs all of the checks.
import ./paperwork { GardenLimit, LotPrice }
import ./sale { Sale }
import ./samples { lot, milima, order, papers, refusal }
import ./values { Name }

// An instruction with a price limit for each of these gardens.
fn pricing(id: Name, gardens: [Name]) -> Instruction {
  garden_limits = gardens.map(garden => GardenLimit { garden, max_price: 2.50 })
  Instruction { ..order(id, 3.00), garden_limits }
}

test "nothing may be listed twice" {
  expect Sale.new(papers([lot(7), lot(8), lot(7)], [])) fails :repeated_lot(7)
  expect Sale.new(papers([], [order("A1", 3.00), order("A1", 2.00)])) fails :repeated_instruction(
    "A1"
  )

  var twice = papers([], [])
  twice.buyers.push(Buyer { name: "B" })
  expect Sale.new(twice) fails :repeated_buyer("B")
}

// Lists of lots.

test "a named lot has to be in the catalog, and be the tea that's asked for" {
  either = Instruction { ..order("A1", 3.00), lots: [1, 2] }
  expect either.asks_for(lot(2)) and not either.asks_for(lot(3))
  expect Sale.new(papers([lot(1)], [either])) fails :unknown_lot("A1", 2)

  dust = Lot { ..lot(2), grade: "D1" }
  expect Sale.new(papers([lot(1), dust], [either])) fails :unsuitable_lot("A1", 2)
}

test "a lot has one price, and has to be one that the instruction asks for" {
  lots = [lot(1), milima(2), Lot { ..lot(3), grade: "BP1" }, lot(5)]
  (numbers, mistake): (List<Count>, Mistake) = each(
    ([2], :unwanted_lot("A", 2)),
    ([3], :unwanted_lot("A", 3)),
    ([1, 4], :unknown_lot("A", 4)),
    ([1, 5, 1], :repeated_lot_price("A", 1)),
  )
  lot_prices = numbers.map(number => LotPrice { lot: number, max_price: 2.50 })
  choosy = Instruction { ..order("A", 3.00), gardens: ["Kangaita"], lot_prices }
  expect refusal(papers(lots, [choosy])) == mistake
}

test "a price doesn't add a lot to those that an instruction names" {
  only_first = Instruction {
    ..order("A", 3.00),
    lots: [1],
    lot_prices: [LotPrice { lot: 2, max_price: 2.50 }],
  }

  expect refusal(papers([lot(1), lot(2)], [only_first])) == :unwanted_lot("A", 2)
}

test "a first choice is named once, and has to be a lot that the instruction asks for" {
  lots = [lot(1), milima(2), Lot { ..lot(3), grade: "BP1" }, lot(5)]
  (first_choices, mistake): (List<Count>, Mistake) = each(
    ([2], :unwanted_lot("A", 2)),
    ([3], :unwanted_lot("A", 3)),
    ([4], :unknown_lot("A", 4)),
    ([1, 5], :unwanted_lot("A", 5)),
    ([1, 1], :repeated_first_choice("A", 1)),
  )
  choosy = Instruction { ..order("A", 3.00), lots: [1], first_choices }
  expect refusal(papers(lots, [choosy])) == mistake
}

// Limits on gardens.

test "a garden has one entry, and has to be one that the instruction asks for" {
  (limited, mistake): (List<Name>, Mistake) = each(
    (["Milima"], :unwanted_garden("A", "Milima")),
    (["Kangaita", "Gitugi"], :unwanted_garden("A", "Gitugi")),
    (["Kangaita", "Kangaita"], :repeated_garden_limit("A", "Kangaita")),
    (
      ["kangaita"],
      :respelled_garden("A", "Kangaita", "kangaita", (:lot_garden(0), :limited_garden(0, 0))),
    ),
  )
  choosy = Instruction { ..pricing("A", limited), gardens: ["Kangaita"] }
  expect refusal(papers([lot(1), milima(2)], [choosy])) == mistake
}

test "a garden's entry needs a limit" {
  vague = Instruction { ..order("A", 3.00), garden_limits: [GardenLimit { garden: "Kangaita" }] }
  expect refusal(papers([lot(1)], [vague])) == :empty_garden_limit("A", "Kangaita")
}

test "a limited garden has one spelling, even if no lot has it" {
  later = Instruction { ..order("C", 3.00), gardens: ["Gitugi"] }
  (orders, here, there): (List<Instruction>, Place, Place) = each(
    ([pricing("B", ["Gitugi", "gitugi"])], :limited_garden(0, 0), :limited_garden(0, 1)),
    (
      [pricing("A", ["Gitugi"]), pricing("B", ["gitugi"])],
      :limited_garden(0, 0),
      :limited_garden(1, 0),
    ),
    ([pricing("B", ["gitugi"]), later], :wanted_garden(1, 0), :limited_garden(0, 0)),
  )
  expect refusal(papers([], orders)) == :respelled_garden("B", "Gitugi", "gitugi", (here, there))
}

test "the second place is in the instruction that's blamed, even if another has that spelling" {
  orders = [Instruction { ..order("A", 3.00), gardens: ["kangaita"] }, pricing("B", ["kangaita"])]
  expect refusal(papers([lot(1)], orders))
    == :respelled_garden("B", "Kangaita", "kangaita", (:lot_garden(0), :limited_garden(1, 0)))
}

test "an instruction isn't blamed for the catalog's two spellings" {
  lots = [Lot { ..lot(1), garden: "kangaita" }, lot(2)]
  expect refusal(papers(lots, [pricing("A", ["Kangaita"])]))
    == :two_spellings("kangaita", "Kangaita", (:lot_garden(0), :lot_garden(1)))
}
