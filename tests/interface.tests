// This file imports the library by name, so it sees only what a user does. It names each type that
// goes into a sale or comes out of one.
import json
import teabids { Buyer, GardenLimit, Instruction, Lot, LotPrice, Mistake, Papers, Sale, Split }
import teabids { Count, Gardens, LotNumbers, Money, Name, Place, Price, Rate, Usd }
import teabids { Purchase, Results, Sold, Unfilled, Unsold, Warning }

fn lot(number: Count, reserve: Price) -> Lot {
  Lot { number, garden: "Milima", grade: "PF1", sacks: 40, kg_per_sack: 50, reserve }
}

fn order(buyer: Name, sacks: Count, budget: Money) -> Instruction {
  gardens: Gardens = ["Milima"]
  lots: LotNumbers = [1, 2]
  Instruction { id: buyer, buyer, grade: "PF1", gardens, lots, sacks, max_price: 3, budget }
}

fn papers(split: Split) -> Papers {
  Papers {
    lots: [lot(1, 3.50), lot(2, 2.00)],
    buyers: [Buyer { name: "A" }, Buyer { name: "B", spending_limit: Usd.units(250_000) }],
    instructions: [order("A", 20, 5000), order("B", 30, 5000)],
    splits: [split],
  }
}

test "a user can write papers, in Stet or in JSON, and read every part of the results" {
  written = papers(["A", "B"])
  results = Results.of(Sale.new(written))
  purchases = ["A", "B"].map(buyer => Purchase { buyer, instruction: buyer, sacks: 20, cost: 2000 })
  expect results.sold == [Sold { lot: lot(2, 2.00), price: 2.00, purchases }]
  expect results.unsold == [Unsold { lot: lot(1, 3.50), best_bid: 2.50 }]
  expect results.unfilled == [
    Unfilled {
      instruction: "B",
      buyer: "B",
      sacks_wanted: 30,
      sacks_bought: 20,
      budget_left: 3000,
    },
  ]
  expect Results.of(Sale.from_json(json.encode(written))) == results
}

test "a user can tell a mistake in the papers from unreadable JSON" {
  expect Sale.from_json(json.encode(papers(["A", "C"]))) fails Mistake.unknown_partner("C")
  expect Sale.from_json("[") fails json.Error { .. }
}

test "a user can get the places of two spellings as values, and as text" {
  var written = papers(["A", "B"])
  written.instructions[1].grade = "pf1"
  places: (Place, Place) = (:lot_grade(0), :instruction_grade(1))
  expect Sale.new(written) fails Mistake.two_spellings("PF1", "pf1", places)
  expect "{Mistake.two_spellings("PF1", "pf1", places)}"
    == `"PF1" is also spelled "pf1", at lots[0].grade and instructions[1].grade`
}

test "a user can get the warnings as values, and as text" {
  var written = papers(["A", "B"])
  expect teabids.warnings_of(Sale.new(written)).is_empty()

  written.instructions[1].gardens = ["Milima", "Kangiata"]
  warnings = teabids.warnings_of(Sale.new(written))
  expect warnings == [Warning.unknown_garden("B", "Kangiata")]
  expect "{warnings[0]}" == `instruction "B" asks for garden "Kangiata", which no lot has`
}

test "a user can value each tea and name first choices, in Stet or in JSON" {
  patient = Instruction {
    ..order("A", 80, 20_000),
    garden_limits: [GardenLimit { garden: "Milima", max_price: 2.60, max_sacks: 40 }],
    lot_prices: [LotPrice { lot: 2, max_price: 3.40 }],
    first_choices: [2],
  }

  written = Papers {
    lots: [lot(1, 2.00), lot(2, 3.40)],
    buyers: [Buyer { name: "A" }],
    instructions: [patient],
  }

  results = Results.of(Sale.new(written))
  expect results.sold.map(each => each.lot.number) == [2]
  expect Results.of(Sale.from_json(json.encode(written))) == results
}

test "a user can give a buyer a rate, and read their brokerage, in Stet or in JSON" {
  rate: Rate = 1
  var written = papers(["A", "B"])
  written.buyers[0] = Buyer { name: "A", brokerage: rate }

  results = Results.of(Sale.new(written))
  expect results.sold[0].purchases == [
    Purchase { buyer: "A", instruction: "A", sacks: 20, brokerage: 20, cost: 2020 },
    Purchase { buyer: "B", instruction: "B", sacks: 20, cost: 2000 },
  ]
  expect json.encode(results).contains(`{"buyer":"B","instruction":"B","sacks":20,"cost":2000.00}`)
  expect Results.of(Sale.from_json(json.encode(written))) == results
}
