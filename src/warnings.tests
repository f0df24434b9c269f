import ./paperwork { GardenLimit }
import ./samples { lot, order, papers }

fn asking(id: Name, grade: Name, gardens: [Name]) -> Instruction {
  Instruction { ..order(id, 3.00), grade, gardens: copy gardens }
}

fn warnings_of(lots: [Lot], orders: [Instruction]) -> List<Warning> {
  find(Sale.new(papers(lots, orders)))
}

test "each instruction is warned of its grade, and then once of each garden as written" {
  orders = [
    asking("B", "PF 1", ["Milima", "Kangaita", "Gitugi", "Milima"]),
    asking("A", "PF1", ["Milima"]),
  ]
  expect warnings_of([lot(1)], orders) == [
    :unknown_grade("B", "PF 1"),
    :unknown_garden("B", "Milima"),
    :unknown_garden("B", "Gitugi"),
    :unknown_garden("A", "Milima"),
  ]
}

test "a garden that only has lots of other grades gets no warning" {
  lots = [lot(1), Lot { ..lot(2), garden: "Milima", grade: "BP1" }]
  expect warnings_of(lots, [asking("A", "PF1", ["Milima"]), order("B", 3.00)]).is_empty()
}

test "a garden's name doesn't count as a grade, nor a grade's as a garden" {
  expect warnings_of([lot(1)], [asking("A", "Kangaita", ["PF1"])])
    == [:unknown_grade("A", "Kangaita"), :unknown_garden("A", "PF1")]
}

test "an empty catalog has no grade" {
  expect warnings_of([], [order("A", 3.00)]) == [:unknown_grade("A", "PF1")]
}

test "gardens with limits are warned of once, after those that are asked for" {
  garden_limits =
    ["Gitugi", "Kangaita", "Milima"].map(garden => GardenLimit { garden, max_price: 1.50 })
  orders = [
    Instruction { ..asking("A", "PF1", ["Milima", "Kangaita", "Gitugi"]), garden_limits },
    Instruction { ..order("B", 3.00), garden_limits },
  ]
  expect warnings_of([lot(1)], orders) == [
    :unknown_garden("A", "Milima"),
    :unknown_garden("A", "Gitugi"),
    :unknown_garden("B", "Gitugi"),
    :unknown_garden("B", "Milima"),
  ]
}
