import ./samples { lot, order }

test "an instruction asks for its grade, from any of its gardens" {
  anywhere = order("A1", 3.00)
  choosy = Instruction { ..anywhere, gardens: ["Milima", "Kangaita"] }
  elsewhere = Lot { ..lot(1), garden: "Gitugi" }
  expect anywhere.asks_for(elsewhere) and choosy.asks_for(lot(1))
  expect not choosy.asks_for(elsewhere)
  expect not anywhere.asks_for(Lot { ..lot(1), grade: "BP1" })
}

test "only a lot of full pallets has a count of them" {
  expect lot(1, 60).whole_pallets() == 3
  expect lot(1, each(10, 61)).whole_pallets() is none
}
