import ./samples { lot, order, papers }

const written = `{"lots": [{"number": 1, "garden": "Kangaita", "grade": "PF1", "sacks": 40, `
  + `"kg_per_sack": 50, "reserve": 2.00}], "buyers": [{"name": "A", "spending_limit": 9000}], `
  + `"instructions": [{"id": "A1", "buyer": "A", "grade": "PF1", "gardens": ["Milima"], `
  + `"sacks": 80, "max_price": 3.10, "budget": 5000}]}`

test "a sale is read from JSON" {
  sale = Sale.from_json(written)
  expect sale.lots == [lot(1)]
  expect sale.buyers == [Buyer { name: "A", spending_limit: 9000 }]
  expect sale.instructions == [Instruction { ..order("A1", 3.10, 80, 5000), gardens: ["Milima"] }]
}

test "a buyer's rate is read from JSON, and 0 isn't the same as none" {
  (given, rate): (Str, Rate?) = each(("0", 0), ("0.5", 0.5), ("100", 100), ("null", none))
  sale = Sale.from_json(written.replace("9000", `9000, "brokerage": ` + given))
  expect sale.buyers[0].brokerage == rate
}

test "a value that makes no sense is refused as it's read" {
  (good, bad) = each(
    ("40", "0"),
    ("50,", "50.5,"),
    ("2.00", "0"),
    ("3.10", "3.105"),
    ("5000", "-1"),
    ("5000", "1e30"),
    (`"A1"`, `" "`),
    (`["Milima"]`, "[]"),
    ("spending_limit", "spend_limit"),
    ("5000", `5000, "budget": 6000`),
    ("5000", `5000, "max_lots": 0`),
    ("5000", `5000, "max_lot": 1`),
    ("5000", `5000, "lots": []`),
    (`"buyers"`, `"splits": [["A1"]], "buyers"`),
  )
  expect Sale.from_json(written.replace(good, bad)) fails json.Error { .. }
}

test "each instruction is traced to its buyer" {
  expect Sale.new(papers([], [order("C1", 3.00), order("A1", 3.00)])).buyer_of == [2, 0]
  expect Sale.new(papers([], [order("Z1", 3.00)])) fails :unknown_buyer("Z1", "Z")
}

test "a split joins different buyers' instructions for one grade" {
  dust = Instruction { ..order("C1", 3.00), grade: "D1" }
  orders = [order("A1", 3.00), order("A2", 3.00), order("B1", 3.00), dust]
  expect Sale.new(papers([], orders, [["B1", "A2"]])).splits == [[2, 1]]
  expect Sale.new(papers([], orders, [["B1", "A3"]])) fails :unknown_partner("A3")
  expect Sale.new(papers([], orders, [["B1", "B1"]])) fails :same_buyer("B1", "B1")
  expect Sale.new(papers([], orders, [["A1", "B1", "A2"]])) fails :same_buyer("A1", "A2")
  expect Sale.new(papers([], orders, [["A1", "C1"]])) fails :different_grades("A1", "C1")
}
