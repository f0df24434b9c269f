import ./results { Purchase }
import ./samples { lot }
import ./values { Money, Price }

// The words of each line of a table, without its title and headings.
fn rows_of(printed: Str) -> List<List<Text>> {
  printed.lines()[2..].map(line => line.words().map(word => "{word}"))
}

// Reads an amount such as 1,234.50, which has to have two places.
fn cents_in(cell: Str) -> Int? {
  (whole, some(places)) = cell.cut('.') else return none
  if places.size == 2 { "{whole.replace(",", "")}{places}".to_int() } else { none }
}

test "any price and cost read back to the cent" (price: Price, cost: Money) {
  purchases = [Purchase { buyer: "A", instruction: "A1", sacks: 20, cost }]
  row = rows_of(sold_table([Sold { lot: lot(7), price, purchases }]))[0]
  expect row[..4] == ["7", "Kangaita", "PF1", "20"] and row[6..] == ["A", "A1"]
  expect cents_in(row[4]) == price.units and cents_in(row[5]) == cost.units
}

test "one purchase with a brokerage gives every row the column" {
  plain = Purchase { buyer: "B", instruction: "B1", sacks: 20, cost: 2000 }
  charged = Purchase { buyer: "A", instruction: "A1", sacks: 20, brokerage: 1500, cost: 3500 }
  lots = [
    Sold { lot: lot(1, 20), price: 2.00, purchases: [plain] },
    Sold { lot: lot(2), price: 2.00, purchases: [plain, charged] },
  ]
  expect sold_table(lots) == """
    Sold lots
    Lot  Garden    Grade  Sacks  $/kg  Brokerage      Cost  Buyer  Instruction
      1  Kangaita  PF1       20  2.00       0.00  2,000.00  B      B1
      2  Kangaita  PF1       20  2.00       0.00  2,000.00  B      B1
      2  Kangaita  PF1       20  2.00   1,500.00  3,500.00  A      A1

    """
}

test "every unsold lot has a row, which says if it had no bid" {
  unsold = [
    Unsold { lot: lot(9), best_bid: none },
    Unsold { lot: lot(2, 60, 3.10), best_bid: 0.05 },
  ]
  expect rows_of(unsold_table(unsold)).map(row => row.join(" "))
    == ["9 Kangaita PF1 40 2.00 none", "2 Kangaita PF1 60 3.10 0.05"]
}
