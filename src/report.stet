// Lays out an auction's results for people to read.
import unicode { Align }
import ./paperwork { Lot }
import ./results { Results, Sold, Unfilled, Unsold }
import ./values { Usd }

pub fn text(results: Results) -> Text {
  [sold_table(results.sold), unsold_table(results.unsold), unfilled_table(results.unfilled)].join(
    "\n"
  )
}

data Column { heading: Text, align: Align }

fn words(heading: Str) -> Column { Column { heading, align: :left } }
fn figures(heading: Str) -> Column { Column { heading, align: :right } }

fn section(title: Str, columns: [Column], take rows: List<List<Text>>) -> Text {
  if rows.is_empty() { return "{title}: none\n" }

  rows.insert(0, columns.map(column => column.heading))
  "{title}\n{unicode.format_table(rows, columns.map(column => column.align))}"
}

fn dollars(amount: Usd) -> Text { amount.text().with_commas() }

fn lot_columns() -> List<Column> { [figures("Lot"), words("Garden"), words("Grade")] }
fn lot_cells(lot: Lot) -> List<Text> { ["{lot.number}", lot.garden, lot.grade] }

fn sold_table(lots: [Sold]) -> Text {
  has_brokerage = lots.any(sold => sold.purchases.any(each => each.brokerage is not none))
  var columns = lot_columns() + [figures("Sacks"), figures("$/kg")]
  if has_brokerage { columns.push(figures("Brokerage")) }
  columns += [figures("Cost"), words("Buyer"), words("Instruction")]

  var rows = List<List<Text>>()
  for sold in lots {
    for each in sold.purchases {
      var cells = lot_cells(sold.lot) + ["{each.sacks}", dollars(sold.price)]
      if has_brokerage { cells.push(dollars(each.brokerage else 0)) }
      rows.push(cells + [dollars(each.cost), each.buyer, each.instruction])
    }
  }

  section("Sold lots", columns, rows)
}

fn unsold_table(lots: [Unsold]) -> Text {
  columns = lot_columns() + [figures("Sacks"), figures("Reserve"), figures("Best bid")]
  var rows = List<List<Text>>()
  for unsold in lots {
    lot = unsold.lot
    best_bid = unsold.best_bid.map(bid => dollars(bid)) else "none"
    rows.push(lot_cells(lot) + ["{lot.sacks}", dollars(lot.reserve), best_bid])
  }

  section("Unsold lots", columns, rows)
}

fn unfilled_table(instructions: [Unfilled]) -> Text {
  columns = [
    words("Instruction"),
    words("Buyer"),
    figures("Wanted"),
    figures("Bought"),
    figures("Budget left"),
  ]
  var rows = List<List<Text>>()
  for each in instructions {
    rows.push([
      each.instruction,
      each.buyer,
      "{each.sacks_wanted}",
      "{each.sacks_bought}",
      dollars(each.budget_left),
    ])
  }

  section("Unfilled instructions", columns, rows)
}
