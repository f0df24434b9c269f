import ./sale { Instruction, Papers }
import ./samples { lot, order, papers }

// Describes how each lot ended, as in "2.51 A1:40, no bid".
fn story(written: Papers) -> Text {
  lines = run(Sale.new(written)).verdicts.map(verdict => match verdict {
    :sold(price, shares) => {
      parts = shares.map(share => "{written.instructions[share.instruction].id}:{share.sacks}")
      "{price} {parts.join(" ")}"
    }
    :below_reserve(bid) => "only {bid}"
    :no_bid => "no bid"
  })

  lines.join(", ")
}

test "a filled instruction stops bidding" {
  orders = [order("A1", 3.00, sacks: 80), order("B1", 2.50)]
  expect story(papers([lot(1), lot(2), lot(3), lot(4)], orders))
    == "2.51 A1:40, 2.51 A1:40, 2.00 B1:40, no bid"
}

test "a lot that's too large is passed over for a later one that fits" {
  expect story(papers([lot(1), lot(2), lot(3, 20)], [order("A1", 3.00, sacks: 60)]))
    == "2.00 A1:40, no bid, 2.00 A1:20"
}

test "only the gardens that were asked for get a bid" {
  lots = [lot(1), Lot { ..lot(2), garden: "Milima" }]
  choosy = Instruction { ..order("A1", 3.00), gardens: ["Gitugi", "Milima"] }
  expect story(papers(lots, [choosy])) == "no bid, 2.00 A1:40"
}

test "what's spent on one lot lowers the bid for the next" {
  orders = [order("A1", 3.00, sacks: 80, budget: 9500), order("B1", 2.50)]
  written = papers([lot(1), lot(2)], orders)
  expect story(written) == "2.51 A1:40, 2.25 B1:40"
  expect run(Sale.new(written)).balances[0] is Balance { sacks: 40, budget, .. } and budget == 4480
}

test "a buyer's spending limit covers all of their instructions" {
  var written = papers([lot(1), lot(2)], [order("A1", 3.00), order("A2", 3.00)])
  written.buyers[0].spending_limit = 8000
  expect story(written) == "2.00 A1:40, 2.00 A2:40"
  written.buyers[0].spending_limit = 7999.99
  expect story(written) == "2.00 A1:40, only 1.99"
}

test "lots sell in the catalog's order, whatever their numbers" {
  expect story(papers([lot(9), lot(1)], [order("A1", 3.00)])) == "2.00 A1:40, no bid"
}

test "a sale may have no lots or no instructions" {
  expect story(papers([], [order("A1", 3.00)])) == ""
  expect story(papers([lot(1)], [])) == "no bid"
}
