// Whole sales in which partners have agreed to divide lots.
import ./paperwork { Instruction, Lot }
import ./samples { lot, order, papers, story, with_rate, with_spending_limit }
import ./values { Count, Price }

// Who gets which pallets.

test "partners divide a lot that neither could take alone" {
  orders = [order("A1", 3.00, sacks: 79), order("B1", 2.80, sacks: 60)]
  expect story(papers([lot(1, 100)], orders)) == "no bid"
  expect story(papers([lot(1, 100)], orders, [["A1", "B1"]])) == "2.00 A1:60 B1:40"
  expect story(papers([lot(1, 100)], orders, [["B1", "A1"]])) == "2.00 B1:60 A1:40"
}

test "a lot is only divided in whole pallets" {
  orders = [order("A1", 3.00, sacks: 30), order("B1", 3.00, sacks: 30)]
  lots = [lot(1, 50), lot(2, 60), Lot { ..lot(3, 60), sacks_per_pallet: 10 }]
  expect story(papers(lots, orders, [["A1", "B1"]])) == "no bid, no bid, 2.00 A1:30 B1:30"
}

test "one partner's money never pays for another's pallet" {
  orders = [order("A1", 3.00, sacks: 20), order("B1", 3.00, budget: 1999.99)]
  expect story(papers([lot(1)], orders, [["A1", "B1"]])) == "only 1.99"
}

test "a partner is only dealt the pallets whose brokerage they can pay" {
  orders = [order("A", 2.00, budget: 4000), order("B", 2.00)]
  written = papers([lot(1, 60)], orders, [["A", "B"]])
  expect story(written) == "2.00 A:40 B:20"
  expect story(with_rate(written, 0.01)) == "2.00 A:20 B:40"
}

test "a partner who didn't ask for the garden gets none of it" {
  choosy = Instruction { ..order("B1", 3.00, sacks: 20), gardens: ["Milima"] }
  expect story(papers([lot(1)], [order("A1", 3.00, sacks: 20), choosy], [["A1", "B1"]])) == "no bid"
}

test "a split carries on without a partner who is filled" {
  orders = [order("A1", 3.00, sacks: 20), order("B1", 3.00, sacks: 60), order("C1", 3.00)]

  // B1 and C1 could have taken the first lot without A1 too, so that's a tie.
  expect story(papers([lot(1, 80), lot(2)], orders, [["A1", "B1", "C1"]]))
    == "3.00 A1:20 B1:40 C1:20, 2.00 B1:20 C1:20"
}

test "a share of a split lot counts as one of the alternatives" {
  either = Instruction { ..order("A1", 3.00, sacks: 60), max_lots: 1 }
  written = papers([lot(1, 80), lot(2, 20)], [either, order("B1", 3.00)], [["A1", "B1"]])
  expect story(written) == "2.00 A1:40 B1:40, no bid"
}

// What a split bids.

test "a split bids as high as the partner it can't do without" {
  (rival, expected): (Price, Str) =
    each((2.79, "2.80 A1:20 B1:20"), (2.80, "2.80 C1:40"), (3.50, "2.81 C1:40"))
  orders = [order("A1", 3.00, sacks: 20), order("B1", 2.80, sacks: 20), order("C1", rival)]
  expect story(papers([lot(1)], orders, [["A1", "B1"]])) == expected
}

test "partners who are short of money outbid a rival together, and beat their own bids alone" {
  orders = [order("A1", 3.00, budget: 5000), order("B1", 3.00, budget: 2900), order("C1", 2.20)]
  expect story(papers([lot(1)], orders, [["A1", "B1"]])) == "2.51 A1:20 B1:20"
}

test "a tie between splits goes to the one that's listed first" {
  orders = ["A1", "B1", "C1", "D1"].map(id => order(id, 3.00, sacks: 20))
  expect story(papers([lot(1)], orders, [["C1", "D1"], ["A1", "B1"]])) == "3.00 C1:20 D1:20"
}

// Which bid sets the price.

test "a split that needs the winner doesn't raise the price" {
  orders = [order("A1", 3.00), order("B1", 2.90, sacks: 20)]
  expect story(papers([lot(1)], orders, [["A1", "B1"]])) == "2.00 A1:40"
}

test "a split that needs another of a lone winner's instructions doesn't raise the price" {
  orders = [order("A1", 3.50), order("A2", 3.40), order("C", 3.10, sacks: 20)]
  expect story(papers([lot(1)], orders, [["A2", "C"]])) == "2.00 A1:40"
}

test "partners who get no pallet are rivals" {
  orders = [
    order("A1", 3.00, sacks: 20),
    order("B1", 3.00, sacks: 20),
    order("C1", 2.60, sacks: 20),
    order("D1", 2.50, sacks: 20),
  ]
  expect story(papers([lot(1)], orders, [["D1", "C1", "B1", "A1"]])) == "2.61 B1:20 A1:20"
}

test "a winner's split with someone else sets the price" {
  orders = [order("A", 3.50, sacks: 20), order("B", 3.20, sacks: 20), order("C", 3.10, sacks: 20)]
  expect story(papers([lot(1)], orders, [["A", "B"], ["A", "C"]])) == "3.11 A:20 B:20"
  expect story(papers([lot(1)], orders, [["B", "A"], ["A", "C"]])) == "3.11 B:20 A:20"
}

test "the winning split sets the price if it can do without one of the winners" {
  pair: List<Instruction> = [order("A", 3.00, sacks: 20), order("B", 3.00, sacks: 20)]
  expect story(papers([lot(1)], pair, [["A", "B"]])) == "2.00 A:20 B:20"

  (limit, expected): (Price, Str) = each((3.00, "3.00 A:20 B:20"), (2.50, "2.51 A:20 B:20"))
  orders = pair + [order("C", limit, sacks: 20)]
  expect story(papers([lot(1)], orders, [["A", "B", "C"]])) == expected
}

test "the winners' other instructions only set the price if one buyer can do without the other" {
  (sacks, expected): (Count, Str) = each((20, "2.00 A1:20 B1:20"), (40, "3.21 A1:20 B1:20"))
  orders = [
    order("A1", 3.50, sacks: 20),
    order("B1", 3.50, sacks: 20),
    order("A2", 3.20, sacks: sacks),
    order("B2", 3.20, sacks: 20),
  ]
  expect story(papers([lot(1)], orders, [["A1", "B1"], ["A2", "B2"]])) == expected
}

test "rivals can't get a lot at its reserve by filing a split" {
  orders = [order("A", 4.00, budget: 6000), order("B", 4.00, budget: 5900)]
  expect story(papers([lot(1)], orders)) == "2.96 A:40"
  expect story(papers([lot(1)], orders, [["A", "B"]])) == "3.01 A:20 B:20"
}

test "a partner's bid alone is made with what the earlier lots left of their spending limit" {
  orders = [order("A", 4.00, sacks: 60), Instruction { ..order("B", 4.00, sacks: 20), lots: [2] }]
  written = papers([lot(1, 20), lot(2)], orders, [["A", "B"]])
  expect story(with_spending_limit(written, 7000)) == "2.00 A:20, 2.51 A:20 B:20"
}
