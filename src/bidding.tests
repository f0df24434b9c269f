import ./samples { lot }

fn bidder(buyer: Size, max_price: Price, sacks: Amount = 40, money: Money = 1_000_000) -> Bidder {
  Bidder { buyer, max_price, sacks, money, rate: 0 }
}

fn sold_whole(instruction: Size, price: Price, cost: Money) -> Verdict {
  :sold(price, [Share { instruction, sacks: 40, brokerage: 0, cost }])
}

test "a lone bidder pays the reserve" {
  expect sell(lot(1), [bidder(0, each(2.00, 9.00))]) == sold_whole(0, 2.00, 4000)
}

test "the highest bidder pays a cent more than the next" {
  expect sell(lot(1), [bidder(0, 2.50), bidder(1, 3.00), bidder(2, 2.20)])
    == sold_whole(1, 2.51, 5020)
}

test "a rival at the reserve has to be beaten, and one below it doesn't" {
  expect sell(lot(1), [bidder(0, 3.00), bidder(1, 2.00)]) == sold_whole(0, 2.01, 4020)
  expect sell(lot(1), [bidder(0, 3.00), bidder(1, 1.50)]) == sold_whole(0, 2.00, 4000)
}

test "a tie goes to the earlier instruction, at the tied price" {
  expect sell(lot(1), [bidder(1, 3.00), bidder(0, 3.00)]) == sold_whole(0, 3.00, 6000)
}

test "a buyer isn't run up by their own instructions" {
  expect sell(lot(1), [bidder(0, 2.90), bidder(0, 3.00), bidder(1, 2.10)])
    == sold_whole(1, 2.11, 4220)
}

test "a short budget lowers a bid" {
  expect sell(lot(1), [bidder(0, 9.00, money: 4999.99), bidder(1, 3.00)])
    == sold_whole(1, 2.50, 5000)
}

test "a lot is unsold if nobody can take all of it at the reserve" {
  expect sell(lot(1), []) == :no_bid
  expect sell(lot(1), [bidder(0, 3.00, sacks: 39), bidder(1, 3.00, money: 19.99)]) == :no_bid
  expect sell(lot(1), [bidder(0, 1.80), bidder(1, 1.99)]) == :below_reserve(1.99)
}

test "the largest numbers don't overflow" {
  most = Int.max_value()
  fortune = Usd.units(most)
  rich = [bidder(0, fortune, most, fortune), bidder(1, fortune, most, fortune)]
  expect sell(Lot { ..lot(1, most), kg_per_sack: most }, rich) == :no_bid
  expect sell(Lot { ..lot(1, 1), kg_per_sack: 1 }, rich)
    == :sold(fortune, [Share { instruction: 0, sacks: 1, brokerage: 0, cost: fortune }])
}

test "the largest budget leaves room for its brokerage" {
  fortune = Usd.units(Int.max_value())
  half = fortune.div(2, :down)
  rich = [0, 1].map(buyer => Bidder { ..bidder(buyer, fortune, 1, fortune), rate: 100 })
  expect sell(Lot { ..lot(1, 1), kg_per_sack: 1 }, rich)
    == :sold(half, [Share { instruction: 0, sacks: 1, brokerage: half, cost: half * 2 }])
}

test "the largest lot can be split" {
  most = Int.max_value()
  fortune = Usd.units(most)
  huge = Lot { ..lot(1, most, reserve: 0.01), kg_per_sack: 1, sacks_per_pallet: 1 }
  rich = [bidder(0, fortune, most - 1, fortune), bidder(1, fortune, most - 1, fortune)]
  expect sell(huge, rich, [[0, 1]]).shares().map(share => share.sacks) == [most / 2 + 1, most / 2]
}
