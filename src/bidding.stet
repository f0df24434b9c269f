// Sells one lot: finds the highest bid, and the price that it has to pay.
part bidding_terms

import ./brokerage { brokerage_on, cents_of_brokerage, cents_with_brokerage, tea_within }
import ./pallets
import ./paperwork { Lot }
import ./values { Amount, Count, Money, Price, Rate, Usd }

// What one instruction may still commit to the lot on offer. It has no sacks if it doesn't want it.
// The money has to cover both the tea and the brokerage, at its buyer's rate.
pub data Bidder { buyer: Size, max_price: Price, sacks: Amount, money: Money, rate: Rate }

pub fn Bidder.absent(buyer: Size) -> Bidder {
  claim result.buyer == buyer and result.sacks == 0

  Bidder { buyer, max_price: 0.01, sacks: 0, money: 0, rate: 0 }
}

// The part of a lot that went to one instruction. Its cost includes the brokerage.
pub data Share { instruction: Size, sacks: Count, brokerage: Money, cost: Money }

pub type Verdict = sold(price: Price, shares: List<Share>) | below_reserve(best_bid: Price) | no_bid

pub fn Verdict.shares(self) -> [Share] {
  if self is :sold(_, shares) { shares } else { [] }
}

// Who makes a bid: one of the sale's instructions, or one of its splits.
type Party = alone(instruction: Size) | partners(split: Size)

// The most that a party would pay a kilo for the whole lot.
data Bid { price: Price, party: Party }

// A bidder who is short of money stays in, at the highest price that the money covers.
fn Bidder.bid_alone(self, lot: Lot) -> Price? {
  claim if result is some(price) { @can_buy(lot, lot.sacks, price.units) }
  claim every cents: Int {
    if cents >= 1 and @can_buy(lot, lot.sacks, cents) {
      result is some(price) and cents <= price.units
    }
  }

  if @sacks < lot.sacks { return none }
  for_tea = tea_within(@money, @rate)
  Price.of(min(@max_price, Usd.units(for_tea.units / lot.kg_per_sack / lot.sacks)))
}

fn Bidder.pallets_at(self, lot: Lot, price: Price) -> Amount {
  claim result == @most_pallets(lot, price.units)

  if price > @max_price or @sacks < lot.sacks_per_pallet { return 0 }
  for_tea = tea_within(@money, @rate)
  count = min(@sacks, for_tea.units / price.units / lot.kg_per_sack) / lot.sacks_per_pallet
  prove @can_buy(lot, count * lot.sacks_per_pallet, price.units)
  prove not @can_buy(lot, (count + 1) * lot.sacks_per_pallet, price.units)
  count
}

// Whether the partners can take every pallet between them at this price.
fn can_share(lot: Lot, bidders: [Bidder], partners: [Size], price: Price) -> Bool {
  proved require every partner in partners { partner < bidders.size }
  claim result == partners_can_buy(lot, bidders, partners, price.units)

  count = lot.whole_pallets() else return false
  partners.sum(partner => i128(bidders[partner].pallets_at(lot, price))) >= count
}

// Nobody can take more pallets at a higher price, so a binary search finds the partners' limit.
fn bid_together(lot: Lot, bidders: [Bidder], partners: [Size]) -> Price? {
  proved require every partner in partners { partner < bidders.size }
  claim every cents: Int {
    if cents >= 1 {
      partners_can_buy(lot, bidders, partners, cents)
        == (result is some(price) and cents <= price.units)
    }
  }

  prove every cheap: Int, dear: Int {
    if 1 <= cheap <= dear and partners_can_buy(lot, bidders, partners, dear) {
      partners_can_buy(lot, bidders, partners, cheap)
    }
  } by {
    cheaper_is_affordable(lot, bidders, partners, cheap, dear)
  }

  if not can_share(lot, bidders, partners, 0.01) { return none }

  var low: Price = 0.01, high: Price = 0.01
  for partner in partners { high = max(high, bidders[partner].max_price) }
  while low < high {
    middle: Price = high - (high - low).div(2, :down)
    if can_share(lot, bidders, partners, middle) { low = middle } else { high = middle - 0.01 }
  }

  low
}

// A tie goes to the bid that's found first, so a lot isn't divided unless that raises the bid.
fn best_bid(lot: Lot, bidders: [Bidder], splits: [List<Size>]) -> Bid? {
  proved require every partners in splits {
    every at in partners { at < bidders.size }
  }

  claim every cents: Int {
    if cents >= 1 {
      has_taker(lot, bidders, splits, cents) == (result is some(bid) and cents <= bid.price.units)
    }
  }

  claim if result is some(bid) {
    is_first_taker(lot, bidders, splits, bid.party, bid.price.units)
  }

  var best: Bid? = none
  for instruction, bidder in bidders {
    price = bidder.bid_alone(lot) else continue
    if beats(price, best) { best = Bid { price, party: :alone(instruction) } }
  }

  for split, partners in splits {
    price = bid_together(lot, bidders, partners) else continue
    if beats(price, best) { best = Bid { price, party: :partners(split) } }
  }

  best
}

fn beats(price: Price, best: Bid?) -> Bool {
  if best is some(bid) { price > bid.price } else { true }
}

// A share that hasn't been priced yet.
data Portion { instruction: Size, sacks: Count }

// This is inline so that the caller can show that the cost fits: it's within a winner's budget.
inline fn Portion.priced(self, lot: Lot, price: Price, rate: Rate) -> Share {
  tea = price * lot.kg_per_sack * @sacks
  brokerage = brokerage_on(tea, rate)
  Share { instruction: @instruction, sacks: @sacks, brokerage, cost: tea + brokerage }
}

fn divide(lot: Lot, bidders: [Bidder], partners: [Size], price: Price) -> List<Portion> {
  proved require are_different_buyers(bidders, partners)
  proved require partners_can_buy(lot, bidders, partners, price.units)
  claim are_different_buyers(bidders, result.map(portion => portion.instruction))
  claim result.sum(portion => portion.sacks) == lot.sacks
  claim every portion in result {
    portion.sacks % lot.sacks_per_pallet == 0
      and partners.has(portion.instruction)
      and bidders[portion.instruction].can_buy(lot, portion.sacks, price.units)
  }

  claim is_even(lot, bidders, partners, price.units, partners.map(at => sacks_dealt(result, at)))

  room: List<Amount> = partners.map(partner => bidders[partner].pallets_at(lot, price))
  dealt = pallets.deal(lot.sacks / lot.sacks_per_pallet, room)
  var portions = List<Portion>()
  for at, count in dealt {
    invariant portions.sum(portion => portion.sacks) == dealt[..at].sum() * lot.sacks_per_pallet
    invariant are_different_buyers(bidders, portions.map(portion => portion.instruction))
    invariant every portion in portions {
      portion.sacks % lot.sacks_per_pallet == 0
        and partners[..at].has(portion.instruction)
        and bidders[portion.instruction].can_buy(lot, portion.sacks, price.units)
    }

    invariant every turn, partner in partners {
      sacks_dealt(portions, partner)
        == if turn < at { dealt[turn] * lot.sacks_per_pallet } else { 0 }
    }

    if count > 0 {
      portions.push(Portion { instruction: partners[at], sacks: count * lot.sacks_per_pallet })
    }
  }

  proof turns_are_even(
    lot,
    bidders,
    partners,
    price.units,
    room,
    dealt,
    partners.map(at => sacks_dealt(portions, at)),
  )
  portions
}

// All of the buyer's instructions drop out, and not just the one that won.
fn without_buyer(bidders: [Bidder], buyer: Size) -> List<Bidder> {
  bidders.map(bidder => if bidder.buyer == buyer { Bidder { ..bidder, sacks: 0 } } else { bidder })
}

// The next valid bid is the best that remains when any one of the winning buyers is left out.
fn next_bid(lot: Lot, bidders: [Bidder], splits: [List<Size>], winners: [Portion]) -> Price? {
  proved require every winner in winners { winner.instruction < bidders.size }
  proved require every partners in splits {
    every at in partners { at < bidders.size }
  }

  claim every cents: Int {
    if cents >= 1 {
      (result is some(price) and cents <= price.units) == any winner in winners {
        has_taker(lot, rivals(bidders, winner.instruction), splits, cents)
      }
    }
  }

  var best: Bid? = none
  for winner in winners {
    others = without_buyer(bidders, bidders[winner.instruction].buyer)
    prove others == rivals(bidders, winner.instruction)
    bid = best_bid(lot, others, splits) else continue
    if beats(bid.price, best) { best = bid }
  }

  best?.price
}

fn hammer_price(reserve: Price, top: Price, next: Price?) -> Price {
  rival = next else return reserve
  if rival >= top { top } else { max(reserve, rival + 0.01) }
}

// There's a bidder for each of the sale's instructions, in the same order.
pub fn sell(lot: Lot, bidders: [Bidder], splits: [List<Size>] = []) -> Verdict {
  proved require every partners in splits { are_different_buyers(bidders, partners) }
  claim if result is :sold(price, shares) {
    price >= lot.reserve
      and is_exact_division(lot, shares)
      and are_different_buyers(bidders, shares.map(share => share.instruction))
  }

  claim if result is :sold(price, shares) {
    every share in shares {
      share.instruction < bidders.size
        and bidders[share.instruction].can_buy(lot, share.sacks, price.units)
        and share.is_costed(lot, price, bidders[share.instruction].rate)
    }
  }

  claim is_shared_as_agreed(splits, result.shares())
  claim is_sold_if_possible(lot, bidders, splits, result)
  claim is_won_by_top_bid(lot, bidders, splits, result)
  claim is_priced_just_enough(lot, bidders, splits, result)
  claim is_no_cheaper_divided(lot, bidders, result)

  top = best_bid(lot, bidders, splits) else return :no_bid
  if top.price < lot.reserve { return :below_reserve(top.price) }

  // Pallets are dealt at the bid and not at the hammer price, which depends on who gets them.
  winners: List<Portion> = match top.party {
    :alone(instruction) => [Portion { instruction, sacks: lot.sacks }]
    :partners(split) => divide(lot, bidders, splits[split], top.price)
  }

  next = next_bid(lot, bidders, splits, winners)
  price = hammer_price(lot.reserve, top.price, next)

  // The price is no more than the winners bid, so each cost is within their money.
  prove every winner in winners {
    bidders[winner.instruction].can_buy(lot, winner.sacks, price.units)
  }

  sold = winners.map(winner => winner.priced(lot, price, bidders[winner.instruction].rate))

  // The lot is contested at just the prices up to the next valid bid.
  prove every cents: Int {
    if cents >= 1 {
      is_contested(lot, bidders, splits, sold, cents)
        == (next is some(rival) and cents <= rival.units)
    }
  }

  prove is_top_bid(lot, bidders, splits, top.price.units)
  prove goes_to(lot, bidders, splits, top.party, top.price.units, sold)

  // Each winner could pay the top bid for their share, and so any lower one.
  prove every share in sold {
    bidders[share.instruction].can_buy(lot, share.sacks, top.price.units)
  }

  proof lone_bids_contest(lot, bidders, splits, sold, price.units + 1)
  :sold(price, sold)
}
