// Sells one lot: finds the highest bid, and the price that it has to pay.
import ./sale { Amount, Count, Lot, Money, Price, Usd }

// What one instruction may still commit to the lot on offer. It has no sacks if it doesn't want it.
pub data Bidder { buyer: Size, max_price: Price, sacks: Amount, money: Money }

// The part of a lot that went to one instruction.
pub data Share { instruction: Size, sacks: Count, cost: Money }

pub type Verdict = sold(price: Price, shares: List<Share>) | below_reserve(best_bid: Price) | no_bid

pub fn Verdict.shares(self) -> [Share] {
  if self is :sold(_, shares) { shares } else { [] }
}

// The most that an instruction would pay a kilo for the whole lot.
data Bid { price: Price, instruction: Size }

pub spec fn Bidder.can_buy(self, lot: Lot, sacks: Int, cents: Int) -> Bool {
  sacks <= @sacks and cents <= @max_price.units and sacks * lot.kg_per_sack * cents <= @money.units
}

// A bidder who is short of money stays in, at the highest price that the money covers.
fn Bidder.top_price(self, lot: Lot) -> Price? {
  claim if result is some(price) { @can_buy(lot, lot.sacks, price.units) }
  claim every cents: Int {
    if cents >= 1 and @can_buy(lot, lot.sacks, cents) {
      result is some(price) and cents <= price.units
    }
  }

  if @sacks < lot.sacks { return none }
  Price.of(min(@max_price, Usd.units(@money.units / lot.kg_per_sack / lot.sacks)))
}

// The earliest instruction wins a tie.
fn best_bid(lot: Lot, bidders: [Bidder]) -> Bid? {
  var best: Bid? = none
  for instruction, bidder in bidders {
    price = bidder.top_price(lot) else continue
    if beats(price, best) { best = Bid { price, instruction } }
  }

  best
}

fn beats(price: Price, best: Bid?) -> Bool {
  if best is some(bid) { price > bid.price } else { true }
}

// A buyer's other instructions drop out too, so that nobody is run up by their own money.
fn without_buyer(bidders: [Bidder], buyer: Size) -> List<Bidder> {
  bidders.map(bidder => if bidder.buyer == buyer { Bidder { ..bidder, sacks: 0 } } else { bidder })
}

fn hammer_price(reserve: Price, top: Price, next: Price?) -> Price {
  rival = next else return reserve
  if rival >= top { top } else { max(reserve, rival + 0.01) }
}

// There's a bidder for each of the sale's instructions, in the same order.
pub fn sell(lot: Lot, bidders: [Bidder]) -> Verdict {
  winner = best_bid(lot, bidders) else return :no_bid
  if winner.price < lot.reserve { return :below_reserve(winner.price) }

  next = best_bid(lot, without_buyer(bidders, bidders[winner.instruction].buyer))
  price = hammer_price(lot.reserve, winner.price, next?.price)
  cost = price * lot.kg_per_sack * lot.sacks
  :sold(price, [Share { instruction: winner.instruction, sacks: lot.sacks, cost }])
}
