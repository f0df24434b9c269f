// The terms in which the claims about one lot are written. None of this runs.
part of bidding

pub spec fn Bidder.can_buy(self, lot: Lot, sacks: Int, cents: Int) -> Bool {
  // More tea never costs less, so the money comes down to a limit on the tea.
  claim result
    == (sacks <= @sacks
      and cents <= @max_price.units
      and sacks * lot.kg_per_sack * cents <= tea_within(@money, @rate).units)

  sacks <= @sacks
    and cents <= @max_price.units
    and cents_with_brokerage(sacks * lot.kg_per_sack * cents, @rate) <= @money.units
}

// The share costs its tea, plus the brokerage on just that tea.
pub spec fn Share.is_costed(self, lot: Lot, price: Price, rate: Rate) -> Bool {
  tea = @sacks * lot.kg_per_sack * price.units
  @brokerage.units == cents_of_brokerage(tea, rate) and @cost.units == tea + @brokerage.units
}

spec fn Bidder.most_pallets(self, lot: Lot, cents: Int) -> Int {
  claim result >= 0
  claim every count: Int {
    if count >= 1 and cents >= 1 {
      @can_buy(lot, count * lot.sacks_per_pallet, cents) == (count <= result)
    }
  }

  if not 1 <= cents <= @max_price.units { return 0 }
  pallet_cost = lot.sacks_per_pallet * lot.kg_per_sack * cents
  min(@sacks / lot.sacks_per_pallet, tea_within(@money, @rate).units / pallet_cost)
}

spec fn partners_can_buy(lot: Lot, bidders: [Bidder], partners: [Size], cents: Int) -> Bool {
  room = partners.sum(at => if bidders.get(at) is some(bidder) {
    bidder.most_pallets(lot, cents)
  } else {
    0
  })

  lot.sacks % lot.sacks_per_pallet == 0 and room >= lot.sacks / lot.sacks_per_pallet
}

// Whether anyone, alone or in an agreed split, would take the whole lot at this price.
spec fn has_taker(lot: Lot, bidders: [Bidder], splits: [List<Size>], cents: Int) -> Bool {
  (any bidder in bidders { bidder.can_buy(lot, lot.sacks, cents) })
    or any partners in splits { partners_can_buy(lot, bidders, partners, cents) }
}

// Someone would take the lot at this price, and nobody would at a higher one.
spec fn is_top_bid(lot: Lot, bidders: [Bidder], splits: [List<Size>], top: Int) -> Bool {
  top >= 1 and has_taker(lot, bidders, splits, top) and every cents: Int {
    if cents > top { not has_taker(lot, bidders, splits, cents) }
  }
}

// The party would take the lot at this price, and nobody who ranks before it would. Single
// instructions rank before splits, and each of those in the order listed.
spec fn is_first_taker(
  lot: Lot,
  bidders: [Bidder],
  splits: [List<Size>],
  party: Party,
  cents: Int,
) -> Bool {
  match party {
    :alone(at) => at < bidders.size
      and bidders[at].can_buy(lot, lot.sacks, cents)
      and every earlier in 0..at { not bidders[earlier].can_buy(lot, lot.sacks, cents) }
    :partners(at) => at < splits.size
      and partners_can_buy(lot, bidders, splits[at], cents)
      and (every bidder in bidders { not bidder.can_buy(lot, lot.sacks, cents) })
      and every earlier in 0..at { not partners_can_buy(lot, bidders, splits[earlier], cents) }
  }
}

spec fn goes_to(
  lot: Lot,
  bidders: [Bidder],
  splits: [List<Size>],
  party: Party,
  cents: Int,
  shares: [Share],
) -> Bool {
  match party {
    :alone(at) => shares.size == 1 and shares[0].instruction == at
    :partners(at) => splits.get(at) is some(partners)
      and (every share in shares { partners.has(share.instruction) })
      and is_even(
        lot,
        bidders,
        partners,
        cents,
        partners.map(partner => sacks_won(shares, partner)),
      )
  }
}

pub spec fn sacks_won(shares: [Share], at: Int) -> Int {
  shares.sum(share => if share.instruction == at { share.sacks } else { 0 })
}

spec fn sacks_dealt(portions: [Portion], at: Int) -> Int {
  portions.sum(portion => if portion.instruction == at { portion.sacks } else { 0 })
}

// A partner who could take another pallet at this price got as many sacks as any other, except that
// those named earlier may be a pallet ahead.
spec fn is_even(lot: Lot, bidders: [Bidder], partners: [Size], cents: Int, got: [Int]) -> Bool {
  opaque
  got.size == partners.size and every at, partner in partners {
    one_more = got[at] + lot.sacks_per_pallet
    if bidders.get(partner) is some(bidder) and bidder.can_buy(lot, one_more, cents) {
      every other, sacks in got {
        sacks <= if other < at { one_more } else { got[at] }
      }
    }
  }
}

// Pallets that were dealt in turn make shares whose sacks are even.
proof fn turns_are_even(
  lot: Lot,
  bidders: [Bidder],
  partners: [Size],
  cents: Int,
  room: [Amount],
  dealt: [Amount],
  got: [Int],
) {
  require cents >= 1 and room.size == partners.size and got.size == partners.size
  require pallets.is_dealt_in_turn(room, dealt)
  require every at, partner in partners {
    partner < bidders.size
      and room[at] == bidders[partner].most_pallets(lot, cents)
      and got[at] == dealt[at] * lot.sacks_per_pallet
  }

  claim is_even(lot, bidders, partners, cents, got)
}

// The bidders as they would be if the buyer of this instruction had left the room.
spec fn rivals(bidders: [Bidder], instruction: Int) -> [Bidder] {
  bidders.map(bidder => {
    has_left = bidders.get(instruction)?.buyer == bidder.buyer
    Bidder { ..bidder, sacks: if has_left { 0 } else { bidder.sacks } }
  })
}

// Whether there's a winning buyer without whom the lot would still have a taker at this price.
spec fn is_contested(
  lot: Lot,
  bidders: [Bidder],
  splits: [List<Size>],
  shares: [Share],
  cents: Int,
) -> Bool {
  any share in shares {
    has_taker(lot, rivals(bidders, share.instruction), splits, cents)
  }
}

proof fn cheaper_is_affordable(lot: Lot, bidders: [Bidder], partners: [Size], low: Int, high: Int) {
  claim if 1 <= low <= high and partners_can_buy(lot, bidders, partners, high) {
    partners_can_buy(lot, bidders, partners, low)
  }
}

// Each share is tested against its buyer's money alone, so a buyer mustn't hold two of one lot.
pub spec fn are_different_buyers(bidders: [Bidder], instructions: [Size]) -> Bool {
  (every at in instructions { at < bidders.size }) and every j in 0..instructions.size {
    every i in 0..j {
      bidders[instructions[i]].buyer != bidders[instructions[j]].buyer
    }
  }
}

// The sacks add up exactly, and a lot that's divided is divided in whole pallets.
pub spec fn is_exact_division(lot: Lot, shares: [Share]) -> Bool {
  shares.sum(share => share.sacks) == lot.sacks
    and (shares.size == 1 or every share in shares { share.sacks % lot.sacks_per_pallet == 0 })
}

// A lot is only divided among partners who agreed to it.
pub spec fn is_shared_as_agreed(splits: [List<Size>], shares: [Share]) -> Bool {
  shares.size <= 1 or any partners in splits {
    every share in shares { partners.has(share.instruction) }
  }
}

// No grower misses a sale, and an unsold lot shows the top bid if there was one.
pub spec fn is_sold_if_possible(
  lot: Lot,
  bidders: [Bidder],
  splits: [List<Size>],
  verdict: Verdict,
) -> Bool {
  opaque
  is_reserve_met = has_taker(lot, bidders, splits, lot.reserve.units)
  match verdict {
    :sold(_, _) => is_reserve_met
    :below_reserve(bid) => not is_reserve_met and is_top_bid(lot, bidders, splits, bid.units)
    :no_bid => not is_reserve_met and not has_taker(lot, bidders, splits, 1)
  }
}

// The lot goes to the first of those who made the top bid, and nobody would have gone higher than
// the winners could on the shares that they got.
pub spec fn is_won_by_top_bid(
  lot: Lot,
  bidders: [Bidder],
  splits: [List<Size>],
  verdict: Verdict,
) -> Bool {
  opaque
  :sold(_, shares) = verdict else return true
  is_first = any top: Int, party: Party {
    is_top_bid(lot, bidders, splits, top)
      and is_first_taker(lot, bidders, splits, party, top)
      and goes_to(lot, bidders, splits, party, top, shares)
  }

  is_first and every cents: Int {
    if cents >= 1 and has_taker(lot, bidders, splits, cents) {
      every share in shares {
        bidders.get(share.instruction) is some(winner) and winner.can_buy(lot, share.sacks, cents)
      }
    }
  }
}

pub spec fn is_priced_just_enough(
  lot: Lot,
  bidders: [Bidder],
  splits: [List<Size>],
  verdict: Verdict,
) -> Bool {
  opaque
  :sold(price, shares) = verdict else return true

  // A cent less would miss the reserve, or fail to beat the next valid bid.
  is_needed = price == lot.reserve or is_contested(lot, bidders, splits, shares, price.units - 1)

  // The next valid bid is beaten, except in a tie, when nobody can go a cent higher.
  is_enough = if is_contested(lot, bidders, splits, shares, price.units) {
    not has_taker(lot, bidders, splits, price.units + 1)
  }

  is_needed and is_enough
}

// A grower never gets less for a divided lot than any one instruction bid for all of it.
pub spec fn is_no_cheaper_divided(lot: Lot, bidders: [Bidder], verdict: Verdict) -> Bool {
  opaque
  :sold(price, shares) = verdict else return true
  shares.size == 1
    or every bidder in bidders { not bidder.can_buy(lot, lot.sacks, price.units + 1) }
}

// Two winners are different buyers, so each instruction stays in when one or the other is left out.
proof fn lone_bids_contest(
  lot: Lot,
  bidders: [Bidder],
  splits: [List<Size>],
  shares: [Share],
  cents: Int,
) {
  require are_different_buyers(bidders, shares.map(share => share.instruction))
  claim if shares.size >= 2 and bidders.any(bidder => bidder.can_buy(lot, lot.sacks, cents)) {
    is_contested(lot, bidders, splits, shares, cents)
  }
}
