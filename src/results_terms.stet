// The terms in which the claims about the results are written. None of this runs.
part of results

// The sold and unsold lists have an entry for each verdict and no others, in the catalog's order.
spec fn lists_verdicts(sale: Sale, verdicts: [Verdict], sold: [Sold], unsold: [Unsold]) -> Bool {
  verdicts.size <= sale.lots.size
    and sold.size == count_sold(verdicts)
    and sold.size + unsold.size == verdicts.size
    and every at, verdict in verdicts {
      sold_before = count_sold(verdicts[..at])
      if verdict is :sold(_, _) {
        sold.get(sold_before) is some(entry) and entry.shows(sale, sale.lots[at], verdict)
      } else {
        unsold.get(at - sold_before) is some(entry) and entry.shows(sale.lots[at], verdict)
      }
    }
}

spec fn count_sold(verdicts: [Verdict]) -> Int { verdicts.count(each => each is :sold(_, _)) }

spec fn Sold.shows(self, sale: Sale, lot: Lot, verdict: Verdict) -> Bool {
  :sold(price, shares) = verdict else return false
  @lot == lot and @price == price and @purchases.size == shares.size and every at, share in shares {
    sale.instructions.get(share.instruction) is some(winner)
      and @purchases[at].buyer == winner.buyer
      and @purchases[at].instruction == winner.id
      and @purchases[at].sacks == share.sacks
      and @purchases[at].cost == share.cost
  }
}

spec fn Unsold.shows(self, lot: Lot, verdict: Verdict) -> Bool {
  @lot == lot and match verdict {
    :sold(_, _) => false
    :below_reserve(bid) => @best_bid == bid
    :no_bid => @best_bid is none
  }
}

spec fn times_listed(sold: [Sold], unsold: [Unsold], number: Int) -> Int {
  sold.count(each => each.lot.number == number) + unsold.count(each => each.lot.number == number)
}
