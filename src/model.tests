// Compares the results with those of a slow auctioneer, who calls out every price in turn and adds
// up the receipts afresh for each question. It uses the real types, but none of the real rules.
import random
import ./paperwork { Buyer, GardenLimit, Instruction, Lot, LotPrice, Papers }
import ./results { Purchase, Results, Sold, Unsold }
import ./sale { Sale }
import ./values { Name, Price, Rate, Usd }

const highest_cents = 12

type Auctioneer { papers: Papers, sold: List<Sold> = [], unsold: List<Unsold> = [] }

// A hand that's raised for some of a lot.
data Hand { order: Instruction, sacks: Int }

fn Auctioneer.receipts(self) -> List<Purchase> { @sold.flat_map(sold => sold.purchases) }

fn limit_cents(order: Instruction, lot: Lot) -> Int {
  var price = order.max_price
  for entry in order.garden_limits {
    if entry.garden == lot.garden and entry.max_price is some(most) { price = most }
  }

  for entry in order.lot_prices {
    if entry.lot == lot.number { price = entry.max_price }
  }

  price.units
}

fn Auctioneer.buyer_of(self, order: Instruction) -> Buyer {
  @papers.buyers.first_where(each => each.name == order.buyer) else panic("no such buyer")
}

// Writes the receipt for one purchase, at this many cents a kilo.
fn Auctioneer.bill(self, order: Instruction, lot: Lot, sacks: Int, cents: Int) -> Purchase {
  tea = sacks * lot.kg_per_sack * cents
  receipt = Purchase { buyer: order.buyer, instruction: order.id, sacks, cost: Usd.units(tea) }
  rate = @buyer_of(order).brokerage else return receipt

  // The rate is in hundredths of a percent, so these are ten-thousandths of a cent.
  exact = tea * rate.units
  var fee = exact / 10_000
  if exact % 10_000 * 2 >= 10_000 { fee += 1 }
  Purchase { ..receipt, brokerage: Usd.units(fee), cost: Usd.units(tea + fee) }
}

// What one lot has taken of an instruction, whether it was bought or is only waited for.
data Slip { garden: Text, sacks: Int, cents: Int }

fn Auctioneer.slips(self, order: Instruction) -> List<Slip> {
  @sold.flat_map(sold => {
    own = sold.purchases.filter(receipt => receipt.instruction == order.id)
    own.map(receipt => Slip {
      garden: sold.lot.garden,
      sacks: receipt.sacks,
      cents: receipt.cost.units,
    })
  })
}

fn still_wants(order: Instruction, slips: [Slip], lot: Lot, sacks: Int) -> Bool {
  if order.max_lots is some(most) and slips.size >= most { return false }

  from_garden = slips.filter(slip => slip.garden == lot.garden).sum(slip => slip.sacks)
  for entry in order.garden_limits {
    if entry.garden == lot.garden and entry.max_sacks is some(most) and from_garden + sacks > most {
      return false
    }
  }

  slips.sum(slip => slip.sacks) + sacks <= order.sacks
}

// Writes a slip for each first choice that's listed after this lot, counting a sack at a time.
fn Auctioneer.set_aside(self, order: Instruction, offered: Lot) -> List<Slip> {
  var kept = List<Slip>(), is_later = false
  for lot in @papers.lots {
    if is_later and order.first_choices.has(lot.number) {
      slips = @slips(order) + kept
      var sacks = 0
      while sacks < lot.sacks and still_wants(order, slips, lot, sacks + 1) { sacks += 1 }

      rest = order.budget.units - slips.sum(slip => slip.cents)
      cents = min(@bill(order, lot, sacks, limit_cents(order, lot)).cost.units, rest)
      if sacks > 0 { kept.push(Slip { garden: lot.garden, sacks, cents }) }
    }

    if lot == offered { is_later = true }
  }

  kept
}

// Adds up the dearest receipt that the buyer could get for each first choice after this lot.
fn Auctioneer.worst_case(self, buyer: Name, offered: Lot) -> Int {
  var cents = 0
  for lot in reverse @papers.lots {
    if lot == offered { break }
    var dearest = 0
    for order in @papers.instructions {
      if order.buyer == buyer and order.first_choices.has(lot.number) {
        dearest = max(dearest, @bill(order, lot, lot.sacks, limit_cents(order, lot)).cost.units)
      }
    }

    cents += dearest
  }

  cents
}

fn Auctioneer.all_set_aside(self, buyer: Name, offered: Lot) -> Int {
  own = @papers.instructions.filter(order => order.buyer == buyer)
  own.sum(order => @set_aside(order, offered).sum(slip => slip.cents))
}

fn Auctioneer.would_take(self, order: Instruction, lot: Lot, sacks: Int, cents: Int) -> Bool {
  if order.grade != lot.grade or cents > limit_cents(order, lot) { return false }
  if order.gardens is some(gardens) and not gardens.has(lot.garden) { return false }
  if order.lots is some(numbers) and not numbers.has(lot.number) { return false }

  var own = @slips(order), held = 0
  if not order.first_choices.has(lot.number) {
    own += @set_aside(order, lot)
    held = min(@all_set_aside(order.buyer, lot), @worst_case(order.buyer, lot))
  }

  spent = @receipts().filter(each => each.buyer == order.buyer).sum(each => each.cost.units)
  cost = @bill(order, lot, sacks, cents).cost.units
  if @buyer_of(order).spending_limit is some(limit) and spent + held + cost > limit.units {
    return false
  }

  still_wants(order, own, lot, sacks) and own.sum(slip => slip.cents) + cost <= order.budget.units
}

// Offers the pallets one at a time. Returns no hands unless every sack is taken.
fn Auctioneer.hand_round(self, partners: [Instruction], lot: Lot, cents: Int) -> List<Hand> {
  var hands = partners.map(order => Hand { order, sacks: 0 }), left: Int = lot.sacks
  for _ in 0..lot.sacks {
    for edit hand in hands {
      more = hand.sacks + lot.sacks_per_pallet
      if left >= lot.sacks_per_pallet and @would_take(hand.order, lot, more, cents) {
        hand.sacks = more
        left -= lot.sacks_per_pallet
      }
    }
  }

  if left == 0 { hands.filter(hand => hand.sacks > 0) } else { [] }
}

fn Auctioneer.takers(self, room: [Instruction], lot: Lot, cents: Int) -> List<Hand> {
  for order in room {
    if @would_take(order, lot, lot.sacks, cents) { return [Hand { order, sacks: lot.sacks }] }
  }

  for ids in @papers.splits {
    partners = ids.flat_map(id => room.filter(order => order.id == id))
    hands = @hand_round(partners, lot, cents)
    if not hands.is_empty() { return hands }
  }

  []
}

fn Auctioneer.offer(edit self, lot: Lot) {
  for bid in reverse 1..=highest_cents {
    winners = @takers(@papers.instructions, lot, bid)
    if winners.is_empty() { continue }
    if bid < lot.reserve.units {
      return @unsold.push(Unsold { lot, best_bid: Usd.units(bid) })
    }

    // The price rises from the reserve while the lot could sell with some winner out of the room.
    rooms =
      winners.map(hand => @papers.instructions.filter(order => order.buyer != hand.order.buyer))
    var cents = lot.reserve.units
    while cents < bid and rooms.any(room => not @takers(room, lot, cents).is_empty()) { cents += 1 }

    purchases = winners.map(hand => @bill(hand.order, lot, hand.sacks, cents))
    return @sold.push(Sold { lot, price: Usd.units(cents), purchases })
  }

  @unsold.push(Unsold { lot, best_bid: none })
}

// The numbers are tiny, so that ties and exactly spent budgets are common.
fn random_lot(edit rng: random.Rng, number: Int) -> Lot {
  Lot {
    number,
    garden: "garden {rng.below(3)}",
    grade: if rng.below(6) == 0 { "BP1" } else { "PF1" },
    sacks: 1 + rng.below(8),
    kg_per_sack: 1 + rng.below(3),
    sacks_per_pallet: 1 + rng.below(2),
    reserve: Usd.units(1 + rng.below(7)),
  }
}

fn random_price(edit rng: random.Rng) -> Price { Usd.units(1 + rng.below(highest_cents)) }

fn random_order(edit rng: random.Rng, id: Name, lots: [Lot], buyers: [Buyer]) -> Instruction {
  liked = lots[rng.below(lots.size)]
  var order = Instruction {
    id,
    buyer: buyers[rng.below(buyers.size)].name,
    grade: liked.grade,
    sacks: 1 + rng.below(12),
    max_price: random_price(edit rng),
    budget: Usd.units(rng.below(160)),
  }

  if rng.below(3) == 0 { order.gardens = [liked.garden, "garden {rng.below(3)}"] }
  if rng.below(4) == 0 { order.max_lots = 1 + rng.below(2) }
  if rng.below(5) == 0 {
    alike = lots.filter(lot => lot.grade == liked.grade and lot.garden == liked.garden)
    order.lots = alike.last_items(2).map(lot => lot.number)
  }

  order
}

fn random_papers(seed: u64) -> Papers {
  var rng = random.new(seed), papers = Papers { lots: [], buyers: [], instructions: [] }
  for number in 1..=1 + rng.below(8) { papers.lots.push(random_lot(edit rng, number)) }
  for at in 0..5 {
    var buyer = Buyer { name: "buyer {at}" }
    if rng.below(2) == 0 { buyer.spending_limit = Usd.units(rng.below(160)) }
    papers.buyers.push(buyer)
  }

  for at in 0..rng.below(10) {
    papers.instructions.push(random_order(edit rng, "order {at}", papers.lots, papers.buyers))
  }

  for _ in 0..rng.below(4) {
    var orders = papers.instructions.filter(order => order.grade == "PF1")
    rng.shuffle(edit orders)
    var buyers = Set<Text>(), ids = List<Name>()
    for order in orders.first_items(2 + rng.below(4)) {
      if buyers.add(order.buyer) { ids.push(order.id) }
    }

    if ids.size >= 2 { papers.splits.push(ids) }
  }

  papers
}

// The same sale after a tasting. The lots are shuffled last, so that no list is in their order.
fn tasted_papers(seed: u64) -> Papers {
  var rng = random.new(~seed), papers = random_papers(seed)
  for edit order in papers.instructions {
    for number in 0..3 {
      garden: Name = "garden {number}"
      if order.gardens is some(gardens) and not gardens.has(garden) { continue }
      var entry = GardenLimit { garden }
      if rng.below(3) == 0 { entry.max_price = random_price(edit rng) }
      if rng.below(3) == 0 { entry.max_sacks = 1 + rng.below(8) }
      if entry != GardenLimit { garden } { order.garden_limits.push(entry) }
    }

    for lot in papers.lots {
      if not order.asks_for(lot) { continue }
      if rng.below(4) == 0 { order.first_choices.push(lot.number) }
      if rng.below(4) == 0 {
        order.lot_prices.push(LotPrice { lot: lot.number, max_price: random_price(edit rng) })
      }
    }
  }

  rng.shuffle(edit papers.lots)
  papers
}

// Everyone who asks for the last lot waits for it, and every buyer has a spending limit.
fn with_a_favorite(take papers: Papers, seed: u64) -> Papers {
  var rng = random.new(seed +% 2)
  favorite = papers.lots[papers.lots.size - 1]
  for edit order in papers.instructions {
    if order.asks_for(favorite) { order.first_choices.push_unique(favorite.number) }
  }

  for edit buyer in papers.buyers { buyer.spending_limit = Usd.units(rng.below(160)) }
  papers
}

// Most buyers get a rate. The round ones often land on half a cent.
fn with_rates(take papers: Papers, seed: u64) -> Papers {
  var rng = random.new(seed +% 1)
  round: List<Rate?> = [none, none, 0, 10, 12.5, 25, 50, 100]
  for edit buyer in papers.buyers {
    buyer.brokerage = if rng.below(3) == 0 {
      Rate.units(rng.below(10_001))
    } else {
      round[rng.below(round.size)]
    }
  }

  papers
}

// Returns the results, once they've matched the auctioneer's.
fn compare(papers: Papers) -> Results {
  var model = Auctioneer { papers }
  for lot in papers.lots { model.offer(lot) }

  results = Results.of(Sale.new(papers))
  expect results.sold == model.sold
  expect results.unsold == model.unsold
  for order in papers.instructions {
    own = model.receipts().filter(receipt => receipt.instruction == order.id)
    sacks = own.sum(receipt => receipt.sacks)
    listed = results.unfilled.filter(each => each.instruction == order.id)
    expect listed.size == if sacks == order.sacks { 0 } else { 1 }
    for each in listed {
      expect each.sacks_bought == sacks
      expect each.budget_left == order.budget - own.sum(receipt => receipt.cost)
    }
  }

  results
}

test "any sale matches the slow auctioneer's" (seed: u64) { _ = compare(random_papers(seed)) }

test "any sale matches after a tasting" (seed: u64) { _ = compare(tasted_papers(seed)) }

test "a fixed run of sales matches too, and has plenty of split lots" {
  var two_ways = 0, more_ways = 0
  for seed in 0..1000 {
    sold = compare(random_papers(u64(seed))).sold
    two_ways += sold.count(each => each.purchases.size == 2)
    more_ways += sold.count(each => each.purchases.size > 2)
  }

  expect two_ways >= 100 and more_ways >= 20
}

test "any sale matches with brokerage" (seed: u64, is_tasted: Bool) {
  _ = compare(with_rates(if is_tasted { tasted_papers(seed) } else { random_papers(seed) }, seed))
}

test "a fixed run of sales with brokerage matches too, and the rates often change a price" {
  var changed = 0, mixed = 0
  for number in 0..1000 {
    seed = u64(number)
    papers = if number % 2 == 0 { tasted_papers(seed) } else { random_papers(seed) }
    sold = compare(with_rates(papers, seed)).sold
    without = Results.of(Sale.new(papers)).sold
    if sold.map(each => each.price) != without.map(each => each.price) { changed += 1 }
    mixed += sold.count(each => {
      0 < each.purchases.count(purchase => purchase.brokerage is none) < each.purchases.size
    })
  }

  expect changed >= 100 and mixed >= 20
}

test "a fixed run of sales with a favorite lot matches too, and it's often set aside twice" {
  var twice = 0
  for number in 0..2000 {
    seed = u64(number)
    papers = with_a_favorite(with_rates(tasted_papers(seed), seed), seed)
    _ = compare(papers)

    model = Auctioneer { papers }
    first = papers.lots[0]
    twice += papers.buyers.count(buyer => {
      model.worst_case(buyer.name, first) < model.all_set_aside(buyer.name, first)
    })
  }

  expect twice >= 200
}
