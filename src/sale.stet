// What goes into an auction: the catalog, and the papers that buyers leave in advance.
part sale_terms

import json { Json }
import ./places { Place }
import ./spelling

pub type Usd = Decimal(2)
pub type Money = Usd where it >= 0, "can't be negative"

// Dollars for one kilogram.
pub type Price = Usd where it >= 0.01, "must be at least 0.01"

// A percentage of what the tea costs.
pub type Rate = Decimal(2) where 0 <= it <= 100, "must be from 0 to 100"

pub type Amount = Int where it >= 0
pub type Count = Int where it >= 1, "must be at least 1"
pub type Name = Text where it.chars.any(spelling.is_visible), "can't be blank"

pub data Lot {
  number: Count,
  garden: Name,
  grade: Name,
  sacks: Count,
  kg_per_sack: Count,
  sacks_per_pallet: Count = 20,
  reserve: Price,
}

// Returns none if a pallet is only partly filled, since such a lot can't be split.
pub fn Lot.whole_pallets(self) -> Count? {
  if @sacks % @sacks_per_pallet == 0 { @sacks / @sacks_per_pallet } else { none }
}

pub data Buyer {
  name: Name,
  spending_limit: Money? = none,  // This covers all of the buyer's instructions together.
  brokerage: Rate? = none,
}

// A buyer who has no rate pays for the tea alone.
pub fn Buyer.rate(self) -> Rate { @brokerage else 0 }

pub type Gardens = List<Name> where it.size > 0, "can't be empty: leave it out for any garden"
pub type LotNumbers = List<Count> where it.size > 0, "can't be empty: leave it out for any lot"

// A sale is refused unless this has at least one of its limits.
pub data GardenLimit {
  garden: Name,
  max_price: Price? = none,
  max_sacks: Count? = none,  // This covers the whole sale, and counts shares of split lots.
}

pub data LotPrice { lot: Count, max_price: Price }

pub data Instruction {
  id: Name,
  buyer: Name,
  grade: Name,
  gardens: Gardens? = none,  // With none, any garden will do.
  lots: LotNumbers? = none,  // With none, any lot will do.
  max_lots: Count? = none,   // A share of a split lot counts as one.
  sacks: Count,
  max_price: Price,
  budget: Money,
  garden_limits: List<GardenLimit> = [],
  lot_prices: List<LotPrice> = [],
  first_choices: List<Count> = [],  // The numbers of the lots that it waits for, in any order.
}

// Whether the lot is tea of the kind that was asked for, whatever its size and price.
pub fn Instruction.asks_for(self, lot: Lot) -> Bool {
  claim result == @describes(lot)

  if @grade != lot.grade { return false }
  if @gardens is some(gardens) and not gardens.has(lot.garden) { return false }
  if @lots is some(numbers) and not numbers.has(lot.number) { return false }
  true
}

// The most that it would pay a kilo for this lot.
pub fn Instruction.price_limit(self, lot: Lot) -> Price {
  claim result == @valuation(lot)

  @lot_prices.first_where(entry => entry.lot == lot.number)?.max_price
    else @garden_limits.first_where(entry => entry.garden == lot.garden)?.max_price
    else @max_price
}

// The ids of instructions whose buyers have agreed to divide lots.
pub type Split = List<Name> where it.size >= 2, "needs at least two instructions"

// A sale as it was written down. Lots are in selling order, and instructions in order of arrival.
pub data Papers {
  lots: List<Lot>,
  buyers: List<Buyer>,
  instructions: List<Instruction>,
  splits: List<Split> = [],
}

pub Papers is Json

pub type Mistake =
  | repeated_lot(number: Int)
  | repeated_buyer(name: Text)
  | repeated_instruction(id: Text)
  | unknown_buyer(instruction: Text, name: Text)
  | unknown_lot(instruction: Text, number: Int)
  | unsuitable_lot(instruction: Text, number: Int)
  | unwanted_lot(instruction: Text, number: Int)
  | repeated_lot_price(instruction: Text, number: Int)
  | repeated_first_choice(instruction: Text, number: Int)
  | repeated_garden_limit(instruction: Text, garden: Text)
  | unwanted_garden(instruction: Text, garden: Text)
  | empty_garden_limit(instruction: Text, garden: Text)
  | respelled_garden(instruction: Text, first: Text, second: Text, places: (Place, Place))
  | two_spellings(first: Text, second: Text, places: (Place, Place))
  | unknown_partner(id: Text)
  | same_buyer(first: Text, second: Text)
  | different_grades(first: Text, second: Text)

pub Mistake is Shown {
  fn text(self) -> Text {
    match self {
      :repeated_lot(number) => "lot {number} is in the catalog twice"
      :repeated_buyer(name) => "buyer \"{name}\" is listed twice"
      :repeated_instruction(id) => "two instructions have the id \"{id}\""
      :unknown_buyer(id, name) =>
        "instruction \"{id}\" is from {spelling.quoted(name)}, who isn't a listed buyer"
      :unknown_lot(id, number) =>
        "instruction \"{id}\" names lot {number}, which isn't in the catalog"
      :unsuitable_lot(id, number) =>
        "instruction \"{id}\" names lot {number}, which is of another grade or garden"
      :unwanted_lot(id, number) =>
        "instruction \"{id}\" names lot {number}, which it doesn't ask for"
      :repeated_lot_price(id, number) => "instruction \"{id}\" has lot {number} twice in lot_prices"
      :repeated_first_choice(id, number) =>
        "instruction \"{id}\" has lot {number} twice in first_choices"
      :repeated_garden_limit(id, garden) =>
        "instruction \"{id}\" has garden {spelling.quoted(garden)} twice in garden_limits"
      :unwanted_garden(id, garden) =>
        "instruction \"{id}\" limits garden {spelling.quoted(garden)}, which it doesn't ask for"
      :empty_garden_limit(id, garden) =>
        "instruction \"{id}\" has no max_price or max_sacks for garden {spelling.quoted(garden)}"
      :respelled_garden(id, first, second, (here, there)) =>
        "instruction \"{id}\" spells garden {spelling.quoted(first)} as {spelling.quoted(second)}"
          + ", at {here} and {there}"
      :two_spellings(first, second, (here, there)) =>
        "{spelling.quoted(first)} is also spelled {spelling.quoted(second)}, at {here} and {there}"
      :unknown_partner(id) => "a split names {spelling.quoted(id)}, which isn't an instruction"
      :same_buyer(first, second) =>
        "\"{first}\" and \"{second}\" can't split: they're from one buyer"
      :different_grades(first, second) =>
        "\"{first}\" and \"{second}\" can't split: their grades differ"
    }
  }
}

// Papers that agree with one another. From here on, a buyer or an instruction is known by its
// position in these lists.
pub type Sale {
  pub readonly lots: List<Lot>,
  pub readonly buyers: List<Buyer>,
  pub readonly instructions: List<Instruction>,
  pub readonly buyer_of: List<Size>,      // The buyer who left each instruction.
  pub readonly splits: List<List<Size>>,  // The instructions in each split.

  // The same splits as the papers wrote them, so that claims can go by the ids.
  pub readonly written_splits: ProofOnly<List<Split>>,
}
  claim has_no_repeats(@lots, @buyers, @instructions)
  claim @splits.size == @written_splits.size and every at, partners in @splits {
    are_positions_of(@instructions, partners, @written_splits[at])
  }
  claim @buyer_of.size == @instructions.size
  claim every at, buyer in @buyer_of {
    buyer < @buyers.size and @buyers[buyer].name == @instructions[at].buyer
  }
  claim every partners in @splits {
    (every at in partners { at < @buyer_of.size }) and every j in 0..partners.size {
      every i in 0..j { @buyer_of[partners[i]] != @buyer_of[partners[j]] }
    }
  }

pub fn Sale.new(papers: Papers) -> Sale fails Mistake {
  claim succeeds == is_in_order(papers)
  claim if succeeds { result.is_from(papers) }

  // The places that a refusal gives hold its spellings. The other checks each claim to give none.
  claim if fails :two_spellings(first, second, both) { papers.has_spellings(first, second, both) }
  claim if fails :respelled_garden(id, first, second, both) {
    papers.has_spellings(first, second, both) and papers.is_limit_of(id, both.1)
  }

  Papers { lots, buyers, instructions, .. } = papers
  check_repeats(papers)
  check_spellings(buyer_mentions(papers))
  check_spellings(id_mentions(papers))
  check_spellings(grade_mentions(papers))
  check_garden_spellings(papers)
  check_named_lots(lots, instructions)
  check_preferred_lots(lots, instructions)
  check_garden_limits(instructions)

  buyer_of = find_buyers(buyers, instructions)
  var splits = List<List<Size>>()
  for split in papers.splits { splits.push(find_partners(instructions, split)) }

  Sale { lots, buyers, instructions, buyer_of, splits, written_splits: proof_only(papers.splits) }
}

// Unknown fields are refused, since a misspelled limit would otherwise be no limit.
pub fn Sale.from_json(source: [u8]) -> Sale fails Mistake | json.Error {
  claim if succeeds {
    json.decode_strict<Papers>(source) returns papers and result.is_from(papers)
  }

  Sale.new(json.decode_strict<Papers>(source))
}

fn check_repeats(papers: Papers) fails Mistake {
  claim never fails :two_spellings(_, _, _) | :respelled_garden(_, _, _, _)
  claim succeeds == has_no_repeats(papers.lots, papers.buyers, papers.instructions)

  var numbers = Set<Int>(), names = Set<Text>(), ids = Set<Text>()
  for at, lot in papers.lots {
    // Each set holds just what came earlier in its list.
    invariant every number: Int {
      numbers.has(number) == any seen in 0..at { papers.lots[seen].number == number }
    }

    if not numbers.add(lot.number) { fail :repeated_lot(lot.number) }
  }

  for at, buyer in papers.buyers {
    invariant every name: Text {
      names.has(name) == any seen in 0..at { papers.buyers[seen].name == name }
    }

    if not names.add(buyer.name) { fail :repeated_buyer(buyer.name) }
  }

  for at, instruction in papers.instructions {
    invariant every id: Text {
      ids.has(id) == any seen in 0..at { papers.instructions[seen].id == id }
    }

    if not ids.add(instruction.id) { fail :repeated_instruction(instruction.id) }
  }
}

// A name, and one place where it's written.
data Mention { name: Name, place: Place }

fn mentions_of(names: [Name], place_of: pure fn(Size) -> Place) -> List<Mention> {
  List.filled_by(names.size, at => Mention { name: names[at], place: place_of(at) })
}

fn buyer_mentions(papers: Papers) -> List<Mention> {
  claim names_in(result) == papers.buyers.map(buyer => buyer.name) and papers.has_all(result)

  mentions_of(papers.buyers.map(buyer => buyer.name), at => :buyer_name(at))
}

fn id_mentions(papers: Papers) -> List<Mention> {
  claim names_in(result) == papers.instructions.map(each => each.id) and papers.has_all(result)

  mentions_of(papers.instructions.map(each => each.id), at => :instruction_id(at))
}

fn grade_mentions(papers: Papers) -> List<Mention> {
  claim names_in(result) == grades_in(papers.lots, papers.instructions) and papers.has_all(result)

  mentions_of(papers.lots.map(lot => lot.grade), at => :lot_grade(at))
    + mentions_of(papers.instructions.map(each => each.grade), at => :instruction_grade(at))
}

fn garden_mentions(papers: Papers) -> List<Mention> {
  claim names_in(result) == gardens_in(papers.lots, papers.instructions) and papers.has_all(result)

  var mentions = mentions_of(papers.lots.map(lot => lot.garden), at => :lot_garden(at))
  for at, instruction in papers.instructions {
    gardens = instruction.gardens else continue
    mentions += mentions_of(gardens, entry => :wanted_garden(at, entry))
  }

  mentions
}

fn limit_mentions(papers: Papers) -> List<Mention> {
  claim names_in(result) == limited_gardens_in(papers.instructions) and papers.has_all(result)

  var mentions = List<Mention>()
  for at, instruction in papers.instructions {
    gardens = instruction.garden_limits.map(limit => limit.garden)
    mentions += mentions_of(gardens, entry => :limited_garden(at, entry))
  }

  mentions
}

// A second spelling in `garden_limits` is put down to its instruction, unless the catalog has it
// too.
fn check_garden_spellings(papers: Papers) fails Mistake {
  claim succeeds == have_one_spelling(
    gardens_in(papers.lots, papers.instructions) + limited_gardens_in(papers.instructions)
  )
  claim if fails :two_spellings(first, second, both) { papers.has_spellings(first, second, both) }
  claim if fails :respelled_garden(id, first, second, both) {
    papers.has_spellings(first, second, both) and papers.is_limit_of(id, both.1)
  }

  check_spellings(garden_mentions(papers) + limit_mentions(papers)) catch mistake {
    if mistake is :two_spellings(first, second, (here, _))
        and papers.lots.all(lot => lot.garden != second) {
      for at, each in papers.instructions {
        entry = each.garden_limits.find_where(limit => limit.garden == second) else continue
        fail :respelled_garden(each.id, first, second, (here, :limited_garden(at, entry)))
      }
    }

    fail mistake
  }
}

// Names are compared exactly, so an order for "pf1" would silently miss every lot of "PF1".
fn check_spellings(mentions: [Mention]) fails Mistake {
  claim succeeds == have_one_spelling(names_in(mentions))
  claim if fails Mistake(mistake) {
    mistake is :two_spellings(first, second, (here, there))
      and are_two_spellings(first, second)
      and mentions.any(each => each.name == first and each.place == here)
      and mentions.any(each => each.name == second and each.place == there)
  }

  var earliest = Map<Text, Mention>()
  for at, mention in mentions {
    invariant every seen in mentions[..at] {
      earliest.get(spelling.key(seen.name))?.name == seen.name
    }

    invariant every key, kept in earliest {
      any seen in mentions[..at] { seen == kept and spelling.key(seen.name) == key }
    }

    first = earliest.get_or_insert(spelling.key(mention.name), mention)
    if first.name != mention.name {
      fail :two_spellings(first.name, mention.name, (first.place, mention.place))
    }
  }
}

// A mistyped number would otherwise lose the buyer a bid, and nobody would know why.
fn check_named_lots(lots: [Lot], instructions: [Instruction]) fails Mistake {
  claim never fails :two_spellings(_, _, _) | :respelled_garden(_, _, _, _)
  claim if are_distinct(lots.map(lot => lot.number)) {
    succeeds == every each in instructions { each.names_only_suitable(lots) }
  }

  catalog = Map.of(lots, lot => (lot.number, lot))
  for instruction in instructions {
    numbers = instruction.lots else continue
    for number in numbers {
      lot = catalog.get(number) else fail :unknown_lot(instruction.id, number)
      if not instruction.asks_for(lot) { fail :unsuitable_lot(instruction.id, number) }
    }
  }
}

fn check_preferred_lots(lots: [Lot], instructions: [Instruction]) fails Mistake {
  claim never fails :two_spellings(_, _, _) | :respelled_garden(_, _, _, _)
  claim if are_distinct(lots.map(lot => lot.number)) {
    succeeds == every each in instructions { each.has_sound_lot_lists(lots) }
  }

  catalog = Map.of(lots, lot => (lot.number, lot))
  for instruction in instructions {
    Instruction { id, first_choices, .. } = instruction
    priced = instruction.lot_prices.map(entry => entry.lot)
    if find_repeat(priced) is some(number) { fail :repeated_lot_price(id, number) }
    if find_repeat(first_choices) is some(number) { fail :repeated_first_choice(id, number) }

    numbers = priced + first_choices
    for at, number in numbers {
      invariant instruction.describes_all(lots, numbers[..at])

      lot = catalog.get(number) else fail :unknown_lot(id, number)
      if not instruction.asks_for(lot) { fail :unwanted_lot(id, number) }
    }
  }
}

fn check_garden_limits(instructions: [Instruction]) fails Mistake {
  claim never fails :two_spellings(_, _, _) | :respelled_garden(_, _, _, _)
  claim succeeds == every each in instructions { each.has_sound_garden_limits() }

  for instruction in instructions {
    Instruction { id, gardens, garden_limits, .. } = instruction
    if find_repeat(garden_limits.map(entry => entry.garden)) is some(garden) {
      fail :repeated_garden_limit(id, garden)
    }

    for entry in garden_limits {
      if gardens is some(wanted) and not wanted.has(entry.garden) {
        fail :unwanted_garden(id, entry.garden)
      }

      if entry.max_price is none and entry.max_sacks is none {
        fail :empty_garden_limit(id, entry.garden)
      }
    }
  }
}

fn find_repeat<T: Key + Copy + Owned>(items: [T]) -> T? {
  claim (result is none) == are_distinct(items)

  var seen = Set<T>()
  for item in items {
    if not seen.add(item) { return item }
  }

  none
}

fn find_buyers(buyers: [Buyer], instructions: [Instruction]) -> List<Size> fails Mistake {
  claim never fails :two_spellings(_, _, _) | :respelled_garden(_, _, _, _)
  claim if succeeds {
    result.size == instructions.size and every at, buyer in result {
      buyer < buyers.size and buyers[buyer].name == instructions[at].buyer
    }
  }

  claim succeeds == every each in instructions { buyers.any(buyer => buyer.name == each.buyer) }

  var found = List<Size>()
  for instruction in instructions {
    position = buyers.find_where(buyer => buyer.name == instruction.buyer)
      else fail :unknown_buyer(instruction.id, instruction.buyer)
    found.push(position)
  }

  found
}

fn find_partners(instructions: [Instruction], ids: [Name]) -> List<Size> fails Mistake {
  claim never fails :two_spellings(_, _, _) | :respelled_garden(_, _, _, _)
  claim if succeeds {
    are_positions_of(instructions, result, ids) and every j in 0..result.size {
      every i in 0..j {
        instructions[result[i]].buyer != instructions[result[j]].buyer
      }
    }
  }

  claim succeeds == can_split(instructions, ids)

  var partners = List<Size>()
  for done, id in ids {
    invariant partners.size == done and every at, partner in partners {
      instructions.find_where(each => each.id == ids[at]) == partner
    }

    position = instructions.find_where(each => each.id == id) else fail :unknown_partner(id)
    joining = instructions[position]
    for partner in partners {
      earlier = instructions[partner]
      if earlier.buyer == joining.buyer { fail :same_buyer(earlier.id, id) }
      if earlier.grade != joining.grade { fail :different_grades(earlier.id, id) }
    }

    partners.push(position)
  }

  partners
}
