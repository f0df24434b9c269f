// The checks that `Sale.new` runs on the papers. Each fails with the first mistake that it finds.
part checks_terms

import ./mistakes { Mistake }
import ./paperwork { Buyer, Instruction, Lot, Papers }
import ./places { Mention, Place, gardens_in, grades_in, has_all, name_at, names_in }
import ./spelling { are_two_spellings, have_one_spelling }
import ./values { Count }

pub fn check_repeats(papers: Papers) fails Mistake {
  claim succeeds == has_no_repeats(papers.lots, papers.buyers, papers.instructions)

  Papers { lots, buyers, instructions, .. } = papers
  if find_repeat(lots.map(lot => lot.number)) is some(number) { fail :repeated_lot(number) }
  if find_repeat(buyers.map(buyer => buyer.name)) is some(name) { fail :repeated_buyer(name) }
  if find_repeat(instructions.map(each => each.id)) is some(id) { fail :repeated_instruction(id) }
}

// Names are compared exactly, so an order for "pf1" would silently miss every lot of "PF1".
pub fn check_spellings(papers: Papers) fails Mistake {
  claim succeeds == is_spelled_one_way(papers)
  claim if fails Mistake(mistake) { has_true_places(papers, mistake) }

  check_mentions(papers, places.buyer_mentions(papers))
  check_mentions(papers, places.id_mentions(papers))
  check_mentions(papers, places.grade_mentions(papers))
  check_mentions(papers, places.garden_mentions(papers))
}

fn check_mentions(papers: Papers, mentions: [Mention]) fails Mistake {
  proved require has_all(papers, mentions)
  claim succeeds == have_one_spelling(names_in(mentions))
  claim if fails Mistake(mistake) { has_true_places(papers, mistake) }

  (earlier, later) = spelling.find_two_spellings(mentions.map(each => each.name)) else return
  first = mentions[earlier]
  second = mention_to_blame(mentions, mentions[later])
  both = (first.place, second.place)
  if second.place is :limited_garden(at, _) {
    fail :respelled_garden(papers.instructions[at].id, first.name, second.name, both)
  }

  fail :two_spellings(first.name, second.name, both)
}

// A second spelling may be written several times. A refusal gives the first of its places, but only
// gives one in `gardens` if neither the catalog nor any `garden_limits` has that spelling.
fn mention_to_blame(mentions: [Mention], earliest: Mention) -> Mention {
  mentions.first_where(
    each => each.name == earliest.name and each.place is not :wanted_garden(_, _)
  ) else earliest
}

// The lots by their numbers. The list is only there for claims to go by.
type Catalog { by_number: Map<Count, Lot>, lots: ProofOnly<List<Lot>> }
  claim every lot in @lots { @by_number.get(lot.number) == lot }
  claim every number, lot in @by_number { lot.number == number and @lots.has(lot) }

// Returns the first of these lots that the instruction doesn't ask for, but fails if it first comes
// to one that isn't in the catalog.
fn Catalog.find_unwanted(self, instruction: Instruction, numbers: [Count]) -> Count? fails Mistake {
  claim (succeeds and result is none) == describes_all(instruction, @lots, numbers)
  claim if fails { fails :unknown_lot(_, _) }

  for number in numbers {
    lot = @by_number.get(number) else fail :unknown_lot(instruction.id, number)
    if not instruction.asks_for(lot) { return number }
  }

  none
}

// A mistyped number would otherwise lose the buyer a bid, and nobody would know why.
pub fn check_lot_lists(lots: [Lot], instructions: [Instruction]) fails Mistake {
  proved require are_distinct(lots.map(lot => lot.number))
  claim succeeds == every each in instructions { has_sound_lot_lists(each, lots) }

  catalog = Catalog { by_number: Map.of(lots, lot => (lot.number, lot)), lots: proof_only(lots) }

  // Every instruction's `lots` is checked before anyone's prices or first choices.
  for instruction in instructions { check_wanted_lots(catalog, instruction) }
  for instruction in instructions { check_preferred_lots(catalog, instruction) }
}

fn check_wanted_lots(catalog: Catalog, instruction: Instruction) fails Mistake {
  numbers = instruction.lots else return
  if catalog.find_unwanted(instruction, numbers) is some(number) {
    fail :unsuitable_lot(instruction.id, number)
  }
}

fn check_preferred_lots(catalog: Catalog, instruction: Instruction) fails Mistake {
  claim succeeds == has_sound_preferences(instruction, catalog.lots)

  Instruction { id, first_choices, .. } = instruction
  priced = instruction.lot_prices.map(entry => entry.lot)
  if find_repeat(priced) is some(number) { fail :repeated_lot_price(id, number) }
  if find_repeat(first_choices) is some(number) { fail :repeated_first_choice(id, number) }
  if catalog.find_unwanted(instruction, priced + first_choices) is some(number) {
    fail :unwanted_lot(id, number)
  }
}

pub fn check_garden_limits(instructions: [Instruction]) fails Mistake {
  claim succeeds == every each in instructions { has_sound_garden_limits(each) }

  for instruction in instructions {
    Instruction { id, gardens, garden_limits, .. } = instruction
    if find_repeat(garden_limits.map(entry => entry.garden)) is some(garden) {
      fail :repeated_garden_limit(id, garden)
    }

    for entry in garden_limits {
      if gardens is some(wanted) and not wanted.has(entry.garden) {
        fail :unwanted_garden(id, entry.garden)
      }

      if entry.max_price is none and entry.max_sacks is none {
        fail :empty_garden_limit(id, entry.garden)
      }
    }
  }
}

fn find_repeat<T: Key + Copy + Owned>(items: [T]) -> T? {
  claim (result is none) == are_distinct(items)

  var seen = Set<T>()
  for item in items {
    if not seen.add(item) { return item }
  }

  none
}
