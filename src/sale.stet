// Makes a sale from papers that agree with one another, and refuses any others.
part sale_terms

import json
import ./mistakes { Mistake }
import ./paperwork { Buyer, Instruction, Lot, Papers, Split }
import ./places { Mention, Place, gardens_in, grades_in, has_all, name_at, names_in }
import ./spelling { are_two_spellings, have_one_spelling }
import ./values { Count, Name, Rate }

// Papers that agree with one another. From here on, a buyer or an instruction is known by its
// position in these lists.
pub type Sale {
  pub readonly lots: List<Lot>,
  pub readonly buyers: List<Buyer>,
  pub readonly instructions: List<Instruction>,
  pub readonly buyer_of: List<Size>,      // The buyer who left each instruction.
  pub readonly splits: List<List<Size>>,  // The instructions in each split.

  // The same splits as the papers wrote them, so that claims can go by the ids.
  pub readonly written_splits: ProofOnly<List<Split>>,
}
  claim has_no_repeats(@lots, @buyers, @instructions)
  claim @splits.size == @written_splits.size and every at, partners in @splits {
    are_positions_of(@instructions, partners, @written_splits[at])
  }
  claim @buyer_of.size == @instructions.size
  claim every at, buyer in @buyer_of {
    buyer < @buyers.size and @buyers[buyer].name == @instructions[at].buyer
  }
  claim every partners in @splits {
    (every at in partners { at < @buyer_of.size }) and every j in 0..partners.size {
      every i in 0..j { @buyer_of[partners[i]] != @buyer_of[partners[j]] }
    }
  }

pub fn Sale.new(papers: Papers) -> Sale fails Mistake {
  claim succeeds == is_in_order(papers)
  claim if succeeds { result.is_from(papers) }
  claim if fails Mistake(mistake) { has_true_places(papers, mistake) }

  Papers { lots, buyers, instructions, .. } = papers
  check_repeats(papers)
  check_spellings(papers, places.buyer_mentions(papers))
  check_spellings(papers, places.id_mentions(papers))
  check_spellings(papers, places.grade_mentions(papers))
  check_spellings(papers, places.garden_mentions(papers))
  check_named_lots(lots, instructions)
  check_preferred_lots(lots, instructions)
  check_garden_limits(instructions)

  buyer_of = find_buyers(buyers, instructions)
  var splits = List<List<Size>>()
  for split in papers.splits { splits.push(find_partners(instructions, split)) }

  Sale { lots, buyers, instructions, buyer_of, splits, written_splits: proof_only(papers.splits) }
}

// Unknown fields are refused, since a misspelled limit would otherwise be no limit.
pub fn Sale.from_json(source: [u8]) -> Sale fails Mistake | json.Error {
  claim if succeeds {
    json.decode_strict<Papers>(source) returns papers and result.is_from(papers)
  }

  Sale.new(json.decode_strict<Papers>(source))
}

fn check_repeats(papers: Papers) fails Mistake {
  claim succeeds == has_no_repeats(papers.lots, papers.buyers, papers.instructions)

  var numbers = Set<Int>(), names = Set<Text>(), ids = Set<Text>()
  for at, lot in papers.lots {
    // Each set holds just what came earlier in its list.
    invariant every number: Int {
      numbers.has(number) == any seen in 0..at { papers.lots[seen].number == number }
    }

    if not numbers.add(lot.number) { fail :repeated_lot(lot.number) }
  }

  for at, buyer in papers.buyers {
    invariant every name: Text {
      names.has(name) == any seen in 0..at { papers.buyers[seen].name == name }
    }

    if not names.add(buyer.name) { fail :repeated_buyer(buyer.name) }
  }

  for at, instruction in papers.instructions {
    invariant every id: Text {
      ids.has(id) == any seen in 0..at { papers.instructions[seen].id == id }
    }

    if not ids.add(instruction.id) { fail :repeated_instruction(instruction.id) }
  }
}

// Names are compared exactly, so an order for "pf1" would silently miss every lot of "PF1".
fn check_spellings(papers: Papers, mentions: [Mention]) fails Mistake {
  proved require has_all(papers, mentions)
  claim succeeds == have_one_spelling(names_in(mentions))
  claim if fails Mistake(mistake) { has_true_places(papers, mistake) }

  (earlier, later) = spelling.find_two_spellings(mentions.map(each => each.name)) else return
  first = mentions[earlier]
  second = mention_to_blame(mentions, mentions[later])
  both = (first.place, second.place)
  if second.place is :limited_garden(at, _) {
    fail :respelled_garden(papers.instructions[at].id, first.name, second.name, both)
  }

  fail :two_spellings(first.name, second.name, both)
}

// A second spelling may be written several times. A refusal gives the first of its places, but only
// gives one in `gardens` if neither the catalog nor any `garden_limits` has that spelling.
fn mention_to_blame(mentions: [Mention], earliest: Mention) -> Mention {
  mentions.first_where(
    each => each.name == earliest.name and each.place is not :wanted_garden(_, _)
  ) else earliest
}

// A mistyped number would otherwise lose the buyer a bid, and nobody would know why.
fn check_named_lots(lots: [Lot], instructions: [Instruction]) fails Mistake {
  claim if are_distinct(lots.map(lot => lot.number)) {
    succeeds == every each in instructions { names_only_suitable(each, lots) }
  }

  catalog = Map.of(lots, lot => (lot.number, lot))
  for instruction in instructions {
    numbers = instruction.lots else continue
    for number in numbers {
      lot = catalog.get(number) else fail :unknown_lot(instruction.id, number)
      if not instruction.asks_for(lot) { fail :unsuitable_lot(instruction.id, number) }
    }
  }
}

fn check_preferred_lots(lots: [Lot], instructions: [Instruction]) fails Mistake {
  claim if are_distinct(lots.map(lot => lot.number)) {
    succeeds == every each in instructions { has_sound_lot_lists(each, lots) }
  }

  catalog = Map.of(lots, lot => (lot.number, lot))
  for instruction in instructions {
    Instruction { id, first_choices, .. } = instruction
    priced = instruction.lot_prices.map(entry => entry.lot)
    if find_repeat(priced) is some(number) { fail :repeated_lot_price(id, number) }
    if find_repeat(first_choices) is some(number) { fail :repeated_first_choice(id, number) }

    numbers = priced + first_choices
    for at, number in numbers {
      invariant describes_all(instruction, lots, numbers[..at])

      lot = catalog.get(number) else fail :unknown_lot(id, number)
      if not instruction.asks_for(lot) { fail :unwanted_lot(id, number) }
    }
  }
}

fn check_garden_limits(instructions: [Instruction]) fails Mistake {
  claim succeeds == every each in instructions { has_sound_garden_limits(each) }

  for instruction in instructions {
    Instruction { id, gardens, garden_limits, .. } = instruction
    if find_repeat(garden_limits.map(entry => entry.garden)) is some(garden) {
      fail :repeated_garden_limit(id, garden)
    }

    for entry in garden_limits {
      if gardens is some(wanted) and not wanted.has(entry.garden) {
        fail :unwanted_garden(id, entry.garden)
      }

      if entry.max_price is none and entry.max_sacks is none {
        fail :empty_garden_limit(id, entry.garden)
      }
    }
  }
}

fn find_repeat<T: Key + Copy + Owned>(items: [T]) -> T? {
  claim (result is none) == are_distinct(items)

  var seen = Set<T>()
  for item in items {
    if not seen.add(item) { return item }
  }

  none
}

fn find_buyers(buyers: [Buyer], instructions: [Instruction]) -> List<Size> fails Mistake {
  claim if succeeds {
    result.size == instructions.size and every at, buyer in result {
      buyer < buyers.size and buyers[buyer].name == instructions[at].buyer
    }
  }

  claim succeeds == every each in instructions { buyers.any(buyer => buyer.name == each.buyer) }

  var found = List<Size>()
  for instruction in instructions {
    position = buyers.find_where(buyer => buyer.name == instruction.buyer)
      else fail :unknown_buyer(instruction.id, instruction.buyer)
    found.push(position)
  }

  found
}

fn find_partners(instructions: [Instruction], ids: [Name]) -> List<Size> fails Mistake {
  claim if succeeds {
    are_positions_of(instructions, result, ids) and every j in 0..result.size {
      every i in 0..j {
        instructions[result[i]].buyer != instructions[result[j]].buyer
      }
    }
  }

  claim succeeds == can_split(instructions, ids)

  var partners = List<Size>()
  for done, id in ids {
    invariant partners.size == done and every at, partner in partners {
      instructions.find_where(each => each.id == ids[at]) == partner
    }

    position = instructions.find_where(each => each.id == id) else fail :unknown_partner(id)
    joining = instructions[position]
    for partner in partners {
      earlier = instructions[partner]
      if earlier.buyer == joining.buyer { fail :same_buyer(earlier.id, id) }
      if earlier.grade != joining.grade { fail :different_grades(earlier.id, id) }
    }

    partners.push(position)
  }

  partners
}
