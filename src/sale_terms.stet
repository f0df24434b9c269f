// The terms in which the claims about the papers are written. None of this runs.
part of sale

// The rate that an instruction's purchases are charged at. The claims use this, and the code uses
// `Buyer.rate`.
pub spec fn Sale.rate_for(self, at: Int) -> Rate {
  require 0 <= at < @instructions.size

  if @buyers[@buyer_of[at]].brokerage is some(rate) { rate } else { 0 }
}

// With no repeats, a lot's number, a buyer's name or an instruction's id stands for one position.
pub spec fn has_no_repeats(lots: [Lot], buyers: [Buyer], instructions: [Instruction]) -> Bool {
  are_distinct(lots.map(lot => lot.number))
    and are_distinct(buyers.map(buyer => buyer.name))
    and are_distinct(instructions.map(instruction => instruction.id))
}

spec fn are_distinct<T: Exact>(items: [T]) -> Bool {
  every j in 0..items.size {
    every i in 0..j { items[i] != items[j] }
  }
}

// Whether these are the positions of the instructions with these ids, in the same order.
pub spec fn are_positions_of(instructions: [Instruction], positions: [Size], ids: [Name]) -> Bool {
  positions.size == ids.size and every at, position in positions {
    position < instructions.size and instructions[position].id == ids[at]
  }
}

spec fn Sale.is_from(self, papers: Papers) -> Bool {
  @lots == papers.lots
    and @buyers == papers.buyers
    and @instructions == papers.instructions
    and @written_splits == papers.splits
}

// The papers have none of the mistakes for which a sale is refused.
spec fn is_in_order(papers: Papers) -> Bool {
  Papers { lots, buyers, instructions, splits } = papers
  has_no_repeats(lots, buyers, instructions)
    and have_one_spelling(buyers.map(buyer => buyer.name))
    and have_one_spelling(instructions.map(each => each.id))
    and have_one_spelling(grades_in(papers))
    and have_one_spelling(gardens_in(papers))
    and (every each in instructions { names_only_suitable(each, lots) })
    and (every each in instructions { has_sound_lot_lists(each, lots) })
    and (every each in instructions { has_sound_garden_limits(each) })
    and (every each in instructions { buyers.any(buyer => buyer.name == each.buyer) })
    and every ids in splits { can_split(instructions, ids) }
}

spec fn has_sound_garden_limits(instruction: Instruction) -> Bool {
  are_distinct(instruction.limited_gardens()) and every entry in instruction.garden_limits {
    (entry.max_price is not none or entry.max_sacks is not none)
      and if instruction.gardens is some(gardens) { gardens.has(entry.garden) }
  }
}

// If the mistake gives any places, they hold its spellings.
spec fn has_true_places(papers: Papers, mistake: Mistake) -> Bool {
  match mistake {
    :two_spellings(first, second, both) => has_spellings(papers, first, second, both)
    :respelled_garden(id, first, second, both) =>
      has_spellings(papers, first, second, both) and is_limit_of(papers, id, both.1)
    else => true
  }
}

// These are two spellings of one name, and each is written at its place.
spec fn has_spellings(papers: Papers, first: Text, second: Text, both: (Place, Place)) -> Bool {
  are_two_spellings(first, second)
    and name_at(papers, both.0) == first
    and name_at(papers, both.1) == second
}

// Whether the place is in the `garden_limits` of the instruction with this id.
spec fn is_limit_of(papers: Papers, id: Text, place: Place) -> Bool {
  place is :limited_garden(at, _) and name_at(papers, :instruction_id(at)) == id
}

spec fn names_only_suitable(instruction: Instruction, catalog: [Lot]) -> Bool {
  numbers = instruction.lots else return true
  describes_all(instruction, catalog, numbers)
}

spec fn has_sound_lot_lists(instruction: Instruction, catalog: [Lot]) -> Bool {
  priced = instruction.lot_prices.map(entry => entry.lot)
  are_distinct(priced)
    and are_distinct(instruction.first_choices)
    and describes_all(instruction, catalog, priced + instruction.first_choices)
}

spec fn describes_all(instruction: Instruction, catalog: [Lot], numbers: [Count]) -> Bool {
  every number in numbers {
    catalog.any(lot => lot.number == number and instruction.describes(lot))
  }
}

// The ids are those of instructions for one grade, each from a different buyer.
spec fn can_split(instructions: [Instruction], ids: [Name]) -> Bool {
  every j in 0..ids.size {
    instructions.find_where(each => each.id == ids[j]) is some(second) and every i in 0..j {
      instructions.find_where(each => each.id == ids[i]) is some(first)
        and instructions[first].buyer != instructions[second].buyer
        and instructions[first].grade == instructions[second].grade
    }
  }
}
