// The terms in which the claims about the checks are written. None of this runs.
part of checks

// With no repeats, a lot's number, a buyer's name or an instruction's id stands for one position.
pub spec fn has_no_repeats(lots: [Lot], buyers: [Buyer], instructions: [Instruction]) -> Bool {
  are_distinct(lots.map(lot => lot.number))
    and are_distinct(buyers.map(buyer => buyer.name))
    and are_distinct(instructions.map(instruction => instruction.id))
}

spec fn are_distinct<T: Exact>(items: [T]) -> Bool {
  every j in 0..items.size {
    every i in 0..j { items[i] != items[j] }
  }
}

pub spec fn is_spelled_one_way(papers: Papers) -> Bool {
  have_one_spelling(papers.buyers.map(buyer => buyer.name))
    and have_one_spelling(papers.instructions.map(each => each.id))
    and have_one_spelling(grades_in(papers))
    and have_one_spelling(gardens_in(papers))
}

// If the mistake gives any places, they hold its spellings.
pub spec fn has_true_places(papers: Papers, mistake: Mistake) -> Bool {
  match mistake {
    :two_spellings(first, second, both) => has_spellings(papers, first, second, both)
    :respelled_garden(id, first, second, both) =>
      has_spellings(papers, first, second, both) and is_limit_of(papers, id, both.1)
    else => true
  }
}

// These are two spellings of one name, and each is written at its place.
spec fn has_spellings(papers: Papers, first: Text, second: Text, both: (Place, Place)) -> Bool {
  are_two_spellings(first, second)
    and name_at(papers, both.0) == first
    and name_at(papers, both.1) == second
}

// Whether the place is in the `garden_limits` of the instruction with this id.
spec fn is_limit_of(papers: Papers, id: Text, place: Place) -> Bool {
  place is :limited_garden(at, _) and name_at(papers, :instruction_id(at)) == id
}

pub spec fn has_sound_lot_lists(instruction: Instruction, catalog: [Lot]) -> Bool {
  (if instruction.lots is some(numbers) { describes_all(instruction, catalog, numbers) })
    and has_sound_preferences(instruction, catalog)
}

spec fn has_sound_preferences(instruction: Instruction, catalog: [Lot]) -> Bool {
  priced = instruction.lot_prices.map(entry => entry.lot)
  are_distinct(priced)
    and are_distinct(instruction.first_choices)
    and describes_all(instruction, catalog, priced + instruction.first_choices)
}

spec fn describes_all(instruction: Instruction, catalog: [Lot], numbers: [Count]) -> Bool {
  every number in numbers {
    catalog.any(lot => lot.number == number and instruction.describes(lot))
  }
}

pub spec fn has_sound_garden_limits(instruction: Instruction) -> Bool {
  are_distinct(instruction.limited_gardens()) and every entry in instruction.garden_limits {
    (entry.max_price is not none or entry.max_sacks is not none)
      and if instruction.gardens is some(gardens) { gardens.has(entry.garden) }
  }
}
