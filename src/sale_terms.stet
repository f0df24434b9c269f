// The terms in which the claims about making a sale are written. None of this runs.
part of sale

// The rate that an instruction's purchases are charged at. The claims use this, and the code uses
// `Buyer.rate`.
pub spec fn Sale.rate_for(self, at: Int) -> Rate {
  require 0 <= at < @instructions.size

  if @buyers[@buyer_of[at]].brokerage is some(rate) { rate } else { 0 }
}

// Whether these are the positions of the instructions with these ids, in the same order.
pub spec fn are_positions_of(instructions: [Instruction], positions: [Size], ids: [Name]) -> Bool {
  positions.size == ids.size and every at, position in positions {
    position < instructions.size and instructions[position].id == ids[at]
  }
}

spec fn Sale.is_from(self, papers: Papers) -> Bool {
  @lots == papers.lots
    and @buyers == papers.buyers
    and @instructions == papers.instructions
    and @written_splits == papers.splits
}

// The papers have none of the mistakes for which a sale is refused.
spec fn is_in_order(papers: Papers) -> Bool {
  has_no_repeats(papers.lots, papers.buyers, papers.instructions)
    and is_spelled_one_way(papers)
    and has_sound_references(papers)
}

spec fn has_sound_references(papers: Papers) -> Bool {
  Papers { lots, buyers, instructions, splits } = papers
  (every each in instructions { has_sound_lot_lists(each, lots) })
    and (every each in instructions { has_sound_garden_limits(each) })
    and (every each in instructions { buyers.any(buyer => buyer.name == each.buyer) })
    and every ids in splits { can_split(instructions, ids) }
}

// The ids are those of instructions for one grade, each from a different buyer.
spec fn can_split(instructions: [Instruction], ids: [Name]) -> Bool {
  every j in 0..ids.size {
    instructions.find_where(each => each.id == ids[j]) is some(second) and every i in 0..j {
      instructions.find_where(each => each.id == ids[i]) is some(first)
        and instructions[first].buyer != instructions[second].buyer
        and instructions[first].grade == instructions[second].grade
    }
  }
}
