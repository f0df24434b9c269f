// Makes a sale from papers that agree with one another, and refuses any others.
part sale_terms

import json
import ./checks {
  has_no_repeats, has_sound_garden_limits, has_sound_lot_lists, has_true_places, is_spelled_one_way,
}
import ./mistakes { Mistake }
import ./paperwork { Buyer, Instruction, Lot, Papers, Split }
import ./values { Name, Rate }

// Papers that agree with one another. From here on, a buyer or an instruction is known by its
// position in these lists.
pub type Sale {
  pub readonly lots: List<Lot>,
  pub readonly buyers: List<Buyer>,
  pub readonly instructions: List<Instruction>,
  pub readonly buyer_of: List<Size>,      // The buyer who left each instruction.
  pub readonly splits: List<List<Size>>,  // The instructions in each split.

  // The same splits as the papers wrote them, so that claims can go by the ids.
  pub readonly written_splits: ProofOnly<List<Split>>,
}
  claim has_no_repeats(@lots, @buyers, @instructions)
  claim @splits.size == @written_splits.size and every at, partners in @splits {
    are_positions_of(@instructions, partners, @written_splits[at])
  }
  claim @buyer_of.size == @instructions.size
  claim every at, buyer in @buyer_of {
    buyer < @buyers.size and @buyers[buyer].name == @instructions[at].buyer
  }
  claim every partners in @splits {
    (every at in partners { at < @buyer_of.size }) and every j in 0..partners.size {
      every i in 0..j { @buyer_of[partners[i]] != @buyer_of[partners[j]] }
    }
  }

pub fn Sale.new(papers: Papers) -> Sale fails Mistake {
  claim succeeds == is_in_order(papers)
  claim if succeeds { result.is_from(papers) }
  claim if fails Mistake(mistake) { has_true_places(papers, mistake) }

  // A refusal names only the first mistake, so reordering the checks would change what it says.
  checks.check_repeats(papers)
  checks.check_spellings(papers)
  resolve_references(papers)
}

// Unknown fields are refused, since a misspelled limit would otherwise be no limit.
pub fn Sale.from_json(source: [u8]) -> Sale fails Mistake | json.Error {
  claim if succeeds {
    json.decode_strict<Papers>(source) returns papers and result.is_from(papers)
  }

  Sale.new(json.decode_strict<Papers>(source))
}

// Looks up the lots, gardens, buyers and partners that the instructions and the splits refer to.
fn resolve_references(papers: Papers) -> Sale fails Mistake {
  proved require has_no_repeats(papers.lots, papers.buyers, papers.instructions)
  claim succeeds == has_sound_references(papers)
  claim if succeeds { result.is_from(papers) }
  claim never fails :two_spellings(_, _, _) | :respelled_garden(_, _, _, _)

  Papers { lots, buyers, instructions, .. } = papers
  checks.check_lot_lists(lots, instructions)
  checks.check_garden_limits(instructions)

  buyer_of = find_buyers(buyers, instructions)
  var splits = List<List<Size>>()
  for split in papers.splits { splits.push(find_partners(instructions, split)) }

  Sale { lots, buyers, instructions, buyer_of, splits, written_splits: proof_only(papers.splits) }
}

fn find_buyers(buyers: [Buyer], instructions: [Instruction]) -> List<Size> fails Mistake {
  claim if succeeds {
    result.size == instructions.size and every at, buyer in result {
      buyer < buyers.size and buyers[buyer].name == instructions[at].buyer
    }
  }

  claim succeeds == every each in instructions { buyers.any(buyer => buyer.name == each.buyer) }

  var found = List<Size>()
  for instruction in instructions {
    position = buyers.find_where(buyer => buyer.name == instruction.buyer)
      else fail :unknown_buyer(instruction.id, instruction.buyer)
    found.push(position)
  }

  found
}

fn find_partners(instructions: [Instruction], ids: [Name]) -> List<Size> fails Mistake {
  claim if succeeds {
    are_positions_of(instructions, result, ids) and every j in 0..result.size {
      every i in 0..j {
        instructions[result[i]].buyer != instructions[result[j]].buyer
      }
    }
  }

  claim succeeds == can_split(instructions, ids)

  var partners = List<Size>()
  for done, id in ids {
    invariant partners.size == done and every at, partner in partners {
      instructions.find_where(each => each.id == ids[at]) == partner
    }

    position = instructions.find_where(each => each.id == id) else fail :unknown_partner(id)
    joining = instructions[position]
    for partner in partners {
      earlier = instructions[partner]
      if earlier.buyer == joining.buyer { fail :same_buyer(earlier.id, id) }
      if earlier.grade != joining.grade { fail :different_grades(earlier.id, id) }
    }

    partners.push(position)
  }

  partners
}
