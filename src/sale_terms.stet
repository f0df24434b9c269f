// The terms in which the claims about the papers are written. None of this runs.
part of sale

// The tea that an instruction is for. The claims use this and the code uses `asks_for`, so that one
// slip can't change both.
pub spec fn Instruction.describes(self, lot: Lot) -> Bool {
  lot.grade == @grade
    and (if @gardens is some(gardens) { gardens.has(lot.garden) })
    and (if @lots is some(numbers) { numbers.has(lot.number) })
}

// With no repeats, a lot's number, a buyer's name or an instruction's id stands for one position.
pub spec fn has_no_repeats(lots: [Lot], buyers: [Buyer], instructions: [Instruction]) -> Bool {
  are_distinct(lots.map(lot => lot.number))
    and are_distinct(buyers.map(buyer => buyer.name))
    and are_distinct(instructions.map(instruction => instruction.id))
}

spec fn are_distinct<T: Exact>(items: [T]) -> Bool {
  every j in 0..items.size {
    every i in 0..j { items[i] != items[j] }
  }
}

// Whether these are the positions of the instructions with these ids, in the same order.
pub spec fn are_positions_of(instructions: [Instruction], positions: [Size], ids: [Name]) -> Bool {
  positions.size == ids.size and every at, position in positions {
    position < instructions.size and instructions[position].id == ids[at]
  }
}
