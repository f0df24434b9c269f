// The terms in which the claims about the papers are written. None of this runs.
part of sale

// The tea that an instruction is for. The claims use this and the code uses `asks_for`, so that one
// slip can't change both.
pub spec fn Instruction.describes(self, lot: Lot) -> Bool {
  lot.grade == @grade
    and (if @gardens is some(gardens) { gardens.has(lot.garden) })
    and (if @lots is some(numbers) { numbers.has(lot.number) })
}
