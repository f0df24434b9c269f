// Finds the grades and gardens that instructions ask for in vain. They don't refuse a sale, since a
// name may be right and just have no lots this time.
import ./paperwork { Instruction, Lot }
import ./sale { Sale }
import ./spelling
import ./values { Name }

pub type Warning =
  | unknown_grade(instruction: Text, name: Text)
  | unknown_garden(instruction: Text, name: Text)

pub Warning is Shown {
  fn text(self) -> Text {
    match self {
      :unknown_grade(id, name) =>
        "instruction \"{id}\" asks for grade {spelling.quoted(name)}, which no lot has"
      :unknown_garden(id, name) =>
        "instruction \"{id}\" asks for garden {spelling.quoted(name)}, which no lot has"
    }
  }
}

pub fn find(sale: Sale) -> List<Warning> {
  claim result == sale.instructions.flat_map(each => warnings_due(sale.lots, each))

  grades = Set<Text>.of(sale.lots.map(lot => lot.grade))
  gardens = Set<Text>.of(sale.lots.map(lot => lot.garden))
  var found = List<Warning>()
  for done, instruction in sale.instructions {
    invariant found == sale.instructions[..done].flat_map(each => warnings_due(sale.lots, each))

    Instruction { id, grade, .. } = instruction
    if not grades.has(grade) { found.push(:unknown_grade(id, grade)) }

    var named = List<Name>()
    if instruction.gardens is some(wanted) { named.extend(wanted) }
    named.extend(instruction.garden_limits.map(entry => entry.garden))

    spec before = found
    var seen = Set<Text>()
    for at, garden in named {
      invariant every name: Text {
        seen.has(name) == any earlier in 0..at { named[earlier] == name }
      }

      invariant found == before + gardens_due(sale.lots, id, named[..at])

      if seen.add(garden) and not gardens.has(garden) { found.push(:unknown_garden(id, garden)) }
    }
  }

  found
}

// The grade comes first, then `gardens` and then `garden_limits`, as written.
spec fn warnings_due(lots: [Lot], instruction: Instruction) -> [Warning] {
  Instruction { id, grade, .. } = instruction
  for_gardens = gardens_due(lots, id, instruction.wanted_gardens() + instruction.limited_gardens())
  if lots.any(lot => lot.grade == grade) { return for_gardens }
  [Warning.unknown_grade(id, grade)] + for_gardens
}

// A garden that no lot has is warned of once, where it's first named.
spec fn gardens_due(lots: [Lot], id: Text, named: [Name]) -> [Warning] {
  last = named.last() else return []
  earlier = named[..named.size - 1]
  is_due = not earlier.has(last) and not lots.any(lot => lot.garden == last)
  gardens_due(lots, id, earlier) + if is_due { [Warning.unknown_garden(id, last)] } else { [] }
}
