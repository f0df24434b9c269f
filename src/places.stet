// Where a name is written in the papers. Positions count from 0.
pub type Place =
  | lot_garden(lot: Size)
  | lot_grade(lot: Size)
  | buyer_name(buyer: Size)
  | instruction_id(instruction: Size)
  | instruction_grade(instruction: Size)
  | wanted_garden(instruction: Size, entry: Size)
  | limited_garden(instruction: Size, entry: Size)

// A place is shown as its path in the JSON, as that of a bad value is.
pub Place is Shown {
  fn text(self) -> Text {
    match self {
      :lot_garden(at) => "lots[{at}].garden"
      :lot_grade(at) => "lots[{at}].grade"
      :buyer_name(at) => "buyers[{at}].name"
      :instruction_id(at) => "instructions[{at}].id"
      :instruction_grade(at) => "instructions[{at}].grade"
      :wanted_garden(at, entry) => "instructions[{at}].gardens[{entry}]"
      :limited_garden(at, entry) => "instructions[{at}].garden_limits[{entry}].garden"
    }
  }
}
