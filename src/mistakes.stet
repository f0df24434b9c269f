// Each reason to refuse a sale, and how it's worded.
import ./places { Place }
import ./spelling

pub type Mistake =
  | repeated_lot(number: Int)
  | repeated_buyer(name: Text)
  | repeated_instruction(id: Text)
  | unknown_buyer(instruction: Text, name: Text)
  | unknown_lot(instruction: Text, number: Int)
  | unsuitable_lot(instruction: Text, number: Int)
  | unwanted_lot(instruction: Text, number: Int)
  | repeated_lot_price(instruction: Text, number: Int)
  | repeated_first_choice(instruction: Text, number: Int)
  | repeated_garden_limit(instruction: Text, garden: Text)
  | unwanted_garden(instruction: Text, garden: Text)
  | empty_garden_limit(instruction: Text, garden: Text)
  | respelled_garden(instruction: Text, first: Text, second: Text, places: (Place, Place))
  | two_spellings(first: Text, second: Text, places: (Place, Place))
  | unknown_partner(id: Text)
  | same_buyer(first: Text, second: Text)
  | different_grades(first: Text, second: Text)

pub Mistake is Shown {
  fn text(self) -> Text {
    match self {
      :repeated_lot(number) => "lot {number} is in the catalog twice"
      :repeated_buyer(name) => "buyer \"{name}\" is listed twice"
      :repeated_instruction(id) => "two instructions have the id \"{id}\""
      :unknown_buyer(id, name) =>
        "instruction \"{id}\" is from {spelling.quoted(name)}, who isn't a listed buyer"
      :unknown_lot(id, number) =>
        "instruction \"{id}\" names lot {number}, which isn't in the catalog"
      :unsuitable_lot(id, number) =>
        "instruction \"{id}\" names lot {number}, which is of another grade or garden"
      :unwanted_lot(id, number) =>
        "instruction \"{id}\" names lot {number}, which it doesn't ask for"
      :repeated_lot_price(id, number) => "instruction \"{id}\" has lot {number} twice in lot_prices"
      :repeated_first_choice(id, number) =>
        "instruction \"{id}\" has lot {number} twice in first_choices"
      :repeated_garden_limit(id, garden) =>
        "instruction \"{id}\" has garden {spelling.quoted(garden)} twice in garden_limits"
      :unwanted_garden(id, garden) =>
        "instruction \"{id}\" limits garden {spelling.quoted(garden)}, which it doesn't ask for"
      :empty_garden_limit(id, garden) =>
        "instruction \"{id}\" has no max_price or max_sacks for garden {spelling.quoted(garden)}"
      :respelled_garden(id, first, second, (here, there)) =>
        "instruction \"{id}\" spells garden {spelling.quoted(first)} as {spelling.quoted(second)}"
          + ", at {here} and {there}"
      :two_spellings(first, second, (here, there)) =>
        "{spelling.quoted(first)} is also spelled {spelling.quoted(second)}, at {here} and {there}"
      :unknown_partner(id) => "a split names {spelling.quoted(id)}, which isn't an instruction"
      :same_buyer(first, second) =>
        "\"{first}\" and \"{second}\" can't split: they're from one buyer"
      :different_grades(first, second) =>
        "\"{first}\" and \"{second}\" can't split: their grades differ"
    }
  }
}
