import unicode
import ./paperwork { GardenLimit, LotPrice }
import ./places { Place }
import ./samples { lot, milima, order, papers }
import ./spelling
import ./values { Count }

test "each instruction is traced to its buyer" {
  expect Sale.new(papers([], [order("C1", 3.00), order("A1", 3.00)])).buyer_of == [2, 0]
  expect Sale.new(papers([], [order("Z1", 3.00)])) fails :unknown_buyer("Z1", "Z")
}

test "nothing may be listed twice" {
  expect Sale.new(papers([lot(7), lot(8), lot(7)], [])) fails :repeated_lot(7)
  expect Sale.new(papers([], [order("A1", 3.00), order("A1", 2.00)])) fails :repeated_instruction(
    "A1"
  )

  var twice = papers([], [])
  twice.buyers.push(Buyer { name: "B" })
  expect Sale.new(twice) fails :repeated_buyer("B")
}

test "a grade, a garden or a buyer has one spelling" {
  grade = Instruction { ..order("A1", 3.00), grade: "pf1" }
  expect Sale.new(papers([lot(1)], [grade])) fails :two_spellings("PF1", "pf1", _)

  garden = Instruction { ..order("A1", 3.00), gardens: ["Kangaita "] }
  expect Sale.new(papers([lot(1)], [garden])) fails :two_spellings("Kangaita", "Kangaita ", _)

  var twice = papers([], [])
  twice.buyers.push(Buyer { name: "b" })
  expect Sale.new(twice) fails :two_spellings("B", "b", _)
}

test "an accent has one encoding, but a name without it is another name" {
  joined = Lot { ..lot(1), garden: "G\u{129}thongo" }
  apart = Lot { ..lot(2), garden: "Gi\u{303}thongo" }
  expect Sale.new(papers([joined, apart], [])) fails :two_spellings(_, _, _)
  expect Sale.new(papers([joined, Lot { ..lot(2), garden: "Githongo" }], [])) succeeds
}

test "a difference that nobody can see doesn't make another grade or buyer" {
  pasted = Instruction { ..order("A1", 3.00), grade: "PF1\u{200e}" }
  expect Sale.new(papers([lot(1)], [pasted])) fails :two_spellings("PF1", "PF1\u{200e}", _)

  var twice = papers([], [])
  twice.buyers = [Buyer { name: "Nile Packers" }, Buyer { name: "Nile\u{a0}Packers" }]
  expect Sale.new(twice) fails :two_spellings("Nile Packers", "Nile\u{a0}Packers", _)
}

test "an instruction that's entered twice is refused, even with a stray space in its id" {
  twice = papers([lot(1), lot(2)], [order("A1", 3.00), order("A1 ", 3.00)])
  expect Sale.new(twice) fails :two_spellings("A1", "A1 ", _)
}

// Each pair of places where the papers can have the same name.
type Places = lot_grades | order_grade | lot_gardens | order_garden | buyer_names | order_ids

fn papers_naming(places: Places, first: Name, second: Name) -> Papers {
  var both = papers([lot(1), lot(2)], [order("A1", 3.00), order("A2", 3.00)])
  match places {
    :lot_grades | :order_grade => both.lots[0].grade = first
    :lot_gardens | :order_garden => both.lots[0].garden = first
    :buyer_names => both.buyers[1].name = first
    :order_ids => both.instructions[0].id = first
  }

  match places {
    :lot_grades => both.lots[1].grade = second
    :order_grade => both.instructions[1].grade = second
    :lot_gardens => both.lots[1].garden = second
    :order_garden => both.instructions[1].gardens = [second]
    :buyer_names => both.buyers[2].name = second
    :order_ids => both.instructions[1].id = second
  }

  both
}

const spaces: List<Text> = [" ", "  ", "\t", "\u{a0}", "\u{2009}", "\u{202f}", "\u{3000}"]

const unseen: List<Char> = [
  '\u{0}', '\u{1f}', '\u{7f}', '\u{9d}', '\u{ad}', '\u{34f}', '\u{200b}', '\u{200d}', '\u{200e}',
  '\u{202a}', '\u{fe0f}', '\u{feff}',
]

test "no spacing or unseen character makes another name" (
  places: Places,
  space: u8,
  marks: List<(u8, u8)>,
) {
  var chars = "Gi\u{303}thongo{spaces[Int(space) % spaces.size]}Estate".char_list()
  for (at, mark) in marks {
    chars.insert(Int(at) % (chars.size + 1), unseen[Int(mark) % unseen.size])
  }

  pasted = chars.map(char => "{char}").join("")
  both = papers_naming(places, "G\u{129}thongo Estate", pasted)
  expect Sale.new(both) fails :two_spellings("G\u{129}thongo Estate", _, _)
}

test "names that can be told apart are different names" {
  other = each("Githongo Estates", "Githongo Estate 2", "GithongoEstate", "G\u{129}thongo Estate")
  expect Sale.new(papers_naming(each(Places.all), "Githongo Estate", other)) succeeds
}

// Each row has ways to write one thing, and no two rows are for the same thing.
const ways_to_write: List<List<Text>> = [
  ["'", "`", "\u{b4}", "\u{2bc}", "\u{2018}", "\u{2019}", "\u{ff07}", "\u{ff40}", "\u{1ffd}"],
  [
    "-",
    "\u{2010}",
    "\u{2011}",
    "\u{2012}",
    "\u{2013}",
    "\u{2014}",
    "\u{2015}",
    "\u{2212}",
    "\u{ff0d}",
  ],
  [" ", "\u{a0}", "\u{2800}", " \u{2800}", "\u{2800}\u{200b}\u{2800}"],
  ["'n", "\u{2019}N", "\u{149}"],
  ["e", "E", "\u{ff45}", "\u{ff25}\u{200e}"],
  ["\u{e9}", "E\u{301}", "\u{ff45}\u{301}", "\u{ff25}\u{200d}\u{301}"],
  ["1", "\u{ff11}"],
  ["i", "I", "\u{131}", "\u{130}", "I\u{307}", "i\u{307}", "\u{ff29}\u{307}", "I\u{200d}\u{307}"],
  ["\u{ed}", "\u{cd}", "\u{131}\u{301}", "\u{130}\u{301}"],
  ["\u{1ecb}", "\u{131}\u{323}", "\u{130}\u{323}", "\u{1eca}\u{307}", "I\u{307}\u{323}"],
  // A dot is an accent on any other letter, or on top of another accent.
  ["\u{117}", "E\u{307}"],
  ["ie", "\u{130}E"],
  ["i\u{117}", "\u{131}e\u{307}"],
  ["\u{ed}\u{307}"],
  // These only resemble something above, and aren't guessed at.
  ["\u{201b}"],
  ["\u{2032}"],
  ["\u{2043}"],
  ["\u{fe63}"],
  ["--"],
  ["\u{2801}"],
  ["\u{435}"],
  ["\u{b9}"],
]

test "no mix of the ways to write a name makes another name" (
  places: Places,
  picks: List<(u8, u8, u8)>,
) {
  var first = "X", second = "x"
  for (row, one, other) in picks {
    ways = ways_to_write[Int(row) % ways_to_write.size]
    first.add(ways[Int(one) % ways.size])
    second.add(ways[Int(other) % ways.size])
  }

  expect Sale.new(papers_naming(places, first, second)) fails :two_spellings(first, second, _)
}

test "two names are spellings of one just if they write the same thing" {
  for row in ways_to_write {
    for one in row {
      for other in ways_to_write.flat_map(ways => ways).filter(way => way != one) {
        both = papers_naming(:lot_gardens, "x{one}x", "x{other}x")
        expect (refusal(both) is not none) == row.has(other)
      }
    }
  }
}

test "each full-width character is a spelling of its ordinary one" {
  for offset in 0..=0xff5e - 0xff01 {
    ordinary = try Char.of(u32(0x21 + offset))
    wide = try Char.of(u32(0xff01 + offset))
    expect Sale.new(papers_naming(:order_ids, "{ordinary}", "{wide}")) fails :two_spellings(_, _, _)
  }
}

test "every letter is a spelling of its capital and its small form, in any script" {
  for code in 0..0x20000 {
    letter = Char.of(u32(code)) else continue
    if not (unicode.is_lower(letter) or unicode.is_upper(letter)) { continue }
    key = spelling.key("{letter}")
    expect spelling.key(unicode.upper("{letter}")) == key
    expect spelling.key(unicode.lower("{letter}")) == key
    expect spelling.key("{unicode.lower_char(letter)}") == key
  }
}

// Each name in these papers is its own place in their JSON, such as "lots[1].garden".
fn signposted_papers() -> Papers {
  lots = List.filled_by(2, at => Lot {
    ..lot(at + 1),
    garden: "lots[{at}].garden",
    grade: "lots[{at}].grade",
  })

  var instructions = List.filled_by(3, at => Instruction {
    ..order("instructions[{at}].id", 3.00),
    buyer: "buyers[{at}].name",
    grade: "instructions[{at}].grade",
    gardens: ["instructions[{at}].gardens[0]", "instructions[{at}].gardens[1]"],
    garden_limits: List.filled_by(2, entry => GardenLimit {
      garden: "instructions[{at}].garden_limits[{entry}].garden",
      max_sacks: 40,
    }),
  })

  instructions[1].gardens = none
  Papers { lots, buyers: instructions.map(each => Buyer { name: each.buyer }), instructions }
}

test "wherever two spellings are written, the refusal gives the place of each" {
  kind = each(".name", ".id", ".grade", ".garden")
  source = json.encode(signposted_papers())
  paths = source.split('"').filter(piece => piece.contains(kind))
  expect paths.size >= 3
  for upper in paths {
    for lower in paths.filter(path => path != upper) {
      respelled = json.decode<Papers>(source.replace(upper, "TEA").replace(lower, "tea"))
      mistake = try refusal(respelled)
      expect "{mistake}".ends_with("\"tea\", at {upper} and {lower}")
        or "{mistake}".ends_with("\"TEA\", at {lower} and {upper}")
    }
  }
}

test "a named lot has to be in the catalog, and be the tea that's asked for" {
  either = Instruction { ..order("A1", 3.00), lots: [1, 2] }
  expect either.asks_for(lot(2)) and not either.asks_for(lot(3))
  expect Sale.new(papers([lot(1)], [either])) fails :unknown_lot("A1", 2)

  dust = Lot { ..lot(2), grade: "D1" }
  expect Sale.new(papers([lot(1), dust], [either])) fails :unsuitable_lot("A1", 2)
}

test "a split joins different buyers' instructions for one grade" {
  dust = Instruction { ..order("C1", 3.00), grade: "D1" }
  orders = [order("A1", 3.00), order("A2", 3.00), order("B1", 3.00), dust]
  expect Sale.new(papers([], orders, [["B1", "A2"]])).splits == [[2, 1]]
  expect Sale.new(papers([], orders, [["B1", "A3"]])) fails :unknown_partner("A3")
  expect Sale.new(papers([], orders, [["B1", "B1"]])) fails :same_buyer("B1", "B1")
  expect Sale.new(papers([], orders, [["A1", "B1", "A2"]])) fails :same_buyer("A1", "A2")
  expect Sale.new(papers([], orders, [["A1", "C1"]])) fails :different_grades("A1", "C1")
}

const written = `{"lots": [{"number": 1, "garden": "Kangaita", "grade": "PF1", "sacks": 40, `
  + `"kg_per_sack": 50, "reserve": 2.00}], "buyers": [{"name": "A", "spending_limit": 9000}], `
  + `"instructions": [{"id": "A1", "buyer": "A", "grade": "PF1", "gardens": ["Milima"], `
  + `"sacks": 80, "max_price": 3.10, "budget": 5000}]}`

test "a sale is read from JSON" {
  sale = Sale.from_json(written)
  expect sale.lots == [lot(1)]
  expect sale.buyers == [Buyer { name: "A", spending_limit: 9000 }]
  expect sale.instructions == [Instruction { ..order("A1", 3.10, 80, 5000), gardens: ["Milima"] }]
}

test "a buyer's rate is read from JSON, and 0 isn't the same as none" {
  (given, rate): (Str, Rate?) = each(("0", 0), ("0.5", 0.5), ("100", 100), ("null", none))
  sale = Sale.from_json(written.replace("9000", `9000, "brokerage": ` + given))
  expect sale.buyers[0].brokerage == rate
}

test "a value that makes no sense is refused as it's read" {
  (good, bad) = each(
    ("40", "0"),
    ("50,", "50.5,"),
    ("2.00", "0"),
    ("3.10", "3.105"),
    ("5000", "-1"),
    ("5000", "1e30"),
    (`"A1"`, `" "`),
    (`["Milima"]`, "[]"),
    ("spending_limit", "spend_limit"),
    ("5000", `5000, "budget": 6000`),
    ("5000", `5000, "max_lots": 0`),
    ("5000", `5000, "max_lot": 1`),
    ("5000", `5000, "lots": []`),
    (`"buyers"`, `"splits": [["A1"]], "buyers"`),
  )
  expect Sale.from_json(written.replace(good, bad)) fails json.Error { .. }
}

fn refusal(given: Papers) -> Mistake? {
  _ = Sale.new(given) catch mistake { return mistake }
  none
}

test "a lot has one price, and has to be one that the instruction asks for" {
  lots = [lot(1), milima(2), Lot { ..lot(3), grade: "BP1" }, lot(5)]
  (numbers, mistake): (List<Count>, Mistake) = each(
    ([2], :unwanted_lot("A", 2)),
    ([3], :unwanted_lot("A", 3)),
    ([1, 4], :unknown_lot("A", 4)),
    ([1, 5, 1], :repeated_lot_price("A", 1)),
  )
  lot_prices = numbers.map(number => LotPrice { lot: number, max_price: 2.50 })
  choosy = Instruction { ..order("A", 3.00), gardens: ["Kangaita"], lot_prices }
  expect refusal(papers(lots, [choosy])) == mistake
}

test "a price doesn't add a lot to those that an instruction names" {
  only_first = Instruction {
    ..order("A", 3.00),
    lots: [1],
    lot_prices: [LotPrice { lot: 2, max_price: 2.50 }],
  }

  expect refusal(papers([lot(1), lot(2)], [only_first])) == :unwanted_lot("A", 2)
}

fn pricing(id: Name, gardens: [Name]) -> Instruction {
  garden_limits = gardens.map(garden => GardenLimit { garden, max_price: 2.50 })
  Instruction { ..order(id, 3.00), garden_limits }
}

test "a garden has one entry, and has to be one that the instruction asks for" {
  (limited, mistake): (List<Name>, Mistake) = each(
    (["Milima"], :unwanted_garden("A", "Milima")),
    (["Kangaita", "Gitugi"], :unwanted_garden("A", "Gitugi")),
    (["Kangaita", "Kangaita"], :repeated_garden_limit("A", "Kangaita")),
    (
      ["kangaita"],
      :respelled_garden("A", "Kangaita", "kangaita", (:lot_garden(0), :limited_garden(0, 0))),
    ),
  )
  choosy = Instruction { ..pricing("A", limited), gardens: ["Kangaita"] }
  expect refusal(papers([lot(1), milima(2)], [choosy])) == mistake
}

test "a limited garden has one spelling, even if no lot has it" {
  later = Instruction { ..order("C", 3.00), gardens: ["Gitugi"] }
  (orders, here, there): (List<Instruction>, Place, Place) = each(
    ([pricing("B", ["Gitugi", "gitugi"])], :limited_garden(0, 0), :limited_garden(0, 1)),
    (
      [pricing("A", ["Gitugi"]), pricing("B", ["gitugi"])],
      :limited_garden(0, 0),
      :limited_garden(1, 0),
    ),
    ([pricing("B", ["gitugi"]), later], :wanted_garden(1, 0), :limited_garden(0, 0)),
  )
  expect refusal(papers([], orders)) == :respelled_garden("B", "Gitugi", "gitugi", (here, there))
}

test "the second place is in the instruction that's blamed, even if another has that spelling" {
  orders = [Instruction { ..order("A", 3.00), gardens: ["kangaita"] }, pricing("B", ["kangaita"])]
  expect refusal(papers([lot(1)], orders))
    == :respelled_garden("B", "Kangaita", "kangaita", (:lot_garden(0), :limited_garden(1, 0)))
}

test "an instruction isn't blamed for the catalog's two spellings" {
  lots = [Lot { ..lot(1), garden: "kangaita" }, lot(2)]
  expect refusal(papers(lots, [pricing("A", ["Kangaita"])]))
    == :two_spellings("kangaita", "Kangaita", (:lot_garden(0), :lot_garden(1)))
}

test "a garden's entry needs a limit" {
  vague = Instruction { ..order("A", 3.00), garden_limits: [GardenLimit { garden: "Kangaita" }] }
  expect refusal(papers([lot(1)], [vague])) == :empty_garden_limit("A", "Kangaita")
}

test "a first choice is named once, and has to be a lot that the instruction asks for" {
  lots = [lot(1), milima(2), Lot { ..lot(3), grade: "BP1" }, lot(5)]
  (first_choices, mistake): (List<Count>, Mistake) = each(
    ([2], :unwanted_lot("A", 2)),
    ([3], :unwanted_lot("A", 3)),
    ([4], :unknown_lot("A", 4)),
    ([1, 5], :unwanted_lot("A", 5)),
    ([1, 1], :repeated_first_choice("A", 1)),
  )
  choosy = Instruction { ..order("A", 3.00), lots: [1], first_choices }
  expect refusal(papers(lots, [choosy])) == mistake
}
