// Which spellings are of one name, and so refuse a sale that has both.
import ./paperwork { Buyer, GardenLimit, Instruction, Lot, Papers }
import ./sale { Sale }
import ./samples { lot, order, papers, refusal }
import ./values { Name }

// Two fields that hold the same kind of name. Every field whose spelling is checked is in one of
// these pairs, and an instruction's grade or garden is paired with a lot's.
type FieldPair =
  | lot_grades
  | order_grade
  | lot_gardens
  | order_garden
  | garden_limit
  | buyer_names
  | order_ids

fn papers_naming(fields: FieldPair, first: Name, second: Name) -> Papers {
  var both = papers([lot(1), lot(2)], [order("A1", 3.00), order("A2", 3.00)])
  match fields {
    :lot_grades | :order_grade => both.lots[0].grade = first
    :lot_gardens | :order_garden | :garden_limit => both.lots[0].garden = first
    :buyer_names => both.buyers[1].name = first
    :order_ids => both.instructions[0].id = first
  }

  match fields {
    :lot_grades => both.lots[1].grade = second
    :order_grade => both.instructions[1].grade = second
    :lot_gardens => both.lots[1].garden = second
    :order_garden => both.instructions[1].gardens = [second]
    :garden_limit =>
      both.instructions[1].garden_limits = [GardenLimit { garden: second, max_sacks: 40 }]
    :buyer_names => both.buyers[2].name = second
    :order_ids => both.instructions[1].id = second
  }

  both
}

fn expect_one_name(fields: FieldPair, first: Name, second: Name) {
  both = papers_naming(fields, first, second)
  if fields is :garden_limit {
    expect Sale.new(both) fails :respelled_garden("A2", first, second, _)
  } else {
    expect Sale.new(both) fails :two_spellings(first, second, _)
  }
}

test "a grade, a garden or a buyer has one spelling" {
  grade = Instruction { ..order("A1", 3.00), grade: "pf1" }
  expect Sale.new(papers([lot(1)], [grade])) fails :two_spellings("PF1", "pf1", _)

  garden = Instruction { ..order("A1", 3.00), gardens: ["Kangaita "] }
  expect Sale.new(papers([lot(1)], [garden])) fails :two_spellings("Kangaita", "Kangaita ", _)

  var twice = papers([], [])
  twice.buyers.push(Buyer { name: "b" })
  expect Sale.new(twice) fails :two_spellings("B", "b", _)
}

test "an accent has one encoding, but a name without it is another name" {
  joined = Lot { ..lot(1), garden: "G\u{129}thongo" }
  apart = Lot { ..lot(2), garden: "Gi\u{303}thongo" }
  expect Sale.new(papers([joined, apart], [])) fails :two_spellings(_, _, _)
  expect Sale.new(papers([joined, Lot { ..lot(2), garden: "Githongo" }], [])) succeeds
}

test "a difference that nobody can see doesn't make another grade or buyer" {
  pasted = Instruction { ..order("A1", 3.00), grade: "PF1\u{200e}" }
  expect Sale.new(papers([lot(1)], [pasted])) fails :two_spellings("PF1", "PF1\u{200e}", _)

  var twice = papers([], [])
  twice.buyers = [Buyer { name: "Nile Packers" }, Buyer { name: "Nile\u{a0}Packers" }]
  expect Sale.new(twice) fails :two_spellings("Nile Packers", "Nile\u{a0}Packers", _)
}

test "an instruction that's entered twice is refused, even with a stray space in its id" {
  twice = papers([lot(1), lot(2)], [order("A1", 3.00), order("A1 ", 3.00)])
  expect Sale.new(twice) fails :two_spellings("A1", "A1 ", _)
}

test "names that can be told apart are different names" {
  other = each("Githongo Estates", "Githongo Estate 2", "GithongoEstate", "G\u{129}thongo Estate")
  expect Sale.new(papers_naming(each(FieldPair.all), "Githongo Estate", other)) succeeds
}

const spaces: List<Text> = [" ", "  ", "\t", "\u{a0}", "\u{2009}", "\u{202f}", "\u{3000}"]

const unseen: List<Char> = [
  '\u{0}', '\u{1f}', '\u{7f}', '\u{9d}', '\u{ad}', '\u{34f}', '\u{200b}', '\u{200d}', '\u{200e}',
  '\u{202a}', '\u{fe0f}', '\u{feff}',
]

test "no spacing or unseen character makes another name" (
  fields: FieldPair,
  space: u8,
  marks: List<(u8, u8)>,
) {
  var chars = "Gi\u{303}thongo{spaces[Int(space) % spaces.size]}Estate".char_list()
  for (at, mark) in marks {
    chars.insert(Int(at) % (chars.size + 1), unseen[Int(mark) % unseen.size])
  }

  pasted = chars.map(char => "{char}").join("")
  expect_one_name(fields, "G\u{129}thongo Estate", pasted)
}

// Each row has ways to write one thing, and no two rows are for the same thing.
const ways_to_write: List<List<Text>> = [
  ["'", "`", "\u{b4}", "\u{2bc}", "\u{2018}", "\u{2019}", "\u{ff07}", "\u{ff40}", "\u{1ffd}"],
  [
    "-",
    "\u{2010}",
    "\u{2011}",
    "\u{2012}",
    "\u{2013}",
    "\u{2014}",
    "\u{2015}",
    "\u{2212}",
    "\u{ff0d}",
  ],
  [" ", "\u{a0}", "\u{2800}", " \u{2800}", "\u{2800}\u{200b}\u{2800}"],
  ["'n", "\u{2019}N", "\u{149}"],
  ["e", "E", "\u{ff45}", "\u{ff25}\u{200e}"],
  ["\u{e9}", "E\u{301}", "\u{ff45}\u{301}", "\u{ff25}\u{200d}\u{301}"],
  ["1", "\u{ff11}"],
  ["i", "I", "\u{131}", "\u{130}", "I\u{307}", "i\u{307}", "\u{ff29}\u{307}", "I\u{200d}\u{307}"],
  ["\u{ed}", "\u{cd}", "\u{131}\u{301}", "\u{130}\u{301}"],
  ["\u{1ecb}", "\u{131}\u{323}", "\u{130}\u{323}", "\u{1eca}\u{307}", "I\u{307}\u{323}"],
  // A dot is an accent on any other letter, or on top of another accent.
  ["\u{117}", "E\u{307}"],
  ["ie", "\u{130}E"],
  ["i\u{117}", "\u{131}e\u{307}"],
  ["\u{ed}\u{307}"],
  // These only resemble something above, and aren't guessed at.
  ["\u{201b}"],
  ["\u{2032}"],
  ["\u{2043}"],
  ["\u{fe63}"],
  ["--"],
  ["\u{2801}"],
  ["\u{435}"],
  ["\u{b9}"],
]

test "no mix of the ways to write a name makes another name" (
  fields: FieldPair,
  picks: List<(u8, u8, u8)>,
) {
  var first = "X", second = "x"
  for (row, one, other) in picks {
    ways = ways_to_write[Int(row) % ways_to_write.size]
    first.add(ways[Int(one) % ways.size])
    second.add(ways[Int(other) % ways.size])
  }

  expect_one_name(fields, first, second)
}

test "two names are spellings of one just if they write the same thing" {
  for row in ways_to_write {
    for one in row {
      for other in ways_to_write.flat_map(ways => ways).filter(way => way != one) {
        both = papers_naming(:lot_gardens, "x{one}x", "x{other}x")
        expect (refusal(both) is not none) == row.has(other)
      }
    }
  }
}

test "each full-width character is a spelling of its ordinary one" {
  for offset in 0..=0xff5e - 0xff01 {
    ordinary = try Char.of(u32(0x21 + offset))
    wide = try Char.of(u32(0xff01 + offset))
    expect Sale.new(papers_naming(:order_ids, "{ordinary}", "{wide}")) fails :two_spellings(_, _, _)
  }
}

test "every letter is a spelling of its capital and its small form, in any script" {
  for code in 0..0x20000 {
    letter = Char.of(u32(code)) else continue
    if not (unicode.is_lower(letter) or unicode.is_upper(letter)) { continue }
    expected = key("{letter}")
    expect key(unicode.upper("{letter}")) == expected
    expect key(unicode.lower("{letter}")) == expected
    expect key("{unicode.lower_char(letter)}") == expected
  }
}
