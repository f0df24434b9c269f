// These tests run the real main on a simulated machine.
import teabids { Buyer, Instruction, Lot, Name, Papers }
import server/scenarios { CommandResult, run_command }
import ../samples { lot, order, papers }

const example: [u8] = embed "../../examples/sale.json"
const example_report: [u8] = embed "../../examples/sale.out"

fn with_tool(scene: fn()) {
  scenarios.run(main, autostart: false, files: [("sale.json", example.utf8_lossy())], scene)
}

fn example_with(good: Str, bad: Str) -> Text { example.utf8_lossy().replace(good, bad) }

test "the example sale is read from a file or from standard input" with scenarios {
  with_tool(() => {
    expected = CommandResult { stdout: example_report.utf8_lossy() }
    expect run_command("sale.json") == expected
    expect run_command("-", input: example.utf8_lossy()) == expected
  })
}

test "the results can be printed as JSON" with scenarios {
  with_tool(() => {
    printed = run_command("--json sale.json").stdout
    expect json.decode_strict<Results>(printed) == Results.of(Sale.from_json(example))
    expect printed.contains(
      `{"buyer":"Pwani Blends","instruction":"pwani-1","sacks":40,"cost":5424.00}`
    )
  })
}

test "an empty section says so" with scenarios {
  with_tool(() => {
    expect run_command("-", input: `{"lots": [], "buyers": [], "instructions": []}`).stdout
      == "Sold lots: none\n\nUnsold lots: none\n\nUnfilled instructions: none\n"
  })
}

test "a mistake in the sale is named, and nothing is sold" with scenarios {
  with_tool(() => {
    expect run_command("-", input: example_with("102", "101"))
      == CommandResult { exit_code: 1, stderr: "teabids: lot 101 is in the catalog twice\n" }
    expect run_command("-", input: example_with("2.45", "0")) == CommandResult {
      exit_code: 1,
      stderr: "teabids: \"lots[2].reserve\": must be at least 0.01\n",
    }
  })
}

test "each kind of mistake says which papers to mend" with scenarios {
  (good, bad, message) = each(
    (`"name": "Pwani Blends"`, `"name": "Baraka Teas"`, `buyer "Baraka Teas" is listed twice`),
    ("baraka-2", "baraka-1", `two instructions have the id "baraka-1"`),
    (
      `"name": "Pwani Blends"`,
      `"name": "Pwani"`,
      `instruction "pwani-1" is from "Pwani Blends", who isn't a listed buyer`,
    ),
    (
      `"nile-1",`,
      `"nile-1", "lots": [99],`,
      `instruction "nile-1" names lot 99, which isn't in the catalog`,
    ),
    (
      `"Gitugi", "Milima"]`,
      `"Gitugi"], "lots": [103]`,
      `instruction "baraka-1" names lot 103, which is of another grade or garden`,
    ),
    (
      "Kapchorua",
      "MILIMA",
      `"Milima" is also spelled "MILIMA", at lots[2].garden and lots[3].garden`,
    ),
    (
      "Kapchorua",
      `Milima\u200e`,
      `"Milima" is also spelled "Milima<U+200E>", at lots[2].garden and lots[3].garden`,
    ),
    (
      `"buyer": "Pwani Blends"`,
      `"buyer": "Pwani\u00a0Blends"`,
      `instruction "pwani-1" is from "Pwani<U+00A0>Blends", who isn't a listed buyer`,
    ),
    (`-1"]]`, `-1\u200b"]]`, `a split names "pwani-1<U+200B>", which isn't an instruction`),
    (`"pwani-1"]]`, `"pwani-3"]]`, `a split names "pwani-3", which isn't an instruction`),
    (`"pwani-1"]]`, `"nile-1"]]`, `"nile-2" and "nile-1" can't split: they're from one buyer`),
    (`"pwani-1"]]`, `"pwani-2"]]`, `"nile-2" and "pwani-2" can't split: their grades differ`),
  )
  with_tool(() => {
    expect run_command("-", input: example_with(good, bad))
      == CommandResult { exit_code: 1, stderr: "teabids: {message}\n" }
  })
}

const mistyped = `{"lots": [`
  + `{"number": 1, "garden": "Kangaita", "grade": "PF1", "sacks": 40, "kg_per_sack": 50, `
  + `"reserve": 2.00}, `
  + `{"number": 2, "garden": "Milima", "grade": "BP1", "sacks": 40, "kg_per_sack": 50, `
  + `"reserve": 2.00}], "buyers": [{"name": "A"}, {"name": "B"}], "instructions": [`
  + `{"id": "A", "buyer": "A", "grade": "PF 1", "gardens": ["Kangiata", "Kangaita", "Kangiata"], `
  + `"sacks": 40, "max_price": 3.00, "budget": 20000}, `
  + `{"id": "B", "buyer": "B", "grade": "PF1", "gardens": ["Milima", "Kangiata", "Kangaita"], `
  + `"sacks": 40, "max_price": 3.00, "budget": 20000}]}`

test "mistyped names are warned of, and the results are printed as usual" with scenarios {
  stderr = """
    teabids: warning: instruction "A" asks for grade "PF 1", which no lot has
    teabids: warning: instruction "A" asks for garden "Kangiata", which no lot has
    teabids: warning: instruction "B" asks for garden "Kangiata", which no lot has

    """
  results = Results.of(Sale.from_json(mistyped))
  expect results.sold is [sold] and sold.lot.number == 1 and sold.price == 2.00
  expect results.sold[0].purchases.map(each => each.buyer) == ["B"]
  with_tool(() => {
    expect run_command("-", input: mistyped)
      == CommandResult { stdout: teabids.tables(results), stderr }
    expect run_command("--json -", input: mistyped)
      == CommandResult { stdout: "{json.encode(results)}\n", stderr }
  })
}

test "a refused sale gives no warnings" with scenarios {
  with_tool(() => {
    expect run_command("-", input: mistyped.replace(`"number": 2`, `"number": 1`))
      == CommandResult { exit_code: 1, stderr: "teabids: lot 1 is in the catalog twice\n" }
  })
}

test "a warning is one whole line, whatever is in the names" with scenarios {
  long = "a".repeat(2000)
  input =
    example_with(`["Kangaita"`, `["Kan\ngi\u200e` + long + `"`).replace("baraka-1", `baraka\n1`)
  with_tool(() => {
    expect run_command("-", input: input).stderr
      == `teabids: warning: instruction "baraka\x0a1" `
        + "asks for garden \"Kan<U+000A>gi<U+200E>{long}\", which no lot has\n"
  })
}

// A sale in which A has one instruction, with these fields added. Its lots are the first `count` of
// Kangaita PF1, Milima PF1 and Kangaita BP1.
fn tasted(fields: Str, count: Size = 3) -> Text {
  teas = [
    `{"number": 1, "garden": "Kangaita", "grade": "PF1", `,
    `{"number": 2, "garden": "Milima", "grade": "PF1", `,
    `{"number": 3, "garden": "Kangaita", "grade": "BP1", `,
  ]
  lots = teas[..count].map(tea => tea + `"sacks": 40, "kg_per_sack": 50, "reserve": 2.00}`)
  `{"lots": [`
    + lots.join(", ")
    + `], "buyers": [{"name": "A"}], "instructions": [{"id": "A", `
    + `"buyer": "A", "grade": "PF1", "sacks": 40, "max_price": 3.00, "budget": 20000,`
    + "\n"
    + fields
    + `}]}`
}

test "a mistake in the prices, caps or first choices identifies its instruction" with scenarios {
  (fields, message) = each(
    (`"first_choices": [2]`, `names lot 2, which it doesn't ask for`),
    (`"first_choices": [3]`, `names lot 3, which it doesn't ask for`),
    (`"first_choices": [4]`, `names lot 4, which isn't in the catalog`),
    (`"first_choices": [1, 1]`, `has lot 1 twice in first_choices`),
    (`"lot_prices": [{"lot": 2, "max_price": 3}]`, `names lot 2, which it doesn't ask for`),
    (
      `"lot_prices": [{"lot": 1, "max_price": 3}, {"lot": 1, "max_price": 4}]`,
      `has lot 1 twice in lot_prices`,
    ),
    (
      `"garden_limits": [{"garden": "Milima", "max_price": 3}]`,
      `limits garden "Milima", which it doesn't ask for`,
    ),
    (
      `"garden_limits": [{"garden": "Kangaita", "max_price": 3}, `
        + `{"garden": "Kangaita", "max_sacks": 40}]`,
      `has garden "Kangaita" twice in garden_limits`,
    ),
    (
      `"garden_limits": [{"garden": "Kangaita"}]`,
      `has no max_price or max_sacks for garden "Kangaita"`,
    ),
    (
      `"garden_limits": [{"garden": "kangaita", "max_price": 3}]`,
      `spells garden "Kangaita" as "kangaita", `
        + "at lots[0].garden and instructions[0].garden_limits[0].garden",
    ),
  )
  with_tool(() => {
    expect run_command("-", input: tasted(`"gardens": ["Kangaita"], ` + fields))
      == CommandResult { exit_code: 1, stderr: "teabids: instruction \"A\" {message}\n" }
  })
}

test "a bad value or an unknown field in those lists is given by its place" with scenarios {
  (fields, message) = each(
    (`"first_choices": [0]`, `first_choices[0]": must be at least 1`),
    (
      `"lot_prices": [{"lot": 1, "max_price": 0}]`,
      `lot_prices[0].max_price": must be at least 0.01`,
    ),
    (
      `"lot_prices": [{"lot": 1, "max_price": 3, "max_sacks": 20}]`,
      `lot_prices[0]": line 2: the name at column 68 isn't allowed here. Did you mean max_price?`,
    ),
    (
      `"garden_limits": [{"garden": "Kangaita", "max_sacks": 0}]`,
      `garden_limits[0].max_sacks": must be at least 1`,
    ),
    (
      `"garden_limits": [{"garden": "Kangaita", "max_price": 2.505}]`,
      `garden_limits[0].max_price": must have at most 2 digits after the point`,
    ),
    (
      `"garden_limits": [{"garden": "Kangaita", "max_sack": 20}]`,
      `garden_limits[0]": line 2: max_sack isn't allowed here. Did you mean max_sacks?`,
    ),
  )
  with_tool(() => {
    expect run_command("-", input: tasted(`"gardens": ["Kangaita"], ` + fields))
      == CommandResult { exit_code: 1, stderr: "teabids: \"instructions[0].{message}\n" }
  })
}

test "an empty list is the same as none" with scenarios {
  plain = `"gardens": ["Kangaita"]`
  results = Results.of(Sale.from_json(tasted(plain)))
  expect results.sold is [sold] and sold.lot.number == 1 and sold.price == 2.00
  input = tasted(plain + `, "garden_limits": [], "lot_prices": [], "first_choices": []`)
  with_tool(() => {
    expect run_command("-", input: input) == CommandResult { stdout: teabids.tables(results) }
  })
}

test "a price for a mistyped garden is warned of once, and limits nothing" with scenarios {
  gardens = each("", `"gardens": ["Kangaita", "Kangiata"], `)
  input = tasted(gardens + `"garden_limits": [{"garden": "Kangiata", "max_price": 1.50}]`, count: 1)
  results = Results.of(Sale.from_json(input))
  expect results.sold is [sold] and sold.price == 2.00
  stderr = "teabids: warning: instruction \"A\" asks for garden \"Kangiata\", which no lot has\n"
  with_tool(() => {
    expect run_command("-", input: input)
      == CommandResult { stdout: teabids.tables(results), stderr }
  })
}

test "a missing file exits with 2" with scenarios {
  with_tool(() => {
    expect run_command("x")
      == CommandResult { exit_code: 2, stderr: "teabids: \"x\": no such file or folder\n" }
  })
}

test "a name can't forge a line of the report" with scenarios {
  with_tool(() => {
    forged = run_command("-", input: example_with("Nile Packers", `Nile\nPackers`)).stdout
    expect forged.lines().size == example_report.utf8_lossy().lines().size
  })
}

test "damaged input never causes a panic" (position: u16, new_byte: u8?) {
  var input = copy example
  index = Int(position) % input.size
  if new_byte is some(byte) { input[index] = byte } else { input.truncate(index) }
  sale = Sale.from_json(input) catch _ { return }
  _ = teabids.tables(Results.of(sale))
}

// A sale of one lot to A, whose rate is written as given.
fn sale_at(rate: Str) -> Text {
  tasted(`"max_lots": 1`, count: 1).replace(`"name": "A"`, `"name": "A", "brokerage": ` + rate)
}

test "a rate that isn't a percentage with at most two decimals refuses the sale" with scenarios {
  (rate, reason) = each(
    ("-1", "must be from 0 to 100"),
    ("100.01", "must be from 0 to 100"),
    ("0.125", "must have at most 2 digits after the point"),
    (`"1%"`, "isn't valid"),
  )
  with_tool(() => {
    expect run_command("-", input: sale_at(rate))
      == CommandResult { exit_code: 1, stderr: "teabids: \"buyers[0].brokerage\": {reason}\n" }
  })
}

test "a purchase shows its brokerage just if its buyer has a rate, even 0" with scenarios {
  (rate, headings, cells, fields) = each(
    ("0.5", "Brokerage      Cost", "    20.00  4,020.00", `"brokerage":20.00,"cost":4020.00`),
    ("0", "Brokerage      Cost", "     0.00  4,000.00", `"brokerage":0.00,"cost":4000.00`),
    ("100", "Brokerage      Cost", " 4,000.00  8,000.00", `"brokerage":4000.00,"cost":8000.00`),
    ("null", "    Cost", "4,000.00", `"cost":4000.00`),
  )
  with_tool(() => {
    expect run_command("-", input: sale_at(rate)).stdout.lines()[1..3] == [
      "Lot  Garden    Grade  Sacks  $/kg  {headings}  Buyer  Instruction",
      "  1  Kangaita  PF1       40  2.00  {cells}  A      A",
    ]
    expect run_command("--json -", input: sale_at(rate)).stdout
      .contains(`[{"buyer":"A","instruction":"A","sacks":40,` + fields + `}]`)
  })
}

test "a buyer who has a rate and buys nothing doesn't add the column" with scenarios {
  input = example_with(`"buyers": [`, `"buyers": [{"name": "Idle", "brokerage": 1}, `)
  with_tool(() => {
    expect run_command("-", input: input) == CommandResult { stdout: example_report.utf8_lossy() }
  })
}

test "two spellings that look the same are told apart by their places" with scenarios {
  (fields, message) = each(
    (
      `"gardens": ["Milima", "The\u0301"]`,
      "\"Th\u{e9}\" is also spelled \"The\u{301}\", "
        + "at lots[0].garden and instructions[0].gardens[1]",
    ),
    (
      `"garden_limits": [{"garden": "The\u0301", "max_sacks": 40}]`,
      "instruction \"A\" spells garden \"Th\u{e9}\" as \"The\u{301}\", "
        + "at lots[0].garden and instructions[0].garden_limits[0].garden",
    ),
  )
  with_tool(() => {
    expect run_command("-", input: tasted(fields, count: 1).replace("Kangaita", "Th\u{e9}"))
      == CommandResult { exit_code: 1, stderr: "teabids: {message}\n" }
  })
}

// A wants both lots, which are from these gardens.
fn sale_from(first: Name, second: Name) -> Text {
  lots = [Lot { ..lot(1), garden: first }, Lot { ..lot(2), garden: second }]
  json.encode(papers(lots, [order("A", 3.00, 80, 20_000)]))
}

test "a garden that only looks like another refuses the sale" with scenarios {
  (first, second): (Name, Name) = each(
    ("Kap-Set", "Kap\u{2011}Set"),
    ("Chang'ana", "CHANG\u{2019}ANA"),
    ("Kap", "\u{ff2b}\u{ff41}\u{ff50}"),
    ("Kap Set", "Kap\u{2800}Set"),
  )
  message = "\"{first}\" is also spelled \"{second}\", at lots[0].garden and lots[1].garden"
  with_tool(() => {
    expect run_command("-", input: sale_from(first, second))
      == CommandResult { exit_code: 1, stderr: "teabids: {message}\n" }
  })
}

test "other gardens are sold, and printed as they were written" with scenarios {
  (first, second): (Name, Name) =
    each(("Kangaita", "Kangiata"), ("Kap-Set", "Kap Set"), ("Chang\u{2019}ana", "Chang\u{2019}ana"))
  results = Results.of(Sale.from_json(sale_from(first, second)))
  expect results.sold.map(sold => "{sold.lot.garden} {sold.price}")
    == ["{first} 2.00", "{second} 2.00"]

  stdout = teabids.tables(results)
  expect stdout.contains("1  {first}") and stdout.contains("2  {second}")
  with_tool(() => {
    expect run_command("-", input: sale_from(first, second)) == CommandResult { stdout }
  })
}

// Each of these buyers bids for the only lot.
fn sale_between(names: [Name]) -> Text {
  buyers = names.map(name => Buyer { name })
  instructions = List.filled_by(names.size, at => Instruction {
    ..order("A{at}", 3.00, 40, 20_000),
    buyer: names[at],
  })

  json.encode(Papers { lots: [lot(1)], buyers, instructions })
}

test "a Turkish buyer who is also listed in capitals refuses the sale" with scenarios {
  (first, second): (Name, Name) =
    each(("Çiçek", "ÇİÇEK"), ("Işık", "IŞIK"), ("Kır", "Kir"), ("ipek", "I\u{307}PEK"))
  message = "\"{first}\" is also spelled \"{second}\", at buyers[0].name and buyers[1].name"
  with_tool(() => {
    expect run_command("-", input: sale_between([first, second]))
      == CommandResult { exit_code: 1, stderr: "teabids: {message}\n" }
  })
}

test "buyers whose names differ in other accents are rivals" {
  sold = Results.of(Sale.from_json(sale_between(["Çiçek", "Cicek"]))).sold[0]
  expect sold.price == 3.00 and sold.purchases.map(each => each.buyer) == ["Çiçek"]
}
