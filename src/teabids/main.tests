// These tests run the real main on a simulated machine.
import server/scenarios { CommandResult, run_command }

const example: [u8] = embed "../../examples/sale.json"
const example_report: [u8] = embed "../../examples/sale.out"

// Every other sale is written by `sale`, from the three kinds of entry below it. They make JSON
// text and not papers, so that a test can write what no type would hold. Nothing is escaped.
fn sale(
  lots: [Text] = [lot(1)],
  buyers: [Text] = [buyer("A")],
  orders: [Text] = [order("A")],
  more: Str = "",
) -> Text {
  fields = "\"lots\": [{lots.join(", ")}], \"buyers\": [{buyers.join(", ")}], "
    + "\"instructions\": [{orders.join(", ")}]"
  object(fields, more)
}

fn lot(number: Int, garden: Str = "Kangaita", grade: Str = "PF1", reserve: Str = "2.00") -> Text {
  fields = "\"number\": {number}, \"garden\": \"{garden}\", \"grade\": \"{grade}\", "
    + "\"sacks\": 40, \"kg_per_sack\": 50, \"reserve\": {reserve}"
  object(fields)
}

fn buyer(name: Str, more: Str = "") -> Text { object("\"name\": \"{name}\"", more) }

// Unless it's `from` someone else, its buyer is the id's first letter.
fn order(id: Str, more: Str = "", from: Str? = none, grade: Str = "PF1", sacks: Int = 40) -> Text {
  name = from else id.first_bytes(1)
  fields = "\"id\": \"{id}\", \"buyer\": \"{name}\", \"grade\": \"{grade}\", "
    + "\"sacks\": {sacks}, \"max_price\": 3.00, \"budget\": 20000"
  object(fields, more)
}

// Any `more` fields start a line of their own.
fn object(fields: Str, more: Str = "") -> Text {
  if more.is_empty() { "\{{fields}}" } else { "\{{fields},\n{more}}" }
}

fn run_tool(args: Str, input: Str = "") -> CommandResult {
  var printed = CommandResult {}
  scenarios.run(main, autostart: false, files: [("sale.json", example.utf8_lossy())], () => {
    printed = run_command(args, input: input)
  })

  printed
}

fn expect_refusal(input: Str, message: Str) {
  expect run_tool("-", input) == CommandResult { exit_code: 1, stderr: "teabids: {message}\n" }
}

fn results_of(input: [u8]) -> Results { Results.of(Sale.from_json(input)) }

// Reading a sale, and printing its results.

test "the example sale is read from a file or from standard input" with scenarios {
  expected = CommandResult { stdout: example_report.utf8_lossy() }
  expect run_tool("sale.json") == expected
  expect run_tool("-", example.utf8_lossy()) == expected
}

test "a missing file exits with 2" with scenarios {
  expect run_tool("x")
    == CommandResult { exit_code: 2, stderr: "teabids: \"x\": no such file or folder\n" }
}

test "damaged input never causes a panic" (position: u16, new_byte: u8?) {
  var input = copy example
  index = Int(position) % input.size
  if new_byte is some(byte) { input[index] = byte } else { input.truncate(index) }
  results = results_of(input) catch _ { return }
  _ = teabids.tables(results)
}

test "an empty list is the same as none" with scenarios {
  lots = [lot(1), lot(2, "Milima"), lot(3, grade: "BP1")]
  plain = `"gardens": ["Kangaita"]`
  results = results_of(sale(lots, orders: [order("A", plain)]))
  expect results.sold is [sold] and sold.lot.number == 1 and sold.price == 2.00

  empty = plain + `, "garden_limits": [], "lot_prices": [], "first_choices": []`
  expect run_tool("-", sale(lots, orders: [order("A", empty)]))
    == CommandResult { stdout: teabids.tables(results) }
}

test "null is the same as no gardens, lots, max_lots or spending limit" with scenarios {
  input = sale(buyers: [buyer("A", `"spending_limit": null`)], orders: [
    order("A", `"gardens": null, "lots": null, "max_lots": null`),
  ])
  results = results_of(sale())
  expect results.sold is [sold] and sold.price == 2.00
  expect run_tool("-", input) == CommandResult { stdout: teabids.tables(results) }
}

test "a lot that's twice in an instruction's lots gets no refusal or warning" with scenarios {
  input = sale([lot(1), lot(2)], orders: [order("A", `"lots": [1, 1]`, sacks: 80)])
  results = results_of(input)
  expect results.sold is [sold] and sold.lot.number == 1 and sold.price == 2.00
  expect results.unsold is [unsold] and unsold.lot.number == 2 and unsold.best_bid is none
  expect run_tool("-", input) == CommandResult { stdout: teabids.tables(results) }
}

test "a name of only U+2800 isn't blank" with scenarios {
  input = sale([lot(1, "\u{2800}")])
  results = results_of(input)
  expect results.sold is [sold] and sold.lot.garden == "\u{2800}" and sold.price == 2.00
  expect run_tool("-", input) == CommandResult { stdout: teabids.tables(results) }
}

test "the results can be printed as JSON" with scenarios {
  printed = run_tool("--json sale.json").stdout
  expect json.decode_strict<Results>(printed) == results_of(example)
  expect printed.contains(
    `{"buyer":"Pwani Blends","instruction":"pwani-1","sacks":40,"cost":5424.00}`
  )
}

test "an empty section says so" with scenarios {
  expect run_tool("-", sale(lots: [], buyers: [], orders: [])).stdout
    == "Sold lots: none\n\nUnsold lots: none\n\nUnfilled instructions: none\n"
}

test "a name can't forge a line of the report" with scenarios {
  // The order is only half filled, so that its buyer is in two of the tables.
  reports = ["Nile Packers", `Nile\nPackers`].map(name => {
    run_tool("-", sale(buyers: [buyer(name)], orders: [order("A", from: name, sacks: 80)])).stdout
  })

  expect reports.map(report => report.lines().size) == [9, 9]
}

test "a purchase shows its brokerage just if its buyer has a rate, even 0" with scenarios {
  (rate, headings, cells, fields) = each(
    ("0.5", "Brokerage      Cost", "    20.00  4,020.00", `"brokerage":20.00,"cost":4020.00`),
    ("0", "Brokerage      Cost", "     0.00  4,000.00", `"brokerage":0.00,"cost":4000.00`),
    ("100", "Brokerage      Cost", " 4,000.00  8,000.00", `"brokerage":4000.00,"cost":8000.00`),
    ("null", "    Cost", "4,000.00", `"cost":4000.00`),
  )
  input = sale(buyers: [buyer("A", `"brokerage": ` + rate)])
  expect run_tool("-", input).stdout.lines()[1..3] == [
    "Lot  Garden    Grade  Sacks  $/kg  {headings}  Buyer  Instruction",
    "  1  Kangaita  PF1       40  2.00  {cells}  A      A",
  ]
  expect run_tool("--json -", input).stdout
    .contains(`[{"buyer":"A","instruction":"A","sacks":40,` + fields + `}]`)
}

test "a buyer who has a rate and buys nothing doesn't add the column" with scenarios {
  input = sale(buyers: [buyer("Idle", `"brokerage": 1`), buyer("A")])
  stdout = teabids.tables(results_of(sale()))
  expect run_tool("-", input) == CommandResult { stdout } and not stdout.contains("Brokerage")
}

test "gardens that aren't spellings of one name are sold, and printed as written" with scenarios {
  (first, second) =
    each(("Kangaita", "Kangiata"), ("Kap-Set", "Kap Set"), ("Chang\u{2019}ana", "Chang\u{2019}ana"))
  input = sale([lot(1, first), lot(2, second)], orders: [order("A", sacks: 80)])
  results = results_of(input)
  expect results.sold.map(sold => "{sold.lot.garden} {sold.price}")
    == ["{first} 2.00", "{second} 2.00"]

  stdout = teabids.tables(results)
  expect stdout.contains("1  {first}") and stdout.contains("2  {second}")
  expect run_tool("-", input) == CommandResult { stdout }
}

test "buyers whose names differ in other accents are rivals" {
  orders = [order("A", from: "Çiçek"), order("B", from: "Cicek")]
  sold = results_of(sale(buyers: [buyer("Çiçek"), buyer("Cicek")], orders: orders)).sold[0]
  expect sold.price == 3.00 and sold.purchases.map(each => each.buyer) == ["Çiçek"]
}

// Warnings.

test "mistyped names are warned of, and the results are printed as usual" with scenarios {
  orders = [
    order("A", `"gardens": ["Kangiata", "Kangaita", "Kangiata"]`, grade: "PF 1"),
    order("B", `"gardens": ["Milima", "Kangiata", "Kangaita"]`),
  ]
  input = sale([lot(1), lot(2, "Milima", "BP1")], [buyer("A"), buyer("B")], orders)
  stderr = """
    teabids: warning: instruction "A" asks for grade "PF 1", which no lot has
    teabids: warning: instruction "A" asks for garden "Kangiata", which no lot has
    teabids: warning: instruction "B" asks for garden "Kangiata", which no lot has

    """
  results = results_of(input)
  expect results.sold is [sold] and sold.lot.number == 1 and sold.price == 2.00
  expect results.sold[0].purchases.map(each => each.buyer) == ["B"]
  expect run_tool("-", input) == CommandResult { stdout: teabids.tables(results), stderr }
  expect run_tool("--json -", input) == CommandResult { stdout: "{json.encode(results)}\n", stderr }
}

test "a price for a mistyped garden is warned of once, and limits nothing" with scenarios {
  gardens = each("", `"gardens": ["Kangaita", "Kangiata"], `)
  limits = `"garden_limits": [{"garden": "Kangiata", "max_price": 1.50}]`
  input = sale(orders: [order("A", gardens + limits)])
  results = results_of(input)
  expect results.sold is [sold] and sold.price == 2.00
  stderr = "teabids: warning: instruction \"A\" asks for garden \"Kangiata\", which no lot has\n"
  expect run_tool("-", input) == CommandResult { stdout: teabids.tables(results), stderr }
}

test "a warning is one whole line, whatever is in the names" with scenarios {
  long = "a".repeat(2000)
  input = sale(orders: [order(`A\n1`, `"gardens": ["Kan\ngi\u200e` + long + `", "Kangaita"]`)])
  expect run_tool("-", input).stderr
    == `teabids: warning: instruction "A\x0a1" `
      + "asks for garden \"Kan<U+000A>gi<U+200E>{long}\", which no lot has\n"
}

// Refusals.

test "a refused sale gives no warnings" with scenarios {
  mistyped = order("A", `"gardens": ["Kangiata"]`, grade: "PF 1")
  expect_refusal(sale([lot(1), lot(1)], orders: [mistyped]), "lot 1 is in the catalog twice")
}

test "a mistake in the sale is named, and nothing is sold" with scenarios {
  expect_refusal(sale([lot(101), lot(101, "Gitugi")]), "lot 101 is in the catalog twice")
  expect_refusal(
    sale([lot(1), lot(2), lot(3, reserve: "0")]),
    `"lots[2].reserve": must be at least 0.01`,
  )
}

test "each kind of mistake says which papers to mend" with scenarios {
  (input, message) = each(
    (sale(buyers: [buyer("A"), buyer("B"), buyer("A")]), `buyer "A" is listed twice`),
    (sale(orders: [order("A1"), order("A2"), order("A1")]), `two instructions have the id "A1"`),
    (sale(orders: [order("B1")]), `instruction "B1" is from "B", who isn't a listed buyer`),
    (
      sale(buyers: [buyer("Pwani Blends")], orders: [order("A", from: `Pwani\u00a0Blends`)]),
      `instruction "A" is from "Pwani<U+00A0>Blends", who isn't a listed buyer`,
    ),
    (
      sale(orders: [order("A1", `"lots": [99]`)]),
      `instruction "A1" names lot 99, which isn't in the catalog`,
    ),
    (
      sale(orders: [order("A1", `"gardens": ["Gitugi"], "lots": [1]`)]),
      `instruction "A1" names lot 1, which is of another grade or garden`,
    ),
  )
  expect_refusal(input, message)
}

test "lots are checked before first choices, and those before garden limits" with scenarios {
  (count, message) = each(
    (4, `instruction "D" names lot 9, which isn't in the catalog`),
    (3, `instruction "C" names lot 8, which isn't in the catalog`),
    (2, `instruction "B" has no max_price or max_sacks for garden "Kangaita"`),
    (1, `instruction "A" is from "Z", who isn't a listed buyer`),
  )
  buyers = ["B", "C", "D"].map(name => buyer(name))
  orders = [
    order("A", from: "Z"),
    order("B", `"garden_limits": [{"garden": "Kangaita"}]`),
    order("C", `"first_choices": [8]`),
    order("D", `"lots": [9]`),
  ]
  expect_refusal(sale([lot(1)], buyers, orders[..count]), message)
}

test "a mistake in a split says which partners to mend" with scenarios {
  (partner, message) = each(
    (`B1\u200b`, `a split names "B1<U+200B>", which isn't an instruction`),
    ("B3", `a split names "B3", which isn't an instruction`),
    ("A2", `"A1" and "A2" can't split: they're from one buyer`),
    ("B2", `"A1" and "B2" can't split: their grades differ`),
  )
  orders = [order("A1"), order("A2", grade: "BP1"), order("B1"), order("B2", grade: "BP1")]
  splits = `"splits": [["A1", "` + partner + `"]]`
  expect_refusal(sale([lot(1)], [buyer("A"), buyer("B")], orders, splits), message)
}

test "a mistake in the prices, caps or first choices identifies its instruction" with scenarios {
  (fields, message) = each(
    (`"first_choices": [2]`, `names lot 2, which it doesn't ask for`),
    (`"first_choices": [3]`, `names lot 3, which it doesn't ask for`),
    (`"first_choices": [4]`, `names lot 4, which isn't in the catalog`),
    (`"first_choices": [1, 1]`, `has lot 1 twice in first_choices`),
    (`"lot_prices": [{"lot": 2, "max_price": 3}]`, `names lot 2, which it doesn't ask for`),
    (
      `"lot_prices": [{"lot": 1, "max_price": 3}, {"lot": 1, "max_price": 4}]`,
      `has lot 1 twice in lot_prices`,
    ),
    (
      `"garden_limits": [{"garden": "Milima", "max_price": 3}]`,
      `limits garden "Milima", which it doesn't ask for`,
    ),
    (
      `"garden_limits": [{"garden": "Kangaita", "max_price": 3}, `
        + `{"garden": "Kangaita", "max_sacks": 40}]`,
      `has garden "Kangaita" twice in garden_limits`,
    ),
    (
      `"garden_limits": [{"garden": "Kangaita"}]`,
      `has no max_price or max_sacks for garden "Kangaita"`,
    ),
    (
      `"garden_limits": [{"garden": "kangaita", "max_price": 3}]`,
      `spells garden "Kangaita" as "kangaita", `
        + "at lots[0].garden and instructions[0].garden_limits[0].garden",
    ),
  )
  lots = [lot(1), lot(2, "Milima"), lot(3, grade: "BP1")]
  input = sale(lots, orders: [order("A", `"gardens": ["Kangaita"], ` + fields)])
  expect_refusal(input, `instruction "A" ` + message)
}

test "a bad value or an unknown field in those lists is given by its place" with scenarios {
  (fields, message) = each(
    (`"first_choices": [0]`, `first_choices[0]": must be at least 1`),
    (
      `"lot_prices": [{"lot": 1, "max_price": 0}]`,
      `lot_prices[0].max_price": must be at least 0.01`,
    ),
    (
      `"lot_prices": [{"lot": 1, "max_price": 3, "max_sacks": 20}]`,
      `lot_prices[0]": line 2: the name at column 68 isn't allowed here. Did you mean max_price?`,
    ),
    (
      `"garden_limits": [{"garden": "Kangaita", "max_sacks": 0}]`,
      `garden_limits[0].max_sacks": must be at least 1`,
    ),
    (
      `"garden_limits": [{"garden": "Kangaita", "max_price": 2.505}]`,
      `garden_limits[0].max_price": must have at most 2 digits after the point`,
    ),
    (
      `"garden_limits": [{"garden": "Kangaita", "max_sack": 20}]`,
      `garden_limits[0]": line 2: max_sack isn't allowed here. Did you mean max_sacks?`,
    ),
  )
  input = sale(orders: [order("A", `"gardens": ["Kangaita"], ` + fields)])
  expect_refusal(input, `"instructions[0].` + message)
}

test "null for the prices, caps or first choices refuses the sale" with scenarios {
  field = each("first_choices", "lot_prices", "garden_limits")
  input = sale(orders: [order("A", "\"{field}\": null")])
  expect_refusal(input, "\"instructions[0].{field}\": is null")
}

test "a rate that isn't a percentage with at most two decimals refuses the sale" with scenarios {
  (rate, reason) = each(
    ("-1", "must be from 0 to 100"),
    ("100.01", "must be from 0 to 100"),
    ("0.125", "must have at most 2 digits after the point"),
    (`"1%"`, "isn't valid"),
  )
  input = sale(buyers: [buyer("A", `"brokerage": ` + rate)])
  expect_refusal(input, `"buyers[0].brokerage": ` + reason)
}

// Refusals for two spellings of one name.

test "a second spelling is shown with the code of any unseen character" with scenarios {
  (second, shown) = each(("MILIMA", "MILIMA"), (`Milima\u200e`, "Milima<U+200E>"))
  expect_refusal(
    sale([lot(1), lot(2), lot(3, "Milima"), lot(4, second), lot(5, "Milima")]),
    "\"Milima\" is also spelled \"{shown}\", at lots[2].garden and lots[3].garden",
  )
}

test "two spellings that look the same are told apart by their places" with scenarios {
  (fields, message) = each(
    (
      `"gardens": ["Milima", "The\u0301"]`,
      "\"Th\u{e9}\" is also spelled \"The\u{301}\", "
        + "at lots[0].garden and instructions[0].gardens[1]",
    ),
    (
      `"garden_limits": [{"garden": "The\u0301", "max_sacks": 40}]`,
      "instruction \"A\" spells garden \"Th\u{e9}\" as \"The\u{301}\", "
        + "at lots[0].garden and instructions[0].garden_limits[0].garden",
    ),
  )
  expect_refusal(sale([lot(1, "Th\u{e9}")], orders: [order("A", fields)]), message)
}

test "a garden that only looks like another refuses the sale" with scenarios {
  (first, second) = each(
    ("Kap-Set", "Kap\u{2011}Set"),
    ("Chang'ana", "CHANG\u{2019}ANA"),
    ("Kap", "\u{ff2b}\u{ff41}\u{ff50}"),
    ("Kap Set", "Kap\u{2800}Set"),
  )
  expect_refusal(
    sale([lot(1, first), lot(2, second)]),
    "\"{first}\" is also spelled \"{second}\", at lots[0].garden and lots[1].garden",
  )
}

test "a Turkish buyer who is also listed in capitals refuses the sale" with scenarios {
  (first, second) =
    each(("Çiçek", "ÇİÇEK"), ("Işık", "IŞIK"), ("Kır", "Kir"), ("ipek", "I\u{307}PEK"))
  orders = [order("A", from: first), order("B", from: second)]
  expect_refusal(
    sale(buyers: [buyer(first), buyer(second)], orders: orders),
    "\"{first}\" is also spelled \"{second}\", at buyers[0].name and buyers[1].name",
  )
}

test "a second spelling in an instruction's buyer or in a split is just unknown" with scenarios {
  expect_refusal(
    sale(orders: [order("A", from: "a")]),
    `instruction "A" is from "a", who isn't a listed buyer`,
  )
  expect_refusal(
    sale([lot(1)], [buyer("A"), buyer("B")], [order("A"), order("B")], `"splits": [["A", "b"]]`),
    `a split names "b", which isn't an instruction`,
  )
}
