# Standing bids for tea lots

This program runs a tea auction for buyers who leave written instructions in advance. It takes the catalog in order, bids for each buyer within their limits, and reports the prices, the buyers, the unsold lots and the unfilled instructions. It's a Stet library, with a small command called `teabids`.

A *lot* is a number of sacks of one tea. Its *garden* is the estate that grew it, its *grade* is its class of leaf, such as PF1, and its *reserve* is the lowest price a kilo that the grower will accept. An *instruction* asks for a number of sacks of one grade, up to a price a kilo and within a total budget. A *split* is an agreement that several buyers' instructions may divide a lot between them, in whole pallets.

## Running a sale
From this folder, build the command and run it on [examples/sale.json](examples/sale.json), which has seven lots and three buyers.

    stet build src/teabids/main.stet -o tmp/teabids
    tmp/teabids examples/sale.json

It prints these results.

```text
Sold lots
Lot  Garden     Grade  Sacks  $/kg      Cost  Buyer         Instruction
101  Kangaita   PF1       40  2.96  8,051.20  Baraka Teas   baraka-1
102  Gitugi     PF1       40  2.74  7,452.80  Nile Packers  nile-1
103  Milima     PF1       40  2.45  6,664.00  Baraka Teas   baraka-1
104  Kapchorua  BP1       60  2.26  8,136.00  Nile Packers  nile-2
104  Kapchorua  BP1       40  2.26  5,424.00  Pwani Blends  pwani-1
106  Milima     PD        20  2.30  3,450.00  Pwani Blends  pwani-2
107  Kangaita   PD        40  2.30  6,900.00  Pwani Blends  pwani-2

Unsold lots
Lot  Garden  Grade  Sacks  Reserve  Best bid
105  Gitugi  PD        20     2.90      2.75

Unfilled instructions
Instruction  Buyer         Wanted  Bought  Budget left
nile-2       Nile Packers      80      60     3,864.00
baraka-2     Baraka Teas      100       0    14,000.00
```

Baraka wins lot 101 at a cent over Nile's $2.95. Its budget then stretches to only $2.73, so Nile takes 102, and Baraka has 103 to itself at the reserve. Neither Nile nor Pwani can take all of 104, but together they outbid Baraka.

"Budget left" is the instruction's own, and ignores the buyer's spending limit, so it may show money that couldn't have been spent.

`--json` prints the results as JSON, and `-` in place of the file reads standard input.

The exit code is 0 if all went well, 1 for a mistake in the sale, 2 for a wrong option or an unreadable file, and 3 if the results or the help couldn't be written. If the output goes to a program that stops reading early, as `head` does, the command exits quietly with 141.

## Writing a sale
A sale is one JSON object, as in [examples/sale.json](examples/sale.json). Money is in dollars, prices are for a kilogram, and weights are whole kilograms.

| List | Each entry has | And may have |
|-|-|-|
| `lots` | `number`, `garden`, `grade`, `sacks`, `kg_per_sack`, `reserve` | `sacks_per_pallet`, which is otherwise 20 |
| `buyers` | `name` | `spending_limit`, over all their instructions, and `brokerage` |
| `instructions`, in order of arrival | `id`, `buyer`, `grade`, `sacks`, `max_price`, `budget` | `gardens` and `lots`, to buy only from those, `max_lots`, `garden_limits`, `lot_prices` and `first_choices` |
| `splits`, which may be left out | a list of two or more instruction ids, from different buyers and for one grade | |

An instruction may be only partly filled, and is listed as unfilled whenever it's short of sacks. It stops bidding once it has `max_lots` lots, so for "lot 101 or 102, but not both", write `"lots": [101, 102], "max_lots": 1`.

### Valuing each tea, and waiting for the best
An instruction may have any of these three lists. None widens what it asks for, and an empty list is the same as none.

    "garden_limits": [{"garden": "Milima", "max_price": 2.60, "max_sacks": 40}],
    "lot_prices": [{"lot": 101, "max_price": 3.40}],
    "first_choices": [101, 103]

Its price limit for a lot is that lot's `max_price`, or else its garden's, or else its own. Either of the first two may be above its own. A garden has `max_price`, `max_sacks` or both, and `max_sacks` caps what the instruction gets from it over the whole sale.

A *first choice* is a lot that the instruction waits for, by [setting aside](#what-is-set-aside-for-first-choices) enough to buy it.

### Brokerage
Brokerage is the warehouse's fee on each purchase. A buyer's `brokerage` is a percentage from 0 to 100, with at most two decimals.

    {"name": "Baraka Teas", "brokerage": 0.5}

Each purchase is charged that percentage of its weight times its price, to the nearest cent, with half a cent going up. In a split, each partner pays their own rate on their own share. A purchase's cost is the tea and the brokerage together, while every price for a kilo is for the tea alone. Budgets and spending limits have to cover the whole cost, so a buyer who's short of money bids less or takes fewer pallets. At 0.5%, $4,000 stretches to $1.99 for 2,000 kg.

If the buyer has a rate, even 0, the purchase also gives the amount as `brokerage`. The table of sold lots has a "Brokerage" column before "Cost" only when some purchase does.

### Mistakes and warnings
A sale with a mistake in it, such as a repeated lot number or an unlisted buyer, is refused with a message that names the mistake.

Each grade, garden, buyer and id has to be spelled one way. A sale with [two spellings of a name](#which-spellings-are-one-name) is refused, with a place where each is written, counting from 0.

    teabids: "Kap-Set" is also spelled "KAP–SET", at lots[0].garden and instructions[2].gardens[1]

A grade or garden that no lot has may be mistyped, so each gets a line on standard error. That changes neither the results nor the exit code.

    teabids: warning: instruction "baraka-1" asks for garden "Kangiata", which no lot has

## How a lot is sold
Lots sell in the order listed. Each instruction that wants the whole lot bids the most a kilo that its price limit for that lot and its free money allow. Each split bids the highest price at which its partners can take every pallet between them, each within their own limits. Partners also bid alone, so they can run each other up.

The highest bid wins if it meets the reserve. A tie goes to a single instruction before a split, and otherwise to the one listed first, whether or not the lot is anyone's first choice.

The winner pays a cent more than the next valid bid, or the reserve if that's higher, and in a tie it pays the tied price. The next valid bid is the best that remains when any one winning buyer is left out, so a partner's own bid for the whole lot can set a divided lot's price.

A split fixes no proportions. Its partners are dealt pallets in turn, in the order that it names them. [NOTES.md](NOTES.md) has the finer points.

### What is set aside for first choices
Before each lot, an instruction sets aside the sacks, lots and money for its first choices that are listed later, as if it bought each in turn at its price limit, brokerage included. It bids only with the rest, and what all of a buyer's instructions set aside also comes off the buyer's spending limit. But on one of its own first choices, it bids as if nobody had set anything aside. It waits even for a lot that it can't win, so waiting may leave it unfilled.

No more comes off a spending limit than the buyer's later first choices could cost. For that, each later lot that any of their instructions names as a first choice counts once and whole, whatever those instructions have left, at the highest of their price limits for it, with brokerage.

## Using the library
Add it to your project with `stet add DIR tea/teabids`, where DIR is this folder. `Sale.new` or `Sale.from_json` checks the *papers*, which are the sale as it was written, and `Results.of` runs the auction. The mistakes `two_spellings` and `respelled_garden` end with a pair of `Place`s, one for each spelling. `teabids.warnings_of(sale)` returns a `Warning` for each grade or garden that an instruction names and no lot has, and prints nothing. [teabids.stet](teabids.stet) lists all that you can import.

```stet
import tea/teabids { Buyer, Instruction, Lot, Papers, Results, Sale }

fn main() {
  lot = Lot { number: 1, garden: "Milima", grade: "PF1", sacks: 40, kg_per_sack: 68, reserve: 2.45 }
  order = Instruction { id: "a", buyer: "Nile", grade: "PF1", sacks: 80, max_price: 3, budget: 9000 }
  sale = Sale.new(Papers { lots: [lot], buyers: [Buyer { name: "Nile" }], instructions: [order] })
  Console.print(teabids.tables(Results.of(sale)))
}
```

## What's proved, and what's tested
A rule that's proved holds for every possible sale, while one that's tested has only been tried on some. `stet prove --thorough` checks the proofs, and `stet test --thorough --scripts` runs the tests.

These rules are proved of the papers (`Sale.new`):
- They're refused exactly when they have one of these mistakes:
  - two lots with one number, two buyers with one name, or two instructions with one id
  - two spellings of a name
  - an instruction from an unlisted buyer, or one that names a lot that's missing or that it doesn't ask for
  - a garden or lot twice in `garden_limits`, `lot_prices` or `first_choices`, though `gardens` and `lots` may have repeats
  - an entry in `garden_limits` that has no limit, or whose garden `gardens` leaves out
  - a split that isn't of different buyers' instructions for one grade
- If a refusal gives two spellings, they are of one name, and each is written at the place given for it. If it gives an instruction's id too, the second place is in that instruction's `garden_limits`.
- A sale that's accepted has just the lots, buyers and instructions that were written, and each split has the instructions whose ids it names, all in the same order.

These are proved of each lot in a whole sale (`auction.run`):
- Each instruction that asks for the lot bids with all that it has left and is free to use. That has to cover its brokerage too.
- An instruction never uses sacks, lots or money that are set aside, except on one of its own first choices.
- What's held back of a spending limit is the lesser of what the buyer's instructions set aside and what their later first choices could cost. No instruction could pay more for its first choice than that lot is counted at.
- If an instruction has the sacks, lots and budget to buy all of its next first choice at its price limit, it still has them after it wins a lot that isn't one of its first choices. That doesn't cover the buyer's spending limit, which their other instructions may use up on their own first choices.
- The lot sells exactly when someone, alone or in a split, can take it at the reserve. Otherwise its best bid is the highest that anyone could make, or none if nobody could bid a cent.
- The highest bid wins. In a tie, a single instruction beats a split, and otherwise the first listed wins.
- The price beats the next valid bid, or equals it in a tie. A cent less would miss the reserve or fail to beat that bid.
- A divided lot never sells for less than a single instruction bid for all of it.
- Pallets are dealt evenly. A partner who could take another pallet at the split's bid has as many as any other, except that those named earlier may have one more.

These are proved of the results (`Results.of`), by the names and numbers in them:
- Each lot is listed once, as sold or unsold, with the buyers, sacks, price or best bid that the auction gave it. Both lists are in the catalog's order.
- No lot sells below its reserve, and nobody gets a grade, garden or lot that their instruction didn't ask for.
- Nobody exceeds an instruction's price limit for a lot, its cap on a garden, its sacks, lots or budget, or a buyer's spending limit. What they spend includes the brokerage.
- Each purchase costs exactly its weight times the price, plus its brokerage. The brokerage is its own buyer's rate on that tea, to the nearest cent, with half a cent going up. If the buyer has no rate, the purchase gives no brokerage and costs the tea alone.
- A sold lot's sacks add up exactly. A lot is only divided in whole pallets, among instructions that one of the papers' splits names.
- The unfilled list is exactly the instructions that got fewer sacks than they asked for, in order, with what each bought and what's left of its budget.
- Working out the results always ends, and never overflows or panics, however large the numbers. That doesn't cover running out of memory.

The warnings (`warnings.find`) are proved to be exactly the grades and gardens that each instruction names and no lot has. They come in the order of the instructions, with the grade first, and then each garden once, where it's first named in `gardens` and then `garden_limits`.

This much is proved of the command. Once it has accepted its options, it exits with 0 only if it read a valid sale and printed the tables or the JSON for that sale, whichever was asked for. Nothing else then goes to standard output. If writing the results or the help fails, it exits with 3, unless a closed pipe has already ended it.

The proofs stop at text. These are only tested:
- Reading the input, and turning its JSON into papers. Each value's range, such as a price of at least $0.01, is checked at run time as it's read.
- Which spellings count as one name (`spelling.key`). Any that it doesn't match are different names in every rule above.
- That the tables and the JSON show all of the results, with each name and figure in its right place, and the order of a split lot's rows.
- Reading the options, which mistake a refusal names, its wording and that of its places, and which exit code any other failure gets.
- That the command writes the warnings, and their wording.
- That a sale with no rates prints nothing about brokerage.
- Speed. A script audits a sale of 10,000 lots, 10,000 instructions and 1,000 splits, and another whose 5,000 instructions have three entries in each of `garden_limits`, `lot_prices` and `first_choices`, with and without brokerage. Each runs in a few seconds. The time grows with the lots times the instructions and the length of their lists, and a divided lot counts once for each of its winners. Long `first_choices` and `garden_limits` multiply each other's time: 100 instructions with 2,500 choices and 150 capped gardens each can take two minutes.

A claim could misstate a rule, so whole sales are also tested by examples, and against a slow model that shares no rule with the code or the claims. The terms that the claims use are mostly in the src/*_terms.stet files.

## Which spellings are one name
Two spellings are of one name if they differ only in any mix of these:
- case, where i, I, ı and İ all count as one letter
- how an accent is encoded, though "Çiçek" and "Cicek" are different names
- outer spaces, the kind or number of spaces between words, or the blank U+2800 for a space
- characters that can't be seen
- the kind of apostrophe: U+0027, U+0060, U+00B4, U+02BC, U+2018 or U+2019
- the kind of hyphen or dash: U+002D, U+2010 to U+2015, or U+2212
- a full-width character (U+FF01 to U+FF5E) for its ordinary one

No other look-alike or typing slip is guessed at. "Kangaita" and "Kangiata" are different names, as are "Kap-Set" and "Kap Set", or names with a Latin and a Cyrillic K. A limit on one doesn't cover the other.
