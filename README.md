# Standing bids for tea lots

A Stet library, and a small command, that run buyers' written instructions through a tea auction's catalog. They report prices, buyers, unsold lots and unfilled instructions.

    stet build -o tmp/teabids
    tmp/teabids examples/sale.json

```text
Sold lots
Lot  Garden     Grade  Sacks  $/kg      Cost  Buyer         Instruction
101  Kangaita   PF1       40  2.96  8,051.20  Baraka Teas   baraka-1
102  Gitugi     PF1       40  2.74  7,452.80  Nile Packers  nile-1
103  Milima     PF1       40  2.45  6,664.00  Baraka Teas   baraka-1
104  Kapchorua  BP1       60  2.26  8,136.00  Nile Packers  nile-2
104  Kapchorua  BP1       40  2.26  5,424.00  Pwani Blends  pwani-1
106  Milima     PD        20  2.30  3,450.00  Pwani Blends  pwani-2
107  Kangaita   PD        40  2.30  6,900.00  Pwani Blends  pwani-2

Unsold lots
Lot  Garden  Grade  Sacks  Reserve  Best bid
105  Gitugi  PD        20     2.90      2.75

Unfilled instructions
Instruction  Buyer         Wanted  Bought  Budget left
nile-2       Nile Packers      80      60     3,864.00
baraka-2     Baraka Teas      100       0    14,000.00
```

Baraka wins lot 101 at a cent over Nile's $2.95. Its budget then stretches to only $2.73, so Nile takes 102, and Baraka has 103 to itself at the reserve. Neither Nile nor Pwani can take all of 104, but together they outbid Baraka.

`--json` prints the results as JSON, and `-` in place of the file reads standard input. The exit code is 1 for a mistake in the sale, 2 for a wrong option or an unreadable file, and 3 if output was lost.

## How a lot is sold
Lots sell in the order listed. Each instruction that wants the whole lot bids the most a kilo that its price limit and remaining money allow. Each split bids the highest price at which its partners can take every pallet between them, each within their own limits.

The highest bid wins if it meets the reserve. It pays a cent more than the best bid that the other buyers could make, or the reserve if that's higher, and in a tie it pays the tied price. Partners are dealt pallets in turn, in the order that the split names them. [NOTES.md](NOTES.md) has the finer points.

## Writing a sale
A sale is one JSON object, as in [examples/sale.json](examples/sale.json). Money is in dollars, prices are for a kilogram, and weights are whole kilograms.

| List | Each entry has | And may have |
|-|-|-|
| `lots` | `number`, `garden`, `grade`, `sacks`, `kg_per_sack`, `reserve` | `sacks_per_pallet`, which is otherwise 20 |
| `buyers` | `name` | `spending_limit`, over all their instructions |
| `instructions`, in order of arrival | `id`, `buyer`, `grade`, `sacks`, `max_price`, `budget` | `gardens` and `lots`, to buy only from those, and `max_lots` |
| `splits`, which may be left out | a list of two or more instruction ids, from different buyers and for one grade | |

For "lot 101 or 102, but not both", write `"lots": [101, 102], "max_lots": 1`.

## Using the library
`Sale.new` or `Sale.from_json` checks the papers, and `Results.of` runs the auction. From a file in src/:

```stet
import ./report
import ./results { Results }
import ./sale { Buyer, Instruction, Lot, Papers, Sale }

fn main() {
  lot = Lot { number: 1, garden: "Milima", grade: "PF1", sacks: 40, kg_per_sack: 68, reserve: 2.45 }
  order = Instruction { id: "a", buyer: "Nile", grade: "PF1", sacks: 80, max_price: 3, budget: 9000 }
  sale = Sale.new(Papers { lots: [lot], buyers: [Buyer { name: "Nile" }], instructions: [order] })
  Console.print(report.text(Results.of(sale)))
}
```

## What's proved, and what's tested
Proved of every whole sale (`auction.run`):
- No lot sells below its reserve.
- Nobody exceeds an instruction's price, sacks, lots or budget, or a buyer's spending limit.
- A sold lot's sacks add up exactly, a split lot's shares are whole pallets, and each share costs its weight times the price.
- The auction never overflows or panics, however large the numbers.

Proved of each lot, given the sacks and money that each instruction can put toward it (`bidding.sell`):
- It sells exactly when someone, alone or in a split, can take it at the reserve, and is only divided among agreed partners.
- Nobody could have bid more than the winners could.
- A cent less would miss the reserve or leave a rival bidding, and every rival is beaten unless there's a tie.

Only tested, by examples and against a slow model of the whole auction: which lots an instruction asks for, that it bids with all that it has left, who wins a tie, how evenly pallets are dealt, the best bid shown for an unsold lot, and putting names to the results. Reading the papers and printing the results are tested by examples. A script audits a sale of 10,000 lots, 10,000 instructions and 1,000 splits, which runs in under two seconds.
