# Reviews

## 2027-01-07, at dbd83a8 (after brokerage)
One small bug, in checking names. None was found in the bidding, the prices or the brokerage.

### Bug: a name with a dotless ı isn't matched with its capitals
**Input.** One Turkish buyer is listed twice, once in capitals.

    {"lots": [{"number": 1, "garden": "Kangaita", "grade": "PF1", "sacks": 40, "kg_per_sack": 50, "reserve": 2}],
     "buyers": [{"name": "IŞIK"}, {"name": "Işık"}],
     "instructions": [
       {"id": "a", "buyer": "Işık", "grade": "PF1", "sacks": 40, "max_price": 3, "budget": 20000},
       {"id": "b", "buyer": "IŞIK", "grade": "PF1", "sacks": 40, "max_price": 3, "budget": 20000}]}

**Right answer.** A refusal, with exit code 1, since NOTES.md makes two spellings that differ only in case a mistake. "İpek Çay" with "İPEK ÇAY" is refused, and so is "Straße" with "STRASSE".

**What it did.** It exited with 0 and no warning. The buyer bid against itself, and paid $6,000.00 at $3.00, where under one name it would pay $4,000.00 at the reserve. Gardens are missed too: with a lot each from "Işık" and "IŞIK", an instruction that caps "Işık" at 40 sacks got 80.

### For the owner to decide
These break no written rule, but each could hurt a user. The lots and instructions are like those above, unless a case says otherwise.

1. **A garden that's mistyped in the catalog escapes its cap, with no warning.** Lot 1 is from "Chang'ana", and lot 2 from "Chang’ana", with a curly apostrophe. An instruction for 80 sacks that caps "Chang'ana" at 40 gets both lots. "Kangaita" and "Kangiata" do the same. Should the two apostrophes count as one spelling?
2. **A buyer's own second instruction can raise the price of its share.** A1 and B want 20 sacks each, and split a lot. A2, from A1's buyer, would take it all at $2.90. With nobody else bidding, both partners pay $2.91 on a reserve of $2.00.
3. **One first choice can spend the money that's set aside for another.** A buyer has a spending limit of $6,000. A1 asks only for lot 1 and A2 only for lot 2, each as its first choice. A1 spends $4,000, so A2 can bid just $1.00, and lot 2 is unsold. The ticket for first choices asked for this, and README.md now says that its proof leaves it out.
4. **Brokerage can leave a lot unsold.** At 0.5%, a budget of $4,000 bids $1.99 and misses the reserve. NOTES.md says that limits cover brokerage, which fits the ticket. Buyers who wrote their budgets for the tea alone need to be told.
5. **A lot that's twice in `lots` isn't noticed.** With `"lots": [1, 1]` mistyped for `[1, 2]`, lot 2 gets no bid, and there's no warning. The same slip in `first_choices` or `lot_prices` refuses the sale.

### What was tried
- 10,000 random sales, against a new model in Python. They mixed splits, ties, caps, first choices, spending limits, rates from 0 to 100 and amounts up to the largest allowed. Every winner, price, cost and unfilled order agreed, in both the JSON and the tables, over 18,740 sold lots, of which 1,052 were divided.
- Odd values: exponents, long fractions, quoted and huge numbers, nulls, repeated and unknown fields, and a budget that's exact or a cent short.
- Odd names: line breaks, escapes, wide and right-to-left letters, look-alikes and unseen characters.
- Odd files: one cut short at every byte, doubled, deeply nested, in UTF-16 or Latin-1, with a byte-order mark, through a link or a pipe, and the program's own output. Also a full or closed output.
- Seven sales of up to 10,000 lots, with up to 10,000 instructions, 9,660 splits, 20 partners in a split or 2,500 lot prices in an instruction. The slowest took 5 seconds.
- README.md's library sample, with a rate, from another project.
- The two points that the owner has settled: waiting for a first choice that can't be won, and partners who pay their full bid when they could do without one of them. Both work as agreed.
