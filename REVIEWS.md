# Reviews

## 2027-01-07, at dbd83a8 (after brokerage)
One small bug, in checking names. None was found in the bidding, the prices or the brokerage.

### Bug: a name with a dotless ı isn't matched with its capitals
**Input.** One Turkish buyer is listed twice, once in capitals.

    {"lots": [{"number": 1, "garden": "Kangaita", "grade": "PF1", "sacks": 40, "kg_per_sack": 50, "reserve": 2}],
     "buyers": [{"name": "IŞIK"}, {"name": "Işık"}],
     "instructions": [
       {"id": "a", "buyer": "Işık", "grade": "PF1", "sacks": 40, "max_price": 3, "budget": 20000},
       {"id": "b", "buyer": "IŞIK", "grade": "PF1", "sacks": 40, "max_price": 3, "budget": 20000}]}

**Right answer.** A refusal, with exit code 1, since NOTES.md makes two spellings that differ only in case a mistake. "İpek Çay" with "İPEK ÇAY" is refused, and so is "Straße" with "STRASSE".

**What it did.** It exited with 0 and no warning. The buyer bid against itself, and paid $6,000.00 at $3.00, where under one name it would pay $4,000.00 at the reserve. Gardens are missed too: with a lot each from "Işık" and "IŞIK", an instruction that caps "Işık" at 40 sacks got 80.

### For the owner to decide
These break no written rule, but each could hurt a user. The lots and instructions are like those above, unless a case says otherwise.

1. **A garden that's mistyped in the catalog escapes its cap, with no warning.** Lot 1 is from "Chang'ana", and lot 2 from "Chang’ana", with a curly apostrophe. An instruction for 80 sacks that caps "Chang'ana" at 40 gets both lots. "Kangaita" and "Kangiata" do the same. Should the two apostrophes count as one spelling?
2. **A buyer's own second instruction can raise the price of its share.** A1 and B want 20 sacks each, and split a lot. A2, from A1's buyer, would take it all at $2.90. With nobody else bidding, both partners pay $2.91 on a reserve of $2.00.
3. **One first choice can spend the money that's set aside for another.** A buyer has a spending limit of $6,000. A1 asks only for lot 1 and A2 only for lot 2, each as its first choice. A1 spends $4,000, so A2 can bid just $1.00, and lot 2 is unsold. The ticket for first choices asked for this, and README.md now says that its proof leaves it out.
4. **Brokerage can leave a lot unsold.** At 0.5%, a budget of $4,000 bids $1.99 and misses the reserve. NOTES.md says that limits cover brokerage, which fits the ticket. Buyers who wrote their budgets for the tea alone need to be told.
5. **A lot that's twice in `lots` isn't noticed.** With `"lots": [1, 1]` mistyped for `[1, 2]`, lot 2 gets no bid, and there's no warning. The same slip in `first_choices` or `lot_prices` refuses the sale.

### What was tried
- 10,000 random sales, against a new model in Python. They mixed splits, ties, caps, first choices, spending limits, rates from 0 to 100 and amounts up to the largest allowed. Every winner, price, cost and unfilled order agreed, in both the JSON and the tables, over 18,740 sold lots, of which 1,052 were divided.
- Odd values: exponents, long fractions, quoted and huge numbers, nulls, repeated and unknown fields, and a budget that's exact or a cent short.
- Odd names: line breaks, escapes, wide and right-to-left letters, look-alikes and unseen characters.
- Odd files: one cut short at every byte, doubled, deeply nested, in UTF-16 or Latin-1, with a byte-order mark, through a link or a pipe, and the program's own output. Also a full or closed output.
- Seven sales of up to 10,000 lots, with up to 10,000 instructions, 9,660 splits, 20 partners in a split or 2,500 lot prices in an instruction. The slowest took 5 seconds.
- README.md's library sample, with a rate, from another project.
- The two points that the owner has settled: waiting for a first choice that can't be won, and partners who pay their full bid when they could do without one of them. Both work as agreed.

## 2027-01-08, at 8c82bd2 (a second look at the same code)
No new kind of bug was found. The bug above is still there, and it's wider than it says.

### Bug: a Turkish name with an ordinary i isn't matched with its capitals either
**Input.** The sale above, with "Çiçek" and "ÇİÇEK" as the two buyers. Neither has a dotless ı.

**Right answer.** A refusal, with exit code 1, since they differ only in case: the Turkish capital of i is İ.

**What it did.** It exited with 0 and no warning, and the buyer bid itself up to $3.00, paying $6,000.00 for $4,000.00 of tea. The "İpek Çay" above has İ in both spellings, so it didn't try this pair of letters.

### For the owner to decide
These are new, and break no written rule. Lots are 40 sacks of 50 kg with a reserve of $2.00, and instructions want 40 sacks at up to $3.00 with $20,000, unless a case says otherwise.

1. **Money is set aside twice for one lot.** A buyer has a spending limit of $12,000. A1 is for lot 1, of BP1. A2 and A3 both have lot 2, of PF1, as their first choice. Each sets aside $6,000, though the lot can only be bought once. Lot 1 is unsold with no bid, and the buyer ends with $8,000 unused.
2. **"Budget left" can show money that couldn't be spent.** A wants 80 sacks, and its buyer's spending limit is $4,000. It takes lot 1, lot 2 gets no bid, and it's listed as unfilled with $16,000.00 left. Nothing says that the spending limit stopped it.
3. **A split can leave a partner short of an order that it could have filled alone.** A has `max_lots` 1 and a budget of $4,000, and B wants 20 sacks. With no split, A takes lot 1 whole at the reserve. With the split B+A, each gets 20 at $2.01, and A can't bid again.
4. **A look-alike garden in the catalog escapes its price limit too,** as well as its cap (point 1 above). Lot 1 is from "Kap-Set", and lot 2 from "Kap‑Set", with a non-breaking hyphen. A wants 80, at up to $2.20 for "Kap-Set". Against a bid of $2.90 it pays $2.91 for lot 2, with no warning. Full-width letters and the blank Braille character U+2800 also make a different name.
5. **A grade that's mistyped in the catalog gets no warning,** if another lot has it right. With lots of "PF1", "PF 1" and "PFI", an order for 120 sacks of PF1 gets the first, and the others get no bid.
6. **One refusal is hard to act on.** If an accent is encoded in two ways, all that it says is `"Thé" is also spelled "Thé"`. It shows no difference, and doesn't say where either is.
7. **Long `first_choices` and `garden_limits` are much slower together than README.md suggests.** With 10,000 lots and 100 instructions for 200,000 sacks each, 150 capped gardens apiece took 0.7 seconds, 2,500 first choices took 6, and both took 110. That's no real sale, so it isn't counted as a bug: 4,000 lots and 500 instructions, with 60 gardens and 50 choices each, took 2 seconds. Two other sales of 10,000 lots took over 40 seconds: 5,000 instructions with 50 garden limits each, and 200 instructions with a split for every pair.

### What was tried
- 5,000 random sales with no rates, against the program as it was before brokerage (a8e8e03). The tables and the JSON were the same, byte for byte. A sale of 10,000 lots and 10,000 instructions took as long in both.
- The same sales, changed in ways that shouldn't matter, and didn't: rates of 0, shuffled buyers and lists, repeated splits, a partner with no money, limits that bind nothing, and more sacks in place of heavier ones. Neither a new rival nor the splits ever lowered the first lot's price.
- Some twenty sales by hand where two rules meet, and 25 pairs of names in several scripts.
- 100,000 warnings, and the results, to slow and non-blocking pipes. None was lost or out of order, and a full or closed standard error didn't change the results. Names of 200,000 letters came through whole.
- Odd options and paths: repeated, after `--`, a folder, an empty or non-UTF-8 path, and a closed input.
- The library from another project: papers and results through JSON and back, papers edited after `Sale.new`, and the largest budget.
- Over twenty large sales, with long lists or many or large splits.
