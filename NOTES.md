# Notes

## Open questions
- Should a name that has nothing but U+2800 be refused as blank? That character only counts as a space in comparing spellings, so such a name is accepted, and messages print it as it's written.

## Rules that must always hold
1. No lot sells below its reserve.
2. Nobody pays more a kilo than their price limit for that lot, gets more sacks (in all or from one garden) or lots, or spends more than they allowed, brokerage included, on one instruction or over all of theirs.
3. Nobody gets tea that they didn't ask for.
4. The highest bid wins, and a lot stays unsold only if nobody, alone or in an agreed split, can take it at its reserve with what they may bid on it.
5. Winners pay just enough to meet the reserve and beat the next valid bid, so a divided lot never sells for less than a single instruction bid for all of it.
6. The sacks in a sold lot add up exactly, and each share of a split lot is whole pallets.
7. A lot is only divided among the instructions that one split names.
8. The results list each lot once, and the unfilled list is exactly the instructions that are short of sacks.
9. An instruction never uses sacks, lots or money that are set aside, except on one of its own first choices. No more of a spending limit is held back than the buyer's later first choices could cost.
10. Each purchase costs exactly its tea plus its brokerage.
11. A sale in which no buyer has a rate gives exactly the results that it gave before there was brokerage, about as fast, except where rule 9's limit on what's held back or rule 12 changes them.
12. A sale with two spellings of one name is refused, and the places given for them really hold those spellings.

## Other rules
- The next valid bid is the highest that remains, alone or by a split, when all the instructions of any one winning buyer are left out. A winning buyer is one who gets sacks. The other winners stay in, and each bid is made with the sacks and money that it could use before the lot.
- A tie goes to a single instruction before a split, and otherwise to the one listed first. It pays the tied price.
- Partners also bid alone, so they can run each other up. A lot is only divided when a split bids more than any single instruction does.
- A partner who gets no pallet is a rival.
- A split names its partners, and fixes no proportions.
- A lot with a part-filled pallet isn't split, but can be sold whole.
- A split carries on without partners who are filled, priced out or don't want the lot, as long as the rest can take all of it. Any split, the winning one too, does the same without a buyer who's left out to find the next valid bid.
- Pallets are dealt by what each partner could take at the split's bid, even if the lot then sells for less.
- An order may be partly filled.
- An instruction stops bidding at `max_lots`, where a share of a split lot counts as one lot. If it's short of sacks, it's still listed as unfilled.
- An instruction's price limit for a lot is its price for that lot, or else for the lot's garden, or else its own. Either may be above its own.
- A garden's `max_sacks` caps what one instruction gets from it over the whole sale, counting shares of divided lots.
- An instruction holds back only for its first choices. Before each lot it takes those listed after that lot in the catalog's order, as if buying each, whether or not it could win it. For each it sets aside the sacks that it still wants and the garden's cap allows, one of its `max_lots`, and those sacks' cost at its price limit with the brokerage on it, or the rest of its budget if that's less.
- A choice with no sacks or lots left for it sets aside nothing, not even a lot. One with no money left for it still sets aside sacks and a lot.
- On its own first choice, an instruction bids as if nobody had set anything aside. On any other lot, the money that all of the buyer's instructions have set aside also comes off the buyer's spending limit, down to zero at most, but never more than the buyer's later first choices could cost. README.md says how that's counted.
- `garden_limits`, `lot_prices` and `first_choices` never widen what an instruction asks for, and a first choice wins no tie. Like `splits`, each may be empty or left out, but not null.
- One mistake refuses the whole sale, since dropping a paper would change other people's prices. Mistakes include an unknown field, a repeated lot number, buyer or id, an unlisted buyer, and a named lot that's missing or of another grade or garden.
- In `garden_limits`, `lot_prices` and `first_choices`, these are mistakes too: a garden or lot twice in one list, a garden that `gardens` leaves out, a lot that's missing or not asked for, and a garden with neither limit. The message gives the instruction's id, as it does for a second spelling in `garden_limits`. A bad value or an unknown field is given by its place, as in `instructions[0].lot_prices[1].max_price`.
- Two spellings of one grade, garden, buyer or id are a mistake, if they differ only in case, outer spaces, the kind or number of spaces between words, characters that can't be seen, how an accent is encoded, or the look-alikes that README.md lists. So is a name with only spaces and unseen characters.
- A refusal for two spellings gives both, and then a place where each is written, in the same order. An instruction's `buyer` or a split's id has to match exactly, so a second spelling there is refused as an unlisted buyer or an unknown id, with no places.
- Each grade or garden that an instruction names and no lot has gets a warning, which changes neither the results nor the exit code. Each name is judged by itself, so a garden that only has lots of other grades gets none. A refused sale gives only its refusal.
- Warnings come in the order of the instructions, with the grade first, then `gardens` and then `garden_limits` as written. A garden that one instruction repeats is warned of once.
- A purchase's brokerage is its buyer's rate, as a percentage of its weight times its price, to the nearest cent, with half a cent going up. Each purchase is rounded by itself, and each partner pays their own rate on their own share.
- Budgets and spending limits cover the tea and the brokerage together, so an instruction that's short of money bids the highest price, or takes the most pallets, at which the rounded cost still fits. Every price for a kilo is for the tea alone.
- A rate is from 0 to 100, with at most two decimals. Like `spending_limit`, it may be left out or null, which means that there's none. A rate of 0 costs nothing, but its purchases still show a brokerage.
- The table has a "Brokerage" column only if some purchase has one, so a buyer with a rate who buys nothing doesn't add it.
- A reserve or a price limit is at least $0.01, and no amount has fractions of a cent.
