# Notes

## Rules that must always hold
1. No lot sells below its reserve.
2. Nobody pays more a kilo than their price limit for that lot, gets more sacks (in all or from one garden) or lots, or spends more than they allowed, brokerage included, on one instruction or over all of theirs.
3. Nobody gets tea that they didn't ask for.
4. The highest bid wins, and a lot stays unsold only if nobody, alone or in an agreed split, can take it at its reserve with what they may bid on it.
5. Winners pay just enough to meet the reserve and beat the next valid bid, so a divided lot never sells for less than a single instruction bid for all of it.
6. The sacks in a sold lot add up exactly. A lot is only divided in whole pallets, among the instructions that one split names.
7. The results list each lot once, and the unfilled list is exactly the instructions that are short of sacks.
8. An instruction never uses sacks, lots or money that are set aside, except on one of its own first choices. No more of a spending limit is held back than the buyer's later first choices could cost.
9. Each purchase costs exactly its tea plus its brokerage.
10. A sale with two spellings of one name is refused, and the places given for them really hold those spellings.

## Other rules
These are the ones that neither SPEC.md nor README.md gives.

### Splits and the next valid bid
- A winning buyer is one who gets sacks, so a partner who gets no pallet is a rival.
- To find the next valid bid, all of one winning buyer's instructions are left out. The other winners stay in, and each bid is made with the sacks and money that it could use before the lot.
- A split carries on without partners who are filled, are priced out, don't want the lot or are left out to find the next valid bid, as long as the rest can take all of it. That goes for the winning split too.
- Pallets are dealt by what each partner could take at the split's bid, even if the lot then sells for less.
- A lot with a part-filled pallet isn't split, but can be sold whole.
- A share of a divided lot counts as one lot toward `max_lots`, and its sacks count toward its garden's `max_sacks`.

### First choices
- Later first choices set aside in the catalog's order. Each takes as many of its sacks as the instruction still wants and the garden's cap allows, one of `max_lots`, and those sacks' cost, or the rest of the budget if that's less.
- A choice with no sacks or lots left for it sets aside nothing, not even a lot. One with no money left for it still sets aside sacks and a lot.
- A buyer's instructions may set aside more than is left of the spending limit. What's held back then takes it down to zero at most.

### Refusals
- One mistake refuses the whole sale, since dropping a paper would change other people's prices.
- An unknown field is a mistake. Like a bad value, it's given by its place, as in `instructions[0].lot_prices[1].max_price`. Any other mistake in `garden_limits`, `lot_prices` or `first_choices` is given with the instruction's id.
- A reserve or a price limit is at least $0.01, and no amount has fractions of a cent.
- Null is the same as leaving out `spending_limit`, `brokerage`, or an instruction's `gardens`, `lots` or `max_lots`. It's a mistake for `garden_limits`, `lot_prices`, `first_choices` and `splits`, though each of those may be empty.
- A name with only spaces and unseen characters is a mistake. U+2800 is only a space in comparing spellings, so a name of nothing else is accepted, and is printed as it's written.
- An instruction's `buyer` or a split's id has to match exactly, so a second spelling there is refused as an unlisted buyer or an unknown id, with no places.

### Warnings
- Each name is judged by itself, so a garden that only has lots of other grades gets no warning.
- A refused sale gives only its refusal.
