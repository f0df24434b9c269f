# Notes

## Open questions
SPEC.md is a short brief, and leaves these open. Each has the answer that the program gives today.

- **Is a bid "the next valid bid" if a winner is part of it?** No. The price is set by the best bid that the other buyers could make without the winners, so nobody is run up by their own money. Growers pay for that: if A and B win together, neither A's bid alone nor a split of A and C raises the price. So a lot can go at its $2.00 reserve though A and C bid $2.90. Counting that bid would make it $2.91.
- **Can a lot with a part-filled pallet be split?** No, since someone's share wouldn't be whole pallets. It can still be sold whole. So 50 sacks go unsold when two partners want up to 40 each. The alternative is to give one of them the odd sacks.
- **Does a split fix each partner's proportion?** No. It names the partners, and the pallets are dealt to them in turn, as far as their limits allow.
- **Do partners have to split?** No. Each also bids alone, and a lot is only divided when the split bids more than any single instruction does. So partners can run each other up. If two each offer $3.00 for up to 80 sacks, one takes all of an 80-sack lot at $3.00, but if they each ask for 60, they halve it at its $2.00 reserve. The alternative is that partners never bid against each other.
- **Are partners who get no pallet rivals?** Yes, so their bid, alone or together, can set the price. With nobody else bidding, three partners who each offer $3.00 for a pallet get a two-pallet lot at its $2.00 reserve, but with a fourth it costs $3.00. The alternative is to leave the whole winning split out of the price.
- **Who wins a tie?** A single instruction beats a split, and otherwise the one listed first wins. It pays the tied price, since a cent more would break its limit.
- **Is an order for eighty sacks all or nothing?** No. It buys up to eighty, and is reported as unfilled if it gets fewer.
- **Is an instruction filled once it reaches `max_lots`?** Yes, however few sacks it got, and a share of a split lot counts as one lot. So an order for one lot of 80 sacks that gets a share of 40 stops bidding, and isn't listed as unfilled. The alternative is to list every instruction that's short of sacks.
- **Is it a mistake to ask for a grade or garden that isn't in the catalog?** No, since it may just have no lots in this sale. So an order for "Kangiata" or "PF 1", in place of "Kangaita" or "PF1", makes no bid, and nothing says why. The same goes for another kind of apostrophe, or a look-alike letter from another alphabet. The alternatives are to warn of such names, or to refuse them.

## Rules that must always hold
1. No lot sells below its reserve.
2. Nobody pays more a kilo, gets more sacks or lots, or spends more than they allowed, on one instruction or over all of theirs.
3. Nobody gets tea that they didn't ask for.
4. The highest bid wins, and a lot stays unsold only if nobody, alone or in an agreed split, can take it at its reserve.
5. A winner pays only what's needed to meet the reserve and beat the next valid bid.
6. The sacks in a sold lot add up exactly, and each share of a split lot is whole pallets.
7. A lot is only divided among the instructions that one split names.
8. The results list each lot once, and list exactly the instructions that are unfilled.

## Other rules
- A split carries on without partners who are filled, priced out or don't want the lot, as long as the rest can take all of it.
- Pallets are dealt by what each partner could take at the split's bid, even if the lot then sells for less.
- An instruction holds no money back for later lots: it may spend its whole budget on the first that suits it.
- One mistake refuses the whole sale, since dropping a paper would change other people's prices. Mistakes include an unknown field, a repeated lot number, buyer or id, an unlisted buyer, and a named lot that's missing or of another grade or garden.
- Two spellings of one grade, garden, buyer or id are a mistake, if they differ only in case, outer spaces, the kind or number of spaces between words, characters that can't be seen, or how an accent is encoded. So is a name with only spaces and unseen characters.
- A reserve or a price limit is at least $0.01, and no amount has fractions of a cent.
