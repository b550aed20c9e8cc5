# Notes

## Open questions
- Does "change two tiles" mean exactly two? Here a changer may change one or two, or pass, since a new rate often keeps one of its tiles.
- How short is "a short chain"? Here a changer's walk has up to four trades, one more than a traveler's route.
- What does a till do when it can't pay in full? Here it takes the whole purse and pays all that it has of that coin.
- What makes business worth having? The spec names no income, so here each traveler who trades leaves a tip.
- When is a loop "missed"? Here, when a changer could have walked it on their own turn, and didn't walk a loop that made as much.

## Rules that must always hold
1. An exchange pays whole coins at the posted rate, rounded down, and never more than the till holds.
2. No coin appears or vanishes. Coins enter and leave the square only with travelers.
3. A traveler takes the route of up to three trades that pays the most of the coin they need.
4. A loop is called profitable only if walking it really leaves more coins in my till, after rounding and till limits.
5. On my turn I change at most two tiles of my own slate, or walk one purse from my own till. A move that's refused changes nothing.
6. After market day every till is valued at the same prices, and no missed loop was more profitable than the one that's shown.
