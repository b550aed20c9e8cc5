# Notes

## Open questions
- May a traveler refuse to trade? The spec says only that they take the best route. Here one moves on rather than lose over a quarter, as about one in twenty does when the computer plays. If they always traded, the only stall with a coin in stock could take a whole purse for nothing.
- Does "change two tiles" mean exactly two? Here a changer may change one or two, or pass, since a new rate often keeps one of its tiles.
- How short is "a short chain"? Here a changer's walk has up to four trades, one more than a traveler's route. That limits the missed loop too. With five trades, a richer loop would have been open on over half of the days that the computer plays.
- What does a till do when it can't pay in full? Here it takes the whole purse and pays all that it has of that coin. It could instead refuse the trade, or hand back the coins that it can't change.
- What makes business worth having? The spec names no income, so here each traveler who trades leaves a tip. Without tips, the computer's changers hardly ever walk a loop.
- When is a loop "missed"? Here, when a changer could have walked it on their own turn, and didn't walk a loop that made as much. So a loop counts in full even if they walked one nearly as good, or made more by a walk that wasn't a loop. It could instead count just the marks that they gave up.

## Rules that must always hold
1. An exchange pays whole coins at the posted rate, rounded down, and never more than the till holds.
2. No coin appears or vanishes. Coins enter and leave the square only with travelers.
3. A traveler who trades takes the route of up to three trades that pays the most of the coin they need.
4. A loop is called profitable only if walking it really leaves more coins in my till, after rounding and till limits.
5. On my turn I change at most two tiles of my own slate, or walk one purse from my own till. A move that's refused changes nothing.
6. After market day every till is valued at the same prices, and no missed loop was more profitable than the one that's shown.

## Other rules
- The deal fixes which coin each line of a slate pays, and only its tiles change. No two stalls make the same trade, and tiles never run out.
- Opening rates pay from 85% to 100%, so the day opens with no profitable loop.
- A traveler brings 8 to 14 of one coin, and carries the tip besides. The next three travelers are in view.
- Of routes that pay the same, a traveler takes the shortest, and then the one whose stalls come first in the order of play.
- A route may return to a stall, and finds its till as the earlier trade left it.
- A tip is paid after the trades, in the coin that the purse began with. Over four trades it's shared 2, 2, 1, 1.
- A walk is refused if the walker's till can't cover the purse and any tip, or if the purse would come back empty. A walk that makes a loss is allowed.
- Of purses that make the same along a route, the best is the smallest.
- A walk that's being planned starts with all of the till's coin. If no purse is allowed on its route, it keeps the purse that it had before the last trade.
- Ctrl-H counts as Backspace.
- Loops are compared by their profit in marks. Of missed loops that tie, the earliest is shown.
- Tills that tie for the most share the win.
- Mira always moves first, and is always played by a person. The computer sees only what a player sees.
- A game isn't saved. It waits while the rules are open, or the terminal is too small.
- Days are numbered from 0 to 4,294,967,295. After closing, `n` deals the next one.
