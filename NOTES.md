# Notes

## Rules that must always hold
1. An exchange pays whole coins at the posted rate, rounded down, and never more than the till holds.
2. No coin appears or vanishes. Coins enter and leave the square only with travelers.
3. A traveler who trades takes the route of up to three trades that pays the most of the coin they need.
4. A loop is called profitable only if walking it really leaves more coins in my till, after rounding and till limits.
5. On my turn I change at most two tiles of my own slate, or walk one purse from my own till. A move that's refused changes nothing.
6. After market day every till is valued at the same prices, and no missed loop was more profitable than the one that's shown.
7. The loop that the lookout finds, or warns of for the next changer, can be walked on that changer's turn for exactly the marks shown, and no loop makes more. When it says there's none, there's none.
8. Warnings and asks never change a slate, a till, the queue or whose turn it is.
9. Each changer's five figures in the tally add up to exactly their gain for the day.
10. `+` never makes a rate stingier, and `-` never makes it more generous.
11. After a nudge, the travelers' routes and the lookout's warning are those of the tiles that are shown, and Enter posts just those tiles.
12. While chalking, a row never blames my rate when a till falls short at or after my last trade on its route, and never says that a till runs dry when it pays in full.
13. At a shared keyboard, no number of presses of `p` alone ends a turn, and a cancelled pass changes nothing.
14. At 80 by 24, nothing is cut off. A slate's tiles and counts line up, at every rate and every width from 80 up.

## Other rules
### The market
- The deal fixes which coin each line of a slate pays, and only its tiles change. No two stalls make the same trade, and tiles never run out.
- Opening rates pay from 85% to 100%, so the day opens with no profitable loop.
- Mira always moves first, and is always played by a person. The computer sees only what a player sees.
- A traveler brings 8 to 14 of one coin, and carries the tip besides. The next three are in view, with the routes that they'd take if everyone passed.
- A route may return to a stall, and finds its till as the earlier trade left it.
- A tip is paid after the trades, in the coin that the purse began with. Over four trades it's shared 2, 2, 1, 1.
- A walk is refused if the walker's till can't cover the purse and any tip, or if the purse would come back empty. A walk that makes a loss is allowed.
- Loops and purses are compared by their profit in marks. Of routes, loops or purses that tie, the best is the shortest, then the one whose stalls come first in the order of play, then by starting coin from Ant to Elk, then the smallest purse.

### Planning a move
- A tile that's the same as the posted one is no change. A typed tile that would be a third change is refused, and a slate with no change can't be posted.
- A nudge goes from the rate that's shown to the nearest that tiles can make, compared exactly, as coins paid for each coin taken. It uses the pair that keeps most of the line's posted tiles in their places, and then the smallest, so nudging back brings them back. The cursor stays on its tile. A nudge never skips ahead, and is refused past the last rate or if it would make a third changed tile. Then it says that the rate can go no further, that it needs both tiles if just one is changed on the other lines, or to put one back if two are.
- While chalking, a traveler's best route through my stall "wins" if they'd call there. If not, the row names the last till that can't pay what it owes at or after my last trade, as in "Mira runs dry". With no such till, it's "too stingy" if the traveler would move on, and otherwise "loses a tie" or is "beaten by" some coins.
- A planned walk starts with all of the till's coin. Its purse then follows the route's best size until it's sized by hand, even in a loop that the lookout opened. If no purse is allowed on its route, it keeps the purse that it had before the last trade.

### The lookout
- A warning judges the square as my move and this turn's traveler would leave it, for each rival with a turn left, soonest first. With no tile changed, it judges a pass. A walk that isn't allowed gets no warning.
- A warning names a loop's coins only while chalking in a one-player game, and never beside a walk.
- With no asks left, `l` gives the same answer whether or not there's a loop.
- The lookout's answer stays beside the prompt after a cancelled pass, but not after cancelled tiles or a cancelled walk.

### Closing
- A loop is missed when a changer could have walked it on their own turn, and didn't walk a loop that made as much. It counts in full, even if the lookout showed it, or they made more by a walk that wasn't a loop. Of missed loops that tie, the earliest is shown.
- In the tally, a tip counts with the visit or walk that paid it, and a loop that loses is still a loop. The richest changer comes first. Each row ends with the total and, for a person, the asks used.

### The program
- A rate's percentage is shown whole, with a space before it. One of four digits may touch the slate's right border.
- Ctrl-H counts as Backspace.
- A game isn't saved. It waits while the rules are open, or the terminal is too small.
- Days are numbered from 0 to 4,294,967,295. After closing, `n` deals the next one.
