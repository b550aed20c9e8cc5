# Reviews

## 2027-01-08, at a6b405e
**No bug found.**

### What was tried
All of it was on the built program, in a terminal of 80 by 24.
- Days 0 to 59, across all four lineups, with random typing, nudges, undoing, walks, asks and passes. About 12,000 screens were compared with a model written for this review: tiles, tills, travelers' routes, best purses, warnings, the lookout's loops and the closing count. In three-player games, so were the missed loop and the tally. None differed.
- Nudges at both ends, back to the posted rate, after typing, with a tile changed in another rate, and 6,000 in a row.
- Keys pressed under the rules, under the question about quitting, and in a terminal that's too small, down to 1 by 1. The half-made move survived, and the rivals waited.
- Escape run together with the next key, a paste, Ctrl-Z and `fg`, Ctrl-C, the last day and the one after it, bad day numbers, and no terminal.

### For the owner to decide
Each of these follows the rules as they're written, but could cost or puzzle a player. Press `1` first, and Enter after each move that's listed.
1. **A warning isn't the worst that the next rival can do to you.** It covers only the loop that makes them the most, and the computer may prefer a loop or another walk that hurts you more. Should it also give the most that you could lose?
   - Day 148, `cd+++++++`, `ca+++++++`. The lookout says "Otto's loop +48, 0 to Mira". Otto walks another loop, for +30, and it costs Mira 39.
   - Day 32, `ca+++`, `cb++++`, `cb+++++`, `ca+++++++`. It says "Otto's loop +7, -11 to Mira". Otto makes a single trade, for +42, and it costs Mira 42.
2. **The later rival's warning reads as surely as the next rival's,** though a move and a traveler come between. README.md says so, but the screen doesn't. On day 77, after `cc++++`, `cb+++`, `cb++` and `cc+++++`, it says "Pia has no profitable loop". On her turn she walks one for +55, and it costs Mira 60.
3. **With one tile changed, nudging a second rate can be stuck both ways.** On day 7, type `c5d` with no Enter. Both `+` and `-` answer "1 of 2 tiles changed. Put one back before you change another", though a change is left, and [5]Doe→[7]Cod and [5]Doe→[5]Cod can both be typed. This is NOTES.md's open question. If the refusal stays, it could say that the next rate needs two tiles.
