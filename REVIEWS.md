# Reviews

## 2027-01-08, at a6b405e
**No bug found.**

### What was tried
All of it was on the built program, in a terminal of 80 by 24.
- Days 0 to 59, across all four lineups, with random typing, nudges, undoing, walks, asks and passes. About 12,000 screens were compared with a model written for this review: tiles, tills, travelers' routes, best purses, warnings, the lookout's loops and the closing count. In three-player games, so were the missed loop and the tally. None differed.
- Nudges at both ends, back to the posted rate, after typing, with a tile changed in another rate, and 6,000 in a row.
- Keys pressed under the rules, under the question about quitting, and in a terminal that's too small, down to 1 by 1. The half-made move survived, and the rivals waited.
- Escape run together with the next key, a paste, Ctrl-Z and `fg`, Ctrl-C, the last day and the one after it, bad day numbers, and no terminal.

### For the owner to decide
Each of these follows the rules as they're written, but could cost or puzzle a player. Press `1` first, and Enter after each move that's listed.
1. **A warning isn't the worst that the next rival can do to you.** It covers only the loop that makes them the most, and the computer may prefer a loop or another walk that hurts you more. Should it also give the most that you could lose?
   - Day 148, `cd+++++++`, `ca+++++++`. The lookout says "Otto's loop +48, 0 to Mira". Otto walks another loop, for +30, and it costs Mira 39.
   - Day 32, `ca+++`, `cb++++`, `cb+++++`, `ca+++++++`. It says "Otto's loop +7, -11 to Mira". Otto makes a single trade, for +42, and it costs Mira 42.
2. **The later rival's warning reads as surely as the next rival's,** though a move and a traveler come between. README.md says so, but the screen doesn't. On day 77, after `cc++++`, `cb+++`, `cb++` and `cc+++++`, it says "Pia has no profitable loop". On her turn she walks one for +55, and it costs Mira 60.
3. **With one tile changed, nudging a second rate can be stuck both ways.** On day 7, type `c5d` with no Enter. Both `+` and `-` answer "1 of 2 tiles changed. Put one back before you change another", though a change is left, and [5]Doe→[7]Cod and [5]Doe→[5]Cod can both be typed. This is NOTES.md's open question. If the refusal stays, it could say that the next rate needs two tiles.

## 2027-01-08, a second look, at a338b82
**No bug found.** This one looked where the review above didn't.

### What was tried
- Days 1000 to 1269 on the built program, in the three lineups with computer rivals. People posted extreme rates, such as 1 for 9 and 9 for 1, and walked loops. Tills ran from 0 to 222. A model written for this review checked every turn's tills, each bid's standing while chalking, the winner, the missed loop and the tally. None differed, and no key took a tenth of a second.
- Real ties for the win: day 184 with `1` and day 106 with `h`, where Mira always passes.
- Every screen, resized among 11 sizes from 79 by 24 to 500 by 200. Nothing was cut off or lost. Keys and resizes during a rival's pause neither moved for them nor held them up.
- SIGTERM, SIGHUP, SIGINT and SIGQUIT in mid-move, which all put the terminal back. Also closing the terminal, piping the output, `NO_COLOR`, and other values of `TERM`.
- Function keys, Tab, capitals, other scripts' digits, broken UTF-8, and an arrow whose bytes arrive apart. Alt with a key counts as Escape, and so does an arrow that's split by 80 ms, so either cancels a half-made move.
- Days 0 to 199, played six ways, with the computer or a passer in Mira's seat, in a scratch copy. None panicked or opened with a loop. `h` is harder than `1`: a wary Mira won 69 days of 200, against 100. Three wary changers won 69, 67 and 66, so no seat is favored.

### For the owner to decide
None of these breaks a written rule.
1. **"Too stingy" is also what the screen says when the till is dry.** On day 20, press `3`, pass 12 times, and type `cb19`. Mira pays 675%, the most that tiles allow, and the Baker's row still reads "9 Doe Mira→ 12 Bee Mira→ 1 Ant  too stingy". She has 1 Ant, so no rate can help, but the words invite a ruinous one. Should it say that the till runs dry, as a walk's receipt does?
2. **The wary rival can leave a ruinous rate up until closing.** On day 170, press `1` and always pass. In round 4, Otto posts [1]Doe→[9]Ant, at 450%, and never takes it down. A loop and three travelers trade at it, and he falls from 831 to 566, behind Mira's 962. It was his worst of 200 such days.
3. **A doubled `p` at a shared keyboard passes the next person's turn too.** Press `3`, then `pp`, and it's Pia's turn. The other moves need Enter, but a pass doesn't, and it can't be undone.
