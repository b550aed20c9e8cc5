# Chalk Rates in the Square

A market game for the terminal. Three money changers deal in five coins. Post generous rates to attract travelers, but take care that a rival can't join them into a loop and empty your till. One to three people play at one keyboard, and the computer takes the other stalls.

    stet build
    tmp/main      # a random market day
    tmp/main 7    # day 7, which is dealt the same way each time

It needs a terminal of 80 by 24 or more.

## How to play
Have the richest till after eight rounds. An Ant is worth 3 marks, a Bee 4, a Cod 5, a Doe 6 and an Elk 7. Each till opens with 30 of each, which makes 750 marks.

This line of a slate pays 7 Bee for every 8 Ant. Its till has 30 Bee left, and it pays out 116% of the worth that it takes in:

    [8]Ant→[7]Bee  30 116%

A stall takes the whole purse, rounds down, and never pays more than its till holds. On your turn, do one of these:

| Key | Move | Then |
|-|-|-|
| `c` | Change one or two tiles | Choose a tile with the arrows or `a` to `e`, type `1` to `9` or nudge its rate with `+` and `-`, and press Enter. |
| `w` | Walk a purse through up to four trades at your rivals' stalls | Type the coins in order, as in `aca` for Ant, Cod, Ant, and press Enter. The purse starts at its best size, the arrows change it, and `f` restores it. |
| `p` | Pass | With two or three people, it asks first: Enter passes, and Escape goes back. With one, it passes at once. |

While you chalk, `+` or `=` nudges the rate under the cursor to the next more generous rate that tiles can make, and `-` to the next stingier. A nudge keeps as many of the posted tiles as it can, so nudging back brings them back. It often changes both of a rate's tiles, and is refused if that would make more than two this turn. If you have a change left, you can still type one tile.

As you chalk, each traveler's best route through your stall is shown. It "wins", "loses a tie" or is "beaten by" some coins, or is "too stingy" if the traveler would move on. If it doesn't win, and a till can't pay what it owes at or after your last trade, the row names the last such till instead, as in "Mira runs dry".

Backspace undoes, Escape cancels, Space hurries a rival, `?` shows the rules and `q` quits.

After every turn, a traveler takes the best route of up to three trades, and tips 6 coins, shared among those trades. A traveler who would lose over a quarter of their purse's worth moves on instead. Your own walk costs the same tip, unless it's a loop, which ends in the coin that it began with.

At closing, the game values each till and shows the most profitable loop that anyone missed.

To see the risk for yourself, deal day 7, press `1`, and type `c85`. The Drover's route switches from Pia's stall to yours, and the lookout warns you. Press Enter to post the rate anyway, and watch Otto walk a loop through it.

## The lookout
**It warns.** While you chalk, or plan a walk that's allowed, it judges the square as your move and this turn's traveler would leave it. For each rival with a turn left, soonest first, it gives the marks that their best loop makes, and what that would do to your till:

    Lookout: Otto's loop +21, -40 to Mira. It goes Elk, Bee, Ant, Elk.

It names the coins only while you chalk in a one-player game. Both rivals are judged on the same square, but a move and a traveler come before the later one's turn. So that warning is only a guess, and reads "Pia may get +28, -42 to Mira." or "Pia has no profitable loop yet."

**It finds.** When you're choosing a move, press `l` to ask for your own best loop. It opens as a planned walk, which you may walk, change or cancel. Each person has three asks a day, and one is used even if no loop is profitable. Asking again in the same turn is free. An ask costs no coins and no turn, and a loop that you're shown and don't walk still counts as missed.

**It keeps a tally.** On the closing screen, `l` splits each changer's gain five ways: travelers, their own loops, their other walks, rivals' loops and rivals' other walks. It also shows the total, and the asks that each person used. Escape goes back.

## What's proved
The proofs cover the rules, but not the keys or anything that's drawn. They don't rule out a panic, and they take as given the simple lookups of a stall, a rate and a till's count.

**Trades and travelers**
- An exchange pays the posted rate rounded down, or all that the till holds if that's less. A route pays what its exchanges pay one after another, and each finds its till as the earlier ones left it.
- No turn makes or loses a coin, apart from those that its traveler brings and takes away. A traveler or a walk changes each stall's till by just the trades made there and its share of any tip. A walker's till pays the purse and any tip, and gets what comes home.
- A traveler takes the route of up to three trades that pays the most. A tie goes to the shortest, and then to the stalls that come first in the order of play. A traveler moves on if every route would lose over a quarter of their purse's worth, and otherwise trades.
- The routes worked out for the waiting travelers follow the same rules, supposing that everyone passes until they arrive. The route worked out for a traveler through your stall pays the most of any that calls there.
- Your route wins just when the traveler would call at your stall. Otherwise, if a till holds less than it owes at or after your last trade, the last such till is named and your rate isn't blamed. No other till is named. The choice among "too stingy", "loses a tie" and "beaten by" is only tested.

**Turns and moves**
- Changers and travelers come in order, and the queue holds the next three travelers, or all that are left. Nothing changes in the square but by a turn's move or its traveler.
- A pass, or a change of one or two tiles, is always accepted. A pass changes nothing. Posting changes just the chosen tiles, all on the mover's slate, and no till. A typed tile is refused just when it would be a third change. The rest of typing, and undoing, are only tested.
- With two or three people, asking to pass changes nothing in the game. Confirming and cancelling are only tested.
- A nudge sets the rate under the cursor to the nearest that tiles can make in its direction, compared exactly, and never moves it the other way. It uses the pair that keeps most of the posted tiles, and then the smallest, and leaves the cursor and the other rates alone. It's refused only if there's no further rate, or if that pair would make more than two changed tiles. Then it's said to need both tiles if just one is changed on the other lines, and you're told to put one back if two are.
- A walk is accepted if it makes one to four trades at rivals' stalls, the walker's till covers the purse and any tip, and the purse doesn't come back empty. Any other walk is refused, for a reason that's true. A refused walk or nudge changes nothing.
- A walk changes no tile, and changes your till's worth by just the profit that was worked out beforehand. A profitable loop leaves you more of its coin, and no less of any other. A route's best purse makes the most of any that's allowed.

**The lookout**
- A loop that the lookout finds can be walked on that turn, for just the marks worked out, and no loop makes more. A tie goes to the shortest, then by the order of play, then by starting coin, and then to the smallest purse. When it finds none, no loop is profitable.
- A move that's allowed gets one warning for each rival with a turn left, soonest first. It gives that rival's best loop on the square that the move and its traveler leave, and exactly what that loop would do to your till. That's no limit on your loss: another loop, or a walk that isn't a loop, may cost you more.
- Asks and warnings change no slate, till, traveler or turn.
- Each changer starts with three asks. A turn's first ask counts as one that the mover has used, or is refused if they have none left. Once one is used, the rest of that turn's are free. Working out how many are left is only tested.

**Closing**
- The richest tills win.
- The missed loop is one that its changer could have walked at a profit on that turn, and they walked no loop as good. No other missed loop would have made more, and none on an earlier turn as much.
- Each changer's five figures in the tally add up to the change in their till's worth since the day opened. Which of the five a mark goes under is only tested.

## What's only tested
- **What the screen reports.** Random days of 24 turns are played on a separate model of the rules, and compared with the game turn by turn. The screen is compared with the model too, row by row: the slates, the travelers, the news, the preview of a move, the lookout's warnings and answers, the closing screen and the tally. So are the screen after random nudges, and the tiles that Enter then posts. A warning that isn't worded as a guess has to be true on that rival's turn.
- **The layout.** Rounds with the longest possible numbers check that 80 columns cut nothing off. Every pair of tiles is tried at random widths, to check that a slate keeps its columns.
- **A shared keyboard,** with random keys: only Enter ends a person's turn, a repeated key never ends two people's, and a cancelled pass changes nothing.
- **The rest of the interface,** by examples: the keys, the lineups, the rivals' pauses, when a warning names a loop's coins and which they are, that a new day has new asks, and which reason is given when a walk is refused for several. Undoing a trade is also tested on random squares. Of colors and styles, only the cursor, the mover's border and the slates' red warnings are tested.
- **The deal and the computer's play,** including that a day opens with no profitable loop, and that a rival's move is always allowed.

## What's checked at run time
Overflow and indexes, that the keys and the rivals play only moves that are allowed, and that nobody moves after closing.
