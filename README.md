# Chalk Rates in the Square

A market game for the terminal. Three money changers deal in five coins. Post generous rates to attract travelers, but take care that a rival can't join them into a loop and empty your till. One to three people play at one keyboard, and the computer takes the other stalls.

    stet build
    tmp/main      # a random market day
    tmp/main 7    # day 7, which is dealt the same way each time

It needs a terminal of 80 by 24 or more.

## How to play
Have the richest till after eight rounds. An Ant is worth 3 marks, a Bee 4, a Cod 5, a Doe 6 and an Elk 7. Each till opens with 30 of each, which makes 750 marks.

This line of a slate pays 7 Bee for every 8 Ant. Its till has 30 Bee left, and it pays out 116% of the worth that it takes in:

    [8]Ant→[7]Bee  30 116%

A stall takes the whole purse, rounds down, and never pays more than its till holds. On your turn, do one of these:

| Key | Move | Then |
|-|-|-|
| `c` | Change one or two tiles | Choose a tile with the arrows or `a` to `e`, type `1` to `9`, and press Enter. |
| `w` | Walk a purse through up to four trades at your rivals' stalls | Type the coins in order, as in `aca` for Ant, Cod, Ant, and press Enter. The purse starts at its best size, and the arrows change it. |
| `p` | Pass | |

Backspace undoes, Escape cancels, Space hurries a rival, `?` shows the rules and `q` quits.

After every turn, a traveler takes the best route of up to three trades, and tips 6 coins, shared among those trades. A traveler who would lose over a quarter of their purse's worth moves on instead. Your own walk costs the same tip, unless it's a loop, which ends in the coin that it began with.

At closing, the game values each till and shows the most profitable loop that anyone missed.

To see the risk for yourself, deal day 7, press `1`, and type `c85`. The Drover's route switches from Pia's stall to yours. Press Enter to post the rate, and watch Otto walk a loop through it.

## What's proved
- An exchange pays the posted rate rounded down, or all that the till holds if that's less.
- No turn makes or loses a coin, apart from those that its traveler brings and takes away.
- No route of up to three trades would have paid a traveler more than the one they took. They move on only if every route would lose over a quarter.
- A walk changes your till's worth by just the profit that was worked out beforehand. A profitable loop leaves you more of its coin, and no less of any other.
- A turn changes at most two tiles, all on the mover's slate. No move changes both tiles and tills, and a move that's refused changes nothing.
- The richest tills win. The missed loop was profitable on the turn when it was missed, and no other missed loop would have made more, by any route or with any purse.

## What's only tested
Examples, and random turns that are compared with a separate model of the rules, check what the proofs take as given: how exchanges chain along a route, which walks are allowed, how tips are shared, which route wins a tie, that the chosen tiles are the ones posted, and whether a loop counts as taken. The deal, the computer's play, the keys and all that's drawn on the screen are only tested too. Overflow and indexes are checked at run time.
