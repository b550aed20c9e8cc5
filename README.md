# Chalk Rates in the Square

This is a market game for the terminal. You are one of three money changers, and you want to be the richest when the market closes. Generous exchange rates bring travelers to your stall, and travelers leave tips. But a rival can use the same rates to trade in a circle, and come home richer at your expense. One to three people play at one keyboard, and the computer takes the other stalls.

## Try it
You need a terminal of 80 by 24 or more. Build the game, and open market day 7:

    stet build
    tmp/main 7

Press `1` to play as Mira, against Otto and Pia. Then type `c85`, which offers 5 Elk coins for every 8 Ant coins. The next traveler, the Drover, would now trade with you, but your lookout sees trouble:

    Drover   8 Ant Mira→ 5 Elk Mira→ 5 Doe  wins
    Lookout: Otto's loop +21, -40 to Mira. It goes Elk, Bee, Ant, Elk.

A *loop* is a chain of trades that ends in the coin that it began with. This one would add 21 to Otto's score, and take 40 from yours. Press Enter to post the rate anyway. After a moment, Otto takes another loop that makes him just as much:

    Otto loops 15 Elk Mira→ 15 Doe Mira→ 18 Cod Pia→ 30 Ant Mira→ 18 Elk +21

A numbered day is dealt the same way each time. Leave the number out for a random day.

## How to play a day
A day has eight rounds, and each changer has one turn in each round. Your score is the worth of the coins in your *till*, counted in *marks*. An Ant is worth 3 marks, a Bee 4, a Cod 5, a Doe 6 and an Elk 7. Each till opens with 30 of each, which makes 750 marks.

Your *slate* has five rates, and each rate is made of two number *tiles*. This rate pays 7 Bee for every 8 Ant. Its till has 30 Bee left, and it pays out 116% of the worth that it takes in:

    [8]Ant→[7]Bee  30 116%

Everyone trades with a *purse*, which holds one kind of coin. A stall takes the whole purse, rounds its payment down, and never pays more than its till holds.

**On your turn,** make one of these three moves.
- **Press `c` to change one or two tiles.** Choose a tile with the arrows or `a` to `e`, and type `1` to `9`. You can also nudge its rate to the next more generous one with `+` or `=`, or to the next stingier with `-`, though that often changes both tiles. Press Enter to post them.
- **Press `w` to walk a purse** from your till through up to four trades at your rivals' stalls. Type the coins in order, as in `aca` for Ant, Cod, Ant, and press Enter. The purse starts at its best size, the arrows change it, and `f` restores it. You tip 6 coins, unless your walk is a loop.
- **Press `p` to pass.** With two or three people, it waits for you to confirm with Enter.

Backspace undoes, Escape cancels, Space hurries a rival, `?` shows the rules and `q` quits.

**After every turn,** a traveler takes the best route of up to three trades to the coin that they need. They tip 6 coins, shared among those trades. A traveler who would lose over a quarter of their purse's worth moves on instead.

**The lookout** warns you, as you plan a move, of the best loop that it would leave each rival. The later rival's warning is only a guess, and says "may get" or "yet", since another turn comes before theirs. When you're choosing a move, press `l` to ask for your own best loop. It opens as a planned walk, which you may walk, change or cancel. Each person has three asks a day, and one is used even if no loop is profitable. An ask costs no coins and no turn, and asking again in the same turn is free.

**At closing,** the richest till wins, and tills that tie share the win. The game shows the most profitable loop that anyone missed. Press `l` for a tally that splits each changer's gain among travelers, their own loops, their other walks, rivals' loops and rivals' other walks. Escape goes back.

## What's proved
- **Trades** pay the posted rate rounded down, or all that the till holds if that's less. No turn makes or loses a coin, apart from those that its traveler brings and takes away.
- **Travelers** come in order and take the route that pays the most. They move on just when every route would lose over a quarter.
- **A move** changes at most two of your own tiles, or walks a purse for just the profit that was worked out beforehand. It's refused just when it breaks the rules, and then it changes nothing.
- **While you change tiles,** a nudge goes to the nearest rate in its direction, or is refused for a true reason. Your rate isn't blamed for losing a traveler if a till runs dry at or after your last trade, and a till that's called dry really is.
- **The lookout** finds the best loop that can be walked, and finds none only if none is profitable. A warning gives each rival's best loop as your turn would leave the square, and exactly what it would do to your till. That's no limit on your loss, since another walk may cost you more. Asks and warnings change no slate, till, traveler or turn.
- **At closing,** the richest tills win, the missed loop really was missed, and no other missed loop would have made more. Each changer's five figures in the tally add up to their gain.

The proofs don't cover the keys, or anything that's drawn. They take as given the simple lookups of a stall, a rate and a till's count, and they don't rule out a panic. The program checks as it runs for overflow, a bad index, a move that isn't allowed and a move after closing.

## What's only tested
- **What the screen says** is compared, row by row, with a separate model of the rules on random days. That includes the choice among "too stingy", "loses a tie" and "beaten by", how many asks are left, and which of the tally's figures a mark goes under.
- **The layout** is tested with the longest numbers at 80 columns, and the slates at random widths.
- **The keys** are tested by examples, including typing, undoing, cancelling, and which reason is given when a walk is refused for several. Random keys test that only Enter ends a person's turn at a shared keyboard. Of colors and styles, only the cursor, the mover's border and the slates' red warnings are tested.
- **The deal and the computer's play** are tested too, including that a day opens with no profitable loop, and that a rival's move is always allowed.

NOTES.md has the finer rules, and AGENTS.md has a map of the code.
