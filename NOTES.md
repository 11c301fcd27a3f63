# Notes

## What must always hold
1. A survival strategy answers every piece that the dealer may offer, and stays within its own listed states.
2. A dealer's strategy deals only what the rules allow, and ends the game within its stated number of pieces dropped, whatever the player drops or holds. The number that `solve` states is the fewest that the dealer can be sure of.
3. Placing a piece and clearing rows accounts for every cell exactly.
4. No piece is lost, copied or taken out of turn: each one dealt is in the queue, is in the hold, or has dropped once.
5. The dealer always has a piece to offer, so nobody "survives" because the dealing stopped. Mercy gives way to this, but a "No" without the line about mercy never rests on a piece that mercy names being dealt above its number.
6. `solve`, `check` and `show` agree on what the dealer may offer in each state, and on what a strategy file means, however it's read.
7. No verdict is given without a checked strategy that backs it, and a saved file says that same strategy.
8. A save replaces its file whole or not at all, and never replaces the game.

## Other rules
Games:
- A piece's cells needn't touch, and a blank border in its drawing is ignored.
- A piece is never mirrored, and never slides or spins on the way down.
- A piece that's too large for the well is allowed. It can wait in the queue or the hold, and ends the game only if it has to drop.
- A second `preview` line is bad input, even after `preview 0`. A second `hold` or `no turning` changes nothing.
- A `mercy` line has to name at least one piece, and may name a piece twice.

`solve`:
- The whole report, with any line about mercy, is printed before the save. So it's printed even if the save then fails, and a strategy that `--out` sends to standard output comes after it. The strategy is saved even if the report can't be printed.
- When a survival strategy takes the lowest stack, the lower of two is the one that lacks the highest cell in which they differ, and in a row the right counts as higher. A dealer's strategy deals the first piece, in the game's order, that's quickest.
- The same game always gives the same strategy file, with the start first, on any number of cores. The order of the other lines means nothing. It's by distance from the start, except in most dealer's strategies of over 50,000 states, where states with the same upper rows and memory are side by side.

`check` and `show`:
- A strategy file may have comments, blank lines, CR LF endings and a byte-order mark, as a game may.
- Every listed state is judged, even one that the strategy never gets to.
- A state that's listed twice, a piece that's answered twice and a placement that doesn't exist are bad input, and not flaws. So are too long a queue, a missing or unwanted `next` or `held`, and an answer that its state doesn't allow. Apart from that, an answer to a piece that can't be offered is ignored.
- A dealer's number has to fall after a piece drops, and may stay the same after a move that drops nothing. If it's larger than it need be, `show` may not draw the longest game.
- `show` prints as it goes, so it takes no more memory for more pieces.
- Against a dealer, `show`'s player leaves the hold alone unless it makes the game longer, and loses only when there's no other move. The last frame has the piece in play, which has left the queue.
