# Notes

## Open questions about the spec
None.

## What must always hold
1. A survival strategy answers every piece that the dealer may offer, and stays within its own listed states.
2. A dealer's strategy ends the game within its stated number of pieces dropped, whatever the player drops or holds, and deals only what the rules allow.
3. Placing a piece and clearing rows accounts for every cell exactly.
4. The dealer always has a piece to offer, so nobody "survives" because the dealing stopped. Mercy gives way to this.
5. No verdict is given without a strategy that backs it.
6. The number of pieces that `solve` states is the fewest that the dealer can be sure of.
7. A saved file says the strategy that was checked, and a file means the same however it's read.
8. No piece is lost, copied or taken out of turn: each one dealt is in the queue, is in the hold, or has dropped once.
9. `solve`, `check` and `show` agree on what the dealer may offer in each state.
10. A "No" without the line about mercy never rests on a piece that mercy names being dealt above its number.

## Other rules
- A piece's cells needn't touch, and a blank border in its drawing is ignored.
- A piece is never mirrored, and never slides or spins on the way down.
- A piece that's too large for the well is allowed. It can wait in the queue or the hold, and ends the game only if it has to drop.
- A second `preview` line is bad input, even after `preview 0`. A second `hold`, like a second `no turning`, changes nothing.
- A `mercy` line may name a piece twice, but has to name at least one. Its number may be the well's height, and it then changes nothing.
- The line about mercy is printed with the verdict, before the save. So a strategy that `--out` sends to standard output comes after it.
- A survival strategy answers with the safe move that leaves the lowest stack, and on a tie leaves the hold alone. Of two stacks, the lower is the one that lacks the highest cell in which they differ, and in a row the right counts as higher. A dealer's strategy deals the first piece, in the game's order, that's quickest.
- A round of removal is one deal, so with a preview or a hold there can be more rounds than pieces that drop.
- A dealer's number has to fall after a piece drops. After a move that drops nothing, it may stay the same.
- `check` accepts a dealer's number that's larger than it need be, and prints it. `show` may then not draw the longest game.
- The same game always gives the same strategy file, with the start first, on any number of cores. The order of the other lines means nothing. It's by distance from the start, except in most dealer's strategies of over 50,000 states, where states with the same upper rows and memory are side by side.
- `check` judges every listed state, even one that the strategy never gets to. It ignores an answer to a piece that can't be offered.
- A state that's listed twice, a piece that's answered twice and a placement that doesn't exist are bad input, and not flaws. So are too long a queue, a missing or unwanted `next` or `held`, and an answer that its state doesn't allow, even to a piece that can't be offered.
- `show` has a frame for each piece that drops, and `--pieces` counts those. Against a dealer, the player leaves the hold alone unless it makes the game longer, and loses only when there's no other move. The last frame has the piece in play, which has left the queue.
- `show` prints as it goes, so it takes no more memory for more pieces.
- A strategy file may have comments, blank lines, CR LF endings and a byte-order mark, as a game may.
- `--out` replaces its file whole or not at all, and refuses to replace the game. The verdict is printed even if the save then fails, and the strategy is saved even if the verdict can't be printed.
