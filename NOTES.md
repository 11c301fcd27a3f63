# Notes

## Open questions about the spec
- **When is the game lost?** The spec doesn't say. Here a piece has to come to rest wholly inside the well, *before* any row disappears. A rule that let it stick out while its rows clear would be kinder to the player, and could change a verdict.
- **May the player turn a piece?** Here yes, by quarter turns before it drops, unless the game says `no turning`. It's never mirrored, and never slides or spins on the way down.
- **Which rules for dealing?** Here there are four: any piece, never the same twice running, a bag, and a fixed cycle. The dealer sees the well before each piece. The player has no preview and no hold.
- **Must each state be stored as a word of its own?** The spec says that the command packs each state into a word. Here a state is still one word, and all the reachable ones are explored and removed in rounds. But words that differ only in the well's bottom rows are kept and moved together, as a bitmap.
- **Should `check` refuse a dealer's number that's larger than it need be?** The spec asks only that the game ends within it, so such a file passes, and `check` prints its number. `show` may then not draw the longest game. To refuse it, the file would have to hold the player's side too, or `check` would have to search.
- **Should Ctrl-C during a save clean up?** Now the old file stays whole, but a hidden `.NAME.….saving~` stays beside it until the next save to that name, and may have gigabytes.

## What must always hold
1. A survival strategy answers every piece that the dealer may offer, and stays within its own listed states.
2. A dealer's strategy ends the game within its stated number of pieces, and deals only what the rules allow.
3. Placing a piece and clearing rows accounts for every cell exactly.
4. The dealer always has a piece to offer, so nobody "survives" because the dealing stopped.
5. No verdict is given without a strategy that backs it.
6. The number of pieces that `solve` states is the fewest that the dealer can be sure of.
7. A saved file says the strategy that was checked, and a file means the same however it's read.

## Other rules
- A piece's cells needn't touch, and a blank border in its drawing is ignored.
- A piece that's too large for the well is allowed, and ends the game when it's dealt.
- A survival strategy answers with the safe placement that leaves the lowest stack. A dealer's deals the first piece, in the game's order, that's quickest.
- The same game always gives the same strategy file, with the start first, on any number of cores. The order of the other lines means nothing. It's by distance from the start, except in most dealer's strategies of over 50,000 states, where states with the same upper rows and memory are side by side.
- `check` judges every listed state, even one that the strategy never gets to. It ignores an answer to a piece that can't be offered.
- A state that's listed twice, a piece that's answered twice and a placement that doesn't exist are bad input, and not flaws.
- `show` prints as it goes, so it takes no more memory for more pieces.
- A strategy file may have comments, blank lines, CR LF endings and a byte-order mark, as a game may.
- `--out` replaces its file whole or not at all, and refuses to replace the game. The verdict is printed even if the save then fails, and the strategy is saved even if the verdict can't be printed.
