# Can This Well Last Forever

`well` decides whether a falling-block game in a narrow well can be survived forever against the worst order of pieces. It exports the winner's strategy, and can check one and draw it being played.

    stet build -o tmp/well
    tmp/well solve games/hostile.txt --out tmp/strategy.txt
    tmp/well check games/hostile.txt tmp/strategy.txt
    tmp/well show games/hostile.txt tmp/strategy.txt

`solve` prints this, and `show` draws the dealer beating the player who holds out longest. Against a survival strategy, `show` deals at random, and takes `--pieces N` and `--seed N`.

    No: the dealer can end the game within 6 pieces.
    reachable states:  501,849
    rounds of removal: 6
    safe states:       0
    strategy's states: 166

    1: O        2: S        3: S        4: L        5: O        6: S!
    | . . . .|  | . . . .|  | . . . .|  | . . . .|  | . . . .|  | . . . .|
    | . . . .|  |SS . . .|  |[] . . .|  | . . .LL|  |OOOO . .|  |[][] . .|
    | . . . .|  |SSSS . .|  |[][] . .|  >[]LLLLLL<  |OOOO .[]|  |[][] .[]|
    | . . . .|  | .SS . .|  | .[]SS .|  |[][] . .|  |[][] . .|  |[][] . .|
    |OOOO . .|  |[][] . .|  >[][]SSSS<  | .[][] .|  | .[][] .|  | .[][] .|
    |OOOO . .|  |[][] . .|  |[][] .SS|  |[][] .[]|  |[][] .[]|  |[][] .[]|
    +--------+  +--------+  +--------+  +--------+  +--------+  +--------+

It exits with 0 whoever wins, 1 if a strategy has a flaw, 2 for bad input, 3 if a strategy can't be saved, and 4 if the game has more states than `--max-states`.

## Games
The well starts empty. The dealer looks at it and offers a piece. The player turns the piece, picks a column and lets it drop straight down. If it sticks out of the well, the game is over. Otherwise full rows disappear, and the rows above move down whole.

A game is a file of these lines, in any order. A line that begins with `#` is a comment. There are samples in games/.

| Line | Meaning |
|-|-|
| `well 4 x 6` | The width, up to 32, and the height |
| `pieces IOTSZJL` | Any of the tetrominoes |
| `piece V #./##` | A piece of your own, named by a letter or a digit, and drawn from its top row down |
| `no turning` | Pieces drop as they're drawn |
| `deal any` | Any piece at any time |
| `deal no-repeat` | Any piece but the last one |
| `deal bag` | Every piece once, in any order, and then again |
| `deal cycle SZZ` | These pieces in this order, over and over |

A state has to fit in 64 bits: one for each cell, and the rest for what the dealer remembers. A bag takes a bit for each piece.

## Strategies
A strategy has a heading, and a line for each state. This is all of the one for games/trominoes.txt:

    survival strategy
    at - - answer I:0,0 V:0,0
    at #../##. - answer I:0,0 V:2,1

After `at` come the stack, drawn from its top row down or `-` if it's empty, and the dealer's memory. That's the last piece for `no-repeat`, the pieces dealt from this bag for `bag`, the position from 0 for `cycle`, and `-` if there's nothing to remember. `V:2,1` means to turn V clockwise twice, and drop it with its left edge in column 1, counting from 0. It's always the fewest turns that give that outline.

A dealer's strategy says what to deal, and within how many pieces the game ends, counting the one that doesn't fit. It begins like this:

    dealer strategy
    at - - deal O within 6
    at ##../##.. - deal S within 5

## Size
Measured on four cores, with the strategy saved:

| Game | States | Time | Memory |
|-|-:|-:|-:|
| 4 x 6, tetrominoes from a bag | 29 million | 3.5 s | 0.9 GB |
| 4 x 8, tetrominoes in any order | 98 million | 12 s | 2.0 GB |
| 6 x 8, S and Z by turns, where the dealer's strategy lists every state | 45 million | 22 s | 2.9 GB |

One more row multiplies the states by about 14 in a well four wide. Memory is likely to run out well before the limit of two billion states, so give `--max-states` when you try a larger game.

## What's proved, and what's tested
Proved:
- A survival strategy that passes the check answers every piece that the dealer may offer, never loses and stays within its listed states, however long the game goes on.
- A dealer's strategy that passes the check offers only what it may, and ends the game within its stated number of pieces, whichever placements the player picks.
- In the rules that the check plays by, a piece lands with all of its cells, on cells that were empty. The cells afterward, plus a row's width for each row cleared, equal the cells before plus the piece's.
- The dealer always has a piece to offer.

Checked on every run: the search itself isn't proved, but its strategy has to pass the check before a verdict is printed or anything is saved.

Only tested, against a slow model on a grid of cells:
- The rules that those proofs take as given: a piece's placements, where it stops, when it sticks out, which rows disappear, and which pieces each dealer may offer.
- That the search's packed moves agree with those rules.
- The counts of states and rounds, and that the dealer's number of pieces is the fewest possible.

Reading games, and writing and reading strategies, are only tested too.

## The code
| In src/ | What it has |
|-|-|
| well, piece, dealer, game | The rules, written plainly |
| strategy | The check, and the proof that it's enough |
| packed | A state as one word, and a piece dropped in every column at once |
| word_set, explore | A hash set, and the search for reachable states on all cores |
| removal, solver | The rounds of removal, and the strategy that they give |
| game_file, strategy_file, replay, main | Input and output |
