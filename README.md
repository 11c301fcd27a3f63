# Can This Well Last Forever

`well` decides whether a falling-block game in a narrow well can be survived forever against the worst order of pieces. It exports the winner's strategy, and can check one and draw it being played.

    stet build -o tmp/well
    tmp/well solve games/hostile.txt --out tmp/strategy.txt
    tmp/well check games/hostile.txt tmp/strategy.txt
    tmp/well show games/hostile.txt tmp/strategy.txt

`solve` prints this, and `show` draws the dealer beating the player who holds out longest. Against a survival strategy, `show` deals at random, and takes `--pieces N` and `--seed N`.

    No: the dealer can end the game within 6 pieces.
    reachable states:  501,849
    rounds of removal: 6
    safe states:       0
    strategy's states: 166

    1: O        2: S        3: S        4: L        5: O        6: S!
    | . . . .|  | . . . .|  | . . . .|  | . . . .|  | . . . .|  | . . . .|
    | . . . .|  |SS . . .|  |[] . . .|  | . . .LL|  |OOOO . .|  |[][] . .|
    | . . . .|  |SSSS . .|  |[][] . .|  >[]LLLLLL<  |OOOO .[]|  |[][] .[]|
    | . . . .|  | .SS . .|  | .[]SS .|  |[][] . .|  |[][] . .|  |[][] . .|
    |OOOO . .|  |[][] . .|  >[][]SSSS<  | .[][] .|  | .[][] .|  | .[][] .|
    |OOOO . .|  |[][] . .|  |[][] .SS|  |[][] .[]|  |[][] .[]|  |[][] .[]|
    +--------+  +--------+  +--------+  +--------+  +--------+  +--------+

It exits with 0 whoever wins, 1 if a strategy has a flaw, 2 for bad input, 3 if a strategy can't be saved, and 4 if the game has more states than `--max-states`.

## Games
The well starts empty. The dealer looks at it and offers a piece. The player turns the piece, picks a column and lets it drop straight down. If it sticks out of the well, the game is over. Otherwise full rows disappear, and the rows above move down whole.

A game is a file of these lines, in any order. A line that begins with `#` is a comment. There are samples in games/.

| Line | Meaning |
|-|-|
| `well 4 x 6` | The width, up to 32, and the height |
| `pieces IOTSZJL` | Any of the tetrominoes |
| `piece V #./##` | A piece of your own, named by a letter or a digit, and drawn from its top row down |
| `no turning` | Pieces drop as they're drawn |
| `deal any` | Any piece at any time |
| `deal no-repeat` | Any piece but the last one |
| `deal bag` | Every piece once, in any order, and then again |
| `deal cycle SZZ` | These pieces in this order, over and over |

A state has to fit in 64 bits: one for each cell, and the rest for what the dealer remembers. A bag takes a bit for each piece.

## Strategies
A strategy has a heading, and a line for each state. This is all of the one for games/trominoes.txt:

    survival strategy
    at - - answer I:0,0 V:0,0
    at #../##. - answer I:0,0 V:2,1

After `at` come the stack, drawn from its top row down or `-` if it's empty, and the dealer's memory. That's the last piece for `no-repeat`, the pieces dealt from this bag for `bag`, the position from 0 for `cycle`, and `-` if there's nothing to remember. `V:2,1` means to turn V clockwise twice, and drop it with its left edge in column 1, counting from 0. It's always the fewest turns that give that outline.

A dealer's strategy says what to deal, and within how many pieces the game ends, counting the one that doesn't fit. It begins like this:

    dealer strategy
    at - - deal O within 6
    at ##../##.. - deal S within 5

## Size
Measured on four cores, with the strategy saved and then checked:

| Game | States | `solve` | Memory | `check` | Memory |
|-|-:|-:|-:|-:|-:|
| games/bag.txt: 4 x 6, tetrominoes from a bag | 29 million | 0.34 s | 43 MB | 0.002 s | 14 MB |
| games/roomy.txt: 4 x 7, the two pieces of three cells | 36 million | 0.10 s | 21 MB | 0.02 s | 14 MB |
| games/tall.txt: 4 x 8, tetrominoes in any order | 98 million | 0.20 s | 49 MB | 0.003 s | 14 MB |
| games/longest.txt: 6 x 8, S and Z by turns, with a strategy of 3.4 GB | 45 million | 2.1 s | 210 MB | 0.5 s | 70 MB |

Most of that last `solve` is spent writing the file. `check` is that quick on a dealer's strategy that holds, in a plain file and in the order that `solve` gave it. It takes 11 s and 0.7 GB if the lines are in another order. It takes about 30 s and 2.6 GB to find a flaw in it or to read it from a pipe, and so does `show`.

The search moves all the states that differ only in the well's bottom rows at once. In a very flat well there's little to share, and it goes a state at a time, which takes about 0.1 s and 20 to 50 MB for each million. One more row multiplies the states by about 14 in a well four wide. Memory can run out before the limit of two billion states, so give `--max-states` when you try a larger game.

## What's proved, and what's tested
There are two checks. The *plain check* takes a state at a time. The *quick check* is only for a long dealer's strategy: `solve` may use it above 50,000 states, and `check` tries it first on a file of 4 MB or more. Everything else gets the plain check, and so does a file that the quick check doesn't pass. To be sure of the plain check, pipe the file in, as in `cat FILE | well check GAME /dev/stdin`.

Proved:
- A survival strategy that passes the plain check answers every piece that the dealer may offer, never loses and stays within its listed states, however long the game goes on.
- A dealer's strategy that passes the plain check offers only what it may, and ends the game within its stated number of pieces, whichever placements the player picks.
- In the rules that both checks play by, a piece lands with all of its cells, on cells that were empty. The cells afterward, plus a row's width for each row cleared, equal the cells before plus the piece's.
- The dealer always has a piece to offer.

Checked on every run: the search itself isn't proved, but its strategy has to pass one of the two checks before a verdict is printed or anything is saved.

Only tested: that a strategy which passes the quick check would pass the plain one. So the promise of a long dealer's strategy isn't proved.

Only tested, against a slow model on a grid of cells:
- The rules that those proofs take as given: a piece's placements, where it stops, when it sticks out, which rows disappear, and which pieces each dealer may offer.
- That the search's packed moves agree with those rules. Its moves of many states at once are tested against the packed moves.
- The counts of states and rounds, and that the dealer's number of pieces is the fewest possible.

Reading games, and writing and reading strategies, are only tested too.

## The code
| In src/ | What it has |
|-|-|
| well, piece, dealer, game | The rules, written plainly |
| strategy | The plain check, and the proof that it's enough |
| ledger | A compact form for a long dealer's strategy, and the quick check |
| packed | A state as one word, and a piece dropped in every column at once |
| block, number_set | The words that differ only in their bottom rows, and a piece dropped on all of them at once |
| survey, word_index | The search for reachable states by blocks, on all cores |
| removal, fates, set_pool | The rounds of removal, and what became of each state |
| word_search, explore, word_set | The same search a word at a time, for flat wells, short strategies and the tests |
| solver, ledger_maker, plan | The strategy that the rounds give, in either form |
| game_file, strategy_file, replay, main | Input and output |
| ledger_writer, ledger_reader, base_drawing | The same strategy files, written and read quickly |
