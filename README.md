# Can This Well Last Forever

`well` is a command that decides whether a falling-block game in a narrow well can be survived forever against the worst order of pieces. It's a small example of a *safety game*, in which the *player* has to stay out of trouble forever and the *dealer* tries to force it. You describe the well, the pieces and the rule for dealing them. `well` says who wins, and saves the winner's strategy, which it can also check and draw being played.

No verdict is printed until a strategy has passed a check, and it's proved that a strategy which passes really wins. The search that finds the strategy, its counts and the reading of your game's file are only tested. [What's proved, and what's tested](#whats-proved-and-whats-tested) has the details.

## A first game
Build the command with `stet build -o tmp/well`, from the project's top folder. A game is a short text file, and there are samples in games/. In this one the well is four cells wide and six high, and the dealer may offer any tetromino at any time.

    $ cat games/hostile.txt
    # The seven tetrominoes, in whatever order hurts most.
    well 4 x 6
    pieces IOTSZJL
    deal any

`solve` decides the game, and `--out` saves the winner's strategy.

    $ tmp/well solve games/hostile.txt --out tmp/strategy.txt
    No: the dealer can end the game within 6 pieces.
    reachable states:  501,849
    rounds of removal: 6
    safe states:       0
    strategy's states: 166

The first line is the verdict. Here the dealer can always end the game by the sixth piece, counting the one that doesn't fit. If the player wins, as in games/trominoes.txt, it's `Yes: this well can last forever.`

The four counts are about *states*. A state is the game as it stands when the dealer is about to deal: the stack of cells in the well, what the dealer's rule has to remember, and any pieces that are waiting or held.

- **Reachable states** are all those that some dealing and some play can lead to from the empty well.
- **Rounds of removal** are how many passes it took to remove the states where the dealer can win. The first round removes each state where some piece fits nowhere. Each later round removes those where some piece leaves only moves to states that have already gone. A round is one deal, so with a preview or a hold there can be more rounds than pieces that drop.
- **Safe states** are those that no round removes, and from which the player can go on forever. The verdict is "Yes" just if the start is one of them.
- **The strategy's states** are those that the winner's strategy lists. They're only the ones that a game can get to while the winner follows it.

`check` reads a strategy, which may be one of your own, and says whether it wins the game.

    $ tmp/well check games/hostile.txt tmp/strategy.txt
    The strategy holds in its 166 states.
    No: the dealer can end the game within 6 pieces.

`show` draws the dealer beating the player who holds out longest. There's a frame for each piece that drops. The new piece is drawn with its letter and older cells as `[]`. A row between `>` and `<` is full and disappears, and `!` marks the piece that doesn't fit.

    $ tmp/well show games/hostile.txt tmp/strategy.txt
    1: O        2: S        3: S        4: L        5: O        6: S!
    | . . . .|  | . . . .|  | . . . .|  | . . . .|  | . . . .|  | . . . .|
    | . . . .|  |SS . . .|  |[] . . .|  | . . .LL|  |OOOO . .|  |[][] . .|
    | . . . .|  |SSSS . .|  |[][] . .|  >[]LLLLLL<  |OOOO .[]|  |[][] .[]|
    | . . . .|  | .SS . .|  | .[]SS .|  |[][] . .|  |[][] . .|  |[][] . .|
    |OOOO . .|  |[][] . .|  >[][]SSSS<  | .[][] .|  | .[][] .|  | .[][] .|
    |OOOO . .|  |[][] . .|  |[][] .SS|  |[][] .[]|  |[][] .[]|  |[][] .[]|
    +--------+  +--------+  +--------+  +--------+  +--------+  +--------+

    The last piece fits nowhere.

Against a survival strategy, `show` deals at random. `--pieces N` says how many pieces drop, and `--seed N` chooses their order. If the game has a preview or a hold, they're shown under the floor, as each move leaves them.

A slightly larger well has many times the states, and can use up your memory. So when you try a game of your own, give `solve` a limit such as `--max-states 10000000`, and it gives up on a game that has more.

## Games
The well starts empty. The dealer looks at it and offers a piece. The player turns the piece, picks a column and lets it drop straight down. If it sticks out of the well, the game is over. Otherwise full rows disappear, and the rows above move down whole.

A game is a file of these lines, in any order. A line that begins with `#` is a comment.

| Line | Meaning |
|-|-|
| `well 4 x 6` | The width, up to 32, and the height |
| `pieces IOTSZJL` | Any of the tetrominoes |
| `piece V #./##` | A piece of your own, named by a letter or a digit, and drawn from its top row down |
| `no turning` | Pieces drop as they're drawn |
| `deal any` | Any piece at any time |
| `deal no-repeat` | Any piece but the last one |
| `deal bag` | Every piece once, in any order, and then again |
| `deal cycle SZZ` | These pieces in this order, over and over |
| `preview 2` | The player sees this many coming pieces, from 0 to 6 |
| `hold` | The player may put one piece aside |
| `mercy SZO above 3` | These pieces aren't offered while the stack is more than this many rows high, from 0 to the well's height |

### The preview and the hold
Each piece that's dealt joins the back of a queue, which starts empty. The player waits until the queue is longer than the preview. Then its front piece leaves it and is in play. The player drops that piece or, given `hold`, puts it in the hold. If the hold was empty, nothing drops. Otherwise the piece that was there has to drop at once. The dealer sees all of this, and its rule is about the order of dealing.

### Mercy
A game may have one `mercy` line, which can name any of its pieces. The stack's height is that of its highest filled cell, and is 0 in an empty well. It's taken when a piece is dealt, after full rows have gone. The dealer's rule is otherwise as before, so a piece that's kept back stays in its bag. One that's already in the queue or the hold is played as usual.

The dealing never stops. If mercy names every piece that the rule allows just then, such as all that's left in a bag, the dealer may offer those pieces after all. So mercy makes no difference to `deal cycle`. If the verdict is "No", and in any state that it lists the strategy deals a piece that mercy names onto a stack that's above mercy's number, `solve` and `check` end with one more line:

    Mercy gave way: the dealer's rule left nothing else to offer.

That's about this strategy, and the dealer may have another that does without such a piece.

### Limits on a game's file
A piece is drawn on one line, with its rows joined by `/`. So the line straight after a `piece` line is bad input if it has only `#`, `.` and `/`, apart from the spaces around it. That's all that is caught: a row that begins with `#` is still a comment if it comes after a blank line or another comment, or if it has anything else in it, such as a space between its cells.

A state has to fit in 64 bits: one for each cell, and the rest for what the dealer remembers, the queue and the hold. A bag takes a bit for each piece. Each of the preview's places, and the hold, takes the bits needed to write the number of pieces, which is three for seven. Mercy takes none.

## Strategies
A strategy has a heading, and a line for each state. This is all of the one for games/trominoes.txt:

    survival strategy
    at - - answer I:0,0 V:0,0
    at #../##. - answer I:0,0 V:2,1

After `at` come the stack, drawn from its top row down or `-` if it's empty, and the dealer's memory. That's the last piece for `no-repeat`, the pieces dealt from this bag for `bag`, the position from 0 for `cycle`, and `-` if there's nothing to remember. `V:2,1` means to turn V clockwise twice, and drop it with its left edge in column 1, counting from 0. It's always the fewest turns that give that outline.

A survival strategy that `solve` saves has no answer for a piece that can't be offered in that state.

A dealer's strategy says what to deal, and within how many pieces the game ends, counting those that drop and the one that doesn't fit. It begins like this:

    dealer strategy
    at - - deal O within 6
    at ##../##.. - deal S within 5

If the game has a preview, the memory is followed by `next` and the queue, front first. If it has a hold, then come `held` and its piece. Either is `-` when it's empty.

    at ##../##.. - next SZ held T deal O within 4

An answer always begins with the piece that was just dealt, whichever one drops:

| Answer | Meaning |
|-|-|
| `O:wait` | Let the queue fill |
| `O:1,2` | Drop the piece in play |
| `O:hold` | Put the piece in play in the empty hold |
| `O:hold,1,2` | Swap, and drop the piece that was held |

## What's proved, and what's tested
There are two checks of a strategy. The *plain check* takes a state at a time. The *quick check* is only for a long dealer's strategy: `solve` may use it above 50,000 states, and `check` tries it first on a file of 4 MB or more. Everything else gets the plain check, and so does a file that the quick check doesn't pass. Each check has its own reader of strategy files: the *plain reader* and the *quick reader*.

### Proved
These are proved of the rules that the checks play by:
- A game begins with an empty well, queue and hold, and with nothing dealt.
- A deal moves the queue and the hold just as the section on them says. The only piece that can drop is the one in play or, after a swap, the one that was held, in any of its placements. A move that drops nothing leaves the stack alone, and fills an empty place in the queue or the hold, so the player can't stall forever.
- However a game has gone, each piece that was dealt is in the queue, is in the hold, or has dropped once. The queue is the latest pieces, in the order of their dealing.
- A piece that drops ends the game just if it's too large for the well, or a filled cell stops it before it's wholly inside. Otherwise it falls straight down as far as it can. Then just the full rows disappear, and the others keep their order.
- A piece lands with all of its cells, on cells that were empty. The cells afterward, plus a row's width for each row cleared, equal the cells before plus the piece's.
- A piece has the cells that its drawing marks. Each of its placements has just those cells, turned as it says and in the column that it names. No way to turn and drop it is left out.
- Whatever has been dealt so far, each dealer may offer just the pieces that its rule allows, less those that mercy keeps back. It always has a piece to offer.
- Mercy keeps back just the pieces that it names, and only while the stack is above its number. If that would leave nothing to offer, it keeps none back.
- The player can drop at least as many pieces with mercy as without it.

These are proved of strategies:
- A survival strategy that passes the check answers every piece that the dealer may offer, never loses and stays within its listed states, however long the game goes on.
- A dealer's strategy that passes either check offers only what it may, and ends the game within its stated number of pieces dropped, whatever the player drops or holds. One that passes the quick check would pass the plain one.

These are proved of verdicts:
- The verdict that `solve` or `check` prints, with its number of pieces, is that of a strategy that has passed. It's true of the game, whatever the other side does.
- The number that `solve` prints is the fewest possible: the player can always place one piece less. That's checked on every run, as below. The number that `check` prints may be larger than it need be.
- They print the line about mercy just when the section on mercy says. After a "No" without it, the dealer can end the game within the stated number of pieces, and never deal one that mercy names above its number.

These are proved of files:
- `solve` saves only to the file that `--out` names, and only once it has found that this isn't the game. It succeeds only if that file was saved.
- What `solve` writes follows the format, and says just the strategy that passed, with each state once.
- `check` passes a file only if it follows the format and lists no state twice. The strategy that passes is the one that the whole file says, whichever reader it gets.
- The plain reader accepts each line that follows the format and lists a new state. That `check` gets through a whole good file, such as one that `solve` saved, is only tested.

### Checked on every run
- The search itself isn't proved. Before a verdict is printed or anything is saved, its strategy has to pass a check. If the dealer wins, the search also has to show how the player places all but the last piece, and that has to pass a third check. So a slip in the search ends in a panic, and not in a wrong verdict.
- A game's pieces have different names, and a piece's placements differ in their turns or their column. The proofs about files rely on that.
- The parts of a file that the quick reader's cores have read follow one another, and reach its end.

### Where the proofs stop
- They're about the game as the program has read it. That this is the game that your file describes is only tested, apart from turning a piece's drawing into its placements.
- Most are about calls that return, and don't rule out a panic or running out of memory.
- Those about writing are about a record that each writer keeps of its output. That the same bytes reach the file is only tested.
- Those about reading a strategy suppose that the file doesn't change while it's read. The quick reader's also suppose that the library's fold on many cores gives what a loop would.

### Only tested
- Tests show that the search finds a strategy that passes. They compare its moves, and its counts of states and rounds, with a slow model on a grid of cells.
- Tests bound the search's time and memory, and cover the order of a strategy's lines.
- Tests show that the quick reader, the quick check and the third check never refuse what's right. For the plain check, that's proved.
- Tests show that a survival strategy takes the lowest stack, leaves the hold alone on a tie, and answers no piece that can't be offered.
- Tests show that a dealer's numbers for the states after the start are the fewest too, and that a placement is named by its fewest turns.
- Tests cover the reading of a game's lines: the well's size, the tetrominoes' drawings, a piece that's drawn over several lines, `no turning`, `preview`, `hold`, `mercy`, the dealer's rule and the limit of 64 bits.
- Tests cover the command line and the exit codes, the number of states that `check` prints, the messages about bad input and flaws, what `show` deals and draws, that a save is whole or not at all, and what a signal does.

`stet prove --thorough` runs the proofs, and `stet test --thorough --scripts` runs the tests. The scripts in test/ need GNU time and python3. Those in slow/ are run by hand, with the built command's full path in `PROGRAM`.

## Exit codes and signals
| Exit code | Meaning |
|-:|-|
| 0 | The command did its job, whoever wins the game |
| 1 | The strategy has a flaw |
| 2 | The input is bad |
| 3 | The strategy can't be saved |
| 4 | The game has more states than `--max-states` |
| 101 | The output was lost |
| 141 | The output's reader has gone away |

An interrupt (Ctrl-C), a request to terminate or a hang-up ends the command by that signal, within a second or two. A save then leaves the whole old file or the whole new one, and nothing beside it. After a `kill -9` or a crash the file is whole too, but a hidden `.NAME.….saving~` may stay until the next save to that name. It's safe to delete.

## Time and memory
These games were measured on four cores, with the strategy saved and then checked.

| Game | States | `solve` | Memory | `check` | Memory |
|-|-:|-:|-:|-:|-:|
| games/bag.txt: 4 x 6, tetrominoes from a bag | 29 million | 0.34 s | 43 MB | 0.002 s | 14 MB |
| games/roomy.txt: 4 x 7, the two pieces of three cells | 36 million | 0.10 s | 21 MB | 0.02 s | 14 MB |
| games/tall.txt: 4 x 8, tetrominoes in any order | 98 million | 0.20 s | 49 MB | 0.003 s | 14 MB |
| games/longest.txt: 6 x 8, S and Z by turns, with a strategy of 3.4 GB | 45 million | 3 s | 230 MB | 0.5 s | 70 MB |
| games/kind.txt: 4 x 4, tetrominoes from a bag, with two previews and a hold | 16 million | 5 s | 180 MB | 0.2 s | 40 MB |
| games/merciful.txt: 4 x 6, tetrominoes in any order, with a hold and mercy | 3.5 million | 0.2 s | 15 MB | 0.01 s | 5 MB |

Most of longest.txt's `solve` is spent writing the file. `check` is that quick on a dealer's strategy that holds, in a plain file and in the order that `solve` gave it. It takes 11 s and 0.7 GB if the lines are in another order. It takes about 30 s and 2.6 GB to find a flaw in it or to read it from a pipe, and so does `show`.

The search moves all the states that differ only in the well's bottom rows at once. In a very flat or very small well there's little to share, and it goes a state at a time, which takes about 0.1 s and 20 to 50 MB for each million. One more row multiplies the states by about 14 in a well four wide. Memory can run out before the limit of two billion states, so give `--max-states` when you try a larger game. With a limit of a million, the widest games take up to about 200 MB. Some games with dozens of pieces take more: 300 MB with `no-repeat` or a preview, and 650 MB with a hold.

If any piece may be dealt, each place of a preview multiplies the states by the number of pieces, and a hold by one more than that. In a 4 x 5 well with a bag, they take 4 to 5 MB for each million states by the end: 0.9 GB with `preview 4`, 2.9 GB with `preview 3` and a hold, and 3.3 GB with `preview 5`. Each state takes more early in the search, so a run that `--max-states` cuts short errs on the safe side. Where fewer than 16 states move at once on average, as in 5 x 3 or 6 x 3, a long preview can make the search go a state at a time.

A long cycle's time grows about as its states do. In a 4 x 5 well, 50,000 random tetrominoes have 60 or 70 million states, and take about 10 s and 1 GB whoever wins. A game that ends after 500,000 pieces, with a state for each, takes 1.5 s.

## The code
Start with game.stet for the rules, and then solver.stet for how a game is decided. A spec function whose name ends in `_spec` says what the function without that ending has to return.

| In src/ | What it has |
|-|-|
| well, piece, dealer, mercy, hand, game | The rules, written plainly |
| strategy | The plain check, and the proof that it's enough |
| ledger | A compact form for a long dealer's strategy, and the quick check |
| holdout | The check that the dealer's number of pieces is the fewest |
| packed | A state as one word, and a piece dropped in every column at once |
| block, number_set | The words that differ only in their bottom rows, and a piece dropped on all of them at once |
| survey | The search for reachable states by blocks, on all cores |
| removal, fates, set_pool, watchers | The rounds of removal, and what became of each state |
| word_search, explore | The same search a word at a time, for flat wells, short strategies and the tests |
| word_set, word_index, probing, sharding | The two searches' hash tables, and how they share work among cores |
| search_choice | Which search a game gets, and why |
| solver, solution | A game decided from start to finish, and the checks on every run |
| strategy_maker, ledger_maker, holdout_maker, plan | The strategy that the rounds give, in either form, and the player's longest holdout |
| main, game_file, replay | The commands, a game's file and `show`'s drawings |
| save, signal_watch | The save, and its cleanup at a signal |
| strategy_writer, strategy_reader | Strategy files, written and read plainly |
| ledger_writer, ledger_reader, base_drawing | The same strategy files, written and read quickly |
| pattern, portion, binder | The quick reader's steps: matching a line, keeping lines in runs, and making those into pages |
| strategy_text, ledger_text | What a strategy file means, for the claims about the readers and writers |
| model.tests, fixtures.tests | The slow model, and the games and helpers that tests share |
| proofs/ | The lemmas of the module with the same name, and in drawing.stet those about a stack's drawing |
