# Reviews

## 2027-01-09, a second look (5476ce2)
One bug, of speed. No wrong answer, panic or lost data.

### Bug: a long random cycle that the player loses takes minutes
This makes a cycle of 50,000 random tetrominoes, such as a recording of a real game's dealer:

    python3 -c "import random; random.seed(5); print('well 4 x 5\npieces IOTSZJL\ndeal cycle', ''.join(random.choices('IOTSZJL', k=50000)))" > game.txt
    tmp/well solve game.txt

- **The right answer** is that the dealer wins within 40,473 pieces, among 58,856,128 states, and it should come in seconds. SPEC.md asks for tens of millions of states. With `seed(4)` the player survives, and `solve` takes 11 to 19 s for 73 million states. A plain C program on one core finds the same two numbers for `seed(5)`, and every state's number of pieces, in 4 s, though it checks no strategy.
- **The program** gave that answer after 323 s in one run and 468 s in another, on four cores and without `--out`.

It isn't a rare input. Of the seeds from 1 to 40, the C program has 12 ending the game after more than 20,000 pieces. With `seed(2)` and `k=30000`, the game ends after 21,552, and `solve` took 64 s.

README.md does say that a very long cycle is slow, and the review below lists it as a gap, from a contrived game. I count it as a bug since ordinary pieces in an ordinary well meet it, and README.md's one figure, 6 s for a game that ends after 160,000 pieces, leads a user to expect seconds here.

### What I tried
- Every frame that `show` draws, in about 30,000 small random games, against a separate model. That covers the cells, the marked rows, the queue and the hold, the last frame, the player's choice against a dealer, and the edges of `--pieces` and `--seed`.
- About 176,000 small strategies with a character or a word changed. `check` and `show` gave the same exit code and message. Bad input named the changed line or a repeated state, and the model agreed on whether each of the others had a flaw.
- About 900 changed strategies of 5 to 19 MB, as files and through a pipe, with the same result both ways. They had damage at the edges of the quick reader's buffers, comments of 5 MB, CR LF and no last newline.
- About 880 random games with a limit of 50 million states, of which 92 finished with over six million. None panicked or took over 17 s. By hand I tried pentominoes, wells 1 to 3 wide, 62 pieces, and large bags. A bag of 20 or more pieces can take over a minute, but from 14 to 20 the time grew about as the work did.
- README.md's memory figures for a limit of a million, with 62 pieces. The most was 508 MB, with a hold.
- `--out` to a standard stream that's appended to a file, another descriptor, a hard link to the game, a named pipe that `check` reads, a name of 255 bytes, and past a limit on file size. A closed or full standard output.
- Game files in other encodings, with odd spaces, huge numbers and huge drawings.

### For the owner to decide
The five points below still stand, and the third is now the bug above. There's one more.

6. **A piece that's drawn over several lines can silently become another piece.** With `piece A ##` and then `#.` on the next line, the second row is a comment, and `solve` decides the game for a piece of two cells. That follows README.md, but nothing that `solve` prints shows the pieces as it read them.

## 2027-01-09, after mercy (f4d65c7)
No bug found.

### What I tried
- About 12,000 random games against a separate model, written from README.md. Three in four had mercy, and about 1,100 used all 64 bits. They had every dealer, previews up to 6, holds, widths from 1 to 32, and pieces with gaps or too large for the well. The verdicts, the counts and every strategy line agreed, and `show` drew only legal deals and moves.
- About 12,000 more with a limit of six million states. None panicked or took over 12 s. Of the long strategies, 180 passed `check` when shuffled, and were refused with a line dropped or repeated.
- Odd and bad `mercy` lines, a byte-order mark, CR LF, a file given twice over, and `--max-states` at the count and one below.
- `--out` through links, onto the game, to a pipe and to a full device, two saves to one name at once, and Ctrl-C. A strategy that was cut short, or was replaced or cut while it was being read.

### For the owner to decide
None of these breaks README.md or NOTES.md, but each could hurt a user.

1. **Mercy can give way without a word, and that can decide the game.** It's the open question in NOTES.md. Take `well 4 x 2`, `pieces IO`, `deal bag` and `mercy I above 0`. `solve` says that the dealer wins within 2 pieces, by dealing I onto a stack 2 rows high. The ticket says that I isn't offered there, but it's all that the bag has left. `no-repeat` and `cycle OI` do the same, and with `deal any` the well lasts forever. With a cycle, the line is accepted and never does anything. Nothing in the output says that mercy gave way, so someone who asks how much kindness saves a well may take this "No" for the answer.
2. **Some ordinary games take six times the memory of others as large.** These have `well 4 x 5`, `pieces IOTSZJL` and `deal bag`. README.md warns that memory can run out, but expects 20 to 50 MB for each million states only of a very flat well. So a smaller run is no guide to what `--max-states` is safe. The last column is from a scratch copy that never changes to the search by words.

   | With | States | As committed | Scratch copy |
   |-|-:|-|-|
   | `preview 2`, `hold` | 222 million | 1.0 GB, 39 s | the same |
   | `preview 4` | 211 million | 5.8 GB, 39 s | 0.9 GB, 20 s |
   | `preview 3`, `hold` | 649 million | 13 GB after 60 s, when I stopped it | 3.0 GB, 102 s |
   | `preview 5` | 799 million | 13 GB after 39 s, when I stopped it | 3.0 GB, 108 s |

3. **A very long cycle takes quadratic time.** `well 2 x 2`, `pieces OI` and a cycle of 500,000 Os and then an I has only 500,001 states, and takes 64 s. Random cycles of up to 30,000 tetrominoes took seconds.
4. **`check` prints a loose number in the same words as `solve`'s exact one.** In the strategy for games/hostile.txt, change `within 6` to `within 600`. It passes, with "the dealer can end the game within 600 pieces".
5. **Ctrl-C during a save leaves a large hidden file.** For games/longest.txt it had 1.6 GB. The old file stayed whole, and the next save to that name removed the hidden one.
