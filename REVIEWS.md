# Reviews

## 2027-01-09, after mercy (f4d65c7)
No bug found.

### What I tried
- About 12,000 random games against a separate model, written from README.md. Three in four had mercy, and about 1,100 used all 64 bits. They had every dealer, previews up to 6, holds, widths from 1 to 32, and pieces with gaps or too large for the well. The verdicts, the counts and every strategy line agreed, and `show` drew only legal deals and moves.
- About 12,000 more with a limit of six million states. None panicked or took over 12 s. Of the long strategies, 180 passed `check` when shuffled, and were refused with a line dropped or repeated.
- Odd and bad `mercy` lines, a byte-order mark, CR LF, a file given twice over, and `--max-states` at the count and one below.
- `--out` through links, onto the game, to a pipe and to a full device, two saves to one name at once, and Ctrl-C. A strategy that was cut short, or was replaced or cut while it was being read.

### For the owner to decide
None of these breaks README.md or NOTES.md, but each could hurt a user.

1. **Mercy can give way without a word, and that can decide the game.** It's the open question in NOTES.md. Take `well 4 x 2`, `pieces IO`, `deal bag` and `mercy I above 0`. `solve` says that the dealer wins within 2 pieces, by dealing I onto a stack 2 rows high. The ticket says that I isn't offered there, but it's all that the bag has left. `no-repeat` and `cycle OI` do the same, and with `deal any` the well lasts forever. With a cycle, the line is accepted and never does anything. Nothing in the output says that mercy gave way, so someone who asks how much kindness saves a well may take this "No" for the answer.
2. **Some ordinary games take six times the memory of others as large.** These have `well 4 x 5`, `pieces IOTSZJL` and `deal bag`. README.md warns that memory can run out, but expects 20 to 50 MB for each million states only of a very flat well. So a smaller run is no guide to what `--max-states` is safe. The last column is from a scratch copy that never changes to the search by words.

   | With | States | As committed | Scratch copy |
   |-|-:|-|-|
   | `preview 2`, `hold` | 222 million | 1.0 GB, 39 s | the same |
   | `preview 4` | 211 million | 5.8 GB, 39 s | 0.9 GB, 20 s |
   | `preview 3`, `hold` | 649 million | 13 GB after 60 s, when I stopped it | 3.0 GB, 102 s |
   | `preview 5` | 799 million | 13 GB after 39 s, when I stopped it | 3.0 GB, 108 s |

3. **A very long cycle takes quadratic time.** `well 2 x 2`, `pieces OI` and a cycle of 500,000 Os and then an I has only 500,001 states, and takes 64 s. Random cycles of up to 30,000 tetrominoes took seconds.
4. **`check` prints a loose number in the same words as `solve`'s exact one.** In the strategy for games/hostile.txt, change `within 6` to `within 600`. It passes, with "the dealer can end the game within 600 pieces".
5. **Ctrl-C during a save leaves a large hidden file.** For games/longest.txt it had 1.6 GB. The old file stayed whole, and the next save to that name removed the hidden one.
