import ./game_file
import ./model { Sample }
import ./packed { Packed }
import ./word_search

fn words_in(blocks: Blocks, found: [Found]) -> List<Word> {
  var words = List<Word>()
  for shard in found {
    for position, set in shard.sets {
      for chunk in set {
        each_number(chunk, number => {
          words.push(blocks.join(shard.tops.words[position], blocks.base_of(number)))
        })
      }
    }
  }

  words.sorted()
}

test "a survey finds the states that a search by words finds" (
  sample: Sample,
  rows: u8,
  is_divided: Bool,
) {
  game = Packed.new(game_file.read(sample.description()))
  var blocks = Blocks(game, rows % game.well.height)
  expected = word_search.reachable_states(game, 1 << 20).sorted()
  found = reachable(
    edit blocks,
    expected.size,
    batch_size: if is_divided { 1 } else { default_batch_size },
  )
  expect words_in(blocks, found) == expected
  expect reachable(edit blocks, expected.size - 1) fails TooManyStates { .. }
}

test "a survey gives up on blocks that hold too few states" {
  game = Packed.new(game_file.read("well 22 x 1\npiece x #\ndeal any"))
  var blocks = Blocks(game, 0)
  expect reachable(edit blocks, 1 << 30, Trial {
    after_blocks: 100,
    least_block_size: 2,
  }) fails TooSparse {}
}
