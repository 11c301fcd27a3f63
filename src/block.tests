import ./fixtures { hand_of }
import ./game { Game, State }
import ./game_file
import ./hand { Aids }
import ./mercy { Mercy }
import ./number_set { each_number }

// Besides some tetrominoes, these have a hollow, a ring and gaps for a stack to pass through.
const drawings: List<Text> = [
  "#", "##", "####", ".##/##.", "#../###", ".#./###", "#.#/###", "###/#.#/###", "#.#", "#./../.#",
]

// Each is a width, a height and the rows of the base.
const shapes = [
  (1, 60, 9),
  (2, 30, 5),
  (3, 5, 4),
  (3, 20, 1),
  (4, 4, 2),
  (4, 8, 3),
  (5, 12, 2),
  (10, 6, 1),
  (30, 2, 0),
]

test "every base gets a number of its own" {
  var blocks = Blocks(Packed.new(game_file.read("well 5 x 4\npieces O\ndeal any")), 2)
  expect blocks.find(7) is none
  chunks = List.filled_by(1024, base => blocks.add(u32(base)))
  for base, chunk in chunks {
    expect blocks.find(u32(base)) == chunk and lanes_of(chunk).count_ones() == 1
    each_number(chunk, number => { expect blocks.base_of(number) == base })
  }
}

fn moves_by_block(blocks: Blocks, top: Top, chunk: Chunk, piece: PieceId) -> List<(Word, Word)> {
  var moves = List<(Word, Word)>()
  _ = blocks.any_spot(blocks.game.open(top), piece, spot => {
    lanes = blocks.resting(spot, chunk)
    expect lanes == lanes_of(chunk) or not spot.suits_every_base()
    each_number(number_set.with_lanes(chunk, lanes), number => {
      base = blocks.base_of(number)
      (next, cells_gone) = blocks.next_base(spot, base)
      expect (next, cells_gone) == (base, 0) or not spot.leaves_the_base_alone()
      moves.push((blocks.join(top, base), blocks.join(blocks.next_top(spot, cells_gone), next)))
    })

    false
  })

  moves.sorted()
}

test "a block's moves are those of its states" (cells: u64, gaps: u64, rows: u8, bases: [u32; 8]) {
  (width, height, base_rows) = each(shapes)
  var text = "well {width} x {height}\ndeal no-repeat\n"
  for name, drawing in drawings { text.add("piece {name} {drawing}\n") }
  game = Packed.new(game_file.read(text))
  var blocks = Blocks(game, base_rows)

  // The top has a shaft, so that pieces get to the base.
  var stack = (cells | gaps) & ((u64(1) << (rows % (height + 1) * width)) - 1)
  for row in 0..height { stack &= ~(((gaps & 7) | 1) << (row * width)) }
  (top, _) = blocks.split(game.pack(State { stack, memory: 3 }))

  var collector = number_set.Collector(), set = List<Chunk>()
  for base in bases {
    chunk = blocks.add(u32(game.without_full_rows(base & blocks.base_cells())))
    collector.make_room(blocks.group_count())
    collector.add(chunk)
  }

  collector.move_to(edit set)
  for chunk in set {
    for piece in 0..drawings.size {
      var expected = List<(Word, Word)>()
      each_number(chunk, number => {
        word = blocks.join(top, blocks.base_of(number))
        game.each_move(game.open(word), u8(piece), move => expected.push((word, move.next)))
      })

      expect moves_by_block(blocks, top, chunk, u8(piece)) == expected.sorted()
    }
  }
}

test "a block's moves that wait, hold or swap are those of its states" (
  cells: u16,
  base: u8,
  queue: [PieceId; 2],
  held: PieceId?,
) {
  plain = game_file.read("well 4 x 6\npieces IOTSZJL\ndeal bag")
  game = Packed.new(Game { ..plain, aids: Aids { preview: 2, has_hold: true } })
  var blocks = Blocks(game, 2)
  hand = hand_of(queue[..each(0..=2)].map(piece => piece % 7), held.map(piece => piece % 7))
  word = game.pack(State { stack: ((u64(cells) << 8) | base) & 0x77_77_77, memory: 1, hand })
  (top, own) = blocks.split(word)
  chunk = blocks.add(own)
  for piece in 1..7 {
    var expected = List<(Word, Word)>()
    game.each_move(game.open(word), u8(piece), move => expected.push((word, move.next)))
    expect moves_by_block(blocks, top, chunk, u8(piece)) == expected.sorted()
  }
}

test "a block's offers are those of its states, by the plain rules" (
  cells: u16,
  rows_cut: u8,
  memory: u8,
  pieces: u8,
) {
  mercy = Mercy { pieces: pieces % 128, above: each(0..=4) }
  plain = Game { ..game_file.read("well 4 x 4\npieces IOTSZJL\ndeal bag"), mercy }
  game = Packed.new(plain)
  var blocks = Blocks(game, each(0..4))
  state = State { stack: u64(cells) >> (4 * (rows_cut % 5)), memory: memory % 127 }
  expect game.offers(game.open(game.pack(state))) == plain.offers(state)

  (top, base) = blocks.split(game.pack(state))
  (chunk, opened) = (blocks.add(base), game.open(top))
  spared = blocks.spared_by_base(opened)
  is_spared = spared != 0 and blocks.high_lanes(chunk) & chunk != 0
  expect plain.offers(state) == game.offers(opened) & ~(if is_spared { spared } else { 0 })
}
