import ./fixtures { hand_of }
import ./game_file
import ./model

// Besides some tetrominoes, these have a hollow, a ring and gaps for a stack to pass through.
const drawings: List<Text> = [
  "#", "##", "####", ".##/##.", "#../###", ".#./###", "#.#/###", "###/#.#/###", "#.#", "#./../.#",
]

const sizes = [(1, 1), (1, 64), (2, 32), (3, 5), (3, 21), (4, 4), (5, 12), (8, 8), (32, 2)]

// Plays at random, skipping a piece that would lose, and compares all of its placements each time.
test "the packed rules, the plain rules and the model agree" (choices: [(u8, u8); 40]) {
  (width, height) = each(sizes)
  var text = "well {width} x {height}\ndeal any\n"
  for name, drawing in drawings { text.add("piece {name} {drawing}\n") }
  game = game_file.read(text)
  packed = Packed.new(game)

  var stack = model.Grid()
  for (piece_choice, place_choice) in choices {
    piece = u8(piece_choice % drawings.size)
    state = State { stack: model.bits_of(stack), memory: 0 }
    outcomes = model.outcomes(width, height, stack, model.grid_of(drawings[piece]))
    plain = plain_moves(game, state, piece)
    expect Set.of(plain.map(((_, next)) => next.stack)) == Set.of(outcomes.map(model.bits_of))
    expect packed_moves(packed, state, piece) == plain
    if not outcomes.is_empty() { stack = outcomes[place_choice % outcomes.size] }
  }
}

test "the packed and plain rules agree on any stack, with the dealer's memory beside it" (
  cells: u64,
  gaps: u64,
  rows_cut: u8,
  memory: u8,
) {
  game = game_file.read("well 3 x 19\npieces IOTSZJL\ndeal bag")
  state = State { stack: (cells | gaps) >> (7 + 3 * (rows_cut % 19)), memory: memory % 127 }
  packed = Packed.new(game)
  expect packed.unpack(packed.pack(state)) == state
  for piece in 0..7 {
    if game.dealer.may_offer(state.memory, u8(piece)) {
      expect packed_moves(packed, state, u8(piece)) == plain_moves(game, state, u8(piece))
    }
  }
}

test "the packed and plain rules agree on any hand, even in a game that fills the word" (
  cells: u64,
  aids: Aids,
  queue: List<PieceId>,
  held: PieceId?,
) {
  height = (57 - aids.bits(7)) / 3
  game = Game { ..game_file.read("well 3 x {height}\npieces IOTSZJL\ndeal bag"), aids }
  hand = hand_of(
    queue.first_items(aids.preview).map(piece => piece % 7),
    if aids.has_hold { held.map(piece => piece % 7) } else { none },
  )

  state = State { stack: cells >> (64 - 3 * height), memory: 0b100_0000, hand }
  packed = Packed.new(game)
  expect packed.unpack(packed.pack(state)) == state
  for piece in 0..6 {
    expect packed_moves(packed, state, u8(piece)) == plain_moves(game, state, u8(piece))
  }
}

fn plain_moves(game: Game, state: State, piece: PieceId) -> List<(Choice, State)> {
  game.choices(state.hand, piece)
    .filter_map(choice => (choice, try game.after(state, piece, choice)))
}

fn packed_moves(packed: Packed, state: State, piece: PieceId) -> List<(Choice, State)> {
  opened = packed.open(packed.pack(state))
  var moves = List<(Choice, State)>()
  packed.each_move(opened, piece, move => {
    moves.push((packed.choice_of(move), packed.unpack(move.next)))
  })

  expect packed.fits(opened, piece) == not moves.is_empty()
  moves.sorted_by(((choice, _)) => (choice.uses_hold, choice.placement else 0))
}
