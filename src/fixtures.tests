// The games, strategies and helpers that the tests of several modules use.
import ./game { Choice, Game, State, fits_in_a_word, start }
import ./game_file
import ./hand { Aids, Hand, empty_hand }
import ./ledger { Base, BaseBits, Ledger, Page, extend_spans }
import ./mercy { Mercy, RowCount }
import ./piece { PieceId }
import ./strategy { Answer, Answers, Threat, Threats }

// All that a writer passes to the function that it's given.
pub fn written(write: fn(fn([u8]))) -> Text {
  var bytes = List<u8>()
  write(part => bytes.extend(part))
  bytes.into_text() else panic("a writer's output is UTF-8")
}

// States.

pub fn hand_of(queue: [PieceId], held: PieceId? = none) -> Hand {
  var hand = empty_hand
  for piece in queue { hand = hand.with_queued(piece) }
  if held is some(piece) { hand.with_held(piece) } else { hand }
}

pub fn with_hand(queue: [PieceId], held: PieceId? = none) -> State {
  State { ..start, hand: hand_of(queue, held) }
}

pub fn with_stack(stack: u64) -> State { State { ..start, stack } }

// A square against the left wall of a well four wide.
pub const left_square = 0b0011_0011

// Small games, and strategies for them.

// The third square doesn't fit.
pub fn room_for_two() -> Game { game_file.read("well 3 x 4\npieces O\ndeal any") }

// The bar never fits, so the player can only put off dropping it. O is piece 0, and I is piece 1.
pub fn stalling() -> Game {
  aids = Aids { preview: 1, has_hold: true }
  Game { ..game_file.read("well 2 x 2\npieces OI\ndeal any"), aids }
}

pub fn threats_in_stalling() -> Threats {
  Map.of(
    [start, with_hand([1]), with_hand([1], 1)],
    state => (state, Threat { piece: 1, within: 1 }),
  )
}

// O is piece 0, and I is piece 1.
pub fn sparing(pieces: u64, above: RowCount) -> Game {
  Game { ..game_file.read("well 4 x 2\npieces OI\ndeal any"), mercy: Mercy { pieces, above } }
}

// The bar has no answer once a square is in.
pub fn answers_if_spared() -> Answers {
  (left, right) = (Choice { placement: 0 }, Choice { placement: 2 })
  var answers = Answers()
  answers[start] = [Answer { piece: 0, choice: left }, Answer { piece: 1, choice: left }]
  answers[with_stack(left_square)] = [Answer { piece: 0, choice: right }]
  answers
}

// Ledgers.

pub fn ledger_of(threats: Threats, base_bits: BaseBits) -> Ledger {
  var ledger = Ledger { base_bits }
  base_cells = (u64(1) << base_bits) - 1
  for top, states in threats.keys()
      .group_by(state => State { ..state, stack: state.stack & ~base_cells }) {
    var bases = List<Base>()
    first_span = ledger.spans.size
    for position, state in states.sorted_by(each => each.stack) {
      bases.push(u32(state.stack & base_cells))
      extend_spans(edit ledger.spans, position, threats[state])
    }

    ledger.sets.push_unique(bases)
    set = u32(ledger.sets.find(bases) else panic("it was just added"))
    ledger.pages[top] = Page { set, first_span, span_count: u32(ledger.spans.size - first_span) }
  }

  ledger
}

// Each is a game and the rows of its base.
pub const layouts: List<(Text, Int)> = [
  ("well 4 x 8\npieces IOT\ndeal any", 3),
  ("well 6 x 8\npieces IOT\ndeal cycle IOTTOIIOTTOI", 3),
  ("well 1 x 60\npieces IOT\ndeal no-repeat", 9),
  ("well 2 x 30\npieces IOT\ndeal bag", 9),
  ("well 18 x 3\npieces IOT\ndeal bag", 1),
  ("well 30 x 2\npieces IOT\ndeal any", 0),
]

// The game gets aids only if it has room for them.
pub fn game_of(description: Str, has_aids: Bool) -> Game {
  game = game_file.read(description)
  aids = Aids { preview: 2, has_hold: true }
  if not has_aids { return game }
  Game { ..game, aids: if fits_in_a_word(game.well, game.dealer, aids) { aids } else { Aids {} } }
}

pub data Line { top: u8, base: u32, memory: u8, piece: u8, within: u32 }

// The strategy needn't win. Its states have only a few tops, one of which is empty.
pub fn threats_of(game: Game, base_bits: Int, lines: [Line]) -> Threats {
  Map.of(lines, line => {
    top = [u64(0), 1 << 62, 0x9e37_79b9_7f4a_7c15][line.top % 3]
      >> (64 - game.well.cell_count() + base_bits)
    state = State {
      stack: (top << base_bits) | (line.base & ((u64(1) << base_bits) - 1)),
      memory: u64(line.memory % 2) * game.dealer.last_memory(),
      hand: if game.aids.has_hold and line.memory >= 128 {
        hand_of([2, 0], 1)
      } else {
        hand_of([])
      },
    }

    (
      state,
      Threat { piece: line.piece % 3, within: if line.piece < 128 { 7 } else { line.within } },
    )
  })
}
