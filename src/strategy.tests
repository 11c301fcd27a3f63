import ./game_file
import ./hand { Aids, hand_of }
import ./mercy { Mercy, RowCount }

// Squares can be laid side by side forever, but only if the first is against a wall.
fn squares() -> Game {
  game_file.read("well 4 x 2\npieces O\npiece x #\ndeal cycle O")
}

// In a well three wide, the third square can't fit.
fn cramped() -> Game {
  game_file.read("well 3 x 4\npieces O\npiece x #\ndeal cycle O")
}

fn at(stack: u64) -> State { State { stack, memory: 0 } }

const left_square = 0b0011_0011

fn answering(moves: [(u64, u8)]) -> Strategy {
  :survival(
    Map.of(
      moves,
      ((stack, placement)) => (at(stack), [Answer { piece: 0, choice: Choice { placement } }]),
    )
  )
}

fn threats_in_cramped() -> Threats {
  Map.of(
    [(0, 3), (0o33, 2), (0o66, 2), (0o3333, 1), (0o3366, 1), (0o6633, 1), (0o6666, 1)],
    ((stack, within)) => (at(u64(stack)), Threat { piece: 0, within: u32(within) }),
  )
}

test "a survival strategy that's right passes" {
  expect answering([(0, 0), (left_square, 2)]).find_flaw(squares()) is none
}

test "each way for a survival strategy to be wrong is found" {
  expect answering([]).find_flaw(squares()) == Flaw { problem: :no_start, state: start }
  expect answering([(0, 0)]).find_flaw(squares())
    == Flaw { problem: :unlisted, state: start, piece: 0 }
  expect answering([(0, 0), (left_square, 1)]).find_flaw(squares())
    == Flaw { problem: :losing, state: at(left_square), piece: 0 }
  expect answering([(0, 3)]).find_flaw(squares())
    == Flaw { problem: :unanswered, state: start, piece: 0 }

  freer = game_file.read("well 4 x 2\npieces O\npiece x #\ndeal any")
  expect answering([(0, 0), (left_square, 2)]).find_flaw(freer)
    == Flaw { problem: :unanswered, state: start, piece: 1 }
}

test "a dealer's strategy that's right passes, even if it promises too little" {
  var threats = threats_in_cramped()
  threats[start].within = each(3, 9)
  expect Strategy.dealer(threats).find_flaw(cramped()) is none
}

test "a dealer's strategy needs every one of its states" {
  var threats = threats_in_cramped()
  missing = threats.key_at(each(0..7))
  threats.swap_remove(missing)
  expect Strategy.dealer(threats).find_flaw(cramped())?.problem
    == if missing == start { :no_start } else { :unlisted }
}

test "a dealer's strategy can't promise too much in any state" {
  var threats = threats_in_cramped()
  threats.value_at(each(0..7)).within -= 1
  expect Strategy.dealer(threats).find_flaw(cramped())?.problem == :too_slow
}

test "a dealer's strategy can't cheat" {
  var threats = threats_in_cramped()
  piece: PieceId = each(1, 2)
  threats[start].piece = piece
  expect Strategy.dealer(threats).find_flaw(cramped())
    == Flaw { problem: :illegal_deal, state: start, piece }
}

// The bar never fits, so the player can only put off dropping it. O is piece 0, and I is piece 1.
pub fn stalling() -> Game {
  aids = Aids { preview: 1, has_hold: true }
  Game { ..game_file.read("well 2 x 2\npieces OI\ndeal any"), aids }
}

pub fn with_hand(queue: [PieceId], held: PieceId? = none) -> State {
  State { ..start, hand: hand_of(queue, held) }
}

pub fn threats_in_stalling() -> Threats {
  Map.of(
    [start, with_hand([1]), with_hand([1], 1)],
    state => (state, Threat { piece: 1, within: 1 }),
  )
}

test "a dealer's number may stay the same if nothing drops, but it can't rise" {
  var threats = threats_in_stalling()
  expect Strategy.dealer(threats).find_flaw(stalling()) is none

  number = each(1, 2)
  threats.value_at(number).within = 2
  expect Strategy.dealer(threats).find_flaw(stalling())
    == Flaw { problem: :too_slow, state: threats.key_at(number - 1), piece: 1 }
}

test "a dealer's strategy has to cover waiting, holding and swapping" {
  var threats = threats_in_stalling()
  match each(0..3) {
    0 => threats.swap_remove(with_hand([1]))
    1 => threats.swap_remove(with_hand([1], 1))
    else => threats[with_hand([1], 0)] = Threat { piece: 0, within: 2 }
  }

  expect Strategy.dealer(threats).find_flaw(stalling())?.problem == :unlisted
}

test "a piece that's too large can be held, but the player can't pass twice" {
  game = Game { ..stalling(), aids: Aids { has_hold: true } }
  (hold, drop) = (Choice { uses_hold: true, placement: none }, Choice { placement: 0 })
  answers = [Answer { piece: 0, choice: drop }, Answer { piece: 1, choice: hold }]
  expect game.after(start, 1, hold) == with_hand([], 1)
  expect Strategy.survival(Map.of([start, with_hand([], 1)], state => (state, copy answers)))
      .find_flaw(game)
    == Flaw { problem: :unanswered, state: with_hand([], 1), piece: 1 }
}

// O is piece 0, and I is piece 1.
pub fn sparing(pieces: u64, above: RowCount) -> Game {
  Game { ..game_file.read("well 4 x 2\npieces OI\ndeal any"), mercy: Mercy { pieces, above } }
}

// The bar has no answer once a square is in.
pub fn answers_if_spared() -> Answers {
  (left, right) = (Choice { placement: 0 }, Choice { placement: 2 })
  var answers = Answers()
  answers[start] = [Answer { piece: 0, choice: left }, Answer { piece: 1, choice: left }]
  answers[at(left_square)] = [Answer { piece: 0, choice: right }]
  answers
}

test "a piece needs no answer just where mercy keeps it back" {
  strategy = Strategy.survival(answers_if_spared())
  expect strategy.find_flaw(sparing(0b10, each(0, 1))) is none
  expect strategy.find_flaw(each(sparing(0b10, 2), sparing(0b01, 1)))
    == Flaw { problem: :unanswered, state: at(left_square), piece: 1 }
}

test "nobody survives because mercy has left the dealer nothing" {
  var answers = answers_if_spared()
  answers[at(left_square)] = []
  expect Strategy.survival(answers).find_flaw(sparing(0b11, 0))
    == Flaw { problem: :unanswered, state: at(left_square), piece: 0 }
}

test "a dealer's strategy can't deal a piece that mercy keeps back" {
  var threats = Map.of_pairs([(start, Threat { piece: 0, within: 2 })])
  for column in 0..3 {
    threats[at(u64(left_square) << column)] = Threat { piece: 1, within: 1 }
  }

  expect Strategy.dealer(threats).find_flaw(sparing(0b10, 1))
    == Flaw { problem: :illegal_deal, state: at(left_square), piece: 1 }
  expect Strategy.dealer(threats)
      .find_flaw(each(sparing(0b10, 2), sparing(0b01, 0), sparing(0b11, 0)))
    is none
}
