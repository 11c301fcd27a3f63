import ./fixtures {
  answers_if_spared, left_square, sparing, stalling, threats_in_stalling, with_hand, with_stack,
}
import ./game_file
import ./hand { Aids }

// Squares can be laid side by side forever, but only if the first is against a wall.
fn four_wide() -> Game {
  game_file.read("well 4 x 2\npieces O\npiece x #\ndeal cycle O")
}

// In a well three wide, the third square can't fit.
fn three_wide() -> Game {
  game_file.read("well 3 x 4\npieces O\npiece x #\ndeal cycle O")
}

fn answering(moves: [(u64, u8)]) -> Strategy {
  :survival(
    Map.of(
      moves,
      ((stack, placement)) => (
        with_stack(stack),
        [Answer { piece: 0, choice: Choice { placement } }],
      ),
    )
  )
}

fn threats_in_three_wide() -> Threats {
  Map.of(
    [(0, 3), (0o33, 2), (0o66, 2), (0o3333, 1), (0o3366, 1), (0o6633, 1), (0o6666, 1)],
    ((stack, within)) => (with_stack(u64(stack)), Threat { piece: 0, within: u32(within) }),
  )
}

test "a survival strategy that's right passes" {
  expect answering([(0, 0), (left_square, 2)]).find_flaw(four_wide()) is none
}

test "each way for a survival strategy to be wrong is found" {
  expect answering([]).find_flaw(four_wide()) == Flaw { problem: :no_start, state: start }
  expect answering([(0, 0)]).find_flaw(four_wide())
    == Flaw { problem: :unlisted, state: start, piece: 0 }
  expect answering([(0, 0), (left_square, 1)]).find_flaw(four_wide())
    == Flaw { problem: :losing, state: with_stack(left_square), piece: 0 }
  expect answering([(0, 3)]).find_flaw(four_wide())
    == Flaw { problem: :unanswered, state: start, piece: 0 }

  freer = game_file.read("well 4 x 2\npieces O\npiece x #\ndeal any")
  expect answering([(0, 0), (left_square, 2)]).find_flaw(freer)
    == Flaw { problem: :unanswered, state: start, piece: 1 }
}

test "a dealer's strategy that's right passes, even if it promises too little" {
  var threats = threats_in_three_wide()
  threats[start].within = each(3, 9)
  expect Strategy.dealer(threats).find_flaw(three_wide()) is none
}

test "a dealer's strategy needs every one of its states" {
  var threats = threats_in_three_wide()
  missing = threats.key_at(each(0..7))
  threats.swap_remove(missing)
  expect Strategy.dealer(threats).find_flaw(three_wide())?.problem
    == if missing == start { :no_start } else { :unlisted }
}

test "a dealer's strategy can't promise too much in any state" {
  var threats = threats_in_three_wide()
  threats.value_at(each(0..7)).within -= 1
  expect Strategy.dealer(threats).find_flaw(three_wide())?.problem == :too_slow
}

test "a dealer's strategy can't cheat" {
  var threats = threats_in_three_wide()
  piece: PieceId = each(1, 2)
  threats[start].piece = piece
  expect Strategy.dealer(threats).find_flaw(three_wide())
    == Flaw { problem: :illegal_deal, state: start, piece }
}

test "a dealer's number may stay the same if nothing drops, but it can't rise" {
  var threats = threats_in_stalling()
  expect Strategy.dealer(threats).find_flaw(stalling()) is none

  number = each(1, 2)
  threats.value_at(number).within = 2
  expect Strategy.dealer(threats).find_flaw(stalling())
    == Flaw { problem: :too_slow, state: threats.key_at(number - 1), piece: 1 }
}

test "a dealer's strategy has to cover waiting, holding and swapping" {
  var threats = threats_in_stalling()
  match each(0..3) {
    0 => threats.swap_remove(with_hand([1]))
    1 => threats.swap_remove(with_hand([1], 1))
    else => threats[with_hand([1], 0)] = Threat { piece: 0, within: 2 }
  }

  expect Strategy.dealer(threats).find_flaw(stalling())?.problem == :unlisted
}

test "a piece that's too large can be held, but the player can't pass twice" {
  game = Game { ..stalling(), aids: Aids { has_hold: true } }
  (hold, drop) = (Choice { uses_hold: true, placement: none }, Choice { placement: 0 })
  answers = [Answer { piece: 0, choice: drop }, Answer { piece: 1, choice: hold }]
  expect game.after(start, 1, hold) == with_hand([], 1)
  expect Strategy.survival(Map.of([start, with_hand([], 1)], state => (state, copy answers)))
      .find_flaw(game)
    == Flaw { problem: :unanswered, state: with_hand([], 1), piece: 1 }
}

test "a piece needs no answer just where mercy keeps it back" {
  strategy = Strategy.survival(answers_if_spared())
  expect strategy.find_flaw(sparing(0b10, each(0, 1))) is none
  expect strategy.find_flaw(each(sparing(0b10, 2), sparing(0b01, 1)))
    == Flaw { problem: :unanswered, state: with_stack(left_square), piece: 1 }
}

test "nobody survives because mercy has left the dealer nothing" {
  var answers = answers_if_spared()
  answers[with_stack(left_square)] = []
  expect Strategy.survival(answers).find_flaw(sparing(0b11, 0))
    == Flaw { problem: :unanswered, state: with_stack(left_square), piece: 0 }
}

test "a dealer's strategy can't deal a piece that mercy keeps back" {
  var threats = Map.of_pairs([(start, Threat { piece: 0, within: 2 })])
  for column in 0..3 {
    threats[with_stack(u64(left_square) << column)] = Threat { piece: 1, within: 1 }
  }

  expect Strategy.dealer(threats).find_flaw(sparing(0b10, 1))
    == Flaw { problem: :illegal_deal, state: with_stack(left_square), piece: 1 }
  expect Strategy.dealer(threats)
      .find_flaw(each(sparing(0b10, 2), sparing(0b01, 0), sparing(0b11, 0)))
    is none
}
