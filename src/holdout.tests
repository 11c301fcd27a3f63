import ./fixtures { left_square, room_for_two, sparing, stalling, with_hand, with_stack }
import ./game_file
import ./model { Sample }
import ./packed { Packed }
import ./removal
import ./word_search

fn promising(promises: [(u64, u32)]) -> Holdout {
  Map.of(promises, ((stack, count)) => (with_stack(stack), count))
}

test "a holdout shows as many pieces as it promises, and no more" {
  holdout = promising([(0, 2), (each(0o33, 0o66), 1)])
  expect lasts(room_for_two(), holdout, each(0, 1, 2))
  expect not lasts(room_for_two(), holdout, 3)
  expect lasts(room_for_two(), promising([]), 0) and not lasts(room_for_two(), promising([]), 1)
}

test "a promise that can't be kept doesn't pass" {
  expect not lasts(room_for_two(), promising([(0, 2)]), 2)
  expect not lasts(room_for_two(), promising([(0, 3), (0o33, 1)]), 3)
  expect not lasts(room_for_two(), promising([(0, 3), (0o33, 2), (0o3333, 1)]), 3)
}

test "every piece that may be offered has to fit" {
  game = game_file.read("well 3 x 3\npieces OI\ndeal {each("any", "bag", "cycle IO")}")
  expect not lasts(game, promising([(0, 1)]), 1)
}

test "the model's number of pieces is the first that the player can't get through" (
  sample: Sample,
) {
  set_time_limit(120s)
  count = model.solve(sample.rules())[0].pieces else return
  game = game_file.read(sample.description())
  packed = Packed.new(game)
  states = word_search.reachable_states(packed, removal.max_states)
  fates = word_search.remove_losing(packed, states)
  var holdout = Holdout()
  for state in states {
    pieces = min(packed.drops_in(state, fates.round_of(state)), 99)
    if pieces > 1 { holdout[packed.unpack(state)] = u32(pieces - 1) }
  }

  expect lasts(game, holdout, count - 1)
  holdout[start] = u32(count)
  expect not lasts(game, holdout, count)
}

test "a move that drops nothing doesn't count toward a promise" {
  states = [start, with_hand([0]), with_hand([1]), with_hand([0], 1), with_hand([1], 1)]
  expect not lasts(stalling(), Map.of(states[..each(1..=5)], state => (state, u32(1))), 1)
}

test "a piece that mercy keeps back needn't fit" {
  holdout = promising([(0, 2), (left_square, 1)])
  expect lasts(sparing(0b10, 1), holdout, 2)
  expect not lasts(each(sparing(0b10, 2), sparing(0b11, 1)), holdout, 2)
}
