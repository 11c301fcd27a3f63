import ./game_file
import ./model { Sample }
import ./solver

test "every reachable state gets the model's round" (sample: Sample, is_divided: Bool) {
  set_time_limit(120s)
  game = Packed.new(game_file.read(sample.description()))
  states = solver.reachable_states(game, max_states)
  fates = remove_losing(game, states, if is_divided { 7 } else { default_part_size })

  expected = model.solve(sample.rules())
  expect states.map(state => (game.unpack(state).stack, Int(fates.round_of(state)))).sorted()
    == expected.map(((stack, round)) => (stack, round else Int(safe))).sorted()
  expect fates.safe_count == expected.count(((_, round)) => round is none)
  expect fates.round_count == (expected.filter_map(((_, round)) => round).max() else 0)
}
