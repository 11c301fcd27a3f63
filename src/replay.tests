import ./game_file
import ./model { Sample }
import ./solver

test "a game lasts as long as the verdict says" (sample: Sample, seed: u64) {
  set_time_limit(120s)
  game = game_file.read(sample.description())
  match solver.solve(game).plan.plain() {
    :survival(answers) => {
      frames = survive(game, answers, 30, seed)
      expect frames.count(frame => frame.landed is not none) == 30
    }
    :dealer(threats) => {
      frames = resist(game, threats)
      expect frames.size == threats[start].within
      expect frames.find_where(frame => frame.landed is none) == frames.size - 1
    }
  }
}

test "frames wrap at the edge of the page" {
  game = game_file.read("well 19 x 1\npiece x #\ndeal any")
  frame = Frame { stack: 0, piece: 0, landed: 1 }
  expect draw(game, [frame, frame]).lines().size == 8
  narrower = game_file.read("well 18 x 1\npiece x #\ndeal any")
  expect draw(narrower, [frame, frame]).lines().size == 4
}
