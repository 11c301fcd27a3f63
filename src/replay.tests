import ./game_file
import ./model { Sample }
import ./solver

test "a game lasts as long as the verdict says" (sample: Sample, seed: u64) {
  set_time_limit(120s)
  game = game_file.read(sample.description())
  match solver.solve(game).plan.plain() {
    :survival(answers) => {
      var survivor = Survivor(seed)
      frames = List.filled_by(30, _ => survivor.next_frame(game, answers))
      expect frames.count(frame => frame.landed is not none) == 30
    }
    :dealer(threats) => {
      frames = resist(game, threats)
      expect frames.size == threats[start].within
      expect frames.find_where(frame => frame.landed is none) == frames.size - 1
    }
  }
}

fn lines_for_two_frames(game: Game) -> Int {
  var text = List<u8>()
  draw(game, 2, 4, _ => Frame { stack: 0, piece: 0, landed: 1 }, bytes => text.extend(bytes))
  text.utf8_lossy().lines().size
}

test "frames wrap at the edge of the page" {
  game = game_file.read("well 19 x 1\npiece x #\ndeal any")
  expect lines_for_two_frames(game) == 8
  narrower = game_file.read("well 18 x 1\npiece x #\ndeal any")
  expect lines_for_two_frames(narrower) == 4
}
