import ./fixtures { answers_if_spared, sparing, written }
import ./game_file
import ./hand { Aids }
import ./model { Sample }
import ./solver
import ./strategy_reader

test "a game lasts as long as the verdict says" (sample: Sample, seed: u64) {
  set_time_limit(120s)
  game = game_file.read(sample.description())
  match solver.solve(game).plan.plain() {
    :survival(answers) => {
      var survivor = Survivor(seed)
      frames = List.filled_by(30, _ => survivor.next_frame(game, answers))
      expect frames.count(frame => frame.landed is not none) == 30
    }
    :dealer(threats) => {
      frames = resist(game, threats)
      expect frames.size == threats[start].within
      expect frames.find_where(frame => frame.landed is none) == frames.size - 1
    }
  }
}

fn lines_for_two_frames(game: Game) -> Int {
  frame = Frame { stack: 0, piece: 0, landed: 1, hand: start.hand }
  written(add => draw(game, 2, 4, _ => frame, add)).lines().size
}

test "frames wrap at the edge of the page" {
  game = game_file.read("well 19 x 1\npiece x #\ndeal any")
  expect lines_for_two_frames(game) == 8
  narrower = game_file.read("well 18 x 1\npiece x #\ndeal any")
  expect lines_for_two_frames(narrower) == 4
}

fn shown(description: Str, aids: Aids, text: Str, count: Size = 0) -> Text {
  game = Game { ..game_file.read(description), aids }
  strategy = strategy_reader.read(game, text)
  expect strategy.find_flaw(game) is none
  written(add => show(game, strategy, count, 1, add))
}

test "frames stay aligned under a queue that's wider than the well" {
  var text = "survival strategy\nat - - next - answer x:wait\n"
  for size in 1..6 { text.add("at - - next {"x".repeat(size)} answer x:wait\n") }
  text.add("at - - next xxxxxx answer x:0,0\n")
  expect shown("well 1 x 1\npiece x #\ndeal any", Aids { preview: 6 }, text, 2) == """
    1: x         2: x
    >xx<         >xx<
    +--+         +--+
    next xxxxxx  next xxxxxx

    And so on, forever.

    """
}

// Neither bar fits. The player holds one and is lost with the other in play.
test "the last frame has the piece in play, and not the one that's held" {
  text = """
    dealer strategy
    at - 0 held - deal x within 2
    at - 1 held - deal a within 1
    at - 1 held x deal a within 2
    at - 2 held a deal b within 1

    """

  description = "well 1 x 1\npiece x #\npiece a ##\npiece b ###\ndeal cycle xab"
  expect shown(description, Aids { has_hold: true }, text) == """
    1: x    2: b!
    >xx<    | .|
    +--+    +--+
    held -  held a

    The last piece fits nowhere.

    """
}

test "a survivor is dealt a piece that mercy names, but only while the stack is low" (seed: u64) {
  (game, answers) = (sparing(0b10, 1), answers_if_spared())
  var survivor = Survivor(seed)
  bars =
    List.filled_by(200, _ => survivor.next_frame(game, answers)).filter(each => each.piece == 1)
  expect not bars.is_empty() and bars.all(frame => frame.stack == 0)
}
