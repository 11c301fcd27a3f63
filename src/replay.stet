// Plays one game by a strategy that has passed the check, and draws it as a strip of frames.
import random
import ./dealer { each_piece }
import ./game { Choice, Game, State, start }
import ./piece { PieceId }
import ./strategy { Answers, Strategy, Threats, choice_for }
import ./well { Cells, Well }

const page_width = 80
const gap = "  "

// `landed` is where the piece came to rest on `stack`. It's none if the piece fit nowhere.
data Frame { stack: Cells, piece: PieceId, landed: Cells? }

// A game that never ends, in which the dealer picks at random among the pieces that it may offer.
type Survivor { state: State, rng: random.Rng }

fn Survivor.new(seed: u64) -> Survivor { Survivor { state: start, rng: random.new(seed) } }

fn Survivor.next_frame(edit self, game: Game, answers: Answers) -> Frame {
  var offers = List<PieceId>()
  each_piece(game.dealer.offers(@state.memory), piece => offers.push(piece))
  piece = offers[@rng.below(offers.size)]
  choice = choice_for(answers[@state], piece) else panic("every piece is answered")
  play(game, edit @state, piece, choice)
}

// The player picks the placement for which the dealer's promise is longest.
fn resist(game: Game, threats: Threats) -> List<Frame> {
  var frames = List<Frame>(), state = start
  loop {
    piece = threats[state].piece
    var fitting = List<(Choice, Int)>()
    _ = game.first_choice(state.hand, piece, choice => {
      if game.after(state, piece, choice) is some(next) {
        fitting.push((choice, choice.drop_count() + threats[next].within))
      }

      false
    })

    (best, _) = fitting.max_by(((_, within)) => within) else {
      frames.push(Frame { stack: state.stack, piece, landed: none })
      return frames
    }

    frames.push(play(game, edit state, piece, best))
  }
}

fn play(game: Game, edit state: State, piece: PieceId, choice: Choice) -> Frame {
  placement = game.step(state.hand, piece, choice)?.placement else panic("every piece drops")
  landing = game.well.drop(state.stack, placement.cells) else panic("the placement fits")
  frame = Frame { stack: state.stack, piece, landed: landing.piece }
  state = State { stack: landing.stack, memory: game.dealer.after(state.memory, piece) }
  frame
}

// Passes the drawing of one game to `add`. Only a survival strategy uses the count and the seed.
pub fn show<E>(game: Game, strategy: Strategy, count: Size, seed: u64, add: fn([u8]) fails E) {
  match strategy {
    :survival(answers) => {
      var survivor = Survivor(seed)
      draw(game, count, "{count}: O".size, _ => survivor.next_frame(game, answers), add)
      add("And so on, forever.\n")
    }
    :dealer(threats) => {
      frames = resist(game, threats)
      draw(game, frames.size, "{frames.size}: O!".size, at => frames[at], add)
      add("The last piece fits nowhere.\n")
    }
  }
}

// Draws as many frames side by side as fit on a page. It asks for each in turn, and keeps only one
// strip of them, since there may be any number. In a narrow well, the last one's title may be wider
// than its walls.
fn draw<E>(
  game: Game,
  count: Size,
  widest_title: Size,
  frame_at: fn(Int) -> Frame,
  add: fn([u8]) fails E,
) {
  cell_width = max(2 * game.well.width + 2, widest_title)
  strip_size = max((page_width + gap.size) / (cell_width + gap.size), 1)
  for first in 0..count by strip_size {
    var strip = List<List<Text>>()
    for at in first..min(first + strip_size, count) {
      strip.push(frame_lines(game, frame_at(at), at + 1))
    }

    for row in 0..strip[0].size {
      line = strip.map(lines => lines[row].pad_end(cell_width)).join(gap)
      add("{line.trim_end()}\n")
    }

    add("\n")
  }
}

// A row that's about to disappear is marked on both walls.
fn frame_lines(game: Game, frame: Frame, number: Int) -> List<Text> {
  Well { width, height } = game.well
  name = Char(game.pieces[frame.piece].name)
  landed = frame.landed else 0
  var lines: List<Text> = ["{number}: {name}{if frame.landed is none { "!" } else { "" }}"]
  for row in reverse 0..height {
    var cells = ""
    for at in row * width..(row + 1) * width {
      if (landed >> at) & 1 == 1 {
        cells.add("{name}{name}")
      } else {
        cells.add(if (frame.stack >> at) & 1 == 1 { "[]" } else { " ." })
      }
    }

    lines.push(if cells.contains(".") { "|{cells}|" } else { ">{cells}<" })
  }

  lines.push("+{"--".repeat(width)}+")
  lines
}
