// Plays one game by a strategy that has passed the check, and draws it as a strip of frames.
import random
import ./dealer { each_piece }
import ./game { Choice, Game, State, start }
import ./hand { Hand, Turn }
import ./piece { PieceId }
import ./strategy { Answers, Strategy, Threats, choice_for }
import ./strategy_writer
import ./well { Cells, Well }

const page_width = 80
const gap = "  "

// `landed` is where the piece came to rest on `stack`. It's none if the piece fit nowhere. `hand`
// is as the move leaves it.
data Frame { stack: Cells, piece: PieceId, landed: Cells?, hand: Hand }

// A game that never ends, in which the dealer picks at random among the pieces that it may offer.
type Survivor { state: State, rng: random.Rng }

fn Survivor.new(seed: u64) -> Survivor { Survivor { state: start, rng: random.new(seed) } }

fn Survivor.next_frame(edit self, game: Game, answers: Answers) -> Frame {
  loop {
    var offers = List<PieceId>()
    each_piece(game.offers(@state), piece => offers.push(piece))
    piece = offers[@rng.below(offers.size)]
    choice = choice_for(answers[@state], piece) else panic("every piece is answered")
    if play(game, edit @state, piece, choice) is some(frame) { return frame }
  }
}

// The player picks the first move for which the dealer's promise is longest.
fn resist(game: Game, threats: Threats) -> List<Frame> {
  var frames = List<Frame>(), state = start
  loop {
    piece = threats[state].piece
    fitting = game.choices(state.hand, piece).filter_map(choice => {
      (choice, choice.drop_count() + threats[try game.after(state, piece, choice)].within)
    })

    (best, _) = fitting.max_by(((_, within)) => within) else {
      some(Turn { dropped: some(in_play), hand }) =
        game.aids.turn(state.hand, piece, false) else panic("a player who waits can't lose")

      frames.push(Frame { stack: state.stack, piece: in_play, landed: none, hand })
      return frames
    }

    if play(game, edit state, piece, best) is some(frame) { frames.push(frame) }
  }
}

// Returns no frame if no piece drops.
fn play(game: Game, edit state: State, dealt: PieceId, choice: Choice) -> Frame? {
  before = replace(edit state, game.after(state, dealt, choice) else panic("the move doesn't lose"))
  piece = try game.aids.turn(before.hand, dealt, choice.uses_hold)?.dropped
  placement = game.pieces[piece].placements[try choice.placement]
  landing = game.well.drop(before.stack, placement.cells) else panic("the placement fits")
  Frame { stack: before.stack, piece, landed: landing.piece, hand: state.hand }
}

// Passes the drawing of one game to `add`. Only a survival strategy uses the count and the seed.
pub fn show<E>(game: Game, strategy: Strategy, count: Size, seed: u64, add: fn([u8]) fails E) {
  match strategy {
    :survival(answers) => {
      var survivor = Survivor(seed)
      draw(game, count, "{count}: O".size, _ => survivor.next_frame(game, answers), add)
      add("And so on, forever.\n")
    }
    :dealer(threats) => {
      frames = resist(game, threats)
      draw(game, frames.size, "{frames.size}: O!".size, at => frames[at], add)
      add("The last piece fits nowhere.\n")
    }
  }
}

// Draws as many frames side by side as fit on a page. It asks for each in turn, and keeps only one
// strip of them, since there may be any number. In a narrow well, the last one's title or a line
// under the floor may be wider than its walls.
fn draw<E>(
  game: Game,
  count: Size,
  widest_title: Size,
  frame_at: fn(Int) -> Frame,
  add: fn([u8]) fails E,
) {
  queue_width = if game.aids.preview > 0 { "next ".size + game.aids.preview } else { 0 }
  held_width = if game.aids.has_hold { "held O".size } else { 0 }
  cell_width = max(max(2 * game.well.width + 2, widest_title), max(queue_width, held_width))
  strip_size = max((page_width + gap.size) / (cell_width + gap.size), 1)
  for first in 0..count by strip_size {
    var strip = List<List<Text>>()
    for at in first..min(first + strip_size, count) {
      strip.push(frame_lines(game, frame_at(at), at + 1))
    }

    for row in 0..strip[0].size {
      line = strip.map(lines => lines[row].pad_end(cell_width)).join(gap)
      add("{line.trim_end()}\n")
    }

    add("\n")
  }
}

// A row that's about to disappear is marked on both walls.
fn frame_lines(game: Game, frame: Frame, number: Int) -> List<Text> {
  Well { width, height } = game.well
  name = Char(game.pieces[frame.piece].name)
  landed = frame.landed else 0
  var lines: List<Text> = ["{number}: {name}{if frame.landed is none { "!" } else { "" }}"]
  for row in reverse 0..height {
    var cells = ""
    for at in row * width..(row + 1) * width {
      if (landed >> at) & 1 == 1 {
        cells.add("{name}{name}")
      } else {
        cells.add(if (frame.stack >> at) & 1 == 1 { "[]" } else { " ." })
      }
    }

    lines.push(if cells.contains(".") { "|{cells}|" } else { ">{cells}<" })
  }

  lines.push("+{"--".repeat(width)}+")
  if game.aids.preview > 0 {
    var line = ""
    strategy_writer.write_queue(game, frame.hand, edit line)
    lines.push(line)
  }

  if game.aids.has_hold {
    var line = ""
    strategy_writer.write_held(game, frame.hand, edit line)
    lines.push(line)
  }

  lines
}
