// Plays one game by a strategy that has passed the check, and draws it as a strip of frames.
import random
import ./dealer { each_piece }
import ./game { Game, State, start }
import ./piece { PieceId, Placement }
import ./strategy { Answers, Threats, chosen_placement }
import ./well { Cells, Well }

const page_width = 80
const gap = "  "

// `landed` is where the piece came to rest on `stack`. It's none if the piece fit nowhere.
pub data Frame { stack: Cells, piece: PieceId, landed: Cells? }

// The dealer picks at random among the pieces that it may offer.
pub fn survive(game: Game, answers: Answers, piece_count: Size, seed: u64) -> List<Frame> {
  var frames = List<Frame>(), state = start, rng = random.new(seed)
  for _ in 0..piece_count {
    var offers = List<PieceId>()
    each_piece(game.dealer.offers(state.memory), piece => offers.push(piece))
    piece = offers[rng.below(offers.size)]
    placement = chosen_placement(game, answers[state], piece) else panic("every piece is answered")
    frames.push(play(game, edit state, piece, placement))
  }

  frames
}

// The player picks the placement for which the dealer's promise is longest.
pub fn resist(game: Game, threats: Threats) -> List<Frame> {
  var frames = List<Frame>(), state = start
  loop {
    piece = threats[state].piece
    fitting = game.pieces[piece].placements.filter_map(placement => {
      (placement, threats[try game.after(state, piece, placement)].within)
    })

    (best, _) = fitting.max_by(((_, within)) => within) else {
      frames.push(Frame { stack: state.stack, piece, landed: none })
      return frames
    }

    frames.push(play(game, edit state, piece, best))
  }
}

fn play(game: Game, edit state: State, piece: PieceId, placement: Placement) -> Frame {
  landing = game.well.drop(state.stack, placement.cells) else panic("the placement fits")
  frame = Frame { stack: state.stack, piece, landed: landing.piece }
  state = State { stack: landing.stack, memory: game.dealer.after(state.memory, piece) }
  frame
}

// Draws as many frames side by side as fit on a page.
pub fn draw(game: Game, frames: [Frame]) -> Text {
  drawn = List.filled_by(frames.size, at => frame_lines(game, frames[at], at + 1))
  cell_width = drawn.flat_map(lines => lines.map(line => line.size)).max() else return ""
  var text = ""
  for strip in drawn.chunks(max((page_width + gap.size) / (cell_width + gap.size), 1)) {
    for row in 0..strip[0].size {
      line = strip.map(lines => lines[row].pad_end(cell_width)).join(gap)
      text.add("{line.trim_end()}\n")
    }

    text.push('\n')
  }

  text
}

// A row that's about to disappear is marked on both walls.
fn frame_lines(game: Game, frame: Frame, number: Int) -> List<Text> {
  Well { width, height } = game.well
  name = Char(game.pieces[frame.piece].name)
  landed = frame.landed else 0
  var lines: List<Text> = ["{number}: {name}{if frame.landed is none { "!" } else { "" }}"]
  for row in reverse 0..height {
    var cells = ""
    for at in row * width..(row + 1) * width {
      if (landed >> at) & 1 == 1 {
        cells.add("{name}{name}")
      } else {
        cells.add(if (frame.stack >> at) & 1 == 1 { "[]" } else { " ." })
      }
    }

    lines.push(if cells.contains(".") { "|{cells}|" } else { ">{cells}<" })
  }

  lines.push("+{"--".repeat(width)}+")
  lines
}
