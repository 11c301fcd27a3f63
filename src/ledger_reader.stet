// Reads a dealer's strategy into a ledger, on all cores. It takes lines in any order, but is
// quickest if those that share a top are side by side. It leaves it to strategy_file.stet to say
// what's wrong with a file.
//
// Most lines differ from the one before only in the cells of the base. Those are recognized by
// comparing the two, and the others go to the plain reader.
import cores
import io
import ./base_drawing { BaseDrawing }
import ./binder { Binder, Coded }
import ./block { usual_base_rows }
import ./game { Game, State }
import ./game_file { is_comment }
import ./ledger { Ledger }
import ./pattern { Pattern }
import ./portion { Portion }
import ./strategy_file
import ./strategy_text { Listing }

// How much of the file one core takes at a time, and how much of that it reads at once.
pub data Sizes { portion: Size = 4 << 20, buffer: Size = 128 << 10 } where portion > 0, buffer > 0

// The file isn't a dealer's strategy, or has a line that's longer than the buffer.
pub data Unreadable {}

type Parser { portion: Portion, pattern: Pattern = Pattern(), needs_heading: Bool }

// The portions that have been read so far.
type Reading { binder: Binder }
  claim @binder.is_sound()

// A state that's listed twice is in the ledger twice.
pub fn read(game: Game, file: io.File, sizes: Sizes = Sizes {}) -> Ledger {
  base_bits = usual_base_rows(game.well) * game.well.width
  drawing = BaseDrawing(game.well, base_bits)
  file_size = file.size()
  reading = cores.fold(
    List.filled_by(max(file_size.ceil_div(sizes.portion), 1), number => number * sizes.portion),
    :in_order,
    Reading { binder: Binder(base_bits) },
    from => read_portion(
      game,
      drawing,
      file,
      from,
      min(from + sizes.portion, file_size),
      sizes.buffer,
    ),
    (edit so_far, take coded) => so_far.binder.add(coded),
  )

  reading.binder.finish()
}

// Reads the lines that begin from `from` up to `to`.
fn read_portion(
  game: Game,
  drawing: BaseDrawing,
  file: io.File,
  from: Size,
  to: Size,
  buffer_size: Size,
) -> Coded {
  proved require game.well == drawing.layout.well

  var parser = Parser { portion: Portion(drawing.layout.base_bits), needs_heading: from == 0 }
  var buffer = List.filled(buffer_size, u8(0))

  // The first line begins after the first newline, even if that's just before the portion.
  var at = max(from - 1, 0), is_mid_line = from > 0
  while at < to {
    invariant parser.is_ready(drawing)

    size = file.read_at(at, edit buffer)
    text = buffer[..size]
    end = if size < buffer.size { size } else { (text.find_last('\n') else fail Unreadable {}) + 1 }
    if end == 0 { fail Unreadable {} }
    first = if is_mid_line { text.find_or_end('\n') + 1 } else { 0 }
    parser.add_lines(game, drawing, text, first, min(end, to - at))
    (at, is_mid_line) = (at + end, false)
  }

  if parser.needs_heading { fail Unreadable {} }
  Coded(take parser.portion)
}

spec fn Parser.is_ready(self, drawing: BaseDrawing) -> Bool {
  @portion.base_bits == drawing.layout.base_bits
    and (not @pattern.can_match() or @portion.has_a_last_span())
}

// Reads the lines that begin from `from` up to `to`.
simd fn Parser.add_lines(
  edit self,
  game: Game,
  drawing: BaseDrawing,
  text: [u8],
  from: Size,
  to: Size,
) {
  proved require game.well == drawing.layout.well, @is_ready(drawing)
  claim if succeeds { @is_ready(drawing) }

  var at = from
  while at < to {
    invariant @is_ready(drawing)

    at = @portion.add_matches(@pattern, drawing, text, at, to)
    if at >= to { break }
    line = text[at..].first_items(text[at..].find_or_end('\n') + 1)
    @add_line(game, drawing, line)
    at += line.size
  }
}

fn Parser.add_line(edit self, game: Game, drawing: BaseDrawing, line: [u8]) {
  proved require game.well == drawing.layout.well,
    line.find_or_end('\n') >= line.size - 1,
    @is_ready(drawing)
  claim if succeeds { @is_ready(drawing) }

  if is_comment(line) { return }
  words = line.words().list()
  if @needs_heading {
    if strategy_file.read_heading(words) is not :dealer(_) { fail Unreadable {} }
    @needs_heading = false
    return
  }

  (state, threat) = strategy_file.read_threat(game, words)
  @portion.add(
    State { ..state, stack: state.stack & ~drawing.base_cells },
    u32(state.stack & drawing.base_cells),
    threat,
  )
  @pattern.become(
    drawing,
    line,
    words[1],
    proof_only(game),
    proof_only(Listing { key: state, value: threat }),
  )
}
