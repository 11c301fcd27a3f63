// Writes a ledger as text, in the format of strategy_file.stet.
//
// A page's lines differ in little but the drawing of the base. So each is a copy of a line with an
// empty base, in which the base's cells are then filled in.
import file_changes { Writer }
import parallel
import ./base_drawing { BaseDrawing, window_size }
import ./game { Game, State }
import ./ledger { Base, Ledger }
import ./strategy_file

const heading = "dealer strategy\n"
const buffer_count = 16
const default_buffer_lines = 3000

// The bytes from `size` on are spare, so that text can be written in whole windows.
type Buffer { bytes: List<u8> = [], size: Size = 0, line: Text = "" }

inline fn Buffer.make_room(edit self, more: Size) {
  if @bytes.size < @size + more + window_size { @bytes.grow_to(@size + more + 4096, 0) }
}

fn Buffer.add(edit self, text: [u8]) {
  @make_room(text.size)
  @bytes[@size..@size + text.size].copy_from(text)
  @size += text.size
}

fn Buffer.text(self) -> [u8] { @bytes[..@size] }

// Passes the text to `add`, many lines at a time. All cores prepare them.
pub fn write<E>(
  game: Game,
  ledger: Ledger,
  add: fn([u8]) fails E,
  buffer_lines: Size = default_buffer_lines,
) {
  add(heading)
  drawing = BaseDrawing(game.well, ledger.base_bits)
  var buffers = List.filled(buffer_count, Buffer {})
  for batch in divide(ledger, buffer_lines).chunks(buffer_count) {
    prepare(game, drawing, ledger, batch, edit buffers)
    for buffer in buffers { add(buffer.text()) }
  }
}

// The same for a plain file, which one core can write to while the others prepare the next lines.
pub fn write_to(
  game: Game,
  ledger: Ledger,
  edit out: Writer,
  buffer_lines: Size = default_buffer_lines,
) {
  out.add(heading)
  drawing = BaseDrawing(game.well, ledger.base_bits)
  var ready = List.filled(buffer_count, Buffer {}), next = List.filled(buffer_count, Buffer {})
  for batch in divide(ledger, buffer_lines).chunks(buffer_count) {
    _ = parallel.both_complete(
      () => {
        for buffer in ready { out.add(buffer.text()) }
      },
      () => prepare(game, drawing, ledger, batch, edit next),
    )

    swap(edit ready, edit next)
  }

  for buffer in ready { out.add(buffer.text()) }
}

// Gives each buffer the text of a range of pages, and empties any that are left over.
fn prepare(
  game: Game,
  drawing: BaseDrawing,
  ledger: Ledger,
  ranges: [(Int, Int)],
  edit buffers: [Buffer],
) {
  buffers.parallel_each((number, edit buffer) => {
    buffer.size = 0
    (from, to) = ranges.get(number) else return
    for at in from..to { buffer.add_page(game, drawing, ledger, at) }
  })
}

// Divides the pages into ranges that have about this many lines.
fn divide(ledger: Ledger, lines: Size) -> List<(Int, Int)> {
  var ranges = List<(Int, Int)>(), from = 0, count = 0
  for at in 0..ledger.pages.size {
    count += ledger.sets[ledger.pages.value_at(at).set].size
    if count >= lines or at + 1 == ledger.pages.size {
      ranges.push((from, at + 1))
      (from, count) = (at + 1, 0)
    }
  }

  ranges
}

simd fn Buffer.add_page(edit self, game: Game, drawing: BaseDrawing, ledger: Ledger, number: Int) {
  (top, page) = (ledger.pages.key_at(number), ledger.pages.value_at(number))
  var line = replace(edit @line, "")
  line.clear()
  strategy_file.write_state(game, top, edit line)
  state_size = line.size
  drawing_end = line.find_last(' ') else panic("the memory comes last")
  ledger.each_span(page, (bases, threat) => {
    if top.stack != 0 {
      line.truncate(state_size)
      strategy_file.write_threat(game, threat, edit line)
      @add_copies(line, drawing, drawing_end - drawing.layout.size, bases)
      return
    }

    // With nothing above it, a base is drawn without its empty rows.
    for base in bases {
      line.clear()
      strategy_file.write_state(game, State { ..top, stack: base }, edit line)
      strategy_file.write_threat(game, threat, edit line)
      @add(line)
    }
  })

  @line = line
}

// Adds a copy of the line for each base, with the base drawn at `drawing_at`.
inline fn Buffer.add_copies(
  edit self,
  line: [u8],
  drawing: BaseDrawing,
  drawing_at: Size,
  bases: [Base],
) {
  @make_room(bases.size * line.size)
  var blank = [u8(0); window_size]
  for k, byte in line[drawing_at..].first_items(window_size) { blank[k] = byte }
  for base in bases {
    @bytes[@size..@size + line.size].copy_from(line)
    marks = drawing.marks_of(base)
    edit window = @bytes[@size + drawing_at..][..window_size]
    for k in 0..window_size {
      window[k] = if (marks >> k) & 1 == 1 { '#' } else { blank[k] }
    }

    @size += line.size
  }
}
