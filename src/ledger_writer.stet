// Writes a ledger as text, in the format of strategy_writer.stet.
//
// A page's lines differ in little but the drawing of the base. So each is a copy of a line with an
// empty base, in which the base's cells are then filled in.
part proofs/ledger_writer

import file_changes { Writer }
import io
import parallel
import ./base_drawing {
  BaseDrawing, Layout, a_symbol_of_the_top_or_the_base, what_a_picture_has, window_size,
}
import ./game { Game, State }
import ./ledger { Base, Ledger, on_base, start_of }
import ./ledger_text {
  joining_pages, page_listed, pages_listed, says_ledger, span_listed, the_lines_of_a_span,
  the_pages_list_the_ledger,
}
import ./strategy { Threat }
import ./strategy_text {
  Listing, Listings, is_dealer_text, more_of_a_dealer_text, one_line_is_a_list,
}
import ./strategy_writer {
  Sent, a_threat_reads_back, hand_text, memory_word, send, state_text, the_headings_read_back,
  threat_text,
}
import ./well { has }

const heading = "dealer strategy\n"
const buffer_count = 16
const default_buffer_lines = 3000

// The bytes from `size` on are spare, so that text can be written in whole windows.
type Buffer { bytes: List<u8> = [], size: Size = 0, line: Text = "" }
  claim @size <= @bytes.size

inline fn Buffer.make_room(edit self, more: Size) {
  claim @text() == old @text() and @size == old @size and @size + more + window_size <= @bytes.size

  if @bytes.size < @size + more + window_size { @bytes.grow_to(@size + more + 4096, 0) }
}

fn Buffer.add(edit self, text: [u8]) {
  claim @text() == old @text() + text

  @make_room(text.size)
  @bytes[@size..@size + text.size].copy_from(text)
  @size += text.size
}

fn Buffer.text(self) -> [u8] { @bytes[..@size] }

// Passes the text to `add`, many lines at a time. All cores prepare them.
pub fn write<E>(
  game: Game,
  ledger: Ledger,
  add: fn([u8]) fails E,
  buffer_lines: Size = default_buffer_lines,
) -> ignorable Sent {
  claim if succeeds and ledger.wins(game) { says_ledger(game, result, ledger) }

  var sent: Sent = proof_only([]), buffers = List.filled(buffer_count, Buffer {}), done: Size = 0
  send(heading, add, edit sent)
  (drawing, ends) = (BaseDrawing(game.well, ledger.base_bits), divide(ledger, buffer_lines))
  while done < ends.size {
    invariant if ledger.is_laid_out() { sent == heading + ranges_text(game, ledger, ends, 0, done) }

    prepare(game, drawing, ledger, ends, done, edit buffers)
    proof joining_ranges(game, ledger, ends, 0, done, done + buffer_count)
    proof the_buffers_together(game, ledger, ends, done, buffers, buffer_count)
    send_all(buffers, add, edit sent)
    done += buffer_count
  }

  proof the_whole_text(game, ledger, ends, done)
  sent
}

// The same for a plain file, which one core can write to while the others prepare the next lines.
// It calls `between_writes` before each such batch, since nothing may wait during one.
pub fn write_to(
  game: Game,
  ledger: Ledger,
  edit out: Writer,
  between_writes: fn(Writer) fails io.Error,
  buffer_lines: Size = default_buffer_lines,
) -> ignorable Sent {
  claim if succeeds and ledger.wins(game) { says_ledger(game, result, ledger) }

  var sent: Sent = proof_only([]), done: Size = 0
  send(heading, bytes => out.add(bytes), edit sent)
  (drawing, ends) = (BaseDrawing(game.well, ledger.base_bits), divide(ledger, buffer_lines))
  var ready = List<Buffer>(), next = List<Buffer>()
  while done < ends.size {
    invariant next.size <= buffer_count and ready.size <= buffer_count
    invariant if ledger.is_laid_out() {
      sent + texts_of(ready, ready.size) == heading + ranges_text(game, ledger, ends, 0, done)
    }

    between_writes(out)
    next.grow_to(buffer_count, Buffer {})
    _ = parallel.both_complete(
      () => send_all(ready, bytes => out.add(bytes), edit sent),
      () => prepare(game, drawing, ledger, ends, done, edit next),
    )

    proof joining_ranges(game, ledger, ends, 0, done, done + buffer_count)
    proof the_buffers_together(game, ledger, ends, done, next, buffer_count)
    swap(edit ready, edit next)
    done += buffer_count
  }

  send_all(ready, bytes => out.add(bytes), edit sent)
  proof the_whole_text(game, ledger, ends, done)
  sent
}

inline fn send_all<E>(buffers: [Buffer], add: fn([u8]) fails E, edit sent: Sent) {
  claim if succeeds { sent == old sent + texts_of(buffers, buffers.size) }

  for buffer in buffers { send(buffer.text(), add, edit sent) }
}

// Gives each buffer the text of a range of pages, from the first on, and empties any that are left
// over.
fn prepare(
  game: Game,
  drawing: BaseDrawing,
  ledger: Ledger,
  ends: [Size],
  first: Size,
  edit buffers: [Buffer],
) {
  claim if is_ready(game, drawing, ledger) {
    every at, buffer in buffers {
      buffer.text() == ranges_text(game, ledger, ends, first + at, first + at + 1)
    }
  }

  buffers.parallel_each((number, edit buffer) => {
    buffer.fill(
      game,
      drawing,
      ledger,
      end_of(ends, first + number),
      end_of(ends, first + number + 1),
    )
  })
}

// Divides the pages into ranges that have about this many lines, and returns where each one ends.
fn divide(ledger: Ledger, lines: Size) -> List<Size> {
  claim are_rising(result) and end_of(result, result.size) == ledger.pages.size

  var ends = List<Size>(), count = 0
  for at in 0..ledger.pages.size {
    count += ledger.sets[ledger.pages.value_at(at).set].size
    if count >= lines or at + 1 == ledger.pages.size {
      ends.push(at + 1)
      count = 0
    }
  }

  ends
}

// Where the first few ranges end.
fn end_of(ends: [Size], count: Int) -> Size {
  if count <= 0 or ends.is_empty() { 0 } else { ends[min(count, ends.size) - 1] }
}

fn Buffer.fill(edit self, game: Game, drawing: BaseDrawing, ledger: Ledger, from: Size, to: Size) {
  claim if is_ready(game, drawing, ledger) {
    @text() == text_of(game, pages_listed(ledger, from, to))
  }

  @size = 0
  for at in from..to { @add_page(game, drawing, ledger, at) }
}

simd fn Buffer.add_page(
  edit self,
  game: Game,
  drawing: BaseDrawing,
  ledger: Ledger,
  position: Int,
) {
  claim if is_ready(game, drawing, ledger) {
    @text() == old @text() + text_of(game, page_listed(ledger, position))
  }

  (top, page) = (ledger.pages.key_at(position), ledger.pages.value_at(position))
  var line = replace(edit @line, "")
  line.clear()
  strategy_writer.write_state(game, top, edit line)
  state_size = line.size
  drawing_end = 3 + line[3..].find_or_end(' ')
  proof where_the_drawing_ends(game, top, drawing_end)
  spec listed = page_listed(ledger, position)
  for number, span in ledger.spans_of(page) {
    invariant state_text(game, top).is_prefix_of(line)
    invariant if is_ready(game, drawing, ledger) {
      @text() == old @text() + text_of(game, listed[..start_of(ledger.spans_of(page), number)])
    }

    bases = ledger.bases_in(page, number)
    proof if is_ready(game, drawing, ledger) {
      the_text_of_a_span(game, drawing, ledger, position, number)
    }

    if top.stack == 0 {
      // With nothing above it, a base is drawn without its empty rows.
      @add_plainly(game, top, bases, span.threat)
    } else {
      line.truncate(state_size)
      strategy_writer.write_threat(game, span.threat, edit line)
      @add_copies(line, drawing, drawing_end - drawing.layout.size, bases)
    }
  }

  @line = line
}

fn Buffer.add_plainly(edit self, game: Game, top: State, bases: [Base], threat: Threat) {
  claim @text() == old @text() + span_text(game, top, bases, threat)

  var line = ""
  for at, base in bases {
    invariant @text() == old @text() + span_text(game, top, bases[..at], threat)

    line.clear()
    strategy_writer.write_state(game, on_base(top, base), edit line)
    strategy_writer.write_threat(game, threat, edit line)
    @add(line)
  }
}

// Adds a copy of the line for each base, with the base drawn at `drawing_at`.
inline fn Buffer.add_copies(
  edit self,
  line: [u8],
  drawing: BaseDrawing,
  drawing_at: Size,
  bases: [Base],
) {
  spec is_blank = has_a_blank(drawing.layout, line, drawing_at)
  claim if is_blank {
    @text() == old @text() + copies(drawing.layout, line, drawing_at, bases)
  }

  @make_room(bases.size * line.size)
  var blank = [u8(0); window_size]
  for k, byte in line[drawing_at..].first_items(window_size) { blank[k] = byte }
  for at, base in bases {
    invariant if is_blank {
      @text() == old @text() + copies(drawing.layout, line, drawing_at, bases[..at])
    }

    add_copy(edit @bytes, @size, line, drawing, drawing_at, blank, base)
    @size += line.size
  }
}

// `blank` has the bytes of the line from `drawing_at` on.
inline fn add_copy(
  edit bytes: [u8],
  start: Size,
  line: [u8],
  drawing: BaseDrawing,
  drawing_at: Size,
  blank: [u8; window_size],
  base: Base,
) {
  proved require every k in 0..min(window_size, line.size - drawing_at) {
    blank[k] == line[drawing_at + k]
  }

  claim start + line.size <= bytes.size
  claim if has_a_blank(drawing.layout, line, drawing_at) {
    bytes[..start + line.size]
      == (old bytes)[..start] + drawing.layout.redrawn(line, drawing_at, base)
  }

  bytes[start..start + line.size].copy_from(line)
  spec copied = bytes
  marks = drawing.marks_of(base)
  edit window = bytes[start + drawing_at..][..window_size]
  for k in 0..window_size {
    window[k] = if (marks >> k) & 1 == 1 { '#' } else { blank[k] }
  }

  proof if has_a_blank(drawing.layout, line, drawing_at) {
    filling_a_blank(drawing.layout, line, drawing_at, base, marks)
  }
}
