// Reads a dealer's strategy into a ledger, on all cores. It takes lines in any order, but is
// quickest if those that share a top are side by side. It leaves it to strategy_file.stet to say
// what's wrong with a file.
//
// Most lines differ from the one before only in the cells of the base. Those are recognized by
// comparing the two, and the others go to the plain reader.
import cores
import io
import masks
import ./base_drawing { BaseDrawing, window_size }
import ./block { usual_base_rows }
import ./game { Game, State }
import ./game_file { is_comment }
import ./ledger { BaseBits, Entry, Ledger, entry_of }
import ./strategy { Threat }
import ./strategy_file
import ./word_set { hash }

// How much of the file one core takes at a time, and how much of that it reads at once.
pub data Sizes { portion: Size = 4 << 20, buffer: Size = 128 << 10 } where portion > 0, buffer > 0

// The file isn't a dealer's strategy, or has a line that's longer than the buffer.
pub data Unreadable {}

// Lines side by side that share a top. Their entries begin at `from`, and `code` is a hash of them.
type Run { top: State, from: Size, code: u64 = 0 }

// What a portion of the file says.
type Portion { runs: List<Run> = [], entries: List<Entry> = [] }

// The last line that the plain reader has read.
type Pattern {
  size: Size = 0,
  bytes: List<u8> = [],  // padded to whole windows

  // For each window, the bytes that a line has to share. It's empty if no line can match.
  fixed: List<u32> = [],
  drawing_at: Size = 0,
  threat: Threat = Threat { piece: 0, within: 0 },
}

type Parser { portion: Portion = Portion {}, pattern: Pattern = Pattern {}, needs_heading: Bool }

// A top's first run becomes its page, and any others wait in `later`, by the top's position.
type Binder {
  ledger: Ledger,
  page_numbers: Map<u64, u32> = Map(),  // by hash
  later: Map<Int, List<Entry>> = Map(),
}

// A state that's listed twice is in the ledger twice.
pub fn read(game: Game, file: io.File, sizes: Sizes = Sizes {}) -> Ledger {
  base_bits = usual_base_rows(game.well) * game.well.width
  drawing = BaseDrawing(game.well.width, base_bits)
  file_size = file.size()
  binder = cores.fold(
    List.filled_by(max(file_size.ceil_div(sizes.portion), 1), number => number * sizes.portion),
    :in_order,
    Binder { ledger: Ledger { base_bits, tops: Map(), pages: [] } },
    from => read_portion(
      game,
      drawing,
      file,
      from,
      min(from + sizes.portion, file_size),
      sizes.buffer,
    ),
    (edit bound, take portion) => bound.add(portion),
  )

  binder.finish()
}

// Reads the lines that begin from `from` up to `to`.
fn read_portion(
  game: Game,
  drawing: BaseDrawing,
  file: io.File,
  from: Size,
  to: Size,
  buffer_size: Size,
) -> Portion {
  var parser = Parser { needs_heading: from == 0 }, buffer = List.filled(buffer_size, u8(0))

  // The first line begins after the first newline, even if that's just before the portion.
  var at = max(from - 1, 0), is_mid_line = from > 0
  while at < to {
    size = file.read_at(at, edit buffer)
    text = buffer[..size]
    end = if size < buffer.size { size } else { (text.find_last('\n') else fail Unreadable {}) + 1 }
    if end == 0 { fail Unreadable {} }
    first = if is_mid_line { text.find_or_end('\n') + 1 } else { 0 }
    parser.add_lines(game, drawing, text, first, min(end, to - at))
    (at, is_mid_line) = (at + end, false)
  }

  if parser.needs_heading { fail Unreadable {} }
  var portion = take parser.portion
  portion.sort_and_hash()
  portion
}

// Reads the lines that begin from `from` up to `to`.
simd fn Parser.add_lines(
  edit self,
  game: Game,
  drawing: BaseDrawing,
  text: [u8],
  from: Size,
  to: Size,
) {
  var at = from
  while at < to {
    at = @pattern.add_matches(drawing, text, at, to, edit @portion.entries)
    if at >= to { break }
    line = text[at..].first_items(text[at..].find_or_end('\n') + 1)
    @add_line(game, drawing, line)
    at += line.size
  }
}

// Adds an entry for each line that matches, and returns where the first other line begins.
inline fn Pattern.add_matches(
  self,
  drawing: BaseDrawing,
  text: [u8],
  from: Size,
  to: Size,
  edit entries: List<Entry>,
) -> Size {
  if @fixed.is_empty() { return from }
  var at = from
  end = min(to, text.size - @size - window_size)
  while at < end {
    drawn = text[at + @drawing_at..][..window_size]
    marks = masks.bitmask_x32(k => drawn[k] == '#')
    var mismatches = drawing.all_cells & ~marks & ~masks.bitmask_x32(k => drawn[k] == '.')
    for number, fixed in @fixed {
      (bytes, expected) =
        (text[at + number * window_size..][..window_size], @bytes.chunk(number, window_size))
      mismatches |= fixed & ~masks.bitmask_x32(k => bytes[k] == expected[k])
    }

    if mismatches != 0 { break }
    entries.push(entry_of(drawing.base_of(marks), @threat))
    at += @size
  }

  at
}

fn Parser.add_line(edit self, game: Game, drawing: BaseDrawing, line: [u8]) {
  if is_comment(line) { return }
  words = line.words().list()
  if @needs_heading {
    if strategy_file.read_heading(words) is not :dealer(_) { fail Unreadable {} }
    @needs_heading = false
    return
  }

  (state, threat) = strategy_file.read_threat(game, words)
  base = state.stack & drawing.base_cells
  top = State { ..state, stack: state.stack ^ base }
  if @portion.runs.last()?.top != top {
    @portion.runs.push(Run { top, from: @portion.entries.size })
  }

  @portion.entries.push(entry_of(base, threat))
  @pattern.become(drawing, line, words[1], threat)
}

// `stack` is the line's second word.
fn Pattern.become(edit self, drawing: BaseDrawing, line: [u8], stack: [u8], threat: Threat) {
  @fixed.clear()
  is_plainly_spaced = line.starts_with("at ") and line[3..].starts_with(stack)
  if not is_plainly_spaced or stack.size < drawing.size or stack == "-".bytes { return }

  (@size, @drawing_at, @threat) = (line.size, 3 + stack.size - drawing.size, threat)
  @bytes.clear()
  @bytes.extend(line)
  @bytes.grow_by(window_size, 0)
  for from in 0..line.size by window_size {
    @fixed.push(u32((u64(1) << min(line.size - from, window_size)) - 1))
  }

  cells = u64(drawing.all_cells) << (@drawing_at % window_size)
  for number, edit fixed in @fixed[@drawing_at / window_size..].first_items(2) {
    fixed &= ~u32.wrap(cells >> (number * window_size))
  }
}

fn Portion.entries_of(self, run: Int) -> edit [Entry] {
  @entries[@runs[run].from..@runs.get(run + 1)?.from else @entries.size]
}

fn Portion.sort_and_hash(edit self) {
  for run in 0..@runs.size {
    edit entries = @entries_of(run)
    if not entries.is_sorted() { entries.sort() }
    var code: u64 = 0
    for entry in entries { code +%= hash(entry) }
    @runs[run].code = code
  }
}

fn Binder.add(edit self, portion: Portion) {
  for number, run in portion.runs {
    entries = portion.entries_of(number)
    top_count = @ledger.tops.size
    position = @ledger.tops.position_or_insert(run.top, 0)
    if position < top_count {
      @later.get_or_insert(position, []).extend(entries)
    } else {
      page = @page_with(entries, run.code)
      @ledger.tops.value_at(position) = page
    }
  }
}

fn Binder.page_with(edit self, entries: [Entry], code: u64) -> u32 {
  if @page_numbers.get(code) is some(page) and @ledger.pages[page] == entries { return page }
  page = u32(@ledger.pages.size)
  @ledger.pages.push(copy entries)
  @page_numbers[code] = page
  page
}

// Gives each top that came in several runs a page with all of them.
fn Binder.finish(take self) -> Ledger {
  var ledger = take @ledger, later = (take @later).into_list()
  later.parallel_each((_, edit item) => {
    item.1.extend(ledger.pages[ledger.tops.value_at(item.0)])
    item.1.sort()
  })

  for (position, page) in take later {
    ledger.tops.value_at(position) = u32(ledger.pages.size)
    ledger.pages.push(page)
  }

  ledger
}
