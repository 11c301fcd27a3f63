// Reads a dealer's strategy into a ledger, on all cores. It takes lines in any order, but is
// quickest if those that share a top are side by side. It leaves it to strategy_file.stet to say
// what's wrong with a file.
//
// Most lines differ from the one before only in the cells of the base. Those are recognized by
// comparing the two, and the others go to the plain reader.
import cores
import io
import parallel
import ./base_drawing { BaseDrawing }
import ./block { usual_base_rows }
import ./game { Game, State }
import ./game_file { is_comment }
import ./ledger { Base, Ledger, Page, Span }
import ./pattern { Pattern }
import ./portion { Portion }
import ./strategy { Threat }
import ./strategy_file
import ./strategy_text { Listing }

const lookahead = 8

// How much of the file one core takes at a time, and how much of that it reads at once.
pub data Sizes { portion: Size = 4 << 20, buffer: Size = 128 << 10 } where portion > 0, buffer > 0

// The file isn't a dealer's strategy, or has a line that's longer than the buffer.
pub data Unreadable {}

// A portion with a hash of each run's bases, if those are in order.
type Coded { portion: Portion, codes: List<u64?> }

// A state of a page, in a form that sorts by its base.
type Entry = u64

type Parser { portion: Portion, pattern: Pattern = Pattern(), needs_heading: Bool }

// A top's first run becomes its page. Any others, and one that's out of order, wait in `strays`.
type Binder {
  ledger: Ledger,                      // whose set 0 is empty
  set_numbers: Map<u64, u32> = Map(),  // by code
  strays: List<Strays> = [],
  stray_numbers: List<u32> = [],  // by page, one more than its position in `strays`, or 0
}

type Strays { page: Size, entries: List<Entry> = [] }

// A state that's listed twice is in the ledger twice.
pub fn read(game: Game, file: io.File, sizes: Sizes = Sizes {}) -> Ledger {
  base_bits = usual_base_rows(game.well) * game.well.width
  drawing = BaseDrawing(game.well, base_bits)
  file_size = file.size()
  binder = cores.fold(
    List.filled_by(max(file_size.ceil_div(sizes.portion), 1), number => number * sizes.portion),
    :in_order,
    Binder { ledger: Ledger { base_bits, sets: [[]] } },
    from => read_portion(
      game,
      drawing,
      file,
      from,
      min(from + sizes.portion, file_size),
      sizes.buffer,
    ),
    (edit bound, take portion) => bound.add(portion),
  )

  binder.finish()
}

// Reads the lines that begin from `from` up to `to`.
fn read_portion(
  game: Game,
  drawing: BaseDrawing,
  file: io.File,
  from: Size,
  to: Size,
  buffer_size: Size,
) -> Coded {
  proved require game.well == drawing.layout.well

  var parser = Parser { portion: Portion(drawing.layout.base_bits), needs_heading: from == 0 }
  var buffer = List.filled(buffer_size, u8(0))

  // The first line begins after the first newline, even if that's just before the portion.
  var at = max(from - 1, 0), is_mid_line = from > 0
  while at < to {
    invariant parser.is_ready(drawing)

    size = file.read_at(at, edit buffer)
    text = buffer[..size]
    end = if size < buffer.size { size } else { (text.find_last('\n') else fail Unreadable {}) + 1 }
    if end == 0 { fail Unreadable {} }
    first = if is_mid_line { text.find_or_end('\n') + 1 } else { 0 }
    parser.add_lines(game, drawing, text, first, min(end, to - at))
    (at, is_mid_line) = (at + end, false)
  }

  if parser.needs_heading { fail Unreadable {} }
  with_codes(take parser.portion)
}

spec fn Parser.is_ready(self, drawing: BaseDrawing) -> Bool {
  @portion.base_bits == drawing.layout.base_bits
    and (not @pattern.can_match() or @portion.has_a_last_span())
}

// Reads the lines that begin from `from` up to `to`.
simd fn Parser.add_lines(
  edit self,
  game: Game,
  drawing: BaseDrawing,
  text: [u8],
  from: Size,
  to: Size,
) {
  proved require game.well == drawing.layout.well, @is_ready(drawing)
  claim if succeeds { @is_ready(drawing) }

  var at = from
  while at < to {
    invariant @is_ready(drawing)

    at = @portion.add_matches(@pattern, drawing, text, at, to)
    if at >= to { break }
    line = text[at..].first_items(text[at..].find_or_end('\n') + 1)
    @add_line(game, drawing, line)
    at += line.size
  }
}

fn Parser.add_line(edit self, game: Game, drawing: BaseDrawing, line: [u8]) {
  proved require game.well == drawing.layout.well,
    line.find_or_end('\n') >= line.size - 1,
    @is_ready(drawing)
  claim if succeeds { @is_ready(drawing) }

  if is_comment(line) { return }
  words = line.words().list()
  if @needs_heading {
    if strategy_file.read_heading(words) is not :dealer(_) { fail Unreadable {} }
    @needs_heading = false
    return
  }

  (state, threat) = strategy_file.read_threat(game, words)
  @portion.add(
    State { ..state, stack: state.stack & ~drawing.base_cells },
    u32(state.stack & drawing.base_cells),
    threat,
  )
  @pattern.become(
    drawing,
    line,
    words[1],
    proof_only(game),
    proof_only(Listing { key: state, value: threat }),
  )
}

fn with_codes(take portion: Portion) -> Coded {
  Coded { codes: List.filled_by(portion.runs.size, run => code_of(portion.bases_of(run))), portion }
}

simd fn code_of(bases: [Base]) -> u64? {
  if not bases.is_sorted() { return none }
  var low: u32 = 0, high: u32 = 0
  for base in bases {
    mixed = base *% 0x9e37_79b1
    low +%= (mixed ^ (mixed >> 15)) *% 0x85eb_ca6b
    high ^= (mixed ^ (mixed >> 13)) *% 0xc2b2_ae35
  }

  (u64(high) << 32) | low
}

fn Binder.add(edit self, coded: Coded) {
  portion = coded.portion

  // All the tops are looked up first, so that the waits for memory overlap.
  unbound = Page { set: 0, first_span: 0, span_count: 0 }
  var page_count = @ledger.pages.size
  positions = portion.runs.map(run => @ledger.pages.position_or_insert(run.top, unbound))
  @stray_numbers.grow_to(@ledger.pages.size, 0)
  numbers = positions.map(position => Int(@stray_numbers[position]) - 1)
  for run, position in positions {
    if numbers.get(run + 2 * lookahead) is some(later) { @strays.prefetch(later) }
    if @strays.get(numbers.get(run + lookahead) else -1) is some(later) {
      later.entries.prefetch(later.entries.size - 1)
    }

    is_new = position == page_count
    page_count += Int(is_new)
    if is_new and coded.codes[run] is some(code) {
      @bind(position, portion.bases_of(run), portion.spans_of(run), code)
      continue
    }

    if @stray_numbers[position] == 0 {
      @strays.push(Strays { page: position })
      @stray_numbers[position] = u32(@strays.size)
    }

    edit strays = @strays[@stray_numbers[position] - 1]
    list_entries(portion.bases_of(run), portion.spans_of(run), edit strays.entries)
  }
}

// Makes a run, whose bases are in order, the page at this position.
fn Binder.bind(edit self, position: Int, bases: [Base], spans: [Span], code: u64) {
  edit set = @set_numbers.get_or_insert(code, 0)
  if @ledger.sets[set] != bases {
    set = u32(@ledger.sets.size)
    @ledger.sets.push(copy bases)
  }

  @ledger.pages.value_at(position) = Page {
    set,
    first_span: @ledger.spans.size,
    span_count: u32(spans.size),
  }

  @ledger.spans.extend(spans)
}

// Gives each top whose lines were scattered a page with all of them.
fn Binder.finish(take self) -> Ledger {
  var binder = self
  while not binder.strays.is_empty() {
    batch = binder.strays.split_off(max(binder.strays.size - 4096, 0))
    portions = parallel.map(batch, strays => gathered(binder.ledger, strays.page, strays.entries))
    for at, Coded { portion, codes } in portions {
      code = codes[0] else panic("the run is in order")
      binder.bind(batch[at].page, portion.bases_of(0), portion.spans_of(0), code)
    }
  }

  binder.ledger
}

// Returns one run, with a page's states and these others.
fn gathered(ledger: Ledger, position: Int, others: [Entry]) -> Coded {
  var entries = copy others, portion = Portion(ledger.base_bits)
  page = ledger.pages.value_at(position)
  list_entries(ledger.sets[page.set], ledger.spans_of(page), edit entries)
  entries.sort()
  for entry in entries {
    threat = Threat { piece: u8.wrap(entry >> 32), within: u32.wrap(entry) }
    portion.add(ledger.pages.key_at(position), u32(entry >> 40), threat)
  }

  with_codes(portion)
}

fn list_entries(bases: [Base], spans: [Span], edit entries: List<Entry>) {
  var from: u32 = 0
  for Span { end, threat } in spans {
    for base in bases[from..end] {
      entries.push((u64(base) << 40) | (u64(threat.piece) << 32) | threat.within)
    }

    from = end
  }
}
