// The proof that the text is what the plain writer would make of the ledger's lines, page by page.
part of ledger_writer

spec fn is_ready(game: Game, drawing: BaseDrawing, ledger: Ledger) -> Bool {
  ledger.is_laid_out()
    and drawing.layout.well == game.well
    and drawing.layout.base_bits == ledger.base_bits
}

spec fn line_of(game: Game, listing: Listing) -> [u8] {
  state_text(game, listing.key) + threat_text(game, listing.value)
}

spec fn text_of(game: Game, listed: [Listing]) -> [u8] {
  opaque

  claim listed.size > 0 or result.is_empty()

  listed.flat_map(listing => line_of(game, listing))
}

spec fn span_text(game: Game, top: State, bases: [Base], threat: Threat) -> [u8] {
  base = bases.last() else return []
  span_text(game, top, bases[..bases.size - 1], threat)
    + state_text(game, on_base(top, base))
    + threat_text(game, threat)
}

spec fn ranges_text(game: Game, ledger: Ledger, ends: [Size], from: Int, to: Int) -> [u8] {
  text_of(game, pages_listed(ledger, last_end(ends, from), last_end(ends, to)))
}

spec fn last_end(ends: [Size], count: Int) -> Int {
  if count <= 0 or ends.is_empty() { 0 } else { ends[min(count, ends.size) - 1] }
}

spec fn are_rising(ends: [Size]) -> Bool {
  every later in 0..ends.size {
    every earlier in 0..later { ends[earlier] <= ends[later] }
  }
}

// What the first few buffers hold.
spec fn texts_of(buffers: [Buffer], count: Int) -> [u8] {
  require count <= buffers.size

  if count <= 0 { [] } else { texts_of(buffers, count - 1) + buffers[count - 1].text() }
}

spec fn has_a_blank(layout: Layout, line: [u8], at: Int) -> Bool {
  0 <= at <= line.size - layout.size and line[at..at + layout.size] == layout.picture(0)
}

spec fn copies(layout: Layout, line: [u8], at: Int, bases: [Base]) -> [u8] {
  base = bases.last() else return []
  copies(layout, line, at, bases[..bases.size - 1]) + layout.redrawn(line, at, base)
}

proof fn joining_listings(game: Game, a: [Listing], b: [Listing]) {
  claim text_of(game, a + b) == text_of(game, a) + text_of(game, b)

  unfold text_of(game, a + b)
  unfold text_of(game, a)
  unfold text_of(game, b)
}

proof fn joining_ranges(game: Game, ledger: Ledger, ends: [Size], from: Int, middle: Int, to: Int) {
  require are_rising(ends), from <= middle <= to
  claim ranges_text(game, ledger, ends, from, to)
    == ranges_text(game, ledger, ends, from, middle) + ranges_text(game, ledger, ends, middle, to)

  (a, b, c) = (last_end(ends, from), last_end(ends, middle), last_end(ends, to))
  joining_pages(ledger, a, b, c)
  joining_listings(game, pages_listed(ledger, a, b), pages_listed(ledger, b, c))
}

proof fn the_buffers_together(
  game: Game,
  ledger: Ledger,
  ends: [Size],
  first: Int,
  buffers: [Buffer],
  count: Int,
) {
  require are_rising(ends), 0 <= count <= buffers.size
  claim if every at, buffer in buffers {
    buffer.text() == ranges_text(game, ledger, ends, first + at, first + at + 1)
  } {
    texts_of(buffers, count) == ranges_text(game, ledger, ends, first, first + count)
  }

  if count > 0 {
    the_buffers_together(game, ledger, ends, first, buffers, count - 1)
    joining_ranges(game, ledger, ends, first, first + count - 1, first + count)
  }
}

proof fn where_the_drawing_ends(game: Game, state: State, end: Int) {
  require game.can_hold(state), 3 + state_text(game, state)[3..].find_or_end(' ') == end
  claim end == 3 + game.well.drawing(state.stack).size
}

proof fn filling_a_blank(layout: Layout, line: [u8], at: Int, base: Base, marks: u32) {
  require has_a_blank(layout, line, at), layout.are_marks(base, marks)
  claim layout.redrawn(line, at, base).size == line.size
  claim every k in 0..line.size {
    layout.redrawn(line, at, base)[k] == if has(marks, k - at) { '#' } else { line[k] }
  }

  what_a_picture_has(layout, base)
}

// A stack that has a top is drawn as the top is, but for the picture of its base.
proof fn drawing_a_base(layout: Layout, top: u64, base: u64) {
  spec base_cells = (u64(1) << layout.base_bits) - 1

  require top != 0, top & base_cells == 0, base <= base_cells

  spec drawing = layout.well.drawing(top)
  claim drawing.size >= layout.size
  claim layout.well.drawing(top | base)
    == drawing[..drawing.size - layout.size] + layout.picture(base)

  prove (top | base).bit_width() == top.bit_width() and top.bit_width() > layout.base_bits
  whole = layout.well.drawing(top | base)
  prove every at, byte in whole {
    byte == (drawing[..drawing.size - layout.size] + layout.picture(base))[at]
  } by {
    a_symbol_of_the_top_or_the_base(layout, top, base, drawing.size - 1 - at)
  }
}

proof fn redrawing_a_line(game: Game, layout: Layout, top: State, threat: Threat, base: Base) {
  spec base_cells = (u64(1) << layout.base_bits) - 1

  require layout.well == game.well, top.stack != 0, top.stack & base_cells == 0, base <= base_cells

  spec line = state_text(game, top) + threat_text(game, threat)
  spec at = 3 + game.well.drawing(top.stack).size - layout.size
  claim has_a_blank(layout, line, at)
  claim layout.redrawn(line, at, base)
    == state_text(game, on_base(top, base)) + threat_text(game, threat)

  drawing_a_base(layout, top.stack, base)
  drawing_a_base(layout, top.stack, 0)
  drawing = game.well.drawing(top.stack)
  before = "at " + drawing[..drawing.size - layout.size]
  after =
    " " + memory_word(game, top.memory) + hand_text(game, top.hand) + threat_text(game, threat)
  prove line[..at] == before and line[at + layout.size..] == after
}

proof fn copies_are_lines(game: Game, layout: Layout, top: State, threat: Threat, bases: [Base]) {
  spec base_cells = (u64(1) << layout.base_bits) - 1

  require layout.well == game.well, top.stack != 0, top.stack & base_cells == 0
  require every base in bases { base <= base_cells }

  spec line = state_text(game, top) + threat_text(game, threat)
  spec at = 3 + game.well.drawing(top.stack).size - layout.size
  claim has_a_blank(layout, line, at)
    and copies(layout, line, at, bases) == span_text(game, top, bases, threat)

  redrawing_a_line(game, layout, top, threat, bases.last() else 0)
  if bases.size > 0 {
    copies_are_lines(game, layout, top, threat, bases[..bases.size - 1])
  }
}

proof fn a_span_is_lines(game: Game, top: State, bases: [Base], threat: Threat) {
  spec listed = span_listed(top, bases, threat)
  claim span_text(game, top, bases, threat) == text_of(game, listed)

  if bases.size > 0 {
    a_span_is_lines(game, top, bases[..bases.size - 1], threat)
    earlier = span_listed(top, bases[..bases.size - 1], threat)
    joining_listings(game, earlier, [listed[bases.size - 1]])
    unfold text_of(game, [listed[bases.size - 1]])
  }
}

proof fn the_text_of_a_span(
  game: Game,
  drawing: BaseDrawing,
  ledger: Ledger,
  position: Int,
  number: Int,
) {
  require is_ready(game, drawing, ledger), 0 <= position < ledger.pages.size

  spec (top, page) = (ledger.pages.key_at(position), ledger.pages.value_at(position))

  require 0 <= number < page.span_count

  spec (spans, listed) = (ledger.spans_of(page), page_listed(ledger, position))
  spec text = span_text(game, top, ledger.bases_in(page, number), spans[number].threat)
  spec line = state_text(game, top) + threat_text(game, spans[number].threat)
  spec at = 3 + game.well.drawing(top.stack).size - drawing.layout.size
  claim spans[number].end <= listed.size
  claim text_of(game, listed[..spans[number].end])
    == text_of(game, listed[..start_of(spans, number)]) + text
  claim if top.stack != 0 {
    has_a_blank(drawing.layout, line, at)
      and copies(drawing.layout, line, at, ledger.bases_in(page, number)) == text
  }

  bases = ledger.bases_in(page, number)
  the_lines_of_a_span(top, ledger.sets[page.set], spans, number)
  a_span_is_lines(game, top, bases, spans[number].threat)
  joining_listings(
    game,
    listed[..start_of(spans, number)],
    span_listed(top, bases, spans[number].threat),
  )

  if top.stack != 0 {
    copies_are_lines(game, drawing.layout, top, spans[number].threat, bases)
  }
}

proof fn lines_read_back(game: Game, listed: [Listing]) {
  require every listing in listed {
    game.can_hold(listing.key) and listing.value.piece < game.pieces.size
  }

  claim is_dealer_text(game, heading + text_of(game, listed), listed)

  if listed.last() is some(listing) {
    earlier = listed[..listed.size - 1]
    lines_read_back(game, earlier)
    joining_listings(game, earlier, [listing])
    prove text_of(game, [listing]) == line_of(game, listing) by { unfold text_of(game, [listing]) }
    a_threat_reads_back(game, listing)
    one_line_is_a_list(game, line_of(game, listing), listing)
    more_of_a_dealer_text(game, heading + text_of(game, earlier), earlier, line_of(game, listing), [
      listing,
    ])
  } else {
    the_headings_read_back()
  }
}

proof fn a_winning_line_can_be_written(game: Game, ledger: Ledger, listing: Listing) {
  require ledger.wins(game), ledger.threat_in(listing.key) == listing.value
  claim game.can_hold(listing.key) and listing.value.piece < game.pieces.size

  prove ledger.threat_holds(game, listing.key, listing.value)
}

proof fn the_whole_text(game: Game, ledger: Ledger, ends: [Size], done: Int) {
  require done >= ends.size, last_end(ends, ends.size) == ledger.pages.size
  claim if ledger.wins(game) {
    says_ledger(game, heading + ranges_text(game, ledger, ends, 0, done), ledger)
  }

  if ledger.wins(game) {
    listed = Listings { all: pages_listed(ledger, 0, ledger.pages.size) }
    the_pages_list_the_ledger(ledger)
    prove every listing in listed.all {
      game.can_hold(listing.key) and listing.value.piece < game.pieces.size
    } by {
      a_winning_line_can_be_written(game, ledger, listing)
    }

    lines_read_back(game, listed.all)
  }
}
