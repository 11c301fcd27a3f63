// Recognizes the lines of a dealer's strategy that differ from an earlier one only in the cells of
// the base, by comparing the two.
part proofs/pattern

import masks
import ./base_drawing {
  BaseDrawing, Layout, Marks, a_symbol_of_the_top_or_the_base, what_a_picture_has, window_size,
}
import ./game { Game, State }
import ./ledger { Base, on_base }
import ./ledger_text { span_listed, top_of }
import ./strategy { Threat }
import ./strategy_text {
  Listing, a_drawing_is_a_word, is_threat_line, is_threat_text, is_word, joining_texts,
  joining_threats, joining_words, one_line_is_a_list, one_word, say_threat, statements,
}
import ./well { Cells, has }

// The last line that the plain reader has read.
pub type Pattern {
  size: Size = 0,
  bytes: List<u8> = [],  // padded to whole windows

  // For each window, the bytes that a line has to share. It's empty if no line can match.
  fixed: List<u32> = [],
  drawing_at: Size = 0,
}

pub fn Pattern.new() -> Pattern {
  claim not result.can_match()

  Pattern {}
}

pub inline fn Pattern.can_match(self) -> Bool { not @fixed.is_empty() }

// Whether every line that matches says this threat, in a state with this top.
pub spec fn Pattern.stands_for(
  self,
  game: Game,
  layout: Layout,
  top: State,
  threat: Threat,
) -> Bool {
  opaque
  @size <= @bytes.size
    and @has_windows(layout)
    and is_template(game, layout, @bytes[..@size], @drawing_at, top, threat)
}

// `stack` is the line's second word, and `said` is what the plain reader has made of the line.
pub fn Pattern.become(
  edit self,
  drawing: BaseDrawing,
  line: [u8],
  stack: [u8],
  game: ProofOnly<Game>,
  said: ProofOnly<Listing>,
) {
  proved require game.well == drawing.layout.well, line.find_or_end('\n') >= line.size - 1
  proved require say_threat(game, line.word_list(), said.key, said.value),
    line.word_list().get(1) == stack
  claim if @can_match() {
    @stands_for(game, drawing.layout, top_of(said.key, drawing.layout.base_bits), said.value)
  }

  @fixed.clear()
  is_plainly_spaced =
    line.starts_with("at ") and line[3..].starts_with(stack) and line.last() == '\n'
  if not is_plainly_spaced or stack.size < drawing.layout.size or stack == "-".bytes { return }

  (@size, @drawing_at) = (line.size, 3 + stack.size - drawing.layout.size)
  @bytes.clear()
  @bytes.extend(line)
  @bytes.grow_by(window_size, 0)
  for number in 0..line.size.ceil_div(window_size) {
    invariant @fixed.size == number
    invariant every done, fixed in @fixed {
      are_fixed(drawing.layout, line.size, @drawing_at, done * window_size, fixed)
    }

    @fixed.push(fixed_bytes(drawing, line.size, @drawing_at, number * window_size))
  }

  proof a_line_is_a_template(game, drawing.layout, line, stack, said)
}

// The bytes of a line's window that aren't the base's cells.
inline fn fixed_bytes(drawing: BaseDrawing, line_size: Size, drawing_at: Size, from: Size) -> u32 {
  require from < line_size
  claim are_fixed(drawing.layout, line_size, drawing_at, from, result)

  shift = drawing_at - from
  cells = if shift.abs() < window_size {
    u32.wrap((u64(drawing.all_cells) << window_size) >> (window_size - shift))
  } else {
    0
  }

  in_line = u32((u64(1) << min(line_size - from, window_size)) - 1)
  in_line & ~cells
}

// Adds the base of each line that matches, and returns where the first other line begins.
pub inline fn Pattern.add_matches(
  self,
  drawing: BaseDrawing,
  text: [u8],
  from: Size,
  to: Size,
  edit bases: List<Base>,
) -> Size {
  require from <= text.size
  claim from <= result <= text.size and (old bases).is_prefix_of(bases)
  claim every base in bases[old bases.size..] { base <= drawing.base_cells }
  claim @are_matches(drawing.layout, text[from..result], bases[old bases.size..])
  claim @can_match() or (result == from and bases == old bases)

  if not @can_match() { return from }
  var at = from
  end = min(to, text.size - @size - window_size)
  while at < end {
    invariant every base in bases[old bases.size..] { base <= drawing.base_cells }
    invariant @are_matches(drawing.layout, text[from..at], bases[old bases.size..])

    base = @base_at(drawing, text, at) else break
    bases.push(base)
    at += @size
  }

  at
}

// Returns the base of the line that begins there, if it matches.
inline fn Pattern.base_at(self, drawing: BaseDrawing, text: [u8], at: Size) -> Base? {
  proved require at + @size <= text.size
  claim if result is some(base) {
    base <= drawing.base_cells and @is_match(drawing.layout, text[at..at + @size], base)
  }

  drawn = text[at + @drawing_at..][..window_size]
  marks = masks.bitmask_x32(k => drawn[k] == '#')
  gaps = masks.bitmask_x32(k => drawn[k] == '.')
  var mismatches = drawing.all_cells & ~marks & ~gaps
  for number, fixed in @fixed {
    invariant if mismatches == 0 {
      are_cells(drawing.layout, drawn, marks) and @shares(text[at..], number)
    }

    (bytes, expected) =
      (text[at + number * window_size..][..window_size], @bytes.chunk(number, window_size))
    same = masks.bitmask_x32(k => bytes[k] == expected[k])
    mismatches |= fixed & ~same
  }

  if mismatches != 0 { return none }
  base = drawing.base_of(marks)
  proof a_match(self, drawing.layout, text[at..], drawn, marks, base)
  base
}

// Whether the text is a line that matches for each of the bases.
pub spec fn Pattern.are_matches(self, layout: Layout, text: [u8], bases: [Base]) -> Bool {
  decreases bases.size

  base = bases.last() else return text.is_empty()
  text.size >= @size
    and @is_match(layout, text[text.size - @size..], base)
    and @are_matches(layout, text[..text.size - @size], bases[..bases.size - 1])
}

// Lines that match say what the plain reader would take them to.
pub proof fn what_matches_say(
  pattern: Pattern,
  game: Game,
  layout: Layout,
  top: State,
  threat: Threat,
  text: [u8],
  bases: [Base],
) {
  require pattern.stands_for(game, layout, top, threat), pattern.are_matches(layout, text, bases)
  require every base in bases { base < 1 << layout.base_bits }
  decreases bases.size
  claim is_threat_text(game, text, span_listed(top, bases, threat))

  if bases.last() is some(base) {
    (earlier, line) = (text[..text.size - pattern.size], text[text.size - pattern.size..])
    (listed, listing) = (
      span_listed(top, bases[..bases.size - 1], threat),
      Listing { key: on_base(top, base), value: threat },
    )
    what_matches_say(pattern, game, layout, top, threat, earlier, bases[..bases.size - 1])
    one_line_is_a_list(game, line, listing)
    joining_texts(earlier, line)
    joining_threats(game, statements(earlier), listed, statements(line), [listing])
  }
}
