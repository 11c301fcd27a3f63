// The proof that a line which matches is the pattern's line with another base.
part of pattern

// Whether the line says the threat, whichever base is drawn at `at`.
spec fn is_template(
  game: Game,
  layout: Layout,
  line: [u8],
  at: Int,
  top: State,
  threat: Threat,
) -> Bool {
  every base: Base {
    if base < 1 << layout.base_bits {
      is_threat_line(game, layout.redrawn(line, at, base), Listing {
        key: on_base(top, base),
        value: threat,
      })
    }
  }
}

spec fn are_fixed(layout: Layout, line_size: Int, drawing_at: Int, from: Int, fixed: u32) -> Bool {
  every k in 0..window_size {
    has(fixed, k) == (from + k < line_size and not layout.is_cell(from + k - drawing_at))
  }
}

spec fn Pattern.has_windows(self, layout: Layout) -> Bool {
  @drawing_at + layout.size <= @size <= min(@bytes.size, @fixed.size * window_size)
    and (every number, fixed in @fixed {
      are_fixed(layout, @size, @drawing_at, number * window_size, fixed)
    })
    and every k in 0..layout.size { layout.is_cell(k) or @bytes[@drawing_at + k] == '/' }
}

spec fn Pattern.is_match(self, layout: Layout, line: [u8], base: Base) -> Bool {
  not @has_windows(layout) or line == layout.redrawn(@bytes[..@size], @drawing_at, base)
}

// Whether each of the base's cells is drawn as a `#` that's marked, or as a `.` that isn't.
spec fn are_cells(layout: Layout, drawn: [u8], marks: Marks) -> Bool {
  every k in 0..window_size {
    if layout.is_cell(k) {
      drawn.get(k) == if has(marks, k) { '#' } else { '.' }
    }
  }
}

// Whether the text has the fixed bytes of the first few windows.
spec fn Pattern.shares(self, text: [u8], count: Int) -> Bool {
  count <= @fixed.size and every number in 0..count {
    every k in 0..window_size {
      if has(@fixed[number], k) {
        text.get(number * window_size + k) == @bytes.get(number * window_size + k)
      }
    }
  }
}

proof fn a_match(
  pattern: Pattern,
  layout: Layout,
  text: [u8],
  drawn: [u8],
  marks: Marks,
  base: Base,
) {
  require pattern.size <= text.size,
    pattern.shares(text, pattern.fixed.size),
    layout.is_base(marks, base)
  require pattern.drawing_at + window_size <= text.size,
    drawn == text[pattern.drawing_at..][..window_size]
  require are_cells(layout, drawn, marks)
  claim base < 1 << layout.base_bits and pattern.is_match(layout, text[..pattern.size], base)

  if pattern.has_windows(layout) {
    what_a_picture_has(layout, base)
    line = layout.redrawn(pattern.bytes[..pattern.size], pattern.drawing_at, base)
    prove every at in 0..pattern.size { text[at] == line[at] } by {
      (number, k) = (at / window_size, at % window_size)
      prove has(pattern.fixed[number], k) == not layout.is_cell(at - pattern.drawing_at)
    }
  }
}

// A drawing's last rows can be those of any other base.
proof fn another_base(layout: Layout, drawing: [u8], stack: Cells, base: Base) {
  require layout.well.is_drawing(drawing, stack), drawing != "-", drawing.size >= layout.size

  spec base_cells = (u64(1) << layout.base_bits) - 1

  require base <= base_cells

  spec other = drawing[..drawing.size - layout.size] + layout.picture(base)
  claim layout.well.is_drawing(other, (stack & ~base_cells) | base)
  claim every k in 0..layout.size {
    layout.is_cell(k) or drawing[drawing.size - layout.size + k] == '/'
  } by {
    what_a_picture_has(layout, stack)
  }

  top = stack & ~base_cells
  prove stack == top | (stack & base_cells)
  prove every at, byte in other { byte == layout.well.symbol(top | base, other.size - 1 - at) } by {
    a_symbol_of_the_top_or_the_base(layout, top, stack & base_cells, other.size - 1 - at)
  }
}

// The words of a line that begins with `at` and one space.
proof fn a_plainly_spaced_line(stack: [u8], rest: [u8]) {
  require is_word(stack), rest.size > 0, rest[0].is_space()
  claim ("at " + stack + rest).word_list() == ["at", stack] + rest[1..].word_list()

  one_word(stack)
  joining_words(stack, rest[0], rest[1..])
  joining_words("at", ' ', stack + rest)
}

proof fn a_word_ends_at_a_space(stack: [u8], rest: [u8]) {
  require is_word(stack), rest.size > 0, ("at " + stack + rest).word_list().get(1) == stack
  claim rest[0].is_space()

  joining_words("at", ' ', stack + rest)
}

proof fn a_line_is_a_template(game: Game, layout: Layout, line: [u8], stack: [u8], said: Listing) {
  require game.well == layout.well, line.find_or_end('\n') >= line.size - 1, line.last() == '\n'
  require say_threat(game, line.word_list(), said.key, said.value), line.word_list().get(1) == stack
  require ("at " + stack).is_prefix_of(line), stack.size >= layout.size, stack != "-"

  spec at = 3 + stack.size - layout.size
  claim is_template(game, layout, line, at, top_of(said.key, layout.base_bits), said.value)
  claim every k in 0..layout.size { layout.is_cell(k) or line[at + k] == '/' }

  another_base(layout, stack, said.key.stack, 0)
  rest = line[3 + stack.size..]
  prove line == "at " + stack + rest and rest.size > 0
  a_word_ends_at_a_space(stack, rest)
  prove every base: Base {
    if base < 1 << layout.base_bits {
      is_threat_line(game, layout.redrawn(line, at, base), Listing {
        key: on_base(top_of(said.key, layout.base_bits), base),
        value: said.value,
      })
    }
  } by {
    other = stack[..stack.size - layout.size] + layout.picture(base)
    another_base(layout, stack, said.key.stack, base)
    another_stack(game, stack, rest, said, other, on_base(top_of(said.key, layout.base_bits), base))
  }
}

proof fn another_stack(
  game: Game,
  stack: [u8],
  rest: [u8],
  said: Listing,
  other: [u8],
  state: State,
) {
  require is_word(stack),
    rest.size > 0,
    rest[0].is_space(),
    is_threat_line(game, "at " + stack + rest, said)
  require game.well.is_drawing(other, state.stack),
    state == State { ..said.key, stack: state.stack }
  claim is_threat_line(game, "at " + other + rest, Listing { key: state, value: said.value })

  a_drawing_is_a_word(game, other, state.stack)
  a_plainly_spaced_line(stack, rest)
}
