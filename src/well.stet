// The rules of the well, written plainly: how a piece falls, and how full rows disappear.

pub const word_bits = 64
pub const max_width = 32

// A set of cells. Row 0 is the floor, and a cell is bit `row * width + column`.
pub type Cells = u64

pub type Width = Int where 1 <= it <= max_width
pub type Height = Int where 1 <= it <= word_bits
pub data Well { width: Width, height: Height } where width * height <= word_bits

// What a piece did: where it came to rest, and what's in the well once its full rows have gone.
pub data Landing { piece: Cells, stack: Cells, rows_cleared: Int }

pub fn Well.cell_count(self) -> Int { @width * @height }

pub fn Well.floor(self) -> Cells { (u64(1) << @width) - 1 }

// Drops a piece onto a stack. `piece` is its cells as they are when it's just wholly inside the
// well. Returns none if it's stopped before it gets that far.
pub fn Well.drop(self, stack: Cells, piece: Cells) -> Landing? {
  claim never panics
  claim terminates

  // No cell appears or vanishes, apart from those of the rows that are cleared.
  claim if result is some(landing) {
    count(landing.stack) + landing.rows_cleared * @width == count(stack) + count(piece)
  }

  // The piece comes to rest with all of its cells, and none of them on a cell that was filled.
  claim if result is some(landing) {
    count(landing.piece) == count(piece) and landing.piece & stack == 0
  }

  if @is_blocked(stack, piece) { return none }
  landed = @fall(stack, piece)
  proof counts_add_up(stack, landed, word_bits)
  (remaining, rows_cleared) = @clear_rows(stack | landed)
  Landing { piece: landed, stack: remaining, rows_cleared }
}

// Tests where the piece is, and each place above that it has come through.
fn Well.is_blocked(self, stack: Cells, piece: Cells) -> Bool {
  claim result or piece & stack == 0

  var passing = piece
  for _ in 0..@height {
    if passing & stack != 0 { return true }
    passing = passing <<% @width  // The cells that are shifted out are above the well.
  }

  false
}

fn Well.fall(self, stack: Cells, piece: Cells) -> Cells {
  require piece & stack == 0
  claim count(result) == count(piece) and result & stack == 0

  var falling = piece
  for _ in 0..@height {
    if falling & @floor() != 0 or (falling >> @width) & stack != 0 { break }
    proof falling_keeps_cells(falling, @width)
    falling >>= @width
  }

  falling
}

// Returns the cells that remain, and how many rows disappeared.
fn Well.clear_rows(self, stack: Cells) -> (Cells, Int) {
  claim count(result.0) + result.1 * @width == count(stack)

  var remaining = stack, rows_cleared = 0
  for row in reverse 0..@height {
    // Every cell is either still there, or was in one of the rows that have gone.
    invariant count(remaining) + rows_cleared * @width == count(stack)

    start = row * @width
    if (remaining >> start) & @floor() == @floor() {
      proof full_row_takes_its_width(remaining, start, @width)
      remaining = without_row(remaining, start, @width)
      rows_cleared += 1
    }
  }

  (remaining, rows_cleared)
}

// Takes out the row that begins at bit `start`, and moves the rows above it down.
fn without_row(stack: Cells, start: Int, width: Width) -> Cells {
  require 0 <= start <= word_bits - width

  below = (u64(1) << start) - 1
  (stack & below) | ((stack >> width) & ~below)
}

// Draws a stack on one line, from its top row down, as in `#.../##.#`. An empty one is `-`.
pub fn Well.draw(self, stack: Cells, edit out: Text) {
  if stack == 0 { out.push('-') }
  for row in reverse 0..stack.bit_width().ceil_div(@width) {
    for column in 0..@width {
      out.push(if (stack >> (row * @width + column)) & 1 == 1 { '#' } else { '.' })
    }

    if row > 0 { out.push('/') }
  }
}

// Reads what `draw` writes. Returns none if it isn't a drawing that fits this well.
pub fn Well.read(self, drawing: [u8]) -> Cells? {
  if drawing == "-".bytes { return 0 }
  stride = @width + 1
  if (drawing.size + 1) % stride != 0 or drawing.size >= @height * stride { return none }

  // Cells are hard to predict, so this doesn't branch on them.
  var stack: Cells = 0, is_wrong = false
  for from in 0..drawing.size by stride {
    stack <<= @width
    for column, symbol in drawing[from..from + @width] {
      is_wrong = is_wrong | ((symbol != '#') & (symbol != '.'))
      stack |= u64(symbol == '#') << column
    }

    if drawing.get(from + @width) is some(separator) and separator != '/' { return none }
  }

  if is_wrong { none } else { stack }
}

// The rest is the proof that cells are accounted for. A fall and a cleared row both close a gap in
// the word, and so lose just the cells that were in the gap: none, or a row's worth.

spec fn has(cells: Cells, at: Int) -> Bool { 0 <= at < word_bits and (cells >> at) & 1 == 1 }

// How many cells there are.
spec fn count(cells: Cells) -> Int { count_between(cells, 0, word_bits) }

spec fn count_between(cells: Cells, from: Int, to: Int) -> Int {
  decreases max(to - from, 0)

  if to <= from { 0 } else { count_between(cells, from, to - 1) + Int(has(cells, to - 1)) }
}

proof fn counts_add_up(a: Cells, b: Cells, to: Int) {
  require a & b == 0, 0 <= to <= word_bits
  claim count_between(a | b, 0, to) == count_between(a, 0, to) + count_between(b, 0, to)

  if to > 0 {
    counts_add_up(a, b, to - 1)
    prove Int(has(a | b, to - 1)) == Int(has(a, to - 1)) + Int(has(b, to - 1)) by bits
  }
}

// Below `start`, the two are the same. From there up, `after` has what was `gap` bits higher.
spec fn closes_gap(before: Cells, after: Cells, start: Int, gap: Int) -> Bool {
  every at in 0..word_bits {
    has(after, at) == has(before, if at < start { at } else { at + gap })
  }
}

proof fn closing_a_gap(before: Cells, after: Cells, start: Int, gap: Int, to: Int) {
  require closes_gap(before, after, start, gap), 0 <= start, 0 <= gap, 0 <= to <= word_bits
  claim if to <= start { count_between(after, 0, to) == count_between(before, 0, to) }
  claim if to >= start {
    count_between(after, 0, to) + count_between(before, start, start + gap)
      == count_between(before, 0, to + gap)
  }

  if to > 0 { closing_a_gap(before, after, start, gap, to - 1) }
}

proof fn count_in_two_parts(cells: Cells, middle: Int, to: Int) {
  require 0 <= middle <= to
  claim count_between(cells, 0, to)
    == count_between(cells, 0, middle) + count_between(cells, middle, to)

  if to > middle { count_in_two_parts(cells, middle, to - 1) }
}

proof fn count_of_a_run(cells: Cells, from: Int, to: Int, is_filled: Bool) {
  require from <= to, every at in from..to { has(cells, at) == is_filled }
  decreases to - from
  claim count_between(cells, from, to) == if is_filled { to - from } else { 0 }

  if to > from { count_of_a_run(cells, from, to - 1, is_filled) }
}

proof fn only_the_gap_is_lost(before: Cells, after: Cells, start: Int, gap: Int) {
  require closes_gap(before, after, start, gap), 0 <= start <= word_bits, 0 <= gap
  claim count(after) + count_between(before, start, start + gap) == count(before)

  closing_a_gap(before, after, start, gap, word_bits)
  count_in_two_parts(before, word_bits, word_bits + gap)
  count_of_a_run(before, word_bits, word_bits + gap, false)
}

proof fn falling_keeps_cells(piece: Cells, width: Width) {
  require piece & ((u64(1) << width) - 1) == 0
  claim count(piece >> width) == count(piece)

  only_the_gap_is_lost(piece, piece >> width, 0, width)
  count_of_a_run(piece, 0, width, false)
}

proof fn full_row_takes_its_width(stack: Cells, start: Int, width: Width) {
  require 0 <= start <= word_bits - width
  require (stack >> start) & ((u64(1) << width) - 1) == (u64(1) << width) - 1
  claim count(without_row(stack, start, width)) + width == count(stack)

  only_the_gap_is_lost(stack, without_row(stack, start, width), start, width)
  count_of_a_run(stack, start, start + width, true)
}
