// The rules of the well, written plainly: how a piece falls, and how full rows disappear.
part proofs/well, proofs/drawing

pub const word_bits = 64
pub const max_width = 32

// A set of cells. Row 0 is the floor, and a cell is bit `row * width + column`.
pub type Cells = u64

pub type Width = Int where 1 <= it <= max_width
pub type Height = Int where 1 <= it <= word_bits
pub data Well { width: Width, height: Height } where width * height <= word_bits

// What a piece did: where it came to rest, and what's in the well once its full rows have gone.
pub data Landing { piece: Cells, stack: Cells, rows_cleared: Int }

pub fn Well.cell_count(self) -> Int { @width * @height }

pub fn Well.can_hold(self, cells: Cells) -> Bool {
  claim result == @contains(cells)

  proof the_highest_cell(cells)
  cells.bit_width() <= @cell_count()
}

pub fn Well.floor(self) -> Cells { (u64(1) << @width) - 1 }

// Drops a piece onto a stack. `piece` is its cells as they are when it's just wholly inside the
// well. Returns none if it's stopped before it gets that far.
pub fn Well.drop(self, stack: Cells, piece: Cells) -> Landing? {
  claim never panics
  claim terminates

  // It's stopped just if a filled cell is in its way, where it is or anywhere above.
  claim (result is none) == any rows in 0..@height { not @has_room(stack, piece, -rows) }

  // It falls straight down, as far as it can. Then just the full rows disappear.
  claim if result is some(landing) {
    is_lowered(piece, landing.piece, @depth(stack, piece) * @width)
  }

  claim if result is some(landing) and @contains(stack) and @contains(piece) {
    @is_cleared(stack | landing.piece, landing.stack, landing.rows_cleared)
  }

  // No piece is left hanging in the air, and no full row is left in the well.
  claim if result is some(landing) and @contains(piece) and piece != 0 {
    not @has_room(stack, landing.piece, 1)
  }

  claim if result is some(landing) and @contains(stack) and @contains(piece) {
    @has_no_full_row(landing.stack)
  }

  // No cell appears or vanishes, apart from those of the rows that are cleared.
  claim if result is some(landing) {
    count(landing.stack) + landing.rows_cleared * @width == count(stack) + count(piece)
  }

  // The piece comes to rest with all of its cells, and none of them on a cell that was filled.
  claim if result is some(landing) {
    count(landing.piece) == count(piece) and landing.piece & stack == 0
  }

  if @is_blocked(stack, piece) { return none }
  landed = @fall(stack, piece)
  proof counts_add_up(stack, landed, word_bits)
  (remaining, rows_cleared) = @clear_rows(stack | landed)
  Landing { piece: landed, stack: remaining, rows_cleared }
}

// Tests where the piece is, and each place above that it has come through.
fn Well.is_blocked(self, stack: Cells, piece: Cells) -> Bool {
  claim result or piece & stack == 0
  claim result == any rows in 0..@height { not @has_room(stack, piece, -rows) }

  var passing = piece
  for rows in 0..@height {
    invariant every earlier in 0..rows { @has_room(stack, piece, -earlier) }

    proof room_is_no_overlap(self, stack, piece, passing, -rows)
    if passing & stack != 0 { return true }
    passing = passing <<% @width  // The cells that are shifted out are above the well.
  }

  false
}

fn Well.fall(self, stack: Cells, piece: Cells) -> Cells {
  require piece & stack == 0
  claim count(result) == count(piece) and result & stack == 0
  claim is_lowered(piece, result, @depth(stack, piece) * @width)

  var falling = piece
  for rows in 0..@height {
    invariant is_lowered(piece, falling, rows * @width) and rows <= @depth(stack, piece)

    proof one_row_lower(self, stack, piece, falling, rows)
    if falling & @floor() != 0 or (falling >> @width) & stack != 0 { break }
    proof falling_keeps_cells(falling, @width)
    falling >>= @width
  }

  falling
}

// Returns the cells that remain, and how many rows disappeared.
fn Well.clear_rows(self, stack: Cells) -> (Cells, Int) {
  claim count(result.0) + result.1 * @width == count(stack)
  claim if @contains(stack) { @is_cleared(stack, result.0, result.1) }

  var remaining = stack, rows_cleared = 0
  for row in reverse 0..@height {
    // Every cell is either still there, or was in one of the rows that have gone.
    invariant count(remaining) + rows_cleared * @width == count(stack)
    invariant if @contains(stack) { @is_cleared_from(row, stack, remaining, rows_cleared) }

    start = row * @width
    proof clearing_a_row(self, row, stack, remaining, rows_cleared)
    if (remaining >> start) & @floor() == @floor() {
      proof full_row_takes_its_width(remaining, start, @width)
      remaining = without_row(remaining, start, @width)
      rows_cleared += 1
    }
  }

  (remaining, rows_cleared)
}

// Takes out the row that begins at bit `start`, and moves the rows above it down.
fn without_row(stack: Cells, start: Int, width: Width) -> Cells {
  require 0 <= start <= word_bits - width

  below = (u64(1) << start) - 1
  (stack & below) | ((stack >> width) & ~below)
}

// Draws a stack on one line, from its top row down, as in `#.../##.#`. An empty one is `-`.
pub fn Well.draw(self, stack: Cells, edit out: Text) {
  claim out == old out + @drawing(stack)

  if stack == 0 {
    out.push('-')
    return
  }

  row_count = stack.bit_width().ceil_div(@width)
  spec drawing = @drawing(stack)
  for row in reverse 0..row_count {
    invariant out == old out + drawing[..min((row_count - row) * (@width + 1), drawing.size)]

    spec start = (row_count - 1 - row) * (@width + 1)
    for column in 0..@width {
      invariant out == old out + drawing[..start + column]

      proof a_symbol(self, stack, row, column)
      out.push(if (stack >> (row * @width + column)) & 1 == 1 { '#' } else { '.' })
    }

    proof if row > 0 { a_symbol(self, stack, row, @width) }
    if row > 0 { out.push('/') }
  }
}

// Reads what `draw` writes. Returns none if it isn't a drawing that fits this well.
pub fn Well.read(self, drawing: [u8]) -> Cells? {
  claim if result is some(stack) { @is_drawing(drawing, stack) }
  claim every stack: Cells {
    if @is_drawing(drawing, stack) { result == stack }
  } by {
    a_drawing_shows_one_stack(self, drawing, stack, result else 0)
  }

  if drawing == "-".bytes { return 0 }
  stride = @width + 1
  if (drawing.size + 1) % stride != 0 or drawing.size >= @height * stride { return none }

  // Cells are hard to predict, so this doesn't branch on them.
  var stack: Cells = 0, is_wrong = false
  for row in 0..(drawing.size + 1) / stride {
    invariant if is_wrong { @is_no_drawing(drawing) } else { @has_rows(drawing, row, stack) }

    from = row * stride
    spec above = stack
    stack <<= @width
    for column, symbol in drawing[from..from + @width] {
      invariant if is_wrong {
        @is_no_drawing(drawing)
      } else {
        @has_rows(drawing, row, above) and @has_columns(drawing[from..], column, above, stack)
      }

      proof reading_a_cell(self, drawing, row, column, above, stack)
      is_wrong = is_wrong | ((symbol != '#') & (symbol != '.'))
      stack |= u64(symbol == '#') << column
    }

    proof reading_a_row(self, drawing, row, above, stack)
    if drawing.get(from + @width) is some(separator) and separator != '/' { return none }
  }

  if is_wrong { none } else { stack }
}

// The rest is the words that the claims use.

pub spec fn has(cells: Cells, at: Int) -> Bool { 0 <= at < word_bits and (cells >> at) & 1 == 1 }

// How many cells there are.
pub spec fn count(cells: Cells) -> Int { count_between(cells, 0, word_bits) }

spec fn count_between(cells: Cells, from: Int, to: Int) -> Int {
  decreases max(to - from, 0)

  if to <= from { 0 } else { count_between(cells, from, to - 1) + Int(has(cells, to - 1)) }
}

pub spec fn Well.contains(self, cells: Cells) -> Bool {
  every at in @width * @height..word_bits { not has(cells, at) }
}

// Whether the stack is more than so many rows high, going by its highest filled cell.
pub spec fn Well.is_higher(self, stack: Cells, rows: Int) -> Bool {
  any at in 0..word_bits { has(stack, at) and at / @width >= rows }
}

// Whether `lower` has the same cells, so many bits further down.
spec fn is_lowered(cells: Cells, lower: Cells, bits: Int) -> Bool {
  every at in 0..word_bits { has(lower, at) == has(cells, at + bits) }
}

// Whether the piece would be above the floor and clear of the stack if it were so many rows lower,
// or higher for a negative number.
spec fn Well.has_room(self, stack: Cells, piece: Cells, rows: Int) -> Bool {
  every at in 0..word_bits {
    if has(piece, at) { at >= rows * @width and not has(stack, at - rows * @width) }
  }
}

// How many rows the piece can fall before the floor or a filled cell is in its way.
spec fn Well.depth(self, stack: Cells, piece: Cells) -> Int {
  claim 0 <= result <= @height
  claim every rows in 0..result { @has_room(stack, piece, rows + 1) }
  claim result == @height or not @has_room(stack, piece, result + 1)

  range_list(0, @height).find_where(rows => not @has_room(stack, piece, rows + 1)) else @height
}

// The well as a grid, from the floor up. A filled cell is true.
spec fn Well.rows(self, cells: Cells) -> List<List<Bool>> {
  range_list(0, @height).map(row => @row_at(cells, row * @width))
}

spec fn Well.row_at(self, cells: Cells, start: Int) -> List<Bool> {
  range_list(0, @width).map(column => has(cells, start + column))
}

pub spec fn Well.has_no_full_row(self, cells: Cells) -> Bool {
  every row in 0..@height { @row_at(cells, row * @width).has(false) }
}

// Whether `after` has the rows that have a gap, in order, and then this many empty ones.
spec fn Well.is_cleared(self, before: Cells, after: Cells, rows_cleared: Int) -> Bool {
  kept = @rows(before).filter(row => row.has(false))
  rows_cleared == @height - kept.size
    and @rows(after)[..kept.size] == kept
    and every at in kept.size * @width..word_bits { not has(after, at) }
}

// The byte that's so far back from the end of a stack's drawing.
pub spec fn Well.symbol(self, stack: Cells, back: Int) -> u8 {
  opaque

  claim result is '/' | '#' | '.'

  (row, from_the_right) = (back / (@width + 1), back % (@width + 1))
  if from_the_right == @width { return '/' }
  if has(stack, row * @width + @width - 1 - from_the_right) { '#' } else { '.' }
}

pub spec fn Well.drawing(self, stack: Cells) -> [u8] {
  if stack == 0 { return "-" }
  size = stack.bit_width().ceil_div(@width) * (@width + 1) - 1
  range_list(0, size).map(at => @symbol(stack, size - 1 - at))
}

// Whether the text shows the whole stack, perhaps with empty rows of the well above it.
pub spec fn Well.is_drawing(self, text: [u8], stack: Cells) -> Bool {
  rows = (text.size + 1) / (@width + 1)
  (text == "-" and stack == 0)
    or (1 <= rows <= @height and text.size == rows * (@width + 1) - 1 and @shows(text, stack, rows))
}

pub spec fn Well.shows(self, text: [u8], stack: Cells, rows: Int) -> Bool {
  (every at in 0..text.size { text[at] == @symbol(stack, text.size - 1 - at) })
    and every at in rows * @width..word_bits { not has(stack, at) }
}
