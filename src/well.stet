// The rules of the well, written plainly: how a piece falls, and how full rows disappear.

pub const word_bits = 64
pub const max_width = 32

// A set of cells. Row 0 is the floor, and a cell is bit `row * width + column`.
pub type Cells = u64

pub type Width = Int where 1 <= it <= max_width
pub type Height = Int where 1 <= it <= word_bits
pub data Well { width: Width, height: Height } where width * height <= word_bits

// What a piece did: where it came to rest, and what's in the well once its full rows have gone.
pub data Landing { piece: Cells, stack: Cells, rows_cleared: Int }

pub fn Well.cell_count(self) -> Int { @width * @height }

pub fn Well.floor(self) -> Cells { (u64(1) << @width) - 1 }

// Drops a piece onto a stack. `piece` is its cells as they are when it's just wholly inside the
// well. Returns none if it's stopped before it gets that far.
pub fn Well.drop(self, stack: Cells, piece: Cells) -> Landing? {
  if @is_blocked(stack, piece) { return none }
  landed = @fall(stack, piece)
  (remaining, rows_cleared) = @clear_rows(stack | landed)
  Landing { piece: landed, stack: remaining, rows_cleared }
}

// Tests where the piece is, and each place above that it has come through.
fn Well.is_blocked(self, stack: Cells, piece: Cells) -> Bool {
  var passing = piece
  for _ in 0..@height {
    if passing & stack != 0 { return true }
    passing = passing <<% @width  // The cells that are shifted out are above the well.
  }

  false
}

fn Well.fall(self, stack: Cells, piece: Cells) -> Cells {
  var falling = piece
  for _ in 0..@height {
    if falling & @floor() != 0 or (falling >> @width) & stack != 0 { break }
    falling >>= @width
  }

  falling
}

// Returns the cells that remain, and how many rows disappeared.
fn Well.clear_rows(self, stack: Cells) -> (Cells, Int) {
  var remaining = stack, rows_cleared = 0
  for row in reverse 0..@height {
    start = row * @width
    if (remaining >> start) & @floor() == @floor() {
      remaining = without_row(remaining, start, @width)
      rows_cleared += 1
    }
  }

  (remaining, rows_cleared)
}

// Takes out the row that begins at bit `start`, and moves the rows above it down.
fn without_row(stack: Cells, start: Int, width: Width) -> Cells {
  require 0 <= start <= word_bits - width

  below = (u64(1) << start) - 1
  (stack & below) | ((stack >> width) & ~below)
}

// Draws a stack on one line, from its top row down, as in `#.../##.#`. An empty one is `-`.
pub fn Well.draw(self, stack: Cells, edit out: Text) {
  if stack == 0 { out.push('-') }
  for row in reverse 0..stack.bit_width().ceil_div(@width) {
    for column in 0..@width {
      out.push(if (stack >> (row * @width + column)) & 1 == 1 { '#' } else { '.' })
    }

    if row > 0 { out.push('/') }
  }
}

// Reads what `draw` writes. Returns none if it isn't a drawing that fits this well.
pub fn Well.read(self, drawing: [u8]) -> Cells? {
  if drawing == "-".bytes { return 0 }
  var stack: Cells = 0, rows = 0
  for row in drawing.split('/') {
    if row.size != @width or rows == @height { return none }
    stack <<= @width
    for column, symbol in row {
      if symbol is not '#' | '.' { return none }
      stack |= u64(symbol == '#') << column
    }

    rows += 1
  }

  stack
}
