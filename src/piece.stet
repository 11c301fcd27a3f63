// Pieces, and the ways to drop them into a well.
part proofs/piece

import ./well { Cells, Well, has, word_bits }

// A piece is named by a letter or a digit, and there are this many of those.
pub const max_pieces = 62

// A piece's position in its game's list of pieces.
pub type PieceId = u8 where it < max_pieces

// A row, counted upward, and a column.
pub type Cell = (Int, Int)

// The cells are sorted.
pub type Shape { cells: List<Cell> }
  // The lowest row and the leftmost column are both 0.
  claim is_in_the_corner(@cells)

// One way to drop a piece: after the fewest quarter turns clockwise that give its outline, and with
// its left edge in a column. `cells` is where it is when it's just wholly inside the well.
pub data Placement { turns: u8, column: u8, cells: Cells }

pub data Piece { name: u8, placements: List<Placement> }

pub table tetromino_drawing(name: u8) -> Str? {
  'I'  => "####"
  'O'  => "##/##"
  'T'  => ".#./###"
  'S'  => ".##/##."
  'Z'  => "##./.##"
  'J'  => "#../###"
  'L'  => "..#/###"
  else => none
}

// Reads rows of one length from the top down, as in `.##/##.`. There has to be a cell.
pub fn Shape.read(drawing: [u8]) -> Shape? {
  claim if result is some(shape) { shape.is_drawn_by(drawing) }

  width = drawing.find_or_end('/')
  rows = drawing.split('/').list()
  var cells = List<Cell>()
  for depth, row in rows {
    if row.size != width { return none }
    for column, symbol in row {
      invariant every cell: Cell {
        cells.has(cell)
          == ((-cell.0 < depth or (-cell.0 == depth and cell.1 < column)) and is_marked(rows, cell))
      }

      if symbol is not '#' | '.' { return none }
      if symbol == '#' { cells.push((-depth, column)) }
    }
  }

  if cells.is_empty() { none } else { in_the_corner(cells) }
}

fn in_the_corner(cells: [Cell]) -> Shape {
  require not cells.is_empty()
  claim is_moved(cells, result.cells, Offset { up: -lowest(cells), right: -leftmost(cells) })

  var (bottom, left) = cells[0]
  for at, (row, column) in cells {
    invariant every done in 0..at { bottom <= cells[done].0 and left <= cells[done].1 }
    invariant (any cell in cells { cell.0 == bottom }) and any cell in cells { cell.1 == left }

    (bottom, left) = (min(bottom, row), min(left, column))
  }

  Shape { cells: cells.map(((row, column)) => (row - bottom, column - left)).sorted() }
}

fn Shape.turned_clockwise(self) -> Shape {
  claim any offset: Offset { is_moved(turned_once(@cells), result.cells, offset) }

  turned = @cells.map(((row, column)) => (-column, row))
  in_the_corner(turned)
}

// Lists each different way to drop the shape. There are none if it's too large for the well.
pub fn Shape.placements(self, well: Well, may_turn: Bool) -> List<Placement> {
  claim @has_placements(well, may_turn, result)

  // None is empty, or has a cell outside the well.
  claim every placement in result { placement.cells != 0 and well.contains(placement.cells) } by {
    a_placement_is_inside(well, after_turns(@cells, placement.turns), placement)
  }

  var placements = List<Placement>(), turned = self
  for turns in 0..4 {
    more = turned.placements_as_it_is(well, u8(turns))
    proof adding_a_turn(self, well, u8(turns), turned, placements, more)
    placements.append(more)
    spec before = turned
    turned = turned.turned_clockwise()
    proof turning_again(@cells, turns, before.cells, turned.cells)
    if not may_turn { break }
    if turned == self {
      proof the_turns_repeat(well, @cells, turns + 1, placements)
      break
    }
  }

  placements
}

fn Shape.placements_as_it_is(self, well: Well, turns: u8) -> List<Placement> {
  claim every at, placement in result {
    placement.turns == turns and placement.column == at and is_placed_as(well, @cells, placement)
  }

  claim lists_every_way(well, @cells, result)

  var width = 0, height = 0
  for at, (row, column) in @cells {
    invariant every done in 0..at { @cells[done].0 < height and @cells[done].1 < width }
    invariant at == 0 or (any cell in @cells { cell.0 == height - 1 })
    invariant at == 0 or (any cell in @cells { cell.1 == width - 1 })
    invariant at > 0 or (width == 0 and height == 0)

    (height, width) = (max(height, row + 1), max(width, column + 1))
  }

  if width > well.width or height > well.height { return [] }

  var at_left: Cells = 0
  spec up = well.height - height
  for at, (row, column) in @cells {
    invariant are_bits_of(well, @cells[..at], Offset { up, right: 0 }, at_left)

    at_left |= u64(1) << ((well.height - height + row) * well.width + column)
  }

  placements = List.filled_by(well.width - width + 1, column => {
    Placement { turns, column: u8(column), cells: at_left << column }
  })

  prove every right, placement in placements {
    enters_at(well, @cells, Offset { up, right })
      and are_bits_of(well, @cells, Offset { up, right }, placement.cells)
  } by {
    moving_right(well, @cells, up, right, at_left)
  }

  placements
}

// The rest is the words that the claims use.

spec data Offset { up: Int, right: Int }

// Whether `moved` has just the same cells, all moved by the offset.
spec fn is_moved(cells: [Cell], moved: [Cell], offset: Offset) -> Bool {
  (every (row, column) in cells { moved.has((row + offset.up, column + offset.right)) })
    and every (row, column) in moved { cells.has((row - offset.up, column - offset.right)) }
}

spec fn is_in_the_corner(cells: [Cell]) -> Bool {
  (every cell in cells { cell.0 >= 0 and cell.1 >= 0 })
    and (any cell in cells { cell.0 == 0 })
    and any cell in cells { cell.1 == 0 }
}

// Whether the shape has a cell for each `#` and no others, wherever in the drawing they are.
pub spec fn Shape.is_drawn_by(self, drawing: [u8]) -> Bool {
  any offset: Offset {
    (every (row, column) in @cells {
      is_marked(drawing.parts('/'), (row - offset.up, column - offset.right))
    })
      and every cell: Cell {
        if is_marked(drawing.parts('/'), cell) {
          @cells.has((cell.0 + offset.up, cell.1 + offset.right))
        }
      }
  }
}

// A drawing's first row is row 0, and the others are below it.
spec fn is_marked(rows: [[u8]], cell: Cell) -> Bool {
  rows.get(-cell.0) is some(row) and row.get(cell.1) == '#'
}

// A quarter turn clockwise takes what's above to the right, and what's to the right below.
spec fn turned_once(cells: [Cell]) -> [Cell] { cells.map(((row, column)) => (-column, row)) }

spec fn after_turns(cells: [Cell], turns: Int) -> [Cell] {
  if turns <= 0 { cells } else { turned_once(after_turns(cells, turns - 1)) }
}

// Whether the offset puts all of the cells inside the well, and one of them in its top row.
spec fn enters_at(well: Well, cells: [Cell], offset: Offset) -> Bool {
  (every (row, column) in cells {
    0 <= row + offset.up < well.height and 0 <= column + offset.right < well.width
  }) and any cell in cells { cell.0 + offset.up == well.height - 1 }
}

// Whether the word has these cells, moved by the offset, and no others.
spec fn are_bits_of(well: Well, cells: [Cell], offset: Offset, word: Cells) -> Bool {
  every at in 0..word_bits {
    has(word, at)
      == any (row, column) in cells { at == (row + offset.up) * well.width + column + offset.right }
  }
}

// Whether the placement has just these cells, at the top of the well and in the column it names.
spec fn is_placed_as(well: Well, cells: [Cell], placement: Placement) -> Bool {
  any offset: Offset {
    enters_at(well, cells, offset)
      and are_bits_of(well, cells, offset, placement.cells)
      and placement.column == leftmost(cells) + offset.right
  }
}

spec fn Shape.is_placed(self, well: Well, placement: Placement) -> Bool {
  is_placed_as(well, after_turns(@cells, placement.turns), placement)
}

// Whether there's a placement for each way that these cells can enter the well.
spec fn lists_every_way(well: Well, cells: [Cell], placements: [Placement]) -> Bool {
  every offset: Offset {
    if enters_at(well, cells, offset) {
      any placement in placements { are_bits_of(well, cells, offset, placement.cells) }
    }
  }
}

// Whether each placement has the shape's cells, and no way to turn and drop it is left out.
pub spec fn Shape.has_placements(
  self,
  well: Well,
  may_turn: Bool,
  placements: [Placement],
) -> Bool {
  turn_count = if may_turn { 4 } else { 1 }
  (every placement in placements { placement.turns < turn_count and @is_placed(well, placement) })
    and every turns in 0..turn_count {
      lists_every_way(well, after_turns(@cells, turns), placements)
    }
}

spec fn lowest(cells: [Cell]) -> Int {
  claim every cell in cells { result <= cell.0 }
  claim cells.is_empty() or any cell in cells { result == cell.0 }

  first = cells.first() else return 0
  if cells.size == 1 { first.0 } else { min(first.0, lowest(cells[1..])) }
}

spec fn leftmost(cells: [Cell]) -> Int {
  claim every cell in cells { result <= cell.1 }
  claim cells.is_empty() or any cell in cells { result == cell.1 }

  first = cells.first() else return 0
  if cells.size == 1 { first.1 } else { min(first.1, leftmost(cells[1..])) }
}
