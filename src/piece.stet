// Pieces, and the ways to drop them into a well.
import ./well { Cells, Well }

// A piece is named by a letter or a digit, and there are this many of those.
pub const max_pieces = 62

// A piece's position in its game's list of pieces.
pub type PieceId = u8 where it < max_pieces

// The row and the column of each cell, sorted. The lowest row and the leftmost column are both 0.
pub type Shape { cells: List<(Int, Int)> }

// One way to drop a piece: after the fewest quarter turns clockwise that give its outline, and with
// its left edge in a column. `cells` is where it is when it's just wholly inside the well.
pub data Placement { turns: u8, column: u8, cells: Cells }

pub data Piece { name: u8, placements: List<Placement> }

pub table tetromino_drawing(name: u8) -> Str? {
  'I'  => "####"
  'O'  => "##/##"
  'T'  => ".#./###"
  'S'  => ".##/##."
  'Z'  => "##./.##"
  'J'  => "#../###"
  'L'  => "..#/###"
  else => none
}

// Reads rows of one length from the top down, as in `.##/##.`. There has to be a cell.
pub fn Shape.read(drawing: [u8]) -> Shape? {
  width = drawing.find_or_end('/')
  var cells = List<(Int, Int)>()
  for depth, row in drawing.split('/').list() {
    if row.size != width { return none }
    for column, symbol in row {
      if symbol is not '#' | '.' { return none }
      if symbol == '#' { cells.push((-depth, column)) }
    }
  }

  if cells.is_empty() { none } else { in_the_corner(cells) }
}

fn in_the_corner(cells: [(Int, Int)]) -> Shape {
  require not cells.is_empty()

  var (bottom, left) = cells[0]
  for (row, column) in cells { (bottom, left) = (min(bottom, row), min(left, column)) }
  Shape { cells: cells.map(((row, column)) => (row - bottom, column - left)).sorted() }
}

fn Shape.turned_clockwise(self) -> Shape {
  in_the_corner(@cells.map(((row, column)) => (-column, row)))
}

// Lists each different way to drop the shape. There are none if it's too large for the well.
pub fn Shape.placements(self, well: Well, may_turn: Bool) -> List<Placement> {
  var placements = List<Placement>(), turned = self
  for turns in 0..4 {
    placements.append(turned.placements_as_it_is(well, u8(turns)))
    turned = turned.turned_clockwise()
    if not may_turn or turned == self { break }
  }

  placements
}

fn Shape.placements_as_it_is(self, well: Well, turns: u8) -> List<Placement> {
  var width = 0, height = 0
  for (row, column) in @cells {
    (height, width) = (max(height, row + 1), max(width, column + 1))
  }

  if width > well.width or height > well.height { return [] }

  var at_left: Cells = 0
  for (row, column) in @cells {
    at_left |= u64(1) << ((well.height - height + row) * well.width + column)
  }

  List.filled_by(well.width - width + 1, column => {
    Placement { turns, column: u8(column), cells: at_left << column }
  })
}
