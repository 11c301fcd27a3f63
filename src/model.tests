// A slow and obvious version of the game, which the real code is tested against. It calls none of
// that code.
import ./dealer { Rule }

// The pieces that may come next, from the whole history of those that were dealt.
pub fn next_pieces(rule: Rule, piece_count: Int, history: [u8]) -> List<u8> {
  all = List.filled_by(piece_count, piece => u8(piece))
  match rule {
    :free => all
    :no_repeat => all.filter(piece => history.last() != piece)
    :bag => all.filter(piece => not history.last_items(history.size % piece_count).has(piece))
    :cycle(order) => [order[history.size % order.size]]
  }
}

// Rows from the floor up, with no empty ones on top. A filled cell is true.
pub type Grid = List<List<Bool>>

pub fn grid_of(drawing: Str) -> Grid {
  drawing.split('/').map(row => row.bytes.map(symbol => symbol == '#')).reversed()
}

pub fn turned_clockwise(piece: Grid) -> Grid {
  width = piece[0].size
  List.filled_by(width, row => piece.map(old_row => old_row[width - 1 - row]))
}

fn overlaps(stack: Grid, piece: Grid, bottom: Int, left: Int) -> Bool {
  for row, cells in piece {
    for column, is_filled in cells {
      if is_filled and bottom + row < stack.size and stack[bottom + row][left + column] {
        return true
      }
    }
  }

  false
}

// Lets the piece fall from above the well. Returns none if it then sticks out.
pub fn dropped(width: Int, height: Int, stack: Grid, piece: Grid, left: Int) -> Grid? {
  var bottom = height
  while bottom > 0 and not overlaps(stack, piece, bottom - 1, left) { bottom -= 1 }
  if bottom + piece.size > height { return none }

  var rows = stack
  while rows.size < bottom + piece.size { rows.push(List.filled(width, false)) }
  for row, cells in piece {
    for column, is_filled in cells {
      if is_filled { rows[bottom + row][left + column] = true }
    }
  }

  rows.retain(row => row.has(false))
  while rows.last() is some(top) and not top.has(true) { _ = rows.pop() }
  rows
}

// Every stack that the player can get by turning the piece and dropping it.
pub fn outcomes(width: Int, height: Int, stack: Grid, piece: Grid) -> List<Grid> {
  var stacks = List<Grid>(), turned = piece
  for _ in 0..4 {
    for left in 0..=width - turned[0].size {
      if dropped(width, height, stack, turned, left) is some(next) { stacks.push_unique(next) }
    }

    turned = turned_clockwise(turned)
  }

  stacks
}

pub fn bits_of(stack: Grid) -> u64 {
  var bits: u64 = 0
  for at, is_filled in stack.flatten() { bits |= u64(is_filled) << at }
  bits
}
