// A slow and obvious version of the game, which the real code is tested against. It calls none of
// that code.
import ./dealer { Rule }

// The pieces that may come next, from the whole history of those that were dealt.
pub fn next_pieces(rule: Rule, piece_count: Int, history: [u8]) -> List<u8> {
  all = List.filled_by(piece_count, piece => u8(piece))
  match rule {
    :free => all
    :no_repeat => all.filter(piece => history.last() != piece)
    :bag => all.filter(piece => not history.last_items(history.size % piece_count).has(piece))
    :cycle(order) => [order[history.size % order.size]]
  }
}

// Rows from the floor up, with no empty ones on top. A filled cell is true.
pub type Grid = List<List<Bool>>

pub fn grid_of(drawing: Str) -> Grid {
  drawing.split('/').map(row => row.bytes.map(symbol => symbol == '#')).reversed()
}

pub fn turned_clockwise(piece: Grid) -> Grid {
  width = piece[0].size
  List.filled_by(width, row => piece.map(old_row => old_row[width - 1 - row]))
}

fn overlaps(stack: Grid, piece: Grid, bottom: Int, left: Int) -> Bool {
  for row, cells in piece {
    for column, is_filled in cells {
      if is_filled and bottom + row < stack.size and stack[bottom + row][left + column] {
        return true
      }
    }
  }

  false
}

// Lets the piece fall from above the well. Returns none if it then sticks out.
pub fn dropped(width: Int, height: Int, stack: Grid, piece: Grid, left: Int) -> Grid? {
  var bottom = height
  while bottom > 0 and not overlaps(stack, piece, bottom - 1, left) { bottom -= 1 }
  if bottom + piece.size > height { return none }

  var rows = stack
  while rows.size < bottom + piece.size { rows.push(List.filled(width, false)) }
  for row, cells in piece {
    for column, is_filled in cells {
      if is_filled { rows[bottom + row][left + column] = true }
    }
  }

  rows.retain(row => row.has(false))
  while rows.last() is some(top) and not top.has(true) { _ = rows.pop() }
  rows
}

// Every stack that the player can get by turning the piece and dropping it.
pub fn outcomes(width: Int, height: Int, stack: Grid, piece: Grid) -> List<Grid> {
  var stacks = List<Grid>(), turned = piece
  for _ in 0..4 {
    for left in 0..=width - turned[0].size {
      if dropped(width, height, stack, turned, left) is some(next) { stacks.push_unique(next) }
    }

    turned = turned_clockwise(turned)
  }

  stacks
}

pub fn bits_of(stack: Grid) -> u64 {
  var bits: u64 = 0
  for at, is_filled in stack.flatten() { bits |= u64(is_filled) << at }
  bits
}

pub data Rules { width: Int, height: Int, drawings: List<Text>, rule: Rule }

// `history` has only as many of the latest pieces as the rule needs.
type Position { stack: Grid, history: List<u8> }

fn shortened(rules: Rules, history: [u8]) -> List<u8> {
  match rules.rule {
    :free => []
    :no_repeat => copy history.last_items(1)
    :bag => history.last_items(history.size % rules.drawings.size).sorted()
    :cycle(order) => copy history.last_items(history.size % order.size)
  }
}

// For each piece that may be offered, the positions that the player can choose from.
fn choices(rules: Rules, position: Position) -> List<List<Position>> {
  next_pieces(rules.rule, rules.drawings.size, position.history).map(piece => {
    history = shortened(rules, position.history + [piece])
    outcomes(rules.width, rules.height, position.stack, grid_of(rules.drawings[piece]))
      .map(stack => Position { stack, history })
  })
}

// Lists the reachable states, from the start. Each is given as its stack and the fewest pieces in
// which the dealer can end the game from there, which is none if it can't.
pub fn solve(rules: Rules) -> List<(u64, Int?)> {
  var graph = Map<Position, List<List<Position>>>()
  var waiting: List<Position> = [Position { stack: [], history: [] }]
  while waiting.pop() is some(position) {
    if graph.has(position) { continue }
    graph[position] = choices(rules, position)
    waiting.append(graph[position].flatten())
  }

  var lost = Map<Position, Int>(), pieces = 1
  loop {
    losing = graph.filter((position, offers) => {
      not lost.has(position) and offers.any(nexts => nexts.all(next => lost.has(next)))
    })

    if losing.is_empty() { break }
    for position, _ in losing { lost[position] = pieces }
    pieces += 1
  }

  graph.map((position, _) => (bits_of(position.stack), lost.get(position)))
}

// A small game for a test to generate.
pub data Sample {
  size: SampleSize,
  first: SamplePiece,
  second: SamplePiece,
  third: SamplePiece?,
  rule: SampleRule,
}

pub table SampleSize | width: Int | height: Int {
  shaft              | 1          | 5
  thin               | 2          | 6
  low                | 3          | 2
  square             | 3          | 3
  tall               | 3          | 4
  wide               | 4          | 2
  roomy              | 4          | 3
}

pub table SamplePiece | drawing: Str {
  dot                 | "#"
  domino              | "##"
  bar                 | "###"
  corner              | "#./##"
  split               | "#./.#"
  o                   | "##/##"
  s                   | ".##/##."
  l                   | "..#/###"
  t                   | ".#./###"
}

pub table SampleRule | words: Str {
  free               | "any"
  no_repeat          | "no-repeat"
  bag                | "bag"
  cycle              | "cycle 001"
}

pub fn Sample.rules(self) -> Rules {
  var drawings: List<Text> = [@first.drawing, @second.drawing]
  if @third is some(third) { drawings.push(third.drawing) }
  rule: Rule = match @rule {
    :free => :free
    :no_repeat => :no_repeat
    :bag => :bag
    :cycle => :cycle([0, 0, 1])
  }

  Rules { width: @size.width, height: @size.height, drawings, rule }
}

// The same game, as a game file.
pub fn Sample.description(self) -> Text {
  var text = "well {@size.width} x {@size.height}\ndeal {@rule.words}\n"
  for name, drawing in @rules().drawings { text.add("piece {name} {drawing}\n") }
  text
}
