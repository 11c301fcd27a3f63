// A slow and obvious version of the game, which the real code is tested against. It calls none of
// that code.
import ./dealer { Rule }

// The pieces that may come next, from the whole history of those that were dealt.
pub fn next_pieces(rule: Rule, piece_count: Int, history: [u8]) -> List<u8> {
  all = List.filled_by(piece_count, piece => u8(piece))
  match rule {
    :free => all
    :no_repeat => all.filter(piece => history.last() != piece)
    :bag => all.filter(piece => not history.last_items(history.size % piece_count).has(piece))
    :cycle(order) => [order[history.size % order.size]]
  }
}

// Rows from the floor up, with no empty ones on top. A filled cell is true.
pub type Grid = List<List<Bool>>

pub fn grid_of(drawing: Str) -> Grid {
  drawing.split('/').map(row => row.bytes.map(symbol => symbol == '#')).reversed()
}

pub fn turned_clockwise(piece: Grid) -> Grid {
  width = piece[0].size
  List.filled_by(width, row => piece.map(old_row => old_row[width - 1 - row]))
}

fn overlaps(stack: Grid, piece: Grid, bottom: Int, left: Int) -> Bool {
  for row, cells in piece {
    for column, is_filled in cells {
      if is_filled and bottom + row < stack.size and stack[bottom + row][left + column] {
        return true
      }
    }
  }

  false
}

// Lets the piece fall from above the well. Returns none if it then sticks out.
pub fn dropped(width: Int, height: Int, stack: Grid, piece: Grid, left: Int) -> Grid? {
  var bottom = height
  while bottom > 0 and not overlaps(stack, piece, bottom - 1, left) { bottom -= 1 }
  if bottom + piece.size > height { return none }

  var rows = stack
  while rows.size < bottom + piece.size { rows.push(List.filled(width, false)) }
  for row, cells in piece {
    for column, is_filled in cells {
      if is_filled { rows[bottom + row][left + column] = true }
    }
  }

  rows.retain(row => row.has(false))
  while rows.last() is some(top) and not top.has(true) { _ = rows.pop() }
  rows
}

// Every stack that the player can get by turning the piece and dropping it.
pub fn outcomes(width: Int, height: Int, stack: Grid, piece: Grid) -> List<Grid> {
  var stacks = List<Grid>(), turned = piece
  for _ in 0..4 {
    for left in 0..=width - turned[0].size {
      if dropped(width, height, stack, turned, left) is some(next) { stacks.push_unique(next) }
    }

    turned = turned_clockwise(turned)
  }

  stacks
}

pub fn bits_of(stack: Grid) -> u64 {
  var bits: u64 = 0
  for at, is_filled in stack.flatten() { bits |= u64(is_filled) << at }
  bits
}

pub data Rules {
  width: Int,
  height: Int,
  drawings: List<Text>,
  rule: Rule,
  preview: Int,
  has_hold: Bool,
  spared: List<u8> = [],
  above: Int = 0,
}

// `history` has only as many of the latest pieces as the rule needs.
type Position { stack: Grid, history: List<u8>, queue: List<u8> = [], held: u8? = none }

// A position that the player can choose, and how many pieces drop on the way.
type Way { next: Position, drops: Int }

fn shortened(rules: Rules, history: [u8]) -> List<u8> {
  match rules.rule {
    :free => []
    :no_repeat => copy history.last_items(1)
    :bag => history.last_items(history.size % rules.drawings.size).sorted()
    :cycle(order) => copy history.last_items(history.size % order.size)
  }
}

// The dealer keeps back the spared pieces from a high stack, unless it has no others.
fn offers(rules: Rules, position: Position) -> List<u8> {
  allowed = next_pieces(rules.rule, rules.drawings.size, position.history)
  kind = allowed.filter(piece => position.stack.size <= rules.above or not rules.spared.has(piece))
  if kind.is_empty() { allowed } else { kind }
}

fn ways(rules: Rules, position: Position, dealt: u8) -> List<Way> {
  var next = Position {
    ..position,
    history: shortened(rules, position.history + [dealt]),
    queue: position.queue + [dealt],
  }

  if next.queue.size <= rules.preview { return [Way { next, drops: 0 }] }
  in_play = next.queue.remove(0)
  if not rules.has_hold { return dropping(rules, next, in_play) }
  holding = Position { ..next, held: in_play }
  dropping(rules, next, in_play)
    + if position.held is some(held) {
      dropping(rules, holding, held)
    } else {
      [Way { next: holding, drops: 0 }]
    }
}

fn dropping(rules: Rules, position: Position, piece: u8) -> List<Way> {
  outcomes(rules.width, rules.height, position.stack, grid_of(rules.drawings[piece]))
    .map(stack => Way { next: Position { ..position, stack }, drops: 1 })
}

// `round` is the fewest deals in which the dealer can end the game, and `pieces` is the fewest
// pieces dropped. Both are none if it can't.
pub data Fate { stack: u64, round: Int?, pieces: Int? }

// For each position and each piece that may be offered, the player's ways on, as the number of the
// next position and the pieces that drop.
type Graph = List<List<List<(Int, Int)>>>

// Lists the reachable states, from the start.
pub fn solve(rules: Rules) -> List<Fate> {
  var numbers = Map.of_pairs([(Position { stack: [], history: [] }, 0)]), graph = Graph()
  while graph.size < numbers.size {
    position = copy numbers.key_at(graph.size)
    graph.push(offers(rules, position).map(piece => {
      ways(rules, position, piece).map(way => {
        count = numbers.size
        (numbers.get_or_insert(way.next, count), way.drops)
      })
    }))
  }

  (rounds, pieces) = (shortest_games(graph, _ => 1), shortest_games(graph, drops => drops))
  numbers.map((position, at) => Fate {
    stack: bits_of(position.stack),
    round: rounds[at],
    pieces: pieces[at],
  })
}

// The least that the dealer can hold each game to, if a way on has this cost and losing costs 1.
fn shortest_games(graph: Graph, cost: fn(Int) -> Int) -> List<Int?> {
  var lengths = List<Int?>.filled(graph.size, none)
  loop {
    shorter = graph.map(
      offered => offered
        .filter_map(choices => {
          var longest = 1
          for (next, drops) in choices { longest = max(longest, (try lengths[next]) + cost(drops)) }
          longest
        })
        .min()
    )

    if shorter == lengths { return lengths }
    lengths = shorter
  }
}

// A small game for a test to generate.
pub data Sample {
  size: SampleSize,
  first: SamplePiece,
  second: SamplePiece,
  third: SamplePiece?,
  rule: SampleRule,
  aids: SampleAids,
  mercy: SampleMercy?,
}

// The rows wrap around at the well's height.
pub data SampleMercy { spared: SampleSpared, rows: u8 }

pub table SampleSpared | names: Str {
  first                | "0"
  second               | "1"
  both                 | "10"
}

pub table SampleSize | width: Int | height: Int {
  shaft              | 1          | 5
  thin               | 2          | 6
  low                | 3          | 2
  square             | 3          | 3
  tall               | 3          | 4
  wide               | 4          | 2
  roomy              | 4          | 3
}

pub table SamplePiece | drawing: Str {
  dot                 | "#"
  domino              | "##"
  bar                 | "###"
  corner              | "#./##"
  split               | "#./.#"
  o                   | "##/##"
  s                   | ".##/##."
  l                   | "..#/###"
  t                   | ".#./###"
}

pub table SampleRule | words: Str {
  free               | "any"
  no_repeat          | "no-repeat"
  bag                | "bag"
  cycle              | "cycle 001"
}

pub table SampleAids | preview: Int | has_hold: Bool {
  bare               | 0            | false
  hold               | 0            | true
  one_ahead          | 1            | false
  two_ahead          | 2            | false
  both               | 1            | true
  most               | 2            | true
}

pub fn Sample.rules(self) -> Rules {
  var drawings: List<Text> = [@first.drawing, @second.drawing]
  if @third is some(third) { drawings.push(third.drawing) }
  rule: Rule = match @rule {
    :free => :free
    :no_repeat => :no_repeat
    :bag => :bag
    :cycle => :cycle([0, 0, 1])
  }

  Rules {
    width: @size.width,
    height: @size.height,
    drawings,
    rule,
    preview: @aids.preview,
    has_hold: @aids.has_hold,
    spared: (@mercy?.spared.names else "").bytes.map(name => name - '0'),
    above: (@mercy?.rows else 0) % (@size.height + 1),
  }
}

// The same game, as a game file.
pub fn Sample.description(self) -> Text {
  var text = "well {@size.width} x {@size.height}\ndeal {@rule.words}\n"
  if @aids.preview > 0 { text.add("preview {@aids.preview}\n") }
  if @aids.has_hold { text.add("hold\n") }
  if @mercy is some(mercy) {
    text.add("mercy {mercy.spared.names} above {@rules().above}\n")
  }

  for name, drawing in @rules().drawings { text.add("piece {name} {drawing}\n") }
  text
}
