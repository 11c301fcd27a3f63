// Reads the description of a game. README.md has the format.
import ./dealer { Dealer, PieceCount, PieceSet, Rule, can_deal }
import ./game { Game, find_piece, fits_in_a_word }
import ./hand { Aids, QueueSize }
import ./mercy { Mercy, RowCount }
import ./piece { Piece, Shape, tetromino_drawing }
import ./well { Height, Well, Width, word_bits }

pub table Problem  | message: Str {
  unknown_line     | "expected `well W x H`, `pieces NAMES`, `piece NAME DRAWING`, `no turning`, `deal RULE`, `preview N`, `hold` or `mercy NAMES above N`"
  repeated_line    | "this has been said already"
  bad_size         | "a well is 1 to 32 wide, at least 1 high, and has at most 64 cells"
  no_tetromino     | "the tetrominoes are I, O, T, S, Z, J and L"
  bad_name         | "a piece's name is one letter or digit"
  repeated_name    | "two pieces have the same name"
  bad_drawing      | "draw a piece with # and ., in rows of one length, as in .##/##."
  split_drawing    | "a piece is drawn on one line, with its rows joined by `/`, as in .##/##."
  unknown_rule     | "expected `deal any`, `deal no-repeat`, `deal bag` or `deal cycle NAMES`"
  unknown_piece    | "the cycle names a piece that the game doesn't have"
  cannot_deal      | "no-repeat needs at least two pieces"
  bad_preview      | "a preview has 0 to 6 pieces"
  unknown_mercy    | "mercy names a piece that the game doesn't have"
  bad_mercy        | "mercy's number is from 0 to the well's height"
  missing_well     | "there's no `well` line"
  missing_piece    | "there are no pieces"
  missing_rule     | "there's no `deal` line"
  too_large        | "the well's cells and the dealer's memory don't fit in 64 bits"
  no_room_for_aids | "the queue and the hold don't fit in 64 bits with the well's cells and the dealer's memory"
}

// There's no line number if the fault is in the game as a whole.
pub data Mistake { problem: Problem, line_number: Int? = none }

// What the lines have said so far. They may come in any order, so names of pieces are kept as text.
type Draft {
  well: Well? = none,
  shapes: Map<u8, Shape> = Map(),
  may_turn: Bool = true,
  preview: QueueSize? = none,
  has_hold: Bool = false,
  rule: List<Text>? = none,
  rule_line: Int = 0,
  mercy: MercyLine? = none,
}

type MercyLine { names: Text, above: RowCount, line_number: Int }

pub fn read(text: Str) -> Game {
  var draft = Draft {}
  lines = text.lines()
  for index, line in lines {
    if index > 0 and continues_a_drawing(lines[index - 1], line) {
      fail Mistake { problem: :split_drawing, line_number: index + 1 }
    }

    if is_comment(line) { continue }
    draft.add(line.words().list(), index + 1) catch problem {
      fail Mistake { problem, line_number: index + 1 }
    }
  }

  draft.finish()
}

// Such a line mustn't pass for a comment, or the piece would lose its other rows.
fn continues_a_drawing(previous: Str, line: Str) -> Bool {
  previous.words().first() == "piece"
    and line.words().list() is [word]
    and word.bytes.all(symbol => symbol is '#' | '.' | '/')
}

pub fn is_comment(line: [u8]) -> Bool {
  claim result == (line.word_list().is_empty() or line.word_list()[0].first() == '#')

  line.trim_start().first() is none | some('#')
}

fn Draft.add(edit self, words: [Str], line_number: Int) {
  match words {
    ["well", width, "x", height] => {
      if @well is not none { fail Problem.repeated_line }
      @well = read_size(width, height) else fail Problem.bad_size
    }
    ["pieces", names] => for name in names.bytes {
      @add_piece(name, tetromino_drawing(name) else fail Problem.no_tetromino)
    }
    ["piece", name, drawing] => {
      if name.size != 1 or not (name[0].is_letter() or name[0].is_digit()) { fail Problem.bad_name }
      @add_piece(name[0], drawing)
    }
    ["no", "turning"] => @may_turn = false
    ["preview", size] => {
      if @preview is not none { fail Problem.repeated_line }
      number = size.parse_digits(10) else fail Problem.bad_preview
      @preview = QueueSize.of(number) else fail Problem.bad_preview
    }
    ["hold"] => @has_hold = true
    ["mercy", names, "above", rows] => {
      if @mercy is not none { fail Problem.repeated_line }
      number = rows.parse_digits(10) else fail Problem.bad_mercy
      above = RowCount.of(number) else fail Problem.bad_mercy
      @mercy = MercyLine { names, above, line_number }
    }
    ["deal", ..] => {
      if @rule is not none { fail Problem.repeated_line }
      @rule = words[1..].map(word => "{word}")
      @rule_line = line_number
    }
    else => fail Problem.unknown_line
  }
}

fn Draft.add_piece(edit self, name: u8, drawing: Str) {
  // The piece has the cells that are drawn, and no other piece changes.
  claim if succeeds {
    @shapes.get(name) is some(shape) and shape.is_drawn_by(drawing)
  }

  claim every other, shape in old @shapes { @shapes.get(other) == shape }

  if @shapes.has(name) { fail Problem.repeated_name }
  @shapes[name] = Shape.read(drawing) else fail Problem.bad_drawing
}

fn read_size(width_text: Str, height_text: Str) -> Well? {
  width = try Width.of(try width_text.parse_digits(10))
  height = try Height.of(try height_text.parse_digits(10))
  if width * height <= word_bits { Well { width, height } } else { none }
}

fn Draft.finish(self) -> Game {
  claim if succeeds { result.well == @well }
  claim if succeeds {
    result.aids == Aids { preview: @preview else 0, has_hold: @has_hold }
  }

  // Each piece can be dropped in just the ways that its shape can.
  claim if succeeds {
    result.pieces.size == @shapes.size and every at, piece in result.pieces {
      piece.name == @shapes.key_at(at)
        and @shapes.value_at(at).has_placements(result.well, @may_turn, piece.placements)
    }
  }

  well = @well else fail Mistake { problem: :missing_well }
  pieces =
    @shapes.map((name, shape) => Piece { name, placements: shape.placements(well, @may_turn) })
  if pieces.is_empty() { fail Mistake { problem: :missing_piece } }
  rule = @rule else fail Mistake { problem: :missing_rule }
  dealer = read_dealer(rule, pieces) catch problem {
    fail Mistake { problem, line_number: @rule_line }
  }

  if not fits_in_a_word(well, dealer, Aids {}) { fail Mistake { problem: :too_large } }
  aids = Aids { preview: @preview else 0, has_hold: @has_hold }
  if not fits_in_a_word(well, dealer, aids) { fail Mistake { problem: :no_room_for_aids } }
  mercy = if @mercy is some(line) { line.read(well, pieces) } else { Mercy {} }
  Game { well, pieces, dealer, aids, mercy }
}

fn MercyLine.read(self, well: Well, pieces: [Piece]) -> Mercy {
  if @above > well.height {
    fail Mistake { problem: :bad_mercy, line_number: @line_number }
  }

  var named: PieceSet = 0
  for name in @names.bytes {
    piece = find_piece(pieces, name)
      else fail Mistake { problem: :unknown_mercy, line_number: @line_number }
    named |= u64(1) << piece
  }

  Mercy { pieces: named, above: @above }
}

fn read_dealer(words: [Text], pieces: [Piece]) -> Dealer {
  rule: Rule = match words {
    ["any"] => :free
    ["no-repeat"] => :no_repeat
    ["bag"] => :bag
    ["cycle", names] =>
      :cycle(names.bytes.map(name => { find_piece(pieces, name) else fail Problem.unknown_piece }))
    else => fail Problem.unknown_rule
  }

  piece_count = PieceCount.of(pieces.size) else panic("each piece has a name of its own")
  if not can_deal(rule, piece_count) { fail Problem.cannot_deal }
  Dealer { rule, piece_count }
}
