import ./game { Choice, State, start }

fn mistake_in(text: Str) -> Mistake? {
  _ = read(text) catch mistake { return mistake }
  none
}

test "the lines may come in any order, among comments" {
  game = read("deal cycle SdS\r\n\n  # A domino.\npiece d ##\npieces ZS\nwell 4 x 6\n")
  expect game.well == Well { width: 4, height: 6 }
  expect game.pieces.map(piece => piece.name) == "dZS".bytes
  expect game.pieces[0].placements.size == 7
  expect game.dealer == Dealer { rule: :cycle([2, 0, 2]), piece_count: 3 }
}

test "a game that was read can be played" {
  game = read("well 3 x 2\npieces O\npiece d #/#\nno turning\ndeal bag")
  square = Choice { placement: 0 }
  expect game.pieces[1].placements.size == 3
  half = State { stack: 0b011_011, memory: 1 }
  expect game.after(start, 0, square) == half
  expect game.after(half, 1, Choice { placement: 2 }) == start
  expect game.after(half, 1, Choice { placement: 1 }) is none
}

test "a game may have a preview, a hold, both or neither" {
  (preview, hold) = (each(0..=6), each("", "hold\n", "hold\nhold\n"))
  expect read("{hold}well 4 x 4\npreview {preview}\npieces O\ndeal any").aids
    == Aids { preview, has_hold: not hold.is_empty() }
  expect read("well 4 x 4\npieces O\ndeal any").aids == Aids { preview: 0, has_hold: false }
  expect mistake_in("preview {preview}\npreview {each(0, 1)}")
    == Mistake { problem: :repeated_line, line_number: 2 }
}

test "a mercy line may come anywhere, and name any of the game's pieces" {
  above = each(0..=6)
  var lines: List<Text> = ["well 4 x 6", "pieces ISZ", "deal bag", "piece 7 ##"]
  expect read(lines.join("\n")).mercy == Mercy { pieces: 0, above: 0 }
  lines.insert(each(0..=4), "mercy {each("S7", "7S", "S7S")} above {above}")
  expect read(lines.join("\n")).mercy == Mercy { pieces: 0b1010, above }
}

test "a mistake is reported with its line" {
  (line, problem) = each(
    ("well 4 by 6", Problem.unknown_line),
    ("deal any", Problem.repeated_line),
    ("well 0 x 6", Problem.bad_size),
    ("well 4 x 0", Problem.bad_size),
    ("well 33 x 1", Problem.bad_size),
    ("well 5 x 13", Problem.bad_size),
    ("well 4 x 99999999999999999999", Problem.bad_size),
    ("pieces IX", Problem.no_tetromino),
    ("piece ab ##", Problem.bad_name),
    ("piece - ##", Problem.bad_name),
    ("piece O ##", Problem.repeated_name),
    ("piece d #/##", Problem.bad_drawing),
    ("preview 7", Problem.bad_preview),
    ("preview -1", Problem.bad_preview),
    ("preview 99999999999999999999", Problem.bad_preview),
    ("preview", Problem.unknown_line),
    ("hold 1", Problem.unknown_line),
    ("mercy O", Problem.unknown_line),
    ("mercy above 2", Problem.unknown_line),
    ("mercy O below 2", Problem.unknown_line),
    ("mercy S Z above 2", Problem.unknown_line),
  )

  expect mistake_in("pieces O\ndeal any\n{line}") == Mistake { problem, line_number: 3 }
}

test "a rule that can't be followed is reported with its line" {
  (rule, problem) = each(
    ("", Problem.unknown_rule),
    ("cycle", Problem.unknown_rule),
    ("cycle OS", Problem.unknown_piece),
    ("no-repeat", Problem.cannot_deal),
  )

  expect mistake_in("well 4 x 4\ndeal {rule}\npieces O") == Mistake { problem, line_number: 2 }
}

test "a mistake in the mercy line is reported there, even if only later lines show it" {
  (line, problem) = each(
    ("mercy OT above 2", Problem.unknown_mercy),
    ("mercy o above 2", Problem.unknown_mercy),
    ("mercy O above 5", Problem.bad_mercy),
    ("mercy O above 65", Problem.bad_mercy),
    ("mercy O above -1", Problem.bad_mercy),
    ("mercy O above two", Problem.bad_mercy),
    ("mercy O above 99999999999999999999", Problem.bad_mercy),
  )

  expect mistake_in("deal any\n{line}\nwell 4 x 4\npieces OS")
    == Mistake { problem, line_number: 2 }
  expect mistake_in("mercy O above 2\nmercy {each("O", "S")} above 2")
    == Mistake { problem: :repeated_line, line_number: 2 }
}

test "a game needs one well, some pieces and a rule" {
  expect mistake_in("") == Mistake { problem: :missing_well }
  expect mistake_in("well 4 x 4\nwell 4 x 4") == Mistake { problem: :repeated_line, line_number: 2 }
  expect mistake_in("well 4 x 4\ndeal any") == Mistake { problem: :missing_piece }
  expect mistake_in("well 4 x 4\npieces O") == Mistake { problem: :missing_rule }
}

test "a damaged game is read or refused, without a panic" (position: u8, byte: u8) {
  var text = copy "well 4 x 6\npieces SZ\npiece d #./.#\nno turning\ndeal cycle SdZ\n".bytes
  text[position % text.size] = byte
  _ = mistake_in(text.utf8_lossy())
}

test "a game may have as many pieces and placements as there can be" {
  names = "ABCDEFGHIJKLMNOPQRSTUVWXYZabcdefghijklmnopqrstuvwxyz0123456789"
  lines = names.bytes.map(name => "piece {Char(name)} #./##\n").join("")
  game = read("well 32 x 2\ndeal any\n{lines}")
  expect game.pieces.size == 62 and game.pieces.all(piece => piece.placements.size == 124)
}

test "a state may fill its word, but no more" {
  expect mistake_in("well 8 x 8\npieces SZ\ndeal any") is none
  expect mistake_in("well 8 x 8\npieces SZ\ndeal cycle SZ") == Mistake { problem: :too_large }
  expect mistake_in("well 3 x 19\npieces IOTSZJL\ndeal bag") is none
  expect mistake_in("well 2 x 29\npieces IOTSZJL\ndeal bag") == Mistake { problem: :too_large }
}

test "the queue and the hold may fill the word, but no more" {
  (height, rest) = each(
    (36, "pieces IOTSZJL\ndeal bag\npreview 6\nhold"),
    (60, "pieces IOTSZJL\npiece x #\ndeal any\nhold"),
    (58, "pieces IOTS\ndeal any\npreview 2"),
    (63, "pieces I\ndeal any\npreview 1"),
  )

  expect mistake_in("well 1 x {height}\n{rest}") is none
  expect mistake_in("well 1 x {height + 1}\n{rest}") == Mistake { problem: :no_room_for_aids }
}

test "mercy takes none of the word" {
  expect mistake_in("well 1 x 64\npieces IO\ndeal any\nmercy O above {each(0, 64)}") is none
  expect mistake_in("well 3 x 19\npieces IOTSZJL\ndeal bag\nmercy SZ above 9") is none
}

// What may come between two rows of a drawing.
table Joint | text: Str {
  slash     | "/"
  line_end  | "\n"
  indented  | "\n        "
  windows   | " \r\n\t"
  trailing  | "/\n"
  leading   | "\n /"
}

test "however its rows are laid out, a piece is read whole or refused" (
  first: [Bool; 3],
  others: List<(Joint, [Bool; 3])>,
) {
  var laid_out = row_of(first), joined = row_of(first)
  for (joint, cells) in others {
    laid_out.add(joint.text + row_of(cells))
    joined.add("/" + row_of(cells))
  }

  game = read("well 4 x 8\npiece x {laid_out}\ndeal any") catch _ {
    expect laid_out != joined or not joined.contains("#")
    return
  }

  expect game == read("well 4 x 8\npiece x {joined}\ndeal any")
}

fn row_of(cells: [Bool]) -> Text {
  cells.map(cell => if cell { "#" } else { "." }).join("")
}

test "a comment is refused just if it could be the next row of a piece" {
  (comment, could_be_a_row) = each(
    ("#", true),
    (" \t##. \r", true),
    ("#./##/", true),
    ("", false),
    (" \t", false),
    ("# #", false),
    ("##-##", false),
    ("## the second row", false),
  )

  lines: List<Text> = [
    "well 4 x 4", "piece V #./##", "", "pieces I", " piece d ## ", "# A domino.", "deal any",
  ]
  at = each(0..=7)
  text = (lines[..at] + [comment] + lines[at..]).join("\n")
  if could_be_a_row and at is 2 | 5 {
    expect mistake_in(text)?.line_number == at + 1
  } else {
    expect read(text) == read(lines.join("\n"))
  }
}
