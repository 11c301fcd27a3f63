const small = Well { width: 4, height: 4 }

fn cells(drawing: Str) -> Cells { small.read(drawing) else panic("a test's drawing is wrong") }

fn after(stack: Str, piece: Str) -> Text? {
  landing = try small.drop(cells(stack), cells(piece))
  var drawing = ""
  small.draw(landing.stack, edit drawing)
  drawing
}

const square = "##../##../..../...."
const upright = "...#/...#/...#/...#"

test "a piece falls until it meets the floor or a cell" {
  expect after("-", square) == "##../##.."
  expect after(".#..", square) == "##../##../.#.."
}

test "a piece doesn't reach a gap that's covered" {
  expect after("#.../..../..../....", ".#../##../..../....") is none
  expect after("#.../..##/..##", "#.../..../..../....") == "#.../#.../..##/..##"
}

test "full rows disappear, and the rows between them move down whole" {
  expect after("###./#.#./###.", upright) == "...#/#.##"
  expect after("###./###./###./###.", upright) == "-"
}

test "a piece that sticks out loses, even if it would fill a row" {
  expect after("..##/#.##/#.##/#.##", square) is none
}

test "a well may use every bit of the word" {
  tall = Well { width: 1, height: 64 }
  expect tall.drop(0, 1 << 63) == Landing { piece: 1, stack: 0, rows_cleared: 1 }

  wide = Well { width: 32, height: 2 }
  expect wide.drop(0x7fff_ffff_0000_0001, 1 << 63)?.stack == 0x7fff_ffff_8000_0001
  expect wide.drop(0x7fff_ffff_8000_0001, 1 << 63)?.stack == 0x8000_0001
}

test "a drawing reads back" (stack: u16) {
  var drawing = ""
  small.draw(stack, edit drawing)
  expect small.read(drawing) == u64(stack)
}

test "a drawing has to fit the well" {
  expect small.read(each("", "###", "#####", "#..x", "#.../", "#.../#.../#.../#.../#...")) is none
}

fn plain_read(well: Well, drawing: [u8]) -> Cells? {
  if drawing == "-".bytes { return 0 }
  var stack: Cells = 0, rows = 0
  for row in drawing.split('/') {
    if row.size != well.width or rows == well.height { return none }
    stack <<= well.width
    for column, symbol in row {
      if symbol is not '#' | '.' { return none }
      stack |= u64(symbol == '#') << column
    }

    rows += 1
  }

  stack
}

test "every short text is read as the plain way reads it" {
  (well, size) = (Well { width: each(1, 2, 3), height: 2 }, each(0..=8))
  for choices in 0..1 << (2 * size) {
    text = List.filled_by(size, at => "#./-"[(choices >> (2 * at)) & 3])
    expect well.read(text) == plain_read(well, text)
  }
}
