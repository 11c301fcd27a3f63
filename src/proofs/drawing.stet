// The proof that a stack's drawing reads back.
part of well

// Column `width` stands for the slash that follows the row.
pub proof fn a_symbol(well: Well, stack: Cells, row: Int, column: Int) {
  require 0 <= row, 0 <= column <= well.width, column < well.width or row > 0
  claim well.symbol(stack, row * (well.width + 1) + well.width - 1 - column)
    == if column == well.width {
      '/'
    } else if has(stack, row * well.width + column) {
      '#'
    } else {
      '.'
    }
}

pub proof fn the_highest_cell(cells: Cells) {
  claim cells == 0 or has(cells, cells.bit_width() - 1)
  claim every at in 0..word_bits { at < cells.bit_width() or not has(cells, at) }
}

pub proof fn a_stack_has_a_drawing(well: Well, stack: Cells) {
  require well.contains(stack)
  claim well.is_drawing(well.drawing(stack), stack)

  if stack != 0 {
    bits = stack.bit_width()
    rows = bits.ceil_div(well.width)
    the_highest_cell(stack)
    prove 1 <= rows <= well.height and bits <= rows * well.width
  }
}

pub proof fn a_drawing_shows_one_stack(well: Well, text: [u8], a: Cells, b: Cells) {
  claim if well.is_drawing(text, a) and well.is_drawing(text, b) { a == b }

  if well.is_drawing(text, a) and well.is_drawing(text, b) {
    if text[0] != '-' {
      rows = (text.size + 1) / (well.width + 1)
      prove every at in 0..rows * well.width { has(a, at) == has(b, at) } by {
        (row, column) = (at / well.width, at % well.width)
        a_symbol(well, a, row, column)
        a_symbol(well, b, row, column)
      }
    }
  }
}

spec fn Well.is_no_drawing(self, text: [u8]) -> Bool {
  every stack: Cells { not @is_drawing(text, stack) }
}

// Whether the text begins with so many rows, which show this stack.
spec fn Well.has_rows(self, text: [u8], rows: Int, stack: Cells) -> Bool {
  size = rows * (@width + 1) - 1
  (every at in rows * @width..word_bits { not has(stack, at) })
    and size <= text.size
    and (every at in 0..size { text[at] == @symbol(stack, size - 1 - at) })
    and (rows == 0 or size == text.size or text.get(size) == '/')
}

// Whether the stack is the one above it moved up a row, with the first few of these cells below.
spec fn Well.has_columns(self, row: [u8], columns: Int, above: Cells, stack: Cells) -> Bool {
  columns <= row.size
    and (every at in 0..columns { row[at] is '#' | '.' })
    and every at in 0..word_bits {
      has(stack, at) == if at < columns { row[at] == '#' } else { has(above, at - @width) }
    }
}

proof fn reading_a_cell(well: Well, text: [u8], row: Int, column: Int, above: Cells, stack: Cells) {
  spec from = row * (well.width + 1)

  require 0 <= row, 0 <= column < well.width, from + well.width <= text.size, text != "-"

  spec byte = text[from + column]
  claim if byte is not '#' | '.' {
    well.is_no_drawing(text)
  } else if well.has_columns(text[from..], column, above, stack) {
    well.has_columns(text[from..], column + 1, above, stack | (u64(byte == '#') << column))
  }
}

proof fn reading_a_row(well: Well, text: [u8], row: Int, above: Cells, stack: Cells) {
  spec from = row * (well.width + 1)

  require 0 <= row < well.height, from + well.width <= text.size, text != "-"

  claim if text.get(from + well.width) is some(separator) and separator != '/' {
    well.is_no_drawing(text)
  } else if well.has_rows(text, row, above)
      and well.has_columns(text[from..], well.width, above, stack) {
    well.has_rows(text, row + 1, stack)
  }

  if well.has_rows(text, row, above) and well.has_columns(text[from..], well.width, above, stack) {
    size = from + well.width
    prove every at in 0..size { text[at] == well.symbol(stack, size - 1 - at) }
  }
}
