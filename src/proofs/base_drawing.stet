// The lemmas behind the claims in base_drawing.stet.
part of base_drawing

proof fn a_place_has_a_cell(layout: Layout, at: Int) {
  spec (width, rows) = (layout.well.width, layout.base_bits / layout.well.width)
  claim if layout.is_cell(at) {
    0 <= at / (width + 1) < rows
      and 0 <= (rows - 1 - at / (width + 1)) * width + at % (width + 1) < layout.base_bits
  }
}

proof fn a_cell_has_a_place(layout: Layout, cell: Int) {
  require 0 <= cell < layout.base_bits

  spec (width, rows) = (layout.well.width, layout.base_bits / layout.well.width)
  spec position = (rows - 1 - cell / width) * (width + 1) + cell % width
  claim layout.is_cell(position) and layout.cell_at(position) == cell
  claim every at in 0..window_size {
    if layout.is_cell(at) and layout.cell_at(at) == cell { at == position }
  } by {
    a_place_has_a_cell(layout, at)
    unfold layout.cell_at(at)
    dividing(cell, width, rows - 1 - at / (width + 1), at % (width + 1))
  }

  prove cell / width < rows
  dividing(position, width + 1, rows - 1 - cell / width, cell % width)
  unfold layout.cell_at(position)
}

proof fn setting_a_bit(word: u32, to: Int, source: u32, from: Int) {
  require 0 <= to < 32, 0 <= from < 32
  claim every at in 0..word_bits {
    has(word | (((source >> from) & 1) << to), at)
      == (has(word, at) or (at == to and has(source, from)))
  }
}

proof fn one_byte(word: u32, k: Int) {
  require 0 <= k < 4
  claim every at in 0..word_bits {
    has(u32(u8.wrap(word >> (8 * k))) << (8 * k), at) == (8 * k <= at < 8 * k + 8 and has(word, at))
  }
}

proof fn joining_marks(layout: Layout, base: Base, first: Marks, second: Marks, third: Marks) {
  require layout.are_marks(u32(u8.wrap(base)), first)
  require layout.are_marks(u32(u8.wrap(base >> 8)) << 8, second)
  require layout.are_marks(u32(u8.wrap(base >> 16)) << 16, third)
  claim layout.are_marks(base, first | second | third)

  one_byte(base, 0)
  one_byte(base, 1)
  one_byte(base, 2)
  prove every at in 0..word_bits {
    has(first | second | third, at) == (has(first, at) or has(second, at) or has(third, at))
  }
}

proof fn joining_cells(
  layout: Layout,
  marks: Marks,
  first: Base,
  second: Base,
  third: Base,
  fourth: Base,
) {
  require layout.is_base(u32(u8.wrap(marks)), first)
  require layout.is_base(u32(u8.wrap(marks >> 8)) << 8, second)
  require layout.is_base(u32(u8.wrap(marks >> 16)) << 16, third)
  require layout.is_base(u32(u8.wrap(marks >> 24)) << 24, fourth)
  claim layout.is_base(marks, first | second | third | fourth)

  one_byte(marks, 0)
  one_byte(marks, 1)
  one_byte(marks, 2)
  one_byte(marks, 3)
  prove every at in 0..word_bits {
    has(first | second | third | fourth, at)
      == (has(first, at) or has(second, at) or has(third, at) or has(fourth, at))
  }
}

pub proof fn what_a_picture_has(layout: Layout, base: Cells) {
  claim every at, byte in layout.picture(base) {
    byte
      == if not layout.is_cell(at) {
        '/'
      } else if has(base, layout.cell_at(at)) {
        '#'
      } else {
        '.'
      }
  } by {
    (width, rows) = (layout.well.width, layout.base_bits / layout.well.width)
    (row, column) = (rows - 1 - at / (width + 1), at % (width + 1))
    prove row >= 0 and (column < width or row > 0)
    a_symbol(layout.well, base, row, column)
    prove layout.size - 1 - at == row * (width + 1) + width - 1 - column
    unfold layout.cell_at(at)
  }
}

// The base is drawn in the last bytes, and the top in the others.
pub proof fn a_symbol_of_the_top_or_the_base(layout: Layout, top: Cells, base: Cells, back: Int) {
  spec base_cells = (u64(1) << layout.base_bits) - 1

  require top & base_cells == 0, base <= base_cells, back >= 0

  claim layout.well.symbol(top | base, back)
    == layout.well.symbol(if back < layout.size { base } else { top }, back)

  (width, rows) = (layout.well.width, layout.base_bits / layout.well.width)
  (row, from_the_right) = (back / (width + 1), back % (width + 1))
  prove every at in 0..word_bits {
    has(top | base, at) == has(if at < layout.base_bits { base } else { top }, at)
  }

  if from_the_right < width {
    prove (back < layout.size) == (row < rows) by { cases row < rows }
    prove (row * width + width - 1 - from_the_right < layout.base_bits) == (row < rows) by {
      cases row < rows
    }
  }

  unfold layout.well.symbol(top | base, back)
  unfold layout.well.symbol(top, back)
  unfold layout.well.symbol(base, back)
}
