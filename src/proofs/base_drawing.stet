// The lemmas behind the claims in base_drawing.stet.
part of base_drawing

proof fn a_place_has_a_cell(layout: Layout, at: Int) {
  spec (width, rows) = (layout.well.width, layout.base_bits / layout.well.width)
  claim if layout.is_cell(at) {
    0 <= at / (width + 1) < rows
      and 0 <= (rows - 1 - at / (width + 1)) * width + at % (width + 1) < layout.base_bits
  }
}

pub proof fn what_a_picture_has(layout: Layout, base: Cells) {
  claim every at, byte in layout.picture(base) {
    byte
      == if not layout.is_cell(at) {
        '/'
      } else if has(base, layout.cell_at(at)) {
        '#'
      } else {
        '.'
      }
  } by {
    (width, rows) = (layout.well.width, layout.base_bits / layout.well.width)
    (row, column) = (rows - 1 - at / (width + 1), at % (width + 1))
    prove row >= 0 and (column < width or row > 0)
  }
}

// The base is drawn in the last bytes, and the top in the others.
pub proof fn a_symbol_of_the_top_or_the_base(layout: Layout, top: Cells, base: Cells, back: Int) {
  spec base_cells = (u64(1) << layout.base_bits) - 1

  require top & base_cells == 0, base <= base_cells, back >= 0

  claim layout.well.symbol(top | base, back)
    == layout.well.symbol(if back < layout.size { base } else { top }, back)

  prove every at in 0..word_bits {
    has(top | base, at) == has(if at < layout.base_bits { base } else { top }, at)
  }
}
