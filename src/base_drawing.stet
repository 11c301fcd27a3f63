// Converts between a base and the last rows of a stack's drawing, by tables.
part proofs/base_drawing

import ./ledger { Base, BaseBits }
import ./well { Cells, Well, has, word_bits }

// This many bytes of text are handled at once, and a base's drawing has to fit in them.
pub const window_size = 32

// A bit for each byte of a drawing that's a `#`.
pub type Marks = u32

// Where a base's cells are in its drawing, which has `size` bytes.
pub data Layout { well: Well, base_bits: BaseBits, size: Size }
  where base_bits % well.width == 0, size == drawn_size(well, base_bits), size <= window_size

// Each table has a row for each byte of what it converts from.
pub type BaseDrawing {
  pub readonly layout: Layout,
  pub readonly base_cells: Cells,
  pub readonly all_cells: Marks,
  marks: [[Marks; 256]; 3],
  cells: [[u32; 256]; 4],
}
  claim @base_cells == (u64(1) << @layout.base_bits) - 1
  claim every at in 0..word_bits { has(@all_cells, at) == @layout.is_cell(at) }
  claim every k in 0..3 {
    every byte in 0..256 { @layout.are_marks(u32(byte) << (8 * k), @marks[k][byte]) }
  }
  claim every k in 0..4 {
    every byte in 0..256 { @layout.is_base(u32(byte) << (8 * k), @cells[k][byte]) }
  }

fn drawn_size(well: Well, base_bits: BaseBits) -> Size {
  max(base_bits / well.width * (well.width + 1) - 1, 0)
}

pub fn BaseDrawing.new(well: Well, base_bits: BaseBits) -> BaseDrawing {
  claim result.layout.well == well and result.layout.base_bits == base_bits

  layout = Layout { well, base_bits, size: drawn_size(well, base_bits) }
  var marks = [[u32(0); 256]; 3], cells = [[u32(0); 256]; 4]
  for k in 0..3 {
    for byte in 0..256 { marks[k][byte] = layout.marks_of(u32(byte) << (8 * k)) }
  }

  for k in 0..4 {
    for byte in 0..256 { cells[k][byte] = layout.base_of(u32(byte) << (8 * k)) }
  }

  BaseDrawing {
    layout,
    base_cells: (u64(1) << base_bits) - 1,
    all_cells: layout.marks_of(u32.max_value()),
    marks,
    cells,
  }
}

fn Layout.position_of(self, cell: Int) -> Int {
  require 0 <= cell < @base_bits
  claim @is_cell(result) and @cell_at(result) == cell
  claim every at in 0..window_size {
    if @is_cell(at) and @cell_at(at) == cell { at == result }
  }

  (@base_bits / @well.width - 1 - cell / @well.width) * (@well.width + 1) + cell % @well.width
}

fn Layout.marks_of(self, base: Base) -> Marks {
  claim @are_marks(base, result)

  var marks: Marks = 0
  for cell in 0..@base_bits {
    invariant every at in 0..word_bits {
      has(marks, at) == (@is_cell(at) and @cell_at(at) < cell and has(base, @cell_at(at)))
    }

    position = @position_of(cell)
    marks |= ((base >> cell) & 1) << position
  }

  marks
}

fn Layout.base_of(self, marks: Marks) -> Base {
  claim @is_base(marks, result)

  var base: Base = 0
  for cell in 0..@base_bits {
    invariant every at in 0..word_bits { at < cell or not has(base, at) }
    invariant every at in 0..window_size {
      if @is_cell(at) and @cell_at(at) < cell { has(base, @cell_at(at)) == has(marks, at) }
    }

    position = @position_of(cell)
    base |= ((marks >> position) & 1) << cell
  }

  base
}

pub inline fn BaseDrawing.marks_of(self, base: Base) -> Marks {
  claim @layout.are_marks(base, result)

  @marks[0][u8.wrap(base)] | @marks[1][u8.wrap(base >> 8)] | @marks[2][u8.wrap(base >> 16)]
}

// It ignores marks that aren't at cells.
pub inline fn BaseDrawing.base_of(self, marks: Marks) -> Base {
  claim @layout.is_base(marks, result)

  (first, second) = (@cells[0][u8.wrap(marks)], @cells[1][u8.wrap(marks >> 8)])
  (third, fourth) = (@cells[2][u8.wrap(marks >> 16)], @cells[3][u8.wrap(marks >> 24)])
  first | second | third | fourth
}

// The rest is the words that the claims use.

// The last bytes of the drawing of any stack that has this base.
pub spec fn Layout.picture(self, base: Cells) -> [u8] {
  range_list(0, @size).map(at => @well.symbol(base, @size - 1 - at))
}

// The line with another base drawn at `at`.
pub spec fn Layout.redrawn(self, line: [u8], at: Int, base: Cells) -> [u8] {
  if 0 <= at <= line.size - @size { line[..at] + @picture(base) + line[at + @size..] } else { line }
}

// Whether that byte of the picture is a cell, and not a slash.
pub spec fn Layout.is_cell(self, at: Int) -> Bool {
  0 <= at < @size and at % (@well.width + 1) != @well.width
}

pub spec fn Layout.cell_at(self, at: Int) -> Int {
  opaque

  claim if @is_cell(at) { 0 <= result < @base_bits } by { a_place_has_a_cell(self, at) }

  (@base_bits / @well.width - 1 - at / (@well.width + 1)) * @well.width + at % (@well.width + 1)
}

pub spec fn Layout.are_marks(self, base: Base, marks: Marks) -> Bool {
  every at in 0..word_bits { has(marks, at) == (@is_cell(at) and has(base, @cell_at(at))) }
}

pub spec fn Layout.is_base(self, marks: Marks, base: Base) -> Bool {
  (every at in 0..word_bits { at < @base_bits or not has(base, at) })
    and every at in 0..window_size {
      if @is_cell(at) { has(base, @cell_at(at)) == has(marks, at) }
    }
}
