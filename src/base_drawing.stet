// Converts between a base and the last rows of a stack's drawing, by tables.
import ./ledger { Base, BaseBits }
import ./well { Cells, Width }

// This many bytes of text are handled at once, and a base's drawing has to fit in them.
pub const window_size = 32

// A bit for each byte of a drawing that's a `#`.
pub type Marks = u32

// Each table has a row for each byte of what it converts from.
pub type BaseDrawing {
  pub readonly size: Size,
  pub readonly base_cells: Cells,
  pub readonly all_cells: Marks = 0,
  marks: [[Marks; 256]; 3] = [[0; 256]; 3],
  cells: [[u32; 256]; 4] = [[0; 256]; 4],
}

pub fn BaseDrawing.new(width: Width, base_bits: BaseBits) -> BaseDrawing {
  rows = base_bits / width
  var drawing = BaseDrawing {
    size: max(rows * (width + 1) - 1, 0),
    base_cells: (u64(1) << base_bits) - 1,
  }

  if drawing.size > window_size { panic("a base's drawing is too long") }
  for cell in 0..base_bits {
    position = (rows - 1 - cell / width) * (width + 1) + cell % width
    drawing.all_cells |= u32(1) << position
    for byte in 0..256 {
      drawing.marks[cell / 8][byte] |= u32((byte >> (cell % 8)) & 1) << position
      drawing.cells[position / 8][byte] |= u32((byte >> (position % 8)) & 1) << cell
    }
  }

  drawing
}

pub inline fn BaseDrawing.marks_of(self, base: Base) -> Marks {
  var marks: Marks = 0
  for k in 0..3 { marks |= @marks[k][u8.wrap(base >> (8 * k))] }
  marks
}

// It ignores marks that aren't at cells.
pub inline fn BaseDrawing.base_of(self, marks: Marks) -> Base {
  var base: u32 = 0
  for k in 0..4 { base |= @cells[k][u8.wrap(marks >> (8 * k))] }
  base
}
