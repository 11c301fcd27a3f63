test "a base's marks are the cells of its drawing, and give the base back" (bits: u32) {
  (width, rows) = each((1, 9), (2, 9), (4, 4), (6, 3), (18, 1), (30, 0))
  well = Well { width, height: rows + 1 }
  drawing = BaseDrawing(well, rows * width)
  base = u32(bits & drawing.base_cells)
  var text = ""
  well.draw((u64(1) << (rows * width)) | base, edit text)
  marks = drawing.marks_of(base)
  for at, byte in text.bytes.last_items(drawing.layout.size) {
    expect ((marks >> at) & 1 == 1) == (byte == '#')
    expect ((drawing.all_cells >> at) & 1 == 1) == (byte != '/')
  }

  expect drawing.base_of(marks | ~drawing.all_cells) == base
}
