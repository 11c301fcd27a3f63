const small = Well { width: 4, height: 4 }

fn offers_on(drawing: Str, mercy: Mercy, allowed: PieceSet) -> PieceSet {
  mercy.offers(small, small.read(drawing) else panic("a test's drawing is wrong"), allowed)
}

test "a stack is as high as its highest cell, whatever is under that" {
  (drawing, height) = each(
    ("-", 0),
    ("#...", 1),
    (".###", 1),
    ("#.../....", 2),
    ("...#/###./###.", 3),
    ("...#/..../..../....", 4),
  )

  above = each(0..=4)
  expect offers_on(drawing, Mercy { pieces: 0b110, above }, 0b111)
    == if height > above { 0b001 } else { 0b111 }
}

test "mercy adds nothing to what the rule allows, and gives way if it would leave nothing" {
  mercy = Mercy { pieces: 0b0110, above: 0 }
  expect offers_on("#...", mercy, 0b1010) == 0b1000
  allowed: PieceSet = each(0b0010, 0b0110)
  expect offers_on("#...", mercy, allowed) == allowed
}

test "a stack may reach the word's last bit" {
  well = each(Well { width: 1, height: 64 }, Well { width: 32, height: 2 })
  expect Mercy { pieces: 1, above: well.height }.offers(well, 1 << 63, 0b11) == 0b11
  expect Mercy { pieces: 1, above: well.height - 1 }.offers(well, 1 << 63, 0b11) == 0b10
}
