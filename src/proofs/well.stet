// The lemmas behind the claims in well.stet.
part of well

// A fall and a cleared row both close a gap in the word, and so lose just the cells that were in
// the gap: none, or a row's worth.

proof fn counts_add_up(a: Cells, b: Cells, to: Int) {
  require a & b == 0, 0 <= to <= word_bits
  claim count_between(a | b, 0, to) == count_between(a, 0, to) + count_between(b, 0, to)

  if to > 0 {
    counts_add_up(a, b, to - 1)
    prove Int(has(a | b, to - 1)) == Int(has(a, to - 1)) + Int(has(b, to - 1)) by bits
  }
}

// Below `start`, the two are the same. From there up, `after` has what was `gap` bits higher.
spec fn closes_gap(before: Cells, after: Cells, start: Int, gap: Int) -> Bool {
  every at in 0..word_bits {
    has(after, at) == has(before, if at < start { at } else { at + gap })
  }
}

proof fn closing_a_gap(before: Cells, after: Cells, start: Int, gap: Int, to: Int) {
  require closes_gap(before, after, start, gap), 0 <= start, 0 <= gap, 0 <= to <= word_bits
  claim if to <= start { count_between(after, 0, to) == count_between(before, 0, to) }
  claim if to >= start {
    count_between(after, 0, to) + count_between(before, start, start + gap)
      == count_between(before, 0, to + gap)
  }

  if to > 0 { closing_a_gap(before, after, start, gap, to - 1) }
}

proof fn count_in_two_parts(cells: Cells, middle: Int, to: Int) {
  require 0 <= middle <= to
  claim count_between(cells, 0, to)
    == count_between(cells, 0, middle) + count_between(cells, middle, to)

  if to > middle { count_in_two_parts(cells, middle, to - 1) }
}

proof fn count_of_a_run(cells: Cells, from: Int, to: Int, is_filled: Bool) {
  require from <= to, every at in from..to { has(cells, at) == is_filled }
  decreases to - from
  claim count_between(cells, from, to) == if is_filled { to - from } else { 0 }

  if to > from { count_of_a_run(cells, from, to - 1, is_filled) }
}

proof fn only_the_gap_is_lost(before: Cells, after: Cells, start: Int, gap: Int) {
  require closes_gap(before, after, start, gap), 0 <= start <= word_bits, 0 <= gap
  claim count(after) + count_between(before, start, start + gap) == count(before)

  closing_a_gap(before, after, start, gap, word_bits)
  count_in_two_parts(before, word_bits, word_bits + gap)
  count_of_a_run(before, word_bits, word_bits + gap, false)
}

proof fn falling_keeps_cells(piece: Cells, width: Width) {
  require piece & ((u64(1) << width) - 1) == 0
  claim count(piece >> width) == count(piece)

  only_the_gap_is_lost(piece, piece >> width, 0, width)
  count_of_a_run(piece, 0, width, false)
}

proof fn full_row_takes_its_width(stack: Cells, start: Int, width: Width) {
  require 0 <= start <= word_bits - width
  require (stack >> start) & ((u64(1) << width) - 1) == (u64(1) << width) - 1
  claim count(without_row(stack, start, width)) + width == count(stack)

  only_the_gap_is_lost(stack, without_row(stack, start, width), start, width)
  count_of_a_run(stack, start, start + width, true)
}

// The shifts move a piece by whole rows.

pub proof fn same_cells_are_equal(a: Cells, b: Cells) {
  require every at in 0..word_bits { has(a, at) == has(b, at) }
  claim a == b
}

proof fn room_is_no_overlap(well: Well, stack: Cells, piece: Cells, moved: Cells, rows: Int) {
  require is_lowered(piece, moved, rows * well.width), rows <= 0
  claim well.has_room(stack, piece, rows) == (moved & stack == 0)
}

proof fn one_row_lower(well: Well, stack: Cells, piece: Cells, moved: Cells, rows: Int) {
  require is_lowered(piece, moved, rows * well.width), rows >= 0, well.has_room(stack, piece, rows)
  claim is_lowered(piece, moved >> well.width, (rows + 1) * well.width)
  claim well.has_room(stack, piece, rows + 1)
    == (moved & well.floor() == 0 and (moved >> well.width) & stack == 0)
}

// The rows are cleared from the top down, and those below `from` are still as they were.
spec fn Well.is_cleared_from(self, from: Int, before: Cells, after: Cells, cleared: Int) -> Bool {
  require 0 <= from <= @height

  kept = @rows(before)[..from] + @rows(before)[from..].filter(row => row.has(false))
  cleared == @height - kept.size
    and @rows(after)[..kept.size] == kept
    and every at in kept.size * @width..word_bits { not has(after, at) }
}

proof fn a_full_row(well: Well, cells: Cells, start: Int) {
  require 0 <= start <= word_bits - well.width
  claim ((cells >> start) & well.floor() == well.floor())
    == not well.row_at(cells, start).has(false)
}

proof fn removing_a_row(well: Well, cells: Cells, row: Int) {
  require 0 <= row < well.height

  spec after = without_row(cells, row * well.width, well.width)
  claim closes_gap(cells, after, row * well.width, well.width)
  claim well.rows(after)[..well.height - 1] == well.rows(cells).without(row)
}

proof fn clearing_a_row(well: Well, row: Int, before: Cells, after: Cells, cleared: Int) {
  require 0 <= row < well.height

  spec start = row * well.width
  claim if well.is_cleared_from(row + 1, before, after, cleared) {
    if (after >> start) & well.floor() == well.floor() {
      well.is_cleared_from(row, before, without_row(after, start, well.width), cleared + 1)
    } else {
      well.is_cleared_from(row, before, after, cleared)
    }
  }

  a_full_row(well, after, start)
  removing_a_row(well, after, row)
  rows = well.rows(before)
  prove rows[row..] == [rows[row]] + rows[row + 1..]
}

// What's in the bottom rows makes no difference to a piece that the rows above them stop.
pub proof fn bottom_rows_are_left_alone(
  well: Well,
  top: Cells,
  base: Cells,
  base_bits: Int,
  piece: Cells,
) {
  require 0 <= base_bits < word_bits, base_bits % well.width == 0

  spec bottom = (u64(1) << base_bits) - 1

  require top & bottom == 0, base <= bottom, well.has_no_full_row(base)

  claim if well.drop(top, piece) is none { well.drop(top | base, piece) is none }
  claim if well.drop(top, piece) is some(alone) and alone.piece & bottom == 0 {
    well.drop(top | base, piece) is some(both) and both.stack == alone.stack | base
  }

  prove every at in 0..word_bits { at < base_bits or not has(base, at) }
  if well.drop(top, piece) is some(alone) and alone.piece & bottom == 0 {
    depth = well.depth(top, piece)
    prove well.has_room(top, piece, depth)

    prove every rows in -well.height..=depth {
      well.has_room(top | base, piece, rows) == well.has_room(top, piece, rows)
    }

    if well.drop(top | base, piece) is some(both) {
      same_cells_are_equal(alone.piece, both.piece)
      clearing_above_a_base(well, top | alone.piece, base, base_bits)
      prove (top | base) | both.piece == (top | alone.piece) | base
    }
  }
}

proof fn clearing_above_a_base(well: Well, top: Cells, base: Cells, base_bits: Int) {
  require 0 <= base_bits < word_bits, base_bits % well.width == 0

  spec bottom = (u64(1) << base_bits) - 1

  require top & bottom == 0, base <= bottom, well.has_no_full_row(base)

  claim well.clear_rows(top | base).0 == well.clear_rows(top).0 | base

  prove every n in 0..=well.height {
    Well.clear_rows.given(well, top).after(n).remaining & bottom == 0
      and Well.clear_rows.given(well, top | base).after(n).remaining
        == Well.clear_rows.given(well, top).after(n).remaining | base
  } by {
    if n > 0 {
      one_row_above_a_base(
        well,
        Well.clear_rows.given(well, top).after(n - 1).remaining,
        base,
        base_bits,
        well.height - n,
      )
    }
  }
}

proof fn one_row_above_a_base(well: Well, top: Cells, base: Cells, base_bits: Int, row: Int) {
  require 0 <= base_bits < word_bits, base_bits % well.width == 0, 0 <= row < well.height

  spec bottom = (u64(1) << base_bits) - 1
  spec start = row * well.width
  spec is_full = (top >> start) & well.floor() == well.floor()

  require top & bottom == 0, base <= bottom, well.has_no_full_row(base)

  claim is_full == (((top | base) >> start) & well.floor() == well.floor())
  claim if is_full {
    without_row(top, start, well.width) & bottom == 0
      and without_row(top | base, start, well.width) == without_row(top, start, well.width) | base
  }

  a_full_row(well, base, start)
  prove start >= base_bits or start + well.width <= base_bits

  prove if start < base_bits { not is_full }
  if start >= base_bits { a_gap_above_a_base(top, base, base_bits, start, well.width) }
}

proof fn a_gap_above_a_base(top: Cells, base: Cells, base_bits: Int, start: Int, width: Width) {
  require 0 <= base_bits <= start <= word_bits - width

  spec bottom = (u64(1) << base_bits) - 1

  require top & bottom == 0, base <= bottom

  claim (top | base) >> start == top >> start
  claim without_row(top, start, width) & bottom == 0
  claim without_row(top | base, start, width) == without_row(top, start, width) | base

  below = (u64(1) << start) - 1
  prove (top | base) >> width == (top >> width) | (base >> width)
  a_splice(top, base, top >> width, base >> width, below)
}

proof fn a_splice(top: Cells, base: Cells, top_moved: Cells, base_moved: Cells, below: Cells) {
  require base & below == base, base_moved & ~below == 0
  claim ((top | base) & below) | ((top_moved | base_moved) & ~below)
    == ((top & below) | (top_moved & ~below)) | base
}

// Adding 1 to a row carries into its last cell if all the others are filled.
pub proof fn a_full_row_carries(well: Well, base_bits: Int, left_wall: Cells, base: Cells) {
  require 0 <= base_bits <= 24, base_bits % well.width == 0, base < 1 << base_bits
  require well.is_left_wall(base_bits, left_wall)

  spec right_wall = left_wall <<% (well.width - 1)

  require ((base & ~right_wall) +% left_wall) & base & right_wall == 0

  claim well.has_no_full_row(base)

  prove every row in 0..well.height { well.row_at(base, row * well.width).has(false) } by {
    start = row * well.width
    a_full_row(well, base, start)
    if start < base_bits {
      prove start + well.width <= base_bits by { cases row >= base_bits / well.width }
      prove every at in start..start + well.width { (at % well.width == 0) == (at == start) }
      if well.width == 1 {
        prove every at in 0..word_bits { has(left_wall, at) == (at < base_bits) }
        same_cells_are_equal(left_wall, (u64(1) << base_bits) - 1)
      } else {
        prove every at in 0..word_bits { has((left_wall >> start) & well.floor(), at) == (at == 0) }
        same_cells_are_equal((left_wall >> start) & well.floor(), 1)
        prove every at in 0..word_bits {
          has((right_wall >> start) & well.floor(), at) == (at == well.width - 1)
        } by {
          prove has(right_wall, start + at)
            == (start + at < word_bits and has(left_wall, start + at - (well.width - 1)))
          prove if at < well.width - 1 { (start + at - (well.width - 1)) % well.width != 0 }
        }

        same_cells_are_equal((right_wall >> start) & well.floor(), u64(1) << (well.width - 1))
        one_carry(base, left_wall, right_wall, start, well.width)
      }
    }
  }
}

proof fn one_carry(base: Cells, left_wall: Cells, right_wall: Cells, start: Int, width: Width) {
  require 0 <= start, width >= 2, start + width <= 24

  spec floor = (u64(1) << width) - 1

  require (left_wall >> start) & floor == 1, (right_wall >> start) & floor == u64(1) << (width - 1)
  require (base >> start) & floor == floor

  claim ((base & ~right_wall) +% left_wall) & base & right_wall != 0
}

pub spec fn Well.is_left_wall(self, base_bits: Int, wall: Cells) -> Bool {
  every at in 0..word_bits { has(wall, at) == (at < base_bits and at % @width == 0) }
}
