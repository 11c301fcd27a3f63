// The lemmas behind the claims in piece.stet.
part of piece

spec fn is_turned(cells: [Cell], turns: Int, turned: [Cell]) -> Bool {
  any offset: Offset { is_moved(after_turns(cells, turns), turned, offset) }
}

proof fn moving_right(well: Well, cells: [Cell], up: Int, right: Int, word: Cells) {
  require are_bits_of(well, cells, Offset { up, right: 0 }, word), 0 <= right < well.width
  require enters_at(well, cells, Offset { up, right: 0 })
  claim are_bits_of(well, cells, Offset { up, right }, word <<% right)

  prove every (row, column) in cells { (row + up) * well.width + column >= 0 }
}

// Where cells are drawn makes no difference to where they can be put.
proof fn moved_cells_enter_alike(
  well: Well,
  cells: [Cell],
  moved: [Cell],
  shift: Offset,
  offset: Offset,
) {
  require is_moved(cells, moved, shift)

  spec whole = Offset { up: shift.up + offset.up, right: shift.right + offset.right }
  claim enters_at(well, moved, offset) == enters_at(well, cells, whole)
  claim every word: Cells {
    are_bits_of(well, moved, offset, word) == are_bits_of(well, cells, whole, word)
  }

  claim cells.is_empty() or leftmost(moved) == leftmost(cells) + shift.right

  prove every at in 0..word_bits {
    (any (row, column) in moved { at == (row + offset.up) * well.width + column + offset.right })
      == any (row, column) in cells { at == (row + whole.up) * well.width + column + whole.right }
  }
}

proof fn moved_cells_are_placed_alike(
  well: Well,
  cells: [Cell],
  moved: [Cell],
  shift: Offset,
  placements: [Placement],
) {
  require is_moved(cells, moved, shift)
  claim every placement in placements {
    if is_placed_as(well, moved, placement) { is_placed_as(well, cells, placement) }
  }

  claim if lists_every_way(well, moved, placements) { lists_every_way(well, cells, placements) }

  prove every placement in placements {
    every offset: Offset {
      if enters_at(well, moved, offset)
          and are_bits_of(well, moved, offset, placement.cells)
          and placement.column == leftmost(moved) + offset.right {
        is_placed_as(well, cells, placement)
      }
    }
  } by {
    moved_cells_enter_alike(well, cells, moved, shift, offset)
  }

  if lists_every_way(well, moved, placements) {
    prove every offset: Offset {
      if enters_at(well, cells, offset) {
        any placement in placements { are_bits_of(well, cells, offset, placement.cells) }
      }
    } by {
      moved_cells_enter_alike(well, cells, moved, shift, Offset {
        up: offset.up - shift.up,
        right: offset.right - shift.right,
      })
    }
  }
}

proof fn adding_a_turn(
  shape: Shape,
  well: Well,
  turns: u8,
  turned: Shape,
  earlier: [Placement],
  more: [Placement],
) {
  require is_turned(shape.cells, turns, turned.cells), lists_every_way(well, turned.cells, more)
  require every placement in more {
    placement.turns == turns and is_placed_as(well, turned.cells, placement)
  }

  require every done in 0..turns {
    lists_every_way(well, after_turns(shape.cells, done), earlier)
  }

  claim every placement in more { shape.is_placed(well, placement) }
  claim every done in 0..turns + 1 {
    lists_every_way(well, after_turns(shape.cells, done), earlier + more)
  }

  cells = after_turns(shape.cells, turns)
  prove every shift: Offset {
    if is_moved(cells, turned.cells, shift) {
      lists_every_way(well, cells, more)
        and every placement in more { is_placed_as(well, cells, placement) }
    }
  } by {
    moved_cells_are_placed_alike(well, cells, turned.cells, shift, more)
  }
}

proof fn moving_twice(cells: [Cell], once: [Cell], twice: [Cell], first: Offset, second: Offset) {
  require is_moved(cells, once, first), is_moved(once, twice, second)
  claim is_moved(cells, twice, Offset {
    up: first.up + second.up,
    right: first.right + second.right,
  })
}

proof fn turning_again(cells: [Cell], turns: Int, before: [Cell], after: [Cell]) {
  require turns >= 0, is_turned(cells, turns, before)
  require any offset: Offset { is_moved(turned_once(before), after, offset) }
  claim is_turned(cells, turns + 1, after)

  prove every first: Offset {
    every second: Offset {
      if is_moved(after_turns(cells, turns), before, first)
          and is_moved(turned_once(before), after, second) {
        is_turned(cells, turns + 1, after)
      }
    }
  } by {
    moving_twice(
      after_turns(cells, turns + 1),
      turned_once(before),
      after,
      Offset { up: -first.right, right: first.up },
      second,
    )
  }
}

// Once some turns have brought a shape back to itself, further ones give nothing new.
proof fn the_turns_repeat(well: Well, cells: [Cell], period: Int, placements: [Placement]) {
  require period >= 1, is_turned(cells, period, cells)
  require every turns in 0..period { lists_every_way(well, after_turns(cells, turns), placements) }
  claim every turns in 0..4 { lists_every_way(well, after_turns(cells, turns), placements) }

  prove every turns in 0..4 { lists_every_way(well, after_turns(cells, turns), placements) } by {
    any_number_of_turns(well, cells, period, placements, turns)
  }
}

proof fn any_number_of_turns(
  well: Well,
  cells: [Cell],
  period: Int,
  placements: [Placement],
  turns: Int,
) {
  require period >= 1, is_turned(cells, period, cells), turns >= 0
  require every fewer in 0..period { lists_every_way(well, after_turns(cells, fewer), placements) }
  decreases turns
  claim lists_every_way(well, after_turns(cells, turns), placements)

  if turns >= period {
    any_number_of_turns(well, cells, period, placements, turns - period)
    a_period_later(cells, period, turns - period)
    prove every shift: Offset {
      if is_moved(after_turns(cells, turns), after_turns(cells, turns - period), shift) {
        lists_every_way(well, after_turns(cells, turns), placements)
      }
    } by {
      moved_cells_are_placed_alike(
        well,
        after_turns(cells, turns),
        after_turns(cells, turns - period),
        shift,
        placements,
      )
    }
  }
}

proof fn a_period_later(cells: [Cell], period: Int, turns: Int) {
  require period >= 1, is_turned(cells, period, cells), turns >= 0
  claim is_turned(cells, period + turns, after_turns(cells, turns))

  if turns > 0 {
    a_period_later(cells, period, turns - 1)
    prove is_moved(after_turns(cells, turns), after_turns(cells, turns), Offset { up: 0, right: 0 })
    turning_again(
      cells,
      period + turns - 1,
      after_turns(cells, turns - 1),
      after_turns(cells, turns),
    )
  }
}

proof fn a_placement_is_inside(well: Well, cells: [Cell], placement: Placement) {
  require is_placed_as(well, cells, placement)
  claim placement.cells != 0 and well.contains(placement.cells)

  prove every offset: Offset {
    if enters_at(well, cells, offset) and are_bits_of(well, cells, offset, placement.cells) {
      placement.cells != 0 and well.contains(placement.cells)
    }
  } by {
    prove has(placement.cells, (cells[0].0 + offset.up) * well.width + cells[0].1 + offset.right)
  }
}
