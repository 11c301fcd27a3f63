// The game as the search plays it: a state is one word, and a piece is dropped in every column at
// once. The tests hold this to the plain rules in well.stet.
import ./dealer { Dealer, PieceSet }
import ./game { Game, State }
import ./piece { PieceId, Placement }
import ./well { Cells, Well, word_bits }

// A stack's cells, and below them the dealer's memory.
pub type Word = u64

// A piece that's turned one way. Its anchor is the bottom left corner of the box around it.
pub data Outline {
  cells: Cells,         // with the anchor at bit 0
  underside: Cells,     // the lowest of those cells in each column
  anchors: Cells,       // everywhere that the anchor can be with the piece inside the well
  first_placement: u8,  // the placement at the left wall
}

pub type Shift = Int where 0 <= it < word_bits

pub type Packed {
  pub readonly well: Well,
  pub readonly dealer: Dealer,
  memory_bits: Shift,
  left_wall: Cells,
  right_wall: Cells,
  outlines: List<List<Outline>>,
}

// A state that's ready for pieces to be dropped on it. `shadow` is every cell that's filled or is
// under one that is. A falling piece can get to just the places where it's clear of the shadow.
pub type Opened { pub readonly state: State, pub readonly shadow: Cells }

// One placement that fits. Most callers only want `next`, and the rest then costs nothing.
pub type Move { pub readonly next: Word, first_placement: u8, anchor: Shift }

pub fn Packed.new(game: Game) -> Packed {
  well = game.well
  var left_wall: Cells = 0
  for row in 0..well.height { left_wall |= u64(1) << (row * well.width) }
  Packed {
    well,
    dealer: game.dealer,
    memory_bits: game.dealer.memory_bits(),
    left_wall,
    right_wall: left_wall << (well.width - 1),
    outlines: game.pieces.map(piece => outlines_of(well, piece.placements)),
  }
}

fn outlines_of(well: Well, placements: [Placement]) -> List<Outline> {
  var outlines = List<Outline>()
  for index, placement in placements {
    top_row = placement.cells.trailing_zeros() / well.width
    if placement.column == 0 {
      cells = placement.cells >> (top_row * well.width)
      var above: Cells = 0
      for _ in 0..well.height { above = (above | cells) <<% well.width }
      outlines.push(Outline {
        cells,
        underside: cells & ~above,
        anchors: 0,
        first_placement: u8(index),
      })
    }

    edit outline = outlines[outlines.size - 1]
    for row in 0..=top_row {
      outline.anchors |= u64(1) << (row * well.width + placement.column)
    }
  }

  outlines
}

pub inline fn Packed.pack(self, state: State) -> Word {
  (state.stack << @memory_bits) | state.memory
}

pub inline fn Packed.unpack(self, word: Word) -> State {
  State { stack: word >> @memory_bits, memory: word & ((u64(1) << @memory_bits) - 1) }
}

pub inline fn Packed.open(self, word: Word) -> Opened {
  state = @unpack(word)
  var shadow = state.stack, reach: Int = @well.width
  while reach < word_bits {
    shadow |= shadow >> reach
    reach *= 2
  }

  Opened { state, shadow }
}

pub inline fn Packed.offers(self, opened: Opened) -> PieceSet {
  @dealer.offers(opened.state.memory)
}

pub inline fn Packed.fits(self, opened: Opened, piece: PieceId) -> Bool {
  @outlines[piece].any(outline => outline.clear_anchors(opened.shadow) != 0)
}

// Calls `test` with the outline and the resting anchor of each placement that fits, until it
// returns true.
pub inline fn Packed.any_drop(
  self,
  opened: Opened,
  piece: PieceId,
  test: fn(Outline, Shift) -> Bool,
) -> Bool {
  for outline in @outlines[piece] {
    // The piece comes to rest at the lowest clear anchor in each column.
    clear = outline.clear_anchors(opened.shadow)
    var resting = clear & ~(clear <<% @well.width)
    while resting != 0 {
      if test(outline, resting.trailing_zeros()) { return true }
      resting &= resting - 1
    }
  }

  false
}

// Calls `test` with each placement that fits, until it returns true.
pub inline fn Packed.any_move(
  self,
  opened: Opened,
  piece: PieceId,
  test: fn(Move) -> Bool,
) -> Bool {
  memory = @dealer.after(opened.state.memory, piece)
  @any_drop(opened, piece, (outline, anchor) => {
    stack = @without_full_rows(opened.state.stack | (outline.cells << anchor))
    test(Move {
      next: @pack(State { stack, memory }),
      first_placement: outline.first_placement,
      anchor,
    })
  })
}

pub inline fn Packed.each_move(self, opened: Opened, piece: PieceId, visit: fn(Move)) {
  _ = @any_move(opened, piece, move => {
    visit(move)
    false
  })
}

// The move's position in its piece's list of placements.
pub fn Packed.placement_of(self, move: Move) -> u8 {
  move.first_placement + u8(move.anchor % @well.width)
}

inline fn Outline.clear_anchors(self, shadow: Cells) -> Cells {
  var blocked: Cells = 0, remaining = @underside
  while remaining != 0 {
    blocked |= shadow >> remaining.trailing_zeros()
    remaining &= remaining - 1
  }

  @anchors & ~blocked
}

pub inline fn Packed.without_full_rows(self, stack: Cells) -> Cells {
  // Adding 1 to a row carries into its last cell just if all the others are filled.
  var full = ((stack & ~@right_wall) + @left_wall) & stack & @right_wall
  var remaining = stack
  while full != 0 {
    end = full.bit_width()
    below = (u64(1) << (end - @well.width)) - 1
    remaining = (remaining & below) | ((remaining >> @well.width) & ~below)
    full &= below
  }

  remaining
}
