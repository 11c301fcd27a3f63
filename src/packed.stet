// The game as the search plays it: a state is one word, and a piece is dropped in every column at
// once. The tests hold this to the plain rules in well.stet.
import ./dealer { Dealer, PieceSet }
import ./game { Choice, Game, State }
import ./hand { Aids, empty_hand }
import ./mercy { Mercy }
import ./piece { PieceId, Placement }
import ./well { Cells, Well, word_bits }

// A stack's cells, and below them its tail.
pub type Word = u64

// The hold, below it the queue, and lowest the dealer's memory. Each place has one more than its
// piece, or 0. A piece comes into the queue's highest place, and moves down one with each deal.
pub type Tail = u64

// A piece that's turned one way. Its anchor is the bottom left corner of the box around it.
pub data Outline {
  cells: Cells,         // with the anchor at bit 0
  underside: Cells,     // the lowest of those cells in each column
  anchors: Cells,       // everywhere that the anchor can be with the piece inside the well
  first_placement: u8,  // the placement at the left wall
}

pub type Shift = Int where 0 <= it < word_bits

pub type Packed {
  pub readonly well: Well,
  pub readonly dealer: Dealer,
  pub readonly mercy: Mercy,
  aids: Aids,
  place_bits: Shift,
  queue_shift: Shift,
  hold_shift: Shift,
  tail_bits: Shift,
  left_wall: Cells,
  right_wall: Cells,
  outlines: List<List<Outline>>,
}

// A state that's ready for pieces to be dropped on it. `shadow` is every cell that's filled or is
// under one that is. A falling piece can get to just the places where it's clear of the shadow.
pub type Opened { pub readonly stack: Cells, pub readonly tail: Tail, pub readonly shadow: Cells }

// What the player can make of a deal: the piece that has to drop, if one does, and the next tail.
pub data Turn { uses_hold: Bool, dropped: PieceId?, tail: Tail }

// One move that doesn't lose. Most callers only want `next`, and the rest then costs nothing.
pub type Move {
  pub readonly next: Word,
  uses_hold: Bool,
  first_placement: u8? = none,
  anchor: Shift = 0,
}

pub fn Packed.new(game: Game) -> Packed {
  well = game.well
  var left_wall: Cells = 0
  for row in 0..well.height { left_wall |= u64(1) << (row * well.width) }
  (memory_bits, place_bits) = (game.dealer.memory_bits(), u64(game.pieces.size).bit_width())
  Packed {
    well,
    dealer: game.dealer,
    mercy: game.mercy,
    aids: game.aids,
    place_bits,
    queue_shift: memory_bits,
    hold_shift: memory_bits + game.aids.preview * place_bits,
    tail_bits: memory_bits + game.aids.bits(game.pieces.size),
    left_wall,
    right_wall: left_wall << (well.width - 1),
    outlines: game.pieces.map(piece => outlines_of(well, piece.placements)),
  }
}

fn outlines_of(well: Well, placements: [Placement]) -> List<Outline> {
  var outlines = List<Outline>()
  for index, placement in placements {
    top_row = placement.cells.trailing_zeros() / well.width
    if placement.column == 0 {
      cells = placement.cells >> (top_row * well.width)
      var above: Cells = 0
      for _ in 0..well.height { above = (above | cells) <<% well.width }
      outlines.push(Outline {
        cells,
        underside: cells & ~above,
        anchors: 0,
        first_placement: u8(index),
      })
    }

    edit outline = outlines[outlines.size - 1]
    for row in 0..=top_row {
      outline.anchors |= u64(1) << (row * well.width + placement.column)
    }
  }

  outlines
}

pub inline fn Packed.word(self, stack: Cells, tail: Tail) -> Word { (stack << @tail_bits) | tail }

pub inline fn Packed.stack_of(self, word: Word) -> Cells { word >> @tail_bits }

pub inline fn Packed.pack(self, state: State) -> Word {
  State { stack, memory, hand } = state
  var tail = memory
  for at in 0..hand.queue_size() {
    tail |= place_for(hand.queued(at)) << (@hold_shift - (hand.queue_size() - at) * @place_bits)
  }

  if hand.held() is some(piece) { tail |= place_for(piece) << @hold_shift }
  @word(stack, tail)
}

pub inline fn Packed.unpack(self, word: Word) -> State {
  var hand = empty_hand
  for at in 0..@aids.preview {
    place = low_bits(word >> (@queue_shift + at * @place_bits), @place_bits)
    if piece_in(place) is some(piece) { hand = hand.with_queued(piece) }
  }

  if piece_in(low_bits(word, @tail_bits) >> @hold_shift) is some(piece) {
    hand = hand.with_held(piece)
  }

  State { stack: @stack_of(word), memory: low_bits(word, @queue_shift), hand }
}

// Turns the most deals that a game can last from a state into the most pieces that it can drop. A
// player can always fill each empty place before losing, and just those deals drop nothing.
pub inline fn Packed.drops_in(self, word: Word, deals: u32) -> Int {
  deals - @aids.empty_places(@unpack(word).hand)
}

inline fn low_bits(word: u64, count: Shift) -> u64 { word & ((u64(1) << count) - 1) }

inline fn place_for(piece: PieceId) -> u64 { u64(piece) + 1 }

inline fn piece_in(place: u64) -> PieceId? {
  if place == 0 { none } else { u8(place - 1) }
}

pub inline fn Packed.open(self, word: Word) -> Opened {
  stack = @stack_of(word)
  var shadow = stack, reach: Int = @well.width
  while reach < word_bits {
    shadow |= shadow >> reach
    reach *= 2
  }

  Opened { stack, tail: low_bits(word, @tail_bits), shadow }
}

pub inline fn Packed.offers(self, opened: Opened) -> PieceSet {
  @offers_on(opened.stack, opened.tail)
}

pub inline fn Packed.offers_on(self, stack: Cells, tail: Tail) -> PieceSet {
  @mercy.offers(@well, stack, @dealer.offers(low_bits(tail, @queue_shift)))
}

// Calls `test` with the turn that leaves the hold alone, and then any that uses it, until it
// returns true.
pub inline fn Packed.any_turn(
  self,
  opened: Opened,
  dealt: PieceId,
  test: fn(Turn) -> Bool,
) -> Bool {
  memory = @dealer.after(low_bits(opened.tail, @queue_shift), dealt)
  var turn = Turn { uses_hold: false, dropped: dealt, tail: memory }
  if @aids.has_hold {
    turn.tail |= opened.tail - low_bits(opened.tail, @hold_shift)
  }

  if @aids.preview > 0 {
    queue = low_bits(opened.tail, @hold_shift) >> @queue_shift
    turn.dropped = piece_in(low_bits(queue, @place_bits))
    turn.tail |= (queue >> @place_bits) << @queue_shift
    turn.tail |= place_for(dealt) << (@hold_shift - @place_bits)
  }

  loop {
    if test(turn) { return true }
    if not @aids.has_hold or turn.uses_hold { return false }
    in_play = turn.dropped else return false
    turn = Turn {
      uses_hold: true,
      dropped: piece_in(turn.tail >> @hold_shift),
      tail: (place_for(in_play) << @hold_shift) | low_bits(turn.tail, @hold_shift),
    }
  }
}

// Whether the player has any move that doesn't lose.
pub inline fn Packed.fits(self, opened: Opened, dealt: PieceId) -> Bool {
  @any_turn(opened, dealt, turn => {
    piece = turn.dropped else return true
    @outlines[piece].any(outline => outline.clear_anchors(opened.shadow) != 0)
  })
}

// Calls `test` with the outline and the resting anchor of each placement that fits, until it
// returns true.
pub inline fn Packed.any_drop(
  self,
  opened: Opened,
  piece: PieceId,
  test: fn(Outline, Shift) -> Bool,
) -> Bool {
  for outline in @outlines[piece] {
    // The piece comes to rest at the lowest clear anchor in each column.
    clear = outline.clear_anchors(opened.shadow)
    var resting = clear & ~(clear <<% @well.width)
    while resting != 0 {
      if test(outline, resting.trailing_zeros()) { return true }
      resting &= resting - 1
    }
  }

  false
}

// Calls `test` with each move that doesn't lose, until it returns true. Those that leave the hold
// alone come first.
pub inline fn Packed.any_move(
  self,
  opened: Opened,
  dealt: PieceId,
  test: fn(Move) -> Bool,
) -> Bool {
  @any_turn(opened, dealt, turn => {
    Turn { uses_hold, dropped, tail } = turn
    piece = dropped else return test(Move { next: @word(opened.stack, tail), uses_hold })
    @any_drop(opened, piece, (outline, anchor) => {
      stack = @without_full_rows(opened.stack | (outline.cells << anchor))
      test(Move {
        next: @word(stack, tail),
        uses_hold,
        first_placement: outline.first_placement,
        anchor,
      })
    })
  })
}

pub inline fn Packed.each_move(self, opened: Opened, dealt: PieceId, visit: fn(Move)) {
  _ = @any_move(opened, dealt, move => {
    visit(move)
    false
  })
}

pub fn Packed.choice_of(self, move: Move) -> Choice {
  placement = move.first_placement.map(first => first + u8(move.anchor % @well.width))
  Choice { uses_hold: move.uses_hold, placement }
}

inline fn Outline.clear_anchors(self, shadow: Cells) -> Cells {
  var blocked: Cells = 0, remaining = @underside
  while remaining != 0 {
    blocked |= shadow >> remaining.trailing_zeros()
    remaining &= remaining - 1
  }

  @anchors & ~blocked
}

pub inline fn Packed.without_full_rows(self, stack: Cells) -> Cells {
  // Adding 1 to a row carries into its last cell just if all the others are filled.
  var full = ((stack & ~@right_wall) + @left_wall) & stack & @right_wall
  var remaining = stack
  while full != 0 {
    end = full.bit_width()
    below = (u64(1) << (end - @well.width)) - 1
    remaining = (remaining & below) | ((remaining >> @well.width) & ~below)
    full &= below
  }

  remaining
}
