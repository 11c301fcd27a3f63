// A whole game: a well, its pieces, a dealer, the player's aids and the dealer's mercy.
import ./dealer { Dealer, Memory, PieceSet }
import ./hand { Aids, Hand, Turn, empty_hand }
import ./mercy { Mercy }
import ./piece { Piece, PieceId, Placement }
import ./well { Cells, Well, has, word_bits }

pub data Game {
  well: Well,
  pieces: List<Piece>,
  dealer: Dealer,
  aids: Aids = Aids {},
  mercy: Mercy = Mercy {},
}
  where pieces.size == dealer.piece_count,
    fits_in_a_word(well, dealer, aids),
    can_be_told_apart(pieces)

// A game as it stands between deals, when it's the dealer's turn.
pub data State { stack: Cells, memory: Memory, hand: Hand = empty_hand }

pub const start = State { stack: 0, memory: 0 }

// What the player does after a deal. `placement` is a position in the list of the piece that drops,
// and is none if no piece does.
pub data Choice { uses_hold: Bool = false, placement: u8? }

// What a choice comes to, whatever the stack is.
pub data Step { hand: Hand, placement: Placement? }

pub inline fn Choice.drop_count(self) -> Int { Int(@placement is not none) }

// Every verdict is about a game that begins with an empty well, and with nothing dealt.
pub proof fn nothing_comes_before_the_start(dealer: Dealer) {
  claim every at in 0..word_bits { not has(start.stack, at) }
  claim dealer.memory_after([]) == start.memory
  claim start.hand.queue().is_empty() and start.hand.held() is none
}

pub fn fits_in_a_word(well: Well, dealer: Dealer, aids: Aids) -> Bool {
  well.cell_count() + dealer.memory_bits() + aids.bits(dealer.piece_count) <= word_bits
}

// A strategy file gives a piece by its name, and a placement by its turns and its column.
pub fn can_be_told_apart(pieces: [Piece]) -> Bool {
  every at, piece in pieces {
    (piece.name.is_letter() or piece.name.is_digit())
      and (every earlier in 0..at { pieces[earlier].name != piece.name })
      and piece.placements.size <= 256
      and every number, placement in piece.placements {
        every earlier in 0..number {
          piece.placements[earlier].turns != placement.turns
            or piece.placements[earlier].column != placement.column
        }
      }
  }
}

// Whether the stack is inside the well, and the game can have that memory and that hand.
pub fn Game.can_hold(self, state: State) -> Bool {
  @well.can_hold(state.stack)
    and state.memory <= @dealer.last_memory()
    and @aids.can_hold(state.hand, @pieces.size)
}

// What the dealer's rule allows, less what mercy keeps back.
pub inline fn Game.offers(self, state: State) -> PieceSet {
  require state.memory <= @dealer.last_memory()

  // There's always something to offer, and it's one of the game's pieces.
  claim result != 0 and result >> @pieces.size == 0

  @mercy.offers(@well, state.stack, @dealer.offers(state.memory))
}

pub fn Game.may_offer(self, state: State, piece: PieceId) -> Bool {
  claim never panics
  claim if result { @dealer.may_offer(state.memory, piece) }

  state.memory <= @dealer.last_memory() and (@offers(state) >> piece) & 1 == 1
}

// The dealer may offer what its rule allows, but for a piece that mercy names, while the stack is
// high and the rule allows one that mercy doesn't name.
pub proof fn mercy_keeps_back_just_its_pieces(game: Game, state: State, piece: PieceId) {
  spec has_another = any other in 0..game.pieces.size {
    game.dealer.may_offer(state.memory, u8(other)) and not has(game.mercy.pieces, other)
  }

  spec is_kept_back = has(game.mercy.pieces, piece)
    and game.well.is_higher(state.stack, game.mercy.above)
    and has_another
  claim game.may_offer(state, piece)
    == (game.dealer.may_offer(state.memory, piece) and not is_kept_back)
}

// However high the stack is, there's something to offer. With the claim of `Dealer.after`, this
// says that the dealing never stops, so no strategy survives by default.
pub proof fn mercy_never_stops_the_dealing(game: Game, state: State) {
  require state.memory <= game.dealer.last_memory()
  claim any piece in 0..game.pieces.size { game.may_offer(state, u8(piece)) }
}

// Returns none if the player has no such choice when the piece is dealt.
pub inline fn Game.step(self, hand: Hand, piece: PieceId, choice: Choice) -> Step? {
  claim never panics

  // The piece that the hand lets go of has to drop, in any of its own placements. No other can.
  claim match (@aids.turn(hand, piece, choice.uses_hold), choice.placement) {
    (some(Turn { dropped: none, hand: next }), none) => result
      == Step { hand: next, placement: none }
    (some(Turn { dropped: some(dropped), hand: next }), some(number))
      if dropped < @pieces.size and number < @pieces[dropped].placements.size => result
        == Step { hand: next, placement: @pieces[dropped].placements[number] }
    else => result is none
  }

  turn = try @aids.turn(hand, piece, choice.uses_hold)
  if turn.dropped is none and choice.placement is none {
    return Step { hand: turn.hand, placement: none }
  }

  placements = (try @pieces.get(try turn.dropped)).placements
  Step { hand: turn.hand, placement: try placements.get(try choice.placement) }
}

// All that the player can choose when the piece is dealt. What leaves the hold alone comes first.
pub inline fn Game.choices(self, hand: Hand, piece: PieceId) -> List<Choice> {
  claim never panics
  claim every choice: Choice {
    result.has(choice) == (@step(hand, piece, choice) is not none)
  }

  var choices = @choices_with(hand, piece, false)
  if @aids.has_hold { choices.append(@choices_with(hand, piece, true)) }
  choices
}

inline fn Game.choices_with(self, hand: Hand, piece: PieceId, uses_hold: Bool) -> List<Choice> {
  claim never panics
  claim result.size <= 256
  claim every choice: Choice {
    result.has(choice) == (choice.uses_hold == uses_hold and @step(hand, piece, choice) is not none)
  } by {
    if choice.placement is some(number) and number < result.size {
      prove result[number].placement is none or result[number].placement == number
    }
  }

  turn = @aids.turn(hand, piece, uses_hold) else return []
  dropped = turn.dropped else return [Choice { uses_hold, placement: none }]
  count = (@pieces.get(dropped) else return []).placements.size
  List.filled_by(count, number => Choice { uses_hold, placement: u8(number) })
}

// Returns the state after the piece is dealt and the player has chosen. It's none if that loses the
// game, or if there's no such choice.
pub fn Game.after(self, state: State, piece: PieceId, choice: Choice) -> State? {
  require @dealer.may_offer(state.memory, piece)
  claim never panics
  claim terminates

  // The game is lost just if a piece drops and is stopped. If none drops, the stack stays as it is.
  claim match @step(state.hand, piece, choice) {
    none => result is none
    some(step) => if step.placement is some(placement) {
      result?.stack == @well.drop(state.stack, placement.cells)?.stack
    } else {
      result?.stack == state.stack
    }
  }

  // The dealer and the hand each move on.
  claim if result is some(next) {
    next.memory == @dealer.after(state.memory, piece)
      and next.hand == @step(state.hand, piece, choice)?.hand
  }

  claim if result is some(next) {
    @aids.empty_places(next.hand) == @aids.empty_places(state.hand) - 1 + choice.drop_count()
  }

  // No cell gets outside the well, so all that `Well.drop` claims holds for the next piece too.
  claim if result is some(next)
      and @can_hold(state)
      and @well.contains(@step(state.hand, piece, choice)?.placement?.cells else 0) {
    @can_hold(next)
  }

  step = try @step(state.hand, piece, choice)
  stack = if step.placement is some(placement) {
    (try @well.drop(state.stack, placement.cells)).stack
  } else {
    state.stack
  }

  State { stack, memory: @dealer.after(state.memory, piece), hand: step.hand }
}

pub fn find_piece(pieces: [Piece], name: u8) -> PieceId? {
  PieceId.of(try pieces.find_where(piece => piece.name == name))
}

// Whether the player can drop so many more pieces, whatever the dealer offers. It's what a verdict
// is about, and owes nothing to any strategy.
pub spec fn Game.can_last(self, state: State, count: Int) -> Bool {
  decreases max(count, 0) + @aids.empty_places(state.hand)

  count <= 0 or every piece in 0..@pieces.size {
    if @may_offer(state, u8(piece)) {
      any choice: Choice {
        @after(state, u8(piece), choice) is some(next)
          and @can_last(next, count - choice.drop_count())
      }
    }
  }
}

// Whether the dealer can end the game within this many pieces, or with none, never can.
pub spec fn Game.is_settled_by(self, count: Int?) -> Bool {
  match count {
    none => every pieces: Int { @can_last(start, pieces) }
    some(pieces) => not @can_last(start, pieces)
  }
}

// Whether mercy names the piece, and the stack is above mercy's number.
pub spec fn Game.is_spared_spec(self, state: State, piece: PieceId) -> Bool {
  has(@mercy.pieces, piece) and @well.is_higher(state.stack, @mercy.above)
}

// The dealer may deal such a piece only where mercy gives way.
pub inline fn Game.is_spared(self, state: State, piece: PieceId) -> Bool {
  claim result == @is_spared_spec(state, piece)

  @mercy.names(piece) and @mercy.has_begun(@well, state.stack)
}

// Whether the dealer can end the game within so many pieces, and never deal one that's spared.
pub spec fn Game.can_end_with_no_spared_piece(self, state: State, count: Int) -> Bool {
  decreases max(count, 0) + @aids.empty_places(state.hand)

  count > 0 and any piece in 0..@pieces.size {
    @may_offer(state, u8(piece))
      and not @is_spared_spec(state, u8(piece))
      and every choice: Choice {
        if @after(state, u8(piece), choice) is some(next) {
          @can_end_with_no_spared_piece(next, count - choice.drop_count())
        }
      }
  }
}

// The player can drop as many pieces with mercy as without it.
pub proof fn mercy_never_shortens_a_game(game: Game, state: State, count: Int) {
  spec harsh = Game { ..game, mercy: Mercy {} }

  require harsh.can_last(state, count)
  decreases max(count, 0) + game.aids.empty_places(state.hand)

  claim game.can_last(state, count)

  if count > 0 {
    prove every piece in 0..game.pieces.size {
      every choice: Choice {
        if game.may_offer(state, u8(piece))
            and harsh.after(state, u8(piece), choice) is some(next)
            and harsh.can_last(next, count - choice.drop_count()) {
          game.after(state, u8(piece), choice) == next
            and game.can_last(next, count - choice.drop_count())
        }
      }
    } by {
      if harsh.after(state, u8(piece), choice) is some(next) {
        mercy_never_shortens_a_game(game, next, count - choice.drop_count())
      }
    }
  }
}
