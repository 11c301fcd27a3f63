// A whole game: a well, its pieces and a dealer.
import ./dealer { Dealer, Memory }
import ./piece { Piece, PieceId, Placement }
import ./well { Cells, Well, has, word_bits }

pub data Game { well: Well, pieces: List<Piece>, dealer: Dealer }
  where pieces.size == dealer.piece_count, fits_in_a_word(well, dealer), can_be_told_apart(pieces)

// A game as it stands between pieces, when it's the dealer's turn.
pub data State { stack: Cells, memory: Memory }

pub const start = State { stack: 0, memory: 0 }

// Every verdict is about a game that begins with an empty well, and with nothing dealt.
pub proof fn nothing_comes_before_the_start(dealer: Dealer) {
  claim every at in 0..word_bits { not has(start.stack, at) }
  claim dealer.memory_after([]) == start.memory
}

pub fn fits_in_a_word(well: Well, dealer: Dealer) -> Bool {
  well.cell_count() + dealer.memory_bits() <= word_bits
}

// A strategy file gives a piece by its name, and a placement by its turns and its column.
pub fn can_be_told_apart(pieces: [Piece]) -> Bool {
  every at, piece in pieces {
    (piece.name.is_letter() or piece.name.is_digit())
      and (every earlier in 0..at { pieces[earlier].name != piece.name })
      and piece.placements.size <= 256
      and every number, placement in piece.placements {
        every earlier in 0..number {
          piece.placements[earlier].turns != placement.turns
            or piece.placements[earlier].column != placement.column
        }
      }
  }
}

// Whether the stack is inside the well, and the dealer can have that memory.
pub fn Game.can_hold(self, state: State) -> Bool {
  @well.can_hold(state.stack) and state.memory <= @dealer.last_memory()
}

// Returns the state after the piece is dealt and dropped, or none if that loses the game.
pub fn Game.after(self, state: State, piece: PieceId, placement: Placement) -> State? {
  require @dealer.may_offer(state.memory, piece)
  claim never panics
  claim terminates

  // The game is lost just if the piece is stopped. Otherwise the well and the dealer each move on.
  claim result?.stack == @well.drop(state.stack, placement.cells)?.stack
  claim if result is some(next) { next.memory == @dealer.after(state.memory, piece) }

  // No cell gets outside the well, so all that `Well.drop` claims holds for the next piece too.
  claim if result is some(next) and @can_hold(state) and @well.contains(placement.cells) {
    @can_hold(next)
  }

  landing = try @well.drop(state.stack, placement.cells)
  State { stack: landing.stack, memory: @dealer.after(state.memory, piece) }
}

pub fn find_piece(pieces: [Piece], name: u8) -> PieceId? {
  PieceId.of(try pieces.find_where(piece => piece.name == name))
}

// Whether the player can place so many more pieces, whatever the dealer offers. It's what a verdict
// is about, and owes nothing to any strategy.
pub spec fn Game.can_last(self, state: State, count: Int) -> Bool {
  decreases max(count, 0)

  count <= 0 or every piece in 0..@pieces.size {
    if @dealer.may_offer(state.memory, u8(piece)) {
      any placement in @pieces[piece].placements {
        @after(state, u8(piece), placement) is some(next) and @can_last(next, count - 1)
      }
    }
  }
}

// Whether the dealer can end the game within this many pieces, or with none, never can.
pub spec fn Game.is_settled_by(self, count: Int?) -> Bool {
  match count {
    none => every pieces: Int { @can_last(start, pieces) }
    some(pieces) => not @can_last(start, pieces)
  }
}
