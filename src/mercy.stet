// The rule of mercy: the pieces that the dealer keeps back while the stack is high.
import ./dealer { PieceSet }
import ./piece { PieceId }
import ./well { Cells, Well, the_highest_cell, word_bits }

pub type RowCount = Int where 0 <= it <= word_bits

// These pieces are kept back from a stack that's more than so many rows high.
pub data Mercy { pieces: PieceSet = 0, above: RowCount = 0 }

pub inline fn Mercy.names(self, piece: PieceId) -> Bool { (@pieces >> piece) & 1 == 1 }

pub inline fn Mercy.has_begun(self, well: Well, stack: Cells) -> Bool {
  claim result == well.is_higher(stack, @above)

  proof the_highest_cell(stack)
  stack.bit_width() > @above * well.width
}

// What's left to offer, of the pieces that the dealer's rule allows. If mercy would leave nothing
// it gives way, or the player would survive just because the dealing had stopped.
pub inline fn Mercy.offers(self, well: Well, stack: Cells, allowed: PieceSet) -> PieceSet {
  claim result
    == if well.is_higher(stack, @above) and allowed & ~@pieces != 0 {
      allowed & ~@pieces
    } else {
      allowed
    }

  others = allowed & ~@pieces
  if others != 0 and @has_begun(well, stack) { others } else { allowed }
}
