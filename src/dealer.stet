// The rules for dealing: which pieces the dealer may offer, given what it has dealt so far.
part proofs/dealer

import ./piece { PieceId, max_pieces }
import ./well { has, same_cells_are_equal, word_bits }

pub type Rule =
  | free                  // any piece at any time
  | no_repeat             // any piece but the last one
  | bag                   // every piece once, in any order, and then again
  | cycle(List<PieceId>)  // these pieces in this order, over and over

// What a rule remembers. It starts at 0.
// - no_repeat: one more than the last piece
// - bag: the set of pieces that have been dealt from this bag
// - cycle: the position of the next piece
pub type Memory = u64

// Bit n stands for piece n.
pub type PieceSet = u64

pub type PieceCount = Int where 1 <= it <= max_pieces

pub data Dealer { rule: Rule, piece_count: PieceCount } where can_deal(rule, piece_count)

// Whether the rule can go on forever with this many pieces.
pub fn can_deal(rule: Rule, piece_count: PieceCount) -> Bool {
  match rule {
    :free | :bag => true
    :no_repeat => piece_count >= 2
    :cycle(order) => not order.is_empty() and order.all(piece => piece < piece_count)
  }
}

pub fn Dealer.last_memory(self) -> Memory {
  match @rule {
    :free => 0
    :no_repeat => u64(@piece_count)
    :bag => @all_pieces() - 1
    :cycle(order) => u64(order.size - 1)
  }
}

// How much of a word the dealer's memory takes.
pub fn Dealer.memory_bits(self) -> Int { @last_memory().bit_width() }

// Whether the rule ever allows more than one piece.
pub fn Dealer.has_a_choice(self) -> Bool { @piece_count > 1 and @rule is not :cycle(_) }

pub fn Dealer.offers(self, memory: Memory) -> PieceSet {
  require memory <= @last_memory()

  // There's always something to offer, and it's one of the game's pieces.
  claim result != 0 and result >> @piece_count == 0

  match @rule {
    :free => @all_pieces()
    :no_repeat => @all_pieces() & ~((u64(1) << Int(memory)) >> 1)
    :bag => @all_pieces() & ~memory
    :cycle(order) => u64(1) << order[Int(memory)]
  }
}

pub fn Dealer.may_offer(self, memory: Memory, piece: PieceId) -> Bool {
  claim never panics
  claim if result { memory <= @last_memory() and piece < @piece_count }

  memory <= @last_memory() and (@offers(memory) >> piece) & 1 == 1
}

// What the rule remembers once the piece has been dealt.
pub fn Dealer.after(self, memory: Memory, piece: PieceId) -> Memory {
  require memory <= @last_memory(), piece < @piece_count
  claim result <= @last_memory()

  match @rule {
    :free => 0
    :no_repeat => u64(piece) + 1
    :bag => {
      dealt = memory | (u64(1) << piece)
      if dealt == @all_pieces() { 0 } else { dealt }
    }
    :cycle(order) => if memory + 1 == u64(order.size) { 0 } else { memory + 1 }
  }
}

fn Dealer.all_pieces(self) -> PieceSet { (u64(1) << @piece_count) - 1 }

// Calls `visit` with each piece of the set, in order.
pub inline fn each_piece(pieces: PieceSet, visit: fn(PieceId)) {
  var remaining = pieces
  while remaining != 0 {
    visit(u8(remaining.trailing_zeros()))
    remaining &= remaining - 1
  }
}

pub inline fn first_piece(pieces: PieceSet, test: fn(PieceId) -> Bool) -> PieceId? {
  var remaining = pieces
  while remaining != 0 {
    piece = u8(remaining.trailing_zeros())
    if test(piece) { return piece }
    remaining &= remaining - 1
  }

  none
}

// The rules as README.md gives them: whether a piece may come after these others. The history is
// all that has been dealt, so this owes nothing to what a dealer remembers.
pub spec fn Dealer.allows(self, history: [PieceId], piece: PieceId) -> Bool {
  piece < @piece_count and match @rule {
    :free => true
    :no_repeat => history.last() != piece
    :bag => not history[history.size - history.size % @piece_count..].has(piece)
    :cycle(order) => piece == order[history.size % order.size]
  }
}

// What the dealer remembers after these pieces, or none if it wouldn't have offered one of them.
pub spec fn Dealer.memory_after(self, history: [PieceId]) -> Memory? {
  piece = history.last() else return 0
  memory = try @memory_after(history[..history.size - 1])
  if @may_offer(memory, piece) { @after(memory, piece) } else { none }
}

// However the dealing has gone, the dealer may offer just the pieces that its rule allows.
pub proof fn offers_are_what_the_rule_allows(dealer: Dealer, history: [PieceId], piece: PieceId) {
  claim if dealer.memory_after(history) is some(memory) {
    dealer.may_offer(memory, piece) == dealer.allows(history, piece)
  }

  memory_sums_up_the_history(dealer, history)
  if dealer.memory_after(history) is some(memory) {
    reading_the_memory(dealer, history, memory, piece)
  }
}
