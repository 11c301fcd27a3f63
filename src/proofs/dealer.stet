// The proof that a dealer's memory is all that its rule needs to know of the history.
part of dealer

spec fn Dealer.sums_up(self, history: [PieceId], memory: Memory) -> Bool {
  memory <= @last_memory() and match @rule {
    :free => true
    :no_repeat => memory == if history.last() is some(piece) { piece + 1 } else { 0 }
    :bag => is_bag(history[history.size - history.size % @piece_count..], @piece_count, memory)
    :cycle(order) => memory == history.size % order.size
  }
}

// Whether these are different pieces, and the set has just those.
spec fn is_bag(dealt: [PieceId], piece_count: Int, set: PieceSet) -> Bool {
  dealt.all_distinct(piece => Int(piece))
    and (every piece in dealt { piece < piece_count })
    and every at in 0..word_bits {
      has(set, at) == any piece in dealt { piece == at }
    }
}

proof fn reading_the_memory(dealer: Dealer, history: [PieceId], memory: Memory, piece: PieceId) {
  require dealer.sums_up(history, memory)
  claim dealer.may_offer(memory, piece) == dealer.allows(history, piece)
}

proof fn memory_sums_up_the_history(dealer: Dealer, history: [PieceId]) {
  claim if dealer.memory_after(history) is some(memory) { dealer.sums_up(history, memory) }

  if history.last() is some(piece) {
    earlier = history[..history.size - 1]
    memory_sums_up_the_history(dealer, earlier)
    if dealer.memory_after(earlier) is some(memory) and dealer.may_offer(memory, piece) {
      one_more_piece(dealer, earlier, memory, piece)
    }
  }
}

proof fn one_more_piece(dealer: Dealer, history: [PieceId], memory: Memory, piece: PieceId) {
  require dealer.sums_up(history, memory), dealer.may_offer(memory, piece)
  claim dealer.sums_up(history + [piece], dealer.after(memory, piece))

  if dealer.rule is :bag {
    count = dealer.piece_count
    dealt = history[history.size - history.size % count..]
    one_more_from_the_bag(dealt, count, memory, piece)
  }
}

// The set is complete just when as many pieces have been dealt as there are.
proof fn one_more_from_the_bag(dealt: [PieceId], count: PieceCount, set: PieceSet, piece: PieceId) {
  require is_bag(dealt, count, set), piece < count, not dealt.has(piece)

  spec larger = set | (u64(1) << piece)
  spec all = (u64(1) << count) - 1
  claim is_bag(dealt + [piece], count, larger)
  claim (larger == all) == (dealt.size + 1 == count)

  pigeonhole_in_range(dealt + [piece], each => Int(each), 0, count)
  if dealt.size + 1 == count { same_cells_are_equal(larger, all) }
  if larger == all {
    numbers = (dealt + [piece]).map(each => Int(each))
    pigeonhole(range_list(0, count), at => at, numbers)
  }
}
