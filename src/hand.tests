import ./fixtures { hand_of }

fn queue_of(hand: Hand) -> List<u8> { List.filled_by(hand.queue_size(), at => hand.queued(at)) }

test "a hand does what a list and a place would" (aids: Aids, deals: List<Deal>) {
  var hand = empty_hand, queue = List<u8>(), held: u8? = none
  for Deal { piece, uses_hold } in deals {
    turn = aids.turn(hand, piece, uses_hold) else {
      expect uses_hold and (not aids.has_hold or queue.size < aids.preview)
      continue
    }

    queue.push(piece)
    var dropped: u8? = if queue.size > aids.preview { queue.remove(0) } else { none }
    if uses_hold {
      expect aids.has_hold and dropped is not none
      swap(edit dropped, edit held)
    }

    hand = turn.hand
    expect turn.dropped == dropped and queue_of(hand) == queue and hand.held() == held
    expect aids.can_hold(hand, max_pieces)
  }
}

test "the first and the last piece fit in every place" {
  piece: PieceId = each(0, 61)
  full = hand_of([piece; 6], piece)
  expect Aids { preview: 6, has_hold: true }.turn(full, piece, each(false, true))
    == Turn { dropped: piece, hand: full }
}

test "a hand has to suit its game" {
  aids = Aids { preview: 2 }
  expect aids.can_hold(hand_of([2, 0]), 3)
  expect not aids.can_hold(each(hand_of([0, 3]), hand_of([0, 0, 0]), hand_of([], 0)), 3)
  expect not Aids { has_hold: true }.can_hold(hand_of([], 3), 3)
}

test "each place takes the bits that the number of pieces does" {
  (piece_count, bits) = each((1, 1), (3, 2), (4, 3), (7, 3), (8, 4), (62, 6))
  expect Aids { preview: 2, has_hold: true }.bits(piece_count) == 3 * bits
  expect Aids {}.bits(piece_count) == 0
}
