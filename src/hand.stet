// The rules for a preview and a hold: where each piece is between being dealt and being dropped.
part proofs/hand

import ./piece { PieceId, max_pieces }

pub const max_preview = 6

pub type QueueSize = Int where 0 <= it <= max_preview

// What a game gives the player.
pub data Aids { preview: QueueSize = 0, has_hold: Bool = false }

// The queue and the hold. It's a part of every state, so it's kept small: from the lowest, its
// bytes are the queue's six places, one more than the piece that's held, and the queue's size.
pub type Hand { bytes: u64 }
  claim is_tidy(@bytes)

const hold_shift = 48
const size_shift = 56
const queue_bytes = (u64(1) << hold_shift) - 1

pub const empty_hand = Hand { bytes: 0 }

// What a deal comes to: the piece that has to drop, if one does, and the hand afterward.
pub data Turn { dropped: PieceId?, hand: Hand }

pub inline fn Hand.queue_size(self) -> QueueSize { Int(@bytes >> size_shift) }

// The front is at 0.
pub inline fn Hand.queued(self, at: Int) -> PieceId {
  require 0 <= at < @queue_size()

  u8.wrap(@bytes >> (8 * at))
}

pub inline fn Hand.held(self) -> PieceId? {
  place = u8.wrap(@bytes >> hold_shift)
  if place == 0 { none } else { place - 1 }
}

pub inline fn Hand.with_queued(self, piece: PieceId) -> Hand {
  require @queue_size() < max_preview
  claim result.queue() == @queue() + [piece] and result.held() == @held() by {
    prove result.queue_size() == @queue_size() + 1 and result.queued(@queue_size()) == piece
    prove every at in 0..6 { at >= @queue_size() or result.queued(at) == @queued(at) }
  }

  Hand { bytes: (@bytes | (u64(piece) << (8 * @queue_size()))) + (u64(1) << size_shift) }
}

inline fn Hand.without_the_front(self) -> Hand {
  require @queue_size() > 0
  claim result.queue() == @queue()[1..] and result.held() == @held() by {
    moving_the_queue(self, result, 1)
  }

  Hand { bytes: ((@bytes & ~queue_bytes) - (u64(1) << size_shift)) | ((@bytes & queue_bytes) >> 8) }
}

pub inline fn Hand.with_held(self, piece: PieceId) -> Hand {
  claim result.queue() == @queue() and result.held() == piece by {
    moving_the_queue(self, result, 0)
  }

  Hand { bytes: (@bytes & ~(u64(0xff) << hold_shift)) | ((u64(piece) + 1) << hold_shift) }
}

// Deals a piece. It returns none if the player asks for the hold and can't use it, because the game
// has none or because no piece is in play.
pub inline fn Aids.turn(self, hand: Hand, dealt: PieceId, uses_hold: Bool) -> Turn? {
  spec line = hand.queue() + [dealt]
  claim never panics
  claim (result is none) == (uses_hold and (line.size <= @preview or not @has_hold))

  // The piece joins the back of the queue. If that's then too long, its front piece is in play.
  claim if result is some(turn) {
    if line.size <= @preview {
      turn.hand.queue() == line and turn.hand.held() == hand.held() and turn.dropped is none
    } else if uses_hold {
      turn.hand.queue() == line[1..] and turn.hand.held() == line[0] and turn.dropped == hand.held()
    } else {
      turn.hand.queue() == line[1..] and turn.hand.held() == hand.held() and turn.dropped == line[0]
    }
  }

  // Each deal that drops nothing fills a place for good, so the player can't stall forever.
  claim if result is some(turn) {
    @empty_places(turn.hand) == @empty_places(hand) - Int(turn.dropped is none)
  }

  if hand.queue_size() < @preview {
    return if uses_hold { none } else { Turn { dropped: none, hand: hand.with_queued(dealt) } }
  }

  (in_play, rest) = if hand.queue_size() == 0 {
    (dealt, hand)
  } else {
    (hand.queued(0), hand.without_the_front().with_queued(dealt))
  }

  if not uses_hold { return Turn { dropped: in_play, hand: rest } }
  if @has_hold { Turn { dropped: hand.held(), hand: rest.with_held(in_play) } } else { none }
}

// How many more deals can pass without a piece being dropped.
pub inline fn Aids.empty_places(self, hand: Hand) -> Size {
  max(@preview - hand.queue_size(), 0) + Int(@has_hold and hand.held() is none)
}

// How much of a word the queue and the hold take.
pub fn Aids.bits(self, piece_count: Size) -> Int {
  (@preview + Int(@has_hold)) * u64(piece_count).bit_width()
}

// Whether a game with these aids and so many pieces can have this hand.
pub inline fn Aids.can_hold(self, hand: Hand, piece_count: Int) -> Bool {
  hand.queue_size() <= @preview
    and (every at in 0..hand.queue_size() { hand.queued(at) < piece_count })
    and if hand.held() is some(piece) { @has_hold and piece < piece_count } else { true }
}

// The queue, front first.
pub spec fn Hand.queue(self) -> [PieceId] {
  claim result.size == @queue_size() and every at, piece in result { piece == @queued(at) }

  range_list(0, @queue_size()).map(at => @queued(at))
}

// A piece that was dealt, and whether the player then used the hold.
pub data Deal { piece: PieceId, uses_hold: Bool }

pub spec data Outcome { hand: Hand, dropped: List<PieceId> }

// The hand after these deals, and all that has dropped. It's none if the hold was misused.
pub spec fn Aids.after(self, deals: [Deal]) -> Outcome? {
  deal = deals.last() else return Outcome { hand: empty_hand, dropped: [] }
  before = try @after(deals[..deals.size - 1])
  turn = try @turn(before.hand, deal.piece, deal.uses_hold)
  Outcome { hand: turn.hand, dropped: before.dropped + one_or_none(turn.dropped) }
}

pub spec fn one_or_none(piece: PieceId?) -> [PieceId] {
  if piece is some(one) { [one] } else { [] }
}

// However a game has gone, each piece dealt is in the queue, is in the hold, or has dropped once.
pub proof fn no_piece_is_lost_or_copied(aids: Aids, deals: [Deal], piece: PieceId) {
  claim if aids.after(deals) is some(now) {
    deals.count(deal => deal.piece == piece)
      == now.hand.queue().count_of(piece)
        + Int(now.hand.held() == piece)
        + now.dropped.count_of(piece)
  }

  if deals.size > 0 {
    no_piece_is_lost_or_copied(aids, deals[..deals.size - 1], piece)
  }
}

// The queue is always the latest pieces, as they were dealt. With no hold, the others have dropped
// in that order too.
pub proof fn no_piece_is_taken_out_of_turn(aids: Aids, deals: [Deal]) {
  spec dealt = deals.map(deal => deal.piece)
  spec played = max(deals.size - aids.preview, 0)
  claim if aids.after(deals) is some(now) {
    now.hand.queue() == dealt[played..] and (aids.has_hold or now.dropped == dealt[..played])
  }

  if deals.size > 0 { no_piece_is_taken_out_of_turn(aids, deals[..deals.size - 1]) }
}
