// How a hand's bytes stand for its queue and its hold.
part of hand

// Whether the queue's places have pieces, with nothing behind them, and the hold has at most one.
spec fn is_tidy(bytes: u64) -> Bool {
  size = bytes >> size_shift
  size <= max_preview and u8.wrap(bytes >> hold_shift) <= max_pieces and every at in 0..6 {
    u8.wrap(bytes >> (8 * at)) < if at < size { max_pieces } else { 1 }
  }
}

pub proof fn a_hand_is_its_pieces(a: Hand, b: Hand) {
  claim if a.queue() == b.queue() and a.held() == b.held() { a == b }
}

proof fn moving_the_queue(before: Hand, after: Hand, places: Int) {
  require 0 <= places <= 1, after.queue_size() == before.queue_size() - places
  require after.bytes & queue_bytes == (before.bytes & queue_bytes) >> (8 * places)
  claim after.queue() == before.queue()[places..]

  prove every at in 0..after.queue_size() { after.queued(at) == before.queued(at + places) } by {
    moving_a_byte(before.bytes, after.bytes, places, at)
  }
}

proof fn moving_a_byte(before: u64, after: u64, places: Int, at: Int) {
  require 0 <= places <= 1, 0 <= at < max_preview - places
  require after & queue_bytes == (before & queue_bytes) >> (8 * places)
  claim u8.wrap(after >> (8 * at)) == u8.wrap(before >> (8 * (at + places))) by { cases places }
}
