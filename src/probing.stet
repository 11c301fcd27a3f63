// Linear probing, for the hash tables of word_set.stet and word_index.stet. They differ only in
// what a slot holds, and in how it shows that it's vacant.

// A slot comes from the top bits of this, which leaves the bottom ones to choose among tables.
pub inline fn hash(word: u64) -> u64 {
  factor = u64(0xd6e8_feb8_6659_fd93)
  once = (word ^ (word >> 32)) *% factor
  twice = (once ^ (once >> 32)) *% factor
  twice ^ (twice >> 32)
}

// The slot where a search for the word begins.
pub inline fn home(word: u64, slot_count: Size) -> Int { Int(hash(word).mul_high(u64(slot_count))) }

// Returns the word's slot, or the vacant one where it would go. `has_another` is true of all
// others.
pub inline fn probe<T: Plain>(slots: [T], word: u64, has_another: fn(T) -> Bool) -> Int {
  var at = home(word, slots.size)
  while has_another(slots[at]) {
    at = if at + 1 == slots.size { 0 } else { at + 1 }
  }

  at
}

// A table grows once fewer than a quarter of its slots are vacant, so every search ends.
pub inline fn is_crowded(word_count: Size, slot_count: Size) -> Bool {
  word_count * 4 > slot_count * 3
}

// Returns a table of twice the size. The words keep their order, give or take a probe, so both
// tables are visited from end to end.
pub inline fn doubled<T: Plain>(slots: [T], vacant: T, word_in: fn(T) -> u64?) -> List<T> {
  var larger = List.filled(2 * slots.size, vacant)
  for slot in slots {
    word = word_in(slot) else continue
    larger[probe(larger, word, other => word_in(other) is not none)] = slot
  }

  larger
}
