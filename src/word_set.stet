// A hash set of words, with linear probing. The words are in the table itself, so most lookups
// touch one cache line. As long as nothing is added, a word's slot serves as its number.

// This can't be a member. It's no state of a game either, since all of its rows would be full.
pub const vacant = u64.max_value()

const lookahead = 24

// At least a quarter of the slots are vacant, so every search ends.
pub type WordSet { pub readonly slots: List<u64>, size: Size } where slots.size > 0

// Makes a set that can take this many words before it has to grow.
pub fn WordSet.new(room: Size = 0) -> WordSet {
  WordSet { slots: List.filled(room + room / 2 + 4, vacant), size: 0 }
}

// The slot comes from the top bits of this, which leaves the bottom ones to choose among sets.
pub inline fn hash(word: u64) -> u64 {
  factor = u64(0xd6e8_feb8_6659_fd93)
  once = (word ^ (word >> 32)) *% factor
  twice = (once ^ (once >> 32)) *% factor
  twice ^ (twice >> 32)
}

// Adds the words, and calls `on_new` with each one that wasn't there.
pub inline fn WordSet.add_all(edit self, words: [u64], on_new: fn(u64)) {
  // A large table isn't in the cache, so each slot is fetched well before it's needed.
  for word in words.first_items(lookahead) { @prefetch(word) }
  for at, word in words {
    if words.get(at + lookahead) is some(later) { @prefetch(later) }
    if word == vacant { panic("a word of all ones can't be a member") }
    slot = probe(@slots, word)
    if @slots[slot] == word { continue }
    @slots[slot] = word
    @size += 1
    on_new(word)
    if @size * 4 > @slots.size * 3 { @grow() }
  }
}

pub inline fn WordSet.slot_of(self, word: u64) -> Int? {
  slot = probe(@slots, word)
  if @slots[slot] == vacant { none } else { slot }
}

pub inline fn WordSet.prefetch(self, word: u64) { @slots.prefetch(home(@slots, word)) }

// The words keep their order, give or take a probe, so both tables are visited from end to end.
fn WordSet.grow(edit self) {
  var larger = List.filled(2 * @slots.size, vacant)
  for word in @slots {
    if word != vacant { larger[probe(larger, word)] = word }
  }

  @slots = larger
}

// Returns the word's slot, or the vacant one where it would go.
inline fn probe(slots: [u64], word: u64) -> Int {
  var slot = home(slots, word)
  while slots[slot] != word and slots[slot] != vacant {
    slot = if slot + 1 == slots.size { 0 } else { slot + 1 }
  }

  slot
}

inline fn home(slots: [u64], word: u64) -> Int { Int(hash(word).mul_high(u64(slots.size))) }
