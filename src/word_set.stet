// A hash set of words, with linear probing. The words are in the table itself, so most lookups
// touch one cache line. As long as nothing is added, a word's slot serves as its number.
import ./probing { doubled, home, is_crowded, probe }

// This can't be a member. It's no state of a game either, since all of its rows would be full.
pub const vacant = u64.max_value()

const lookahead = 24

pub type WordSet { pub readonly slots: List<u64>, size: Size } where slots.size > 0

// Makes a set that can take this many words before it has to grow.
pub fn WordSet.new(room: Size = 0) -> WordSet {
  WordSet { slots: List.filled(room + room / 2 + 4, vacant), size: 0 }
}

// Adds the words, and calls `on_new` with each one that wasn't there.
pub inline fn WordSet.add_all(edit self, words: [u64], on_new: fn(u64)) {
  // A large table isn't in the cache, so each slot is fetched well before it's needed.
  for word in words.first_items(lookahead) { @prefetch(word) }
  for at, word in words {
    if words.get(at + lookahead) is some(later) { @prefetch(later) }
    if word == vacant { panic("a word of all ones can't be a member") }
    slot = @slot_for(word)
    if @slots[slot] == word { continue }
    @slots[slot] = word
    @size += 1
    on_new(word)
    if is_crowded(@size, @slots.size) { @grow() }
  }
}

pub inline fn WordSet.slot_of(self, word: u64) -> Int? {
  slot = @slot_for(word)
  if @slots[slot] == vacant { none } else { slot }
}

pub inline fn WordSet.prefetch(self, word: u64) { @slots.prefetch(home(word, @slots.size)) }

inline fn WordSet.slot_for(self, word: u64) -> Int {
  probe(@slots, word, other => other != word and other != vacant)
}

fn WordSet.grow(edit self) {
  @slots = doubled(@slots, vacant, word => if word == vacant { none } else { word })
}
