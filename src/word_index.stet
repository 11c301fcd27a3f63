// Numbers words in the order that they're added. Unlike in a Map, a word and its number are side by
// side in the hash table, so a lookup waits for one cache line, which can be fetched ahead.
//
// A WordSet is half the size for each slot, but its words' numbers change whenever it grows.
import ./probing { doubled, home, is_crowded, probe }

// The position shows that a slot is vacant, so any word can be a member.
const vacant = u32.max_value()

type Slot { word: u64 = 0, position: u32 = vacant }

pub type WordIndex { pub readonly words: List<u64>, slots: List<Slot> } where slots.size > 0

pub fn WordIndex.new() -> WordIndex { WordIndex { words: [], slots: List.filled(4, Slot {}) } }

pub inline fn WordIndex.position(self, word: u64) -> u32? {
  position = @slots[@slot_for(word)].position
  if position == vacant { none } else { position }
}

// Returns the word's position, whether or not it's new.
pub inline fn WordIndex.add(edit self, word: u64) -> u32 {
  edit slot = @slots[@slot_for(word)]
  if slot.position != vacant { return slot.position }
  position = u32(@words.size)
  slot = Slot { word, position }
  @words.push(word)
  if is_crowded(@words.size, @slots.size) { @grow() }
  position
}

pub inline fn WordIndex.prefetch(self, word: u64) { @slots.prefetch(home(word, @slots.size)) }

// With `&` in place of `and`, a slot's two fields are tested by one branch.
inline fn WordIndex.slot_for(self, word: u64) -> Int {
  probe(@slots, word, slot => (slot.word != word) & (slot.position != vacant))
}

fn WordIndex.grow(edit self) {
  @slots = doubled(@slots, Slot {}, slot => if slot.position == vacant { none } else { slot.word })
}
