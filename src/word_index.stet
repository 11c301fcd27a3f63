// Numbers words in the order that they're added. Unlike in a Map, a word and its number are side by
// side in the hash table, so a lookup waits for one cache line, which can be fetched ahead.
import ./word_set { hash }

const vacant = u32.max_value()

type Slot { word: u64 = 0, position: u32 = vacant }

// At least a quarter of the slots are vacant, so every search ends.
pub type WordIndex { pub readonly words: List<u64>, slots: List<Slot> } where slots.size > 0

pub fn WordIndex.new() -> WordIndex { WordIndex { words: [], slots: List.filled(4, Slot {}) } }

pub inline fn WordIndex.position(self, word: u64) -> u32? {
  position = @slots[probe(@slots, word)].position
  if position == vacant { none } else { position }
}

// Returns the word's position, whether or not it's new.
pub inline fn WordIndex.add(edit self, word: u64) -> u32 {
  edit slot = @slots[probe(@slots, word)]
  if slot.position != vacant { return slot.position }
  position = u32(@words.size)
  slot = Slot { word, position }
  @words.push(word)
  if @words.size * 4 > @slots.size * 3 { @grow() }
  position
}

pub inline fn WordIndex.prefetch(self, word: u64) { @slots.prefetch(home(@slots, word)) }

fn WordIndex.grow(edit self) {
  var larger = List.filled(2 * @slots.size, Slot {})
  for slot in @slots {
    if slot.position != vacant { larger[probe(larger, slot.word)] = slot }
  }

  @slots = larger
}

// Returns the word's slot, or the vacant one where it would go.
inline fn probe(slots: [Slot], word: u64) -> Int {
  var at = home(slots, word)
  while (slots[at].word != word) & (slots[at].position != vacant) {
    at = if at + 1 == slots.size { 0 } else { at + 1 }
  }

  at
}

inline fn home(slots: [Slot], word: u64) -> Int { Int(hash(word).mul_high(u64(slots.size))) }
