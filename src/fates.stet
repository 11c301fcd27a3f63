// What has become of each reachable state: the round that removed it, if one has, and the piece
// that did.
import ./block { Blocks, Top }
import ./number_set { Chunk, all_lanes, common_lanes, remove_common }
import ./packed { Word }
import ./piece { PieceId }
import ./set_pool
import ./strategy { Threat }
import ./survey { Found, shard_of }
import ./word_index { WordIndex }

// Some of a block's states, with the round that removed them and the first piece that did it.
pub data Removed { chunk: Chunk, threat: Threat }

// All that most moves into a block have to know.
pub type Standing {
  set: u32,                         // its bases, as a position in `Fates.sets`
  pub readonly last_loss: u32 = 0,  // the latest round that removed any of its states
  last_piece: PieceId? = none,      // which is set if that took all that were left
  split: u32 = unsplit,             // a position in `Shard.splits`
}

const unsplit = u32.max_value()

// Most often a block's states all go together. This is kept for one whose states don't.
type Split { remaining: List<Chunk>, earlier: List<Removed> = [] }

// What has become of a block's states.
pub data Fate {
  earlier: [Removed],  // in the order of their rounds
  threat: Threat?,     // to all the others, unless they remain
}

pub type Shard { pub readonly tops: WordIndex, standings: List<Standing>, splits: List<Split> = [] }

pub data Fates { sets: List<List<Chunk>>, shards: List<Shard> }

// Where a block is kept.
pub data Place { shard: u8, position: u32 }

// Nothing has been removed yet.
pub fn Fates.new(take reachable: List<Found>) -> Fates {
  var given = List<List<List<Chunk>>>()
  for edit found in reachable { given.push(found.sets.take()) }
  set_pool.Pool { sets, numbers } = take set_pool.pool(given)
  var fates = Fates { sets, shards: [] }
  for number, found in take reachable {
    fates.shards.push(Shard {
      tops: take found.tops,
      standings: numbers[number].map(set => Standing { set }),
    })
  }

  fates
}

pub inline fn Fates.find(self, top: Top) -> Place? {
  shard = shard_of(top)
  Place { shard: u8(shard), position: try @shards[shard].tops.position(top) }
}

pub inline fn Fates.top_at(self, place: Place) -> Top {
  @shards[place.shard].tops.words[place.position]
}

pub inline fn Fates.standing(self, place: Place) -> Standing {
  @shards[place.shard].standings[place.position]
}

pub inline fn Standing.is_whole(self) -> Bool { @last_loss == 0 }

pub inline fn Standing.is_emptied(self) -> Bool { @last_piece is not none }

// The block's states that haven't been removed.
pub inline fn Fates.remaining(self, place: Place) -> [Chunk] {
  standing = @standing(place)
  if standing.is_emptied() { return [] }
  if standing.is_whole() {
    @sets[standing.set]
  } else {
    @shards[place.shard].splits[standing.split].remaining
  }
}

pub inline fn Fates.prefetch_top(self, top: Top) { @shards[shard_of(top)].tops.prefetch(top) }

// A block's set is three reads away. Each is made for all the blocks, so that the waits overlap.
pub inline fn Fates.prefetch_remaining(self, places: [Place]) {
  for place in places { @shards[place.shard].standings.prefetch(place.position) }
  for place in places { @shards[place.shard].splits.prefetch(@standing(place).split) }
  for place in places { @remaining(place).prefetch(0) }
}

// Returns what has become of a block, which has to be reachable.
pub fn Fates.of(self, top: Top) -> Fate {
  place = @find(top) else panic("the block is reachable")
  Standing { last_loss, last_piece, split, .. } = @standing(place)
  Fate {
    earlier: if split == unsplit { [] } else { @shards[place.shard].splits[split].earlier[..] },
    threat: last_piece.map(piece => Threat { piece, within: last_loss }),
  }
}

// Returns the round that removed a reachable state and the first piece that did. It's none if the
// state remains.
pub fn Fates.threat_at(self, blocks: Blocks, state: Word) -> Threat? {
  (top, base) = blocks.split(state)
  chunk = blocks.find(base) else panic("the state is reachable")
  fate = @of(top)
  removed = fate.earlier.first_where(each => each.chunk & (chunk | ~all_lanes) == chunk)
  removed?.threat else fate.threat
}

pub inline fn Fates.remains(self, blocks: Blocks, state: Word) -> Bool {
  (top, base) = blocks.split(state)
  place = @find(top) else return false
  common_lanes(@remaining(place), blocks.find(base) else return false) != 0
}

pub fn Fates.remaining_count(self) -> Int {
  var count = 0
  for number, shard in @shards {
    for position in 0..shard.standings.size {
      set = @remaining(Place { shard: u8(number), position: u32(position) })
      if not set.is_empty() { count += number_set.count(set) }
    }
  }

  count
}

// The block's bases, as a position in `Fates.sets`.
pub inline fn Shard.set_number(self, position: Int) -> u32 { @standings[position].set }

// Removes some of a block's states, but not all that it has left. `sets` is that of the Fates.
pub fn Shard.remove(edit self, sets: [List<Chunk>], position: u32, set: [Chunk], threat: Threat) {
  edit standing = @standings[position]
  standing.last_loss = threat.within
  if standing.split == unsplit {
    standing.split = u32(@splits.size)
    @splits.push(Split { remaining: sets[standing.set] })
  }

  edit split = @splits[standing.split]
  remove_common(edit split.remaining, set, _ => all_lanes)
  for chunk in set { split.earlier.push(Removed { chunk, threat }) }
}

pub fn Shard.remove_the_rest(edit self, position: u32, threat: Threat) {
  edit standing = @standings[position]
  (standing.last_loss, standing.last_piece) = (threat.within, threat.piece)
  if standing.split != unsplit { @splits[standing.split].remaining = [] }
}
