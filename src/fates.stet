// What has become of each reachable state: the round that removed it, if one has, and the piece
// that did.
import ./block { Blocks, Top }
import ./number_set { Chunk, all_lanes, common_lanes, remove_by, remove_common, with_lanes }
import ./packed { Word }
import ./piece { PieceId }
import ./strategy { Threat }
import ./survey { Found, shard_of }
import ./word_index { WordIndex }

// Some of a block's states, with the round that removed them and the first piece that did it.
pub data Removed { chunk: Chunk, threat: Threat }

// All that most moves into a block have to know. `last_loss` is the latest round that removed any
// of its states, and `last_piece` is set if that took all that were left.
pub data Standing { last_loss: u32 = 0, last_piece: PieceId? = none }

// What has become of a block's states. Most often they all go together, and `earlier` is empty.
pub data Fate {
  rest: [Chunk],    // those that were removed last, or that remain
  threat: Threat?,  // to the rest
  earlier: [Removed],
}

// The lists have an item for each top.
pub type Shard {
  pub readonly tops: WordIndex,
  pub readonly standings: List<Standing>,
  rests: List<List<Chunk>>,
  earlier: List<List<Removed>>,
}

pub data Fates { shards: List<Shard> }

// Where a block is kept.
pub data Place { shard: u8, position: u32 }

// Nothing has been removed yet.
pub fn Fates.new(take reachable: List<Found>) -> Fates {
  var shards = List<Shard>()
  for found in take reachable {
    Found { tops, sets, .. } = take found
    shards.push(Shard {
      tops,
      standings: List.filled(sets.size, Standing {}),
      earlier: List.filled(sets.size, List<Removed>()),
      rests: sets,
    })
  }

  Fates { shards }
}

pub inline fn Fates.find(self, top: Top) -> Place? {
  shard = shard_of(top)
  Place { shard: u8(shard), position: try @shards[shard].tops.position(top) }
}

pub inline fn Fates.standing(self, place: Place) -> Standing {
  @shards[place.shard].standings[place.position]
}

pub inline fn Standing.is_whole(self) -> Bool { @last_loss == 0 }

pub inline fn Standing.is_emptied(self) -> Bool { @last_piece is not none }

// The block's states that haven't been removed.
pub inline fn Fates.remaining(self, place: Place) -> [Chunk] {
  if @standing(place).is_emptied() { [] } else { @shards[place.shard].rests[place.position] }
}

pub inline fn Fates.at(self, place: Place) -> Fate {
  shard = @shards[place.shard]
  Standing { last_loss, last_piece } = shard.standings[place.position]
  Fate {
    rest: shard.rests[place.position],
    threat: last_piece.map(piece => Threat { piece, within: last_loss }),
    earlier: shard.earlier[place.position],
  }
}

// Returns what has become of a block, which has to be reachable.
pub fn Fates.of(self, top: Top) -> Fate { @at(@find(top) else panic("the block is reachable")) }

// Returns the round that removed a reachable state and the first piece that did. It's none if the
// state remains.
pub fn Fates.threat_at(self, blocks: Blocks, state: Word) -> Threat? {
  (top, base) = blocks.split(state)
  chunk = blocks.find(base) else panic("the state is reachable")
  fate = @of(top)
  if common_lanes(fate.rest, chunk) != 0 { return fate.threat }
  removed = fate.earlier.first_where(each => each.chunk & (chunk | ~all_lanes) == chunk)
  removed?.threat else panic("the state is reachable")
}

pub inline fn Fates.remains(self, blocks: Blocks, state: Word) -> Bool {
  (top, base) = blocks.split(state)
  place = @find(top) else return false
  common_lanes(@remaining(place), blocks.find(base) else return false) != 0
}

pub fn Fates.remaining_count(self) -> Int {
  var count = 0
  for shard in @shards {
    for position, standing in shard.standings {
      if not standing.is_emptied() { count += number_set.count(shard.rests[position]) }
    }
  }

  count
}

// Removes some of a block's states, but not all that it has left.
pub fn Shard.remove(edit self, position: u32, set: [Chunk], threat: Threat) {
  @standings[position].last_loss = threat.within
  remove_common(edit @rests[position], set, _ => all_lanes)
  for chunk in set { @earlier[position].push(Removed { chunk, threat }) }
}

pub fn Shard.remove_the_rest(edit self, position: u32, threat: Threat) {
  @standings[position] = Standing { last_loss: threat.within, last_piece: threat.piece }
}

// What became of just these states, which have to be reachable.
pub fn Fates.only(self, take states: List<Found>) -> Fates {
  var fates = Fates(states)
  fates.shards.parallel_each((_, edit shard) => {
    for position, top in shard.tops.words {
      place = @find(top) else panic("the block is reachable")
      shard.standings[position] = @standing(place)
      shard.earlier[position] = @at(place).earlier_among(shard.rests[position])
      shard.rests[position] = @at(place).rest_among(shard.rests[position])
    }
  })

  fates
}

pub fn Fate.rest_among(self, set: [Chunk]) -> List<Chunk> {
  var rest = copy @rest
  remove_by(edit rest, chunk => ~common_lanes(set, chunk))
  rest
}

pub fn Fate.earlier_among(self, set: [Chunk]) -> List<Removed> {
  @earlier.filter_map(removed => {
    lanes = common_lanes(set, removed.chunk)
    if lanes == 0 {
      none
    } else {
      Removed { ..removed, chunk: with_lanes(removed.chunk, lanes) }
    }
  })
}
