// Repeatedly removes the states where some piece defeats every placement.
//
// Round 1 removes the states where a piece doesn't fit, and round n those where a piece only leads
// to states that earlier rounds removed. So a state's round is the fewest pieces in which the
// dealer can be sure to end the game, and a state that's never removed can be survived forever.
//
// No moves are stored. Each block *watches* the blocks that gave its states a way out,
// its *refuges*, and its moves are only worked out again if one of those loses a state.
import parallel
import ./block { Blocks, Spot, Top, max_base_bits }
import ./dealer { first_piece }
import ./number_set {
  Chunk, all_lanes, common_lanes, each_number, group_stride, remove_by, remove_common, with_lanes,
}
import ./packed { Opened, Word }
import ./piece { PieceId }
import ./strategy { Threat }
import ./survey { Found, each_shard, shard_of }
import ./word_index { WordIndex }

// With no more states than this, a u32 can hold any position and any round.
pub const max_states = 2_000_000_000

// The round of a state that no round removes. It compares as later than all the others.
pub const safe = u32.max_value()

// Some of a block's states, with the round that removed them and the first piece that did it.
pub data Removed { chunk: Chunk, threat: Threat }

// What became of a block's states. Most often they all go together, and `earlier` is empty.
pub data Fate {
  rest: List<Chunk>,  // those that were removed last, or that are safe
  threat: Threat = Threat { piece: 0, within: safe },  // to the rest
  earlier: List<Removed> = [],
}

type Shard {
  tops: WordIndex,
  fates: List<Fate>,
  last_losses: List<u32>,  // by block, the latest round that removed any of its states
}

pub type Fates {
  shards: List<Shard>,
  pub readonly safe_count: Int,
  pub readonly round_count: Int,  // of those that removed something
}

// Where a block is kept.
data Place { shard: u8, position: u32 }

type Watch { position: u32, refuges: List<Place> = [] }

// States that the current round is removing. They're in `Reviewer.doomed`, unless they're all that
// the block has left.
type Doom { position: u32, piece: PieceId, range: (Size, Size)? }

// One shard's work in a round.
type Reviewer {
  watches: List<Watch>,
  dooms: List<Doom> = [],
  doomed: List<Chunk> = [],
  doomed_count: Int = 0,

  // The states of the block in hand that no piece has doomed, and those of them that the piece in
  // hand has found no way out for.
  spared: List<Chunk> = [],
  stuck: List<Chunk> = [],
}

// `reachable` has to hold all that its states lead to.
pub fn remove_losing(blocks: Blocks, take reachable: List<Found>) -> Fates {
  var fates = Fates { shards: [], safe_count: 0, round_count: 0 }, reviewers = List<Reviewer>()
  for found in take reachable {
    Found { tops, sets, state_count } = take found
    var shard = Shard { tops, fates: [], last_losses: List.filled(sets.size, 0) }
    shard.fates.reserve_exact(sets.size)
    for rest in take sets { shard.fates.push(Fate { rest }) }
    reviewers.push(Reviewer {
      watches: List.filled_by(shard.fates.size, position => Watch { position: u32(position) }),
    })

    fates.shards.push(shard)
    fates.safe_count += state_count
  }

  // Nothing is removed until all the shards have looked, or a state could get too early a round.
  loop {
    each_shard(
      edit reviewers,
      reviewers.sum(each => each.watches.size),
      (number, edit reviewer) => { reviewer.review(blocks, fates, number) },
    )

    doom_count = reviewers.sum(reviewer => reviewer.dooms.size)
    if doom_count == 0 { return fates }
    fates.round_count += 1
    fates.safe_count -= reviewers.sum(reviewer => reviewer.doomed_count)
    round = u32(fates.round_count)
    each_shard(
      edit fates.shards,
      doom_count,
      (number, edit shard) => shard.remove(reviewers[number], round),
    )
  }
}

// Returns what became of a block, which has to be reachable.
pub fn Fates.of(self, top: Top) -> read Fate {
  place = @find(top) else panic("the block is reachable")
  @shards[place.shard].fates[place.position]
}

pub fn Fates.tops(self) -> List<Top> { @shards.flat_map(shard => shard.tops.words) }

// What became of just these states, which have to be reachable. The counts are still those of them
// all.
pub fn Fates.only(self, take states: List<Found>) -> Fates {
  shards = parallel.map(states, found => Shard {
    tops: found.tops,
    fates: List.filled_by(found.sets.size, at => @of(found.tops.words[at]).only(found.sets[at])),
    last_losses: [],
  })

  Fates { shards, safe_count: @safe_count, round_count: @round_count }
}

// What became of those of the block's states that have these bases.
pub fn Fate.only(self, set: [Chunk]) -> Fate {
  var rest = @rest
  remove_by(edit rest, chunk => ~common_lanes(set, chunk))
  earlier = @earlier.filter_map(removed => {
    lanes = common_lanes(set, removed.chunk)
    if lanes == 0 {
      none
    } else {
      Removed { ..removed, chunk: with_lanes(removed.chunk, lanes) }
    }
  })

  Fate { rest, threat: @threat, earlier }
}

// Returns the round that removed a reachable state and the first piece that did. It's none if the
// state is safe.
pub fn Fates.threat_at(self, blocks: Blocks, state: Word) -> Threat? {
  (top, base) = blocks.split(state)
  chunk = blocks.find(base) else panic("the state is reachable")
  fate = @of(top)
  if common_lanes(fate.rest, chunk) != 0 {
    return if fate.threat.within == safe { none } else { fate.threat }
  }

  removed = fate.earlier.first_where(each => each.chunk & (chunk | ~all_lanes) == chunk)
  removed?.threat else panic("the state is reachable")
}

pub inline fn Fates.is_safe(self, blocks: Blocks, state: Word) -> Bool {
  (top, base) = blocks.split(state)
  place = @find(top) else return false
  common_lanes(@remaining(place), blocks.find(base) else return false) != 0
}

inline fn Fates.find(self, top: Top) -> Place? {
  shard = shard_of(top)
  Place { shard: u8(shard), position: try @shards[shard].tops.position(top) }
}

// The block's states that haven't been removed.
inline fn Fates.remaining(self, place: Place) -> [Chunk] {
  fate = @shards[place.shard].fates[place.position]
  fate.rest.first_items(if fate.threat.within == safe { fate.rest.size } else { 0 })
}

// Finds the states that the next round removes, and stops watching the blocks that it empties.
fn Reviewer.review(edit self, blocks: Blocks, fates: Fates, number: Int) {
  @dooms.clear()
  @doomed.clear()
  @doomed_count = 0
  shard = fates.shards[number]
  var kept = 0
  for at in 0..@watches.size {
    // Round 1 only asks whether a piece fits, and so finds no refuges.
    is_stale = fates.round_count < 2 or @watches[at].refuges.any(refuge => {
      fates.shards[refuge.shard].last_losses[refuge.position] == fates.round_count
    })

    if is_stale {
      position = @watches[at].position
      var refuges = @watches[at].refuges.take()
      refuges.clear()
      top = blocks.game.open(shard.tops.words[position])
      if not @judge(blocks, fates, position, top, shard.fates[position].rest, edit refuges) {
        continue
      }

      @watches[at].refuges = refuges
    }

    @watches.swap(kept, at)
    kept += 1
  }

  @watches.truncate(kept)
}

// Dooms the block's states where a piece has no way out. Returns whether any are left.
simd fn Reviewer.judge(
  edit self,
  blocks: Blocks,
  fates: Fates,
  position: u32,
  top: Opened,
  remaining: [Chunk],
  edit refuges: List<Place>,
) -> Bool {
  @spared.clear()
  @spared.extend(remaining)
  fatal = first_piece(blocks.game.offers(top), piece => {
    @stuck.clear()
    @stuck.extend(@spared)

    // The spots that take a state at a time come last, when there are fewest states to try.
    for is_quick in [true, false] {
      is_answered = blocks.any_spot(top, piece, spot => {
        if spot.leaves_the_base_alone() == is_quick {
          fates.let_out(blocks, spot, edit @stuck, edit refuges)
        }

        @stuck.is_empty()
      })

      if is_answered { return false }
    }

    @doomed_count += number_set.count(@stuck)
    if @stuck == @spared {
      @dooms.push(Doom { position, piece, range: none })
      return true
    }

    @dooms.push(Doom { position, piece, range: (@doomed.size, @doomed.size + @stuck.size) })
    @doomed.extend(@stuck)
    remove_common(edit @spared, @stuck, _ => all_lanes)
    false
  })

  fatal is none
}

// Takes out of `stuck` the states where a piece rests at the spot, and leaves a state that hasn't
// been removed.
inline fn Fates.let_out(
  self,
  blocks: Blocks,
  spot: Spot,
  edit stuck: List<Chunk>,
  edit refuges: List<Place>,
) {
  if @round_count == 0 {
    if spot.suits_every_base() { stuck.clear() }
    remove_by(edit stuck, chunk => blocks.resting(spot, chunk))
  } else if spot.leaves_the_base_alone() {
    refuge = @find(blocks.next_top(spot)) else return
    if remove_common(edit stuck, @remaining(refuge), chunk => blocks.resting(spot, chunk)) {
      refuges.push(refuge)
    }
  } else {
    @let_out_one_by_one(blocks, spot, edit stuck, edit refuges)
  }
}

inline fn Fates.let_out_one_by_one(
  self,
  blocks: Blocks,
  spot: Spot,
  edit stuck: List<Chunk>,
  edit refuges: List<Place>,
) {
  // The top that comes next depends only on how many of the base's cells are cleared.
  var places: [Place?; max_base_bits + 1] = [none; max_base_bits + 1], used: u32 = 0
  remove_by(edit stuck, chunk => {
    var leaving: u64 = 0
    each_number(with_lanes(chunk, blocks.resting(spot, chunk)), number => {
      (base, cells_gone) = blocks.next_base(spot, blocks.base_of(number))
      place = places[cells_gone]
        else (@find(blocks.next_top(spot, cells_gone)) else panic("the top is reachable"))
      places[cells_gone] = place
      next = blocks.find(base) else panic("the base is reachable")
      is_out = common_lanes(@remaining(place), next) != 0
      leaving |= u64(is_out) << (number % group_stride)
      used |= u32(is_out) << cells_gone
    })

    leaving
  })

  while used != 0 {
    refuges.push(places[used.trailing_zeros()] else panic("it was looked up"))
    used &= used - 1
  }
}

fn Shard.remove(edit self, reviewer: Reviewer, round: u32) {
  for doom in reviewer.dooms {
    @last_losses[doom.position] = round
    edit fate = @fates[doom.position]
    threat = Threat { piece: doom.piece, within: round }
    if doom.range is some((from, to)) {
      remove_common(edit fate.rest, reviewer.doomed[from..to], _ => all_lanes)
      for chunk in reviewer.doomed[from..to] { fate.earlier.push(Removed { chunk, threat }) }
    } else {
      fate.threat = threat
    }
  }
}
