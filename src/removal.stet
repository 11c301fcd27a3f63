// Repeatedly removes the states where some piece defeats every move.
//
// Round 1 removes the states where a deal leaves no move, and round n those where a deal only leads
// to states that earlier rounds removed. So a state's round is the fewest deals in which the dealer
// can be sure to end the game, and a state that's never removed can be survived forever.
//
// No moves are stored. Each block *watches* the blocks that gave its states a way out,
// its *refuges*, and its moves are only worked out again if one of those loses a state. In a long
// game, watchers.stet says which blocks those are.
import parallel
import ./block { Blocks, Spot, Top, max_base_bits }
import ./dealer { first_piece }
import ./fates { Fates, Place }
import ./number_set {
  Chunk, Collector, all_lanes, each_number, group_stride, remove_by, remove_common, with_lanes,
}
import ./packed { Opened }
import ./piece { PieceId }
import ./sharding { each_shard }
import ./strategy { Threat }
import ./survey { shard_count }
import ./watchers { Watchers, default_scanned_rounds }

// With no more states than this, a u32 can hold any position and any round.
pub const max_states = 2_000_000_000

const reviewer_count = 64

type Watch { place: Place, refuge_count: u32 = 0 }

// States that the current round is removing: a range of `Reviewer.doomed`, or if that's empty, all
// that the block has left.
type Doom { position: u32, piece: PieceId, from: u32 = 0, to: u32 = 0 }

// How many of a block's states a piece defeats.
type Defeated = no_states | the_stuck | all_states

// One thread's share of a round.
type Reviewer {
  watches: List<Watch>,
  refuges: List<Place> = [],  // those of each watch in turn

  dooms: List<List<Doom>> = List.filled(shard_count, List<Doom>()),  // by shard
  doom_count: Int = 0,
  doomed: List<Chunk> = [],

  // The spots where the piece in hand may have a way out, and the states that it has found none
  // for.
  spots: List<Spot> = [],
  stuck: List<Chunk> = [],
  ahead: List<Place> = [],  // scratch space

  // What's left of the blocks that a spot leads to, by how many of the base's cells it clears.
  collectors: List<Collector> = List.filled(max_base_bits + 1, Collector()),
}

// Returns how many rounds removed something. `fates` has to hold all that its states lead to.
pub fn remove_losing(
  blocks: Blocks,
  edit fates: Fates,
  scanned_rounds: Int = default_scanned_rounds,
) -> Int {
  // Watches are filed by their refuges, and round 1 notes none. If they were filed after that
  // round, no block would ever come due again.
  require scanned_rounds >= 2

  var filed = List.filled(shard_count, Watchers<Place>())
  var reviewers = share_out(blocks, fates)

  // Nothing is removed until all the reviewers have looked, or a state could get too early a round.
  var round: u32 = 1
  loop {
    watch_count = reviewers.sum(reviewer => reviewer.watches.size)
    each_shard(edit reviewers, :blocks(watch_count), (_, edit reviewer) => {
      reviewer.review(blocks, fates, round)
    })

    doom_count = reviewers.sum(reviewer => reviewer.doom_count)
    if doom_count == 0 { return round - 1 }
    each_shard(edit fates.shards, :blocks(doom_count), (number, edit shard) => {
      for reviewer in reviewers {
        for doom in reviewer.dooms[number] {
          threat = Threat { piece: doom.piece, within: round }
          set = reviewer.doomed[doom.from..doom.to]
          if set.is_empty() {
            shard.remove_the_rest(doom.position, threat)
          } else {
            shard.remove(fates.sets, doom.position, set, threat)
          }
        }
      }
    })

    if round >= scanned_rounds { keep_the_due_watches(edit reviewers, edit filed, fates) }
    round += 1
  }
}

// Blocks with nearly the same tail lead to many of the same blocks, which then stay in the cache.
// So a reviewer gets about the same range of tails from each shard, and takes them in order.
fn share_out(blocks: Blocks, fates: Fates) -> List<Reviewer> {
  orders = parallel.map(fates.shards, shard => {
    var order = List.filled_by(shard.tops.words.size, position => u32(position))
    order.sort_by_int(position => tail_of(blocks, shard.tops.words[position]))
    order
  })

  parallel.filled_by(reviewer_count, number => {
    var reviewer = Reviewer(blocks)
    for shard, order in orders {
      from = order.size * number / reviewer_count
      for position in order[from..order.size * (number + 1) / reviewer_count] {
        reviewer.watches.push(Watch { place: Place { shard: u8(shard), position } })
      }
    }

    reviewer.watches.sort_by_int(watch => tail_of(blocks, fates.top_at(watch.place)))
    reviewer
  })
}

inline fn tail_of(blocks: Blocks, top: Top) -> Int { Int(blocks.game.open(top).tail) }

// Files the watches by their refuges, and gives back just the blocks that have to be judged again.
fn keep_the_due_watches(edit reviewers: [Reviewer], edit filed: [Watchers<Place>], fates: Fates) {
  for edit reviewer in reviewers {
    var from = 0
    for watch in reviewer.watches {
      for refuge in reviewer.refuges[from..from + watch.refuge_count] {
        filed[refuge.shard].add(refuge.position, watch.place)
      }

      from += watch.refuge_count
    }

    reviewer.watches.clear()
    reviewer.refuges.clear()
  }

  var due = List<Place>()
  for reviewer in reviewers {
    for shard, dooms in reviewer.dooms {
      for doom in dooms {
        filed[shard].release(doom.position, place => due.push(place))
      }
    }
  }

  due.sort_by_int(place => Int(place.position) * shard_count + place.shard)
  due.dedup()
  due.retain(place => not fates.standing(place).is_emptied())
  for at, place in due {
    reviewers[at * reviewers.size / due.size].watches.push(Watch { place })
  }
}

fn Reviewer.new(blocks: Blocks) -> Reviewer {
  var reviewer = Reviewer { watches: [] }
  blocks.make_room_in(edit reviewer.collectors)
  reviewer
}

// Finds the states that the round removes, and stops watching the blocks that it empties.
fn Reviewer.review(edit self, blocks: Blocks, fates: Fates, round: u32) {
  for edit dooms in @dooms { dooms.clear() }
  @doom_count = 0
  @doomed.clear()
  old_refuges = @refuges.take()
  var kept = 0, from = 0
  for at in 0..@watches.size {
    Watch { place, refuge_count } = @watches[at]
    own = old_refuges[from..from + refuge_count]
    from += refuge_count
    first_refuge = @refuges.size

    // A block with no refuges is due. Round 1 finds none, since it only asks whether a piece fits.
    if not own.is_empty() and own.all(refuge => fates.standing(refuge).last_loss != round - 1) {
      @refuges.extend(own)
    } else if not @judge(blocks, fates, place, round) {
      @refuges.truncate(first_refuge)
      continue
    }

    @watches[kept] = Watch { place, refuge_count: u32(@refuges.size - first_refuge) }
    kept += 1
  }

  @watches.truncate(kept)
}

// Dooms the block's states where a piece has no way out. Returns whether any are left.
simd fn Reviewer.judge(edit self, blocks: Blocks, fates: Fates, place: Place, round: u32) -> Bool {
  position = place.position
  top = blocks.game.open(fates.top_at(place))
  remaining = fates.remaining(place)

  // This is empty until a piece has doomed some of the states, and then has the others.
  var undoomed = List<Chunk>()
  fatal = first_piece(blocks.game.offers(top), piece => {
    set = if undoomed.is_empty() { remaining } else { undoomed[..] }
    defeated = if round == 1 {
      @find_misfits(blocks, top, set, piece)
    } else {
      @find_dead_ends(blocks, fates, top, set, piece)
    }

    match defeated {
      :no_states => false
      :all_states => true
      :the_stuck => {
        from = u32(@doomed.size)
        @doomed.extend(@stuck)
        @add_doom(place.shard, Doom { position, piece, from, to: u32(@doomed.size) })
        if undoomed.is_empty() { undoomed.extend(remaining) }
        remove_common(edit undoomed, @stuck, _ => all_lanes)
        false
      }
    }
  })

  if fatal is some(piece) { @add_doom(place.shard, Doom { position, piece }) }
  fatal is none
}

inline fn Reviewer.add_doom(edit self, shard: u8, doom: Doom) {
  @dooms[shard].push(doom)
  @doom_count += 1
}

// Round 1: finds the states where the piece may be offered and doesn't fit. Nothing has been
// removed yet, so it makes no difference where a move leads, and no refuges are noted.
inline fn Reviewer.find_misfits(
  edit self,
  blocks: Blocks,
  top: Opened,
  set: [Chunk],
  piece: PieceId,
) -> Defeated {
  @spots.clear()
  always_fits = blocks.any_spot(top, piece, spot => {
    if spot.suits_every_base() { return true }
    @spots.push(spot)
    false
  })

  if always_fits { return :no_states }
  if @gather_stuck(blocks, top, set, piece) is some(defeated) { return defeated }
  for spot in @spots {
    remove_by(edit @stuck, chunk => blocks.resting(spot, chunk))
    if @stuck.is_empty() { return :no_states }
  }

  @defeated_among(set)
}

// A later round: finds the states where the piece may be offered and only leads to states that have
// been removed. Most often that's plain from the standings of the blocks that it leads to, and no
// set has to be read.
inline fn Reviewer.find_dead_ends(
  edit self,
  blocks: Blocks,
  fates: Fates,
  top: Opened,
  set: [Chunk],
  piece: PieceId,
) -> Defeated {
  prefetch_tops(blocks, fates, top, piece)
  @spots.clear()
  is_answered = blocks.any_spot(top, piece, spot => {
    if spot.leaves_the_base_alone() {
      next = fates.find(blocks.next_top(spot)) else return false
      if fates.standing(next).is_emptied() { return false }
      if fates.standing(next).is_whole() and spot.suits_every_base() {
        @refuges.push(next)
        return true
      }
    }

    @spots.push(spot)
    false
  })

  if is_answered { return :no_states }
  if @gather_stuck(blocks, top, set, piece) is some(defeated) { return defeated }
  @prefetch_sets(blocks, fates)

  // The spots that take a state at a time come last, when there are fewest states to try.
  for is_quick in [true, false] {
    for at in 0..@spots.size {
      spot = @spots[at]
      if spot.leaves_the_base_alone() != is_quick { continue }
      if is_quick {
        @let_out_together(blocks, fates, spot)
      } else {
        @let_out_one_by_one(blocks, fates, spot)
      }

      if @stuck.is_empty() { return :no_states }
    }
  }

  @defeated_among(set)
}

// Fills `stuck` with the set's states where the piece may be offered, for `spots` to let out.
// Returns the answer if it's already known.
inline fn Reviewer.gather_stuck(
  edit self,
  blocks: Blocks,
  top: Opened,
  set: [Chunk],
  piece: PieceId,
) -> Defeated? {
  is_spared_on_high_bases = (blocks.spared_by_base(top) >> piece) & 1 == 1
  if @spots.is_empty() and not is_spared_on_high_bases { return :all_states }
  @stuck.clear()
  @stuck.extend(set)
  if is_spared_on_high_bases {
    remove_by(edit @stuck, chunk => blocks.high_lanes(chunk))
    if @stuck.is_empty() { return :no_states }
  }

  none
}

inline fn Reviewer.defeated_among(self, set: [Chunk]) -> Defeated {
  if @stuck == set { :all_states } else { :the_stuck }
}

inline fn prefetch_tops(blocks: Blocks, fates: Fates, top: Opened, piece: PieceId) {
  _ = blocks.any_spot(top, piece, spot => {
    fates.prefetch_top(blocks.next_top(spot))
    false
  })
}

inline fn Reviewer.prefetch_sets(edit self, blocks: Blocks, fates: Fates) {
  @ahead.clear()
  for spot in @spots {
    if fates.find(blocks.next_top(spot)) is some(place) { @ahead.push(place) }
  }

  fates.prefetch_remaining(@ahead)
}

// Takes out of `stuck` the states where the piece rests at the spot, and leaves a state that
// remains.
inline fn Reviewer.let_out_together(edit self, blocks: Blocks, fates: Fates, spot: Spot) {
  next = fates.find(blocks.next_top(spot)) else return
  if remove_common(edit @stuck, fates.remaining(next), chunk => blocks.resting(spot, chunk)) {
    @refuges.push(next)
  }
}

// The same, for a spot in the base. The next top depends only on how many of the base's cells are
// cleared, and `loaded` and `used` have a bit for each such number.
inline fn Reviewer.let_out_one_by_one(edit self, blocks: Blocks, fates: Fates, spot: Spot) {
  var loaded: u32 = 0, used: u32 = 0
  remove_by(edit @stuck, chunk => {
    var leaving: u64 = 0
    each_number(with_lanes(chunk, blocks.resting(spot, chunk)), number => {
      (base, cells_gone) = blocks.next_base(spot, blocks.base_of(number))
      edit collector = @collectors[cells_gone]
      if (loaded >> cells_gone) & 1 == 0 {
        loaded |= u32(1) << cells_gone
        for other in fates.remaining(next_place(blocks, fates, spot, cells_gone)) {
          collector.add(other)
        }
      }

      is_out = collector.has(blocks.find(base) else panic("the base is reachable"))
      leaving |= u64(is_out) << (number % group_stride)
      used |= u32(is_out) << cells_gone
    })

    leaving
  })

  while loaded != 0 {
    cells_gone = loaded.trailing_zeros()
    loaded &= loaded - 1
    @collectors[cells_gone].clear()
    if (used >> cells_gone) & 1 == 1 { @refuges.push(next_place(blocks, fates, spot, cells_gone)) }
  }
}

inline fn next_place(blocks: Blocks, fates: Fates, spot: Spot, cells_gone: Int) -> Place {
  fates.find(blocks.next_top(spot, cells_gone)) else panic("the top is reachable")
}
