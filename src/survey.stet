// Finds all the states that can be reached from the start, a block at a time and on all cores.
//
// The blocks are divided into shards by the hash of their top. A batch takes two phases. First each
// shard deals pieces to the new states of some of its blocks, and puts the results in its outbox.
// Then each shard takes in what every outbox has for it. No two threads ever write to the same
// thing, so there are no locks, and the result is the same on any number of cores.
//
// A block has to be visited again whenever it gains a state. The tops with the fewest cells go
// first, since most other blocks then have all of their states by the time that they're first
// visited.
import ./block { Blocks, Spot, Top, max_base_bits }
import ./dealer { PieceSet, each_piece }
import ./explore { TooManyStates }
import ./game { start }
import ./number_set { Chunk, Collector, each_number, with_lanes }
import ./packed { Opened, Word }
import ./well { word_bits }
import ./word_set { hash }

pub const shard_count = 16

const default_batch_size = 2048

// It isn't worth waking other threads for fewer blocks than this.
const least_shared_work = 16

const lookahead = 8

// With fewer states than this in the average block, a search by words is quicker and smaller.
const least_block_size = 2

pub data TooSparse {}

// One shard's blocks. A top's position among `tops` is also that of its set of bases.
pub data Found { tops: Map<Top, ()> = Map(), sets: List<List<Chunk>> = [], state_count: Int = 0 }

// Which of a block's states have yet to be visited. `just` has them in any order.
type Unvisited = nothing | all | just(List<Chunk>)

type Shard {
  found: Found = Found {},
  unvisited: List<Unvisited> = [],  // by block

  // The blocks to visit, by how many cells their tops have, and a bit for each list that has any.
  queues: List<List<u32>> = List.filled(word_bits, List<u32>()),
  busy_queues: u64 = 0,

  outbox: Outbox = Outbox {},

  // These are only scratch space.
  collector: Collector = Collector(),
  chunks: List<Chunk> = [],
  positions: List<u32> = [],
}

// States that have been reached: a top, and a range of its outbox's chunks.
type Parcel { top: Top, from: Size, to: Size }

pub type Outbox {
  parcels: List<List<Parcel>> = List.filled(shard_count, List<Parcel>()),
  chunks: List<Chunk> = [],
  strangers: List<Word> = [],  // whose bases have no number yet
  // by the cells cleared
  collectors: List<Collector> = List.filled(max_base_bits + 1, Collector()),
}

pub inline fn shard_of(top: Top) -> Int { Int(hash(top) % shard_count) }

// Calls `work` for each shard, on all cores if there are enough blocks to work on.
pub inline fn each_shard<T: Any>(edit shards: [T], block_count: Int, work: pure fn(Int, edit T)) {
  if block_count >= least_shared_work {
    shards.parallel_each(work)
  } else {
    for number, edit shard in shards { work(number, edit shard) }
  }
}

// Returns every state that any dealing and any play can lead to, by shard. It fails if there are
// more than `limit`, or if there are more blocks than `trial_blocks` and they hold too few.
pub fn reachable(
  edit blocks: Blocks,
  limit: Int,
  trial_blocks: Int = Int.max_value(),
  batch_size: Int = default_batch_size,
) -> List<Found> {
  reachable_by(edit blocks, limit, (known, top, set, edit outbox) => {
    outbox.deal(known, top, known.game.offers(top), set)
  }, trial_blocks, batch_size)
}

// Like `reachable`, but `visit` chooses what to deal to some of a block's states.
pub fn reachable_by(
  edit blocks: Blocks,
  limit: Int,
  visit: pure fn(Blocks, Opened, [Chunk], edit Outbox),
  trial_blocks: Int = Int.max_value(),
  batch_size: Int = default_batch_size,
) -> List<Found> {
  require batch_size >= 1

  var shards = List.filled(shard_count, Shard {}), sent = List.filled(shard_count, Outbox {})
  shards[0].outbox.strangers.push(blocks.game.pack(start))
  var block_count = 0
  loop {
    for number, edit shard in shards {
      shard.outbox.number_strangers(edit blocks)
      swap(edit shard.outbox, edit sent[number])
    }

    each_shard(edit shards, block_count, (number, edit shard) => {
      for outbox in sent { shard.take_in(blocks, outbox.parcels[number], outbox.chunks) }
    })

    state_count = shards.sum(shard => shard.found.state_count)
    top_count = shards.sum(shard => shard.found.tops.size)
    if state_count > limit { fail TooManyStates { limit } }
    if top_count > trial_blocks and state_count < least_block_size * top_count { fail TooSparse {} }

    var busy_queues: u64 = 0
    for number, edit shard in shards {
      swap(edit shard.outbox, edit sent[number])
      busy_queues |= shard.busy_queues
    }

    if busy_queues == 0 { break }
    cell_count = busy_queues.trailing_zeros()
    block_count = shards.sum(shard => shard.queues[cell_count].size)
    each_shard(edit shards, block_count, (_, edit shard) => {
      shard.visit_queue(blocks, cell_count, batch_size, visit)
    })
  }

  List.filled_by(shard_count, number => replace(edit shards[number].found, Found {}))
}

inline fn Shard.visit_queue(
  edit self,
  blocks: Blocks,
  cell_count: Int,
  batch_size: Int,
  visit: fn(Blocks, Opened, [Chunk], edit Outbox),
) {
  @outbox.clear(blocks)
  @collector.make_room(blocks.group_count())
  edit queue = @queues[cell_count]
  batch = queue.last_items(batch_size)
  for at, position in batch {
    if batch.get(at + lookahead) is some(later) { @found.sets[later].prefetch(0) }
    top = blocks.game.open(@found.tops.key_at(position))
    if replace(edit @unvisited[position], :nothing) is :just(chunks) {
      for chunk in chunks { @collector.add(chunk) }
      @chunks.clear()
      @collector.move_to(edit @chunks)
      visit(blocks, top, @chunks, edit @outbox)
    } else {
      visit(blocks, top, @found.sets[position], edit @outbox)
    }
  }

  queue.truncate(queue.size - batch.size)
  if queue.is_empty() { @busy_queues &= ~(u64(1) << cell_count) }
}

simd fn Shard.take_in(edit self, blocks: Blocks, parcels: [Parcel], chunks: [Chunk]) {
  // All of the tops are looked up first, so that their sets can be fetched before they're needed.
  @positions.clear()
  for parcel in parcels {
    @positions.push(u32(@found.tops.position_or_insert(parcel.top, ())))
  }

  @found.sets.grow_to(@found.tops.size, [])
  @unvisited.grow_to(@found.tops.size, :nothing)

  for at, parcel in parcels {
    if @positions.get(at + 2 * lookahead) is some(later) { @found.sets.prefetch(later) }
    if @positions.get(at + lookahead) is some(later) {
      @found.sets[later].prefetch(0)
      chunks.prefetch(parcels[at + lookahead].from)
    }

    position = @positions[at]
    arrived = chunks[parcel.from..parcel.to]
    edit set = @found.sets[position]
    if set.is_empty() {
      set = copy arrived
      @found.state_count += number_set.count(arrived)
      @unvisited[position] = :all
      @enqueue(blocks, parcel.top, position)
      continue
    }

    @chunks.clear()
    number_set.add_all(edit set, arrived, edit @chunks)
    if @chunks.is_empty() { continue }
    @found.state_count += number_set.count(@chunks)
    match edit @unvisited[position] {
      :all => {}
      :just(earlier) => earlier.extend(@chunks)
      :nothing => {
        @unvisited[position] = :just(copy @chunks)
        @enqueue(blocks, parcel.top, position)
      }
    }
  }
}

inline fn Shard.enqueue(edit self, blocks: Blocks, top: Top, position: u32) {
  cell_count = blocks.game.unpack(top).stack.count_ones()
  @queues[cell_count].push(position)
  @busy_queues |= u64(1) << cell_count
}

// Sends on all the states that these pieces can lead to, from the top with any of the set's bases.
pub simd fn Outbox.deal(edit self, blocks: Blocks, top: Opened, pieces: PieceSet, set: [Chunk]) {
  // The moves that keep the whole set share one copy of it.
  var copied: Size? = none
  each_piece(pieces, piece => {
    _ = blocks.any_spot(top, piece, spot => {
      end = @chunks.size
      if spot.suits_every_base() {
        if copied is none { @chunks.extend(set) }
        from = copied else end
        copied = from
        @send(blocks.next_top(spot), from, from + set.size)
      } else if spot.leaves_the_base_alone() {
        for chunk in set {
          lanes = blocks.resting(spot, chunk)
          if lanes != 0 { @chunks.push(with_lanes(chunk, lanes)) }
        }

        @send(blocks.next_top(spot), end, @chunks.size)
      } else {
        @land_in_bases(blocks, spot, set)
      }

      false
    })
  })
}

inline fn Outbox.land_in_bases(edit self, blocks: Blocks, spot: Spot, set: [Chunk]) {
  var used_collectors: u64 = 0
  for chunk in set {
    each_number(with_lanes(chunk, blocks.resting(spot, chunk)), number => {
      (base, cells_gone) = blocks.next_base(spot, blocks.base_of(number))
      if blocks.find(base) is some(next) {
        @collectors[cells_gone].add(next)
        used_collectors |= u64(1) << cells_gone
      } else {
        @strangers.push(blocks.join(blocks.next_top(spot, cells_gone), base))
      }
    })
  }

  while used_collectors != 0 {
    cells_gone = used_collectors.trailing_zeros()
    used_collectors &= used_collectors - 1
    from = @chunks.size
    @collectors[cells_gone].move_to(edit @chunks)
    @send(blocks.next_top(spot, cells_gone), from, @chunks.size)
  }
}

inline fn Outbox.send(edit self, top: Top, from: Size, to: Size) {
  if from < to { @parcels[shard_of(top)].push(Parcel { top, from, to }) }
}

// Threads only read the numbers, so new ones are given out between the phases.
fn Outbox.number_strangers(edit self, edit blocks: Blocks) {
  for word in @strangers.take() {
    (top, base) = blocks.split(word)
    @chunks.push(blocks.add(base))
    @send(top, @chunks.size - 1, @chunks.size)
  }
}

fn Outbox.clear(edit self, blocks: Blocks) {
  for edit parcels in @parcels { parcels.clear() }
  @chunks.clear()
  for rows in 0..=blocks.base_rows {
    @collectors[rows * blocks.game.well.width].make_room(blocks.group_count())
  }
}
