// Finds all the states that can be reached from the start, a block at a time and on all cores.
//
// The blocks are divided into shards by the hash of their top. In each step, every shard takes in
// the states that the last step sent it, deals pieces to those that are new, and sends on the
// results. No two threads ever write to the same thing, so there are no locks, and the result is
// the same on any number of cores.
//
// A block has to be visited again whenever it gains a state. So a top waits until there's nothing
// left to do for those with fewer cells. Most blocks then have all of their states by their first
// visit.
//
// A step has to be small, or memory could run out before the states are counted. So once a shard's
// outbox is full, its blocks wait for a later step, and are then visited whole.
import ./block { Blocks, Spot, Top, max_base_bits }
import ./dealer { PieceSet, each_piece }
import ./explore { TooManyStates }
import ./game { start }
import ./number_set { Chunk, Collector, each_number, prefetch, remove_by, with_lanes }
import ./packed { Opened, Word }
import ./probing { hash }
import ./sharding { each_shard }
import ./well { word_bits }
import ./word_index { WordIndex }

// Each shard both sends and receives, with a list for each other shard, so there are fewer than in
// explore.stet.
pub const shard_count = 16

const default_batch_size = 65_536

const lookahead = 8

// Once there are more blocks than `after_blocks`, the average one has to hold so many states.
pub data Trial { after_blocks: Size, least_block_size: Size }

pub data TooSparse {}

// One shard's blocks. A top's position among `tops` is also that of its set of bases.
pub data Found { tops: WordIndex = WordIndex(), sets: List<List<Chunk>> = [], state_count: Int = 0 }

type Shard {
  found: Found = Found {},
  is_visited: List<Bool> = [],  // by block

  // The blocks that wait for a visit, by how many cells their tops have, and a bit for each list
  // that has any.
  queues: List<List<u32>> = List.filled(word_bits, List<u32>()),
  busy_queues: u64 = 0,

  inbox: Inbox = Inbox {},
  outbox: Outbox,
  added: List<Chunk> = [],  // scratch space
}

// A step's parcels for one shard, with a delivery for each block that has any.
type Inbox {
  arrivals: List<Arrival> = [],
  deliveries: List<Delivery> = [],

  // By block. These are never cleared, since one that's stale leads to another block's delivery, or
  // to none.
  delivery_numbers: List<u32> = [],

  collector: Collector = Collector(),
  merged: List<Chunk> = [],
}

// A block's arrivals are a chain, from the latest back.
type Delivery { position: u32, latest: u32 }
type Arrival { parcel: Parcel, sender: u8, earlier: u32? = none }

// States that have been reached: a top, and a range of its outbox's chunks.
type Parcel { top: Top, from: u32, to: u32 }

pub type Outbox {
  batch_size: Int,  // how many parcels, chunks and strangers make it full
  parcels: List<List<Parcel>> = List.filled(shard_count, List<Parcel>()),
  parcel_count: Int = 0,
  chunks: List<Chunk> = [],
  strangers: List<Word> = [],  // whose bases have no number yet

  // Scratch space, by how many of the base's cells a move clears.
  collectors: List<Collector> = List.filled(max_base_bits + 1, Collector()),
}

pub inline fn shard_of(top: Top) -> Int { Int(hash(top) % shard_count) }

// Returns every state that any dealing and any play can lead to, by shard. It fails if there are
// more than `limit`, or if the blocks fail their trial.
pub fn reachable(
  edit blocks: Blocks,
  limit: Int,
  trial: Trial? = none,
  batch_size: Int = default_batch_size,
) -> List<Found> {
  reachable_by(edit blocks, limit, (known, top, set, edit outbox) => {
    spared = known.spared_by_base(top)
    outbox.deal(known, top, known.game.offers(top) & ~spared, set)
    if spared != 0 {
      var low = copy set
      remove_by(edit low, chunk => known.high_lanes(chunk))
      outbox.deal(known, top, spared, low)
    }
  }, trial, batch_size)
}

// Like `reachable`, but `visit` chooses what to deal to some of a block's states.
pub fn reachable_by(
  edit blocks: Blocks,
  limit: Int,
  visit: pure fn(Blocks, Opened, [Chunk], edit Outbox),
  trial: Trial? = none,
  batch_size: Int = default_batch_size,
) -> List<Found> {
  require batch_size >= 1

  var shards = List.filled(shard_count, Shard { outbox: Outbox { batch_size } })
  var sent = List.filled(shard_count, Outbox { batch_size })
  shards[0].outbox.strangers.push(blocks.game.pack(start))
  var open_queues: u64 = 0
  loop {
    var busy_queues: u64 = 0, parcel_count = 0
    for number, edit shard in shards {
      shard.outbox.number_strangers(edit blocks)
      swap(edit shard.outbox, edit sent[number])
      parcel_count += sent[number].parcel_count
      busy_queues |= shard.busy_queues
    }

    if parcel_count == 0 and busy_queues == 0 { break }

    // When nothing more is on its way, the queues open as far as the first busy one.
    if parcel_count == 0 { open_queues |= busy_queues ^ (busy_queues - 1) }
    work = parcel_count + shards.sum(shard => shard.next_queue_size(open_queues))
    each_shard(edit shards, :blocks(work), (number, edit shard) => {
      shard.outbox.clear(blocks)
      shard.take_in(blocks, sent, number, visit)
      shard.visit_queues(blocks, open_queues, visit)
    })

    state_count = shards.sum(shard => shard.found.state_count)
    top_count = shards.sum(shard => shard.found.tops.words.size)
    if state_count > limit { fail TooManyStates { limit } }
    if trial is some(Trial { after_blocks, least_block_size })
        and top_count > after_blocks
        and state_count < least_block_size * top_count {
      fail TooSparse {}
    }
  }

  List.filled_by(shard_count, number => replace(edit shards[number].found, Found {}))
}

fn Shard.next_queue(self, open_queues: u64) -> Int? {
  if @busy_queues & open_queues == 0 { none } else { @busy_queues.trailing_zeros() }
}

fn Shard.next_queue_size(self, open_queues: u64) -> Int {
  @queues[@next_queue(open_queues) else return 0].size
}

// Visits blocks that wait, until the outbox is full.
inline fn Shard.visit_queues(
  edit self,
  blocks: Blocks,
  open_queues: u64,
  visit: fn(Blocks, Opened, [Chunk], edit Outbox),
) {
  while not @outbox.is_full() and @next_queue(open_queues) is some(cell_count) {
    edit queue = @queues[cell_count]
    position = queue.pop() else panic("the queue is busy")
    if queue.get(queue.size - 2 * lookahead) is some(later) {
      @found.sets.prefetch(later)
      @found.tops.words.prefetch(later)
    }

    if queue.get(queue.size - lookahead) is some(later) { prefetch(@found.sets[later]) }
    if queue.is_empty() { @busy_queues &= ~(u64(1) << cell_count) }
    @is_visited[position] = true
    if not @outbox.fill(blocks, @found.tops.words[position], @found.sets[position], visit) {
      @enqueue(blocks, position)
    }
  }
}

// Adds what was sent to this shard, and visits the new states of blocks that have been visited.
simd fn Shard.take_in(
  edit self,
  blocks: Blocks,
  sent: [Outbox],
  number: Int,
  visit: fn(Blocks, Opened, [Chunk], edit Outbox),
) {
  @inbox.sort(edit @found.tops, sent, number)
  @inbox.collector.make_room(blocks.group_count())
  @found.sets.grow_to(@found.tops.words.size, [])
  @is_visited.grow_to(@found.tops.words.size, false)

  for at in 0..@inbox.deliveries.size {
    if @inbox.deliveries.get(at + 2 * lookahead) is some(later) {
      @found.sets.prefetch(later.position)
    }

    if @inbox.deliveries.get(at + lookahead) is some(later) {
      prefetch(@found.sets[later.position])
      prefetch(@inbox.arrivals[later.latest].chunks_in(sent))
    }

    Delivery { position, latest } = @inbox.deliveries[at]
    arrival = @inbox.arrivals[latest]
    if arrival.earlier is not none { @inbox.merge(sent, latest) }
    arrived = if arrival.earlier is none { arrival.chunks_in(sent) } else { @inbox.merged[..] }
    edit set = @found.sets[position]
    if set.is_empty() {
      set = copy arrived
      @found.state_count += number_set.count(arrived)
      @enqueue(blocks, position)
      continue
    }

    @added.clear()
    number_set.add_all(edit set, arrived, edit @added)
    @found.state_count += number_set.count(@added)
    if not @is_visited[position] or @added.is_empty() { continue }
    if not @outbox.fill(blocks, arrival.parcel.top, @added, visit) { @enqueue(blocks, position) }
  }
}

inline fn Shard.enqueue(edit self, blocks: Blocks, position: u32) {
  cell_count = blocks.game.stack_of(@found.tops.words[position]).count_ones()
  @queues[cell_count].push(position)
  @busy_queues |= u64(1) << cell_count
  @is_visited[position] = false
}

// Makes a delivery for each block that has parcels, and gives a new top its position.
fn Inbox.sort(edit self, edit tops: WordIndex, sent: [Outbox], number: Int) {
  @arrivals.clear()
  @deliveries.clear()
  for sender, outbox in sent {
    for parcel in outbox.parcels[number] { @arrivals.push(Arrival { parcel, sender: u8(sender) }) }
  }

  for at in 0..@arrivals.size {
    if @arrivals.get(at + 2 * lookahead) is some(later) { tops.prefetch(later.parcel.top) }
    position = tops.add(@arrivals[at].parcel.top)
    if position == @delivery_numbers.size { @delivery_numbers.push(u32(@deliveries.size)) }
    if edit @deliveries.get(@delivery_numbers[position]) is some(delivery)
        and delivery.position == position {
      @arrivals[at].earlier = replace(edit delivery.latest, u32(at))
    } else {
      @delivery_numbers[position] = u32(@deliveries.size)
      @deliveries.push(Delivery { position, latest: u32(at) })
    }
  }
}

// Puts all the states of a chain of arrivals in `merged`.
inline fn Inbox.merge(edit self, sent: [Outbox], latest: u32) {
  var next: u32? = latest
  while next is some(at) {
    for chunk in @arrivals[at].chunks_in(sent) { @collector.add(chunk) }
    next = @arrivals[at].earlier
  }

  @merged.clear()
  @collector.move_to(edit @merged)
}

inline fn Arrival.chunks_in(self, sent: [Outbox]) -> [Chunk] {
  from sent

  sent[@sender].chunks[@parcel.from..@parcel.to]
}

inline fn Outbox.is_full(self) -> Bool {
  @parcel_count + @chunks.size + @strangers.size >= @batch_size
}

// Visits some of a block's states. Returns false if there may not have been room for all that they
// lead to.
inline fn Outbox.fill(
  edit self,
  blocks: Blocks,
  top: Top,
  set: [Chunk],
  visit: fn(Blocks, Opened, [Chunk], edit Outbox),
) -> Bool {
  if @is_full() { return false }
  visit(blocks, blocks.game.open(top), set, edit self)
  @has_room_for_a_stranger()
}

// A block that runs out of this room gets further at its next visit, when more bases have numbers.
inline fn Outbox.has_room_for_a_stranger(self) -> Bool { @strangers.size < @batch_size }

// Sends on all the states that these pieces can lead to, from the top with any of the set's bases.
pub simd fn Outbox.deal(edit self, blocks: Blocks, top: Opened, pieces: PieceSet, set: [Chunk]) {
  // The moves that keep the whole set share one copy of it.
  var copied: Size? = none
  each_piece(pieces, piece => {
    _ = blocks.any_spot(top, piece, spot => {
      end = @chunks.size
      if spot.suits_every_base() {
        if copied is none { @chunks.extend(set) }
        from = copied else end
        copied = from
        @send(blocks.next_top(spot), from, from + set.size)
      } else if spot.leaves_the_base_alone() {
        for chunk in set {
          lanes = blocks.resting(spot, chunk)
          if lanes != 0 { @chunks.push(with_lanes(chunk, lanes)) }
        }

        @send(blocks.next_top(spot), end, @chunks.size)
      } else {
        @land_in_bases(blocks, spot, set)
      }

      false
    })
  })
}

inline fn Outbox.land_in_bases(edit self, blocks: Blocks, spot: Spot, set: [Chunk]) {
  var used_collectors: u64 = 0
  for chunk in set {
    each_number(with_lanes(chunk, blocks.resting(spot, chunk)), number => {
      (base, cells_gone) = blocks.next_base(spot, blocks.base_of(number))
      if blocks.find(base) is some(next) {
        @collectors[cells_gone].add(next)
        used_collectors |= u64(1) << cells_gone
      } else if @has_room_for_a_stranger() {
        @strangers.push(blocks.join(blocks.next_top(spot, cells_gone), base))
      }
    })
  }

  while used_collectors != 0 {
    cells_gone = used_collectors.trailing_zeros()
    used_collectors &= used_collectors - 1
    from = @chunks.size
    @collectors[cells_gone].move_to(edit @chunks)
    @send(blocks.next_top(spot, cells_gone), from, @chunks.size)
  }
}

inline fn Outbox.send(edit self, top: Top, from: Size, to: Size) {
  if from < to {
    @parcels[shard_of(top)].push(Parcel { top, from: u32(from), to: u32(to) })
    @parcel_count += 1
  }
}

// Threads only read the numbers, so new ones are given out between the steps.
fn Outbox.number_strangers(edit self, edit blocks: Blocks) {
  for word in @strangers.take() {
    (top, base) = blocks.split(word)
    @chunks.push(blocks.add(base))
    @send(top, @chunks.size - 1, @chunks.size)
  }
}

fn Outbox.clear(edit self, blocks: Blocks) {
  for edit parcels in @parcels { parcels.clear() }
  @parcel_count = 0
  @chunks.clear()
  blocks.make_room_in(edit @collectors)
}
