// Finds all the words that can be reached from one, breadth first and on all cores.
//
// The words that have been seen are divided into shards by their hash, and those at one distance
// are divided among lanes. A batch takes two phases. First each lane expands its words until it's
// full, and sorts the results by shard. Then each shard takes in what every lane found for it. No
// two threads ever write to the same thing, so there are no locks, and the order of the result is
// the same on any number of cores.
import ./probing { hash }
import ./sharding { each_shard }
import ./word_set { WordSet }

// The order of the result depends on these, and so does that of a listed strategy's lines.
const shard_count = 64
const lane_count = 32
const default_lane_size = 65_536

// It isn't worth a lane to expand fewer words than this.
const least_share = 64

pub data TooManyStates { limit: Int }

pub type Lane {
  from: Size = 0,  // the part of the queue that it has yet to expand
  to: Size = 0,
  reached: List<List<u64>> = List.filled(shard_count, List<u64>()),  // in this batch, by shard
  reached_count: Int = 0,
}

type Shard { seen: WordSet, fresh: List<u64> }

pub inline fn Lane.reach(edit self, word: u64) {
  @reached[shard_of(word)].push(word)
  @reached_count += 1
}

// Returns each reachable word once, by distance from `start`. `expand` has to call `lane.reach`
// with every word that's one step on. It fails if there are more than `limit`.
//
// A word may lead to thousands of others, so `lane_size` limits how many a lane reaches in a batch,
// and not how many it expands.
pub fn reachable(
  start: u64,
  limit: Int,
  expand: pure fn(u64, edit Lane),
  lane_size: Int = default_lane_size,
) -> List<u64> {
  require lane_size >= 1

  var lanes = List.filled(lane_count, Lane {})
  var shards = List.filled(shard_count, Shard { seen: WordSet.new(), fresh: [] })
  var queue = List<u64>(), shared_out = 0, busy_lanes = 0
  shards[shard_of(start)].seen.add_all([start], word => queue.push(word))
  loop {
    if queue.size > limit { fail TooManyStates { limit } }
    if lanes[..busy_lanes].all(lane => lane.from == lane.to) {
      if shared_out == queue.size { return queue }
      busy_lanes = share_out(edit lanes, shared_out, queue.size)
      shared_out = queue.size
    }

    lanes[..busy_lanes].parallel_each((_, edit lane) => {
      for edit words in lane.reached { words.clear() }
      lane.reached_count = 0
      while lane.from < lane.to and lane.reached_count < lane_size {
        expand(queue[lane.from], edit lane)
        lane.from += 1
      }
    })

    reached_count = lanes[..busy_lanes].sum(lane => lane.reached_count)
    each_shard(edit shards, :words(reached_count), (number, edit shard) => {
      shard.take_in(lanes[..busy_lanes], number)
    })

    for shard in shards { queue.extend(shard.fresh) }
  }
}

inline fn Shard.take_in(edit self, lanes: [Lane], number: Int) {
  @fresh.clear()
  for lane in lanes {
    @seen.add_all(lane.reached[number], word => @fresh.push(word))
  }
}

// Divides a part of the queue among the first few lanes, and returns how many those are.
fn share_out(edit lanes: [Lane], from: Size, to: Size) -> Int {
  share = max((to - from).ceil_div(lanes.size), least_share)
  busy_lanes = (to - from).ceil_div(share)
  for number, edit lane in lanes[..busy_lanes] {
    (lane.from, lane.to) = (from + number * share, min(from + (number + 1) * share, to))
  }

  busy_lanes
}

inline fn shard_of(word: u64) -> Int { Int(hash(word) % shard_count) }
