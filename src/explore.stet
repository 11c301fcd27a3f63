// Finds all the words that can be reached from one, breadth first and on all cores.
//
// The words that have been seen are divided into shards by their hash. A batch of the queue takes
// two phases. First each lane expands its part of the batch, and sorts the results by shard. Then
// each shard takes in what every lane found for it. No two threads ever write to the same thing, so
// there are no locks, and the order of the result is the same on any number of cores.
import ./word_set { WordSet, hash }

const shard_count = 64
const lane_count = 32
const default_lane_size = 16_384

pub data TooManyStates { limit: Int }

// The words that one lane has reached, by shard.
pub type Lane { reached: List<List<u64>> }

type Shard { seen: WordSet, fresh: List<u64> }

pub inline fn Lane.reach(edit self, word: u64) { @reached[shard_of(word)].push(word) }

// Returns each reachable word once, beginning with `start`. `expand` has to call `lane.reach` with
// every word that's one step on. It fails if there are more than `limit`.
pub fn reachable(
  start: u64,
  limit: Int,
  expand: pure fn(u64, edit Lane),
  lane_size: Int = default_lane_size,
) -> List<u64> {
  require lane_size >= 1

  var lanes = List.filled(lane_count, Lane { reached: List.filled(shard_count, List<u64>()) })
  var shards = List.filled(shard_count, Shard { seen: WordSet.new(), fresh: [] })
  var queue = List<u64>(), done = 0
  shards[shard_of(start)].seen.add_all([start], word => queue.push(word))
  while done < queue.size {
    if queue.size > limit { fail TooManyStates { limit } }
    batch = queue[done..].first_items(lane_count * lane_size)
    busy_lanes = batch.size.ceil_div(lane_size)
    done += batch.size

    lanes[..busy_lanes].parallel_each((number, edit lane) => {
      for edit words in lane.reached { words.clear() }
      for word in batch[number * lane_size..].first_items(lane_size) { expand(word, edit lane) }
    })

    shards.parallel_each((number, edit shard) => {
      shard.fresh.clear()
      for lane in lanes[..busy_lanes] {
        shard.seen.add_all(lane.reached[number], word => shard.fresh.push(word))
      }
    })

    for shard in shards { queue.extend(shard.fresh) }
  }

  queue
}

inline fn shard_of(word: u64) -> Int { Int(hash(word) % shard_count) }
