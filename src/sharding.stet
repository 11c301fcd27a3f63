// Runs a step of a search on each of its shards.

// How much there is to do, over all the shards.
pub type Load = blocks(Int) | words(Int)

// A long game has many small steps, and waking other threads would take longer than such a step
// does. A block is much more work than a word.
inline fn Load.is_worth_sharing(self) -> Bool {
  match self {
    :blocks(count) => count >= 16
    :words(count) => count >= 1000
  }
}

// Calls `work` for each shard, on all cores if there's enough to do.
pub inline fn each_shard<T: Any>(edit shards: [T], load: Load, work: pure fn(Int, edit T)) {
  if load.is_worth_sharing() {
    shards.parallel_each(work)
  } else {
    for number, edit shard in shards { work(number, edit shard) }
  }
}
