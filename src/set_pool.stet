// Keeps one copy of each set of bases. Most tops allow the same bases as many others do.
import ./number_set { Chunk, prefetch }
import ./probing { hash }
import ./sharding { each_shard }
import ./word_index { WordIndex }

const lookahead = 8

// `numbers` has a position in `sets` for each set that was given, by shard.
pub data Pool { sets: List<List<Chunk>>, numbers: List<List<u32>> }

type Shard { sets: List<List<Chunk>>, codes: List<u64> = [], numbers: List<u32> = [] }

pub fn hash_of(set: [Chunk]) -> u64 {
  var code: u64 = 0
  for chunk in set { code +%= hash(chunk) }
  code
}

// No set may be empty. Sets that have the same code are compared, so any `code_of` is right.
pub fn pool(
  take given: List<List<List<Chunk>>>,
  code_of: pure fn([Chunk]) -> u64 = hash_of,
) -> Pool {
  set_count = given.sum(sets => sets.size)
  var shards = List<Shard>()
  for sets in take given { shards.push(Shard { sets }) }
  each_shard(edit shards, :blocks(set_count), (_, edit shard) => {
    shard.codes = List.filled_by(shard.sets.size, at => {
      if shard.sets.get(at + lookahead) is some(later) { prefetch(later) }
      code_of(shard.sets[at])
    })
  })

  // The first set with each code moves to the pool, and the others are dropped if they're equal to
  // it.
  var pool = Pool { sets: [], numbers: [] }, codes = WordIndex()
  for edit shard in shards {
    shard.numbers = shard.codes.map(code => codes.add(code))
    for at, number in shard.numbers {
      if number == pool.sets.size { pool.sets.push(shard.sets[at].take()) }
    }
  }

  each_shard(edit shards, :blocks(set_count), (_, edit shard) => {
    for at, number in shard.numbers {
      if shard.sets.get(at + lookahead) is some(later) { prefetch(later) }
      if shard.sets[at] == pool.sets[number] { shard.sets[at] = [] }
    }
  })

  for edit shard in shards {
    for at, edit set in shard.sets {
      if set.is_empty() { continue }
      shard.numbers[at] = u32(pool.sets.size)
      pool.sets.push(set.take())
    }

    pool.numbers.push(shard.numbers.take())
  }

  pool
}
