// Sets of small numbers, as bitmaps that leave out their empty words.
//
// A number has a *group* and one of the group's 48 *lanes*. A set is a list of *chunks*, one for
// each group that it has a member of, in order.

pub const lane_count = 48

// A number is its group times this, plus its lane.
pub const group_stride = 64

pub const all_lanes = (u64(1) << lane_count) - 1

// A bit for each lane, and above them the group.
pub type Chunk = u64

pub inline fn group_of(chunk: Chunk) -> Int { Int(chunk >> lane_count) }

pub inline fn lanes_of(chunk: Chunk) -> u64 { chunk & all_lanes }

pub inline fn with_lanes(chunk: Chunk, lanes: u64) -> Chunk { (chunk & ~all_lanes) | lanes }

// The chunk that has just this number.
pub inline fn chunk_of(number: u32) -> Chunk {
  (u64(number / group_stride) << lane_count) | (u64(1) << (number % group_stride))
}

pub inline fn each_number(chunk: Chunk, visit: fn(Int)) {
  var lanes = lanes_of(chunk)
  while lanes != 0 {
    visit(group_of(chunk) * group_stride + lanes.trailing_zeros())
    lanes &= lanes - 1
  }
}

pub simd fn count(set: [Chunk]) -> Int { set.sum(chunk => lanes_of(chunk).count_ones()) }

// Starts to fetch the set's first few cache lines.
pub inline fn prefetch(set: [Chunk]) {
  for line in 0..3 { set.prefetch(min(8 * line, set.size - 1)) }
}

// Returns the lanes that the set and the chunk have in common.
pub inline fn common_lanes(set: [Chunk], chunk: Chunk) -> u64 {
  found = set.get(set.partition_point(other => other < with_lanes(chunk, 0))) else return 0
  if group_of(found) == group_of(chunk) { lanes_of(found & chunk) } else { 0 }
}

// Adds `more` to the set, and appends the members that are new to `added`.
pub fn add_all(edit set: List<Chunk>, more: [Chunk], edit added: List<Chunk>) {
  var at = 0, missing = 0
  for chunk in more {
    while at < set.size and set[at] < with_lanes(chunk, 0) { at += 1 }
    if at < set.size and group_of(set[at]) == group_of(chunk) {
      if chunk & ~set[at] != 0 { added.push(with_lanes(chunk, chunk & ~set[at])) }
      set[at] |= chunk
    } else {
      added.push(chunk)
      missing += 1
    }
  }

  if missing > 0 { insert_missing(edit set, more, missing) }
}

// Merges in the chunks whose groups the set lacks, working back from the end.
fn insert_missing(edit set: List<Chunk>, more: [Chunk], missing: Int) {
  var from = set.size, to = set.size + missing
  set.reserve_exact(missing)
  set.grow_by(missing, 0)
  for chunk in reverse more {
    while from > 0 and set[from - 1] > chunk | all_lanes {
      (from, to) = (from - 1, to - 1)
      set[to] = set[from]
    }

    if from > 0 and group_of(set[from - 1]) == group_of(chunk) { continue }
    to -= 1
    set[to] = chunk
    if to == from { return }
  }
}

// Takes out of each chunk the lanes that `leaving` returns for it, and says whether there were any.
pub inline fn remove_by(edit set: List<Chunk>, leaving: fn(Chunk) -> u64) -> ignorable Bool {
  var kept = 0, removed: u64 = 0
  for at in 0..set.size {
    chunk = set[at]
    lanes = lanes_of(chunk & leaving(chunk))
    removed |= lanes
    set[kept] = chunk ^ lanes
    kept += Int(lanes_of(chunk) != lanes)
  }

  set.truncate(kept)
  removed != 0
}

// Takes out the members that are in `other` too, and in the lanes that `among` returns.
pub inline fn remove_common(
  edit set: List<Chunk>,
  other: [Chunk],
  among: fn(Chunk) -> u64,
) -> ignorable Bool {
  var at = 0
  remove_by(edit set, chunk => {
    while at < other.size and other[at] < with_lanes(chunk, 0) { at += 1 }
    if at < other.size and group_of(other[at]) == group_of(chunk) {
      other[at] & among(chunk)
    } else {
      0
    }
  })
}

// Makes a set out of chunks that come in any order. `used` has a bit for each group that has lanes.
pub type Collector { groups: List<Chunk> = [], used: List<u64> = [] }

pub fn Collector.new() -> Collector { Collector {} }

pub fn Collector.make_room(edit self, group_count: Size) {
  @groups.grow_to(group_count, 0)
  @used.grow_to(group_count.ceil_div(64), 0)
}

pub inline fn Collector.add(edit self, chunk: Chunk) {
  group = group_of(chunk)
  @groups[group] |= chunk
  @used[group / 64] |= u64(1) << (group % 64)
}

// Whether it has any of the chunk's members.
pub inline fn Collector.has(self, chunk: Chunk) -> Bool {
  lanes_of(@groups[group_of(chunk)] & chunk) != 0
}

// Calls `visit` with each of the set's chunks, and leaves the collector empty.
pub inline fn Collector.drain(edit self, visit: fn(Chunk)) {
  for at, edit used in @used {
    while used != 0 {
      visit(replace(edit @groups[at * 64 + used.trailing_zeros()], 0))
      used &= used - 1
    }
  }
}

pub inline fn Collector.move_to(edit self, edit out: List<Chunk>) {
  @drain(chunk => out.push(chunk))
}

pub inline fn Collector.clear(edit self) {
  @drain(_ => {})
}
