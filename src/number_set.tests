// These fall in a few groups that are far apart, so that generated sets overlap.
fn numbers_of(bytes: [u8]) -> Set<Int> {
  Set.of(bytes.map(byte => Int(byte / 16) * 9 * group_stride + [0, 1, 31, 47][byte % 4]))
}

fn set_of(numbers: Set<Int>) -> List<Chunk> {
  var collector = Collector(), set = List<Chunk>()
  collector.make_room(200)
  for number in numbers { collector.add(chunk_of(u32(number))) }
  collector.move_to(edit set)
  collector.move_to(edit set)
  set
}

test "a set has what was collected, in order" (bytes: List<u8>) {
  numbers = numbers_of(bytes)
  set = set_of(numbers)
  var members = List<Int>()
  for chunk in set { each_number(chunk, number => members.push(number)) }
  expect members == numbers.keys().sorted() and count(set) == numbers.size
  for number in numbers_of(List.filled_by(256, byte => u8(byte))) {
    expect (common_lanes(set, chunk_of(u32(number))) != 0) == numbers.has(number)
  }
}

test "adding gives the union, and says what's new" (first: List<u8>, second: List<u8>) {
  (a, b) = (numbers_of(first), numbers_of(second))
  var set = set_of(a), added = List<Chunk>()
  add_all(edit set, set_of(b), edit added)
  expect set == set_of(a.union(b)) and added == set_of(b.difference(a))
}

test "removing gives the difference" (first: List<u8>, second: List<u8>, lanes: u64) {
  (a, b) = (numbers_of(first), numbers_of(second))
  leaving = a.intersection(b).filter(number => (lanes >> (number % group_stride)) & 1 == 1)
  var set = set_of(a)
  expect remove_common(edit set, set_of(b), _ => lanes) == not leaving.is_empty()
  expect set == set_of(a.difference(leaving))
}
