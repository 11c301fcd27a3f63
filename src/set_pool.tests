test "each set can be found again, even if codes collide" (
  bytes: List<List<u8>>,
  is_colliding: Bool,
) {
  given: List<List<List<Chunk>>> =
    bytes.map(shard => shard.map(byte => List.filled(byte % 3 + 1, u64(byte % 4))))
  Pool { sets, numbers } = pool(given, set => if is_colliding { set[0] } else { hash_of(set) })
  expect numbers.map(shard => shard.map(number => sets[number])) == given
}

test "equal sets are kept once" {
  expect pool([[[1], [2, 3]], [], [[2, 3], [1], [2]]])
    == Pool { sets: [[1], [2, 3], [2]], numbers: [[0, 1], [], [1, 0, 2]] }
}
