test "a WordSet agrees with the built-in Set" (
  batches: List<List<u8>>,
  room: u8,
  in_top_bits: Bool,
) {
  shift = if in_top_bits { 56 } else { 0 }
  var set = WordSet.new(room), model = Set<u64>(), reported = List<u64>()
  for batch in batches {
    words = batch.map(byte => u64(byte) << shift)
    set.add_all(words, word => reported.push(word))
    model.extend(words)
  }

  expect reported == model.keys()
  for byte in 0..256 {
    word = u64(byte) << shift
    expect set.slot_of(word).map(slot => set.slots[slot])
      == if model.has(word) { word } else { none }
  }

  expect set.slot_of(vacant) is none
}

test "a set that was given room doesn't grow" {
  room = each(0..40)
  var set = WordSet.new(room)
  slot_count = set.slots.size
  set.add_all(List.filled_by(room, n => u64(n)), _ => {})
  expect set.slots.size == slot_count
}
