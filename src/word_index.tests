test "a WordIndex agrees with the built-in Set" (bytes: List<u8>, in_top_bits: Bool) {
  shift = if in_top_bits { 56 } else { 0 }
  var index = WordIndex(), model = Set<u64>()
  for byte in bytes {
    word = u64(byte) << shift
    model.add(word)
    expect Int(index.add(word)) == model.position(word)
  }

  expect index.words == model.keys()
  for byte in 0..256 {
    word = u64(byte) << shift
    expect index.position(word).map(position => Int(position)) == model.position(word)
  }
}
