type Refuge = u32 where it < 5
type Step = add(Refuge, u8) | release(Refuge)

test "a refuge gives back each watcher that it got since it last did" (steps: List<Step>) {
  var watchers = Watchers<u8>(), expected = List.filled(5, List<u8>()), most = 0
  for step in steps {
    match step {
      :add(refuge, watcher) => {
        watchers.add(refuge, watcher)
        expected[refuge].push(watcher)
      }
      :release(refuge) => {
        var released = List<u8>()
        watchers.release(refuge, watcher => released.push(watcher))
        expect released.sorted() == expected[refuge].take().sorted()
      }
    }

    // Those that were released leave their room to others.
    most = max(most, expected.sum(waiting => waiting.size))
    expect watchers.links.size == most
  }
}
