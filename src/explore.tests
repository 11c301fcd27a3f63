test "exploring finds what a plain search finds, once each" (edges: List<(u8, u8)>) {
  var seen = Set.of([u64(0)]), size = 0
  while seen.size > size {
    size = seen.size
    for (from, to) in edges {
      if seen.has(from % 16) { seen.add(to % 16) }
    }
  }

  found = reachable(0, 16, (word, edit lane) => {
    for (from, to) in edges {
      if word == from % 16 { lane.reach(to % 16) }
    }
  })

  expect found[0] == 0 and found.sorted() == seen.keys().sorted()
}

// Every number below 3,000 is reached, most of them twice.
fn numbers(limit: Int, lane_size: Int) -> List<u64> {
  reachable(0, limit, (word, edit lane) => {
    for step in 1..=6 { lane.reach((3 * word + u64(step)) % 3000) }
  }, lane_size)
}

test "nothing is lost between lanes or batches" {
  expect numbers(3000, each(1, 7, 100)).sorted() == List.filled_by(3000, n => u64(n))
}

test "exploring gives up if there's one word more than the limit" {
  expect numbers(2999, each(1, 7, 100)) fails TooManyStates { limit: 2999 }
}

// A number leads to those that have one more bit.
test "the words come by distance from the start" {
  found = reachable(0, 1024, (word, edit lane) => {
    for bit in 0..10 { lane.reach(word | (u64(1) << bit)) }
  }, 1)

  expect found.map(word => word.count_ones()).is_sorted()
}

test "the words come by distance in any graph, however its batches fall" (
  steps: [u16; 5],
  lane_size: u8,
) {
  found = reachable(0, 2000, (word, edit lane) => {
    for next in steps_from(word, steps) { lane.reach(next) }
  }, lane_size % 4 + 1)

  var distances = Map.of_pairs([(u64(0), 0)]), done = 0
  while done < distances.size {
    for next in steps_from(distances.key_at(done), steps) {
      _ = distances.get_or_insert(next, distances.value_at(done) + 1)
    }

    done += 1
  }

  expect found.sorted() == distances.keys().sorted()
  expect found.map(word => distances[word]).is_sorted()
}

fn steps_from(word: u64, steps: [u16]) -> List<u64> { steps.map(step => (7 * word + step) % 2000) }
