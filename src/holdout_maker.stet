// Works out how the player places every piece but the last, from what either search has found.
import parallel
import ./dealer { each_piece }
import ./game { State, start }
import ./holdout { Holdout }
import ./packed { Packed, Word }
import ./strategy_maker { best_move }
import ./word_search { safe }

// From each state, the player can get through one deal fewer than the round that removed it. It
// lists only the states that it needs, nearest first, so one that's listed already promises enough.
// The promises count deals until the end, where they're turned into pieces.
pub fn make(game: Packed, round_of: pure fn(Word) -> u32) -> Holdout {
  var promises = Holdout(), done = 0
  last_round = round_of(game.pack(start))
  if 1 < last_round < safe { promises[start] = last_round - 1 }
  while done < promises.size and promises.value_at(done) > 1 {
    // A batch is small, so that the next one can lead to the states that this one has added.
    batch = parallel.filled_by(min(promises.size - done, 512), at => {
      ways_on(game, promises, done + at, round_of)
    })

    for ways in batch {
      for next in ways {
        _ = promises.get_or_insert(next, promises.value_at(done) - 1)
      }

      done += 1
    }
  }

  for state, edit promise in promises {
    promise = u32(max(game.drops_in(game.pack(state), promise), 0))
  }

  promises
}

// For each offer that leads to no listed state, the state that keeps the promise at this position.
fn ways_on(
  game: Packed,
  promises: Holdout,
  position: Int,
  round_of: fn(Word) -> u32,
) -> List<State> {
  (opened, promise) = (game.open(game.pack(promises.key_at(position))), promises.value_at(position))
  var ways = List<State>()
  if promise == 1 { return ways }
  each_piece(game.offers(opened), piece => {
    if game.any_move(opened, piece, move => promises.has(game.unpack(move.next))) { return }
    ways.push(game.unpack(best_move(game, opened, piece, next => round_of(next) >= promise).next))
  })

  ways
}
