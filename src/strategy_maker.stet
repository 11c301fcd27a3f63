// Lists the winner's strategy a state at a time, from what either search has found. It has only the
// states that a game can get to while it's followed.
import parallel
import ./dealer { each_piece }
import ./explore
import ./game { State, start }
import ./packed { Move, Opened, Packed, Word }
import ./piece { PieceId }
import ./removal { max_states }
import ./strategy { Answer, Strategy, Threat }

pub fn survival_strategy(game: Packed, is_safe: pure fn(Word) -> Bool) -> Strategy {
  states = explore.reachable(game.pack(start), max_states, (state, edit lane) => {
    opened = game.open(state)
    each_piece(
      game.offers(opened),
      piece => lane.reach(best_move(game, opened, piece, is_safe).next),
    )
  }) catch _ {
    panic("a strategy's states are among those that were counted")
  }

  :survival(listing(game, states, state => {
    opened = game.open(state)
    var answers = List<Answer>()
    each_piece(game.offers(opened), piece => {
      answers.push(Answer {
        piece,
        choice: game.choice_of(best_move(game, opened, piece, is_safe)),
      })
    })

    answers
  }))
}

// The safe move that leaves the lowest stack. Such moves tend to meet, which keeps a strategy
// short. On a tie it's the first, which leaves the hold alone if any does.
pub fn best_move(game: Packed, opened: Opened, piece: PieceId, is_safe: fn(Word) -> Bool) -> Move {
  var best: Move? = none
  game.each_move(opened, piece, move => {
    is_lower = best.map(other => game.stack_of(move.next) < game.stack_of(other.next)) else true
    if is_lower and is_safe(move.next) { best = move }
  })

  best else panic("a safe state has a safe answer to every piece")
}

// Returns none if the strategy has more states than the limit. `threat_at` counts rounds.
pub fn dealer_strategy(
  game: Packed,
  limit: Size,
  threat_at: pure fn(Word) -> Threat?,
) -> Strategy? {
  states = explore.reachable(game.pack(start), limit, (state, edit lane) => {
    threat = threat_at(state) else panic("a threat leads to no safe state")
    game.each_move(game.open(state), threat.piece, move => lane.reach(move.next))
  }) catch _ {
    return none
  }

  Strategy.dealer(listing(game, states, state => {
    threat = threat_at(state) else panic("it was found above")
    Threat { ..threat, within: u32(game.drops_in(state, threat.within)) }
  }))
}

fn listing<V: Owned>(game: Packed, states: [Word], choose: pure fn(Word) -> V) -> Map<State, V> {
  choices = parallel.map(states, choose)
  var listed = Map<State, V>()
  listed.reserve(states.size)
  for at, choice in take choices { listed[game.unpack(states[at])] = choice }
  listed
}
