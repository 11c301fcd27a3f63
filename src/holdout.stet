// The player's side of a lost game: a way to place every piece but the last. A dealer's strategy
// shows that its number of pieces is enough, and this shows that no smaller one is.
import parallel
import ./game { Choice, Game, State, start }
import ./piece { PieceId }

// How many more pieces the player promises to place from each state.
pub type Holdout = Map<State, u32>

// Returns true only if the holdout shows that the player can place this many pieces. Like the
// checks of a strategy, it plays by the plain rules of the game.
pub fn lasts(game: Game, holdout: Holdout, count: Int) -> Bool {
  claim if result { game.can_last(start, count) }

  if promise_at(holdout, start) < count { return false }
  states = holdout.keys()
  if parallel.find_where(states, state => not keeps_its_promise(game, holdout, state)) is not none {
    return false
  }

  proof kept_promises_last(game, holdout, start, count)
  true
}

fn promise_at(holdout: Holdout, state: State) -> Int { holdout.get(state) else 0 }

fn keeps_its_promise(game: Game, holdout: Holdout, state: State) -> Bool {
  claim never panics
  claim terminates
  claim result == is_kept(game, holdout, state)

  for id in 0..game.pieces.size {
    piece = u8(id)
    if game.may_offer(state, piece) and not has_a_way_on(game, holdout, state, piece) {
      return false
    }
  }

  true
}

fn has_a_way_on(game: Game, holdout: Holdout, state: State, piece: PieceId) -> Bool {
  require game.may_offer(state, piece)
  claim result == any choice: Choice { is_a_way_on(game, holdout, state, piece, choice) }

  game.choices(state.hand, piece).any(choice => is_a_way_on(game, holdout, state, piece, choice))
}

fn is_a_way_on(game: Game, holdout: Holdout, state: State, piece: PieceId, choice: Choice) -> Bool {
  require game.may_offer(state, piece)

  game.after(state, piece, choice) is some(next)
    and promise_at(holdout, next) >= promise_at(holdout, state) - choice.drop_count()
}

spec fn is_kept(game: Game, holdout: Holdout, state: State) -> Bool {
  every piece in 0..game.pieces.size {
    if game.may_offer(state, u8(piece)) {
      any choice: Choice { is_a_way_on(game, holdout, state, u8(piece), choice) }
    }
  }
}

proof fn kept_promises_last(game: Game, holdout: Holdout, state: State, count: Int) {
  require every listed, _ in holdout { is_kept(game, holdout, listed) }
  require count <= promise_at(holdout, state)
  decreases max(count, 0) + game.aids.empty_places(state.hand)
  claim game.can_last(state, count)

  if count > 0 {
    prove every piece in 0..game.pieces.size {
      every choice: Choice {
        if game.may_offer(state, u8(piece))
            and is_a_way_on(game, holdout, state, u8(piece), choice)
            and game.after(state, u8(piece), choice) is some(next) {
          game.can_last(next, count - choice.drop_count())
        }
      }
    } by {
      if game.after(state, u8(piece), choice) is some(next) {
        kept_promises_last(game, holdout, next, count - choice.drop_count())
      }
    }
  }
}
