// Decides a game, and works out the winner's strategy.
import parallel
import ./dealer { each_piece, first_piece }
import ./explore { Lane }
import ./game { Game, State, start }
import ./packed { Move, Opened, Packed, Word }
import ./piece { PieceId }
import ./removal { Fates, max_states, safe }
import ./strategy { Answer, Strategy, Threat, is_closed }

pub type StateLimit = Int where 1 <= it <= max_states

pub data Solution { strategy: Strategy, reachable_count: Int, safe_count: Int, round_count: Int }

// It fails if the game has more states than the limit.
pub fn solve(game: Game, limit: StateLimit = max_states) -> Solution {
  claim if succeeds { is_closed(game, result.strategy) }

  solution = search(Packed.new(game), limit)
  if solution.strategy.find_flaw(game) is some(flaw) {
    panic("the search made a strategy with a flaw: {flaw.problem.name}")
  }

  solution
}

fn search(game: Packed, limit: StateLimit) -> Solution {
  reachable = reachable_states(game, limit)
  reachable_count = reachable.size
  fates = removal.remove_losing(game, reachable)
  can_last = fates.round_of(game.pack(start)) == safe
  Solution {
    strategy: if can_last { survival_strategy(game, fates) } else { dealer_strategy(game, fates) },
    reachable_count,
    safe_count: fates.safe_count,
    round_count: fates.round_count,
  }
}

// Every state that any dealing and any play can lead to.
pub fn reachable_states(game: Packed, limit: Int) -> List<Word> {
  explore.reachable(game.pack(start), limit, (state, edit lane) => {
    opened = game.open(state)
    each_piece(game.offers(opened), piece => {
      game.each_move(opened, piece, move => lane.reach(move.next))
    })
  })
}

fn survival_strategy(game: Packed, fates: Fates) -> Strategy {
  states = states_under_strategy(game, (state, edit lane) => {
    opened = game.open(state)
    each_piece(game.offers(opened), piece => lane.reach(best_move(game, fates, opened, piece).next))
  })

  :survival(listing(game, states, opened => {
    var answers = List<Answer>()
    each_piece(game.offers(opened), piece => {
      answers.push(Answer {
        piece,
        placement: game.placement_of(best_move(game, fates, opened, piece)),
      })
    })

    answers
  }))
}

// The safe move that leaves the lowest stack. Such moves tend to meet, which keeps a strategy
// short.
fn best_move(game: Packed, fates: Fates, opened: Opened, piece: PieceId) -> Move {
  var best: Move? = none
  game.each_move(opened, piece, move => {
    is_lower = best.map(other => move.next < other.next) else true
    if is_lower and fates.round_of(move.next) == safe { best = move }
  })

  best else panic("a safe state has a safe answer to every piece")
}

fn dealer_strategy(game: Packed, fates: Fates) -> Strategy {
  states = states_under_strategy(game, (state, edit lane) => {
    opened = game.open(state)
    game.each_move(opened, best_threat(game, fates, opened).piece, move => lane.reach(move.next))
  })

  :dealer(listing(game, states, opened => best_threat(game, fates, opened)))
}

// The first piece that removed the state.
fn best_threat(game: Packed, fates: Fates, opened: Opened) -> Threat {
  if removal.misfit(game, opened) is some(piece) { return Threat { piece, within: 1 } }
  within = fates.round_of(game.pack(opened.state))
  piece = first_piece(game.offers(opened), offer => {
    not game.any_move(opened, offer, move => fates.round_of(move.next) >= within)
  })

  Threat { piece: piece else panic("some piece removed this state"), within }
}

// A strategy lists only the states that a game can get to while it's followed.
fn states_under_strategy(game: Packed, expand: pure fn(Word, edit Lane)) -> List<Word> {
  explore.reachable(game.pack(start), max_states, expand) catch _ {
    panic("a strategy's states are among those that were counted")
  }
}

fn listing<V: Owned>(game: Packed, states: [Word], choose: pure fn(Opened) -> V) -> Map<State, V> {
  choices = parallel.map(states, state => choose(game.open(state)))
  var listed = Map<State, V>()
  listed.reserve(states.size)
  for at, choice in take choices { listed[game.unpack(states[at])] = choice }
  listed
}
