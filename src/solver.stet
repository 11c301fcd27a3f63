// Decides a game, and works out the winner's strategy.
import parallel
import ./block { Blocks }
import ./dealer { each_piece }
import ./explore
import ./game { Game, State, start }
import ./ledger_maker
import ./packed { Move, Opened, Packed, Word }
import ./piece { PieceId }
import ./plan { Plan }
import ./removal { Fates, max_states }
import ./strategy { Answer, Strategy, Threat }
import ./survey

pub type StateLimit = Int where 1 <= it <= max_states

pub data Solution { plan: Plan, reachable_count: Int, safe_count: Int, round_count: Int }

// A dealer's strategy with more states than this is made into a ledger.
const default_most_listed = 50_000

// It fails if the game has more states than the limit.
pub fn solve(
  game: Game,
  limit: StateLimit = max_states,
  most_listed: Size = default_most_listed,
) -> Solution {
  claim if succeeds { result.plan.passes(game) }

  solution = search(Packed.new(game), limit, most_listed)
  match solution.plan {
    :listed(strategy) => if strategy.find_flaw(game) is some(flaw) {
      panic("the search made a strategy with a flaw: {flaw.problem.name}")
    }
    :paged(ledger) => if not ledger.surely_wins(game) {
      panic("the search made a ledger with a flaw")
    }
  }

  solution
}

fn search(game: Packed, limit: StateLimit, most_listed: Size) -> Solution {
  var blocks = Blocks(game, block.usual_base_rows(game.well))
  reachable = survey.reachable(edit blocks, limit)
  reachable_count = reachable.sum(found => found.state_count)
  fates = removal.remove_losing(blocks, reachable)
  (safe_count, round_count) = (fates.safe_count, fates.round_count)
  plan: Plan = if fates.is_safe(blocks, game.pack(start)) {
    :listed(survival_strategy(blocks, fates))
  } else if reachable_count > most_listed and not game.dealer.has_a_choice() {
    :paged(ledger_maker.make(blocks, fates))  // Such a dealer's strategy has every reachable state.
  } else {
    Plan.listed(dealer_strategy(blocks, fates, most_listed)) catch _ {
      Plan.paged(ledger_maker.make(blocks, fates))
    }
  }

  Solution { plan, reachable_count, safe_count, round_count }
}

// A strategy lists only the states that a game can get to while it's followed.
fn survival_strategy(blocks: Blocks, fates: Fates) -> Strategy {
  game = blocks.game
  states = explore.reachable(game.pack(start), max_states, (state, edit lane) => {
    opened = game.open(state)
    each_piece(
      game.offers(opened),
      piece => lane.reach(best_move(blocks, fates, opened, piece).next),
    )
  }) catch _ {
    panic("a strategy's states are among those that were counted")
  }

  :survival(listing(game, states, state => {
    opened = game.open(state)
    var answers = List<Answer>()
    each_piece(game.offers(opened), piece => {
      answers.push(Answer {
        piece,
        placement: game.placement_of(best_move(blocks, fates, opened, piece)),
      })
    })

    answers
  }))
}

// The safe move that leaves the lowest stack. Such moves tend to meet, which keeps a strategy
// short.
fn best_move(blocks: Blocks, fates: Fates, opened: Opened, piece: PieceId) -> Move {
  var best: Move? = none
  blocks.game.each_move(opened, piece, move => {
    is_lower = best.map(other => move.next < other.next) else true
    if is_lower and fates.is_safe(blocks, move.next) { best = move }
  })

  best else panic("a safe state has a safe answer to every piece")
}

// It fails if the strategy has more states than the limit.
fn dealer_strategy(blocks: Blocks, fates: Fates, limit: Size) -> Strategy {
  game = blocks.game
  states = explore.reachable(game.pack(start), limit, (state, edit lane) => {
    game.each_move(
      game.open(state),
      best_threat(blocks, fates, state).piece,
      move => lane.reach(move.next),
    )
  })

  :dealer(listing(game, states, state => best_threat(blocks, fates, state)))
}

fn best_threat(blocks: Blocks, fates: Fates, state: Word) -> Threat {
  fates.threat_at(blocks, state) else panic("a threat leads to no safe state")
}

fn listing<V: Owned>(game: Packed, states: [Word], choose: pure fn(Word) -> V) -> Map<State, V> {
  choices = parallel.map(states, choose)
  var listed = Map<State, V>()
  listed.reserve(states.size)
  for at, choice in take choices { listed[game.unpack(states[at])] = choice }
  listed
}
