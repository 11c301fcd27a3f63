// Decides a game: runs a search, has the winner's strategy made from it, and has that checked.
import ./fates { Fates }
import ./game { Game, start }
import ./holdout_maker
import ./ledger_maker
import ./packed { Packed }
import ./plan { Plan }
import ./removal { max_states }
import ./search_choice { Surveyed, default_trial_blocks, survey_if_blocks_pay }
import ./solution { Solution }
import ./strategy_maker { dealer_strategy, survival_strategy }
import ./word_search { safe }

pub type StateLimit = Int where 1 <= it <= max_states

// How to go about it. No choice changes a count, or what a strategy says in any state.
pub data Method {
  trial_blocks: Size = default_trial_blocks,  // how many blocks there are before they're judged
  most_listed: Size = 50_000,                 // a longer dealer's strategy becomes a ledger
}

// It fails if the game has more states than the limit.
pub fn solve(game: Game, limit: StateLimit = max_states, method: Method = Method {}) -> Solution {
  claim if succeeds { result.plan.passes(game) }

  // The dealer's number is the fewest, since the player can get through one piece less.
  claim if succeeds and result.plan.stated_count() is some(count) {
    game.can_last(start, count - 1)
  }

  packed = Packed.new(game)
  solution = match take survey_if_blocks_pay(game, packed, limit, method.trial_blocks) {
    some(surveyed) => solve_by_blocks(packed, surveyed, method.most_listed)
    none => solve_by_words(packed, limit)
  }

  solution.check(game)
  solution
}

fn solve_by_blocks(game: Packed, take surveyed: Surveyed, most_listed: Size) -> Solution {
  Surveyed { blocks, reachable } = take surveyed
  reachable_count = reachable.sum(found => found.state_count)
  var fates = Fates(reachable)
  round_count = removal.remove_losing(blocks, edit fates)
  safe_count = fates.remaining_count()
  plan: Plan = if fates.remains(blocks, game.pack(start)) {
    :listed(survival_strategy(game, state => fates.remains(blocks, state)))
  } else if reachable_count > most_listed and not game.dealer.has_a_choice() {
    :paged(ledger_maker.make(blocks, fates))  // Such a dealer's strategy has every reachable state.
  } else {
    match dealer_strategy(game, most_listed, state => fates.threat_at(blocks, state)) {
      some(strategy) => :listed(strategy)
      none => :paged(ledger_maker.make(blocks, fates))
    }
  }

  Solution {
    plan,
    holdout: holdout_maker.make(game, state => fates.threat_at(blocks, state)?.within else safe),
    reachable_count,
    safe_count,
    round_count,
  }
}

fn solve_by_words(game: Packed, limit: StateLimit) -> Solution {
  reachable = word_search.reachable_states(game, limit)
  reachable_count = reachable.size
  fates = word_search.remove_losing(game, reachable)
  strategy = if fates.round_of(game.pack(start)) == safe {
    survival_strategy(game, state => fates.round_of(state) == safe)
  } else {
    dealer_strategy(game, limit, state => fates.threat_at(game, state))
      else panic("a strategy's states are among those that were counted")
  }

  Solution {
    plan: :listed(strategy),
    holdout: holdout_maker.make(game, state => fates.round_of(state)),
    reachable_count,
    safe_count: fates.safe_count,
    round_count: fates.round_count,
  }
}
