// Decides a game: runs a search, has the winner's strategy made from it, and has that checked.
import ./block { Blocks }
import ./fates { Fates }
import ./game { Game, start }
import ./hand { Aids }
import ./holdout_maker
import ./ledger_maker
import ./packed { Packed }
import ./plan { Plan }
import ./removal { max_states }
import ./solution { Solution }
import ./strategy_maker { dealer_strategy, survival_strategy }
import ./survey { TooSparse }
import ./word_search { safe }

pub type StateLimit = Int where 1 <= it <= max_states

// With this many states in the average block, a search by words is no quicker, and is much larger.
const full_block_size = 16

// How to go about it. No choice changes a count, or what a strategy says in any state.
pub data Method {
  trial_blocks: Size = 100_000,  // once there are this many blocks, they have to be paying off
  most_listed: Size = 50_000,    // a dealer's strategy with more states is made into a ledger
}

// It fails if the game has more states than the limit.
pub fn solve(game: Game, limit: StateLimit = max_states, method: Method = Method {}) -> Solution {
  claim if succeeds { result.plan.passes(game) }

  // The dealer's number is the fewest, since the player can get through one piece less.
  claim if succeeds and result.plan.stated_count() is some(count) {
    game.can_last(start, count - 1)
  }

  packed = Packed.new(game)
  solution = {
    search_by_blocks(packed, limit, method) catch TooSparse(sparse) {
      if not blocks_fill_later(game, limit, method) { fail sparse }
      search_by_blocks(packed, limit, Method { ..method, trial_blocks: max_states })
    }
  } catch TooSparse(_) {
    search_by_words(packed, limit)
  }

  solution.check(game)
  solution
}

// A preview or a hold multiplies the blocks before many pieces have dropped, so they may fail their
// trial while they're still nearly empty. They end up about as full as in the same game without
// those aids, which is much smaller.
fn blocks_fill_later(game: Game, limit: StateLimit, method: Method) -> Bool {
  base_rows = block.usual_base_rows(game.well)
  if game.aids == Aids {} or base_rows == 0 { return false }
  var blocks = Blocks(Packed.new(Game { ..game, aids: Aids {} }), base_rows)
  reachable = survey.reachable(edit blocks, limit, method.trial_blocks) catch e {
    return e is not TooSparse(_)
  }

  reachable.sum(found => found.state_count)
    >= full_block_size * reachable.sum(found => found.tops.words.size)
}

fn search_by_blocks(game: Packed, limit: StateLimit, method: Method) -> Solution {
  most_listed = method.most_listed
  var blocks = Blocks(game, block.usual_base_rows(game.well))
  reachable = survey.reachable(edit blocks, limit, method.trial_blocks)
  reachable_count = reachable.sum(found => found.state_count)
  var fates = Fates(reachable)
  round_count = removal.remove_losing(blocks, edit fates)
  safe_count = fates.remaining_count()
  plan: Plan = if fates.remains(blocks, game.pack(start)) {
    :listed(survival_strategy(game, state => fates.remains(blocks, state)))
  } else if reachable_count > most_listed and not game.dealer.has_a_choice() {
    :paged(ledger_maker.make(blocks, fates))  // Such a dealer's strategy has every reachable state.
  } else {
    match dealer_strategy(game, most_listed, state => fates.threat_at(blocks, state)) {
      some(strategy) => :listed(strategy)
      none => :paged(ledger_maker.make(blocks, fates))
    }
  }

  Solution {
    plan,
    holdout: holdout_maker.make(game, state => fates.threat_at(blocks, state)?.within else safe),
    reachable_count,
    safe_count,
    round_count,
  }
}

fn search_by_words(game: Packed, limit: StateLimit) -> Solution {
  reachable = word_search.reachable_states(game, limit)
  reachable_count = reachable.size
  fates = word_search.remove_losing(game, reachable)
  strategy = if fates.round_of(game.pack(start)) == safe {
    survival_strategy(game, state => fates.round_of(state) == safe)
  } else {
    dealer_strategy(game, limit, state => fates.threat_at(game, state))
      else panic("a strategy's states are among those that were counted")
  }

  Solution {
    plan: :listed(strategy),
    holdout: holdout_maker.make(game, state => fates.round_of(state)),
    reachable_count,
    safe_count: fates.safe_count,
    round_count: fates.round_count,
  }
}
