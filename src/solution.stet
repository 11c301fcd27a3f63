// What a search has found, and the checks that it has to pass before anyone is told.
import ./game { Game, start }
import ./holdout { Holdout }
import ./plan { Plan }

// `holdout` is empty if the player survives.
pub data Solution {
  plan: Plan,
  holdout: Holdout,
  reachable_count: Int,
  safe_count: Int,
  round_count: Int,
}

// The search isn't proved, so this panics if it has slipped.
pub fn Solution.check(self, game: Game) {
  claim @plan.passes(game)
  claim if @plan.stated_count() is some(count) { game.can_last(start, count - 1) }

  match @plan {
    :listed(strategy) => if strategy.find_flaw(game) is some(flaw) {
      panic("the search made a strategy with a flaw: {flaw.problem.name}")
    }
    :paged(ledger) => if not ledger.surely_wins(game) {
      panic("the search made a ledger with a flaw")
    }
  }

  if @plan.pieces_to_end() is some(count) and not holdout.lasts(game, @holdout, count - 1) {
    panic("the search gave the dealer more pieces than it needs")
  }
}
