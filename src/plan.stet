// The winner's strategy, in whichever form suits its length.
import ./game { Game, start }
import ./ledger { Ledger, the_plain_check_agrees }
import ./ledger_writer
import ./strategy { Strategy, is_closed }
import ./strategy_file

pub type Plan = listed(Strategy) | paged(Ledger)

// Whether it passes the check for its form.
pub spec fn Plan.passes(self, game: Game) -> Bool {
  match self {
    :listed(strategy) => is_closed(game, strategy)
    :paged(ledger) => ledger.wins(game)
  }
}

// Whichever check it got, a plan that passes meets all that the plain check looks for.
pub proof fn a_plan_that_passes_is_closed(game: Game, plan: Plan) {
  require plan.passes(game)
  claim if plan.plain() returns listed { is_closed(game, listed) }

  if plan is :paged(ledger) { the_plain_check_agrees(ledger, game) }
}

// The same strategy, a state at a time.
pub fn Plan.plain(self) -> Strategy {
  match self {
    :listed(strategy) => strategy
    :paged(ledger) => ledger.plain()
  }
}

pub fn Plan.state_count(self) -> Int {
  match self {
    :listed(strategy) => strategy.state_count()
    :paged(ledger) => ledger.state_count()
  }
}

// The dealer's number of pieces, or none if the player survives. The start has to be listed.
pub fn Plan.pieces_to_end(self) -> Int? {
  match self {
    :listed(:survival(_)) => none
    :listed(:dealer(threats)) => Int(threats[start].within)
    :paged(ledger) => Int(ledger.get(start)?.within else panic("the start is listed"))
  }
}

pub fn Plan.write<E>(self, game: Game, add: fn([u8]) fails E) {
  match self {
    :listed(strategy) => strategy_file.write(game, strategy, add)
    :paged(ledger) => ledger_writer.write(game, ledger, add)
  }
}
