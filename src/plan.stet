// The winner's strategy, in whichever form suits its length.
import file_changes { Writer }
import io
import ./game { Choice, Game, State, start }
import ./ledger { Ledger, a_winning_ledger_ends_the_game, the_plain_check_agrees }
import ./ledger_text { says_ledger }
import ./ledger_writer
import ./strategy { Strategy, Threat, a_checked_strategy_settles_the_game, is_closed }
import ./strategy_text { say_strategy, statements }
import ./strategy_writer { Sent }

pub type Plan = listed(Strategy) | paged(Ledger)

// Whether it passes the check for its form.
pub spec fn Plan.passes(self, game: Game) -> Bool {
  match self {
    :listed(strategy) => is_closed(game, strategy)
    :paged(ledger) => ledger.wins(game)
  }
}

// Whichever check it got, a plan that passes meets all that the plain check looks for.
pub proof fn a_plan_that_passes_is_closed(game: Game, plan: Plan) {
  require plan.passes(game)
  claim if plan.plain() returns listed { is_closed(game, listed) }

  if plan is :paged(ledger) { the_plain_check_agrees(ledger, game) }
}

// What the plan says of the start: the dealer's number of pieces, or none if the player survives.
pub spec fn Plan.stated_count(self) -> Int? {
  match self {
    :listed(:survival(_)) => none
    :listed(:dealer(threats)) => Int((try threats.get(start)).within)
    :paged(ledger) => Int((try ledger.threat_in(start)).within)
  }
}

// What the plan states is true of the game, whatever the other side does.
pub proof fn a_plan_that_passes_is_right(game: Game, plan: Plan) {
  require plan.passes(game)
  claim game.is_settled_by(plan.stated_count())

  match plan {
    :listed(strategy) => if plan.stated_count() is some(count) {
      a_checked_strategy_settles_the_game(game, strategy, count)
    } else {
      prove every count: Int { game.can_last(start, count) } by {
        a_checked_strategy_settles_the_game(game, strategy, count)
      }
    }
    :paged(ledger) =>
      a_winning_ledger_ends_the_game(ledger, game, start, plan.stated_count() else 0)
  }
}

// What the plan tells the dealer to do in a state.
spec fn Plan.threat_in(self, state: State) -> Threat? {
  match self {
    :listed(:survival(_)) => none
    :listed(:dealer(threats)) => threats.get(state)
    :paged(ledger) => ledger.threat_in(state)
  }
}

// Whether the dealer deals a piece that's spared, in any state that the plan lists.
pub spec fn Plan.deals_a_spared_piece_spec(self, game: Game) -> Bool {
  any state: State {
    @threat_in(state) is some(threat) and game.is_spared_spec(state, threat.piece)
  }
}

// Whether mercy has to give way for the dealer to follow the plan.
pub fn Plan.deals_a_spared_piece(self, game: Game) -> Bool {
  claim if @passes(game) { result == @deals_a_spared_piece_spec(game) }

  if game.mercy.pieces == 0 { return false }
  match self {
    :listed(:survival(_)) => false
    :listed(:dealer(threats)) => threats.any((state, threat) => game.is_spared(state, threat.piece))
    :paged(ledger) => ledger.deals_a_spared_piece(game)
  }
}

// Any other plan's "No" rests on no such piece.
pub proof fn other_plans_need_no_spared_piece(game: Game, plan: Plan) {
  require plan.passes(game), not plan.deals_a_spared_piece_spec(game)
  claim if plan.stated_count() is some(count) { game.can_end_with_no_spared_piece(start, count) }

  if plan.stated_count() is some(count) { threats_need_no_spared_piece(game, plan, start, count) }
}

proof fn threats_need_no_spared_piece(game: Game, plan: Plan, state: State, count: Int) {
  require plan.passes(game), not plan.deals_a_spared_piece_spec(game)
  require plan.threat_in(state) is some(threat) and threat.within <= count
  decreases count + game.aids.empty_places(state.hand)
  claim game.can_end_with_no_spared_piece(state, count)

  if plan.threat_in(state) is some(own) {
    prove every choice: Choice {
      if game.after(state, own.piece, choice) is some(next) {
        game.can_end_with_no_spared_piece(next, count - choice.drop_count())
      }
    } by {
      if game.after(state, own.piece, choice) is some(next) {
        threats_need_no_spared_piece(game, plan, next, count - choice.drop_count())
      }
    }
  }
}

// The same strategy, a state at a time.
pub fn Plan.plain(self) -> Strategy {
  match self {
    :listed(strategy) => strategy
    :paged(ledger) => ledger.plain()
  }
}

pub fn Plan.state_count(self) -> Int {
  match self {
    :listed(strategy) => strategy.state_count()
    :paged(ledger) => ledger.state_count()
  }
}

// The dealer's number of pieces, or none if the player survives. The start has to be listed.
pub fn Plan.pieces_to_end(self) -> Int? {
  claim if self is not :paged(_) or (self is :paged(ledger) and ledger.is_laid_out()) {
    result == @stated_count()
  }

  match self {
    :listed(:survival(_)) => none
    :listed(:dealer(threats)) => Int(threats[start].within)
    :paged(ledger) => Int(ledger.get(start)?.within else panic("the start is listed"))
  }
}

// Whether the text is a strategy file that says just what the plan does.
pub spec fn Plan.is_said_by(self, game: Game, text: [u8]) -> Bool {
  match self {
    :listed(strategy) => say_strategy(game, statements(text), strategy)
    :paged(ledger) => says_ledger(game, text, ledger)
  }
}

pub fn Plan.write<E>(self, game: Game, add: fn([u8]) fails E) -> ignorable Sent {
  claim if succeeds and @passes(game) { @is_said_by(game, result) }

  match self {
    :listed(strategy) => strategy_writer.write(game, strategy, add)
    :paged(ledger) => ledger_writer.write(game, ledger, add)
  }
}

// The same for a plain file. `between_writes` may stop it by failing.
pub fn Plan.write_to(
  self,
  game: Game,
  edit out: Writer,
  between_writes: fn(Writer) fails io.Error,
) -> ignorable Sent {
  claim if succeeds and @passes(game) { @is_said_by(game, result) }

  match self {
    :listed(strategy) => strategy_writer.write(game, strategy, line => {
      between_writes(out)
      out.add(line)
    })
    :paged(ledger) => ledger_writer.write_to(game, ledger, edit out, between_writes)
  }
}
