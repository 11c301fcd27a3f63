// Strategies, and the check that one really wins. The check plays by the plain rules of the game,
// and shares nothing with the search but the dealer, its mercy and the lists of placements.
import parallel
import ./game { Choice, Game, State, start }
import ./piece { PieceId }

// What the player does if this piece is dealt.
pub data Answer { piece: PieceId, choice: Choice }

// The dealer offers this piece, and promises that the game is over within so many more pieces
// dropped, counting the one that doesn't fit.
pub data Threat { piece: PieceId, within: u32 }

pub type Answers = Map<State, List<Answer>>
pub type Threats = Map<State, Threat>
pub type Strategy = survival(Answers) | dealer(Threats)

pub table Problem | message: Str {
  no_start        | "the start isn't listed"
  unanswered      | "a piece that may be offered has no answer"
  losing          | "an answer loses the game"
  unlisted        | "a placement leads to a state that isn't listed"
  illegal_deal    | "the dealer may not offer this piece"
  too_slow        | "the game can last longer than is stated"
}

pub data Flaw { problem: Problem, state: State, piece: PieceId? = none }

pub fn Strategy.state_count(self) -> Int {
  match self {
    :survival(answers) => answers.size
    :dealer(threats) => threats.size
  }
}

// Returns the first thing that's wrong with the strategy, or none if it wins the game.
pub fn Strategy.find_flaw(self, game: Game) -> Flaw? {
  claim (result is none) == is_closed(game, self)

  if not @lists(start) { return Flaw { problem: :no_start, state: start } }

  // Going by position saves copying each state, and looking it up again.
  positions = List.filled_by(@state_count(), at => at)
  first = parallel.find_where(positions, at => @flaw_at(game, at) is not none)
  prove if first is none {
    every at, state in @states() {
      @flaw_at(game, positions[at]) is none and holds_at(game, self, state)
    }
  }

  @flaw_at(game, try first)
}

fn Strategy.lists(self, state: State) -> Bool {
  match self {
    :survival(answers) => answers.has(state)
    :dealer(threats) => threats.has(state)
  }
}

spec fn Strategy.states(self) -> [State] {
  match self {
    :survival(answers) => answers.keys()
    :dealer(threats) => threats.keys()
  }
}

fn Strategy.flaw_at(self, game: Game, at: Int) -> Flaw? {
  require 0 <= at < @state_count()
  claim never panics
  claim terminates
  claim (result is none) == holds_at(game, self, @states()[at])

  match self {
    :survival(answers) => flaw_in_answers(game, answers, at)
    :dealer(threats) => flaw_in_threat(game, threats, at)
  }
}

fn flaw_in_answers(game: Game, answers: Answers, at: Int) -> Flaw? {
  require 0 <= at < answers.size
  claim never panics
  claim terminates
  claim (result is none) == answers_every_piece(game, answers, answers.key_at(at))

  (state, own) = (answers.key_at(at), answers.value_at(at))
  for id in 0..game.pieces.size {
    piece = u8(id)
    if not game.may_offer(state, piece) { continue }
    choice = choice_for(own, piece) else return Flaw { problem: :unanswered, state, piece }
    next = game.after(state, piece, choice) else {
      is_allowed = game.step(state.hand, piece, choice) is not none
      return Flaw { problem: if is_allowed { :losing } else { :unanswered }, state, piece }
    }

    if not answers.has(next) { return Flaw { problem: :unlisted, state, piece } }
  }

  none
}

fn flaw_in_threat(game: Game, threats: Threats, at: Int) -> Flaw? {
  require 0 <= at < threats.size
  claim never panics
  claim terminates
  claim (result is none) == threat_holds(game, threats, threats.key_at(at))

  state = threats.key_at(at)
  Threat { piece, within } = threats.value_at(at)
  if not game.may_offer(state, piece) { return Flaw { problem: :illegal_deal, state, piece } }

  if within == 0 { return Flaw { problem: :too_slow, state, piece } }
  for choice in game.choices(state.hand, piece) {
    next = game.after(state, piece, choice) else continue
    later = threats.get(next) else return Flaw { problem: :unlisted, state, piece }
    if later.within + choice.drop_count() > within {
      return Flaw { problem: :too_slow, state, piece }
    }
  }

  none
}

pub fn choice_for(answers: [Answer], piece: PieceId) -> Choice? {
  answers.first_where(each => each.piece == piece)?.choice
}

// What the check looks for, one state at a time.
pub spec fn is_closed(game: Game, strategy: Strategy) -> Bool {
  strategy.states().has(start)
    and every state in strategy.states() { holds_at(game, strategy, state) }
}

spec fn holds_at(game: Game, strategy: Strategy, state: State) -> Bool {
  match strategy {
    :survival(answers) => answers_every_piece(game, answers, state)
    :dealer(threats) => threat_holds(game, threats, state)
  }
}

spec fn answers_every_piece(game: Game, answers: Answers, state: State) -> Bool {
  answers.has(state) and every piece in 0..game.pieces.size {
    if game.may_offer(state, u8(piece)) {
      answered(game, answers, state, u8(piece)) is some(next) and answers.has(next)
    }
  }
}

// The state after the strategy's answer to a piece. It's none if there's no answer, or if it loses.
spec fn answered(game: Game, answers: Answers, state: State, piece: PieceId) -> State? {
  require game.may_offer(state, piece)

  game.after(state, piece, try choice_for(try answers.get(state), piece))
}

pub spec fn threat_holds(game: Game, threats: Threats, state: State) -> Bool {
  threat = threats.get(state) else return false
  threat.within >= 1 and game.may_offer(state, threat.piece) and every choice: Choice {
    if game.after(state, threat.piece, choice) is some(next) {
      threats.get(next) is some(later) and later.within + choice.drop_count() <= threat.within
    }
  }
}

// Whether a player who follows the answers gets through these pieces without losing or leaving the
// listed states. The game stops early only if the dealer breaks its rule.
spec fn outlasts(game: Game, answers: Answers, state: State, pieces: [PieceId]) -> Bool {
  if not answers.has(state) { return false }
  if pieces.is_empty() or not game.may_offer(state, pieces[0]) { return true }
  answered(game, answers, state, pieces[0]) is some(next)
    and outlasts(game, answers, next, pieces[1..])
}

// Whether a dealer who follows the threats keeps to its rule and ends the game within so many
// pieces dropped, whatever the player does with them.
spec fn ends_within(game: Game, threats: Threats, state: State, pieces: Int) -> Bool {
  decreases max(pieces, 0) + game.aids.empty_places(state.hand)

  threat = threats.get(state) else return false
  pieces >= 1 and game.may_offer(state, threat.piece) and every choice: Choice {
    if game.after(state, threat.piece, choice) is some(next) {
      ends_within(game, threats, next, pieces - choice.drop_count())
    }
  }
}

// A survival strategy that passes the check lasts through any order of pieces, however long. A
// dealer's strategy that passes ends the game within the number of pieces that it states.
pub proof fn a_checked_strategy_wins(game: Game, strategy: Strategy, pieces: [PieceId]) {
  require is_closed(game, strategy)
  claim match strategy {
    :survival(answers) => outlasts(game, answers, start, pieces)
    :dealer(threats) => ends_within(game, threats, start, threats[start].within)
  }

  match strategy {
    :survival(answers) => checked_answers_last_forever(game, answers, start, pieces)
    :dealer(threats) => checked_threats_end_the_game(game, threats, start, threats[start].within)
  }
}

// What that says of the game itself, whatever strategy the other side follows.
pub proof fn a_checked_strategy_settles_the_game(game: Game, strategy: Strategy, count: Int) {
  require is_closed(game, strategy)
  claim match strategy {
    :survival(_) => game.can_last(start, count)
    :dealer(threats) => count < threats[start].within or not game.can_last(start, count)
  }

  match strategy {
    :survival(answers) => checked_answers_last(game, answers, start, count)
    :dealer(threats) => if count >= threats[start].within {
      checked_threats_win(game, threats, start, count)
    }
  }
}

proof fn checked_answers_last(game: Game, answers: Answers, state: State, count: Int) {
  require is_closed(game, :survival(answers)), answers.has(state)
  decreases max(count, 0) + game.aids.empty_places(state.hand)
  claim game.can_last(state, count)

  if count > 0 {
    prove answers_every_piece(game, answers, state)
    prove every piece in 0..game.pieces.size {
      if game.may_offer(state, u8(piece)) {
        choice_for(answers[state], u8(piece)) is some(choice)
          and game.after(state, u8(piece), choice) is some(next)
          and game.can_last(next, count - choice.drop_count())
      }
    } by {
      if choice_for(answers[state], u8(piece)) is some(choice)
          and game.after(state, u8(piece), choice) is some(next) {
        checked_answers_last(game, answers, next, count - choice.drop_count())
      }
    }
  }
}

proof fn checked_threats_win(game: Game, threats: Threats, state: State, count: Int) {
  require is_closed(game, :dealer(threats)), threats.has(state), count >= threats[state].within
  decreases count + game.aids.empty_places(state.hand)
  claim not game.can_last(state, count)

  prove threat_holds(game, threats, state)
  prove every choice: Choice {
    if game.after(state, threats[state].piece, choice) is some(next) {
      not game.can_last(next, count - choice.drop_count())
    }
  } by {
    if game.after(state, threats[state].piece, choice) is some(next) {
      checked_threats_win(game, threats, next, count - choice.drop_count())
    }
  }
}

proof fn checked_answers_last_forever(
  game: Game,
  answers: Answers,
  state: State,
  pieces: [PieceId],
) {
  require is_closed(game, :survival(answers)), answers.has(state)
  claim outlasts(game, answers, state, pieces)

  if not pieces.is_empty() and game.may_offer(state, pieces[0]) {
    if answered(game, answers, state, pieces[0]) is some(next) {
      checked_answers_last_forever(game, answers, next, pieces[1..])
    }
  }
}

proof fn checked_threats_end_the_game(game: Game, threats: Threats, state: State, pieces: Int) {
  require is_closed(game, :dealer(threats)), threats.has(state), pieces >= threats[state].within
  decreases pieces + game.aids.empty_places(state.hand)
  claim ends_within(game, threats, state, pieces)

  prove threat_holds(game, threats, state)
  prove every choice: Choice {
    if game.after(state, threats[state].piece, choice) is some(next) {
      ends_within(game, threats, next, pieces - choice.drop_count())
    }
  } by {
    if game.after(state, threats[state].piece, choice) is some(next) {
      checked_threats_end_the_game(game, threats, next, pieces - choice.drop_count())
    }
  }
}
