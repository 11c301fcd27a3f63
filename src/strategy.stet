// Strategies, and the check that one really wins. The check plays by the plain rules of the game,
// and shares nothing with the search but the dealer and the lists of placements.
import parallel
import ./game { Game, State, start }
import ./piece { PieceId, Placement }

// `placement` is a position in the piece's list of placements.
pub data Answer { piece: PieceId, placement: u8 }

// The dealer offers this piece, and promises that the game is over within so many pieces, counting
// this one and the one that doesn't fit.
pub data Threat { piece: PieceId, within: u32 }

pub type Answers = Map<State, List<Answer>>
pub type Threats = Map<State, Threat>
pub type Strategy = survival(Answers) | dealer(Threats)

pub table Problem | message: Str {
  no_start        | "the start isn't listed"
  unanswered      | "a piece that may be offered has no answer"
  losing          | "an answer loses the game"
  unlisted        | "a placement leads to a state that isn't listed"
  illegal_deal    | "the dealer may not offer this piece"
  too_slow        | "the game can last longer than is stated"
}

pub data Flaw { problem: Problem, state: State, piece: PieceId? = none }

pub fn Strategy.state_count(self) -> Int {
  match self {
    :survival(answers) => answers.size
    :dealer(threats) => threats.size
  }
}

// Returns the first thing that's wrong with the strategy, or none if it wins the game.
pub fn Strategy.find_flaw(self, game: Game) -> Flaw? {
  match self {
    :survival(answers) => first_flaw(answers, at => flaw_in_answers(game, answers, at))
    :dealer(threats) => first_flaw(threats, at => flaw_in_threat(game, threats, at))
  }
}

inline fn first_flaw<V>(listed: Map<State, V>, flaw_at: pure fn(State) -> Flaw?) -> Flaw? {
  if not listed.has(start) { return Flaw { problem: :no_start, state: start } }
  states = listed.keys()
  flaw_at(states[try parallel.find_where(states, state => flaw_at(state) is not none)])
}

fn flaw_in_answers(game: Game, answers: Answers, state: State) -> Flaw? {
  require answers.has(state)

  own = answers[state]
  for id in 0..game.pieces.size {
    piece = u8(id)
    if not game.dealer.may_offer(state.memory, piece) { continue }
    placement = chosen_placement(game, own, piece)
      else return Flaw { problem: :unanswered, state, piece }

    next = game.after(state, piece, placement) else return Flaw { problem: :losing, state, piece }
    if not answers.has(next) { return Flaw { problem: :unlisted, state, piece } }
  }

  none
}

fn flaw_in_threat(game: Game, threats: Threats, state: State) -> Flaw? {
  require threats.has(state)

  Threat { piece, within } = threats[state]
  if not game.dealer.may_offer(state.memory, piece) {
    return Flaw { problem: :illegal_deal, state, piece }
  }

  if within == 0 { return Flaw { problem: :too_slow, state, piece } }
  for placement in game.pieces[piece].placements {
    next = game.after(state, piece, placement) else continue
    later = threats.get(next) else return Flaw { problem: :unlisted, state, piece }
    if later.within >= within { return Flaw { problem: :too_slow, state, piece } }
  }

  none
}

pub fn chosen_placement(game: Game, answers: [Answer], piece: PieceId) -> Placement? {
  require piece < game.pieces.size

  answer = try answers.first_where(each => each.piece == piece)
  game.pieces[piece].placements.get(answer.placement)
}
