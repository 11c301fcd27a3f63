// Decides a game, and works out the winner's strategy.
import parallel
import ./block { Blocks }
import ./dealer { each_piece }
import ./explore
import ./fates { Fates }
import ./game { Game, State, start }
import ./hand { Aids }
import ./holdout { Holdout }
import ./ledger_maker
import ./packed { Move, Opened, Packed, Word }
import ./piece { PieceId }
import ./plan { Plan }
import ./removal { max_states }
import ./strategy { Answer, Strategy, Threat }
import ./survey { TooSparse }
import ./word_search { safe }

pub type StateLimit = Int where 1 <= it <= max_states

// With this many states in the average block, a search by words is no quicker, and is much larger.
const full_block_size = 16

// `holdout` is empty if the player survives.
pub data Solution {
  plan: Plan,
  holdout: Holdout,
  reachable_count: Int,
  safe_count: Int,
  round_count: Int,
}

// How to go about it. No choice changes a count, or what a strategy says in any state.
pub data Method {
  trial_blocks: Size = 100_000,  // once there are this many blocks, they have to be paying off
  most_listed: Size = 50_000,    // a dealer's strategy with more states is made into a ledger
}

// It fails if the game has more states than the limit.
pub fn solve(game: Game, limit: StateLimit = max_states, method: Method = Method {}) -> Solution {
  claim if succeeds { result.plan.passes(game) }

  // The dealer's number is the fewest, since the player can get through one piece less.
  claim if succeeds and result.plan.stated_count() is some(count) {
    game.can_last(start, count - 1)
  }

  packed = Packed.new(game)
  solution = {
    search_by_blocks(packed, limit, method) catch TooSparse(sparse) {
      if not blocks_fill_later(game, limit, method) { fail sparse }
      search_by_blocks(packed, limit, Method { ..method, trial_blocks: max_states })
    }
  } catch TooSparse(_) {
    search_by_words(packed, limit)
  }

  match solution.plan {
    :listed(strategy) => if strategy.find_flaw(game) is some(flaw) {
      panic("the search made a strategy with a flaw: {flaw.problem.name}")
    }
    :paged(ledger) => if not ledger.surely_wins(game) {
      panic("the search made a ledger with a flaw")
    }
  }

  if solution.plan.pieces_to_end() is some(count)
      and not holdout.lasts(game, solution.holdout, count - 1) {
    panic("the search gave the dealer more pieces than it needs")
  }

  solution
}

// A preview or a hold multiplies the blocks before many pieces have dropped, so they may fail their
// trial while they're still nearly empty. They end up about as full as in the same game without
// those aids, which is much smaller.
fn blocks_fill_later(game: Game, limit: StateLimit, method: Method) -> Bool {
  base_rows = block.usual_base_rows(game.well)
  if game.aids == Aids {} or base_rows == 0 { return false }
  var blocks = Blocks(Packed.new(Game { ..game, aids: Aids {} }), base_rows)
  reachable = survey.reachable(edit blocks, limit, method.trial_blocks) catch e {
    return e is not TooSparse(_)
  }

  reachable.sum(found => found.state_count)
    >= full_block_size * reachable.sum(found => found.tops.words.size)
}

fn search_by_blocks(game: Packed, limit: StateLimit, method: Method) -> Solution {
  most_listed = method.most_listed
  var blocks = Blocks(game, block.usual_base_rows(game.well))
  reachable = survey.reachable(edit blocks, limit, method.trial_blocks)
  reachable_count = reachable.sum(found => found.state_count)
  var fates = Fates(reachable)
  round_count = removal.remove_losing(blocks, edit fates)
  safe_count = fates.remaining_count()
  plan: Plan = if fates.remains(blocks, game.pack(start)) {
    :listed(survival_strategy(game, state => fates.remains(blocks, state)))
  } else if reachable_count > most_listed and not game.dealer.has_a_choice() {
    :paged(ledger_maker.make(blocks, fates))  // Such a dealer's strategy has every reachable state.
  } else {
    match dealer_strategy(game, most_listed, state => fates.threat_at(blocks, state)) {
      some(strategy) => :listed(strategy)
      none => :paged(ledger_maker.make(blocks, fates))
    }
  }

  Solution {
    plan,
    holdout: holding_out(game, state => fates.threat_at(blocks, state)?.within else safe),
    reachable_count,
    safe_count,
    round_count,
  }
}

fn search_by_words(game: Packed, limit: StateLimit) -> Solution {
  reachable = word_search.reachable_states(game, limit)
  reachable_count = reachable.size
  fates = word_search.remove_losing(game, reachable)
  strategy = if fates.round_of(game.pack(start)) == safe {
    survival_strategy(game, state => fates.round_of(state) == safe)
  } else {
    dealer_strategy(game, limit, state => fates.threat_at(game, state))
      else panic("a strategy's states are among those that were counted")
  }

  Solution {
    plan: :listed(strategy),
    holdout: holding_out(game, state => fates.round_of(state)),
    reachable_count,
    safe_count: fates.safe_count,
    round_count: fates.round_count,
  }
}

// A strategy lists only the states that a game can get to while it's followed.
fn survival_strategy(game: Packed, is_safe: pure fn(Word) -> Bool) -> Strategy {
  states = explore.reachable(game.pack(start), max_states, (state, edit lane) => {
    opened = game.open(state)
    each_piece(
      game.offers(opened),
      piece => lane.reach(best_move(game, opened, piece, is_safe).next),
    )
  }) catch _ {
    panic("a strategy's states are among those that were counted")
  }

  :survival(listing(game, states, state => {
    opened = game.open(state)
    var answers = List<Answer>()
    each_piece(game.offers(opened), piece => {
      answers.push(Answer {
        piece,
        choice: game.choice_of(best_move(game, opened, piece, is_safe)),
      })
    })

    answers
  }))
}

// The safe move that leaves the lowest stack. Such moves tend to meet, which keeps a strategy
// short. On a tie it's the first, which leaves the hold alone if any does.
fn best_move(game: Packed, opened: Opened, piece: PieceId, is_safe: fn(Word) -> Bool) -> Move {
  var best: Move? = none
  game.each_move(opened, piece, move => {
    is_lower = best.map(other => game.stack_of(move.next) < game.stack_of(other.next)) else true
    if is_lower and is_safe(move.next) { best = move }
  })

  best else panic("a safe state has a safe answer to every piece")
}

// From each state, the player can get through one deal fewer than the round that removed it. It
// lists only the states that it needs, nearest first, so one that's listed already promises enough.
// The promises count deals until the end, where they're turned into pieces.
fn holding_out(game: Packed, round_of: pure fn(Word) -> u32) -> Holdout {
  var promises = Holdout(), done = 0
  last_round = round_of(game.pack(start))
  if 1 < last_round < safe { promises[start] = last_round - 1 }
  while done < promises.size and promises.value_at(done) > 1 {
    // A batch is small, so that the next one can lead to the states that this one has added.
    batch = parallel.filled_by(min(promises.size - done, 512), at => {
      ways_on(game, promises, done + at, round_of)
    })

    for ways in batch {
      for next in ways {
        _ = promises.get_or_insert(next, promises.value_at(done) - 1)
      }

      done += 1
    }
  }

  for state, edit promise in promises {
    promise = u32(max(game.drops_in(game.pack(state), promise), 0))
  }

  promises
}

// For each offer that leads to no listed state, the state that keeps the promise at this position.
fn ways_on(
  game: Packed,
  promises: Holdout,
  position: Int,
  round_of: fn(Word) -> u32,
) -> List<State> {
  (opened, promise) = (game.open(game.pack(promises.key_at(position))), promises.value_at(position))
  var ways = List<State>()
  if promise == 1 { return ways }
  each_piece(game.offers(opened), piece => {
    if game.any_move(opened, piece, move => promises.has(game.unpack(move.next))) { return }
    ways.push(game.unpack(best_move(game, opened, piece, next => round_of(next) >= promise).next))
  })

  ways
}

// Returns none if the strategy has more states than the limit. `threat_at` counts rounds.
fn dealer_strategy(game: Packed, limit: Size, threat_at: pure fn(Word) -> Threat?) -> Strategy? {
  states = explore.reachable(game.pack(start), limit, (state, edit lane) => {
    threat = threat_at(state) else panic("a threat leads to no safe state")
    game.each_move(game.open(state), threat.piece, move => lane.reach(move.next))
  }) catch _ {
    return none
  }

  Strategy.dealer(listing(game, states, state => {
    threat = threat_at(state) else panic("it was found above")
    Threat { ..threat, within: u32(game.drops_in(state, threat.within)) }
  }))
}

fn listing<V: Owned>(game: Packed, states: [Word], choose: pure fn(Word) -> V) -> Map<State, V> {
  choices = parallel.map(states, choose)
  var listed = Map<State, V>()
  listed.reserve(states.size)
  for at, choice in take choices { listed[game.unpack(states[at])] = choice }
  listed
}
