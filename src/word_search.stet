// The search for a game whose blocks would hold too few states to pay off. It takes a word at a
// time, and has the same rounds as removal.stet, which the tests compare with it.
//
// No moves are stored. For each state and piece there's one *watch* on a state that the piece leads
// to, its *refuge*, and the piece's moves are only worked out again if that refuge is removed.
import parallel
import ./dealer { each_piece, first_piece }
import ./explore
import ./game { start }
import ./packed { Opened, Packed, Word }
import ./piece { PieceId }
import ./removal { max_states }
import ./strategy { Threat }
import ./watchers { Watchers, default_scanned_rounds }
import ./word_set { WordSet, vacant }

// The round of a state that no round removes. It compares as later than all the others.
pub const safe = u32.max_value()

const default_part_size = 16_384

// Each watch that's due has its moves worked out again, so fewer make a thread's share.
const due_part_size = 256

// Round 1 removes most states, so only the others have a slot. `rounds` has an item for each slot.
pub type Fates {
  states: WordSet,
  rounds: List<u32>,
  pub readonly safe_count: Int,
  pub readonly round_count: Int,  // of those that removed something
}

type Watch { slot: u32, refuge: u32, piece: PieceId }

// One thread's share of the slots. `doomed` are those that the current round is removing.
type Part { watches: List<Watch> = [], doomed: List<u32> = [] }

// Every state that any dealing and any play can lead to. It fails if there are more than `limit`.
pub fn reachable_states(game: Packed, limit: Int) -> List<Word> {
  explore.reachable(game.pack(start), limit, (state, edit lane) => {
    opened = game.open(state)
    each_piece(game.offers(opened), piece => {
      game.each_move(opened, piece, move => lane.reach(move.next))
    })
  })
}

// Returns a reachable state's round, and the first piece that removed it.
pub fn Fates.threat_at(self, game: Packed, state: Word) -> Threat? {
  opened = game.open(state)
  if misfit(game, opened) is some(piece) { return Threat { piece, within: 1 } }
  within = @round_of(state)
  if within == safe { return none }
  piece = first_piece(game.offers(opened), offer => {
    not game.any_move(opened, offer, move => @round_of(move.next) >= within)
  })

  Threat { piece: piece else panic("some piece removed this state"), within }
}

// Returns the round that removed a reachable state, or `safe`.
pub inline fn Fates.round_of(self, state: Word) -> u32 {
  if @states.slot_of(state) is some(slot) { @rounds[slot] } else { 1 }
}

// `reachable` has to hold each state once, along with all that it leads to.
pub fn remove_losing(
  game: Packed,
  take reachable: List<Word>,
  part_size: Int = default_part_size,
  scanned_rounds: Int = default_scanned_rounds,
) -> Fates {
  require reachable.size <= max_states, part_size >= 1

  var fates = first_round(game, reachable), filed = Watchers<Watch>()
  slot_count = fates.rounds.size
  var parts = parallel.filled_by(slot_count.ceil_div(part_size), number => {
    fates.start_watching(game, number * part_size, min((number + 1) * part_size, slot_count))
  })

  // Nothing is removed until all the parts have looked, or a state could get too early a round.
  while parts.any(part => not part.doomed.is_empty()) {
    fates.round_count += 1
    for part in parts {
      for slot in part.doomed {
        // Once the watches are filed, two pieces may each doom a state.
        if replace(edit fates.rounds[slot], u32(fates.round_count)) == safe {
          fates.safe_count -= 1
        }
      }
    }

    if fates.round_count >= scanned_rounds { parts = due_watches(parts, edit filed) }
    parts.retain(part => not part.watches.is_empty())
    parts.parallel_each((_, edit part) => part.review(game, fates))
  }

  fates
}

// Files the watches by their refuges, and gives back just those whose refuges are doomed.
fn due_watches(parts: [Part], edit filed: Watchers<Watch>) -> List<Part> {
  for part in parts {
    for watch in part.watches { filed.add(watch.refuge, watch) }
  }

  var due = List<Watch>()
  for part in parts {
    for slot in part.doomed { filed.release(slot, watch => due.push(watch)) }
  }

  due.chunks(due_part_size).map(watches => Part { watches })
}

// Returns an offer that leaves no move, if there is one.
inline fn misfit(game: Packed, opened: Opened) -> PieceId? {
  first_piece(game.offers(opened), piece => not game.fits(opened, piece))
}

fn first_round(game: Packed, take reachable: List<Word>) -> Fates {
  remaining = parallel.filter(reachable, state => misfit(game, game.open(state)) is none)
  var states = WordSet.new(remaining.size)
  states.add_all(remaining, _ => {})
  Fates {
    rounds: List.filled(states.slots.size, safe),
    states,
    safe_count: remaining.size,
    round_count: Int(remaining.size < reachable.size),
  }
}

// Round 2, for the slots from `from` up to `to`.
fn Fates.start_watching(self, game: Packed, from: Int, to: Int) -> Part {
  var part = Part {}
  for slot in from..to {
    state = @states.slots[slot]
    if state == vacant { continue }
    opened = game.open(state)
    watch_count = part.watches.size
    defeating = first_piece(game.offers(opened), piece => {
      refuge = @find_refuge(game, opened, piece) else return true
      part.watches.push(Watch { slot: u32(slot), refuge, piece })
      false
    })

    if defeating is not none {
      part.watches.truncate(watch_count)
      part.doomed.push(u32(slot))
    }
  }

  part
}

// A later round. It drops the watches of removed states, and moves those that have lost a refuge.
fn Part.review(edit self, game: Packed, fates: Fates) {
  @doomed.clear()
  var kept = 0
  for at in 0..@watches.size {
    var watch = @watches[at]

    // A state's watches begin side by side, so one that this round has doomed is last in the list.
    if fates.rounds[watch.slot] != safe or @doomed.last() == watch.slot { continue }
    if fates.rounds[watch.refuge] != safe {
      opened = game.open(fates.states.slots[watch.slot])
      watch.refuge = fates.find_refuge(game, opened, watch.piece) else {
        @doomed.push(watch.slot)
        continue
      }
    }

    @watches[kept] = watch
    kept += 1
  }

  @watches.truncate(kept)
}

// Returns the slot of a state that the piece can lead to, and that hasn't been removed.
inline fn Fates.find_refuge(self, game: Packed, opened: Opened, piece: PieceId) -> u32? {
  var refuge: u32? = none
  _ = game.any_move(opened, piece, move => {
    if @states.slot_of(move.next) is some(slot) and @rounds[slot] == safe { refuge = u32(slot) }
    refuge is not none
  })

  refuge
}
