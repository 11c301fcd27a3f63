// Chooses between the search by blocks and the search by words.
//
// A block costs more than a word, so blocks only pay if they hold enough states. That can't be told
// from a game's rules. So the search by blocks begins on trial, and what it finds is kept if it
// passes. If it fails, the game goes by words, unless its blocks are only slow to fill.
import ./block { Blocks, usual_base_rows }
import ./explore { TooManyStates }
import ./game { Game }
import ./hand { Aids }
import ./packed { Packed }
import ./survey { Found, TooSparse, Trial }

// A game with fewer blocks than this is quick either way, and passes its trial.
pub const default_trial_blocks = 100_000

// The two sizes below are both states in the average block, and answer different questions.

// Should the trial stop? Blocks fill as the search goes on, and stopping throws its work away. So
// it stops only while they're so empty that words are both quicker and smaller.
const size_to_pass_the_trial = 2

// Should a failed trial be overruled? This is asked of blocks that have finished filling. Somewhat
// emptier ones would still halve the memory, but took up to 1.7 times as long as words.
const size_to_overrule_the_trial = 16

// All the reachable states, by blocks.
pub data Surveyed { blocks: Blocks, reachable: List<Found> }

// Returns none if the game should be searched by words. It fails if there are more states than the
// limit.
pub fn survey_if_blocks_pay(
  game: Game,
  packed: Packed,
  limit: Int,
  trial_blocks: Size,
) -> Surveyed? {
  trial = Trial { after_blocks: trial_blocks, least_block_size: size_to_pass_the_trial }
  if take survey_blocks(packed, limit, trial) is some(surveyed) { return surveyed }
  if not blocks_fill_later(game, limit, trial) { return none }
  survey_blocks(packed, limit, trial: none)
}

// A preview or a hold multiplies the blocks before many pieces have dropped, so they may fail their
// trial while they're still nearly empty. They end up about as full as in the same game without
// those aids, which is much smaller.
fn blocks_fill_later(game: Game, limit: Int, trial: Trial) -> Bool {
  // With no aids that's the same game, and with no base a block can only ever have one state.
  if game.aids == Aids {} or usual_base_rows(game.well) == 0 { return false }
  unaided = Packed.new(Game { ..game, aids: Aids {} })
  outcome = survey_blocks(unaided, limit, trial) catch TooManyStates(_) {
    // Then the larger game is all but sure to be over the limit too, and all that's left is to
    // count that far. These blocks got there without failing their trial, so blocks get the job.
    return true
  }

  reachable = (outcome else return false).reachable
  reachable.sum(found => found.state_count)
    >= size_to_overrule_the_trial * reachable.sum(found => found.tops.words.size)
}

// Returns none if the blocks fail their trial.
fn survey_blocks(game: Packed, limit: Int, trial: Trial?) -> Surveyed? {
  var blocks = Blocks(game, usual_base_rows(game.well))
  reachable = survey.reachable(edit blocks, limit, trial) catch TooSparse(_) { return none }
  Surveyed { blocks, reachable }
}
