import ./game_file
import ./removal { max_states }
import ./solver { Method, solve }

const trial = Trial { after_blocks: 3000, least_block_size: size_to_pass_the_trial }

fn with_a_preview(well: Str) -> Game {
  game_file.read("well {well}\npieces IOTSZJL\ndeal bag\npreview 3")
}

test "blocks that fail their trial are kept, if they fill up without the preview or the hold" {
  set_time_limit(120s)
  (well, fills) = each(("4 x 4", true), ("4 x 3", false), ("8 x 2", false))
  game = with_a_preview(well)
  packed = Packed.new(game)
  expect survey_blocks(packed, max_states, trial) is none
  expect blocks_fill_later(game, max_states, trial) == fills
  expect (survey_if_blocks_pay(game, packed, max_states, trial.after_blocks) is not none) == fills
  expect solve(game, method: Method { trial_blocks: trial.after_blocks })
    == solve(game, method: Method { trial_blocks: 0 })
}

test "blocks are kept if the game is over the limit even without its preview" {
  expect blocks_fill_later(with_a_preview("4 x 3"), 100, trial)
}
