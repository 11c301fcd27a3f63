import ./game { Game }
import ./game_file
import ./mercy { Mercy }
import ./model { Sample }
import ./packed { Packed }
import ./survey
import ./word_search { safe }

test "every reachable state gets the model's round" (sample: Sample, rows: u8) {
  set_time_limit(120s)
  game = Packed.new(game_file.read(sample.description()))
  var blocks = Blocks(game, rows % game.well.height)
  reachable = survey.reachable(edit blocks, max_states)
  var fates = Fates(reachable)
  round_count = remove_losing(blocks, edit fates)

  expected = model.solve(sample.rules())
  rounds = word_search.reachable_states(game, max_states).map(state => {
    (game.unpack(state).stack, Int(fates.threat_at(blocks, state)?.within else safe))
  })

  expect rounds.sorted() == expected.map(fate => (fate.stack, fate.round else Int(safe))).sorted()
  expect fates.remaining_count() == expected.count(fate => fate.round is none)
  expect round_count == (expected.filter_map(fate => fate.round).max() else 0)
}

test "every state's round, less its empty places, is the model's number of pieces" (
  sample: Sample,
) {
  set_time_limit(120s)
  game = Packed.new(game_file.read(sample.description()))
  states = word_search.reachable_states(game, max_states)
  fates = word_search.remove_losing(game, states)
  counts = states.filter_map(state => {
    (game.stack_of(state), game.drops_in(state, try fates.threat_at(game, state)?.within))
  })

  expect counts.sorted()
    == model.solve(sample.rules()).filter_map(fate => (fate.stack, try fate.pieces)).sorted()
}

fn expect_the_plain_fates(description: Str, base_rows: Size, part_size: Int, mercy: Mercy? = none) {
  read = game_file.read(description)
  game = Packed.new(Game { ..read, mercy: mercy else read.mercy })
  var blocks = Blocks(game, base_rows)
  reachable = survey.reachable(edit blocks, max_states)
  states = word_search.reachable_states(game, max_states)
  expect reachable.sum(found => found.state_count) == states.size

  var fates = Fates(reachable)
  round_count = remove_losing(blocks, edit fates)
  plain = word_search.remove_losing(game, states, part_size)
  expect (fates.remaining_count(), round_count) == (plain.safe_count, plain.round_count)

  // It makes no difference to either search if the watches are filed as early as they can be.
  var filed = Fates(reachable)
  expect remove_losing(blocks, edit filed, scanned_rounds: 2) == round_count
  expect word_search.remove_losing(game, states, part_size, scanned_rounds: 2) == plain
  for state in states {
    threat = plain.threat_at(game, state)
    expect fates.threat_at(blocks, state) == threat and filed.threat_at(blocks, state) == threat
    expect fates.remains(blocks, state) == (threat is none)
  }
}

test "the two searches give every state the same fate" (sample: Sample, rows: u8) {
  expect_the_plain_fates(sample.description(), rows % sample.size.height, 7)
}

test "the two searches agree in games whose blocks have many chunks" {
  set_time_limit(120s)
  (description, base_rows) = each(
    ("well 4 x 5\npieces IOTSZJL\ndeal any", 3),
    ("well 4 x 5\npieces IOTSZJL\ndeal cycle IOTSZJL", 2),
    ("well 4 x 4\npieces IOTSZJL\ndeal bag", 2),
    ("well 4 x 4\npiece I ###\npiece V #./##\ndeal any", 3),
    ("well 6 x 5\npieces SZ\ndeal cycle SZ", 3),
    ("well 2 x 12\npieces SZL\ndeal no-repeat", 9),
    ("well 9 x 2\npieces IOL\ndeal any", 1),
    ("well 4 x 4\npieces IOTSZJL\ndeal any\npreview 1\nhold", 3),
  )

  expect_the_plain_fates(description, base_rows, 1000)
}

test "the two searches agree whether mercy begins in the base or in the top" {
  set_time_limit(120s)
  description = "well 4 x 4\npieces IOTSZJL\ndeal {each("any", "bag", "no-repeat\nhold")}"
  mercy = Mercy { pieces: each(0b001_1010, 0b111_1110), above: each(0..=3) }
  expect_the_plain_fates(description, each(2, 3), 1000, mercy)
}
