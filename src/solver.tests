import random
import tasks
import ./explore { TooManyStates }
import ./fixtures { written }
import ./game_file
import ./holdout
import ./model { Sample }

// How many pieces the dealer needs, or none if the well can last forever.
fn verdict(description: Str) -> Int? { solve(game_file.read(description)).plan.pieces_to_end() }

test "the verdict is the model's" (sample: Sample) {
  set_time_limit(120s)
  expected = model.solve(sample.rules())
  solution = solve(game_file.read(sample.description()))
  expect solution.plan.pieces_to_end() == expected[0].pieces
  expect solution.reachable_count == expected.size
}

test "games that can be worked out by hand" {
  expect verdict("well 2 x 2\npieces O\ndeal any") is none
  expect verdict("well 3 x 7\npieces O\ndeal any") == 4
  expect verdict("well 3 x 3\npieces I\ndeal any") == 1
  expect verdict("well 1 x 64\npieces I\ndeal any") is none
  expect verdict("well 2 x 32\npieces S\ndeal any") is none
  expect verdict("well 2 x 32\npieces S\nno turning\ndeal any") == 1
  expect verdict("well 3 x 21\npiece d ##\nno turning\ndeal any") == 22
}

test "a piece that's too large can stay in the hold, until another comes" {
  pieces = "well 1 x 1\npiece x #\npiece d ##\nno turning"
  expect verdict("{pieces}\ndeal cycle dxxx") == 1
  expect verdict("{pieces}\ndeal cycle dxxx\npreview {each(0, 1, 6)}\nhold") == 4
}

// Burgiel showed that alternating S and Z ends any game whose width is twice an odd number. If the
// width is a multiple of four, each has lanes of its own.
test "alternating S and Z" {
  expect verdict("well 2 x 12\npieces SZ\ndeal cycle SZ") is not none
  expect verdict("well 4 x 6\npieces SZ\ndeal cycle SZ") is none
  expect verdict("well 6 x 4\npieces SZ\ndeal cycle SZ") is not none
}

test "each search shows that the dealer needs all of its pieces" {
  set_time_limit(120s)
  (description, count) = each(
    ("well 3 x 3\npieces I\ndeal any", 1),
    ("well 3 x 7\npieces O\ndeal any", 4),
    ("well 4 x 4\npieces IOTSZJL\ndeal bag", 4),
    ("well 3 x 8\npieces LJT\ndeal any", 18),
    ("well 3 x 3\npieces I\ndeal any\npreview 6\nhold", 1),
    ("well 3 x 7\npieces O\ndeal any\npreview 3\nhold", 4),
    ("well 4 x 4\npieces IOTSZJL\ndeal any\npreview 1\nhold", 5),
  )

  game = game_file.read(description)
  solution = solve(game, method: each(Method {}, Method { trial_blocks: 0 }))
  expect solution.plan.pieces_to_end() == count
  expect holdout.lasts(game, solution.holdout, count - 1)
  expect not holdout.lasts(game, solution.holdout, count)
}

test "a game with too many states gets no verdict" {
  game = game_file.read("well 4 x 4\npieces IOTSZJL\ndeal any")
  expect solve(game, 2582).reachable_count == 2582
  expect solve(game, 2581) fails TooManyStates { limit: 2581 }
}

// The test fails if the search needs more memory than this.
fn solve_within(
  megabytes: Int,
  description: Str,
  limit: StateLimit,
  method: Method = Method {},
) -> Int? {
  game = game_file.read(description)
  tasks.isolated(limits: tasks.Limits { memory: megabytes << 20 }, () => {
    solve(game, limit, method).reachable_count
  }) catch TooManyStates(_) {
    return none
  }
}

test "a wide game is given up on before memory runs out" {
  set_time_limit(120s)
  expect solve_within(300, "well 21 x 3\npieces IOTSZJL\ndeal any", 1_000_000) is none
}

test "a game with the longest preview and a hold is given up on before memory runs out" {
  set_time_limit(120s)
  description = "well 4 x 9\npieces IOTSZJL\ndeal {each("any", "bag")}\npreview 6\nhold"
  expect solve_within(300, description, 1_000_000) is none
}

// A game with at least half as many pieces as there can be, each up to three cells by two.
fn crowded_game(well: Str, seed: u64) -> Text {
  names = "ABCDEFGHIJKLMNOPQRSTUVWXYZabcdefghijklmnopqrstuvwxyz0123456789"
  var text = "well {well}\ndeal any\n", rng = random.new(seed)
  for name in names.bytes[rng.below(names.size / 2)..] {
    cells = List.filled_by(5, _ => if rng.below(2) == 0 { "#" } else { "." }).join("")
    text.add("piece {Char(name)} {cells[..3]}/{cells[3..]}#\n")
  }

  text
}

// The wells' bases have from no rows to six.
test "memory depends on the limit of states, and not on how many moves each has" {
  set_time_limit(120s)
  well = each("32 x 2", "21 x 3", "18 x 2", "9 x 7", "6 x 6", "3 x 21")
  description = crowded_game(well, each(0, 1, 2))
  method = each(Method {}, Method { trial_blocks: 0 })
  expect solve_within(200, description, 500_000, method) is none
}

fn expect_one_strategy(description: Str) {
  game = game_file.read(description)
  listed = solve(game, method: Method { trial_blocks: 0 }).plan
  expect written(add => solve(game).plan.write(game, add))
    == written(add => listed.write(game, add))

  paged = solve(game, method: Method { most_listed: 0 }).plan
  expect paged.plain() == listed.plain()
  expect (paged.state_count(), paged.pieces_to_end())
    == (listed.state_count(), listed.pieces_to_end())
  if listed.plain() is :dealer(_) {
    expect paged.plain() is :dealer(threats) and threats.key_at(0) == start
    expect paged is :paged(_) and listed is :listed(_)
  }
}

test "every method gives the same strategy" (sample: Sample) {
  set_time_limit(120s)
  expect_one_strategy(sample.description())
}

test "every method gives the same strategy where a block's states go in different rounds" {
  set_time_limit(120s)
  expect_one_strategy(
    each(
      "well 6 x 5\npieces SZ\ndeal any",
      "well 6 x 5\npieces SZ\ndeal cycle SZ",
      "well 4 x 5\npieces IOTSZJL\ndeal no-repeat",
      "well 3 x 7\npieces OSZT\ndeal bag",
      "well 5 x 4\npieces SZ\ndeal cycle SZ\npreview 2\nhold",
      "well 4 x 4\npieces IOTSZJL\ndeal any\npreview 1\nhold",
      "well 4 x 5\npieces IOTSZJL\ndeal no-repeat\nmercy SZO above 2",
      "well 3 x 7\npieces OSZT\ndeal bag\nmercy OS above 1",
    )
  )
}

// Either piece empties the well, so once one is held, every move ties.
test "on a tie, a survival strategy leaves the hold alone" {
  game = game_file.read("well 2 x 2\npiece d ##\npieces O\ndeal any\npreview {each(0, 2)}\nhold")
  :survival(answers) = solve(game).plan.plain() else panic("the player survives")
  expect answers.values().flatten().all(answer => not answer.choice.uses_hold)
}

test "a survival strategy uses the hold if that leaves a lower stack" {
  game = game_file.read("well 4 x 2\npieces OI\ndeal any\nhold")
  expect written(add => solve(game).plan.write(game, add)) == """
    survival strategy
    at - - held - answer O:hold I:0,0
    at - - held O answer O:0,0 I:0,0
    at ##../##.. - held O answer O:0,2 I:hold,0,2
    at - - held I answer O:hold,0,0 I:0,0

    """
}

// The bar fits nowhere, and nor does a fourth square. The player would survive if mercy could stop
// the dealing, or could skip a piece of the cycle.
test "a dealer who has only spared pieces still deals" {
  pieces = "well 2 x 2\npiece x #\npiece b ###"
  expect verdict("{pieces}\ndeal cycle xb\nmercy b above 0") == 2
  expect verdict("well 3 x 7\npieces O\ndeal {each("any", "bag")}\nmercy O above 0") == 4
}

test "mercy changes nothing if it names every piece, never begins, or meets a cycle" {
  (rule, mercy) = each(
    ("any", "IOTSZJL above 0"),
    ("bag", "IOTSZJL above 1"),
    ("no-repeat", "SZO above 4"),
    ("cycle SZOI", "SZ above 1"),
  )

  description = "well 4 x 4\npieces IOTSZJL\ndeal {rule}"
  expect solve(game_file.read("{description}\nmercy {mercy}")) == solve(game_file.read(description))
}

// Mercy only takes offers away.
test "mercy never shortens a game" (sample: Sample) {
  set_time_limit(120s)
  count = verdict(sample.description()) else return
  expect verdict(Sample { ..sample, mercy: none }.description()) is some(harsh) and harsh <= count
}

test "a strategy deals a spared piece in either form, if a line of its file does" (sample: Sample) {
  set_time_limit(120s)
  (game, rules) = (game_file.read(sample.description()), sample.rules())
  plan = solve(game, method: each(Method {}, Method { most_listed: 0 })).plan
  expected = written(add => plan.write(game, add)).lines().any(line => {
    ["at", stack, .., "deal", name, "within", _] = line.words().list() else return false
    stack != "-" and stack.split('/').count() > rules.above and rules.spared.has(name[0] - '0')
  })

  expect plan.deals_a_spared_piece(game) == expected
}
