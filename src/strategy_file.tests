import ./game_file
import ./model { Sample }
import ./solver

fn text_of(game: Game, strategy: Strategy) -> Text {
  var bytes = List<u8>()
  write(game, strategy, line => bytes.extend(line))
  bytes.utf8_lossy()
}

fn problem_in(rule: Str, text: Str) -> Problem? {
  game = game_file.read("well 4 x 2\npieces OS\ndeal {rule}") catch _ { panic("it's a game") }
  _ = read(game, text) catch problem { return problem }
  none
}

fn solved(description: Str) -> Text {
  game = game_file.read(description)
  text_of(game, solver.solve(game).plan.plain())
}

test "a strategy reads back" (sample: Sample) {
  set_time_limit(120s)
  game = game_file.read(sample.description())
  strategy = solver.solve(game).plan.plain()
  expect read(game, text_of(game, strategy)) == strategy
}

test "each rule's memory is written in its own way" {
  pieces = "well 2 x 2\npieces O\npiece d ##\n"
  expect solved("{pieces}deal any") == "survival strategy\nat - - answer O:0,0 d:0,0\n"
  expect solved("{pieces}deal cycle dO")
    == "survival strategy\nat - 0 answer d:0,0\nat - 1 answer O:0,0\n"
  expect solved("{pieces}deal {each("bag", "no-repeat")}").lines().sorted() == [
    "at - - answer O:0,0 d:0,0",
    "at - O answer d:0,0",
    "at - d answer O:0,0",
    "survival strategy",
  ]
}

test "a line that makes no sense is refused" {
  (line, problem) = each(
    ("at - - deal O within 1", Problem.not_answers),
    ("at - - answer O:0", Problem.not_answers),
    ("at - - answer O:0,-1", Problem.not_answers),
    ("at ### - answer", Problem.bad_stack),
    ("at - OO answer", Problem.bad_memory),
    ("at - OS answer", Problem.bad_memory),
    ("at - - answer T:0,0", Problem.unknown_piece),
    ("at - - answer O:0,3", Problem.no_placement),
    ("at - - answer S:1,0", Problem.no_placement),
    ("at - - answer O:0,0 O:0,1", Problem.repeated_answer),
    ("at - - answer\nat .... - answer", Problem.repeated_state),
  )

  expect problem_in("bag", "# A comment.\nsurvival strategy\n{line}") == problem
}

test "so is such a line in a dealer's strategy" {
  (rule, line, problem) = each(
    ("any", "at - - answer O:0,0", Problem.not_a_threat),
    ("any", "at - - deal O within -1", Problem.not_a_threat),
    ("any", "at - - deal O within 4294967296", Problem.bad_count),
    ("any", "at - O deal O within 1", Problem.bad_memory),
    ("cycle OS", "at - 2 deal O within 1", Problem.bad_memory),
    ("no-repeat", "at - OS deal O within 1", Problem.unknown_piece),
    ("any", "at - - deal O within 1\nat - - deal S within 1", Problem.repeated_state),
  )

  expect problem_in(rule, "dealer strategy\n{line}") == problem
}

test "a strategy needs its heading" {
  expect problem_in("any", each("", "at - - answer")) == :no_heading
}

test "a damaged strategy is judged or refused, without a panic" {
  description = each(
    "well 3 x 4\npiece I ###\npiece V #./##\ndeal bag",
    "well 3 x 3\npieces OS\ndeal no-repeat",
  )

  game = game_file.read(description)
  text = solved(description)
  var flawed = 0
  for position in 0..text.size {
    for byte in "#.-/:,0129IVOS \né".bytes {
      var damaged = copy text.bytes
      damaged[position] = byte
      strategy = read(game, damaged) catch _ { continue }
      flawed += Int(strategy.find_flaw(game) is not none)
    }
  }

  expect flawed > 0
}

test "a bag's names may come in any order, but not twice" {
  game = game_file.read("well 4 x 2\npieces OSZ\ndeal bag")
  expect read_bag(game, each("OZ", "ZO")) == 0b101
  expect read_bag(game, each("OZO", "ZZ")) fails :bad_memory
  expect read_bag(game, "OOT") fails :unknown_piece
}
