// These tests cover the plain writer too, since what it writes has to read back.
import ./fixtures { hand_of, written }
import ./game_file
import ./hand { Aids }
import ./model { Sample }
import ./solver
import ./strategy_writer { write }

fn problem_in(rule: Str, text: Str) -> Problem? {
  game = game_file.read("well 4 x 2\npieces OS\ndeal {rule}") catch _ { panic("it's a game") }
  problem_with(game, text)
}

fn problem_with(game: Game, text: Str) -> Problem? {
  _ = read(game, text) catch problem { return problem }
  none
}

fn aided(preview: hand.QueueSize, has_hold: Bool) -> Game {
  Game { ..game_file.read("well 4 x 2\npieces OI\ndeal any"), aids: Aids { preview, has_hold } }
}

fn solved(description: Str) -> Text {
  game = game_file.read(description)
  written(add => write(game, solver.solve(game).plan.plain(), add))
}

test "a strategy reads back" (sample: Sample) {
  set_time_limit(120s)
  game = game_file.read(sample.description())
  strategy = solver.solve(game).plan.plain()
  expect read(game, written(add => write(game, strategy, add))) == strategy
}

test "each rule's memory is written in its own way" {
  pieces = "well 2 x 2\npieces O\npiece d ##\n"
  expect solved("{pieces}deal any") == "survival strategy\nat - - answer O:0,0 d:0,0\n"
  expect solved("{pieces}deal cycle dO")
    == "survival strategy\nat - 0 answer d:0,0\nat - 1 answer O:0,0\n"
  expect solved("{pieces}deal {each("bag", "no-repeat")}").lines().sorted() == [
    "at - - answer O:0,0 d:0,0",
    "at - O answer d:0,0",
    "at - d answer O:0,0",
    "survival strategy",
  ]
}

test "a bag's names may come in any order, but not twice" {
  game = game_file.read("well 4 x 2\npieces OSZ\ndeal bag")
  expect read_bag(game, each("OZ", "ZO")) == 0b101
  expect read_bag(game, each("OZO", "ZZ")) fails :bad_memory
  expect read_bag(game, "OOT") fails :unknown_piece
}

test "a hand and each kind of move are read, and written the same way" {
  text = """
    survival strategy
    at - - next - held - answer O:wait
    at - - next IO held - answer O:hold I:0,0
    at ##../##.. - next IO held O answer I:hold,0,2

    """

  strategy = read(aided(2, true), text)
  expect written(add => write(aided(2, true), strategy, add)) == text
  :survival(listed) = strategy else panic("that's its heading")
  expect listed.keys().map(state => state.hand) == [empty_hand, hand_of([1, 0]), hand_of([1, 0], 0)]
  expect listed.values().flatten().map(answer => (answer.choice.uses_hold, answer.choice.placement))
    == [(false, none), (true, none), (false, 0), (true, 2)]
}

test "a survival strategy's line that makes no sense is refused" {
  (line, problem) = each(
    ("at - - deal O within 1", Problem.not_answers),
    ("at - - answer O:0", Problem.not_answers),
    ("at - - answer O:0,-1", Problem.not_answers),
    ("at ### - answer", Problem.bad_stack),
    ("at - OO answer", Problem.bad_memory),
    ("at - OS answer", Problem.bad_memory),
    ("at - - answer T:0,0", Problem.unknown_piece),
    ("at - - answer O:0,3", Problem.no_placement),
    ("at - - answer S:1,0", Problem.no_placement),
    ("at - - answer O:0,0 O:0,1", Problem.repeated_answer),
    ("at - - answer\nat .... - answer", Problem.repeated_state),
  )

  expect problem_in("bag", "# A comment.\nsurvival strategy\n{line}") == problem
}

test "a dealer's line that makes no sense is refused" {
  (rule, line, problem) = each(
    ("any", "at - - answer O:0,0", Problem.not_a_threat),
    ("any", "at - - deal O within -1", Problem.not_a_threat),
    ("any", "at - - deal O within 4294967296", Problem.bad_count),
    ("any", "at - O deal O within 1", Problem.bad_memory),
    ("cycle OS", "at - 2 deal O within 1", Problem.bad_memory),
    ("no-repeat", "at - OS deal O within 1", Problem.unknown_piece),
    ("any", "at - - deal O within 1\nat - - deal S within 1", Problem.repeated_state),
  )

  expect problem_in(rule, "dealer strategy\n{line}") == problem
}

test "a line has `next` and `held` just if its game does" {
  (preview, has_hold) = (each(0, 2), each(false, true))
  hand = each("", " next O", " held I", " next O held I", " held I next O", " next held I")
  is_right =
    hand == "{if preview > 0 { " next O" } else { "" }}{if has_hold { " held I" } else { "" }}"
  (text, problem) = each(
    ("survival strategy\nat - -{hand} answer\n", Problem.not_answers),
    ("dealer strategy\nat - -{hand} deal O within 1\n", Problem.not_a_threat),
  )

  game = aided(preview, has_hold)
  if is_right {
    expect written(add => write(game, read(game, text), add)) == text
  } else {
    expect problem_with(game, text) == problem
  }
}

test "a hand or an answer that the game doesn't allow is refused" {
  (line, problem) = each(
    ("next OOO held - answer", Problem.long_queue),
    ("next OT held - answer", Problem.unknown_piece),
    ("next O- held - answer", Problem.unknown_piece),
    ("next - held OI answer", Problem.unknown_piece),
    ("next O held - answer O:0,0", Problem.not_allowed),
    ("next O held - answer O:hold", Problem.not_allowed),
    ("next O held I answer O:hold,0,0", Problem.not_allowed),
    ("next OO held - answer O:wait", Problem.not_allowed),
    ("next OO held - answer O:hold,0,0", Problem.not_allowed),
    ("next OO held I answer O:hold", Problem.not_allowed),
    ("next IO held - answer O:0,2", Problem.no_placement),
    ("next OO held I answer O:hold,0,2", Problem.no_placement),
    ("next OO held I answer O:hold,0", Problem.not_answers),
    ("next OO held I answer O:wait,0,0", Problem.not_answers),
    ("next OO held - answer O:hold O:0,0", Problem.repeated_answer),
  )

  expect problem_with(aided(2, true), "survival strategy\nat - - {line}") == problem
  expect problem_in("any", "survival strategy\nat - - answer O:{each("wait", "hold", "hold,0,0")}")
    == :not_allowed
}

test "a strategy needs its heading" {
  expect problem_in("any", each("", "at - - answer")) == :no_heading
}

test "a message gives the form of this game's lines" {
  expect Problem.not_a_threat.message_for(aided(0, false)) == Problem.not_a_threat.message
  expect Problem.not_a_threat.message_for(aided(1, true))
    == "expected `at STACK MEMORY next QUEUE held NAME deal NAME within COUNT`"
}

test "a damaged strategy is judged or refused, without a panic" {
  description = each(
    "well 3 x 4\npiece I ###\npiece V #./##\ndeal bag",
    "well 3 x 3\npieces OS\ndeal no-repeat",
    "well 4 x 2\npieces IO\ndeal cycle OI\npreview 1\nhold",
    "well 2 x 2\npieces IO\ndeal cycle OOI\npreview 2\nhold",
  )

  game = game_file.read(description)
  text = solved(description)
  var flawed = 0
  for position in 0..text.size {
    for byte in "#.-/:,0129IVOS \né".bytes {
      var damaged = copy text.bytes
      damaged[position] = byte
      strategy = read(game, damaged) catch _ { continue }
      flawed += Int(strategy.find_flaw(game) is not none)
    }
  }

  expect flawed > 0
}
