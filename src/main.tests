// These tests run the real main on a simulated machine.
import tasks
import unix
import server/scenarios {
  CommandResult, main_host, check_all_or_nothing, check_concurrent, read_file, run_command,
  start_command, write_file,
}

// Expected output.

// What `solve` prints, with its counts in the order of its lines.
fn report(verdict: Str, reachable: Int, rounds: Int, safe: Int, listed: Int) -> Text {
  """
    {verdict}
    reachable states:  {reachable.with_commas()}
    rounds of removal: {rounds.with_commas()}
    safe states:       {safe.with_commas()}
    strategy's states: {listed.with_commas()}

    """
}

// What `check` prints of a strategy that holds.
fn approval(states: Str, verdict: Str) -> Text {
  "The strategy holds in its {states}.\n{verdict}\n"
}

const yes = "Yes: this well can last forever."

fn no_within(pieces: Str) -> Text { "No: the dealer can end the game within {pieces}." }

const gave_way = "Mercy gave way: the dealer's rule left nothing else to offer.\n"

fn printing(stdout: Str) -> CommandResult { CommandResult { stdout } }

fn refusal(exit_code: u8, message: Str) -> CommandResult {
  CommandResult { exit_code, stderr: "well: {message}\n" }
}

// Games.

fn with_tool(scene: fn()) {
  files = [
    ("squares", "well 4 x 2\npieces O\ndeal any\n"),
    ("cramped", "well 3 x 2\npieces O\ndeal any\n"),
    ("misspelled", "well 4 x 2\npeices O\n"),
    ("empty", ""),
  ]

  scenarios.run(main, autostart: false, files: files.map(x => (x.0, x.1.bytes)), scene)
}

const squares_solved = report(yes, 4, 1, 3, 2)

const cramped_solved = report(no_within("2 pieces"), 3, 2, 0, 3)

const squares_strategy = "survival strategy\nat - - answer O:0,0\nat ##../##.. - answer O:0,2\n"

const zigzags = "well 2 x 3\npieces S\ndeal any\n"

// Dominoes that can't turn are lost in a well three wide. Every reachable state is in the strategy,
// which has too many to be listed one by one.
const tower = "well 3 x 15\npiece d ##\nno turning\ndeal any\n"

// Solving a game.

test "solve prints a verdict" with scenarios {
  with_tool(() => {
    expect run_command("solve squares") == printing(squares_solved)
    expect run_command("solve cramped") == printing(cramped_solved)
    expect run_command("solve squares --max-states 4") == printing(squares_solved)
  })
}

test "a report has a verdict and four counts, with commas in long numbers" with scenarios {
  with_tool(() => {
    write_file("game", "well 4 x 6\npieces IOTSZJL\ndeal any\n")
    expect run_command("solve game").stdout == """
      No: the dealer can end the game within 6 pieces.
      reachable states:  501,849
      rounds of removal: 6
      safe states:       0
      strategy's states: 166

      """
  })
}

test "a well that's too flat for blocks is solved by words" with scenarios {
  set_time_limit(120s)
  with_tool(() => {
    write_file("game", "well 17 x 1\npiece x #\ndeal any\n")
    expect run_command("solve game") == printing(report(yes, 131_071, 0, 131_071, 17))
  })
}

test "a preview or a hold can be enough to survive" with scenarios {
  with_tool(() => {
    write_file("game", "well 4 x 4\npieces JL\ndeal any\npreview 1\n")
    expect run_command("solve game") == printing(report(yes, 2071, 9, 209, 27))

    write_file("game", "well 4 x 4\npieces OSZ\ndeal bag\nhold\n")
    expect run_command("solve game") == printing(report(yes, 1724, 8, 114, 33))
  })
}

test "a dealer's number counts the pieces that drop, and the rounds count deals" with scenarios {
  with_tool(() => {
    write_file("game", "well 4 x 4\npieces IOTSZJL\ndeal any\npreview 1\nhold\n")
    expect run_command("solve game --out saved")
      == printing(report(no_within("5 pieces"), 144_593, 9, 0, 113))

    expect run_command("check game saved")
      == printing(approval("113 states", no_within("5 pieces")))
  })
}

test "a game may have just as many states as the limit, and no more" with scenarios {
  with_tool(() => {
    write_file(
      "game",
      "well 4 x 4\npiece V #./##\npiece g #.#\npiece d ##\nno turning\ndeal no-repeat\n",
    )
    expect run_command("solve game --max-states 4127")
      == printing(report(no_within("4 pieces"), 4127, 5, 0, 21))
    expect run_command("solve game --max-states 4126")
      == refusal(4, "undecided: more than 4,126 states can be reached")
  })
}

test "solve says why it has no verdict" with scenarios {
  with_tool(() => {
    expect run_command("solve x") == refusal(2, "x: no such file or folder")
    expect run_command("solve empty") == refusal(2, "empty: there's no `well` line")
    expect run_command("solve misspelled")
      == refusal(2, "misspelled:2: {game_file.Problem.unknown_line.message}")
    expect run_command("solve squares --max-states 3")
      == refusal(4, "undecided: more than 3 states can be reached")
    expect run_command("solve squares --max-states 0").exit_code == 2
  })
}

test "a reader that goes away ends the tool with 141" with scenarios {
  with_tool(() => {
    process = start_command("solve squares")
    process.close_output()
    expect process.wait_for_exit(1m) == 141
  })
}

// Reading a game.

test "a piece that's drawn over several lines is refused" with scenarios {
  with_tool(() => {
    message = "a piece is drawn on one line, with its rows joined by `/`, as in .##/##."
    write_file("game", "well 3 x 6\npiece O ##\n        ##\ndeal any\n")
    expect run_command("solve game") == refusal(2, "game:3: {message}")

    write_file("game", "well 4 x 4\ndeal any\npiece V #./##\npiece L #.\n#./##\n")
    expect run_command("solve game") == refusal(2, "game:5: {message}")
  })
}

test "a line of # is a comment unless it comes straight after a piece" with scenarios {
  with_tool(() => {
    write_file(
      "game",
      "####\nwell 3 x 6\npiece O ##/##\n\n####\npiece S .##/##.\n# and the long one\npieces I\n#\ndeal any\n",
    )

    expect run_command("solve game") == printing(report(no_within("4 pieces"), 791, 4, 0, 15))
  })
}

test "a game whose queue and hold don't fit in the word is refused" with scenarios {
  with_tool(() => {
    write_file("game", "well 4 x 15\npieces IOTSZJL\ndeal any\npreview 1\nhold\n")
    expect run_command("solve game") == refusal(
      2,
      "game: the queue and the hold don't fit in 64 bits with the well's cells and the dealer's memory",
    )
  })
}

test "mercy above the well is refused" with scenarios {
  with_tool(() => {
    write_file("game", "well 4 x 4\nmercy S above 5\npieces IOS\ndeal any\n")
    expect run_command("solve game")
      == refusal(2, "game:2: mercy's number is from 0 to the well's height")
  })
}

// Saving a strategy.

test "a survival strategy is saved, and passes the check" with scenarios {
  with_tool(() => {
    expect run_command("solve squares -o saved") == printing(squares_solved)
    expect read_file("saved") == squares_strategy
    expect run_command("check squares saved") == printing(approval("2 states", yes))
  })
}

test "a dealer's strategy is saved, and passes the check" with scenarios {
  with_tool(() => {
    expect run_command("solve cramped --out saved") == printing(cramped_solved)
    expect (read_file("saved") else "").lines().sorted() == [
      "at ##./##. - deal O within 1",
      "at - - deal O within 2",
      "at .##/.## - deal O within 1",
      "dealer strategy",
    ]

    expect run_command("check cramped saved")
      == printing(approval("3 states", no_within("2 pieces")))
  })
}

test "a long strategy is saved and checked, and a flaw in it is reported" with scenarios {
  set_time_limit(120s)
  with_tool(() => {
    write_file("tower", tower)
    expect run_command("solve tower -o saved").stdout.ends_with("strategy's states: 65,535\n")
    expect run_command("check tower saved")
      == printing(approval("65,535 states", no_within("16 pieces")))

    text = read_file("saved") else panic("it was saved")
    expect text.size >= least_ledger_bytes
    write_file("hasty", text.replace("within 16", "within 15"))
    expect run_command("check tower hasty")
      == refusal(1, "hasty: at - -, piece d: the game can last longer than is stated")

    write_file("twice", "{text}at - - deal d within 16\n")
    expect run_command("check tower twice")
      == refusal(2, "twice:65537: this state has been listed already")
    expect run_command("solve tower -o x/saved").stderr == "well: x/saved: no such file or folder\n"
  })
}

test "a strategy isn't saved over its game, or lost without a word" with scenarios {
  with_tool(() => {
    expect run_command("solve squares -o ./squares") == refusal(2, "--out would overwrite the game")
    expect run_command("solve squares -o x/saved")
      == CommandResult { ..refusal(3, "x/saved: no such file or folder"), stdout: squares_solved }
  })
}

test "a game is left as it was if --out names it" with scenarios {
  with_tool(() => {
    write_file("game", zigzags)
    expect run_command("solve game --out ./game") == refusal(2, "--out would overwrite the game")
    expect read_file("game") == zigzags
  })
}

test "the strategy is saved even if the verdict's reader has gone away" with scenarios {
  with_tool(() => {
    write_file("saved", "old")
    process = start_command("solve squares -o saved")
    process.close_output()
    expect process.wait_for_exit(1m) == 141
    expect read_file("saved") == squares_strategy
  })
}

test "whatever fails, the saved strategy is the old one or the new one" with scenarios {
  with_tool(() => {
    write_file("saved", "old")
    check_all_or_nothing("solve squares -o saved")
  })
}

test "two commands on one file act as if one ran after the other" with scenarios {
  with_tool(() => {
    write_file("saved", "old")
    check_concurrent(
      "solve squares -o saved",
      each("solve cramped -o saved", "check squares saved"),
    )
  })
}

// A listed strategy and a ledger have different writers.
test "a signal during a save leaves the old file or the new one, and no other" with scenarios {
  set_time_limit(120s)
  (game, signal) = (each("squares", "tower"), each(unix.SignalKind.int, :term, :hup))
  with_tool(() => {
    write_file("tower", tower)
    began = Clock.monotonic()
    expect run_command("solve {game} -o saved").exit_code == 0
    (length, whole, names) = (Clock.monotonic() - began, read_file("saved"), file_names())
    for tenths in 0..10 {
      write_file("saved", "old")
      process = start_command("solve {game} -o saved")
      _ = tasks.sleep(length * tenths / 10)
      if process.exit_code() is not none { break }
      process.signal(signal)
      expect process.wait_for_exit(2s) == Int(signal.exit_code()) and process.stderr() == ""
      expect read_file("saved") == "old" or read_file("saved") == whole
      expect file_names() == names
    }
  })
}

fn file_names() -> List<Text> {
  var names = List<Text>()
  main_host().edit_disk(disk => { names = disk.files.keys().sorted() })
  names
}

// Checking a strategy.

test "check says what's wrong with a strategy" with scenarios {
  with_tool(() => {
    write_file("short", "survival strategy\nat - - answer O:0,0\n")
    expect run_command("check squares short")
      == refusal(1, "short: at - -, piece O: a placement leads to a state that isn't listed")

    write_file("bare", "dealer strategy\n")
    expect run_command("check squares bare") == refusal(1, "bare: at - -: the start isn't listed")

    write_file("wide", "survival strategy\n\nat - - answer O:0,2\n")
    expect run_command("check cramped wide")
      == refusal(2, "wide:3: the piece has no such placement")
    expect run_command("check squares empty")
      == refusal(2, "empty: expected `survival strategy` or `dealer strategy`")
    expect run_command("check squares x") == refusal(2, "x: no such file or folder")
  })
}

test "check reads every line, however a file begins and ends" with scenarios {
  (mark, newline, ending) =
    (each("", "\u{feff}"), each("\n", "\r\n"), each("", "\n", "\n# The end."))
  comment = "#".repeat(each(1, 200_000))
  lines = ["survival strategy", comment, "at - - answer O:0,0", "at ##../##.. - answer O:0,2"]
  text = "{mark}{lines.join(newline)}{ending}"
  with_tool(() => {
    write_file("right", text)
    expect run_command("check squares right").stdout
      .starts_with("The strategy holds in its 2 states.")

    write_file("wrong", text.replace("O:0,2", "O:0,3"))
    expect run_command("check squares wrong")
      == refusal(2, "wrong:4: the piece has no such placement")
  })
}

test "a state is listed twice even if it's drawn another way" with scenarios {
  with_tool(() => {
    write_file("game", zigzags)
    write_file(
      "twice",
      "dealer strategy\nat - - deal S within 2\nat #./.# - deal S within 1\nat ../#./.# - deal S within 1\n",
    )

    expect run_command("check game twice")
      == refusal(2, "twice:4: this state has been listed already")
  })
}

test "a dealer's number may stay the same after a wait or a hold" with scenarios {
  with_tool(() => {
    write_file("game", "well 2 x 2\npieces IO\ndeal cycle OOI\npreview 2\nhold\n")
    write_file(
      "strategy",
      """
        dealer strategy
        at - 0 next - held - deal O within 5
        at - 1 next O held - deal O within 5
        at - 2 next OO held - deal I within 5
        at - 0 next OI held - deal O within 4
        at - 0 next OI held O deal O within 5
        at - 1 next IO held - deal O within 3
        at - 1 next IO held O deal O within 4
        at - 2 next OO held I deal I within 3
        at - 0 next OI held I deal O within 2
        at - 1 next IO held I deal O within 1

        """,
    )

    expect run_command("check game strategy")
      == printing(approval("10 states", no_within("5 pieces")))
  })
}

test "a dealer's strategy has to cover the hold, and to list it" with scenarios {
  with_tool(() => {
    write_file("game", "well 2 x 2\npieces IO\ndeal any\nhold\n")
    write_file("short", "dealer strategy\nat - - held - deal I within 1\n")
    expect run_command("check game short")
      == refusal(1, "short: at - - held -, piece I: a placement leads to a state that isn't listed")

    write_file("bare", "dealer strategy\nat - - deal I within 1\n")
    expect run_command("check game bare")
      == refusal(2, "bare:2: expected `at STACK MEMORY held NAME deal NAME within COUNT`")
  })
}

test "check and show accept a dealer's number that's larger than it need be" with scenarios {
  with_tool(() => {
    write_file("game", zigzags)
    write_file(
      "loose",
      "\u{feff}dealer strategy\r\n# By hand.\r\n\r\nat #./.# - deal S within 1\r\nat - - deal S within 600\r\n",
    )

    expect run_command("check game loose")
      == printing(approval("2 states", no_within("600 pieces")))
    expect run_command("show game loose") == CommandResult {
      stdout: """
        1: S    2: S!
        |SS .|  | . .|
        >SSSS<  |[] .|
        | .SS|  | .[]|
        +----+  +----+

        The last piece fits nowhere.

        """,
    }
  })
}

// Showing a game.

test "show draws a game, if the strategy holds" with scenarios {
  with_tool(() => {
    _ = run_command("solve squares -o forever")
    expect run_command("show squares forever --pieces 3").stdout == """
      1: O        2: O        3: O
      |OOOO . .|  >[][]OOOO<  |OOOO . .|
      |OOOO . .|  >[][]OOOO<  |OOOO . .|
      +--------+  +--------+  +--------+

      And so on, forever.

      """

    _ = run_command("solve cramped -o doomed")
    expect run_command("show cramped doomed").stdout == """
      1: O      2: O!
      |OOOO .|  |[][] .|
      |OOOO .|  |[][] .|
      +------+  +------+

      The last piece fits nowhere.

      """

    write_file("bare", "dealer strategy\n")
    expect run_command("show squares bare") == refusal(1, "bare: at - -: the start isn't listed")
  })
}

test "show draws each piece that drops, with the queue and the hold" with scenarios {
  with_tool(() => {
    write_file("game", "well 4 x 2\npieces IO\ndeal cycle OI\npreview 1\nhold\n")
    write_file(
      "strategy",
      """
        survival strategy
        at - 0 next - held - answer O:wait
        at - 1 next O held - answer I:0,0
        at ##../##.. 0 next I held - answer O:hold
        at ##../##.. 1 next O held I answer I:0,2
        at - 0 next I held I answer O:0,0
        at - 1 next O held I answer I:hold,0,0
        at - 0 next I held O answer O:0,0
        at - 1 next O held O answer I:0,0
        at ##../##.. 0 next I held O answer O:hold,0,2

        """,
    )

    expect run_command("show game strategy --pieces 7") == CommandResult {
      stdout: """
        1: O        2: O        3: I        4: I        5: I        6: O
        |OOOO . .|  >[][]OOOO<  | . . . .|  | . . . .|  | . . . .|  |OOOO . .|
        |OOOO . .|  >[][]OOOO<  >IIIIIIII<  >IIIIIIII<  >IIIIIIII<  |OOOO . .|
        +--------+  +--------+  +--------+  +--------+  +--------+  +--------+
        next I      next I      next O      next I      next O      next I
        held -      held I      held I      held O      held O      held O

        7: O
        >[][]OOOO<
        >[][]OOOO<
        +--------+
        next O
        held I

        And so on, forever.

        """,
    }
  })
}

// What mercy keeps back.

test "mercy can be enough to survive" with scenarios {
  with_tool(() => {
    write_file("game", "well 4 x 6\npieces IOTSZJL\ndeal any\nmercy SZOJL above 3\n")
    expect run_command("solve game") == printing(report(yes, 120_549, 6, 19_404, 2687))
  })
}

test "mercy goes with the dealer's rule, and doesn't spare what's in the queue" with scenarios {
  with_tool(() => {
    write_file("game", "mercy SZO above 2\nwell 4 x 5\npieces IOTSZJL\ndeal no-repeat\n")
    expect run_command("solve game") == printing(report(no_within("6 pieces"), 52_817, 7, 0, 90))

    write_file("game", "well 2 x 5\npieces ITL\ndeal bag\nmercy T above 2\n")
    expect run_command("solve game") == printing(report(no_within("8 pieces"), 28, 10, 0, 14))

    write_file("game", "well 4 x 2\npieces IO\ndeal any\npreview 1\nmercy I above 0\n")
    expect run_command("solve game") == printing(report(no_within("2 pieces"), 9, 3, 0, 5))
  })
}

test "solve, check and show agree on where a piece needs no answer" with scenarios {
  strategy = "survival strategy\nat - - answer I:0,0 O:0,0\nat ##../##.. - answer O:0,2\n"
  with_tool(() => {
    write_file("game", "well 4 x 2\npieces IO\ndeal any\nmercy I above 1\n")
    expect run_command("solve game --out saved").exit_code == 0
    expect read_file("saved") == strategy
    expect run_command("check game saved") == printing(approval("2 states", yes))

    shown = run_command("show game saved --pieces 200")
    expect shown.exit_code == 0 and shown.stdout.contains("IIIIIIII")

    write_file("game", "well 4 x 2\npieces IO\ndeal any\nmercy I above 2\n")
    expect run_command("{each("check", "show")} game saved")
      == refusal(1, "saved: at ##../##.. -, piece I: a piece that may be offered has no answer")
  })
}

test "a dealer's strategy has a flaw if it deals what mercy keeps back" with scenarios {
  with_tool(() => {
    write_file("game", "well 4 x 2\npieces IO\ndeal any\nmercy I above 1\n")
    write_file(
      "harsh",
      """
        dealer strategy
        at - - deal O within 2
        at ##../##.. - deal I within 1
        at .##./.##. - deal I within 1
        at ..##/..## - deal I within 1

        """,
    )

    expect run_command("{each("check", "show")} game harsh")
      == refusal(1, "harsh: at ##../##.. -, piece I: the dealer may not offer this piece")
  })
}

// The line about mercy.

test "solve and check print the line about mercy if it gave way" with scenarios {
  with_tool(() => {
    write_file("game", "well 4 x 2\npieces IO\ndeal bag\nmercy I above 0\n")
    expect run_command("solve game --out saved")
      == printing(report(no_within("2 pieces"), 9, 5, 0, 4) + gave_way)

    expect run_command("check game saved")
      == printing(approval("4 states", no_within("2 pieces")) + gave_way)

    shown = run_command("show game saved")
    expect shown.exit_code == 0 and shown.stdout.ends_with("The last piece fits nowhere.\n")
  })
}

test "there's no line about mercy if the dealer deals no spared piece, or if the player survives"
    with scenarios {
  with_tool(() => {
    write_file("game", "well 4 x 4\npieces IOTSZJL\ndeal bag\nmercy SZ above 2\n")
    expect run_command("solve game") == printing(report(no_within("4 pieces"), 126_152, 7, 0, 39))

    write_file("game", "well 4 x 4\npieces IO\ndeal cycle OIO\nmercy IO above 0\n")
    expect run_command("solve game") == printing(report(yes, 28, 2, 11, 3))
  })
}

test "the line about mercy is printed even if the save fails" with scenarios {
  with_tool(() => {
    write_file("game", "well 4 x 2\npieces IO\ndeal cycle OI\nmercy I above 1\n")
    expect run_command("solve game --out missing/saved") == CommandResult {
      ..refusal(3, "missing/saved: no such file or folder"),
      stdout: report(no_within("2 pieces"), 4, 2, 0, 4) + gave_way,
    }
  })
}

// The bar fits nowhere, so the game never gets past the start.
test "check prints the line about mercy even for a state that the strategy never gets to"
    with scenarios {
  (stack, note) = each(("#.", ""), ("#./#.", gave_way))
  with_tool(() => {
    write_file("game", "well 2 x 2\npieces I\ndeal any\nmercy I above 1\n")
    write_file("spare", "dealer strategy\nat - - deal I within 1\nat {stack} - deal I within 1\n")
    expect run_command("check game spare")
      == printing(approval("2 states", no_within("1 piece")) + note)
  })
}

test "solve and check print the line about mercy for a long strategy" with scenarios {
  set_time_limit(120s)
  (above, note) = each((14, gave_way), (15, ""))
  with_tool(() => {
    write_file("tower", "{tower}mercy d above {above}\n")
    expect run_command("solve tower -o saved").stdout.ends_with("states: 65,535\n{note}")
    expect run_command("check tower saved").stdout.ends_with("within 16 pieces.\n{note}")
  })
}

test "solve prints the line about mercy for a long cycle" with scenarios {
  set_time_limit(120s)
  with_tool(() => {
    cycle = long_cycle.lines().join("")
    write_file("game", "well 4 x 5\npieces IOTSZJL\nmercy S above 2\ndeal cycle {cycle}\n")
    expect run_command("solve game")
      == printing(report(no_within("1,028 pieces"), 1_444_207, 1028, 0, 1_444_207) + gave_way)
  })
}

const long_cycle = """
  LIJOLILZLLOTZOOOLLJOLSOSTISTSLZTLLSLIIOLZJTSLIIISJSTSOLTOTJTLTSILJSISTJLJTILLOSSLIIJSSJZZOIITZTT
  ZZZTJJLLIZTTSOOLTLZTTZZTIOLJIJZTLIITJSSLTJIJOZJZZSJTOSSISSOZJTLLZTOIOLILZJIZOZJJSLOOLITTLTSSSSSZ
  STLLOLITLOZLZSISSJTJTZJOLSSLSSOOJSZZZTLSOLLILZOZLOZOOLLZJTTZJZSZTJLJTTLTZIIOZOZIZZOOOSOOJLOSZLSS
  JJZZJIJOTTSZZTTZLTIJLJZTILSIZITZJTOTJIITLLLISOZJSZZSTOJLLLJZSIJOLLOLJJIOOLOSJTZZTLZJJZOLLITOIZSI
  SZIZZJLLTITOJTSJSLZZOOZSZLZJTIOLOIILOITIJZTJIJZJILLSTSZSSLZTLJISTTTJZOIOTSSTSTLOTZJTZOILIJITSLJT
  IJJLIZZLJJJILZLOSLLZLIIOLZTLSOLJLJSLIIOLIJSIOJTLIZJOOZOZLTOLIJTJTLZZIZOZTOIOIOSLJTLTTSZSZOOTSOSI
  TSZOZSLITJLJLSOOZZTOLTOJJZJZZTOLIJTJLJILOOLJOJOZJIOIILITJISJLJIIJSSZJOLTLIIZJZILLLZISOOSJZLTIJLS
  OZOTZJJITSTIOSZLOSOIOTJTLJTLOISZZIIZLSJOOSLISZIJOJZIOTIJTIOZSSOOOSIILLILTSSITTSSTSIZZOSSSOSSLLJT
  STZJJLJJSOTSSSILTTJTJISISJOZJTOZLLLLTJJSLIJZOIZITLJTSOJSZOLOZLLISJSOOTZSJOZLTTTIOJTOJITOTIZOZIJI
  JOSZISZTJSIJLOOZZSOSTSLSLLOSIOSIJZLJJTLOLLJJOJOOIJJSIIJZOLSILTSLLOLOIIOZOJTISIILIIOISZTSIOOZJLSO
  TTLZSSJZLSJLLOLSLLJJJLZOZZJZTJSOLZZJSSIZOZLZJIZLSZTZOSJSZOSZZOSSSOJZTLZTTTOOIIZTTTLLOZLJSJOJOJTL
  ITOSIOOIZJLSTZTITJOOTJTTOOLLJSTZSOZLZTLLZTOL
  """
