// These tests run the real main on a simulated machine.
import server/scenarios { CommandResult, run_command, start_command }

fn with_tool(scene: fn()) {
  files = [
    ("squares", "well 4 x 2\npieces O\ndeal any\n"),
    ("cramped", "well 3 x 2\npieces O\ndeal any\n"),
    ("misspelled", "well 4 x 2\npeices O\n"),
    ("empty", ""),
  ]

  scenarios.run(main, autostart: false, files: files.map(x => (x.0, x.1.bytes)), scene)
}

const squares_solved = """
  Yes: this well can last forever.
  reachable states:  4
  rounds of removal: 1
  safe states:       3
  strategy's states: 2

  """

const cramped_solved = """
  No: the dealer can end the game within 2 pieces.
  reachable states:  3
  rounds of removal: 2
  safe states:       0
  strategy's states: 3

  """

fn refusal(exit_code: u8, message: Str) -> CommandResult {
  CommandResult { exit_code, stderr: "well: {message}\n" }
}

test "solve prints a verdict" with scenarios {
  with_tool(() => {
    expect run_command("solve squares") == CommandResult { stdout: squares_solved }
    expect run_command("solve cramped") == CommandResult { stdout: cramped_solved }
    expect run_command("solve squares --max-states 4") == CommandResult { stdout: squares_solved }
  })
}

test "solve says why it has no verdict" with scenarios {
  with_tool(() => {
    expect run_command("solve x") == refusal(2, "x: no such file or folder")
    expect run_command("solve empty") == refusal(2, "empty: there's no `well` line")
    expect run_command("solve misspelled")
      == refusal(2, "misspelled:2: {game_file.Problem.unknown_line.message}")
    expect run_command("solve squares --max-states 3")
      == refusal(4, "undecided: more than 3 states can be reached")
    expect run_command("solve squares --max-states 0").exit_code == 2
  })
}

test "a reader that goes away ends the tool with 141" with scenarios {
  with_tool(() => {
    process = start_command("solve squares")
    process.close_output()
    expect process.wait_for_exit(1m) == 141
  })
}
