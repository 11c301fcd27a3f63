// The command line, the files and the exit codes.
import cli
import io
import system
import ./game { Game, start }
import ./game_file
import ./removal { max_states }
import ./solver { Solution, StateLimit }
import ./strategy { Strategy }

// Decides whether a falling-block game can be survived forever.
data Options { command: Command }

type Command =
  | solve(game: cli.File, Solve)  // decide a game

data Solve {
  max_states: StateLimit = max_states,  // give up on a game with more states than this
}

Options is cli.Cli { command as "COMMAND" }
Solve is cli.Cli { max_states as "--max-states N" }

table Exit  | code: u8 {
  bad_input | 2
  too_large | 4
}

data Failure { exit: Exit, message: Text }

fn read_game(file: cli.File) -> Game {
  text = io.read_text(file.path()) catch e {
    fail Failure { exit: :bad_input, message: e.unquoted() }
  }

  game_file.read(text) catch mistake {
    fail mistake_in(file, mistake.line_number, mistake.problem.message)
  }
}

fn mistake_in(file: cli.File, line_number: Int?, message: Str) -> Failure {
  place = if line_number is some(number) { "{file.text()}:{number}" } else { "{file.text()}" }
  Failure { exit: :bad_input, message: "{place}: {message}" }
}

fn verdict(strategy: Strategy) -> Text {
  match strategy {
    :survival(_) => "Yes: this well can last forever."
    :dealer(threats) => {
      "No: the dealer can end the game within {Int(threats[start].within).with_noun("piece", "pieces")}."
    }
  }
}

fn print_solution(solution: Solution) {
  Console.print(verdict(solution.strategy))
  Console.print("reachable states:  {solution.reachable_count.with_commas()}")
  Console.print("rounds of removal: {solution.round_count.with_commas()}")
  Console.print("safe states:       {solution.safe_count.with_commas()}")
  Console.print("strategy's states: {solution.strategy.state_count().with_commas()}")
}

fn solve(file: cli.File, options: Solve) {
  game = read_game(file)
  solution = solver.solve(game, options.max_states) catch e {
    fail Failure {
      exit: :too_large,
      message: "undecided: more than {e.limit.with_commas()} states can be reached",
    }
  }

  print_solution(solution)
}

fn run(command: Command) {
  match command {
    :solve(game, options) => solve(game, options)
  }
}

fn main() -> u8 {
  options = cli.read<Options>("well") catch e { return cli.report(e) }
  run(options.command) catch failure {
    return io.report(failure.exit.code, "well: {system.unquoted_line(failure.message)}")
  }

  0
}
