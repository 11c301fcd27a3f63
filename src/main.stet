// The command line, the files and the exit codes.
import cli
import io
import system
import ./game { Game, start }
import ./game_file
import ./ledger { Ledger }
import ./ledger_reader
import ./ledger_text { says_ledger }
import ./plan { Plan, a_plan_that_passes_is_right }
import ./removal { max_states }
import ./replay
import ./save { save_strategy }
import ./solution { Solution }
import ./solver { StateLimit }
import ./strategy { Flaw, Strategy, is_closed }
import ./strategy_reader { is_file_of }
import ./strategy_writer

// Decides whether a falling-block game can be survived forever.
data Options { command: Command }

type Command =
  | solve(game: cli.File, Solve)                    // decide a game
  | check(game: cli.File, strategy: cli.File)       // check that a strategy wins a game
  | show(game: cli.File, strategy: cli.File, Show)  // draw one game that follows a strategy

data Solve {
  out: cli.File?,                       // save the winner's strategy here
  max_states: StateLimit = max_states,  // give up on a game with more states than this
}

data Show {
  pieces: Size = 21,  // how many pieces to deal to a survival strategy
  seed: u64 = 1,      // chooses their order
}

Options is cli.Cli { command as "COMMAND" }
Solve is cli.Cli { out as "-o --out", max_states as "--max-states N" }
Show is cli.Cli { pieces as "--pieces N", seed as "--seed N" }

table Exit    | code: u8 {
  flawed      | 1
  bad_input   | 2
  not_saved   | 3
  too_large   | 4
  not_printed | 101
  unread      | 141
}

// That's about as many lines as the longest strategy that `solve` doesn't make into a ledger.
const least_ledger_bytes = 4_000_000

data Failure { exit: Exit, message: Text }

fn read_game(file: cli.File) -> Game {
  text = io.read_text(file.path()) catch e {
    fail Failure { exit: :bad_input, message: e.unquoted() }
  }

  game_file.read(text) catch mistake {
    fail mistake_in(file, mistake.line_number, mistake.problem.message)
  }
}

// Reads a strategy, and fails unless it wins the game.
fn read_winning_strategy(game: Game, file: cli.File) -> Strategy {
  claim if succeeds { is_closed(game, result) }
  claim every contents: List<u8> {
    if succeeds and io.holds(file.path().display(), contents) { is_file_of(game, contents, result) }
  }

  strategy = strategy_reader.load(game, file.path()) catch e {
    fail match e {
      strategy_reader.Mistake(mistake) =>
        mistake_in(file, mistake.line_number, mistake.problem.message_for(game))
      io.Error(error) => Failure { exit: :bad_input, message: error.unquoted() }
    }
  }

  if strategy.find_flaw(game) is some(flaw) {
    fail Failure { exit: :flawed, message: "{file.text()}: {describe(game, flaw)}" }
  }

  strategy
}

// A large file is first tried as a ledger. Whatever goes wrong with that, the plain reader and the
// plain check then have the last word, and say what's wrong.
fn read_winning_plan(game: Game, file: cli.File) -> Plan {
  claim never uses files except [files.read]
  claim if succeeds { result.passes(game) }

  // What passed is what the file says.
  claim every contents: List<u8> {
    if succeeds and io.holds(file.path().display(), contents) {
      match result {
        :listed(strategy) => is_file_of(game, contents, strategy)
        :paged(ledger) => says_ledger(game, contents, ledger)
      }
    }
  }

  if (read_large_ledger(game, file) catch _ { none }) is some(ledger) and ledger.surely_wins(game) {
    return :paged(ledger)
  }

  :listed(read_winning_strategy(game, file))
}

fn read_large_ledger(game: Game, file: cli.File) -> Ledger? {
  claim every contents: List<u8> {
    if succeeds
        and result is some(ledger)
        and ledger.is_laid_out()
        and io.holds(file.path().display(), contents) {
      says_ledger(game, contents, ledger)
    }
  }

  // A pipe can't be read twice, so it mustn't even be opened.
  stat = try io.stat(file.path())
  if stat.kind is not :file or stat.size < least_ledger_bytes { return none }
  ledger_reader.read(game, io.open(file.path()))
}

fn describe(game: Game, flaw: Flaw) -> Text {
  var place = ""
  strategy_writer.write_state(game, flaw.state, edit place)
  if flaw.piece is some(piece) { place.add(", piece {Char(game.pieces[piece].name)}") }
  "{place}: {flaw.problem.message}"
}

// This is asked before the search, which may take a while.
fn refuse_to_overwrite(game: cli.File, out: cli.File) {
  is_same = io.is_same_file(game.path(), out.path()) catch e { fail not_saved(e) }
  if is_same {
    fail Failure { exit: :bad_input, message: "--out would overwrite the game" }
  }
}

fn mistake_in(file: cli.File, line_number: Int?, message: Str) -> Failure {
  place = if line_number is some(number) { "{file.text()}:{number}" } else { "{file.text()}" }
  Failure { exit: :bad_input, message: "{place}: {message}" }
}

fn not_saved(error: io.Error) -> Failure { Failure { exit: :not_saved, message: error.unquoted() } }

fn lost_output(error: io.Error) -> Failure {
  exit: Exit = if error.reason is :closed { :unread } else { :not_printed }
  Failure { exit, message: error.unquoted() }
}

spec fn verdict_for(count: Int?) -> [u8] {
  pieces = count else return "Yes: this well can last forever."
  "No: the dealer can end the game within "
    + decimal_with_commas(pieces)
    + if pieces == 1 { " piece." } else { " pieces." }
}

// Whether the plan has passed its check, and the line says what the plan does, and that's true.
spec fn is_verdict(line: [u8], game: Game, plan: Plan) -> Bool {
  plan.passes(game)
    and line == verdict_for(plan.stated_count())
    and game.is_settled_by(plan.stated_count())
}

fn verdict(plan: Plan) -> Text {
  claim every game: Game {
    if plan.passes(game) { is_verdict(result, game, plan) }
  } by {
    a_plan_that_passes_is_right(game, plan)
  }

  count = plan.pieces_to_end() else return "Yes: this well can last forever."
  "No: the dealer can end the game within {count.with_noun("piece", "pieces")}."
}

const mercy_line = "Mercy gave way: the dealer's rule left nothing else to offer."

fn counts(solution: Solution) -> Text {
  """
    reachable states:  {solution.reachable_count.with_commas()}
    rounds of removal: {solution.round_count.with_commas()}
    safe states:       {solution.safe_count.with_commas()}
    strategy's states: {solution.plan.state_count().with_commas()}

    """
}

fn solve(file: cli.File, options: Solve) {
  // The first line is the verdict of the strategy that was checked, with the fewest pieces.
  claim before io.write_stdout(text) {
    last read_game(from) returned game
      and identical(from, file)
      and last solver.solve(_, _, _) returned solution
      and is_verdict(verdict_for(solution.plan.stated_count()), game, solution.plan)
      and (verdict_for(solution.plan.stated_count()) + "\n").is_prefix_of(text)
      and if solution.plan.stated_count() is some(count) { game.can_last(start, count - 1) }
  }

  // After the counts comes the line about mercy, just if the strategy deals a piece that's spared.
  claim before io.write_stdout(text) {
    last read_game(_) returned game
      and last solver.solve(_, _, _) returned solution
      and last counts(_) returned numbers
      and text
        == verdict_for(solution.plan.stated_count())
          + "\n"
          + numbers
          + if solution.plan.deals_a_spared_piece_spec(game) { mercy_line + "\n" } else { "" }
  }

  claim if succeeds { io.write_stdout returned _ }

  // What's saved is that same strategy.
  claim before save_strategy(solved, saved, _) {
    last read_game(_) returned game
      and identical(solved, game)
      and last solver.solve(_, _, _) returned solution
      and identical(saved, solution.plan)
  }

  claim if succeeds and options.out is not none { save_strategy returned _ }

  // It changes no file but the one that --out names, which was found not to be the game.
  claim never uses files except [files.read, save_strategy]
  claim before save_strategy(_, _, to) {
    options.out is some(out)
      and identical(to, out.path())
      and io.is_same_file(file.path(), out.path()) returned false
  }

  // Nothing comes between the search and the save. A print would end the program if its reader had
  // gone.
  claim Console.print never called
  claim before save_strategy(_, _, _) { io.with_stdout never called }
  claim after solver.solve(_, _, _) returned _ { options.out is none or save_strategy called }

  game = read_game(file)
  if options.out is some(out) { refuse_to_overwrite(file, out) }
  solution = solver.solve(game, options.max_states) catch e {
    fail Failure {
      exit: :too_large,
      message: "undecided: more than {e.limit.with_commas()} states can be reached",
    }
  }

  var report = "{verdict(solution.plan)}\n{counts(solution)}"
  if solution.plan.deals_a_spared_piece(game) { report.add("{mercy_line}\n") }

  // The strategy is saved even if the report is lost, so that failure has to wait.
  var unprinted: io.Error? = none
  io.write_stdout(report) catch e { unprinted = e }
  if options.out is some(out) {
    _ = save_strategy(game, solution.plan, out.path()) catch e { fail not_saved(e) }
  }

  if unprinted is some(e) { fail lost_output(e) }
}

fn check(game: Game, file: cli.File) {
  // It prints nothing unless the strategy has passed, and the second line is then its verdict.
  // The line about mercy follows just if the strategy deals a piece that's spared.
  claim before Console.print(line) {
    last read_winning_plan(_, from) returned plan
      and identical(from, file)
      and plan.passes(game)
      and (Console.print.calls.size != 1 or is_verdict(line, game, plan))
      and (Console.print.calls.size != 2 or line == mercy_line)
  }

  claim if succeeds {
    last read_winning_plan(_, _) returned plan
      and Console.print.calls.size == if plan.deals_a_spared_piece_spec(game) { 3 } else { 2 }
  }

  plan = read_winning_plan(game, file)
  Console.print("The strategy holds in its {plan.state_count().with_noun("state", "states")}.")
  Console.print(verdict(plan))
  if plan.deals_a_spared_piece(game) { Console.print(mercy_line) }
}

fn show(game: Game, file: cli.File, options: Show) {
  strategy = read_winning_strategy(game, file)
  io.with_stdout(add => replay.show(game, strategy, options.pieces, options.seed, add)) catch e {
    fail lost_output(e)
  }
}

fn run(command: Command) {
  match command {
    :solve(game, options) => solve(game, options)
    :check(game, strategy) => check(read_game(game), strategy)
    :show(game, strategy, options) => show(read_game(game), strategy, options)
  }
}

fn main() -> u8 {
  options = cli.read<Options>("well") catch e { return cli.report(e) }
  run(options.command) catch failure {
    // As is usual, a reader that has gone away gets no message.
    if failure.exit is :unread { return failure.exit.code }
    return io.report(failure.exit.code, "well: {system.unquoted_line(failure.message)}")
  }

  0
}
