// Writes and reads a strategy as text, with a line for each state. README.md has the format.
part proofs/strategy_file

import io
import system
import ./dealer { Memory }
import ./game { Choice, Game, State, find_piece }
import ./game_file { is_comment }
import ./piece { PieceId, Placement }
import ./strategy { Answer, Answers, Strategy, Threat, Threats }
import ./strategy_text {
  Listing, Words, a_line_says_one_lot_of_answers, a_line_says_one_threat, adding_a_word,
  are_answers, ending_a_line, ends_a_line, is_answer, is_bag, is_dealer_text, is_memory, is_name,
  is_number, is_threat_line, is_word, joining_texts, more_of_a_dealer_text, one_line_is_a_list,
  one_more_line, one_word, say_answers, say_dealer, say_strategy, say_survival, say_threat,
  statement, statements,
}
import ./well { a_stack_has_a_drawing, has, same_cells_are_equal, word_bits }

pub table Problem | message: Str {
  no_heading      | "expected `survival strategy` or `dealer strategy`"
  not_answers     | "expected `at STACK MEMORY answer NAME:TURNS,COLUMN ...`"
  not_a_threat    | "expected `at STACK MEMORY deal NAME within COUNT`"
  bad_stack       | "the stack isn't a drawing that fits this game's well"
  bad_memory      | "this game's dealer can't have that memory"
  bad_count       | "the count is above 4,294,967,295"
  unknown_piece   | "this game has no such piece"
  no_placement    | "the piece has no such placement"
  repeated_state  | "this state has been listed already"
  repeated_answer | "a piece is answered twice"
}

// All that a writer has passed on, for claims. It isn't kept as the program runs.
pub type Sent = ProofOnly<List<u8>>

// Passes the text to `add`, a line at a time.
pub fn write<E>(game: Game, strategy: Strategy, add: fn([u8]) fails E) -> ignorable Sent {
  claim if succeeds { say_strategy(game, statements(result), strategy) }

  var line = "", sent: Sent = proof_only([])
  proof the_headings_read_back()
  match strategy {
    :survival(listed) => {
      send("survival strategy\n", add, edit sent)
      for at in 0..listed.size {
        invariant ends_a_line(sent)
          and say_survival(game, statements(sent), listed.entry_list()[..at])

        line.clear()
        write_answers(game, listed.key_at(at), listed.value_at(at), edit line)
        proof joining_texts(sent, line)
        send(line, add, edit sent)
      }
    }
    :dealer(listed) => {
      send("dealer strategy\n", add, edit sent)
      for at in 0..listed.size {
        invariant is_dealer_text(game, sent, listed.entry_list()[..at])

        line.clear()
        write_state(game, listed.key_at(at), edit line)
        write_threat(game, listed.value_at(at), edit line)
        spec listing = listed.entry_list()[at]
        proof {
          a_threat_reads_back(game, listing)
          one_line_is_a_list(game, line, listing)
          more_of_a_dealer_text(game, sent, listed.entry_list()[..at], line, [listing])
        }

        send(line, add, edit sent)
      }
    }
  }

  sent
}

// A writer calls `add` only through this.
pub inline fn send<E>(bytes: [u8], add: fn([u8]) fails E, edit sent: Sent) {
  add(bytes)
  sent = proof_only(sent + bytes)
}

pub fn write_state(game: Game, state: State, edit out: Text) {
  require game.can_hold(state)
  claim out == old out + state_text(game, state)

  out.add("at ")
  game.well.draw(state.stack, edit out)
  out.push(' ')
  match game.dealer.rule {
    :cycle(_) => out.add("{state.memory}")
    _ if state.memory == 0 => out.push('-')
    :no_repeat => out.push(game.pieces[Int(state.memory) - 1].name)
    :free | :bag => write_bag(game, state.memory, edit out)
  }
}

fn write_bag(game: Game, dealt: Memory, edit out: Text) {
  claim out == old out + bag_word(game, dealt, game.pieces.size)

  for id, piece in game.pieces {
    if (dealt >> id) & 1 == 1 { out.push(piece.name) }
  }
}

// Writes the rest of a line, after its state.
pub fn write_threat(game: Game, threat: Threat, edit out: Text) {
  require threat.piece < game.pieces.size
  claim out == old out + threat_text(game, threat)

  out.add(" deal ")
  out.push(game.pieces[threat.piece].name)
  out.add(" within {threat.within}\n")
}

// Writes a whole line.
fn write_answers(game: Game, state: State, answers: [Answer], edit line: Text) {
  require line.is_empty()
  require every at, answer in answers {
    every earlier in 0..at { answers[earlier].piece != answer.piece }
  }

  claim ends_a_line(line)
    and statements(line) is [words]
    and say_answers(game, words, state, answers)

  write_state(game, state, edit line)
  line.add(" answer")
  proof answers_begin(game, state)
  for at, answer in answers {
    piece = game.pieces[answer.piece]
    placement = piece.placements[answer.choice.placement else panic("every piece drops")]
    proof one_more_answer(game, line, state, answers, at)
    line.push(' ')
    line.push(piece.name)
    line.add(":{placement.turns},{placement.column}")
  }

  proof answers_end(game, line, state, answers)
  line.push('\n')
}

// A file may be too large to hold as text, so it's read a line at a time.
type Reader { strategy: Strategy? }

fn Reader.new() -> Reader {
  claim result.strategy is none

  Reader { strategy: none }
}

fn Reader.add_line(edit self, game: Game, line: [u8]) {
  claim every lines: List<Words> {
    if succeeds and (old self).has_read(game, lines) { @has_read(game, lines + statement(line)) }
  }

  claim if fails { not (old self).can_take(game, line) }

  if is_comment(line) { return }
  words = line.words().list()
  edit strategy = @strategy else {
    @strategy = read_heading(words)
    return
  }

  match edit strategy {
    :survival(listed) => add_answers(game, words, edit listed)
    :dealer(listed) => add_threat(game, words, edit listed)
  }
}

fn add_answers(game: Game, words: [[u8]], edit listed: Answers) {
  claim every lines: List<Words> {
    if succeeds and say_survival(game, lines, (old listed).entry_list()) {
      say_survival(game, lines + [words], listed.entry_list())
    }
  }

  claim if fails { not are_new_answers(game, words, old listed) }

  (state, answers) = read_answers(game, words)
  if listed.put(state, answers) is not none { fail Problem.repeated_state }
}

fn add_threat(game: Game, words: [[u8]], edit listed: Threats) {
  claim every lines: List<Words> {
    if succeeds and say_dealer(game, lines, (old listed).entry_list()) {
      say_dealer(game, lines + [words], listed.entry_list())
    }
  }

  claim if fails { not is_new_threat(game, words, old listed) }

  (state, threat) = read_threat(game, words)
  if listed.put(state, threat) is not none { fail Problem.repeated_state }
}

fn Reader.finish(take self) -> Strategy { (take @strategy) else fail Problem.no_heading }

// There's no line number if the fault is in the file as a whole.
pub data Mistake { problem: Problem, line_number: Int? = none }

const byte_order_mark: [u8] = [0xef, 0xbb, 0xbf]

// Reads a strategy from a file or a pipe.
pub fn load(game: Game, path: Path) -> Strategy {
  claim never uses files except [files.read]
  claim every contents: List<u8> {
    if succeeds and io.holds(path.display(), contents) { is_file_of(game, contents, result) }
  }

  var input = io.reader(path), reader = Reader.new(), line_number = 0, is_at_end = false
  skip_the_mark(edit input)
  spec first = input.position()
  spec var text: [u8] = []
  while not is_at_end {
    invariant input.name == path.display() and input.end == system.no_limit
    invariant reader.has_read(game, statements(text)) and (is_at_end or ends_a_line(text))
    invariant every contents: List<u8> {
      if io.holds(path.display(), contents) {
        first == mark_size(contents)
          and first <= input.position() <= contents.size
          and text == contents[first..input.position()]
          and (not is_at_end or input.position() == contents.size)
      }
    }

    size = buffer_a_line(edit input)
    line = input.buffered()[..size]
    is_at_end = line.last() != '\n'
    line_number += 1
    reader.add_line(game, line) catch problem { fail Mistake { problem, line_number } }
    proof one_more_line(text, line)
    spec text = text + line
    input.skip(size)
  }

  reader.finish() catch problem { fail Mistake { problem } }
}

fn skip_the_mark(edit input: io.Reader) {
  proved require input.position() == 0, input.end == system.no_limit, input.buffered().is_empty()
  claim input.name == old input.name and input.end == old input.end
  claim every contents: List<u8> {
    if succeeds and io.holds(input.name, contents) { input.position() == mark_size(contents) }
  }

  _ = input.fill(byte_order_mark.size)
  if input.buffered().starts_with(byte_order_mark) { input.skip(byte_order_mark.size) }
}

// Returns the size of the next line, with its newline unless the input ends first.
fn buffer_a_line(edit input: io.Reader) -> Size {
  proved require input.end == system.no_limit
  spec from = old input.position()
  claim input.name == old input.name and input.end == old input.end and input.position() == from
  claim if succeeds {
    result <= input.buffered().size and input.buffered()[..result].find_or_end('\n') >= result - 1
  }

  claim every contents: List<u8> {
    if succeeds and io.holds(input.name, contents) and from <= contents.size {
      contents.slice(from, from + result) == input.buffered()[..result]
        and (input.buffered()[..result].last() == '\n' or from + result == contents.size)
    }
  }

  var searched: Size = 0
  while input.fill(searched + 1) > searched {
    invariant input.name == old input.name and input.end == old input.end
    invariant searched <= input.buffered().size and not input.buffered()[..searched].has('\n')

    searched += input.buffered()[searched..].find_or_end('\n')
    if searched < input.buffered().size { return searched + 1 }
  }

  searched
}

// Whether the file says just this strategy, after any byte-order mark.
pub spec fn is_file_of(game: Game, contents: [u8], strategy: Strategy) -> Bool {
  say_strategy(game, statements(contents[mark_size(contents)..]), strategy)
}

spec fn mark_size(contents: [u8]) -> Int {
  if byte_order_mark.is_prefix_of(contents) { byte_order_mark.size } else { 0 }
}

// Reads a whole text, as `load` reads a file.
pub fn read(game: Game, text: [u8]) -> Strategy {
  claim if succeeds { say_strategy(game, statements(text), result) }
  claim if is_a_strategy(game, statements(text)) { succeeds }

  // So whatever `write` has written reads back.
  claim every written: Strategy {
    if say_strategy(game, statements(text), written) { succeeds and result == written }
  } by {
    a_text_says_one_strategy(game, statements(text), written, written)
    if succeeds {
      a_text_says_one_strategy(game, statements(text), result, written)
    }
  }

  var reader = Reader.new()
  lines = text.split('\n').list()
  prove statements(text) == lines.flat_map(line => statement(line)) by { unfold statements(text) }
  for at, line in lines {
    spec done = lines[..at].flat_map(each => statement(each))

    invariant reader.has_read(game, done)

    prove lines[..at + 1].flat_map(each => statement(each)) == done + statement(line)
    prove statements(text)
        == done + statement(line) + lines[at + 1..].flat_map(each => statement(each)) by {
      prove lines == lines[..at + 1] + lines[at + 1..]
    }

    proof the_next_line_fits(game, reader, done, line, statements(text))
    reader.add_line(game, line)
  }

  reader.finish()
}

// Reads the words of a line in a dealer's strategy.
pub fn read_threat(game: Game, words: [[u8]]) -> (State, Threat) {
  claim if succeeds { say_threat(game, words, result.0, result.1) }
  claim every line: Listing {
    if say_threat(game, words, line.key, line.value) { succeeds and result.0 == line.key }
  }

  ["at", stack, memory, "deal", name, "within", count] = words else fail Problem.not_a_threat
  state = read_state(game, stack, memory)
  number = count.parse_digits(10) else fail Problem.not_a_threat
  within = u32.of(number) else fail Problem.bad_count
  (state, Threat { piece: read_piece(game, name), within })
}

pub fn read_heading(words: [[u8]]) -> Strategy {
  match words {
    ["survival", "strategy"] => :survival(Map())
    ["dealer", "strategy"] => :dealer(Map())
    else => fail Problem.no_heading
  }
}

fn read_state(game: Game, stack: [u8], memory: [u8]) -> State {
  claim if succeeds {
    game.well.is_drawing(stack, result.stack) and is_memory(game, memory, result.memory)
  }

  claim every state: State {
    if game.well.is_drawing(stack, state.stack) and is_memory(game, memory, state.memory) {
      succeeds and result == state
    }
  }

  state = State {
    stack: game.well.read(stack) else fail Problem.bad_stack,
    memory: read_memory(game, memory),
  }

  if state.memory > game.dealer.last_memory() { fail Problem.bad_memory }
  state
}

fn read_memory(game: Game, text: [u8]) -> Memory {
  claim if succeeds and result <= game.dealer.last_memory() { is_memory(game, text, result) }
  claim every memory: Memory {
    if is_memory(game, text, memory) { succeeds and result == memory }
  }

  match game.dealer.rule {
    :cycle(_) => text.to_u64() else fail Problem.bad_memory
    _ if text == "-".bytes => 0
    :free => fail Problem.bad_memory
    :no_repeat => u64(read_piece(game, text)) + 1
    :bag => read_bag(game, text)
  }
}

fn read_bag(game: Game, text: [u8]) -> Memory {
  claim if succeeds { is_bag(game, text, result) }
  claim every memory: Memory {
    if is_bag(game, text, memory) { succeeds and result == memory }
  }

  var dealt: Memory = 0, is_repeated = false
  for at, name in text {
    invariant if is_repeated {
      not text.all_distinct(each => each)
    } else {
      is_bag(game, text[..at], dealt)
    }

    piece = read_piece(game, [name])
    proof if not is_repeated { one_more_name(game, text, at, dealt, piece) }
    is_repeated = is_repeated or (dealt >> piece) & 1 == 1
    dealt |= u64(1) << piece
  }

  if is_repeated { fail Problem.bad_memory }
  prove every memory: Memory {
    if is_bag(game, text, memory) { dealt == memory }
  } by {
    same_cells_are_equal(dealt, memory)
  }

  dealt
}

fn read_piece(game: Game, text: [u8]) -> PieceId {
  claim if succeeds { is_name(game, text, result) }
  claim every piece in 0..game.pieces.size {
    if is_name(game, text, piece) { succeeds and result == piece }
  }

  [name] = text else fail Problem.unknown_piece
  find_piece(game.pieces, name) else fail Problem.unknown_piece
}

// Reads the words of a line in a survival strategy.
fn read_answers(game: Game, words: [[u8]]) -> (State, List<Answer>) {
  claim if succeeds { say_answers(game, words, result.0, result.1) }
  claim every line: MapEntry<State, List<Answer>> {
    if say_answers(game, words, line.key, line.value) { succeeds and result.0 == line.key }
  }

  ["at", stack, memory, "answer", ..] = words else fail Problem.not_answers
  (read_state(game, stack, memory), read_each_answer(game, words[4..]))
}

fn read_each_answer(game: Game, words: [[u8]]) -> List<Answer> {
  claim if succeeds { are_answers(game, words, result) }
  claim every said: List<Answer> {
    if are_answers(game, words, said) { succeeds }
  }

  var answers = List<Answer>()
  for word in words {
    answer = read_answer(game, word)
    if answers.any(earlier => earlier.piece == answer.piece) { fail Problem.repeated_answer }
    answers.push(answer)
  }

  answers
}

fn read_answer(game: Game, word: [u8]) -> Answer {
  claim if succeeds { is_answer(game, word, result) }
  claim every answer: Answer {
    if is_answer(game, word, answer) { succeeds and result == answer }
  }

  (name, some(place)) = word.cut(':') else fail Problem.not_answers
  (turns_text, some(column_text)) = place.cut(',') else fail Problem.not_answers
  turns = turns_text.parse_digits(10) else fail Problem.not_answers
  column = column_text.parse_digits(10) else fail Problem.not_answers
  piece = read_piece(game, name)
  placement = game.pieces[piece].placements.find_where(each => {
    each.turns == turns and each.column == column
  })

  Answer { piece, choice: Choice { placement: u8(placement else fail Problem.no_placement) } }
}

// A list of lines that's as long as a proof needs.
pub spec data Listings { all: List<Listing> }

// Whether the statements are a strategy's heading and lines, with no state listed twice.
pub spec fn is_a_strategy(game: Game, lines: [Words]) -> Bool {
  (any listed: Listings {
    say_dealer(game, lines, listed.all) and listed.all.all_distinct(entry => entry.key)
  })
    or any listed: List<MapEntry<State, List<Answer>>> {
      say_survival(game, lines, listed) and listed.all_distinct(entry => entry.key)
    }
}

spec fn Reader.has_read(self, game: Game, lines: [Words]) -> Bool {
  if @strategy is some(strategy) { say_strategy(game, lines, strategy) } else { lines.is_empty() }
}

// Whether the line is one that may come next.
spec fn Reader.can_take(self, game: Game, line: [u8]) -> Bool {
  [words] = statement(line) else return true
  match @strategy {
    none => words is ["survival" | "dealer", "strategy"]
    some(:survival(listed)) => are_new_answers(game, words, listed)
    some(:dealer(listed)) => is_new_threat(game, words, listed)
  }
}

spec fn are_new_answers(game: Game, words: Words, listed: Answers) -> Bool {
  any line: MapEntry<State, List<Answer>> {
    say_answers(game, words, line.key, line.value) and not listed.has(line.key)
  }
}

spec fn is_new_threat(game: Game, words: Words, listed: Threats) -> Bool {
  any line: Listing {
    say_threat(game, words, line.key, line.value) and not listed.has(line.key)
  }
}

pub spec fn state_text(game: Game, state: State) -> [u8] {
  "at " + game.well.drawing(state.stack) + " " + memory_word(game, state.memory)
}

pub spec fn memory_word(game: Game, memory: Memory) -> [u8] {
  match game.dealer.rule {
    :cycle(_) => signed_decimal(memory)
    _ if memory == 0 => "-"
    :no_repeat => [game.pieces.get(memory - 1)?.name else '?']
    :free | :bag => bag_word(game, memory, game.pieces.size)
  }
}

// The names of those of the first few pieces that are in the set.
spec fn bag_word(game: Game, dealt: Memory, count: Int) -> [u8] {
  require count <= game.pieces.size

  if count <= 0 { return [] }
  bag_word(game, dealt, count - 1)
    + if has(dealt, count - 1) { [game.pieces[count - 1].name] } else { [] }
}

pub spec fn threat_text(game: Game, threat: Threat) -> [u8] {
  " deal "
    + [game.pieces.get(threat.piece)?.name else '?']
    + " within "
    + signed_decimal(threat.within)
    + "\n"
}
