// The plain reader: reads a strategy from text, which has a line for each state. README.md has the
// format.
part proofs/strategy_reader

import io
import system
import ./dealer { Memory }
import ./game { Choice, Game, State, find_piece }
import ./game_file { is_comment }
import ./hand { Hand, a_hand_is_its_pieces, empty_hand }
import ./piece { PieceId, Placement }
import ./strategy { Answer, Answers, Strategy, Threat, Threats }
import ./strategy_text {
  Listing, Listings, Words, a_text_says_one_strategy, is_a_strategy, a_line_says_one_lot_of_answers,
  a_line_says_one_threat, are_answers, are_names, ends_a_line, is_answer, is_bag, is_memory,
  is_move, is_name, is_place, one_more_line, say_answers, say_dealer, say_state, say_strategy,
  say_survival, say_threat, state_size, statement, statements,
}
import ./well { has, same_cells_are_equal }

pub table Problem | message: Str {
  no_heading      | "expected `survival strategy` or `dealer strategy`"
  not_answers     | "expected `at STACK MEMORY answer NAME:TURNS,COLUMN ...`"
  not_a_threat    | "expected `at STACK MEMORY deal NAME within COUNT`"
  bad_stack       | "the stack isn't a drawing that fits this game's well"
  bad_memory      | "this game's dealer can't have that memory"
  long_queue      | "the queue is longer than this game's preview"
  bad_count       | "the count is above 4,294,967,295"
  unknown_piece   | "this game has no such piece"
  no_placement    | "the piece has no such placement"
  not_allowed     | "the state doesn't allow this answer"
  repeated_state  | "this state has been listed already"
  repeated_answer | "a piece is answered twice"
}

// The message, with a line's form as it is in this game.
pub fn Problem.message_for(self, game: Game) -> Text {
  queue = if game.aids.preview > 0 { " next QUEUE" } else { "" }
  held = if game.aids.has_hold { " held NAME" } else { "" }
  @message.replace("MEMORY", "MEMORY{queue}{held}")
}

// A file may be too large to hold as text, so it's read a line at a time.
type Reader { strategy: Strategy? }

fn Reader.new() -> Reader {
  claim result.strategy is none

  Reader { strategy: none }
}

fn Reader.add_line(edit self, game: Game, line: [u8]) {
  claim every lines: List<Words> {
    if succeeds and (old self).has_read(game, lines) { @has_read(game, lines + statement(line)) }
  }

  claim if fails { not (old self).can_take(game, line) }

  if is_comment(line) { return }
  words = line.words().list()
  edit strategy = @strategy else {
    @strategy = read_heading(words)
    return
  }

  match edit strategy {
    :survival(listed) => add_answers(game, words, edit listed)
    :dealer(listed) => add_threat(game, words, edit listed)
  }
}

fn add_answers(game: Game, words: [[u8]], edit listed: Answers) {
  claim every lines: List<Words> {
    if succeeds and say_survival(game, lines, (old listed).entry_list()) {
      say_survival(game, lines + [words], listed.entry_list())
    }
  }

  claim if fails { not are_new_answers(game, words, old listed) }

  (state, answers) = read_answers(game, words)
  if listed.put(state, answers) is not none { fail Problem.repeated_state }
}

fn add_threat(game: Game, words: [[u8]], edit listed: Threats) {
  claim every lines: List<Words> {
    if succeeds and say_dealer(game, lines, (old listed).entry_list()) {
      say_dealer(game, lines + [words], listed.entry_list())
    }
  }

  claim if fails { not is_new_threat(game, words, old listed) }

  (state, threat) = read_threat(game, words)
  if listed.put(state, threat) is not none { fail Problem.repeated_state }
}

fn Reader.finish(take self) -> Strategy { (take @strategy) else fail Problem.no_heading }

// There's no line number if the fault is in the file as a whole.
pub data Mistake { problem: Problem, line_number: Int? = none }

const byte_order_mark: [u8] = [0xef, 0xbb, 0xbf]

// Reads a strategy from a file or a pipe.
pub fn load(game: Game, path: Path) -> Strategy {
  claim never uses files except [files.read]
  claim every contents: List<u8> {
    if succeeds and io.holds(path.display(), contents) { is_file_of(game, contents, result) }
  }

  var input = io.reader(path), reader = Reader.new(), line_number = 0, is_at_end = false
  skip_the_mark(edit input)
  spec first = input.position()
  spec var text: [u8] = []
  while not is_at_end {
    invariant input.name == path.display() and input.end == system.no_limit
    invariant reader.has_read(game, statements(text)) and (is_at_end or ends_a_line(text))
    invariant every contents: List<u8> {
      if io.holds(path.display(), contents) {
        first == mark_size(contents)
          and first <= input.position() <= contents.size
          and text == contents[first..input.position()]
          and (not is_at_end or input.position() == contents.size)
      }
    }

    size = buffer_a_line(edit input)
    line = input.buffered()[..size]
    is_at_end = line.last() != '\n'
    line_number += 1
    reader.add_line(game, line) catch problem { fail Mistake { problem, line_number } }
    proof one_more_line(text, line)
    spec text = text + line
    input.skip(size)
  }

  reader.finish() catch problem { fail Mistake { problem } }
}

fn skip_the_mark(edit input: io.Reader) {
  proved require input.position() == 0, input.end == system.no_limit, input.buffered().is_empty()
  claim input.name == old input.name and input.end == old input.end
  claim every contents: List<u8> {
    if succeeds and io.holds(input.name, contents) { input.position() == mark_size(contents) }
  }

  _ = input.fill(byte_order_mark.size)
  if input.buffered().starts_with(byte_order_mark) { input.skip(byte_order_mark.size) }
}

// Returns the size of the next line, with its newline unless the input ends first.
fn buffer_a_line(edit input: io.Reader) -> Size {
  proved require input.end == system.no_limit
  spec from = old input.position()
  claim input.name == old input.name and input.end == old input.end and input.position() == from
  claim if succeeds {
    result <= input.buffered().size and input.buffered()[..result].find_or_end('\n') >= result - 1
  }

  claim every contents: List<u8> {
    if succeeds and io.holds(input.name, contents) and from <= contents.size {
      contents.slice(from, from + result) == input.buffered()[..result]
        and (input.buffered()[..result].last() == '\n' or from + result == contents.size)
    }
  }

  var searched: Size = 0
  while input.fill(searched + 1) > searched {
    invariant input.name == old input.name and input.end == old input.end
    invariant searched <= input.buffered().size and not input.buffered()[..searched].has('\n')

    searched += input.buffered()[searched..].find_or_end('\n')
    if searched < input.buffered().size { return searched + 1 }
  }

  searched
}

// Whether the file says just this strategy, after any byte-order mark.
pub spec fn is_file_of(game: Game, contents: [u8], strategy: Strategy) -> Bool {
  say_strategy(game, statements(contents[mark_size(contents)..]), strategy)
}

spec fn mark_size(contents: [u8]) -> Int {
  if byte_order_mark.is_prefix_of(contents) { byte_order_mark.size } else { 0 }
}

// Reads a whole text, with the same Reader as `load`. The command never calls this, since a file
// may be too large to hold. It's here because it uses no file: claims can say through it that the
// Reader accepts every good text, as `the_plain_reader_agrees` does, and tests can give it a
// string.
pub fn read(game: Game, text: [u8]) -> Strategy {
  claim if succeeds { say_strategy(game, statements(text), result) }
  claim if is_a_strategy(game, statements(text)) { succeeds }

  // So whatever `write` has written reads back.
  claim every written: Strategy {
    if say_strategy(game, statements(text), written) { succeeds and result == written }
  } by {
    a_text_says_one_strategy(game, statements(text), written, written)
    if succeeds {
      a_text_says_one_strategy(game, statements(text), result, written)
    }
  }

  var reader = Reader.new()
  lines = text.split('\n').list()
  prove statements(text) == lines.flat_map(line => statement(line)) by { unfold statements(text) }
  for at, line in lines {
    spec done = lines[..at].flat_map(each => statement(each))

    invariant reader.has_read(game, done)

    prove lines[..at + 1].flat_map(each => statement(each)) == done + statement(line)
    prove statements(text)
        == done + statement(line) + lines[at + 1..].flat_map(each => statement(each)) by {
      prove lines == lines[..at + 1] + lines[at + 1..]
    }

    proof the_next_line_fits(game, reader, done, line, statements(text))
    reader.add_line(game, line)
  }

  reader.finish()
}

// Reads the words of a line in a dealer's strategy.
pub fn read_threat(game: Game, words: [[u8]]) -> (State, Threat) {
  claim if succeeds { say_threat(game, words, result.0, result.1) }
  claim every line: Listing {
    if say_threat(game, words, line.key, line.value) { succeeds and result.0 == line.key }
  }

  end = end_of_state(game, words) else fail Problem.not_a_threat
  ["deal", name, "within", count] = words[end..] else fail Problem.not_a_threat
  state = read_state(game, words[..end])
  number = count.parse_digits(10) else fail Problem.not_a_threat
  within = u32.of(number) else fail Problem.bad_count
  (state, Threat { piece: read_piece(game, name), within })
}

pub fn read_heading(words: [[u8]]) -> Strategy {
  match words {
    ["survival", "strategy"] => :survival(Map())
    ["dealer", "strategy"] => :dealer(Map())
    else => fail Problem.no_heading
  }
}

// Returns how many words the state takes, or none if they lack a label that this game's states
// have.
fn end_of_state(game: Game, words: [[u8]]) -> Size? {
  claim result == if has_labels(game, words) { state_size(game) } else { none }

  ["at", _, _, ..] = words else return none
  var end: Size = 3
  if game.aids.preview > 0 {
    ["next", _, ..] = words[end..] else return none
    end += 2
  }

  if game.aids.has_hold {
    ["held", _, ..] = words[end..] else return none
    end += 2
  }

  end
}

fn read_state(game: Game, words: [[u8]]) -> State {
  proved require has_labels(game, words), words.size == state_size(game)
  claim if succeeds { say_state(game, words, result) }
  claim every state: State {
    if say_state(game, words, state) { succeeds and result == state }
  } by {
    if succeeds { a_hand_is_its_pieces(result.hand, state.hand) }
  }

  stack = game.well.read(words[1]) else fail Problem.bad_stack
  memory = read_memory(game, words[2])
  if memory > game.dealer.last_memory() { fail Problem.bad_memory }
  var hand = if game.aids.preview > 0 { read_queue(game, words[4]) } else { empty_hand }
  if game.aids.has_hold and words[words.size - 1] != "-".bytes {
    hand = hand.with_held(read_piece(game, words[words.size - 1]))
  }

  State { stack, memory, hand }
}

// Returns a hand with this queue, and an empty hold.
fn read_queue(game: Game, text: [u8]) -> Hand {
  claim if succeeds {
    are_names(game, text, result.queue())
      and result.queue_size() <= game.aids.preview
      and result.held() is none
  }

  claim every hand: Hand {
    if are_names(game, text, hand.queue()) and hand.queue_size() <= game.aids.preview {
      succeeds and result.queue() == hand.queue()
    }
  }

  var queue = empty_hand
  if text == "-".bytes { return queue }
  if not 1 <= text.size <= game.aids.preview { fail Problem.long_queue }
  for at, name in text {
    invariant queue.held() is none and queue.queue_size() == at
    invariant at == 0 or are_names(game, text[..at], queue.queue())

    queue = queue.with_queued(read_piece(game, [name]))
  }

  queue
}

fn read_memory(game: Game, text: [u8]) -> Memory {
  claim if succeeds and result <= game.dealer.last_memory() { is_memory(game, text, result) }
  claim every memory: Memory {
    if is_memory(game, text, memory) { succeeds and result == memory }
  }

  match game.dealer.rule {
    :cycle(_) => text.to_u64() else fail Problem.bad_memory
    _ if text == "-".bytes => 0
    :free => fail Problem.bad_memory
    :no_repeat => u64(read_piece(game, text)) + 1
    :bag => read_bag(game, text)
  }
}

fn read_bag(game: Game, text: [u8]) -> Memory {
  claim if succeeds { is_bag(game, text, result) }
  claim every memory: Memory {
    if is_bag(game, text, memory) { succeeds and result == memory }
  }

  var dealt: Memory = 0, is_repeated = false
  for at, name in text {
    invariant if is_repeated {
      not text.all_distinct(each => each)
    } else {
      is_bag(game, text[..at], dealt)
    }

    piece = read_piece(game, [name])
    proof if not is_repeated { one_more_name(game, text, at, dealt, piece) }
    is_repeated = is_repeated or (dealt >> piece) & 1 == 1
    dealt |= u64(1) << piece
  }

  if is_repeated { fail Problem.bad_memory }
  prove every memory: Memory {
    if is_bag(game, text, memory) { dealt == memory }
  } by {
    same_cells_are_equal(dealt, memory)
  }

  dealt
}

fn read_piece(game: Game, text: [u8]) -> PieceId {
  claim if succeeds { is_name(game, text, result) }
  claim every piece in 0..game.pieces.size {
    if is_name(game, text, piece) { succeeds and result == piece }
  }

  [name] = text else fail Problem.unknown_piece
  find_piece(game.pieces, name) else fail Problem.unknown_piece
}

// Reads the words of a line in a survival strategy.
fn read_answers(game: Game, words: [[u8]]) -> (State, List<Answer>) {
  claim if succeeds { say_answers(game, words, result.0, result.1) }
  claim every line: MapEntry<State, List<Answer>> {
    if say_answers(game, words, line.key, line.value) { succeeds and result.0 == line.key }
  }

  end = end_of_state(game, words) else fail Problem.not_answers
  ["answer", ..] = words[end..] else fail Problem.not_answers
  state = read_state(game, words[..end])
  (state, read_each_answer(game, state.hand, words[end + 1..]))
}

fn read_each_answer(game: Game, hand: Hand, words: [[u8]]) -> List<Answer> {
  claim if succeeds { are_answers(game, hand, words, result) }
  claim every said: List<Answer> {
    if are_answers(game, hand, words, said) { succeeds }
  }

  var answers = List<Answer>()
  for word in words {
    answer = read_answer(game, hand, word)
    if answers.any(earlier => earlier.piece == answer.piece) { fail Problem.repeated_answer }
    answers.push(answer)
  }

  answers
}

fn read_answer(game: Game, hand: Hand, word: [u8]) -> Answer {
  claim if succeeds { is_answer(game, hand, word, result) }
  claim every answer: Answer {
    if is_answer(game, hand, word, answer) { succeeds and result == answer }
  }

  (name, some(move)) = word.cut(':') else fail Problem.not_answers
  (uses_hold, place) = read_move(move)
  piece = read_piece(game, name)
  turn = game.aids.turn(hand, piece, uses_hold) else fail Problem.not_allowed
  placement: u8? = match (turn.dropped, place) {
    (none, none) => none
    (some(dropped), some(named)) => find_placement(game.pieces[dropped].placements, named)
    else => fail Problem.not_allowed
  }

  Answer { piece, choice: Choice { uses_hold, placement } }
}

// A placement, as a file names it.
data Place { turns: Int, column: Int }

// Returns whether the move uses the hold, and where it drops a piece, if it does.
fn read_move(text: [u8]) -> (Bool, Place?) {
  claim every uses_hold: Bool {
    every dropped: Placement? {
      is_move(text, uses_hold, dropped)
        == (succeeds and result.0 == uses_hold and result.1 == place_of(dropped))
    }
  }

  if text == "wait".bytes { return (false, none) }
  if text == "hold".bytes { return (true, none) }
  if text.strip_prefix("hold,") is some(rest) {
    (true, read_place(rest))
  } else {
    (false, read_place(text))
  }
}

fn read_place(text: [u8]) -> Place {
  claim every placement: Placement {
    is_place(text, placement) == (succeeds and result == place_of(placement))
  }

  (turns, some(column)) = text.cut(',') else fail Problem.not_answers
  Place {
    turns: turns.parse_digits(10) else fail Problem.not_answers,
    column: column.parse_digits(10) else fail Problem.not_answers,
  }
}

fn find_placement(placements: [Placement], place: Place) -> u8 {
  number = placements.find_where(each => each.turns == place.turns and each.column == place.column)
  u8(number else fail Problem.no_placement)
}
