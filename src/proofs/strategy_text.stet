// A line says only one thing, and texts that are joined say what each does.
part of strategy_text

pub proof fn a_word_is_one_memory(game: Game, word: [u8], a: Memory, b: Memory) {
  claim if is_memory(game, word, a) and is_memory(game, word, b) { a == b }
}

proof fn a_line_says_one_state(game: Game, words: Words, a: State, b: State) {
  require say_state(game, words, a), say_state(game, words, b)
  claim a == b

  a_drawing_shows_one_stack(game.well, words[1], a.stack, b.stack)
  a_word_is_one_memory(game, words[2], a.memory, b.memory)
  a_hand_is_its_pieces(a.hand, b.hand)
}

pub proof fn a_line_says_one_threat(game: Game, words: Words, a: Listing, b: Listing) {
  require say_threat(game, words, a.key, a.value), say_threat(game, words, b.key, b.value)
  claim a == b

  a_line_says_one_state(game, words, a.key, b.key)
}

proof fn a_word_is_one_answer(game: Game, hand: Hand, word: [u8], a: Answer, b: Answer) {
  require is_answer(game, hand, word, a), is_answer(game, hand, word, b)
  claim a == b

  prove a.piece == b.piece and a.choice.uses_hold == b.choice.uses_hold
}

pub proof fn a_line_says_one_lot_of_answers(
  game: Game,
  words: Words,
  a: MapEntry<State, List<Answer>>,
  b: MapEntry<State, List<Answer>>,
) {
  require say_answers(game, words, a.key, a.value), say_answers(game, words, b.key, b.value)
  claim a == b

  a_line_says_one_state(game, words, a.key, b.key)
  prove every at, answer in a.value { answer == b.value[at] } by {
    a_word_is_one_answer(game, a.key.hand, words[state_size(game) + 1..][at], answer, b.value[at])
  }
}

// So the plain reader takes a text that says a strategy to be just that strategy.
pub proof fn a_text_says_one_strategy(game: Game, lines: [Words], a: Strategy, b: Strategy) {
  require say_strategy(game, lines, a), say_strategy(game, lines, b)
  claim a == b and is_a_strategy(game, lines)

  if a is :dealer(first) and b is :dealer(second) {
    prove every at, entry in first.entry_list() { entry == second.entry_list()[at] } by {
      a_line_says_one_threat(game, lines[at + 1], entry, second.entry_list()[at])
    }
  }

  if a is :survival(first) and b is :survival(second) {
    prove every at, entry in first.entry_list() { entry == second.entry_list()[at] } by {
      a_line_says_one_lot_of_answers(game, lines[at + 1], entry, second.entry_list()[at])
    }
  }
}

pub proof fn one_word(word: [u8]) {
  require is_word(word)
  claim word.word_list() == [word]
}

pub proof fn joining_words(a: [u8], space: u8, b: [u8]) {
  require space.is_space()
  decreases a.size
  claim (a + [space] + b).word_list() == a.word_list() + b.word_list()

  start = a.word_start(0)
  if start < a.size {
    end = a.word_end(start + 1)
    joining_words(a[end..], space, b)
  }
}

pub proof fn adding_a_word(text: [u8], word: [u8]) {
  require is_word(word), not text.has('\n')
  claim (text + " " + word).word_list() == text.word_list() + [word]
  claim not (text + " " + word).has('\n')
}

pub proof fn ending_a_line(line: [u8]) {
  require not line.has('\n')
  claim (line + "\n").word_list() == line.word_list()
  claim statements(line + "\n") == statement(line) and statements(line) == statement(line)

  joining_words(line, '\n', [])
  parts_join(line, '\n', [])
  unfold statements(line + "\n")
  unfold statements(line)
}

pub proof fn joining_texts(a: [u8], b: [u8]) {
  require ends_a_line(a) or b.is_empty()
  claim statements(a + b) == statements(a) + statements(b)

  ending_a_line([])
  if not a.is_empty() and not b.is_empty() {
    lines = a[..a.size - 1]
    prove a == lines + ['\n'] + []
  }
}

pub proof fn one_more_line(text: [u8], line: [u8]) {
  require ends_a_line(text), line.find_or_end('\n') >= line.size - 1
  claim statements(text + line) == statements(text) + statement(line)

  joining_texts(text, line)
  if line.last() == '\n' { ending_a_line(line[..line.size - 1]) } else { ending_a_line(line) }
}

pub proof fn a_drawing_is_a_word(game: Game, text: [u8], stack: Cells) {
  require game.well.is_drawing(text, stack)
  claim is_word(text)
}

pub proof fn one_line_is_a_list(game: Game, line: [u8], listing: Listing) {
  require is_threat_line(game, line, listing)
  claim is_threat_text(game, line, [listing])

  ending_a_line(line[..line.size - 1])
}

pub proof fn more_of_a_dealer_text(
  game: Game,
  text: [u8],
  listed: [Listing],
  more: [u8],
  added: [Listing],
) {
  require is_dealer_text(game, text, listed), is_threat_text(game, more, added)
  claim is_dealer_text(game, text + more, listed + added)

  joining_texts(text, more)
}

pub proof fn joining_threats(
  game: Game,
  lines: [Words],
  listed: [Listing],
  more: [Words],
  added: [Listing],
) {
  require say_threats(game, lines, listed), say_threats(game, more, added)
  claim say_threats(game, lines + more, listed + added)
}
