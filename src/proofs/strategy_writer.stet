// The exact text that strategy_writer.stet makes, and the lemmas which show that it says what it
// should.
part of strategy_writer

pub spec fn state_text(game: Game, state: State) -> [u8] {
  "at "
    + game.well.drawing(state.stack)
    + " "
    + memory_word(game, state.memory)
    + hand_text(game, state.hand)
}

pub spec fn hand_text(game: Game, hand: Hand) -> [u8] {
  (if game.aids.preview > 0 { " next " + names_word(game, hand.queue()) } else { [] })
    + if game.aids.has_hold { " held " + names_word(game, one_or_none(hand.held())) } else { [] }
}

spec fn names_word(game: Game, pieces: [PieceId]) -> [u8] {
  if pieces.is_empty() { "-" } else { pieces.map(piece => game.pieces.get(piece)?.name else '?') }
}

pub spec fn memory_word(game: Game, memory: Memory) -> [u8] {
  match game.dealer.rule {
    :cycle(_) => signed_decimal(memory)
    _ if memory == 0 => "-"
    :no_repeat => [game.pieces.get(memory - 1)?.name else '?']
    :free | :bag => bag_word(game, memory, game.pieces.size)
  }
}

// The names of those of the first few pieces that are in the set.
spec fn bag_word(game: Game, dealt: Memory, count: Int) -> [u8] {
  require count <= game.pieces.size

  if count <= 0 { return [] }
  bag_word(game, dealt, count - 1)
    + if has(dealt, count - 1) { [game.pieces[count - 1].name] } else { [] }
}

pub spec fn threat_text(game: Game, threat: Threat) -> [u8] {
  " deal "
    + [game.pieces.get(threat.piece)?.name else '?']
    + " within "
    + signed_decimal(threat.within)
    + "\n"
}

// What's written reads back.

pub proof fn the_headings_read_back() {
  claim statements("survival strategy\n") is [["survival", "strategy"]]
  claim statements("dealer strategy\n") is [["dealer", "strategy"]]

  one_word("survival")
  one_word("dealer")
  adding_a_word("survival", "strategy")
  adding_a_word("dealer", "strategy")
  ending_a_line("survival strategy")
  ending_a_line("dealer strategy")
}

proof fn a_number_reads_back(number: Int) {
  require 0 <= number
  claim is_number(signed_decimal(number), number) and is_word(signed_decimal(number))
  claim not signed_decimal(number).has(',')
}

proof fn a_bag_has_its_names(game: Game, dealt: Memory, count: Int) {
  require 0 <= count <= game.pieces.size

  spec word = bag_word(game, dealt, count)
  claim word.all_distinct(name => name)
  claim every name in word {
    any id in 0..count { game.pieces[id].name == name }
  }

  claim every id, piece in game.pieces { word.has(piece.name) == (id < count and has(dealt, id)) }

  if count > 0 { a_bag_has_its_names(game, dealt, count - 1) }
}

pub proof fn a_memory_reads_back(game: Game, memory: Memory) {
  require memory <= game.dealer.last_memory()
  claim is_memory(game, memory_word(game, memory), memory) and is_word(memory_word(game, memory))

  if game.dealer.rule is :bag and memory != 0 {
    a_bag_has_its_names(game, memory, game.pieces.size)
  }
}

proof fn names_read_back(game: Game, pieces: [PieceId]) {
  require every piece in pieces { piece < game.pieces.size }
  claim are_names(game, names_word(game, pieces), pieces) and is_word(names_word(game, pieces))
}

proof fn a_label_reads_back(text: [u8], label: [u8], word: [u8]) {
  require is_word(label), is_word(word), not text.has('\n')
  claim (text + " " + label + " " + word).word_list() == text.word_list() + [label, word]
  claim not (text + " " + label + " " + word).has('\n')
}

proof fn a_state_reads_back(game: Game, state: State) {
  require game.can_hold(state)

  spec words = state_text(game, state).word_list()
  claim words.size == state_size(game) and say_state(game, words, state)
  claim not state_text(game, state).has('\n')

  (stack, memory) = (game.well.drawing(state.stack), memory_word(game, state.memory))
  (queue, held) =
    (names_word(game, state.hand.queue()), names_word(game, one_or_none(state.hand.held())))
  a_stack_has_a_drawing(game.well, state.stack)
  a_memory_reads_back(game, state.memory)
  names_read_back(game, state.hand.queue())
  names_read_back(game, one_or_none(state.hand.held()))
  one_word("at")
  a_label_reads_back("at", stack, memory)
  first = "at" + " " + stack + " " + memory
  a_label_reads_back(first, "next", queue)
  second = if game.aids.preview > 0 { first + " " + "next" + " " + queue } else { first }
  a_label_reads_back(second, "held", held)
  prove state_text(game, state)
    == if game.aids.has_hold { second + " " + "held" + " " + held } else { second }
}

pub proof fn a_threat_reads_back(game: Game, listing: Listing) {
  require game.can_hold(listing.key), listing.value.piece < game.pieces.size
  claim is_threat_line(
    game,
    state_text(game, listing.key) + threat_text(game, listing.value),
    listing,
  )

  (place, name, count) = (
    state_text(game, listing.key),
    [game.pieces[listing.value.piece].name],
    signed_decimal(listing.value.within),
  )
  a_state_reads_back(game, listing.key)
  a_number_reads_back(listing.value.within)
  adding_a_word(place, "deal")
  adding_a_word(place + " " + "deal", name)
  adding_a_word(place + " " + "deal" + " " + name, "within")
  adding_a_word(place + " " + "deal" + " " + name + " " + "within", count)
  line = place + " " + "deal" + " " + name + " " + "within" + " " + count
  ending_a_line(line)
  prove place + threat_text(game, listing.value) == line + "\n"
  words = line.word_list()
  prove words == place.word_list() + ["deal", name, "within", count]
  prove say_threat(game, words, listing.key, listing.value) by {
    unfold say_threat(game, words, listing.key, listing.value)
  }
}

spec fn move_word(uses_hold: Bool, dropped: Placement?) -> [u8] {
  placement = dropped else return if uses_hold { "hold" } else { "wait" }
  (if uses_hold { "hold," } else { "" }) + place_word(placement)
}

spec fn place_word(placement: Placement) -> [u8] {
  signed_decimal(placement.turns) + "," + signed_decimal(placement.column)
}

spec fn answer_word(game: Game, answer: Answer, step: Step) -> [u8] {
  require answer.piece < game.pieces.size

  [game.pieces[answer.piece].name] + ":" + move_word(answer.choice.uses_hold, step.placement)
}

// Whether the text is a line that says this, but for its newline.
spec fn has_answers(game: Game, line: [u8], state: State, answers: [Answer]) -> Bool {
  not line.has('\n') and say_answers(game, line.word_list(), state, answers)
}

proof fn answers_begin(game: Game, state: State) {
  require game.can_hold(state)
  claim has_answers(game, state_text(game, state) + " answer", state, [])

  a_state_reads_back(game, state)
  adding_a_word(state_text(game, state), "answer")
}

proof fn a_move_reads_back(uses_hold: Bool, dropped: Placement?) {
  claim is_move(move_word(uses_hold, dropped), uses_hold, dropped)
    and is_word(move_word(uses_hold, dropped))

  // A place is two numbers, and neither has a comma.
  if dropped is some(placement) {
    a_number_reads_back(placement.turns)
    a_number_reads_back(placement.column)
  }
}

proof fn an_answer_reads_back(game: Game, hand: Hand, answer: Answer, step: Step) {
  require answer.piece < game.pieces.size, game.step(hand, answer.piece, answer.choice) == step

  spec word = answer_word(game, answer, step)
  claim is_answer(game, hand, word, answer) and is_word(word)

  a_move_reads_back(answer.choice.uses_hold, step.placement)
}

proof fn one_more_answer(
  game: Game,
  line: [u8],
  state: State,
  answers: [Answer],
  at: Int,
  step: Step,
) {
  require 0 <= at < answers.size,
    has_answers(game, line, state, answers[..at]),
    answers.all_distinct(each => each.piece)

  spec answer = answers[at]

  require answer.piece < game.pieces.size,
    game.step(state.hand, answer.piece, answer.choice) == step

  spec word = answer_word(game, answer, step)
  claim has_answers(game, line + " " + word, state, answers[..at + 1])

  an_answer_reads_back(game, state.hand, answer, step)
  adding_a_word(line, word)
  unfold say_answers(game, line.word_list(), state, answers[..at])
}

proof fn answers_end(game: Game, line: [u8], state: State, answers: [Answer]) {
  require has_answers(game, line, state, answers)
  claim statements(line + "\n") == [line.word_list()]
}
