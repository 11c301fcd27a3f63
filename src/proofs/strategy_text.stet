// A line says only one thing, and texts that are joined say what each does.
part of strategy_text

pub proof fn a_name_is_one_pieces(game: Game, word: [u8], a: Int, b: Int) {
  claim if is_name(game, word, a) and is_name(game, word, b) { a == b }

  if is_name(game, word, a) and is_name(game, word, b) {
    prove word[0] == game.pieces[a].name and word[0] == game.pieces[b].name
  }
}

pub proof fn a_word_is_one_memory(game: Game, word: [u8], a: Memory, b: Memory) {
  claim if is_memory(game, word, a) and is_memory(game, word, b) { a == b }

  a_name_is_one_pieces(game, word, a - 1, b - 1)
  if is_bag(game, word, a) and is_bag(game, word, b) { same_cells_are_equal(a, b) }
}

pub proof fn a_word_is_one_answer(game: Game, word: [u8], a: Answer, b: Answer) {
  claim if is_answer(game, word, a) and is_answer(game, word, b) { a == b }

  a_name_is_one_pieces(game, word.cut(':').0, a.piece, b.piece)
}

pub proof fn a_line_says_one_threat(game: Game, words: Words, a: Listing, b: Listing) {
  require say_threat(game, words, a.key, a.value), say_threat(game, words, b.key, b.value)
  claim a == b

  unfold say_threat(game, words, a.key, a.value)
  unfold say_threat(game, words, b.key, b.value)
  a_drawing_shows_one_stack(game.well, words[1], a.key.stack, b.key.stack)
  a_word_is_one_memory(game, words[2], a.key.memory, b.key.memory)
  a_name_is_one_pieces(game, words[4], a.value.piece, b.value.piece)
}

pub proof fn a_line_says_one_lot_of_answers(
  game: Game,
  words: Words,
  a: MapEntry<State, List<Answer>>,
  b: MapEntry<State, List<Answer>>,
) {
  require say_answers(game, words, a.key, a.value), say_answers(game, words, b.key, b.value)
  claim a == b

  unfold say_answers(game, words, a.key, a.value)
  unfold say_answers(game, words, b.key, b.value)
  a_drawing_shows_one_stack(game.well, words[1], a.key.stack, b.key.stack)
  a_word_is_one_memory(game, words[2], a.key.memory, b.key.memory)
  prove every at in 0..a.value.size { a.value[at] == b.value[at] } by {
    a_word_is_one_answer(game, words[4..][at], a.value[at], b.value[at])
  }
}
