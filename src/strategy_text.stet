// What a strategy file says. This is only for claims: each reader and writer is held to it.
part proofs/strategy_text

import ./dealer { Memory }
import ./game { Game, State }
import ./hand { Hand, a_hand_is_its_pieces, one_or_none }
import ./piece { PieceId, Placement }
import ./strategy { Answer, Strategy, Threat }
import ./well { Cells, a_drawing_shows_one_stack, has, word_bits }

// The words of a line.
pub type Words = List<List<u8>>

// A line of a dealer's strategy.
pub type Listing = MapEntry<State, Threat>

// The words of each line, apart from blank lines and comments.
pub spec fn statements(text: [u8]) -> [Words] {
  opaque
  text.parts('\n').flat_map(line => statement(line))
}

pub spec fn statement(line: [u8]) -> [Words] {
  words = line.word_list()
  if words.is_empty() or words[0].first() == '#' { [] } else { [words] }
}

// Whether the statements are a heading, and then a line for each of the strategy's states.
pub spec fn say_strategy(game: Game, lines: [Words], strategy: Strategy) -> Bool {
  match strategy {
    :survival(listed) => say_survival(game, lines, listed.entry_list())
    :dealer(listed) => say_dealer(game, lines, listed.entry_list())
  }
}

// A list of lines that's as long as a proof needs.
pub spec data Listings { all: List<Listing> }

// Whether the statements are a strategy's heading and lines, with no state listed twice.
pub spec fn is_a_strategy(game: Game, lines: [Words]) -> Bool {
  (any listed: Listings {
    say_dealer(game, lines, listed.all) and listed.all.all_distinct(entry => entry.key)
  })
    or any listed: List<MapEntry<State, List<Answer>>> {
      say_survival(game, lines, listed) and listed.all_distinct(entry => entry.key)
    }
}

pub spec fn say_survival(
  game: Game,
  lines: [Words],
  listed: [MapEntry<State, List<Answer>>],
) -> Bool {
  lines.size == listed.size + 1
    and lines[0] is ["survival", "strategy"]
    and every at, entry in listed { say_answers(game, lines[at + 1], entry.key, entry.value) }
}

pub spec fn say_dealer(game: Game, lines: [Words], listed: [Listing]) -> Bool {
  lines.size > 0 and lines[0] is ["dealer", "strategy"] and say_threats(game, lines[1..], listed)
}

pub spec fn say_threats(game: Game, lines: [Words], listed: [Listing]) -> Bool {
  lines.size == listed.size
    and every at, entry in listed { say_threat(game, lines[at], entry.key, entry.value) }
}

pub spec fn say_threat(game: Game, words: Words, state: State, threat: Threat) -> Bool {
  opaque
  say_state(game, words, state)
    and words[state_size(game)..] is ["deal", name, "within", count]
    and is_name(game, name, threat.piece)
    and is_number(count, threat.within)
}

pub spec fn say_answers(game: Game, words: Words, state: State, answers: [Answer]) -> Bool {
  opaque
  say_state(game, words, state)
    and words[state_size(game)..] is ["answer", ..]
    and are_answers(game, state.hand, words[state_size(game) + 1..], answers)
}

// How many words a line's state takes, with its `at`.
pub spec fn state_size(game: Game) -> Int {
  3 + (if game.aids.preview > 0 { 2 } else { 0 }) + (if game.aids.has_hold { 2 } else { 0 })
}

// Whether the words begin with this state.
pub spec fn say_state(game: Game, words: Words, state: State) -> Bool {
  size = state_size(game)
  words.size >= size
    and words[0] == "at"
    and game.well.is_drawing(words[1], state.stack)
    and is_memory(game, words[2], state.memory)
    and game.aids.can_hold(state.hand, game.pieces.size)
    and (game.aids.preview == 0
      or (words[3] == "next" and are_names(game, words[4], state.hand.queue())))
    and (not game.aids.has_hold
      or (words[size - 2] == "held"
        and are_names(game, words[size - 1], one_or_none(state.hand.held()))))
}

// Whether the word names these pieces in order, or is `-` if there are none.
pub spec fn are_names(game: Game, word: [u8], pieces: [PieceId]) -> Bool {
  if pieces.is_empty() { return word == "-" }
  word.size == pieces.size and every at, piece in pieces {
    piece < game.pieces.size and word[at] == game.pieces[piece].name
  }
}

pub spec fn are_answers(game: Game, hand: Hand, words: Words, answers: [Answer]) -> Bool {
  words.size == answers.size
    and answers.all_distinct(answer => answer.piece)
    and every at, answer in answers { is_answer(game, hand, words[at], answer) }
}

// An answer has to be one that the hand allows.
pub spec fn is_answer(game: Game, hand: Hand, word: [u8], answer: Answer) -> Bool {
  (name, some(move)) = word.cut(':') else return false
  is_name(game, name, answer.piece)
    and game.step(hand, answer.piece, answer.choice) is some(step)
    and is_move(move, answer.choice.uses_hold, step.placement)
}

pub spec fn is_move(word: [u8], uses_hold: Bool, dropped: Placement?) -> Bool {
  placement = dropped else return word == if uses_hold { "hold" } else { "wait" }
  if uses_hold {
    "hold,".is_prefix_of(word) and is_place(word[5..], placement)
  } else {
    is_place(word, placement)
  }
}

pub spec fn is_place(word: [u8], placement: Placement) -> Bool {
  (turns, some(column)) = word.cut(',') else return false
  is_number(turns, placement.turns) and is_number(column, placement.column)
}

pub spec fn is_memory(game: Game, word: [u8], memory: Memory) -> Bool {
  memory <= game.dealer.last_memory() and match game.dealer.rule {
    :cycle(_) => is_number(word, memory)
    _ if word == "-" => memory == 0
    :free => false
    :no_repeat => is_name(game, word, memory - 1)
    :bag => is_bag(game, word, memory)
  }
}

// Whether the word names each of the set's pieces once, and has nothing else.
pub spec fn is_bag(game: Game, word: [u8], dealt: Memory) -> Bool {
  word.all_distinct(name => name)
    and (every name in word {
      any piece in game.pieces { piece.name == name }
    })
    and every at in 0..word_bits {
      has(dealt, at) == (at < game.pieces.size and word.has(game.pieces[at].name))
    }
}

pub spec fn is_name(game: Game, word: [u8], piece: Int) -> Bool {
  0 <= piece < game.pieces.size and word == [game.pieces[piece].name]
}

pub spec fn is_number(word: [u8], number: Int) -> Bool {
  word.size > 0
    and (every digit in word { digit_of(digit) < 10 })
    and value_of_digits(word, 10) == number
}

// Whether the text is empty or ends with a newline, so that more lines can follow it.
pub spec fn ends_a_line(text: [u8]) -> Bool { text.last() is none | some('\n') }

pub spec fn is_word(word: [u8]) -> Bool {
  word.size > 0 and every byte in word { not byte.is_space() }
}

// Whether the text is one line, with its newline, that says this.
pub spec fn is_threat_line(game: Game, line: [u8], listing: Listing) -> Bool {
  line.last() == '\n'
    and not line[..line.size - 1].has('\n')
    and say_threat(game, line.word_list(), listing.key, listing.value)
}

// Whether the text is whole lines that say these, with no heading.
pub spec fn is_threat_text(game: Game, text: [u8], listed: [Listing]) -> Bool {
  ends_a_line(text) and say_threats(game, statements(text), listed)
}

pub spec fn is_dealer_text(game: Game, text: [u8], listed: [Listing]) -> Bool {
  ends_a_line(text) and say_dealer(game, statements(text), listed)
}
