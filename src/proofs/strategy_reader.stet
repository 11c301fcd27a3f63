// The spec words and the lemmas behind the claims in strategy_reader.stet.
part of strategy_reader

spec fn Reader.has_read(self, game: Game, lines: [Words]) -> Bool {
  if @strategy is some(strategy) { say_strategy(game, lines, strategy) } else { lines.is_empty() }
}

// Whether the line is one that may come next.
spec fn Reader.can_take(self, game: Game, line: [u8]) -> Bool {
  [words] = statement(line) else return true
  match @strategy {
    none => words is ["survival" | "dealer", "strategy"]
    some(:survival(listed)) => are_new_answers(game, words, listed)
    some(:dealer(listed)) => is_new_threat(game, words, listed)
  }
}

spec fn are_new_answers(game: Game, words: Words, listed: Answers) -> Bool {
  any line: MapEntry<State, List<Answer>> {
    say_answers(game, words, line.key, line.value) and not listed.has(line.key)
  }
}

spec fn is_new_threat(game: Game, words: Words, listed: Threats) -> Bool {
  any line: Listing {
    say_threat(game, words, line.key, line.value) and not listed.has(line.key)
  }
}

spec fn has_labels(game: Game, words: Words) -> Bool {
  words.size >= state_size(game)
    and words[0] == "at"
    and (game.aids.preview == 0 or words[3] == "next")
    and (not game.aids.has_hold or words[state_size(game) - 2] == "held")
}

spec fn place_of(dropped: Placement?) -> Place? {
  placement = try dropped
  Place { turns: placement.turns, column: placement.column }
}

proof fn one_more_name(game: Game, text: [u8], at: Int, dealt: Memory, piece: PieceId) {
  require 0 <= at < text.size, is_bag(game, text[..at], dealt)
  require piece < game.pieces.size, game.pieces[piece].name == text[at]
  claim if has(dealt, piece) {
    not text.all_distinct(each => each)
  } else {
    is_bag(game, text[..at + 1], dealt | (u64(1) << piece))
  }
}

proof fn the_next_line_fits(game: Game, reader: Reader, done: [Words], line: [u8], lines: [Words]) {
  require reader.has_read(game, done), (done + statement(line)).is_prefix_of(lines)
  claim if is_a_strategy(game, lines) { reader.can_take(game, line) }

  if statement(line) is [words] {
    if reader.strategy is some(:dealer(threats)) {
      prove every listed: Listings {
        if say_dealer(game, lines, listed.all) and listed.all.all_distinct(entry => entry.key) {
          is_new_threat(game, words, threats)
        }
      } by {
        the_next_threat_is_new(game, threats, done, lines, listed.all)
      }
    }

    if reader.strategy is some(:survival(answers)) {
      prove every listed: List<MapEntry<State, List<Answer>>> {
        if say_survival(game, lines, listed) and listed.all_distinct(entry => entry.key) {
          are_new_answers(game, words, answers)
        }
      } by {
        the_next_answers_are_new(game, answers, done, lines, listed)
      }
    }
  }
}

proof fn the_next_threat_is_new(
  game: Game,
  threats: Threats,
  done: [Words],
  lines: [Words],
  listed: [Listing],
) {
  require say_dealer(game, done, threats.entry_list()),
    done.size < lines.size,
    done == lines[..done.size]
  require say_dealer(game, lines, listed), listed.all_distinct(entry => entry.key)
  claim is_new_threat(game, lines[done.size], threats)

  prove every at, entry in threats.entry_list() { entry == listed[at] } by {
    a_line_says_one_threat(game, lines[at + 1], entry, listed[at])
  }
}

proof fn the_next_answers_are_new(
  game: Game,
  answers: Answers,
  done: [Words],
  lines: [Words],
  listed: [MapEntry<State, List<Answer>>],
) {
  require say_survival(game, done, answers.entry_list()),
    done.size < lines.size,
    done == lines[..done.size]
  require say_survival(game, lines, listed), listed.all_distinct(entry => entry.key)
  claim are_new_answers(game, lines[done.size], answers)

  prove every at, entry in answers.entry_list() { entry == listed[at] } by {
    a_line_says_one_lot_of_answers(game, lines[at + 1], entry, listed[at])
  }
}
