// Writes and reads a strategy as text, with a line for each state. README.md has the format.
import ./dealer { Memory, each_piece }
import ./game { Game, State, find_piece }
import ./game_file { is_comment }
import ./piece { PieceId }
import ./strategy { Answer, Strategy, Threat }

pub table Problem | message: Str {
  no_heading      | "expected `survival strategy` or `dealer strategy`"
  not_answers     | "expected `at STACK MEMORY answer NAME:TURNS,COLUMN ...`"
  not_a_threat    | "expected `at STACK MEMORY deal NAME within COUNT`"
  bad_stack       | "the stack isn't a drawing that fits this game's well"
  bad_memory      | "this game's dealer can't have that memory"
  bad_count       | "the count is above 4,294,967,295"
  unknown_piece   | "this game has no such piece"
  no_placement    | "the piece has no such placement"
  repeated_state  | "this state has been listed already"
  repeated_answer | "a piece is answered twice"
}

// Passes the text to `add`, a line at a time.
pub fn write<E>(game: Game, strategy: Strategy, add: fn([u8]) fails E) {
  var line = ""
  match strategy {
    :survival(listed) => {
      add("survival strategy\n")
      for state, answers in listed {
        line.clear()
        write_state(game, state, edit line)
        line.add(" answer")
        for answer in answers {
          piece = game.pieces[answer.piece]
          placement = piece.placements[answer.placement]
          line.add(" {Char(piece.name)}:{placement.turns},{placement.column}")
        }

        line.push('\n')
        add(line)
      }
    }
    :dealer(listed) => {
      add("dealer strategy\n")
      for state, threat in listed {
        line.clear()
        write_state(game, state, edit line)
        write_threat(game, threat, edit line)
        add(line)
      }
    }
  }
}

pub fn write_state(game: Game, state: State, edit out: Text) {
  out.add("at ")
  game.well.draw(state.stack, edit out)
  out.push(' ')
  match game.dealer.rule {
    :cycle(_) => out.add("{state.memory}")
    _ if state.memory == 0 => out.push('-')
    :no_repeat => out.push_char(Char(game.pieces[Int(state.memory) - 1].name))
    :free | :bag => each_piece(state.memory, piece => out.push_char(Char(game.pieces[piece].name)))
  }
}

// Writes the rest of a line, after its state.
pub fn write_threat(game: Game, threat: Threat, edit out: Text) {
  out.add(" deal {Char(game.pieces[threat.piece].name)} within {threat.within}\n")
}

// A file may be too large to hold as text, so it's read a line at a time.
pub type Reader { strategy: Strategy? }

pub fn Reader.new() -> Reader { Reader { strategy: none } }

pub fn Reader.add_line(edit self, game: Game, line: [u8]) {
  if is_comment(line) { return }
  words = line.words().list()
  edit strategy = @strategy else {
    @strategy = read_heading(words)
    return
  }

  match edit strategy {
    :survival(listed) => {
      ["at", stack, memory, "answer", ..] = words else fail Problem.not_answers
      state = read_state(game, stack, memory)
      if listed.put(state, read_answers(game, words[4..])) is not none {
        fail Problem.repeated_state
      }
    }
    :dealer(listed) => {
      (state, threat) = read_threat(game, words)
      if listed.put(state, threat) is not none { fail Problem.repeated_state }
    }
  }
}

pub fn Reader.finish(take self) -> Strategy { (take @strategy) else fail Problem.no_heading }

// Reads the words of a line in a dealer's strategy.
pub fn read_threat(game: Game, words: [[u8]]) -> (State, Threat) {
  ["at", stack, memory, "deal", name, "within", count] = words else fail Problem.not_a_threat
  state = read_state(game, stack, memory)
  number = count.parse_digits(10) else fail Problem.not_a_threat
  within = u32.of(number) else fail Problem.bad_count
  (state, Threat { piece: read_piece(game, name), within })
}

pub fn read_heading(words: [[u8]]) -> Strategy {
  match words {
    ["survival", "strategy"] => :survival(Map())
    ["dealer", "strategy"] => :dealer(Map())
    else => fail Problem.no_heading
  }
}

fn read_state(game: Game, stack: [u8], memory: [u8]) -> State {
  state = State {
    stack: game.well.read(stack) else fail Problem.bad_stack,
    memory: read_memory(game, memory),
  }

  if state.memory > game.dealer.last_memory() { fail Problem.bad_memory }
  state
}

fn read_memory(game: Game, text: [u8]) -> Memory {
  match game.dealer.rule {
    :cycle(_) => text.to_u64() else fail Problem.bad_memory
    _ if text == "-".bytes => 0
    :free => fail Problem.bad_memory
    :no_repeat => u64(read_piece(game, text)) + 1
    :bag => {
      var dealt: Memory = 0
      for name in text { dealt |= u64(1) << read_piece(game, [name]) }
      if dealt.count_ones() < text.size { fail Problem.bad_memory }
      dealt
    }
  }
}

fn read_piece(game: Game, text: [u8]) -> PieceId {
  [name] = text else fail Problem.unknown_piece
  find_piece(game.pieces, name) else fail Problem.unknown_piece
}

fn read_answers(game: Game, words: [[u8]]) -> List<Answer> {
  var answers = List<Answer>()
  for word in words {
    (name, some(place)) = word.cut(':') else fail Problem.not_answers
    (turns_text, some(column_text)) = place.cut(',') else fail Problem.not_answers
    turns = turns_text.parse_digits(10) else fail Problem.not_answers
    column = column_text.parse_digits(10) else fail Problem.not_answers
    piece = read_piece(game, name)
    placement = game.pieces[piece].placements.find_where(each => {
      each.turns == turns and each.column == column
    })

    if answers.any(answer => answer.piece == piece) { fail Problem.repeated_answer }
    answers.push(Answer { piece, placement: u8(placement else fail Problem.no_placement) })
  }

  answers
}
