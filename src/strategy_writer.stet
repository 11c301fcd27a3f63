// The plain writer: writes a strategy as text, with a line for each state. README.md has the
// format.
part proofs/strategy_writer

import ./dealer { Memory }
import ./game { Game, State, Step }
import ./hand { Hand, one_or_none }
import ./piece { PieceId, Placement }
import ./strategy { Answer, Strategy, Threat }
import ./strategy_text {
  Listing, adding_a_word, are_names, ending_a_line, ends_a_line, is_answer, is_dealer_text,
  is_memory, is_move, is_number, is_threat_line, is_word, joining_texts, more_of_a_dealer_text,
  one_line_is_a_list, one_word, say_answers, say_state, say_strategy, say_survival, say_threat,
  state_size, statements,
}
import ./well { a_stack_has_a_drawing, has }

// All that a writer has passed on, for claims. It isn't kept as the program runs.
pub type Sent = ProofOnly<List<u8>>

// Passes the text to `add`, a line at a time.
pub fn write<E>(game: Game, strategy: Strategy, add: fn([u8]) fails E) -> ignorable Sent {
  claim if succeeds { say_strategy(game, statements(result), strategy) }

  var line = "", sent: Sent = proof_only([])
  proof the_headings_read_back()
  match strategy {
    :survival(listed) => {
      send("survival strategy\n", add, edit sent)
      for at in 0..listed.size {
        invariant ends_a_line(sent)
          and say_survival(game, statements(sent), listed.entry_list()[..at])

        line.clear()
        write_answers(game, listed.key_at(at), listed.value_at(at), edit line)
        proof joining_texts(sent, line)
        send(line, add, edit sent)
      }
    }
    :dealer(listed) => {
      send("dealer strategy\n", add, edit sent)
      for at in 0..listed.size {
        invariant is_dealer_text(game, sent, listed.entry_list()[..at])

        line.clear()
        write_state(game, listed.key_at(at), edit line)
        write_threat(game, listed.value_at(at), edit line)
        spec listing = listed.entry_list()[at]
        proof {
          a_threat_reads_back(game, listing)
          one_line_is_a_list(game, line, listing)
          more_of_a_dealer_text(game, sent, listed.entry_list()[..at], line, [listing])
        }

        send(line, add, edit sent)
      }
    }
  }

  sent
}

// A writer calls `add` only through this.
pub inline fn send<E>(bytes: [u8], add: fn([u8]) fails E, edit sent: Sent) {
  add(bytes)
  sent = proof_only(sent + bytes)
}

// allow(slow-guard): a queue has at most six places
pub fn write_state(game: Game, state: State, edit out: Text) {
  require game.can_hold(state)
  claim out == old out + state_text(game, state)

  out.add("at ")
  game.well.draw(state.stack, edit out)
  out.push(' ')
  match game.dealer.rule {
    :cycle(_) => out.add("{state.memory}")
    _ if state.memory == 0 => out.push('-')
    :no_repeat => out.push(game.pieces[Int(state.memory) - 1].name)
    :free | :bag => write_bag(game, state.memory, edit out)
  }

  if game.aids.preview > 0 {
    out.push(' ')
    write_queue(game, state.hand, edit out)
  }

  if game.aids.has_hold {
    out.push(' ')
    write_held(game, state.hand, edit out)
  }
}

pub fn write_queue(game: Game, hand: Hand, edit out: Text) {
  claim out == old out + "next " + names_word(game, hand.queue())

  out.add("next ")
  if hand.queue_size() == 0 { out.push('-') }
  for at in 0..hand.queue_size() { out.push(game.pieces[hand.queued(at)].name) }
}

pub fn write_held(game: Game, hand: Hand, edit out: Text) {
  claim out == old out + "held " + names_word(game, one_or_none(hand.held()))

  out.add("held ")
  out.push(if hand.held() is some(piece) { game.pieces[piece].name } else { '-' })
}

fn write_bag(game: Game, dealt: Memory, edit out: Text) {
  claim out == old out + bag_word(game, dealt, game.pieces.size)

  for id, piece in game.pieces {
    if (dealt >> id) & 1 == 1 { out.push(piece.name) }
  }
}

// Writes the rest of a line, after its state.
pub fn write_threat(game: Game, threat: Threat, edit out: Text) {
  require threat.piece < game.pieces.size
  claim out == old out + threat_text(game, threat)

  out.add(" deal ")
  out.push(game.pieces[threat.piece].name)
  out.add(" within {threat.within}\n")
}

// Writes a whole line.
fn write_answers(game: Game, state: State, answers: [Answer], edit line: Text) {
  require line.is_empty()
  require every at, answer in answers {
    every earlier in 0..at { answers[earlier].piece != answer.piece }
  }

  claim ends_a_line(line)
    and statements(line) is [words]
    and say_answers(game, words, state, answers)

  write_state(game, state, edit line)
  line.add(" answer")
  proof answers_begin(game, state)
  for at, answer in answers {
    step = game.step(state.hand, answer.piece, answer.choice) else panic("the answer is allowed")
    name = game.pieces[answer.piece].name
    proof one_more_answer(game, line, state, answers, at, step)
    line.push(' ')
    line.push(name)
    line.push(':')
    write_move(answer.choice.uses_hold, step.placement, edit line)
  }

  proof answers_end(game, line, state, answers)
  line.push('\n')
}

fn write_move(uses_hold: Bool, dropped: Placement?, edit out: Text) {
  claim out == old out + move_word(uses_hold, dropped)

  placement = dropped else return out.add(if uses_hold { "hold" } else { "wait" })
  if uses_hold { out.add("hold,") }
  out.add("{placement.turns},{placement.column}")
}
