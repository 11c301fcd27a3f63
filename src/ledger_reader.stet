// Reads a dealer's strategy into a ledger, on all cores. It takes lines in any order, but is
// quickest if those that share a top are side by side. It leaves it to strategy_reader.stet to say
// what's wrong with a file.
//
// Most lines differ from the one before only in the cells of the base. Those are recognized by
// comparing the two, and the others go to the plain reader.
part proofs/ledger_reader

import cores
import io
import ./base_drawing { BaseDrawing }
import ./binder { Binder, Coded }
import ./block { usual_base_rows }
import ./game { Game, State }
import ./game_file { is_comment }
import ./ledger { Base, BaseBits, Ledger, on_base }
import ./ledger_text { says_ledger, span_listed, top_of }
import ./pattern { Pattern, what_matches_say }
import ./portion { Portion, is_split }
import ./strategy_reader
import ./strategy_text {
  Listing, Words, ends_a_line, joining_texts, one_more_line, say_dealer, say_threats, statement,
  statements,
}

// How much of the file one core takes at a time, and how much of that it reads at once.
pub data Sizes { portion: Size = 4 << 20, buffer: Size = 128 << 10 } where portion > 0, buffer > 0

// The file isn't a dealer's strategy, or has a line that's longer than the buffer.
pub data Unreadable {}

type Parser {
  portion: Portion,
  pattern: Pattern = Pattern(),
  needs_heading: Bool,
  text: ProofOnly<List<u8>> = proof_only([]),  // all that it has read
}

// What the file says from `start` up to `end`.
type Excerpt {
  start: Size,
  end: Size,
  ends_mid_line: Bool,
  coded: Coded,
  game: ProofOnly<Game>,
  text: ProofOnly<List<u8>>,
}
  claim @text.size == @end - @start and (@ends_mid_line or ends_a_line(@text))
  claim says(@game, @text, @coded.portion.listed, @start == 0)

// What the file says up to `end`. A fold can't have an invariant, so these claims stand in for one.
type Reading {
  end: Size = 0,
  ends_mid_line: Bool = false,
  binder: Binder,
  game: ProofOnly<Game>,
  is_one_game: ProofOnly<Bool> = proof_only(true),  // whether each excerpt was read for that game
  text: ProofOnly<List<u8>> = proof_only([]),
}
  claim @text.size == @end and (@ends_mid_line or ends_a_line(@text))
  claim @binder.is_sound()
  claim not @is_one_game or says(@game, @text, @binder.listed, @end > 0)

// A state that's listed twice is in the ledger twice, so that it isn't laid out as it should be.
pub fn read(game: Game, file: io.File, sizes: Sizes = Sizes {}) -> Ledger {
  claim never uses files except [files.read]
  claim every contents: List<u8> {
    if succeeds and io.holds(file.name, contents) and result.is_laid_out() {
      says_ledger(game, contents, result)
    }
  }

  file_size = file.size()
  reading = read_excerpts(game, file, file_size, sizes)
  if file_size == 0 or reading.end != file_size { fail Unreadable {} }
  (take reading.binder).finish()
}

fn read_excerpts(game: Game, file: io.File, file_size: Size, sizes: Sizes) -> Reading {
  claim if succeeds { identical(result.game, game) }
  claim if succeeds { result.is_one_game }
  claim every contents: List<u8> {
    if succeeds and io.holds(file.name, contents) { result.text.is_prefix_of(contents) }
  }

  drawing = BaseDrawing(game.well, usual_base_rows(game.well) * game.well.width)
  starts = List.filled_by(file_size.ceil_div(sizes.portion), number => number * sizes.portion)
  cores.fold(
    starts,
    :in_order,
    Reading(game, drawing.layout.base_bits),
    from => read_excerpt(
      game,
      drawing,
      file,
      from,
      min(from + sizes.portion, file_size),
      sizes.buffer,
    ),
    (edit so_far, take excerpt) => so_far.add(excerpt),
  )
}

fn Reading.new(game: Game, base_bits: BaseBits) -> Reading {
  claim identical(result.game, game) and result.is_one_game and result.text.is_empty()

  Reading { binder: Binder(base_bits), game: proof_only(game) }
}

// The excerpts have to follow one another, unless the file has changed as it was read.
fn Reading.add(edit self, excerpt: Excerpt) {
  claim identical(@game, old @game)
  claim if old @is_one_game and identical(excerpt.game, @game) { @is_one_game }
  claim if succeeds {
    @text == old @text + excerpt.text and (excerpt.text.is_empty() or excerpt.start == old @end)
  }

  if excerpt.start == excerpt.end { return }
  if excerpt.start != @end or @ends_mid_line { fail Unreadable {} }
  @is_one_game = proof_only(@is_one_game and identical(excerpt.game, @game))
  proof if @is_one_game {
    more_text(@game, @text, @binder.listed, excerpt.text, excerpt.coded.portion.listed)
  }

  @binder.add(excerpt.coded)
  (@end, @ends_mid_line, @text) =
    (excerpt.end, excerpt.ends_mid_line, proof_only(@text + excerpt.text))
}

// Reads the lines that begin from `from` up to `to`.
fn read_excerpt(
  game: Game,
  drawing: BaseDrawing,
  file: io.File,
  from: Size,
  to: Size,
  buffer_size: Size,
) -> Excerpt {
  require game.well == drawing.layout.well
  claim if succeeds { identical(result.game, game) }
  claim every contents: List<u8> {
    if succeeds and io.holds(file.name, contents) {
      result.text.is_empty() or appears_at(contents, result.text, result.start)
    }
  }

  var parser = Parser { portion: Portion(drawing.layout.base_bits), needs_heading: from == 0 }
  var buffer = List.filled(buffer_size, u8(0)), ends_mid_line = false

  // The first line begins after the first newline, even if that's just before the portion.
  var at = max(from - 1, 0), start = from, is_mid_line = from > 0
  while at < to and not ends_mid_line {
    invariant parser.is_sound(game, drawing, from == 0)
      and (ends_mid_line or ends_a_line(parser.text))
    invariant (start == 0) == (from == 0)
    invariant if is_mid_line {
      parser.text.is_empty() and at == from - 1
    } else {
      parser.text.size == at - start
    }

    size = file.read_at(at, edit buffer)
    text = buffer[..size]
    end = if size < buffer.size { size } else { (text.find_last('\n') else fail Unreadable {}) + 1 }
    if end == 0 { fail Unreadable {} }
    first = if is_mid_line { min(text.find_or_end('\n') + 1, size) } else { 0 }
    if is_mid_line { start = at + first }
    next = parser.add_lines(game, drawing, text, first, min(end, to - at), proof_only(from == 0))
    (at, is_mid_line, ends_mid_line) = (at + next, false, text[next - 1] != '\n')
  }

  if parser.needs_heading or is_mid_line { fail Unreadable {} }
  Excerpt {
    start,
    end: at,
    ends_mid_line,
    game: proof_only(game),
    text: parser.text,
    coded: Coded(take parser.portion),
  }
}

// Reads the lines that begin from `from` up to `to`, and returns where the last of them ends.
simd fn Parser.add_lines(
  edit self,
  game: Game,
  drawing: BaseDrawing,
  text: [u8],
  from: Size,
  to: Size,
  is_first: ProofOnly<Bool>,
) -> Size {
  require from <= text.size, to <= text.size
  proved require @is_sound(game, drawing, is_first), ends_a_line(@text)
  claim if succeeds {
    from <= result <= text.size
      and @is_sound(game, drawing, is_first)
      and @text == old @text + text[from..result]
  }

  var at = from
  while at < to {
    at = @add_matches(proof_only(game), drawing, text, at, to, is_first)
    if at >= to { break }
    line = text[at..].first_items(text[at..].find_or_end('\n') + 1)
    @add_line(game, drawing, line, is_first)
    at += line.size
  }

  at
}

inline fn Parser.add_matches(
  edit self,
  game: ProofOnly<Game>,
  drawing: BaseDrawing,
  text: [u8],
  from: Size,
  to: Size,
  is_first: ProofOnly<Bool>,
) -> Size {
  require from <= text.size
  proved require @is_sound(game, drawing, is_first), ends_a_line(@text)
  claim from <= result <= text.size and @text == old @text + text[from..result]
  claim @is_sound(game, drawing, is_first) and ends_a_line(@text)

  end = @portion.add_matches(@pattern, drawing, text, from, to)
  proof if @pattern.can_match() {
    matches_are_more_lines(old self, game, drawing, is_first, text[from..end], @portion.listed)
  }

  @text = proof_only(@text + text[from..end])
  end
}

fn Parser.add_line(
  edit self,
  game: Game,
  drawing: BaseDrawing,
  line: [u8],
  is_first: ProofOnly<Bool>,
) {
  proved require @is_sound(game, drawing, is_first), ends_a_line(@text)
  proved require line.find_or_end('\n') >= line.size - 1
  claim if succeeds {
    @is_sound(game, drawing, is_first) and @text == old @text + line
  }

  proof one_more_line(@text, line)
  @text = proof_only(@text + line)
  if is_comment(line) { return }
  words = line.words().list()
  if @needs_heading {
    if strategy_reader.read_heading(words) is not :dealer(_) { fail Unreadable {} }
    @needs_heading = false
    return
  }

  (state, threat) = strategy_reader.read_threat(game, words)
  spec listing = Listing { key: state, value: threat }
  (top, base) = (
    State { ..state, stack: state.stack & ~drawing.base_cells },
    u32(state.stack & drawing.base_cells),
  )
  prove on_base(top, base) == state and top == top_of(state, drawing.layout.base_bits)
  proof more_statements(game, statements(old @text), @portion.listed, is_first, [words], [listing])
  @portion.add(top, base, threat)
  @pattern.become(drawing, line, words[1], proof_only(game), proof_only(listing))
}
