// The proof that the excerpts, one after another, say what the whole file does.
part of ledger_reader

spec fn says(game: Game, text: [u8], listed: [Listing], has_heading: Bool) -> Bool {
  say(game, statements(text), listed, has_heading)
}

spec fn say(game: Game, lines: [Words], listed: [Listing], has_heading: Bool) -> Bool {
  if has_heading { say_dealer(game, lines, listed) } else { say_threats(game, lines, listed) }
}

// Whether the portion has what the text says, and the pattern stands for its last line.
spec fn Parser.is_sound(self, game: Game, drawing: BaseDrawing, is_first: Bool) -> Bool {
  game.well == drawing.layout.well
    and @portion.base_bits == drawing.layout.base_bits
    and if @needs_heading {
      is_first
        and statements(@text).is_empty()
        and @portion.listed.is_empty()
        and not @pattern.can_match()
    } else {
      says(game, @text, @portion.listed, is_first)
    }
    and if @pattern.can_match() {
      @portion.has_a_last_span()
        and @pattern.stands_for(game, drawing.layout, @portion.last_top(), @portion.last_threat())
    }
}

proof fn more_statements(
  game: Game,
  lines: [Words],
  listed: [Listing],
  has_heading: Bool,
  more: [Words],
  added: [Listing],
) {
  require say(game, lines, listed, has_heading), say_threats(game, more, added)
  claim say(game, lines + more, listed + added, has_heading)
}

// The heading is in the first text that isn't empty.
proof fn more_text(game: Game, text: [u8], listed: [Listing], more: [u8], added: [Listing]) {
  require ends_a_line(text),
    says(game, text, listed, not text.is_empty()),
    says(game, more, added, text.is_empty())
  claim says(game, text + more, listed + added, true)

  joining_texts(text, more)
}

proof fn matches_are_more_lines(
  parser: Parser,
  game: Game,
  drawing: BaseDrawing,
  is_first: Bool,
  more: [u8],
  listed: [Listing],
) {
  require parser.is_sound(game, drawing, is_first),
    ends_a_line(parser.text),
    parser.pattern.can_match()

  spec (top, threat) = (parser.portion.last_top(), parser.portion.last_threat())

  require any added: List<Base> {
    parser.pattern.are_matches(drawing.layout, more, added)
      and is_split(drawing.layout.base_bits, top, added)
      and listed == parser.portion.listed + span_listed(top, added, threat)
  }

  claim ends_a_line(more) and says(game, parser.text + more, listed, is_first)

  joining_texts(parser.text, more)
  prove every added: List<Base> {
    if parser.pattern.are_matches(drawing.layout, more, added)
        and is_split(drawing.layout.base_bits, top, added) {
      ends_a_line(more)
        and says(
          game,
          parser.text + more,
          parser.portion.listed + span_listed(top, added, threat),
          is_first,
        )
    }
  } by {
    what_matches_say(parser.pattern, game, drawing.layout, top, threat, more, added)
  }
}
