// The proof that a ledger which passes the quick check would pass the plain one.
part of ledger

// Finding a state.

pub proof fn a_base_has_one_threat(ledger: Ledger, page: Page, number: Int, position: Int) {
  require ledger.is_page(page), ledger.is_set(ledger.sets[page.set])

  spec spans = ledger.spans_of(page)

  require 0 <= number < spans.size, start_of(spans, number) <= position < spans[number].end

  claim position < ledger.sets[page.set].size
  claim ledger.threat_on(page, ledger.sets[page.set][position]) == spans[number].threat
}

pub proof fn a_top_and_a_base(top: Cells, base: Base, base_bits: BaseBits) {
  spec base_cells = (u64(1) << base_bits) - 1

  require top & base_cells == 0, base <= base_cells

  claim (top | base) & ~base_cells == top and (top | base) & base_cells == base
}

proof fn a_state_on_a_page(ledger: Ledger, top: State, page: Page, base: Base) {
  require ledger.is_laid_out(), ledger.pages.get(top) == page, base <= ledger.base_cells()
  claim ledger.threat_in(on_base(top, base)) == ledger.threat_on(page, base)

  a_top_and_a_base(top.stack, base, ledger.base_bits)
}

pub proof fn a_listed_state(ledger: Ledger, top: State, page: Page, number: Int, at: Int) {
  require ledger.is_laid_out(), ledger.pages.get(top) == page, 0 <= number < page.span_count
  require 0 <= at < ledger.bases_in(page, number).size
  claim ledger.threat_in(on_base(top, ledger.bases_in(page, number)[at]))
    == ledger.spans_of(page)[number].threat

  a_state_on_a_page(ledger, top, page, ledger.bases_in(page, number)[at])
}

// The other way round: the page, the span and the place in it where a state is listed.
pub proof fn where_a_state_is(ledger: Ledger, state: State) {
  require ledger.is_laid_out(), ledger.threat_in(state) is not none

  spec top = State { ..state, stack: state.stack & ~ledger.base_cells() }
  spec base = u32(state.stack & ledger.base_cells())
  claim state == on_base(top, base)
  claim ledger.pages.get(top) is some(page) and any number in 0..page.span_count {
    ledger.bases_in(page, number).has(base)
      and ledger.threat_in(state) == ledger.spans_of(page)[number].threat
  }
}

// Listing the states one by one.

// Whether all that the threats say is said by the ledger.
spec fn Ledger.is_part(self, threats: Threats) -> Bool {
  every state: State {
    if threats.has(state) { threats.get(state) == @threat_in(state) }
  }
}

// Whether the threats list the states of the page's first few spans.
spec fn Ledger.has_spans(self, threats: Threats, top: State, page: Page, count: Int) -> Bool {
  @is_page(page) and count <= page.span_count and every number in 0..count {
    every base in @bases_in(page, number) { threats.has(on_base(top, base)) }
  }
}

proof fn all_the_pages_are_the_whole(ledger: Ledger, threats: Threats) {
  require ledger.is_laid_out(), ledger.is_part(threats)
  require every top, page in ledger.pages { ledger.has_spans(threats, top, page, page.span_count) }
  claim every state: State { threats.get(state) == ledger.threat_in(state) } by {
    if ledger.threat_in(state) is not none { where_a_state_is(ledger, state) }
  }
}

// Looking for a piece that's spared.

spec fn Ledger.span_deals_no_spared_piece(
  self,
  game: Game,
  top: State,
  page: Page,
  number: Int,
) -> Bool {
  require @is_page(page), 0 <= number < page.span_count

  every base in @bases_in(page, number) {
    not game.is_spared_spec(on_base(top, base), @spans_of(page)[number].threat.piece)
  }
}

spec fn Ledger.page_deals_no_spared_piece(self, game: Game, top: State, page: Page) -> Bool {
  @is_page(page)
    and every number in 0..page.span_count { @span_deals_no_spared_piece(game, top, page, number) }
}

proof fn a_lower_base_is_no_higher(game: Game, top: State, lower: Base, base: Base) {
  require lower <= base, game.well.is_higher(top.stack | lower, game.mercy.above)
  claim game.well.is_higher(top.stack | base, game.mercy.above)

  prove game.mercy.has_begun(game.well, top.stack | lower)
  prove game.mercy.has_begun(game.well, top.stack | base)
}

proof fn the_last_base_decides(ledger: Ledger, game: Game, top: State, page: Page, number: Int) {
  require ledger.is_laid_out(), ledger.is_page(page), 0 <= number < page.span_count

  spec bases = ledger.bases_in(page, number)
  spec piece = ledger.spans_of(page)[number].threat.piece
  claim if bases.last() is some(last) and not game.is_spared_spec(on_base(top, last), piece) {
    ledger.span_deals_no_spared_piece(game, top, page, number)
  }

  if bases.last() is some(last) and not game.is_spared_spec(on_base(top, last), piece) {
    prove every base in bases { not game.is_spared_spec(on_base(top, base), piece) } by {
      if game.is_spared_spec(on_base(top, base), piece) {
        a_lower_base_is_no_higher(game, top, base, last)
      }
    }
  }
}

proof fn no_page_deals_a_spared_piece(ledger: Ledger, game: Game) {
  require ledger.is_laid_out()
  require every top, page in ledger.pages { ledger.page_deals_no_spared_piece(game, top, page) }
  claim every state: State {
    if ledger.threat_in(state) is some(threat) { not game.is_spared_spec(state, threat.piece) }
  } by {
    where_a_state_is(ledger, state)
  }
}

// What the quick check has shown of a span, and of a page.

spec fn Ledger.span_counts_down(
  self,
  page: Page,
  number: Int,
  piece: PieceId,
  choice: Choice,
  later: Page,
) -> Bool {
  require @is_page(page), 0 <= number < page.span_count

  threat = @spans_of(page)[number].threat
  threat.piece != piece
    or every base in @bases_in(page, number) { is_sooner(@threat_on(later, base), threat, choice) }
}

spec fn Ledger.span_nears_the_end(
  self,
  game: Game,
  top: State,
  page: Page,
  number: Int,
  piece: PieceId,
  choice: Choice,
) -> Bool {
  require @is_page(page), 0 <= number < page.span_count

  threat = @spans_of(page)[number].threat
  threat.piece != piece or every base in @bases_in(page, number) {
    @nears_the_end(game, on_base(top, base), threat, choice)
  }
}

spec fn Ledger.page_nears_the_end(
  self,
  game: Game,
  top: State,
  page: Page,
  piece: PieceId,
  choice: Choice,
) -> Bool {
  @is_page(page) and every number in 0..page.span_count {
    @span_nears_the_end(game, top, page, number, piece, choice)
  }
}

spec fn Ledger.page_holds(self, game: Game, top: State, page: Page) -> Bool {
  @is_page(page) and every number in 0..page.span_count {
    every base in @bases_in(page, number) {
      @threat_holds(game, on_base(top, base), @spans_of(page)[number].threat)
    }
  }
}

// If the base is left alone, each of the page's states goes to the same base on one later page.
proof fn a_page_moves_together(
  ledger: Ledger,
  game: Game,
  top: State,
  page: Page,
  piece: PieceId,
  choice: Choice,
) {
  require ledger.suits(game.well), ledger.pages.get(top) == page
  claim if game.step(top.hand, piece, choice) is some(step) {
    landing_on(game.well, top.stack, step) is not none
      or ledger.page_nears_the_end(game, top, page, piece, choice)
  } else {
    ledger.page_nears_the_end(game, top, page, piece, choice)
  }

  claim if game.dealer.may_offer(top.memory, piece)
      and game.step(top.hand, piece, choice) is some(step)
      and landing_on(game.well, top.stack, step) is some(landing)
      and landing.piece & ledger.base_cells() == 0
      and ledger.pages.get(State {
        stack: landing.stack,
        memory: game.dealer.after(top.memory, piece),
        hand: step.hand,
      }) is some(later)
      and (every number in 0..page.span_count {
        ledger.span_counts_down(page, number, piece, choice, later)
      }) {
    ledger.page_nears_the_end(game, top, page, piece, choice)
  }

  if game.dealer.may_offer(top.memory, piece)
      and game.step(top.hand, piece, choice) is some(step)
      and landing_on(game.well, top.stack, step) is some(landing)
      and landing.piece & ledger.base_cells() == 0 {
    next = State {
      stack: landing.stack,
      memory: game.dealer.after(top.memory, piece),
      hand: step.hand,
    }

    if ledger.pages.get(next) is some(later) {
      prove every base in ledger.sets[page.set] {
        game.after(on_base(top, base), piece, choice) == on_base(next, base)
          and ledger.threat_in(on_base(next, base)) == ledger.threat_on(later, base)
      } by {
        if step.placement is some(placement) {
          bottom_rows_are_left_alone(game.well, top.stack, base, ledger.base_bits, placement.cells)
        }

        a_state_on_a_page(ledger, next, later, base)
      }
    }
  }
}

proof fn every_page_is_enough(ledger: Ledger, game: Game) {
  require ledger.suits(game.well), ledger.threat_in(start) is not none
  require every top, page in ledger.pages { ledger.page_holds(game, top, page) }
  claim ledger.wins(game)

  prove every state: State {
    if ledger.threat_in(state) is some(threat) { ledger.threat_holds(game, state, threat) }
  } by {
    where_a_state_is(ledger, state)
  }
}

pub proof fn the_plain_check_agrees(ledger: Ledger, game: Game) {
  require ledger.wins(game)
  claim if ledger.plain() returns listed { is_closed(game, listed) }

  if ledger.plain() returns listed and listed is :dealer(threats) {
    the_same_threats_hold(ledger, game, threats)
  }
}

proof fn the_same_threats_hold(ledger: Ledger, game: Game, threats: Threats) {
  require ledger.wins(game), every state: State { threats.get(state) == ledger.threat_in(state) }
  claim is_closed(game, :dealer(threats))

  prove every state, threat in threats {
    ledger.threat_in(state) == threat and ledger.threat_holds(game, state, threat)
  }

  prove every state, _ in threats { threat_holds(game, threats, state) }
}

// The plain check's promise, without listing the states one by one.
pub proof fn a_winning_ledger_ends_the_game(ledger: Ledger, game: Game, state: State, count: Int) {
  require ledger.wins(game), ledger.threat_in(state) is some(threat) and threat.within <= count
  decreases count + game.aids.empty_places(state.hand)
  claim not game.can_last(state, count)

  if ledger.threat_in(state) is some(own) {
    prove every choice: Choice {
      if game.after(state, own.piece, choice) is some(next) {
        not game.can_last(next, count - choice.drop_count())
      }
    } by {
      if game.after(state, own.piece, choice) is some(next) {
        a_winning_ledger_ends_the_game(ledger, game, next, count - choice.drop_count())
      }
    }
  }
}
