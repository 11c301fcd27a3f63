// A dealer's strategy that's too long to keep a state at a time, and a quick check of it.
//
// The states that differ only in the well's bottom rows, their *base*, have one *top*, and are
// listed on one *page*. Many pages have the same set of bases, and say the same thing about
// long *spans* of it. Like the check in strategy.stet, this one plays by the plain rules of the
// game, and shares no moves with the search.
part proofs/ledger

import parallel
import ./dealer { PieceSet }
import ./game { Choice, Game, State, Step, start }
import ./piece { PieceId }
import ./strategy { Strategy, Threat, Threats, is_closed, threat_holds }
import ./well { Cells, Landing, Well, a_full_row_carries, bottom_rows_are_left_alone, has }

pub type Base = u32

// How many of a stack's low bits are its base. They have to be whole rows.
pub type BaseBits = Int where 0 <= it <= 24

// The threat in each of a page's states from where the last span ended, up to `end`.
pub data Span { end: u32, threat: Threat }

// Positions in `Ledger.sets` and `Ledger.spans`.
pub data Page { set: u32, first_span: Size, span_count: u32 }

pub data Ledger {
  base_bits: BaseBits,
  pages: Map<State, Page> = Map(),  // by top, which is a state with an empty base
  sets: List<List<Base>> = [],      // each in order
  spans: List<Span> = [],
}

pub inline fn Ledger.base_cells(self) -> Cells { (u64(1) << @base_bits) - 1 }

pub inline fn Ledger.spans_of(self, page: Page) -> [Span] {
  @spans[page.first_span..][..page.span_count]
}

// The bases of the page's span with this number.
pub inline fn Ledger.bases_in(self, page: Page, number: Int) -> [Base] {
  spans = @spans_of(page)
  @sets[page.set][if number == 0 { 0 } else { spans[number - 1].end }..spans[number].end]
}

// Adds a state to the spans of a page, where it's at this position.
pub inline fn extend_spans(edit spans: List<Span>, position: Int, threat: Threat) {
  if position > 0 and spans[spans.size - 1].threat == threat {
    spans[spans.size - 1].end += 1
  } else {
    spans.push(Span { end: u32(position + 1), threat })
  }
}

pub fn Ledger.state_count(self) -> Int {
  var count = 0
  for _, page in @pages { count += @sets[page.set].size }
  count
}

pub inline fn Ledger.get(self, state: State) -> Threat? {
  claim if @is_laid_out() { result == @threat_in(state) }

  page = try @pages.get(State { ..state, stack: state.stack & ~@base_cells() })
  base = u32(state.stack & @base_cells())
  position = @sets[page.set].partition_point(other => other < base)
  if @sets[page.set].get(position) != base { return none }
  spans = @spans_of(page)
  number = spans.partition_point(span => span.end <= position)
  spans[number].threat
}

// The same strategy, a state at a time.
pub fn Ledger.plain(self) -> Strategy {
  claim if @is_laid_out() {
    result is :dealer(threats) and every state: State { threats.get(state) == @threat_in(state) }
  }

  var threats = Threats()
  for at in 0..@pages.size {
    @list_page(@pages.key_at(at), @pages.value_at(at), edit threats)
  }

  proof if @is_laid_out() { all_the_pages_are_the_whole(self, threats) }
  :dealer(threats)
}

fn Ledger.list_page(self, top: State, page: Page, edit threats: Threats) {
  spec is_ready = @is_laid_out() and @pages.get(top) == page and @is_part(old threats)
  claim if is_ready {
    @is_part(threats) and @has_spans(threats, top, page, page.span_count)
  }

  claim every state: State { threats.has(state) or not (old threats).has(state) }

  for number, span in @spans_of(page) {
    bases = @bases_in(page, number)
    for at, base in bases {
      invariant if is_ready { @is_part(threats) and @has_spans(threats, top, page, number) }
      invariant every done in 0..at { threats.has(on_base(top, bases[done])) }

      proof if is_ready { a_listed_state(self, top, page, number, at) }
      threats[on_base(top, base)] = span.threat
    }
  }
}

pub inline fn on_base(top: State, base: Base) -> State { State { ..top, stack: top.stack | base } }

pub fn Ledger.deals_a_spared_piece(self, game: Game) -> Bool {
  claim if @is_laid_out() {
    result == any state: State {
      @threat_in(state) is some(threat) and game.is_spared_spec(state, threat.piece)
    }
  }

  for at in 0..@pages.size {
    (top, page) = (@pages.key_at(at), @pages.value_at(at))
    for number, span in @spans_of(page) {
      invariant if @is_laid_out() {
        every done in 0..number { @span_deals_no_spared_piece(game, top, page, done) }
      }

      bases = @bases_in(page, number)
      highest = bases.last() else continue
      proof if @is_laid_out() {
        a_listed_state(self, top, page, number, bases.size - 1)
        the_last_base_decides(self, game, top, page, number)
      }

      if game.is_spared(on_base(top, highest), span.threat.piece) { return true }
    }
  }

  proof if @is_laid_out() { no_page_deals_a_spared_piece(self, game) }
  false
}

// Returns true only if the strategy wins the game, and lists no state twice. It doesn't say what's
// wrong, and it also returns false if a base has a full row, which no game can lead to.
pub fn Ledger.surely_wins(self, game: Game) -> Bool {
  claim if result { @wins(game) }
  claim if result and @plain() returns listed { is_closed(game, listed) } by {
    the_plain_check_agrees(self, game)
  }

  if not @is_sound(game.well) or @get(start) is none { return false }
  holds = all_below(@pages.size, at => @holds_at(game, @pages.key_at(at), @pages.value_at(at)))
  proof if holds { every_page_is_enough(self, game) }
  holds
}

fn Ledger.is_sound(self, well: Well) -> Bool {
  claim if result { @suits(well) }

  @base_bits % well.width == 0
    and @base_bits <= well.cell_count()
    and all_below(@sets.size, at => @is_sound_set(well, @sets[at]))
    and all_below(
      @pages.size,
      at => well.can_hold(@pages.key_at(at).stack)
        and @is_sound_page(@pages.key_at(at), @pages.value_at(at)),
    )
}

// Tests each number below the count, on all cores.
inline fn all_below(count: Size, test: pure fn(Int) -> Bool) -> Bool {
  claim if result {
    every at in 0..count { test(at) }
  }

  share = max(count.ceil_div(500), 1)
  passed = parallel.filled_by(count.ceil_div(share), part => {
    all_between(part * share, min((part + 1) * share, count), test)
  })

  prove every at in 0..count {
    if passed[at / share] { test(at) }
  }

  not passed.has(false)
}

inline fn all_between(from: Int, to: Int, test: pure fn(Int) -> Bool) -> Bool {
  claim if result {
    every at in from..to { test(at) }
  }

  for at in from..to {
    if not test(at) { return false }
  }

  true
}

// Whether the bases are in order, and none is too large or has a full row.
fn Ledger.is_sound_set(self, well: Well, set: [Base]) -> Bool {
  claim if result { @is_set(set) }
  claim if result and @base_bits % well.width == 0 {
    every base in set { well.has_no_full_row(base) }
  }

  left_wall = left_wall_of(well, @base_bits)
  right_wall = left_wall << (well.width - 1)

  var least: Cells = 0
  for at, base in set {
    invariant @is_set(set[..at]) and every done in 0..at { set[done] < least }

    if base < least or base > @base_cells() { return false }

    // Adding 1 to a row carries into its last cell just if all the others are filled.
    if ((base & ~right_wall) + left_wall) & base & right_wall != 0 { return false }
    least = u64(base) + 1
  }

  prove every base in set { @base_bits % well.width != 0 or well.has_no_full_row(base) } by {
    if @base_bits % well.width == 0 { a_full_row_carries(well, @base_bits, left_wall, base) }
  }

  true
}

// The first cell of each row of a base.
fn left_wall_of(well: Well, base_bits: BaseBits) -> Cells {
  claim well.is_left_wall(base_bits, result)

  var wall: Cells = 0
  for cell in 0..base_bits {
    if cell % well.width == 0 { wall |= u64(1) << cell }
  }

  wall
}

// Whether the page's spans cover its set, in order.
fn Ledger.is_sound_page(self, top: State, page: Page) -> Bool {
  claim if result { @is_page(page) and top.stack & @base_cells() == 0 }

  set = @sets.get(page.set) else return false
  spans = @spans.slice(page.first_span, page.first_span + page.span_count) else return false
  var from: u32 = 0
  for number, span in spans {
    invariant from == start_of(spans, number) and are_in_order(spans[..number])

    if span.end <= from { return false }
    from = span.end
  }

  from == set.size and top.stack & @base_cells() == 0
}

fn Ledger.holds_at(self, game: Game, top: State, page: Page) -> Bool {
  claim if result and @suits(game.well) and @pages.get(top) == page { @page_holds(game, top, page) }

  if not game.aids.can_hold(top.hand, game.pieces.size) { return false }
  spans = @spans_of(page)
  var pieces: PieceSet = 0
  for number, span in spans {
    invariant every done in 0..number {
      spans[done].threat.within >= 1
        and has(pieces, spans[done].threat.piece)
        and game.dealer.may_offer(top.memory, spans[done].threat.piece)
        and every base in @bases_in(page, done) {
          game.may_offer(on_base(top, base), spans[done].threat.piece)
        }
    }

    if span.threat.within == 0 or not @may_deal(game, top, page, number) { return false }
    pieces |= u64(1) << span.threat.piece
  }

  for id in 0..game.pieces.size {
    invariant if @suits(game.well) and @pages.get(top) == page {
      every done in 0..id {
        if has(pieces, done) {
          every choice: Choice { @page_nears_the_end(game, top, page, u8(done), choice) }
        }
      }
    }

    if (pieces >> id) & 1 == 0 { continue }
    choices = game.choices(top.hand, u8(id))
    if not choices.all(choice => @holds_after(game, top, page, u8(id), choice)) { return false }
    prove every choice: Choice {
      if @suits(game.well) and @pages.get(top) == page {
        @page_nears_the_end(game, top, page, u8(id), choice)
      }
    } by {
      a_page_moves_together(self, game, top, page, u8(id), choice)
    }
  }

  true
}

// Whether the span's piece may be offered in each of its states. Only mercy looks at a base.
inline fn Ledger.may_deal(self, game: Game, top: State, page: Page, number: Int) -> Bool {
  piece = @spans_of(page)[number].threat.piece
  game.dealer.may_offer(top.memory, piece)
    and (not game.mercy.names(piece)
      or @bases_in(page, number).all(base => game.may_offer(on_base(top, base), piece)))
}

// Whether the choice brings the end nearer, in each of the page's states that deals its piece.
inline fn Ledger.holds_after(
  self,
  game: Game,
  top: State,
  page: Page,
  piece: PieceId,
  choice: Choice,
) -> Bool {
  claim if result and @suits(game.well) and @pages.get(top) == page {
    @page_nears_the_end(game, top, page, piece, choice)
  }

  // If no piece drops, or the top stops it before it gets to the base, the base makes no
  // difference.
  proof if @suits(game.well) and @pages.get(top) == page {
    a_page_moves_together(self, game, top, page, piece, choice)
  }

  step = game.step(top.hand, piece, choice) else return true
  landing = landing_on(game.well, top.stack, step) else return true
  if landing.piece & @base_cells() == 0 {
    next = State {
      stack: landing.stack,
      memory: game.dealer.after(top.memory, piece),
      hand: step.hand,
    }

    return @counts_down(page, piece, choice, @pages.get(next) else return false)
  }

  for number, span in @spans_of(page) {
    invariant if @is_laid_out() and @is_page(page) {
      every done in 0..number { @span_nears_the_end(game, top, page, done, piece, choice) }
    }

    if span.threat.piece != piece { continue }
    bases = @bases_in(page, number)
    for at, base in bases {
      invariant if @is_laid_out() {
        every done in 0..at {
          @nears_the_end(game, on_base(top, bases[done]), span.threat, choice)
        }
      }

      next = game.after(on_base(top, base), piece, choice) else continue
      later = @get(next) else return false
      if later.within + choice.drop_count() > span.threat.within { return false }
    }
  }

  true
}

// A step that drops nothing lands no cells, and leaves the stack as it is.
inline fn landing_on(well: Well, stack: Cells, step: Step) -> Landing? {
  placement = step.placement else return Landing { piece: 0, stack, rows_cleared: 0 }
  well.drop(stack, placement.cells)
}

// Whether each base that's dealt the piece is on the later page too, with a count that's lower by
// at least what the choice drops.
fn Ledger.counts_down(self, page: Page, piece: PieceId, choice: Choice, later: Page) -> Bool {
  spec is_ready = @is_laid_out() and @is_page(page) and @is_page(later)
  claim if result and is_ready {
    every number in 0..page.span_count { @span_counts_down(page, number, piece, choice, later) }
  }

  (later_set, later_spans) = (@sets[later.set], @spans_of(later))
  var at: Size = 0, later_span: Size = 0
  for number, span in @spans_of(page) {
    invariant if is_ready {
      every done in 0..number { @span_counts_down(page, done, piece, choice, later) }
    }

    if span.threat.piece != piece { continue }
    bases = @bases_in(page, number)
    if later.set == page.set
        and later_spans is [only]
        and only.threat.within + choice.drop_count() <= span.threat.within {
      continue
    }

    for position, base in bases {
      invariant if is_ready {
        every done in 0..position {
          is_sooner(@threat_on(later, bases[done]), span.threat, choice)
        }
      }

      while at < later_set.size and later_set[at] < base { at += 1 }
      if later_set.get(at) != base { return false }
      while later_spans[later_span].end <= at { later_span += 1 }
      proof if is_ready { a_base_has_one_threat(self, later, later_span, at) }
      if later_spans[later_span].threat.within + choice.drop_count() > span.threat.within {
        return false
      }

      at += 1
    }
  }

  true
}

// The rest is the words that the claims use.

// Whether each set is in order, and each page's spans cover its set. No state is then listed twice.
pub spec fn Ledger.is_laid_out(self) -> Bool {
  (every set in @sets { @is_set(set) })
    and every top, page in @pages { @is_page(page) and top.stack & @base_cells() == 0 }
}

pub spec fn Ledger.is_set(self, set: [Base]) -> Bool {
  every later in 0..set.size {
    set[later] <= @base_cells() and every earlier in 0..later { set[earlier] < set[later] }
  }
}

pub spec fn Ledger.is_page(self, page: Page) -> Bool {
  page.set < @sets.size
    and page.first_span + page.span_count <= @spans.size
    and are_in_order(@spans_of(page))
    and start_of(@spans_of(page), page.span_count) == @sets[page.set].size
}

pub spec fn are_in_order(spans: [Span]) -> Bool {
  every later in 0..spans.size {
    every earlier in 0..later { spans[earlier].end < spans[later].end }
  }
}

pub spec fn start_of(spans: [Span], number: Int) -> Int { spans.get(number - 1)?.end else 0 }

// Whether it's laid out as it should be and inside the well, with bases of whole rows, none full.
pub spec fn Ledger.suits(self, well: Well) -> Bool {
  @is_laid_out()
    and @base_bits % well.width == 0
    and @base_bits <= well.cell_count()
    and (every top, _ in @pages { well.contains(top.stack) })
    and every set in @sets {
      every base in set { well.has_no_full_row(base) }
    }
}

// What the ledger says to do in a state.
pub spec fn Ledger.threat_in(self, state: State) -> Threat? {
  opaque
  page = try @pages.get(State { ..state, stack: state.stack & ~@base_cells() })
  @threat_on(page, u32(state.stack & @base_cells()))
}

pub spec fn Ledger.threat_on(self, page: Page, base: Base) -> Threat? {
  opaque
  if not @is_page(page) { return none }
  position = try @sets[page.set].find_where(each => each == base)
  @spans_of(page).first_where(span => position < span.end)?.threat
}

// Whether the start is listed, and the threat holds in every state that is.
pub spec fn Ledger.wins(self, game: Game) -> Bool {
  @suits(game.well) and @threat_in(start) is not none and every state: State {
    if @threat_in(state) is some(threat) { @threat_holds(game, state, threat) }
  }
}

pub spec fn Ledger.threat_holds(self, game: Game, state: State, threat: Threat) -> Bool {
  threat.within >= 1
    and game.may_offer(state, threat.piece)
    and game.aids.can_hold(state.hand, game.pieces.size)
    and every choice: Choice { @nears_the_end(game, state, threat, choice) }
}

spec fn Ledger.nears_the_end(
  self,
  game: Game,
  state: State,
  threat: Threat,
  choice: Choice,
) -> Bool {
  if game.may_offer(state, threat.piece) and game.after(state, threat.piece, choice) is some(next) {
    is_sooner(@threat_in(next), threat, choice)
  }
}

spec fn is_sooner(later: Threat?, threat: Threat, choice: Choice) -> Bool {
  later is some(other) and other.within + choice.drop_count() <= threat.within
}
