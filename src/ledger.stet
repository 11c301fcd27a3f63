// A dealer's strategy that's too long to keep a state at a time, and a quick check of it.
//
// The states that differ only in the well's bottom rows, their *base*, have one *top*, and are
// listed on one *page*. Many pages have the same set of bases, and say the same thing about
// long *spans* of it. Like the check in strategy.stet, this one plays by the plain rules of the
// game, and shares no moves with the search.
import parallel
import ./dealer { PieceSet, first_piece }
import ./game { Game, State, start }
import ./piece { PieceId, Placement }
import ./strategy { Strategy, Threat, Threats, is_closed }
import ./well { Cells, Width }

pub type Base = u32

// How many of a stack's low bits are its base. They have to be whole rows.
pub type BaseBits = Int where 0 <= it <= 24

// The threat in each of a page's states from where the last span ended, up to `end`.
pub data Span { end: u32, threat: Threat }

// Positions in `Ledger.sets` and `Ledger.spans`.
pub data Page { set: u32, first_span: Size, span_count: u32 }

pub data Ledger {
  base_bits: BaseBits,
  pages: Map<State, Page> = Map(),  // by top, which is a state with an empty base
  sets: List<List<Base>> = [],      // each in order
  spans: List<Span> = [],
}

pub inline fn Ledger.base_cells(self) -> Cells { (u64(1) << @base_bits) - 1 }

pub inline fn Ledger.spans_of(self, page: Page) -> [Span] {
  @spans[page.first_span..][..page.span_count]
}

// Calls `visit` with the bases of each of the page's spans, and their threat.
pub inline fn Ledger.each_span(self, page: Page, visit: fn([Base], Threat)) {
  var from: u32 = 0
  for span in @spans_of(page) {
    visit(@sets[page.set][from..span.end], span.threat)
    from = span.end
  }
}

// Adds a state to the spans of a page, where it's at this position.
pub inline fn extend_spans(edit spans: List<Span>, position: Int, threat: Threat) {
  if position > 0 and spans[spans.size - 1].threat == threat {
    spans[spans.size - 1].end += 1
  } else {
    spans.push(Span { end: u32(position + 1), threat })
  }
}

pub fn Ledger.state_count(self) -> Int {
  var count = 0
  for _, page in @pages { count += @sets[page.set].size }
  count
}

pub inline fn Ledger.get(self, state: State) -> Threat? {
  page = try @pages.get(State { ..state, stack: state.stack & ~@base_cells() })
  base = u32(state.stack & @base_cells())
  position = @sets[page.set].partition_point(other => other < base)
  if @sets[page.set].get(position) != base { return none }
  spans = @spans_of(page)
  spans[spans.partition_point(span => span.end <= position)].threat
}

// The same strategy, a state at a time.
pub fn Ledger.plain(self) -> Strategy {
  var threats = Threats()
  for top, page in @pages {
    @each_span(page, (bases, threat) => {
      for base in bases { threats[State { ..top, stack: top.stack | base }] = threat }
    })
  }

  :dealer(threats)
}

// Returns true only if the strategy wins the game, and lists no state twice. It doesn't say what's
// wrong, and it also returns false if a base has a full row, which no game can lead to.
pub fn Ledger.surely_wins(self, game: Game) -> Bool {
  tested claim if result { is_closed(game, @plain()) }

  @base_bits % game.well.width == 0
    and all_below(@sets.size, at => @is_sound_set(game.well.width, @sets[at]))
    and all_below(@pages.size, at => @is_sound_page(@pages.key_at(at), @pages.value_at(at)))
    and @get(start) is not none
    and all_below(@pages.size, at => @holds_at(game, @pages.key_at(at), @pages.value_at(at)))
}

// Tests each number below the count, on all cores.
inline fn all_below(count: Size, test: pure fn(Int) -> Bool) -> Bool {
  parallel.fold(
    count,
    500,
    0,
    (edit failures, at) => { failures += Int(not test(at)) },
    (edit failures, take later) => { failures += later },
  ) == 0
}

// Whether the bases are in order, and none is too large or has a full row.
fn Ledger.is_sound_set(self, width: Width, set: [Base]) -> Bool {
  var left_wall: Cells = 0
  for cell in 0..@base_bits by width { left_wall |= u64(1) << cell }
  right_wall = left_wall << (width - 1)

  var least: Cells = 0
  for base in set {
    if base < least or base > @base_cells() { return false }

    // Adding 1 to a row carries into its last cell just if all the others are filled.
    if ((base & ~right_wall) + left_wall) & base & right_wall != 0 { return false }
    least = u64(base) + 1
  }

  true
}

// Whether the page's spans cover its set, in order.
fn Ledger.is_sound_page(self, top: State, page: Page) -> Bool {
  set = @sets.get(page.set) else return false
  var from: u32 = 0
  for span in @spans.slice(page.first_span, page.first_span + page.span_count) else return false {
    if span.end <= from { return false }
    from = span.end
  }

  from == set.size and top.stack & @base_cells() == 0
}

fn Ledger.holds_at(self, game: Game, top: State, page: Page) -> Bool {
  var pieces: PieceSet = 0
  for span in @spans_of(page) {
    if span.threat.within == 0 or not game.dealer.may_offer(top.memory, span.threat.piece) {
      return false
    }

    pieces |= u64(1) << span.threat.piece
  }

  flawed = first_piece(pieces, piece => {
    not game.pieces[piece].placements.all(
      placement => @holds_after(game, top, page, piece, placement)
    )
  })

  flawed is none
}

// Whether the placement brings the end nearer, in each of the page's states that deals its piece.
inline fn Ledger.holds_after(
  self,
  game: Game,
  top: State,
  page: Page,
  piece: PieceId,
  placement: Placement,
) -> Bool {
  // If the top stops the piece before it gets to the base, the base makes no difference.
  landing = game.well.drop(top.stack, placement.cells) else return true
  if landing.piece & @base_cells() == 0 {
    next = State { stack: landing.stack, memory: game.dealer.after(top.memory, piece) }
    return @counts_down(page, piece, @pages.get(next) else return false)
  }

  var holds = true
  @each_span(page, (bases, threat) => {
    holds = holds
      and (threat.piece != piece or bases.all(base => {
        next =
          game.after(State { ..top, stack: top.stack | base }, piece, placement) else return true
        @get(next) is some(later) and later.within < threat.within
      }))
  })

  holds
}

// Whether each base that's dealt the piece is on the later page too, with a lower count.
fn Ledger.counts_down(self, page: Page, piece: PieceId, later: Page) -> Bool {
  (set, later_set, later_spans) = (@sets[page.set], @sets[later.set], @spans_of(later))
  var from: u32 = 0, at = 0, later_span = 0
  for span in @spans_of(page) {
    bases = set[replace(edit from, span.end)..span.end]
    if span.threat.piece != piece { continue }
    if later.set == page.set and later_spans is [only] and only.threat.within < span.threat.within {
      continue
    }

    for base in bases {
      while at < later_set.size and later_set[at] < base { at += 1 }
      if later_set.get(at) != base { return false }
      while later_spans[later_span].end <= at { later_span += 1 }
      if later_spans[later_span].threat.within >= span.threat.within { return false }
      at += 1
    }
  }

  true
}
