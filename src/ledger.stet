// A dealer's strategy that's too long to keep a state at a time, and a quick check of it.
//
// The states that differ only in the well's bottom rows, their *base*, have one *top*, and are
// listed on one *page*. Tops whose pages say the same thing share one. Like the check in
// strategy.stet, this one plays by the plain rules of the game, and shares no moves with the
// search.
import parallel
import ./dealer { PieceSet, first_piece }
import ./game { Game, State, start }
import ./piece { PieceId, Placement }
import ./strategy { Strategy, Threat, Threats, is_closed }
import ./well { Cells }

// A base, a piece and a count, from the highest bits down. So entries sort by their bases.
pub type Entry = u64

pub const max_base_bits = 24

// The low bits of a stack that are its base. They have to be whole rows.
pub type BaseBits = Int where 0 <= it <= max_base_bits

pub data Ledger {
  base_bits: BaseBits,
  tops: Map<State, u32>,  // states with empty bases, and the numbers of their pages
  pages: List<List<Entry>>,
}

pub inline fn entry_of(base: Cells, threat: Threat) -> Entry {
  (base << 40) | (u64(threat.piece) << 32) | threat.within
}

pub inline fn base_of(entry: Entry) -> Cells { entry >> 40 }

inline fn piece_of(entry: Entry) -> u8 { u8.wrap(entry >> 32) }

inline fn within_of(entry: Entry) -> u32 { u32.wrap(entry) }

pub inline fn threat_of(entry: Entry) -> Threat {
  Threat { piece: piece_of(entry), within: within_of(entry) }
}

pub inline fn Ledger.base_cells(self) -> Cells { (u64(1) << @base_bits) - 1 }

pub fn Ledger.state_count(self) -> Int {
  var count = 0
  for _, page in @tops { count += @pages[page].size }
  count
}

pub inline fn Ledger.get(self, state: State) -> Threat? {
  page = @pages[try @tops.get(State { ..state, stack: state.stack & ~@base_cells() })]
  base = state.stack & @base_cells()
  entry = try page.get(page.partition_point(each => base_of(each) < base))
  if base_of(entry) == base { threat_of(entry) } else { none }
}

// The same strategy, a state at a time.
pub fn Ledger.plain(self) -> Strategy {
  var threats = Threats()
  for top, page in @tops {
    for entry in @pages[page] {
      threats[State { ..top, stack: top.stack | base_of(entry) }] = threat_of(entry)
    }
  }

  :dealer(threats)
}

// Returns true only if the strategy wins the game, and lists no state twice. It doesn't say what's
// wrong, and it also returns false if a base has a full row, which no game can lead to.
pub fn Ledger.surely_wins(self, game: Game) -> Bool {
  tested claim if result { is_closed(game, @plain()) }

  if @tops.any((_, page) => page >= @pages.size) { return false }
  if @base_bits % game.well.width != 0 or @get(start) is none { return false }
  pieces = parallel.map(@pages, page => @pieces_on(game, page))
  flaw_count = parallel.fold(
    @tops.size,
    500,
    0,
    (edit count, at) => {
      page = @tops.value_at(at)
      count += Int(
        not (pieces[page] is some(dealt) and @holds_at(game, @tops.key_at(at), @pages[page], dealt))
      )
    },
    (edit count, take later) => { count += later },
  )

  flaw_count == 0
}

// Returns the pieces that the page deals, or none if it isn't in order or has an entry that makes
// no sense.
fn Ledger.pieces_on(self, game: Game, page: [Entry]) -> PieceSet? {
  var left_wall: Cells = 0
  for cell in 0..@base_bits by game.well.width { left_wall |= u64(1) << cell }
  right_wall = left_wall << (game.well.width - 1)

  var pieces: PieceSet = 0, least_base: Cells = 0
  for entry in page {
    base = base_of(entry)
    if base < least_base or base > @base_cells() { return none }
    if piece_of(entry) >= game.pieces.size or within_of(entry) == 0 { return none }

    // Adding 1 to a row carries into its last cell just if all the others are filled.
    if ((base & ~right_wall) + left_wall) & base & right_wall != 0 { return none }
    pieces |= u64(1) << piece_of(entry)
    least_base = base + 1
  }

  pieces
}

fn Ledger.holds_at(self, game: Game, top: State, page: [Entry], pieces: PieceSet) -> Bool {
  flawed = first_piece(pieces, piece => {
    not game.dealer.may_offer(top.memory, piece)
      or game.pieces[piece].placements.any(
        placement => not @holds_after(game, top, page, piece, placement)
      )
  })

  top.stack & @base_cells() == 0 and flawed is none
}

// Whether the placement brings the end nearer, in each of the page's states that deals its piece.
inline fn Ledger.holds_after(
  self,
  game: Game,
  top: State,
  page: [Entry],
  piece: PieceId,
  placement: Placement,
) -> Bool {
  // If the top stops the piece before it gets to the base, the base makes no difference.
  landing = game.well.drop(top.stack, placement.cells) else return true
  if landing.piece & @base_cells() == 0 {
    next = State { stack: landing.stack, memory: game.dealer.after(top.memory, piece) }
    return counts_down(page, piece, @pages[@tops.get(next) else return false])
  }

  for entry in page {
    if piece_of(entry) != piece { continue }
    next =
      game.after(State { ..top, stack: top.stack | base_of(entry) }, piece, placement) else continue
    later = @get(next) else return false
    if later.within >= within_of(entry) { return false }
  }

  true
}

// Whether each base that's dealt the piece is on the later page too, with a lower count.
fn counts_down(page: [Entry], piece: PieceId, later: [Entry]) -> Bool {
  var at = 0
  for entry in page {
    if piece_of(entry) != piece { continue }
    while at < later.size and base_of(later[at]) < base_of(entry) { at += 1 }
    next = later.get(at) else return false
    if base_of(next) != base_of(entry) or within_of(next) >= within_of(entry) { return false }
    at += 1
  }

  true
}
