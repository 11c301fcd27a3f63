// Drops a piece on many states at once.
//
// A state's word has two parts. Its *base* is the well's bottom rows, and its *top* is the other
// rows and the tail. A *block* is a top with a set of bases. Most pieces come to rest in
// the top, so one move takes the whole block to another top with the same bases. The tests hold
// this to the moves of single words in packed.stet.
import ./dealer { PieceSet }
import ./number_set {
  Chunk, Collector, all_lanes, chunk_of, group_of, group_stride, lane_count, lanes_of,
}
import ./packed { Opened, Packed, Tail, Word }
import ./piece { PieceId }
import ./well { Cells, Well, word_bits }

// Some tables have an item for every base, and a chunk has room for only so many groups.
pub const max_base_bits = 18

pub type Base = u32

// A word whose base is empty.
pub type Top = Word

const unnumbered = u32.max_value()

// The game, with a number for each base that the search has met. A set of bases holds those
// numbers.
pub type Blocks {
  pub readonly game: Packed,
  pub readonly base_rows: Size,
  base_bits: Int where 0 <= it <= max_base_bits,
  numbers: List<u32>,       // by base
  bases: List<Base>,        // by number
  next_numbers: List<u32>,  // by how many cells a base has

  // For each group and cell, the lanes whose bases have that cell or one above it.
  shadows: List<[u64; max_base_bits]>,

  // By base, what's left once its full rows have gone.
  clearings: List<Clearing>,
}

type Clearing { remaining: Base, cells_gone: u8 }

// A place where a piece may come to rest, on those bases that have none of `blockers` in their
// shadow and one of `supports`. It has no supports if the top or the floor holds the piece up. A
// move that drops nothing is a spot with no cells.
pub type Spot {
  blockers: Cells,
  supports: Cells,
  inside: Base,  // the piece's cells in the base
  above: Cells,  // the top's cells with the rest of the piece, less their full rows
  tail: Tail,
}

// More rows make blocks larger, but more pieces then land in the base, a state at a time.
pub fn usual_base_rows(well: Well) -> Size {
  min(well.height / 2, max_base_bits / max(well.width, 2))
}

pub fn Blocks.new(take game: Packed, base_rows: Size) -> Blocks {
  require base_rows < game.well.height, base_rows * game.well.width <= max_base_bits

  base_bits = base_rows * game.well.width
  clearings = List.filled_by(1 << base_bits, base => {
    remaining = game.without_full_rows(u64(base))
    Clearing {
      remaining: u32(remaining),
      cells_gone: u8(u64(base).count_ones() - remaining.count_ones()),
    }
  })

  Blocks {
    game,
    base_rows,
    base_bits,
    numbers: List.filled(1 << base_bits, unnumbered),
    bases: [],
    next_numbers: List.filled(base_bits + 1, unnumbered),
    shadows: [],
    clearings,
  }
}

inline fn Blocks.base_cells(self) -> Cells { (u64(1) << @base_bits) - 1 }

pub fn Blocks.group_count(self) -> Size { @shadows.size }

// There's a collector for each number of the base's cells that a move might clear. Only whole rows
// are cleared, so only those collectors get room, for every base that has a number so far.
pub fn Blocks.make_room_in(self, edit collectors: [Collector]) {
  for rows in 0..=@base_rows {
    collectors[rows * @game.well.width].make_room(@group_count())
  }
}

pub inline fn Blocks.split(self, word: Word) -> (Top, Base) {
  base = u32(@game.stack_of(word) & @base_cells())
  (word ^ @game.word(base, 0), base)
}

pub inline fn Blocks.join(self, top: Top, base: Base) -> Word { top | @game.word(base, 0) }

pub inline fn Blocks.base_of(self, number: Int) -> Base { @bases[number] }

// The base has to have a number.
pub inline fn Blocks.number_of(self, base: Base) -> u32 { @numbers[base] }

// Returns the chunk that has just this base, or none if the base has no number yet.
pub inline fn Blocks.find(self, base: Base) -> Chunk? {
  if @numbers[base] == unnumbered { none } else { chunk_of(@numbers[base]) }
}

// Like `find`, but gives the base a number if it needs one. A group's bases all have as many cells,
// since a top often allows only some counts, and its chunks are then fuller.
pub fn Blocks.add(edit self, base: Base) -> Chunk {
  if @find(base) is some(chunk) { return chunk }
  edit next = @next_numbers[base.count_ones()]
  if next == unnumbered or next % group_stride == lane_count {
    next = u32(@bases.size)
    @bases.grow_by(group_stride, 0)
    @shadows.push([0; max_base_bits])
  }

  number = replace(edit next, next + 1)
  (@numbers[base], @bases[number]) = (number, base)
  chunk = chunk_of(number)
  shadow = @game.open(@join(0, base)).shadow
  for cell in 0..@base_bits {
    if (shadow >> cell) & 1 == 1 { @shadows[group_of(chunk)][cell] |= lanes_of(chunk) }
  }

  chunk
}

// Those of the top's offers that mercy keeps back from a high base. There are none unless the top's
// rows are empty, and mercy begins below them.
pub inline fn Blocks.spared_by_base(self, top: Opened) -> PieceSet {
  @game.offers(top) & ~@game.offers_on(top.stack | @base_cells(), top.tail)
}

// The chunk's lanes whose bases are high enough for mercy, which has to begin in the base.
pub inline fn Blocks.high_lanes(self, chunk: Chunk) -> u64 {
  @shadowed(chunk, @game.well.floor() << (@game.mercy.above * @game.well.width))
}

// Calls `test` with each spot that the deal may come to, until it returns true.
pub inline fn Blocks.any_spot(self, top: Opened, dealt: PieceId, test: fn(Spot) -> Bool) -> Bool {
  @game.any_turn(top, dealt, turn => {
    if turn.dropped is some(piece) { return @any_landing(top, piece, turn.tail, test) }
    test(Spot { blockers: 0, supports: 0, inside: 0, above: top.stack, tail: turn.tail })
  })
}

inline fn Blocks.any_landing(
  self,
  top: Opened,
  piece: PieceId,
  tail: Tail,
  test: fn(Spot) -> Bool,
) -> Bool {
  @game.any_drop(top, piece, (outline, lowest) => {
    // The top alone would let the piece fall as far as `lowest`. A base may stop it sooner.
    var anchor: Int = lowest, supports: Cells = 0
    loop {
      cells = outline.cells << anchor
      blockers = (outline.underside << anchor) & @base_cells()
      above = @game.without_full_rows(top.stack | (cells & ~@base_cells()))
      if test(Spot { blockers, supports, inside: u32(cells & @base_cells()), above, tail }) {
        return true
      }

      (anchor, supports) = (anchor + @game.well.width, blockers)
      if blockers == 0 or anchor >= word_bits or (outline.anchors >> anchor) & 1 == 0 {
        return false
      }
    }
  })
}

// Whether the piece comes to rest here whatever the base is.
pub inline fn Spot.suits_every_base(self) -> Bool { @blockers | @supports == 0 }

pub inline fn Spot.leaves_the_base_alone(self) -> Bool { @inside == 0 }

// The chunk's lanes for which the piece comes to rest at the spot.
pub inline fn Blocks.resting(self, spot: Spot, chunk: Chunk) -> u64 {
  held = if spot.supports == 0 { all_lanes } else { @shadowed(chunk, spot.supports) }
  chunk & held & ~@shadowed(chunk, spot.blockers)
}

inline fn Blocks.shadowed(self, chunk: Chunk, cells: Cells) -> u64 {
  var lanes: u64 = 0, remaining = cells
  while remaining != 0 {
    lanes |= @shadows[group_of(chunk)][remaining.trailing_zeros()]
    remaining &= remaining - 1
  }

  lanes
}

// The top after the piece rests at the spot, if that clears so many of the base's cells.
pub inline fn Blocks.next_top(self, spot: Spot, cells_gone: Int = 0) -> Top {
  @game.word((spot.above >> cells_gone) & ~@base_cells(), spot.tail)
}

// The base after the piece rests on it at the spot, and how many of its cells that clears.
pub inline fn Blocks.next_base(self, spot: Spot, base: Base) -> (Base, Int) {
  Clearing { remaining, cells_gone } = @clearings[base | spot.inside]
  (remaining | u32((spot.above >> cells_gone) & @base_cells()), cells_gone)
}
