// Makes a ledger out of portions of a strategy's lines, which may come in any order.
part proofs/binder

import parallel
import ./game { State }
import ./ledger { Base, BaseBits, Ledger, Page, Span, on_base, start_of }
import ./ledger_text {
  a_line_of_a_run, lists_just, page_listed, run_listed, threat_at, top_of, what_a_page_lists,
}
import ./piece { PieceId }
import ./portion { Portion, covers, is_split, what_a_run_has }
import ./strategy { Threat }
import ./strategy_text { Listing }

const lookahead = 8
const unbound = Page { set: 0, first_span: 0, span_count: 0 }

// A portion with a hash of each run's bases, if those are in order.
pub data Coded { portion: Portion, codes: List<u64?> }

// A state of a page, in a form that sorts by its base.
type Entry = u64

// A top's first run becomes its page. Any others, and one that's out of order, wait in `strays`.
pub type Binder {
  pub readonly ledger: Ledger,         // whose set 0 is empty
  set_numbers: Map<u64, u32> = Map(),  // by code
  strays: List<Strays> = [],
  stray_numbers: List<u32> = [],  // by page, one more than its position in `strays`, or 0
  pub readonly listed: ProofOnly<List<Listing>> = proof_only([]),  // all that has been added
}

type Strays { page: Size, entries: List<Entry> = [] }

pub fn Coded.new(take portion: Portion) -> Coded {
  claim identical(result.portion, old portion)

  Coded { codes: List.filled_by(portion.runs.size, run => code_of(portion.bases_of(run))), portion }
}

simd fn code_of(bases: [Base]) -> u64? {
  if not bases.is_sorted() { return none }
  var low: u32 = 0, high: u32 = 0
  for base in bases {
    mixed = base *% 0x9e37_79b1
    low +%= (mixed ^ (mixed >> 15)) *% 0x85eb_ca6b
    high ^= (mixed ^ (mixed >> 13)) *% 0xc2b2_ae35
  }

  (u64(high) << 32) | low
}

pub fn Binder.new(base_bits: BaseBits) -> Binder {
  claim result.is_sound() and result.listed.is_empty() and result.ledger.base_bits == base_bits

  Binder { ledger: Ledger { base_bits, sets: [[]] } }
}

// Whether its pages and its strays have just the lines that were added, each as many times.
pub spec fn Binder.is_sound(self) -> Bool {
  has_pages(@ledger)
    and are_numbered(@strays, @stray_numbers)
    and @stray_numbers.size == @ledger.pages.size
    and (every listing in @listed { @ledger.pages.has(top_of(listing.key, @ledger.base_bits)) })
    and every position in 0..@ledger.pages.size { @tallies(position) }
}

pub fn Binder.add(edit self, coded: Coded) {
  require coded.portion.base_bits == @ledger.base_bits
  proved require @is_sound()
  claim @is_sound() and @listed == old @listed + coded.portion.listed
  claim @ledger.base_bits == old @ledger.base_bits

  // All the tops are looked up first, so that the waits for memory overlap.
  portion = coded.portion
  var page_count = @ledger.pages.size
  positions = @find_pages(portion)
  numbers = positions.map(position => Int(@stray_numbers[position]) - 1)
  for run, position in positions {
    invariant 0 <= portion.line_count(run) <= portion.listed.size
      and @listed == old @listed + portion.listed[..portion.line_count(run)]

    if numbers.get(run + 2 * lookahead) is some(later) { @strays.prefetch(later) }
    if @strays.get(numbers.get(run + lookahead) else -1) is some(later) {
      later.entries.prefetch(later.entries.size - 1)
    }

    is_new = position == page_count
    page_count += Int(is_new)
    proof what_a_run_has(portion, run)
    @add_run(
      position,
      portion.bases_of(run),
      portion.spans_of(run),
      if is_new { coded.codes[run] } else { none },
    )
  }
}

// Returns the position of each run's page, which is empty if it's new.
inline fn Binder.find_pages(edit self, portion: Portion) -> List<Int> {
  proved require @is_sound(), portion.base_bits == @ledger.base_bits
  claim @is_sound() and @listed == old @listed and @ledger.base_bits == old @ledger.base_bits
  claim result.size == portion.runs.size and are_positions(@ledger, portion, result)

  var positions = List<Int>()
  positions.reserve(portion.runs.size)
  for at, run in portion.runs {
    invariant positions.size == at and are_positions(@ledger, portion, positions)

    positions.push(@ledger.pages.position_or_insert(run.top, unbound))
  }

  @stray_numbers.grow_to(@ledger.pages.size, 0)
  proof empty_pages_change_nothing(old self, self)
  positions
}

// A run that's given with its code becomes the page, if that's still empty.
inline fn Binder.add_run(edit self, position: Int, bases: [Base], spans: [Span], code: u64?) {
  proved require @is_sound(), 0 <= position < @ledger.pages.size
  spec top = old @ledger.pages.key_at(position)
  proved require is_split(@ledger.base_bits, top, bases), covers(spans, bases)
  claim @is_sound() and @listed == old @listed + run_listed(top, bases, spans)
  claim have_the_same_tops(old @ledger, @ledger)

  if code is some(known) and @ledger.pages.value_at(position) == unbound {
    @bind(position, bases, spans, known)
  } else {
    @set_aside(position, bases, spans)
  }

  @listed = proof_only(@listed + run_listed(top, bases, spans))
  proof one_more_run(old self, self, position, bases, spans)
}

inline fn Binder.set_aside(edit self, position: Int, bases: [Base], spans: [Span]) {
  proved require are_numbered(@strays, @stray_numbers),
    0 <= position < @stray_numbers.size,
    covers(spans, bases)
  claim are_numbered(@strays, @stray_numbers) and @stray_numbers.size == old @stray_numbers.size
  claim every other in 0..@stray_numbers.size {
    @waiting(other)
      == (old self).waiting(other) + if other == position { entries_of(bases, spans) } else { [] }
  }

  if @stray_numbers[position] == 0 {
    @strays.push(Strays { page: position })
    @stray_numbers[position] = u32(@strays.size)
  }

  list_entries(bases, spans, edit @strays[@stray_numbers[position] - 1].entries)
}

// Makes a run, whose bases are in order, the page at this position.
fn Binder.bind(edit self, position: Int, bases: [Base], spans: [Span], code: u64) {
  proved require has_pages(@ledger), 0 <= position < @ledger.pages.size, covers(spans, bases)
  spec top = old @ledger.pages.key_at(position)
  proved require is_split(@ledger.base_bits, top, bases)
  claim has_pages(@ledger) and have_the_same_tops(old @ledger, @ledger)
  claim every other in 0..@ledger.pages.size {
    page_listed(@ledger, other)
      == if other == position {
        run_listed(top, bases, spans)
      } else {
        page_listed(old @ledger, other)
      }
  }

  edit set = @set_numbers.get_or_insert(code, 0)
  if @ledger.sets[set] != bases {
    set = u32(@ledger.sets.size)
    @ledger.sets.push(copy bases)
  }

  @ledger.pages.value_at(position) = Page {
    set,
    first_span: @ledger.spans.size,
    span_count: u32(spans.size),
  }

  @ledger.spans.extend(spans)
}

// Gives each top whose lines were scattered a page with all of them. A state that was listed twice
// is on its page twice, and the ledger then isn't laid out as it should be.
pub fn Binder.finish(take self) -> Ledger {
  proved require @is_sound()
  claim if result.is_laid_out() { lists_just(result, old @listed) }

  var binder = self
  while not binder.strays.is_empty() { binder.settle_from(max(binder.strays.size - 4096, 0)) }

  proof if binder.ledger.is_laid_out() { the_pages_have_every_line(binder) }
  binder.ledger
}

fn Binder.settle_from(edit self, first: Size) {
  require first <= @strays.size
  proved require @is_sound()
  claim @is_sound() and @listed == old @listed

  batch = parallel.map(@strays[first..], strays => gathered(@ledger, strays.page, strays.entries))
  spec tops = @strays[first..].map(strays => top_at(@ledger, strays.page))
  prove every at, coded in batch {
    is_whole_page(coded.portion, @ledger.base_bits, tops[at], @listed)
  } by {
    a_gathered_page_is_whole(self, first + at, coded.portion)
  }

  for at in reverse 0..batch.size {
    invariant @is_sound() and @listed == old @listed and have_the_same_tops(old @ledger, @ledger)
    invariant @strays == (old @strays)[..first + at]

    @settle_the_last(batch[at])
  }
}

fn Binder.settle_the_last(edit self, coded: Coded) {
  proved require @is_sound(), not @strays.is_empty()
  proved require is_whole_page(
    coded.portion,
    @ledger.base_bits,
    top_at(@ledger, @strays[@strays.size - 1].page),
    @listed,
  )
  claim @is_sound() and @listed == old @listed and have_the_same_tops(old @ledger, @ledger)
  claim @strays == (old @strays)[..old @strays.size - 1]

  position = @strays.pop()?.page else panic("there are strays")
  @stray_numbers[position] = 0
  (bases, spans) = (coded.portion.bases_of(0), coded.portion.spans_of(0))

  @bind(position, bases, spans, coded.codes[0] else panic("the run is in order"))
}

// Returns one run, with a page's states and these others.
fn gathered(ledger: Ledger, position: Int, others: [Entry]) -> Coded {
  claim if 0 <= position < ledger.pages.size and has_page(ledger, position) {
    is_gathered(result.portion, ledger, position, others)
  }

  var entries = copy others, portion = Portion(ledger.base_bits)
  (top, page) = (ledger.pages.key_at(position), ledger.pages.value_at(position))
  list_entries(ledger.sets[page.set], ledger.spans_of(page), edit entries)
  spec unsorted = entries
  entries.sort()
  for at, entry in entries {
    invariant portion.base_bits == ledger.base_bits
      and portion.listed == unpacked(top, entries[..at])
    invariant portion.runs.size == min(at, 1) and (at == 0 or portion.last_top() == top)

    threat = Threat { piece: u8.wrap(entry >> 32), within: u32.wrap(entry) }
    portion.add(top, u32(entry >> 40), threat)
  }

  proof if has_page(ledger, position) {
    entries_unpack(ledger.base_bits, top, ledger.sets[page.set], ledger.spans_of(page))
    permutation_map(entries, unsorted, entry => listing_of(top, entry))
    prove unpacked(top, unsorted) == unpacked(top, others) + page_listed(ledger, position)
  }

  Coded(portion)
}

fn list_entries(bases: [Base], spans: [Span], edit entries: List<Entry>) {
  claim if covers(spans, bases) { entries == old entries + entries_of(bases, spans) }

  spec all = entries_of(bases, spans)
  var from: u32 = 0
  for number, Span { end, threat } in spans {
    invariant from == start_of(spans, number) and from <= bases.size
    invariant if covers(spans, bases) { entries == old entries + all[..from] }

    for at, base in bases[from..end] {
      invariant if covers(spans, bases) { entries == old entries + all[..from + at] }

      entries.push(entry_of(base, threat))
    }

    from = end
  }
}

inline fn entry_of(base: Base, threat: Threat) -> Entry {
  (u64(base) <<% 40) | (u64(threat.piece) << 32) | threat.within
}
