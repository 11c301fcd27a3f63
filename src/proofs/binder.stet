// The proof that the binder loses no line and adds none. It counts how often each line is there.
part of binder

spec fn top_at(ledger: Ledger, position: Int) -> State {
  ledger.pages.entry_list().get(position)?.key else State { stack: 0, memory: 0 }
}

spec fn has_pages(ledger: Ledger) -> Bool {
  ledger.sets.first() is some(set)
    and set.is_empty()
    and every position in 0..ledger.pages.size { has_page(ledger, position) }
}

spec fn has_page(ledger: Ledger, position: Int) -> Bool {
  require 0 <= position < ledger.pages.size

  page = ledger.pages.value_at(position)
  page.set < ledger.sets.size
    and page.first_span + page.span_count <= ledger.spans.size
    and covers(ledger.spans_of(page), ledger.sets[page.set])
    and is_split(ledger.base_bits, ledger.pages.key_at(position), ledger.sets[page.set])
}

spec fn have_the_same_tops(a: Ledger, b: Ledger) -> Bool {
  a.base_bits == b.base_bits
    and a.pages.size == b.pages.size
    and every position in 0..a.pages.size { a.pages.key_at(position) == b.pages.key_at(position) }
}

// Whether the second has the same pages, and then some empty ones.
spec fn has_more_pages(a: Ledger, b: Ledger) -> Bool {
  a.base_bits == b.base_bits
    and a.sets == b.sets
    and a.spans == b.spans
    and a.pages.entry_list().is_prefix_of(b.pages.entry_list())
    and every position in a.pages.size..b.pages.size {
      b.pages.value_at(position) == unbound and is_split(b.base_bits, b.pages.key_at(position), [])
    }
}

spec fn are_positions(ledger: Ledger, portion: Portion, positions: [Int]) -> Bool {
  positions.size <= portion.runs.size and every run, position in positions {
    0 <= position < ledger.pages.size and ledger.pages.key_at(position) == portion.runs[run].top
  }
}

spec fn are_numbered(strays: [Strays], numbers: [u32]) -> Bool {
  (every position, number in numbers { number == 0 or strays.get(number - 1)?.page == position })
    and every at, each in strays { each.page < numbers.size and numbers[each.page] == at + 1 }
}

spec fn Binder.waiting(self, position: Int) -> [Entry] {
  if @stray_numbers.get(position) is some(number) and @strays.get(number - 1) is some(strays) {
    strays.entries
  } else {
    []
  }
}

// Whether the page and its strays have just the added lines that have its top.
spec fn Binder.tallies(self, position: Int) -> Bool {
  top = top_at(@ledger, position)
  every listing: Listing {
    if top_of(listing.key, @ledger.base_bits) == top {
      page_listed(@ledger, position).count_of(listing)
          + unpacked(top, @waiting(position)).count_of(listing)
        == @listed.count_of(listing)
    }
  }
}

spec fn is_gathered(portion: Portion, ledger: Ledger, position: Int, others: [Entry]) -> Bool {
  top = top_at(ledger, position)
  is_one_run(portion, ledger.base_bits, top)
    and is_permutation(portion.listed, unpacked(top, others) + page_listed(ledger, position))
}

spec fn is_one_run(portion: Portion, base_bits: BaseBits, top: State) -> Bool {
  portion.base_bits == base_bits
    and portion.runs.size <= 1
    and every run in portion.runs { run.top == top }
}

spec fn is_whole_page(
  portion: Portion,
  base_bits: BaseBits,
  top: State,
  listed: [Listing],
) -> Bool {
  is_one_run(portion, base_bits, top) and every listing: Listing {
    if top_of(listing.key, base_bits) == top {
      portion.listed.count_of(listing) == listed.count_of(listing)
    }
  }
}

spec fn entries_of(bases: [Base], spans: [Span]) -> [Entry] {
  range_list(0, bases.size).map(at => entry_of(bases[at], threat_at(spans, at)))
}

spec fn listing_of(top: State, entry: Entry) -> Listing {
  threat = Threat { piece: PieceId.of(u8.wrap(entry >> 32)) else 0, within: u32.wrap(entry) }
  Listing { key: on_base(top, u32(entry >> 40)), value: threat }
}

spec fn unpacked(top: State, entries: [Entry]) -> [Listing] {
  entries.map(entry => listing_of(top, entry))
}

proof fn an_entry_unpacks(top: State, base: Base, threat: Threat) {
  require base < 1 << 24
  claim listing_of(top, entry_of(base, threat))
    == Listing { key: on_base(top, base), value: threat }
}

proof fn entries_unpack(base_bits: BaseBits, top: State, bases: [Base], spans: [Span]) {
  require is_split(base_bits, top, bases)
  claim unpacked(top, entries_of(bases, spans)) == run_listed(top, bases, spans)

  prove every at, listing in run_listed(top, bases, spans) {
    listing == unpacked(top, entries_of(bases, spans))[at]
  } by {
    an_entry_unpacks(top, bases[at], threat_at(spans, at))
  }
}

proof fn a_run_has_one_top(base_bits: BaseBits, top: State, bases: [Base], spans: [Span]) {
  require is_split(base_bits, top, bases)
  claim every at, listing in run_listed(top, bases, spans) {
    top_of(listing.key, base_bits) == top
  } by {
    a_line_of_a_run(top, bases, spans, at)
  }
}

proof fn empty_pages_change_nothing(before: Binder, after: Binder) {
  require before.is_sound(), has_more_pages(before.ledger, after.ledger)
  require after.strays == before.strays, after.listed == before.listed
  require after.stray_numbers.size == after.ledger.pages.size,
    before.stray_numbers.is_prefix_of(after.stray_numbers)
  require every position in before.stray_numbers.size..after.stray_numbers.size {
    after.stray_numbers[position] == 0
  }

  claim after.is_sound()
}

// The run went either to its page or to that page's strays.
proof fn one_more_run(before: Binder, after: Binder, position: Int, bases: [Base], spans: [Span]) {
  require before.is_sound(),
    0 <= position < before.ledger.pages.size,
    have_the_same_tops(before.ledger, after.ledger)

  spec top = top_at(before.ledger, position)
  spec run = run_listed(top, bases, spans)

  require is_split(before.ledger.base_bits, top, bases), after.listed == before.listed + run
  require has_pages(after.ledger),
    are_numbered(after.strays, after.stray_numbers),
    after.stray_numbers.size == after.ledger.pages.size
  require every other in 0..after.ledger.pages.size {
    other == position
      or (page_listed(after.ledger, other) == page_listed(before.ledger, other)
        and after.waiting(other) == before.waiting(other))
  }

  require (page_listed(after.ledger, position) == page_listed(before.ledger, position) + run
      and after.waiting(position) == before.waiting(position))
    or (page_listed(after.ledger, position) == page_listed(before.ledger, position)
      and after.waiting(position) == before.waiting(position) + entries_of(bases, spans))

  claim after.is_sound()

  a_run_has_one_top(before.ledger.base_bits, top, bases, spans)
  entries_unpack(before.ledger.base_bits, top, bases, spans)
  prove every known, _ in before.ledger.pages { after.ledger.pages.has(known) }
  prove unpacked(top, before.waiting(position) + entries_of(bases, spans))
    == unpacked(top, before.waiting(position)) + run
  prove every other in 0..after.ledger.pages.size { after.tallies(other) } by {
    if other != position {
      prove every listing: Listing {
        if top_of(listing.key, after.ledger.base_bits) == top_at(after.ledger, other) {
          run.count_of(listing) == 0
        }
      }
    }
  }
}

proof fn a_gathered_page_is_whole(binder: Binder, number: Int, portion: Portion) {
  require binder.is_sound(), 0 <= number < binder.strays.size

  spec strays = binder.strays[number]
  spec top = top_at(binder.ledger, strays.page)

  require is_gathered(portion, binder.ledger, strays.page, strays.entries)

  claim is_whole_page(portion, binder.ledger.base_bits, top, binder.listed)
}

proof fn the_pages_have_every_line(binder: Binder) {
  require binder.is_sound(), binder.strays.is_empty(), binder.ledger.is_laid_out()
  claim lists_just(binder.ledger, binder.listed)

  prove every listing: Listing {
    binder.listed.count_of(listing) == Int(binder.ledger.threat_in(listing.key) == listing.value)
  } by {
    if binder.ledger.pages.position(top_of(listing.key, binder.ledger.base_bits))
        is some(position) {
      what_a_page_lists(binder.ledger, position, listing)
    }
  }
}
