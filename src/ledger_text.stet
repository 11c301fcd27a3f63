// What it is for a file to say what a ledger does. This is only for claims.
part proofs/ledger_text

import ./game { Game, State }
import ./ledger { Base, BaseBits, Ledger, Span, a_top_and_a_base, are_in_order, on_base, start_of }
import ./strategy { Threat, Threats }
import ./strategy_reader
import ./strategy_text {
  Listing, Listings, a_line_says_one_threat, is_a_strategy, say_dealer, statements,
}

// Whether the text is a dealer's strategy with the ledger's lines, in any order.
pub spec fn says_ledger(game: Game, text: [u8], ledger: Ledger) -> Bool {
  any listed: Listings {
    say_dealer(game, statements(text), listed.all) and lists_just(ledger, listed.all)
  }
}

// Whether each of the ledger's states is listed once, with its threat, and nothing else is.
pub spec fn lists_just(ledger: Ledger, listed: [Listing]) -> Bool {
  every listing: Listing {
    listed.count_of(listing) == Int(ledger.threat_in(listing.key) == listing.value)
  }
}

// The plain reader takes such a text to be the same strategy.
pub proof fn the_plain_reader_agrees(game: Game, text: [u8], ledger: Ledger) {
  require says_ledger(game, text, ledger)
  claim not (strategy_reader.read(game, text) fails _)
  claim if strategy_reader.read(game, text) returns read {
    read is :dealer(threats)
      and every state: State { threats.get(state) == ledger.threat_in(state) }
  }

  any_reading_agrees(game, text, ledger)
}

// The lines of the pages from `from` up to `to`.
pub spec fn pages_listed(ledger: Ledger, from: Int, to: Int) -> [Listing] {
  decreases max(to - from, 0)

  if to <= from {
    []
  } else {
    pages_listed(ledger, from, to - 1) + page_listed(ledger, to - 1)
  }
}

pub spec fn page_listed(ledger: Ledger, position: Int) -> [Listing] {
  entry = ledger.pages.entry_list().get(position) else return []
  page = entry.value
  if page.set >= ledger.sets.size or page.first_span + page.span_count > ledger.spans.size {
    return []
  }

  run_listed(entry.key, ledger.sets[page.set], ledger.spans[page.first_span..][..page.span_count])
}

// A line for each of the bases.
pub spec fn run_listed(top: State, bases: [Base], spans: [Span]) -> [Listing] {
  opaque

  claim result.size == bases.size

  range_list(0, bases.size)
    .map(at => Listing { key: on_base(top, bases[at]), value: threat_at(spans, at) })
}

pub spec fn span_listed(top: State, bases: [Base], threat: Threat) -> [Listing] {
  bases.map(base => Listing { key: on_base(top, base), value: threat })
}

pub spec fn threat_at(spans: [Span], position: Int) -> Threat {
  opaque
  spans.first_where(span => position < span.end)?.threat else Threat { piece: 0, within: 0 }
}

pub spec fn top_of(state: State, base_bits: BaseBits) -> State {
  State { ..state, stack: state.stack & ~((u64(1) << base_bits) - 1) }
}
