// Makes a dealer's strategy into a ledger, a block at a time.
import parallel
import ./block { Blocks, Top }
import ./fates { Fate, Fates }
import ./ledger { Base, Ledger, Page, Span, extend_spans }
import ./number_set {
  Chunk, all_lanes, common_lanes, each_number, group_stride, remove_common, with_lanes,
}
import ./removal { max_states }
import ./strategy { Threat }
import ./survey { Found }

// One shard's pages, whose spans are counted from the start of its own.
type Part { pages: List<(Top, Page)> = [], spans: List<Span> = [] }

// The dealer has to win from the start. The ledger's tops are in the order of their words.
pub fn make(take blocks: Blocks, fates: Fates) -> Ledger {
  // A dealer that has no choice can be led to every reachable state.
  if not blocks.game.dealer.has_a_choice() { return ledger_of(blocks, fates, fates) }
  listed = Fates(under_strategy(edit blocks, fates))
  ledger_of(blocks, listed, fates)
}

// The states that a game can get to while the strategy is followed.
fn under_strategy(edit blocks: Blocks, fates: Fates) -> List<Found> {
  survey.reachable_by(edit blocks, max_states, (known, top, set, edit outbox) => {
    fate = fates.of(known.game.word(top.stack, top.tail))
    var rest = copy set
    for together in fate.earlier.chunks_by(removed => removed.threat) {
      shared = together
        .map(removed => with_lanes(removed.chunk, common_lanes(set, removed.chunk)))
        .filter(chunk => chunk & all_lanes != 0)
      outbox.deal(known, top, u64(1) << together[0].threat.piece, shared)
      remove_common(edit rest, shared, _ => all_lanes)
    }

    if not rest.is_empty() {
      outbox.deal(known, top, u64(1) << last_threat(fate).piece, rest)
    }
  }) catch _ {
    panic("a strategy's states are among those that were counted")
  }
}

fn last_threat(fate: Fate) -> Threat { fate.threat else panic("a threat leads to no safe state") }

// Lists the states that `listed` has, with the threats that `fates` has.
fn ledger_of(blocks: Blocks, listed: Fates, fates: Fates) -> Ledger {
  sets = parallel.map(listed.sets, set => bases_in_order(blocks, set))
  parts = parallel.map(listed.shards, shard => {
    var part = Part {}, threats = List<Threat?>.filled(blocks.group_count() * group_stride, none)
    for position, top in shard.tops.words {
      part.add_page(blocks, top, shard.set_number(position), sets, fates.of(top), edit threats)
    }

    part
  })

  var ledger = Ledger { base_bits: blocks.base_rows * blocks.game.well.width, sets }
  var pages = List<(Top, Page)>()
  pages.reserve_exact(parts.sum(part => part.pages.size))
  ledger.spans.reserve_exact(parts.sum(part => part.spans.size))
  for part in take parts {
    for (top, page) in part.pages {
      pages.push((top, Page { ..page, first_span: page.first_span + ledger.spans.size }))
    }

    ledger.spans.extend(part.spans)
  }

  parallel.sort_with(edit pages, (a, b) => a.0 < b.0)
  ledger.pages.reserve(pages.size)
  for (top, page) in pages { ledger.pages[blocks.game.unpack(top)] = page }
  ledger
}

fn bases_in_order(blocks: Blocks, set: [Chunk]) -> List<Base> {
  var bases = List<Base>()
  bases.reserve_exact(number_set.count(set))
  for chunk in set {
    each_number(chunk, number => bases.push(blocks.base_of(number)))
  }

  bases.sort_by_int(base => Int(base))
  bases
}

// `threats` is scratch space by a base's number, and is left all none.
fn Part.add_page(
  edit self,
  blocks: Blocks,
  top: Top,
  set: u32,
  sets: [List<Base>],
  fate: Fate,
  edit threats: [Threat?],
) {
  first_span = @spans.size
  if fate.earlier.is_empty() {
    @spans.push(Span { end: u32(sets[set].size), threat: last_threat(fate) })
  } else {
    for removed in fate.earlier {
      each_number(removed.chunk, number => { threats[number] = removed.threat })
    }

    for position, base in sets[set] {
      extend_spans(edit @spans, position, threats[blocks.number_of(base)] else last_threat(fate))
    }

    for removed in fate.earlier {
      each_number(removed.chunk, number => { threats[number] = none })
    }
  }

  // The fates count rounds, and a strategy counts pieces.
  for edit span in @spans[first_span..] {
    span.threat.within = u32(blocks.game.drops_in(top, span.threat.within))
  }

  @pages.push((top, Page { set, first_span, span_count: u32(@spans.size - first_span) }))
}
