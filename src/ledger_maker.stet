// Makes a dealer's strategy into a ledger, a block at a time.
import parallel
import ./block { Blocks }
import ./fates { Fate, Fates }
import ./game { State }
import ./ledger { Entry, Ledger, entry_of }
import ./number_set { Chunk, each_number }
import ./removal { max_states }
import ./strategy { Threat }
import ./survey
import ./word_set { hash }

// The dealer has to win from the start. The ledger's tops are in the order of their words.
pub fn make(take blocks: Blocks, take reachable: Fates) -> Ledger {
  fates = if blocks.game.dealer.has_a_choice() {
    under_strategy(edit blocks, reachable)
  } else {
    reachable
  }

  var tops = fates.shards.flat_map(shard => shard.tops.words)
  parallel.sort_with(edit tops, (a, b) => a < b)

  // A block shares a page with the first one that has its hash, if they really are the same.
  var firsts = Map<u64, u32>()
  var owners = List<u32>()
  for at, code in parallel.map(tops, top => hash_of(fates.of(top))) {
    owners.push(firsts.get_or_insert(code, u32(at)))
  }

  owners.parallel_each((at, edit owner) => {
    if fates.of(tops[at]) != fates.of(tops[owner]) { owner = u32(at) }
  })

  var numbers = Map<State, u32>(), distinct = List<u64>()
  numbers.reserve(tops.size)
  for at, top in tops {
    number = if owners[at] == at { u32(distinct.size) } else { numbers.value_at(owners[at]) }
    if owners[at] == at { distinct.push(top) }
    numbers[blocks.game.unpack(top)] = number
  }

  Ledger {
    base_bits: blocks.base_rows * blocks.game.well.width,
    tops: numbers,
    pages: parallel.map(distinct, top => page_of(blocks, fates.of(top))),
  }
}

// A strategy lists only the states that a game can get to while it's followed.
fn under_strategy(edit blocks: Blocks, fates: Fates) -> Fates {
  found = survey.reachable_by(edit blocks, max_states, (known, top, set, edit outbox) => {
    fate = fates.of(known.game.pack(top.state))
    outbox.deal(known, top, u64(1) << last_threat(fate).piece, fate.rest_among(set))
    for together in fate.earlier_among(set).chunks_by(removed => removed.threat) {
      outbox.deal(
        known,
        top,
        u64(1) << together[0].threat.piece,
        together.map(removed => removed.chunk),
      )
    }
  }) catch _ {
    panic("a strategy's states are among those that were counted")
  }

  fates.only(found)
}

fn last_threat(fate: Fate) -> Threat { fate.threat else panic("a threat leads to no safe state") }

fn hash_of(fate: Fate) -> u64 {
  var code = hash(entry_of(0, last_threat(fate)))
  for chunk in fate.rest { code +%= hash(chunk) }
  for removed in fate.earlier {
    code +%= hash(removed.chunk) *% hash(entry_of(0, removed.threat))
  }

  code
}

fn page_of(blocks: Blocks, fate: Fate) -> List<Entry> {
  var page = List<Entry>()
  for chunk in fate.rest { list_bases(blocks, chunk, last_threat(fate), edit page) }
  for removed in fate.earlier { list_bases(blocks, removed.chunk, removed.threat, edit page) }
  page.shrink_to_fit()
  page.sort_by_int(entry => Int(ledger.base_of(entry)))
  page
}

inline fn list_bases(blocks: Blocks, chunk: Chunk, threat: Threat, edit page: List<Entry>) {
  each_number(chunk, number => page.push(entry_of(blocks.base_of(number), threat)))
}
