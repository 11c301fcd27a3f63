// The lemmas behind the claims in ledger_text.stet, and about the lines of a page.
part of ledger_text

proof fn any_reading_agrees(game: Game, text: [u8], ledger: Ledger) {
  require says_ledger(game, text, ledger)
  claim is_a_strategy(game, statements(text))
  claim every threats: Threats {
    if say_dealer(game, statements(text), threats.entry_list()) {
      every state: State { threats.get(state) == ledger.threat_in(state) }
    }
  }

  prove every listed: Listings {
    if say_dealer(game, statements(text), listed.all) and lists_just(ledger, listed.all) {
      listed.all.all_distinct(entry => entry.key) and every threats: Threats {
        if say_dealer(game, statements(text), threats.entry_list()) {
          every state: State { threats.get(state) == ledger.threat_in(state) }
        }
      }
    }
  } by {
    no_state_is_listed_twice(ledger, listed.all)
    the_same_lines(game, text, ledger, listed.all)
  }
}

proof fn no_state_is_listed_twice(ledger: Ledger, listed: [Listing]) {
  require lists_just(ledger, listed)
  claim listed.all_distinct(entry => entry.key)

  prove every later in 0..listed.size {
    every earlier in 0..later { listed[earlier].key != listed[later].key }
  } by {
    prove listed == listed[..later] + listed[later..]
    count_of_positive(listed[..later], listed[earlier])
    count_of_positive(listed[later..], listed[later])
    prove listed.count_of(listed[earlier]) >= 1 and listed.count_of(listed[later]) >= 1
  }
}

proof fn the_same_lines(game: Game, text: [u8], ledger: Ledger, listed: [Listing]) {
  require say_dealer(game, statements(text), listed), lists_just(ledger, listed)
  claim every threats: Threats {
    if say_dealer(game, statements(text), threats.entry_list()) {
      every state: State { threats.get(state) == ledger.threat_in(state) }
    }
  } by {
    prove every at, entry in threats.entry_list() { entry == listed[at] } by {
      a_line_says_one_threat(game, statements(text)[at + 1], entry, listed[at])
    }

    prove threats.entry_list() == listed
    prove every state: State { threats.get(state) == ledger.threat_in(state) } by {
      if threats.get(state) is some(threat) {
        count_of_positive(listed, Listing { key: state, value: threat })
      }

      if ledger.threat_in(state) is some(threat) {
        count_of_positive(listed, Listing { key: state, value: threat })
      }
    }
  }
}

pub proof fn a_line_of_a_run(top: State, bases: [Base], spans: [Span], at: Int) {
  require 0 <= at < bases.size
  claim run_listed(top, bases, spans)[at]
    == Listing { key: on_base(top, bases[at]), value: threat_at(spans, at) }
}

pub proof fn the_lines_of_a_span(top: State, bases: [Base], spans: [Span], number: Int) {
  require are_in_order(spans), 0 <= number < spans.size, spans[number].end <= bases.size

  spec (from, to) = (start_of(spans, number), Int(spans[number].end))
  claim run_listed(top, bases, spans)[..to]
    == run_listed(top, bases, spans)[..from]
      + span_listed(top, bases[from..to], spans[number].threat)
}

pub proof fn joining_pages(ledger: Ledger, from: Int, middle: Int, to: Int) {
  require from <= middle <= to
  decreases to - middle
  claim pages_listed(ledger, from, middle) + pages_listed(ledger, middle, to)
    == pages_listed(ledger, from, to)

  if middle < to { joining_pages(ledger, from, middle, to - 1) }
}

// A page lists the states that have its top, each once.
pub proof fn what_a_page_lists(ledger: Ledger, position: Int, listing: Listing) {
  require ledger.is_laid_out(), 0 <= position < ledger.pages.size
  claim page_listed(ledger, position).count_of(listing) == Int(
    ledger.pages.key_at(position) == top_of(listing.key, ledger.base_bits)
      and ledger.threat_in(listing.key) == listing.value
  )

  (top, page) = (ledger.pages.key_at(position), ledger.pages.value_at(position))
  prove ledger.pages.get(top) == page
    and ledger.is_page(page)
    and top.stack & ledger.base_cells() == 0
  (bases, spans, listed) =
    (ledger.sets[page.set], ledger.spans_of(page), page_listed(ledger, position))
  base = u32(listing.key.stack & ledger.base_cells())
  is_here = top == top_of(listing.key, ledger.base_bits)
  prove listed == run_listed(top, bases, spans) and ledger.is_set(bases)
  prove every at, each in listed {
    (each == listing) == (is_here and bases[at] == base and threat_at(spans, at) == listing.value)
  } by {
    a_line_of_a_run(top, bases, spans, at)
    a_top_and_a_base(top.stack, bases[at], ledger.base_bits)
    prove listing.key == on_base(top_of(listing.key, ledger.base_bits), base)
  }

  if bases.find_where(each => each == base) is some(at) {
    unfold threat_at(spans, at)
    prove spans.size > 0 and at < spans[spans.size - 1].end
    count_of_positive(listed[..at], listing)
    count_of_positive(listed[at + 1..], listing)
  }
}

proof fn what_the_first_pages_list(ledger: Ledger, count: Int, listing: Listing) {
  require ledger.is_laid_out(), 0 <= count <= ledger.pages.size
  claim pages_listed(ledger, 0, count).count_of(listing) == Int(
    ledger.threat_in(listing.key) == listing.value
      and ledger.pages.position(top_of(listing.key, ledger.base_bits)) is some(position)
      and position < count
  )

  if count > 0 {
    what_the_first_pages_list(ledger, count - 1, listing)
    what_a_page_lists(ledger, count - 1, listing)
  }
}

pub proof fn the_pages_list_the_ledger(ledger: Ledger) {
  require ledger.is_laid_out()
  claim lists_just(ledger, pages_listed(ledger, 0, ledger.pages.size))

  prove every listing: Listing {
    pages_listed(ledger, 0, ledger.pages.size).count_of(listing)
      == Int(ledger.threat_in(listing.key) == listing.value)
  } by {
    what_the_first_pages_list(ledger, ledger.pages.size, listing)
  }
}
