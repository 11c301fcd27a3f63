// The proof that a portion's runs have the lines that were added to it.
part of portion

spec fn first_base(runs: [Run], bases: [Base], run: Int) -> Int {
  runs.get(run)?.first_base else bases.size
}

spec fn first_span(runs: [Run], spans: [Span], run: Int) -> Int {
  runs.get(run)?.first_span else spans.size
}

spec fn are_runs(
  base_bits: BaseBits,
  runs: [Run],
  bases: [Base],
  spans: [Span],
  listed: [Listing],
) -> Bool {
  listed.size == bases.size
    and first_base(runs, bases, 0) == 0
    and (every run in runs {
      run.first_base <= bases.size and run.first_span <= spans.size
    })
    and (every run in runs {
      run.first_base <= runs[runs.size - 1].first_base
        and run.first_span <= runs[runs.size - 1].first_span
    })
    and every run in 0..runs.size { is_run(base_bits, runs, bases, spans, listed, run) }
}

spec fn is_run(
  base_bits: BaseBits,
  runs: [Run],
  bases: [Base],
  spans: [Span],
  listed: [Listing],
  run: Int,
) -> Bool {
  require 0 <= run < runs.size

  (from, to) = (runs[run].first_base, first_base(runs, bases, run + 1))
  (first, end) = (runs[run].first_span, first_span(runs, spans, run + 1))
  from <= to <= min(bases.size, listed.size)
    and first <= end <= spans.size
    and has_lines(base_bits, runs[run].top, bases[from..to], spans[first..end], listed[from..to])
}

spec fn has_lines(
  base_bits: BaseBits,
  top: State,
  bases: [Base],
  spans: [Span],
  listed: [Listing],
) -> Bool {
  is_split(base_bits, top, bases)
    and covers(spans, bases)
    and listed == run_listed(top, bases, spans)
}

proof fn a_new_run(
  base_bits: BaseBits,
  runs: [Run],
  bases: [Base],
  spans: [Span],
  listed: [Listing],
  top: State,
) {
  require are_runs(base_bits, runs, bases, spans, listed), is_split(base_bits, top, [])
  require bases.size <= Size.max_items(), spans.size <= Size.max_items()

  spec longer = runs + [Run { top, first_base: bases.size, first_span: spans.size }]
  claim are_runs(base_bits, longer, bases, spans, listed)

  prove every run in 0..runs.size { is_run(base_bits, longer, bases, spans, listed, run) } by {
    prove is_run(base_bits, runs, bases, spans, listed, run)
    prove first_base(longer, bases, run + 1) == first_base(runs, bases, run + 1)
    prove first_span(longer, spans, run + 1) == first_span(runs, spans, run + 1)
  }
}

// Whether the last span has been made longer, or one has been added, to reach this end.
spec fn reaches(spans: [Span], longer: [Span], end: Int, threat: Threat) -> Bool {
  longer.last() is some(last) and last.end == end and last.threat == threat and {
    earlier = longer[..longer.size - 1]
    (earlier == spans and start_of(spans, spans.size) < end)
      or (spans.last() is some(was) and was.threat == threat and earlier == spans[..spans.size - 1])
  }
}

proof fn more_lines(
  top: State,
  bases: [Base],
  spans: [Span],
  added: [Base],
  threat: Threat,
  longer: [Span],
) {
  require covers(spans, bases), reaches(spans, longer, bases.size + added.size, threat)
  claim covers(longer, bases + added)
  claim run_listed(top, bases + added, longer)
    == run_listed(top, bases, spans) + span_listed(top, added, threat)

  prove every number in 0..longer.size - 1 {
    longer[number] == spans[number] and spans[number].end <= bases.size
  }

  prove covers(longer, bases + added)
  prove every at, line in run_listed(top, bases + added, longer) {
    line == (run_listed(top, bases, spans) + span_listed(top, added, threat))[at]
  } by {
    a_line_of_a_run(top, bases + added, longer, at)
    unfold threat_at(longer, at)
    if at < bases.size {
      a_line_of_a_run(top, bases, spans, at)
      unfold threat_at(spans, at)
      prove spans.find_where(span => at < span.end) == longer.find_where(span => at < span.end)
      prove threat_at(longer, at) == threat_at(spans, at)
    } else {
      prove threat_at(longer, at) == threat
    }
  }
}

proof fn a_longer_run(
  base_bits: BaseBits,
  runs: [Run],
  bases: [Base],
  spans: [Span],
  listed: [Listing],
  added: [Base],
  threat: Threat,
  longer: [Span],
) {
  require are_runs(base_bits, runs, bases, spans, listed), runs.size > 0

  spec last = runs[runs.size - 1]

  require is_split(base_bits, last.top, added), spans[..last.first_span].is_prefix_of(longer)
  require reaches(
    spans[last.first_span..],
    longer[last.first_span..],
    bases.size - last.first_base + added.size,
    threat,
  )

  spec all = listed + span_listed(last.top, added, threat)
  claim are_runs(base_bits, runs, bases + added, longer, all)

  prove every run in 0..runs.size { is_run(base_bits, runs, bases + added, longer, all, run) } by {
    prove is_run(base_bits, runs, bases, spans, listed, run)
    if run == runs.size - 1 {
      more_lines(
        last.top,
        bases[last.first_base..],
        spans[last.first_span..],
        added,
        threat,
        longer[last.first_span..],
      )
      prove (bases + added)[last.first_base..] == bases[last.first_base..] + added
      prove all[last.first_base..]
        == listed[last.first_base..] + span_listed(last.top, added, threat)
    } else {
      (from, to) = (runs[run].first_base, runs[run + 1].first_base)
      (first, end) = (runs[run].first_span, runs[run + 1].first_span)
      prove (bases + added)[from..to] == bases[from..to] and all[from..to] == listed[from..to]
      prove longer[first..end] == spans[first..end]
    }
  }
}
