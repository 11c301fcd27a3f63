// The proof that a portion's runs have the lines that were added to it.
part of portion

spec fn first_base(runs: [Run], bases: [Base], run: Int) -> Int {
  runs.get(run)?.first_base else bases.size
}

spec fn first_span(runs: [Run], spans: [Span], run: Int) -> Int {
  runs.get(run)?.first_span else spans.size
}

spec fn are_runs(
  base_bits: BaseBits,
  runs: [Run],
  bases: [Base],
  spans: [Span],
  listed: [Listing],
) -> Bool {
  listed.size == bases.size
    and first_base(runs, bases, 0) == 0
    and (every run in runs {
      run.first_base <= bases.size and run.first_span <= spans.size
    })
    and (every run in runs {
      run.first_base <= runs[runs.size - 1].first_base
        and run.first_span <= runs[runs.size - 1].first_span
    })
    and every run in 0..runs.size { is_run(base_bits, runs, bases, spans, listed, run) }
}

spec fn is_run(
  base_bits: BaseBits,
  runs: [Run],
  bases: [Base],
  spans: [Span],
  listed: [Listing],
  run: Int,
) -> Bool {
  require 0 <= run < runs.size

  (from, to) = (runs[run].first_base, first_base(runs, bases, run + 1))
  (first, end) = (runs[run].first_span, first_span(runs, spans, run + 1))
  from <= to <= min(bases.size, listed.size)
    and first <= end <= spans.size
    and has_lines(base_bits, runs[run].top, bases[from..to], spans[first..end], listed[from..to])
}

spec fn has_lines(
  base_bits: BaseBits,
  top: State,
  bases: [Base],
  spans: [Span],
  listed: [Listing],
) -> Bool {
  is_split(base_bits, top, bases)
    and covers(spans, bases)
    and listed == run_listed(top, bases, spans)
}

// Whether the last span has been made longer, or one has been added, to reach this end.
spec fn reaches(spans: [Span], longer: [Span], end: Int, threat: Threat) -> Bool {
  longer.last() is some(last) and last.end == end and last.threat == threat and {
    earlier = longer[..longer.size - 1]
    (earlier == spans and start_of(spans, spans.size) < end)
      or (spans.last() is some(was) and was.threat == threat and earlier == spans[..spans.size - 1])
  }
}

proof fn more_lines(
  top: State,
  bases: [Base],
  spans: [Span],
  added: [Base],
  threat: Threat,
  longer: [Span],
) {
  require covers(spans, bases), reaches(spans, longer, bases.size + added.size, threat)
  claim covers(longer, bases + added)
  claim run_listed(top, bases + added, longer)
    == run_listed(top, bases, spans) + span_listed(top, added, threat)
}

proof fn a_longer_run(
  base_bits: BaseBits,
  runs: [Run],
  bases: [Base],
  spans: [Span],
  listed: [Listing],
  added: [Base],
  threat: Threat,
  longer: [Span],
) {
  require are_runs(base_bits, runs, bases, spans, listed), runs.size > 0

  spec last = runs[runs.size - 1]

  require is_split(base_bits, last.top, added), spans[..last.first_span].is_prefix_of(longer)
  require reaches(
    spans[last.first_span..],
    longer[last.first_span..],
    bases.size - last.first_base + added.size,
    threat,
  )

  spec all = listed + span_listed(last.top, added, threat)
  claim are_runs(base_bits, runs, bases + added, longer, all)

  prove every run in 0..runs.size { is_run(base_bits, runs, bases + added, longer, all, run) } by {
    if run == runs.size - 1 {
      more_lines(
        last.top,
        bases[last.first_base..],
        spans[last.first_span..],
        added,
        threat,
        longer[last.first_span..],
      )
    }
  }
}
