// Some of a dealer's strategy's lines, in order, and in much the form that a ledger keeps them.
part proofs/portion

import ./base_drawing { BaseDrawing }
import ./game { State }
import ./ledger { Base, BaseBits, Span, are_in_order, extend_spans, on_base, start_of }
import ./ledger_text { run_listed, span_listed }
import ./pattern { Pattern }
import ./strategy { Threat }
import ./strategy_text { Listing }

// Lines side by side that share a top.
pub data Run { top: State, first_base: Size, first_span: Size }

// A run's bases and spans end where the next run's begin.
pub type Portion {
  pub readonly base_bits: BaseBits,
  pub readonly runs: List<Run> = [],
  bases: List<Base> = [],
  spans: List<Span> = [],
  pub readonly listed: ProofOnly<List<Listing>> = proof_only([]),
}
  // The runs have just the lines that were added.
  claim are_runs(@base_bits, @runs, @bases, @spans, @listed)

pub fn Portion.new(base_bits: BaseBits) -> Portion {
  claim result.base_bits == base_bits and result.listed.is_empty() and result.runs.is_empty()

  Portion { base_bits }
}

pub fn Portion.add(edit self, top: State, base: Base, threat: Threat) {
  require top.stack & ((u64(1) << @base_bits) - 1) == 0, base < u64(1) << @base_bits
  claim @listed == old @listed + [Listing { key: on_base(top, base), value: threat }]
  claim @ends_with(top, threat) and @base_bits == old @base_bits
  claim @runs.size == old @runs.size + Int((old @runs).last()?.top != top)

  if @runs.last()?.top != top {
    @runs.push(Run { top, first_base: @bases.size, first_span: @spans.size })
  }

  spec (bases, spans) = (@bases, @spans)
  extend_spans(edit @spans, @bases.size - @runs[@runs.size - 1].first_base, threat)
  @bases.push(base)
  proof a_longer_run(@base_bits, @runs, bases, spans, @listed, [base], threat, @spans)
  @listed = proof_only(@listed + span_listed(top, [base], threat))
}

// The lines that match go on with the last span. Returns where the first other line begins.
pub inline fn Portion.add_matches(
  edit self,
  pattern: Pattern,
  drawing: BaseDrawing,
  text: [u8],
  from: Size,
  to: Size,
) -> Size {
  require from <= text.size
  proved require drawing.layout.base_bits == @base_bits,
    not pattern.can_match() or @has_a_last_span()
  claim from <= result <= text.size and @base_bits == old @base_bits
  claim if pattern.can_match() {
    @has_a_last_span()
      and @last_top() == (old self).last_top()
      and @last_threat() == (old self).last_threat()
      and any added: List<Base> {
        pattern.are_matches(drawing.layout, text[from..result], added)
          and is_split(@base_bits, @last_top(), added)
          and @listed == old @listed + span_listed(@last_top(), added, @last_threat())
      }
  } else {
    result == from and @listed == old @listed
  }

  if not pattern.can_match() { return from }
  base_count = @bases.size
  end = pattern.add_matches(drawing, text, from, to, edit @bases)
  @spans[@spans.size - 1].end += u32(@bases.size - base_count)

  spec added = @bases[base_count..]
  spec (top, threat) = (@runs[@runs.size - 1].top, @spans[@spans.size - 1].threat)
  proof a_longer_run(@base_bits, @runs, old @bases, old @spans, @listed, added, threat, @spans)
  @listed = proof_only(@listed + span_listed(top, added, threat))
  end
}

pub fn Portion.bases_of(self, run: Int) -> [Base] {
  require 0 <= run < @runs.size
  claim result == @run_bases(run)

  @bases[@runs[run].first_base..@runs.get(run + 1)?.first_base else @bases.size]
}

pub fn Portion.spans_of(self, run: Int) -> [Span] {
  require 0 <= run < @runs.size
  claim result == @run_spans(run)

  @spans[@runs[run].first_span..@runs.get(run + 1)?.first_span else @spans.size]
}

// The rest is the words that the claims use.

// Whether the top has no base, and the bases have nothing else.
pub spec fn is_split(base_bits: BaseBits, top: State, bases: [Base]) -> Bool {
  base_cells = (u64(1) << base_bits) - 1
  top.stack & base_cells == 0 and every base in bases { base <= base_cells }
}

pub spec fn covers(spans: [Span], bases: [Base]) -> Bool {
  are_in_order(spans) and start_of(spans, spans.size) == bases.size
}

pub spec fn Portion.has_a_last_span(self) -> Bool {
  @runs.last() is some(run) and run.first_span < @spans.size
}

pub spec fn Portion.last_top(self) -> State { @runs.last()?.top else State { stack: 0, memory: 0 } }

pub spec fn Portion.last_threat(self) -> Threat {
  @spans.last()?.threat else Threat { piece: 0, within: 0 }
}

pub spec fn Portion.ends_with(self, top: State, threat: Threat) -> Bool {
  @has_a_last_span() and @last_top() == top and @last_threat() == threat
}

// How many lines the first few runs have.
pub spec fn Portion.line_count(self, run_count: Int) -> Int { first_base(@runs, @bases, run_count) }

pub spec fn Portion.run_bases(self, run: Int) -> [Base] {
  @bases.slice(first_base(@runs, @bases, run), first_base(@runs, @bases, run + 1)) else []
}

pub spec fn Portion.run_spans(self, run: Int) -> [Span] {
  @spans.slice(first_span(@runs, @spans, run), first_span(@runs, @spans, run + 1)) else []
}

pub proof fn what_a_run_has(portion: Portion, run: Int) {
  require 0 <= run < portion.runs.size

  spec (top, bases, spans) = (portion.runs[run].top, portion.run_bases(run), portion.run_spans(run))
  claim is_split(portion.base_bits, top, bases) and covers(spans, bases)
  claim 0 <= portion.line_count(run) <= portion.line_count(run + 1) <= portion.listed.size
  claim portion.listed[..portion.line_count(run + 1)]
    == portion.listed[..portion.line_count(run)] + run_listed(top, bases, spans)
}
