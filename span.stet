// Ranges of cells, and what can be done with lists of them.

// The columns of cells from start up to end, or the rows where it's called Rows.
pub data Span { start: Int, end: Int }

// The fine rows from start down to end.
pub type Rows = Span

pub fn Span.holds(self, part: Span) -> Bool { @start <= part.start and part.end <= @end }

pub fn Span.nearest(self, column: Int) -> Int { column.clamp(@start, @end) }

// Whether two spans overlap or just meet.
pub fn Span.touches(self, other: Span) -> Bool { @start <= other.end and other.start <= @end }

// Whether a column is in one of some spans, or just past its end.
pub spec fn reach(spans: [Span], column: Int) -> Bool {
  any span in spans { span.start <= column <= span.end }
}

pub spec fn has_cell(spans: [Span], cell: Int) -> Bool {
  any span in spans { span.start <= cell < span.end }
}

// Whether spans are in order, with a gap after each.
spec fn are_apart(runs: [Span]) -> Bool {
  every j in 0..runs.size {
    every i in 0..j { runs[i].end < runs[j].start }
  }
}

// Returns the union of some spans, in order. Those that overlap or meet become one.
pub fn merged(spans: [Span]) -> List<Span> {
  claim are_apart(result)
  claim every span in spans {
    any run in result { run.holds(span) }
  }

  claim every cell: Int {
    if has_cell(result, cell) { has_cell(spans, cell) }
  }

  claim every run in result {
    (any span in spans { span.start == run.start }) and any span in spans { span.end == run.end }
  }

  sorted = spans.sorted_by(span => span.start)
  var runs = List<Span>()
  for at, span in sorted {
    invariant every run in runs { at > 0 and run.start <= sorted[at - 1].start }

    if edit runs.last() is some(run) and span.start <= run.end {
      run.end = max(run.end, span.end)
    } else {
      runs.push(span)
    }
  }

  runs
}

// Returns the cells that are in both lists of spans.
pub fn common(these: [Span], those: [Span]) -> List<Span> {
  claim every part in result {
    part.start < part.end and any span in those { span.holds(part) }
  }

  var parts = List<Span>()
  for a in these {
    for b in those {
      part = Span { start: max(a.start, b.start), end: min(a.end, b.end) }
      if part.start < part.end { parts.push(part) }
    }
  }

  parts
}

// Returns the gaps between runs that are in order.
pub fn gaps_in(runs: [Span]) -> List<Span> {
  claim every gap in result {
    (any run in runs { run.end == gap.start }) and any run in runs { run.start == gap.end }
  }

  List.filled_by(max(0, runs.size - 1), i => Span { start: runs[i].end, end: runs[i + 1].start })
}

// Whether a gap has one of `lefts` at its start, and one of `rights` at its end.
pub fn parts(gap: Span, lefts: [Span], rights: [Span]) -> Bool {
  has_column(lefts, gap.start) and has_column(rights, gap.end)
}

// Whether a column is in one of some spans, or just past its end. Claims say this with `reach`.
pub fn has_column(spans: [Span], column: Int) -> Bool {
  spans.any(span => span.start <= column <= span.end)
}
