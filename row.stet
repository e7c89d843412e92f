// The ink of two joined letters on one fine row, and the cracks and seams in it.

import ./join { Letter }
import ./shape { Span, common, merged, reach }

pub type Row { number: Int, pub readonly firsts: List<Span>, pub readonly seconds: List<Span> }
  claim every span in @firsts { span.start < span.end }
  claim every span in @seconds { span.start < span.end }

pub fn Row.new(first: Letter, second: Letter, number: Int) -> Row {
  Row { number, firsts: spans_of(first, number), seconds: spans_of(second, number) }
}

fn spans_of(letter: Letter, row: Int) -> List<Span> { letter.shape.spans(letter.origin, row) }

// Returns a seam for each unbroken run of ink that has both letters in it, if these cracks count as
// ink. It runs from the second letter's first cell to the first letter's last, so that its bar
// leaves no hole however they interlock.
pub fn Row.seams(self, cracks: [Span]) -> List<Span> {
  claim every seam in result { reach(@seconds, seam.start) and reach(@firsts, seam.end) }
  claim every column: Int {
    if reach(@firsts, column) and reach(@seconds, column) { result.size > 0 }
  }

  merged(@firsts + @seconds + cracks).filter_map(run => {
    left = try @seconds.first_where(span => run.holds(span))
    right = try @firsts.last_where(span => run.holds(span))
    Span { start: left.start, end: right.end }
  })
}

// Returns the gaps where the letters are about a cell apart at most.
pub fn Row.cracks(self, first: Letter, second: Letter) -> List<Span> {
  claim every crack in result {
    (reach(@firsts, crack.start) or reach(@seconds, crack.start))
      and (reach(@firsts, crack.end) or reach(@seconds, crack.end))
  }

  runs = merged(@firsts + @seconds)
  var cracks = level_cracks(first, second, @number, runs)
  for i in 1..runs.size {
    gap = Span { start: runs[i - 1].end, end: runs[i].start }
    if (parts(gap, @seconds, @firsts) and is_slit(second, first, @number, gap))
        or (parts(gap, @firsts, @seconds) and is_slit(first, second, @number, gap))
        or is_sliver(first, second, @number, gap) {
      cracks.push(gap)
    }
  }

  merged(cracks)
}

// Returns the cells outside some runs of ink that have one letter's outline just above them, and
// the other's just below.
fn level_cracks(first: Letter, second: Letter, row: Int, runs: [Span]) -> List<Span> {
  a = first.shape.columns(first.origin) else return []
  b = second.shape.columns(second.origin) else return []
  shared = Span { start: max(a.start, b.start), end: min(a.end, b.end) }
  if shared.start >= shared.end or runs.any(run => run.holds(shared)) { return [] }

  (over_first, under_first) = outline_around(first, row)
  (over_second, under_second) = outline_around(second, row)
  between = merged(common(over_first, under_second) + common(over_second, under_first))
  own = common(over_first, under_first) + common(over_second, under_second)
  var cracks = List<Span>()
  for i in 0..=runs.size {
    gap = Span {
      start: if i > 0 { runs[i - 1].end } else { Int.min_value() },
      end: if i < runs.size { runs[i].start } else { Int.max_value() },
    }

    // A gap that runs on inside one letter, as it does in a fine double stroke, is meant.
    if common(own, [gap]).all(part => between.any(span => span.holds(part))) {
      cracks.append(common(common(between, [gap]), [shared]))
    }
  }

  cracks
}

// Returns the columns where a letter's outline is within a cell above a row, and within one below.
fn outline_around(letter: Letter, row: Int) -> (List<Span>, List<Span>) {
  Letter { shape, origin } = letter
  (shape.outline_below(origin, row - 1), shape.outline_below(origin, row))
}

fn parts(gap: Span, lefts: [Span], rights: [Span]) -> Bool {
  has_column(lefts, gap.start) and has_column(rights, gap.end)
}

// Whether a gap between two letters is one cell wide, or wider by no more than their seam leans on
// its way to the row above or below.
fn is_slit(left: Letter, right: Letter, row: Int, gap: Span) -> Bool {
  lean = gap.end - gap.start - 1
  (before, after) = (gap.start - lean, gap.end + lean)
  lean == 0 or [row - 1, row + 1].any(next => {
    (lefts, rights) = (spans_of(left, next), spans_of(right, next))
    (has_column(rights, before) and is_clear(lefts, before, gap.end))
      or (has_column(lefts, after) and is_clear(rights, gap.start, after))
  })
}

// Whether all of a gap is within a cell of both letters' outlines. The next row can't show that
// where a seam turns back, or where a stroke is only one row thick.
fn is_sliver(first: Letter, second: Letter, row: Int, gap: Span) -> Bool {
  for column in gap.start..gap.end {
    if not first.shape.has_edge_near(first.origin, column, row) { return false }
    if not second.shape.has_edge_near(second.origin, column, row) { return false }
  }

  true
}

fn has_column(spans: [Span], column: Int) -> Bool {
  spans.any(span => span.start <= column <= span.end)
}

fn is_clear(spans: [Span], start: Int, end: Int) -> Bool {
  spans.all(span => span.end <= start or end <= span.start)
}
