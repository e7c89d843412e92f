// Says what a crack is: a gap between two joined letters that's about a cell thick at most.
//
// There are three kinds, which are slits, level cracks and slivers. There are also two exceptions,
// where a gap is thin but is meant: it runs through both letters, or it's the tip of a notch.

import ./letter { Letter, is_amid }
import ./ribbon { RowSpan }
import ./row { Row, near_both, sides_of }
import ./span { Span, common, gaps_in, has_column, merged, parts }

// Returns the cracks on a row, from left to right.
pub fn cracks_on(row: Row) -> List<Span> {
  claim row.has_ends_of(result)

  gaps = thin_gaps_on(row) else return []
  merged(gaps.cracks + without_notch_tips(row, gaps))
}

// Returns the cracks on a row of a listed stroke. That's meant to be solid, so it has no notches.
pub fn listed_cracks_on(row: Row) -> List<Span> {
  claim row.has_ends_of(result)

  gaps = thin_gaps_on(row) else return []
  merged(gaps.cracks + gaps.slivers)
}

// The slits and level cracks on a row, and apart from them its slivers, which may be notches' tips.
data ThinGaps { cracks: List<Span>, slivers: List<Span> }

// Returns none if the row is solid wherever the letters are near each other, as most rows are.
fn thin_gaps_on(row: Row) -> ThinGaps? {
  claim if result is some(gaps) {
    row.has_ends_of(gaps.cracks) and row.has_ends_of(gaps.slivers)
  }

  near = try near_both(row.first, row.second)
  runs = row.runs([])
  if runs.any(run => run.holds(near)) { return none }
  cracks = slits(row, runs) + level_cracks(row, runs, near)
  slivers = slivers_on(row, cracks)
  ThinGaps { cracks, slivers }
}

fn slits(row: Row, runs: [Span]) -> List<Span> {
  gaps_to_close(row, runs, gap => {
    (parts(gap, row.seconds, row.firsts) and is_slit(row.second, row.first, row.number, gap))
      or (parts(gap, row.firsts, row.seconds) and is_slit(row.first, row.second, row.number, gap))
  })
}

// Whether a gap between two letters is one cell wide, or wider by no more than their seam leans on
// its way to the row above or below.
fn is_slit(left: Letter, right: Letter, row: Int, gap: Span) -> Bool {
  lean = gap.end - gap.start - 1
  (before, after) = (gap.start - lean, gap.end + lean)
  lean == 0 or [row - 1, row + 1].any(next => {
    (lefts, rights) = (left.spans(next), right.spans(next))
    (has_column(rights, before) and is_clear(lefts, before, gap.end))
      or (has_column(lefts, after) and is_clear(rights, gap.start, after))
  })
}

fn is_clear(spans: [Span], start: Int, end: Int) -> Bool {
  spans.all(span => span.end <= start or end <= span.start)
}

// Returns the cells outside a row's runs of ink that have one letter's outline just above them, and
// the other's just below. Only those that are within both letters' widths count.
fn level_cracks(row: Row, runs: [Span], near: Span) -> List<Span> {
  claim every crack in result { near.start < crack.start < crack.end < near.end }

  shared = Span { start: near.start + 1, end: near.end - 1 }
  if shared.start >= shared.end { return [] }
  (over_first, under_first) = outline_around(row.first, row.number)
  (over_second, under_second) = outline_around(row.second, row.number)
  between = merged(common(over_first, under_second) + common(over_second, under_first))
  own = common(over_first, under_first) + common(over_second, under_second)
  var cracks = List<Span>()
  for i in 0..=runs.size {
    gap = Span {
      start: if i > 0 { runs[i - 1].end } else { Int.min_value() },
      end: if i < runs.size { runs[i].start } else { Int.max_value() },
    }

    // A gap that runs on inside one letter, as it does in a fine double stroke, is meant.
    if common(own, [gap]).all(part => between.any(span => span.holds(part))) {
      cracks.append(common(between, [gap]))
    }
  }

  common(cracks, [shared])
}

// Returns the columns where a letter's outline is within a cell above a row, and within one below.
fn outline_around(letter: Letter, row: Int) -> (List<Span>, List<Span>) {
  Letter { shape, origin } = letter
  (shape.outline_below(origin, row - 1), shape.outline_below(origin, row))
}

// Leaves out the cracks that are known already, since a sliver is tested a cell at a time.
fn slivers_on(row: Row, known: [Span]) -> List<Span> {
  claim row.has_ends_of(result)

  // The ink beside one may be too thin to take a cell.
  ink = row.firsts
    + row.seconds
    + sides_of(row.first, row.number)
    + sides_of(row.second, row.number)
  gaps_to_close(row, merged(ink), gap => {
    not known.any(crack => crack.holds(gap)) and is_sliver(row, gap)
  })
}

// Whether all of a gap is within a cell of both letters' outlines. The next row can't show that
// where a seam turns back, or where a stroke is only one row thick.
fn is_sliver(row: Row, gap: Span) -> Bool {
  for column in gap.start..gap.end {
    if not row.first.shape.has_edge_near(row.first.origin, column, row.number) { return false }
    if not row.second.shape.has_edge_near(row.second.origin, column, row.number) { return false }
  }

  true
}

// Returns the thin gaps between some runs of a row's ink, but for those that run through both
// letters.
fn gaps_to_close(row: Row, runs: [Span], is_thin: fn(Span) -> Bool) -> List<Span> {
  claim every gap in result {
    (any run in runs { run.end == gap.start }) and any run in runs { run.start == gap.end }
  }

  gaps_in(runs).filter(gap => is_thin(gap) and not runs_through_both(row, gap))
}

// Whether a gap in one letter goes on as a gap in the other on the row above or below, as it does
// in a fine double stroke.
fn runs_through_both(row: Row, gap: Span) -> Bool {
  (in_first, in_second) = (parts(gap, row.firsts, row.firsts), parts(gap, row.seconds, row.seconds))
  (in_first or in_second) and [row.number - 1, row.number + 1].any(number => {
    next = Row.new(row.first, row.second, number)
    gaps_in(next.runs([])).any(other => {
      other.touches(gap)
        and ((in_first and parts(other, next.seconds, next.seconds))
          or (in_second and parts(other, next.firsts, next.firsts)))
    })
  })
}

// Returns a row's slivers, but for any that's the tip of a plain notch. That's one that lies
// between the letters, and would make a run of just one span of each.
fn without_notch_tips(row: Row, gaps: ThinGaps) -> List<Span> {
  claim every sliver in result { gaps.slivers.has(sliver) }

  if gaps.slivers.is_empty() { return [] }
  plain = row.runs(gaps.cracks + gaps.slivers).filter(run => row.has_one_span_of_each(run))
  gaps.slivers.filter(gap => not (row.is_between_letters(gap) and plain.any(run => run.holds(gap))))
}

// Returns what's left to close of a crack once the second letter has moved left by `length` cells.
pub fn parted(first: Letter, second: Letter, crack: RowSpan, length: Int) -> RowSpan? {
  claim if result is some(RowSpan { row, span }) {
    row == crack.row and is_amid(first, second, length, span)
  }

  Span { start, end } = crack.span
  (start_moves, end_moves) = moving_ends(Row.new(first, second, crack.row), crack.span)

  // This one would be drawn out, which is for a bar to do.
  if start_moves and not end_moves { return none }
  (staying, moving) = (try first.columns(), try second.columns())
  span = Span {
    start: if start_moves { moving.nearest(start) - length } else { staying.nearest(start) },
    end: if end_moves { moving.nearest(end) - length } else { staying.nearest(end) },
  }

  if span.start < span.end { RowSpan { row: crack.row, span } } else { none }
}

// Returns whether a crack's start moves left with the second letter, and whether its end does.
fn moving_ends(row: Row, crack: Span) -> (Bool, Bool) {
  // An end goes with the letter that it touches. If it touches both, it goes with the one that
  // can't widen the crack, which is the first for its start, and the second for its end.
  (first_at_start, second_at_start) = row.letters_at(crack.start)
  (first_at_end, second_at_end) = row.letters_at(crack.end)
  start_moves: Bool? = if first_at_start { false } else if second_at_start { true } else { none }
  end_moves: Bool? = if second_at_end { true } else if first_at_end { false } else { none }

  // An end that touches neither goes with the other end, so that a letter takes along a crack
  // that's all its own. A crack that touches no letter stays.
  (start_moves else end_moves else false, end_moves else start_moves else false)
}
