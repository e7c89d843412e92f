// The ink of two joined letters on one fine row, and the cracks and seams in it.

import ./letter { Letter, is_in_either }
import ./span { Span, common, merged, reach }

pub type Row { number: Int, pub readonly firsts: List<Span>, pub readonly seconds: List<Span> }
  claim every span in @firsts { span.start < span.end }
  claim every span in @seconds { span.start < span.end }

pub fn Row.new(first: Letter, second: Letter, number: Int) -> Row {
  Row { number, firsts: first.spans(number), seconds: second.spans(number) }
}

// Returns a seam for each unbroken run of ink that has both letters in it, if these cracks count as
// ink. It runs from the second letter's first cell to the first letter's last, so that its bar
// leaves no hole however they interlock.
pub fn Row.seams(self, cracks: [Span]) -> List<Span> {
  claim every seam in result { reach(@seconds, seam.start) and reach(@firsts, seam.end) }
  claim every column: Int {
    if reach(@firsts, column) and reach(@seconds, column) { result.size > 0 }
  }

  @runs(cracks).filter_map(run => @seam_in(run))
}

// Returns the unbroken runs of ink from left to right, if these cracks count as ink.
pub fn Row.runs(self, cracks: [Span]) -> List<Span> { merged(@firsts + @seconds + cracks) }

// Returns a run's seam, or none if it lacks one of the letters.
pub fn Row.seam_in(self, run: Span) -> Span? {
  left = try @seconds.first_where(span => run.holds(span))
  right = try @firsts.last_where(span => run.holds(span))
  Span { start: left.start, end: right.end }
}

// Whether both letters are part of a run, even if one is too thin there to ink a cell.
pub fn Row.has_both(self, first: Letter, second: Letter, run: Span) -> Bool {
  @seam_in(run) is not none
    or (sides_of(first, @number).any(side => run.holds(side))
      and sides_of(second, @number).any(side => run.holds(side)))
}

// Returns the gaps where the letters are about a cell apart at most.
pub fn Row.cracks(self, first: Letter, second: Letter, is_listed: Bool) -> List<Span> {
  claim @has_ends_of(first, second, result)

  runs = @runs([])
  var cracks = gaps_in(runs).filter(gap => {
    ((parts(gap, @seconds, @firsts) and is_slit(second, first, @number, gap))
        or (parts(gap, @firsts, @seconds) and is_slit(first, second, @number, gap)))
      and not @runs_through_both(first, second, gap)
  })

  // Most rows are solid wherever the letters are near each other.
  near = near_both(first, second) else return cracks
  if runs.any(run => run.holds(near)) { return cracks }
  shared = Span { start: near.start + 1, end: near.end - 1 }
  if shared.start < shared.end {
    cracks.append(common(level_cracks(first, second, @number, runs), [shared]))
  }

  prove @has_ends_of(first, second, cracks)
  var slivers = @slivers(first, second, cracks)

  // The tip of a notch between the letters is a sliver too, and is kept unless its row is listed.
  if not (is_listed or slivers.is_empty()) {
    plain = @runs(cracks + slivers).filter(run => @has_one_span_of_each(run))
    slivers.retain(gap => not (@is_between_letters(gap) and plain.any(run => run.holds(gap))))
  }

  prove @has_ends_of(first, second, cracks + slivers)
  merged(cracks + slivers)
}

// Leaves out the cracks that are known already, since a sliver is tested a cell at a time.
fn Row.slivers(self, first: Letter, second: Letter, known: [Span]) -> List<Span> {
  claim @has_ends_of(first, second, result)

  // The ink beside one may be too thin to take a cell.
  ink = @firsts + @seconds + sides_of(first, @number) + sides_of(second, @number)
  gaps_in(merged(ink)).filter(gap => {
    not known.any(crack => crack.holds(gap))
      and is_sliver(first, second, @number, gap)
      and not @runs_through_both(first, second, gap)
  })
}

// Whether a gap in one letter goes on as a gap in the other on the row above or below, as it does
// in a fine double stroke.
fn Row.runs_through_both(self, first: Letter, second: Letter, gap: Span) -> Bool {
  (in_first, in_second) = (parts(gap, @firsts, @firsts), parts(gap, @seconds, @seconds))
  (in_first or in_second) and [@number - 1, @number + 1].any(number => {
    next = Row.new(first, second, number)
    gaps_in(next.runs([])).any(other => {
      other.touches(gap)
        and ((in_first and parts(other, next.seconds, next.seconds))
          or (in_second and parts(other, next.firsts, next.firsts)))
    })
  })
}

// Returns the columns that are within a cell of both letters' widths. A row that's solid there has
// no crack, and no other run that has both letters.
pub fn near_both(first: Letter, second: Letter) -> Span? {
  claim if result is some(near) {
    every column in near.start + 1..near.end { first.shape.is_in_width(first.origin, column) }
  }

  (a, b) = (try first.columns(), try second.columns())
  Span { start: max(a.start, b.start) - 1, end: min(a.end, b.end) + 1 }
}

// Whether each end of some spans is at the row's ink, or else within either letter's width.
pub spec fn Row.has_ends_of(self, first: Letter, second: Letter, spans: [Span]) -> Bool {
  every span in spans {
    @has_end(first, second, span.start) and @has_end(first, second, span.end)
  }
}

spec fn Row.has_end(self, first: Letter, second: Letter, column: Int) -> Bool {
  reach(@firsts, column) or reach(@seconds, column) or is_in_either(first, second, 0, column)
}

fn gaps_in(runs: [Span]) -> List<Span> {
  claim every gap in result {
    (any run in runs { run.end == gap.start }) and any run in runs { run.start == gap.end }
  }

  List.filled_by(max(0, runs.size - 1), i => Span { start: runs[i].end, end: runs[i + 1].start })
}

// Returns an empty span at each place where a row crosses a letter's outline.
fn sides_of(letter: Letter, row: Int) -> List<Span> {
  claim every side in result {
    side.start == side.end and letter.shape.is_in_width(letter.origin, side.start)
  }

  letter.shape.crossings(letter.origin, row).map(column => Span { start: column, end: column })
}

fn Row.has_one_span_of_each(self, run: Span) -> Bool {
  @firsts.count(span => run.holds(span)) == 1 and @seconds.count(span => run.holds(span)) == 1
}

// Returns the cells outside some runs of ink that have one letter's outline just above them, and
// the other's just below.
fn level_cracks(first: Letter, second: Letter, row: Int, runs: [Span]) -> List<Span> {
  (over_first, under_first) = outline_around(first, row)
  (over_second, under_second) = outline_around(second, row)
  between = merged(common(over_first, under_second) + common(over_second, under_first))
  own = common(over_first, under_first) + common(over_second, under_second)
  var cracks = List<Span>()
  for i in 0..=runs.size {
    gap = Span {
      start: if i > 0 { runs[i - 1].end } else { Int.min_value() },
      end: if i < runs.size { runs[i].start } else { Int.max_value() },
    }

    // A gap that runs on inside one letter, as it does in a fine double stroke, is meant.
    if common(own, [gap]).all(part => between.any(span => span.holds(part))) {
      cracks.append(common(between, [gap]))
    }
  }

  cracks
}

// Returns the columns where a letter's outline is within a cell above a row, and within one below.
fn outline_around(letter: Letter, row: Int) -> (List<Span>, List<Span>) {
  Letter { shape, origin } = letter
  (shape.outline_below(origin, row - 1), shape.outline_below(origin, row))
}

// Returns whether the first letter's ink reaches a column, and whether the second's does.
pub fn Row.letters_at(self, column: Int) -> (Bool, Bool) {
  (has_column(@firsts, column), has_column(@seconds, column))
}

// Whether a gap has one letter's ink at one end, and the other's at the other.
pub fn Row.is_between_letters(self, gap: Span) -> Bool {
  parts(gap, @seconds, @firsts) or parts(gap, @firsts, @seconds)
}

fn parts(gap: Span, lefts: [Span], rights: [Span]) -> Bool {
  has_column(lefts, gap.start) and has_column(rights, gap.end)
}

// Whether a gap between two letters is one cell wide, or wider by no more than their seam leans on
// its way to the row above or below.
fn is_slit(left: Letter, right: Letter, row: Int, gap: Span) -> Bool {
  lean = gap.end - gap.start - 1
  (before, after) = (gap.start - lean, gap.end + lean)
  lean == 0 or [row - 1, row + 1].any(next => {
    (lefts, rights) = (left.spans(next), right.spans(next))
    (has_column(rights, before) and is_clear(lefts, before, gap.end))
      or (has_column(lefts, after) and is_clear(rights, gap.start, after))
  })
}

// Whether all of a gap is within a cell of both letters' outlines. The next row can't show that
// where a seam turns back, or where a stroke is only one row thick.
fn is_sliver(first: Letter, second: Letter, row: Int, gap: Span) -> Bool {
  for column in gap.start..gap.end {
    if not first.shape.has_edge_near(first.origin, column, row) { return false }
    if not second.shape.has_edge_near(second.origin, column, row) { return false }
  }

  true
}

fn has_column(spans: [Span], column: Int) -> Bool {
  spans.any(span => span.start <= column <= span.end)
}

fn is_clear(spans: [Span], start: Int, end: Int) -> Bool {
  spans.all(span => span.end <= start or end <= span.start)
}
