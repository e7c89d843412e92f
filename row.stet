// The ink of two joined letters on one fine row, and the runs and seams that it makes.

import ./letter { Letter, is_in_either }
import ./outline { Scale, Spot }
import ./span { Span, has_column, merged, parts, reach }

pub type Row {
  pub readonly first: read Letter,
  pub readonly second: read Letter,
  pub readonly number: Int,
  // The cells that each letter inks, from left to right.
  pub readonly firsts: List<Span>,
  pub readonly seconds: List<Span>,
}
  claim every span in @firsts { span.start < span.end }
  claim every span in @seconds { span.start < span.end }

pub fn Row.new(first: Letter, second: Letter, number: Int) -> Row {
  Row { first, second, number, firsts: first.spans(number), seconds: second.spans(number) }
}

// Returns a seam for each unbroken run of ink that has both letters in it, if these cracks count as
// ink. It runs from the second letter's first cell to the first letter's last, so that its bar
// leaves no hole however they interlock.
pub fn Row.seams(self, cracks: [Span]) -> List<Span> {
  claim every seam in result { reach(@seconds, seam.start) and reach(@firsts, seam.end) }
  claim every column: Int {
    if reach(@firsts, column) and reach(@seconds, column) { result.size > 0 }
  }

  @runs(cracks).filter_map(run => @seam_in(run))
}

// Returns the unbroken runs of ink from left to right, if these cracks count as ink.
pub fn Row.runs(self, cracks: [Span]) -> List<Span> { merged(@firsts + @seconds + cracks) }

// Returns a run's seam, or none if it lacks one of the letters.
pub fn Row.seam_in(self, run: Span) -> Span? {
  left = try @seconds.first_where(span => run.holds(span))
  right = try @firsts.last_where(span => run.holds(span))
  Span { start: left.start, end: right.end }
}

// Whether both letters are part of a run, even if one is too thin there to ink a cell.
pub fn Row.has_both(self, run: Span) -> Bool {
  @seam_in(run) is not none
    or (sides_of(@first, @number).any(side => run.holds(side))
      and sides_of(@second, @number).any(side => run.holds(side)))
}

// Returns the columns that are within a cell of both letters' widths. A row that's solid there has
// no crack, and no other run that has both letters.
pub fn near_both(first: Letter, second: Letter) -> Span? {
  claim if result is some(near) {
    every column in near.start + 1..near.end { first.shape.is_in_width(first.origin, column) }
  }

  (a, b) = (try first.columns(), try second.columns())
  Span { start: max(a.start, b.start) - 1, end: min(a.end, b.end) + 1 }
}

// Whether each end of some spans is at the row's ink, or else within either letter's width.
pub spec fn Row.has_ends_of(self, spans: [Span]) -> Bool {
  every span in spans { @has_end(span.start) and @has_end(span.end) }
}

spec fn Row.has_end(self, column: Int) -> Bool {
  reach(@firsts, column) or reach(@seconds, column) or is_in_either(@first, @second, 0, column)
}

// Returns an empty span at each place where a row crosses a letter's outline.
pub fn sides_of(letter: Letter, row: Int) -> List<Span> {
  claim every side in result {
    side.start == side.end and letter.shape.is_in_width(letter.origin, side.start)
  }

  letter.shape.crossings(letter.origin, row).map(column => Span { start: column, end: column })
}

pub fn Row.has_one_span_of_each(self, run: Span) -> Bool {
  @firsts.count(span => run.holds(span)) == 1 and @seconds.count(span => run.holds(span)) == 1
}

// Returns whether the first letter's ink reaches a column, and whether the second's does.
pub fn Row.letters_at(self, column: Int) -> (Bool, Bool) {
  (has_column(@firsts, column), has_column(@seconds, column))
}

// Whether a gap has one letter's ink at one end, and the other's at the other.
pub fn Row.is_between_letters(self, gap: Span) -> Bool {
  parts(gap, @seconds, @firsts) or parts(gap, @firsts, @seconds)
}

// Returns the rows on which to look for the ink at a join's spot, as pairs of one below it and one
// above. The spot may be on the stroke's outline, so it takes both of the nearest pair. A flattened
// curve can miss it by half a cell, so the second pair is for when those have nothing.
pub fn rows_beside(spot: Spot, scale: Scale) -> [(Int, Int); 2] {
  below = scale.first_cell(spot.y)
  [(below, below - 1), (below + 1, below - 2)]
}
