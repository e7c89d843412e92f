// Finds where two joined letters meet on the rows of the strokes that an exit lists.
//
// A listed stroke needn't connect to the join point, so there's nowhere to follow it from. Each row
// is judged by itself instead, and every place on it where the letters meet counts.

import ./crack { listed_cracks_on }
import ./font { Stroke }
import ./letter { Letter, both_reach, is_amid }
import ./ribbon { RowSpan }
import ./row { Row }
import ./span { Rows, has_cell, merged }
import ./steady { steady_rows }

// Whether a rectangle in a letter's form, with the bottom and top of one of these strokes, would
// hold the center of a fine row.
pub spec fn is_listed(letter: Letter, strokes: [Stroke], row: Int) -> Bool {
  scale = letter.shape.scale
  (height, unit) = (letter.origin.y - (2 * row + 1) * scale.units_per_em, 32 * scale.pixels_per_em)
  any stroke in strokes { stroke.bottom * unit < height <= stroke.top * unit }
}

// Returns a seam for each unbroken run of ink that has both letters in it, on the listed rows. The
// cracks, which are in order from the top, count as ink.
pub fn seams_in_strokes(
  first: Letter,
  second: Letter,
  strokes: [Stroke],
  cracks: [RowSpan],
) -> List<RowSpan> {
  proved require first.shape.scale == second.shape.scale
  claim every found in result {
    is_listed(first, strokes, found.row)
      and second.reaches(found.row, found.span.start)
      and first.reaches(found.row, found.span.end)
  }

  claim every row: Int, column: Int {
    if is_listed(first, strokes, row) and both_reach(first, second, row, column) {
      any found in result { found.row == row }
    }
  }

  listed = listed_rows(first, second, strokes)
  var seams = List<RowSpan>()
  for at, rows in listed {
    invariant every i in 0..at {
      has_touches(seams, first, second, listed[i].start, listed[i].end)
    }

    seams.append(seams_on_rows(first, second, rows, cracks))
  }

  seams
}

// Whether there's a seam on each row from `start` up to `end` where the letters touch.
spec fn has_touches(seams: [RowSpan], first: Letter, second: Letter, start: Int, end: Int) -> Bool {
  every row: Int, column: Int {
    if start <= row < end and both_reach(first, second, row, column) {
      any found in seams { found.row == row }
    }
  }
}

fn seams_on_rows(first: Letter, second: Letter, rows: Rows, cracks: [RowSpan]) -> List<RowSpan> {
  claim has_touches(result, first, second, rows.start, rows.end)
  claim every found in result {
    rows.start <= found.row < rows.end
      and second.reaches(found.row, found.span.start)
      and first.reaches(found.row, found.span.end)
  }

  var seams = List<RowSpan>()
  for row in rows.start..rows.end {
    invariant has_touches(seams, first, second, rows.start, row)

    from = cracks.partition_point(crack => crack.row < row)
    to = cracks.partition_point(crack => crack.row <= row)
    gaps = cracks[from..to].map(crack => crack.span)
    seams.append(Row.new(first, second, row).seams(gaps).map(span => RowSpan { row, span }))
  }

  seams
}

// Returns the cracks on the listed rows.
pub fn cracks_in_strokes(first: Letter, second: Letter, strokes: [Stroke]) -> List<RowSpan> {
  proved require first.shape.scale == second.shape.scale
  claim every crack in result {
    is_listed(first, strokes, crack.row) and is_amid(first, second, 0, crack.span)
  }

  var cracks = List<RowSpan>()
  for rows in listed_rows(first, second, strokes) {
    var row = rows.start
    while row < rows.end {
      invariant rows.start <= row
      decreases rows.end - row

      gaps = listed_cracks_on(Row.new(first, second, row))
      prove is_listed(first, strokes, row) and every gap in gaps { is_amid(first, second, 0, gap) }
      cracks.append(gaps.map(span => RowSpan { row, span }))
      row += max(1, steady_rows(first, second, row, 1))
    }
  }

  cracks
}

// Returns the ranges of listed rows, from the top down. A stroke may be far taller than the
// letters, so this leaves out the rows that are too far above or below either to be a crack.
fn listed_rows(first: Letter, second: Letter, strokes: [Stroke]) -> List<Rows> {
  proved require first.shape.scale == second.shape.scale
  claim every row: Int {
    if has_cell(result, row) { is_listed(first, strokes, row) }
  }

  claim every row: Int, column: Int {
    if is_listed(first, strokes, row) and both_reach(first, second, row, column) {
      has_cell(result, row)
    }
  }

  scale = first.shape.scale
  a = first.shape.bounds else return []
  b = second.shape.bounds else return []
  top = max(first.origin.y + a.top, second.origin.y + b.top) - scale.cell()
  bottom = min(first.origin.y + a.bottom, second.origin.y + b.bottom) + scale.cell()
  merged(strokes.map(stroke => Rows {
    start: scale.first_cell(max(top, first.origin.y - scale.ticks(stroke.top))),
    end: scale.first_cell(min(bottom, first.origin.y - scale.ticks(stroke.bottom))),
  }))
}
