// Finds where two joined letters meet on the rows of the strokes that an exit lists.
//
// A listed stroke needn't connect to the join point, so there's nowhere to follow it from. Each row
// is judged by itself instead, and every place on it where the letters meet counts.

import ./font { Stroke }
import ./join { Letter, RowSeam, is_amid }
import ./row { Row }
import ./shape { Span, merged }
import ./steady { steady_rows }

// Whether a rectangle in a letter's form, with the bottom and top of one of these strokes, would
// hold the center of a fine row.
pub spec fn is_listed(letter: Letter, strokes: [Stroke], row: Int) -> Bool {
  scale = letter.shape.scale
  (height, unit) = (letter.origin.y - (2 * row + 1) * scale.units_per_em, 32 * scale.pixels_per_em)
  any stroke in strokes { stroke.bottom * unit < height <= stroke.top * unit }
}

// Returns a seam for each unbroken run of ink that has both letters in it, on the listed rows. The
// cracks, which are in order from the top, count as ink.
pub fn seams_in_strokes(
  first: Letter,
  second: Letter,
  strokes: [Stroke],
  cracks: [RowSeam],
) -> List<RowSeam> {
  claim every found in result {
    is_listed(first, strokes, found.row)
      and second.reaches(found.row, found.seam.start)
      and first.reaches(found.row, found.seam.end)
  }

  var seams = List<RowSeam>()
  for rows in listed_rows(first, second, strokes) {
    for row in rows.start..rows.end {
      from = cracks.partition_point(crack => crack.row < row)
      to = cracks.partition_point(crack => crack.row <= row)
      gaps = cracks[from..to].map(crack => crack.seam)
      for seam in Row.new(first, second, row).seams(gaps) { seams.push(RowSeam { row, seam }) }
    }
  }

  seams
}

// Returns the cracks on the listed rows.
pub fn cracks_in_strokes(first: Letter, second: Letter, strokes: [Stroke]) -> List<RowSeam> {
  claim every crack in result { is_amid(first, second, crack.row, crack.seam) }

  var cracks = List<RowSeam>()
  for rows in listed_rows(first, second, strokes) {
    var row = rows.start
    while row < rows.end {
      decreases rows.end - row

      gaps = Row.new(first, second, row).cracks(first, second)
      for seam in gaps { cracks.push(RowSeam { row, seam }) }
      row += max(1, steady_rows(first, second, row, 1))
    }
  }

  cracks
}

// Returns the ranges of listed rows, from the top down. A stroke may be far taller than the
// letters, so this leaves out the rows that are above or below either of them.
fn listed_rows(first: Letter, second: Letter, strokes: [Stroke]) -> List<Span> {
  claim every rows in result {
    every row in rows.start..rows.end { is_listed(first, strokes, row) }
  }

  scale = first.shape.scale
  a = first.shape.bounds else return []
  b = second.shape.bounds else return []
  top = max(first.origin.y + a.top, second.origin.y + b.top)
  bottom = min(first.origin.y + a.bottom, second.origin.y + b.bottom)
  merged(strokes.map(stroke => Span {
    start: scale.first_cell(max(top, first.origin.y - scale.ticks(stroke.top))),
    end: scale.first_cell(min(bottom, first.origin.y - scale.ticks(stroke.bottom))),
  }))
}
