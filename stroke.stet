// Finds where two joined letters meet on the rows of the strokes that an exit lists.
//
// A listed stroke needn't connect to the join point, so there's nowhere to follow it from. Each row
// is judged by itself instead, and every place on it where the letters meet counts.

import ./font { Stroke }
import ./join { Letter, RowSeam, is_amid }
import ./shape { Span }
import ./steady { steady_rows }

// Whether a rectangle in a letter's form, with the bottom and top of one of these strokes, would
// hold the center of a fine row.
pub spec fn is_listed(letter: Letter, strokes: [Stroke], row: Int) -> Bool {
  scale = letter.shape.scale
  (height, unit) = (letter.origin.y - (2 * row + 1) * scale.units_per_em, 32 * scale.pixels_per_em)
  any stroke in strokes { stroke.bottom * unit < height <= stroke.top * unit }
}

// Returns a seam for each unbroken run of ink that has both letters in it, on the listed rows. The
// cracks, which are in order from the top, count as ink.
pub fn seams_in_strokes(
  first: Letter,
  second: Letter,
  strokes: [Stroke],
  cracks: [RowSeam],
) -> List<RowSeam> {
  claim every found in result {
    is_listed(first, strokes, found.row)
      and second.reaches(found.row, found.seam.start)
      and first.reaches(found.row, found.seam.end)
  }

  var seams = List<RowSeam>()
  for rows in listed_rows(first, second, strokes) {
    for row in rows.start..rows.end {
      from = cracks.partition_point(crack => crack.row < row)
      to = cracks.partition_point(crack => crack.row <= row)
      seams.append(seams_on(first, second, row, cracks[from..to].map(crack => crack.seam)))
    }
  }

  seams
}

// A seam takes in a run from the second letter's first cell to the first letter's last, so that its
// bar leaves no hole however they interlock.
fn seams_on(first: Letter, second: Letter, row: Int, cracks: [Span]) -> List<RowSeam> {
  claim every found in result {
    found.row == row
      and second.reaches(row, found.seam.start)
      and first.reaches(row, found.seam.end)
  }

  (firsts, seconds) = (spans_of(first, row), spans_of(second, row))
  merged(firsts + seconds + cracks).filter_map(run => {
    left = try seconds.first_where(span => holds(run, span))
    right = try firsts.last_where(span => holds(run, span))
    RowSeam { row, seam: Span { start: left.start, end: right.end } }
  })
}

// Returns the cracks on the listed rows.
pub fn cracks_in_strokes(first: Letter, second: Letter, strokes: [Stroke]) -> List<RowSeam> {
  claim every crack in result { is_amid(first, second, crack.row, crack.seam) }

  var cracks = List<RowSeam>()
  for rows in listed_rows(first, second, strokes) {
    var row = rows.start
    while row < rows.end {
      decreases rows.end - row

      cracks.append(cracks_on(first, second, row))
      row += max(1, steady_rows(first, second, row, 1))
    }
  }

  cracks
}

fn cracks_on(first: Letter, second: Letter, row: Int) -> List<RowSeam> {
  claim every crack in result { is_amid(first, second, crack.row, crack.seam) }

  runs = merged(spans_of(first, row) + spans_of(second, row))
  var cracks = List<RowSeam>()
  for i in 1..runs.size {
    gap = Span { start: runs[i - 1].end, end: runs[i].start }
    if is_slit(first, second, row, gap)
        or is_slit(second, first, row, gap)
        or is_sliver(first, second, row, gap) {
      cracks.push(RowSeam { row, seam: gap })
    }
  }

  cracks
}

// Whether a gap has one letter on each side, and is about a cell thick at most. As in a cut that's
// followed from its point, it may be wider by as much as the seam leans on the way to the next row.
fn is_slit(left: Letter, right: Letter, row: Int, gap: Span) -> Bool {
  if not (covers(left, row, gap.start, gap.start) and covers(right, row, gap.end, gap.end)) {
    return false
  }

  lean = gap.end - gap.start - 1
  (before, after) = (gap.start - lean, gap.end + lean)
  lean == 0 or [row - 1, row + 1].any(next => {
    (covers(right, next, before, before) and is_clear(left, next, before, gap.end))
      or (covers(left, next, after, after) and is_clear(right, next, gap.start, after))
  })
}

// Whether all of a gap is within a cell of both letters' outlines. The next row can't show that
// where a seam turns back, or where a stroke is only one row thick.
fn is_sliver(first: Letter, second: Letter, row: Int, gap: Span) -> Bool {
  for column in gap.start..gap.end {
    if not first.shape.has_edge_near(first.origin, column, row) { return false }
    if not second.shape.has_edge_near(second.origin, column, row) { return false }
  }

  true
}

fn covers(letter: Letter, row: Int, start: Int, end: Int) -> Bool {
  spans_of(letter, row).any(span => holds(span, Span { start, end }))
}

fn is_clear(letter: Letter, row: Int, start: Int, end: Int) -> Bool {
  spans_of(letter, row).all(span => span.end <= start or end <= span.start)
}

fn spans_of(letter: Letter, row: Int) -> List<Span> { letter.shape.spans(letter.origin, row) }

fn holds(whole: Span, part: Span) -> Bool { whole.start <= part.start and part.end <= whole.end }

// Returns the ranges of listed rows, from the top down. A stroke may be far taller than the
// letters, so this leaves out the rows that are above or below either of them.
fn listed_rows(first: Letter, second: Letter, strokes: [Stroke]) -> List<Span> {
  claim every rows in result {
    every row in rows.start..rows.end { is_listed(first, strokes, row) }
  }

  scale = first.shape.scale
  a = first.shape.bounds else return []
  b = second.shape.bounds else return []
  top = max(first.origin.y + a.top, second.origin.y + b.top)
  bottom = min(first.origin.y + a.bottom, second.origin.y + b.bottom)
  merged(strokes.map(stroke => Span {
    start: scale.first_cell(max(top, first.origin.y - scale.ticks(stroke.top))),
    end: scale.first_cell(min(bottom, first.origin.y - scale.ticks(stroke.bottom))),
  }))
}

// Returns the union of some spans, in order. Those that overlap or meet become one.
fn merged(take spans: List<Span>) -> List<Span> {
  spans.sort_by(span => span.start)
  var runs = List<Span>()
  for span in spans {
    if edit runs.last() is some(run) and span.start <= run.end {
      run.end = max(run.end, span.end)
    } else {
      runs.push(span)
    }
  }

  runs
}
