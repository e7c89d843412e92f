// Finds the cracks in a join that connect to its point.
//
// A seam may run any way, turn back, or fork around a hollow. So the search spreads from the point,
// up and down, through every unbroken run of ink in which the two letters meet.

import ./crack { cracks_on }
import ./letter { Letter, is_amid }
import ./outline { Spot }
import ./ribbon { RowSpan }
import ./row { Row, near_both, rows_beside }
import ./span { Span }
import ./steady { Strip, steady_rows }

// A row to search for runs that touch any of some spans, on the way up (-1) or down (1).
data Visit { row: Int, from: List<Span>, direction: Int, is_at_point: Bool = false }

// Returns the cracks that connect to the spot where two letters join, in no order.
pub fn cracks_around(first: Letter, second: Letter, spot: Spot) -> List<RowSpan> {
  claim every crack in result { is_amid(first, second, 0, crack.span) }

  strip = Strip.new(first, second, near_both(first, second) else return [])

  scale = first.shape.scale
  column = scale.first_cell(spot.x)
  point = Span { start: column - 1, end: column + 1 }
  var cracks = List<RowSpan>(), seen = Set<(Int, Int)>()
  for (below, above) in rows_beside(spot, scale) {
    var visits: List<Visit> = [
      Visit { row: above, from: [point], direction: -1, is_at_point: true },
      Visit { row: below, from: [point], direction: 1, is_at_point: true },
    ]

    while visits.pop() is some(visit) {
      cracks.append(search(first, second, strip, visit, edit seen, edit visits))
    }

    if not seen.is_empty() { break }
  }

  cracks
}

// Returns the cracks in those of a visit's runs that haven't been seen, and adds the visits that
// those lead to. A run is known by its row and its start.
fn search(
  first: Letter,
  second: Letter,
  strip: Strip,
  visit: Visit,
  edit seen: Set<(Int, Int)>,
  edit visits: List<Visit>,
) -> List<RowSpan> {
  claim every crack in result { is_amid(first, second, 0, crack.span) }

  Visit { row, from, direction, is_at_point } = visit
  ink = Row.new(first, second, row)
  gaps = cracks_on(ink)
  runs = ink.runs(gaps).filter(run => {
    from.any(span => span.touches(run))
      and not seen.has((row, run.start))
      and (is_at_point or ink.has_both(run) or gaps.any(gap => run.holds(gap)))
  })

  if runs.is_empty() { return [] }
  if not runs.all(run => from.any(span => span.holds(run))) {
    visits.push(Visit { row: row - direction, from: runs, direction: -direction })
  }

  can_skip = gaps.is_empty() and runs.all(run => ink.has_both(run))
  (end, last) = if can_skip {
    skip(first, second, strip, row, runs, direction)
  } else {
    (row, runs)
  }

  for run in runs { seen.add((row, run.start)) }
  for run in last { seen.add((end, run.start)) }
  visits.push(Visit { row: end + direction, from: last, direction })
  gaps.filter(gap => runs.any(run => run.holds(gap))).map(span => RowSpan { row, span })
}

// Returns the furthest row that some runs, which have both letters, are known to lead to with no
// crack on the way, and the runs that they've become there.
fn skip(
  first: Letter,
  second: Letter,
  strip: Strip,
  row: Int,
  runs: [Span],
  direction: Int,
) -> (Int, List<Span>) {
  solid = if runs[0].holds(strip.columns) { strip.steady_rows(row, direction) } else { 0 }
  if solid > 0 {
    end = row + direction * solid
    return (end, Row.new(first, second, end).runs([]).filter(run => run.holds(strip.columns)))
  }

  // The last of the steady rows may have a crack along a level side, so it isn't skipped.
  count = steady_rows(first, second, row, direction) - 1
  if count <= 0 { return (row, runs) }
  end = row + direction * count
  (here, there) = (Row.new(first, second, row).runs([]), Row.new(first, second, end).runs([]))
  (end, runs.map(run => there[here.partition_point(other => other.start < run.start)]))
}
