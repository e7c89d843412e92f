import ./cut { find_cut }
import ./helpers { Scribble, Small, cell_letter, polygon, rectangle, scribbled_letter }

fn is_blank(first: Letter, second: Letter, row: Int, column: Int) -> Bool {
  not Row.new(first, second, row).runs([]).any(run => run.start <= column < run.end)
}

data Run { row: Int, span: Span, cracks: List<Span>, is_shared: Bool }

// Looks at every row, and takes in runs until there are no more that touch one that it has.
fn plain_cracks(first: Letter, second: Letter, spot: Spot) -> List<RowSpan> {
  scale = first.shape.scale
  (column, start) = (scale.first_cell(spot.x), scale.first_cell(spot.y))
  var left = List<Run>()
  for row in -90..=90 {
    ink = Row.new(first, second, row)
    gaps = cracks_on(ink)
    for span in ink.runs(gaps) {
      cracks = gaps.filter(gap => span.holds(gap))
      is_shared = cracks.size > 0 or ink.has_both(span)
      left.push(Run { row, span, cracks, is_shared })
    }
  }

  near = left.filter(run => run.span.start - 1 <= column <= run.span.end + 1)
  var taken = near.filter(run => start - 1 <= run.row <= start)
  if taken.is_empty() {
    taken = near.filter(run => start - 2 <= run.row <= start + 1)
  }

  left.retain(run => run.is_shared)

  var found = List<RowSpan>()
  while taken.pop() is some(Run { row, span, cracks, .. }) {
    for crack in cracks { found.push(RowSpan { row, span: crack }) }
    while left.find_where(run => (run.row - row).abs() == 1 and run.span.touches(span)) is some(i) {
      taken.push(left.swap_remove(i))
    }
  }

  found
}

test "passing over steady rows finds just the cracks that connect to the point, and the cut's too" (
  zigzag: [Small; 3],
  scribbles: [Scribble; 2],
  ticks: Small,
) {
  // The letters have the same side, but the first is moved by less than a cell.
  seam = [(zigzag[0], Small(-12)), (zigzag[1], Small(0)), (zigzag[2], Small(12))]
  sides = [Small(12), Small(-12)].map(x => [seam[0], seam[1], seam[2], (x, Small(0))])
  first = scribbled_letter([sides[0]] + scribbles[0].first_items(1), ticks)
  second = scribbled_letter([sides[1]] + scribbles[1].first_items(1), 0)
  for (x, y) in seam {
    spot = first.shape.scale.spot(x, y)
    cracks = cracks_around(first, second, spot)
    expect Set.of(cracks) == Set.of(plain_cracks(first, second, spot))
    cut = find_cut(first, second, spot) else continue
    for i, part in cut.seams {
      for column in part.start..part.end {
        expect not is_blank(first, second, cut.top + i, column)
          or cracks.any(
            crack => crack.row == cut.top + i and crack.span.start <= column < crack.span.end
          )
      }
    }
  }
}

test "a crack is found at the far end of a tall seam, unless a gap comes first" {
  resumes = each(30_000, 30_001)
  first = cell_letter(rectangle(0, 0, 9, 30_000) + rectangle(1, resumes, 9, resumes + 1))
  cracks = cracks_around(first, cell_letter(rectangle(-9, 0, 0, 32_000)), Spot { x: 0, y: 0 })
  crack = RowSpan { row: -30_001, span: Span { start: 0, end: 1 } }
  expect cracks == List.filled(Int(resumes == 30_000), crack)
}

test "a crack is found at the far end of an overlap, past where its cut ends" {
  slope = polygon([(-50, 0), (50, 0), (350, 300), (250, 300)])
  first = cell_letter(slope + rectangle(251, 300, 400, 301))
  second = cell_letter(slope + rectangle(200, 300, 250, 301))
  crack = RowSpan { row: -301, span: Span { start: 250, end: 251 } }
  expect cracks_around(first, second, Spot { x: 0, y: 0 }).has(crack)
}
