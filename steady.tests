import ./plain { Scribble, Small, cell_letter, polygon, rectangle, scribbled_letter }

test "rows are steady as far as the next corner of either letter" {
  first = cell_letter(rectangle(each(0, -9), 0, 90, 1000))
  second = cell_letter(rectangle(-90, 100, 0, 2000))
  expect steady_rows(first, second, -500, -1) == 500
  expect steady_rows(first, second, -500, 1) == 399
}

test "rows are steady along a slant that both letters have, but not along a slit" {
  gap = each(0, 1)
  first = cell_letter(polygon([(gap, 0), (900, 0), (900, 100), (301 + gap, 100)]))
  second = cell_letter(polygon([(-90, 0), (0, 0), (602, 200), (-90, 200)]))
  expect steady_rows(first, second, -1, -1) == if gap == 0 { 99 } else { 0 }
}

// For each end of each of the letters' spans on a row, how many ends are to its left.
fn layout(first: Letter, second: Letter, row: Int) -> List<Int> {
  spans = first.shape.spans(first.origin, row) + second.shape.spans(second.origin, row)
  ends = spans.map(span => span.start) + spans.map(span => span.end)
  ends.map(end => Int(ends.count(other => other < end)))
}

test "steady rows have the same spans in the same order" (scribbles: [Scribble; 2], x: Small) {
  (first, second) = (scribbled_letter(scribbles[0], 0), scribbled_letter(scribbles[1], x))
  for row in -90..90 by 7 {
    for direction in [-1, 1] {
      for distance in 1..=steady_rows(first, second, row, direction) {
        expect layout(first, second, row + direction * distance) == layout(first, second, row)
      }
    }
  }
}
