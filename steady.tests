import ./helpers { Scribble, Small, cell_letter, polygon, rectangle, scribbled_letter }
import ./outline { Step }
import ./span { common }

test "rows are steady as far as the next corner of either letter" {
  first = cell_letter(rectangle(each(0, -9), 0, 90, 1000))
  second = cell_letter(rectangle(-90, 100, 0, 2000))
  expect steady_rows(first, second, -500, -1) == 500
  expect steady_rows(first, second, -500, 1) == 399
}

test "rows are steady along a slant that both letters have, but not along a slit" {
  gap = each(0, 1)
  first = cell_letter(polygon([(gap, 0), (900, 0), (900, 100), (301 + gap, 100)]))
  second = cell_letter(polygon([(-90, 0), (0, 0), (602, 200), (-90, 200)]))
  expect steady_rows(first, second, -1, -1) == if gap == 0 { 99 } else { 0 }
}

// For each end of each of the letters' spans on a row, how many ends are to its left.
fn layout(first: Letter, second: Letter, row: Int) -> List<Int> {
  spans = first.shape.spans(first.origin, row) + second.shape.spans(second.origin, row)
  ends = spans.map(span => span.start) + spans.map(span => span.end)
  ends.map(end => Int(ends.count(other => other < end)))
}

test "steady rows have the same spans in the same order" (scribbles: [Scribble; 2], x: Small) {
  (first, second) = (scribbled_letter(scribbles[0], 0), scribbled_letter(scribbles[1], x))
  for row in -90..90 by 7 {
    for direction in [-1, 1] {
      for distance in 1..=steady_rows(first, second, row, direction) {
        expect layout(first, second, row + direction * distance) == layout(first, second, row)
      }
    }
  }
}

test "a strip is steady past corners that are outside it" {
  first = cell_letter(rectangle(0, 0, 9, 1000) + polygon([(5, 400), (90, 450), (5, 600)]))
  strip = Strip.new(first, cell_letter(rectangle(-90, 100, 0, 2000)), Span { start: -1, end: 1 })
  expect strip.steady_rows(-500, -1) == 500 and strip.steady_rows(-500, 1) == 399
}

test "a strip's steady rows have the same ink in it" (
  scribbles: [Scribble; 2],
  x: Small,
  start: Small,
) {
  letters = [scribbled_letter(scribbles[0], 0), scribbled_letter(scribbles[1], x)]
  strip = Strip.new(letters[0], letters[1], Span { start: 3 * start, end: 3 * start + 4 })
  for row in -90..90 by 7 {
    for direction in [-1, 1] {
      for distance in 1..=strip.steady_rows(row, direction) {
        for Letter { shape, origin } in letters {
          expect common(shape.spans(origin, row + direction * distance), [strip.columns])
            == common(shape.spans(origin, row), [strip.columns])
        }
      }
    }
  }
}

test "rows aren't steady past a level side that has no edge at its ends" {
  first = cell_letter(rectangle(0, 0, 90, 1000) + [Step.move(0, 700), Step.line(50, 700)])
  expect steady_rows(first, cell_letter(rectangle(-90, 0, 0, 1000)), -500, -1) == 200
}
