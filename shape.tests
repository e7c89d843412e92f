import ./helpers { Scribble, cell_units, rectangle, scribble_steps }
import ./outline { Step, flatten }
import ./plain { is_inked }

const at_origin = Spot { x: 0, y: 0 }

fn shape_of(steps: [Step]) -> Shape { Shape.new(flatten(steps, cell_units), cell_units) }

test "a contour that runs the other way cuts a hole" {
  ring = shape_of(rectangle(0, 0, 9, 9) + rectangle(6, 3, 3, 6))
  expect ring.spans(at_origin, -5) == [Span { start: 0, end: 3 }, Span { start: 6, end: 9 }]
  expect ring.spans(at_origin, -9) == [Span { start: 0, end: 9 }]
  expect ring.spans(at_origin, each(-10, 0, 999)) == []
  expect ring.max_crossings == 4
}

test "contours that overlap or touch make one span" {
  shape = shape_of(rectangle(0, 0, 5, 1) + rectangle(each(3, 5), 0, 9, 1))
  expect shape.spans(at_origin, -1) == [Span { start: 0, end: 9 }]
}

test "edges that only meet end to end aren't counted as crossing one row" {
  expect shape_of([:move(0, -5), :line(5, 0), :line(0, 5), :line(-5, 0)]).max_crossings == 2
}

test "an outline with no height has no ink" {
  shape = shape_of([:move(0, 0), :line(9, 0)])
  expect shape.bounds is none and shape.spans(at_origin, 0) == []
}

test "spans have just the cells whose centers are inside" (scribble: Scribble, x: i8, y: i8) {
  scale = Scale { units_per_em: 7, pixels_per_em: 1 }
  sides = flatten(scribble_steps(scribble), scale)
  shape = Shape.new(sides, scale)
  origin = Spot { x, y }
  for row in -38..38 {
    spans = shape.spans(origin, row)
    for column in -38..38 {
      is_in_span = spans.any(span => span.start <= column < span.end)
      expect is_in_span == is_inked(sides, scale, origin, column, row)
    }
  }
}

test "an edge is near the cells that are within a cell of it, across and up or down" {
  wedge = shape_of([:move(0, 0), :line(12, 3), :line(12, 0)])
  (row, near) = each(
    (0, "##.........##."),
    (-1, "######.....##."),
    (-2, "..########.##."),
    (-4, "..........###."),
    (-5, ".............."),
  )
  expect List.filled_by(14, column => wedge.has_edge_near(at_origin, column, row))
    == near.bytes.map(mark => mark == '#')
}

test "an outline passes between two rows along its level sides and its slopes" {
  wedge = shape_of([:move(0, 0), :line(12, 3), :line(12, 0)])
  (row, columns) = each((-4, (10, 12)), (-3, (6, 10)), (-2, (2, 6)), (-1, (0, 12)))
  expect wedge.outline_below(at_origin, row).first() == Span { start: columns.0, end: columns.1 }
  expect wedge.outline_below(at_origin, each(-5, 0)) == []
}

test "an outline passes wherever one of two cells is inked, and the one below it isn't" (
  scribble: Scribble,
  x: i8,
  y: i8,
) {
  // Some centers are exactly on the outline.
  (scale, origin) = (cell_units, Spot { x: 16 * Int(x % 3), y: 16 * Int(y % 3) })
  sides = flatten(scribble_steps(scribble), scale)
  shape = Shape.new(sides, scale)
  for row in -15..15 {
    passes = shape.outline_below(origin, row)
    for column in -15..15 {
      if is_inked(sides, scale, origin, column, row)
          != is_inked(sides, scale, origin, column, row + 1) {
        expect passes.any(span => span.start <= column < span.end)
      }
    }
  }
}
