import ./helpers { cell_letter, cell_units, cut_at, polygon, rectangle }
import ./outline { Step }

fn cut_between(first: [Step], second: [Step], x: Int, y: Int) -> Cut? {
  find_cut(cell_letter(first), cell_letter(second), cell_units.spot(x, y))
}

test "the cut crosses the whole stroke, from a point on its bottom, middle or top" {
  overlap = each(0, 2)
  cut = cut_between(rectangle(-overlap, 0, 9, 3), rectangle(-9, 0, overlap, 3), 0, each(0..=3))
  expect cut == cut_at(-3, [0, 0, 0])
}

test "the cut follows a slant" {
  first = polygon([(0, 0), (20, 0), (20, 3), (6, 3)])
  second = polygon([(-9, 0), (0, 0), (6, 3), (-9, 3)])
  expect cut_between(first, second, 0, 0) == cut_at(-3, [5, 3, 1])
}

test "the cut follows a steep stroke that leaves its starting column behind" {
  first = polygon([(0, 0), (3, 0), (15, 6), (12, 6)])
  second = polygon([(-3, 0), (0, 0), (12, 6), (9, 6)])
  y = each(0..=6)
  expect cut_between(first, second, 2 * y, y) == cut_at(-6, [11, 9, 7, 5, 3, 1])
}

test "the cut follows a nearly level seam from either end of an overlap" {
  first = polygon([(0, 0), (30, 0), (120, 3), (90, 3)])
  second = polygon([(-30, 0), (1, 0), (91, 3), (60, 3)])
  expect cut_between(first, second, 60, 2) == cut_at(-3, [75, 46, 16])
  shorter = polygon([(-29, 0), (1, 0), (91, 3), (61, 3)])
  expect cut_between(first, shorter, 0, 0) == cut_at(-3, [75, 45, 15])
}

test "a sloping stroke is cut at its own thickness, however far its letters overlap" {
  rise = each(0, 1, 3)
  first = polygon([(-4 * rise, -rise), (40, 10), (40, 13), (-4 * rise, 3 - rise)])
  second = polygon([(-40, -10), (4 * rise, rise), (4 * rise, 3 + rise), (-40, -7)])
  expect cut_between(first, second, 0, 1) == cut_at(-3, [0, 0, 0])
}

test "a stroke that meets an upright is cut at its own thickness" {
  cut = cut_between(rectangle(0, 0, 9, 2), rectangle(-3, -5, 0, 30), 0, 1)
  expect cut == cut_at(-2, [0, 0])
}

test "other places where the letters touch aren't part of the cut" {
  first = rectangle(0, 0, 9, 2) + rectangle(0, 3, 9, 5) + rectangle(20, 2, 22, 3)
  second = rectangle(-9, 0, 0, 2) + rectangle(-9, 3, 0, 5) + rectangle(19, 2, 21, 3)
  expect cut_between(first, second, 0, 1) == cut_at(-2, [0, 0])
}

test "a seam has both touches on a row, and the cut follows the nearer, or else the left" {
  // The second letter bridges a gap in the first, and has a dot that touches nothing. On the row
  // above, they touch in two places that aren't connected.
  first = rectangle(-30, 0, -24, 2) + rectangle(-20, 0, -10, 2)
  bridge = rectangle(-24, 0, -20, 1) + rectangle(-24, 1, -23, 2) + rectangle(-21, 1, -20, 2)
  second = rectangle(-40, 0, -38, 1) + bridge
  x = each(-24..=-20)
  nearer = if x <= -22 { -24 } else { -20 }
  seams = [Span { start: nearer, end: nearer }, Span { start: -24, end: -20 }]
  expected = Cut { top: -2, seams }
  expect cut_between(first, second, x, 0) == expected
  expect cut_between(second, first, x, 0) == expected
}

test "the cut follows a crack of one cell, but not a wider gap between two uprights" {
  gap = each(1, 2, 5)
  first = rectangle(0, 0, 9, 1) + rectangle(gap, 1, 9, 2)
  cut = cut_between(first, rectangle(-9, 0, 0, 2), 0, 0)
  (crack, touch) = (Span { start: -9, end: 9 }, Span { start: 0, end: 0 })
  expect cut == if gap == 1 { Cut { top: -2, seams: [crack, touch] } } else { cut_at(-1, [0]) }
}

test "a crack may be wider by as much as it leans, and no more" {
  gap = each(4, 5)
  first = rectangle(0, 0, 20, 1) + rectangle(3 + gap, 1, 20, 2)
  cut = cut_between(first, rectangle(-9, 0, 0, 1) + rectangle(-9, 1, 3, 2), 0, 0)
  (crack, touch) = (Span { start: -9, end: 20 }, Span { start: 0, end: 0 })
  expect cut == if gap == 4 { Cut { top: -2, seams: [crack, touch] } } else { cut_at(-1, [0]) }
}

test "a crack between other parts of the letters isn't part of the cut" {
  x = each(-20, 20)
  first = rectangle(0, 0, 9, 1) + rectangle(x + 1, 1, x + 4, 2)
  second = rectangle(-9, 0, 0, 1) + rectangle(x - 3, 1, x, 2)
  expect cut_between(first, second, 0, 0) == cut_at(-1, [0])
}

test "a dot on the same row doesn't carry the cut across a gap" {
  first = rectangle(0, 0, 20, 1) + rectangle(1, 1, 20, 3)
  second = rectangle(-9, 0, 0, 1) + rectangle(-9, 1, -1, 3) + rectangle(-20, 1, -15, 2)
  expect cut_between(first, second, 0, 0) == cut_at(-1, [0])
}

test "letters that only touch at a corner have no cut" {
  expect cut_between(rectangle(0, 0, 9, 3), rectangle(-9, -3, 0, 0), 0, 0) is none
}

test "a point that a flattened curve has left just outside the stroke still finds it" {
  (first, second) = (cell_letter(rectangle(0, 0, 9, 3)), cell_letter(rectangle(-9, 0, 0, 3)))

  // A cell is 32 ticks, so the stroke runs from -96 down to 0.
  spot = Spot { x: 0, y: each(-113, 17) }
  expect find_cut(first, second, spot) == cut_at(-3, [0, 0, 0])
}
