import ./outline { Scale, Step, flatten }
import ./plain { polygon, rectangle }

// A font unit is one cell.
const cell_units = Scale { units_per_em: 16, pixels_per_em: 1 }

fn cut_between(first: [Step], second: [Step], x: Int, y: Int) -> Cut? {
  find_cut(letter(first), letter(second), cell_units.spot(x, y))
}

fn letter(steps: [Step]) -> Letter {
  shape = Shape.new(flatten(steps, cell_units), cell_units)
  Letter { shape: Frozen.of(shape), origin: Spot { x: 0, y: 0 } }
}

test "the cut crosses the whole stroke, from a point on its bottom, middle or top" {
  overlap = each(0, 2)
  cut = cut_between(rectangle(-overlap, 0, 9, 3), rectangle(-9, 0, overlap, 3), 0, each(0..=3))
  expect cut == Cut { top: -3, columns: [0, 0, 0] }
}

test "the cut follows a slant" {
  first = polygon([(0, 0), (20, 0), (20, 3), (6, 3)])
  second = polygon([(-9, 0), (0, 0), (6, 3), (-9, 3)])
  expect cut_between(first, second, 0, 0) == Cut { top: -3, columns: [5, 3, 1] }
}

test "a stroke that meets an upright is cut at its own thickness" {
  cut = cut_between(rectangle(0, 0, 9, 2), rectangle(-3, -5, 0, 30), 0, 1)
  expect cut == Cut { top: -2, columns: [0, 0] }
}

test "other places where the letters touch aren't part of the cut" {
  first = rectangle(0, 0, 9, 2) + rectangle(0, 3, 9, 5) + rectangle(20, 2, 22, 3)
  second = rectangle(-9, 0, 0, 2) + rectangle(-9, 3, 0, 5) + rectangle(19, 2, 21, 3)
  expect cut_between(first, second, 0, 1) == Cut { top: -2, columns: [0, 0] }
}

test "letters that only touch at a corner have no cut" {
  expect cut_between(rectangle(0, 0, 9, 3), rectangle(-9, -3, 0, 0), 0, 0) is none
}

test "a point that a flattened curve has left just outside the stroke still finds it" {
  (first, second) = (letter(rectangle(0, 0, 9, 3)), letter(rectangle(-9, 0, 0, 3)))

  // A cell is 32 ticks, so the stroke runs from -96 down to 0.
  spot = Spot { x: 0, y: each(-113, 17) }
  expect find_cut(first, second, spot) == Cut { top: -3, columns: [0, 0, 0] }
}
