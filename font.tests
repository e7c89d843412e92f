import ./helpers { Quarters, Small, rectangle }

test "a point has to be inside its outline or on it" {
  (x, y) = (each(-1..=10), each(-1, 0, 3, 4, 9, 10))
  outline = rectangle(0, 0, 9, 9) + rectangle(6, 3, 3, 6)
  entering = [Form { width: 0 }, Form { outline, width: 9, entry: Entry { x, y } }]
  leaving = [Form { outline, width: 9, exit: Exit { x, y } }]
  is_in_hole = 3 < x < 6 and 3 < y < 6
  if 0 <= x <= 9 and 0 <= y <= 9 and not is_in_hole {
    expect Font.new(entering, 10, 20) succeeds
    expect Font.new(leaving, 10, 20) succeeds
  } else {
    expect Font.new(entering, 10, 20) fails :entry_off_ink(1)
    expect Font.new(leaving, 10, 20) fails :exit_off_ink(0)
  }
}

test "a point just inside a curve is accepted at every size" {
  outline: List<Step> = [:move(0, 0), :quad(500, 40, 1000, 0)]
  form = Form { outline, width: 1000, exit: Exit { x: 500, y: 19 } }
  expect Font.new([form], 1000, each(1, 12, 1024)) succeeds
}

test "a refusal names the form and the point" {
  expect "{BadForm.entry_off_ink(3)}" == "form 3's entry point isn't inside its outline or on it"
  expect "{BadForm.exit_off_ink(0)}" == "form 0's exit point isn't inside its outline or on it"
}

test "the tip of a rounded stroke is on the ink" {
  outline: List<Step> = [:move(0, 0), :quad(-100, 50, 0, 100), :line(300, 100), :line(300, 0)]
  form = Form { outline, width: 300, exit: Exit { x: -50, y: 50 } }
  expect Font.new([form], 1000, 20) succeeds
}

type Sway = Int where -8 <= it <= 8

test "a point on a curve is accepted, and one that's clear of it isn't" (
  sways: [Sway; 4],
  is_cubic: Bool,
  quarters: Quarters,
  units_per_em: UnitsPerEm,
) {
  // The curve is the form's left side. It rises evenly, and is on whole units at each quarter.
  (a, b, c, d) = (64 * sways[0], 64 * sways[1], 64 * sways[2], 64 * sways[3])
  (t, u) = (quarters, 4 - quarters)
  (curve, x) = if is_cubic {
    weighted = u * u * u * a + 3 * u * u * t * b + 3 * u * t * t * c + t * t * t * d
    (Step.cubic(b, 400, c, 800, d, 1200), weighted / 64)
  } else {
    (Step.quad(b, 600, d, 1200), (u * u * a + 2 * u * t * b + t * t * d) / 16)
  }

  form = Form { outline: [:move(a, 0), curve, :line(999, 1200), :line(999, 0)], width: 999 }
  y = 300 * quarters
  expect Font.new([Form { ..form, exit: Exit { x, y } }], units_per_em, 20) succeeds

  outside = Exit { x: x - 1 - units_per_em / 3000, y }
  expect Font.new([Form { ..form, exit: outside }], units_per_em, 20) fails :exit_off_ink(0)
}

test "a point on a line that has no thickness is refused" {
  // With no move, the pen runs from the origin to the stroke, and comes back the same way.
  outline: List<Step> = [:line(200, 0), :line(200, 100), :line(500, 100), :line(500, 0)]
  form = Form { outline, width: 500, exit: Exit { x: 0, y: 0 } }
  expect Font.new([form], 1000, 20) fails :exit_off_ink(0)
}

type Place = Int where 0 <= it <= 3

// A rectangle between two corners. It may run either way, or have no area.
data Patch { x0: Place, y0: Place, x1: Place, y1: Place }

type Patches = List<Patch> where it.size <= 5

// Whether patches ink the unit square whose bottom left corner is at (x, y).
fn has_square(patches: Patches, x: Int, y: Int) -> Bool {
  patches.sum(p => (Int(p.x0 <= x) - Int(p.x1 <= x)) * (Int(p.y0 <= y) - Int(p.y1 <= y))) != 0
}

test "a point is accepted just if there's ink beside it" (patches: Patches, path: [Small; 8]) {
  // This runs along a line and a curve, and back again, so it adds no ink.
  retraced: List<Step> = [
    :move(path[0], path[1]),
    :line(path[2], path[3]),
    :quad(path[4], path[5], path[6], path[7]),
    :quad(path[4], path[5], path[2], path[3]),
  ]

  outline = patches.flat_map(p => rectangle(p.x0, p.y0, p.x1, p.y1)) + retraced
  for x in 0..=3 {
    for y in 0..=3 {
      forms = [Form { outline, width: 3, entry: Entry { x, y } }]
      squares = [(x - 1, y - 1), (x - 1, y), (x, y - 1), (x, y)]
      if squares.any(((left, bottom)) => has_square(patches, left, bottom)) {
        expect Font.new(forms, 1000, 20) succeeds
      } else {
        expect Font.new(forms, 1000, 20) fails :entry_off_ink(0)
      }
    }
  }
}

// A double stroke whose exit is at (x, 1), and lists these bottoms and tops.
fn listing(x: Int, heights: [(Int, Int)]) -> Form {
  strokes = heights.map(((bottom, top)) => Stroke { bottom, top })
  outline = rectangle(0, 0, 40, 3) + rectangle(0, 9, 40, 12)
  Form { outline, width: 40, exit: Exit { x, y: 1, strokes } }
}

test "a stroke's top has to be above its bottom" {
  form = listing(0, [(0, 3), (each(9, 12), 9)])
  expect Font.new([listing(0, []), form], 100, 100) fails :empty_stroke(1)
  expect "{BadForm.empty_stroke(1)}" == "form 1 has a stroke whose top isn't above its bottom"
}

test "an exit point has to be in one of its strokes, or at an end of one" {
  outside = listing(0, [each((9, 12), (2, 3), (-1, 0))])
  expect Font.new([listing(0, []), outside], 100, 100) fails :exit_off_strokes(1)
  expect "{BadForm.exit_off_strokes(1)}" == "form 1's exit point is in none of its strokes"
  inside = each((1, 3), (0, 1), (0, 3))
  expect Font.new([listing(0, [inside]), listing(0, [(9, 12), inside])], 100, 100) succeeds
}

test "a form's points are checked before its strokes, and those before the next form" {
  bad = [each((9, 9), (9, 12))]
  entering = Form { ..listing(0, bad), entry: Entry { x: 41, y: 1 } }
  expect Font.new([entering], 100, 100) fails :entry_off_ink(0)
  expect Font.new([listing(-1, bad)], 100, 100) fails :exit_off_ink(0)
  expect Font.new([listing(0, [(9, 9)]), entering], 100, 100) fails :empty_stroke(0)
}
