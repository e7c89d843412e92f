const small = Scale { units_per_em: 1000, pixels_per_em: 40 }

type Near = Int where -2000 <= it <= 2000

test "each contour is closed, and y is turned to point down" {
  steps: List<Step> = [:move(0, 0), :line(10, 0), :line(0, 10), :move(20, 0), :line(30, 0)]
  corners = flatten(steps, small).map(side => (side.to.x / 1280, side.to.y / 1280))
  expect corners == [(10, 0), (0, -10), (0, 0), (30, 0), (20, 0)]
}

test "a cell belongs to the ink that starts at or before its center" {
  expect small.cell() == 2000 and small.center(-1) == -1000
  expect [-1000, -999, 1000, 1001].map(ticks => small.first_cell(ticks)) == [-1, 0, 0, 1]
}

test "a curve has the same sides when it's moved and reversed" (p: [Near; 8], shift: Near) {
  q = p.map(n => n + shift)
  there = flatten([:move(p[0], p[1]), :cubic(p[2], p[3], p[4], p[5], p[6], p[7])], small)
  back = flatten([:move(q[6], q[7]), :cubic(q[4], q[5], q[2], q[3], q[0], q[1])], small)
  by_ticks = small.ticks(shift)
  moved = there.map(side => Spot { x: side.to.x + by_ticks, y: side.to.y - by_ticks })
  expect Set.of(moved) == Set.of(back.map(side => side.to))
}

// Finds a point on a curve by de Casteljau's method, which the package doesn't use.
fn true_point(curve: [Spot], t: F64) -> (F64, F64) {
  var points = curve.map(spot => (F64(spot.x), F64(spot.y)))
  for left in reverse 1..curve.size {
    for i in 0..left {
      (a, b) = (points[i], points[i + 1])
      points[i] = (a.0 + (b.0 - a.0) * t, a.1 + (b.1 - a.1) * t)
    }
  }

  points[0]
}

test "the middle of each side is within half a cell of its curve" (p: [Near; 8], is_cubic: Bool) {
  curve = List.filled_by(if is_cubic { 4 } else { 3 }, i => small.spot(p[2 * i], p[2 * i + 1]))
  count = side_count(curve, small)
  for i in 0..count {
    (a, b) = (spot_along(curve, i, count), spot_along(curve, i + 1, count))
    (x, y) = true_point(curve, (F64(i) + 0.5) / F64(count))

    // The sides' ends are rounded to ticks, which can add one more.
    expect (F64(a.x + b.x) / 2.0 - x).hypot(F64(a.y + b.y) / 2.0 - y) <= 1001.0
  }
}

test "the largest curve at the largest scale doesn't overflow" {
  steps: List<Step> = [
    :move(-32_768, 32_767),
    :cubic(32_767, -32_768, -32_768, 32_767, 32_767, -32_768),
  ]
  scale = Scale { units_per_em: 1, pixels_per_em: max_pixels_per_em }
  expect flatten(steps, scale).last()?.from == scale.spot(32_767, -32_768)
}
