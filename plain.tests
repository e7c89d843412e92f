// A slow picture of what the spec asks for. It asks of each cell whether it's inside any outline,
// so it has no edges, spans, bands or tiles.

import ./outline { Scale, Side, Spot }

// Whether the center of a cell is inside some sides whose origin is at the given spot.
pub fn is_inked(sides: [Side], scale: Scale, origin: Spot, column: Int, row: Int) -> Bool {
  x = (2 * column + 1) * scale.units_per_em - origin.x
  y = (2 * row + 1) * scale.units_per_em - origin.y
  var winding = 0
  for side in sides {
    (a, b) = (side.from, side.to)
    cross = i128(b.x - a.x) * (y - a.y) - i128(b.y - a.y) * (x - a.x)
    if a.y <= y < b.y and cross <= 0 { winding += 1 }
    if b.y <= y < a.y and cross >= 0 { winding -= 1 }
  }

  winding != 0
}

// The share of a pixel's cells that are inked, from 0 to 255.
pub fn level(x: Int, y: Int, has_ink: fn(Int, Int) -> Bool) -> Int {
  var count = 0
  for row in 16 * y..16 * y + 16 {
    for column in 16 * x..16 * x + 16 { count += Int(has_ink(column, row)) }
  }

  (F64(count) * 255.0 / 256.0).round().to_int() else panic("a count is finite")
}
