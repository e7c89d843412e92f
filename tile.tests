import ./helpers { Scribble, cell_units, polygon, rectangle, scribble_steps }
import ./outline { Scale, Step, flatten }
import ./plain { is_inked, level }

// Draws outlines that stand on the bottom of a tile, and returns its first three pixels.
fn merged(outlines: [List<Step>]) -> [u8; 3] {
  var tile = Tile.new(4), pixels = [u8(0); 3]
  for steps in outlines {
    tile.add_shape(Shape.new(flatten(steps, cell_units), cell_units), Spot { x: 0, y: 512 })
  }

  tile.smooth(edit pixels)
  pixels
}

test "pieces that meet inside a pixel leave no pale crack" {
  seam = each(1..48)
  expect merged([rectangle(0, 0, seam, 16), rectangle(seam, 0, 48, 16)]) == [255, 255, 255]
}

test "pieces that meet along a slant leave no pale crack" {
  (low, high) = (each(16..20), each(11, 23, 40))
  left = polygon([(0, 0), (low, 0), (high, 16), (0, 16)])
  right = polygon([(low, 0), (48, 0), (48, 16), (high, 16)])
  expect merged([left, right]) == [255, 255, 255]
}

test "pieces that overlap are no darker, whichever way they run" {
  other = if each(true, false) { rectangle(8, 0, 48, 4) } else { rectangle(48, 0, 8, 4) }
  expect merged([rectangle(0, 0, 40, 4), other]) == [64, 64, 64]
}

test "a shape that's wider than the tile fills it, and isn't left behind" {
  shape = Shape.new(flatten(rectangle(-9000, -16, 9000, 0), cell_units), cell_units)
  var tile = Tile.new(2), pixels = [u8(0); tile_pixels]
  tile.add_shape(shape, Spot { x: 0, y: 0 })
  tile.smooth(edit pixels[..1])
  expect pixels[0] == 255
  tile.smooth(edit pixels)
  expect pixels.all(pixel => pixel == 0)
}

test "a tile agrees with the plain picture" (first: Scribble, second: Scribble, x: i8, y: i8) {
  scale = Scale { units_per_em: 7, pixels_per_em: 1 }
  outlines = [first, second].map(scribble => flatten(scribble_steps(scribble), scale))

  // The four pixels are at either end of the tile, and the outlines may hang over it.
  start = each(0, tile_pixels - 4)
  origin = Spot { x: Int(x) + if start == 0 { 300 } else { 14 * tile_cells - 100 }, y }
  var tile = Tile.new(12), pixels = [u8(0); tile_pixels]
  for sides in outlines { tile.add_shape(Shape.new(sides, scale), origin) }
  tile.smooth(edit pixels[..start + 4])
  for i in start..start + 4 {
    expect pixels[i] == level(i, 0, (column, row) => {
      outlines.any(sides => is_inked(sides, scale, origin, column, row))
    })
  }
}
