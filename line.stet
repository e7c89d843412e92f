// A line whose pieces have been placed, and the painter that draws it a row at a time.
//
// Pieces are placed from the right end of the baseline, so their columns are negative, and so are
// the rows above the baseline. Callers see pixels, counted from the picture's top left corner.

import ./outline { Spot, grid }
import ./shape { Bounds, Shape, around }
import ./tile { Tile, tile_cells, tile_pixels }

// Something to draw, and the cells that it may ink.
pub data Piece { bounds: Bounds, ink: Ink }

pub data Ink { shape: Frozen<Shape>, origin: Spot }

// Returns a shape with its origin at a spot, or none if it has no ink.
pub fn letter_piece(shape: Frozen<Shape>, origin: Spot) -> Piece? {
  ticks = try shape.bounds
  bounds = Bounds {
    left: shape.scale.first_cell(origin.x + ticks.left),
    top: shape.scale.first_cell(origin.y + ticks.top),
    right: shape.scale.first_cell(origin.x + ticks.right),
    bottom: shape.scale.first_cell(origin.y + ticks.bottom),
  }

  Piece { bounds, ink: Ink { shape, origin } }
}

// A line of letters that's ready to draw. Its picture is `width` by `height` pixels, and holds all
// of its ink.
pub type Line {
  pub readonly width: Size,
  pub readonly height: Size,
  // How many rows of pixels are above the baseline.
  pub readonly baseline: Size,
  // The width in cells, of which a pixel has 16. The line ends at the picture's right side.
  pub readonly fine_width: Size,
  // From left to right, by their left ends.
  pieces: List<Piece>,
  // For each piece, the furthest right that it or any earlier one reaches.
  reaches: List<Int>,
  max_crossings: Size,
}

pub fn new_line(take pieces: List<Piece>, fine_width: Size) -> Line {
  claim result.fine_width == fine_width and result.width == fine_width.ceil_div(16)

  pieces.sort_by(piece => piece.bounds.left)
  var reaches = List<Int>(), max_crossings = 0
  for piece in pieces {
    reaches.push(max(piece.bounds.right, reaches.last() else piece.bounds.right))
    max_crossings = max(max_crossings, piece.ink.shape.max_crossings)
  }

  ink = around(pieces.map(piece => piece.bounds))
  above = max(0, -(ink?.top else 0)).ceil_div(grid)
  below = max(0, ink?.bottom else 0).ceil_div(grid)
  width = fine_width.ceil_div(grid)
  Line { width, height: above + below, baseline: above, fine_width, pieces, reaches, max_crossings }
}

// Calls `visit` with each row's number and pixels, from the top down. A pixel is the share of it
// that's inked, from 0 to 255. It stops at the first call that fails.
pub fn Line.draw<E>(self, visit: fn(Int, [u8]) fails E) fails E {
  var painter = @painter(), row = List.filled(@width, u8(0))
  for y in 0..@height {
    painter.draw_row(0, y, edit row)
    visit(y, row)
  }
}

// Holds the scratch memory for drawing one line into rows that the caller owns.
pub type Painter { line: read Line, tile: Tile }

pub fn Line.painter(self) -> Painter { Painter { line: self, tile: Tile.new(@max_crossings) } }

// The size of the scratch memory. It doesn't depend on the line's width or height.
pub fn Painter.scratch_bytes(self) -> Int { @tile.byte_count() }

// Overwrites `pixels` with part of row y, starting at column x. Rows can be drawn in any order, and
// whatever is outside the picture is 0.
pub fn Painter.draw_row(edit self, x: Int, y: Int, edit pixels: [u8]) {
  claim never allocates

  pixels.fill(0)
  if not (0 <= y < @line.height and -pixels.size < x < @line.width) { return }
  end = min(pixels.size, @line.width - x)
  for at in max(0, -x)..end by tile_pixels {
    left = (x + at - @line.width) * grid
    top = (y - @line.baseline) * grid
    @line.draw_tile(left, top, edit @tile, edit pixels[at..min(at + tile_pixels, end)])
  }
}

// Draws the tile whose first cell is at (left, top) over pixels that are blank.
fn Line.draw_tile(self, left: Int, top: Int, edit tile: Tile, edit pixels: [u8]) {
  var is_blank = true
  for piece in @pieces[@reaches.partition_point(reach => reach <= left)..] {
    bounds = piece.bounds
    if bounds.left >= left + tile_cells { break }
    if bounds.right <= left or bounds.bottom <= top or bounds.top >= top + grid { continue }
    is_blank = false
    Ink { shape, origin } = piece.ink
    cell = shape.scale.cell()
    tile.add_shape(shape, Spot { x: origin.x - left * cell, y: origin.y - top * cell })
  }

  if not is_blank { tile.smooth(edit pixels) }
}
