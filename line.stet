// A line whose pieces have been placed, and the painter that draws it a row at a time.
//
// Pieces are placed from the right end of the baseline, so their columns are negative, and so are
// the rows above the baseline. Callers see pixels, counted from the picture's top left corner.

import ./letter { Letter }
import ./outline { Spot, grid }
import ./ribbon { Ribbon }
import ./shape { Bounds, around }
import ./span { Span }
import ./tile { Tile, tile_cells, tile_pixels }

// Something to draw, and the cells that it may ink.
pub data Piece { bounds: Bounds, ink: Ink }

pub type Ink = letter(Letter) | ribbon(Ribbon)

// Whether the ink takes no cell outside these bounds.
spec fn Ink.is_inside(self, bounds: Bounds) -> Bool {
  match self {
    :letter(Letter { shape, origin }) => {
      Bounds { left, top, right, bottom } = shape.bounds else return true
      shape.scale.is_within(origin.x + left, origin.x + right, bounds.left, bounds.right)
        and shape.scale.is_within(origin.y + top, origin.y + bottom, bounds.top, bounds.bottom)
    }
    :ribbon(ribbon) => {
      bounds.top <= ribbon.top
        and ribbon.top + ribbon.spans.size <= bounds.bottom
        and ribbon.is_within(bounds.left, bounds.right)
    }
  }
}

// Whether a piece's ink is within its bounds, and those are within a line of this many cells.
pub spec fn Piece.fits_width(self, fine_width: Int) -> Bool {
  @ink.is_inside(@bounds) and -fine_width <= @bounds.left and @bounds.right <= 0
}

// Whether a piece is this letter, moved left by `shift` cells.
pub spec fn Piece.is_letter(self, letter: Letter, shift: Int) -> Bool {
  @ink is :letter(moved)
    and identical(moved.shape, letter.shape)
    and moved.origin.x == letter.origin.x - shift * 2 * letter.shape.scale.units_per_em
    and moved.origin.y == letter.origin.y
}

// Whether a piece is this ribbon, moved left by `shift` cells.
pub spec fn Piece.is_ribbon(self, ribbon: Ribbon, shift: Int) -> Bool {
  @ink is :ribbon(moved)
    and moved.top == ribbon.top
    and moved.spans.size == ribbon.spans.size
    and every row, span in ribbon.spans {
      moved.spans[row].start == span.start - shift and moved.spans[row].end == span.end - shift
    }
}

// Returns a letter that's moved left by `shift` cells, or none if it has no ink.
pub fn letter_piece(letter: Letter, shift: Int) -> Piece? {
  claim (result is none) == (letter.shape.bounds is none)
  claim if result is some(piece) {
    piece.is_letter(letter, shift) and piece.ink.is_inside(piece.bounds)
  }

  claim every width: Size {
    if letter.is_within(shift - width, shift) and result is some(piece) { piece.fits_width(width) }
  }

  ticks = try letter.shape.bounds
  scale = letter.shape.scale
  origin = Spot { x: letter.origin.x - shift * scale.cell(), y: letter.origin.y }
  bounds = Bounds {
    left: scale.first_cell(origin.x + ticks.left),
    top: scale.first_cell(origin.y + ticks.top),
    right: scale.first_cell(origin.x + ticks.right),
    bottom: scale.first_cell(origin.y + ticks.bottom),
  }

  Piece { bounds, ink: :letter(Letter { shape: letter.shape, origin }) }
}

// Returns a ribbon that's moved left by `shift` cells.
pub fn ribbon_piece(ribbon: Ribbon, shift: Int) -> Piece {
  claim result.is_ribbon(ribbon, shift) and result.ink.is_inside(result.bounds)
  claim every width: Size {
    if ribbon.is_within(shift - width, shift) { result.fits_width(width) }
  }

  spans = ribbon.spans.map(span => Span { start: span.start - shift, end: span.end - shift })
  bounds = Bounds {
    left: spans.map(span => span.start).min() else never,
    top: ribbon.top,
    right: spans.map(span => span.end).max() else never,
    bottom: ribbon.top + spans.size,
  }

  Piece { bounds, ink: :ribbon(Ribbon { top: ribbon.top, spans }) }
}

// A line of letters that's ready to draw. Its picture is `width` by `height` pixels, and holds all
// of its ink.
pub type Line {
  pub readonly width: Size,
  pub readonly height: Size,
  // How many rows of pixels are above the baseline.
  pub readonly baseline: Size,
  // The width in cells, of which a pixel has 16. The line ends at the picture's right side.
  pub readonly fine_width: Size,
  // From left to right, by their left ends.
  pieces: List<Piece>,
  // For each piece, the furthest right that it or any earlier one reaches.
  reaches: List<Int>,
  max_crossings: Size,
}
  // The picture is tall enough for every piece.
  claim every piece in @pieces {
    -16 * @baseline <= piece.bounds.top and piece.bounds.bottom <= 16 * (@height - @baseline)
  }

  // A painter has room for every letter's crossings.
  claim every piece in @pieces {
    if piece.ink is :letter(letter) { letter.shape.max_crossings <= @max_crossings }
  }

  // These let a tile pass over the pieces on either side of it.
  claim @reaches.size == @pieces.size and every j in 0..@pieces.size {
    every i in 0..=j {
      @pieces[i].bounds.left <= @pieces[j].bounds.left and @pieces[i].bounds.right <= @reaches[j]
    }
  }

pub spec fn pieces_of(line: Line) -> [Piece] { line.pieces }

// Whether no piece has ink past either end of a line, or outside its picture.
pub spec fn holds_its_ink(line: Line) -> Bool {
  line.fine_width <= 16 * line.width and every piece in line.pieces {
    piece.fits_width(line.fine_width)
      and -16 * line.baseline <= piece.bounds.top
      and piece.bounds.bottom <= 16 * (line.height - line.baseline)
  }
}

pub fn new_line(take pieces: List<Piece>, fine_width: Size) -> Line {
  claim result.fine_width == fine_width and result.width == fine_width.ceil_div(16)
  claim is_permutation(pieces_of(result), old pieces)

  pieces.sort_by(piece => piece.bounds.left)
  var reaches = List<Int>(), max_crossings = 0
  for piece in pieces {
    reaches.push(max(piece.bounds.right, reaches.last() else piece.bounds.right))
    if piece.ink is :letter(letter) {
      max_crossings = max(max_crossings, letter.shape.max_crossings)
    }
  }

  ink = around(pieces.map(piece => piece.bounds))
  above = max(0, -(ink?.top else 0)).ceil_div(grid)
  below = max(0, ink?.bottom else 0).ceil_div(grid)
  width = fine_width.ceil_div(grid)
  Line { width, height: above + below, baseline: above, fine_width, pieces, reaches, max_crossings }
}

// Calls `visit` with each row's number and pixels, from the top down. A pixel is the share of it
// that's inked, from 0 to 255. It stops at the first call that fails.
pub fn Line.draw<E>(self, visit: fn(Int, [u8]) fails E) fails E {
  var painter = @painter(), row = List.filled(@width, u8(0))
  for y in 0..@height {
    painter.draw_row(0, y, edit row)
    visit(y, row)
  }
}

// Holds the scratch memory for drawing one line into rows that the caller owns.
pub type Painter { line: read Line, tile: Tile }

pub fn Line.painter(self) -> Painter { Painter { line: self, tile: Tile.new(@max_crossings) } }

// The size of the scratch memory. It doesn't depend on the line's width or height.
pub fn Painter.scratch_bytes(self) -> Int { @tile.byte_count() }

// Overwrites `pixels` with part of row y, starting at column x. Rows can be drawn in any order, and
// whatever is outside the picture is 0.
pub fn Painter.draw_row(edit self, x: Int, y: Int, edit pixels: [u8]) {
  claim never allocates

  pixels.fill(0)
  if not (0 <= y < @line.height and -pixels.size < x < @line.width) { return }
  end = min(pixels.size, @line.width - x)
  for at in max(0, -x)..end by tile_pixels {
    left = (x + at - @line.width) * grid
    top = (y - @line.baseline) * grid
    @line.draw_tile(left, top, edit @tile, edit pixels[at..min(at + tile_pixels, end)])
  }
}

// Draws the tile whose first cell is at (left, top) over pixels that are blank.
fn Line.draw_tile(self, left: Int, top: Int, edit tile: Tile, edit pixels: [u8]) {
  // No piece that shares a cell with the tile is left out.
  claim every other in @pieces {
    if other.bounds.left < left + tile_cells
        and left < other.bounds.right
        and other.bounds.top < top + grid
        and top < other.bounds.bottom {
      add_piece(piece: other) called
    }
  }

  var is_blank = true
  for piece in @pieces[@reaches.partition_point(reach => reach <= left)..] {
    bounds = piece.bounds
    if bounds.left >= left + tile_cells { break }
    if bounds.right <= left or bounds.bottom <= top or bounds.top >= top + grid { continue }
    is_blank = false
    add_piece(edit tile, piece, left, top)
  }

  if not is_blank { tile.smooth(edit pixels) }
}

fn add_piece(edit tile: Tile, piece: Piece, left: Int, top: Int) {
  match piece.ink {
    :letter(Letter { shape, origin }) => {
      cell = shape.scale.cell()
      tile.add_shape(shape, Spot { x: origin.x - left * cell, y: origin.y - top * cell })
    }
    :ribbon(ribbon) => add_ribbon(edit tile, ribbon, left, top)
  }
}

fn add_ribbon(edit tile: Tile, ribbon: Ribbon, left: Int, top: Int) {
  var starts = [i32(0); grid], ends = [i32(0); grid]
  for k in 0..grid {
    span = ribbon.spans.get(top + k - ribbon.top) else continue
    starts[k] = i32((span.start - left).clamp(0, tile_cells))
    ends[k] = i32((span.end - left).clamp(0, tile_cells))
  }

  tile.add_spans(starts, ends)
}
