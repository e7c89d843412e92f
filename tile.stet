// The scratch memory in which spans are merged: a bit for each cell of a short run of pixels.
//
// A cell is inked or it isn't, however many pieces cover it, and cells are only counted once every
// piece is in. That's why a join has no seam.
//
// The 16 fine rows of a pixel are handled side by side, as the lanes of a vector.

import ./outline { Spot, grid }
import ./shape { Shape }

pub const tile_pixels = 128
pub const tile_cells = tile_pixels * grid

// A word has the cells of two pixels on one fine row.
const word_cells = 32
const tile_words = tile_cells / word_cells

// A column of cells, counted from the tile's left end, for each fine row.
pub type Columns = [i32; grid]

// A crossing is twice its column, plus 1 if the edge runs downward. A row that has fewer crossings
// than the others is padded with this one, which is too far right to start a span.
const no_crossing: i32 = 2 * tile_cells + 1

pub type Tile {
  words: [[u32; grid]; tile_words],
  // A bit for each of the words that may have ink. Most of a heading is blank.
  touched: u64 = 0,
  // Between shapes, this holds only no_crossing.
  crossings: List<[i32; grid]>,
}

pub fn Tile.new(max_crossings: Size) -> Tile {
  Tile {
    words: [[u32(0); grid]; tile_words],
    crossings: List.filled(max_crossings, [no_crossing; grid]),
  }
}

pub fn Tile.byte_count(self) -> Int { (tile_words + @crossings.size) * grid * 4 }

// Inks one span on each fine row.
pub simd fn Tile.add_spans(edit self, starts: Columns, ends: Columns) { @ink_spans(starts, ends) }

// Inks the cells that are inside a shape. Its origin is in ticks from the tile's top left corner.
pub simd fn Tile.add_shape(edit self, shape: Shape, origin: Spot) {
  require shape.max_crossings <= @crossings.size

  count = find_crossings(shape, origin, edit @crossings)
  sort_lanes(edit @crossings[..count])

  // Each shape is wound by itself, or two that run opposite ways would cancel where they overlap.
  var winding = [i32(0); grid], starts = [i32(0); grid], ends = [i32(0); grid]
  for i in 1..count {
    for k in 0..grid {
      crossing = @crossings[i - 1][k]
      winding[k] += 2 * (crossing & 1) - 1
      starts[k] = crossing >> 1
      ends[k] = if winding[k] == 0 { crossing >> 1 } else { @crossings[i][k] >> 1 }
    }

    @ink_spans(starts, ends)
  }

  @crossings[..count].fill([no_crossing; grid])
}

// Lists where each fine row crosses the shape's edges, and returns the most that any row has. A
// crossing outside the tile is moved to its nearer end, where it still counts toward the winding.
fn find_crossings(shape: Shape, origin: Spot, edit crossings: [[i32; grid]]) -> Int {
  cell = shape.scale.cell()
  first_y = shape.scale.center(0) - origin.y
  last_y = first_y + (grid - 1) * cell
  var counts = [0; grid]
  for edge in shape.edges_near(first_y) {
    bottom = edge.top + edge.drop
    if (edge.top > last_y) | (bottom <= first_y) { continue }
    first_row = if edge.top <= first_y { 0 } else { (edge.top - first_y + cell - 1) / cell }
    end_row = if bottom > last_y { grid } else { (bottom - first_y + cell - 1) / cell }
    if first_row >= end_row { continue }

    // The edge is exactly `short / divisor` of a cell to the left of `column`'s center. Nothing is
    // rounded, so two edges on the same line agree on every cell, and can't leave a crack.
    divisor = edge.drop * cell
    below_top = first_y + first_row * cell - edge.top
    past_center = (origin.x + edge.x - cell / 2) * edge.drop + below_top * edge.run
    var column = past_center.ceil_div(divisor)
    var short = column * divisor - past_center
    rest = edge.slope_rest * cell
    for row in first_row..end_row {
      crossings[counts[row]][row] = i32(2 * column.clamp(0, tile_cells) + Int(edge.is_downward))
      counts[row] += 1
      carries = short < rest
      column += edge.slope + Int(carries)
      short += (if carries { divisor } else { 0 }) - rest
    }
  }

  var most = 0
  for count in counts { most = max(most, count) }
  most
}

// An insertion sort with no branches, of all the lanes at once.
inline fn sort_lanes(edit rows: [[i32; grid]]) {
  for i in 1..rows.size {
    var largest = copy rows[i]
    for j in 0..i {
      for k in 0..grid {
        other = rows[j][k]
        rows[j][k] = min(other, largest[k])
        largest[k] = max(other, largest[k])
      }
    }

    rows[i] = largest
  }
}

// Inks one span on each fine row. A span that ends where it starts is empty.
inline fn Tile.ink_spans(edit self, starts: Columns, ends: Columns) {
  var left: i32 = tile_cells, right: i32 = 0
  for k in 0..grid {
    left = min(left, if starts[k] < ends[k] { starts[k] } else { tile_cells })
    right = max(right, if starts[k] < ends[k] { ends[k] } else { 0 })
  }

  for word in left / word_cells..(right + word_cells - 1) / word_cells {
    first = i32(word * word_cells)
    @touched |= u64(1) << word
    for k in 0..grid {
      @words[word][k] |= cells_from(starts[k] - first) & ~cells_from(ends[k] - first)
    }
  }
}

// Returns the bits of a word's cells from a column on. The column may be outside the word.
inline fn cells_from(column: i32) -> u32 {
  if column >= word_cells { 0 } else { u32(0xffff_ffff) <<% Int(max(column, 0) & 31) }
}

// Writes how much of each pixel is inked, and leaves the tile blank for its next use.
pub simd fn Tile.smooth(edit self, edit pixels: [u8]) {
  require pixels.size <= tile_pixels

  var counts = [u32(0); tile_words]
  while @touched != 0 {
    decreases @touched

    word = @touched.trailing_zeros()
    @touched &= @touched - 1
    var count: u32 = 0
    for k in 0..grid { count +%= count_halves(@words[word][k]) }
    counts[word] = count
    @words[word] = [0; grid]
  }

  var levels = [u8(0); tile_pixels]
  for word in 0..tile_words {
    levels[2 * word] = coverage(counts[word] & 0xffff)
    levels[2 * word + 1] = coverage(counts[word] >> 16)
  }

  pixels.copy_from(levels[..pixels.size])
}

// Replaces each half of a word with the number of its bits that are set.
inline fn count_halves(bits: u32) -> u32 {
  claim result == u32((bits & 0xffff).count_ones()) | (u32((bits >> 16).count_ones()) << 16) by bits

  pairs = bits -% ((bits >> 1) & 0x5555_5555)
  fours = (pairs & 0x3333_3333) +% ((pairs >> 2) & 0x3333_3333)
  eights = (fours +% (fours >> 4)) & 0x0f0f_0f0f
  (eights +% (eights >> 8)) & 0x00ff_00ff
}

// Turns a number of inked cells into the nearest level from 0 to 255.
inline fn coverage(cells: u32) -> u8 {
  require cells <= grid * grid

  u8((cells * 255 + 128) / 256)
}
