// A form's outline at one size, arranged so that the edges that cross a row are quick to find.

import ./outline { Scale, Side, Spot, grid }
import ./span { Rows, Span, merged }

// More bands would mean fewer edges to pass over in each, but more copies of the tall ones.
const max_bands = 64

// A side that isn't level, from its top down.
pub data Edge {
  x: Int,
  top: Int,
  run: Int,
  drop: Int,
  is_downward: Bool,
  // run / drop, rounded down, and what that leaves of run
  slope: Int,
  slope_rest: Int,
}

// Whether a row whose centers are at y crosses the edge. That takes in its top but not its bottom,
// so a row through a corner crosses just one of the sides there.
fn Edge.is_crossed_at(self, y: Int) -> Bool { @top <= y < @top + @drop }

// Centers are on whole ticks, so rounding up to a tick can't change which cell comes first.
pub fn Edge.x_at(self, y: Int) -> Int {
  if @run == 0 { @x } else { @x + ((y - @top) * @run).ceil_div(@drop) }
}

// The right and the bottom are just past the end.
pub data Bounds { left: Int, top: Int, right: Int, bottom: Int }

// Whether a spot is inside the bounds or on their border.
spec fn Bounds.has(self, spot: Spot) -> Bool {
  @left <= spot.x <= @right and @top <= spot.y <= @bottom
}

// Whether both ends of an edge are inside the bounds or on their border.
spec fn Bounds.spans_edge(self, edge: Edge) -> Bool {
  @left <= edge.x <= @right
    and @left <= edge.x + edge.run <= @right
    and @top <= edge.top
    and edge.top + edge.drop <= @bottom
}

pub spec fn Bounds.holds(self, part: Bounds) -> Bool {
  @left <= part.left and @top <= part.top and part.right <= @right and part.bottom <= @bottom
}

pub type Shape {
  pub readonly scale: Scale,
  // In ticks. It's none for a shape with no ink, such as a space.
  pub readonly bounds: Bounds?,
  // No fine row crosses more edges than this.
  pub readonly max_crossings: Size,
  // The heights of the sides' ends, from the top down.
  corners: List<Int>,
  band_height: Int,
  // Each band has the edges that a row of pixels may cross if it starts in that band.
  bands: List<List<Edge>>,
  // The sides that no row crosses, from the top down.
  level_sides: List<Side>,
  // Those that aren't upright, in no order.
  sideways_sides: List<Side>,
}
  claim if @bounds is some(ink) { ink.left <= ink.right }
  claim every band in @bands {
    every edge in band { @bounds is some(ink) and ink.spans_edge(edge) }
  }

pub fn Shape.new(sides: [Side], scale: Scale) -> Shape {
  claim result.scale == scale

  // The bounds hold each side that a row can cross.
  claim every side in sides {
    if side.from.y != side.to.y {
      result.bounds is some(ink) and ink.has(side.from) and ink.has(side.to)
    }
  }

  edges = sides.filter_map(side => edge_of(side))
  pixel = grid * scale.cell()
  bounds = bounds_of(edges) else return Shape {
    scale,
    bounds: none,
    max_crossings: 0,
    corners: [],
    band_height: pixel,
    bands: [[]],
    level_sides: [],
    sideways_sides: [],
  }

  height = bounds.bottom - bounds.top
  band_height = max(pixel, height.ceil_div(max_bands))
  var bands = List.filled(height.ceil_div(band_height), List<Edge>())
  for edge in edges {
    top = edge.top - bounds.top
    for band in max(0, top - pixel) / band_height..=(top + edge.drop - 1) / band_height {
      bands[band].push(edge)
    }
  }

  tops = edges.map(edge => edge.top).sorted()
  bottoms = edges.map(edge => edge.top + edge.drop).sorted()
  max_crossings = most_crossings(tops, bottoms)
  level_sides = sides.filter(side => side.from.y == side.to.y).sorted_by(side => side.from.y)
  corners = (tops + bottoms + level_sides.map(side => side.from.y)).sorted()
  sideways_sides = sides.filter(side => side.from.x != side.to.x)
  Shape { scale, bounds, max_crossings, corners, band_height, bands, level_sides, sideways_sides }
}

fn edge_of(side: Side) -> Edge? {
  if side.from.y == side.to.y { return none }
  is_downward = side.from.y < side.to.y
  (upper, lower) = if is_downward { (side.from, side.to) } else { (side.to, side.from) }
  (run, drop) = (lower.x - upper.x, lower.y - upper.y)
  (slope, slope_rest) = (run.floor_div(drop), run.floor_mod(drop))
  Edge { x: upper.x, top: upper.y, run, drop, is_downward, slope, slope_rest }
}

fn bounds_of(edges: [Edge]) -> Bounds? {
  around(edges.map(edge => Bounds {
    left: edge.x + min(edge.run, 0),
    top: edge.top,
    right: edge.x + max(edge.run, 0),
    bottom: edge.top + edge.drop,
  }))
}

// Returns the smallest bounds that hold all of these, or none if there aren't any.
pub fn around(parts: [Bounds]) -> Bounds? {
  claim (result is none) == parts.is_empty()
  claim if result is some(all) {
    every part in parts { all.holds(part) }
  }

  var whole = copy try parts.first()
  for part in parts {
    whole.left = min(whole.left, part.left)
    whole.top = min(whole.top, part.top)
    whole.right = max(whole.right, part.right)
    whole.bottom = max(whole.bottom, part.bottom)
  }

  whole
}

fn most_crossings(tops: [Int], bottoms: [Int]) -> Size {
  var most = 0
  for i, top in tops {
    most = max(most, i + 1 - bottoms.partition_point(bottom => bottom <= top))
  }

  most
}

// Returns a list that has every edge that's crossed at y, or up to a pixel below it.
pub fn Shape.edges_near(self, y: Int) -> [Edge] {
  band = (y - (@bounds?.top else 0)) / @band_height
  @bands[band.clamp(0, @bands.size - 1)]
}

// Returns the edges that a fine row crosses, moved so that the shape's origin is at the given spot.
pub fn Shape.edges_on(self, origin: Spot, row: Int) -> List<Edge> {
  y = @scale.center(row) - origin.y
  @edges_near(y).filter_map(edge => {
    if not edge.is_crossed_at(y) { return none }
    Edge { ..edge, x: origin.x + edge.x, top: origin.y + edge.top }
  })
}

// Returns the first column past each edge that a fine row crosses. Ink that's too thin to take a
// cell has no span, but still has these.
pub fn Shape.crossings(self, origin: Spot, row: Int) -> List<Int> {
  claim every column in result { @is_in_width(origin, column) }

  y = @scale.center(row) - origin.y
  @edges_near(y).filter_map(edge => {
    if not edge.is_crossed_at(y) { return none }
    @scale.first_cell(origin.x + edge.x_at(y))
  })
}

// Returns how many fine rows there are between this one and the next corner above it (-1) or below
// it (1), or 0 if there's no such corner. They all cross the same edges.
pub fn Shape.rows_to_corner(self, origin: Spot, row: Int, direction: Int) -> Int {
  y = @scale.center(row) - origin.y
  below = @corners.partition_point(corner => corner <= y)
  next = @corners.get(if direction < 0 { below - 1 } else { below }) else return 0
  (if direction < 0 { y - next } else { next - y - 1 }) / @scale.cell()
}

// Whether the way from a cell's center to some edge, across and then up or down, is a cell at most.
pub fn Shape.has_edge_near(self, origin: Spot, column: Int, row: Int) -> Bool {
  cell = @scale.cell()
  (x, y) = (@scale.center(column) - origin.x, @scale.center(row) - origin.y)

  // Those spots make a diamond. An edge misses it if it's clear along either diagonal, or if the
  // whole line that it's on is.
  @edges_near(y - cell).any(edge => {
    Edge { run, drop, .. } = edge
    (across, down) = (x - edge.x, y - edge.top)
    most = i128(cell) * max(run.abs(), drop)
    min(0, run + drop) - cell <= across + down <= max(0, run + drop) + cell
      and min(0, run - drop) - cell <= across - down <= max(0, run - drop) + cell
      and -most <= i128(across) * drop - i128(down) * run <= most
  })
}

// Returns the columns where the outline passes between a fine row's centers and those of the next
// row down.
pub fn Shape.outline_below(self, origin: Spot, row: Int) -> List<Span> {
  top = @scale.center(row) - origin.y
  bottom = top + @scale.cell()
  var parts = List<Span>()
  for edge in @edges_near(top) {
    end = edge.top + edge.drop
    if edge.top > bottom or end <= top { continue }
    parts.push(@columns_between(origin, edge.x_at(max(edge.top, top)), edge.x_at(min(end, bottom))))
  }

  for side in @level_sides[@level_sides.partition_point(side => side.from.y <= top)..] {
    if side.from.y > bottom { break }
    parts.push(@columns_between(origin, side.from.x, side.to.x))
  }

  merged(parts)
}

// Returns the rows of each side that passes through some columns, and isn't upright. A level side's
// range is empty. Between those ranges, every row has the same ink in the columns.
pub fn Shape.changes_in(self, origin: Spot, columns: Span) -> List<Rows> {
  (left, right) =
    (@scale.center(columns.start) - origin.x, @scale.center(columns.end - 1) - origin.x)
  @sideways_sides.filter_map(side => {
    Side { from, to, .. } = side
    if max(from.x, to.x) < left or min(from.x, to.x) > right { return none }
    Rows {
      start: @scale.first_cell(origin.y + min(from.y, to.y)),
      end: @scale.first_cell(origin.y + max(from.y, to.y)),
    }
  })
}

fn Shape.columns_between(self, origin: Spot, a: Int, b: Int) -> Span {
  Span {
    start: @scale.first_cell(origin.x + min(a, b)),
    end: @scale.first_cell(origin.x + max(a, b)),
  }
}

// Returns the columns that the shape's bounds take, if its origin is put at the given spot.
pub fn Shape.columns(self, origin: Spot) -> Span? {
  claim if result is some(all) {
    all.start <= all.end and every column in all.start..=all.end { @is_in_width(origin, column) }
  }

  ink = try @bounds
  @columns_between(origin, ink.left, ink.right)
}

// Returns the cells that the shape inks on a fine row, from left to right, if its origin is put at
// the given spot. Ink is wherever the contours' winding number isn't zero.
pub fn Shape.spans(self, origin: Spot, row: Int) -> List<Span> {
  claim every span in result { span.start < span.end }
  claim every span in result {
    @is_in_width(origin, span.start) and @is_in_width(origin, span.end)
  }

  claim if result.size > 0 {
    @bounds is some(ink) and ink.top <= (2 * row + 1) * @scale.units_per_em - origin.y < ink.bottom
  }

  y = @scale.center(row) - origin.y
  var crossings = List<(Int, Int)>()
  for edge in @edges_near(y) {
    invariant every crossing in crossings { @is_in_width(origin, crossing.0) }
    invariant if crossings.size > 0 { @bounds is some(ink) and ink.top <= y < ink.bottom }

    if not edge.is_crossed_at(y) { continue }
    x = origin.x + edge.x_at(y)
    crossings.push((@scale.first_cell(x), if edge.is_downward { 1 } else { -1 }))
  }

  crossings.sort()
  var spans = List<Span>(), winding = 0, start = 0
  for i, (column, turn) in crossings {
    invariant winding == 0 or @is_in_width(origin, start)
    invariant winding == 0 or (i > 0 and start <= crossings[i - 1].0)

    if winding == 0 { start = column }
    winding += turn
    if winding != 0 or start == column { continue }
    if edit spans.last() is some(last) and last.end == start {
      last.end = column
    } else {
      spans.push(Span { start, end: column })
    }
  }

  spans
}

// Whether a column is within the shape's bounds, or just past their right end.
pub spec fn Shape.is_in_width(self, origin: Spot, column: Int) -> Bool {
  @bounds is some(ink)
    and origin.x + ink.left <= (2 * column + 1) * @scale.units_per_em
    and (2 * column - 1) * @scale.units_per_em < origin.x + ink.right
}
