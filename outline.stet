// Outlines as members supply them, and the straight sides that stand for them at one size.

// A distance in font units. The range is that of a TrueType or OpenType outline.
pub type Coordinate = Int where -32_768 <= it <= 32_767

// One step of a pen, in font units, with y pointing up from the baseline. Each case ends with the
// x and y that the pen goes to, and a curve's control points come before those. A `move` begins a
// contour, which is closed for you.
pub type Step =
  | move(Coordinate, Coordinate)
  | line(Coordinate, Coordinate)
  | quad(Coordinate, Coordinate, Coordinate, Coordinate)
  | cubic(Coordinate, Coordinate, Coordinate, Coordinate, Coordinate, Coordinate)

// A pixel is this many cells of the fine grid wide, and this many high.
pub const grid = 16

// At any larger size, the exact arithmetic on the longest possible side wouldn't fit in 64 bits.
pub const max_pixels_per_em = 1024

pub type PixelsPerEm = Int where 1 <= it <= max_pixels_per_em
pub type UnitsPerEm = Int where 1 <= it <= 65_535

// Scaled distances are counted in ticks. A tick is so small that a font unit and half a cell are
// both whole numbers of them. So scaling never rounds, and sides that meet in the font still meet.
pub data Scale { units_per_em: UnitsPerEm, pixels_per_em: PixelsPerEm }

// A position in ticks, with y pointing down as it does in a picture.
pub data Spot { x: Int, y: Int }

// A side is straight, but may stand for part of a curve.
pub data Side { from: Spot, to: Spot, is_from_curve: Bool = false }

pub fn Scale.ticks(self, units: Int) -> Int { units * @pixels_per_em * 2 * grid }

pub fn Scale.spot(self, x: Coordinate, y: Coordinate) -> Spot {
  Spot { x: @ticks(x), y: -@ticks(y) }
}

// The width of a cell, in ticks.
pub fn Scale.cell(self) -> Int { 2 * @units_per_em }

// Returns the first column or row of cells whose center is at or past a position. A cell is inked
// if its center is, so the ink from a to b takes the cells from first_cell(a) up to first_cell(b).
pub fn Scale.first_cell(self, ticks: Int) -> Int {
  claim (2 * result - 1) * @units_per_em < ticks <= (2 * result + 1) * @units_per_em

  (ticks - @units_per_em).ceil_div(@cell())
}

pub fn Scale.center(self, cell: Int) -> Int { cell * @cell() + @units_per_em }

// Whether the ink between two positions takes no cells but those from `first` up to `end`, since it
// misses the centers of the two just outside them.
pub spec fn Scale.is_within(self, from: Int, to: Int, first: Int, end: Int) -> Bool {
  (2 * first - 1) * @units_per_em < from and to <= (2 * end + 1) * @units_per_em
}

// Leaves out each contour whose points all lie on one straight line. It inks nothing, but its sides
// would count toward its letter's size. This is decided in font units, before curves are rounded.
pub fn without_strays(steps: [Step]) -> List<Step> {
  var kept = List<Step>(), start = 0
  for end in 1..=steps.size {
    if end < steps.size and steps[end] is not :move(_, _) { continue }
    if not is_straight(steps[start..end]) { kept.extend(steps[start..end]) }
    start = end
  }

  kept
}

fn is_straight(contour: [Step]) -> Bool {
  (x0, y0) = if contour[0] is :move(x, y) { (Int(x), Int(y)) } else { (0, 0) }
  ways = contour.flat_map(step => step.points()).map(((x, y)) => (x - x0, y - y0))
  (across, up) = ways.first_where(way => way != (0, 0)) else return true
  ways.all(((x, y)) => x * up == y * across)
}

fn Step.points(self) -> List<(Int, Int)> {
  match self {
    :move(x, y) | :line(x, y) => [(x, y)]
    :quad(x1, y1, x, y) => [(x1, y1), (x, y)]
    :cubic(x1, y1, x2, y2, x, y) => [(x1, y1), (x2, y2), (x, y)]
  }
}

// Returns the sides of an outline's closed contours. The pen starts at the origin.
pub fn flatten(steps: [Step], scale: Scale) -> List<Side> {
  var sides = List<Side>(), start = Spot { x: 0, y: 0 }, pen = Spot { x: 0, y: 0 }
  for step in steps {
    match step {
      :move(x, y) => {
        add_line(edit sides, edit pen, start)
        start = scale.spot(x, y)
        pen = scale.spot(x, y)
      }
      :line(x, y) => add_line(edit sides, edit pen, scale.spot(x, y))
      :quad(x1, y1, x, y) => {
        curve = [pen, scale.spot(x1, y1), scale.spot(x, y)]
        add_curve(edit sides, edit pen, curve, scale)
      }
      :cubic(x1, y1, x2, y2, x, y) => {
        curve = [pen, scale.spot(x1, y1), scale.spot(x2, y2), scale.spot(x, y)]
        add_curve(edit sides, edit pen, curve, scale)
      }
    }
  }

  add_line(edit sides, edit pen, start)
  sides
}

fn add_line(edit sides: List<Side>, edit pen: Spot, to: Spot, is_from_curve: Bool = false) {
  if to != pen { sides.push(Side { from: pen, to, is_from_curve }) }
  pen = to
}

// A curve gets the same sides wherever it's moved, and in whichever direction it's drawn. Two
// letters that meet along a curve rely on that, so there are no floats or running sums here.
fn add_curve(edit sides: List<Side>, edit pen: Spot, curve: [Spot], scale: Scale) {
  count = side_count(curve, scale)
  for done in 1..=count {
    add_line(edit sides, edit pen, spot_along(curve, done, count), is_from_curve: true)
  }
}

// Returns enough sides to stay within half a cell of a Bézier curve, by Wang's formula.
fn side_count(curve: [Spot], scale: Scale) -> Int {
  degree = curve.size - 1
  var bend = 0
  for i in 1..degree {
    (a, b, c) = (curve[i - 1], curve[i], curve[i + 1])
    bend = max(bend, (a.x - 2 * b.x + c.x).abs() + (a.y - 2 * b.y + c.y).abs())
  }

  (degree * (degree - 1) * bend / (4 * scale.cell())).isqrt() + 1
}

// Returns the spot that's done / count of the way along a curve, to the nearest tick.
fn spot_along(curve: [Spot], done: Int, count: Int) -> Spot {
  (t, u) = (done, count - done)
  weights = if curve.size == 3 {
    [u * u, 2 * u * t, t * t, 0]
  } else {
    [u * u * u, 3 * u * u * t, 3 * u * t * t, t * t * t]
  }

  var x = i128(0), y = i128(0)
  for i, spot in curve {
    x += i128(weights[i]) * spot.x
    y += i128(weights[i]) * spot.y
  }

  Spot { x: nearest(x, weights.sum()), y: nearest(y, weights.sum()) }
}

// Halves always round up, and not away from zero, so that moving a curve doesn't change it.
fn nearest(total: i128, divisor: Int) -> Int {
  raised = total + divisor / 2
  Int(raised / divisor) - Int(raised % divisor < 0)
}
