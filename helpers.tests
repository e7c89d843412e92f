// Helpers that the tests share, to make outlines and letters and to look at lines.

import ./chain { Chain, Fit }
import ./join { Cut, Letter }
import ./line { Line }
import ./outline { Scale, Spot, Step, flatten }
import ./shape { Shape, Span }

pub type Small = Int where -12 <= it <= 12

// Up to three contours, which may cross themselves and each other, and run either way.
pub type Scribble = List<[(Small, Small); 4]> where it.size <= 3

pub fn scribble_steps(scribble: Scribble) -> List<Step> {
  scribble.flat_map(corners => polygon(corners.map(((x, y)) => (Int(x), Int(y)))))
}

pub fn polygon(corners: [(Int, Int)]) -> List<Step> {
  List.filled_by(corners.size, i => {
    (x, y) = corners[i]
    if i == 0 { Step.move(x, y) } else { Step.line(x, y) }
  })
}

pub fn rectangle(left: Int, bottom: Int, right: Int, top: Int) -> List<Step> {
  polygon([(left, bottom), (right, bottom), (right, top), (left, top)])
}

pub type Tracing = quad | halves | cubic

// Returns the same curve in any of three ways. Its control point and its end are given in twelves,
// so that each way has whole numbers.
pub fn curved_seam(tracing: Tracing, control: (Int, Int), end: (Int, Int)) -> List<Step> {
  ((a, b), (x, y)) = (control, end)
  match tracing {
    :quad => [:quad(12 * a, 12 * b, 12 * x, 12 * y)]
    :halves => [
      :quad(6 * a, 6 * b, 6 * a + 3 * x, 6 * b + 3 * y),
      :quad(6 * a + 6 * x, 6 * b + 6 * y, 12 * x, 12 * y),
    ]
    :cubic => [:cubic(8 * a, 8 * b, 8 * a + 4 * x, 8 * b + 4 * y, 12 * x, 12 * y)]
  }
}

// Returns a curve that rises, falls and rises again to 400, both whole and in two halves. It goes
// sideways by each of three sways, in eights, in the direction of the first.
pub fn winding_seam(first: Int, second: Int, third: Int) -> (List<Step>, List<Step>) {
  way = if first < 0 { -1 } else { 1 }
  a = way * (1 + first.abs())
  b = a + way * second.abs()
  c = b + way * third.abs()
  halves: List<Step> = [
    :cubic(4 * a, 448, 4 * a + 2 * b, 324, 3 * a + 3 * b + c, 200),
    :cubic(2 * a + 4 * b + 2 * c, 76, 4 * b + 4 * c, -48, 8 * c, 400),
  ]

  ([:cubic(8 * a, 896, 8 * b, -496, 8 * c, 400)], halves)
}

// Returns a letter in which a font unit is one cell.
pub fn cell_letter(steps: [Step]) -> Letter {
  scale = Scale { units_per_em: 16, pixels_per_em: 1 }
  Letter { shape: Frozen.of(Shape.new(flatten(steps, scale), scale)), origin: Spot { x: 0, y: 0 } }
}

// Returns a letter that's moved `x` ticks to the right. A font unit is about 7 cells, so its ink is
// within 90 of the origin.
pub fn scribbled_letter(scribble: Scribble, x: Small) -> Letter {
  scale = Scale { units_per_em: 7, pixels_per_em: 3 }
  shape = Shape.new(flatten(scribble_steps(scribble), scale), scale)
  Letter { shape: Frozen.of(shape), origin: Spot { x, y: 0 } }
}

// Returns a cut that goes through one column of each row, and whose seams have no width.
pub fn cut_at(top: Int, columns: [Int]) -> Cut {
  Cut { top, seams: columns.map(column => Span { start: column, end: column }) }
}

pub fn rows_of(line: Line) -> List<List<u8>> {
  var rows = List<List<u8>>()
  line.draw((_, row) => rows.push(copy row))
  rows
}

// All that a member can see of a line.
pub data Picture { fine_width: Int, baseline: Int, rows: List<List<u8>> }

pub fn picture(line: Line) -> Picture {
  Picture { fine_width: line.fine_width, baseline: line.baseline, rows: rows_of(line) }
}

pub fn fitted(fit: Fit) -> Picture {
  match fit {
    :exact(line) | :short(line, _) | :over(line, _) => picture(line)
  }
}

// Returns a chain's picture at its natural width, and justified to a greater one.
pub fn pictures(chain: Chain) -> (Picture, Picture) {
  (picture(chain.line()), fitted(chain.justify(chain.fine_width / 16 + 13)))
}
