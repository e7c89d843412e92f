// Helpers that the tests share, to make outlines and letters and to look at lines.

import ./chain { Chain, Fit, Kashidas }
import ./cut { Cut }
import ./font { Entry, Exit, Font, Form, Stretch, Stroke }
import ./letter { Letter }
import ./line { Line }
import ./outline { Scale, Spot, Step, flatten }
import ./shape { Shape }
import ./span { Span }

pub type Small = Int where -12 <= it <= 12
pub type Lean = Int where -30 <= it <= 30
pub type Upto3 = Int where 0 <= it <= 3
pub type Upto40 = Int where 0 <= it <= 40
pub type Quarters = Int where 0 <= it <= 4

pub const permitted = Stretch { rank: 0 }

// A font unit is one cell.
pub const cell_units = Scale { units_per_em: 16, pixels_per_em: 1 }

// Up to three contours, which may cross themselves and each other, and run either way.
pub type Scribble = List<[(Small, Small); 4]> where it.size <= 3

pub fn scribble_steps(scribble: Scribble) -> List<Step> {
  scribble.flat_map(corners => polygon(corners.map(((x, y)) => (Int(x), Int(y)))))
}

pub fn polygon(corners: [(Int, Int)]) -> List<Step> {
  List.filled_by(corners.size, i => {
    (x, y) = corners[i]
    if i == 0 { Step.move(x, y) } else { Step.line(x, y) }
  })
}

pub fn rectangle(left: Int, bottom: Int, right: Int, top: Int) -> List<Step> {
  polygon([(left, bottom), (right, bottom), (right, top), (left, top)])
}

// Returns some rectangles, each by its left, bottom, right and top.
pub fn boxes(sides: [(Int, Int, Int, Int)]) -> List<Step> {
  sides.flat_map(((left, bottom, right, top)) => rectangle(left, bottom, right, top))
}

// Puts ink at a point, with a small triangle that's wound too often for other contours to cancel.
pub fn speck(x: Int, y: Int) -> List<Step> {
  (across, up) = (if x > 0 { -1 } else { 1 }, if y > 0 { -1 } else { 1 })
  polygon([(x, y), (x + across, y), (x, y + up)]).repeat(8)
}

// The steps by which a letter may give a curve.
pub type Tracing = quad | halves | cubic

// Returns the same curve in any of three ways. Its control point and its end are given in twelves,
// so that each way has whole numbers.
pub fn curved_seam(tracing: Tracing, control: (Int, Int), end: (Int, Int)) -> List<Step> {
  ((a, b), (x, y)) = (control, end)
  match tracing {
    :quad => [:quad(12 * a, 12 * b, 12 * x, 12 * y)]
    :halves => [
      :quad(6 * a, 6 * b, 6 * a + 3 * x, 6 * b + 3 * y),
      :quad(6 * a + 6 * x, 6 * b + 6 * y, 12 * x, 12 * y),
    ]
    :cubic => [:cubic(8 * a, 8 * b, 8 * a + 4 * x, 8 * b + 4 * y, 12 * x, 12 * y)]
  }
}

// Returns a curve that rises, falls and rises again to 400, both whole and in two halves. It goes
// sideways by each of three sways, in eights, in the direction of the first.
pub fn winding_seam(first: Int, second: Int, third: Int) -> (List<Step>, List<Step>) {
  way = if first < 0 { -1 } else { 1 }
  a = way * (1 + first.abs())
  b = a + way * second.abs()
  c = b + way * third.abs()
  halves: List<Step> = [
    :cubic(4 * a, 448, 4 * a + 2 * b, 324, 3 * a + 3 * b + c, 200),
    :cubic(2 * a + 4 * b + 2 * c, 76, 4 * b + 4 * c, -48, 8 * c, 400),
  ]

  ([:cubic(8 * a, 896, 8 * b, -496, 8 * c, 400)], halves)
}

// Returns a letter in which a font unit is one cell.
pub fn cell_letter(steps: [Step]) -> Letter {
  shape = Shape.new(flatten(steps, cell_units), cell_units)
  Letter { shape: Frozen.of(shape), origin: Spot { x: 0, y: 0 } }
}

// Returns a letter that's moved `x` ticks to the right. A font unit is about 7 cells, so its ink is
// within 90 of the origin.
pub fn scribbled_letter(scribble: Scribble, x: Small) -> Letter {
  scale = Scale { units_per_em: 7, pixels_per_em: 3 }
  shape = Shape.new(flatten(scribble_steps(scribble), scale), scale)
  Letter { shape: Frozen.of(shape), origin: Spot { x, y: 0 } }
}

// Returns a cut that goes through one column of each row, and whose seams have no width.
pub fn cut_at(top: Int, columns: [Int]) -> Cut {
  Cut { top, seams: columns.map(column => Span { start: column, end: column }) }
}

// A level stroke that's 40 long and 10 thick, and joins on both sides.
pub const level_form = Form {
  outline: rectangle(0, 0, 40, 10),
  width: 40,
  entry: Entry { x: 40, y: 5 },
  exit: Exit { x: 0, y: 5, stretch: permitted },
}

// A double stroke that's 40 long, joins on both sides, and lists both of its lines.
pub const double_form = Form {
  outline: rectangle(0, 0, 40, 3) + rectangle(0, 9, 40, 12),
  width: 40,
  entry: Entry { x: 40, y: 1 },
  exit: Exit {
    x: 0,
    y: 1,
    stretch: permitted,
    strokes: [Stroke { bottom: 0, top: 3 }, Stroke { bottom: 9, top: 12 }],
  },
}

// Chains each of some forms once, in order. By default, a font unit is one pixel.
pub fn chained(forms: [Form], units_per_em: Int = 100, pixels_per_em: Int = 100) -> Chain {
  Chain.new(Font.new(forms, units_per_em, pixels_per_em), List.filled_by(forms.size, i => i))
}

// Chains two forms of the same width, in which a font unit is one pixel.
pub fn pair(first: [Step], second: [Step], width: u16, exit: Exit) -> Chain {
  entry = Entry { x: width, y: exit.y }
  chained([Form { outline: first, width, exit }, Form { outline: second, width, entry }])
}

pub fn rows_of(line: Line) -> List<List<u8>> {
  var rows = List<List<u8>>()
  line.draw((_, row) => rows.push(copy row))
  rows
}

// All that a member can see of a line.
pub data Picture { fine_width: Int, baseline: Int, rows: List<List<u8>> }

pub fn picture(line: Line) -> Picture {
  Picture { fine_width: line.fine_width, baseline: line.baseline, rows: rows_of(line) }
}

pub fn line_of(fit: Fit) -> Line {
  match fit {
    :exact(line) | :short(line, _) | :over(line, _) => line
  }
}

// Returns the picture of a chain that has to reach a width.
pub fn exact(chain: Chain, width: Int, kashidas: Kashidas = :any_number) -> Picture {
  :exact(line) = chain.justify(width, kashidas) else panic("the line isn't exact")
  picture(line)
}

// Returns the picture of one form that has this outline, to compare a line with.
pub fn alone(outline: [Step], units_per_em: Int = 100, pixels_per_em: Int = 100) -> Picture {
  picture(chained([Form { outline, width: 0 }], units_per_em, pixels_per_em).line())
}

// Returns a chain's picture at its natural width, and justified to a greater one.
pub fn pictures(chain: Chain) -> (Picture, Picture) {
  (picture(chain.line()), picture(line_of(chain.justify(chain.fine_width / 16 + 13))))
}

// Two forms that join to make a level stroke from x = -1000 to 1000, and that stroke drawn whole.
pub data Split { first: Form, second: Form, whole: List<Step> }

// Each letter has its own side of a seam that rises from (0, 0), which is where they join.
pub fn split_stroke(first: [Step], second: [Step], thickness: Int) -> Split {
  right = first + [Step.line(1000, thickness), Step.line(1000, 0)]
  left = second + [Step.line(-1000, thickness), Step.line(-1000, 0)]
  Split {
    first: Form { outline: right, width: 1000, exit: Exit { x: 0, y: 0, stretch: permitted } },
    second: Form { outline: left, width: 0, entry: Entry { x: 0, y: 0 } },
    whole: rectangle(-1000, 0, 1000, thickness),
  }
}

// Expects the pixels of the whole stroke, both at its natural width and with `spare` pixels added.
// There are 1000 units to the em.
pub fn expect_solid(split: Split, pixels_per_em: Int, spare: Int) {
  chain = chained([split.first, split.second], 1000, pixels_per_em)
  whole = alone(split.whole, 1000, pixels_per_em).rows
  expect rows_of(chain.line()) == whole.map(row => List.filled(2 * pixels_per_em, row[0]))
  width = 2 * pixels_per_em + spare
  expect exact(chain, width).rows == whole.map(row => List.filled(width, row[0]))
}

pub type Sway = Int where -10 <= it <= 10

// The start, the middle or the end of a curve.
pub type Along = Int where 0 <= it <= 2

// A curve from (0, 0), as `curved_seam` takes it, and how each of two letters traces it.
pub data Curve { control: (Int, Int), end: (Int, Int), tracings: [Tracing; 2] }

pub fn Curve.steps(self, letter: Size) -> List<Step> {
  curved_seam(@tracings[letter], @control, @end)
}

pub fn Curve.point(self, along: Along) -> (Int, Int) {
  ((a, b), (x, y)) = (@control, @end)
  [(0, 0), (6 * a + 3 * x, 6 * b + 3 * y), (12 * x, 12 * y)][along]
}

// Raises an outline, so that its corners may fall anywhere in a row of cells.
pub fn raised(steps: [Step], lift: Int) -> List<Step> {
  [Step.move(0, lift)] + steps.map(step => match step {
    :move(x, y) => Step.move(x, y + lift)
    :line(x, y) => Step.line(x, y + lift)
    :quad(a, b, x, y) => Step.quad(a, b + lift, x, y + lift)
    :cubic(a, b, c, d, x, y) => Step.cubic(a, b + lift, c, d + lift, x, y + lift)
  })
}

// Raises two outlines that are given from the same origin, and joins them at a point.
pub fn joined(given: [List<Step>], point: (Int, Int), strokes: [Stroke], lift: Int) -> List<Form> {
  (outlines, x, y) = (given.map(outline => raised(outline, lift)), point.0, point.1 + lift)
  [
    Form { outline: outlines[0], width: 0, exit: Exit { x, y, stretch: permitted, strokes } },
    Form { outline: outlines[1], width: 0, entry: Entry { x, y } },
  ]
}

// A seam is only wrong at the sizes where a row's center falls in its crack.
pub fn some_sizes(from: Upto40) -> List<Int> { List.filled_by(8, i => 4 + from + 11 * i) }
