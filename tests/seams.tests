// Tests of seams that run level, in part or all the way. There are 1000 units to the em, unless a
// test says otherwise.

import lettering { Entry, Exit, Form, Step, Stroke }
import ../helpers {
  Quarters, Tracing, Upto40, alone, chained, curved_seam, exact, line_of, permitted, picture,
  polygon, rectangle,
}

// Two forms that meet along a step with an arched tread, which the first gives in two halves.
fn stepped(exit: Exit) -> List<Form> {
  first: List<Step> = [
    :move(2000, 0),
    :line(1100, 0),
    :line(1100, 100),
    :quad(1050, 110, 1000, 110),
    :quad(950, 110, 900, 100),
    :line(900, 200),
    :line(2000, 200),
  ]

  second: List<Step> = [
    :move(0, 0),
    :line(1100, 0),
    :line(1100, 100),
    :quad(1000, 120, 900, 100),
    :line(900, 200),
    :line(0, 200),
  ]

  [
    Form { outline: first, width: 2000, exit },
    Form { outline: second, width: 2000, entry: Entry { x: exit.x, y: exit.y } },
  ]
}

const step_exits = [
  Exit { x: 1100, y: 100, stretch: permitted },
  Exit { x: 1100, y: 100, stretch: permitted, strokes: [Stroke { bottom: 0, top: 200 }] },
  Exit { x: 1000, y: 110, stretch: permitted },
]

test "lengthening a step with an arched tread tears none of the stroke away" {
  forms = stepped(each(step_exits))
  expect exact(chained(forms, 1000, 60), 180).rows == List.filled(12, List.filled(180, u8(255)))
  for size in 4..=128 {
    expect exact(chained(forms, 1000, size), 3 * size)
      == alone(rectangle(0, 0, 3000, 200), 1000, size)
  }
}

test "a step with an arched tread isn't pale" {
  forms = stepped(each(step_exits))
  for size in 4..=128 {
    expect picture(chained(forms, 1000, size).line())
      == alone(rectangle(0, 0, 2000, 200), 1000, size)
  }
}

test "an arched seam across an upright stroke isn't pale" {
  first: List<Step> = [
    :move(0, 1000),
    :line(0, 500),
    :quad(100, 600, 200, 600),
    :quad(300, 600, 400, 500),
    :line(400, 1000),
  ]

  second: List<Step> = [:move(0, 0), :line(0, 500), :quad(200, 700, 400, 500), :line(400, 0)]
  strokes = List.filled(each(0, 1), Stroke { bottom: 0, top: 1000 })
  forms = [
    Form { outline: first, width: 400, exit: Exit { x: 200, y: 600, strokes } },
    Form { outline: second, width: 400, entry: Entry { x: 200, y: 600 } },
  ]

  for size in 4..=128 {
    expect picture(chained(forms, 1000, size).line())
      == alone(rectangle(0, 0, 400, 1000), 1000, size)
  }
}

type Sway = Int where -10 <= it <= 10

// The start, the middle or the end of a curve.
type Along = Int where 0 <= it <= 2

// A curve from (0, 0), as `curved_seam` takes it, and how each of two letters traces it.
data Curve { control: (Int, Int), end: (Int, Int), tracings: [Tracing; 2] }

fn Curve.steps(self, letter: Size) -> List<Step> { curved_seam(@tracings[letter], @control, @end) }

fn Curve.point(self, along: Along) -> (Int, Int) {
  ((a, b), (x, y)) = (@control, @end)
  [(0, 0), (6 * a + 3 * x, 6 * b + 3 * y), (12 * x, 12 * y)][along]
}

// Raises an outline, so that its corners may fall anywhere in a row of cells.
fn raised(steps: [Step], lift: Int) -> List<Step> {
  [Step.move(0, lift)] + steps.map(step => match step {
    :move(x, y) => Step.move(x, y + lift)
    :line(x, y) => Step.line(x, y + lift)
    :quad(a, b, x, y) => Step.quad(a, b + lift, x, y + lift)
    :cubic(a, b, c, d, x, y) => Step.cubic(a, b + lift, c, d + lift, x, y + lift)
  })
}

// Raises two outlines that are given from the same origin, and joins them at a point.
fn joined(given: [List<Step>], point: (Int, Int), strokes: [Stroke], lift: Int) -> List<Form> {
  (outlines, x, y) = (given.map(outline => raised(outline, lift)), point.0, point.1 + lift)
  [
    Form { outline: outlines[0], width: 0, exit: Exit { x, y, stretch: permitted, strokes } },
    Form { outline: outlines[1], width: 0, entry: Entry { x, y } },
  ]
}

// A seam is only wrong at the sizes where a row's center falls in its crack.
fn some_sizes(from: Upto40) -> List<Int> { List.filled_by(8, i => 4 + from + 11 * i) }

test "a step in a level stroke is solid, whatever its tread's curve, lengthened or not" (
  tracings: [Tracing; 2],
  run: Sway,
  rise: Sway,
  peak: Quarters,
  arch: Sway,
  along: Along,
  is_listed: Bool,
  lift: Upto40,
  from: Upto40,
  spare: Upto40,
) {
  set_time_limit(120s)
  across = if run < 0 { run } else { run + 1 }
  tread = Curve { control: (peak * across, arch), end: (4 * across, rise / 3), tracings }
  (x, _) = tread.point(2)
  outlines = List.filled_by(2, letter => {
    end = 1000 - 2000 * letter
    tread.steps(letter) + [:line(x, 100), :line(end, 100), :line(end, -100), :line(0, -100)]
  })

  strokes = List.filled(Int(is_listed), Stroke { bottom: lift - 100, top: lift + 100 })
  for size in some_sizes(from) {
    chain = chained(joined(outlines, tread.point(along), strokes, lift), 1000, size)
    whole = alone(rectangle(0, lift - 100, 1000, lift + 100), 1000, size)
    for added in [0, 1 + spare] {
      width = 2 * size + added
      expect exact(chain, width).rows == whole.rows.map(row => List.filled(width, row[0]))
    }
  }
}

// A straight stroke that runs any way, and is cut across along a curve that's often nearly level.
data Crossing {
  tracings: [Tracing; 2],
  run: Sway,
  rise: Sway,
  lean: Sway,
  climb: Quarters,
  peak: Quarters,
  arch: Sway,
  along: Along,
  is_first_below: Bool,
  is_listed: Bool,
  lift: Upto40,
}

fn Crossing.way(self) -> (Int, Int) {
  // The stroke can't run along its own seam.
  climb = 1 + @climb
  (@lean, if @lean * (@rise / 3) == climb * (11 + @run) { climb + 1 } else { climb })
}

fn Crossing.seam(self) -> Curve {
  ((x, y), (lean, climb)) = ((11 + @run, @rise / 3), @way())
  control = (@peak * x + @arch * lean, @peak * y + @arch * climb)
  Curve { control, end: (4 * x, 4 * y), tracings: @tracings }
}

// Returns the corners at the stroke's upper end (1) or its lower one (-1).
fn Crossing.corners(self, side: Int) -> List<(Int, Int)> {
  ((x, y), (lean, climb)) = (@seam().point(2), @way())
  (across, up) = (130 * side * lean, 130 * side * climb)
  [(x + across, y + up), (across, up)]
}

fn Crossing.forms(self) -> List<Form> {
  outlines = List.filled_by(2, letter => {
    corners = @corners(if @is_first_below == (letter == 0) { -1 } else { 1 })
    @seam().steps(letter) + corners.map(((x, y)) => Step.line(x, y))
  })

  strokes = List.filled(Int(@is_listed), Stroke { bottom: -2000, top: 2000 })
  joined(outlines, @seam().point(@along), strokes, @lift)
}

fn expect_whole(crossing: Crossing, from: Upto40) {
  whole = raised(polygon(crossing.corners(1) + crossing.corners(-1).reversed()), crossing.lift)
  for size in some_sizes(from) {
    expect picture(chained(crossing.forms(), 1000, size).line()) == alone(whole, 1000, size)
  }
}

test "a stroke in two letters looks like a whole one, whichever way it and its seam run" (
  crossing: Crossing,
  from: Upto40,
) {
  set_time_limit(120s)
  expect_whole(crossing, from)
}

test "a crack is closed where the ink beside it, or on the way to it, is too thin to take a cell" {
  (tracings, run, rise, lean, climb, peak, arch, is_first_below, lift, from) = each(
    ([Tracing.cubic, :halves], -6, 3, 0, 3, 0, 1, false, 0, 0),
    ([Tracing.cubic, :halves], -10, 0, 9, 3, 4, 4, false, 40, 0),
    ([Tracing.quad, :halves], 4, 0, 1, 2, 4, 4, true, 0, 1),
  )

  crossing = Crossing {
    tracings,
    run,
    rise,
    lean,
    climb,
    peak,
    arch,
    along: 0,
    is_first_below,
    is_listed: false,
    lift,
  }

  expect_whole(crossing, from)
}

fn expect_as_if_alike(crossing: Crossing, from: Upto40, spare: Upto40) {
  for size in some_sizes(from) {
    chain = chained(crossing.forms(), 1000, size)
    width = chain.line().width + spare
    [a, b] = crossing.tracings[..].map(tracing => {
      alike = Crossing { ..crossing, tracings: [tracing, tracing] }
      picture(line_of(chained(alike.forms(), 1000, size).justify(width)))
    }) else panic("there are two letters")

    // Letters that share no row aren't lengthened, and a tracing can decide that.
    if a.fine_width != b.fine_width { continue }
    found = picture(line_of(chain.justify(width)))
    expect found.fine_width == a.fine_width
    for y, row in a.rows {
      for x, pixel in row {
        if pixel is 0 | 255 and pixel == b.rows[y][x] { expect found.rows[y][x] == pixel }
      }
    }
  }
}

test "a lengthened stroke is solid or blank wherever it would be if its letters traced it alike" (
  crossing: Crossing,
  from: Upto40,
  spare: Upto40,
) {
  set_time_limit(120s)
  expect_as_if_alike(crossing, from, spare)
}

test "a cut goes on through a crack, and not by a farther touch on its row" {
  crossing = Crossing {
    tracings: [:halves, :quad],
    run: 0,
    rise: 0,
    lean: 6,
    climb: 0,
    peak: 0,
    arch: 10,
    along: 2,
    is_first_below: false,
    is_listed: false,
    lift: 0,
  }

  expect_as_if_alike(crossing, 0, 0)
}

test "a thin arch that's split along its length looks like a whole one" (
  tracings: [Tracing; 2],
  peak: Along,
  arch: Sway,
  rise: Sway,
  along: Along,
  lift: Upto40,
  from: Upto40,
) {
  set_time_limit(120s)
  seam = Curve { control: (10 + 10 * peak, 4 * arch), end: (40, rise), tracings }
  ((a, b), (x, y)) = ((12 * seam.control.0, 12 * seam.control.1), seam.point(2))
  outlines = List.filled_by(2, letter => {
    side = 90 - 180 * letter
    seam.steps(letter) + [:line(x, y + side), :quad(a, b + side, 0, side)]
  })

  whole: List<Step> = [
    :move(0, -90),
    :quad(a, b - 90, x, y - 90),
    :line(x, y + 90),
    :quad(a, b + 90, 0, 90),
  ]
  for size in some_sizes(from) {
    expect picture(chained(joined(outlines, seam.point(along), [], lift), 1000, size).line())
      == alone(raised(whole, lift), 1000, size)
  }
}

// The eight ways to turn a drawing, or turn it over.
data Turn { swaps: Bool, flips_x: Bool, flips_y: Bool }

fn Turn.boxes(self, boxes: [(Int, Int, Int, Int)]) -> List<Step> {
  (across, up) = (1 - 2 * Int(@flips_x), 1 - 2 * Int(@flips_y))
  boxes.flat_map(((left, bottom, right, top)) => {
    (a, b, c, d) = if @swaps { (bottom, left, top, right) } else { (left, bottom, right, top) }
    rectangle(across * a, up * b, across * c, up * d)
  })
}

test "a slit is closed if it's one cell thick and kept if it's more, whichever way it runs" (
  turn: Turn,
  touching: Upto40,
  length: Upto40,
  is_open: Bool,
  is_listed: Bool,
) {
  gap = each(1, 2, 3)
  (start, end) = (1 + touching, 2 + touching + length)
  top = if is_open { end } else { end + 9 }
  first =
    List.filled(Int(not is_open), (0, end, 20, top)) + [(0, -9, 20, start), (gap, start, 20, end)]
  second = [(-20, -9, 0, top)]
  strokes = List.filled(Int(is_listed), Stroke { bottom: -99, top: 99 })
  slit = List.filled(Int(gap == 1), (0, start, 1, end))
  forms = joined([turn.boxes(first), turn.boxes(second)], (0, 0), strokes, 0)
  expect picture(chained(forms, 16, 1).line()) == alone(turn.boxes(first + second + slit), 16, 1)
}

test "a level slit in a listed stroke is closed, though it's outside one letter's rows" {
  turn = Turn { swaps: false, flips_x: false, flips_y: each(false, true) }
  (first, second) = ([(0, 0, 9, 20), (20, 1, 29, 20)], [(0, -20, 9, 0), (20, -20, 29, 0)])
  strokes = [Stroke { bottom: -20, top: 20 }]
  forms = joined([turn.boxes(first), turn.boxes(second)], (0, 0), strokes, 0)
  expect picture(chained(forms, 16, 1).line())
    == alone(turn.boxes([(0, -20, 9, 20), (20, -20, 29, 20)]), 16, 1)
}

test "a level slit stays closed when its join is lengthened, and isn't drawn out" (
  flips_y: Bool,
  is_first_flagged: Bool,
  is_listed: Bool,
  length: Upto40,
  spare: Upto40,
) {
  // A post on one letter has a flag that hangs a cell above the other one's stroke.
  turn = Turn { swaps: false, flips_x: not is_first_flagged, flips_y }
  (flagged, plain) = ([(0, 0, 48, 30), (-1 - length, 11, 0, 30)], [(-48, 0, 0, 10)])
  strokes = List.filled(Int(is_listed), Stroke { bottom: -30, top: 30 })
  pictures = [0, 1].map(filled => {
    parts = [
      turn.boxes(flagged[..] + List.filled(filled, (-1 - length, 10, 0, 11))),
      turn.boxes(plain),
    ]
    forms = joined(if is_first_flagged { parts[..] } else { parts.reversed() }, (0, 0), strokes, 0)
    exact(chained(forms, 16, 1), 6 + spare)
  })

  expect pictures[0] == pictures[1]
}

test "a fine gap between the lines of a double stroke is kept across a join, whichever way it runs" (
  turn: Turn,
  overlap: Quarters,
  is_listed: Bool,
) {
  gap = each(1, 2, 3)
  halves = [(-overlap, 30), (-30, 0)].map(((left, right)) => {
    turn.boxes([(left, -9, right, 1), (left, 1 + gap, right, 20)])
  })

  strokes = List.filled(Int(is_listed), Stroke { bottom: -99, top: 99 })
  expect picture(chained(joined(halves, (0, 0), strokes, 0), 16, 1).line())
    == alone(halves[0] + halves[1], 16, 1)
}
