// Tests that a stroke that leans, stands upright or arches looks whole across its joins.

import lettering { Chain, Entry, Exit, Font, Form, Step, Stretch, Stroke }
import ../helpers {
  Along, Curve, Lean, Quarters, Sway, Tracing, Upto3, Upto40, alone, chained, joined, line_of,
  picture, polygon, raised, rectangle, rows_of, some_sizes,
}

// A piece of a leaning stroke. It's drawn anywhere in its own form, and its exit point is some
// thirds of the way up its left side.
data Slab { length: Upto40, overlap: Upto3, x: i8, y: i8, thirds: Upto3, rank: Upto3 }

type Slabs = List<Slab> where 2 <= it.size <= 4

// Its bottom runs `length` to the right from (x, y), and each third of a side is one `slant`.
fn parallelogram(x: Int, y: Int, length: Int, slant: (Int, Int)) -> List<Step> {
  (left, top) = (x + 3 * slant.0, y + 3 * slant.1)
  polygon([(x, y), (x + length, y), (left + length, top), (left, top)])
}

// A side moves no further than this in one row, so each slab's own rows touch one another.
const min_slab = 30

fn slab_forms(slabs: Slabs, slant: (Int, Int)) -> List<Form> {
  List.filled_by(slabs.size, i => {
    Slab { overlap, thirds, rank, .. } = slabs[i]
    (x, y) = (Int(slabs[i].x), if i == slabs.size - 1 { 0 } else { Int(slabs[i].y) })
    length = min_slab + slabs[i].length
    before = slabs.get(i - 1)?.thirds else 0
    stretch = Stretch { rank: u16(rank), limit: if i == 0 { none } else { 700 } }
    Form {
      outline: parallelogram(x, y, if i == 0 { length } else { length + overlap }, slant),
      width: 0,
      entry: Entry { x: x + length + before * slant.0, y: y + before * slant.1 },
      exit: Exit { x: x + thirds * slant.0, y: y + thirds * slant.1, stretch },
    }
  })
}

test "a leaning stroke that's lengthened looks like a longer one" (
  slabs: Slabs,
  lean: Lean,
  rise: Upto3,
  spare: u8,
) {
  // A font unit is one cell, so the longer stroke can be given exactly.
  slant = (Int(lean), 1 + 4 * rise)
  forms = slab_forms(slabs, slant)
  chain = chained(forms, 16, 1)
  :exact(line) = chain.justify(chain.line().width + spare) else panic("one join has no limit")

  // The whole stroke leaves the same blank margin on its right as the first form does.
  length = slabs.sum(slab => min_slab + slab.length) + line.fine_width - chain.fine_width
  margin = max(0, -(Int(slabs[0].x) + min_slab + slabs[0].length + max(0, 3 * lean)))
  start = 16 * line.width - margin - max(0, 3 * lean) - length
  whole = Form { outline: parallelogram(start, 0, length, slant), width: u16(16 * line.width) }
  expect rows_of(line) == rows_of(Chain.new(Font.new([whole], 16, 1), [0]).line())
}

test "an arched seam across an upright stroke isn't pale" {
  first: List<Step> = [
    :move(0, 1000),
    :line(0, 500),
    :quad(100, 600, 200, 600),
    :quad(300, 600, 400, 500),
    :line(400, 1000),
  ]

  second: List<Step> = [:move(0, 0), :line(0, 500), :quad(200, 700, 400, 500), :line(400, 0)]
  strokes = List.filled(each(0, 1), Stroke { bottom: 0, top: 1000 })
  forms = [
    Form { outline: first, width: 400, exit: Exit { x: 200, y: 600, strokes } },
    Form { outline: second, width: 400, entry: Entry { x: 200, y: 600 } },
  ]

  for size in 4..=128 {
    expect picture(chained(forms, 1000, size).line())
      == alone(rectangle(0, 0, 400, 1000), 1000, size)
  }
}

// A straight stroke that runs any way, and is cut across along a curve that's often nearly level.
data Crossing {
  tracings: [Tracing; 2],
  run: Sway,
  rise: Sway,
  lean: Sway,
  climb: Quarters,
  peak: Quarters,
  arch: Sway,
  along: Along,
  is_first_below: Bool,
  is_listed: Bool,
  lift: Upto40,
}

fn Crossing.way(self) -> (Int, Int) {
  // The stroke can't run along its own seam.
  climb = 1 + @climb
  (@lean, if @lean * (@rise / 3) == climb * (11 + @run) { climb + 1 } else { climb })
}

fn Crossing.seam(self) -> Curve {
  ((x, y), (lean, climb)) = ((11 + @run, @rise / 3), @way())
  control = (@peak * x + @arch * lean, @peak * y + @arch * climb)
  Curve { control, end: (4 * x, 4 * y), tracings: @tracings }
}

// Returns the corners at the stroke's upper end (1) or its lower one (-1).
fn Crossing.corners(self, side: Int) -> List<(Int, Int)> {
  ((x, y), (lean, climb)) = (@seam().point(2), @way())
  (across, up) = (130 * side * lean, 130 * side * climb)
  [(x + across, y + up), (across, up)]
}

fn Crossing.forms(self) -> List<Form> {
  outlines = List.filled_by(2, letter => {
    corners = @corners(if @is_first_below == (letter == 0) { -1 } else { 1 })
    @seam().steps(letter) + corners.map(((x, y)) => Step.line(x, y))
  })

  strokes = List.filled(Int(@is_listed), Stroke { bottom: -2000, top: 2000 })
  joined(outlines, @seam().point(@along), strokes, @lift)
}

fn expect_whole(crossing: Crossing, from: Upto40) {
  whole = raised(polygon(crossing.corners(1) + crossing.corners(-1).reversed()), crossing.lift)
  for size in some_sizes(from) {
    expect picture(chained(crossing.forms(), 1000, size).line()) == alone(whole, 1000, size)
  }
}

test "a stroke in two letters looks like a whole one, whichever way it and its seam run" (
  crossing: Crossing,
  from: Upto40,
) {
  set_time_limit(120s)
  expect_whole(crossing, from)
}

test "a crack is closed where the ink beside it, or on the way to it, is too thin to take a cell" {
  (tracings, run, rise, lean, climb, peak, arch, is_first_below, lift, from) = each(
    ([Tracing.cubic, :halves], -6, 3, 0, 3, 0, 1, false, 0, 0),
    ([Tracing.cubic, :halves], -10, 0, 9, 3, 4, 4, false, 40, 0),
    ([Tracing.quad, :halves], 4, 0, 1, 2, 4, 4, true, 0, 1),
  )

  crossing = Crossing {
    tracings,
    run,
    rise,
    lean,
    climb,
    peak,
    arch,
    along: 0,
    is_first_below,
    is_listed: false,
    lift,
  }

  expect_whole(crossing, from)
}

fn expect_as_if_alike(crossing: Crossing, from: Upto40, spare: Upto40) {
  for size in some_sizes(from) {
    chain = chained(crossing.forms(), 1000, size)
    width = chain.line().width + spare
    [a, b] = crossing.tracings[..].map(tracing => {
      alike = Crossing { ..crossing, tracings: [tracing, tracing] }
      picture(line_of(chained(alike.forms(), 1000, size).justify(width)))
    }) else panic("there are two letters")

    // Letters that share no row aren't lengthened, and a tracing can decide that.
    if a.fine_width != b.fine_width { continue }
    found = picture(line_of(chain.justify(width)))
    expect found.fine_width == a.fine_width
    for y, row in a.rows {
      for x, pixel in row {
        if pixel is 0 | 255 and pixel == b.rows[y][x] { expect found.rows[y][x] == pixel }
      }
    }
  }
}

test "a lengthened stroke is solid or blank wherever it would be if its letters traced it alike" (
  crossing: Crossing,
  from: Upto40,
  spare: Upto40,
) {
  set_time_limit(120s)
  expect_as_if_alike(crossing, from, spare)
}

test "a cut goes on through a crack, and not by a farther touch on its row" {
  crossing = Crossing {
    tracings: [:halves, :quad],
    run: 0,
    rise: 0,
    lean: 6,
    climb: 0,
    peak: 0,
    arch: 10,
    along: 2,
    is_first_below: false,
    is_listed: false,
    lift: 0,
  }

  expect_as_if_alike(crossing, 0, 0)
}

test "a thin arch that's split along its length looks like a whole one" (
  tracings: [Tracing; 2],
  peak: Along,
  arch: Sway,
  rise: Sway,
  along: Along,
  lift: Upto40,
  from: Upto40,
) {
  set_time_limit(120s)
  seam = Curve { control: (10 + 10 * peak, 4 * arch), end: (40, rise), tracings }
  ((a, b), (x, y)) = ((12 * seam.control.0, 12 * seam.control.1), seam.point(2))
  outlines = List.filled_by(2, letter => {
    side = 90 - 180 * letter
    seam.steps(letter) + [:line(x, y + side), :quad(a, b + side, 0, side)]
  })

  whole: List<Step> = [
    :move(0, -90),
    :quad(a, b - 90, x, y - 90),
    :line(x, y + 90),
    :quad(a, b + 90, 0, 90),
  ]
  for size in some_sizes(from) {
    expect picture(chained(joined(outlines, seam.point(along), [], lift), 1000, size).line())
      == alone(raised(whole, lift), 1000, size)
  }
}
