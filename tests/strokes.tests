// Tests of whole lines whose exits list their strokes.

import lettering { Alphabet, Chain, Entry, Exit, Font, Form, Shapes, Step, Stretch, Stroke }
import ../helpers {
  Lean, Small, Split, Tracing, Upto40, chained, curved_seam, double_form, exact, expect_solid, pair,
  permitted, polygon, rectangle, rows_of, split_stroke, winding_seam,
}
import ../plain { level }
import ./typing { beh, typed }

fn strokes_at(heights: [(Int, Int)]) -> List<Stroke> {
  heights.map(((bottom, top)) => Stroke { bottom, top })
}

// Returns rows that are solid in each of these ranges of columns, and otherwise blank.
fn rows(count: Size, width: Size, inked: [(Int, Int)]) -> List<List<u8>> {
  row = List.filled_by(width, x => 255 * u8(inked.any(((start, end)) => start <= x < end)))
  List.filled(count, row)
}

const double = double_form.outline
const both = strokes_at([(0, 3), (9, 12)])

// The picture of a double stroke whose lower line is whole.
fn double_rows(width: Size, upper: [(Int, Int)]) -> List<List<u8>> {
  rows(3, width, upper) + rows(6, width, []) + rows(3, width, [(0, width)])
}

test "both lines of a double stroke run on, if they're listed" {
  strokes = each(both, strokes_at([(9, 12), (1, 3), (0, 2)]))
  chain = pair(double, double, 40, Exit { x: 0, y: 1, stretch: permitted, strokes })
  expect exact(chain, 120).rows == double_rows(120, [(0, 120)])
}

test "a letter that's set from text keeps its strokes" {
  shapes = Shapes { character: beh, isolated: 0, initial: 0, medial: 0, final: 0 }
  alphabet = Alphabet.new(Font.new([double_form], 100, 100), [shapes])
  expect exact(Chain.from_text(alphabet, typed([beh, beh])), 120).rows
    == double_rows(120, [(0, 120)])
}

test "only the line through the point runs on, if none is listed" {
  chain = pair(double, double, 40, Exit { x: 0, y: 1, stretch: permitted })
  expect exact(chain, 120).rows == double_rows(120, [(0, 40), (80, 120)])
}

test "strokes give no permission, and stay with a join that's given one" {
  var chain = pair(double, double, 40, Exit { x: 0, y: 1, strokes: both })
  expect chain.justify(120) is :short(line, 640) and rows_of(line) == double_rows(80, [(0, 80)])
  chain.set_stretch(0, Stretch { rank: 0, limit: 25 })
  expect chain.justify(120) is :short(line, 240) and rows_of(line) == double_rows(105, [(0, 105)])
}

test "a listed stroke that the next letter doesn't have isn't drawn out" {
  exit = Exit { x: 0, y: 1, stretch: permitted, strokes: both }
  chain = pair(double, rectangle(0, 0, 40, 3), 40, exit)
  expect exact(chain, 120).rows == double_rows(120, [(80, 120)])
}

// Two letters on a stroke that's 10 thick, each with an upright, and `gap` between those.
fn uprights(gap: Int, strokes: [Stroke]) -> Chain {
  base = rectangle(0, 0, 30, 10)
  exit = Exit { x: 0, y: 5, stretch: permitted, strokes }
  pair(base + rectangle(gap, 0, gap + 10, 60), base + rectangle(20, 0, 30, 50), 30, exit)
}

test "uprights that touch don't become a block, if the stroke is listed" {
  expect exact(uprights(0, strokes_at([(0, 10)])), 140).rows
    == rows(10, 140, [(110, 120)])
      + rows(40, 140, [(20, 30), (110, 120)])
      + rows(10, 140, [(0, 140)])
}

test "uprights that touch are drawn out together, if no stroke is listed" {
  expect exact(uprights(0, []), 140).rows
    == rows(10, 140, [(110, 120)]) + rows(40, 140, [(20, 120)]) + rows(10, 140, [(0, 140)])
}

test "a gap of a pixel between uprights is kept" {
  chain = uprights(1, each(strokes_at([]), strokes_at([(0, 60)])))
  expect rows_of(chain.line())
    == rows(10, 60, [(31, 41)]) + rows(40, 60, [(20, 30), (31, 41)]) + rows(10, 60, [(0, 60)])
}

test "a join whose letters touch on no listed row takes no width" {
  // They touch from the point down, and the stroke runs from the point up.
  exit = Exit { x: 0, y: 3, stretch: permitted, strokes: strokes_at([(3, 12)]) }
  chain = pair(rectangle(0, 0, 40, 12), rectangle(0, 0, 40, 3), 40, exit)
  expect chain.justify(120) is :short(line, 640) and rows_of(line) == rows_of(chain.line())
}

test "a listed stroke is drawn out though the point is only at a corner" {
  exit = Exit { x: 0, y: 3, stretch: permitted, strokes: both }
  expect exact(pair(double, rectangle(0, 3, 40, 12), 40, exit), 120).rows
    == rows(3, 120, [(0, 120)]) + rows(6, 120, [(0, 40)]) + rows(3, 120, [(80, 120)])
}

test "a listed stroke is drawn out past a thin wedge" {
  exit = Exit { x: 0, y: 0, stretch: permitted, strokes: strokes_at([(0, 60)]) }
  first = polygon([(0, 0), (10, 60), (10, -20), (0, -20)])
  second = polygon([(0, 0), (10, 60), (10, 80), (0, 80)])
  forms = [
    Form { outline: first, width: 10, exit },
    Form { outline: second, width: 10, entry: Entry { x: 0, y: 0 } },
  ]

  found = exact(chained(forms), 40).rows
  expect found.size == 100 and found[21..79] == rows(58, 40, [(0, 40)])
}

test "a join of two strokes takes one share of the spare width" {
  (entry, exit) = (Entry { x: 40, y: 1 }, Exit { x: 0, y: 1, stretch: permitted })
  plain = Form { outline: double, width: 40, entry, exit }
  font = Font.new([Form { ..plain, exit: Exit { ..exit, strokes: both } }, plain], 100, 100)
  expect exact(Chain.new(font, [0, 1, 1]), 180).rows == double_rows(180, [(0, 40), (70, 180)])
}

test "a row is drawn out at each place where the letters touch" {
  first = rectangle(0, 0, 5, 1) + rectangle(30, 0, 40, 1)
  second = rectangle(0, 0, 40, 1) + rectangle(65, 0, 70, 1)
  exit = Exit { x: 0, y: 0, stretch: permitted, strokes: strokes_at([(0, 1)]) }
  expect exact(pair(first, second, 40, exit), 90).rows == rows(1, 90, [(0, 55), (65, 90)])
}

test "a crack on rows that aren't listed is closed, but isn't drawn out" {
  exit = Exit { x: 0, y: 8, stretch: permitted, strokes: strokes_at([(0, 16)]) }
  forms = [
    Form { outline: rectangle(0, 0, 16, 16) + rectangle(1, 16, 16, 32), width: 16, exit },
    Form { outline: rectangle(0, 0, 16, 32), width: 16, entry: Entry { x: 16, y: 8 } },
  ]

  // A font unit is one cell.
  chain = Chain.new(Font.new(forms, 16, 1), [0, 1])
  expect exact(chain, 2).rows == [[255, 255], [255, 255]]
  expect exact(chain, 3).rows == [[255, 0, 239], [255, 255, 255]]
}

test "a wide gap on a listed row is kept, beside an overlap or a touch" {
  // The bases overlap. The first letter has two posts, and the second's one touches the left one.
  first = rectangle(-20, 0, 40, 1) + rectangle(-6, 1, -4, 2) + rectangle(0, 1, 2, 2)
  second = rectangle(0, 0, 60, 1) + rectangle(36, 1, 39, 2)
  exit = Exit { x: 0, y: 0, strokes: strokes_at([(0, 2)]) }
  expect rows_of(pair(first, second, 40, exit).line())
    == rows(1, 80, [(34, 39), (40, 42)]) + rows(1, 80, [(0, 80)])
}

test "a stroke may be far taller than its letters" {
  exit = Exit { x: 0, y: 0, stretch: permitted, strokes: strokes_at([(-32_768, 32_767)]) }
  form = Form { outline: rectangle(0, 0, 1, 1), width: 1, entry: Entry { x: 1, y: 0 }, exit }
  chain = Chain.new(Font.new([form], 1, 1024), [0, 0])
  expect exact(chain, 2050).rows == rows(1024, 2050, [(0, 2050)])
}

test "the tallest listed join is searched for cracks in good time" {
  exit = Exit { x: 0, y: 0, strokes: strokes_at([(-32_768, 32_767)]) }
  form = Form {
    outline: rectangle(0, -32_768, 1, 32_767),
    width: 1,
    entry: Entry { x: 1, y: 0 },
    exit,
  }

  expect Chain.new(Font.new([form], 1, 1024), [0, 0]).line().height == 65_535 * 1024
}

test "a listed crack is closed and drawn out if the first letter is on its left" {
  exit = Exit { x: 0, y: 0, stretch: permitted, strokes: strokes_at([(0, 48)]) }
  (first, second) = (rectangle(-16, 32, 0, 48), rectangle(1, 32, 16, 48))
  forms = [
    Form { outline: rectangle(0, 0, 16, 16) + first, width: 16, exit },
    Form { outline: rectangle(-16, 0, 0, 16) + second, width: 0, entry: Entry { x: 0, y: 0 } },
  ]

  // A font unit is one cell.
  chain = Chain.new(Font.new(forms, 16, 1), [0, 1])
  expect exact(chain, 2).rows[0] == [255, 255]
  expect exact(chain, 6).rows[0] == [0, 239, 255, 255, 255, 0]
}

type Gap = Int where -2 <= it <= 3

// One of several level lines. The first letter's part starts at x, and the second's ends `gap` to
// the left of that.
data Band { x: Small, gap: Gap }

// The bottoms of some strokes, and how much thicker than one unit each is.
type Listed = List<(Upto40, Upto40)> where it.size <= 3

test "just the listed rows where the letters touch or leave a crack are drawn out" (
  others: [Band; 4],
  listed: Listed,
  lift: Lean,
  spare: Upto40,
) {
  // A font unit is one cell. Each band is 7 thick, and has a blank row above it.
  bands = [Band { x: 0, gap: 0 }] + others[..]
  heights = listed.map(((bottom, more)) => (Int(bottom), bottom + more + 1)) + [(0, 1)]
  var first = List<Step>(), second = List<Step>()
  for i, band in bands {
    first += rectangle(band.x, lift + 8 * i, 32, lift + 8 * i + 7)
    second += rectangle(-32, 8 * i, band.x - band.gap, 8 * i + 7)
  }

  strokes = strokes_at(heights.map(((bottom, top)) => (lift + bottom, lift + top)))
  forms = [
    Form { outline: first, width: 32, exit: Exit { x: 0, y: lift, stretch: permitted, strokes } },
    Form { outline: second, width: 0, entry: Entry { x: 0, y: 0 } },
  ]

  chain = Chain.new(Font.new(forms, 16, 1), [0, 1])
  for added in [0, spare] {
    expected = List.filled_by(
      3,
      y => List.filled_by(4 + added, x => u8(level(x, y, (column, row) => {
        height = 47 - row
        band = bands.get(height / 8) else return false
        is_listed = heights.any(((bottom, top)) => bottom <= height < top)
        is_in_letter = not (band.x - band.gap <= column - 32 < band.x + 16 * added)
        height % 8 < 7 and (is_in_letter or (is_listed and band.gap <= 1))
      }))),
    )

    expect exact(chain, 4 + added).rows == expected
  }
}

test "a stroke has the rows that a rectangle in its form would ink" (
  listed: Listed,
  lift: Lean,
  size: Upto40,
  odd: Upto40,
) {
  heights = listed.map(((bottom, more)) => (Int(bottom), bottom + more + 1)) + [(-2, 0)]

  // The first form has those rectangles on the right of a wall, which the second touches.
  boxes = heights.flat_map(((bottom, top)) => rectangle(0, bottom, 200, top))
  exit = Exit { x: 0, y: 0, stretch: permitted, strokes: strokes_at(heights) }
  forms = [
    Form { outline: rectangle(0, -50, 100, 70) + boxes, width: 200, exit },
    Form { outline: rectangle(0, -99, 100, 200), width: 100, entry: Entry { x: 100, y: lift } },
  ]

  chain = Chain.new(Font.new(forms, 100 + odd, 5 + size), [0, 1])
  expect exact(chain, 200).rows.all(row => row[100] == row[199])
}

// Returns a double stroke that lists both of its lines. Each letter has its own side of the upper
// line's seam, and they join in the lower line, at x.
fn split_double(first: [Step], second: [Step], thickness: Int, x: Int) -> Split {
  upper = split_stroke(first, second, thickness)
  right = upper.first.outline + rectangle(x, -200, 1000, -100)
  left = upper.second.outline + rectangle(-1000, -200, x, -100)
  exit = Exit {
    x,
    y: -150,
    stretch: permitted,
    strokes: strokes_at([(-200, -100), (0, thickness)]),
  }

  Split {
    first: Form { outline: right, width: 1000, exit },
    second: Form { outline: left, width: 0, entry: Entry { x, y: -150 } },
    whole: upper.whole + rectangle(-1000, -200, 1000, -100),
  }
}

test "a listed line is solid along a curve, however each letter traces it" (
  tracings: [Tracing; 2],
  bulge: Lean,
  lift: Upto40,
  lean: Lean,
  thickness: Upto40,
  x: Lean,
  size: Upto40,
  spare: u8,
) {
  rise = 1 + thickness
  control = (Int(bulge), lift * rise / 40)
  seams = tracings.map(tracing => curved_seam(tracing, control, (Int(lean), rise)))
  expect_solid(split_double(seams[0], seams[1], 12 * rise, 30 * x), 5 + size, spare)
}

test "a listed line that's one row thick is solid along a nearly level seam" {
  seams = [Tracing.halves, :cubic].map(tracing => curved_seam(tracing, (4, 0), (9, 1)))
  expect_solid(split_double(seams[0], seams[1], 12, 0), 5, 3)
}

test "a listed line is solid across a slit that runs right through it" (
  lean: Lean,
  thickness: Upto40,
  size: Upto40,
  spare: u8,
) {
  // The slit is at most a cell wide, or else at most a third of a cell tall.
  (top, pixels_per_em) = (30 + thickness, 5 + size)
  width = 1000 * max(3 * top, 20 * lean.abs()) / (3 * top * 16 * pixels_per_em)
  first = [Step.move(width, 0), Step.line(20 * lean + width, top)]
  expect_solid(split_double(first, [Step.line(20 * lean, top)], top, 0), pixels_per_em, spare)
}

test "a listed line is solid where its letters interlock, and one gives the curve in halves" (
  sways: [Lean; 3],
  is_first_halved: Bool,
  size: Upto40,
  spare: u8,
) {
  (whole, halves) = winding_seam(sways[0], sways[1], sways[2])
  (first, second) = if is_first_halved { (halves, whole) } else { (whole, halves) }
  expect_solid(split_double(first, second, 400, 0), 5 + size, spare)
}
