// Tests of contours that lie on one straight line, and so ink nothing.

import lettering { Chain, Entry, Exit, Font, Form, Step, Stretch }
import ../helpers {
  Scribble, Small, chained, pair, permitted, picture, pictures, rectangle, scribble_steps,
}

fn solid(width: Size) -> List<List<u8>> { List.filled(10, List.filled(width, u8(255))) }

test "a stray path leaves no margin" {
  paths: List<List<Step>> = [
    [:move(20, 5), :line(70, 50)],
    [:move(20, 5), :line(70, 50), :line(20, 5)],
    [:move(20, 5), :line(45, 30), :line(70, 55)],
  ]

  stroke = rectangle(0, 0, 40, 10)
  chain = pair(stroke + each(paths), stroke, 40, Exit { x: 0, y: 5, stretch: permitted })
  expect picture(chain.line()).rows == solid(80)
  for width in [100, 150] {
    expect chain.justify(width) is :exact(line) and picture(line).rows == solid(width)
  }
}

test "a form that has only a stray path has no rows" {
  font = Font.new([Form { outline: [:move(0, 0), :line(0, 50)], width: 20 }], 100, 100)
  line = Chain.new(font, [0]).line()
  expect line.width == 20 and line.height == 0
}

test "a curve is a stray path only if both of its control points are in line with its ends" {
  (first, second, height) = each((0, 44, 20), (44, 0, 20), (0, 0, 0))
  form = Form { outline: [:move(0, 0), :cubic(10, first, 30, second, 40, 0)], width: 40 }
  line = chained([form]).line()
  expect line.width == 40 and line.height == height
}

// A step along a line. Each of its points is some number of paces from the line's start.
type Pacing = line(Small) | quad(Small, Small) | cubic(Small, Small, Small)

type Pacings = List<Pacing> where it.size <= 3
type Pace = Int where -3 <= it <= 3

data Stray { start: (Small, Small), pace: (Pace, Pace), pacings: Pacings }

fn Stray.steps(self) -> List<Step> {
  ((x, y), (across, up)) = (@start, @pace)
  [Step.move(x, y)] + @pacings.map(pacing => match pacing {
    :line(a) => Step.line(x + a * across, y + a * up)
    :quad(a, b) => Step.quad(x + a * across, y + a * up, x + b * across, y + b * up)
    :cubic(a, b, c) =>
      Step.cubic(x + a * across, y + a * up, x + b * across, y + b * up, x + c * across, y + c * up)
  })
}

// Returns a form that joins on both sides. Its stroke is wound too often for a scribble to cancel.
fn scribbled(scribble: Scribble) -> Form {
  Form {
    outline: rectangle(0, 0, 6, 2).repeat(8) + scribble_steps(scribble),
    width: 6,
    entry: Entry { x: 6, y: 0 },
    exit: Exit { x: 0, y: 0, stretch: Stretch { rank: 0 } },
  }
}

type FewPixels = Int where 1 <= it <= 3

test "contours that lie on a straight line change nothing, wherever they are" (
  scribble: Scribble,
  before: Stray,
  after: Stray,
  size: FewPixels,
) {
  // An outline needn't begin with a move.
  first = if before.start == (0, 0) { copy before.steps()[1..] } else { before.steps() }
  clean = [scribbled(scribble), Form { outline: [:move(0, 0)], width: 3 }]
  forms = clean.map(form => Form { ..form, outline: first + form.outline + after.steps() })
  expect pictures(Chain.new(Font.new(forms, 13, size), [0, 0, 1]))
    == pictures(Chain.new(Font.new(clean, 13, size), [0, 0, 1]))
}

test "a box of no width doesn't make a crack of the gap beside it" {
  first = rectangle(-9, 0, 1, 20) + rectangle(1, 2, 2, 20)
  lines = [first, first + rectangle(2, 0, 2, 20)].map(outline => {
    forms = [
      Form { outline, width: 0, exit: Exit { x: 0, y: 0 } },
      Form { outline: rectangle(-9, -20, 2, 0), width: 0, entry: Entry { x: 0, y: 0 } },
    ]

    picture(Chain.new(Font.new(forms, 16, 1), [0, 1]).line())
  })

  expect lines[0] == lines[1]
}
