// Tests of which gaps between joined letters are closed as cracks, and which are kept.

import lettering { Chain, Entry, Exit, Font, Form, Step, Stroke }
import ../helpers {
  Quarters, Upto40, alone, boxes, chained, exact, joined, line_of, pair, picture, rectangle,
  rows_of,
}

test "a slit is only closed if it's one cell wide, and its letters are joined" {
  (gap, is_joined) = (each(1, 2), each(true, false))
  outline = rectangle(0, 0, 16, 16) + rectangle(gap, 16, 16, 32)
  entry: Entry? = if is_joined { Entry { x: 16, y: 8 } } else { none }
  forms = [
    Form { outline, width: 16, exit: Exit { x: 0, y: 8 } },
    Form { outline: rectangle(0, 0, 16, 32), width: 16, entry },
  ]

  // A font unit is one cell.
  chain = Chain.new(Font.new(forms, 16, 1), [0, 1])
  slit: u8 = if gap == 2 { 223 } else if is_joined { 255 } else { 239 }
  expect rows_of(chain.line()) == [[255, slit], [255, 255]]
  expect rows_of(line_of(chain.justify(each(1, 2, 3)))) == rows_of(chain.line())
}

// The eight ways to turn a drawing, or turn it over.
data Turn { swaps: Bool, flips_x: Bool, flips_y: Bool }

fn Turn.boxes(self, boxes: [(Int, Int, Int, Int)]) -> List<Step> {
  (across, up) = (1 - 2 * Int(@flips_x), 1 - 2 * Int(@flips_y))
  boxes.flat_map(((left, bottom, right, top)) => {
    (a, b, c, d) = if @swaps { (bottom, left, top, right) } else { (left, bottom, right, top) }
    rectangle(across * a, up * b, across * c, up * d)
  })
}

test "a slit is closed if it's one cell thick and kept if it's more, whichever way it runs" (
  turn: Turn,
  touching: Upto40,
  length: Upto40,
  is_open: Bool,
  is_listed: Bool,
) {
  gap = each(1, 2, 3)
  (start, end) = (1 + touching, 2 + touching + length)
  top = if is_open { end } else { end + 9 }
  first =
    List.filled(Int(not is_open), (0, end, 20, top)) + [(0, -9, 20, start), (gap, start, 20, end)]
  second = [(-20, -9, 0, top)]
  strokes = List.filled(Int(is_listed), Stroke { bottom: -99, top: 99 })
  slit = List.filled(Int(gap == 1), (0, start, 1, end))
  forms = joined([turn.boxes(first), turn.boxes(second)], (0, 0), strokes, 0)
  expect picture(chained(forms, 16, 1).line()) == alone(turn.boxes(first + second + slit), 16, 1)
}

test "a level slit in a listed stroke is closed, though it's outside one letter's rows" {
  turn = Turn { swaps: false, flips_x: false, flips_y: each(false, true) }
  (first, second) = ([(0, 0, 9, 20), (20, 1, 29, 20)], [(0, -20, 9, 0), (20, -20, 29, 0)])
  strokes = [Stroke { bottom: -20, top: 20 }]
  forms = joined([turn.boxes(first), turn.boxes(second)], (0, 0), strokes, 0)
  expect picture(chained(forms, 16, 1).line())
    == alone(turn.boxes([(0, -20, 9, 20), (20, -20, 29, 20)]), 16, 1)
}

test "a level slit stays closed when its join is lengthened, and isn't drawn out" (
  flips_y: Bool,
  is_first_flagged: Bool,
  is_listed: Bool,
  length: Upto40,
  spare: Upto40,
) {
  // A post on one letter has a flag that hangs a cell above the other one's stroke.
  turn = Turn { swaps: false, flips_x: not is_first_flagged, flips_y }
  (flagged, plain) = ([(0, 0, 48, 30), (-1 - length, 11, 0, 30)], [(-48, 0, 0, 10)])
  strokes = List.filled(Int(is_listed), Stroke { bottom: -30, top: 30 })
  pictures = [0, 1].map(filled => {
    parts = [
      turn.boxes(flagged[..] + List.filled(filled, (-1 - length, 10, 0, 11))),
      turn.boxes(plain),
    ]
    forms = joined(if is_first_flagged { parts[..] } else { parts.reversed() }, (0, 0), strokes, 0)
    exact(chained(forms, 16, 1), 6 + spare)
  })

  expect pictures[0] == pictures[1]
}

test "a fine gap between the lines of a double stroke is kept across a join, whichever way it runs" (
  turn: Turn,
  overlap: Quarters,
  is_listed: Bool,
) {
  gap = each(1, 2, 3)
  halves = [(-overlap, 30), (-30, 0)].map(((left, right)) => {
    turn.boxes([(left, -9, right, 1), (left, 1 + gap, right, 20)])
  })

  strokes = List.filled(Int(is_listed), Stroke { bottom: -99, top: 99 })
  expect picture(chained(joined(halves, (0, 0), strokes, 0), 16, 1).line())
    == alone(halves[0] + halves[1], 16, 1)
}

test "a row that's blank between two letters is kept" {
  first = rectangle(0, 0, 40, 10) + rectangle(-20, 21, 40, 30)
  line = pair(first, rectangle(0, 0, 40, 20), 40, Exit { x: 0, y: 5 }).line()
  expect line.width == 80 and line.height == 30
  expect picture(line).rows[9] == List.filled(80, u8(0))
}

test "the tip of a notch between two letters is kept, unless it's in a listed stroke" {
  is_listed = each(false, true)
  exit = Exit { x: 0, y: 8, strokes: List.filled(Int(is_listed), Stroke { bottom: 0, top: 16 }) }
  forms = [
    Form { outline: boxes([(0, 0, 16, 15), (1, 15, 16, 16)]), width: 16, exit },
    Form {
      outline: boxes([(0, 0, 16, 15), (0, 15, 15, 16)]),
      width: 16,
      entry: Entry { x: 16, y: 8 },
    },
  ]

  pixel: u8 = if is_listed { 255 } else { 254 }
  expect rows_of(chained(forms, 16, 1).line()) == [[pixel, pixel]]
}
