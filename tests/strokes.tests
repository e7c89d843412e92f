// Tests of whole lines whose exits list their strokes.

import lettering { Chain, Entry, Exit, Font, Form, Step, Stretch, Stroke }
import ../plain { rectangle, rows_of }

const permitted = Stretch { rank: 0 }

fn strokes_at(heights: [(Int, Int)]) -> List<Stroke> {
  heights.map(((bottom, top)) => Stroke { bottom, top })
}

// Chains two forms of the same width, in which a font unit is one pixel.
fn pair(first: [Step], second: [Step], width: u16, exit: Exit) -> Chain {
  entry = Entry { x: width, y: exit.y }
  forms = [Form { outline: first, width, exit }, Form { outline: second, width, entry }]
  Chain.new(Font.new(forms, 100, 100), [0, 1])
}

fn exact_rows(chain: Chain, width: Int) -> List<List<u8>> {
  :exact(line) = chain.justify(width) else panic("the line isn't exact")
  rows_of(line)
}

// Returns rows that are solid in each of these ranges of columns, and otherwise blank.
fn rows(count: Size, width: Size, inked: [(Int, Int)]) -> List<List<u8>> {
  row = List.filled_by(width, x => 255 * u8(inked.any(((start, end)) => start <= x < end)))
  List.filled(count, row)
}

const double = rectangle(0, 0, 40, 3) + rectangle(0, 9, 40, 12)
const both = strokes_at([(0, 3), (9, 12)])

// The picture of a double stroke whose lower line is whole.
fn double_rows(width: Size, upper: [(Int, Int)]) -> List<List<u8>> {
  rows(3, width, upper) + rows(6, width, []) + rows(3, width, [(0, width)])
}

test "both lines of a double stroke run on, if they're listed" {
  strokes = each(both, strokes_at([(9, 12), (1, 3), (0, 2)]))
  chain = pair(double, double, 40, Exit { x: 0, y: 1, stretch: permitted, strokes })
  expect exact_rows(chain, 120) == double_rows(120, [(0, 120)])
}

test "only the line through the point runs on, if none is listed" {
  chain = pair(double, double, 40, Exit { x: 0, y: 1, stretch: permitted })
  expect exact_rows(chain, 120) == double_rows(120, [(0, 40), (80, 120)])
}

test "strokes give no permission, and stay with a join that's given one" {
  var chain = pair(double, double, 40, Exit { x: 0, y: 1, strokes: both })
  expect chain.justify(120) is :short(line, 640) and rows_of(line) == double_rows(80, [(0, 80)])
  chain.set_stretch(0, Stretch { rank: 0, limit: 25 })
  expect chain.justify(120) is :short(line, 240) and rows_of(line) == double_rows(105, [(0, 105)])
}

test "a listed stroke that the next letter doesn't have isn't drawn out" {
  exit = Exit { x: 0, y: 1, stretch: permitted, strokes: both }
  chain = pair(double, rectangle(0, 0, 40, 3), 40, exit)
  expect exact_rows(chain, 120) == double_rows(120, [(80, 120)])
}

// Two letters on a stroke that's 10 thick, each with an upright, and `gap` between those.
fn uprights(gap: Int, strokes: [Stroke]) -> Chain {
  base = rectangle(0, 0, 30, 10)
  exit = Exit { x: 0, y: 5, stretch: permitted, strokes }
  pair(base + rectangle(gap, 0, gap + 10, 60), base + rectangle(20, 0, 30, 50), 30, exit)
}

test "uprights that touch don't become a block, if the stroke is listed" {
  expect exact_rows(uprights(0, strokes_at([(0, 10)])), 140)
    == rows(10, 140, [(110, 120)])
      + rows(40, 140, [(20, 30), (110, 120)])
      + rows(10, 140, [(0, 140)])
}

test "uprights that touch are drawn out together, if no stroke is listed" {
  expect exact_rows(uprights(0, []), 140)
    == rows(10, 140, [(110, 120)]) + rows(40, 140, [(20, 120)]) + rows(10, 140, [(0, 140)])
}

test "a gap of a pixel between uprights is kept" {
  chain = uprights(1, each(strokes_at([]), strokes_at([(0, 60)])))
  expect rows_of(chain.line())
    == rows(10, 60, [(31, 41)]) + rows(40, 60, [(20, 30), (31, 41)]) + rows(10, 60, [(0, 60)])
}
