// Finds where two joined letters touch, which is where their join is pulled apart to lengthen it.
//
// The gap is filled on just the fine rows where the letters touch. So the added stroke has the
// join's own thickness, whether the letters overlap or meet along an upright, a slant or a curve.

import ./outline { Spot }
import ./shape { Shape }

// Its origin is in ticks from the right end of the baseline.
pub data Letter { shape: Frozen<Shape>, origin: Spot }

// Whether a letter's ink is within a line of this many cells.
pub spec fn Letter.fits_width(self, fine_width: Int) -> Bool {
  ink = @shape.bounds else return true
  @shape.scale.is_within(@origin.x + ink.left, @origin.x + ink.right, -fine_width, 0)
}

// Whether a column of a fine row is in a letter's ink, or just past its end.
pub spec fn Letter.reaches(self, row: Int, column: Int) -> Bool {
  Int.min_value() <= row <= Int.max_value()
    and @shape.spans(@origin, row) returns _
    and any span in @shape.spans(@origin, row) { span.start <= column <= span.end }
}

spec fn both_reach(first: Letter, second: Letter, row: Int, column: Int) -> Bool {
  first.reaches(row, column) and second.reaches(row, column)
}

// A way across a stroke. For each fine row from `top` down, it has a column that both letters' ink
// reaches: one that's in the ink, or just past its end.
pub data Cut { top: Int, columns: List<Int> } where columns.size > 0

pub spec fn Cut.fits_width(self, fine_width: Int) -> Bool {
  every column in @columns { -fine_width <= column <= 0 }
}

// The columns of one row that both letters' ink reaches, and the one that the cut goes through.
data Touch { from: Int, to: Int, column: Int }

// Returns the cut through the stroke at the spot where two letters join. It's none if they share no
// fine row there, as when they only touch at a corner.
pub fn find_cut(first: Letter, second: Letter, spot: Spot) -> Cut? {
  // So each row of a bar that runs from the cut meets ink at both of its ends.
  claim if result is some(cut) {
    every i, at in cut.columns { both_reach(first, second, cut.top + i, at) }
  }

  claim if result is some(cut) {
    every at in cut.columns { first.shape.is_in_width(first.origin, at) }
  }

  // There's a cut if both letters reach the spot, on the row below it or the one above.
  claim {
    (x, y) = (first.shape.scale.first_cell(spot.x), first.shape.scale.first_cell(spot.y))
    if both_reach(first, second, y, x) or both_reach(first, second, y - 1, x) { result is not none }
  }

  scale = first.shape.scale
  (column, row) = (scale.first_cell(spot.x), scale.first_cell(spot.y))

  // The spot may be on the stroke's outline, and a flattened curve can miss it by half a cell.
  for start in [row, row - 1, row + 1, row - 2] {
    middle =
      next_touch(first, second, start, Touch { from: column, to: column, column }) else continue
    above = follow(first, second, start, middle, -1)
    below = follow(first, second, start, middle, 1)
    return Cut { top: start - above.size, columns: above.reversed() + [middle.column] + below }
  }

  none
}

// Returns a column for each row above or below this one, for as long as the letters go on touching.
fn follow(first: Letter, second: Letter, row: Int, start: Touch, direction: Int) -> List<Int> {
  claim every i, column in result { both_reach(first, second, row + direction * (i + 1), column) }

  bounds = first.shape.bounds else panic("a letter that touches another has ink")
  height = (bounds.bottom - bounds.top).ceil_div(first.shape.scale.cell())
  var columns = List<Int>(), touch = start
  for distance in 1..height {
    touch = next_touch(first, second, row + direction * distance, touch) else break
    columns.push(touch.column)
  }

  columns
}

// Returns where the letters touch on a row, as near as can be to where they last did. Ink that
// doesn't pass there is some other part of them, such as a tail that grazes a dot, and is left out.
fn next_touch(first: Letter, second: Letter, row: Int, last: Touch) -> Touch? {
  claim if result is some(touch) { both_reach(first, second, row, touch.column) }
  claim if last.from <= last.column <= last.to and both_reach(first, second, row, last.column) {
    result is not none
  }

  var best: Touch? = none
  others = second.shape.spans(second.origin, row)
  for a in first.shape.spans(first.origin, row) {
    for b in others {
      (from, to) = (max(a.start, b.start), min(a.end, b.end))

      // A seam that's nearly level goes on from one end of the last overlap, wherever the cut was.
      near = if to < last.from { last.from } else if from > last.to { last.to } else { last.column }
      if from > to or near < min(a.start, b.start) or near > max(a.end, b.end) { continue }
      column = last.column.clamp(from, to)
      distance = (column - last.column).abs()
      if best is some(other) and (other.column - last.column).abs() <= distance { continue }
      best = Touch { from, to, column }
    }
  }

  best
}
