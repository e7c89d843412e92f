// A form that has been placed in a line.

import ./outline { Spot }
import ./shape { Shape }
import ./span { Span, reach }

// A letter's form, or a vowel mark's. Its origin is in ticks from the right end of the baseline.
pub data Letter { shape: Frozen<Shape>, origin: Spot }

pub fn Letter.moved(self, way: Spot) -> Letter {
  Letter { shape: @shape, origin: Spot { x: @origin.x + way.x, y: @origin.y + way.y } }
}

// Returns the cells that a letter inks on a fine row, from left to right.
pub fn Letter.spans(self, row: Int) -> List<Span> { @shape.spans(@origin, row) }

// Returns the columns that a letter's bounds take, or none if it has no ink.
pub fn Letter.columns(self) -> Span? { @shape.columns(@origin) }

// Whether a letter's ink is within the columns from `left` up to `right`.
pub spec fn Letter.is_within(self, left: Int, right: Int) -> Bool {
  ink = @shape.bounds else return true
  @shape.scale.is_within(@origin.x + ink.left, @origin.x + ink.right, left, right)
}

// Whether a column of a fine row is in a letter's ink, or just past its end.
pub spec fn Letter.reaches(self, row: Int, column: Int) -> Bool {
  Int.min_value() <= row <= Int.max_value()
    and @shape.spans(@origin, row) returns _
    and reach(@shape.spans(@origin, row), column)
}

pub spec fn both_reach(first: Letter, second: Letter, row: Int, column: Int) -> Bool {
  first.reaches(row, column) and second.reaches(row, column)
}

// Whether a column is within either letter's width, once the second has moved left by `length`.
pub spec fn is_in_either(first: Letter, second: Letter, length: Int, column: Int) -> Bool {
  first.shape.is_in_width(first.origin, column)
    or second.shape.is_in_width(second.origin, column + length)
}

// Whether both ends of a span are.
pub spec fn is_amid(first: Letter, second: Letter, length: Int, span: Span) -> Bool {
  is_in_either(first, second, length, span.start) and is_in_either(first, second, length, span.end)
}
