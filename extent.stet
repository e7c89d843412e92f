// Measures a line once its joins are lengthened.
//
// A line doesn't always grow by what's added to it. If a letter hangs over an end from further in,
// then lengthening a join between them only takes up that overhang.

import ./letter { Letter }
import ./span { Span }

// Whether the columns from `left` up to `right` hold a line that has `lengths[i]` cells after each
// letter i. Its `body` is the room that its forms take up with nothing added.
pub spec fn holds_line(
  left: Int,
  right: Int,
  body: Span,
  letters: [Letter],
  marks: [List<Letter>],
  lengths: [Int],
) -> Bool {
  left <= body.start - lengths.sum() and body.end <= right and every i, letter in letters {
    holds_letter(left + lengths[..i].sum(), right + lengths[..i].sum(), letter, marks[i])
  }
}

// Whether the columns from `left` up to `right` hold the ink of a letter and its marks.
pub spec fn holds_letter(left: Int, right: Int, letter: Letter, marks: [Letter]) -> Bool {
  letter.is_within(left, right) and every mark in marks { mark.is_within(left, right) }
}

// Whether these are the fewest columns that hold such a line.
pub spec fn is_extent(
  ends: Span,
  body: Span,
  letters: [Letter],
  marks: [List<Letter>],
  lengths: [Int],
) -> Bool {
  holds_line(ends.start, ends.end, body, letters, marks, lengths) and every left: Int, right: Int {
    if holds_line(left, right, body, letters, marks, lengths) {
      left <= ends.start and ends.end <= right
    }
  }
}

pub fn extent(body: Span, letters: [Letter], marks: [List<Letter>], lengths: [Int]) -> Span {
  require lengths.size == letters.size and marks.size == letters.size
  claim is_extent(result, body, letters, marks, lengths)

  var ends = Span { start: body.start - lengths.sum(), end: body.end }, shift = 0
  for i, letter in letters {
    invariant shift == lengths[..i].sum()
    invariant every j in 0..i {
      holds_letter(
        ends.start + lengths[..j].sum(),
        ends.end + lengths[..j].sum(),
        letters[j],
        marks[j],
      )
    }

    ends = around_letter(ends, letter, marks[i], shift)
    shift += lengths[i]
  }

  ends
}

// Returns the fewest columns that hold these, and also a letter and its marks once they're moved
// left by `shift` cells.
fn around_letter(ends: Span, letter: Letter, marks: [Letter], shift: Int) -> Span {
  claim result.holds(ends) and holds_letter(result.start + shift, result.end + shift, letter, marks)
  claim every left: Int, right: Int {
    if left <= ends.start
        and ends.end <= right
        and holds_letter(left + shift, right + shift, letter, marks) {
      left <= result.start and result.end <= right
    }
  }

  var wider = widened(ends, letter, shift)
  for mark in marks { wider = widened(wider, mark, shift) }
  wider
}

fn widened(ends: Span, letter: Letter, shift: Int) -> Span {
  ink = letter.shape.bounds else return ends
  scale = letter.shape.scale
  Span {
    start: min(ends.start, scale.first_cell(letter.origin.x + ink.left) - shift),
    end: max(ends.end, scale.first_cell(letter.origin.x + ink.right) - shift),
  }
}

// A line widens by no more than is added to it.
pub proof fn grows_by_at_most_added(
  left: Int,
  right: Int,
  body: Span,
  letters: [Letter],
  marks: [List<Letter>],
  lengths: [Int],
) {
  require lengths.size == letters.size and every cells in lengths { cells >= 0 }
  require left <= body.start and body.end <= right
  require marks.size == letters.size
    and every i, letter in letters { holds_letter(left, right, letter, marks[i]) }
  claim holds_line(left - lengths.sum(), right, body, letters, marks, lengths)
}

// Adding one more cell at a join widens a line by no more than that.
pub proof fn grows_by_a_cell(
  narrow: Span,
  wide: Span,
  body: Span,
  letters: [Letter],
  marks: [List<Letter>],
  fewer: [Int],
  more: [Int],
) {
  require fewer.size == letters.size
    and marks.size == letters.size
    and is_nowhere_longer(fewer, more)
  require more.sum() <= fewer.sum() + 1
  require is_extent(narrow, body, letters, marks, fewer)
    and is_extent(wide, body, letters, marks, more)
  claim narrow.start - 1 <= wide.start and wide.end <= narrow.end

  compare_sums(fewer, more)
  prove holds_line(narrow.start - 1, narrow.end, body, letters, marks, more)
  prove holds_line(wide.start, narrow.end, body, letters, marks, more)
}

pub spec fn is_nowhere_longer(fewer: [Int], more: [Int]) -> Bool {
  fewer.size == more.size and every i in 0..fewer.size { fewer[i] <= more[i] }
}

// No join grows by more than they all do, and nor do the first few.
proof fn compare_sums(fewer: [Int], more: [Int]) {
  require is_nowhere_longer(fewer, more)

  spec growth = more.sum() - fewer.sum()
  claim every i in 0..fewer.size { more[i] - fewer[i] <= growth }
  claim every i in 0..=fewer.size { 0 <= more[..i].sum() - fewer[..i].sum() <= growth }

  if fewer.size > 0 {
    compare_sums(fewer[..fewer.size - 1], more[..fewer.size - 1])
  }
}
