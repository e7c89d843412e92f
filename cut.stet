// Finds where two joined letters touch, which is where their join is pulled apart to lengthen it.
//
// The gap is filled on just the fine rows where the letters touch. So the added stroke has the
// join's own thickness, whether the letters overlap or meet along an upright, a slant or a curve.

import ./crack { cracks_on }
import ./letter { Letter, both_reach }
import ./outline { Spot }
import ./ribbon { Ribbon }
import ./row { Row, rows_beside }
import ./span { Span, reach }

// Whether a seam runs from the second letter's ink, on its left, to the first one's.
spec fn is_between(first: Letter, second: Letter, row: Int, seam: Span) -> Bool {
  second.reaches(row, seam.start) and first.reaches(row, seam.end)
}

// A way across a stroke. For each fine row from `top` down, it has the seam where one letter gives
// way to the other. A seam starts in the second letter's ink and ends in the first one's, so a bar
// from it meets both. It may end before it starts, if the first letter is on the left of a crack.
pub data Cut { top: Int, seams: List<Span> } where seams.size > 0

pub spec fn Cut.has_row(self, row: Int) -> Bool { @top <= row < @top + @seams.size }

// Whether each seam starts within the second letter's width, and ends within the first one's.
pub spec fn Cut.is_in_letters(self, first: Letter, second: Letter) -> Bool {
  every seam in @seams {
    second.shape.is_in_width(second.origin, seam.start)
      and first.shape.is_in_width(first.origin, seam.end)
  }
}

// Returns the bar that covers a cut's seams, and runs leftward from them for `length` cells.
pub fn Cut.bar(self, length: Int) -> Ribbon {
  claim @has_bar(result, length)

  spans = @seams.map(seam => Span { start: seam.start - length, end: seam.end })
  Ribbon { top: @top, spans }
}

// Whether a bar has just a cut's rows, and is `length` cells longer on the left of each.
pub spec fn Cut.has_bar(self, bar: Ribbon, length: Int) -> Bool {
  bar.top == @top and bar.spans.size == @seams.size and every i, seam in @seams {
    bar.spans[i].start == seam.start - length and bar.spans[i].end == seam.end
  }
}

// The columns of a row where the letters meet, and the unbroken ink that's around them. They meet
// where a span of each overlaps or just touches the other, or else across a crack.
data Meeting { from: Int, to: Int, ink: Span }

// Where the letters meet on one row, the column there that the cut follows, and the seam around it.
data Touch { from: Int, to: Int, column: Int, seam: Span }

fn touch_at(column: Int) -> Touch {
  Touch { from: column, to: column, column, seam: Span { start: column, end: column } }
}

// Returns the cut through the stroke at the spot where two letters join. It's none if they share no
// fine row there, as when they only touch at a corner.
pub fn find_cut(first: Letter, second: Letter, spot: Spot) -> Cut? {
  // So each row of a bar that runs from the cut meets ink at both of its ends.
  claim if result is some(cut) {
    every i, seam in cut.seams { is_between(first, second, cut.top + i, seam) }
  }

  claim if result is some(cut) { cut.is_in_letters(first, second) }

  // There's a cut if both letters reach the spot, on the row below it or the one above.
  claim {
    (x, y) = (first.shape.scale.first_cell(spot.x), first.shape.scale.first_cell(spot.y))
    if both_reach(first, second, y, x) or both_reach(first, second, y - 1, x) { result is not none }
  }

  (row, middle) = try first_touch(first, second, spot)
  above = follow(first, second, row, middle, -1)
  below = follow(first, second, row, middle, 1)
  Cut { top: row - above.size, seams: above.reversed() + [middle.seam] + below }
}

// Returns where the letters touch at the spot where they join, and on which row.
fn first_touch(first: Letter, second: Letter, spot: Spot) -> (Int, Touch)? {
  claim if result is some((start, touch)) { is_between(first, second, start, touch.seam) }

  scale = first.shape.scale
  point = touch_at(scale.first_cell(spot.x))
  for (below, above) in rows_beside(spot, scale) {
    if next_touch(first, second, below, point) is some(touch) { return (below, touch) }
    if next_touch(first, second, above, point) is some(touch) { return (above, touch) }
  }

  none
}

// Returns a seam for each row above or below this one, for as long as the letters go on touching.
fn follow(first: Letter, second: Letter, row: Int, start: Touch, direction: Int) -> List<Span> {
  claim every i, seam in result { is_between(first, second, row + direction * (i + 1), seam) }

  bounds = first.shape.bounds else panic("a letter that touches another has ink")
  height = (bounds.bottom - bounds.top).ceil_div(first.shape.scale.cell())
  var seams = List<Span>(), touch = start
  for distance in 1..height {
    touch = next_touch(first, second, row + direction * distance, touch) else break
    seams.push(touch.seam)
  }

  seams
}

// Returns where the letters touch on a row, as near as can be to where they last did. Ink that
// doesn't pass there is some other part of them, such as a tail that grazes a dot, and is left out.
fn next_touch(first: Letter, second: Letter, row: Int, last: Touch) -> Touch? {
  claim if result is some(touch) { is_between(first, second, row, touch.seam) }
  claim if last.from <= last.column <= last.to and both_reach(first, second, row, last.column) {
    result is not none
  }

  ink = Row.new(first, second, row)
  overlaps = overlaps_on(ink)
  direct = last.nearest(overlaps).map(overlap => {
    column = last.column_in(overlap)
    Touch { from: overlap.from, to: overlap.to, column, seam: seam_around(column, overlaps) }
  })

  // On most rows, each letter has one span. If those touch, there's no gap between the letters, so
  // it's a waste of time to look for a crack.
  if direct is not none and ink.firsts.size == 1 and ink.seconds.size == 1 { return direct }
  across_cracks(ink, overlaps, last) else direct
}

// Returns the meeting on the next row that's nearest to a touch, of those that it goes on to. The
// earliest wins a tie.
fn Touch.nearest(self, meetings: [Meeting]) -> Meeting? {
  claim if result is some(found) { meetings.has(found) }
  claim every meeting in meetings {
    if @goes_on_to(meeting) { result is not none }
  }

  var best: Meeting? = none
  for meeting in meetings {
    if not @goes_on_to(meeting) { continue }
    if best is some(other) and @distance_to(other) <= @distance_to(meeting) { continue }
    best = meeting
  }

  best
}

// Whether a meeting on the next row has ink where the letters touch on this one.
fn Touch.goes_on_to(self, next: Meeting) -> Bool {
  // A seam that's nearly level goes on from one end of the last overlap, wherever the cut was.
  near = if next.to < @from { @from } else if next.from > @to { @to } else { @column }
  next.ink.start <= near <= next.ink.end
}

// Returns the column of a meeting that's nearest to the one that a touch has.
fn Touch.column_in(self, next: Meeting) -> Int { @column.clamp(next.from, next.to) }

fn Touch.distance_to(self, next: Meeting) -> Int { (@column_in(next) - @column).abs() }

// Returns where the letters touch on a row if its cracks count as ink, or none if that isn't in a
// run that has a crack. Flattening can leave cracks, if the letters give the same curve by
// different steps.
fn across_cracks(row: Row, overlaps: [Meeting], last: Touch) -> Touch? {
  claim if result is some(touch) {
    reach(row.seconds, touch.seam.start) and reach(row.firsts, touch.seam.end)
  }

  cracks = cracks_on(row)
  if cracks.is_empty() { return none }
  cracked = row.runs(cracks).filter(run => cracks.any(crack => run.holds(crack)))
  places = overlaps.map(overlap => Span { start: overlap.from, end: overlap.to })
    + cracks.filter(crack => row.is_between_letters(crack))

  // An overlap in one of those runs now has all of that run's ink around it.
  var meetings = copy overlaps
  for ink in cracked {
    for place in places {
      if ink.holds(place) {
        meetings.push(Meeting { from: place.start, to: place.end, ink })
      }
    }
  }

  found = try last.nearest(meetings)
  run = try cracked.first_where(run => run.holds(found.ink))
  Touch {
    from: found.from,
    to: found.to,
    column: last.column_in(found),
    seam: try row.seam_in(run),
  }
}

// Returns each place on a row where the letters overlap or just meet, from left to right.
fn overlaps_on(row: Row) -> List<Meeting> {
  claim every overlap in result {
    overlap.ink.start <= overlap.from <= overlap.to <= overlap.ink.end
      and every column in overlap.from..=overlap.to {
        reach(row.firsts, column) and reach(row.seconds, column)
      }
  }

  claim every column: Int {
    if reach(row.firsts, column) and reach(row.seconds, column) { is_in_overlap(column, result) }
  }

  var overlaps = List<Meeting>()
  for a in row.firsts {
    for b in row.seconds {
      (from, to) = (max(a.start, b.start), min(a.end, b.end))
      ink = Span { start: min(a.start, b.start), end: max(a.end, b.end) }
      if from <= to { overlaps.push(Meeting { from, to, ink }) }
    }
  }

  overlaps
}

spec fn is_in_overlap(column: Int, overlaps: [Meeting]) -> Bool {
  any overlap in overlaps { overlap.from <= column <= overlap.to }
}

// Widens a column to reach each overlap in the same unbroken run of ink. Pulling the letters apart
// would leave a hole at any that it missed.
fn seam_around(column: Int, overlaps: [Meeting]) -> Span {
  proved require every overlap in overlaps { overlap.from <= overlap.to }
  proved require is_in_overlap(column, overlaps)
  claim result.start <= column <= result.end
  claim is_in_overlap(result.start, overlaps) and is_in_overlap(result.end, overlaps)

  var start = column, end = column
  for overlap in overlaps {
    if overlap.ink.start <= end { end = max(end, overlap.from) }
  }

  for overlap in reverse overlaps {
    if overlap.ink.end >= start { start = min(start, overlap.to) }
  }

  Span { start, end }
}
