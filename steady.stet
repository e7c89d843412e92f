// Finds the rows that a search for cracks can pass over, since nothing changes on them. Every join
// is searched, and one can be a billion fine rows tall.

import ./letter { Letter }
import ./outline { Scale }
import ./shape { Edge }
import ./span { Rows, Span, merged }

// It's quicker to look at fewer rows than this than to show that they're alike.
const min_rows = 4

// Returns a number of rows, just above or below this one, on which two letters have the same spans
// in the same order. Ends that meet here still meet there, and any others stay further apart than
// two of them move in a row.
pub fn steady_rows(first: Letter, second: Letter, row: Int, direction: Int) -> Int {
  var count = min(
    first.shape.rows_to_corner(first.origin, row, direction),
    second.shape.rows_to_corner(second.origin, row, direction),
  )

  if count < min_rows { return 0 }
  scale = first.shape.scale
  var edges = first.shape.edges_on(first.origin, row) + second.shape.edges_on(second.origin, row)
  edges.sort_by(edge => column_on(edge, row, scale))
  if not are_apart(edges, row, scale) { return 0 }

  // Edges are straight, so those that are apart on two rows are apart between them too.
  while not are_apart(edges, row + direction * count, scale) { count /= 2 }
  count
}

// Whether each edge is well to the right of the one before it, or else on the very same line.
fn are_apart(edges: [Edge], row: Int, scale: Scale) -> Bool {
  var step = 0
  for edge in edges { step = max(step, edge.slope.abs() + 1) }
  for i in 1..edges.size {
    (left, right) = (edges[i - 1], edges[i])
    distance = column_on(right, row, scale) - column_on(left, row, scale)
    if distance < 2 * step + 2 and not are_in_line(left, right) { return false }
  }

  true
}

fn are_in_line(a: Edge, b: Edge) -> Bool {
  i128(a.run) * b.drop == i128(b.run) * a.drop
    and i128(b.x - a.x) * a.drop == i128(b.top - a.top) * a.run
}

fn column_on(edge: Edge, row: Int, scale: Scale) -> Int {
  scale.first_cell(edge.x_at(scale.center(row)))
}

// Some columns, and the rows on which either letter's ink changes in them.
pub type Strip { pub readonly columns: Span, changes: List<Rows> }

pub fn Strip.new(first: Letter, second: Letter, columns: Span) -> Strip {
  changes =
    first.shape.changes_in(first.origin, columns) + second.shape.changes_in(second.origin, columns)
  Strip { columns, changes: merged(changes) }
}

// Returns a number of rows, just above or below this one, on which each letter has the same ink in
// the strip, whatever it has elsewhere.
pub fn Strip.steady_rows(self, row: Int, direction: Int) -> Int {
  at = @changes.partition_point(change => change.end <= row)
  below = @changes.get(at) else return 0
  above = @changes.get(at - 1) else return 0
  if below.start <= row {
    0
  } else if direction < 0 {
    row - above.end
  } else {
    below.start - 1 - row
  }
}
