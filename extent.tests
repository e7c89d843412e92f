// Tests of whole lines whose letters hang over.

import ./font { Entry, Exit, Form, Stretch }
import ./helpers {
  Scribble, Small, Upto3, chained, pair, rectangle, rows_of, scribble_steps, speck,
}
import ./outline { Scale, Spot, flatten }
import ./plain { is_inked, level }
import ./shape { Shape }
import ./spread { cracks_around }

// A letter that may hang over its neighbors on any side. Its points are corners of its outline.
data Sprawl {
  corners: [(Small, Small); 4],
  scribble: Scribble,
  width: Upto3,
  enters: Bool,
  exits: Bool,
}

type Sprawls = List<Sprawl> where it.size <= 5

// Whether any three of some corners make a triangle.
fn has_triangle(corners: [(Small, Small)]) -> Bool {
  corners.any(
    a => corners.any(b => corners.any(c => (b.0 - a.0) * (c.1 - a.1) != (c.0 - a.0) * (b.1 - a.1)))
  )
}

// A form that's tidied has no contour that lies on a straight line.
fn sprawl_form(sprawl: Sprawl, is_tidied: Bool = false) -> Form {
  (entry, exit) = (sprawl.corners[0], sprawl.corners[2])
  contours =
    (sprawl.scribble + [sprawl.corners]).filter(corners => has_triangle(corners) or not is_tidied)
  Form {
    outline: contours.flat_map(corners => scribble_steps([corners]))
      + speck(entry.0, entry.1)
      + speck(exit.0, exit.1),
    width: u16(sprawl.width),
    entry: if sprawl.enters { Entry { x: entry.0, y: entry.1 } } else { none },
    exit: if sprawl.exits { Exit { x: exit.0, y: exit.1 } } else { none },
  }
}

// Returns each form's origin in font units, if the first one's right side is at x = 0.
fn plain_origins(forms: [Form]) -> List<(Int, Int)> {
  var origins = List.filled(forms.size, (0, 0))
  for i in reverse 1..forms.size {
    (x, y) = origins[i]
    origins[i - 1] = if forms[i - 1].exit is some(exit) and forms[i].entry is some(entry) {
      (x + entry.x - exit.x, y + entry.y - exit.y)
    } else {
      (x + forms[i].width, 0)
    }
  }

  origins.map(((x, y)) => (x - origins[0].0 - forms[0].width, y))
}

test "a line of letters that hang over has all of their ink" (sprawls: Sprawls) {
  set_time_limit(120s)

  // A font unit is 32 ticks, and a cell is 26.
  scale = Scale { units_per_em: 13, pixels_per_em: 1 }
  forms = sprawls.map(sprawl => sprawl_form(sprawl))
  line = chained(forms, 13, 1).line()
  outlines = sprawls.map(sprawl => flatten(sprawl_form(sprawl, is_tidied: true).outline, scale))
  origins = plain_origins(forms)

  // The line runs leftward to its last form's origin, and takes in each side that isn't level.
  var ends: List<Int> = [0, 32 * min(0, origins.last()?.0 else 0)]
  for i, sides in outlines {
    for side in sides.filter(side => side.from.y != side.to.y) {
      ends.extend([side.from.x, side.to.x].map(x => x + 32 * origins[i].0))
    }
  }

  columns = ends.map(x => (x + 12).floor_div(26))
  (left, right) = (columns.min() else 0, columns.max() else 0)
  expect line.fine_width == right - left

  // The pixels all around the picture are compared too, in case any ink was cut off.
  spots = origins.map(((x, y)) => Spot {
    x: 32 * x + 26 * (16 * line.width - right),
    y: 26 * 16 * line.baseline - 32 * y,
  })

  // Each join closes its cracks, which have tests of their own.
  letters = List.filled_by(forms.size, i => Letter {
    shape: Frozen.of(Shape.new(outlines[i], scale)),
    origin: spots[i],
  })

  cracks = List.filled_by(forms.size, i => i).flat_map(i => {
    exit = forms[i].exit else return []
    if forms.get(i + 1)?.entry is none { return [] }
    spot = Spot { x: spots[i].x + 32 * exit.x, y: spots[i].y - 32 * exit.y }
    cracks_around(letters[i], letters[i + 1], spot)
  })

  rows = rows_of(line)
  for row in -1..=line.height {
    for column in -1..=line.width {
      expect (rows.get(row)?.get(column) else 0) == level(column, row, (across, down) => {
        for i, sides in outlines {
          if is_inked(sides, scale, spots[i], across, down) { return true }
        }

        cracks.any(crack => crack.row == down and crack.span.start <= across < crack.span.end)
      })
    }
  }
}

test "a short line can be narrower than the natural one, if its letters hang over each other" {
  stroke = rectangle(0, 0, 40, 10)
  exit = Exit { x: 0, y: 5, stretch: Stretch { rank: 0, limit: 10 } }
  chain = pair(stroke + rectangle(-60, 20, 10, 24), stroke + rectangle(30, -10, 100, -6), 40, exit)
  expect chain.line().width == 120
  expect chain.justify(120) is :exact(_)
  expect chain.justify(121) is :short(line, 176) and line.width == 110
}
