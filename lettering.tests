// Tests of whole lines, from forms to pixels.

import ./crack { cracks_around }
import ./helpers {
  Scribble, Small, Upto3, Upto40, chained, line_of, polygon, rectangle, rows_of, scribble_steps,
}
import ./join { Letter }
import ./outline { Scale, Side, Spot, flatten }
import ./plain { is_inked, level }
import ./shape { Shape }

// A stroke on the baseline, 30 units long and 4 thick, and a scribble that stays clear above it.
data Sample { scribble: Scribble, enters: Bool, exits: Bool, rank: Upto3?, limit: Upto40 }

type Samples = List<Sample> where it.size <= 4

fn sample_form(sample: Sample) -> Form {
  raised = scribble_steps(sample.scribble).map(step => match step {
    :move(x, y) => Step.move(x + 15, y + 18)
    :line(x, y) => Step.line(x + 15, y + 18)
    else => step
  })

  stretch = sample.rank.map(rank => Stretch { rank: u16(rank), limit: u32(sample.limit) })
  Form {
    outline: rectangle(0, 0, 30, 4) + raised,
    width: 30,
    entry: if sample.enters { Entry { x: 30, y: 2 } } else { none },
    exit: if sample.exits { Exit { x: 0, y: 2, stretch } } else { none },
  }
}

// Hands out spare cells one at a time, and returns how many go after each letter.
fn plain_lengths(samples: Samples, spare: Int, scale: Scale) -> List<Int> {
  var lengths = List.filled(samples.size, 0)
  for _ in 0..spare {
    open = List.filled_by(samples.size, i => i).filter(i => {
      is_joined = samples[i].exits and samples.get(i + 1)?.enters == true
      has_room =
        (lengths[i] + 1) * scale.units_per_em <= samples[i].limit * scale.pixels_per_em * 16
      is_joined and samples[i].rank is not none and has_room
    })

    if open.min_by(i => (samples[i].rank else 0, lengths[i], i)) is some(i) { lengths[i] += 1 }
  }

  lengths
}

type Columns = Int where 0 <= it <= 16

test "a justified line agrees with the plain picture" (samples: Samples, width: Columns) {
  set_time_limit(120s)
  scale = Scale { units_per_em: 31, pixels_per_em: 2 }
  forms = samples.map(sample => sample_form(sample))
  chain = chained(forms, 31, 2)
  natural = (2 * samples.size * 30 * 32 + 31) / 62
  lengths = plain_lengths(samples, 16 * width - natural, scale)
  miss = 16 * width - natural - lengths.sum()
  fit = chain.justify(width)
  match fit {
    :exact(_) => expect miss == 0
    :short(_, cells) => expect miss > 0 and cells == miss
    :over(_, cells) => expect miss < 0 and cells == -miss
  }

  line = line_of(fit)
  expect line.width == (natural + lengths.sum()).ceil_div(16)

  // Each letter, and the stroke that follows it, in ticks from the picture's top left corner.
  var pieces = List<(List<Side>, Spot)>(), x = line.width * 16 * 62
  y = line.baseline * 16 * 62
  for i, form in forms {
    x -= 30 * 64
    pieces.push((flatten(form.outline, scale), Spot { x, y }))
    added = lengths[i] * 62
    x -= added
    uprights = [
      Side { from: Spot { x: 0, y: 0 }, to: Spot { x: 0, y: -4 * 64 } },
      Side { from: Spot { x: added, y: -4 * 64 }, to: Spot { x: added, y: 0 } },
    ]

    pieces.push((uprights, Spot { x, y }))
  }

  // The rows just outside the picture are compared too, in case any ink was cut off.
  rows = rows_of(line)
  for row in -1..=line.height {
    for column in 0..line.width {
      expect (rows.get(row)?.get(column) else 0) == level(column, row, (across, down) => {
        pieces.any(((sides, origin)) => is_inked(sides, scale, origin, across, down))
      })
    }
  }
}

// Puts ink at a point, with a small triangle that's wound too often for other contours to cancel.
fn speck(x: Int, y: Int) -> List<Step> {
  (across, up) = (if x > 0 { -1 } else { 1 }, if y > 0 { -1 } else { 1 })
  polygon([(x, y), (x + across, y), (x, y + up)]).repeat(8)
}

// A letter that may hang over its neighbors on any side. Its points are corners of its outline.
data Sprawl {
  corners: [(Small, Small); 4],
  scribble: Scribble,
  width: Upto3,
  enters: Bool,
  exits: Bool,
}

type Sprawls = List<Sprawl> where it.size <= 5

// Whether any three of some corners make a triangle.
fn has_triangle(corners: [(Small, Small)]) -> Bool {
  corners.any(
    a => corners.any(b => corners.any(c => (b.0 - a.0) * (c.1 - a.1) != (c.0 - a.0) * (b.1 - a.1)))
  )
}

// A form that's tidied has no contour that lies on a straight line.
fn sprawl_form(sprawl: Sprawl, is_tidied: Bool = false) -> Form {
  (entry, exit) = (sprawl.corners[0], sprawl.corners[2])
  contours =
    (sprawl.scribble + [sprawl.corners]).filter(corners => has_triangle(corners) or not is_tidied)
  Form {
    outline: contours.flat_map(corners => scribble_steps([corners]))
      + speck(entry.0, entry.1)
      + speck(exit.0, exit.1),
    width: u16(sprawl.width),
    entry: if sprawl.enters { Entry { x: entry.0, y: entry.1 } } else { none },
    exit: if sprawl.exits { Exit { x: exit.0, y: exit.1 } } else { none },
  }
}

// Returns each form's origin in font units, if the first one's right side is at x = 0.
fn plain_origins(forms: [Form]) -> List<(Int, Int)> {
  var origins = List.filled(forms.size, (0, 0))
  for i in reverse 1..forms.size {
    (x, y) = origins[i]
    origins[i - 1] = if forms[i - 1].exit is some(exit) and forms[i].entry is some(entry) {
      (x + entry.x - exit.x, y + entry.y - exit.y)
    } else {
      (x + forms[i].width, 0)
    }
  }

  origins.map(((x, y)) => (x - origins[0].0 - forms[0].width, y))
}

test "a line of letters that hang over has all of their ink" (sprawls: Sprawls) {
  set_time_limit(120s)

  // A font unit is 32 ticks, and a cell is 26.
  scale = Scale { units_per_em: 13, pixels_per_em: 1 }
  forms = sprawls.map(sprawl => sprawl_form(sprawl))
  line = chained(forms, 13, 1).line()
  outlines = sprawls.map(sprawl => flatten(sprawl_form(sprawl, is_tidied: true).outline, scale))
  origins = plain_origins(forms)

  // The line runs leftward to its last form's origin, and takes in each side that isn't level.
  var ends: List<Int> = [0, 32 * min(0, origins.last()?.0 else 0)]
  for i, sides in outlines {
    for side in sides.filter(side => side.from.y != side.to.y) {
      ends.extend([side.from.x, side.to.x].map(x => x + 32 * origins[i].0))
    }
  }

  columns = ends.map(x => (x + 12).floor_div(26))
  (left, right) = (columns.min() else 0, columns.max() else 0)
  expect line.fine_width == right - left

  // The pixels all around the picture are compared too, in case any ink was cut off.
  spots = origins.map(((x, y)) => Spot {
    x: 32 * x + 26 * (16 * line.width - right),
    y: 26 * 16 * line.baseline - 32 * y,
  })

  // Each join closes its cracks, which have tests of their own.
  letters = List.filled_by(forms.size, i => Letter {
    shape: Frozen.of(Shape.new(outlines[i], scale)),
    origin: spots[i],
  })

  cracks = List.filled_by(forms.size, i => i).flat_map(i => {
    exit = forms[i].exit else return []
    if forms.get(i + 1)?.entry is none { return [] }
    spot = Spot { x: spots[i].x + 32 * exit.x, y: spots[i].y - 32 * exit.y }
    cracks_around(letters[i], letters[i + 1], spot)
  })

  rows = rows_of(line)
  for row in -1..=line.height {
    for column in -1..=line.width {
      expect (rows.get(row)?.get(column) else 0) == level(column, row, (across, down) => {
        for i, sides in outlines {
          if is_inked(sides, scale, spots[i], across, down) { return true }
        }

        cracks.any(crack => crack.row == down and crack.seam.start <= across < crack.seam.end)
      })
    }
  }
}

type AnyForms = List<Form> where it.size <= 3

// Turns an exit's strokes the right way up, and if it has any, adds one that holds its point.
fn with_good_strokes(exit: Exit) -> Exit {
  var strokes = exit.strokes.filter(stroke => stroke.bottom != stroke.top).map(stroke => Stroke {
    bottom: min(stroke.bottom, stroke.top),
    top: max(stroke.bottom, stroke.top),
  })

  if not strokes.is_empty() {
    strokes.push(Stroke { bottom: min(exit.y, 0), top: max(exit.y, 99) })
  }

  Exit { ..exit, strokes }
}

test "any forms that are accepted can be justified and drawn" (
  forms: AnyForms,
  size: PixelsPerEm,
  width: Width,
  y: u16,
) {
  set_time_limit(120s)

  // Few generated points are on the ink, so each form gets a stroke that runs between its points.
  joined = forms.map(form => {
    (entry, exit) = (form.entry else Entry { x: 0, y: 0 }, form.exit else Exit { x: 0, y: 0 })
    stroke: List<Step> = [:move(entry.x, entry.y), :line(exit.x, exit.y), :line(exit.x, 99)]
    Form {
      ..form,
      outline: form.outline + stroke + speck(entry.x, entry.y) + speck(exit.x, exit.y),
      exit: form.exit.map(given => with_good_strokes(given)),
    }
  })

  chain = chained(joined, 16_384, size)
  line = line_of(chain.justify(width))
  expect line.fine_width <= max(chain.fine_width, 16 * width)
  var painter = line.painter(), pixels = [u8(0); 200]
  painter.draw_row(each(0, line.width - 200), Int(y) % (line.height + 1), edit pixels)
}

test "the longest edges at the largest scale are drawn exactly" {
  (low, high) = (-32_768, 32_767)
  upper: List<Step> = [:move(low, low), :line(high, high), :line(low, high)]
  lower: List<Step> = [:move(low, low), :line(high, high), :line(high, low)]
  forms = [
    Form { outline: lower, width: 0, exit: Exit { x: 0, y: 0 } },
    Form { outline: upper, width: 0, entry: Entry { x: 0, y: 0 } },
  ]

  line = Chain.new(Font.new(forms, 1, 1024), [0, 1]).line()
  expect line.width == 65_535 * 1024 and line.height == line.width
  var painter = line.painter(), pixels = [u8(0); 200]
  y = each(100, line.height / 2, line.height - 101)
  painter.draw_row(line.width - y - 100, y, edit pixels)
  expect pixels.all(pixel => pixel == 255)
}

test "a line can be as wide as the widest width" {
  stretch = Stretch { rank: 65_535 }
  (entry, exit) = (Entry { x: 1, y: 0 }, Exit { x: 0, y: 0, stretch })
  font = Font.new([Form { outline: rectangle(0, 0, 1, 1), width: 1, entry, exit }], 1, 1)
  :exact(line) = Chain.new(font, [0, 0]).justify(1 << 31) else panic("there's no limit")
  var painter = line.painter(), pixels = [u8(0); 3]
  painter.draw_row(-1, 0, edit pixels)
  expect pixels == [0, 255, 255]
  painter.draw_row((1 << 31) - 2, 0, edit pixels)
  expect pixels == [255, 255, 0]
}
