// Tests of whole lines, from forms to pixels.

import ./crack { cracks_around }
import ./helpers {
  Lean, Scribble, Small, Split, Tracing, Upto3, Upto40, chained, curved_seam, expect_solid, line_of,
  permitted, polygon, rectangle, rows_of, scribble_steps, split_stroke, winding_seam,
}
import ./join { Letter }
import ./outline { Scale, Side, Spot, flatten }
import ./plain { is_inked, level }
import ./shape { Shape }

// How the two ends of a stroke are shaped where they meet.
data Seam { lean: Lean, bulge: Lean, overlap: Upto3 }

// A piece of a level stroke. It's drawn at any height in its own form, and either way round.
data Segment { length: Upto40, lift: Lean, is_reversed: Bool, left: Seam }

type Segments = List<Segment> where 2 <= it.size <= 4

const square = Seam { lean: 0, bulge: 0, overlap: 0 }

// Each seam is one curve that starts at the join point, on the bottom of the stroke.
fn stroke_forms(segments: Segments, thickness: Int) -> List<Form> {
  List.filled_by(segments.size, i => {
    Segment { length, lift, is_reversed, .. } = segments[i]
    is_last = i == segments.size - 1
    left = if is_last { square } else { segments[i].left }
    right = if i == 0 { square } else { segments[i - 1].left }
    (width, low) = (length + 70, if is_last { 0 } else { Int(lift) })
    (middle, high, end) = (low + thickness / 2, low + thickness, width + right.overlap)
    outline: List<Step> = if is_reversed {
      [
        :move(0, low),
        :quad(left.bulge, middle, left.lean, high),
        :line(end + right.lean, high),
        :quad(end + right.bulge, middle, end, low),
      ]
    } else {
      [
        :move(end, low),
        :quad(end + right.bulge, middle, end + right.lean, high),
        :line(left.lean, high),
        :quad(left.bulge, middle, 0, low),
      ]
    }

    exit = Exit { x: 0, y: low, stretch: Stretch { rank: 0 } }
    Form { outline, width: u16(width), entry: Entry { x: width, y: low }, exit }
  })
}

test "a stroke in pieces looks like one that was drawn whole" (
  segments: Segments,
  thickness: Upto40,
  size: Upto40,
  odd: Upto40,
  spare: u8,
) {
  (units_per_em, pixels_per_em) = (100 + odd, 5 + size)
  font = Font.new(stroke_forms(segments, thickness + 4), units_per_em, pixels_per_em)
  chain = Chain.new(font, List.filled_by(segments.size, i => i))
  natural = chain.line()
  fit = chain.justify(natural.width + spare)
  expect fit is :exact(_) and line_of(fit).width == natural.width + spare

  whole = Form { outline: rectangle(0, 0, 200, thickness + 4), width: 200 }
  solid = rows_of(Chain.new(Font.new([whole], units_per_em, pixels_per_em), [0]).line())
  expect rows_of(line_of(fit)) == solid.map(row => List.filled(natural.width + spare, row[1]))

  // A line that isn't justified may only cover part of its first pixel.
  unjustified = rows_of(natural).map(row => copy row[1..])
  expect unjustified == solid.map(row => List.filled(natural.width - 1, row[1]))
}

test "a seam that's shaped like an S leaves no hole when it's lengthened" {
  seam = [Step.cubic(100, 900, 500, -500, 600, 400)]
  expect_solid(split_stroke(seam, seam, 400), 10, 10)
}

test "a seam that's shaped like an S is solid if one letter gives it in two halves" {
  (whole, halves) = winding_seam(11, 50, 13)
  spare = each(0, 10)
  for size in 4..=20 { expect_solid(split_stroke(halves, whole, 400), size, spare) }
}

test "a seam is followed past the tip of a hook that falls short of its notch" {
  (whole, halves) = winding_seam(0, 2, 0)
  expect_solid(split_stroke(whole, halves, 400), 5, each(0, 10))
}

test "letters that interlock along a curve are one stroke, whichever gives it in halves" (
  sways: [Lean; 3],
  is_first_halved: Bool,
  size: Upto40,
  spare: u8,
) {
  (whole, halves) = winding_seam(sways[0], sways[1], sways[2])
  (first, second) = if is_first_halved { (halves, whole) } else { (whole, halves) }
  for added in [0, spare] {
    expect_solid(split_stroke(first, second, 400), 5 + size, added)
  }
}

type Heights = List<Upto40> where it.size <= 8

test "letters that interlock are lengthened like one stroke" (
  heights: Heights,
  lean: Lean,
  overlap: Upto3,
  size: Upto40,
  spare: u8,
) {
  // The seam zigzags up and down as it goes sideways. The letter that's under it may overlap.
  step = if lean < 0 { lean } else { lean + 1 }
  raises = if step > 0 { [3 * overlap, 0] } else { [0, 3 * overlap] }
  seams = raises.map(raise => {
    zigzag =
      List.filled_by(heights.size, i => Step.line(step * (i + 1), 5 * heights[i] + 5 + raise))
    zigzag + [Step.line(step * (heights.size + 1), 220)]
  })

  expect_solid(split_stroke(seams[0], seams[1], 220), 5 + size, spare)
}

test "a curved seam isn't torn if one letter gives it in two halves" {
  halves = [Step.quad(100, 100, 100, 200), Step.quad(100, 300, 0, 400)]
  expect_solid(split_stroke(halves, [Step.quad(200, 200, 0, 400)], 400), 12, 10)
}

// Two forms that meet exactly along a curve, which the first gives in two halves.
const halved = Form {
  outline: [
    :move(1000, 400),
    :line(1000, 0),
    :line(0, 0),
    :quad(100, 100, 100, 200),
    :quad(100, 300, 0, 400),
  ],
  width: 1000,
  exit: Exit { x: 100, y: 200 },
}

const unhalved = Form {
  outline: [:move(0, 400), :line(0, 0), :line(1000, 0), :quad(1200, 200, 1000, 400)],
  width: 1000,
  entry: Entry { x: 1100, y: 200 },
}

test "a curved seam that isn't lengthened isn't pale" {
  whole = Form { outline: rectangle(0, 0, 2000, 400), width: 2000 }
  for size in 4..=128 {
    font = Font.new([halved, unhalved, whole], 1000, size)
    expect rows_of(Chain.new(font, [0, 1]).line()) == rows_of(Chain.new(font, [2]).line())
  }
}

test "a curved seam isn't pale when another join is lengthened" {
  exit = Exit { x: 0, y: 200, stretch: Stretch { rank: 0 } }
  forms = [
    Form { outline: rectangle(0, 0, 1000, 400), width: 1000, exit },
    Form { ..halved, entry: Entry { x: 1000, y: 200 } },
    unhalved,
  ]

  fit = Chain.new(Font.new(forms, 1000, 128), [0, 1, 2]).justify(500)
  expect fit is :exact(_)
  expect rows_of(line_of(fit)).count(row => row.any(pixel => pixel != row[0])) == 0
}

test "a slit is only closed if it's one cell wide, and its letters are joined" {
  (gap, is_joined) = (each(1, 2), each(true, false))
  outline = rectangle(0, 0, 16, 16) + rectangle(gap, 16, 16, 32)
  entry: Entry? = if is_joined { Entry { x: 16, y: 8 } } else { none }
  forms = [
    Form { outline, width: 16, exit: Exit { x: 0, y: 8 } },
    Form { outline: rectangle(0, 0, 16, 32), width: 16, entry },
  ]

  // A font unit is one cell.
  chain = Chain.new(Font.new(forms, 16, 1), [0, 1])
  slit: u8 = if gap == 2 { 223 } else if is_joined { 255 } else { 239 }
  expect rows_of(chain.line()) == [[255, slit], [255, 255]]
  expect rows_of(line_of(chain.justify(each(1, 2, 3)))) == rows_of(chain.line())
}

test "letters that meet along a curve are lengthened like one stroke, however each traces it" (
  tracings: [Tracing; 2],
  bulge: Lean,
  lift: Upto40,
  lean: Lean,
  thickness: Upto40,
  size: Upto40,
  spare: u8,
) {
  rise = 1 + thickness
  control = (Int(bulge), lift * rise / 40)
  seams = tracings.map(tracing => curved_seam(tracing, control, (Int(lean), rise)))
  expect_solid(split_stroke(seams[0], seams[1], 12 * rise), 5 + size, 1 + spare)
}

// The ways in which a join ends up with nothing added.
type Unlengthened = natural | too_wide | forbidden | limited | outranked

test "letters that meet along a curve are one stroke, though their join isn't lengthened" (
  reason: Unlengthened,
  tracings: [Tracing; 2],
  bulge: Lean,
  lift: Upto40,
  lean: Lean,
  thickness: Upto40,
  size: Upto40,
  spare: u8,
) {
  (rise, pixels_per_em) = (1 + thickness, 5 + size)
  control = (Int(bulge), lift * rise / 40)
  seams = tracings.map(tracing => curved_seam(tracing, control, (Int(lean), rise)))
  stretch: Stretch? = match reason {
    :natural | :too_wide => Stretch { rank: 0 }
    :forbidden => none
    :limited => Stretch { rank: 0, limit: 0 }
    :outranked => Stretch { rank: 1 }
  }

  // The curve is at the second join, and the first takes any spare width.
  open = Exit { x: 0, y: 0, stretch: permitted }
  Split { first, second, .. } = split_stroke(seams[0], seams[1], 12 * rise)
  forms = [
    Form { outline: rectangle(0, 0, 1000, 12 * rise), width: 1000, exit: open },
    Form { ..first, width: 0, entry: Entry { x: 1000, y: 0 }, exit: Exit { ..open, stretch } },
    second,
  ]

  font = Font.new(forms, 1000, pixels_per_em)
  chain = Chain.new(font, [0, 1, 2])
  natural = 3 * pixels_per_em
  (line, width) = match reason {
    :natural => (chain.line(), natural)
    :too_wide => (line_of(chain.justify(natural - 1)), natural)
    :forbidden | :limited | :outranked => (line_of(chain.justify(natural + spare)), natural + spare)
  }

  expect rows_of(line)
    == rows_of(Chain.new(font, [0]).line()).map(row => List.filled(width, row[0]))
}

test "a nearly level seam isn't torn if one letter gives it in two halves" {
  seams = [Tracing.quad, :halves].map(tracing => curved_seam(tracing, (-15, 0), (-30, 4)))
  expect_solid(split_stroke(seams[0], seams[1], 48), 42, 5)
}

test "a thick stroke is lengthened from top to bottom at the largest size" {
  upright = [Step.line(0, 500)]
  expect_solid(split_stroke(upright, upright, 500), 1024, 5)
}

// A piece of a leaning stroke. It's drawn anywhere in its own form, and its exit point is some
// thirds of the way up its left side.
data Slab { length: Upto40, overlap: Upto3, x: i8, y: i8, thirds: Upto3, rank: Upto3 }

type Slabs = List<Slab> where 2 <= it.size <= 4

// Its bottom runs `length` to the right from (x, y), and each third of a side is one `slant`.
fn parallelogram(x: Int, y: Int, length: Int, slant: (Int, Int)) -> List<Step> {
  (left, top) = (x + 3 * slant.0, y + 3 * slant.1)
  polygon([(x, y), (x + length, y), (left + length, top), (left, top)])
}

// A side moves no further than this in one row, so each slab's own rows touch one another.
const min_slab = 30

fn slab_forms(slabs: Slabs, slant: (Int, Int)) -> List<Form> {
  List.filled_by(slabs.size, i => {
    Slab { overlap, thirds, rank, .. } = slabs[i]
    (x, y) = (Int(slabs[i].x), if i == slabs.size - 1 { 0 } else { Int(slabs[i].y) })
    length = min_slab + slabs[i].length
    before = slabs.get(i - 1)?.thirds else 0
    stretch = Stretch { rank: u16(rank), limit: if i == 0 { none } else { 700 } }
    Form {
      outline: parallelogram(x, y, if i == 0 { length } else { length + overlap }, slant),
      width: 0,
      entry: Entry { x: x + length + before * slant.0, y: y + before * slant.1 },
      exit: Exit { x: x + thirds * slant.0, y: y + thirds * slant.1, stretch },
    }
  })
}

test "a leaning stroke that's lengthened looks like a longer one" (
  slabs: Slabs,
  lean: Lean,
  rise: Upto3,
  spare: u8,
) {
  // A font unit is one cell, so the longer stroke can be given exactly.
  slant = (Int(lean), 1 + 4 * rise)
  forms = slab_forms(slabs, slant)
  chain = chained(forms, 16, 1)
  :exact(line) = chain.justify(chain.line().width + spare) else panic("one join has no limit")

  // The whole stroke leaves the same blank margin on its right as the first form does.
  length = slabs.sum(slab => min_slab + slab.length) + line.fine_width - chain.fine_width
  margin = max(0, -(Int(slabs[0].x) + min_slab + slabs[0].length + max(0, 3 * lean)))
  start = 16 * line.width - margin - max(0, 3 * lean) - length
  whole = Form { outline: parallelogram(start, 0, length, slant), width: u16(16 * line.width) }
  expect rows_of(line) == rows_of(Chain.new(Font.new([whole], 16, 1), [0]).line())
}

// A stroke on the baseline, 30 units long and 4 thick, and a scribble that stays clear above it.
data Sample { scribble: Scribble, enters: Bool, exits: Bool, rank: Upto3?, limit: Upto40 }

type Samples = List<Sample> where it.size <= 4

fn sample_form(sample: Sample) -> Form {
  raised = scribble_steps(sample.scribble).map(step => match step {
    :move(x, y) => Step.move(x + 15, y + 18)
    :line(x, y) => Step.line(x + 15, y + 18)
    else => step
  })

  stretch = sample.rank.map(rank => Stretch { rank: u16(rank), limit: u32(sample.limit) })
  Form {
    outline: rectangle(0, 0, 30, 4) + raised,
    width: 30,
    entry: if sample.enters { Entry { x: 30, y: 2 } } else { none },
    exit: if sample.exits { Exit { x: 0, y: 2, stretch } } else { none },
  }
}

// Hands out spare cells one at a time, and returns how many go after each letter.
fn plain_lengths(samples: Samples, spare: Int, scale: Scale) -> List<Int> {
  var lengths = List.filled(samples.size, 0)
  for _ in 0..spare {
    open = List.filled_by(samples.size, i => i).filter(i => {
      is_joined = samples[i].exits and samples.get(i + 1)?.enters == true
      has_room =
        (lengths[i] + 1) * scale.units_per_em <= samples[i].limit * scale.pixels_per_em * 16
      is_joined and samples[i].rank is not none and has_room
    })

    if open.min_by(i => (samples[i].rank else 0, lengths[i], i)) is some(i) { lengths[i] += 1 }
  }

  lengths
}

type Columns = Int where 0 <= it <= 16

test "a justified line agrees with the plain picture" (samples: Samples, width: Columns) {
  set_time_limit(120s)
  scale = Scale { units_per_em: 31, pixels_per_em: 2 }
  forms = samples.map(sample => sample_form(sample))
  chain = chained(forms, 31, 2)
  natural = (2 * samples.size * 30 * 32 + 31) / 62
  lengths = plain_lengths(samples, 16 * width - natural, scale)
  miss = 16 * width - natural - lengths.sum()
  fit = chain.justify(width)
  match fit {
    :exact(_) => expect miss == 0
    :short(_, cells) => expect miss > 0 and cells == miss
    :over(_, cells) => expect miss < 0 and cells == -miss
  }

  line = line_of(fit)
  expect line.width == (natural + lengths.sum()).ceil_div(16)

  // Each letter, and the stroke that follows it, in ticks from the picture's top left corner.
  var pieces = List<(List<Side>, Spot)>(), x = line.width * 16 * 62
  y = line.baseline * 16 * 62
  for i, form in forms {
    x -= 30 * 64
    pieces.push((flatten(form.outline, scale), Spot { x, y }))
    added = lengths[i] * 62
    x -= added
    uprights = [
      Side { from: Spot { x: 0, y: 0 }, to: Spot { x: 0, y: -4 * 64 } },
      Side { from: Spot { x: added, y: -4 * 64 }, to: Spot { x: added, y: 0 } },
    ]

    pieces.push((uprights, Spot { x, y }))
  }

  // The rows just outside the picture are compared too, in case any ink was cut off.
  rows = rows_of(line)
  for row in -1..=line.height {
    for column in 0..line.width {
      expect (rows.get(row)?.get(column) else 0) == level(column, row, (across, down) => {
        pieces.any(((sides, origin)) => is_inked(sides, scale, origin, across, down))
      })
    }
  }
}

// Puts ink at a point, with a small triangle that's wound too often for other contours to cancel.
fn speck(x: Int, y: Int) -> List<Step> {
  (across, up) = (if x > 0 { -1 } else { 1 }, if y > 0 { -1 } else { 1 })
  polygon([(x, y), (x + across, y), (x, y + up)]).repeat(8)
}

// A letter that may hang over its neighbors on any side. Its points are corners of its outline.
data Sprawl {
  corners: [(Small, Small); 4],
  scribble: Scribble,
  width: Upto3,
  enters: Bool,
  exits: Bool,
}

type Sprawls = List<Sprawl> where it.size <= 5

// Whether any three of some corners make a triangle.
fn has_triangle(corners: [(Small, Small)]) -> Bool {
  corners.any(
    a => corners.any(b => corners.any(c => (b.0 - a.0) * (c.1 - a.1) != (c.0 - a.0) * (b.1 - a.1)))
  )
}

// A form that's tidied has no contour that lies on a straight line.
fn sprawl_form(sprawl: Sprawl, is_tidied: Bool = false) -> Form {
  (entry, exit) = (sprawl.corners[0], sprawl.corners[2])
  contours =
    (sprawl.scribble + [sprawl.corners]).filter(corners => has_triangle(corners) or not is_tidied)
  Form {
    outline: contours.flat_map(corners => scribble_steps([corners]))
      + speck(entry.0, entry.1)
      + speck(exit.0, exit.1),
    width: u16(sprawl.width),
    entry: if sprawl.enters { Entry { x: entry.0, y: entry.1 } } else { none },
    exit: if sprawl.exits { Exit { x: exit.0, y: exit.1 } } else { none },
  }
}

// Returns each form's origin in font units, if the first one's right side is at x = 0.
fn plain_origins(forms: [Form]) -> List<(Int, Int)> {
  var origins = List.filled(forms.size, (0, 0))
  for i in reverse 1..forms.size {
    (x, y) = origins[i]
    origins[i - 1] = if forms[i - 1].exit is some(exit) and forms[i].entry is some(entry) {
      (x + entry.x - exit.x, y + entry.y - exit.y)
    } else {
      (x + forms[i].width, 0)
    }
  }

  origins.map(((x, y)) => (x - origins[0].0 - forms[0].width, y))
}

test "a line of letters that hang over has all of their ink" (sprawls: Sprawls) {
  set_time_limit(120s)

  // A font unit is 32 ticks, and a cell is 26.
  scale = Scale { units_per_em: 13, pixels_per_em: 1 }
  forms = sprawls.map(sprawl => sprawl_form(sprawl))
  line = chained(forms, 13, 1).line()
  outlines = sprawls.map(sprawl => flatten(sprawl_form(sprawl, is_tidied: true).outline, scale))
  origins = plain_origins(forms)

  // The line runs leftward to its last form's origin, and takes in each side that isn't level.
  var ends: List<Int> = [0, 32 * min(0, origins.last()?.0 else 0)]
  for i, sides in outlines {
    for side in sides.filter(side => side.from.y != side.to.y) {
      ends.extend([side.from.x, side.to.x].map(x => x + 32 * origins[i].0))
    }
  }

  columns = ends.map(x => (x + 12).floor_div(26))
  (left, right) = (columns.min() else 0, columns.max() else 0)
  expect line.fine_width == right - left

  // The pixels all around the picture are compared too, in case any ink was cut off.
  spots = origins.map(((x, y)) => Spot {
    x: 32 * x + 26 * (16 * line.width - right),
    y: 26 * 16 * line.baseline - 32 * y,
  })

  // Each join closes its cracks, which have tests of their own.
  letters = List.filled_by(forms.size, i => Letter {
    shape: Frozen.of(Shape.new(outlines[i], scale)),
    origin: spots[i],
  })

  cracks = List.filled_by(forms.size, i => i).flat_map(i => {
    exit = forms[i].exit else return []
    if forms.get(i + 1)?.entry is none { return [] }
    spot = Spot { x: spots[i].x + 32 * exit.x, y: spots[i].y - 32 * exit.y }
    cracks_around(letters[i], letters[i + 1], spot)
  })

  rows = rows_of(line)
  for row in -1..=line.height {
    for column in -1..=line.width {
      expect (rows.get(row)?.get(column) else 0) == level(column, row, (across, down) => {
        for i, sides in outlines {
          if is_inked(sides, scale, spots[i], across, down) { return true }
        }

        cracks.any(crack => crack.row == down and crack.seam.start <= across < crack.seam.end)
      })
    }
  }
}

type AnyForms = List<Form> where it.size <= 3

// Turns an exit's strokes the right way up, and if it has any, adds one that holds its point.
fn with_good_strokes(exit: Exit) -> Exit {
  var strokes = exit.strokes.filter(stroke => stroke.bottom != stroke.top).map(stroke => Stroke {
    bottom: min(stroke.bottom, stroke.top),
    top: max(stroke.bottom, stroke.top),
  })

  if not strokes.is_empty() {
    strokes.push(Stroke { bottom: min(exit.y, 0), top: max(exit.y, 99) })
  }

  Exit { ..exit, strokes }
}

test "any forms that are accepted can be justified and drawn" (
  forms: AnyForms,
  size: PixelsPerEm,
  width: Width,
  y: u16,
) {
  set_time_limit(120s)

  // Few generated points are on the ink, so each form gets a stroke that runs between its points.
  joined = forms.map(form => {
    (entry, exit) = (form.entry else Entry { x: 0, y: 0 }, form.exit else Exit { x: 0, y: 0 })
    stroke: List<Step> = [:move(entry.x, entry.y), :line(exit.x, exit.y), :line(exit.x, 99)]
    Form {
      ..form,
      outline: form.outline + stroke + speck(entry.x, entry.y) + speck(exit.x, exit.y),
      exit: form.exit.map(given => with_good_strokes(given)),
    }
  })

  chain = chained(joined, 16_384, size)
  line = line_of(chain.justify(width))
  expect line.fine_width <= max(chain.fine_width, 16 * width)
  var painter = line.painter(), pixels = [u8(0); 200]
  painter.draw_row(each(0, line.width - 200), Int(y) % (line.height + 1), edit pixels)
}

test "the longest edges at the largest scale are drawn exactly" {
  (low, high) = (-32_768, 32_767)
  upper: List<Step> = [:move(low, low), :line(high, high), :line(low, high)]
  lower: List<Step> = [:move(low, low), :line(high, high), :line(high, low)]
  forms = [
    Form { outline: lower, width: 0, exit: Exit { x: 0, y: 0 } },
    Form { outline: upper, width: 0, entry: Entry { x: 0, y: 0 } },
  ]

  line = Chain.new(Font.new(forms, 1, 1024), [0, 1]).line()
  expect line.width == 65_535 * 1024 and line.height == line.width
  var painter = line.painter(), pixels = [u8(0); 200]
  y = each(100, line.height / 2, line.height - 101)
  painter.draw_row(line.width - y - 100, y, edit pixels)
  expect pixels.all(pixel => pixel == 255)
}

test "a line can be as wide as the widest width" {
  stretch = Stretch { rank: 65_535 }
  (entry, exit) = (Entry { x: 1, y: 0 }, Exit { x: 0, y: 0, stretch })
  font = Font.new([Form { outline: rectangle(0, 0, 1, 1), width: 1, entry, exit }], 1, 1)
  :exact(line) = Chain.new(font, [0, 0]).justify(1 << 31) else panic("there's no limit")
  var painter = line.painter(), pixels = [u8(0); 3]
  painter.draw_row(-1, 0, edit pixels)
  expect pixels == [0, 255, 255]
  painter.draw_row((1 << 31) - 2, 0, edit pixels)
  expect pixels == [255, 255, 0]
}
