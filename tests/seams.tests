// Tests that a level stroke in several letters looks like a whole one, however its seams run.

import lettering { Chain, Entry, Exit, Font, Form, Step, Stretch, Stroke }
import ../helpers {
  Along, Curve, Lean, Quarters, Split, Sway, Tracing, Upto3, Upto40, alone, chained, curved_seam,
  exact, expect_solid, joined, line_of, permitted, picture, rectangle, rows_of, some_sizes,
  split_stroke, winding_seam,
}

// How the two ends of a stroke are shaped where they meet.
data Seam { lean: Lean, bulge: Lean, overlap: Upto3 }

// A piece of a level stroke. It's drawn at any height in its own form, and either way round.
data Segment { length: Upto40, lift: Lean, is_reversed: Bool, left: Seam }

type Segments = List<Segment> where 2 <= it.size <= 4

const square = Seam { lean: 0, bulge: 0, overlap: 0 }

// Each seam is one curve that starts at the join point, on the bottom of the stroke.
fn stroke_forms(segments: Segments, thickness: Int) -> List<Form> {
  List.filled_by(segments.size, i => {
    Segment { length, lift, is_reversed, .. } = segments[i]
    is_last = i == segments.size - 1
    left = if is_last { square } else { segments[i].left }
    right = if i == 0 { square } else { segments[i - 1].left }
    (width, low) = (length + 70, if is_last { 0 } else { Int(lift) })
    (middle, high, end) = (low + thickness / 2, low + thickness, width + right.overlap)
    outline: List<Step> = if is_reversed {
      [
        :move(0, low),
        :quad(left.bulge, middle, left.lean, high),
        :line(end + right.lean, high),
        :quad(end + right.bulge, middle, end, low),
      ]
    } else {
      [
        :move(end, low),
        :quad(end + right.bulge, middle, end + right.lean, high),
        :line(left.lean, high),
        :quad(left.bulge, middle, 0, low),
      ]
    }

    exit = Exit { x: 0, y: low, stretch: Stretch { rank: 0 } }
    Form { outline, width: u16(width), entry: Entry { x: width, y: low }, exit }
  })
}

test "a stroke in pieces looks like one that was drawn whole" (
  segments: Segments,
  thickness: Upto40,
  size: Upto40,
  odd: Upto40,
  spare: u8,
) {
  (units_per_em, pixels_per_em) = (100 + odd, 5 + size)
  font = Font.new(stroke_forms(segments, thickness + 4), units_per_em, pixels_per_em)
  chain = Chain.new(font, List.filled_by(segments.size, i => i))
  natural = chain.line()
  fit = chain.justify(natural.width + spare)
  expect fit is :exact(_) and line_of(fit).width == natural.width + spare

  whole = Form { outline: rectangle(0, 0, 200, thickness + 4), width: 200 }
  solid = rows_of(Chain.new(Font.new([whole], units_per_em, pixels_per_em), [0]).line())
  expect rows_of(line_of(fit)) == solid.map(row => List.filled(natural.width + spare, row[1]))

  // A line that isn't justified may only cover part of its first pixel.
  unjustified = rows_of(natural).map(row => copy row[1..])
  expect unjustified == solid.map(row => List.filled(natural.width - 1, row[1]))
}

test "a seam that's shaped like an S leaves no hole when it's lengthened" {
  seam = [Step.cubic(100, 900, 500, -500, 600, 400)]
  expect_solid(split_stroke(seam, seam, 400), 10, 10)
}

test "a seam that's shaped like an S is solid if one letter gives it in two halves" {
  (whole, halves) = winding_seam(11, 50, 13)
  spare = each(0, 10)
  for size in 4..=20 { expect_solid(split_stroke(halves, whole, 400), size, spare) }
}

test "a seam is followed past the tip of a hook that falls short of its notch" {
  (whole, halves) = winding_seam(0, 2, 0)
  expect_solid(split_stroke(whole, halves, 400), 5, each(0, 10))
}

test "letters that interlock along a curve are one stroke, whichever gives it in halves" (
  sways: [Lean; 3],
  is_first_halved: Bool,
  size: Upto40,
  spare: u8,
) {
  (whole, halves) = winding_seam(sways[0], sways[1], sways[2])
  (first, second) = if is_first_halved { (halves, whole) } else { (whole, halves) }
  for added in [0, spare] {
    expect_solid(split_stroke(first, second, 400), 5 + size, added)
  }
}

type Heights = List<Upto40> where it.size <= 8

test "letters that interlock are lengthened like one stroke" (
  heights: Heights,
  lean: Lean,
  overlap: Upto3,
  size: Upto40,
  spare: u8,
) {
  // The seam zigzags up and down as it goes sideways. The letter that's under it may overlap.
  step = if lean < 0 { lean } else { lean + 1 }
  raises = if step > 0 { [3 * overlap, 0] } else { [0, 3 * overlap] }
  seams = raises.map(raise => {
    zigzag =
      List.filled_by(heights.size, i => Step.line(step * (i + 1), 5 * heights[i] + 5 + raise))
    zigzag + [Step.line(step * (heights.size + 1), 220)]
  })

  expect_solid(split_stroke(seams[0], seams[1], 220), 5 + size, spare)
}

test "a curved seam isn't torn if one letter gives it in two halves" {
  halves = [Step.quad(100, 100, 100, 200), Step.quad(100, 300, 0, 400)]
  expect_solid(split_stroke(halves, [Step.quad(200, 200, 0, 400)], 400), 12, 10)
}

// Two forms that meet exactly along a curve, which the first gives in two halves.
const halved = Form {
  outline: [
    :move(1000, 400),
    :line(1000, 0),
    :line(0, 0),
    :quad(100, 100, 100, 200),
    :quad(100, 300, 0, 400),
  ],
  width: 1000,
  exit: Exit { x: 100, y: 200 },
}

const unhalved = Form {
  outline: [:move(0, 400), :line(0, 0), :line(1000, 0), :quad(1200, 200, 1000, 400)],
  width: 1000,
  entry: Entry { x: 1100, y: 200 },
}

test "a curved seam that isn't lengthened isn't pale" {
  whole = Form { outline: rectangle(0, 0, 2000, 400), width: 2000 }
  for size in 4..=128 {
    font = Font.new([halved, unhalved, whole], 1000, size)
    expect rows_of(Chain.new(font, [0, 1]).line()) == rows_of(Chain.new(font, [2]).line())
  }
}

test "a curved seam isn't pale when another join is lengthened" {
  exit = Exit { x: 0, y: 200, stretch: Stretch { rank: 0 } }
  forms = [
    Form { outline: rectangle(0, 0, 1000, 400), width: 1000, exit },
    Form { ..halved, entry: Entry { x: 1000, y: 200 } },
    unhalved,
  ]

  fit = Chain.new(Font.new(forms, 1000, 128), [0, 1, 2]).justify(500)
  expect fit is :exact(_)
  expect rows_of(line_of(fit)).count(row => row.any(pixel => pixel != row[0])) == 0
}

test "letters that meet along a curve are lengthened like one stroke, however each traces it" (
  tracings: [Tracing; 2],
  bulge: Lean,
  lift: Upto40,
  lean: Lean,
  thickness: Upto40,
  size: Upto40,
  spare: u8,
) {
  rise = 1 + thickness
  control = (Int(bulge), lift * rise / 40)
  seams = tracings.map(tracing => curved_seam(tracing, control, (Int(lean), rise)))
  expect_solid(split_stroke(seams[0], seams[1], 12 * rise), 5 + size, 1 + spare)
}

// The ways in which a join ends up with nothing added.
type Unlengthened = natural | too_wide | forbidden | limited | outranked

test "letters that meet along a curve are one stroke, though their join isn't lengthened" (
  reason: Unlengthened,
  tracings: [Tracing; 2],
  bulge: Lean,
  lift: Upto40,
  lean: Lean,
  thickness: Upto40,
  size: Upto40,
  spare: u8,
) {
  (rise, pixels_per_em) = (1 + thickness, 5 + size)
  control = (Int(bulge), lift * rise / 40)
  seams = tracings.map(tracing => curved_seam(tracing, control, (Int(lean), rise)))
  stretch: Stretch? = match reason {
    :natural | :too_wide => Stretch { rank: 0 }
    :forbidden => none
    :limited => Stretch { rank: 0, limit: 0 }
    :outranked => Stretch { rank: 1 }
  }

  // The curve is at the second join, and the first takes any spare width.
  open = Exit { x: 0, y: 0, stretch: permitted }
  Split { first, second, .. } = split_stroke(seams[0], seams[1], 12 * rise)
  forms = [
    Form { outline: rectangle(0, 0, 1000, 12 * rise), width: 1000, exit: open },
    Form { ..first, width: 0, entry: Entry { x: 1000, y: 0 }, exit: Exit { ..open, stretch } },
    second,
  ]

  font = Font.new(forms, 1000, pixels_per_em)
  chain = Chain.new(font, [0, 1, 2])
  natural = 3 * pixels_per_em
  (line, width) = match reason {
    :natural => (chain.line(), natural)
    :too_wide => (line_of(chain.justify(natural - 1)), natural)
    :forbidden | :limited | :outranked => (line_of(chain.justify(natural + spare)), natural + spare)
  }

  expect rows_of(line)
    == rows_of(Chain.new(font, [0]).line()).map(row => List.filled(width, row[0]))
}

test "a nearly level seam isn't torn if one letter gives it in two halves" {
  seams = [Tracing.quad, :halves].map(tracing => curved_seam(tracing, (-15, 0), (-30, 4)))
  expect_solid(split_stroke(seams[0], seams[1], 48), 42, 5)
}

test "a thick stroke is lengthened from top to bottom at the largest size" {
  upright = [Step.line(0, 500)]
  expect_solid(split_stroke(upright, upright, 500), 1024, 5)
}

// Two forms that meet along a step with an arched tread, which the first gives in two halves.
fn stepped(exit: Exit) -> List<Form> {
  first: List<Step> = [
    :move(2000, 0),
    :line(1100, 0),
    :line(1100, 100),
    :quad(1050, 110, 1000, 110),
    :quad(950, 110, 900, 100),
    :line(900, 200),
    :line(2000, 200),
  ]

  second: List<Step> = [
    :move(0, 0),
    :line(1100, 0),
    :line(1100, 100),
    :quad(1000, 120, 900, 100),
    :line(900, 200),
    :line(0, 200),
  ]

  [
    Form { outline: first, width: 2000, exit },
    Form { outline: second, width: 2000, entry: Entry { x: exit.x, y: exit.y } },
  ]
}

const step_exits = [
  Exit { x: 1100, y: 100, stretch: permitted },
  Exit { x: 1100, y: 100, stretch: permitted, strokes: [Stroke { bottom: 0, top: 200 }] },
  Exit { x: 1000, y: 110, stretch: permitted },
]

test "lengthening a step with an arched tread tears none of the stroke away" {
  forms = stepped(each(step_exits))
  expect exact(chained(forms, 1000, 60), 180).rows == List.filled(12, List.filled(180, u8(255)))
  for size in 4..=128 {
    expect exact(chained(forms, 1000, size), 3 * size)
      == alone(rectangle(0, 0, 3000, 200), 1000, size)
  }
}

test "a step with an arched tread isn't pale" {
  forms = stepped(each(step_exits))
  for size in 4..=128 {
    expect picture(chained(forms, 1000, size).line())
      == alone(rectangle(0, 0, 2000, 200), 1000, size)
  }
}

test "a step in a level stroke is solid, whatever its tread's curve, lengthened or not" (
  tracings: [Tracing; 2],
  run: Sway,
  rise: Sway,
  peak: Quarters,
  arch: Sway,
  along: Along,
  is_listed: Bool,
  lift: Upto40,
  from: Upto40,
  spare: Upto40,
) {
  set_time_limit(120s)
  across = if run < 0 { run } else { run + 1 }
  tread = Curve { control: (peak * across, arch), end: (4 * across, rise / 3), tracings }
  (x, _) = tread.point(2)
  outlines = List.filled_by(2, letter => {
    end = 1000 - 2000 * letter
    tread.steps(letter) + [:line(x, 100), :line(end, 100), :line(end, -100), :line(0, -100)]
  })

  strokes = List.filled(Int(is_listed), Stroke { bottom: lift - 100, top: lift + 100 })
  for size in some_sizes(from) {
    chain = chained(joined(outlines, tread.point(along), strokes, lift), 1000, size)
    whole = alone(rectangle(0, lift - 100, 1000, lift + 100), 1000, size)
    for added in [0, 1 + spare] {
      width = 2 * size + added
      expect exact(chain, width).rows == whole.rows.map(row => List.filled(width, row[0]))
    }
  }
}
