// Letter forms as members supply them, and a font that has them ready at one size.

import ./outline {
  Coordinate, PixelsPerEm, Scale, Side, Spot, Step, UnitsPerEm, flatten, max_pixels_per_em,
  without_strays,
}
import ./shape { Shape }

// One form of a letter, such as a medial beh, with its dots. Its numbers are in font units. Two
// neighbors join if the first has an exit and the second has an entry.
pub data Form {
  // Ink is wherever the contours' winding number isn't zero. A space has a width, but no steps.
  outline: List<Step> = [],
  // The form takes up the room from x = 0 to x = width, on each side where it isn't joined.
  width: u16,
  // Where the stroke comes in from the letter on the right.
  entry: Entry? = none,
  // Where the stroke goes on to the letter on the left.
  exit: Exit? = none,
}

pub data Entry { x: Coordinate, y: Coordinate }

pub data Exit {
  x: Coordinate,
  y: Coordinate,
  // The join that starts here is only lengthened if it has this.
  stretch: Stretch? = none,
  // What to lengthen, in any order. If there are none, it's whatever connects to the point.
  strokes: List<Stroke> = [],
}

// The heights between which a stroke crosses a join, in the units of the form that it leaves.
pub data Stroke { bottom: Coordinate, top: Coordinate }

// Permission to lengthen a join. Lower ranks are preferred. The limit is the most that may be
// added, in font units, and none means that there's no limit.
pub data Stretch { rank: u16, limit: u32? = none }

// Each case has the form's position in the list.
pub type BadForm =
  // A stroke that stops short of its point would leave a crack that no merging could close.
  | entry_off_ink(Size)
  | exit_off_ink(Size)
  // A stroke's top isn't above its bottom.
  | empty_stroke(Size)
  | exit_off_strokes(Size)

BadForm is Shown {
  fn text(self) -> Text {
    match self {
      :entry_off_ink(form) => "form {form}'s entry point isn't inside its outline or on it"
      :exit_off_ink(form) => "form {form}'s exit point isn't inside its outline or on it"
      :empty_stroke(form) => "form {form} has a stroke whose top isn't above its bottom"
      :exit_off_strokes(form) => "form {form}'s exit point is in none of its strokes"
    }
  }
}

// A form at the font's size. Its width and its points are in ticks.
pub data Glyph {
  shape: Frozen<Shape>,
  is_space: Bool,
  width: Int,
  entry: Spot?,
  exit: Spot?,
  stretch: Stretch?,
  strokes: List<Stroke>,
}

pub type Font { internal readonly scale: Scale, internal readonly glyphs: List<Glyph> }
  claim every glyph in @glyphs { glyph.shape.scale == @scale }

// Prepares forms for drawing at one size. From then on, a form is named by its position in `forms`.
pub fn Font.new(forms: [Form], units_per_em: UnitsPerEm, pixels_per_em: PixelsPerEm) -> Font
    fails BadForm {
  claim if succeeds {
    result.scale == Scale { units_per_em, pixels_per_em } and result.glyphs.size == forms.size
  }

  // Each form keeps its points, its permission and its strokes, and is a space if it has a width
  // but no outline. A font unit is 32 ticks for each pixel of the em.
  claim if succeeds {
    every i, form in forms {
      (glyph, unit) = (result.glyphs[i], 32 * pixels_per_em)
      glyph.entry == form.entry.map(entry => Spot { x: entry.x * unit, y: -entry.y * unit })
        and glyph.exit == form.exit.map(exit => Spot { x: exit.x * unit, y: -exit.y * unit })
        and glyph.is_space == (form.outline.size == 0 and form.width > 0)
        and glyph.stretch == form.exit?.stretch
        and glyph.strokes == (form.exit?.strokes else [])
    }
  }

  for i, form in forms {
    check_points(form, i, units_per_em)
    if form.exit is some(exit) { check_strokes(exit, i) }
  }

  scale = Scale { units_per_em, pixels_per_em }
  Font { scale, glyphs: forms.map(form => glyph_of(form, scale)) }
}

fn glyph_of(form: Form, scale: Scale) -> Glyph {
  Glyph {
    shape: Frozen.of(Shape.new(sides_of(form, scale), scale)),
    is_space: form.outline.is_empty() and form.width > 0,
    width: scale.ticks(form.width),
    entry: form.entry.map(entry => scale.spot(entry.x, entry.y)),
    exit: form.exit.map(exit => scale.spot(exit.x, exit.y)),
    stretch: form.exit?.stretch,
    strokes: form.exit?.strokes else [],
  }
}

fn sides_of(form: Form, scale: Scale) -> List<Side> { flatten(without_strays(form.outline), scale) }

// This uses the largest size, where curves are followed most closely, so that a form that's
// accepted at one size is accepted at all of them.
fn check_points(form: Form, index: Size, units_per_em: UnitsPerEm) fails BadForm {
  scale = Scale { units_per_em, pixels_per_em: max_pixels_per_em }
  sides = sides_of(form, scale)
  if form.entry is some(entry) and not is_on_ink(sides, scale.spot(entry.x, entry.y), scale) {
    fail :entry_off_ink(index)
  }

  if form.exit is some(exit) and not is_on_ink(sides, scale.spot(exit.x, exit.y), scale) {
    fail :exit_off_ink(index)
  }
}

fn check_strokes(exit: Exit, index: Size) fails BadForm {
  if exit.strokes.is_empty() { return }
  if exit.strokes.any(stroke => stroke.top <= stroke.bottom) { fail :empty_stroke(index) }
  if not exit.strokes.any(stroke => stroke.bottom <= exit.y <= stroke.top) {
    fail :exit_off_strokes(index)
  }
}

// Whether a spot is inside the ink or on its border.
fn is_on_ink(sides: [Side], spot: Spot, scale: Scale) -> Bool {
  if winding(sides, spot) != 0 { return true }
  passing = sides.filter(side => passes_through(side, spot, scale))
  passing.any(side => has_border(passing, spot, side.from) or has_border(passing, spot, side.to))
}

// Whether the sides through a spot make a border that runs from it toward `end`. Two that run
// opposite ways there cancel, since there's no ink between them.
fn has_border(passing: [Side], spot: Spot, end: Spot) -> Bool {
  leaving = passing.count(side => is_same_way(spot, side.to, end))
  arriving = passing.count(side => is_same_way(spot, side.from, end))
  leaving != arriving
}

fn is_same_way(spot: Spot, a: Spot, b: Spot) -> Bool {
  turn(spot, a, b) == 0
    and i128(a.x - spot.x) * (b.x - spot.x) + i128(a.y - spot.y) * (b.y - spot.y) > 0
}

fn winding(sides: [Side], spot: Spot) -> Int {
  sides.count(side => side.from.y <= spot.y < side.to.y and turn(spot, side.from, side.to) > 0)
    - sides.count(side => side.to.y <= spot.y < side.from.y and turn(spot, side.from, side.to) < 0)
}

// Whether a spot is on a side, or may be on the curve that the side stands for.
fn passes_through(side: Side, spot: Spot, scale: Scale) -> Bool {
  Side { from, to, is_from_curve } = side

  // Flattening can miss a curve by half a cell, and rounding the sides' ends by another tick.
  slack = if is_from_curve { scale.cell() / 2 + 1 } else { 0 }
  most = slack * ((to.x - from.x).abs() + (to.y - from.y).abs())
  -most <= turn(spot, from, to) <= most
    and min(from.x, to.x) - slack <= spot.x <= max(from.x, to.x) + slack
    and min(from.y, to.y) - slack <= spot.y <= max(from.y, to.y) + slack
}

// The cross product of the ways from a spot to two others. It's 0 if all three are in line.
fn turn(spot: Spot, a: Spot, b: Spot) -> i128 {
  i128(a.x - spot.x) * (b.y - spot.y) - i128(b.x - spot.x) * (a.y - spot.y)
}
