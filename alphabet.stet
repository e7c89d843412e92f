// Says which of a font's forms are each character's shapes, and where marks go on them.

import ./font { Font }
import ./outline { Coordinate }
import ./script { Joining, Place, code_point, fixed_joining, lam }

// The forms of one character, by their positions in the font. Give only those that you have.
pub data Shapes {
  character: Char,
  isolated: Int? = none,
  initial: Int? = none,
  medial: Int? = none,
  final: Int? = none,
}

// The forms of lam with one alef after it, which is U+0622, U+0623, U+0625 or U+0627.
pub data LamAlef { alef: Char, isolated: Int? = none, final: Int? = none }

// The form of a vowel mark, which is U+064B to U+0652 or U+0670. Its (0, 0) is put on an anchor.
pub data Mark { character: Char, form: Int }

// Where marks go on one form, which may be a mark's. These aren't fields of Form, since a new one
// would break a member's pattern that lists them all.
pub data Anchors {
  form: Int,
  // In a lam-alef, these two are its lam's.
  above: Anchor? = none,
  below: Anchor? = none,
  alef_above: Anchor? = none,
  alef_below: Anchor? = none,
}

// It's in its form's units, and needn't be on the ink.
pub data Anchor { x: Coordinate, y: Coordinate }

// What a form is to a character. A lam-alef counts as its lam's, and names its alef.
pub type Role = shape(Place) | lam_alef(Char, Place) | mark

Role is Shown {
  fn text(self) -> Text {
    match self {
      :shape(place) => "{place.name} shape"
      :lam_alef(alef, place) => "{place.name} lam-alef with {code_point(alef)}"
      :mark => "form"
    }
  }
}

pub type BadAlphabet =
  | unknown_form(Char, Role)
  | no_exit(Char, Role)
  | no_entry(Char, Role)
  | anchors_for_unknown_form(Int)

BadAlphabet is Shown {
  fn text(self) -> Text {
    match self {
      :unknown_form(character, role) => "{code_point(character)}'s {role} isn't in the font"
      :no_exit(character, role) => "{code_point(character)}'s {role} has no exit"
      :no_entry(character, role) => "{code_point(character)}'s {role} has no entry"
      :anchors_for_unknown_form(form) => "form {form} is given anchors, but isn't in the font"
    }
  }
}

// A font, and what it takes to set text in it.
pub type Alphabet {
  internal readonly font: Font,
  forms: Map<(Char, Role), Int>,
  anchors: Map<Int, Anchors>,
}
  claim every key, form in @forms { suits(@font, key.1, form) }

// Whether a font has a form, with the points that it would join by.
spec fn suits(font: Font, role: Role, form: Int) -> Bool {
  0 <= form < font.glyphs.size and match role {
    :shape(place) | :lam_alef(_, place) => {
      (if place is :initial | :medial { font.glyphs[form].exit is not none })
        and (if place is :medial | :final { font.glyphs[form].entry is not none })
    }
    :mark => true
  }
}

// One thing that a member says about a form.
data Use { character: Char, role: Role, form: Int }

// The same lists serve for every size of a font.
pub fn Alphabet.new(
  take font: Font,
  shapes: [Shapes],
  lam_alefs: [LamAlef] = [],
  marks: [Mark] = [],
  anchors: [Anchors] = [],
) -> Alphabet fails BadAlphabet {
  claim succeeds
    == ((every use in uses_in(shapes, lam_alefs, marks) { suits(old font, use.role, use.form) })
      and every given in anchors { 0 <= given.form < (old font).glyphs.size })

  var forms = Map<(Char, Role), Int>()
  for use in uses_in(shapes, lam_alefs, marks) {
    check_use(use, font)
    forms[(use.character, use.role)] = use.form
  }

  for given in anchors {
    if font.glyphs.get(given.form) is none { fail :anchors_for_unknown_form(given.form) }
  }

  Alphabet { font, forms, anchors: Map.of(anchors, given => (given.form, given)) }
}

fn uses_in(shapes: [Shapes], lam_alefs: [LamAlef], marks: [Mark]) -> List<Use> {
  shapes.flat_map(given => given.uses())
    + lam_alefs.flat_map(given => given.uses())
    + marks.map(given => Use { character: given.character, role: :mark, form: given.form })
}

fn Shapes.uses(self) -> List<Use> {
  use_of(@character, :shape(:isolated), @isolated)
    + use_of(@character, :shape(:initial), @initial)
    + use_of(@character, :shape(:medial), @medial)
    + use_of(@character, :shape(:final), @final)
}

fn LamAlef.uses(self) -> List<Use> {
  use_of(lam, :lam_alef(@alef, :isolated), @isolated)
    + use_of(lam, :lam_alef(@alef, :final), @final)
}

fn use_of(character: Char, role: Role, given: Int?) -> List<Use> {
  form = given else return []
  [Use { character, role, form }]
}

fn check_use(use: Use, font: Font) fails BadAlphabet {
  Use { character, role, form } = use
  glyph = font.glyphs.get(form) else fail :unknown_form(character, role)
  place = match role {
    :shape(place) | :lam_alef(_, place) => place
    :mark => return
  }

  if place.joins_next and glyph.exit is none { fail :no_exit(character, role) }
  if place.joins_previous and glyph.entry is none { fail :no_entry(character, role) }
}

internal fn Alphabet.form(self, character: Char, role: Role) -> Int? {
  @forms.get((character, role))
}

internal fn Alphabet.joining(self, character: Char) -> Joining {
  if fixed_joining(character) is some(joining) { return joining }
  if @has_shape(character, :initial) or @has_shape(character, :medial) { return :both }
  if @has_shape(character, :final) { :previous } else { :neither }
}

fn Alphabet.has_shape(self, character: Char, place: Place) -> Bool {
  @form(character, :shape(place)) is not none
}

internal fn Alphabet.anchor(self, form: Int, is_below: Bool, is_alef: Bool) -> Anchor? {
  given = try @anchors.get(form)
  match (is_alef, is_below) {
    (false, false) => given.above
    (false, true) => given.below
    (true, false) => given.alef_above
    (true, true) => given.alef_below
  }
}
