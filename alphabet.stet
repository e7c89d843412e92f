// Says which of a font's forms are each character's shapes, and where marks go on them.

import ./font { Font }
import ./script { Joining, Place, code_point, fixed_joining, lam }

// The forms of one character, by their positions in the font. Give only those that you have.
pub data Shapes {
  character: Char,
  isolated: Int? = none,
  initial: Int? = none,
  medial: Int? = none,
  final: Int? = none,
}

// The forms of lam with one alef after it, which is U+0622, U+0623, U+0625 or U+0627.
pub data LamAlef { alef: Char, isolated: Int? = none, final: Int? = none }

// What a form is to a character. A lam-alef counts as its lam's, and names its alef.
pub type Role = shape(Place) | lam_alef(Char, Place)

Role is Shown {
  fn text(self) -> Text {
    match self {
      :shape(place) => "{place.name} shape"
      :lam_alef(alef, place) => "{place.name} lam-alef with {code_point(alef)}"
    }
  }
}

pub type BadAlphabet = unknown_form(Char, Role) | no_exit(Char, Role) | no_entry(Char, Role)

BadAlphabet is Shown {
  fn text(self) -> Text {
    match self {
      :unknown_form(character, role) => "{code_point(character)}'s {role} isn't in the font"
      :no_exit(character, role) => "{code_point(character)}'s {role} has no exit"
      :no_entry(character, role) => "{code_point(character)}'s {role} has no entry"
    }
  }
}

// A font, and what it takes to set text in it.
pub type Alphabet { internal readonly font: Font, forms: Map<(Char, Role), Int> }

// One thing that a member says about a form.
data Use { character: Char, role: Role, form: Int }

// The same lists serve for every size of a font.
pub fn Alphabet.new(take font: Font, shapes: [Shapes], lam_alefs: [LamAlef] = []) -> Alphabet
    fails BadAlphabet {
  given = shapes.flat_map(each => each.uses()) + lam_alefs.flat_map(pair => pair.uses())
  var forms = Map<(Char, Role), Int>()
  for use in given {
    check_use(use, font)
    forms[(use.character, use.role)] = use.form
  }

  Alphabet { font, forms }
}

fn Shapes.uses(self) -> List<Use> {
  use_of(@character, :shape(:isolated), @isolated)
    + use_of(@character, :shape(:initial), @initial)
    + use_of(@character, :shape(:medial), @medial)
    + use_of(@character, :shape(:final), @final)
}

fn LamAlef.uses(self) -> List<Use> {
  use_of(lam, :lam_alef(@alef, :isolated), @isolated)
    + use_of(lam, :lam_alef(@alef, :final), @final)
}

fn use_of(character: Char, role: Role, given: Int?) -> List<Use> {
  form = given else return []
  [Use { character, role, form }]
}

fn check_use(use: Use, font: Font) fails BadAlphabet {
  Use { character, role, form } = use
  glyph = font.glyphs.get(form) else fail :unknown_form(character, role)
  place = match role {
    :shape(place) | :lam_alef(_, place) => place
  }

  if place.joins_next and glyph.exit is none { fail :no_exit(character, role) }
  if place.joins_previous and glyph.entry is none { fail :no_entry(character, role) }
}

internal fn Alphabet.form(self, character: Char, role: Role) -> Int? {
  @forms.get((character, role))
}

internal fn Alphabet.joining(self, character: Char) -> Joining {
  if fixed_joining(character) is some(joining) { return joining }
  if @has_shape(character, :initial) or @has_shape(character, :medial) { return :both }
  if @has_shape(character, :final) { :previous } else { :neither }
}

fn Alphabet.has_shape(self, character: Char, place: Place) -> Bool {
  @form(character, :shape(place)) is not none
}
