// Stacks the vowel marks that belong to one character.

import ./alphabet { Alphabet, Anchor }
import ./join { Letter }
import ./outline { Spot }
import ./script { is_below, is_mark, shadda }
import ./spelling { BadText, Missing }

// The character that some marks belong to: where it's typed, its form, and whether it's the alef of
// a lam-alef.
pub data Base { position: Size, form: Int, is_alef: Bool = false }

// Returns the marks that are typed after a character, in that order, placed from its form's origin.
pub fn place_marks(alphabet: Alphabet, text: [Char], base: Base) -> List<Letter> fails BadText {
  claim if succeeds {
    every mark in result { mark.shape.scale == alphabet.font.scale }
  }

  marks = marks_after(text, base.position)
  for i, character in marks {
    if missing_for(alphabet, base, marks, i) is some(missing) {
      fail BadText { position: base.position + 1 + i, character, missing }
    }
  }

  anchors = List.filled_by(marks.size, i => {
    anchor = anchor_for(alphabet, base, marks, i) else panic("nothing is missing")
    alphabet.font.scale.spot(anchor.x, anchor.y)
  })

  origins = stacked(marks, anchors)
  List.filled_by(marks.size, i => {
    form = alphabet.form(marks[i], :mark) else panic("nothing is missing")
    Letter { shape: alphabet.font.glyphs[form].shape, origin: origins[i] }
  })
}

fn marks_after(text: [Char], position: Size) -> [Char] {
  rest = text[position + 1..]
  rest[..rest.find_where(character => not is_mark(character)) else rest.size]
}

fn missing_for(alphabet: Alphabet, base: Base, marks: [Char], i: Size) -> Missing? {
  if alphabet.form(marks[i], :mark) is none { return :form(:mark) }

  // If the mark that it goes on has no form, the fault is that one's, even if it's typed later.
  if mark_before(marks, i) is some(j) and alphabet.form(marks[j], :mark) is none { return none }
  if anchor_for(alphabet, base, marks, i) is none { :anchor } else { none }
}

fn anchor_for(alphabet: Alphabet, base: Base, marks: [Char], i: Size) -> Anchor? {
  below = is_below(marks[i])
  j = mark_before(marks, i) else return alphabet.anchor(base.form, below, base.is_alef)
  alphabet.anchor(try alphabet.form(marks[j], :mark), below, is_alef: false)
}

// Returns the mark that another goes on, or none for the first on its side. Shadda comes first, and
// the others as typed.
fn mark_before(marks: [Char], i: Size) -> Size? {
  earlier = marks[..i]
  if is_below(marks[i]) { return earlier.find_last_where(mark => is_below(mark)) }
  if marks[i] == shadda { return earlier.find_last_where(mark => mark == shadda) }
  earlier.find_last_where(mark => not is_below(mark) and mark != shadda)
    else marks.find_last_where(mark => mark == shadda)
}

// Returns each mark's origin, given the anchor that it goes on, from that anchor's own form.
fn stacked(marks: [Char], anchors: [Spot]) -> List<Spot> {
  var origins = copy anchors
  for is_shadda in [true, false] {
    for i, mark in marks {
      if (mark == shadda) == is_shadda and mark_before(marks, i) is some(j) {
        origins[i] = Spot { x: origins[j].x + anchors[i].x, y: origins[j].y + anchors[i].y }
      }
    }
  }

  origins
}
