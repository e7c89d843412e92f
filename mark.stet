// Stacks the vowel marks that belong to one character.

import ./alphabet { Alphabet, Anchor }
import ./letter { Letter }
import ./outline { Spot }
import ./script { is_below, is_mark, shadda }
import ./spelling { BadText, Missing }

// The character that some marks belong to: where it's typed, its form, and whether it's the alef of
// a lam-alef.
pub data Base { position: Size, form: Int, is_alef: Bool = false }

// Returns the marks that are typed after a character, in that order, placed from its form's origin.
pub fn place_marks(alphabet: Alphabet, text: [Char], base: Base) -> List<Letter> fails BadText {
  spec typed = marks_after(text, base.position)
  claim succeeds == every i in 0..typed.size { missing_for(alphabet, base, typed, i) is none }
  claim if succeeds {
    every mark in result { mark.shape.scale == alphabet.font.scale }
  }

  // Each mark is there once, in its own form.
  claim if succeeds {
    result.size == typed.size and every i, mark in result {
      alphabet.form(typed[i], :mark) is some(form)
        and identical(mark.shape, alphabet.font.glyphs[form].shape)
    }
  }

  // Its origin is on its anchor. A font unit is 32 ticks for each pixel of the em.
  claim if succeeds {
    every i, mark in result {
      unit = 32 * alphabet.font.scale.pixels_per_em
      from = if mark_before(typed, i) is some(j) { result[j].origin } else { Spot { x: 0, y: 0 } }
      anchor_for(alphabet, base, typed, i) is some(anchor)
        and mark.origin.x == from.x + anchor.x * unit
        and mark.origin.y == from.y - anchor.y * unit
    }
  }

  marks = marks_after(text, base.position)
  for i, character in marks {
    if missing_for(alphabet, base, marks, i) is some(missing) {
      fail BadText { position: base.position + 1 + i, character, missing }
    }
  }

  anchors = List.filled_by(marks.size, i => {
    anchor = anchor_for(alphabet, base, marks, i) else panic("nothing is missing")
    alphabet.font.scale.spot(anchor.x, anchor.y)
  })

  origins = stacked(marks, anchors)
  List.filled_by(marks.size, i => {
    form = alphabet.form(marks[i], :mark) else panic("nothing is missing")
    Letter { shape: alphabet.font.glyphs[form].shape, origin: origins[i] }
  })
}

fn marks_after(text: [Char], position: Size) -> [Char] {
  spec end = position + 1 + result.size
  claim end <= text.size and result == text[position + 1..end]
  claim (every mark in result { is_mark(mark) }) and (end == text.size or not is_mark(text[end]))

  rest = text[position + 1..]
  rest[..rest.find_where(character => not is_mark(character)) else rest.size]
}

fn missing_for(alphabet: Alphabet, base: Base, marks: [Char], i: Size) -> Missing? {
  if alphabet.form(marks[i], :mark) is none { return :form(:mark) }

  // If the mark that it goes on has no form, the fault is that one's, even if it's typed later.
  if mark_before(marks, i) is some(j) and alphabet.form(marks[j], :mark) is none { return none }
  if anchor_for(alphabet, base, marks, i) is none { :anchor } else { none }
}

fn anchor_for(alphabet: Alphabet, base: Base, marks: [Char], i: Size) -> Anchor? {
  below = is_below(marks[i])
  j = mark_before(marks, i) else return alphabet.anchor(base.form, below, base.is_alef)
  alphabet.anchor(try alphabet.form(marks[j], :mark), below, is_alef: false)
}

// Returns the mark that another goes on, or none for the first on its side. Shadda comes first, and
// the others as typed.
fn mark_before(marks: [Char], i: Size) -> Size? {
  claim if result is some(j) { j < marks.size and comes_before(marks, j, i) }
  claim every other in 0..marks.size {
    if comes_before(marks, other, i) {
      result is some(j) and (other == j or comes_before(marks, other, j))
    }
  }

  earlier = marks[..i]
  if is_below(marks[i]) { return earlier.find_last_where(mark => is_below(mark)) }
  if marks[i] == shadda { return earlier.find_last_where(mark => mark == shadda) }
  earlier.find_last_where(mark => not is_below(mark) and mark != shadda)
    else marks.find_last_where(mark => mark == shadda)
}

// Whether two marks are on the same side, with the first one nearer to their letter.
spec fn comes_before(marks: [Char], i: Int, j: Int) -> Bool {
  is_below(marks[i]) == is_below(marks[j])
    and if (marks[i] == shadda) == (marks[j] == shadda) { i < j } else { marks[i] == shadda }
}

// Returns each mark's origin, given the anchor that it goes on, from that anchor's own form.
fn stacked(marks: [Char], anchors: [Spot]) -> List<Spot> {
  require anchors.size == marks.size
  claim result.size == marks.size
  claim every i in 0..marks.size { is_stacked(result, i, mark_before(marks, i), anchors[i]) }

  var origins = copy anchors
  for i, mark in marks {
    invariant every j in 0..i {
      if marks[j] == shadda { is_stacked(origins, j, mark_before(marks, j), anchors[j]) }
    }

    if mark == shadda {
      origins[i] = on_anchor(origins, mark_before(marks, i), anchors[i])
    }
  }

  for i, mark in marks {
    invariant every j in 0..marks.size {
      if j < i or marks[j] == shadda { is_stacked(origins, j, mark_before(marks, j), anchors[j]) }
    }

    if mark != shadda {
      origins[i] = on_anchor(origins, mark_before(marks, i), anchors[i])
    }
  }

  origins
}

fn on_anchor(origins: [Spot], before: Size?, anchor: Spot) -> Spot {
  j = before else return anchor
  Spot { x: origins[j].x + anchor.x, y: origins[j].y + anchor.y }
}

spec fn is_stacked(origins: [Spot], i: Int, before: Size?, anchor: Spot) -> Bool {
  j = before else return origins[i] == anchor
  j < origins.size
    and origins[i].x == origins[j].x + anchor.x
    and origins[i].y == origins[j].y + anchor.y
}
