// Picks the forms that spell a text, or says why it can't be set.

import ./alphabet { Alphabet, Role }
import ./cluster { Cluster, Sign, clusters_of, divides, only_numbers_move, right_to_left }
import ./font { Glyph }
import ./letter { Letter }
import ./mark { Base, place_marks }
import ./outline { Scale }
import ./script { Place, code_point, is_digit, is_mark, place_between }

// The earliest character of a text that can't be set. Positions count code points from 0.
pub data BadText { position: Size, character: Char, missing: Missing }

pub type Missing =
  | form(Role)
  // A mark has no character before it.
  | base
  | anchor

BadText is Shown {
  fn text(self) -> Text {
    missing = match @missing {
      :form(role) => "{role}"
      :base => Text("character to belong to")
      :anchor => Text("anchor to go on")
    }

    "{code_point(@character)} at position {@position} has no {missing}"
  }
}

// What a chain is made from.
pub data Spelling {
  // From right to left. Neighbors join if the first has an exit and the second has an entry.
  glyphs: List<Glyph>,
  // For each glyph, its vowel marks, placed from its own origin.
  marks: List<List<Letter>>,
  // For each position that a member may name, the glyph that starts there, if one does.
  letter_at: List<Size?>,
}

pub spec fn Spelling.has_scale(self, scale: Scale) -> Bool {
  @marks.size == @glyphs.size and every i, glyph in @glyphs {
    glyph.shape.scale == scale and every mark in @marks[i] { mark.shape.scale == scale }
  }
}

pub fn spell(alphabet: Alphabet, text: [Char]) -> Spelling fails BadText {
  spec parts = clusters_of(text)
  spec bare = parts.map(cluster => cluster.sign)
  spec places = right_to_left(bare)
  claim succeeds
    == (not (text.size > 0 and is_mark(text[0])) and every i, cluster in parts {
      form_of(alphabet, cluster, place_of(alphabet, bare, i)) returns form
        and marks_of(alphabet, text, cluster, form) succeeds
    })

  claim if succeeds {
    result.has_scale(alphabet.font.scale) and result.glyphs.size == parts.size
  }

  claim if succeeds {
    every i, cluster in parts {
      place = place_of(alphabet, bare, i)
      form_of(alphabet, cluster, place) returns form
        and identical(result.glyphs[places[i]], with_points_for(place, alphabet.font.glyphs[form]))
        and marks_of(alphabet, text, cluster, form) returns own
        and identical(result.marks[places[i]], own)
    }
  }

  // Only a glyph that joins the next one has an exit, and then that one is beside it with an entry.
  claim if succeeds {
    every i, at in places {
      if i + 1 < bare.size and are_joined(alphabet, bare[i], bare[i + 1]) {
        places[i + 1] == at + 1
          and result.glyphs[at].exit is not none
          and result.glyphs[at + 1].entry is not none
      } else {
        result.glyphs[at].exit is none
      }
    }
  }

  claim if succeeds { finds_letters(result.letter_at, parts, places) }

  if text.first() is some(character) and is_mark(character) {
    missing: Missing = if alphabet.form(character, :mark) is none { :form(:mark) } else { :base }
    fail BadText { position: 0, character, missing }
  }

  // Shapes, joins and order come from the signs alone, so marks can't change them.
  clusters = clusters_of(text)
  signs = clusters.map(cluster => cluster.sign)
  order = right_to_left(signs)

  // Nothing joins a digit, so reversing a number parts no join.
  prove every i in 0..signs.size - 1 {
    if are_joined(alphabet, signs[i], signs[i + 1]) { order[i] == i and order[i + 1] == i + 1 }
  } by {
    only_numbers_move(order, signs, i)
  }

  // This goes as the text was typed, so that the first refusal is the earliest.
  var glyphs = List<Glyph>(), marks = List<List<Letter>>()
  for i, cluster in clusters {
    invariant glyphs.size == i and marks.size == i
    invariant every glyph in glyphs { glyph.shape.scale == alphabet.font.scale }
    invariant every own in marks {
      every mark in own { mark.shape.scale == alphabet.font.scale }
    }

    invariant every j in 0..i {
      done = place_of(alphabet, signs, j)
      form_of(alphabet, clusters[j], done) returns picked
        and identical(glyphs[j], with_points_for(done, alphabet.font.glyphs[picked]))
        and marks_of(alphabet, text, clusters[j], picked) returns own
        and identical(marks[j], own)
    }

    place = place_of(alphabet, signs, i)
    form = form_of(alphabet, cluster, place)
    glyphs.push(with_points_for(place, alphabet.font.glyphs[form]))
    marks.push(marks_of(alphabet, text, cluster, form))
  }

  letter_at = letters_at(clusters, order, text)
  Spelling { glyphs: order.map(i => glyphs[i]), marks: order.map(i => marks[i]), letter_at }
}

// Whether each cluster's first position leads to its letter, and no other position leads to any.
pub spec fn finds_letters(letter_at: [Size?], clusters: [Cluster], order: [Size]) -> Bool {
  order.size == clusters.size
    and (every i, cluster in clusters {
      cluster.start < letter_at.size and letter_at[cluster.start] == order[i]
    })
    and every position, letter in letter_at {
      letter is none or any cluster in clusters { cluster.start == position }
    }
}

fn letters_at(clusters: [Cluster], order: [Size], text: [Char]) -> List<Size?> {
  proved require divides(clusters, text, text.size) and order.size == clusters.size
  claim finds_letters(result, clusters, order)

  var letter_at = List<Size?>.filled(text.size, none)
  for i, cluster in clusters { letter_at[cluster.start] = order[i] }
  letter_at
}

pub fn form_of(alphabet: Alphabet, cluster: Cluster, place: Place) -> Int fails BadText {
  (character, role) = (cluster.sign.character, role_of(cluster.sign, place))
  alphabet.form(character, role)
    else fail BadText { position: cluster.start, character, missing: :form(role) }
}

pub fn marks_of(alphabet: Alphabet, text: [Char], cluster: Cluster, form: Int) -> List<Letter>
    fails BadText {
  first = place_marks(alphabet, text, Base { position: cluster.start, form })
  position = cluster.alef_at else return first
  first + place_marks(alphabet, text, Base { position, form, is_alef: true })
}

pub fn place_of(alphabet: Alphabet, signs: [Sign], i: Size) -> Place {
  place_between(
    i > 0 and are_joined(alphabet, signs[i - 1], signs[i]),
    i + 1 < signs.size and are_joined(alphabet, signs[i], signs[i + 1]),
  )
}

pub fn are_joined(alphabet: Alphabet, first: Sign, second: Sign) -> Bool {
  claim if result {
    not is_digit(first.character) and not is_digit(second.character)
  }

  first.alef is none
    and alphabet.joining(first.character) == :both
    and alphabet.joining(second.character) != :neither
}

fn role_of(sign: Sign, place: Place) -> Role {
  if sign.alef is some(alef) { :lam_alef(alef, place) } else { :shape(place) }
}

// A form may serve several places, so it loses the points that this one doesn't join by.
fn with_points_for(place: Place, glyph: Glyph) -> Glyph {
  Glyph {
    ..glyph,
    entry: if place.joins_previous { glyph.entry } else { none },
    exit: if place.joins_next { glyph.exit } else { none },
  }
}
