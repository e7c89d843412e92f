// Picks the forms that spell a text, or says why it can't be set.

import ./alphabet { Alphabet, Role }
import ./cluster { Sign, clusters_of, right_to_left }
import ./font { Glyph }
import ./join { Letter }
import ./script { Place, code_point, place_between }

// The earliest character of a text that can't be set. Positions count code points from 0.
pub data BadText { position: Size, character: Char, missing: Missing }

pub type Missing = form(Role)

BadText is Shown {
  fn text(self) -> Text {
    missing = match @missing {
      :form(role) => "{role}"
    }

    "{code_point(@character)} at position {@position} has no {missing}"
  }
}

// What a chain is made from.
pub data Spelling {
  // From right to left. Neighbors join if the first has an exit and the second has an entry.
  glyphs: List<Glyph>,
  // For each glyph, its vowel marks, placed from its own origin.
  marks: List<List<Letter>>,
  // For each position that a member may name, the glyph that starts there, if one does.
  letter_at: List<Size?>,
}

pub fn spell(alphabet: Alphabet, text: [Char]) -> Spelling fails BadText {
  clusters = clusters_of(text)
  signs = clusters.map(cluster => cluster.sign)
  order = right_to_left(signs)
  var glyphs = List<Glyph>(), letter_at = List<Size?>.filled(text.size, none)
  for i, cluster in clusters {
    place = place_of(alphabet, signs, i)
    (position, character, role) =
      (cluster.start, cluster.sign.character, role_of(cluster.sign, place))
    form = alphabet.form(character, role)
      else fail BadText { position, character, missing: :form(role) }
    glyphs.push(with_points_for(place, alphabet.font.glyphs[form]))
    letter_at[position] = order[i]
  }

  Spelling {
    glyphs: order.map(i => glyphs[i]),
    marks: List.filled(order.size, List<Letter>()),
    letter_at,
  }
}

fn place_of(alphabet: Alphabet, signs: [Sign], i: Size) -> Place {
  place_between(
    i > 0 and are_joined(alphabet, signs[i - 1], signs[i]),
    i + 1 < signs.size and are_joined(alphabet, signs[i], signs[i + 1]),
  )
}

fn are_joined(alphabet: Alphabet, first: Sign, second: Sign) -> Bool {
  first.alef is none
    and alphabet.joining(first.character) == :both
    and alphabet.joining(second.character) != :neither
}

fn role_of(sign: Sign, place: Place) -> Role {
  if sign.alef is some(alef) { :lam_alef(alef, place) } else { :shape(place) }
}

// A form may serve several places, so it loses the points that this one doesn't join by.
fn with_points_for(place: Place, glyph: Glyph) -> Glyph {
  Glyph {
    ..glyph,
    entry: if place.joins_previous { glyph.entry } else { none },
    exit: if place.joins_next { glyph.exit } else { none },
  }
}
