// Picks the forms that spell a text, or says why it can't be set.

import ./alphabet { Alphabet, Role }
import ./font { Glyph }
import ./script { Place, code_point, place_between }

// The earliest character of a text that can't be set. Positions count code points from 0.
pub data BadText { position: Size, character: Char, missing: Missing }

pub type Missing = form(Role)

BadText is Shown {
  fn text(self) -> Text {
    missing = match @missing {
      :form(role) => "{role}"
    }

    "{code_point(@character)} at position {@position} has no {missing}"
  }
}

// What a chain is made from.
pub data Spelling {
  // From right to left. Neighbors join if the first has an exit and the second has an entry.
  glyphs: List<Glyph>,
  // For each position that a member may name, the glyph that starts there, if one does.
  letter_at: List<Size?>,
}

pub fn spell(alphabet: Alphabet, text: [Char]) -> Spelling fails BadText {
  var glyphs = List<Glyph>()
  for position, character in text {
    place = place_of(alphabet, text, position)
    role = Role.shape(place)
    form = alphabet.form(character, role)
      else fail BadText { position, character, missing: :form(role) }
    glyphs.push(with_points_for(place, alphabet.font.glyphs[form]))
  }

  Spelling { glyphs, letter_at: List.filled_by(text.size, i => i) }
}

fn place_of(alphabet: Alphabet, text: [Char], i: Size) -> Place {
  place_between(
    i > 0 and are_joined(alphabet, text[i - 1], text[i]),
    i + 1 < text.size and are_joined(alphabet, text[i], text[i + 1]),
  )
}

fn are_joined(alphabet: Alphabet, first: Char, second: Char) -> Bool {
  alphabet.joining(first) == :both and alphabet.joining(second) != :neither
}

// A form may serve several places, so it loses the points that this one doesn't join by.
fn with_points_for(place: Place, glyph: Glyph) -> Glyph {
  Glyph {
    ..glyph,
    entry: if place.joins_previous { glyph.entry } else { none },
    exit: if place.joins_next { glyph.exit } else { none },
  }
}
