// Names and helpers for the tests of text.

import lettering { Chain, Stretch }

pub const hamza: Char = '\u{621}'
pub const alef_madda: Char = '\u{622}'
pub const alef: Char = '\u{627}'
pub const beh: Char = '\u{628}'
pub const teh_marbuta: Char = '\u{629}'
pub const jeem: Char = '\u{62c}'
pub const dal: Char = '\u{62f}'
pub const seen: Char = '\u{633}'
pub const sheen: Char = '\u{634}'
pub const ain: Char = '\u{639}'
pub const lam: Char = '\u{644}'
pub const meem: Char = '\u{645}'
pub const noon: Char = '\u{646}'
pub const yeh: Char = '\u{64a}'
pub const fatha: Char = '\u{64e}'
pub const damma: Char = '\u{64f}'
pub const kasra: Char = '\u{650}'
pub const shadda: Char = '\u{651}'
pub const sukun: Char = '\u{652}'
pub const peh: Char = '\u{67e}'

pub fn typed(characters: [Char]) -> Text { characters.map(character => "{character}").join("") }

// Returns the positions that have a join to permit, in a text of some size and just outside it.
pub fn joined_positions(take chain: Chain, size: Int) -> List<Int> {
  var joined = List<Int>()
  for position in -1..=size {
    chain.set_stretch(position, Stretch { rank: 0 }) catch refusal {
      expect refusal.position == position
      continue
    }

    joined.push(position)
  }

  joined
}
