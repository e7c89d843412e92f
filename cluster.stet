// Divides a text into the parts that each take one form.

import ./script { is_alef, lam }

// What one form stands for: a character, or a lam and the alef after it.
pub data Sign { character: Char, alef: Char? = none }

// A sign, and the position in the text where it starts.
pub data Cluster { sign: Sign, start: Size }

// Returns a text's clusters in the order that they were typed.
pub fn clusters_of(text: [Char]) -> List<Cluster> {
  var clusters = List<Cluster>()
  for position, character in text {
    if is_alef(character)
        and edit clusters.last() is some(last)
        and last.sign == (Sign { character: lam }) {
      last.sign.alef = character
    } else {
      clusters.push(Cluster { sign: Sign { character }, start: position })
    }
  }

  clusters
}
